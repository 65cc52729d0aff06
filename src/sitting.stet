// A short run of prompts, each of which the speaker says aloud.
import error
import server/store
import ./mishearings { Hearing }
import ./vocabulary { Outcome, Vocabulary }
import ./words { Words }

pub type PromptLimit = Int where 1 <= it <= 100

// An answer names its prompt's id, so a late or repeated one can't be taken for the next phrase.
pub data Prompt { id: Text, action: Text, phrase: Words }

pub type Ending = limit_reached | nothing_to_test | stopped

// `prompts` has every prompt that was given. Until the sitting ends, the last awaits its answer.
pub type Sitting {
  pub readonly limit: PromptLimit,
  pub readonly prompts: List<Prompt> = [],
  pub readonly ending: Ending? = none,
  last_heard: Words? = none,  // This lets the store's rules tie an answer to what it changed.
}
  // **Short sittings.** There are never more prompts than the speaker chose. Nothing raises that
  // number, or takes a prompt off the count.
  claim @prompts.size <= @limit
  claim every method {
    @limit == old @limit and @prompts.first_items((old @prompts).size) == old @prompts
  }

pub Sitting is Equal
pub Sitting is store.Row

pub fn Sitting.start(limit: PromptLimit, home: Vocabulary, prompt_id: Str) -> Sitting {
  claim result.limit == limit

  var sitting = Sitting { limit }
  sitting.advance(home, prompt_id)
  sitting
}

pub fn Sitting.is_open(self) -> Bool { @ending is none }

// The prompt that awaits an answer.
pub fn Sitting.prompt(self) -> Prompt? {
  claim if result is some(prompt) { @prompts.has(prompt) }
  claim if @ending is not none { result is none }

  if @is_open() { @prompts.last() } else { none }
}

// Records what was heard for the waiting prompt, and gives the next one under `next_id`.
pub fn Sitting.answer(
  edit self,
  edit home: Vocabulary,
  prompt_id: Str,
  heard: Words,
  next_id: Str,
) -> Outcome {
  // What's heard is taken for the phrase that he was asked to say.
  claim if succeeds {
    (old self).prompt() is some(asked)
      and asked.id == prompt_id
      and @answer_since(old self) == Hearing { phrase: asked.phrase, heard }
      and home.follows(old home, Hearing { phrase: asked.phrase, heard })
  }

  // **Every try counts.** The waiting prompt takes its answer, whatever was heard. If it didn't, he
  // would have to say it again, and the miss would be lost.
  claim succeeds == ((old self).prompt()?.id == prompt_id)

  prompt = @prompt() else fail error.conflict("the sitting has ended", code: "sitting_ended")
  if prompt.id != prompt_id {
    fail error.conflict("that prompt isn't the one that awaits an answer", code: "wrong_prompt")
  }

  outcome = home.hear(prompt.phrase, heard)
  @last_heard = heard
  @advance(home, next_id)
  outcome
}

// The answer that took the sitting from `earlier` to this, if it has moved on without being
// stopped.
pub fn Sitting.answer_since(self, earlier: Sitting) -> Hearing? {
  claim if self == earlier { result is none }

  asked = try earlier.prompt()
  if not @has_moved_on(earlier) { return none }
  Hearing { phrase: asked.phrase, heard: try @last_heard }
}

fn Sitting.has_moved_on(self, earlier: Sitting) -> Bool {
  @prompts.size > earlier.prompts.size or @ending is some(:limit_reached | :nothing_to_test)
}

// Whether this may be stored in place of `earlier`. An open sitting keeps its limit and its count,
// and moves on by one answer at a time. One that has ended can only give way to a new one. This
// is one of the store's rules, so it reads `ending` for itself.
pub fn Sitting.may_follow(self, earlier: Sitting?) -> Bool {
  if earlier is some(was) and was.ending is none {
    @limit == was.limit
      and @prompts.first_items(was.prompts.size) == was.prompts
      and @prompts.size <= was.prompts.size + (if @ending is none { 1 } else { 0 })
      and @has_moved_on(was) == (@answer_since(was) is not none)
  } else {
    earlier == self or @prompts.size <= 1
  }
}

pub fn Sitting.stop(edit self) {
  if @is_open() { @ending = :stopped }
}

fn Sitting.advance(edit self, home: Vocabulary, prompt_id: Str) {
  // A prompt is for the phrase that its action has now, and that phrase's test is open.
  claim every prompt in @prompts[(old @prompts).size..] {
    home.actions.get(prompt.action) is some(action)
      and action.phrase == prompt.phrase
      and action.test.repeats_due > 0
  }

  // It only ends at his limit, or when nothing is left to test.
  claim if @prompts.size == (old @prompts).size {
    @prompts.size == @limit or every name, _ in home.actions { home.status(name) is not :testing }
  }

  match next_action(home, @prompts.last()?.action) {
    none => @ending = :nothing_to_test
    some(_) if @prompts.size >= @limit => @ending = :limit_reached
    some(name) =>
      @prompts.push(Prompt { id: prompt_id, action: name, phrase: home.actions[name].phrase })
  }
}

// Picks the test that has furthest to go, and then the costliest action. It avoids asking for one
// phrase twice running, since that isn't how commands are spoken.
fn next_action(home: Vocabulary, previous: Text?) -> Text? {
  // **No needless prompt.** Only a phrase whose test is open is asked for.
  claim if result is some(name) {
    home.actions.get(name) is some(action) and action.test.repeats_due > 0
  }

  home.actions.keys().filter(name => home.status(name) is :testing).min_by(name => {
    action = home.actions[name]
    (previous == some(name), -action.test.repeats_due, -action.cost)
  })
}
