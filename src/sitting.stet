// A short run of prompts, each of which the speaker says aloud.
import error
import server/store
import ./vocabulary { Outcome, Vocabulary }
import ./words { Words }

pub type PromptLimit = Int where 1 <= it <= 100

// An answer names its prompt's id, so a late or repeated one can't be taken for the next phrase.
pub data Prompt { id: Text, action: Text, phrase: Words }

pub type Ending = limit_reached | nothing_to_test | stopped

// `prompts` has every prompt that was given. Until the sitting ends, the last awaits its answer.
pub type Sitting {
  pub readonly limit: PromptLimit,
  pub readonly prompts: List<Prompt> = [],
  pub readonly ending: Ending? = none,
}
  // **Short sittings.** There are never more prompts than the speaker chose. Nothing raises that
  // number, or takes a prompt off the count.
  claim @prompts.size <= @limit
  claim every method {
    @limit == old @limit and @prompts.first_items((old @prompts).size) == old @prompts
  }

pub Sitting is Equal
pub Sitting is store.Row

pub fn Sitting.start(limit: PromptLimit, home: Vocabulary, prompt_id: Str) -> Sitting {
  claim result.limit == limit

  var sitting = Sitting { limit }
  sitting.advance(home, prompt_id)
  sitting
}

// The prompt that awaits an answer.
pub fn Sitting.prompt(self) -> Prompt? {
  claim if result is some(prompt) { @prompts.has(prompt) }

  if @ending is none { @prompts.last() } else { none }
}

// Records what was heard for the waiting prompt, and gives the next one under `next_id`.
pub fn Sitting.answer(
  edit self,
  edit home: Vocabulary,
  prompt_id: Str,
  heard: Words,
  next_id: Str,
) -> Outcome {
  prompt = @prompt() else fail error.conflict("the sitting has ended", code: "sitting_ended")
  if prompt.id != prompt_id {
    fail error.conflict("that prompt isn't the one that awaits an answer", code: "wrong_prompt")
  }

  outcome = home.hear(prompt.phrase, heard)
  @advance(home, next_id)
  outcome
}

// Whether this may be stored in place of `earlier`. An open sitting can only go on, with its limit
// and its count, and one that has ended can only give way to a new one.
pub fn Sitting.may_follow(self, earlier: Sitting?) -> Bool {
  if earlier is some(was) and was.ending is none {
    @limit == was.limit and @prompts.first_items(was.prompts.size) == was.prompts
  } else {
    earlier == self or @prompts.size <= 1
  }
}

pub fn Sitting.stop(edit self) {
  if @ending is none { @ending = :stopped }
}

fn Sitting.advance(edit self, home: Vocabulary, prompt_id: Str) {
  match next_action(home, @prompts.last()?.action) {
    none => @ending = :nothing_to_test
    some(_) if @prompts.size >= @limit => @ending = :limit_reached
    some(name) =>
      @prompts.push(Prompt { id: prompt_id, action: name, phrase: home.actions[name].phrase })
  }
}

// Picks the test that has furthest to go, and then the costliest action. It avoids asking for one
// phrase twice running, since that isn't how commands are spoken.
fn next_action(home: Vocabulary, previous: Text?) -> Text? {
  // **No needless prompt.** Only a phrase whose test is open is asked for.
  claim if result is some(name) {
    home.actions.get(name) is some(action) and action.test.repeats_due > 0
  }

  home.actions.keys().filter(name => home.status(name) is :testing).min_by(name => {
    action = home.actions[name]
    (previous == some(name), -action.test.repeats_due, -action.cost)
  })
}
