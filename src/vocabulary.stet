// A fitting's actions, the phrase that each one uses, and how far each phrase's test has got.
import error
import server/store
import ./mishearings { Hearing, Mishearings }
import ./words { Words }

pub const max_actions = 100

// A fitting with this many different mishearings takes no new phrase. That bounds the record
// without refusing an answer or a correction, since each phrase in use or in the approved list
// takes only a few more, and one for each approved phrase that it turns out to be confused with.
const max_mishearings = 2_000

// Once corrections have recorded this many different mishearings of a phrase, they only add those
// that reveal a confusion.
const max_taught = 10

// A test is failed by this many misses, each of which is a silence, noise or a new mishearing.
const max_misses = 3

// The name that the home's controller knows an action by, such as "bed-up".
pub type ActionName = Text where 1 <= it.size <= 60 and it.bytes.all(is_name_byte)

fn is_name_byte(byte: u8) -> Bool { byte is 'a'..='z' | '0'..='9' | '-' | '_' }

// How bad it is to trigger an action by mistake, from a nuisance to a danger.
pub type Cost = Int where 1 <= it <= 10

// `repeats_due` is how many more times in a row the phrase has to be recognized.
pub data Test { repeats_due: Size, misses: Size = 0 }

// A phrase that resembles no other, and was never misheard, only has to be recognized once.
const quick_test = Test { repeats_due: 1 }
const full_test = Test { repeats_due: 3 }

// A test is set back in one of two ways, other than by a miss of its own.
//
// **Restarting** makes three hearings due, and forgives the misses. It follows an edit that may
// have removed their cause: a retest, or a change to a phrase that resembles this one.
fn Test.restart(edit self) { self = full_test }

// **Prolonging** makes three hearings due, and keeps the misses. It follows a new mishearing or
// noise. If that forgave them, two unreliable phrases could keep excusing each other.
fn Test.prolong(edit self) { @repeats_due = max(@repeats_due, full_test.repeats_due) }

// Whether an action's command should ask for a yes first. With `auto`, the service decides.
pub type Ask = auto | always | never

pub data Action { cost: Cost, candidates: List<Words>, phrase: Words, test: Test, ask: Ask = :auto }

pub type Vocabulary {
  pub readonly actions: Map<Text, Action> = Map(),
  pub readonly mishearings: Mishearings = Mishearings(),
}
  // **Retesting.** When an action gains, changes or loses its phrase, the test of every other
  // phrase that resembles the old one or the new one is restarted.
  claim every method { restarts_similar(old self, self) }

  // **No unearned pass.** A newly chosen phrase starts with an open test, which only `hear` can
  // move along.
  claim every method except [hear] { is_earned(old self, self, none) }
  claim every method { tests_new_phrases(old self, self) }

  // **A pass rests on triggers.** A hearing only counts if it's a trigger, as `hear` claims. So if
  // a phrase loses a trigger, none of its hearings so far may count.
  claim every method { retests_lost_triggers(old self, self) }

  // **Only a sitting rules a phrase out.**
  claim every method except [hear] {
    every phrase: Words {
      @mishearings.is_hopeless(phrase) == (old @mishearings).is_hopeless(phrase)
    }
  }

  // **Nothing is forgotten.** No edit removes a mishearing from the record, or lowers its count.
  claim every method { @mishearings.extends(old @mishearings) }

  // **The choice lasts.** No other edit changes how an action asks.
  claim every method except [choose_asking] { keeps_asks(old self, self) }

pub Vocabulary is Equal
pub Vocabulary is store.Row

pub fn Vocabulary.new() -> Vocabulary { Vocabulary {} }

spec fn Vocabulary.phrase_of(self, name: Str) -> Words? { @actions.get(name)?.phrase }

// Whether the action `name` has a phrase, and `phrase` resembles it.
spec fn Vocabulary.is_near(self, name: Str, phrase: Words) -> Bool {
  @phrase_of(name) is some(own) and @mishearings.resemble(own, phrase)
}

spec fn restarts_similar(before: Vocabulary, after: Vocabulary) -> Bool {
  opaque
  every changed: Text, name: Text {
    if before.phrase_of(changed) != after.phrase_of(changed)
        and name != changed
        and after.actions.get(name) is some(other)
        and (before.is_near(changed, other.phrase) or after.is_near(changed, other.phrase)) {
      other.test.repeats_due == 3 and other.test.misses == 0
    }
  }
}

spec fn retests_lost_triggers(before: Vocabulary, after: Vocabulary) -> Bool {
  every _, action in after.actions, heard: Words {
    if before.mishearings.should_trigger(heard, action.phrase) {
      after.mishearings.should_trigger(heard, action.phrase) or action.test.repeats_due >= 3
    }
  }
}

// Whether a change brings no test nearer to passing, except by one hearing if `answer` recognized
// its phrase. Misses are only forgiven with a full test due, as by a restart.
pub fn is_earned(before: Vocabulary, after: Vocabulary, answer: Hearing?) -> Bool {
  every name, action in after.actions {
    test = action.test
    if before.actions.get(name) is some(was) and was.phrase == action.phrase {
      due = if answer is some(given) and given.phrase == action.phrase {
        if before.recognizes(given.phrase, given.heard) { was.test.repeats_due - 1 } else { 3 }
      } else {
        was.test.repeats_due
      }

      test.repeats_due >= 3 or (test.repeats_due >= due and test.misses >= was.test.misses)
    } else {
      test.repeats_due > 0
    }
  }
}

// Whether every action keeps its phrase and its misses, and has at least as many hearings due.
pub fn keeps_tests(before: Vocabulary, after: Vocabulary) -> Bool {
  every name, was in before.actions {
    after.actions.get(name) is some(action)
      and action.phrase == was.phrase
      and action.test.misses == was.test.misses
      and action.test.repeats_due >= was.test.repeats_due
  }
}

// Whether every action asks as it did, and any new one has `auto`.
pub fn keeps_asks(before: Vocabulary, after: Vocabulary) -> Bool {
  every name, action in after.actions { action.ask == (before.actions.get(name)?.ask else :auto) }
}

// Whether nothing has changed, apart from how the actions ask.
pub fn keeps_all_but_asks(before: Vocabulary, after: Vocabulary) -> Bool {
  after.mishearings == before.mishearings
    and after.actions.keys() == before.actions.keys()
    and every name, action in after.actions {
      before.actions.get(name) is some(was) and action == Action { ..copy was, ask: action.ask }
    }
}

// A new phrase needs three hearings if it was ever misheard or resembles another, and otherwise
// one.
spec fn Vocabulary.is_first_test(self, name: Str, action: Action) -> Bool {
  is_risky = not @mishearings.of(action.phrase).is_empty() or any other, rival in @actions {
    other != name and @mishearings.resemble(action.phrase, rival.phrase)
  }

  action.test == Test { repeats_due: if is_risky { 3 } else { 1 } }
}

spec fn tests_new_phrases(before: Vocabulary, after: Vocabulary) -> Bool {
  opaque
  every name, action in after.actions {
    if before.phrase_of(name) != action.phrase { before.is_first_test(name, action) }
  }
}

// **No needless retest.** An edit of the action `changed` leaves alone all that don't resemble it,
// and all of them if it keeps its phrase.
spec fn spares_others(before: Vocabulary, after: Vocabulary, changed: Str) -> Bool {
  opaque
  every name: Text {
    if name != changed and before.actions.get(name) is some(was) {
      is_at_risk = before.phrase_of(changed) != after.phrase_of(changed)
        and (before.is_near(changed, was.phrase) or after.is_near(changed, was.phrase))
      after.actions.get(name) == if is_at_risk { was.restarted() } else { was }
    }
  }
}

pub fn Vocabulary.action(self, name: Str) -> Action { error.found(@actions.get(name)) }

// Adds an action or edits it. It keeps its phrase and its test if that's still a candidate, and
// otherwise takes the first candidate that it can. Either way, it keeps its `ask`.
pub fn Vocabulary.put_action(edit self, name: ActionName, cost: Cost, candidates: [Words]) {
  claim spares_others(old self, self, name)
  claim if succeeds {
    @actions.get(name) is some(saved)
      and saved.cost == cost
      and saved.candidates == candidates
      and candidates.has(saved.phrase)
  }

  claim if (old @actions).get(name) is some(was) and candidates.has(was.phrase) {
    succeeds and @actions.get(name) == Action { ..was, cost, candidates }
  }

  if @actions.get(name) is some(action) and candidates.has(action.phrase) {
    @actions[name] = Action { ..action, cost, candidates }
    return
  }

  if not @actions.has(name) and @actions.size >= max_actions {
    fail error.conflict("a fitting has at most {max_actions} actions", code: "too_many_actions")
  }

  phrase = candidates.first_where(each => @can_use(name, each)) else fail @unusable()
  ask = @actions.get(name)?.ask else :auto
  @change_phrase(name, Action { cost, candidates, phrase, test: @first_test(name, phrase), ask })
}

pub fn Vocabulary.choose_phrase(edit self, name: Str, phrase: Words) {
  claim spares_others(old self, self, name)
  claim if succeeds {
    (old @actions).get(name) is some(was)
      and @actions.get(name) is some(now)
      and now == Action { ..was, phrase, test: now.test }
  }

  action = @action(name)
  if phrase == action.phrase { return }
  if not action.candidates.has(phrase) {
    fail error.conflict("that isn't one of the action's phrases", code: "not_a_candidate")
  }

  if not @can_use(name, phrase) { fail @unusable() }
  @change_phrase(name, Action { ..action, phrase, test: @first_test(name, phrase) })
}

pub fn Vocabulary.choose_asking(edit self, name: Str, ask: Ask) {
  claim succeeds == (old @actions).has(name)
  claim if succeeds { @actions.get(name)?.ask == ask }
  claim every other: Text {
    other == name or @actions.get(other) == (old @actions).get(other)
  }

  // **No test moves.**
  claim keeps_all_but_asks(old self, self)

  @actions[name] = Action { ..@action(name), ask }
}

pub fn Vocabulary.remove_action(edit self, name: Str) {
  claim spares_others(old self, self, name)
  claim succeeds == (old @actions).has(name) and not @actions.has(name)

  _ = @action(name)
  @change_phrase(name, none)
}

fn Vocabulary.is_full(self) -> Bool { @mishearings.size() >= max_mishearings }

fn Vocabulary.unusable(self) -> error.Error {
  if @is_full() {
    return error.conflict(
      "a fitting with {max_mishearings} different mishearings takes no new phrase",
      code: "too_many_mishearings",
    )
  }

  error.conflict(
    "a phrase can't be another action's, confused with another's, or misheard in too many ways",
    code: "unusable_phrase",
  )
}

// Whether it's worth testing `phrase` for the action `name`, given what's already known.
fn Vocabulary.can_use(self, name: Str, phrase: Words) -> Bool {
  not @is_full() and not @mishearings.is_hopeless(phrase) and not @is_confused(name, phrase)
}

// The actions, apart from `name`, whose phrases resemble `phrase`.
pub fn Vocabulary.similar_actions(self, name: Str, phrase: Words) -> List<Text> {
  claim every other: Text {
    result.has(other)
      == (other != name and @phrase_of(other) is some(own) and @mishearings.resemble(phrase, own))
  }

  @actions.keys()
    .filter(other => other != name and @mishearings.resemble(phrase, @actions[other].phrase))
}

fn Vocabulary.first_test(self, name: Str, phrase: Words) -> Test {
  is_safe = @mishearings.of(phrase).is_empty() and @similar_actions(name, phrase).is_empty()
  if is_safe { quick_test } else { full_test }
}

// Every change of phrase goes through here. None removes the action.
fn Vocabulary.change_phrase(edit self, name: Str, take changed: Action?) {
  proved require if changed is some(now) {
    @phrase_of(name) != now.phrase
      and @is_first_test(name, now)
      and now.ask == (@actions.get(name)?.ask else :auto)
  }

  claim identical(@actions.get(name), changed)
  claim restarts_similar(old self, self)
  claim spares_others(old self, self, name)

  var similar = List<Text>()
  if @actions.get(name) is some(was) { similar.append(@similar_actions(name, was.phrase)) }
  if changed is some(now) { similar.append(@similar_actions(name, now.phrase)) }

  for other, edit action in @actions {
    if similar.has(other) { action.test.restart() }
  }

  match take changed {
    some(action) => @actions[name] = action
    none => @actions.retain((other, _) => other != name)
  }
}

// Restarts an action's test, as after a noisy sitting or a change in the speaker's voice.
pub fn Vocabulary.retest(edit self, name: Str) {
  claim every other: Text {
    other == name or @actions.get(other) == (old @actions).get(other)
  }

  claim if (old @actions).get(name) is some(was) { @actions.get(name) == was.restarted() }

  edit action = @actions.get(name) else fail error.not_found()
  action.test.restart()
}

// A familiar mishearing counts as being recognized. The recognizer is consistent about it, so the
// command list can accept it, unless he has called it noise.
pub type Outcome = exact | familiar | misheard | silence | noise

// What the rules count as a recognition. `hear` works that out for itself, so that they check it.
fn Vocabulary.recognizes(self, phrase: Words, heard: Words) -> Bool {
  heard == phrase
    or (heard.text != ""
      and @mishearings.times(phrase, heard) > 0
      and not @mishearings.is_noise(heard))
}

// Whether this has what `answer` adds to `before`, and nothing that it didn't earn.
pub spec fn Vocabulary.follows(self, before: Vocabulary, answer: Hearing) -> Bool {
  Hearing { phrase, heard } = answer
  is_earned(before, self, answer)
    and @mishearings.adds_only(before.mishearings, answer)
    and (heard == phrase
      or @mishearings.times(phrase, heard) > before.mishearings.times(phrase, heard))
}

// Records what the recognizer heard when the speaker said `phrase`. If the phrase was replaced
// while he was saying it, a mishearing is still recorded, but no test moves.
pub fn Vocabulary.hear(edit self, phrase: Words, heard: Words) -> Outcome {
  claim heard == phrase or @mishearings.was_heard_as(phrase, heard)
  claim every name: Text { @phrase_of(name) == (old self).phrase_of(name) }
  claim @follows(old self, Hearing { phrase, heard })

  // A recognition counts, and a miss means three more in a row.
  claim every name, was in old @actions {
    if was.phrase == phrase {
      @actions.get(name)?.test
        == if not (old self).recognizes(phrase, heard) {
          Test { repeats_due: 3, misses: was.test.misses + 1 }
        } else {
          Test { ..was.test, repeats_due: max(was.test.repeats_due - 1, 0) }
        }
    }
  }

  // What counts is a trigger from then on.
  claim if (old self).recognizes(phrase, heard) { @mishearings.should_trigger(heard, phrase) }

  // Another test is prolonged exactly if its phrase is at risk from a new mishearing of one in use.
  claim every name, was in old @actions {
    is_at_risk = heard != phrase
      and heard.text != ""
      and (old @mishearings).times(phrase, heard) == 0
      and (old @actions).any((_, action) => action.phrase == phrase)
      and @mishearings.is_mistakable(heard, was.phrase)
    if was.phrase != phrase {
      @actions.get(name)?.test == if is_at_risk { was.prolonged().test } else { was.test }
    }
  }

  claim (result is :misheard | :noise)
    == (heard.text != "" and not (old self).recognizes(phrase, heard))
  claim (result is :noise)
    == (heard != phrase and heard.text != "" and (old @mishearings).is_noise(heard))

  is_new = @mishearings.times(phrase, heard) == 0
  outcome: Outcome = if heard == phrase {
    :exact
  } else if heard.is_silence() {
    :silence
  } else if @mishearings.is_noise(heard) {
    :noise
  } else if is_new {
    :misheard
  } else {
    :familiar
  }

  if heard != phrase { @mishearings.record(phrase, heard) }
  if is_new and outcome is :misheard | :noise { @prolong_at_risk(phrase, heard) }
  for _, edit action in @actions {
    if action.phrase == phrase { action.test = action.test.after(outcome) }
  }

  outcome
}

fn Test.after(self, outcome: Outcome) -> Test {
  match outcome {
    :exact | :familiar => Test { ..self, repeats_due: max(@repeats_due - 1, 0) }
    :misheard | :silence | :noise => Test { ..full_test, misses: @misses + 1 }
  }
}

// Prolongs the test of each phrase that `heard` could be taken for, once it's newly on record for
// `phrase`. That includes `phrase` itself. One that's no longer in use puts no other at risk.
fn Vocabulary.prolong_at_risk(edit self, phrase: Words, heard: Words) {
  if not @is_in_use(phrase) { return }
  for _, edit action in @actions {
    if @mishearings.is_mistakable(heard, action.phrase) { action.test.prolong() }
  }
}

fn Vocabulary.is_in_use(self, phrase: Words) -> Bool {
  @actions.any((_, action) => action.phrase == phrase)
}

// The claims' own words for `Test.restart` and `Test.prolong`.
spec fn Action.restarted(self) -> Action { Action { ..self, test: Test { repeats_due: 3 } } }

spec fn Action.prolonged(self) -> Action {
  Action { ..self, test: Test { ..@test, repeats_due: max(@test.repeats_due, 3) } }
}

// Records that `phrase` was misheard at home. That isn't a try in any test, so it's neither a
// recognition nor a miss. `approved` has the phrases of the approved list.
pub fn Vocabulary.correct(edit self, phrase: Words, heard: Words, approved: [Words]) {
  require heard != phrase, not heard.is_silence()
  claim @mishearings.adds_only(old @mishearings, Hearing { phrase, heard })

  // It's recorded, unless corrections have taught the phrase ten already, and it's no news of a
  // confusion.
  claim (@mishearings.times(phrase, heard) > (old @mishearings).times(phrase, heard))
    == ((old @mishearings).times(phrase, heard) > 0
      or (old @mishearings).taught_count(phrase) < 10
      or any other in approved {
        (old @mishearings).can_mean(heard, other)
          and (old @mishearings).shared_transcript(phrase, other) is none
      })

  // A test is prolonged exactly if a new mishearing of a phrase in use could be taken for its own.
  claim every name, was in old @actions {
    is_at_risk = (old @mishearings).times(phrase, heard) == 0
      and @mishearings.times(phrase, heard) > 0
      and (old @actions).any((_, action) => action.phrase == phrase)
      and (was.phrase == phrase or @mishearings.is_mistakable(heard, was.phrase))
    @actions.get(name) == if is_at_risk { was.prolonged() } else { was }
  }

  is_new = @mishearings.times(phrase, heard) == 0
  if is_new
      and @mishearings.taught_count(phrase) >= max_taught
      and not approved.any(other => @mishearings.would_confuse(phrase, heard, other)) {
    return
  }

  @mishearings.record_correction(phrase, heard)
  if is_new { @prolong_at_risk(phrase, heard) }
}

// Records that `heard` triggered the command of `phrase` when he had given none. A phrase's own
// words have to go on working, so they aren't recorded.
pub fn Vocabulary.call_noise(edit self, phrase: Words, heard: Words) {
  claim every words: Words {
    @mishearings.is_noise(words)
      == ((old @mishearings).is_noise(words) or (words == heard and heard != phrase))
  }

  // A test is prolonged exactly if its phrase has been heard as those words.
  claim every name, was in old @actions {
    is_at_risk = heard != phrase and (old @mishearings).times(was.phrase, heard) > 0
    @actions.get(name) == if is_at_risk { was.prolonged() } else { was }
  }

  if heard == phrase { return }
  @mishearings.record_noise(heard)
  for _, edit action in @actions {
    if @mishearings.times(action.phrase, heard) > 0 { action.test.prolong() }
  }
}

// A confused or unreliable phrase isn't prompted, since it needs a replacement.
pub type Status = testing | passed | confused | unreliable

pub fn Vocabulary.status(self, name: Str) -> Status {
  require @actions.has(name)
  claim (result is :passed) == @has_passed(name)

  action = @actions[name]
  if @is_confused(name, action.phrase) { return :confused }
  if action.test.misses >= max_misses or @mishearings.is_hopeless(action.phrase) {
    return :unreliable
  }

  if action.test.repeats_due > 0 { :testing } else { :passed }
}

pub spec fn Vocabulary.has_passed(self, name: Str) -> Bool {
  @actions.get(name) is some(action)
    and action.test.repeats_due == 0
    and action.test.misses < 3
    and not @mishearings.is_hopeless(action.phrase)
    and @is_distinct(name, action.phrase)
}

spec fn Vocabulary.is_distinct(self, name: Str, phrase: Words) -> Bool {
  every other: Text, transcript: Words {
    if other != name and @phrase_of(other) is some(rival) {
      not (@mishearings.can_mean(transcript, phrase) and @mishearings.can_mean(transcript, rival))
    }
  }
}

// Whether some transcript could mean both `phrase` and an action other than `name`.
fn Vocabulary.is_confused(self, name: Str, phrase: Words) -> Bool {
  claim result == not @is_distinct(name, phrase)

  @actions.any((other_name, other) => {
    other_name != name and @mishearings.shared_transcript(phrase, other.phrase) is not none
  })
}

pub data Replacement { phrase: Words, times_misheard: Int, similar_actions: List<Text> }

// The action's other candidates that could be chosen, best first. What was really misheard counts
// for more than what only sounds risky, and ties keep the installer's order.
pub fn Vocabulary.replacements(self, name: Str) -> List<Replacement> {
  action = @action(name)
  usable = action.candidates.filter(phrase => phrase != action.phrase and @can_use(name, phrase))
  replacements = usable.map(phrase => Replacement {
    phrase,
    times_misheard: @mishearings.of(phrase).sum(heard => @mishearings.times(phrase, heard)),
    similar_actions: @similar_actions(name, phrase),
  })

  replacements.sorted_by(each => (each.times_misheard, each.similar_actions.size))
}
