// The edits that the speaker and the installer make to the actions.
part of vocabulary

pub const max_actions = 100

// A fitting with this many different mishearings takes no new phrase. That bounds the record
// without refusing an answer or a correction, since each phrase in use or in the approved list
// takes only a few more, and one for each approved phrase that it turns out to be confused with.
const max_mishearings = 2_000

// Adds an action or edits it. It keeps its phrase and its test if that's still a candidate, and
// otherwise takes the first candidate that it can. Either way, it keeps its `ask`.
pub fn Vocabulary.put_action(edit self, name: ActionName, cost: Cost, candidates: [Words]) {
  claim spares_others(old self, self, name)
  claim if succeeds {
    @actions.get(name) is some(saved)
      and saved.cost == cost
      and saved.candidates == candidates
      and candidates.has(saved.phrase)
  }

  claim if (old @actions).get(name) is some(was) and candidates.has(was.phrase) {
    succeeds and @actions.get(name) == Action { ..was, cost, candidates }
  }

  if @actions.get(name) is some(action) and candidates.has(action.phrase) {
    @actions[name] = Action { ..action, cost, candidates }
    return
  }

  if not @actions.has(name) and @actions.size >= max_actions {
    fail error.conflict("a fitting has at most {max_actions} actions", code: "too_many_actions")
  }

  phrase = candidates.first_where(each => @can_use(name, each)) else fail @unusable()
  ask = @actions.get(name)?.ask else :auto
  @change_phrase(name, Action { cost, candidates, phrase, test: @first_test(name, phrase), ask })
}

pub fn Vocabulary.choose_phrase(edit self, name: Str, phrase: Words) {
  claim spares_others(old self, self, name)
  claim if succeeds {
    (old @actions).get(name) is some(was)
      and @actions.get(name) is some(now)
      and now == Action { ..was, phrase, test: now.test }
  }

  action = @action(name)
  if phrase == action.phrase { return }
  if not action.candidates.has(phrase) {
    fail error.conflict("that isn't one of the action's phrases", code: "not_a_candidate")
  }

  if not @can_use(name, phrase) { fail @unusable() }
  @change_phrase(name, Action { ..action, phrase, test: @first_test(name, phrase) })
}

pub fn Vocabulary.choose_asking(edit self, name: Str, ask: Ask) {
  claim succeeds == (old @actions).has(name)
  claim if succeeds { @actions.get(name)?.ask == ask }
  claim every other: Text {
    other == name or @actions.get(other) == (old @actions).get(other)
  }

  // **No test moves.**
  claim keeps_all_but_asks(old self, self)

  @actions[name] = Action { ..@action(name), ask }
}

pub fn Vocabulary.remove_action(edit self, name: Str) {
  claim spares_others(old self, self, name)
  claim succeeds == (old @actions).has(name) and not @actions.has(name)

  _ = @action(name)
  @change_phrase(name, none)
}

// Restarts an action's test, as after a noisy sitting or a change in the speaker's voice.
pub fn Vocabulary.retest(edit self, name: Str) {
  claim every other: Text {
    other == name or @actions.get(other) == (old @actions).get(other)
  }

  claim if (old @actions).get(name) is some(was) { @actions.get(name) == was.restarted() }

  edit action = @actions.get(name) else fail error.not_found()
  action.test.restart()
}

// Every change of phrase goes through here. None removes the action.
fn Vocabulary.change_phrase(edit self, name: Str, take changed: Action?) {
  proved require if changed is some(now) {
    @phrase_of(name) != now.phrase
      and @is_first_test(name, now)
      and now.ask == (@actions.get(name)?.ask else :auto)
  }

  claim identical(@actions.get(name), changed)
  claim restarts_similar(old self, self)
  claim spares_others(old self, self, name)

  var similar = List<Text>()
  if @actions.get(name) is some(was) { similar.append(@similar_actions(name, was.phrase)) }
  if changed is some(now) { similar.append(@similar_actions(name, now.phrase)) }

  for other, edit action in @actions {
    if similar.has(other) { action.test.restart() }
  }

  match take changed {
    some(action) => @actions[name] = action
    none => @actions.retain((other, _) => other != name)
  }
}

fn Vocabulary.first_test(self, name: Str, phrase: Words) -> Test {
  is_safe = @mishearings.of(phrase).is_empty() and @similar_actions(name, phrase).is_empty()
  if is_safe { quick_test } else { full_test }
}

// Whether it's worth testing `phrase` for the action `name`, given what's already known.
fn Vocabulary.can_use(self, name: Str, phrase: Words) -> Bool {
  not @is_full() and not @mishearings.is_hopeless(phrase) and not @is_confused(name, phrase)
}

fn Vocabulary.is_full(self) -> Bool { @mishearings.size() >= max_mishearings }

fn Vocabulary.unusable(self) -> error.Error {
  if @is_full() {
    return error.conflict(
      "a fitting with {max_mishearings} different mishearings takes no new phrase",
      code: "too_many_mishearings",
    )
  }

  error.conflict(
    "a phrase can't be another action's, confused with another's, or misheard in too many ways",
    code: "unusable_phrase",
  )
}
