// The terms that the claims and the store's rules use. They restate the code on purpose, with their
// own numbers, so nothing that they check may call them.
part of vocabulary

// **For claims alone.**

spec fn Vocabulary.phrase_of(self, name: Str) -> Words? { @actions.get(name)?.phrase }

// Whether the action `name` has a phrase, and `phrase` resembles it.
spec fn Vocabulary.is_near(self, name: Str, phrase: Words) -> Bool {
  @phrase_of(name) is some(own) and @mishearings.resemble(own, phrase)
}

pub spec fn Vocabulary.has_passed(self, name: Str) -> Bool {
  @actions.get(name) is some(action)
    and action.test.repeats_due == 0
    and action.test.misses < 3
    and not @mishearings.is_hopeless(action.phrase)
    and @is_distinct(name, action.phrase)
}

spec fn Vocabulary.is_distinct(self, name: Str, phrase: Words) -> Bool {
  every other: Text, transcript: Words {
    if other != name and @phrase_of(other) is some(rival) {
      not (@mishearings.can_mean(transcript, phrase) and @mishearings.can_mean(transcript, rival))
    }
  }
}

// A new phrase needs three hearings if it was ever misheard or resembles another, and otherwise
// one.
spec fn Vocabulary.is_first_test(self, name: Str, action: Action) -> Bool {
  is_risky = not @mishearings.of(action.phrase).is_empty() or any other, rival in @actions {
    other != name and @mishearings.resemble(action.phrase, rival.phrase)
  }

  action.test == Test { repeats_due: if is_risky { 3 } else { 1 } }
}

// The claims' own words for `Test.restart` and `Test.prolong`.
spec fn Action.restarted(self) -> Action { Action { ..self, test: Test { repeats_due: 3 } } }

spec fn Action.prolonged(self) -> Action {
  Action { ..self, test: Test { ..@test, repeats_due: max(@test.repeats_due, 3) } }
}

// **No needless retest.** An edit of the action `changed` leaves alone all that don't resemble it,
// and all of them if it keeps its phrase.
spec fn spares_others(before: Vocabulary, after: Vocabulary, changed: Str) -> Bool {
  opaque
  every name: Text {
    if name != changed and before.actions.get(name) is some(was) {
      is_at_risk = before.phrase_of(changed) != after.phrase_of(changed)
        and (before.is_near(changed, was.phrase) or after.is_near(changed, was.phrase))
      after.actions.get(name) == if is_at_risk { was.restarted() } else { was }
    }
  }
}

spec fn restarts_similar(before: Vocabulary, after: Vocabulary) -> Bool {
  opaque
  every changed: Text, name: Text {
    if before.phrase_of(changed) != after.phrase_of(changed)
        and name != changed
        and after.actions.get(name) is some(other)
        and (before.is_near(changed, other.phrase) or after.is_near(changed, other.phrase)) {
      other.test.repeats_due == 3 and other.test.misses == 0
    }
  }
}

// Only the claims on `Vocabulary` use the next two, and check would call them unused without `pub`.
pub spec fn tests_new_phrases(before: Vocabulary, after: Vocabulary) -> Bool {
  opaque
  every name, action in after.actions {
    if before.phrase_of(name) != action.phrase { before.is_first_test(name, action) }
  }
}

pub spec fn retests_lost_triggers(before: Vocabulary, after: Vocabulary) -> Bool {
  every _, action in after.actions, heard: Words {
    if before.mishearings.should_trigger(heard, action.phrase) {
      after.mishearings.should_trigger(heard, action.phrase) or action.test.repeats_due >= 3
    }
  }
}

// Whether this has what `answer` adds to `before`, and nothing that it didn't earn.
pub spec fn Vocabulary.follows(self, before: Vocabulary, answer: Hearing) -> Bool {
  Hearing { phrase, heard } = answer
  is_earned(before, self, answer)
    and @mishearings.adds_only(before.mishearings, answer)
    and (heard == phrase
      or @mishearings.times(phrase, heard) > before.mishearings.times(phrase, heard))
}

// **For the store's rules too,** which run them at every change.

// What the rules count as a recognition. `hear` works that out for itself, so that they check it.
fn Vocabulary.recognizes(self, phrase: Words, heard: Words) -> Bool {
  heard == phrase
    or (heard.text != ""
      and @mishearings.times(phrase, heard) > 0
      and not @mishearings.is_noise(heard))
}

// Whether a change brings no test nearer to passing, except by one hearing if `answer` recognized
// its phrase. Misses are only forgiven with a full test due, as by a restart.
pub fn is_earned(before: Vocabulary, after: Vocabulary, answer: Hearing?) -> Bool {
  every name, action in after.actions {
    test = action.test
    if before.actions.get(name) is some(was) and was.phrase == action.phrase {
      due = if answer is some(given) and given.phrase == action.phrase {
        if before.recognizes(given.phrase, given.heard) { was.test.repeats_due - 1 } else { 3 }
      } else {
        was.test.repeats_due
      }

      test.repeats_due >= 3 or (test.repeats_due >= due and test.misses >= was.test.misses)
    } else {
      test.repeats_due > 0
    }
  }
}

// Whether every action keeps its phrase and its misses, and has at least as many hearings due.
pub fn keeps_tests(before: Vocabulary, after: Vocabulary) -> Bool {
  every name, was in before.actions {
    after.actions.get(name) is some(action)
      and action.phrase == was.phrase
      and action.test.misses == was.test.misses
      and action.test.repeats_due >= was.test.repeats_due
  }
}

// Whether every action asks as it did, and any new one has `auto`.
pub fn keeps_asks(before: Vocabulary, after: Vocabulary) -> Bool {
  every name, action in after.actions { action.ask == (before.actions.get(name)?.ask else :auto) }
}

// Whether nothing has changed, apart from how the actions ask.
pub fn keeps_all_but_asks(before: Vocabulary, after: Vocabulary) -> Bool {
  after.mishearings == before.mishearings
    and after.actions.keys() == before.actions.keys()
    and every name, action in after.actions {
      before.actions.get(name) is some(was) and action == Action { ..copy was, ask: action.ask }
    }
}
