// What a sitting's answer, a correction or a call of noise does to the record and to the tests.
part of vocabulary

// A familiar mishearing counts as being recognized. The recognizer is consistent about it, so the
// command list can accept it, unless he has called it noise.
pub type Outcome = exact | familiar | misheard | silence | noise

// Records what the recognizer heard when the speaker said `phrase`. If the phrase was replaced
// while he was saying it, a mishearing is still recorded, but no test moves.
pub fn Vocabulary.hear(edit self, phrase: Words, heard: Words) -> Outcome {
  claim heard == phrase or @mishearings.was_heard_as(phrase, heard)
  claim every name: Text { @phrase_of(name) == (old self).phrase_of(name) }
  claim @follows(old self, Hearing { phrase, heard })

  // A recognition counts, and a miss means three more in a row.
  claim every name, was in old @actions {
    if was.phrase == phrase {
      @actions.get(name)?.test
        == if not (old self).recognizes(phrase, heard) {
          Test { repeats_due: 3, misses: was.test.misses + 1 }
        } else {
          Test { ..was.test, repeats_due: max(was.test.repeats_due - 1, 0) }
        }
    }
  }

  // What counts is a trigger from then on.
  claim if (old self).recognizes(phrase, heard) { @mishearings.should_trigger(heard, phrase) }

  // Another test is prolonged exactly if a new mishearing of a phrase in use could be taken for it.
  claim every name, was in old @actions {
    is_at_risk = heard != phrase
      and heard.text != ""
      and (old @mishearings).times(phrase, heard) == 0
      and (old @actions).any((_, action) => action.phrase == phrase)
      and @mishearings.is_mistakable(heard, was.phrase)
    if was.phrase != phrase {
      @actions.get(name)?.test == if is_at_risk { was.prolonged().test } else { was.test }
    }
  }

  claim (result is :misheard | :noise)
    == (heard.text != "" and not (old self).recognizes(phrase, heard))
  claim (result is :noise)
    == (heard != phrase and heard.text != "" and (old @mishearings).is_noise(heard))

  is_new = @mishearings.times(phrase, heard) == 0
  outcome: Outcome = if heard == phrase {
    :exact
  } else if heard.is_silence() {
    :silence
  } else if @mishearings.is_noise(heard) {
    :noise
  } else if is_new {
    :misheard
  } else {
    :familiar
  }

  if heard != phrase { @mishearings.record_from_sitting(phrase, heard) }
  if is_new and outcome is :misheard | :noise { @prolong_at_risk(phrase, heard) }
  for _, edit action in @actions {
    if action.phrase == phrase { action.test = action.test.after(outcome) }
  }

  outcome
}

fn Test.after(self, outcome: Outcome) -> Test {
  match outcome {
    :exact | :familiar => Test { ..self, repeats_due: max(@repeats_due - 1, 0) }
    :misheard | :silence | :noise => Test { ..full_test, misses: @misses + 1 }
  }
}

// Records that `phrase` was misheard at home. That isn't a try in any test, so it's neither a
// recognition nor a miss. `approved` has the phrases of the approved list.
pub fn Vocabulary.correct(edit self, phrase: Words, heard: Words, approved: [Words]) {
  require heard != phrase, not heard.is_silence()
  claim @mishearings.adds_only(old @mishearings, Hearing { phrase, heard })

  // It's recorded, unless corrections have recorded ten for the phrase already, and it's no news of
  // a confusion.
  claim (@mishearings.times(phrase, heard) > (old @mishearings).times(phrase, heard))
    == ((old @mishearings).times(phrase, heard) > 0
      or (old @mishearings).count_from_corrections(phrase) < 10
      or any other in approved {
        (old @mishearings).can_mean(heard, other)
          and (old @mishearings).shared_transcript(phrase, other) is none
      })

  // A test is prolonged exactly if a new mishearing of a phrase in use could be taken for its own.
  claim every name, was in old @actions {
    is_at_risk = (old @mishearings).times(phrase, heard) == 0
      and @mishearings.times(phrase, heard) > 0
      and (old @actions).any((_, action) => action.phrase == phrase)
      and (was.phrase == phrase or @mishearings.is_mistakable(heard, was.phrase))
    @actions.get(name) == if is_at_risk { was.prolonged() } else { was }
  }

  if not @mishearings.takes_correction(phrase, heard, approved) { return }

  is_new = @mishearings.times(phrase, heard) == 0
  @mishearings.record_from_correction(phrase, heard)
  if is_new { @prolong_at_risk(phrase, heard) }
}

// Records that `heard` triggered the command of `phrase` when he had given none. A phrase's own
// words have to go on working, so they aren't recorded.
pub fn Vocabulary.call_noise(edit self, phrase: Words, heard: Words) {
  claim every words: Words {
    @mishearings.is_noise(words)
      == ((old @mishearings).is_noise(words) or (words == heard and heard != phrase))
  }

  // A test is prolonged exactly if its phrase has been heard as those words.
  claim every name, was in old @actions {
    is_at_risk = heard != phrase and (old @mishearings).times(was.phrase, heard) > 0
    @actions.get(name) == if is_at_risk { was.prolonged() } else { was }
  }

  if heard == phrase { return }
  @mishearings.record_noise(heard)
  for _, edit action in @actions {
    if @mishearings.times(action.phrase, heard) > 0 { action.test.prolong() }
  }
}

// Prolongs the test of each phrase that `heard` could be taken for, once it's newly on record for
// `phrase`. That includes `phrase` itself. One that's no longer in use puts no other at risk.
fn Vocabulary.prolong_at_risk(edit self, phrase: Words, heard: Words) {
  if not @is_in_use(phrase) { return }
  for _, edit action in @actions {
    if @mishearings.is_mistakable(heard, action.phrase) { action.test.prolong() }
  }
}

fn Vocabulary.is_in_use(self, phrase: Words) -> Bool {
  @actions.any((_, action) => action.phrase == phrase)
}
