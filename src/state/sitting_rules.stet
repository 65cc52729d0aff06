// The rules on sittings, and on what may move a test or add a mishearing.
part of state

fn check_sittings(before: State, after: State, edit tx: Tx) {
  count_stands =
    tx.keeps_rule("an open sitting keeps its limit and its count", keeps_count(before, after))
  proved require count_stands

  answer_is_saved =
    tx.keeps_rule("an answer is saved with its mishearing", records_answers(before, after))
  proved require answer_is_saved

  progress_is_earned = tx.keeps_rule(
    "only an answer moves a test along, and only that or a correction adds a mishearing",
    follows_answers(before, after),
  )
  proved require progress_is_earned
}

// The next two are `inline` so that they can be proved of the loop in `State.remove_member`.
inline fn keeps_count(before: State, after: State) -> Bool {
  after.sittings.all_changes(before.sittings, (id, was, now) => {
    (contents(id, now) else return true).may_follow(contents(id, was))
  })
}

inline fn records_answers(before: State, after: State) -> Bool {
  after.sittings.all_changes(before.sittings, (id, was, now) => {
    answer = answer_in(id, was, now) else return true
    answer.heard == answer.phrase
      or times_recorded(id, after.vocabularies.get(id), answer)
        > times_recorded(id, before.vocabularies.get(id), answer)
  })
}

fn follows_answers(before: State, after: State) -> Bool {
  after.vocabularies.all_changes(before.vocabularies, (id, was, now) => {
    empty = Vocabulary()
    earlier = contents(id, was) else empty
    later = contents(id, now) else return true
    answer = answer_in(id, before.sittings.get(id), after.sittings.get(id))
    correction = correction_in(id, before.use_logs.get(id), after.use_logs.get(id))
    later.mishearings.adds_only(earlier.mishearings, answer else correction)
      and vocabulary.is_earned(earlier, later, answer)
  })
}

fn times_recorded(id: Str, row: read Private<Vocabulary>?, answer: Hearing) -> Int {
  (contents(id, row) else return 0).mishearings.times(answer.phrase, answer.heard)
}

// The answer that the speaker gave in a change to his sitting, if any.
fn answer_in(id: Str, was: read Private<Sitting>?, now: read Private<Sitting>?) -> Hearing? {
  (try contents(id, now)).answer_since(try contents(id, was))
}

// The mishearing that the speaker reported in a change to his uses, if any.
fn correction_in(id: Str, was: read Private<UseLog>?, now: read Private<UseLog>?) -> Hearing? {
  (try contents(id, now)).correction_since(try contents(id, was))
}
