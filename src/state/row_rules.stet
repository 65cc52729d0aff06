// The rules on which rows exist, and on what they never lose.
part of state

fn check_rows(before: State, after: State, edit tx: Tx) {
  rows_last = tx.keeps_rule(
    "a fitting's rows last just as long as it does",
    leaves_nothing(before, after) and keeps_rows_in_place(before, after),
  )
  proved require rows_last

  record_lasts = tx.keeps_rule("no mishearing is forgotten", keeps_mishearings(before, after))
  proved require record_lasts
}

// Whether each deleted fitting's rows have gone with it.
fn leaves_nothing(before: State, after: State) -> Bool {
  State { fittings, vocabularies, sittings, approvals, use_logs } = after
  fittings.all_changes(before.fittings, (id, _, now) => {
    now is not none
      or not (vocabularies.has(id) or sittings.has(id) or approvals.has(id) or use_logs.has(id))
  })
}

fn keeps_rows_in_place(before: State, after: State) -> Bool {
  State { fittings: _, vocabularies, sittings, approvals, use_logs } = after
  vocabularies.all_changes(before.vocabularies, (id, _, now) => after.is_in_place(id, now))
    and sittings.all_changes(before.sittings, (id, _, now) => after.is_in_place(id, now))
    and approvals.all_changes(before.approvals, (id, _, now) => after.is_in_place(id, now))
    and use_logs.all_changes(before.use_logs, (id, _, now) => after.is_in_place(id, now))
}

// A row is owned by its fitting, and can't be removed while that's there, or added once it's gone.
fn State.is_in_place<T>(self, id: Str, row: Private<T>?) -> Bool {
  if row is some(stored) { stored.owner == id and @fittings.has(id) } else { not @fittings.has(id) }
}

fn keeps_mishearings(before: State, after: State) -> Bool {
  after.vocabularies.all_changes(before.vocabularies, (id, was, now) => {
    earlier = contents(id, was) else return true
    later = contents(id, now) else return true
    later.mishearings.keeps_all(earlier.mishearings)
  })
}
