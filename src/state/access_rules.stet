// The rules on who may change each table.
part of state

fn check_who_acts(before: State, after: State, edit tx: Tx) {
  speaker_owns = tx.keeps_rule(
    "a fitting belongs to its speaker for as long as it exists",
    keeps_speaker(before, after, tx.user_id),
  )
  proved require speaker_owns

  speaker_edits = tx.keeps_rule(
    "only the speaker edits a fitting, but its installer may leave",
    is_edited_by_speaker(before, after, tx.user_id),
  )
  proved require speaker_edits

  participants_list = tx.keeps_rule(
    "only the speaker and the installer change the actions",
    is_listed_by_participant(before, after, tx.user_id),
  )
  proved require participants_list

  speaker_sits = tx.keeps_rule(
    "only the speaker starts a sitting or answers in one",
    before.is_by_speaker(before.sittings, after.sittings, tx.user_id),
  )
  proved require speaker_sits

  speaker_approves = tx.keeps_rule(
    "only the speaker changes the approved list",
    before.is_by_speaker(before.approvals, after.approvals, tx.user_id),
  )
  proved require speaker_approves

  speaker_uses = tx.keeps_rule(
    "only the speaker changes the uses",
    before.is_by_speaker(before.use_logs, after.use_logs, tx.user_id),
  )
  proved require speaker_uses
}

fn keeps_speaker(before: State, after: State, member_id: Str) -> Bool {
  after.fittings.all_changes(before.fittings, (_, was, now) => match (was, now) {
    (some(earlier), some(later)) => earlier.speaker == later.speaker
    (some(fitting), none) | (none, some(fitting)) => fitting.speaker.id == member_id
    (none, none) => true
  })
}

fn is_edited_by_speaker(before: State, after: State, member_id: Str) -> Bool {
  after.fittings.all_changes(before.fittings, (_, was, now) => match (was, now) {
    (some(earlier), some(later)) => earlier.speaker.id == member_id
      or (earlier.includes(member_id) and later == Fitting { ..earlier, installer: none })
    else => true
  })
}

fn is_listed_by_participant(before: State, after: State, member_id: Str) -> Bool {
  after.vocabularies.all_changes(before.vocabularies, (id, _, _) => {
    before.fittings.get(id) is some(fitting) and fitting.includes(member_id)
  })
}

// Whether the member is the speaker of each fitting whose row differs between `was` and `now`.
fn State.is_by_speaker<Row: Copy + Owned + Equal>(
  self,
  was: store.Table<Text, Row>,
  now: store.Table<Text, Row>,
  member_id: Str,
) -> Bool {
  now.all_changes(was, (id, _, _) => {
    @fittings.get(id) is some(fitting) and fitting.speaker.id == member_id
  })
}
