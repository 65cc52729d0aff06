// The stored data, and the rules that every change to it follows.
import server/private_rows { Private }
import server/saved_state { Tx }
import server/store
import ./approval { Approval }
import ./commands { CommandList }
import ./daily_use { Situation, UseLog }
import ./mishearings { Hearing }
import ./sitting { Sitting }
import ./vocabulary { Vocabulary }

pub const max_fittings_per_speaker = 20

pub type Name = Text where 1 <= it.char_count() <= 80 and not it.is_blank()

// A member's id and name. Names are stored because an account can't be renamed.
pub data Person { id: Text, name: Text }

// One speaker's search for commands that suit one recognizer.
pub data Fitting { name: Name, speaker: Person, installer: Person? = none }

pub fn Fitting.includes(self, member_id: Str) -> Bool {
  @speaker.id == member_id or (@installer is some(installer) and installer.id == member_id)
}

pub data FittingIndexes { speaker: store.Index<Text>, participant: store.Index<Text> }

pub FittingIndexes is store.Indexes<Text, Fitting> {
  fn add_keys(edit self, _id: Text, fitting: Fitting) {
    @speaker.add(fitting.speaker.id)
    @participant.add(fitting.speaker.id)
    if fitting.installer is some(installer) { @participant.add(installer.id) }
  }
}

// Every table's key is a fitting's id, and that's also the owner of each private row.
pub type State {
  pub fittings: store.Table<Text, Fitting, store.InMemory, FittingIndexes> = store.Table(),
  pub vocabularies: store.Table<Text, Private<Vocabulary>> = store.Table(),
  pub sittings: store.Table<Text, Private<Sitting>> = store.Table(),  // Only the latest is kept.
  pub approvals: store.Table<Text, Private<Approval>> = store.Table(),
  pub use_logs: store.Table<Text, Private<UseLog>> = store.Table(),
}

pub State is store.Tables

pub const database = saved_state.Database<State>.new()

// Claims look inside a fitting's private rows with these. Handlers use src/access.stet.
pub spec fn State.vocabulary_of(self, id: Str) -> Vocabulary {
  stored = @vocabularies.contents().get(id) else return Vocabulary()
  stored.read(private_rows.read_as(stored.owner)) else Vocabulary()
}

pub spec fn State.approval_of(self, id: Str) -> Approval? {
  stored = try @approvals.contents().get(id)
  stored.read(private_rows.read_as(stored.owner))
}

pub fn State.remove_fitting(edit self, id: Str) {
  // A new table won't compile until it's listed here.
  State { fittings: _, vocabularies: _, sittings: _, approvals: _, use_logs: _ } = self
  @fittings.remove(id)
  @vocabularies.remove(id)
  @sittings.remove(id)
  @approvals.remove(id)
  @use_logs.remove(id)
}

// Deletes a removed member's fittings, and takes them off those that they were installing. The
// library calls it as that member.
pub fn State.remove_member(edit self, edit tx: Tx, _member_id: Str) {
  for id in @fittings.all_with_key(it => it.speaker, tx.user_id).keys() { @remove_fitting(id) }

  for id in @fittings.all_with_key(it => it.participant, tx.user_id).keys() {
    _ = @fittings.update(id, fitting => {
      if fitting.installer?.id == tx.user_id { fitting.installer = none }
    })
  }
}

fn State.has_speaker(self, id: Str, member_id: Str) -> Bool {
  @fittings.get(id) is some(fitting) and fitting.speaker.id == member_id
}

// A row is owned by its fitting, and can't be removed while that's there, or added once it's gone.
fn State.is_in_place<T>(self, id: Str, row: Private<T>?) -> Bool {
  if row is some(stored) { stored.owner == id and @fittings.has(id) } else { not @fittings.has(id) }
}

// Only `rules` may reach these, as a claim in main.stet says.
fn contents<T>(id: Str, row: read Private<T>?) -> read T? {
  (try row).read(private_rows.read_as(id))
}

fn times_recorded(id: Str, row: read Private<Vocabulary>?, answer: Hearing) -> Int {
  (contents(id, row) else return 0).mishearings.times(answer.phrase, answer.heard)
}

// The answer that the speaker gave in a change to his sitting, if any.
fn answer_in(id: Str, was: read Private<Sitting>?, now: read Private<Sitting>?) -> Hearing? {
  (try contents(id, now)).answer_since(try contents(id, was))
}

// The mishearing that the speaker reported in a change to his uses, if any.
fn correction_in(id: Str, was: read Private<UseLog>?, now: read Private<UseLog>?) -> Hearing? {
  (try contents(id, now)).correction_since(try contents(id, was))
}

fn situation_in(state: State, id: Str, now: Moment) -> Situation? {
  Situation {
    approved: (try contents(id, state.approvals.get(id))).list,
    home: contents(id, state.vocabularies.get(id)) else Vocabulary(),
    is_sitting_open: contents(id, state.sittings.get(id)) is some(latest) and latest.ending is none,
    now,
  }
}

// A proof reads a call that never returns as none, so a rule can use this where it can't use
// `draft`.
fn draft_if_ready(home: Vocabulary) -> CommandList? {
  commands.draft(home) catch _ { return none }
}

pub State is saved_state.Stored {
  keeps_members = true

  // This runs after every change, whichever route made it. If a rule is broken, nothing is saved.
  fn rules(before: State, after: State, edit tx: Tx) {
    // A new table won't compile until it's listed here.
    State { fittings, vocabularies, sittings, approvals, use_logs } = after

    keeps_speaker = fittings.all_changes(before.fittings, (_, was, now) => match (was, now) {
      (some(earlier), some(later)) => earlier.speaker == later.speaker
      (some(fitting), none) | (none, some(fitting)) => fitting.speaker.id == tx.user_id
      (none, none) => true
    })

    kept_keeps_speaker =
      tx.keeps_rule("a fitting belongs to its speaker for as long as it exists", keeps_speaker)
    proved require kept_keeps_speaker

    speaker_decides = fittings.all_changes(before.fittings, (_, was, now) => match (was, now) {
      (some(earlier), some(later)) => earlier.speaker.id == tx.user_id
        or (earlier.includes(tx.user_id) and later == Fitting { ..earlier, installer: none })
      else => true
    })

    kept_speaker_decides = tx.keeps_rule(
      "only the speaker edits a fitting, but its installer may leave",
      speaker_decides,
    )
    proved require kept_speaker_decides

    by_participant = vocabularies.all_changes(before.vocabularies, (id, _, _) => {
      before.fittings.get(id) is some(fitting) and fitting.includes(tx.user_id)
    })

    kept_by_participant =
      tx.keeps_rule("only the speaker and the installer change the actions", by_participant)
    proved require kept_by_participant

    speaker_sits =
      sittings.all_changes(before.sittings, (id, _, _) => before.has_speaker(id, tx.user_id))
    kept_speaker_sits =
      tx.keeps_rule("only the speaker starts a sitting or answers in one", speaker_sits)
    proved require kept_speaker_sits

    speaker_approves =
      approvals.all_changes(before.approvals, (id, _, _) => before.has_speaker(id, tx.user_id))
    kept_speaker_approves =
      tx.keeps_rule("only the speaker changes the approved list", speaker_approves)
    proved require kept_speaker_approves

    speaker_uses =
      use_logs.all_changes(before.use_logs, (id, _, _) => before.has_speaker(id, tx.user_id))
    kept_speaker_uses = tx.keeps_rule("only the speaker changes the uses", speaker_uses)
    proved require kept_speaker_uses

    leaves_nothing = fittings.all_changes(before.fittings, (id, _, now) => {
      now is not none
        or not (vocabularies.has(id) or sittings.has(id) or approvals.has(id) or use_logs.has(id))
    })

    rows_stay = leaves_nothing
      and vocabularies.all_changes(before.vocabularies, (id, _, now) => after.is_in_place(id, now))
      and sittings.all_changes(before.sittings, (id, _, now) => after.is_in_place(id, now))
      and approvals.all_changes(before.approvals, (id, _, now) => after.is_in_place(id, now))
      and use_logs.all_changes(before.use_logs, (id, _, now) => after.is_in_place(id, now))

    kept_rows_stay = tx.keeps_rule("a fitting's rows last just as long as it does", rows_stay)
    proved require kept_rows_stay

    remembers = vocabularies.all_changes(before.vocabularies, (id, was, now) => {
      earlier = contents(id, was) else return true
      later = contents(id, now) else return true
      later.mishearings.keeps_all(earlier.mishearings)
    })

    kept_remembers = tx.keeps_rule("no mishearing is forgotten", remembers)
    proved require kept_remembers

    keeps_count = sittings.all_changes(before.sittings, (id, was, now) => {
      (contents(id, now) else return true).may_follow(contents(id, was))
    })

    kept_keeps_count = tx.keeps_rule("an open sitting keeps its limit and its count", keeps_count)
    proved require kept_keeps_count

    records_answers = sittings.all_changes(before.sittings, (id, was, now) => {
      answer = answer_in(id, was, now) else return true
      answer.heard == answer.phrase
        or times_recorded(id, vocabularies.get(id), answer)
          > times_recorded(id, before.vocabularies.get(id), answer)
    })

    kept_records_answers = tx.keeps_rule("an answer is saved with its mishearing", records_answers)
    proved require kept_records_answers

    follows_answers = vocabularies.all_changes(before.vocabularies, (id, was, now) => {
      empty = Vocabulary()
      earlier = contents(id, was) else empty
      later = contents(id, now) else return true
      answer = answer_in(id, before.sittings.get(id), sittings.get(id))
      correction = correction_in(id, before.use_logs.get(id), use_logs.get(id))
      later.mishearings.adds_only(earlier.mishearings, answer else correction)
        and vocabulary.is_earned(earlier, later, answer)
    })

    kept_follows_answers = tx.keeps_rule(
      "only an answer moves a test along, and only that or a correction adds a mishearing",
      follows_answers,
    )
    proved require kept_follows_answers

    follows_list = use_logs.all_changes(before.use_logs, (id, was, now) => {
      empty = UseLog()
      later = contents(id, now) else return true
      if later == empty {
        return contents(id, approvals.get(id))?.approved_at == tx.now
      }

      later.may_follow(
        contents(id, was) else empty,
        situation_in(before, id, tx.now) else return false,
      )
    })

    kept_follows_list = tx.keeps_rule("a use runs once, as the approved list says", follows_list)
    proved require kept_follows_list

    // So a change that leaves any use on record hasn't touched the approved list.
    forgets_uses = approvals.all_changes(before.approvals, (id, _, _) => {
      (contents(id, use_logs.get(id)) else return true) == UseLog()
    })

    kept_forgets_uses = tx.keeps_rule("a new approval forgets every use", forgets_uses)
    proved require kept_forgets_uses

    spares_tests = use_logs.all_changes(before.use_logs, (id, _, _) => {
      earlier = contents(id, before.vocabularies.get(id)) else return true
      vocabulary.keeps_tests(earlier, contents(id, vocabularies.get(id)) else return true)
    })

    kept_spares_tests = tx.keeps_rule("daily use takes no hearing off a test", spares_tests)
    proved require kept_spares_tests

    only_chooses = vocabularies.all_changes(before.vocabularies, (id, was, now) => {
      earlier = contents(id, was) else return true
      later = contents(id, now) else return true
      vocabulary.keeps_asks(earlier, later)
        or (vocabulary.keeps_all_but_asks(earlier, later)
          and contents(id, sittings.get(id)) == contents(id, before.sittings.get(id))
          and contents(id, approvals.get(id)) == contents(id, before.approvals.get(id))
          and contents(id, use_logs.get(id)) == contents(id, before.use_logs.get(id)))
    })

    kept_only_chooses = tx.keeps_rule("choosing how to ask changes nothing else", only_chooses)
    proved require kept_only_chooses

    // **The approved list is the draft of that moment.** This is only proved. To check it as well
    // would double the time of an approval.
    if not tx.skips_proof {
      proved require every id: Text {
        if after.approval_of(id) is some(approved) and before.approval_of(id) != approved {
          draft_if_ready(after.vocabulary_of(id)) == approved.list
        }
      }
    }

    within_quota = fittings.count_by(it => it.speaker, tx.user_id) <= max_fittings_per_speaker
    tx.guard_rule("a speaker's quota", within_quota, message: "You have too many fittings.")
  }
}
