// The stored data, and the rules that every change to it follows.
import server/private_rows { Private }
import server/saved_state { Tx }
import server/store
import ./approval { Approval }
import ./commands { CommandList }
import ./daily_use { Situation, UseLog }
import ./mishearings { Hearing }
import ./sitting { Sitting }
import ./vocabulary { Vocabulary }

part state/access_rules, state/row_rules, state/sitting_rules, state/use_rules

pub const max_fittings_per_speaker = 20

pub type Name = Text where 1 <= it.char_count() <= 80 and not it.is_blank()

// A member's id and name. Names are stored because an account can't be renamed.
pub data Person { id: Text, name: Text }

// One speaker's search for commands that suit one recognizer.
pub data Fitting { name: Name, speaker: Person, installer: Person? = none }

pub fn Fitting.includes(self, member_id: Str) -> Bool {
  @speaker.id == member_id or (@installer is some(installer) and installer.id == member_id)
}

pub data FittingIndexes { speaker: store.Index<Text>, participant: store.Index<Text> }

pub FittingIndexes is store.Indexes<Text, Fitting> {
  fn add_keys(edit self, _id: Text, fitting: Fitting) {
    @speaker.add(fitting.speaker.id)
    @participant.add(fitting.speaker.id)
    if fitting.installer is some(installer) { @participant.add(installer.id) }
  }
}

// Every table's key is a fitting's id, and that's also the owner of each private row.
pub type State {
  pub fittings: store.Table<Text, Fitting, store.InMemory, FittingIndexes> = store.Table(),
  pub vocabularies: store.Table<Text, Private<Vocabulary>> = store.Table(),
  pub sittings: store.Table<Text, Private<Sitting>> = store.Table(),  // Only the latest is kept.
  pub approvals: store.Table<Text, Private<Approval>> = store.Table(),
  pub use_logs: store.Table<Text, Private<UseLog>> = store.Table(),
}

pub State is store.Tables

pub const database = saved_state.Database<State>.new()

// Claims look inside a fitting's private rows with these. Handlers use src/access.stet.
pub spec fn State.vocabulary_of(self, id: Str) -> Vocabulary {
  stored = @vocabularies.contents().get(id) else return Vocabulary()
  stored.read(private_rows.read_as(stored.owner)) else Vocabulary()
}

pub spec fn State.approval_of(self, id: Str) -> Approval? {
  stored = try @approvals.contents().get(id)
  stored.read(private_rows.read_as(stored.owner))
}

pub fn State.remove_fitting(edit self, id: Str) {
  // A new table won't compile until it's listed here.
  State { fittings: _, vocabularies: _, sittings: _, approvals: _, use_logs: _ } = self
  @fittings.remove(id)
  @vocabularies.remove(id)
  @sittings.remove(id)
  @approvals.remove(id)
  @use_logs.remove(id)
}

// Deletes a removed member's fittings, and takes them off those that they were installing. The
// library calls it as that member.
pub fn State.remove_member(edit self, edit tx: Tx, _member_id: Str) {
  for id in @fittings.all_with_key(it => it.speaker, tx.user_id).keys() { @remove_fitting(id) }

  for id in @fittings.all_with_key(it => it.participant, tx.user_id).keys() {
    _ = @fittings.update(id, fitting => {
      if fitting.installer?.id == tx.user_id { fitting.installer = none }
    })
  }
}

// Only the rules may reach this, as a claim in main.stet says.
fn contents<T>(id: Str, row: read Private<T>?) -> read T? {
  (try row).read(private_rows.read_as(id))
}

// A proof reads a call that never returns as none, so a rule can use this where it can't use
// `draft`.
fn draft_if_ready(home: Vocabulary) -> CommandList? {
  commands.draft(home) catch _ { return none }
}

pub State is saved_state.Stored {
  keeps_members = true

  // This runs after every change, whichever route made it. If a rule is broken, nothing is saved.
  // The rules restate the code on purpose, so don't merge one with the code that it checks.
  fn rules(before: State, after: State, edit tx: Tx) {
    // A new table won't compile until it's listed here. Give it rules on who may change it, and on
    // how long its rows last.
    State { fittings: _, vocabularies: _, sittings: _, approvals: _, use_logs: _ } = after

    check_who_acts(before, after, edit tx)
    check_rows(before, after, edit tx)
    check_sittings(before, after, edit tx)
    check_daily_use(before, after, edit tx)

    // **The approved list is the draft of that moment.** This is only proved. To check it as well
    // would double the time of an approval. Keep it here: it takes a `proved require` in this
    // function to pass those above on to the routes.
    if not tx.skips_proof {
      proved require every id: Text {
        if after.approval_of(id) is some(approved) and before.approval_of(id) != approved {
          draft_if_ready(after.vocabulary_of(id)) == approved.list
        }
      }
    }

    within_quota = after.fittings.count_by(it => it.speaker, tx.user_id) <= max_fittings_per_speaker
    tx.guard_rule("a speaker's quota", within_quota, message: "You have too many fittings.")
  }
}
