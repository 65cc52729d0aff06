// Who may do what. Handlers reach a fitting's rows only through these functions, and don't test
// the caller themselves.
import error
import server/http { SignedIn }
import server/private_rows { Private, Reader }
import server/saved_state { Tx }
import ./sitting { Sitting }
import ./approval { Approval }
import ./daily_use { UseLog }
import ./state { Fitting, State }
import ./vocabulary { Vocabulary }

// The speaker or the installer of one fitting.
pub check Participant { reader: Reader, pub readonly fitting: Fitting, is_speaker: Bool }

pub spec fn takes_part(state: State, member_id: Str, id: Str) -> Bool {
  state.fittings.row(id) is some(fitting)
    and (fitting.speaker.id == member_id or fitting.installer?.id == member_id)
}

// Anyone else gets 404, as if the fitting didn't exist.
pub fn participant(state: State, member_id: Str, id: Str) -> Participant {
  claim if succeeds { takes_part(state, member_id, result.reader.owner) }
  claim succeeds == takes_part(state, member_id, id)
  claim if succeeds { result.reader.owner == id }
  claim if succeeds {
    result.is_speaker == (state.fittings.row(id)?.speaker.id == member_id)
  }

  fitting = error.found(state.fittings.get(id))
  if not fitting.includes(member_id) { fail error.not_found() }
  Participant {
    reader: private_rows.read_as(id),
    fitting,
    is_speaker: fitting.speaker.id == member_id,
  }
}

pub fn viewer(state: State, caller: SignedIn<Text>, id: Str) -> Participant {
  claim if succeeds { takes_part(state, caller.id, result.reader.owner) }
  claim if succeeds {
    result.is_speaker == (state.fittings.row(result.reader.owner)?.speaker.id == caller.id)
  }

  participant(state, caller.id, id)
}

pub fn editor(state: State, tx: Tx, id: Str) -> Participant {
  claim if succeeds { takes_part(state, tx.user_id, result.reader.owner) }
  claim if succeeds {
    result.is_speaker == (state.fittings.row(result.reader.owner)?.speaker.id == tx.user_id)
  }

  participant(state, tx.user_id, id)
}

// For a change that only the speaker may make.
pub fn speaker(state: State, tx: Tx, id: Str) -> Participant {
  claim succeeds == (state.fittings.row(id)?.speaker.id == tx.user_id)

  who = editor(state, tx, id)
  who.check_is_speaker()
  who
}

fn Participant.check_is_speaker(self) {
  if not @is_speaker {
    fail error.forbidden("only the speaker may do that", code: "speaker_only")
  }
}

// **Nothing to learn.** An outsider is refused just as on a server that has no fittings at all.
// Nothing calls this, since it's only here to be proved.
pub fn tells_outsider_nothing(
  state: State,
  caller: SignedIn<Text>,
  tx: Tx,
  id: Str,
) -> ProofOnly<Bool> fails nothing {
  claim result

  empty = State {}
  reads = (refusal(() => viewer(state, caller, id)), refusal(() => viewer(empty, caller, id)))
  edits = (refusal(() => editor(state, tx, id)), refusal(() => editor(empty, tx, id)))
  decides = (refusal(() => speaker(state, tx, id)), refusal(() => speaker(empty, tx, id)))
  proof_only(
    (takes_part(state, caller.id, id) or identical(reads.0, reads.1))
      and (takes_part(state, tx.user_id, id)
        or (identical(edits.0, edits.1) and identical(decides.0, decides.1)))
  )
}

fn refusal(admit: fn() -> Participant fails error.Error) -> error.Error? {
  _ = admit() catch failure { return failure }
  none
}

pub fn Participant.vocabulary(self, state: State) -> Vocabulary {
  @open(state.vocabularies.get(@reader.owner)) else Vocabulary()
}

pub fn Participant.sitting(self, state: State) -> Sitting? {
  @open(state.sittings.get(@reader.owner))
}

pub fn Participant.approval(self, state: State) -> Approval? {
  @open(state.approvals.get(@reader.owner))
}

// Overheard talk is private, so the installer gets 403.
pub fn Participant.use_log(self, state: State) -> UseLog {
  claim succeeds == @is_speaker

  @check_is_speaker()
  @open(state.use_logs.get(@reader.owner)) else UseLog()
}

fn Participant.open<T: Copy + Owned>(self, stored: Private<T>?) -> T? {
  (try stored).read(@reader) else panic("a row is owned by the fitting that it's stored under")
}
