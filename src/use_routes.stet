// The routes that run the home from the approved list. They're the speaker's alone.
import error
import json { Json }
import server/http { Created, Reply, Request, Response, SignedIn }
import server/private_rows { Private }
import server/verbs { Verbs }
import ./access { Participant }
import ./commands { CommandList }
import ./daily_use { DroppedPhrase, Reason, Situation, Use, UseLog, UseState }
import ./state { database, State }
import ./vocabulary { Vocabulary }
import ./words { Words }

pub fn add_routes(edit router: http.Router<Text>) {
  router.write("POST /fittings/:id/uses", hear)
  router.read("GET /fittings/:id/uses", list)
  router.write("POST /fittings/:id/uses/:use/confirmation", confirm)
  router.write("POST /fittings/:id/uses/:use/correction", correct)
  router.write("POST /fittings/:id/uses/:use/noise", call_noise)
}

// The uses are read first, so that an installer gets 403 whether or not there's a list.
fn uses_and_list(state: State, who: Participant) -> (UseLog, CommandList) {
  log = who.use_log(state)
  approved = who.approval(state)
    else fail error.conflict("there's no approved list yet", code: "not_approved")

  (log, approved.list)
}

data UseReply {
  id: Text,
  heard: Text,
  action: Text?,
  state: UseState,
  reasons: List<Reason>,
  corrected: Bool,
}

UseReply is Json { writes_null = true }

fn reply_for(id: Str, use: Use, now: Moment) -> UseReply {
  // The client is told to run only a use that's saved as run, and only that use's action.
  claim (result.state is :run) == (use.state is :run)
  claim result.id == id and result.action == use.action

  UseReply {
    id,
    heard: use.heard.text,
    action: use.action,
    state: use.state_at(now),
    reasons: use.reasons,
    corrected: use.correction is not none,
  }
}

data NewUse is Json { heard: Text }

fn hear(caller: SignedIn<Text>, request: Request, id: Str, new: NewUse) -> Response {
  claim before UseLog.hear(_, _, words, _) { words.is_reading_of(new.heard) }

  heard = Words.from_transcript(new.heard)
  database.write(request, caller, (state, tx) => {
    speaker = access.speaker(state, tx, id)
    var (log, approved) = uses_and_list(state, speaker)
    situation = Situation {
      approved,
      home: speaker.vocabulary(state),
      is_sitting_open: speaker.sitting(state) is some(latest) and latest.is_open(),
      now: tx.now,
    }

    use_id = tx.new_id()
    use = log.hear(use_id, heard, situation)
    state.use_logs.put(id, Private(id, log))
    Created(reply_for(use_id, use, tx.now)).respond()
  })
}

data UsesReply is Json { uses: List<UseReply> }

fn list(caller: SignedIn<Text>, request: Request, id: Str) -> UsesReply {
  now = Clock.now()
  database.read(request, state => {
    (log, _) = uses_and_list(state, access.viewer(state, caller, id))
    UsesReply { uses: log.by_id.map((use_id, use) => reply_for(use_id, use, now)).reversed() }
  })
}

data Confirmation is Json { yes: Bool }

fn confirm(
  caller: SignedIn<Text>,
  request: Request,
  id: Str,
  use: Str,
  given: Confirmation,
) -> Response {
  claim before UseLog.confirm(_, use_id, yes, _) { use_id == use and yes == given.yes }

  database.write(request, caller, (state, tx) => {
    var (log, _) = uses_and_list(state, access.speaker(state, tx, id))
    confirmed = log.confirm(use, given.yes, tx.now)
    state.use_logs.put(id, Private(id, log))
    http.json_of(200, reply_for(use, confirmed, tx.now))
  })
}

data Meant is Json { meant: Text }

fn correct(caller: SignedIn<Text>, request: Request, id: Str, use: Str, given: Meant) -> Response {
  report_mistake(caller, request, id, use, (log, home, approved, now) => {
    log.correct(edit home, approved, use, given.meant, now)
  })
}

fn call_noise(caller: SignedIn<Text>, request: Request, id: Str, use: Str) -> Response {
  report_mistake(caller, request, id, use, (log, home, approved, now) => {
    log.call_noise(edit home, approved, use, now)
  })
}

// Saves what he says was wrong with a use, along with what that does to the actions.
fn report_mistake(
  caller: SignedIn<Text>,
  request: Request,
  id: Str,
  use: Str,
  report: fn(
    edit UseLog,
    edit Vocabulary,
    CommandList,
    Moment,
  ) -> Use fails error.Error | DroppedPhrase,
) -> Response {
  database.write(request, caller, (state, tx) => {
    speaker = access.speaker(state, tx, id)
    var (log, approved) = uses_and_list(state, speaker)
    var home = speaker.vocabulary(state)
    corrected = report(edit log, edit home, approved, tx.now) catch DroppedPhrase(dropped) {
      return refuse(dropped)
    }

    state.use_logs.put(id, Private(id, log))
    state.vocabularies.put(id, Private(id, home))
    http.json_of(200, reply_for(use, corrected, tx.now))
  })
}

// This has the shape of any other refusal. It's built here because an `error.Error`'s message can't
// hold text that a user wrote, such as an action's name.
fn refuse(dropped: DroppedPhrase) -> Response {
  message = "that phrase has been heard as a trigger of {dropped.triggers_action}"
  http.json(409, json.object().put("error", "unusable_phrase").put("message", message).finish())
}
