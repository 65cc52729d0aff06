// The routes for the draft of a fitting's command list, and for the list that the speaker approved.
import error
import format
import json { Json }
import server/http { Request, Response, SignedIn }
import server/private_rows { Private }
import server/verbs { Verbs }
import ./access
import ./approval { Approval, ShownList }
import ./commands
import ./daily_use { UseLog }
import ./mishearings { Mishearings }
import ./state { database, State }

pub fn add_routes(edit router: http.Router<Text>) {
  router.read("GET /fittings/:id/draft", show_draft)
  router.write("POST /fittings/:id/approval", approve)
  router.read("GET /fittings/:id/approval", show_approval)
}

fn show_draft(caller: SignedIn<Text>, request: Request, id: Str) -> ShownList {
  database.read(request, state => {
    approval.show(commands.draft(access.viewer(state, caller, id).vocabulary(state)))
  })
}

data Seen is Json { fingerprint: Text }

fn approve(caller: SignedIn<Text>, request: Request, id: Str, seen: Seen) -> Response {
  claim before Approval.new(_, fingerprint, _) { fingerprint == seen.fingerprint }

  database.write(request, caller, (state, tx) => {
    home = access.speaker(state, tx, id).vocabulary(state)
    approved = Approval(home, seen.fingerprint, tx.now)
    state.approvals.put(id, Private(id, approved))
    state.use_logs.put(id, Private(id, UseLog()))
    http.json_of(200, approval_reply(approved, home.mishearings))
  })
}

data ConfusionReply { actions: List<Text>, transcript: Text }

data ApprovalReply is Json {
  approved_at: Moment,
  list: format.Flat<ShownList>,
  confusions: List<ConfusionReply>,
}

fn approval_reply(approved: Approval, mishearings: Mishearings) -> ApprovalReply {
  claim result.list.value == approval.show(approved.list)

  // Every confusion is shown beside the list.
  claim result.confusions.size == approved.list.confusions(mishearings).size
  claim every at, confusion in approved.list.confusions(mishearings) {
    result.confusions[at].actions == confusion.actions
      and result.confusions[at].transcript == confusion.transcript.text
  }

  ApprovalReply {
    approved_at: approved.approved_at,
    list: format.Flat(approval.show(approved.list)),
    confusions: approved.list.confusions(mishearings).map(confusion => {
      ConfusionReply { actions: confusion.actions, transcript: confusion.transcript.text }
    }),
  }
}

fn show_approval(caller: SignedIn<Text>, request: Request, id: Str) -> ApprovalReply {
  database.read(request, state => approval_for(state, caller, id))
}

fn approval_for(state: State, caller: SignedIn<Text>, id: Str) -> ApprovalReply {
  claim succeeds
    == (access.takes_part(state, caller.id, id) and state.approvals.row(id) is not none)

  // The stored list is judged by today's mishearings.
  claim if succeeds {
    state.approval_of(id) is some(approved)
      and result == approval_reply(approved, state.vocabulary_of(id).mishearings)
  }

  viewer = access.viewer(state, caller, id)
  approval_reply(error.found(viewer.approval(state)), viewer.vocabulary(state).mishearings)
}
