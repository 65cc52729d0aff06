// The routes for the draft of a fitting's command list, and for the list that the speaker approved.
import codec
import error
import format
import json { Json }
import sha256
import server/http { Request, Response, SignedIn }
import server/private_rows { Private }
import server/verbs { Verbs }
import ./access
import ./commands { CommandList }
import ./mishearings { Mishearings }
import ./state { Approval, database, State }

pub fn add_routes(edit router: http.Router<Text>) {
  router.read("GET /fittings/:id/draft", show_draft)
  router.write("POST /fittings/:id/approval", approve)
  router.read("GET /fittings/:id/approval", show_approval)
}

data CommandReply is Json {
  action: Text,
  cost: Int,
  phrase: Text,
  triggers: List<Text>,
  needs_confirmation: Bool,
}

// The fingerprint is a hash of all that's shown, so it changes whenever the list does.
data ListReply is Json { fingerprint: Text, commands: List<CommandReply> }

fn reply_for(list: CommandList) -> ListReply {
  shown = list.commands.map(command => CommandReply {
    action: command.action,
    cost: command.cost,
    phrase: command.phrase.text,
    triggers: command.triggers.map(trigger => trigger.text),
    needs_confirmation: command.needs_confirmation,
  })

  ListReply { fingerprint: codec.hex(sha256.sha256(json.encode(shown))), commands: shown }
}

fn show_draft(caller: SignedIn<Text>, request: Request, id: Str) -> ListReply {
  database.read(request, state => {
    reply_for(commands.draft(access.viewer(state, caller, id).vocabulary(state)))
  })
}

data Seen is Json { fingerprint: Text }

fn approve(caller: SignedIn<Text>, request: Request, id: Str, seen: Seen) -> Response {
  database.write(request, caller, (state, tx) => {
    home = access.speaker(state, tx, id).vocabulary(state)
    list = commands.draft(home)
    if reply_for(list).fingerprint != seen.fingerprint {
      fail error.conflict("the list has changed since it was shown", code: "list_changed")
    }

    approval = Approval { list, approved_at: tx.now }
    state.approvals.put(id, Private(id, approval))
    http.json_of(200, approval_reply(approval, home.mishearings))
  })
}

data ConfusionReply { actions: List<Text>, transcript: Text }

data ApprovalReply is Json {
  approved_at: Moment,
  list: format.Flat<ListReply>,
  confusions: List<ConfusionReply>,
}

fn approval_reply(approval: Approval, mishearings: Mishearings) -> ApprovalReply {
  // Every confusion is shown beside the list.
  claim result.confusions.size == approval.list.confusions(mishearings).size
  claim every at, confusion in approval.list.confusions(mishearings) {
    result.confusions[at].actions == confusion.actions
      and result.confusions[at].transcript == confusion.transcript.text
  }

  ApprovalReply {
    approved_at: approval.approved_at,
    list: format.Flat(reply_for(approval.list)),
    confusions: approval.list.confusions(mishearings).map(confusion => {
      ConfusionReply { actions: confusion.actions, transcript: confusion.transcript.text }
    }),
  }
}

fn show_approval(caller: SignedIn<Text>, request: Request, id: Str) -> ApprovalReply {
  database.read(request, state => approval_for(state, caller, id))
}

fn approval_for(state: State, caller: SignedIn<Text>, id: Str) -> ApprovalReply {
  claim succeeds
    == (access.takes_part(state, caller.id, id) and state.approvals.row(id) is not none)

  // The stored list is judged by today's mishearings.
  claim if succeeds {
    state.approval_of(id) is some(approval)
      and result == approval_reply(approval, state.vocabulary_of(id).mishearings)
  }

  viewer = access.viewer(state, caller, id)
  approval_reply(error.found(viewer.approval(state)), viewer.vocabulary(state).mishearings)
}
