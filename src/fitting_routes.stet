// The routes for fittings, and for who takes part in them.
import json { Json }
import server/http { Created, Reply, Request, Response, SignedIn }
import server/verbs { Verbs }
import ./state { database, Fitting, Name, Person }

pub fn add_routes(edit router: http.Router<Text>) { router.write("POST /fittings", create) }

data FittingReply is Json { id: Text, name: Text, speaker: Text }

fn reply_for(id: Str, fitting: Fitting) -> FittingReply {
  FittingReply { id, name: fitting.name, speaker: fitting.speaker.name }
}

data NewFitting is Json { name: Name }

// The caller becomes the speaker. Nobody can create a fitting in another's name, or an installer
// could approve on the speaker's behalf.
fn create(caller: SignedIn<Text>, request: Request, new: NewFitting) -> Response {
  database.write(request, caller, (state, tx) => {
    member = tx.members.get(tx.user_id) else panic("a signed-in caller is a member")
    fitting = Fitting { name: new.name, speaker: Person { id: tx.user_id, name: member.name } }
    id = tx.new_id()
    state.fittings.insert(id, fitting)
    Created(reply_for(id, fitting)).respond()
  })
}
