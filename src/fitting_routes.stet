// The routes for fittings, and for who takes part in them.
import error
import json { Json }
import server/http { Created, Reply, Request, Response, SignedIn }
import server/verbs { Verbs }
import ./access
import ./state { database, Fitting, Name, Person }

pub fn add_routes(edit router: http.Router<Text>) {
  router.write("POST /fittings", create)
  router.read("GET /fittings", list)
  router.read("GET /fittings/:id", show)
  router.write("DELETE /fittings/:id", delete)
  router.write("PUT /fittings/:id/installer", set_installer)
  router.write("DELETE /fittings/:id/installer", remove_installer)
}

data FittingReply { id: Text, name: Text, speaker: Text, installer: Text? }
FittingReply is Json { writes_null = true }

fn reply_for(id: Str, fitting: Fitting) -> FittingReply {
  FittingReply {
    id,
    name: fitting.name,
    speaker: fitting.speaker.name,
    installer: fitting.installer?.name,
  }
}

data NewFitting is Json { name: Name }

// The caller becomes the speaker. Nobody can create a fitting in another's name, or an installer
// could approve on the speaker's behalf.
fn create(caller: SignedIn<Text>, request: Request, new: NewFitting) -> Response {
  database.write(request, caller, (state, tx) => {
    member = tx.members.get(tx.user_id) else panic("a signed-in caller is a member")
    fitting = Fitting { name: new.name, speaker: Person { id: tx.user_id, name: member.name } }
    id = tx.new_id()
    state.fittings.insert(id, fitting)
    Created(reply_for(id, fitting)).respond()
  })
}

data Page is http.Query { from: Text = "" }

data FittingsReply { fittings: List<FittingReply>, next: Text? }
FittingsReply is Json { writes_null = true }

fn list(caller: SignedIn<Text>, request: Request, wanted: Page) -> FittingsReply {
  database.read(request, state => {
    rows = state.fittings.all_with_key(it => it.participant, caller.id)
    page = rows.page(wanted.from, 50, (id, fitting) => reply_for(id, fitting))
    FittingsReply { fittings: page.items, next: page.next }
  })
}

fn show(caller: SignedIn<Text>, request: Request, id: Str) -> FittingReply {
  database.read(request, state => reply_for(id, access.viewer(state, caller, id).fitting))
}

fn delete(caller: SignedIn<Text>, request: Request, id: Str) -> Response {
  database.write(request, caller, (state, tx) => {
    _ = access.speaker(state, tx, id)
    state.remove_fitting(id)
    http.empty(204)
  })
}

data NewInstaller is Json { name: Text }

fn set_installer(caller: SignedIn<Text>, request: Request, id: Str, new: NewInstaller) -> Response {
  database.write(request, caller, (state, tx) => {
    fitting = access.speaker(state, tx, id).fitting
    member = error.check_field("name", tx.members.by_name(new.name), "isn't anyone's name")
    error.check(member.id != tx.user_id, "the speaker can already do all that an installer can")
    changed = Fitting { ..fitting, installer: Person { id: member.id, name: member.name } }
    state.fittings.put(id, changed)
    http.json_of(200, reply_for(id, changed))
  })
}

// The speaker may dismiss the installer, and the installer may leave.
fn remove_installer(caller: SignedIn<Text>, request: Request, id: Str) -> Response {
  database.write(request, caller, (state, tx) => {
    fitting = access.editor(state, tx, id).fitting
    state.fittings.put(id, Fitting { ..fitting, installer: none })
    http.empty(204)
  })
}
