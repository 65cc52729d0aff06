// The routes for a fitting's actions and their phrases. The speaker and the installer may use them.
import error
import format
import json { Json }
import server/http { Request, Response, SignedIn }
import server/private_rows { Private }
import server/verbs { Verbs }
import ./access
import ./state { database }
import ./vocabulary { ActionName, Ask, Cost, Status, Vocabulary }
import ./words { Words }

pub fn add_routes(edit router: http.Router<Text>) {
  router.read("GET /fittings/:id/actions", list)
  router.read("GET /fittings/:id/actions/:name", show)
  router.write("PUT /fittings/:id/actions/:name", put)
  router.write("DELETE /fittings/:id/actions/:name", remove)
  router.write("PUT /fittings/:id/actions/:name/phrase", choose_phrase)
  router.write("PUT /fittings/:id/actions/:name/asking", choose_asking)
  router.write("POST /fittings/:id/actions/:name/retest", retest)
}

data ActionReply is Json {
  name: Text,
  cost: Int,
  phrases: List<Text>,
  phrase: Text,
  ask: Ask,
  status: Status,
  repeats_due: Int,
}

fn reply_for(home: Vocabulary, name: Str) -> ActionReply {
  action = home.action(name)
  ActionReply {
    name,
    cost: action.cost,
    phrases: action.candidates.map(candidate => candidate.text),
    phrase: action.phrase.text,
    ask: action.ask,
    status: home.status(name),
    repeats_due: action.test.repeats_due,
  }
}

data ActionsReply is Json { actions: List<ActionReply> }

fn list(caller: SignedIn<Text>, request: Request, id: Str) -> ActionsReply {
  database.read(request, state => {
    home = access.viewer(state, caller, id).vocabulary(state)
    ActionsReply { actions: home.actions.map((name, _) => reply_for(home, name)) }
  })
}

data MishearingReply { heard: Text, times: Int }
data ReplacementReply { phrase: Text, times_misheard: Int, resembles: List<Text> }

data DetailsReply is Json {
  action: format.Flat<ActionReply>,
  mishearings: List<MishearingReply>,
  resembles: List<Text>,
  replacements: List<ReplacementReply>,
}

fn show(caller: SignedIn<Text>, request: Request, id: Str, name: Str) -> DetailsReply {
  database.read(request, state => {
    home = access.viewer(state, caller, id).vocabulary(state)
    phrase = home.action(name).phrase
    DetailsReply {
      action: format.Flat(reply_for(home, name)),
      mishearings: home.mishearings.of(phrase).map(heard => {
        MishearingReply { heard: heard.text, times: home.mishearings.times(phrase, heard) }
      }),
      resembles: home.similar_actions(name, phrase),
      replacements: home.replacements(name).map(each => ReplacementReply {
        phrase: each.phrase.text,
        times_misheard: each.times_misheard,
        resembles: each.similar_actions,
      }),
    }
  })
}

type Phrase = Text
  where 1 <= Words(it).text.char_count() <= 60, "must have words, in at most 60 characters"

type Phrases = List<Phrase> where 1 <= it.size <= 10

data NewAction is Json { cost: Cost, phrases: Phrases }

fn put(caller: SignedIn<Text>, request: Request, id: Str, name: Str, new: NewAction) -> Response {
  valid_name = error.check_field(
    "name",
    ActionName.of(name),
    "must be 1 to 60 lower-case letters, digits, hyphens or underscores",
  )
  var candidates = List<Words>()
  for phrase in new.phrases { candidates.push_unique(Words(phrase)) }

  change(caller, request, id, home => {
    home.put_action(valid_name, new.cost, candidates)
    http.json_of(200, reply_for(home, name))
  })
}

fn remove(caller: SignedIn<Text>, request: Request, id: Str, name: Str) -> Response {
  change(caller, request, id, home => {
    home.remove_action(name)
    http.empty(204)
  })
}

data Choice is Json { phrase: Phrase }

fn choose_phrase(
  caller: SignedIn<Text>,
  request: Request,
  id: Str,
  name: Str,
  choice: Choice,
) -> Response {
  change(caller, request, id, home => {
    home.choose_phrase(name, Words(choice.phrase))
    http.json_of(200, reply_for(home, name))
  })
}

data Asking is Json { ask: Ask }

fn choose_asking(
  caller: SignedIn<Text>,
  request: Request,
  id: Str,
  name: Str,
  given: Asking,
) -> Response {
  claim before Vocabulary.choose_asking(_, action, ask) { action == name and ask == given.ask }

  change(caller, request, id, home => {
    home.choose_asking(name, given.ask)
    http.json_of(200, reply_for(home, name))
  })
}

fn retest(caller: SignedIn<Text>, request: Request, id: Str, name: Str) -> Response {
  change(caller, request, id, home => {
    home.retest(name)
    http.json_of(200, reply_for(home, name))
  })
}

fn change(
  caller: SignedIn<Text>,
  request: Request,
  id: Str,
  make_edit: fn(edit Vocabulary) -> Response fails error.Error,
) -> Response {
  // A retry gets its stored reply without running the change, even if the caller has been
  // dismissed.
  _ = access.viewer(database.state().value, caller, id)

  database.write(request, caller, (state, tx) => {
    var home = access.editor(state, tx, id).vocabulary(state)
    response = make_edit(edit home)
    state.vocabularies.put(id, Private(id, home))
    response
  })
}
