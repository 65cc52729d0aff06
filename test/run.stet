// Takes the largest fitting through the built server, on real sockets and files. It runs in an
// empty folder, with the program's path in PROGRAM, a free port in PORT, and its address in URL.
import exec
import json { Json }
import random
import settings
import unix
import web

data Login is Json { name: Text, password: Text }
data Joined is Json { token: Text }
data Created is Json { id: Text }
data NewAction is Json { cost: Int, phrases: List<Text> }
data Action is Json { name: Text, ask: Text, status: Text }
data Actions is Json { actions: List<Action> }
data Prompt is Json { id: Text, action: Text, phrase: Text }
data Sitting is Json { prompt: Prompt? }
data Answer is Json { prompt: Text, heard: Text }
data Command is Json { action: Text, triggers: List<Text>, needs_confirmation: Bool }
data Commands is Json { fingerprint: Text, commands: List<Command> }
data Use is Json { id: Text, action: Text?, state: Text, corrected: Bool }
data Uses is Json { uses: List<Use> }

const action_count = 100
const mishearings_per_phrase = 9   // A tenth would rule the phrase out.
const corrections_per_phrase = 10  // An eleventh wouldn't be recorded.

// Starts the server, and waits until it says that it's ready.
fn start() -> exec.Child {
  program = settings.program("PROGRAM") else panic("PROGRAM isn't set")
  options = exec.Start { output: :pipe, error: :inherit, overrides: exec.any_environment() }
  :started(server) = exec.start(program, options) else panic("the server didn't start")
  if Exec.stream(server, :output)?.next() is none { panic("the server didn't start") }
  server
}

// Words like these resemble nothing, so no comparison of them ends early.
fn gibberish(edit rng: random.Rng, size: Int) -> Text {
  letters = "bdfgjlmnprstv0123456789".char_list()
  var text = ""
  for _ in 0..size { text.push_char(letters[rng.below(letters.size)]) }

  text
}

// Holds sittings until no test is open. Each phrase is misheard as often as it can be, in the
// longest transcripts, and is then heard right.
fn sit(api: web.Client, id: Str, edit rng: random.Rng, edit misheard: Map<Text, Int>) {
  loop {
    var sitting = api.post_json<Sitting>("/fittings/{id}/sitting", `{"max_prompts":100}`)
    if sitting.prompt is none { return }
    while sitting.prompt is some(prompt) {
      misheard.increment(prompt.phrase)
      is_misheard = misheard[prompt.phrase] <= mishearings_per_phrase
      heard = if is_misheard { gibberish(edit rng, 400) } else { prompt.phrase }
      answer = json.encode(Answer { prompt: prompt.id, heard })
      sitting = api.post_json<Sitting>("/fittings/{id}/sitting/answers", answer)
    }
  }
}

// Has the even-numbered actions always ask, and the others never.
fn choose_every_ask(api: web.Client, id: Str) {
  for number in 0..action_count {
    body = json.object().put("ask", if number % 2 == 0 { "always" } else { "never" }).finish()
    request = web.Request { method: "PUT", body: :json(body) }
    _ = api.request("/fittings/{id}/actions/a{number}/asking", request)
  }
}

fn say(api: web.Client, id: Str, heard: Str) -> Use {
  api.post_json<Use>("/fittings/{id}/uses", json.object().put("heard", heard).finish())
}

// Gives each command, calls it noise, confirms it, and corrects long mishearings to it.
fn use_every_command(api: web.Client, id: Str, list: Commands, edit rng: random.Rng) {
  for command in list.commands {
    first = say(api, id, command.triggers[0])
    if first.action != command.action { panic("a trigger was taken for another action") }
    _ = api.post_json<Use>("/fittings/{id}/uses/{first.id}/noise", `{}`)

    second = say(api, id, command.triggers[0])
    confirmed = api.post_json<Use>("/fittings/{id}/uses/{second.id}/confirmation", `{"yes":true}`)
    if confirmed.state != "run" { panic("a confirmed use is {confirmed.state}") }

    meant = json.object().put("meant", command.action).finish()
    for _ in 0..corrections_per_phrase {
      misheard = say(api, id, gibberish(edit rng, 400))
      _ = api.post_json<Use>("/fittings/{id}/uses/{misheard.id}/correction", meant)
    }
  }
}

fn main() {
  url = settings.url("URL") else panic("URL isn't set")
  var api = web.Client { site: web.site(url) }, server = start(), rng = random.new(1)
  login = Login { name: "sam", password: "a long password" }
  token = api.post_json<Joined>("/join", json.encode(login)).token
  api.auth = web.bearer_from_secret(copy token, url)
  id = api.post_json<Created>("/fittings", `{"name":"Apartment"}`).id

  for number in 0..action_count {
    action = NewAction { cost: 5, phrases: List.filled_by(10, _ => gibberish(edit rng, 60)) }
    request = web.Request { method: "PUT", body: :json(json.encode(action)) }
    _ = api.request("/fittings/{id}/actions/a{number}", request)
  }

  var misheard = Map<Text, Int>()
  loop {
    sit(api, id, edit rng, edit misheard)
    failed = api.get_json<Actions>("/fittings/{id}/actions").actions
      .filter(each => each.status != "passed")
    if failed.is_empty() { break }
    for action in failed {
      if action.status != "unreliable" { panic("an action is {action.status}") }
      _ = api.post_json<Action>("/fittings/{id}/actions/{action.name}/retest", `{}`)
    }
  }

  choose_every_ask(api, id)
  first = api.get_json<Action>("/fittings/{id}/actions/a0")
  if first.ask != "always" { panic("the choice of how to ask is lost") }
  draft = api.get_json<Commands>("/fittings/{id}/draft")
  if draft.commands.size != action_count { panic("the draft lacks an action") }
  for number, command in draft.commands {
    if command.needs_confirmation != (number % 2 == 0) { panic("the draft ignores a choice") }
  }

  seen = json.object().put("fingerprint", draft.fingerprint).finish()
  _ = api.post_json<Commands>("/fittings/{id}/approval", seen)
  _ = api.request("/fittings/{id}/actions/a0", web.Request { method: "DELETE" })
  use_every_command(api, id, draft, edit rng)
  latest = api.get_json<Uses>("/fittings/{id}/uses")
  if latest.uses.size != 100 { panic("there are {latest.uses.size} uses") }

  // The approval and the uses are really on the disk.
  _ = exec.stop(server, :kill, 0s)
  server = start()
  if api.get_json<Commands>("/fittings/{id}/approval") != draft { panic("the approval is lost") }
  if api.get_json<Uses>("/fittings/{id}/uses") != latest { panic("the uses are lost") }

  // All those corrections don't stand in the way of the next list.
  sit(api, id, edit rng, edit misheard)
  next = api.get_json<Commands>("/fittings/{id}/draft")
  next_seen = json.object().put("fingerprint", next.fingerprint).finish()
  if api.post_json<Commands>("/fittings/{id}/approval", next_seen).commands.size
      != action_count - 1 {
    panic("the next list lacks an action")
  }

  // On Windows, :term is a kill.
  stopped = exec.stop(server, :term, 10s)
  if stopped is not :exited(0) and Process.system() is not :windows {
    panic("the server didn't stop cleanly")
  }
}
