// A helper for each request that the scenes make, and for reading its reply. `fitting` is always a
// fitting's path.
import json
import server/scenarios { Reply, TestClient, anonymous, as_user }

// **Any reply.**

pub fn is_refused(reply: Reply, code: Str) -> Bool {
  reply.status() == 409 and reply.text_at("error") == code
}

// **Accounts and fittings.**

pub fn sign_up(name: Str) -> TestClient {
  as_user(name).with_login(anonymous().post("/join", "name={name}&password={name}+password", :form))
}

pub fn log_in(name: Str) -> TestClient {
  as_user(name)
    .with_login(anonymous().post("/login", "name={name}&password={name}+password", :form))
}

// Returns the new fitting's path.
pub fn create_fitting(speaker: TestClient) -> Text {
  reply = speaker.post("/fittings", json.object().put("name", "{speaker.name}'s home").finish())
  "/fittings/{reply.text_at("id")}"
}

pub fn hire(speaker: TestClient, fitting: Str, installer: Str) -> Reply {
  speaker.put("{fitting}/installer", json.object().put("name", installer).finish())
}

// **Actions.**

pub fn put_action(
  client: TestClient,
  fitting: Str,
  name: Str,
  cost: Int,
  phrases: List<Text>,
) -> Reply {
  body = json.object().put("cost", cost).put("phrases", phrases).finish()
  client.put("{fitting}/actions/{name}", body)
}

pub fn choose(client: TestClient, fitting: Str, name: Str, phrase: Str) -> Reply {
  client.put("{fitting}/actions/{name}/phrase", json.object().put("phrase", phrase).finish())
}

pub fn set_ask(client: TestClient, fitting: Str, name: Str, ask: Str) -> Reply {
  client.put("{fitting}/actions/{name}/asking", json.object().put("ask", ask).finish())
}

// An action's status and the hearings that it has due, as in "testing 3".
pub fn progress(client: TestClient, fitting: Str, name: Str) -> Text {
  action = client.get("{fitting}/actions/{name}")
  "{action.text_at("status")} {action.int_at("repeats_due")}"
}

// One field of each listed action.
pub fn of_each_action(client: TestClient, fitting: Str, field: Str) -> List<Text> {
  listed = client.get("{fitting}/actions")
  List.filled_by(listed.int_at("actions.size"), at => listed.text_at("actions.{at}.{field}"))
}

// **Sittings and approvals.**

pub fn start_sitting(client: TestClient, fitting: Str, max_prompts: Int) -> Reply {
  client.post("{fitting}/sitting", json.object().put("max_prompts", max_prompts).finish())
}

// Answers the prompt that's in the reply `prompted`.
pub fn answer(client: TestClient, fitting: Str, prompted: Reply, heard: Str) -> Reply {
  body = json.object().put("prompt", prompted.text_at("prompt.id")).put("heard", heard).finish()
  client.post("{fitting}/sitting/answers", body)
}

// Approves the list that's in the reply `shown`.
pub fn approve(client: TestClient, fitting: Str, shown: Reply) -> Reply {
  body = json.object().put("fingerprint", shown.text_at("fingerprint")).finish()
  client.post("{fitting}/approval", body)
}

pub fn approve_draft(speaker: TestClient, fitting: Str) {
  expect approve(speaker, fitting, speaker.get("{fitting}/draft")).status() == 200
}

// **Daily use.**

pub fn says(client: TestClient, fitting: Str, heard: Str) -> Reply {
  client.post("{fitting}/uses", json.object().put("heard", heard).finish())
}

pub fn confirm(client: TestClient, fitting: Str, use: Reply, yes: Bool) -> Reply {
  body = json.object().put("yes", yes).finish()
  client.post("{fitting}/uses/{use.text_at("id")}/confirmation", body)
}

pub fn correct(client: TestClient, fitting: Str, use: Reply, meant: Str) -> Reply {
  body = json.object().put("meant", meant).finish()
  client.post("{fitting}/uses/{use.text_at("id")}/correction", body)
}

pub fn call_noise(client: TestClient, fitting: Str, use: Reply) -> Reply {
  client.post("{fitting}/uses/{use.text_at("id")}/noise", "")
}

pub fn say_and_correct(sam: TestClient, fitting: Str, heard: Str, meant: Str) {
  expect correct(sam, fitting, says(sam, fitting, heard), meant).status() == 200
}

// Calls each of the routes for daily use.
pub fn try_daily_routes(client: TestClient, fitting: Str) -> List<Reply> {
  [
    says(client, fitting, "lights on"),
    client.get("{fitting}/uses"),
    client.post("{fitting}/uses/unknown/confirmation", `{"yes":true}`),
    client.post("{fitting}/uses/unknown/correction", `{"meant":"nurse"}`),
    client.post("{fitting}/uses/unknown/noise", ""),
  ]
}

// A use's state, followed by its reasons, as in "asking costly sitting".
pub fn verdict(use: Reply) -> Text {
  reasons = List.filled_by(use.int_at("reasons.size"), at => use.text_at("reasons.{at}"))
  ([use.text_at("state")] + reasons).join(" ")
}

// The states of the listed uses, newest first.
pub fn use_states(speaker: TestClient, fitting: Str) -> List<Text> {
  listed = speaker.get("{fitting}/uses")
  List.filled_by(listed.int_at("uses.size"), at => listed.text_at("uses.{at}.state"))
}
