// What the scenes start from: the server, a fitting, and sittings that run to their end.
import server/scenarios { Reply, TestClient }
import ../main
import ./requests {
  answer, approve_draft, create_fitting, hire, put_action, sign_up, start_sitting,
}

// Runs the real server on a simulated network, disk and clock.
pub fn with_server(scene: fn()) { scenarios.run(main.main, scene) }

// Returns the path of a new fitting, in which the installer has listed each action's name, cost and
// phrases.
pub fn new_fitting(
  speaker: TestClient,
  installer: TestClient,
  actions: [(Text, Int, List<Text>)],
) -> Text {
  fitting = create_fitting(speaker)
  _ = hire(speaker, fitting, installer.name)
  for (name, cost, phrases) in actions {
    expect put_action(installer, fitting, name, cost, phrases).status() == 200
  }

  fitting
}

// Sam is the speaker. Ida is the installer, and has listed three actions.
pub fn set_up_home() -> (TestClient, TestClient, Text) {
  (sam, ida) = (sign_up("sam"), sign_up("ida"))
  fitting = new_fitting(sam, ida, [
    ("bed", 6, ["Bed up", "sit me upright"]),
    ("blinds", 2, ["Blinds up", "open the shades"]),
    ("help", 9, ["Call for help"]),
  ])

  (sam, ida, fitting)
}

// Every action has passed, and "nurse" has become a trigger for "call nurse".
pub fn set_up_tested_home() -> (TestClient, TestClient, Text) {
  (sam, ida) = (sign_up("sam"), sign_up("ida"))
  fitting = new_fitting(sam, ida, [
    ("bed-up", 8, ["bed up"]),
    ("lights-on", 1, ["lights on"]),
    ("lights-off", 3, ["lights off", "darkness please"]),
    ("nurse", 6, ["call nurse"]),
  ])

  _ = sit_with(sam, fitting, [("call nurse", "nurse"), ("call nurse", "nurse")])
  (sam, ida, fitting)
}

pub fn set_up_approved_home() -> (TestClient, TestClient, Text) {
  (sam, ida, fitting) = set_up_tested_home()
  approve_draft(sam, fitting)
  (sam, ida, fitting)
}

// One prompt's phrase, what was heard for it, and the outcome in the reply.
pub data Turn { said: Text, heard: Text, outcome: Text }

// Answers the prompt that's in the reply `prompted`, and each one after it. Returns those turns,
// and how the sitting ended.
pub fn finish_sitting(
  speaker: TestClient,
  fitting: Str,
  prompted: Reply,
  recognize: fn(Str) -> Text,
) -> (List<Turn>, Text) {
  var reply = copy prompted, turns = List<Turn>()
  while reply.json_at("prompt") != "null" {
    said = reply.text_at("prompt.phrase")
    heard = recognize(said)
    reply = answer(speaker, fitting, reply, heard)
    turns.push(Turn { said, heard, outcome: reply.text_at("outcome") })
  }

  (turns, reply.text_at("ended"))
}

// Runs a sitting to its end, and returns the phrases that were prompted.
pub fn sit(
  speaker: TestClient,
  fitting: Str,
  max_prompts: Int,
  recognize: fn(Str) -> Text,
) -> List<Text> {
  started = start_sitting(speaker, fitting, max_prompts)
  finish_sitting(speaker, fitting, started, recognize).0.map(turn => turn.said)
}

// A recognizer that follows a script. Each pair is a phrase and what's heard at one of its prompts,
// in order, and any later prompt is heard exactly.
pub fn follow_script(edit script: List<(Text, Text)>, said: Str) -> Text {
  script.remove(script.find_where(pair => pair.0 == said) else return said).1
}

// Runs a sitting until nothing is left to test, with `misheard` as the recognizer's script. Returns
// the outcomes of those mishearings.
pub fn sit_with(speaker: TestClient, fitting: Str, misheard: [(Text, Text)]) -> List<Text> {
  var script = copy misheard
  started = start_sitting(speaker, fitting, 30)
  (turns, ending) =
    finish_sitting(speaker, fitting, started, said => follow_script(edit script, said))

  expect ending == "nothing_to_test"
  turns.filter(turn => turn.heard != turn.said).map(turn => turn.outcome)
}
