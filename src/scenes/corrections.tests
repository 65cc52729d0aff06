// The uses that he corrects or calls noise, and what those do to the next list.
import tasks
import server/scenarios { TestClient, kill, start, wait }
import ./requests {
  answer, approve_draft, call_noise, choose, confirm, correct, is_refused, of_each_action, progress,
  put_action, say_and_correct, says, sign_up, start_sitting, use_states, verdict,
}
import ./set_up { new_fitting, set_up_approved_home, sit, sit_with, with_server }

test "a correction declines a question, and leaves any other use's state as it was" with scenarios {
  with_server(() => {
    (sam, _, fitting) = set_up_approved_home()
    (heard, delay, state) = each(
      ("bed up", 0s, "declined"),
      ("bed up", 60s, "lapsed"),
      ("lights on", 0s, "run"),
      ("hello", 0s, "ignored"),
    )

    use = says(sam, fitting, heard)
    wait(delay)
    corrected = correct(sam, fitting, use, "nurse")
    expect corrected.text_at("state") == state and corrected.json_at("corrected") == "true"
    expect sam.get("{fitting}/uses").json_at("uses.0") == corrected.body
    expect is_refused(confirm(sam, fitting, use, true), "not_asking")
    expect is_refused(correct(sam, fitting, use, "lights-off"), "already_corrected")
  })
}

test "a correction is for the approved phrase, and spends no prompt" with scenarios {
  with_server(() => {
    (sam, ida, fitting) = set_up_approved_home()
    _ = choose(ida, fitting, "lights-off", "darkness please")
    _ = put_action(ida, fitting, "fan", 1, ["fan on"])
    sitting = start_sitting(sam, fitting, 5)
    use = says(sam, fitting, "nurse")
    expect is_refused(correct(sam, fitting, use, "fan"), "not_approved")
    expect is_refused(correct(sam, fitting, use, "nurse"), "not_a_mistake")
    expect is_refused(correct(sam, fitting, says(sam, fitting, "?"), "nurse"), "not_a_mistake")

    expect correct(sam, fitting, use, "lights-off").status() == 200
    expect progress(sam, fitting, "lights-off") == "testing 1"
    expect sam.get("{fitting}/actions/lights-off").json_at("replacements") == "[]"
    expect sam.get("{fitting}/sitting").body == sitting.body
    expect verdict(says(sam, fitting, "nurse")) == "asking confused mistaken sitting"
  })
}

test "of two corrections at once only one counts, and a yes that races them isn't undone"
    with scenarios {
  set_time_limit(120s)
  with_server(() => {
    (sam, _, fitting) = set_up_approved_home()
    bed = says(sam, fitting, "bed up")
    statuses = simulate(only: [], () => tasks.map_index(3, turn => {
      if turn == 2 { return confirm(sam, fitting, bed, true).status() }
      correct(sam, fitting, bed, "lights-on").status()
    }))

    expect statuses[..2].sorted() == [200, 409]
    expect use_states(sam, fitting) == [if statuses[2] == 200 { "run" } else { "declined" }]
    expect sam.get("{fitting}/actions/lights-on").json_at("mishearings")
      == `[{"heard":"bed up","times":1}]`
  })
}

pub fn correct_ten_ways(sam: TestClient, ida: TestClient) {
  fitting = new_fitting(sam, ida, [("nurse", 6, ["call nurse"]), ("lights-on", 1, ["lights on"])])
  _ = sit_with(sam, fitting, [])
  approve_draft(sam, fitting)
  for word in "purse verse hearse worse curse norse horse terse nurses first".words() {
    say_and_correct(sam, fitting, "call {word}", "nurse")
  }

  expect progress(sam, fitting, "nurse") == "testing 3"
  nurse = "{fitting}/actions/nurse"
  expect sam.get(nurse).int_at("mishearings.size") == 10
  for heard in ["tall nurse", "call purse"] { say_and_correct(sam, fitting, heard, "nurse") }

  expect sam.get(nurse).int_at("mishearings.size") == 10
  expect sam.get(nurse).json_at("mishearings.0") == `{"heard":"call purse","times":2}`

  kill()
  start([])
  expect answer(sam, fitting, start_sitting(sam, fitting, 1), "fall nurse").text_at("outcome")
    == "misheard"
  expect sam.get(nurse).int_at("mishearings.size") == 11
  expect progress(sam, fitting, "nurse") == "testing 3"
  _ = sit_with(sam, fitting, [])
  expect sam.get("{fitting}/draft").json_at("commands.0.triggers") == `["call nurse","call purse"]`

  say_and_correct(sam, fitting, "lights on", "nurse")
  expect sam.get(nurse).int_at("mishearings.size") == 12
  expect of_each_action(sam, fitting, "status") == ["confused", "confused"]
  expect sam.get("{fitting}/approval").json_at("confusions")
    == `[{"actions":["nurse","lights-on"],"transcript":"lights on"}]`
  expect verdict(says(sam, fitting, "lights on")) == "asking confused mistaken"
}

test "corrections don't rule a phrase out, and a confusion is shown however many came before"
    with scenarios {
  with_server(() => correct_ten_ways(sign_up("sam"), sign_up("ida")))
}

pub fn correct_past_ten(sam: TestClient, ida: TestClient) {
  fitting = new_fitting(sam, ida, [("nurse", 6, ["call nurse"]), ("lights-on", 1, ["lights on"])])
  _ = sit_with(sam, fitting, [])
  approve_draft(sam, fitting)
  for number in 1..=10 { say_and_correct(sam, fitting, "mumble {number}", "nurse") }

  say_and_correct(sam, fitting, "hello", "nurse")
  nurse = "{fitting}/actions/nurse"
  expect sam.get(nurse).int_at("mishearings.size") == 10

  say_and_correct(sam, fitting, "hello", "lights-on")
  expect of_each_action(sam, fitting, "status") == ["testing", "testing"]
  expect sam.get("{fitting}/approval").json_at("confusions") == "[]"

  say_and_correct(sam, fitting, "hello", "nurse")
  expect sam.get(nurse).int_at("mishearings.size") == 11
  expect sam.get(nurse).json_at("mishearings.10") == `{"heard":"hello","times":1}`
  expect of_each_action(sam, fitting, "status") == ["confused", "confused"]
  expect sam.get("{fitting}/approval").json_at("confusions")
    == `[{"actions":["nurse","lights-on"],"transcript":"hello"}]`
}

test "an eleventh correction is forgotten, until its words reveal a confusion" with scenarios {
  with_server(() => correct_past_ten(sign_up("sam"), sign_up("ida")))
}

// Returns a fitting whose approved list has "bed up", which runs unasked, and "let the sun in" in
// place of "blinds up". The last correction leaves "let the sun in" with hearings due.
pub fn say_a_dropped_phrase(sam: TestClient, ida: TestClient) -> Text {
  fitting = new_fitting(sam, ida, [
    ("bed-up", 3, ["bed up"]),
    ("blinds-up", 1, ["blinds up", "let the sun in"]),
  ])

  _ = sit_with(sam, fitting, [("blinds up", "bed up")])
  _ = choose(ida, fitting, "blinds-up", "let the sun in")
  _ = sit_with(sam, fitting, [])
  approve_draft(sam, fitting)

  use = says(sam, fitting, "blinds up")
  expect verdict(use) == "ignored"
  expect is_refused(correct(sam, fitting, use, "fan"), "not_approved")
  refused = correct(sam, fitting, use, "blinds-up")
  expect is_refused(refused, "unusable_phrase") and refused.text_at("message").contains("bed-up")
  expect sam.get("{fitting}/uses").json_at("uses.0") == use.body
  expect of_each_action(sam, fitting, "status") == ["passed", "passed"]
  expect sam.get("{fitting}/actions/blinds-up").json_at("mishearings") == "[]"
  say_and_correct(sam, fitting, "let the son in", "blinds-up")
  fitting
}

test "a correction can't bring back a phrase that's heard as another command" with scenarios {
  with_server(() => { _ = say_a_dropped_phrase(sign_up("sam"), sign_up("ida")) })
}

test "a correction that's refused for a dropped phrase doesn't use up its key" with scenarios {
  with_server(() => {
    sam = sign_up("sam")
    fitting = say_a_dropped_phrase(sam, sign_up("ida"))
    (use, keyed) = (says(sam, fitting, "blinds up"), sam.with_header("idempotency-key", "meant"))
    for _ in 0..2 {
      expect is_refused(correct(keyed, fitting, use, "blinds-up"), "unusable_phrase")
    }

    expect correct(keyed, fitting, use, "bed-up").status() == 200
  })
}

test "a dropped phrase may be corrected to the command that it's heard as, or recur in a sitting"
    with scenarios {
  with_server(() => {
    sam = sign_up("sam")
    fitting = say_a_dropped_phrase(sam, sign_up("ida"))
    if each(true, false) {
      use = says(sam, fitting, "blinds up")
      expect correct(sam, fitting, use, "bed-up").status() == 200
      expect is_refused(correct(sam, fitting, use, "blinds-up"), "already_corrected")
      return
    }

    _ = sit_with(sam, fitting, [("let the sun in", "blinds up"), ("let the sun in", "blinds up")])
    expect correct(sam, fitting, says(sam, fitting, "blinds up"), "blinds-up").body
      == `{"error":"unusable_phrase","message":"that phrase has been heard as a trigger of bed-up"}`

    // Once it's a trigger, its use isn't ignored, so the correction is no mistake.
    approve_draft(sam, fitting)
    use = says(sam, fitting, "blinds up")
    expect use.text_at("action") == "blinds-up"
    expect is_refused(correct(sam, fitting, use, "blinds-up"), "not_a_mistake")
  })
}

test "calling a command's own phrase noise only makes it ask, until he next approves"
    with scenarios {
  with_server(() => {
    (sam, _, fitting) = set_up_approved_home()
    actions = sam.get("{fitting}/actions")
    expect verdict(call_noise(sam, fitting, says(sam, fitting, "call nurse"))) == "run"
    expect verdict(says(sam, fitting, "nurse")) == "run"
    again = says(sam, fitting, "call nurse")
    expect verdict(again) == "asking mistaken"
    expect verdict(call_noise(sam, fitting, again)) == "declined mistaken"
    expect sam.get("{fitting}/actions").body == actions.body

    approve_draft(sam, fitting)
    expect verdict(says(sam, fitting, "call nurse")) == "run"
  })
}

test "a use is corrected or called noise once, and an ignored one isn't noise" with scenarios {
  with_server(() => {
    (sam, _, fitting) = set_up_approved_home()
    ignored = says(sam, fitting, each("", "hello"))
    expect is_refused(call_noise(sam, fitting, ignored), "not_a_mistake")

    (noise, misheard) = (says(sam, fitting, "nurse"), says(sam, fitting, "lights on"))
    expect call_noise(sam, fitting, noise).json_at("corrected") == "true"
    expect correct(sam, fitting, misheard, "lights-off").status() == 200
    for use in [noise, misheard] {
      expect is_refused(call_noise(sam, fitting, use), "already_corrected")
      expect is_refused(correct(sam, fitting, use, "bed-up"), "already_corrected")
    }
  })
}

pub fn pass_on_noise(sam: TestClient, ida: TestClient) {
  fitting =
    new_fitting(sam, ida, [("nurse", 6, ["call nurse", "get the nurse"]), ("fan", 1, ["fan on"])])
  _ = sit_with(sam, fitting, [("call nurse", "nurse"), ("call nurse", "nurse")])
  approve_draft(sam, fitting)
  _ = choose(ida, fitting, "nurse", "get the nurse")
  expect sit(sam, fitting, 30, said => said.replace("get the ", "")).size == 4
  expect progress(sam, fitting, "nurse") == "passed 0"

  expect call_noise(sam, fitting, says(sam, fitting, "nurse")).status() == 200
  expect progress(sam, fitting, "nurse") == "testing 3"
  expect progress(sam, fitting, "fan") == "passed 0"
  expect is_refused(sam.get("{fitting}/draft"), "not_ready")

  var reply = start_sitting(sam, fitting, 30)
  for status in ["testing 3", "unreliable 3"] {
    reply = answer(sam, fitting, reply, "nurse")
    expect reply.text_at("outcome") == "noise" and progress(sam, fitting, "nurse") == status
  }
}

test "a phrase that passed on words that turn out to be noise is tested again" with scenarios {
  with_server(() => pass_on_noise(sign_up("sam"), sign_up("ida")))
}

pub fn choose_noise_as_a_phrase(sam: TestClient, ida: TestClient) {
  fitting = new_fitting(sam, ida, [("nurse", 6, ["call nurse", "nurse", "get help"])])
  _ = sit_with(sam, fitting, [("call nurse", "nurse"), ("call nurse", "nurse")])
  approve_draft(sam, fitting)
  expect call_noise(sam, fitting, says(sam, fitting, "nurse")).status() == 200

  nurse = ida.get("{fitting}/actions/nurse")
  expect nurse.int_at("replacements.size") == 2
  for at, phrase in ["nurse", "get help"] {
    expect nurse.text_at("replacements.{at}.phrase") == phrase
    expect nurse.int_at("replacements.{at}.times_misheard") == 0
  }

  expect choose(ida, fitting, "nurse", "nurse").int_at("repeats_due") == 1
  _ = sit_with(sam, fitting, [])
  approve_draft(sam, fitting)
  expect verdict(says(sam, fitting, "nurse")) == "run"
  expect verdict(says(sam, fitting, "call nurse")) == "ignored"
}

test "words that he called noise can still be chosen as a phrase" with scenarios {
  with_server(() => choose_noise_as_a_phrase(sign_up("sam"), sign_up("ida")))
}
