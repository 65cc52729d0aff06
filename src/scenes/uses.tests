// What the home is told to do with each thing that it hears, and his answers to its questions.
import tasks
import server/scenarios { TestClient, kill, start, wait }
import ./requests {
  approve_draft, confirm, correct, is_refused, of_each_action, progress, put_action, says, sign_up,
  start_sitting, try_daily_routes, use_states, verdict,
}
import ./set_up {
  new_fitting, set_up_approved_home, set_up_tested_home, sit, sit_with, with_server,
}

test "daily use is the speaker's alone, and needs an approved list" with scenarios {
  with_server(() => {
    (sam, ida, fitting) = set_up_tested_home()
    if each(true, false) {
      approve_draft(sam, fitting)
    } else {
      for reply in try_daily_routes(sam, fitting) {
        expect reply.status() == 409 and reply.text_at("error") == "not_approved"
      }
    }

    expect try_daily_routes(ida, fitting).all(reply => reply.status() == 403)
    expect try_daily_routes(sign_up("bo"), fitting).all(reply => reply.status() == 404)
  })
}

test "a trigger runs or asks, anything else is ignored, and no test moves" with scenarios {
  with_server(() => {
    (sam, _, fitting) = set_up_approved_home()
    actions = sam.get("{fitting}/actions")
    lights = says(sam, fitting, "Lights, on!")
    expect lights.status() == 201 and verdict(lights) == "run"
    expect lights.text_at("heard") == "lights on" and lights.text_at("action") == "lights-on"
    expect lights.json_at("corrected") == "false"
    expect says(sam, fitting, "nurse").text_at("action") == "nurse"
    expect verdict(says(sam, fitting, "Bed up")) == "asking costly"

    for (heard, words) in [("Hello?", "hello"), ("", ""), ("lights on ".repeat(41), "")] {
      use = says(sam, fitting, heard)
      expect verdict(use) == "ignored" and use.json_at("action") == "null"
      expect use.text_at("heard") == words
    }

    expect use_states(sam, fitting) == ["ignored", "ignored", "ignored", "asking", "run", "run"]
    expect sam.get("{fitting}/actions").body == actions.body
  })
}

pub fn hear_marks(sam: TestClient, ida: TestClient) {
  fitting = new_fitting(sam, ida, [("door", 7, ["unlock the door"]), ("nurse", 6, ["call nurse"])])
  expect sit_with(sam, fitting, [("unlock the door", "[unk]"), ("call nurse", "call <UNK>")])
    == ["silence", "silence"]
  expect of_each_action(sam, fitting, "status") == ["passed", "passed"]
  draft = sam.get("{fitting}/draft")
  expect draft.json_at("commands.0.triggers") == `["unlock the door"]`
  expect draft.json_at("commands.1.triggers") == `["call nurse"]`

  approve_draft(sam, fitting)
  for heard in ["[unk]", "[noise] unlock the door"] {
    use = says(sam, fitting, heard)
    expect verdict(use) == "ignored" and use.text_at("heard") == ""
    expect is_refused(correct(sam, fitting, use, "door"), "not_a_mistake")
  }

  expect verdict(says(sam, fitting, "Unlock the door]")) == "run"

  _ = ida.post("{fitting}/actions/door/retest", "")
  expect sit(sam, fitting, 30, _ => "[unk]").size == 3
  expect progress(sam, fitting, "door") == "unreliable 3"
  expect is_refused(sam.get("{fitting}/draft"), "not_ready")
}

test "a recognizer's mark for unclear talk is silence" with scenarios {
  with_server(() => hear_marks(sign_up("sam"), sign_up("ida")))
}

test "a higher cost, a confusion and an open sitting are reasons to ask, and no other edit is"
    with scenarios {
  with_server(() => {
    (sam, ida, fitting) = set_up_approved_home()
    _ = put_action(ida, fitting, "bed-up", 1, ["sit me upright"])
    _ = ida.delete("{fitting}/actions/nurse")
    _ = put_action(ida, fitting, "lights-on", 7, ["lights on"])
    expect verdict(says(sam, fitting, "bed up")) == "asking costly"
    expect verdict(says(sam, fitting, "sit me upright")) == "ignored"
    expect ["call nurse", "lights on"].all(heard => verdict(says(sam, fitting, heard)) == "run")

    // Only a mishearing of a phrase in the approved list is a confusion.
    expect sit(sam, fitting, 1, _ => "call nurse") == ["sit me upright"]
    expect verdict(says(sam, fitting, "call nurse")) == "run"
    _ = ida.post("{fitting}/actions/lights-off/retest", "")
    expect sit(sam, fitting, 1, _ => "lights on") == ["lights off"]

    _ = put_action(ida, fitting, "lights-on", 8, ["lights on"])
    _ = start_sitting(sam, fitting, 1)
    expect verdict(says(sam, fitting, "lights on")) == "asking costly confused sitting"
    _ = sam.post("{fitting}/sitting/stop", "")
    expect verdict(says(sam, fitting, "lights on")) == "asking costly confused"
    expect verdict(says(sam, fitting, "lights off")) == "run"
  })
}

test "the latest 100 uses are kept until he next approves, even the same list" with scenarios {
  with_server(() => {
    (sam, _, fitting) = set_up_approved_home()
    for number in 0..102 { _ = says(sam, fitting, "{number}") }

    kill()
    start([])
    listed = sam.get("{fitting}/uses")
    expect listed.int_at("uses.size") == 100
    for at in 0..100 { expect listed.text_at("uses.{at}.heard") == "{101 - at}" }

    approve_draft(sam, fitting)
    expect sam.get("{fitting}/uses").json_at("uses") == "[]"
  })
}

test "whatever fails, a retry is the same use" with scenarios {
  set_time_limit(120s)
  with_server(() => {
    (sam, _, fitting) = set_up_approved_home()
    keyed = sam.with_header("idempotency-key", "first use")
    first = simulate(() => says(keyed, fitting, "lights on"))
    retry = says(keyed, fitting, "lights on")
    if first.end is :status(201) { expect retry.body == first.body }

    expect use_states(sam, fitting) == ["run"]
    expect sam.get("{fitting}/uses").text_at("uses.0.id") == retry.text_at("id")
  })
}

test "a question takes one answer, and only a question does" with scenarios {
  with_server(() => {
    (sam, _, fitting) = set_up_approved_home()
    (ran, bed) = (says(sam, fitting, "lights on"), says(sam, fitting, "bed up"))
    ignored = says(sam, fitting, "hello")
    expect sam.post("{fitting}/uses/{bed.text_at("id")}/confirmation", `{}`).status() == 400

    (yes, state) = each((true, "run"), (false, "declined"))
    expect verdict(confirm(sam, fitting, bed, yes)) == "{state} costly"
    for use in [ran, bed, ignored] {
      expect is_refused(confirm(sam, fitting, use, true), "not_asking")
    }

    wait(61s)
    expect use_states(sam, fitting) == ["ignored", state, "run"]
  })
}

test "a question lapses after 60 seconds, or once any command is triggered" with scenarios {
  with_server(() => {
    (sam, _, fitting) = set_up_approved_home()
    bed = says(sam, fitting, "bed up")
    wait(59s)
    expect use_states(sam, fitting) == ["asking"]

    later = each("", "lights off", "bed up")
    if later == "" { wait(1s) } else { _ = says(sam, fitting, later) }
    expect is_refused(confirm(sam, fitting, bed, true), "not_asking")
    expect use_states(sam, fitting).last() == "lapsed"
  })
}

test "a question that has been forgotten can't be answered" with scenarios {
  with_server(() => {
    (sam, _, fitting) = set_up_approved_home()
    bed = says(sam, fitting, "bed up")
    if each(true, false) {
      approve_draft(sam, fitting)
    } else {
      for _ in 0..100 { _ = says(sam, fitting, "hello") }
    }

    expect confirm(sam, fitting, bed, true).status() == 404
  })
}

test "of two yeses at once, only one runs the action" with scenarios {
  set_time_limit(120s)
  with_server(() => {
    (sam, _, fitting) = set_up_approved_home()
    bed = says(sam, fitting, "bed up")
    statuses = simulate(only: [], () => {
      tasks.map_index(2, _ => confirm(sam, fitting, bed, true).status())
    })

    expect statuses.sorted() == [200, 409]
  })
}
