// These tests run the real server on a simulated network, disk and clock.
import tasks
import server/access_test { Customer }
import server/request_search
import server/scenarios { Reply, TestClient, anonymous, day, kill, start, wait }
import server/two_worlds
import ./scenes/requests {
  answer, approve, approve_draft, call_noise, choose, confirm, correct, create_fitting, hire,
  is_refused, log_in, of_each_action, progress, put_action, say_and_correct, says, set_ask, sign_up,
  start_sitting, try_daily_routes, use_states, verdict,
}
import ./scenes/set_up {
  finish_sitting, follow_script, new_fitting, set_up_approved_home, set_up_home, set_up_tested_home,
  sit, sit_with, with_server,
}

test "either of them chooses how an action asks, and nothing else about it changes" with scenarios {
  with_server(() => {
    (sam, ida, fitting) = set_up_home()
    first = sam.get("{fitting}/actions").json_at("actions.0")
    for (client, ask) in [(sam, "always"), (ida, "never"), (sam, "auto")] {
      reply = set_ask(client, fitting, "bed", ask)
      expect reply.status() == 200 and reply.text_at("ask") == ask
      expect reply.body == first.replace("auto", ask)
      listed = sam.get("{fitting}/actions")
      expect listed.json_at("actions.0") == reply.body and listed.text_at("actions.1.ask") == "auto"
    }
  })
}

test "a way of asking that makes no sense is refused" with scenarios {
  with_server(() => {
    (_, ida, fitting) = set_up_home()
    _ = set_ask(ida, fitting, "bed", "always")
    for value in [`"sometimes"`, `"Never"`, `""`, `null`, `false`, `2`, `{"never":[]}`] {
      expect ida.put("{fitting}/actions/bed/asking", `{"ask":` + value + `}`).status() == 400
    }

    expect ida.put("{fitting}/actions/bed/asking", `{}`).status() == 400
    expect set_ask(ida, fitting, "fan", "never").status() == 404
    expect ida.get("{fitting}/actions/bed").text_at("ask") == "always"
  })
}

test "the choice of how to ask lasts until its action is removed" with scenarios {
  with_server(() => {
    (_, ida, fitting) = set_up_home()
    ask = each("always", "never")
    _ = set_ask(ida, fitting, "bed", ask)
    edits = [
      put_action(ida, fitting, "bed", 9, ["bed up", "sit me upright"]),
      choose(ida, fitting, "bed", "sit me upright"),
      put_action(ida, fitting, "bed", 2, ["lift my pillow"]),
      ida.post("{fitting}/actions/bed/retest", ""),
    ]
    expect edits.all(reply => reply.text_at("ask") == ask)

    kill()
    start([])
    expect ida.get("{fitting}/actions/bed").text_at("ask") == ask
    _ = ida.delete("{fitting}/actions/bed")
    expect put_action(ida, fitting, "bed", 2, ["lift my pillow"]).text_at("ask") == "auto"
  })
}

test "a choice of how to ask isn't lost to an edit that races it" with scenarios {
  with_server(() => {
    (sam, ida, fitting) = set_up_home()
    statuses = simulate(only: [], () => tasks.map_index(2, turn => {
      if turn == 0 { return set_ask(sam, fitting, "bed", "always").status() }
      put_action(ida, fitting, "bed", 6, ["lift my pillow"]).status()
    }))

    expect statuses == [200, 200]
    bed = sam.get("{fitting}/actions/bed")
    expect bed.text_at("ask") == "always" and bed.text_at("phrase") == "lift my pillow"
  })
}

test "a retry of a choice doesn't undo a later one, and is refused once its caller is dismissed"
    with scenarios {
  with_server(() => {
    (sam, ida, fitting) = set_up_home()
    keyed = ida.with_header("idempotency-key", "asking")
    first = set_ask(keyed, fitting, "bed", "never")
    _ = set_ask(sam, fitting, "bed", "always")
    expect set_ask(keyed, fitting, "bed", "never").body == first.body
    expect sam.get("{fitting}/actions/bed").text_at("ask") == "always"

    _ = sam.delete("{fitting}/installer")
    expect set_ask(keyed, fitting, "bed", "never").status() == 404
  })
}

test "a dismissed installer gets 404 from every route, even with a valid request" with scenarios {
  with_server(() => {
    (sam, ida, fitting) = set_up_home()
    _ = sit(sam, fitting, 20, said => said)
    draft = sam.get("{fitting}/draft")
    _ = approve(sam, fitting, draft)
    _ = sam.delete("{fitting}/installer")
    expect ida.get("{fitting}/draft").status() == 404
      and approve(ida, fitting, draft).status() == 404

    _ = sam.post("{fitting}/actions/bed/retest", "")
    prompted = start_sitting(sam, fitting, 5)
    replies = [
      ida.get("{fitting}/actions"),
      ida.get("{fitting}/actions/bed"),
      ida.get("{fitting}/sitting"),
      ida.get("{fitting}/approval"),
      put_action(ida, fitting, "fan", 1, ["fan on"]),
      choose(ida, fitting, "bed", "sit me upright"),
      set_ask(ida, fitting, "bed", "never"),
      ida.post("{fitting}/actions/bed/retest", ""),
      ida.delete("{fitting}/actions/bed"),
      start_sitting(ida, fitting, 5),
      answer(ida, fitting, prompted, "bed up"),
      ida.post("{fitting}/sitting/stop", ""),
      hire(ida, fitting, "ida"),
      ida.delete("{fitting}/installer"),
      ida.delete(fitting),
    ]
    expect (replies + try_daily_routes(ida, fitting)).all(reply => reply.status() == 404)
  })
}

test "an installer's retry shows the actions only while they're still the installer"
    with scenarios {
  with_server(() => {
    (sam, ida, fitting) = set_up_home()
    keyed = ida.with_header("idempotency-key", "retest")
    first = keyed.post("{fitting}/actions/bed/retest", "")
    _ = choose(sam, fitting, "bed", "sit me upright")
    expect keyed.post("{fitting}/actions/bed/retest", "").body == first.body

    _ = sam.delete(each("{fitting}/installer", fitting))
    expect keyed.post("{fitting}/actions/bed/retest", "").status() == 404
  })
}

test "daily use is the speaker's alone, and needs an approved list" with scenarios {
  with_server(() => {
    (sam, ida, fitting) = set_up_tested_home()
    if each(true, false) {
      approve_draft(sam, fitting)
    } else {
      for reply in try_daily_routes(sam, fitting) {
        expect reply.status() == 409 and reply.text_at("error") == "not_approved"
      }
    }

    expect try_daily_routes(ida, fitting).all(reply => reply.status() == 403)
    expect try_daily_routes(sign_up("bo"), fitting).all(reply => reply.status() == 404)
  })
}

test "a trigger runs or asks, anything else is ignored, and no test moves" with scenarios {
  with_server(() => {
    (sam, _, fitting) = set_up_approved_home()
    actions = sam.get("{fitting}/actions")
    lights = says(sam, fitting, "Lights, on!")
    expect lights.status() == 201 and verdict(lights) == "run"
    expect lights.text_at("heard") == "lights on" and lights.text_at("action") == "lights-on"
    expect lights.json_at("corrected") == "false"
    expect says(sam, fitting, "nurse").text_at("action") == "nurse"
    expect verdict(says(sam, fitting, "Bed up")) == "asking costly"

    for (heard, words) in [("Hello?", "hello"), ("", ""), ("lights on ".repeat(41), "")] {
      use = says(sam, fitting, heard)
      expect verdict(use) == "ignored" and use.json_at("action") == "null"
      expect use.text_at("heard") == words
    }

    expect use_states(sam, fitting) == ["ignored", "ignored", "ignored", "asking", "run", "run"]
    expect sam.get("{fitting}/actions").body == actions.body
  })
}

test "a higher cost, a confusion and an open sitting are reasons to ask, and no other edit is"
    with scenarios {
  with_server(() => {
    (sam, ida, fitting) = set_up_approved_home()
    _ = put_action(ida, fitting, "bed-up", 1, ["sit me upright"])
    _ = ida.delete("{fitting}/actions/nurse")
    _ = put_action(ida, fitting, "lights-on", 7, ["lights on"])
    expect verdict(says(sam, fitting, "bed up")) == "asking costly"
    expect verdict(says(sam, fitting, "sit me upright")) == "ignored"
    expect ["call nurse", "lights on"].all(heard => verdict(says(sam, fitting, heard)) == "run")

    // Only a mishearing of a phrase in the approved list is a confusion.
    expect sit(sam, fitting, 1, _ => "call nurse") == ["sit me upright"]
    expect verdict(says(sam, fitting, "call nurse")) == "run"
    _ = ida.post("{fitting}/actions/lights-off/retest", "")
    expect sit(sam, fitting, 1, _ => "lights on") == ["lights off"]

    _ = put_action(ida, fitting, "lights-on", 8, ["lights on"])
    _ = start_sitting(sam, fitting, 1)
    expect verdict(says(sam, fitting, "lights on")) == "asking costly confused sitting"
    _ = sam.post("{fitting}/sitting/stop", "")
    expect verdict(says(sam, fitting, "lights on")) == "asking costly confused"
    expect verdict(says(sam, fitting, "lights off")) == "run"
  })
}

test "the latest 100 uses are kept until he next approves, even the same list" with scenarios {
  with_server(() => {
    (sam, _, fitting) = set_up_approved_home()
    for number in 0..102 { _ = says(sam, fitting, "{number}") }

    kill()
    start([])
    listed = sam.get("{fitting}/uses")
    expect listed.int_at("uses.size") == 100
    for at in 0..100 { expect listed.text_at("uses.{at}.heard") == "{101 - at}" }

    approve_draft(sam, fitting)
    expect sam.get("{fitting}/uses").json_at("uses") == "[]"
  })
}

test "whatever fails, a retry is the same use" with scenarios {
  set_time_limit(120s)
  with_server(() => {
    (sam, _, fitting) = set_up_approved_home()
    keyed = sam.with_header("idempotency-key", "first use")
    first = simulate(() => says(keyed, fitting, "lights on"))
    retry = says(keyed, fitting, "lights on")
    if first.end is :status(201) { expect retry.body == first.body }

    expect use_states(sam, fitting) == ["run"]
    expect sam.get("{fitting}/uses").text_at("uses.0.id") == retry.text_at("id")
  })
}

test "a question takes one answer, and only a question does" with scenarios {
  with_server(() => {
    (sam, _, fitting) = set_up_approved_home()
    (ran, bed) = (says(sam, fitting, "lights on"), says(sam, fitting, "bed up"))
    ignored = says(sam, fitting, "hello")
    expect sam.post("{fitting}/uses/{bed.text_at("id")}/confirmation", `{}`).status() == 400

    (yes, state) = each((true, "run"), (false, "declined"))
    expect verdict(confirm(sam, fitting, bed, yes)) == "{state} costly"
    for use in [ran, bed, ignored] {
      expect is_refused(confirm(sam, fitting, use, true), "not_asking")
    }

    wait(61s)
    expect use_states(sam, fitting) == ["ignored", state, "run"]
  })
}

test "a question lapses after 60 seconds, or once any command is triggered" with scenarios {
  with_server(() => {
    (sam, _, fitting) = set_up_approved_home()
    bed = says(sam, fitting, "bed up")
    wait(59s)
    expect use_states(sam, fitting) == ["asking"]

    later = each("", "lights off", "bed up")
    if later == "" { wait(1s) } else { _ = says(sam, fitting, later) }
    expect is_refused(confirm(sam, fitting, bed, true), "not_asking")
    expect use_states(sam, fitting).last() == "lapsed"
  })
}

test "a question that has been forgotten can't be answered" with scenarios {
  with_server(() => {
    (sam, _, fitting) = set_up_approved_home()
    bed = says(sam, fitting, "bed up")
    if each(true, false) {
      approve_draft(sam, fitting)
    } else {
      for _ in 0..100 { _ = says(sam, fitting, "hello") }
    }

    expect confirm(sam, fitting, bed, true).status() == 404
  })
}

test "of two yeses at once, only one runs the action" with scenarios {
  set_time_limit(120s)
  with_server(() => {
    (sam, _, fitting) = set_up_approved_home()
    bed = says(sam, fitting, "bed up")
    statuses = simulate(only: [], () => {
      tasks.map_index(2, _ => confirm(sam, fitting, bed, true).status())
    })

    expect statuses.sorted() == [200, 409]
  })
}

test "a correction declines a question, and leaves any other use's state as it was" with scenarios {
  with_server(() => {
    (sam, _, fitting) = set_up_approved_home()
    (heard, delay, state) = each(
      ("bed up", 0s, "declined"),
      ("bed up", 60s, "lapsed"),
      ("lights on", 0s, "run"),
      ("hello", 0s, "ignored"),
    )

    use = says(sam, fitting, heard)
    wait(delay)
    corrected = correct(sam, fitting, use, "nurse")
    expect corrected.text_at("state") == state and corrected.json_at("corrected") == "true"
    expect sam.get("{fitting}/uses").json_at("uses.0") == corrected.body
    expect is_refused(confirm(sam, fitting, use, true), "not_asking")
    expect is_refused(correct(sam, fitting, use, "lights-off"), "already_corrected")
  })
}

test "a correction is for the approved phrase, and spends no prompt" with scenarios {
  with_server(() => {
    (sam, ida, fitting) = set_up_approved_home()
    _ = choose(ida, fitting, "lights-off", "darkness please")
    _ = put_action(ida, fitting, "fan", 1, ["fan on"])
    sitting = start_sitting(sam, fitting, 5)
    use = says(sam, fitting, "nurse")
    expect is_refused(correct(sam, fitting, use, "fan"), "not_approved")
    expect is_refused(correct(sam, fitting, use, "nurse"), "not_a_mistake")
    expect is_refused(correct(sam, fitting, says(sam, fitting, "?"), "nurse"), "not_a_mistake")

    expect correct(sam, fitting, use, "lights-off").status() == 200
    expect progress(sam, fitting, "lights-off") == "testing 1"
    expect sam.get("{fitting}/actions/lights-off").json_at("replacements") == "[]"
    expect sam.get("{fitting}/sitting").body == sitting.body
    expect verdict(says(sam, fitting, "nurse")) == "asking confused mistaken sitting"
  })
}

test "of two corrections at once only one counts, and a yes that races them isn't undone"
    with scenarios {
  set_time_limit(120s)
  with_server(() => {
    (sam, _, fitting) = set_up_approved_home()
    bed = says(sam, fitting, "bed up")
    statuses = simulate(only: [], () => tasks.map_index(3, turn => {
      if turn == 2 { return confirm(sam, fitting, bed, true).status() }
      correct(sam, fitting, bed, "lights-on").status()
    }))

    expect statuses[..2].sorted() == [200, 409]
    expect use_states(sam, fitting) == [if statuses[2] == 200 { "run" } else { "declined" }]
    expect sam.get("{fitting}/actions/lights-on").json_at("mishearings")
      == `[{"heard":"bed up","times":1}]`
  })
}

test "calling a command's own phrase noise only makes it ask, until he next approves"
    with scenarios {
  with_server(() => {
    (sam, _, fitting) = set_up_approved_home()
    actions = sam.get("{fitting}/actions")
    expect verdict(call_noise(sam, fitting, says(sam, fitting, "call nurse"))) == "run"
    expect verdict(says(sam, fitting, "nurse")) == "run"
    again = says(sam, fitting, "call nurse")
    expect verdict(again) == "asking mistaken"
    expect verdict(call_noise(sam, fitting, again)) == "declined mistaken"
    expect sam.get("{fitting}/actions").body == actions.body

    approve_draft(sam, fitting)
    expect verdict(says(sam, fitting, "call nurse")) == "run"
  })
}

test "a use is corrected or called noise once, and an ignored one isn't noise" with scenarios {
  with_server(() => {
    (sam, _, fitting) = set_up_approved_home()
    ignored = says(sam, fitting, each("", "hello"))
    expect is_refused(call_noise(sam, fitting, ignored), "not_a_mistake")

    (noise, misheard) = (says(sam, fitting, "nurse"), says(sam, fitting, "lights on"))
    expect call_noise(sam, fitting, noise).json_at("corrected") == "true"
    expect correct(sam, fitting, misheard, "lights-off").status() == 200
    for use in [noise, misheard] {
      expect is_refused(call_noise(sam, fitting, use), "already_corrected")
      expect is_refused(correct(sam, fitting, use, "bed-up"), "already_corrected")
    }
  })
}

test "the home follows a choice of how to ask only once he approves it" with scenarios {
  with_server(() => {
    (sam, ida, fitting) = set_up_approved_home()
    for (ask, before, after) in [
      ("always", "run", "asking costly"),
      ("never", "asking costly", "run"),
    ] {
      _ = says(sam, fitting, "bed up")
      (approval, uses) = (sam.get("{fitting}/approval"), sam.get("{fitting}/uses"))
      _ = set_ask(ida, fitting, "nurse", ask)
      expect sam.get("{fitting}/approval").body == approval.body
      expect sam.get("{fitting}/uses").body == uses.body
      for heard in ["call nurse", "nurse"] { expect verdict(says(sam, fitting, heard)) == before }

      approve_draft(sam, fitting)
      for heard in ["call nurse", "nurse"] { expect verdict(says(sam, fitting, heard)) == after }
    }
  })
}

test "an action that costs 8 or more asks first, even if it's set to never" with scenarios {
  with_server(() => {
    (sam, ida, fitting) = set_up_tested_home()
    for name in ["bed-up", "nurse"] {
      expect set_ask(sam, fitting, name, "never").text_at("ask") == "never"
    }

    approve_draft(sam, fitting)
    expect verdict(says(sam, fitting, "bed up")) == "asking costly"
    expect verdict(says(sam, fitting, "call nurse")) == "run"

    // A higher cost counts at once, and a lower one waits for his approval.
    _ = put_action(ida, fitting, "nurse", 8, ["call nurse"])
    _ = put_action(ida, fitting, "bed-up", 7, ["bed up"])
    for heard in ["bed up", "call nurse"] {
      expect verdict(says(sam, fitting, heard)) == "asking costly"
    }

    approve_draft(sam, fitting)
    expect verdict(says(sam, fitting, "bed up")) == "run"
    expect verdict(says(sam, fitting, "call nurse")) == "asking costly"
  })
}

test "a command that's set to never still asks if it's confused or mistaken, or in a sitting"
    with scenarios {
  with_server(() => {
    (sam, _, fitting) = set_up_tested_home()
    _ = set_ask(sam, fitting, "lights-on", "never")
    approve_draft(sam, fitting)
    expect verdict(correct(sam, fitting, says(sam, fitting, "lights on"), "lights-off")) == "run"
    expect verdict(says(sam, fitting, "lights on")) == "asking confused mistaken"

    _ = sam.post("{fitting}/actions/nurse/retest", "")
    _ = start_sitting(sam, fitting, 1)
    expect verdict(says(sam, fitting, "lights on")) == "asking confused mistaken sitting"
  })
}

test "a choice of never that races his approval of always doesn't let the command run"
    with scenarios {
  set_time_limit(120s)
  with_server(() => {
    (sam, ida, fitting) = set_up_tested_home()
    _ = set_ask(sam, fitting, "lights-on", "always")
    draft = sam.get("{fitting}/draft")
    replies = simulate(only: [], () => tasks.map_index(2, turn => {
      if turn == 0 { return approve(sam, fitting, draft) }
      set_ask(ida, fitting, "lights-on", "never")
    }))

    expect replies[1].status() == 200
    use = says(sam, fitting, "lights on")
    if replies[0].status() == 200 {
      expect verdict(use) == "asking costly"
    } else {
      expect is_refused(replies[0], "list_changed") and is_refused(use, "not_approved")
    }
  })
}

// The next functions follow one fitting through daily use, and each starts where the last ended.
fn approve_first_list(sam: TestClient, ida: TestClient, fitting: Str) {
  expect is_refused(says(sam, fitting, "lights on"), "not_approved")
  approved = approve(sam, fitting, sam.get("{fitting}/draft"))
  expect approved.json_at("commands.3.triggers") == `["call nurse","nurse"]`
  for at in 0..4 {
    expect approved.json_at("commands.{at}.needs_confirmation") == "{at == 0}"
  }

  expect try_daily_routes(ida, fitting).all(reply => reply.status() == 403)
  expect try_daily_routes(sign_up("bo"), fitting).all(reply => reply.status() == 404)
}

fn give_commands(sam: TestClient, fitting: Str) {
  lights = says(sam, fitting, "Lights, on!")
  expect lights.text_at("heard") == "lights on" and lights.text_at("action") == "lights-on"
  expect verdict(lights) == "run"
  for heard in ["What time is it", ""] { expect verdict(says(sam, fitting, heard)) == "ignored" }

  bed = says(sam, fitting, "Bed up")
  expect verdict(bed) == "asking costly"
  expect confirm(sam, fitting, bed, true).text_at("state") == "run"
  expect is_refused(confirm(sam, fitting, bed, true), "not_asking")
  expect use_states(sam, fitting) == ["run", "ignored", "ignored", "run"]
  expect sam.get("{fitting}/uses").text_at("uses.0.id") == bed.text_at("id")
  actions = sam.get("{fitting}/actions")
  for at in 0..4 { expect actions.text_at("actions.{at}.status") == "passed" }
}

fn leave_questions(sam: TestClient, fitting: Str) {
  first = says(sam, fitting, "bed up")
  _ = says(sam, fitting, "hello")
  expect use_states(sam, fitting)[1] == "asking"
  expect confirm(sam, fitting, first, false).text_at("state") == "declined"

  for heard in ["bed up", "lights off"] { _ = says(sam, fitting, heard) }
  expect use_states(sam, fitting)[..2] == ["run", "lapsed"]

  last = says(sam, fitting, "bed up")
  wait(61s)
  expect is_refused(confirm(sam, fitting, last, true), "not_asking")
  expect use_states(sam, fitting)[0] == "lapsed"
}

fn confuse_the_lights(sam: TestClient, fitting: Str) {
  fingerprint = sam.get("{fitting}/approval").text_at("fingerprint")
  use = says(sam, fitting, "lights on")
  expect verdict(use) == "run"
  expect is_refused(correct(sam, fitting, use, "lights-on"), "not_a_mistake")
  expect is_refused(correct(sam, fitting, use, "fan"), "not_approved")
  expect correct(sam, fitting, use, "lights-off").status() == 200
  expect is_refused(correct(sam, fitting, use, "lights-off"), "already_corrected")

  expect sam.get("{fitting}/actions/lights-on").text_at("status") == "confused"
  off = sam.get("{fitting}/actions/lights-off")
  expect off.text_at("status") == "confused"
  expect off.text_at("replacements.0.phrase") == "darkness please"
  approval = sam.get("{fitting}/approval")
  expect approval.text_at("fingerprint") == fingerprint
  expect approval.json_at("confusions")
    == `[{"actions":["lights-on","lights-off"],"transcript":"lights on"}]`
  expect verdict(says(sam, fitting, "lights on")) == "asking confused mistaken"
  expect verdict(says(sam, fitting, "Lights off")) == "run"
}

fn blame_the_television(sam: TestClient, fitting: Str) {
  use = says(sam, fitting, "nurse")
  expect verdict(use) == "run" and use.text_at("action") == "nurse"
  expect call_noise(sam, fitting, use).status() == 200
  expect progress(sam, fitting, "nurse") == "testing 3"
  expect sam.get("{fitting}/actions/nurse").json_at("mishearings")
    == `[{"heard":"nurse","times":2}]`

  for _ in 0..100 { _ = says(sam, fitting, "hello") }
  kill()
  start([])
  expect verdict(says(sam, fitting, "nurse")) == "asking mistaken"
  expect verdict(says(sam, fitting, "call nurse")) == "run"
}

fn teach_a_mishearing(sam: TestClient, fitting: Str) {
  for times in 1..=2 {
    use = says(sam, fitting, "bad app")
    expect verdict(use) == "ignored" and correct(sam, fitting, use, "bed-up").status() == 200
    expect progress(sam, fitting, "bed-up") == "testing 3"
    expect sam.get("{fitting}/actions/bed-up").int_at("mishearings.0.times") == times
  }

  expect verdict(says(sam, fitting, "bad app")) == "ignored"
}

fn fit_again(sam: TestClient, ida: TestClient, fitting: Str) {
  expect choose(ida, fitting, "lights-off", "darkness please").status() == 200
  expect verdict(says(sam, fitting, "darkness please")) == "ignored"
  expect verdict(says(sam, fitting, "lights off")) == "run"
  _ = put_action(ida, fitting, "lights-off", 8, ["lights off", "darkness please"])
  expect verdict(says(sam, fitting, "lights off")) == "asking costly"

  started = start_sitting(sam, fitting, 30)
  expect verdict(says(sam, fitting, "lights off")) == "asking costly sitting"
  var script: List<(Text, Text)> = [("call nurse", "nurse")]
  (turns, _) = finish_sitting(sam, fitting, started, said => follow_script(edit script, said))
  expect script.is_empty()
  for turn in turns {
    expect turn.outcome == if turn.heard == "nurse" { "noise" } else { "exact" }
  }
}

fn approve_second_list(sam: TestClient, fitting: Str) {
  draft = sam.get("{fitting}/draft")
  expect draft.json_at("commands.0.triggers") == `["bed up","bad app"]`
  expect draft.json_at("commands.3.triggers") == `["call nurse"]`
  expect approve(sam, fitting, draft).status() == 200
  expect use_states(sam, fitting).is_empty()

  expect verdict(says(sam, fitting, "lights on")) == "run"
  for heard in ["nurse", "lights off"] { expect verdict(says(sam, fitting, heard)) == "ignored" }
  bed = says(sam, fitting, "bad app")
  expect verdict(bed) == "asking costly" and bed.text_at("action") == "bed-up"
}

fn live_with_first_list() -> (TestClient, TestClient, Text) {
  (sam, ida, fitting) = set_up_tested_home()
  approve_first_list(sam, ida, fitting)
  give_commands(sam, fitting)
  leave_questions(sam, fitting)
  confuse_the_lights(sam, fitting)
  blame_the_television(sam, fitting)
  teach_a_mishearing(sam, fitting)
  fit_again(sam, ida, fitting)
  approve_second_list(sam, fitting)
  (sam, ida, fitting)
}

test "the mistakes of one list's daily use are mended in the next" with scenarios {
  with_server(() => { _ = live_with_first_list() })
}

// The next functions go on with that fitting, as they choose how its actions ask.
fn choose_always(sam: TestClient, ida: TestClient, fitting: Str) {
  approval = sam.get("{fitting}/approval")
  expect of_each_action(ida, fitting, "ask") == ["auto", "auto", "auto", "auto"]
  lights = set_ask(ida, fitting, "lights-on", "always")
  expect lights.status() == 200
  expect lights.text_at("ask") == "always" and lights.text_at("status") == "passed"
  expect set_ask(ida, fitting, "lights-on", "sometimes").status() == 400
  expect set_ask(ida, fitting, "fan", "always").status() == 404
  expect set_ask(log_in("bo"), fitting, "lights-on", "always").status() == 404

  draft = sam.get("{fitting}/draft")
  expect draft.text_at("commands.1.action") == "lights-on"
  expect draft.json_at("commands.1.needs_confirmation") == "true"
  expect draft.text_at("fingerprint") != approval.text_at("fingerprint")
  expect sam.get("{fitting}/approval").body == approval.body
  expect verdict(says(sam, fitting, "lights on")) == "run"
}

fn approve_always(sam: TestClient, ida: TestClient, fitting: Str) {
  approval = sam.get("{fitting}/approval")
  _ = set_ask(ida, fitting, "lights-on", "auto")
  expect sam.get("{fitting}/draft").text_at("fingerprint") == approval.text_at("fingerprint")
  _ = set_ask(ida, fitting, "lights-on", "always")
  expect is_refused(approve(sam, fitting, approval), "list_changed")
  approve_draft(sam, fitting)

  lights = says(sam, fitting, "Lights on")
  expect verdict(lights) == "asking costly"
  expect confirm(sam, fitting, lights, true).text_at("state") == "run"
}

const heat_phrases: List<Text> = ["heat up", "make it warmer"]

fn approve_never(sam: TestClient, ida: TestClient, fitting: Str) {
  _ = put_action(ida, fitting, "heat-up", 5, heat_phrases)
  expect ida.get("{fitting}/actions/heat-up").json_at("resembles") == `["bed-up"]`
  _ = sit(sam, fitting, 30, said => said)
  draft = sam.get("{fitting}/draft")
  expect draft.text_at("commands.4.action") == "heat-up"
  expect draft.json_at("commands.4.needs_confirmation") == "true"

  expect set_ask(sam, fitting, "heat-up", "never").status() == 200
  expect of_each_action(sam, fitting, "status").count(status => status == "passed") == 5
  expect sam.get("{fitting}/draft").json_at("commands.4.needs_confirmation") == "false"
  approve_draft(sam, fitting)
  expect verdict(says(sam, fitting, "heat up")) == "run"
}

fn ask_despite_never(sam: TestClient, ida: TestClient, fitting: Str) {
  _ = ida.post("{fitting}/actions/nurse/retest", "")
  started = start_sitting(sam, fitting, 5)
  expect verdict(says(sam, fitting, "Heat up")) == "asking sitting"
  (turns, ending) = finish_sitting(sam, fitting, started, said => said)
  expect turns.size == 3 and ending == "nothing_to_test"

  heat = says(sam, fitting, "Heat up")
  expect verdict(heat) == "run" and call_noise(sam, fitting, heat).status() == 200
  expect verdict(says(sam, fitting, "Heat up")) == "asking mistaken"
}

fn edit_the_heating(ida: TestClient, fitting: Str) {
  expect put_action(ida, fitting, "heat-up", 6, heat_phrases).status() == 200
  expect choose(ida, fitting, "heat-up", "make it warmer").status() == 200
  expect ida.post("{fitting}/actions/heat-up/retest", "").status() == 200
  kill()
  start([])
  expect of_each_action(ida, fitting, "ask") == ["auto", "always", "auto", "auto", "never"]
  expect ida.get("{fitting}/actions/heat-up").text_at("ask") == "never"
}

fn add_the_lights_again(sam: TestClient, ida: TestClient, fitting: Str) {
  expect ida.delete("{fitting}/actions/lights-on").status() == 204
  expect put_action(ida, fitting, "lights-on", 1, ["lights on"]).text_at("ask") == "auto"
  expect verdict(says(sam, fitting, "Lights on")) == "asking costly"
}

fn live_with_choices() -> (TestClient, TestClient) {
  (sam, ida, fitting) = live_with_first_list()
  choose_always(sam, ida, fitting)
  approve_always(sam, ida, fitting)
  approve_never(sam, ida, fitting)
  ask_despite_never(sam, ida, fitting)
  edit_the_heating(ida, fitting)
  add_the_lights_again(sam, ida, fitting)
  (sam, ida)
}

test "each action asks as they chose, from when he approves it" with scenarios {
  with_server(() => { _ = live_with_choices() })
}

fn hear_marks(sam: TestClient, ida: TestClient) {
  fitting = new_fitting(sam, ida, [("door", 7, ["unlock the door"]), ("nurse", 6, ["call nurse"])])
  expect sit_with(sam, fitting, [("unlock the door", "[unk]"), ("call nurse", "call <UNK>")])
    == ["silence", "silence"]
  expect of_each_action(sam, fitting, "status") == ["passed", "passed"]
  draft = sam.get("{fitting}/draft")
  expect draft.json_at("commands.0.triggers") == `["unlock the door"]`
  expect draft.json_at("commands.1.triggers") == `["call nurse"]`

  approve_draft(sam, fitting)
  for heard in ["[unk]", "[noise] unlock the door"] {
    use = says(sam, fitting, heard)
    expect verdict(use) == "ignored" and use.text_at("heard") == ""
    expect is_refused(correct(sam, fitting, use, "door"), "not_a_mistake")
  }

  expect verdict(says(sam, fitting, "Unlock the door]")) == "run"

  _ = ida.post("{fitting}/actions/door/retest", "")
  expect sit(sam, fitting, 30, _ => "[unk]").size == 3
  expect progress(sam, fitting, "door") == "unreliable 3"
  expect is_refused(sam.get("{fitting}/draft"), "not_ready")
}

test "a recognizer's mark for unclear talk is silence" with scenarios {
  with_server(() => hear_marks(sign_up("sam"), sign_up("ida")))
}

fn pass_on_noise(sam: TestClient, ida: TestClient) {
  fitting =
    new_fitting(sam, ida, [("nurse", 6, ["call nurse", "get the nurse"]), ("fan", 1, ["fan on"])])
  _ = sit_with(sam, fitting, [("call nurse", "nurse"), ("call nurse", "nurse")])
  approve_draft(sam, fitting)
  _ = choose(ida, fitting, "nurse", "get the nurse")
  expect sit(sam, fitting, 30, said => said.replace("get the ", "")).size == 4
  expect progress(sam, fitting, "nurse") == "passed 0"

  expect call_noise(sam, fitting, says(sam, fitting, "nurse")).status() == 200
  expect progress(sam, fitting, "nurse") == "testing 3"
  expect progress(sam, fitting, "fan") == "passed 0"
  expect is_refused(sam.get("{fitting}/draft"), "not_ready")

  var reply = start_sitting(sam, fitting, 30)
  for status in ["testing 3", "unreliable 3"] {
    reply = answer(sam, fitting, reply, "nurse")
    expect reply.text_at("outcome") == "noise" and progress(sam, fitting, "nurse") == status
  }
}

test "a phrase that passed on words that turn out to be noise is tested again" with scenarios {
  with_server(() => pass_on_noise(sign_up("sam"), sign_up("ida")))
}

fn correct_ten_ways(sam: TestClient, ida: TestClient) -> Text {
  fitting = new_fitting(sam, ida, [("nurse", 6, ["call nurse"]), ("lights-on", 1, ["lights on"])])
  _ = sit_with(sam, fitting, [])
  approve_draft(sam, fitting)
  for word in "purse verse hearse worse curse norse horse terse nurses first".words() {
    say_and_correct(sam, fitting, "call {word}", "nurse")
  }

  expect progress(sam, fitting, "nurse") == "testing 3"
  nurse = "{fitting}/actions/nurse"
  expect sam.get(nurse).int_at("mishearings.size") == 10
  for heard in ["tall nurse", "call purse"] { say_and_correct(sam, fitting, heard, "nurse") }

  expect sam.get(nurse).int_at("mishearings.size") == 10
  expect sam.get(nurse).json_at("mishearings.0") == `{"heard":"call purse","times":2}`

  kill()
  start([])
  expect answer(sam, fitting, start_sitting(sam, fitting, 1), "fall nurse").text_at("outcome")
    == "misheard"
  expect sam.get(nurse).int_at("mishearings.size") == 11
  expect progress(sam, fitting, "nurse") == "testing 3"
  _ = sit_with(sam, fitting, [])
  expect sam.get("{fitting}/draft").json_at("commands.0.triggers") == `["call nurse","call purse"]`
  fitting
}

fn correct_a_confusion(sam: TestClient, fitting: Str) {
  say_and_correct(sam, fitting, "lights on", "nurse")
  expect sam.get("{fitting}/actions/nurse").int_at("mishearings.size") == 12
  expect of_each_action(sam, fitting, "status") == ["confused", "confused"]
  expect sam.get("{fitting}/approval").json_at("confusions")
    == `[{"actions":["nurse","lights-on"],"transcript":"lights on"}]`
  expect verdict(says(sam, fitting, "lights on")) == "asking confused mistaken"
}

test "corrections don't rule a phrase out, and a confusion is shown however many came before"
    with scenarios {
  with_server(() => {
    sam = sign_up("sam")
    correct_a_confusion(sam, correct_ten_ways(sam, sign_up("ida")))
  })
}

fn say_a_dropped_phrase(sam: TestClient, ida: TestClient) -> Text {
  fitting = new_fitting(sam, ida, [
    ("bed-up", 3, ["bed up"]),
    ("blinds-up", 1, ["blinds up", "let the sun in"]),
  ])

  _ = sit_with(sam, fitting, [("blinds up", "bed up")])
  _ = choose(ida, fitting, "blinds-up", "let the sun in")
  _ = sit_with(sam, fitting, [])
  approve_draft(sam, fitting)

  use = says(sam, fitting, "blinds up")
  expect verdict(use) == "ignored"
  expect is_refused(correct(sam, fitting, use, "fan"), "not_approved")
  refused = correct(sam, fitting, use, "blinds-up")
  expect is_refused(refused, "unusable_phrase") and refused.text_at("message").contains("bed-up")
  expect sam.get("{fitting}/uses").json_at("uses.0") == use.body
  expect of_each_action(sam, fitting, "status") == ["passed", "passed"]
  expect sam.get("{fitting}/actions/blinds-up").json_at("mishearings") == "[]"
  say_and_correct(sam, fitting, "let the son in", "blinds-up")
  fitting
}

test "a correction can't bring back a phrase that's heard as another command" with scenarios {
  with_server(() => { _ = say_a_dropped_phrase(sign_up("sam"), sign_up("ida")) })
}

test "a dropped phrase may be corrected to the command that it's heard as, or taught in a sitting"
    with scenarios {
  with_server(() => {
    sam = sign_up("sam")
    fitting = say_a_dropped_phrase(sam, sign_up("ida"))
    if each(true, false) {
      use = says(sam, fitting, "blinds up")
      expect correct(sam, fitting, use, "bed-up").status() == 200
      expect is_refused(correct(sam, fitting, use, "blinds-up"), "already_corrected")
      return
    }

    _ = sit_with(sam, fitting, [("let the sun in", "blinds up"), ("let the sun in", "blinds up")])
    expect correct(sam, fitting, says(sam, fitting, "blinds up"), "blinds-up").body
      == `{"error":"unusable_phrase","message":"that phrase has been heard as a trigger of bed-up"}`

    // Once it's a trigger, its use isn't ignored, so the correction is no mistake.
    approve_draft(sam, fitting)
    use = says(sam, fitting, "blinds up")
    expect use.text_at("action") == "blinds-up"
    expect is_refused(correct(sam, fitting, use, "blinds-up"), "not_a_mistake")
  })
}

fn stay_signed_in(fitting: Str) {
  sam = log_in("sam")
  for month in 0..13 {
    wait(29 * day)
    expect verdict(says(sam, fitting, "bed up")) == "run"
    if month == 6 { start([]) }
  }

  wait(31 * day)
  expect says(sam, fitting, "bed up").status() == 401
  again = log_in("sam")
  expect verdict(says(again, fitting, "bed up")) == "run"
  _ = again.post("/logout", "")
  expect says(again, fitting, "bed up").status() == 401
}

test "one server takes him through all of those fittings, and then a year of use" with scenarios {
  set_time_limit(120s)
  with_server(() => {
    (sam, ida) = live_with_choices()
    hear_marks(sam, ida)
    pass_on_noise(sam, ida)
    correct_a_confusion(sam, correct_ten_ways(sam, ida))
    stay_signed_in(say_a_dropped_phrase(sam, ida))
  })
}

// The next tests find each route by themselves, starting from what this sets up.
fn set_up_customer(name: Str) -> Customer {
  (speaker, spare) = (sign_up(name), log_in(name))
  installer = sign_up("{name}-installer")
  fitting =
    new_fitting(speaker, installer, [("bed", 6, ["{name} bed up", "{name} sit me upright"])])
  _ = choose(installer, fitting, "bed", "{name} sit me upright")
  _ = set_ask(installer, fitting, "bed", "always")
  _ = put_action(installer, fitting, "help", 9, ["help {name}", "emergency", "nurse"])
  _ = sit(speaker, fitting, 20, said => "{said} now")
  _ = approve(speaker, fitting, speaker.get("{fitting}/draft"))
  _ = correct(speaker, fitting, says(speaker, fitting, "{name} sit up"), "bed")
  _ = call_noise(speaker, fitting, says(speaker, fitting, "help {name} now"))
  _ = confirm(speaker, fitting, says(speaker, fitting, "help {name}"), true)
  _ = says(speaker, fitting, "help {name}")

  // This leaves a prompt waiting, so that there's one to answer.
  _ = installer.post("{fitting}/actions/bed/retest", "")
  _ = start_sitting(speaker, fitting, 2)
  Customer {
    people: [speaker, installer],
    leavers: [
      (spare, spare.new_request("POST", "/logout", "")),
      (installer, speaker.new_request("DELETE", "{fitting}/installer", "")),
    ],
  }
}

test "each route keeps customers apart" with scenarios {
  set_time_limit(5m)

  // An installer has many customers, so any speaker may name any member.
  access_test.run(with_server, set_up_customer, [
    :shared_input("PUT /fittings/:id/installer", "name"),
  ])
}

test "no sequence of requests breaks a rule" (seed: request_search.Seed) with scenarios {
  request_search.run(with_server, seed, set_up_customer)
}

// Takes a home from its first sitting to daily use, and leaves a question and a prompt waiting.
fn finish_fitting(speaker: TestClient, fitting: Str) -> Reply {
  _ = sit(speaker, fitting, 20, said => said.replace("bed", "bet"))
  expect approve(speaker, fitting, speaker.get("{fitting}/draft")).status() == 200
  _ = speaker.post("{fitting}/actions/bed/retest", "")
  _ = correct(speaker, fitting, says(speaker, fitting, "head up"), "bed")
  prompted = start_sitting(speaker, fitting, 2)
  expect confirm(speaker, fitting, says(speaker, fitting, "bed up"), true).status() == 200
  _ = says(speaker, fitting, "bed up")
  prompted
}

test "a stranger can't tell that a fitting exists" with scenarios {
  set_time_limit(5m)
  two_worlds.run(with_server, worlds => {
    (sam, bo) = (sign_up("sam"), sign_up("bo"))
    _ = worlds.secretly(owner: sam, outsiders: [bo, anonymous()], () => {
      fitting = create_fitting(sam)
      _ = put_action(sam, fitting, "bed", 6, ["bed up", "sit me upright"])
      _ = finish_fitting(sam, fitting)
      sam.get(fitting)
    })
  })
}

test "a dismissed installer can't tell what has happened since" with scenarios {
  set_time_limit(5m)
  two_worlds.run(with_server, worlds => {
    (sam, ida, fitting) = set_up_home()
    _ = sam.delete("{fitting}/installer")
    _ = worlds.secretly(owner: sam, outsiders: [ida], () => finish_fitting(sam, fitting))
  })
}
