// Sittings, their prompts and their answers.
import tasks
import server/scenarios { TestClient }
import ../words { Words }
import ./requests { answer, choose, of_each_action, progress, put_action, sign_up, start_sitting }
import ./set_up { new_fitting, set_up_home, sit, sit_with, with_server }

test "a sitting stops at the chosen number, even if the installer adds work" with scenarios {
  with_server(() => {
    (sam, ida, fitting) = set_up_home()
    first = start_sitting(sam, fitting, 2)
    second = answer(sam, fitting, first, "Bed up.")
    expect second.text_at("outcome") == "exact"
    _ = put_action(ida, fitting, "fan", 1, ["fan on"])
    expect start_sitting(sam, fitting, 50).text_at("error") == "sitting_open"

    last = answer(sam, fitting, second, "")
    expect last.text_at("ended") == "limit_reached" and last.json_at("prompt") == "null"
    expect answer(sam, fitting, second, "").text_at("error") == "sitting_ended"
    expect ida.get("{fitting}/sitting").int_at("prompts_given") == 2
  })
}

test "a recognizer that runs on has missed, and uses up the prompt" with scenarios {
  with_server(() => {
    (sam, _, fitting) = set_up_home()
    expect sit(sam, fitting, 20, _ => "Thank you. ".repeat(50)).size == 9
    expect sam.get("{fitting}/actions/bed").text_at("status") == "unreliable"
  })
}

type Repeats = Int where 1 <= it <= 500

test "whatever is heard uses up the prompt, and is a miss unless it's the phrase" (
  written: Text,
  repeats: Repeats,
) with scenarios {
  with_server(() => {
    (sam, _, fitting) = set_up_home()
    heard = written.first_bytes(20).repeat(repeats)  // Even with escapes, this fits in a request.
    reply = answer(sam, fitting, start_sitting(sam, fitting, 1), heard)
    expect reply.text_at("ended") == "limit_reached"

    misses = if Words(heard) == Words("bed up") { 0 } else { 1 }
    bed = sam.get("{fitting}/actions/bed")
    expect bed.int_at("mishearings.size") == misses and bed.int_at("repeats_due") == 2 + misses
  })
}

test "only the speaker starts, answers or stops a sitting" with scenarios {
  with_server(() => {
    (sam, ida, fitting) = set_up_home()
    expect start_sitting(ida, fitting, 5).status() == 403
    for size in [0, 101] { expect start_sitting(sam, fitting, size).status() == 400 }

    first = start_sitting(sam, fitting, 5)
    expect answer(ida, fitting, first, "bed up").status() == 403
    expect ida.post("{fitting}/sitting/stop", "").status() == 403
    expect sam.post("{fitting}/sitting/stop", "").text_at("ended") == "stopped"

    // A prompt from an earlier sitting can't be answered in a later one.
    expect start_sitting(sam, fitting, 5).status() == 201
    expect answer(sam, fitting, first, "bed up").text_at("error") == "wrong_prompt"
  })
}

test "a confusion is reported, and its replacement retests only the phrases at risk"
    with scenarios {
  with_server(() => {
    (sam, ida, fitting) = set_up_home()
    _ = sit(sam, fitting, 20, said => said.replace("blinds", "bed"))
    expect sam.get("{fitting}/sitting").json_at("needs_replacement") == `["bed","blinds"]`
    blinds = ida.get("{fitting}/actions/blinds")
    expect blinds.json_at("mishearings") == `[{"heard":"bed up","times":1}]`

    _ = choose(ida, fitting, "blinds", blinds.text_at("replacements.0.phrase"))
    expect sit(sam, fitting, 20, said => said) == ["bed up", "open the shades", "bed up", "bed up"]
  })
}

test "of two answers to one prompt at once, only one counts" with scenarios {
  with_server(() => {
    (sam, _, fitting) = set_up_home()
    first = start_sitting(sam, fitting, 5)
    statuses = simulate(only: [], () => {
      tasks.map_index(2, _ => answer(sam, fitting, first, "bed up").status())
    })

    expect statuses.sorted() == [200, 409]
    expect sam.get("{fitting}/sitting").int_at("prompts_given") == 2
  })
}

test "an answer that races a change of phrase doesn't count for the new phrase" with scenarios {
  with_server(() => {
    (sam, ida, fitting) = set_up_home()
    first = start_sitting(sam, fitting, 5)
    statuses = simulate(only: [], () => tasks.map_index(2, turn => {
      if turn == 0 { return answer(sam, fitting, first, "bed up").status() }
      choose(ida, fitting, "bed", "sit me upright").status()
    }))

    expect statuses == [200, 200]
    expect sam.get("{fitting}/actions/bed").int_at("repeats_due") == 1
  })
}

test "whatever fails, an acknowledged answer is kept and a retry counts once" with scenarios {
  with_server(() => {
    (sam, _, fitting) = set_up_home()
    first = start_sitting(sam, fitting, 5)
    keyed = sam.with_header("idempotency-key", "first answer")
    reply = simulate(() => answer(keyed, fitting, first, "bet up"))
    if reply.end is :status(200) { expect sam.get("{fitting}/actions/bed").contains("bet up") }

    expect answer(keyed, fitting, first, "bet up").text_at("outcome") == "misheard"
    expect sam.get("{fitting}/actions/bed").int_at("mishearings.0.times") == 1
    expect sam.get("{fitting}/sitting").int_at("prompts_given") == 2
  })
}

pub fn sit_with_no_actions(sam: TestClient, ida: TestClient) {
  fitting = new_fitting(sam, ida, [])
  expect sam.get("{fitting}/sitting").status() == 404

  started = start_sitting(sam, fitting, 5)
  expect started.status() == 201 and started.json_at("prompt") == "null"
  expect started.int_at("prompts_given") == 0 and started.text_at("ended") == "nothing_to_test"

  stopped = sam.post("{fitting}/sitting/stop", "")
  expect stopped.status() == 200 and stopped.text_at("ended") == "nothing_to_test"
}

test "a sitting with nothing to test has ended as it starts" with scenarios {
  with_server(() => sit_with_no_actions(sign_up("sam"), sign_up("ida")))
}

pub fn keep_and_forgive_misses(sam: TestClient, ida: TestClient) {
  fitting = new_fitting(sam, ida, [("bed", 6, ["bed up"]), ("shades", 1, ["open the shades"])])
  _ = sit_with(sam, fitting, [("bed up", ""), ("bed up", "")])
  expect of_each_action(sam, fitting, "status") == ["passed", "passed"]

  _ = ida.post("{fitting}/actions/shades/retest", "")
  first = start_sitting(sam, fitting, 5)
  expect first.text_at("prompt.action") == "shades"
  second = answer(sam, fitting, first, "bet up")
  expect progress(sam, fitting, "bed") == "testing 3" and second.text_at("prompt.action") == "bed"
  _ = answer(sam, fitting, second, "")
  expect progress(sam, fitting, "bed") == "unreliable 3"

  _ = put_action(ida, fitting, "blinds", 1, ["blinds up"])
  expect progress(sam, fitting, "bed") == "testing 3"
}

test "a test keeps its misses when another phrase is misheard, but not when a similar one is added"
    with scenarios {
  with_server(() => keep_and_forgive_misses(sign_up("sam"), sign_up("ida")))
}
