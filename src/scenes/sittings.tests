// Sittings, their prompts and their answers.
import tasks
import server/scenarios
import ../words { Words }
import ./requests { answer, choose, put_action, start_sitting }
import ./set_up { set_up_home, sit, with_server }

test "a sitting stops at the chosen number, even if the installer adds work" with scenarios {
  with_server(() => {
    (sam, ida, fitting) = set_up_home()
    first = start_sitting(sam, fitting, 2)
    second = answer(sam, fitting, first, "Bed up.")
    expect second.text_at("outcome") == "exact"
    _ = put_action(ida, fitting, "fan", 1, ["fan on"])
    expect start_sitting(sam, fitting, 50).text_at("error") == "sitting_open"

    last = answer(sam, fitting, second, "")
    expect last.text_at("ended") == "limit_reached" and last.json_at("prompt") == "null"
    expect answer(sam, fitting, second, "").text_at("error") == "sitting_ended"
    expect ida.get("{fitting}/sitting").int_at("prompts_given") == 2
  })
}

test "a recognizer that runs on has missed, and uses up the prompt" with scenarios {
  with_server(() => {
    (sam, _, fitting) = set_up_home()
    expect sit(sam, fitting, 20, _ => "Thank you. ".repeat(50)).size == 9
    expect sam.get("{fitting}/actions/bed").text_at("status") == "unreliable"
  })
}

type Repeats = Int where 1 <= it <= 500

test "whatever is heard uses up the prompt, and is a miss unless it's the phrase" (
  written: Text,
  repeats: Repeats,
) with scenarios {
  with_server(() => {
    (sam, _, fitting) = set_up_home()
    heard = written.first_bytes(20).repeat(repeats)  // Even with escapes, this fits in a request.
    reply = answer(sam, fitting, start_sitting(sam, fitting, 1), heard)
    expect reply.text_at("ended") == "limit_reached"

    misses = if Words(heard) == Words("bed up") { 0 } else { 1 }
    bed = sam.get("{fitting}/actions/bed")
    expect bed.int_at("mishearings.size") == misses and bed.int_at("repeats_due") == 2 + misses
  })
}

test "only the speaker starts, answers or stops a sitting" with scenarios {
  with_server(() => {
    (sam, ida, fitting) = set_up_home()
    expect start_sitting(ida, fitting, 5).status() == 403
    for size in [0, 101] { expect start_sitting(sam, fitting, size).status() == 400 }

    first = start_sitting(sam, fitting, 5)
    expect answer(ida, fitting, first, "bed up").status() == 403
    expect ida.post("{fitting}/sitting/stop", "").status() == 403
    expect sam.post("{fitting}/sitting/stop", "").text_at("ended") == "stopped"

    // A prompt from an earlier sitting can't be answered in a later one.
    expect start_sitting(sam, fitting, 5).status() == 201
    expect answer(sam, fitting, first, "bed up").text_at("error") == "wrong_prompt"
  })
}

test "a confusion is reported, and its replacement retests only the phrases at risk"
    with scenarios {
  with_server(() => {
    (sam, ida, fitting) = set_up_home()
    _ = sit(sam, fitting, 20, said => said.replace("blinds", "bed"))
    expect sam.get("{fitting}/sitting").json_at("needs_replacement") == `["bed","blinds"]`
    blinds = ida.get("{fitting}/actions/blinds")
    expect blinds.json_at("mishearings") == `[{"heard":"bed up","times":1}]`

    _ = choose(ida, fitting, "blinds", blinds.text_at("replacements.0.phrase"))
    expect sit(sam, fitting, 20, said => said) == ["bed up", "open the shades", "bed up", "bed up"]
  })
}

test "of two answers to one prompt at once, only one counts" with scenarios {
  with_server(() => {
    (sam, _, fitting) = set_up_home()
    first = start_sitting(sam, fitting, 5)
    statuses = simulate(only: [], () => {
      tasks.map_index(2, _ => answer(sam, fitting, first, "bed up").status())
    })

    expect statuses.sorted() == [200, 409]
    expect sam.get("{fitting}/sitting").int_at("prompts_given") == 2
  })
}

test "an answer that races a change of phrase doesn't count for the new phrase" with scenarios {
  with_server(() => {
    (sam, ida, fitting) = set_up_home()
    first = start_sitting(sam, fitting, 5)
    statuses = simulate(only: [], () => tasks.map_index(2, turn => {
      if turn == 0 { return answer(sam, fitting, first, "bed up").status() }
      choose(ida, fitting, "bed", "sit me upright").status()
    }))

    expect statuses == [200, 200]
    expect sam.get("{fitting}/actions/bed").int_at("repeats_due") == 1
  })
}

test "whatever fails, an acknowledged answer is kept and a retry counts once" with scenarios {
  with_server(() => {
    (sam, _, fitting) = set_up_home()
    first = start_sitting(sam, fitting, 5)
    keyed = sam.with_header("idempotency-key", "first answer")
    reply = simulate(() => answer(keyed, fitting, first, "bet up"))
    if reply.end is :status(200) { expect sam.get("{fitting}/actions/bed").contains("bet up") }

    expect answer(keyed, fitting, first, "bet up").text_at("outcome") == "misheard"
    expect sam.get("{fitting}/actions/bed").int_at("mishearings.0.times") == 1
    expect sam.get("{fitting}/sitting").int_at("prompts_given") == 2
  })
}
