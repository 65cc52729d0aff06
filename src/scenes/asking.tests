// Choosing whether an action asks first, and what the home then does.
import tasks
import server/scenarios { TestClient, kill, start }
import ./requests {
  approve, approve_draft, choose, correct, is_refused, put_action, says, set_ask, sign_up,
  start_sitting, use_states, verdict,
}
import ./set_up {
  new_fitting, set_up_approved_home, set_up_home, set_up_tested_home, sit_with, with_server,
}

test "either of them chooses how an action asks, and nothing else about it changes" with scenarios {
  with_server(() => {
    (sam, ida, fitting) = set_up_home()
    first = sam.get("{fitting}/actions").json_at("actions.0")
    for (client, ask) in [(sam, "always"), (ida, "never"), (sam, "auto")] {
      reply = set_ask(client, fitting, "bed", ask)
      expect reply.status() == 200 and reply.text_at("ask") == ask
      expect reply.body == first.replace("auto", ask)
      listed = sam.get("{fitting}/actions")
      expect listed.json_at("actions.0") == reply.body and listed.text_at("actions.1.ask") == "auto"
    }
  })
}

test "a way of asking that makes no sense is refused" with scenarios {
  with_server(() => {
    (_, ida, fitting) = set_up_home()
    _ = set_ask(ida, fitting, "bed", "always")
    for value in [`"sometimes"`, `"Never"`, `""`, `null`, `false`, `2`, `{"never":[]}`] {
      expect ida.put("{fitting}/actions/bed/asking", `{"ask":` + value + `}`).status() == 400
    }

    expect ida.put("{fitting}/actions/bed/asking", `{}`).status() == 400
    expect set_ask(ida, fitting, "fan", "never").status() == 404
    expect ida.get("{fitting}/actions/bed").text_at("ask") == "always"
  })
}

test "the choice of how to ask lasts until its action is removed" with scenarios {
  with_server(() => {
    (_, ida, fitting) = set_up_home()
    ask = each("always", "never")
    _ = set_ask(ida, fitting, "bed", ask)
    edits = [
      put_action(ida, fitting, "bed", 9, ["bed up", "sit me upright"]),
      choose(ida, fitting, "bed", "sit me upright"),
      put_action(ida, fitting, "bed", 2, ["lift my pillow"]),
      ida.post("{fitting}/actions/bed/retest", ""),
    ]
    expect edits.all(reply => reply.text_at("ask") == ask)

    kill()
    start([])
    expect ida.get("{fitting}/actions/bed").text_at("ask") == ask
    _ = ida.delete("{fitting}/actions/bed")
    expect put_action(ida, fitting, "bed", 2, ["lift my pillow"]).text_at("ask") == "auto"
  })
}

test "a choice of how to ask isn't lost to an edit that races it" with scenarios {
  with_server(() => {
    (sam, ida, fitting) = set_up_home()
    statuses = simulate(only: [], () => tasks.map_index(2, turn => {
      if turn == 0 { return set_ask(sam, fitting, "bed", "always").status() }
      put_action(ida, fitting, "bed", 6, ["lift my pillow"]).status()
    }))

    expect statuses == [200, 200]
    bed = sam.get("{fitting}/actions/bed")
    expect bed.text_at("ask") == "always" and bed.text_at("phrase") == "lift my pillow"
  })
}

test "a retry of a choice doesn't undo a later one, and is refused once its caller is dismissed"
    with scenarios {
  with_server(() => {
    (sam, ida, fitting) = set_up_home()
    keyed = ida.with_header("idempotency-key", "asking")
    first = set_ask(keyed, fitting, "bed", "never")
    _ = set_ask(sam, fitting, "bed", "always")
    expect set_ask(keyed, fitting, "bed", "never").body == first.body
    expect sam.get("{fitting}/actions/bed").text_at("ask") == "always"

    _ = sam.delete("{fitting}/installer")
    expect set_ask(keyed, fitting, "bed", "never").status() == 404
  })
}

test "the home follows a choice of how to ask only once he approves it" with scenarios {
  with_server(() => {
    (sam, ida, fitting) = set_up_approved_home()
    for (ask, before, after) in [
      ("always", "run", "asking costly"),
      ("never", "asking costly", "run"),
    ] {
      _ = says(sam, fitting, "bed up")
      (approval, uses) = (sam.get("{fitting}/approval"), sam.get("{fitting}/uses"))
      _ = set_ask(ida, fitting, "nurse", ask)
      expect sam.get("{fitting}/approval").body == approval.body
      expect sam.get("{fitting}/uses").body == uses.body
      for heard in ["call nurse", "nurse"] { expect verdict(says(sam, fitting, heard)) == before }

      approve_draft(sam, fitting)
      for heard in ["call nurse", "nurse"] { expect verdict(says(sam, fitting, heard)) == after }
    }
  })
}

test "an action that costs 8 or more asks first, even if it's set to never" with scenarios {
  with_server(() => {
    (sam, ida, fitting) = set_up_tested_home()
    for name in ["bed-up", "nurse"] {
      expect set_ask(sam, fitting, name, "never").text_at("ask") == "never"
    }

    approve_draft(sam, fitting)
    expect verdict(says(sam, fitting, "bed up")) == "asking costly"
    expect verdict(says(sam, fitting, "call nurse")) == "run"

    // A higher cost counts at once, and a lower one waits for his approval.
    _ = put_action(ida, fitting, "nurse", 8, ["call nurse"])
    _ = put_action(ida, fitting, "bed-up", 7, ["bed up"])
    for heard in ["bed up", "call nurse"] {
      expect verdict(says(sam, fitting, heard)) == "asking costly"
    }

    approve_draft(sam, fitting)
    expect verdict(says(sam, fitting, "bed up")) == "run"
    expect verdict(says(sam, fitting, "call nurse")) == "asking costly"
  })
}

test "a command that's set to never still asks if it's confused or mistaken, or in a sitting"
    with scenarios {
  with_server(() => {
    (sam, _, fitting) = set_up_tested_home()
    _ = set_ask(sam, fitting, "lights-on", "never")
    approve_draft(sam, fitting)
    expect verdict(correct(sam, fitting, says(sam, fitting, "lights on"), "lights-off")) == "run"
    expect verdict(says(sam, fitting, "lights on")) == "asking confused mistaken"

    _ = sam.post("{fitting}/actions/nurse/retest", "")
    _ = start_sitting(sam, fitting, 1)
    expect verdict(says(sam, fitting, "lights on")) == "asking confused mistaken sitting"
  })
}

test "a choice of never that races his approval of always doesn't let the command run"
    with scenarios {
  set_time_limit(120s)
  with_server(() => {
    (sam, ida, fitting) = set_up_tested_home()
    _ = set_ask(sam, fitting, "lights-on", "always")
    draft = sam.get("{fitting}/draft")
    replies = simulate(only: [], () => tasks.map_index(2, turn => {
      if turn == 0 { return approve(sam, fitting, draft) }
      set_ask(ida, fitting, "lights-on", "never")
    }))

    expect replies[1].status() == 200
    use = says(sam, fitting, "lights on")
    if replies[0].status() == 200 {
      expect verdict(use) == "asking costly"
    } else {
      expect is_refused(replies[0], "list_changed") and is_refused(use, "not_approved")
    }
  })
}

pub fn raise_a_cost_and_remove(sam: TestClient, ida: TestClient) {
  fitting = new_fitting(sam, ida, [("door", 3, ["open door"])])
  _ = sit_with(sam, fitting, [])
  approve_draft(sam, fitting)
  for (cost, expected) in [(7, "run"), (8, "asking costly")] {
    _ = put_action(ida, fitting, "door", cost, ["open door"])
    expect verdict(says(sam, fitting, "open door")) == expected
  }

  _ = ida.delete("{fitting}/actions/door")
  expect verdict(says(sam, fitting, "open door")) == "run"
  expect use_states(sam, fitting) == ["run", "lapsed", "run"]
  expect is_refused(sam.get("{fitting}/draft"), "not_ready")
}

test "a cost that's raised to 8 asks at once, until its action is removed" with scenarios {
  with_server(() => raise_a_cost_and_remove(sign_up("sam"), sign_up("ida")))
}
