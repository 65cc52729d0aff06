// What outsiders and dismissed installers can do and learn, on every route.
import server/access_test { Customer }
import server/request_search
import server/scenarios { Reply, TestClient, anonymous }
import server/two_worlds
import ./requests {
  answer, approve, call_noise, choose, confirm, correct, create_fitting, hire, log_in, put_action,
  says, set_ask, sign_up, start_sitting, try_daily_routes,
}
import ./set_up { new_fitting, set_up_home, sit, with_server }

test "a dismissed installer gets 404 from every route, even with a valid request" with scenarios {
  with_server(() => {
    (sam, ida, fitting) = set_up_home()
    _ = sit(sam, fitting, 20, said => said)
    draft = sam.get("{fitting}/draft")
    _ = approve(sam, fitting, draft)
    _ = sam.delete("{fitting}/installer")
    expect ida.get("{fitting}/draft").status() == 404
      and approve(ida, fitting, draft).status() == 404

    _ = sam.post("{fitting}/actions/bed/retest", "")
    prompted = start_sitting(sam, fitting, 5)
    replies = [
      ida.get("{fitting}/actions"),
      ida.get("{fitting}/actions/bed"),
      ida.get("{fitting}/sitting"),
      ida.get("{fitting}/approval"),
      put_action(ida, fitting, "fan", 1, ["fan on"]),
      choose(ida, fitting, "bed", "sit me upright"),
      set_ask(ida, fitting, "bed", "never"),
      ida.post("{fitting}/actions/bed/retest", ""),
      ida.delete("{fitting}/actions/bed"),
      start_sitting(ida, fitting, 5),
      answer(ida, fitting, prompted, "bed up"),
      ida.post("{fitting}/sitting/stop", ""),
      hire(ida, fitting, "ida"),
      ida.delete("{fitting}/installer"),
      ida.delete(fitting),
    ]
    expect (replies + try_daily_routes(ida, fitting)).all(reply => reply.status() == 404)
  })
}

test "an installer's retry shows the actions only while they're still the installer"
    with scenarios {
  with_server(() => {
    (sam, ida, fitting) = set_up_home()
    keyed = ida.with_header("idempotency-key", "retest")
    first = keyed.post("{fitting}/actions/bed/retest", "")
    _ = choose(sam, fitting, "bed", "sit me upright")
    expect keyed.post("{fitting}/actions/bed/retest", "").body == first.body

    _ = sam.delete(each("{fitting}/installer", fitting))
    expect keyed.post("{fitting}/actions/bed/retest", "").status() == 404
  })
}

// The next tests find each route by themselves, starting from what this sets up.
fn set_up_customer(name: Str) -> Customer {
  (speaker, spare) = (sign_up(name), log_in(name))
  installer = sign_up("{name}-installer")
  fitting =
    new_fitting(speaker, installer, [("bed", 6, ["{name} bed up", "{name} sit me upright"])])
  _ = choose(installer, fitting, "bed", "{name} sit me upright")
  _ = set_ask(installer, fitting, "bed", "always")
  _ = put_action(installer, fitting, "help", 9, ["help {name}", "emergency", "nurse"])
  _ = sit(speaker, fitting, 20, said => "{said} now")
  _ = approve(speaker, fitting, speaker.get("{fitting}/draft"))
  _ = correct(speaker, fitting, says(speaker, fitting, "{name} sit up"), "bed")
  _ = call_noise(speaker, fitting, says(speaker, fitting, "help {name} now"))
  _ = confirm(speaker, fitting, says(speaker, fitting, "help {name}"), true)
  _ = says(speaker, fitting, "help {name}")

  // This leaves a prompt waiting, so that there's one to answer.
  _ = installer.post("{fitting}/actions/bed/retest", "")
  _ = start_sitting(speaker, fitting, 2)
  Customer {
    people: [speaker, installer],
    leavers: [
      (spare, spare.new_request("POST", "/logout", "")),
      (installer, speaker.new_request("DELETE", "{fitting}/installer", "")),
    ],
  }
}

test "each route keeps customers apart" with scenarios {
  set_time_limit(5m)

  // An installer has many customers, so any speaker may name any member.
  access_test.run(with_server, set_up_customer, [
    :shared_input("PUT /fittings/:id/installer", "name"),
  ])
}

test "no sequence of requests breaks a rule" (seed: request_search.Seed) with scenarios {
  request_search.run(with_server, seed, set_up_customer)
}

// Takes a home from its first sitting to daily use, and leaves a question and a prompt waiting.
fn finish_fitting(speaker: TestClient, fitting: Str) -> Reply {
  _ = sit(speaker, fitting, 20, said => said.replace("bed", "bet"))
  expect approve(speaker, fitting, speaker.get("{fitting}/draft")).status() == 200
  _ = speaker.post("{fitting}/actions/bed/retest", "")
  _ = correct(speaker, fitting, says(speaker, fitting, "head up"), "bed")
  prompted = start_sitting(speaker, fitting, 2)
  expect confirm(speaker, fitting, says(speaker, fitting, "bed up"), true).status() == 200
  _ = says(speaker, fitting, "bed up")
  prompted
}

test "a stranger can't tell that a fitting exists" with scenarios {
  set_time_limit(5m)
  two_worlds.run(with_server, worlds => {
    (sam, bo) = (sign_up("sam"), sign_up("bo"))
    _ = worlds.secretly(owner: sam, outsiders: [bo, anonymous()], () => {
      fitting = create_fitting(sam)
      _ = put_action(sam, fitting, "bed", 6, ["bed up", "sit me upright"])
      _ = finish_fitting(sam, fitting)
      sam.get(fitting)
    })
  })
}

test "a dismissed installer can't tell what has happened since" with scenarios {
  set_time_limit(5m)
  two_worlds.run(with_server, worlds => {
    (sam, ida, fitting) = set_up_home()
    _ = sam.delete("{fitting}/installer")
    _ = worlds.secretly(owner: sam, outsiders: [ida], () => finish_fitting(sam, fitting))
  })
}
