// One long journey on one server, which shows that the features work together, and on a fitting
// that has a past. The tests of each subject are in src/scenes.
import server/scenarios { TestClient, day, kill, start, wait }
import ./scenes/actions { punctuate_phrases }
import ./scenes/asking { raise_a_cost_and_remove }
import ./scenes/corrections {
  choose_noise_as_a_phrase, correct_past_ten, correct_ten_ways, pass_on_noise, say_a_dropped_phrase,
}
import ./scenes/fittings { install_for_three_speakers }
import ./scenes/requests {
  approve, approve_draft, call_noise, choose, confirm, correct, is_refused, log_in, of_each_action,
  progress, put_action, says, set_ask, sign_up, start_sitting, try_daily_routes, use_states,
  verdict,
}
import ./scenes/set_up { finish_sitting, follow_script, set_up_tested_home, sit, with_server }
import ./scenes/sittings { keep_and_forgive_misses, sit_with_no_actions }
import ./scenes/uses { hear_marks }

test "one server takes him through two lists, more fittings and a year of use" with scenarios {
  set_time_limit(120s)
  with_server(() => {
    (sam, ida, fitting) = set_up_tested_home()
    stranger = sign_up("bo")

    // These steps share that fitting. Each one's comment says what it needs from those before it.
    approve_first_list(sam, ida, stranger, fitting)
    give_commands(sam, fitting)
    leave_questions(sam, fitting)
    confuse_the_lights(sam, fitting)
    blame_the_television(sam, fitting)
    correct_the_bed(sam, fitting)
    fit_again(sam, ida, fitting)
    approve_second_list(sam, fitting)

    choose_always(sam, ida, stranger, fitting)
    approve_always(sam, ida, fitting)
    approve_never(sam, ida, fitting)
    ask_despite_never(sam, ida, fitting)
    edit_the_heating(ida, fitting)
    add_the_lights_again(sam, ida, fitting)

    // Each of these makes a fitting of its own, and also runs alone in src/scenes.
    hear_marks(sam, ida)
    pass_on_noise(sam, ida)
    correct_ten_ways(sam, ida)
    last_fitting = say_a_dropped_phrase(sam, ida)

    stay_signed_in(sam.name, last_fitting)
    come_back(log_in(sam.name), log_in(ida.name))
  })
}

// Needs the fitting from `set_up_tested_home`, with no list approved yet.
fn approve_first_list(sam: TestClient, ida: TestClient, stranger: TestClient, fitting: Str) {
  expect is_refused(says(sam, fitting, "lights on"), "not_approved")
  approved = approve(sam, fitting, sam.get("{fitting}/draft"))
  expect approved.json_at("commands.3.triggers") == `["call nurse","nurse"]`
  for at in 0..4 {
    expect approved.json_at("commands.{at}.needs_confirmation") == "{at == 0}"
  }

  expect try_daily_routes(ida, fitting).all(reply => reply.status() == 403)
  expect try_daily_routes(stranger, fitting).all(reply => reply.status() == 404)
}

// Needs the first list, with no uses yet.
fn give_commands(sam: TestClient, fitting: Str) {
  lights = says(sam, fitting, "Lights, on!")
  expect lights.text_at("heard") == "lights on" and lights.text_at("action") == "lights-on"
  expect verdict(lights) == "run"
  for heard in ["What time is it", ""] { expect verdict(says(sam, fitting, heard)) == "ignored" }

  bed = says(sam, fitting, "Bed up")
  expect verdict(bed) == "asking costly"
  expect confirm(sam, fitting, bed, true).text_at("state") == "run"
  expect is_refused(confirm(sam, fitting, bed, true), "not_asking")
  expect use_states(sam, fitting) == ["run", "ignored", "ignored", "run"]
  expect sam.get("{fitting}/uses").text_at("uses.0.id") == bed.text_at("id")
  actions = sam.get("{fitting}/actions")
  for at in 0..4 { expect actions.text_at("actions.{at}.status") == "passed" }
}

// Needs the first list.
fn leave_questions(sam: TestClient, fitting: Str) {
  first = says(sam, fitting, "bed up")
  _ = says(sam, fitting, "hello")
  expect use_states(sam, fitting)[1] == "asking"
  expect confirm(sam, fitting, first, false).text_at("state") == "declined"

  for heard in ["bed up", "lights off"] { _ = says(sam, fitting, heard) }
  expect use_states(sam, fitting)[..2] == ["run", "lapsed"]

  last = says(sam, fitting, "bed up")
  wait(61s)
  expect is_refused(confirm(sam, fitting, last, true), "not_asking")
  expect use_states(sam, fitting)[0] == "lapsed"
}

// Needs the first list, with nothing corrected yet.
fn confuse_the_lights(sam: TestClient, fitting: Str) {
  fingerprint = sam.get("{fitting}/approval").text_at("fingerprint")
  use = says(sam, fitting, "lights on")
  expect verdict(use) == "run"
  expect is_refused(correct(sam, fitting, use, "lights-on"), "not_a_mistake")
  expect is_refused(correct(sam, fitting, use, "fan"), "not_approved")
  expect correct(sam, fitting, use, "lights-off").status() == 200
  expect is_refused(correct(sam, fitting, use, "lights-off"), "already_corrected")

  expect sam.get("{fitting}/actions/lights-on").text_at("status") == "confused"
  off = sam.get("{fitting}/actions/lights-off")
  expect off.text_at("status") == "confused"
  expect off.text_at("replacements.0.phrase") == "darkness please"
  approval = sam.get("{fitting}/approval")
  expect approval.text_at("fingerprint") == fingerprint
  expect approval.json_at("confusions")
    == `[{"actions":["lights-on","lights-off"],"transcript":"lights on"}]`
  expect verdict(says(sam, fitting, "lights on")) == "asking confused mistaken"
  expect verdict(says(sam, fitting, "Lights off")) == "run"
}

// Needs the first list, in which "nurse" is a trigger.
fn blame_the_television(sam: TestClient, fitting: Str) {
  use = says(sam, fitting, "nurse")
  expect verdict(use) == "run" and use.text_at("action") == "nurse"
  expect call_noise(sam, fitting, use).status() == 200
  expect progress(sam, fitting, "nurse") == "testing 3"
  expect sam.get("{fitting}/actions/nurse").json_at("mishearings")
    == `[{"heard":"nurse","times":2}]`

  for _ in 0..100 { _ = says(sam, fitting, "hello") }
  kill()
  start([])
  expect verdict(says(sam, fitting, "nurse")) == "asking mistaken"
  expect verdict(says(sam, fitting, "call nurse")) == "run"
}

// Needs the first list, and a "bed up" that has never been misheard.
fn correct_the_bed(sam: TestClient, fitting: Str) {
  for times in 1..=2 {
    use = says(sam, fitting, "bad app")
    expect verdict(use) == "ignored" and correct(sam, fitting, use, "bed-up").status() == 200
    expect progress(sam, fitting, "bed-up") == "testing 3"
    expect sam.get("{fitting}/actions/bed-up").int_at("mishearings.0.times") == times
  }

  expect verdict(says(sam, fitting, "bad app")) == "ignored"
}

// Needs "nurse" to be noise, from `blame_the_television`. It ends the confusion that
// `confuse_the_lights` found, and passes every test.
fn fit_again(sam: TestClient, ida: TestClient, fitting: Str) {
  expect choose(ida, fitting, "lights-off", "darkness please").status() == 200
  expect verdict(says(sam, fitting, "darkness please")) == "ignored"
  expect verdict(says(sam, fitting, "lights off")) == "run"
  _ = put_action(ida, fitting, "lights-off", 8, ["lights off", "darkness please"])
  expect verdict(says(sam, fitting, "lights off")) == "asking costly"

  started = start_sitting(sam, fitting, 30)
  expect verdict(says(sam, fitting, "lights off")) == "asking costly sitting"
  var script: List<(Text, Text)> = [("call nurse", "nurse")]
  (turns, _) = finish_sitting(sam, fitting, started, said => follow_script(edit script, said))
  expect script.is_empty()
  for turn in turns {
    expect turn.outcome == if turn.heard == "nurse" { "noise" } else { "exact" }
  }
}

// Needs the draft from `fit_again`, and the two corrections from `correct_the_bed`.
fn approve_second_list(sam: TestClient, fitting: Str) {
  draft = sam.get("{fitting}/draft")
  expect draft.json_at("commands.0.triggers") == `["bed up","bad app"]`
  expect draft.json_at("commands.3.triggers") == `["call nurse"]`
  expect approve(sam, fitting, draft).status() == 200
  expect use_states(sam, fitting).is_empty()

  expect verdict(says(sam, fitting, "lights on")) == "run"
  for heard in ["nurse", "lights off"] { expect verdict(says(sam, fitting, heard)) == "ignored" }
  bed = says(sam, fitting, "bad app")
  expect verdict(bed) == "asking costly" and bed.text_at("action") == "bed-up"
}

// Needs an approved list that's still the draft, with no choice of how to ask made yet.
fn choose_always(sam: TestClient, ida: TestClient, stranger: TestClient, fitting: Str) {
  approval = sam.get("{fitting}/approval")
  expect of_each_action(ida, fitting, "ask") == ["auto", "auto", "auto", "auto"]
  lights = set_ask(ida, fitting, "lights-on", "always")
  expect lights.status() == 200
  expect lights.text_at("ask") == "always" and lights.text_at("status") == "passed"
  expect set_ask(ida, fitting, "lights-on", "sometimes").status() == 400
  expect set_ask(ida, fitting, "fan", "always").status() == 404
  expect set_ask(stranger, fitting, "lights-on", "always").status() == 404

  draft = sam.get("{fitting}/draft")
  expect draft.text_at("commands.1.action") == "lights-on"
  expect draft.json_at("commands.1.needs_confirmation") == "true"
  expect draft.text_at("fingerprint") != approval.text_at("fingerprint")
  expect sam.get("{fitting}/approval").body == approval.body
  expect verdict(says(sam, fitting, "lights on")) == "run"
}

// Needs the choice from `choose_always`, which he hasn't approved.
fn approve_always(sam: TestClient, ida: TestClient, fitting: Str) {
  approval = sam.get("{fitting}/approval")
  _ = set_ask(ida, fitting, "lights-on", "auto")
  expect sam.get("{fitting}/draft").text_at("fingerprint") == approval.text_at("fingerprint")
  _ = set_ask(ida, fitting, "lights-on", "always")
  expect is_refused(approve(sam, fitting, approval), "list_changed")
  approve_draft(sam, fitting)

  lights = says(sam, fitting, "Lights on")
  expect verdict(lights) == "asking costly"
  expect confirm(sam, fitting, lights, true).text_at("state") == "run"
}

const heat_phrases: List<Text> = ["heat up", "make it warmer"]

// Needs the four actions to have passed. It adds `heat-up` as a fifth.
fn approve_never(sam: TestClient, ida: TestClient, fitting: Str) {
  _ = put_action(ida, fitting, "heat-up", 5, heat_phrases)
  expect ida.get("{fitting}/actions/heat-up").json_at("resembles") == `["bed-up"]`
  _ = sit(sam, fitting, 30, said => said)
  draft = sam.get("{fitting}/draft")
  expect draft.text_at("commands.4.action") == "heat-up"
  expect draft.json_at("commands.4.needs_confirmation") == "true"

  expect set_ask(sam, fitting, "heat-up", "never").status() == 200
  expect of_each_action(sam, fitting, "status").count(status => status == "passed") == 5
  expect sam.get("{fitting}/draft").json_at("commands.4.needs_confirmation") == "false"
  approve_draft(sam, fitting)
  expect verdict(says(sam, fitting, "heat up")) == "run"
}

// Needs the list from `approve_never`, with no hearings due.
fn ask_despite_never(sam: TestClient, ida: TestClient, fitting: Str) {
  _ = ida.post("{fitting}/actions/nurse/retest", "")
  started = start_sitting(sam, fitting, 5)
  expect verdict(says(sam, fitting, "Heat up")) == "asking sitting"
  (turns, ending) = finish_sitting(sam, fitting, started, said => said)
  expect turns.size == 3 and ending == "nothing_to_test"

  heat = says(sam, fitting, "Heat up")
  expect verdict(heat) == "run" and call_noise(sam, fitting, heat).status() == 200
  expect verdict(says(sam, fitting, "Heat up")) == "asking mistaken"
}

// Needs the choices from `approve_always` and `approve_never`.
fn edit_the_heating(ida: TestClient, fitting: Str) {
  expect put_action(ida, fitting, "heat-up", 6, heat_phrases).status() == 200
  expect choose(ida, fitting, "heat-up", "make it warmer").status() == 200
  expect ida.post("{fitting}/actions/heat-up/retest", "").status() == 200
  kill()
  start([])
  expect of_each_action(ida, fitting, "ask") == ["auto", "always", "auto", "auto", "never"]
  expect ida.get("{fitting}/actions/heat-up").text_at("ask") == "never"
}

// Needs an approved list in which the lights always ask, from `approve_always`.
fn add_the_lights_again(sam: TestClient, ida: TestClient, fitting: Str) {
  expect ida.delete("{fitting}/actions/lights-on").status() == 204
  expect put_action(ida, fitting, "lights-on", 1, ["lights on"]).text_at("ask") == "auto"
  expect verdict(says(sam, fitting, "Lights on")) == "asking costly"
}

// Needs an approved list in which "bed up" runs unasked. Every earlier sign-in runs out meanwhile.
fn stay_signed_in(speaker_name: Str, fitting: Str) {
  sam = log_in(speaker_name)
  for month in 0..13 {
    wait(29 * day)
    expect verdict(says(sam, fitting, "bed up")) == "run"
    if month == 6 { start([]) }
  }

  wait(31 * day)
  expect says(sam, fitting, "bed up").status() == 401
  again = log_in(speaker_name)
  expect verdict(says(again, fitting, "bed up")) == "run"
  _ = again.post("/logout", "")
  expect says(again, fitting, "bed up").status() == 401
}

// Needs nothing but new sign-ins. Each of these makes its own fittings, and also runs alone.
fn come_back(sam: TestClient, ida: TestClient) {
  sit_with_no_actions(sam, ida)
  punctuate_phrases(sam, ida)
  keep_and_forgive_misses(sam, ida)
  correct_past_ten(sam, ida)
  raise_a_cost_and_remove(sam, ida)
  choose_noise_as_a_phrase(sam, ida)
  install_for_three_speakers()
}
