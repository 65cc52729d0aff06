// Listing and editing the actions and their phrases.
import server/scenarios { TestClient, kill, start }
import ./requests { choose, is_refused, put_action, sign_up, start_sitting }
import ./set_up { new_fitting, set_up_home, with_server }

test "actions are listed, changed and removed, and survive a crash" with scenarios {
  with_server(() => {
    (sam, ida, fitting) = set_up_home()
    expect choose(sam, fitting, "blinds", "Open the shades.").text_at("phrase") == "open the shades"
    expect ida.delete("{fitting}/actions/help").status() == 204
    kill()
    start([])
    listed = sam.get("{fitting}/actions")
    expect listed.int_at("actions.size") == 2
    expect listed.json_at("actions.0.phrases") == `["bed up","sit me upright"]`
    expect listed.text_at("actions.1.phrase") == "open the shades"
  })
}

test "an action shows what it resembles, and what could replace its phrase" with scenarios {
  with_server(() => {
    (_, ida, fitting) = set_up_home()
    blinds = ida.get("{fitting}/actions/blinds")
    expect blinds.text_at("phrase") == "blinds up" and blinds.json_at("resembles") == `["bed"]`
    expect blinds.json_at("replacements")
      == `[{"phrase":"open the shades","times_misheard":0,"resembles":[]}]`
    expect ida.get("{fitting}/actions/fan").status() == 404
  })
}

test "a test can be started again by hand" with scenarios {
  with_server(() => {
    (sam, ida, fitting) = set_up_home()
    expect sam.get("{fitting}/actions").int_at("actions.2.repeats_due") == 1
    retested = ida.post("{fitting}/actions/help/retest", "")
    expect retested.text_at("status") == "testing" and retested.int_at("repeats_due") == 3
    expect ida.post("{fitting}/actions/fan/retest", "").status() == 404
  })
}

test "an action that makes no sense is refused" with scenarios {
  with_server(() => {
    (_, ida, fitting) = set_up_home()
    expect put_action(ida, fitting, "Fan", 1, ["fan"]).status() == 400
    expect put_action(ida, fitting, "fan", 0, ["fan"]).status() == 400
    expect put_action(ida, fitting, "fan", 11, ["fan"]).status() == 400
    expect put_action(ida, fitting, "fan", 1, []).status() == 400
    expect put_action(ida, fitting, "fan", 1, ["?!"]).status() == 400
    expect put_action(ida, fitting, "fan", 1, ["a".repeat(61)]).status() == 400
    expect put_action(ida, fitting, "fan", 1, ["BED UP"]).text_at("error") == "unusable_phrase"
    expect choose(ida, fitting, "bed", "fan").text_at("error") == "not_a_candidate"
    expect choose(ida, fitting, "fan", "fan").status() == 404
  })
}

test "brackets in a phrase are only punctuation" with scenarios {
  with_server(() => {
    (_, ida, fitting) = set_up_home()
    expect put_action(ida, fitting, "fan", 1, ["Fan [on]", "<fan> up"]).text_at("phrase")
      == "fan on"
    expect choose(ida, fitting, "fan", "<fan> up").text_at("phrase") == "fan up"
  })
}

pub fn punctuate_phrases(sam: TestClient, ida: TestClient) {
  fitting = new_fitting(sam, ida, [])
  heat = put_action(ida, fitting, "heat", 2, ["Heat to 21.5", "heat to 21 5!", "Make it warmer"])
  expect heat.json_at("phrases") == `["heat to 21 5","make it warmer"]`

  fan = put_action(ida, fitting, "fan", 1, ["HEAT TO 21,5"])
  expect is_refused(fan, "unusable_phrase")
  expect fan.text_at("message")
    == "a phrase can't be another action's, confused with another's, or misheard in too many ways"
  expect start_sitting(sam, fitting, 5).text_at("prompt.phrase") == "heat to 21 5"
}

test "phrases that differ only in case and punctuation are one phrase" with scenarios {
  with_server(() => punctuate_phrases(sign_up("sam"), sign_up("ida")))
}
