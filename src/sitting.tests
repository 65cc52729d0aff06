fn new_home() -> Vocabulary {
  var home = Vocabulary()
  home.put_action("blinds", 2, [Words("blinds up")])
  home.put_action("bed", 6, [Words("bed up")])
  home.put_action("help", 9, [Words("call for help")])
  home
}

// Runs a sitting to its end, and returns it with the actions that the speaker was asked for.
fn sit(edit home: Vocabulary, limit: PromptLimit, recognize: fn(Str) -> Text) -> (Sitting, Text) {
  var sitting = Sitting.start(limit, home, "0"), asked = List<Text>()
  while sitting.prompt() is some(prompt) {
    asked.push(prompt.action)
    _ = sitting.answer(edit home, prompt.id, Words(recognize(prompt.phrase.text)), "{asked.size}")
  }

  (sitting, asked.join(" "))
}

test "similar phrases take turns, and a distinct one is asked for once" {
  var home = new_home()
  (sitting, asked) = sit(edit home, 100, said => said)
  expect asked == "bed blinds bed blinds help bed blinds"
  expect sitting.ending == :nothing_to_test
}

test "a sitting ends at its limit, and the next carries on from there" {
  var home = new_home()
  (first, asked) = sit(edit home, 4, said => said)
  expect asked == "bed blinds bed blinds" and first.ending == :limit_reached
  expect sit(edit home, 4, said => said).1 == "help bed blinds"
  expect sit(edit home, 4, said => said).1 == ""
}

test "silences count against the limit" {
  var home = new_home()
  limit = each(1..=9)
  expect sit(edit home, limit, _ => "").0.prompts.size == limit
}

test "confused phrases aren't asked for again" {
  var home = new_home()
  expect sit(edit home, 100, said => said.replace("blinds", "bed")).1 == "bed blinds help"
}

test "an answer to any other prompt, or after the end, records nothing" {
  var home = new_home(), sitting = Sitting.start(5, home, "a")
  _ = sitting.answer(edit home, "a", Words("bed up"), "b")
  before = copy home
  expect sitting.answer(edit home, "a", Words("bed up"), "c") fails error.Error { status: 409, .. }
  sitting.stop()
  expect sitting.answer(edit home, "b", Words("bed up"), "c") fails error.Error { status: 409, .. }
  expect home == before and sitting.ending == :stopped
}

fn home_with_full_record() -> Vocabulary {
  var home = new_home()
  for number in 0..2_000 { _ = home.hear(Words("phrase {number}"), Words("noise")) }

  home
}

test "a confusion is found however many mishearings came before it" {
  var home = home_with_full_record()
  _ = sit(edit home, 100, said => said.replace("blinds", "bed"))
  expect home.status("bed") == :confused and home.status("blinds") == :confused
}

test "a full record grows by ten mishearings for each action at most" {
  var home = home_with_full_record()
  for number in 0..50 {
    for name in home.actions.keys() { home.retest(name) }
    _ = sit(edit home, 1, _ => "noise {number}")
  }

  expect home.mishearings.size() == 2_030
}
