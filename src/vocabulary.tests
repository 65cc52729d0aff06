fn Vocabulary.add(edit self, name: ActionName, phrases: [Str]) {
  @put_action(name, 5, phrases.map(phrase => Words(phrase)))
}

fn Vocabulary.due(self, name: Str) -> Int { @actions[name].test.repeats_due }

// Three actions that have passed their tests. Only the bed and the blinds resemble each other.
fn tested_home() -> Vocabulary {
  var home = Vocabulary()
  home.add("bed", ["bed up", "sit me upright"])
  home.add("blinds", ["blinds up", "open the shades", "call for kelp"])
  home.add("help", ["call for help", "emergency"])
  for _, edit action in home.actions { action.test = Test { repeats_due: 0 } }

  home
}

test "a phrase needs one hearing, or three once another resembles it" {
  var home = Vocabulary()
  home.add("bed", ["bed up"])
  home.add("help", ["call for help"])
  expect home.due("bed") == 1
  home.add("blinds", ["blinds up"])
  expect (home.due("bed"), home.due("blinds"), home.due("help")) == (3, 3, 1)
}

test "changing a phrase reopens those that resemble the old one, and no others" {
  var home = tested_home()
  home.choose_phrase("blinds", Words("open the shades"))
  expect (home.due("bed"), home.due("blinds"), home.due("help")) == (3, 1, 0)
}

test "changing a phrase reopens those that resemble the new one" {
  var home = tested_home()
  home.choose_phrase("blinds", Words("call for kelp"))
  expect (home.due("blinds"), home.due("help")) == (3, 3)
}

test "dropping a phrase from the candidates, or removing its action, is a change too" {
  var home = tested_home()
  if each(true, false) {
    home.add("blinds", ["open the shades"])
  } else {
    home.remove_action("blinds")
  }

  expect (home.due("bed"), home.due("help")) == (3, 0)
}

test "an edit that keeps the phrase reopens nothing" {
  var home = tested_home()
  home.put_action("blinds", 9, [Words("let in the sun"), Words("blinds up")])
  home.choose_phrase("blinds", Words("Blinds up!"))
  expect home.action("blinds").cost == 9 and home.action("blinds").phrase == Words("blinds up")
  expect home.actions.all((_, action) => action.test.repeats_due == 0)
}

test "a phrase that's taken, or known to be confused, is passed over or refused" {
  var home = tested_home()
  home.mishearings.record(Words("head up"), Words("bed up"))
  home.add("head", ["Bed up", "head up", "lift my pillow"])
  expect home.action("head").phrase == Words("lift my pillow")

  before = copy home
  expect home.choose_phrase("head", Words("head up")) fails error.Error { status: 409, .. }
  expect home.choose_phrase("head", Words("not listed")) fails error.Error { status: 409, .. }
  expect home.add("other", ["bed up"]) fails error.Error { status: 409, .. }
  expect home.remove_action("other") fails error.Error { status: 404, .. }
  expect home == before
}

test "a full fitting takes no new action, but its actions can still change" {
  var home = Vocabulary()
  for number in 0..100 { home.add("a{number}", ["{number}"]) }

  expect home.add("extra", ["extra"]) fails error.Error { status: 409, .. }
  home.add("a0", ["extra"])
}
