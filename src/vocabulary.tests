fn Vocabulary.add(edit self, name: ActionName, phrases: [Str]) {
  @put_action(name, 5, phrases.map(phrase => Words(phrase)))
}

fn Vocabulary.due(self, name: Str) -> Int { @actions[name].test.repeats_due }

// Three actions that have passed their tests. Only the bed and the blinds resemble each other.
fn tested_home() -> Vocabulary {
  var home = Vocabulary()
  home.add("bed", ["bed up", "sit me upright"])
  home.add("blinds", ["blinds up", "open the shades", "call for kelp"])
  home.add("help", ["call for help", "emergency"])
  for _, edit action in home.actions { action.test = Test { repeats_due: 0 } }

  home
}

test "a phrase needs one hearing, or three once another resembles it" {
  var home = Vocabulary()
  home.add("bed", ["bed up"])
  home.add("help", ["call for help"])
  expect home.due("bed") == 1
  home.add("blinds", ["blinds up"])
  expect (home.due("bed"), home.due("blinds"), home.due("help")) == (3, 3, 1)
}

test "changing a phrase restarts those that resemble the old one, and no others" {
  var home = tested_home()
  home.choose_phrase("blinds", Words("open the shades"))
  expect (home.due("bed"), home.due("blinds"), home.due("help")) == (3, 1, 0)
}

test "changing a phrase restarts those that resemble the new one" {
  var home = tested_home()
  home.choose_phrase("blinds", Words("call for kelp"))
  expect (home.due("blinds"), home.due("help")) == (3, 3)
}

test "dropping a phrase from the candidates, or removing its action, is a change too" {
  var home = tested_home()
  if each(true, false) {
    home.add("blinds", ["open the shades"])
  } else {
    home.remove_action("blinds")
  }

  expect (home.due("bed"), home.due("help")) == (3, 0)
}

test "an edit that keeps the phrase restarts nothing" {
  var home = tested_home()
  home.put_action("blinds", 9, [Words("let in the sun"), Words("blinds up")])
  home.choose_phrase("blinds", Words("Blinds up!"))
  expect home.action("blinds").cost == 9 and home.action("blinds").phrase == Words("blinds up")
  expect home.actions.all((_, action) => action.test.repeats_due == 0)
}

test "a phrase that's taken, or known to be confused, is passed over or refused" {
  var home = tested_home()
  home.mishearings.record_from_sitting(Words("head up"), Words("bed up"))
  home.add("head", ["Bed up", "head up", "lift my pillow"])
  expect home.action("head").phrase == Words("lift my pillow")

  before = copy home
  expect home.choose_phrase("head", Words("head up")) fails error.Error { status: 409, .. }
  expect home.choose_phrase("head", Words("not listed")) fails error.Error { status: 409, .. }
  expect home.add("other", ["bed up"]) fails error.Error { status: 409, .. }
  expect home.remove_action("other") fails error.Error { status: 404, .. }
  expect home == before
}

test "a phrase that comes back is tested afresh, and in full if it was ever misheard" {
  var home = tested_home()
  was_misheard = each(true, false)
  if was_misheard {
    home.mishearings.record_from_sitting(Words("call for help"), Words(""))
  }

  for phrase in ["emergency", "call for help"] { home.choose_phrase("help", Words(phrase)) }

  expect home.due("help") == if was_misheard { 3 } else { 1 }
}

test "a full fitting takes no new action, but its actions can still change" {
  var home = Vocabulary()
  for number in 0..100 { home.add("a{number}", ["{number}"]) }

  expect home.add("extra", ["extra"]) fails error.Error { status: 409, .. }
  home.add("a0", ["extra"])
}

// Hears each transcript in turn for `phrase`. Other modules' tests use this too.
pub fn say(edit home: Vocabulary, phrase: Str, transcripts: [Str]) {
  for heard in transcripts { _ = home.hear(Words(phrase), Words(heard)) }
}

test "a miss means three more hearings in a row, and a familiar mishearing is one of them" {
  var home = tested_home()
  home.retest("help")
  help = Words("call for help")
  expect home.hear(help, help) == :exact and home.due("help") == 2
  expect home.hear(help, Words("colour help")) == :misheard and home.due("help") == 3
  expect home.hear(help, Words("colour help")) == :familiar and home.due("help") == 2
  say(edit home, "call for help", ["call for help"])
  expect home.status("help") == :testing
  say(edit home, "call for help", ["call for help"])
  expect home.status("help") == :passed
}

test "three misses fail a test until it's started again, and silence never gets familiar" {
  var home = tested_home()
  say(edit home, "call for help", ["", ""])
  expect home.status("help") == :testing
  expect home.hear(Words("call for help"), Words("")) == :silence
  expect home.status("help") == :unreliable
  home.retest("help")
  expect home.status("help") == :testing
}

test "retesting doesn't save a hopeless phrase, and it can't be chosen again" {
  var home = tested_home()
  for number in 0..10 { say(edit home, "call for help", ["{number}"]) }

  home.retest("help")
  expect home.status("help") == :unreliable
  home.choose_phrase("help", Words("emergency"))
  expect home.choose_phrase("help", Words("call for help")) fails error.Error { status: 409, .. }
}

test "a shared transcript confuses both actions until one phrase is replaced" {
  var home = tested_home()
  say(edit home, "blinds up", ["bed up"])
  home.retest("blinds")
  expect home.status("bed") == :confused and home.status("blinds") == :confused
  expect home.status("help") == :passed
  home.choose_phrase("blinds", Words("open the shades"))
  expect home.status("bed") == :testing and home.status("blinds") == :testing
}

test "a new mishearing prolongs the tests of only the phrases that it could be taken for" {
  var home = tested_home()
  say(edit home, "blinds up", ["all four help"])
  expect (home.due("bed"), home.due("help")) == (0, 3)
}

test "an answer for a replaced phrase is recorded, and moves no test" {
  var home = tested_home()
  home.choose_phrase("blinds", Words("open the shades"))
  before = copy home.actions
  for heard in ["blinds up", "call for help"] { _ = home.hear(Words("blinds up"), Words(heard)) }

  expect home.actions == before
  expect home.choose_phrase("blinds", Words("blinds up")) fails error.Error { status: 409, .. }
}

test "a full record takes no new phrase, and still counts every answer" {
  var home = tested_home()
  for number in 0..1_999 {
    home.mishearings.record_from_sitting(Words("{number}"), Words("noise"))
  }

  home.choose_phrase("help", Words("emergency"))
  say(edit home, "bed up", ["bet up"])
  before = copy home
  expect home.add(each("bed", "fan"), ["fan on"]) fails error.Error {
    code: "too_many_mishearings",
    ..,
  }

  expect home.choose_phrase("bed", Words("sit me upright")) fails error.Error {
    code: "too_many_mishearings",
    ..,
  }

  expect home == before and home.replacements("bed").is_empty()

  expect home.hear(Words("bed up"), Words("head up")) == :misheard
  expect home.hear(Words("7"), Words("noise")) == :familiar
  expect home.hear(Words("bed up"), Words("bed up")) == :exact

  // He can still finish with the phrases that he has.
  home.put_action("bed", 9, [Words("bed up")])
  home.retest("bed")
  home.remove_action("blinds")
}

test "a new correction prolongs its own test and those at risk, and a repeat moves no test" {
  var home = tested_home()
  for _, edit action in home.actions { action.test.misses = 2 }

  (blinds, heard) = (Words("blinds up"), Words("all four help"))
  home.correct(blinds, heard, [])
  expect (home.due("bed"), home.due("blinds"), home.due("help")) == (0, 3, 3)
  expect home.actions.all((_, action) => action.test.misses == 2)

  expect home.hear(blinds, heard) == :familiar
  before = copy home.actions
  home.correct(blinds, heard, [])
  expect home.actions == before and home.mishearings.times(blinds, heard) == 3
}

test "a correction for a replaced phrase is recorded, and moves no test" {
  var home = tested_home()
  home.choose_phrase("blinds", Words("open the shades"))
  before = copy home.actions
  home.correct(Words("blinds up"), Words("call for help"), [])
  expect home.actions == before
  expect home.choose_phrase("blinds", Words("blinds up")) fails error.Error { status: 409, .. }
}

test "corrections record ten mishearings, whatever sittings found, and count any repeat" {
  var home = tested_home()
  (bed, from_sittings) = (Words("bed up"), each(0, 9, 10))
  for number in 0..from_sittings {
    home.mishearings.record_from_sitting(bed, Words("sitting {number}"))
  }

  for number in 0..10 { home.correct(bed, Words("{number}"), [bed]) }

  expect home.mishearings.of(bed).size == from_sittings + 10
  expect home.status("bed") == if from_sittings == 10 { :unreliable } else { :testing }

  // "Call for help" is in use, but he hasn't approved it.
  before = copy home
  home.correct(bed, Words(each("hello", "call for help")), [bed])
  expect home == before
  home.correct(bed, Words("9"), [bed])
  expect home.mishearings.times(bed, Words("9")) == 2
}

test "past ten, a correction records only the first transcript that's shared with each command" {
  var home = tested_home()
  (bed, blinds, help) = (Words("bed up"), Words("blinds up"), Words("call for help"))
  approved = [bed, blinds, help]
  for heard in ["", "hello"] { home.mishearings.record_from_sitting(help, Words(heard)) }

  home.mishearings.record_from_sitting(bed, Words(""))
  for number in 0..10 { home.correct(bed, Words("{number}"), approved) }

  (first, second) = each((help, Words("hello")), (Words("hello"), help))
  for heard in [first, second, blinds] { home.correct(bed, heard, approved) }

  expect home.mishearings.of(bed)[11..] == [first, blinds]
  expect home.status("help") == :confused and home.due("help") == 3
}

test "a mishearing counts toward ruling a phrase out only if a sitting recorded it first" {
  var home = tested_home()
  bed = Words("bed up")
  home.correct(bed, Words("corrected"), [])
  say(edit home, "bed up", ["corrected", "", "1", "2", "3", "4", "5", "6", "7", "8"])
  home.correct(bed, Words("8"), [])
  home.retest("bed")
  expect home.status("bed") == :testing
  say(edit home, "bed up", ["9"])
  expect home.status("bed") == :unreliable
}

test "noise prolongs the test of every phrase that was heard as it, with no miss" {
  var home = tested_home()
  (bed, noise) = (Words("bed up"), Words("hello"))
  for phrase in [bed, Words("call for help")] {
    home.mishearings.record_from_sitting(phrase, noise)
  }

  home.actions["help"].test = Test { repeats_due: 1, misses: 2 }
  home.call_noise(bed, noise)
  expect home.actions.values().map(action => action.test)
    == [Test { repeats_due: 3 }, Test { repeats_due: 0 }, Test { repeats_due: 3, misses: 2 }]
}

test "noise spares a phrase that it only sounds like, and is a miss for any phrase but itself" {
  var home = tested_home()
  (bed, blinds, noise) = (Words("bed up"), Words("blinds up"), Words("call for kelp"))
  home.mishearings.record_from_sitting(bed, noise)
  home.call_noise(bed, noise)
  expect home.actions["bed"].test == Test { repeats_due: 3 }
  expect (home.due("blinds"), home.due("help")) == (0, 0)

  // It only puts others at risk when it's new for the phrase.
  expect home.hear(bed, noise) == :noise and home.actions["bed"].test.misses == 1
  expect home.due("help") == 0
  expect home.hear(blinds, noise) == :noise and home.due("help") == 3
  expect home.status("bed") == :confused
  expect home.hear(noise, noise) == :exact
}

test "a phrase's own words aren't recorded as noise" {
  var home = tested_home()
  if each(true, false) {
    home.mishearings.record_from_sitting(Words("blinds up"), Words("bed up"))
  }

  before = copy home
  home.call_noise(Words("bed up"), Words("bed up"))
  expect home == before
}

fn Vocabulary.proposed(self, name: Str) -> List<Text> {
  @replacements(name).map(replacement => replacement.phrase.text)
}

test "the least risky replacement comes first, and a confused one isn't proposed" {
  var home = tested_home()
  home.add("blinds", ["blinds up", "call for kelp", "bed up", "open the shades", "daylight"])
  expect home.proposed("blinds") == ["open the shades", "daylight", "call for kelp"]
  expect home.replacements("blinds")[2].similar_actions == ["help"]

  home.mishearings.record_from_sitting(Words("open the shades"), Words(""))
  home.mishearings.record_from_sitting(Words("daylight"), Words("call for help"))
  expect home.proposed("blinds") == ["call for kelp", "open the shades"]
}
