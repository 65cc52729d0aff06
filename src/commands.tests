fn Vocabulary.say(edit self, phrase: Str, transcripts: [Str]) {
  for heard in transcripts { _ = @hear(Words(phrase), Words(heard)) }
}

// Adds the actions, each named by its position, and has the recognizer get them all right.
fn passed_home(actions: [(Str, Int)]) -> Vocabulary {
  var home = Vocabulary()
  for at, (phrase, cost) in actions { home.put_action("a{at}", cost, [Words(phrase)]) }
  for (phrase, _) in actions { home.say(phrase, [phrase, phrase, phrase]) }

  home
}

test "there's no list while it's empty, or a phrase is untested, unreliable or confused" {
  expect draft(Vocabulary()) fails error.Error { status: 409, .. }
  var home = passed_home([("bed up", 5), ("blinds up", 1)])
  expect draft(home).commands.size == 2
  match each(0..3) {
    0 => home.retest("a0")
    1 => home.say("bed up", ["", "", ""])
    else => home.say("blinds up", ["bed up"])
  }

  for phrase in ["blinds up", "bed up"] { home.say(phrase, [phrase, phrase]) }
  expect draft(home) fails error.Error { status: 409, .. }
}

test "a mishearing that recurs is a trigger, but not a stray one, or silence" {
  var home = passed_home([("lights on", 1)])
  home.say("lights on", ["", ""])
  home.retest("a0")
  home.say("lights on", ["the", "light son", "light son", "lights on", "lights on"])
  expect draft(home).commands[0].triggers == [Words("lights on"), Words("light son")]
}

test "a costly action always asks first, and a middling one does if another resembles it" {
  cost = each(1..=10)
  apart = draft(passed_home([("bed up", cost), ("open the shades", 1)]))
  expect apart.commands.map(command => command.needs_confirmation) == [cost >= 8, false]
  close = draft(passed_home([("bed up", cost), ("blinds up", 1)]))
  expect close.commands.map(command => command.needs_confirmation) == [cost >= 4, false]
}

test "a near miss is enough to make a middling action ask first" {
  var home = passed_home([("bed up", 5), ("open the shades", 1)])
  home.say("open the shades", ["bet up"])
  for phrase in ["open the shades", "bed up"] { home.say(phrase, [phrase, phrase, phrase]) }

  expect draft(home).commands[0].needs_confirmation
}
