import ./sitting { Sitting }
import ./vocabulary { say }

// Adds the actions, each named by its position, and has the recognizer get them all right.
fn passed_home(actions: [(Str, Int)]) -> Vocabulary {
  var home = Vocabulary()
  for at, (phrase, cost) in actions { home.put_action("a{at}", cost, [Words(phrase)]) }
  for (phrase, _) in actions { say(edit home, phrase, [phrase, phrase, phrase]) }

  home
}

test "there's no list while it's empty, or a phrase is untested, unreliable or confused" {
  expect draft(Vocabulary()) fails error.Error { status: 409, .. }
  var home = passed_home([("bed up", 5), ("blinds up", 1)])
  expect draft(home).commands.size == 2
  match each(0..3) {
    0 => home.retest("a0")
    1 => say(edit home, "bed up", ["", "", ""])
    else => say(edit home, "blinds up", ["bed up"])
  }

  for phrase in ["blinds up", "bed up"] { say(edit home, phrase, [phrase, phrase]) }
  expect draft(home) fails error.Error { status: 409, .. }
}

test "a mishearing that recurs is a trigger, but not a stray one, or silence" {
  var home = passed_home([("lights on", 1)])
  say(edit home, "lights on", ["", ""])
  home.retest("a0")
  say(edit home, "lights on", ["the", "light son", "light son", "lights on", "lights on"])
  expect draft(home).commands[0].triggers == [Words("lights on"), Words("light son")]
}

test "noise is never a trigger again, however often it comes, unless it's a phrase itself" {
  var home = passed_home([("call nurse", 1)])
  (phrase, noise) = (Words("call nurse"), Words("nurse"))
  for _ in 0..2 { home.correct(phrase, noise, []) }

  home.call_noise(phrase, noise)
  home.correct(phrase, noise, [])
  say(edit home, "call nurse", ["nurse", "call nurse", "call nurse", "call nurse"])
  expect draft(home).commands[0].triggers == [phrase]

  home.put_action("a0", 1, [noise])
  say(edit home, "nurse", ["nurse"])
  expect draft(home).commands[0].triggers == [noise]
}

test "a costly action always asks first, and a middling one does if another resembles it" {
  cost = each(1..=10)
  apart = draft(passed_home([("bed up", cost), ("open the shades", 1)]))
  expect apart.commands.map(command => command.needs_confirmation) == [cost >= 8, false]
  close = draft(passed_home([("bed up", cost), ("blinds up", 1)]))
  expect close.commands.map(command => command.needs_confirmation) == [cost >= 4, false]
}

test "the choice of how to ask decides, except that a costly action can't go unasked" {
  cost = each(1..=10)
  var home = passed_home([("bed up", cost), (each("blinds up", "open the shades"), 5)])
  first = draft(home)
  home.choose_asking("a0", :always)
  expect draft(home).commands
    == [Command { ..first.commands[0], needs_confirmation: true }, first.commands[1]]

  home.choose_asking("a0", :never)
  expect draft(home).commands
    == [Command { ..first.commands[0], needs_confirmation: cost >= 8 }, first.commands[1]]

  home.choose_asking("a0", :auto)
  expect draft(home) == first
}

test "a near miss is enough to make a middling action ask first" {
  var home = passed_home([("bed up", 5), ("open the shades", 1)])
  say(edit home, "open the shades", ["bet up"])
  for phrase in ["open the shades", "bed up"] { say(edit home, phrase, [phrase, phrase, phrase]) }

  expect draft(home).commands[0].needs_confirmation
}

test "each pair that's confused later is reported once, even if its actions have gone" {
  var home = passed_home([("bed up", 5), ("open the shades", 1), ("help", 9), ("fan", 1)])
  list = draft(home)
  home.remove_action("a0")
  for phrase in ["bed up", "open the shades", "help"] {
    say(edit home, phrase, ["", "hello", "the"])
  }

  say(edit home, "fan", ["", "van"])
  expect list.confusions(home.mishearings).map(confusion => confusion.actions.join(" "))
    == ["a0 a1", "a0 a2", "a1 a2"]
}

// The rest of this file runs whole fittings at random, and checks them against a diary that it
// keeps for itself.
const phrases: List<Text> = [
  "bed up", "blinds up", "open the shades", "open the gates", "fan", "help",
]

const noises: List<Text> = ["", "bet up", "hello", "van"]

type Slot = Int where 0 <= it < 3
type PhraseAt = Int where 0 <= it < 6
type TranscriptAt = Int where 0 <= it < 10

type Step =
  | put(Slot, PhraseAt)
  | remove(Slot)
  | retest(Slot)
  | set_ask(Slot, Ask)
  | hear_right
  | hear(TranscriptAt)
  | correct(Slot, TranscriptAt)
  | call_noise(Slot, TranscriptAt)

// `streaks` has each phrase's good hearings since its last miss or mistake at home, or since a
// phrase that sounds like it came or went. `asks` has what was last chosen for each action since it
// was added.
data Diary {
  answers: List<(Text, Text)> = [],
  streaks: Map<Text, List<Text>> = Map(),
  called_noise: Set<Text> = Set(),
  asks: Map<Text, Ask> = Map(),
}

fn Diary.streak(self, phrase: Str) -> List<Text> { @streaks.get(phrase) else [] }

fn Diary.note_answer(edit self, said: Str, heard: Str) {
  is_good = heard == said
    or (heard != ""
      and not @called_noise.has(heard)
      and @answers.any(answer => answer.0 == said and answer.1 == heard))
  @streaks[said] = if is_good { @streak(said) + [heard] } else { [] }
  @answers.push((said, heard))
}

fn Diary.note_change(edit self, before: Vocabulary, after: Vocabulary) {
  for phrase in phrases {
    if is_in_use(before, phrase) == is_in_use(after, phrase) { continue }
    for other in phrases {
      if sound_alike(phrase, other) { @streaks[other] = [] }
    }
  }
}

fn is_in_use(home: Vocabulary, phrase: Str) -> Bool {
  home.actions.any((_, action) => action.phrase.text == phrase)
}

fn sound_alike(one: Str, other: Str) -> Bool { Words(one).sound().is_like(Words(other).sound()) }

// Runs a sitting of one prompt. With no `heard`, the recognizer gets it right. Returns false if
// there was nothing to test.
fn speak(edit home: Vocabulary, edit diary: Diary, heard: Text?) -> Bool {
  var latest = Sitting.start(1, home, "id")
  prompt = latest.prompt() else return false
  transcript = heard else prompt.phrase.text
  _ = latest.answer(edit home, prompt.id, Words(transcript), "next")
  diary.note_answer(prompt.phrase.text, transcript)
  true
}

// He says that the words at `at` were a mishearing of an action's phrase, or that they were noise.
fn report(edit home: Vocabulary, edit diary: Diary, slot: Slot, at: TranscriptAt, is_noise: Bool) {
  (said, heard) = (home.action("a{slot}").phrase.text, (phrases + noises)[at])
  if heard == "" or heard == said { return }

  if is_noise {
    home.call_noise(Words(said), Words(heard))
    diary.called_noise.add(heard)
    for (phrase, transcript) in diary.answers {
      if transcript == heard and phrase != heard { diary.streaks[phrase] = [] }
    }
  } else {
    if not diary.answers.has((said, heard)) { diary.streaks[said] = [] }
    home.correct(Words(said), Words(heard), [])
    diary.answers.push((said, heard))
  }
}

fn take_step(edit home: Vocabulary, edit diary: Diary, step: Step) {
  match step {
    :put(slot, at) => home.put_action("a{slot}", 5, [Words(phrases[at])])
    :remove(slot) => {
      home.remove_action("a{slot}")
      _ = diary.asks.swap_remove("a{slot}")
    }
    :retest(slot) => home.retest("a{slot}")
    :set_ask(slot, ask) => {
      home.choose_asking("a{slot}", ask)
      diary.asks["a{slot}"] = ask
    }
    :hear_right => _ = speak(edit home, edit diary, none)
    :hear(at) => _ = speak(edit home, edit diary, (phrases + noises)[at])
    :correct(slot, at) => report(edit home, edit diary, slot, at, is_noise: false)
    :call_noise(slot, at) => report(edit home, edit diary, slot, at, is_noise: true)
  }
}

fn check_list(list: CommandList, diary: Diary) {
  for transcript in (phrases + noises).filter(each => each != "") {
    sources = list.commands.filter(command => {
      command.phrase.text == transcript or diary.answers.has((command.phrase.text, transcript))
    })

    expect sources.size <= 1
    for command in list.commands {
      if command.triggers.has(Words(transcript)) { expect sources == [command] }

      said = command.phrase.text
      recurs = diary.answers.count(answer => answer == (said, transcript)) > 1
      expect command.triggers.has(Words(transcript))
        == (transcript == said or (recurs and not diary.called_noise.has(transcript)))
    }
  }

  for command in list.commands {
    said = command.phrase.text
    has_rival =
      list.commands.any(other => other != command and sound_alike(said, other.phrase.text))
    was_misheard = diary.answers.any(answer => answer.0 == said and answer.1 != said)
    expect diary.streak(said).size >= if has_rival or was_misheard { 3 } else { 1 }
    expect diary.streak(said).all(heard => command.triggers.has(Words(heard)))
    match diary.asks.get(command.action) else :auto {
      :always => expect command.needs_confirmation
      :never => expect not command.needs_confirmation
      :auto => if has_rival { expect command.needs_confirmation }
    }
  }
}

test "whatever happens in a fitting, its list is tested and unambiguous" (steps: List<Step>) {
  var home = Vocabulary(), diary = Diary {}
  for step in steps {
    before = copy home
    take_step(edit home, edit diary, step) catch error.Error { status: 404 | 409, .. } {
      expect home == before
    }

    diary.note_change(before, home)
    expect home.actions.all((name, action) => action.ask == (diary.asks.get(name) else :auto))
    check_list(draft(home) catch error.Error { status: 409, .. } { continue }, diary)
  }

  // On a good day the tests come to an end, with a list or with a phrase to replace.
  var prompts = 0
  while speak(edit home, edit diary, none) {
    prompts += 1
    expect prompts <= 3 * home.actions.size
  }

  needs_replacement = home.actions.any((name, _) => home.status(name) is :confused | :unreliable)
  if not needs_replacement and not home.actions.is_empty() { check_list(draft(home), diary) }
}
