// These tests live with a list at random, and check each use against a diary that's never trimmed.
const names: List<Text> = ["bed", "nurse", "lights"]
const phrases: List<Text> = ["bed up", "call nurse", "lights on"]

const transcripts: List<Text> = [
  "bed up", "call nurse", "lights on", "nurse", "hello", "", "blinds up", "purse", "help",
]

// Phrases that were tried and dropped, each with what it was heard as.
const dropped: List<(Text, Text)> = [
  ("blinds up", "bed up"),
  ("purse", "nurse"),
  ("help", "hello"),
  ("help", ""),
]

type ActionAt = Int where 0 <= it < 3
type TranscriptAt = Int where 0 <= it < 9
type UsesAgo = Int where 0 <= it < 3

type Step =
  | say(TranscriptAt)
  | chatter
  | answer(UsesAgo, Bool)
  | correct(UsesAgo, ActionAt)
  | correct_new_words(ActionAt)
  | call_noise(UsesAgo)
  | wait_half_a_minute
  | set_cost(ActionAt, Bool)
  | set_ask(ActionAt, vocabulary.Ask)
  | remove(ActionAt)
  | open_or_end_sitting

// Only the bed needs confirmation, and "nurse" is a trigger for the nurse.
fn first_situation() -> Situation {
  var home = Vocabulary()
  for at, name in names {
    home.put_action(name, if at == 0 { 8 } else { 1 }, [Words(phrases[at])])
  }

  for (phrase, heard) in dropped { _ = home.hear(Words(phrase), Words(heard)) }
  for _ in 0..2 { _ = home.hear(Words("call nurse"), Words("nurse")) }
  for phrase in phrases + phrases + phrases { _ = home.hear(Words(phrase), Words(phrase)) }

  Situation { approved: commands.draft(home), home, is_sitting_open: false, now: Moment.epoch() }
}

fn action_for(heard: Str) -> Text? {
  if heard == "nurse" { "nurse" } else { names[try phrases.find_where(phrase => phrase == heard)] }
}

data Entry {
  heard: Text,
  second: Int,
  reasons: List<Text>,
  yes: Bool? = none,
  is_corrected: Bool = false,
}

// A use's id is its position in `entries`. `misheard` pairs an action with what it was heard as.
// `from_corrections` has those pairs that were first recorded by a correction.
data Diary {
  entries: List<Entry> = [],
  misheard: List<(Text, Text)> = [("nurse", "nurse"), ("nurse", "nurse")],
  from_corrections: List<(Text, Text)> = [],
  raised: Set<Text> = Set(),
  second: Int = 0,
}

fn Diary.reasons(self, heard: Str, is_sitting_open: Bool) -> List<Text> {
  action = action_for(heard) else return []
  var reasons = List<Text>()
  if action == "bed" or @raised.has(action) { reasons.push("costly") }
  if @misheard.any(pair => pair.0 != action and pair.1 == heard) { reasons.push("confused") }
  if @entries.any(entry => entry.heard == heard and entry.is_corrected) { reasons.push("mistaken") }
  if is_sitting_open { reasons.push("sitting") }
  reasons
}

fn Diary.state(self, at: Int) -> UseState {
  entry = @entries[at]
  if action_for(entry.heard) is none { return :ignored }
  if entry.reasons.is_empty() or entry.yes == true { return :run }
  if entry.yes == false { return :declined }

  is_overtaken = @entries[at + 1..].any(later => action_for(later.heard) is not none)
  if is_overtaken or @second >= entry.second + 60 { :lapsed } else { :asking }
}

fn Diary.can_mean(self, heard: Str, action: Str) -> Bool {
  action_for(heard) == action or @misheard.has((action, heard))
}

fn Diary.note_mishearing(edit self, action: Str, heard: Str) {
  if not @misheard.has((action, heard)) {
    is_news = names.any(other => {
      @can_mean(heard, other)
        and not transcripts.any(each => @can_mean(each, action) and @can_mean(each, other))
    })

    if @from_corrections.count(pair => pair.0 == action) >= 10 and not is_news { return }
    @from_corrections.push((action, heard))
  }

  @misheard.push((action, heard))
}

// Notes a correction, or with no `meant` a call of noise. Returns the refusal's code, or "".
fn Diary.correct(edit self, at: Int, meant: Text?) -> Text {
  heard = copy @entries[at].heard
  if @entries[at].is_corrected { return "already_corrected" }
  if heard == "" or meant == action_for(heard) { return "not_a_mistake" }
  if dropped.any(pair => pair.0 == heard and action_for(pair.1) is some(other) and meant != other) {
    return "unusable_phrase"
  }

  if @state(at) is :asking { @entries[at].yes = false }
  @entries[at].is_corrected = true
  if meant is some(action) { @note_mishearing(action, heard) }
  ""
}

fn refusal(attempt: fn() -> Use fails error.Error | DroppedPhrase) -> Text {
  _ = attempt() catch failure {
    return match failure {
      error.Error(refused) => "{refused.code}"
      DroppedPhrase(_) => "unusable_phrase"
    }
  }

  ""
}

fn say(edit log: UseLog, edit diary: Diary, situation: Situation, heard: Str) {
  _ = log.hear("{diary.entries.size}", Words(heard), situation)
  reasons = diary.reasons(heard, situation.is_sitting_open)
  diary.entries.push(Entry { heard, second: diary.second, reasons })
}

fn take_step(edit log: UseLog, edit diary: Diary, edit world: Situation, step: Step) {
  latest = diary.entries.size - 1
  match step {
    :say(at) => say(edit log, edit diary, world, transcripts[at])
    :chatter => for _ in 0..49 { say(edit log, edit diary, world, "hello") }
    :answer(ago, yes) => {
      at = Size.of(latest - ago) else return
      is_asking = diary.state(at) is :asking
      expect refusal(() => log.confirm("{at}", yes, world.now))
        == if is_asking { "" } else { "not_asking" }
      if is_asking { diary.entries[at].yes = yes }
    }
    :correct(ago, meant) => {
      at = Size.of(latest - ago) else return
      code =
        refusal(() => log.correct(edit world.home, world.approved, "{at}", names[meant], world.now))
      expect code == diary.correct(at, names[meant])
    }
    :correct_new_words(meant) => for _ in 0..9 {
      say(edit log, edit diary, world, "mumble {diary.entries.size}")
      take_step(edit log, edit diary, edit world, :correct(0, meant))
    }
    :call_noise(ago) => {
      at = Size.of(latest - ago) else return
      code = refusal(() => log.call_noise(edit world.home, world.approved, "{at}", world.now))
      expect code == diary.correct(at, none)
    }
    :wait_half_a_minute => {
      world.now += 30s
      diary.second += 30
    }
    :set_cost(at, is_high) => if world.home.actions.has(names[at]) {
      world.home.put_action(names[at], if is_high { 8 } else { 7 }, [Words(phrases[at])])
      if is_high { diary.raised.add(names[at]) } else { diary.raised.swap_remove(names[at]) }
    }
    // He never approves the choice, so the diary takes no note of it.
    :set_ask(at, ask) => if world.home.actions.has(names[at]) {
      world.home.choose_asking(names[at], ask)
    }
    :remove(at) => if world.home.actions.has(names[at]) {
      world.home.remove_action(names[at])
      diary.raised.swap_remove(names[at])
    }
    :open_or_end_sitting => world.is_sitting_open = not world.is_sitting_open
  }
}

fn check_uses(log: UseLog, diary: Diary, world: Situation) {
  oldest = max(diary.entries.size - 100, 0)
  expect log.by_id.size == diary.entries.size - oldest
  for at in oldest..diary.entries.size {
    (entry, use) = (diary.entries[at], log.by_id.value_at(at - oldest))
    expect log.by_id.key_at(at - oldest) == "{at}" and use.heard.text == entry.heard
    expect use.action == action_for(entry.heard) and use.state_at(world.now) == diary.state(at)
    expect use.reasons.map(reason => "{reason.name}") == entry.reasons
    expect (use.correction is not none) == entry.is_corrected
  }

  for at, name in names {
    misheard = diary.misheard.filter(pair => pair.0 == name).map(pair => pair.1)
    expect Set.of(world.home.mishearings.of(Words(phrases[at])).map(heard => heard.text))
      == Set.of(misheard)
    for heard in transcripts {
      expect world.home.mishearings.times(Words(phrases[at]), Words(heard))
        == diary.misheard.count(pair => pair == (name, heard))
    }
  }
}

test "a command's own phrase can be corrected, even if it has been heard as another command" {
  var log = UseLog(), world = first_situation()
  _ = world.home.hear(Words("lights on"), Words("bed up"))
  _ = log.hear("use", Words("lights on"), world)
  expect refusal(() => log.correct(edit world.home, world.approved, "use", "nurse", world.now))
    == ""
}

test "whatever happens at home, each use stands as the diary says" (steps: List<Step>) {
  var log = UseLog(), diary = Diary {}, world = first_situation()
  for step in steps {
    before = copy world.home
    take_step(edit log, edit diary, edit world, step)
    check_uses(log, diary, world)
    for name, action in world.home.actions {
      was = before.actions[name].test
      expect action.test.repeats_due >= was.repeats_due
      expect world.home.status(name) is not :unreliable

      // Removing an action isn't daily use, and starts again the tests of those that resemble it.
      is_restarted = step is :remove(at)
        and before.actions.get(names[at]) is some(removed)
        and before.mishearings.resemble(removed.phrase, action.phrase)
      expect action.test.misses == if is_restarted { 0 } else { was.misses }
    }
  }
}
