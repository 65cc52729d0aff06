// What the home should do with each thing that the speaker's client hears, and what's learned from
// his corrections.
import error
import server/store
import ./commands { Command, CommandList, must_ask_cost }
import ./mishearings { Hearing }
import ./vocabulary { Vocabulary, is_earned, keeps_tests }
import ./words { Words }

const max_uses = 100
const time_to_confirm = 60s

pub type UseState = ignored | run | asking | declined | lapsed
pub type Reason = costly | confused | mistaken | sitting

// The approved phrase that he really said, or that he gave no command.
pub type Correction = meant(Words) | noise

// One thing that was heard. `action` is the one that it triggered, and `reasons` say why he was
// asked first. Nothing is saved when a question runs out of time, so read its state with
// `state_at`.
pub data Use {
  heard: Words,
  heard_at: Moment,
  action: Text?,
  state: UseState,
  reasons: List<Reason>,
  correction: Correction? = none,
}

pub fn Use.state_at(self, now: Moment) -> UseState {
  if @state is :asking and now - @heard_at >= time_to_confirm { :lapsed } else { @state }
}

// The latest uses of one approved list, oldest first. `mistaken` has each trigger whose use he has
// corrected or called noise, however long ago that use was.
pub type UseLog { pub readonly by_id: Map<Text, Use> = Map(), mistaken: Set<Words> = Set() }
  // **Never without his yes.** Nothing but his answer to a question turns it into a run.
  claim every method except [confirm] {
    every id, use in @by_id {
      if use.state is :run and (old @by_id).get(id) is some(was) { was.state is :run }
    }
  }

pub UseLog is Equal
pub UseLog is store.Row

pub fn UseLog.new() -> UseLog { UseLog {} }

// What a use is judged by.
pub data Situation { approved: CommandList, home: Vocabulary, is_sitting_open: Bool, now: Moment }

pub fn UseLog.hear(edit self, id: Str, heard: Words, situation: Situation) -> Use {
  require not @by_id.has(id)
  claim result == (old self).judge(heard, situation) and @by_id.get(id) == result
  claim @may_follow(old self, situation)

  // A yes can't be taken for an earlier question than the one that he was last asked.
  claim every other, use in @by_id {
    if other != id and result.action is not none { use.state is not :asking }
  }

  judged = @judge(heard, situation)
  if judged.action is not none {
    for _, edit earlier in @by_id {
      if earlier.state is :asking { earlier.state = :lapsed }
    }
  }

  if @by_id.size >= max_uses {
    oldest = copy @by_id.key_at(0)
    @by_id.retain((other, _) => other != oldest)
  }

  @by_id[id] = judged
  judged
}

fn triggered(approved: CommandList, heard: Words) -> read Command? {
  approved.commands.first_where(command => command.triggers.has(heard))
}

// Whether some other approved phrase than that of `command` has been heard as `heard`.
spec fn Situation.could_be_another(self, command: Command, heard: Words) -> Bool {
  any other in @approved.commands {
    other.action != command.action and @home.mishearings.times(other.phrase, heard) > 0
  }
}

spec fn Situation.is_costly(self, command: Command) -> Bool {
  command.needs_confirmation
    or any name, action in @home.actions { name == command.action and action.cost >= 8 }
}

fn UseLog.judge(self, heard: Words, situation: Situation) -> Use {
  claim result.heard == heard and result.heard_at == situation.now and result.correction is none

  // **Only a trigger.** Any other words are ignored.
  claim if situation.approved.commands.all(command => not command.triggers.has(heard)) {
    result.state is :ignored and result.action is none and result.reasons.is_empty()
  }

  // A trigger is taken for its own command, and asks exactly if there's a reason to.
  claim every command in situation.approved.commands {
    if command.triggers.has(heard) {
      result.action == command.action
        and result.reasons.has(:costly) == situation.is_costly(command)
        and result.reasons.has(:confused) == situation.could_be_another(command, heard)
        and result.reasons.has(:mistaken) == @mistaken.has(heard)
        and result.reasons.has(:sitting) == situation.is_sitting_open
        and if result.reasons.is_empty() { result.state is :run } else { result.state is :asking }
    }
  }

  // **No wrong action.** Nothing runs unasked if he's known to say those words for another command.
  claim every command in situation.approved.commands {
    if result.state is :run
        and (command.triggers.has(heard)
          or situation.home.mishearings.times(command.phrase, heard) > 0) {
      result.action == command.action
    }
  }

  command = triggered(situation.approved, heard)
    else return Use { heard, heard_at: situation.now, action: none, state: :ignored, reasons: [] }

  reasons = Reason.all.filter(reason => @applies(reason, command, heard, situation))
  state: UseState = if reasons.is_empty() { :run } else { :asking }
  Use { heard, heard_at: situation.now, action: command.action, state, reasons }
}

// **Not until he approves.** How the actions are set to ask now makes no difference to a use.
pub proof fn ignores_unapproved_asks(
  log: UseLog,
  heard: Words,
  situation: Situation,
  chosen: Vocabulary,
) {
  require vocabulary.keeps_all_but_asks(situation.home, chosen)
  claim log.judge(heard, Situation { ..situation, home: chosen }) == log.judge(heard, situation)

  later = Situation { ..situation, home: chosen }
  prove every phrase: Words {
    chosen.mishearings.times(phrase, heard) == situation.home.mishearings.times(phrase, heard)
  }

  if triggered(situation.approved, heard) is some(command) {
    prove every reason: Reason {
      log.applies(reason, command, heard, later) == log.applies(reason, command, heard, situation)
    }
  }
}

// **Always means always.** If an action had `always` in the draft that he approved, it asks,
// whatever has happened to it since.
pub proof fn asks_if_approved_as_always(
  log: UseLog,
  heard: Words,
  situation: Situation,
  drafted: Vocabulary,
) {
  require commands.draft(drafted) returns list and list == situation.approved
  claim {
    use = log.judge(heard, situation)
    if use.action is some(name) and drafted.actions.get(name)?.ask is some(:always) {
      use.state is :asking and use.reasons.has(:costly)
    }
  }
}

fn UseLog.applies(
  self,
  reason: Reason,
  command: Command,
  heard: Words,
  situation: Situation,
) -> Bool {
  Situation { approved, home, is_sitting_open, now: _ } = situation
  match reason {
    :costly => command.needs_confirmation
      or (home.actions.get(command.action) is some(action) and action.cost >= must_ask_cost)
    :confused => approved.commands.any(other => {
      other.action != command.action and home.mishearings.times(other.phrase, heard) > 0
    })
    :mistaken => @mistaken.has(heard)
    :sitting => is_sitting_open
  }
}

pub fn UseLog.confirm(edit self, id: Str, yes: Bool, now: Moment) -> Use {
  // **One answer, in time.**
  claim succeeds
    == ((old @by_id).get(id) is some(was) and was.state is :asking and now - was.heard_at < 60s)
  claim if succeeds { @by_id.get(id) == result and (result.state is :run) == yes }
  claim every other: Text { other == id or @by_id.get(other) == (old @by_id).get(other) }

  edit use = @by_id.get(id) else fail error.not_found()
  if use.state_at(now) is not :asking {
    fail error.conflict("that use isn't waiting for an answer", code: "not_asking")
  }

  use.state = if yes { :run } else { :declined }
  use
}

// A correction is refused with this if it would bring back a phrase that's heard as a trigger of
// another action than the one that he meant.
pub data DroppedPhrase { triggers_action: Text }

// He wanted the action `meant`, so the words were a mishearing of its approved phrase.
pub fn UseLog.correct(
  edit self,
  edit home: Vocabulary,
  approved: CommandList,
  id: Str,
  meant: Str,
  now: Moment,
) -> Use {
  claim if succeeds {
    @only_corrects(old self, id, now) and @by_id.get(id) == result
  }

  claim every situation: Situation {
    if succeeds { @may_follow(old self, situation) }
  }

  claim is_earned(old home, home, none) and keeps_tests(old home, home)
  claim if succeeds {
    @correction_since(old self) is some(given)
      and given.heard == result.heard
      and approved.commands.any(
        command => command.action == meant and command.phrase == given.phrase
      )
      and home.mishearings.adds_only((old home).mishearings, given)
  }

  // **No confusion goes unrecorded.** If the words could mean another approved command, the two
  // share a transcript from now on, and so they're shown beside the list.
  claim every wanted in approved.commands, other in approved.commands {
    if succeeds
        and @correction_since(old self)?.phrase == wanted.phrase
        and home.mishearings.can_mean(result.heard, other.phrase) {
      home.mishearings.shared_transcript(wanted.phrase, other.phrase) is not none
    }
  }

  // **No way back for a confused phrase.** Ignored words aren't learned for one command if saying
  // them has been known to trigger another.
  claim every other in approved.commands, trigger in other.triggers {
    if succeeds and result.action is none and other.action != meant {
      (old home).mishearings.times(result.heard, trigger) == 0
    }
  }

  claim if fails { identical(self, old self) and identical(home, old home) }

  use = @uncorrected(id)
  command = approved.commands.first_where(each => each.action == meant)
    else fail error.conflict("the approved list has no such action", code: "not_approved")

  if use.heard.is_silence() or use.action == command.action { fail not_a_mistake() }
  if use.action is none and wrongly_triggered_by(use.heard, meant, approved, home) is some(other) {
    fail DroppedPhrase { triggers_action: other.action }
  }

  home.correct(command.phrase, use.heard, approved.commands.map(each => each.phrase))
  @save_correction(id, :meant(command.phrase), now)
}

// A command other than `meant` that saying `phrase` has been known to trigger.
fn wrongly_triggered_by(
  phrase: Words,
  meant: Str,
  approved: CommandList,
  home: Vocabulary,
) -> read Command? {
  approved.commands.first_where(other => {
    other.action != meant and other.triggers.any(heard => home.mishearings.times(phrase, heard) > 0)
  })
}

// He gave no command, and the words came from the television, say.
pub fn UseLog.call_noise(
  edit self,
  edit home: Vocabulary,
  approved: CommandList,
  id: Str,
  now: Moment,
) -> Use {
  claim if succeeds {
    @only_corrects(old self, id, now) and @by_id.get(id) == result
  }

  claim every situation: Situation {
    if succeeds { @may_follow(old self, situation) }
  }

  claim keeps_tests(old home, home)

  use = @uncorrected(id)
  command = triggered(approved, use.heard) else fail not_a_mistake()
  home.call_noise(command.phrase, use.heard)
  @save_correction(id, :noise, now)
}

// Whether the only change since `earlier` is that the use `id` was corrected, for the first time.
// That declines a question, and makes a trigger ask from then on.
spec fn UseLog.only_corrects(self, earlier: UseLog, id: Str, now: Moment) -> Bool {
  earlier.by_id.get(id) is some(was)
    and @by_id.get(id) is some(use)
    and was.correction is none
    and use.correction is not none
    and use == Use { ..was, state: use.state, correction: use.correction }
    and use.state == (if was.state_at(now) is :asking { :declined } else { was.state })
    and (use.action is none or @mistaken.has(use.heard))
    and @mistaken.has_all(earlier.mistaken)
    and every other: Text { other == id or @by_id.get(other) == earlier.by_id.get(other) }
}

fn UseLog.uncorrected(self, id: Str) -> Use {
  use = error.found(@by_id.get(id))
  if use.correction is not none {
    fail error.conflict("that use has been corrected already", code: "already_corrected")
  }

  use
}

fn not_a_mistake() -> error.Error {
  error.conflict("there's nothing to learn from that", code: "not_a_mistake")
}

fn UseLog.save_correction(edit self, id: Str, take correction: Correction, now: Moment) -> Use {
  edit use = @by_id[id]
  use.correction = correction
  if use.state_at(now) is :asking { use.state = :declined }

  // Ignored words aren't kept, since they can't be a trigger until he next approves.
  if use.action is not none { @mistaken.add(use.heard) }
  use
}

// The mishearing that he reported in the change from `earlier` to this, if any.
pub fn UseLog.correction_since(self, earlier: UseLog) -> Hearing? {
  for id, use in @by_id {
    if use.correction is some(:meant(phrase))
        and earlier.by_id.get(id) is some(was)
        and was.correction is none {
      return Hearing { phrase, heard: use.heard }
    }
  }

  none
}

// Whether this may be stored in place of `earlier`. A new use is just as the situation says, and no
// mistake is forgotten.
pub fn UseLog.may_follow(self, earlier: UseLog, situation: Situation) -> Bool {
  @mistaken.has_all(earlier.mistaken) and every id, use in @by_id {
    if earlier.by_id.get(id) is some(was) {
      use.may_follow(was, situation.now)
        and (use.correction == was.correction or use.action is none or @mistaken.has(use.heard))
    } else {
      use == earlier.judge(use.heard, situation)
    }
  }
}

// **Once for each use.** Only a question changes its state, and it only runs if it hasn't lapsed.
fn Use.may_follow(self, was: Use, now: Moment) -> Bool {
  self == Use { ..was, state: @state, correction: was.correction else @correction }
    and (@state == was.state
      or (was.state is :asking and @state is :declined | :lapsed)
      or (was.state_at(now) is :asking and @state is :run))
}
