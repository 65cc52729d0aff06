// What the home should do with each thing that the speaker's client hears, and what's learned from
// his corrections.
import error
import server/store
import ./commands { Command, CommandList }
import ./mishearings { Hearing }
import ./vocabulary { Vocabulary }
import ./words { Words }

const max_uses = 100
const time_to_confirm = 60s

pub type UseState = ignored | run | asking | declined | lapsed
pub type Reason = costly | confused | mistaken | sitting

// The approved phrase that he really said, or that he gave no command.
pub type Correction = meant(Words) | noise

// One thing that was heard. `action` is the one that it triggered, and `reasons` say why he was
// asked first. Nothing is saved when a question runs out of time, so read its state with
// `state_at`.
pub data Use {
  heard: Words,
  heard_at: Moment,
  action: Text?,
  state: UseState,
  reasons: List<Reason>,
  correction: Correction? = none,
}

pub fn Use.state_at(self, now: Moment) -> UseState {
  if @state is :asking and now - @heard_at >= time_to_confirm { :lapsed } else { @state }
}

// The latest uses of one approved list, oldest first. `mistaken` has each trigger whose use he has
// corrected or called noise, however long ago that use was.
pub type UseLog { pub readonly by_id: Map<Text, Use> = Map(), mistaken: Set<Words> = Set() }
pub UseLog is Equal
pub UseLog is store.Row

pub fn UseLog.new() -> UseLog { UseLog {} }

// What a use is judged by.
pub data Situation { approved: CommandList, home: Vocabulary, is_sitting_open: Bool, now: Moment }

pub fn UseLog.hear(edit self, id: Str, heard: Words, situation: Situation) -> Use {
  require not @by_id.has(id)

  use = @judge(heard, situation)
  if use.action is not none {
    for _, edit earlier in @by_id {
      if earlier.state is :asking { earlier.state = :lapsed }
    }
  }

  if @by_id.size >= max_uses {
    oldest = copy @by_id.key_at(0)
    @by_id.retain((other, _) => other != oldest)
  }

  @by_id[id] = use
  use
}

fn triggered(approved: CommandList, heard: Words) -> read Command? {
  approved.commands.first_where(command => command.triggers.has(heard))
}

fn UseLog.judge(self, heard: Words, situation: Situation) -> Use {
  command = triggered(situation.approved, heard)
    else return Use { heard, heard_at: situation.now, action: none, state: :ignored, reasons: [] }

  reasons = Reason.all.filter(reason => @applies(reason, command, heard, situation))
  state: UseState = if reasons.is_empty() { :run } else { :asking }
  Use { heard, heard_at: situation.now, action: command.action, state, reasons }
}

fn UseLog.applies(
  self,
  reason: Reason,
  command: Command,
  heard: Words,
  situation: Situation,
) -> Bool {
  Situation { approved, home, is_sitting_open, now: _ } = situation
  match reason {
    :costly => command.needs_confirmation
      or (home.actions.get(command.action) is some(action) and action.cost >= 8)
    :confused => approved.commands.any(other => {
      other.action != command.action and home.mishearings.times(other.phrase, heard) > 0
    })
    :mistaken => @mistaken.has(heard)
    :sitting => is_sitting_open
  }
}

pub fn UseLog.confirm(edit self, id: Str, yes: Bool, now: Moment) -> Use {
  edit use = @by_id.get(id) else fail error.not_found()
  if use.state_at(now) is not :asking {
    fail error.conflict("that use isn't waiting for an answer", code: "not_asking")
  }

  use.state = if yes { :run } else { :declined }
  use
}

// He wanted the action `meant`, so the words were a mishearing of its approved phrase.
pub fn UseLog.correct(
  edit self,
  edit home: Vocabulary,
  approved: CommandList,
  id: Str,
  meant: Str,
  now: Moment,
) -> Use {
  use = @uncorrected(id)
  command = approved.commands.first_where(each => each.action == meant)
    else fail error.conflict("the approved list has no such action", code: "not_approved")

  if use.heard.is_silence() or use.action == command.action { fail not_a_mistake() }
  home.correct(command.phrase, use.heard)
  @save_correction(id, :meant(command.phrase), now)
}

// He gave no command, and the words came from the television, say.
pub fn UseLog.call_noise(
  edit self,
  edit home: Vocabulary,
  approved: CommandList,
  id: Str,
  now: Moment,
) -> Use {
  use = @uncorrected(id)
  command = triggered(approved, use.heard) else fail not_a_mistake()
  home.call_noise(command.phrase, use.heard)
  @save_correction(id, :noise, now)
}

fn UseLog.uncorrected(self, id: Str) -> Use {
  use = error.found(@by_id.get(id))
  if use.correction is not none {
    fail error.conflict("that use has been corrected already", code: "already_corrected")
  }

  use
}

fn not_a_mistake() -> error.Error {
  error.conflict("there's nothing to learn from that", code: "not_a_mistake")
}

fn UseLog.save_correction(edit self, id: Str, take correction: Correction, now: Moment) -> Use {
  edit use = @by_id[id]
  use.correction = correction
  if use.state_at(now) is :asking { use.state = :declined }

  // Ignored words aren't kept, since they can't be a trigger until he next approves.
  if use.action is not none { @mistaken.add(use.heard) }
  use
}

// The mishearing that he reported in the change from `earlier` to this, if any.
pub fn UseLog.correction_since(self, earlier: UseLog) -> Hearing? {
  for id, use in @by_id {
    if use.correction is some(:meant(phrase))
        and earlier.by_id.get(id) is some(was)
        and was.correction is none {
      return Hearing { phrase, heard: use.heard }
    }
  }

  none
}
