// What the home should do with each thing that the speaker's client hears.
import error
import server/store
import ./commands { Command, CommandList }
import ./vocabulary { Vocabulary }
import ./words { Words }

const max_uses = 100
const time_to_confirm = 60s

pub type UseState = ignored | run | asking | declined | lapsed
pub type Reason = costly | confused | sitting

// One thing that was heard. `action` is the one that it triggered, and `reasons` say why he was
// asked first. Nothing is saved when a question runs out of time, so read its state with
// `state_at`.
pub data Use {
  heard: Words,
  heard_at: Moment,
  action: Text?,
  state: UseState,
  reasons: List<Reason>,
}

pub fn Use.state_at(self, now: Moment) -> UseState {
  if @state is :asking and now - @heard_at >= time_to_confirm { :lapsed } else { @state }
}

// The latest uses of one approved list, oldest first.
pub type UseLog { pub readonly by_id: Map<Text, Use> = Map() }
pub UseLog is Equal
pub UseLog is store.Row

pub fn UseLog.new() -> UseLog { UseLog {} }

// What a use is judged by.
pub data Situation { approved: CommandList, home: Vocabulary, is_sitting_open: Bool, now: Moment }

pub fn UseLog.hear(edit self, id: Str, heard: Words, situation: Situation) -> Use {
  require not @by_id.has(id)

  use = judge(heard, situation)
  if use.action is not none {
    for _, edit earlier in @by_id {
      if earlier.state is :asking { earlier.state = :lapsed }
    }
  }

  if @by_id.size >= max_uses {
    oldest = copy @by_id.key_at(0)
    @by_id.retain((other, _) => other != oldest)
  }

  @by_id[id] = use
  use
}

fn judge(heard: Words, situation: Situation) -> Use {
  command = situation.approved.commands.first_where(each => each.triggers.has(heard))
    else return Use { heard, heard_at: situation.now, action: none, state: :ignored, reasons: [] }

  reasons = Reason.all.filter(reason => applies(reason, command, heard, situation))
  state: UseState = if reasons.is_empty() { :run } else { :asking }
  Use { heard, heard_at: situation.now, action: command.action, state, reasons }
}

fn applies(reason: Reason, command: Command, heard: Words, situation: Situation) -> Bool {
  Situation { approved, home, is_sitting_open, now: _ } = situation
  match reason {
    :costly => command.needs_confirmation
      or (home.actions.get(command.action) is some(action) and action.cost >= 8)
    :confused => approved.commands.any(other => {
      other.action != command.action and home.mishearings.times(other.phrase, heard) > 0
    })
    :sitting => is_sitting_open
  }
}

pub fn UseLog.confirm(edit self, id: Str, yes: Bool, now: Moment) -> Use {
  edit use = @by_id.get(id) else fail error.not_found()
  if use.state_at(now) is not :asking {
    fail error.conflict("that use isn't waiting for an answer", code: "not_asking")
  }

  use.state = if yes { :run } else { :declined }
  use
}
