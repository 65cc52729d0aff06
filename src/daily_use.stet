// What the home should do with each thing that the speaker's client hears.
import server/store
import ./commands { Command, CommandList }
import ./vocabulary { Vocabulary }
import ./words { Words }

const max_uses = 100

pub type UseState = ignored | run | asking
pub type Reason = costly | confused | sitting

// One thing that was heard. `action` is the one that it triggered, and `reasons` say why he was
// asked first.
pub data Use { heard: Words, action: Text?, state: UseState, reasons: List<Reason> }

// The latest uses of one approved list, oldest first.
pub type UseLog { pub readonly by_id: Map<Text, Use> = Map() }
pub UseLog is Equal
pub UseLog is store.Row

pub fn UseLog.new() -> UseLog { UseLog {} }

// What a use is judged by.
pub data Situation { approved: CommandList, home: Vocabulary, is_sitting_open: Bool }

pub fn UseLog.hear(edit self, id: Str, heard: Words, situation: Situation) -> Use {
  require not @by_id.has(id)

  use = judge(heard, situation)
  if @by_id.size >= max_uses {
    oldest = copy @by_id.key_at(0)
    @by_id.retain((other, _) => other != oldest)
  }

  @by_id[id] = use
  use
}

fn judge(heard: Words, situation: Situation) -> Use {
  command = situation.approved.commands.first_where(each => each.triggers.has(heard))
    else return Use { heard, action: none, state: :ignored, reasons: [] }

  reasons = Reason.all.filter(reason => applies(reason, command, heard, situation))
  state: UseState = if reasons.is_empty() { :run } else { :asking }
  Use { heard, action: command.action, state, reasons }
}

fn applies(reason: Reason, command: Command, heard: Words, situation: Situation) -> Bool {
  Situation { approved, home, is_sitting_open } = situation
  match reason {
    :costly => command.needs_confirmation
      or (home.actions.get(command.action) is some(action) and action.cost >= 8)
    :confused => approved.commands.any(other => {
      other.action != command.action and home.mishearings.times(other.phrase, heard) > 0
    })
    :sitting => is_sitting_open
  }
}
