// A command list as the speaker is shown it, and his approval of that very list.
import codec
import error
import json { Json }
import sha256
import server/store
import ./commands { Command, CommandList }
import ./vocabulary { Vocabulary }

pub data ShownCommand is Json {
  action: Text,
  cost: Int,
  phrase: Text,
  triggers: List<Text>,
  needs_confirmation: Bool,
}

spec fn ShownCommand.shows(self, command: Command) -> Bool {
  @action == command.action
    and @cost == command.cost
    and @phrase == command.phrase.text
    and @triggers == command.triggers.map(trigger => trigger.text)
    and @needs_confirmation == command.needs_confirmation
}

// The fingerprint is a hash of all that's shown, so it changes whenever the list does.
pub data ShownList is Json { fingerprint: Text, commands: List<ShownCommand> }

pub fn show(list: CommandList) -> ShownList {
  claim result.commands.size == list.commands.size
  claim every at, command in list.commands { result.commands[at].shows(command) }
  claim result.fingerprint == codec.hex(sha256.sha256(json.encode(result.commands)))

  shown = list.commands.map(command => ShownCommand {
    action: command.action,
    cost: command.cost,
    phrase: command.phrase.text,
    triggers: command.triggers.map(trigger => trigger.text),
    needs_confirmation: command.needs_confirmation,
  })

  ShownList { fingerprint: codec.hex(sha256.sha256(json.encode(shown))), commands: shown }
}

// The whole list can be read back from the text that's hashed. So two lists that differ in any way
// can only share a fingerprint by a collision of SHA-256.
pub proof fn all_is_hashed(one: CommandList, other: CommandList) {
  claim json.try_decode<List<ShownCommand>>(json.encode(show(one).commands)) == show(one).commands
  claim if show(one).commands == show(other).commands { one == other }
}

// This stays in force, whatever happens to the actions, until the speaker approves another list.
// Only `Approval.new` makes one.
pub type Approval { pub readonly list: CommandList, pub readonly approved_at: Moment }
pub Approval is Equal
pub Approval is store.Row

pub fn Approval.new(home: Vocabulary, seen_fingerprint: Str, now: Moment) -> Approval {
  // **Nothing unseen.** What's approved is the draft, and only if he sent that draft's fingerprint.
  claim succeeds
    == (commands.draft(home) returns list and show(list).fingerprint == seen_fingerprint)
  claim if succeeds { result.list == commands.draft(home) }

  list = commands.draft(home)
  if show(list).fingerprint != seen_fingerprint {
    fail error.conflict("the list has changed since it was shown", code: "list_changed")
  }

  Approval { list, approved_at: now }
}
