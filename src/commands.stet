// The list of commands that a fitting ends with.
import error
import server/store
import ./mishearings { Mishearings }
import ./vocabulary { Ask, Cost, Vocabulary }
import ./words { Words }

// `triggers` are the transcripts that should run the action.
pub data Command {
  action: Text,
  cost: Cost,
  phrase: Words,
  triggers: List<Words>,
  needs_confirmation: Bool,
}

pub type CommandList { pub readonly commands: List<Command> }
  // **One meaning.** No transcript triggers two commands.
  // allow(slow-guard): a list has at most 100 commands, and is only read back from our own store.
  claim every i in 0..@commands.size, j in 0..i {
    every trigger in @commands[i].triggers { not @commands[j].triggers.has(trigger) }
  }

pub CommandList is Equal
pub CommandList is store.Row

// From this cost, an action asks first whatever was chosen for it, even `never`.
pub const must_ask_cost = 8

table needs_confirmation(cost: Cost, ask: Ask, resembles_another: Bool) -> Bool {
  must_ask_cost..=10 | _       | _    => true
  _                  | :always | _    => true
  4..=10             | :auto   | true => true
  _                  | _       | _    => false
}

spec fn has_rival(home: Vocabulary, command: Command) -> Bool {
  any name, other in home.actions {
    name != command.action and home.mishearings.resemble(command.phrase, other.phrase)
  }
}

// The list that the speaker could approve now. There's none until every action has passed.
pub fn draft(home: Vocabulary) -> CommandList {
  claim succeeds
    == (home.actions.size > 0 and every name, _ in home.actions { home.has_passed(name) })

  // Each action has one command, with its own phrase and cost.
  claim if succeeds {
    result.commands.map(command => command.action) == home.actions.keys()
  }

  claim if succeeds {
    every command in result.commands {
      home.actions.get(command.action) is some(action)
        and command.phrase == action.phrase
        and command.cost == action.cost
    }
  }

  // **No stray trigger.** A command is triggered by exactly its phrase, and the mishearings that
  // came more than once and that he has never called noise.
  claim if succeeds {
    every command in result.commands, heard: Words {
      command.triggers.has(heard) == home.mishearings.should_trigger(heard, command.phrase)
    }
  }

  // **No known confusion.** Nothing that was ever recorded for one phrase, even once, is another's
  // phrase or was recorded for it.
  claim if succeeds {
    every i in 0..result.commands.size, j in 0..i, transcript: Words {
      not (home.mishearings.can_mean(transcript, result.commands[i].phrase)
        and home.mishearings.can_mean(transcript, result.commands[j].phrase))
    }
  }

  // **Costly actions ask first,** whatever was chosen for them.
  claim if succeeds {
    every command in result.commands {
      if command.cost >= 8 { command.needs_confirmation }
    }
  }

  // Any other asks as was chosen. With `auto`, that's from a cost of 4, if its phrase resembles
  // another's.
  claim if succeeds {
    every command in result.commands {
      if command.cost < 8 {
        home.actions.get(command.action) is some(action)
          and command.needs_confirmation == match action.ask {
            :always => true
            :never => false
            :auto => command.cost >= 4 and has_rival(home, command)
          }
      }
    }
  }

  if home.actions.is_empty() or home.actions.any((name, _) => home.status(name) is not :passed) {
    fail error.conflict("there's no list until every action has passed its test", code: "not_ready")
  }

  // Each phrase is compared with every other, so its profile is only worked out once.
  profiles = home.actions.map((name, action) => (name, home.mishearings.profile(action.phrase)))
  commands = home.actions.keys().map(name => {
    action = home.actions[name]
    own = home.mishearings.profile(action.phrase)
    resembles_another = profiles.any(((other, profile)) => other != name and own.resembles(profile))
    Command {
      action: name,
      cost: action.cost,
      phrase: action.phrase,
      triggers: triggers(home.mishearings, action.phrase),
      needs_confirmation: needs_confirmation(action.cost, action.ask, resembles_another),
    }
  })

  CommandList { commands }
}

// A mishearing only becomes a trigger once it has recurred. One that came once may have been noise.
fn triggers(mishearings: Mishearings, phrase: Words) -> List<Words> {
  claim every heard: Words {
    result.has(heard) == mishearings.should_trigger(heard, phrase)
  }

  // This follows from the claim above, but the proof of `draft` needs it spelled out.
  claim every trigger in result { mishearings.can_mean(trigger, phrase) }

  mishearings.transcripts(phrase).filter(
    transcript => transcript == phrase
      or (mishearings.times(phrase, transcript) >= 2 and not mishearings.is_noise(transcript))
  )
}

pub data Confusion { actions: List<Text>, transcript: Words }

// Whether `heard` could mean both of the commands at `j` and `i`.
spec fn CommandList.share(self, j: Int, i: Int, heard: Words, record: Mishearings) -> Bool {
  0 <= j < i < @commands.size
    and record.can_mean(heard, @commands[j].phrase)
    and record.can_mean(heard, @commands[i].phrase)
}

// Whether `confusion` names those two commands, with a transcript that they share.
spec fn CommandList.names(self, confusion: Confusion, j: Int, i: Int, record: Mishearings) -> Bool {
  @share(j, i, confusion.transcript, record)
    and confusion.actions == [@commands[j].action, @commands[i].action]
}

spec fn CommandList.warns(self, found: [Confusion], j: Int, i: Int, record: Mishearings) -> Bool {
  every heard: Words {
    if @share(j, i, heard, record) {
      any confusion in found { @names(confusion, j, i, record) }
    }
  }
}

// The pairs of commands that have been confused since this list was drafted.
pub fn CommandList.confusions(self, mishearings: Mishearings) -> List<Confusion> {
  // **No hidden confusion.** Any two commands that share a recorded transcript are reported.
  claim every i in 0..@commands.size, j in 0..i { @warns(result, j, i, mishearings) }

  // There are no false alarms.
  claim every confusion in result {
    any i in 0..@commands.size, j in 0..i { @names(confusion, j, i, mishearings) }
  }

  var found = List<Confusion>()
  for at, later in @commands {
    for done, earlier in @commands[..at] {
      invariant every i in 0..at, j in 0..i { @warns(found, j, i, mishearings) }
      invariant every j in 0..done { @warns(found, j, at, mishearings) }

      transcript = mishearings.shared_transcript(earlier.phrase, later.phrase) else continue
      found.push(Confusion { actions: [earlier.action, later.action], transcript })
    }
  }

  found
}
