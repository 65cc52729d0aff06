// A fitting's actions, the phrase that each one uses, and how far each phrase's test has got.
import error
import server/store
import ./mishearings { Hearing, Mishearings }
import ./words { Words }

part vocabulary/edits, vocabulary/hearings, vocabulary/status, vocabulary/specs

// The name that the home's controller knows an action by, such as "bed-up".
pub type ActionName = Text where 1 <= it.size <= 60 and it.bytes.all(is_name_byte)

fn is_name_byte(byte: u8) -> Bool { byte is 'a'..='z' | '0'..='9' | '-' | '_' }

// How bad it is to trigger an action by mistake, from a nuisance to a danger.
pub type Cost = Int where 1 <= it <= 10

// `repeats_due` is how many more times in a row the phrase has to be recognized.
pub data Test { repeats_due: Size, misses: Size = 0 }

// A phrase that resembles no other, and was never misheard, only has to be recognized once.
const quick_test = Test { repeats_due: 1 }
const full_test = Test { repeats_due: 3 }

// A test is set back in one of two ways, other than by a miss of its own.
//
// **Restarting** makes three hearings due, and forgives the misses. It follows an edit that may
// have removed their cause: a retest, or a change to a phrase that resembles this one.
fn Test.restart(edit self) { self = full_test }

// **Prolonging** makes three hearings due, and keeps the misses. It follows a new mishearing or
// noise. If that forgave them, two unreliable phrases could keep excusing each other.
fn Test.prolong(edit self) { @repeats_due = max(@repeats_due, full_test.repeats_due) }

// Whether an action's command should ask for a yes first. With `auto`, the service decides.
pub type Ask = auto | always | never

pub data Action { cost: Cost, candidates: List<Words>, phrase: Words, test: Test, ask: Ask = :auto }

pub type Vocabulary {
  pub readonly actions: Map<Text, Action> = Map(),
  pub readonly mishearings: Mishearings = Mishearings(),
}
  // **Retesting.** When an action gains, changes or loses its phrase, the test of every other
  // phrase that resembles the old one or the new one is restarted.
  claim every method { restarts_similar(old self, self) }

  // **No unearned pass.** A newly chosen phrase starts with an open test, which only `hear` can
  // move along.
  claim every method except [hear] { is_earned(old self, self, none) }
  claim every method { tests_new_phrases(old self, self) }

  // **A pass rests on triggers.** A hearing only counts if it's a trigger, as `hear` claims. So if
  // a phrase loses a trigger, none of its hearings so far may count.
  claim every method { retests_lost_triggers(old self, self) }

  // **Only a sitting rules a phrase out.**
  claim every method except [hear] {
    every phrase: Words {
      @mishearings.is_hopeless(phrase) == (old @mishearings).is_hopeless(phrase)
    }
  }

  // **Nothing is forgotten.** No edit removes a mishearing from the record, or lowers its count.
  claim every method { @mishearings.extends(old @mishearings) }

  // **The choice lasts.** No other edit changes how an action asks.
  claim every method except [choose_asking] { keeps_asks(old self, self) }

pub Vocabulary is Equal
pub Vocabulary is store.Row

pub fn Vocabulary.new() -> Vocabulary { Vocabulary {} }

pub fn Vocabulary.action(self, name: Str) -> Action { error.found(@actions.get(name)) }
