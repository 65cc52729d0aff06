// How each action stands, and what could replace its phrase.
part of vocabulary

// A test is failed by this many misses, each of which is a silence, noise or a new mishearing.
const max_misses = 3

// A confused or unreliable phrase isn't prompted, since it needs a replacement.
pub type Status = testing | passed | confused | unreliable

pub fn Vocabulary.status(self, name: Str) -> Status {
  require @actions.has(name)
  claim (result is :passed) == @has_passed(name)

  action = @actions[name]
  if @is_confused(name, action.phrase) { return :confused }
  if action.test.misses >= max_misses or @mishearings.is_hopeless(action.phrase) {
    return :unreliable
  }

  if action.test.repeats_due > 0 { :testing } else { :passed }
}

// Whether some transcript could mean both `phrase` and an action other than `name`.
fn Vocabulary.is_confused(self, name: Str, phrase: Words) -> Bool {
  claim result == not @is_distinct(name, phrase)

  @actions.any((other_name, other) => {
    other_name != name and @mishearings.shared_transcript(phrase, other.phrase) is not none
  })
}

// The actions, apart from `name`, whose phrases resemble `phrase`.
pub fn Vocabulary.similar_actions(self, name: Str, phrase: Words) -> List<Text> {
  claim every other: Text {
    result.has(other)
      == (other != name and @phrase_of(other) is some(own) and @mishearings.resemble(phrase, own))
  }

  @actions.keys()
    .filter(other => other != name and @mishearings.resemble(phrase, @actions[other].phrase))
}

pub data Replacement { phrase: Words, times_misheard: Int, similar_actions: List<Text> }

// The action's other candidates that could be chosen, best first. What was really misheard counts
// for more than what only sounds risky, and ties keep the installer's order.
pub fn Vocabulary.replacements(self, name: Str) -> List<Replacement> {
  action = @action(name)
  usable = action.candidates.filter(phrase => phrase != action.phrase and @can_use(name, phrase))
  replacements = usable.map(phrase => Replacement {
    phrase,
    times_misheard: @mishearings.of(phrase).sum(heard => @mishearings.times(phrase, heard)),
    similar_actions: @similar_actions(name, phrase),
  })

  replacements.sorted_by(each => (each.times_misheard, each.similar_actions.size))
}
