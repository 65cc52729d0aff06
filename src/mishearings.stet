// What the recognizer has made of each phrase, and which phrases that puts at risk.
import server/store
import ./words { Sound, Words }

// A phrase has two separate limits on its different mishearings, each of which is counted under
// whichever recorded it first: a sitting or a correction.
//
// A phrase is given up on once sittings have recorded this many.
const max_from_sittings = 10

// Once corrections have recorded this many, they only add those that reveal a confusion. They never
// rule a phrase out, since months of use would do that to a good one.
const max_from_corrections = 10

// What the recognizer made of one phrase, on one occasion.
pub data Hearing { phrase: Words, heard: Words }

// How often each phrase was heard as something else, or as silence. Records are kept by phrase and
// never removed, so dropping a phrase and choosing it again doesn't hide its past. `noise` has the
// mishearings that have also come when he gave no command, and they're never removed either.
// `from_corrections` counts each phrase's different mishearings that a correction recorded first.
pub type Mishearings {
  by_phrase: Map<Words, Map<Words, Size>> = Map(),
  noise: Set<Words> = Set(),
  from_corrections: Map<Words, Size> = Map(),
}

pub Mishearings is Equal
pub Mishearings is store.Row { from_corrections as "taught" }

pub fn Mishearings.new() -> Mishearings {
  claim every phrase: Words, heard: Words { result.times(phrase, heard) == 0 }

  Mishearings {}
}

pub spec fn Mishearings.was_heard_as(self, phrase: Words, heard: Words) -> Bool {
  @by_phrase.get(phrase) is some(counts) and counts.has(heard)
}

// Whether `transcript` is known to come from saying `phrase`. Silence is no transcript.
pub spec fn Mishearings.can_mean(self, transcript: Words, phrase: Words) -> Bool {
  transcript == phrase or (transcript.text != "" and @was_heard_as(phrase, transcript))
}

// Whether a draft would have `heard` as a trigger for the command of `phrase`.
pub spec fn Mishearings.should_trigger(self, heard: Words, phrase: Words) -> Bool {
  heard == phrase or (heard.text != "" and @times(phrase, heard) > 1 and not @is_noise(heard))
}

fn Mishearings.add(edit self, phrase: Words, heard: Words) {
  claim every said: Words, transcript: Words {
    @was_heard_as(said, transcript)
      == ((old self).was_heard_as(said, transcript) or (said == phrase and transcript == heard))
  }

  claim every said: Words, transcript: Words {
    @times(said, transcript)
      == (old self).times(said, transcript)
        + if said == phrase and transcript == heard { 1 } else { 0 }
  }

  edit counts = @by_phrase.get_or_insert(phrase, Map())
  counts.get_or_insert(heard, 0) += 1
}

pub fn Mishearings.record_from_sitting(edit self, phrase: Words, heard: Words) {
  @add(phrase, heard)
}

pub fn Mishearings.record_from_correction(edit self, phrase: Words, heard: Words) {
  claim every said: Words { @is_hopeless(said) == (old self).is_hopeless(said) }

  is_new = @by_phrase.get(phrase)?.has(heard) != true
  if is_new { @from_corrections.get_or_insert(phrase, 0) += 1 }
  @add(phrase, heard)
}

pub fn Mishearings.count_from_corrections(self, phrase: Words) -> Size {
  @from_corrections.get(phrase) else 0
}

// Only the corrections' count is stored, and a sitting recorded all the rest. That includes any
// from a build that didn't count the two apart.
fn Mishearings.count_from_sittings(self, phrase: Words) -> Int {
  (@by_phrase.get(phrase)?.size else 0) - @count_from_corrections(phrase)
}

pub fn Mishearings.is_hopeless(self, phrase: Words) -> Bool {
  @count_from_sittings(phrase) >= max_from_sittings
}

// Whether a correction of `heard` to `phrase` should be recorded. A repeat always is. `approved`
// has the phrases of the approved list.
pub fn Mishearings.takes_correction(self, phrase: Words, heard: Words, approved: [Words]) -> Bool {
  @times(phrase, heard) > 0
    or @count_from_corrections(phrase) < max_from_corrections
    or approved.any(other => @would_confuse(phrase, heard, other))
}

pub fn Mishearings.record_noise(edit self, heard: Words) { @noise.add(heard) }

pub fn Mishearings.is_noise(self, heard: Words) -> Bool { @noise.has(heard) }

// The different things that `phrase` was heard as, oldest first.
pub fn Mishearings.of(self, phrase: Words) -> List<Words> {
  claim every heard: Words { result.has(heard) == @was_heard_as(phrase, heard) }

  (@by_phrase.get(phrase) else return []).keys()
}

pub fn Mishearings.times(self, phrase: Words, heard: Words) -> Size {
  (@by_phrase.get(phrase) else return 0).get(heard) else 0
}

// Whether this has all that `earlier` had, at least as many times.
pub fn Mishearings.keeps_all(self, earlier: Mishearings) -> Bool {
  claim result == @extends(earlier)

  @noise.has_all(earlier.noise) and every phrase, counts in earlier.by_phrase {
    every heard, times in counts {
      @by_phrase.get(phrase)?.get(heard) is some(now) and now >= times
    }
  }
}

pub spec fn Mishearings.extends(self, earlier: Mishearings) -> Bool {
  @noise.has_all(earlier.noise) and every phrase: Words, heard: Words {
    if earlier.was_heard_as(phrase, heard) {
      @was_heard_as(phrase, heard) and @times(phrase, heard) >= earlier.times(phrase, heard)
    }
  }
}

// Whether the only count that has risen since `earlier` is that of `answer`, by one, if it was a
// mishearing.
pub fn Mishearings.adds_only(self, earlier: Mishearings, answer: Hearing?) -> Bool {
  claim result == every phrase: Words, heard: Words {
    @times(phrase, heard) <= earlier.times(phrase, heard) + times_in(answer, phrase, heard)
  }

  every phrase, counts in @by_phrase {
    every heard, times in counts {
      times <= earlier.times(phrase, heard) + times_in(answer, phrase, heard)
    }
  }
}

fn times_in(answer: Hearing?, phrase: Words, heard: Words) -> Int {
  if answer is some(given) and given.phrase == phrase and given.heard == heard and heard != phrase {
    1
  } else {
    0
  }
}

// The number of different mishearings, over all phrases.
pub fn Mishearings.size(self) -> Int { @by_phrase.map((_, counts) => counts.size).sum() }

// The phrase itself, and then each transcript that was recorded for it.
pub fn Mishearings.transcripts(self, phrase: Words) -> List<Words> {
  claim every transcript: Words { result.has(transcript) == @can_mean(transcript, phrase) }

  var found: List<Words> = [phrase]
  found.append(@of(phrase).filter(heard => not heard.is_silence()))
  found
}

// Everything that's needed to compare one phrase with others.
pub type Profile {
  pub readonly transcripts: List<Words>,
  sound: Sound,
  misheard_sounds: List<Sound>,
}

pub fn Mishearings.profile(self, phrase: Words) -> Profile {
  Profile {
    transcripts: @transcripts(phrase),
    sound: phrase.sound(),
    misheard_sounds: @of(phrase).map(heard => heard.sound()),
  }
}

// Two phrases resemble each other if they share a transcript, if they sound alike, or if one was
// misheard as something that sounds like the other.
pub fn Profile.resembles(self, other: Profile) -> Bool {
  @transcripts.any(transcript => other.transcripts.has(transcript))
    or @sound.is_like(other.sound)
    or @misheard_sounds.any(sound => sound.is_like(other.sound))
    or other.misheard_sounds.any(sound => sound.is_like(@sound))
}

// Whether `phrase` was ever heard as something that sounds like `other`.
spec fn Mishearings.was_heard_like(self, phrase: Words, other: Words) -> Bool {
  any heard in @of(phrase) { heard.sound().is_like(other.sound()) }
}

pub fn Mishearings.resemble(self, one: Words, other: Words) -> Bool {
  // Phrases that were really confused resemble each other, whatever their spelling.
  claim result
    == (@shared_transcript(one, other) is not none
      or one.sound().is_like(other.sound())
      or @was_heard_like(one, other)
      or @was_heard_like(other, one))

  @profile(one).resembles(@profile(other))
}

// Returns a transcript that could mean either phrase, if there is one.
pub fn Mishearings.shared_transcript(self, one: Words, other: Words) -> Words? {
  claim if result is some(shared) { @can_mean(shared, one) and @can_mean(shared, other) }
  claim if result is none {
    every transcript: Words {
      not (@can_mean(transcript, one) and @can_mean(transcript, other))
    }
  }

  // Every answer runs this on every pair of actions, so it copies nothing until it has a match.
  if @is_transcript_of(one, other) { return one }
  if @is_transcript_of(other, one) { return other }
  others = try @by_phrase.get(other)
  for heard, _ in try @by_phrase.get(one) {
    if others.has(heard) and not heard.is_silence() { return heard }
  }

  none
}

fn Mishearings.is_transcript_of(self, transcript: Words, phrase: Words) -> Bool {
  transcript == phrase
    or (not transcript.is_silence() and @by_phrase.get(phrase)?.has(transcript) == true)
}

// Whether `heard`, as a mishearing of `phrase`, would be the first transcript that it shares with
// `other`.
fn Mishearings.would_confuse(self, phrase: Words, heard: Words, other: Words) -> Bool {
  claim result == (@can_mean(heard, other) and @shared_transcript(phrase, other) is none)

  @is_transcript_of(heard, other) and @shared_transcript(phrase, other) is none
}

// Whether `heard` could be taken for `phrase`, because it has come from it or sounds like it.
pub fn Mishearings.is_mistakable(self, heard: Words, phrase: Words) -> Bool {
  claim result == (@can_mean(heard, phrase) or heard.sound().is_like(phrase.sound()))

  @is_transcript_of(heard, phrase) or heard.sound().is_like(phrase.sound())
}
