// Phrases and transcripts, and whether two of them sound alike.
import unicode
import server/store

// Spoken words in the one form that they're compared in: lower case, with no punctuation, and one
// space between words. So "Lights, on!" and "lights on" can't pass for different transcripts.
pub type Words { pub readonly text: Text }
pub Words is Equal
pub Words is store.Row

pub fn Words.new(written: Str) -> Words {
  // Some keyboards use ´ for an apostrophe, and NFKC would split it into a space and an accent.
  folded = unicode.nfkc(unicode.fold_full(unicode.nfkc(written.replace("´", "'"))))

  var plain = "", is_in_word = false
  for char in folded.chars {
    if char is '\'' | '’' | '‘' | '`' or unicode.is_default_ignorable(char) { continue }
    is_in_word = unicode.is_letter(char) or unicode.is_digit(char) or (is_in_word and is_mark(char))
    plain.push_char(if is_in_word { char } else { ' ' })
  }

  // Dropping a character can leave an accent next to a letter that it combines with.
  Words { text: unicode.nfc(unicode.words(plain).join(" ")) }
}

const max_transcript_bytes = 400

// Whether a recognizer has marked something that isn't words, as with "[unk]" or "<noise>".
spec fn has_bracketed_mark(heard: Str) -> Bool {
  any close in 0..heard.size, open in 0..close {
    (heard[open] == '[' and heard[close] == ']') or (heard[open] == '<' and heard[close] == '>')
  }
}

// Whether these words are what a route should make of the transcript `heard`. That's silence if it
// has a mark or is too long.
pub spec fn Words.is_reading_of(self, heard: Str) -> Bool {
  sent = Words(heard)
  if sent.text.size > 400 or has_bracketed_mark(heard) { @text == "" } else { self == sent }
}

fn has_pair(text: [u8], open: u8, close: u8) -> Bool {
  claim result
    == any later in 0..text.size, at in 0..later { text[at] == open and text[later] == close }

  text.find(open) is some(first) and text.find_last(close) is some(last) and first < last
}

// What the recognizer heard. Anything that has a mark, or is too long to be a command, counts as
// silence, so it's a miss that takes no room and can't become a trigger.
pub fn Words.from_transcript(heard: Str) -> Words {
  words = Words(heard)
  has_mark = has_pair(heard, '[', ']') or has_pair(heard, '<', '>')
  if has_mark or words.text.size > max_transcript_bytes { Words { text: "" } } else { words }
}

pub fn Words.is_silence(self) -> Bool { @text.is_empty() }

fn is_mark(char: Char) -> Bool { is_accent(char) or unicode.category(char) is :spacing_mark }

fn is_accent(char: Char) -> Bool { unicode.category(char) is :nonspacing_mark }

// A rough guess at how some words sound, from their English spelling.
pub type Sound { units: List<u8> } where units.size <= max_sounds

// A command is a few words, so only this much is compared. It has to fit the bits of a u64.
const max_sounds = 64

// These are applied in order.
const respellings: List<(Text, Text)> = [
  ("igh", "i"),
  ("ph", "f"),
  ("wh", "w"),
  ("wr", "r"),
  ("kn", "n"),
  ("ch", "sh"),
  ("ce", "se"),
  ("ci", "si"),
  ("c", "k"),
  ("q", "k"),
  ("x", "ks"),
  ("z", "s"),
]

// Spaces are left out, since a recognizer often splits words in the wrong place. All vowels count
// as one, and so does a run of the same sound.
pub fn Words.sound(self) -> Sound {
  var spelling = unicode.nfd(@text)
  for (written, spoken) in respellings { spelling = spelling.replace(written, spoken) }

  var units = List<u8>()
  for char in spelling.chars {
    if char == ' ' or is_accent(char) { continue }
    units.push(unit_for(char))
  }

  units.dedup()
  units.truncate(max_sounds)
  Sound { units }
}

// Letters outside ASCII share the upper 128 values, which keeps most of any one alphabet apart.
fn unit_for(char: Char) -> u8 {
  if char is 'a' | 'e' | 'i' | 'o' | 'u' | 'y' { return 'a' }
  code = Int(char)
  u8(if code < 128 { code } else { 128 + code % 128 })
}

// Two sounds are alike if changing at most two fifths of the longer one gives the other.
pub fn Sound.is_like(self, other: Sound) -> Bool {
  allowed = max(@units.size, other.units.size) * 2 / 5
  (@units.size - other.units.size).abs() <= allowed
    and edit_distance(@units, other.units) <= allowed
}

// The fewest insertions, deletions and substitutions that turn one list into the other. This is
// Myers's bit-vector algorithm: a column of the usual table is held as the rows where it rises and
// the rows where it falls. A draft of the largest list makes about 200,000 of these comparisons.
fn edit_distance(from: [u8], to: [u8]) -> Int {
  require from.size <= max_sounds

  if from.is_empty() { return to.size }
  var rows_with: [u64; 256] = [0; 256]
  for row, unit in from { rows_with[unit] |= u64(1) << row }

  last_row = from.size - 1
  var rises = u64.max_value(), falls: u64 = 0, distance: Int = from.size
  for unit in to {
    matches = rows_with[unit] | falls
    same_as_diagonal = (((matches & rises) +% rises) ^ rises) | matches
    gains = falls | ~(same_as_diagonal | rises)
    losses = rises & same_as_diagonal
    distance += Int((gains >> last_row) & 1) - Int((losses >> last_row) & 1)

    gains_above = (gains <<% 1) | 1
    rises = (losses <<% 1) | ~(same_as_diagonal | gains_above)
    falls = gains_above & same_as_diagonal
  }

  distance
}
