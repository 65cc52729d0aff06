// Phrases and transcripts, and whether two of them sound alike.
import unicode
import server/store

// Spoken words in the one form that they're compared in: lower case, with no punctuation, and one
// space between words. So "Lights, on!" and "lights on" can't pass for different transcripts.
pub type Words { pub readonly text: Text }
pub Words is Equal
pub Words is store.Row

pub fn Words.new(written: Str) -> Words {
  var plain = ""
  for char in unicode.nfkc(unicode.fold_full(unicode.nfkc(written))).chars {
    if char is '\'' | '’' or unicode.is_default_ignorable(char) { continue }
    plain.push_char(if is_spoken(char) { char } else { ' ' })
  }

  // Dropping a character can leave an accent next to a letter that it combines with.
  Words { text: unicode.nfc(unicode.words(plain).join(" ")) }
}

pub fn Words.is_silence(self) -> Bool { @text.is_empty() }

fn is_spoken(char: Char) -> Bool {
  unicode.is_letter(char)
    or unicode.is_digit(char)
    or is_accent(char)
    or unicode.category(char) is :spacing_mark
}

fn is_accent(char: Char) -> Bool { unicode.category(char) is :nonspacing_mark }

// A rough guess at how some words sound, from their English spelling.
pub type Sound { units: List<Char> }

// A command is a few words, so only this much is compared. That bounds the cost of a comparison.
const max_sounds = 64

// These are applied in order.
const respellings: List<(Text, Text)> = [
  ("igh", "i"),
  ("ph", "f"),
  ("wh", "w"),
  ("wr", "r"),
  ("kn", "n"),
  ("ch", "sh"),
  ("ce", "se"),
  ("ci", "si"),
  ("c", "k"),
  ("q", "k"),
  ("x", "ks"),
  ("z", "s"),
]

// Spaces are left out, since a recognizer often splits words in the wrong place. All vowels count
// as one, and so does a run of the same sound.
pub fn Words.sound(self) -> Sound {
  var spelling = unicode.nfd(@text)
  for (written, spoken) in respellings { spelling = spelling.replace(written, spoken) }

  var units = List<Char>()
  for char in spelling.chars {
    if char == ' ' or is_accent(char) { continue }
    units.push(if char is 'a' | 'e' | 'i' | 'o' | 'u' | 'y' { 'a' } else { char })
  }

  units.dedup()
  units.truncate(max_sounds)
  Sound { units }
}

// Two sounds are alike if changing at most two fifths of the longer one gives the other.
pub fn Sound.is_like(self, other: Sound) -> Bool {
  allowed = max(@units.size, other.units.size) * 2 / 5
  (@units.size - other.units.size).abs() <= allowed
    and edit_distance(@units, other.units) <= allowed
}

// The fewest insertions, deletions and substitutions that turn one list into the other.
fn edit_distance(from: [Char], to: [Char]) -> Int {
  var row = List.filled_by(to.size + 1, count => Int(count))
  for done, unit in from {
    var diagonal = done, left = done + 1
    for at, wanted in to {
      above = row[at + 1]
      left = min(min(left, above) + 1, diagonal + if unit == wanted { 0 } else { 1 })
      row[at + 1] = left
      diagonal = above
    }

    row[0] = done + 1
  }

  row[to.size]
}
