import random

test "case, punctuation and spacing make no difference" {
  expect Words("  Lights,\tON! ").text == "lights on"
  expect Words("Don’t stop") == Words("dont stop")
  expect Words("CAFE\u{301}") == Words("café")
  expect Words("ＴＶ o\u{200b}n") == Words("tv on")
  expect Words("channel 4") != Words("channel 5")
  expect Words("बत्ती जलाओ").text == "बत्ती जलाओ"
  expect Words(" ?! ").is_silence()
}

test "an apostrophe makes no difference, however it's typed" {
  expect Words("Don{each("'", "’", "‘", "´", "`", "＇")}t disturb").text == "dont disturb"
}

test "every word begins with a letter or a digit, whatever character is written" {
  for code in u32(0)..0x20000 {
    char = Char.of(code) else continue
    for word in unicode.words(Words("{char} a {char}b").text) {
      expect word.chars.first() is some(first)
        and (unicode.is_letter(first) or unicode.is_digit(first))
    }
  }
}

test "words that are sent back are the same words" (written: Text) {
  words = Words(written)
  expect Words(words.text) == words
}

test "a transcript of over 400 bytes of words counts as silence" {
  expect Words.from_transcript("A".repeat(400) + "!").text == "a".repeat(400)
  expect Words.from_transcript(each("a".repeat(401), "é".repeat(201))).is_silence()
}

test "a transcript counts as silence if a bracket is closed after it's opened" {
  for heard in [
    "[unk]", "call <UNK>", "[noise] bed up", "bed [] up", "] bed [ up ]", "<bed\n[up>",
  ] {
    expect Words.from_transcript(heard).is_silence()
  }

  for heard in ["bed up]", "[bed up", "] bed up [", "> bed up <", "[bed up>", "(bed) ［up］"] {
    expect Words.from_transcript(heard).text == "bed up"
  }
}

fn are_alike(one: Str, other: Str) -> Bool { Words(one).sound().is_like(Words(other).sound()) }

test "phrases that are easily confused sound alike" {
  expect are_alike("blinds up", "bed up")
  expect are_alike("raise the blinds", "raise the bed")
  expect are_alike("lights on", "lights off")
  expect are_alike("lights on", "light son")
  expect are_alike("lock the door", "unlock the door")
  expect are_alike("phone Carl", "fone karl")
}

test "phrases that are far apart don't" {
  expect not are_alike("open the shades", "bed up")
  expect not are_alike("call for help", "lights on")
  expect not are_alike("unlock the door", "raise the bed")
  expect not are_alike("television", "bed up")
  expect not are_alike("включи свет", "открой дверь")
  expect not are_alike("bed up", "")
}

test "two fifths may differ, and no more" {
  expect are_alike("bdfgk", "bdfmp") and not are_alike("bdfgk", "bdlmp")
  expect are_alike("bdfgk", "bdf") and not are_alike("bdfgk", "bd")
}

test "only the first 64 sounds count" {
  expect are_alike("ba".repeat(32), "ba".repeat(32) + "lm".repeat(100))
}

test "likeness goes both ways, and words sound like themselves" (one: Text, other: Text) {
  expect are_alike(one, other) == are_alike(other, one)
  expect are_alike(one, one)
}

fn plain_distance(from: [u8], to: [u8]) -> Int {
  var above = List.filled_by(to.size + 1, count => Int(count))
  for done, unit in from {
    var row: List<Int> = [done + 1]
    for at, wanted in to {
      substituted = above[at] + if unit == wanted { 0 } else { 1 }
      row.push(min(substituted, 1 + min(row[at], above[at + 1])))
    }

    above = row
  }

  above[to.size]
}

test "the edit distance matches the plain one, at every length" (seed: u32) {
  var rng = random.new(seed)
  alphabet = 2 + rng.below(4)
  for size in 0..=max_sounds {
    from = List.filled_by(size, _ => u8(rng.below(alphabet)))
    to = List.filled_by(rng.below(max_sounds + 1), _ => u8(rng.below(alphabet)))
    expect edit_distance(from, to) == plain_distance(from, to)
  }
}
