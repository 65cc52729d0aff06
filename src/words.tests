test "case, punctuation and spacing make no difference" {
  expect Words("  Lights,\tON! ").text == "lights on"
  expect Words("Don’t stop") == Words("dont stop")
  expect Words("CAFE\u{301}") == Words("café")
  expect Words("ＴＶ o\u{200b}n") == Words("tv on")
  expect Words("channel 4") != Words("channel 5")
  expect Words("बत्ती जलाओ").text == "बत्ती जलाओ"
  expect Words(" ?! ").is_silence()
}

test "words that are sent back are the same words" (written: Text) {
  words = Words(written)
  expect Words(words.text) == words
}

fn are_alike(one: Str, other: Str) -> Bool { Words(one).sound().is_like(Words(other).sound()) }

test "phrases that are easily confused sound alike" {
  expect are_alike("blinds up", "bed up")
  expect are_alike("raise the blinds", "raise the bed")
  expect are_alike("lights on", "lights off")
  expect are_alike("lights on", "light son")
  expect are_alike("lock the door", "unlock the door")
  expect are_alike("phone Carl", "fone karl")
}

test "phrases that are far apart don't" {
  expect not are_alike("open the shades", "bed up")
  expect not are_alike("call for help", "lights on")
  expect not are_alike("unlock the door", "raise the bed")
  expect not are_alike("television", "bed up")
  expect not are_alike("bed up", "")
}

test "two fifths may differ, and no more" {
  expect are_alike("bdfgk", "bdfmp") and not are_alike("bdfgk", "bdlmp")
  expect are_alike("bdfgk", "bdf") and not are_alike("bdfgk", "bd")
}

test "only the first 64 sounds count" {
  expect are_alike("ba".repeat(32), "ba".repeat(32) + "lm".repeat(100))
}

test "likeness goes both ways, and words sound like themselves" (one: Text, other: Text) {
  expect are_alike(one, other) == are_alike(other, one)
  expect are_alike(one, one)
}

fn slow_distance(from: [Char], to: [Char]) -> Int {
  if from.is_empty() or to.is_empty() { return from.size + to.size }
  substituted = slow_distance(from[1..], to[1..]) + if from[0] == to[0] { 0 } else { 1 }
  min(substituted, 1 + min(slow_distance(from[1..], to), slow_distance(from, to[1..])))
}

type Letter = Char where it is 'a'..='c'
type Letters = List<Letter> where it.size <= 6

test "the edit distance matches its definition" (one: Letters, other: Letters) {
  (from, to) = (one.map(letter => Char(letter)), other.map(letter => Char(letter)))
  expect edit_distance(from, to) == slow_distance(from, to)
}
