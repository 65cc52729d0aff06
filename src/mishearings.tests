fn recorded(pairs: [(Str, Str)]) -> Mishearings {
  var mishearings = Mishearings()
  for (phrase, heard) in pairs { mishearings.record_from_sitting(Words(phrase), Words(heard)) }

  mishearings
}

test "each mishearing is counted" {
  log = recorded([("bed up", "bet up"), ("bed up", "Bet up!"), ("bed up", ""), ("fan", "van")])
  expect log.of(Words("bed up")) == [Words("bet up"), Words("")]
  expect log.times(Words("bed up"), Words("bet up")) == 2
  expect log.times(Words("fan"), Words("bet up")) == 0
  expect log.size() == 3
}

test "phrases share a transcript if one was heard as the other, or both as a third thing" {
  (bed, shades) = (Words("bed up"), Words("open the shades"))
  expect recorded([]).shared_transcript(bed, shades) is none
  expect recorded([]).shared_transcript(bed, bed) == bed
  expect recorded([("open the shades", "bed up")]).shared_transcript(bed, shades) == bed
  expect recorded([("open the shades", "bed up")]).shared_transcript(shades, bed) == bed
  both = recorded([("open the shades", "hello"), ("bed up", "hello")])
  expect both.shared_transcript(bed, shades) == Words("hello")
  expect both.resemble(bed, shades)
}

test "silence confuses nothing" {
  log = recorded([("open the shades", ""), ("bed up", "...")])
  expect log.shared_transcript(Words("bed up"), Words("open the shades")) is none
  expect not log.resemble(Words("bed up"), Words("open the shades"))
}

test "a mishearing makes a phrase resemble one that it doesn't sound like" {
  (bed, shades) = (Words("bed up"), Words("open the shades"))
  expect not recorded([]).resemble(bed, shades)
  log = recorded([("open the shades", "bet up")])
  expect log.resemble(bed, shades) and log.resemble(shades, bed)
}

test "a phrase is hopeless after ten different mishearings in sittings" {
  var log = Mishearings()
  for number in 0..10 {
    expect not log.is_hopeless(Words("fan"))
    for _ in 0..2 {
      log.record_from_sitting(Words("fan"), Words("noise {number}"))
    }
  }

  expect log.is_hopeless(Words("fan"))
}
