const march_1_2027 = 20_878

// Adding a word of seven letters deals every rack afresh, which this test will point out.
test "a date always brings the same rack and wind" {
  expect rack_on(march_1_2027).utf8_lossy() == "DIOEESSNF"
  expect List.filled_by(7, night => wind_on(march_1_2027 + night)).utf8_lossy() == "OKJXCMQ"
}

test "every rack has nine letters, and a full tail that catches on a branch" (day: DayNumber) {
  ribbons = "RAIN LEAF MOON LARK NEST"
  expect rack_on(day).size == 9 and Set.of(rack_on(day)).size >= 7
  expect words_from(rack_on(day)).any(word => {
    word.size == 7 and pairs_of(word).any(pair => ribbons.contains(pair.text()))
  })
}

test "each letter blows once in each round of 26 nights" {
  start = 26 * each(-3, 0, 803)
  expect List.filled_by(26, night => wind_on(start + night)).sorted().utf8_lossy() == alphabet
}

test "a tile can be used only once" {
  expect missing_letter("TREAT", "TART") is none
  expect missing_letter("TREAT", "TREE") == 'E'
  expect missing_letter("TREAT", "TRAP") == 'P'
}
