fn shared(word: Str, older: Str) -> List<Text> {
  knots_between(1, word, :kite(0), older).map(knot => knot.pair.text())
}

test "a tail catches at each pair that it shares" {
  expect shared("STREAM", "MEADOW") == ["EA"]
  expect shared("TRAINS", "RAIN") == ["RA", "AI", "IN"]
}

test "letters have to be side by side, and in the same order" {
  expect shared("TEN", "NET") == []
  expect shared("RUN", "RAIN") == []
  expect shared(each("", "R"), "RAIN") == []
}

test "a pair that comes twice makes one knot" { expect shared("BANANA", "NANNAN") == ["AN", "NA"] }

test "the wind frays a knot by either of its letters" {
  knots = knots_between(0, "TRAINS", :branch(:rain), "RAIN")
  expect unfrayed(knots, 'A').map(knot => knot.pair.text()) == ["IN"]
  expect unfrayed(knots, 'T') == knots
}
