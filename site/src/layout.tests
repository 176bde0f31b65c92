fn letters(perch: Perch, count: Size) -> List<Point> {
  List.filled_by(count, letter => perch.point(F64(letter)))
}

test "every letter is inside the picture, and clear of every other word" {
  count = each(0, 1, 5, 12, 25, 60, 150)
  layout = Layout(List.filled_by(count, kite => kite))
  expect layout.perches.size == count

  var taken = Branch.all.flat_map(branch => letters(ribbon_perch(branch), 4))
  for _, perch in layout.perches {
    for point in letters(perch, 7) {
      expect 10.0 < point.x < width - 10.0 and 10.0 < point.y < height - 100.0
      expect taken.all(other => other.distance_to(point) > 20.0 * min(layout.scale, 1.2))
    }

    taken.append(letters(perch, 7))
  }
}

test "a new kite moves no other while there's room" {
  expect Layout([0, 1, 2]).perches.values()[..2] == Layout([0, 1]).perches.values()
}

test "a knot is between its two letters" {
  perch = ribbon_perch(:leaf)
  knot = perch.knot_point("LEAF", Pair { first: 'E', second: 'A' })
  expect knot.distance_to(perch.point(1.0).toward(perch.point(2.0), 0.5)) < 1.0
}
