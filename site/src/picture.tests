import ./samples { Visits, lone_mouse, make_visit }

test "a draft's threads run from its pairs to the same pairs on older words" {
  drawn = Picture(lone_mouse(), "SEAL")
  expect drawn.kites.map(hung => (hung.kite.word, hung.is_draft))
    == [("MOUSE", false), ("SEAL", true)]

  (mouse, seal) = (drawn.kites[0].perch, drawn.kites[1].perch)
  expected = [
    (mouse.point(0.5), layout.ribbon_perch(:moon).point(0.5)),
    (seal.point(1.5), layout.ribbon_perch(:leaf).point(1.5)),
    (seal.point(0.5), mouse.point(3.5)),
  ]
  expect drawn.threads.size == 3
  for i, (from, to) in expected {
    expect drawn.threads[i].from.distance_to(from) < 18.0
      and drawn.threads[i].to.distance_to(to) < 18.0
  }
}

test "there's no draft once today's kite is up" {
  var grown = lone_mouse()
  grown.fly("SEAL")
  expect Picture(grown, "SELF").kites.map(hung => hung.kite.word) == ["MOUSE", "SEAL"]
}

test "after any visits, each kite that's up and each knot is drawn once" (visits: Visits) {
  var grown = lone_mouse()
  for visit in visits { make_visit(edit grown, visit) }

  drawn = Picture(grown, "")
  hanging = drawn.kites.filter(hung => hung.kite.is_up() and not hung.is_draft)
  expect hanging.map(hung => hung.kite) == grown.kites.filter(kite => kite.is_up())
  expect drawn.threads.map(thread => thread.knot) == grown.knots
}
