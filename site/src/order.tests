import json
import ./past { Past }
import ./samples {
  Visits, as_first_released, clock_put_back, done_after_its_wind, five_kites, five_kites_edited,
  make_visit, march, visited_on,
}

const first_release: Str = embed "saves/first_release.json"

test "the order is exact if the clock never went back" (visits: Visits) {
  var grown = Tree(march(8))
  for visit in visits {
    if visit.gap.days >= 0 { make_visit(edit grown, visit) }
  }

  expect filled_in(as_first_released(grown)) == grown
}

test "whatever the clock did, and whichever release flew each kite, there's a past" (
  visits: Visits,
  later_visits: Visits,
) {
  var grown = Tree(march(8))
  for visit in visits { make_visit(edit grown, visit) }
  grown = as_first_released(grown)
  expect Past.of(filled_in(grown)) is not none

  for visit in later_visits { make_visit(edit grown, visit) }
  expect Past.of(filled_in(grown)) is not none
}

test "the order is found from the dates, or else from the knots" {
  grown = each(
    five_kites(),
    clock_put_back(),
    done_after_its_wind(),
    // Only the date of the latest visit shows that THINE came after these winds.
    visited_on([(1, "DEFINE"), (4, ""), (5, ""), (6, ""), (3, "THINE")]),
  )
  expect filled_in(as_first_released(grown)) == grown
}

test "the first release's own save, whose clock went back twice, gets its order" {
  saved = json.try_decode<Tree>(first_release) else panic("the tree was refused")
  expect filled_in(saved).kites.map(kite => kite.winds_before else 99) == [0, 1, 2, 3, 3]
}

test "a tree that no order leads to is left as it was" {
  earlier = as_first_released(five_kites_edited())
  expect filled_in(earlier) == earlier and Past.of(earlier) is none
}
