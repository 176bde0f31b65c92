import json
import test_tabs
import ./backup
import ./browsing {
  album, choose_file, come_back, open_late, open_on, open_with, restore_from_album,
  wait_for_a_minute_past_midnight,
}
import ./past { Past }
import ./samples {
  Gap, Visit, Visits, after_its_wind, as_first_released, clock_put_back, done_after_its_wind,
  first_release_json, five_kites, five_kites_edited, make_visit, march, mouse_and_self, visited_on,
}

test "the order is exact if the clock never went back" (visits: Visits) {
  var grown = Tree(march(8))
  for visit in visits {
    if visit.gap.days >= 0 { make_visit(edit grown, visit) }
  }

  expect filled_in(as_first_released(grown)) == grown
}

test "whatever the clock did, and whichever release flew each kite, there's a past" (
  visits: Visits,
  later_visits: Visits,
) {
  var grown = Tree(march(8))
  for visit in visits { make_visit(edit grown, visit) }
  grown = as_first_released(grown)
  expect Past.of(OrderedTree(grown)) is not none

  for visit in later_visits { make_visit(edit grown, visit) }
  expect Past.of(OrderedTree(grown)) is not none
}

// Without its short cuts, the search ran out of tries on trees like these.
test "there's a past though the clock went back again and again" {
  gaps: List<Gap> = each(
    [:a_day_back, :five_back, :five_back, :five_back, :a_day_missed, :five_back, :five_back]
      + List.filled(7, Gap.next_day),
    List.filled_by(600, visit => if visit % 10 == 9 { Gap.five_back } else { :next_day }),
  )
  var grown = Tree(march(8))
  for number, gap in gaps {
    choice: u8? = if number == 4 or 7 <= number < 14 { none } else { u8.wrap(number / 6) }
    make_visit(edit grown, Visit { choice, gap })
  }

  expect Past.of(OrderedTree(as_first_released(grown))) is not none
}

test "the order is found from the dates, or else from the knots" {
  grown = each(
    five_kites(),
    clock_put_back(),
    done_after_its_wind(),
    // Only the date of the latest visit shows that THINE came after these winds.
    visited_on([(1, "DEFINE"), (4, ""), (5, ""), (6, ""), (3, "THINE")]),
  )
  expect filled_in(as_first_released(grown)) == grown
}

test "the first release's own save, whose clock went back twice, gets its order" {
  saved = json.try_decode<Tree>(first_release_json) else panic("the tree was refused")
  expect filled_in(saved).kites.map(kite => kite.winds_before else 99) == [0, 1, 2, 3, 3]
}

test "a tree that no order leads to is left as it was" {
  earlier = as_first_released(five_kites_edited())
  expect filled_in(earlier) == earlier and Past.of(OrderedTree(earlier)) is none
}

test "a kite has weathered each wind that left it up, and no other" (visits: Visits) {
  var tree = Tree(march(8)), tallies = List<Int>()
  for visit in visits {
    winds = tree.blown.size
    make_visit(edit tree, visit)
    tallies.grow_by(tree.kites.size - tallies.size, 0)
    for number, kite in tree.kites {
      if tree.blown.size > winds and kite.is_up() { tallies[number] += 1 }
    }

    expect OrderedTree(tree).winds_weathered() == tallies
  }
}

test "the first release's kites have their winds counted, if no clock went back" (visits: Visits) {
  var grown = mouse_and_self()
  for visit in visits {
    if visit.gap.days >= 0 { make_visit(edit grown, visit) }
  }

  // This is as if the search had found nothing, so that only the dates are left to go by.
  unordered = OrderedTree { tree: as_first_released(grown) }
  expect unordered.winds_weathered() == OrderedTree(grown).winds_weathered()
}

test "the order of the first release's kites is saved with the first change" with test_tabs {
  grown = done_after_its_wind()
  tab = open_with(as_first_released(grown))
  expect tab.stored(:unsent, "tree") == json.encode(as_first_released(grown))
  expect come_back(tab, 1).stored(:unsent, "tree") == json.encode(visited(grown, march(2)))
}

test "a first release's tree has its order saved with the wind that an open page brings"
    with test_tabs {
  grown = visited(done_after_its_wind(), march(2))
  tab = open_late(as_first_released(grown))
  wait_for_a_minute_past_midnight()
  expect tab.stored(:unsent, "tree") == json.encode(after_its_wind(grown))
}

test "a restore saves the order of the first release's kites" with test_tabs {
  tab = open_on(march(5))
  choose_file(tab, backup.write(as_first_released(done_after_its_wind())))
  expect tab.stored(:unsent, "tree") == json.encode(visited(done_after_its_wind(), march(5)))
}

test "if no order is found, the album counts the winds by their dates" with test_tabs {
  tab = open_on(march(21))
  restore_from_album(tab, backup.write(as_first_released(five_kites_edited())))
  expect tab.is_visible("This tree's past can't be shown.")
  expect album(tab, cells: ".name") == ["HOST", "MILES", "FAIL", "SELF", "MOUSE"]
  expect album(tab, cells: "tr > :last-child") == ["1", "3", "4", "1", "2"]
}
