// Tabs that share a sound save, and have room to write it.
import json
import test_tabs { css, open_tab, wait }
import ./backup
import ./browsing {
  album, choose_file, expect_march_6, fly, fly_mouse_and_self, given_up, kites_drawn, open_late,
  open_on, open_with, question, reports, restore_from_album, text_of, too_few,
  wait_for_a_minute_past_midnight, warnings,
}
import ./samples {
  after_its_wind, fail_just_flown, five_kites, lone_mouse, march, other_tree, self_just_flown,
  visited_on,
}
import ./tree { visited }

with test_tabs

test "two tabs share one kite and one wind" {
  set_time_limit(120s)
  first = open_with(lone_mouse())
  second = open_tab("/")
  second.type("Today’s word", "seal")
  fly(first, "self")
  expect kites_drawn(second) == ["MOUSE", "SELF"] and second.count(css(".tile")) == 0

  wait(24h)
  second.reload()
  expect kites_drawn(first) == ["MOUSE", "SELF"] and kites_drawn(second) == ["MOUSE", "SELF"]
}

test "a tab that missed another's kite can't fly a second" {
  tab = open_with(lone_mouse())
  var elsewhere = lone_mouse()
  elsewhere.fly("SELF")
  tab.store(:unsent, "tree", json.encode(elsewhere), is_heard: false)
  fly(tab, "seal")
  expect kites_drawn(tab) == ["MOUSE", "SELF"]
}

test "a tab that missed another's kite keeps it when it shows the next day" {
  tab = open_with(lone_mouse())
  var elsewhere = lone_mouse()
  elsewhere.fly("SELF")
  tab.store(:unsent, "tree", json.encode(elsewhere), is_heard: false)
  wait(24h)
  expect kites_drawn(tab) == ["MOUSE", "SELF"]
  expect tab.stored(:unsent, "tree") == json.encode(after_its_wind(elsewhere))
}

test "two open tabs both show the new day, and share its wind and its kite" {
  first = open_late(self_just_flown())
  second = open_tab("/")
  wait_for_a_minute_past_midnight()
  for tab in [first, second] { expect_march_6(tab) }
  second.type("Today’s word", "fair")
  fly(first, "fail")
  expect second.is_visible("FAIL is in the tree.") and second.count(css(".tile")) == 0
  for tab in [first, second] {
    expect album(tab) == [
      "FAIL Mar 6, 2027 In the tree 0",
      "SELF Mar 5, 2027 In the tree 1",
      "MOUSE Mar 4, 2027 In the tree 2",
    ]
  }
}

test "a tab follows at once when another is the first to see the new day" {
  tab = open_late(self_just_flown())
  wait(11s)
  _ = open_tab("/")
  expect_march_6(tab)
}

test "a kite is flown on the date on show, though a tab on another date saved last" {
  tab = open_late(lone_mouse())
  tab.type("Today’s word", "leaf")
  tab.store(:unsent, "tree", json.encode(visited(lone_mouse(), march(6))), is_heard: false)
  tab.click("Fly this kite")
  expect text_of(tab, "#day") == "Friday, March 5, 2027"
  expect album(tab) == ["LEAF Mar 5, 2027 In the tree 0", "MOUSE Mar 4, 2027 In the tree 2"]
}

test "a tab that slept through another's visit shows the newest tree on the new day" {
  set_time_limit(120s)
  tab = open_late(self_just_flown())
  wait_for_a_minute_past_midnight()
  var elsewhere = visited(self_just_flown(), march(6))
  elsewhere.fly("FAIL")
  tab.store(:unsent, "tree", json.encode(elsewhere), is_heard: false)
  wait(24h)
  expect kites_drawn(tab) == ["FAIL"]
}

test "other tabs follow a restore, and the practice tree is left alone" {
  tab = open_on(march(6))
  other = open_tab("/")
  for button in ["Practice", "My tree"] { other.click(button) }
  other.type("Today’s word", "leaf")
  practice = tab.stored(:local, "practice") else panic("no practice tree was saved")

  choose_file(tab, backup.write(self_just_flown()))
  expect kites_drawn(other) == ["MOUSE", "SELF"] and other.value("Today’s word") == ""
  fly(other, "fail")
  expect kites_drawn(tab) == ["MOUSE", "SELF", "FAIL"]
    and tab.stored(:local, "practice") == practice
}

test "a tab that missed another's kites judges by the newest save" {
  tab = open_on(march(6))
  tab.store(:unsent, "tree", json.encode(other_tree(3)), is_heard: false)
  choose_file(tab, backup.write(fail_just_flown()))
  expect reports(tab) == [too_few(3, 3)]
    and tab.stored(:unsent, "tree") == json.encode(other_tree(3))
}

test "agreeing to drop one kite drops no other, so the page asks again" {
  tab = open_on(march(6))
  fly(tab, "leaf")
  restore_from_album(tab, backup.write(fail_just_flown()))
  tab.store(:unsent, "tree", json.encode(other_tree(2)), is_heard: each(true, false))
  tab.click("Replace my tree")
  expect question(tab)
    .starts_with("The backup has 3 kites, and this album has 2. Of yours, 2 would")
  expect tab.stored(:unsent, "tree") == json.encode(other_tree(2))
  tab.click("Replace my tree")
  expect kites_drawn(tab) == ["MOUSE", "SELF", "FAIL"]
}

test "a kite that another tab flies while the page is asking can get the backup refused" {
  tab = open_on(march(20))
  fly(tab, "host")
  restore_from_album(tab, backup.write(self_just_flown()))
  wait(24h)
  other = open_tab("/")
  for _ in 0..7 { other.click("Hint") }
  other.click("Fly this kite")
  saved = other.stored(:unsent, "tree")

  tab.click("Replace my tree")
  expect reports(tab) == [too_few(2, 2)] and tab.stored(:unsent, "tree") == saved
  expect album(tab, cells: ".name").size == 2 and kites_drawn(tab) == kites_drawn(other)
}

test "a kite that was once dropped by agreement is still named if it's flown again and lost" {
  tab = open_on(march(5))
  other = open_tab("/")
  fly(tab, "leaf")
  restore_from_album(tab, backup.write(visited_on([(1, "FIN"), (2, "MARSH")])))
  for button in ["Replace my tree", "Close the album"] { tab.click(button) }
  fly(tab, "leaf")
  for page in [tab, other] { expect warnings(page) == [] }

  tab.store(:unsent, "tree", json.encode(visited_on([(1, "FIN"), (2, "MARSH"), (5, "")])))
  wait(31s)
  for page in [tab, other] { expect warnings(page) == [given_up("LEAF is")] }
}

test "a kite that's dropped by agreement twice gets no notice either time" {
  set_time_limit(120s)
  tab = open_on(march(5))
  other = open_tab("/")
  visits: List<(Int, Str)> = [(1, "FIN"), (2, "MARSH"), (3, "THINE"), (4, "MOUSE")]
  for (kites, tally) in [(2, "2 kites, held by 2 knots"), (4, "4 kites, held by 6 knots")] {
    fly(tab, "leaf")
    restore_from_album(tab, backup.write(visited_on(visits[..kites])))
    expect question(tab).ends_with("1 would be dropped: LEAF.")
    for button in ["Replace my tree", "Close the album"] { tab.click(button) }
    for page in [tab, other] {
      expect text_of(page, "#tally") == tally and page.count(css(".alert")) == 0
    }
  }
}

test "a tab that's practicing keeps its day and draft through another's restore" {
  set_time_limit(300s)
  tab = fly_mouse_and_self()
  other = open_tab("/")
  for button in ["Practice", "Hint", "Hint", "Hint"] { other.click(button) }
  wait(24h * 15)
  restore_from_album(tab, backup.write(five_kites()))
  expect other.value("Today’s word") == "HAR"
    and text_of(other, "#day") == "Friday, practice day 12"

  other.click("My tree")
  expect text_of(other, "#tally") == "3 kites, held by 4 knots"
  expect other.is_visible("HOST is in the tree.") and other.count(css(".alert")) == 0
}
