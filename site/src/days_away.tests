// Which days count as visits, and so which winds blow, on the page and in the backups that it
// saves.
import json
import test_tabs { BrowserTab, css, open_blank_tab, open_tab, wait }
import ./browsing {
  album, back_up, come_back, expect_march_6, fly_mouse_and_self, kites_drawn, look_back, open_late,
  open_with, restore_elsewhere, text_of, title_and_tally, wait_for_a_minute_past_midnight,
}
import ./samples { after_its_wind, lone_mouse, march, mouse_and_self, self_just_flown, visited_on }
import ./tree { Tree, visited }

with test_tabs

const proviso = "Tonight’s wind blows only if you spell or reload today."

test "a night's wind blows at the next day's visit, and not at a reload" {
  tab = open_with(mouse_and_self())
  tab.reload()
  tab.reload()
  expect tab.texts(css(".ribbon")) == ["RAIN", "LEAF", "MOON", "LARK", "NEST"]
  expect kites_drawn(tab) == ["MOUSE", "SELF"] and tab.count(css(".thread")) == 2
  expect kites_drawn(come_back(tab, 1)) == []
}

test "a visit brings its night's wind even if no kite is flown" {
  tab = come_back(come_back(open_with(lone_mouse()), 1), 9)
  expect text_of(tab, "#news")
    == "After your visit on Mar 6, the M wind took MOUSE. The air has been still since."
}

test "a month away does no damage" {
  expect kites_drawn(come_back(open_with(lone_mouse()), 31)) == ["MOUSE"]
}

test "a page that's left open counts as days away" {
  tab = open_with(lone_mouse())
  wait(48h)
  tab.reload()
  expect kites_drawn(tab) == ["MOUSE"]
}

test "a page that's left alone shows each day, but meets only the last visit's wind" {
  set_time_limit(120s)
  tab = open_late(self_just_flown())
  wait_for_a_minute_past_midnight()
  expect_march_6(tab)

  // Neither of these is a visit, so the M wind, which would take both kites, never blows.
  tab.hide()
  tab.show()
  expect album(tab).size == 2
  wait(24h)
  for _ in 0..2 {
    expect title_and_tally(tab) == "Sunday, March 7, 2027: 2 kites, held by 2 knots"
    expect text_of(tab, "#news")
      == "After your visit on Mar 5, the C wind took no kite. The air has been still since."
    tab.reload()
  }

  expect tab.stored(:unsent, "tree") == json.encode(visited(self_just_flown(), march(7)))
}

test "spelling makes a visit of the day, so its wind blows though no kite is flown" {
  tab = open_late(self_just_flown())
  wait_for_a_minute_past_midnight()
  match each("key", "tile", "hint") {
    "key" => tab.press_in("Hint", "f")
    "tile" => tab.click(css(".tile", text: "F"))
    else => tab.click("Hint")
  }

  expect tab.value("Today’s word").size == 1
  expect text_of(come_back(tab, 1), "#news") == "Last night’s M wind took MOUSE and SELF."
}

test "spelling from a rack whose day is over visits no day" {
  set_time_limit(120s)
  tab = open_late(self_just_flown())
  wait(24h + 11s)
  tab.type("Today’s word", "ale")
  expect text_of(tab, "#day") == "Saturday, March 6, 2027"
  tab.press("enter")
  expect title_and_tally(tab) == "Sunday, March 7, 2027: 2 kites, held by 2 knots"
  expect tab.stored(:unsent, "tree") == json.encode(after_its_wind(self_just_flown()))
}

test "a tab that's loaded in the background is no visit until it's shown" {
  tab = open_with(mouse_and_self())
  tab.hide()
  wait(24h)
  tab.reload()
  expect tab.stored(:unsent, "tree") == json.encode(mouse_and_self())
  tab.show()
  expect kites_drawn(tab) == [] and tab.texts(css(".leaving text")) == ["MOUSE", "SELF"]
  expect tab.stored(:unsent, "tree") == json.encode(visited(mouse_and_self(), march(7)))
}

test "a first visit brings no wind from the day when its tab was loaded in the background" {
  tab = open_blank_tab()
  tab.hide()
  tab.visit("/")
  wait(24h)
  tab.show()
  expect tab.stored(:unsent, "tree") == json.encode(Tree(march(2)))
}

test "a backup brings the wind of the day on show only if that day was visited" {
  (typed, tally, news) = each(
    ("", "2 kites, held by 2 knots", "After your visit on Mar 5, the C wind took no kite."),
    (
      "f",
      "Nothing hangs here but the ribbons on the branches.",
      "After your visit on Mar 6, the M wind took MOUSE and SELF.",
    ),
  )
  tab = fly_mouse_and_self()
  wait(24h)
  if not typed.is_empty() { tab.type("Today’s word", typed) }
  file = back_up(tab)
  expect tab.downloads().map(saved => saved.name) == ["kite-a-day-2027-03-06.json"]

  tab.close()
  wait(24h * 14)
  fresh = restore_elsewhere(file)
  expect text_of(fresh, "#tally") == tally and text_of(fresh, "#news").starts_with(news)
}

test "every tab says that tonight's wind waits for a visit, until there has been one" {
  set_time_limit(120s)
  is_typed = each(true, false)
  tabs = [fly_mouse_and_self(), open_tab("/")]
  for tab in tabs { expect not tab.is_visible(proviso) }
  wait(24h)
  tabs[0].click("Practice")
  expect not tabs[0].is_visible(proviso)
  tabs[0].click("My tree")
  for tab in tabs { expect tab.is_visible(proviso) }

  if is_typed { tabs[0].type("Today’s word", "f") }
  for tab in tabs { expect tab.is_visible(proviso) != is_typed }
  wait(24h)
  tally = if is_typed {
    "Nothing hangs here but the ribbons on the branches."
  } else {
    "2 kites, held by 2 knots"
  }

  for tab in tabs {
    expect text_of(tab, "#tally") == tally and tab.is_visible(proviso)
  }
}

table Pastime | is_visit: Bool {
  only_look   | false
  practice    | false
  look_back   | false
  spell       | true
  reload      | true
}

// A look back is left on, so that the next day's wind isn't saved.
fn spend_day(tab: BrowserTab, pastime: Pastime) {
  if pastime != :only_look and tab.is_visible("Back to today") { tab.click("Back to today") }
  match pastime {
    :only_look => {}
    :practice => for button in ["Practice", "Hint", "My tree"] { tab.click(button) }
    :look_back => look_back(tab)
    :spell => tab.type("Today’s word", "a")
    :reload => tab.reload()
  }
}

test "however its days were spent, a restored backup is the tree that its own page then has" {
  set_time_limit(120s)
  tab = fly_mouse_and_self()
  var visits: List<(Int, Str)> = [(4, "MOUSE"), (5, "SELF")]
  for day, pastime in [each(Pastime.all), each(Pastime.only_look, Pastime.spell)] {
    wait(24h)
    spend_day(tab, pastime)
    if pastime.is_visit { visits.push((6 + day, "")) }
  }

  file = back_up(tab)
  home = come_back(tab, 2)
  expected = json.encode(visited_on(visits + [(9, "")]))
  expect home.stored(:unsent, "tree") == expected
  expect restore_elsewhere(file).stored(:unsent, "tree") == expected
}

test "however a day is spent, the wind that another tab announces outright is the one that blows" {
  set_time_limit(120s)
  tab = fly_mouse_and_self()
  witness = open_tab("/")
  wait(24h)
  spend_day(tab, each(Pastime.all))
  expect text_of(witness, "#night").ends_with("takes MOUSE and SELF.")
  is_announced = not witness.is_visible(proviso)
  wait(24h)
  expect kites_drawn(witness).is_empty() == is_announced
}
