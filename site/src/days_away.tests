// Which winds blow on a page that's left open, and in the backups that it saves.
import json
import test_tabs { BrowserTab, open_tab, wait }
import ./browsing {
  back_up, come_back, fly_mouse_and_self, kites_drawn, look_back, restore_elsewhere, text_of,
}
import ./samples { visited_on }

with test_tabs

const proviso = "Tonight’s wind blows only if you spell or reload today."

test "a backup brings the wind of the day on show only if that day was visited" {
  (typed, tally, news) = each(
    ("", "2 kites, held by 2 knots", "After your visit on Mar 5, the C wind took no kite."),
    (
      "f",
      "Nothing hangs here but the ribbons on the branches.",
      "After your visit on Mar 6, the M wind took MOUSE and SELF.",
    ),
  )
  tab = fly_mouse_and_self()
  wait(24h)
  if not typed.is_empty() { tab.type("Today’s word", typed) }
  file = back_up(tab)
  expect tab.downloads().map(saved => saved.name) == ["kite-a-day-2027-03-06.json"]

  tab.close()
  wait(24h * 14)
  fresh = restore_elsewhere(file)
  expect text_of(fresh, "#tally") == tally and text_of(fresh, "#news").starts_with(news)
}

test "every tab says that tonight's wind waits for a visit, until there has been one" {
  set_time_limit(120s)
  is_typed = each(true, false)
  tabs = [fly_mouse_and_self(), open_tab("/")]
  for tab in tabs { expect not tab.is_visible(proviso) }
  wait(24h)
  tabs[0].click("Practice")
  expect not tabs[0].is_visible(proviso)
  tabs[0].click("My tree")
  for tab in tabs { expect tab.is_visible(proviso) }

  if is_typed { tabs[0].type("Today’s word", "f") }
  for tab in tabs { expect tab.is_visible(proviso) != is_typed }
  wait(24h)
  tally = if is_typed {
    "Nothing hangs here but the ribbons on the branches."
  } else {
    "2 kites, held by 2 knots"
  }

  for tab in tabs {
    expect text_of(tab, "#tally") == tally and tab.is_visible(proviso)
  }
}

table Pastime | is_visit: Bool {
  only_look   | false
  practice    | false
  look_back   | false
  spell       | true
  reload      | true
}

// A look back is left on, so that the next day's wind isn't saved.
fn spend_day(tab: BrowserTab, pastime: Pastime) {
  if pastime != :only_look and tab.is_visible("Back to today") { tab.click("Back to today") }
  match pastime {
    :only_look => {}
    :practice => for button in ["Practice", "Hint", "My tree"] { tab.click(button) }
    :look_back => look_back(tab)
    :spell => tab.type("Today’s word", "a")
    :reload => tab.reload()
  }
}

test "however its days were spent, a restored backup is the tree that its own page then has" {
  set_time_limit(120s)
  tab = fly_mouse_and_self()
  var visits: List<(Int, Str)> = [(4, "MOUSE"), (5, "SELF")]
  for day, pastime in [each(Pastime.all), each(Pastime.only_look, Pastime.spell)] {
    wait(24h)
    spend_day(tab, pastime)
    if pastime.is_visit { visits.push((6 + day, "")) }
  }

  file = back_up(tab)
  home = come_back(tab, 2)
  expected = json.encode(visited_on(visits + [(9, "")]))
  expect home.stored(:unsent, "tree") == expected
  expect restore_elsewhere(file).stored(:unsent, "tree") == expected
}

test "however a day is spent, the wind that another tab announces outright is the one that blows" {
  set_time_limit(120s)
  tab = fly_mouse_and_self()
  witness = open_tab("/")
  wait(24h)
  spend_day(tab, each(Pastime.all))
  expect text_of(witness, "#night").ends_with("takes MOUSE and SELF.")
  is_announced = not witness.is_visible(proviso)
  wait(24h)
  expect kites_drawn(witness).is_empty() == is_announced
}
