import json
import test_tabs { BrowserTab, css, open_tab, wait }
import ./backup
import ./browsing {
  expect_march_6, fly, kites_drawn, look_back, open_day, open_late, open_on, open_with,
  restore_from_album, text_of, title_and_tally, wait_for_a_minute_past_midnight,
}
import ./samples { after_its_wind, five_kites, march, mouse_and_self, self_just_flown }
import ./tree { visited }

with test_tabs

fn is_looking(tab: BrowserTab) -> Bool { tab.is_visible("Back to today") }

test "Play steps on twice a second, and stops at the last day" {
  tab = open_with(five_kites())
  look_back(tab)
  tab.click("Play")
  wait(250ms)
  for shown in ["March 4", "March 5", "March 6", "March 7"] {
    expect tab.has_text(css("#day"), shown) and tab.is_visible("Pause")
    wait(500ms)
  }

  expect tab.has_text(css("#day"), "March 20") and tab.is_disabled("Play")
  tab.click("Earlier")
  wait(5s)
  expect tab.has_text(css("#day"), "March 7") and tab.is_enabled("Play")
}

test "Play stops when it's paused, when the visitor moves by hand, and when the look ends" {
  tab = open_with(five_kites())
  look_back(tab)
  tab.click("Play")
  wait(750ms)
  (button, shown) =
    each(("Pause", "March 5"), ("Earlier", "March 4"), ("Back to today", "March 20"))
  tab.click(button)
  wait(5s)
  expect tab.has_text(css("#day"), shown) and is_looking(tab) == (button != "Back to today")
}

test "no key spells or flies a word, nothing is saved, and the draft is there afterward" {
  set_time_limit(120s)
  tab = open_on(march(21), saved: json.encode(five_kites()))
  tab.type("Today’s word", "win")
  saved = tab.stored(:unsent, "tree")
  look_back(tab)
  expect tab.count(css(".tile, .forecast, .draft, .gust")) == 0
  for key in ["e", "backspace", "backspace", "enter"] { tab.press(key) }
  tab.click("Play")
  wait(3s)
  tab.click("Back to today")
  expect tab.value("Today’s word") == "WIN" and tab.stored(:unsent, "tree") == saved

  for button in ["Album", "Save a picture", "Close the album"] { tab.click(button) }
  picture = tab.downloads()[0].text()
  expect picture.contains(">HOST<") and not picture.contains(">WIN<")
  tab.click("Fly this kite")
  expect text_of(tab, "#tally") == "4 kites, held by 5 knots"
  expect tab.has_text(css(".note"), "Your fullest tree yet.")
}

test "a look outlasts midnight, saves nothing, and then gives way to the new day" {
  set_time_limit(120s)
  tab = open_with(five_kites())
  open_day(tab, "SELF")
  wait(16h)
  expect tab.has_text(css("#day"), "March 5") and is_looking(tab)
  expect tab.stored(:unsent, "tree") == json.encode(five_kites())
  tab.click("Back to today")
  expect tab.has_text(css("#day"), "March 21") and text_of(tab, ".gust text") == "DDDDDDDDD"
  expect tab.stored(:unsent, "tree") == json.encode(after_its_wind(five_kites()))
}

test "another tab's wind and kite join the past, and the day on show stays" {
  set_time_limit(120s)
  tab = open_with(five_kites())
  open_day(tab, "SELF")
  tab.press_in("MOUSE", "enter")
  wait(16h)
  fly(open_tab("/"), "win")
  expect title_and_tally(tab) == "Friday, March 5, 2027: 2 kites, held by 2 knots"
  expect text_of(tab, ".chain") == "MOUSE MO MOON branch"

  for _ in 0..3 { tab.click("Later") }
  expect title_and_tally(tab) == "Saturday, March 20, 2027: 3 kites, held by 4 knots"
  expect text_of(tab, ".winds li") == "March 20, 2027 The D wind frayed no knot, and took no kite."
  tab.click("Later")
  expect kites_drawn(tab) == ["FAIL", "MILES", "HOST", "WIN"] and tab.is_disabled("Later")
}

test "a reload or switching trees ends the look" {
  tab = open_with(five_kites())
  look_back(tab)
  expect is_looking(tab)
  if each(true, false) {
    tab.reload()
  } else {
    tab.click("Practice")
    expect not is_looking(tab)
    tab.click("My tree")
  }

  expect not is_looking(tab) and tab.has_text(css("#day"), "March 20")
}

test "each restore ends the look, in any tab, and one that's refused doesn't" {
  set_time_limit(120s)
  tab = open_on(march(21), saved: json.encode(mouse_and_self()))
  restorer = if each(true, false) { tab } else { open_tab("/") }
  var six_kites = visited(five_kites(), march(21))
  six_kites.fly("WIN")
  for (brought, is_taken) in [(mouse_and_self(), false), (five_kites(), true), (six_kites, true)] {
    look_back(tab)
    restore_from_album(restorer, backup.write(brought))
    for button in ["OK", "Close the album"] { restorer.click(button) }
    expect is_looking(tab) != is_taken
  }
}

test "starting practice over in another tab ends a look at it, and at no other tree" {
  tab = open_with(five_kites())
  other = open_tab("/")
  other.click("Practice")
  mode = each("My tree", "Practice")
  tab.click(mode)
  look_back(tab)
  other.click("Grow a week")
  expect is_looking(tab)
  for button in ["Start over", "Grow a week"] {
    other.click(button)
    expect is_looking(tab) == (mode == "My tree")
  }
}

test "a tab that only hears of a fresh practice tree once that has kites ends its look too" {
  tab = open_tab("/")
  tab.click("Practice")
  look_back(tab)
  tab.store(:local, "practice", json.encode(five_kites()))
  expect not is_looking(tab)
}

test "the past can be seen by keyboard alone, on a small phone" {
  set_time_limit(120s)
  tab = open_with(five_kites())
  tab.resize(340, 700)
  tab.press_in("Album", "enter")
  expect not tab.overflows_horizontally(css(".album"))
  tab.press_in("SELF’s day, Mar 5, 2027", "enter")
  expect tab.is_focused("Day") and not tab.overflows_horizontally(css("html"))
  expect tab.bounding_box(css("#scene")).y > 0.0 and tab.bounding_box(css("#tally")).y < 680.0
  tab.press("right")
  expect tab.has_text(css("#day"), "March 6")

  // The slider takes the focus from a button that has come to the end of the days.
  for key in ["tab", "enter", "enter"] { tab.press(key) }
  expect tab.has_text(css("#day"), "March 4") and tab.is_focused("Day")
  for key in ["tab", "space"] { tab.press(key) }
  expect tab.is_focused("Pause")
  wait(3s)
  expect tab.has_text(css("#day"), "March 20") and tab.is_focused("Day")

  for key in ["shift+tab", "enter"] { tab.press(key) }
  expect not is_looking(tab) and tab.is_focused(css(".desk"))
}

test "a past day stays on show over midnight" {
  tab = open_late(self_just_flown())
  open_day(tab, "MOUSE")
  wait_for_a_minute_past_midnight()
  expect title_and_tally(tab) == "Thursday, March 4, 2027: 1 kite, held by 1 knot"
  tab.click("Back to today")
  expect_march_6(tab)
}
