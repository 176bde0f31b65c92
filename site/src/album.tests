import test_tabs { css, open_tab, role, wait }
import ./browsing { album, come_back, fly, open_late, open_with, travel_west }
import ./order { OrderedTree }
import ./samples { Visit, lone_mouse, make_visit, march, mouse_and_self }
import ./tree { Tree }

with test_tabs

test "the album keeps every kite, and counts no wind for days away" {
  first = open_with(mouse_and_self())
  fly(first, "fail")
  tab = come_back(come_back(come_back(first, 1), 1), 20)
  expect tab.texts(css("#tally")) == ["1 kite, held by 1 knot"]
  expect album(tab) == [
    "FAIL Mar 6, 2027 In the tree 3",
    "SELF Mar 5, 2027 Blew away Mar 6, 2027 1",
    "MOUSE Mar 4, 2027 Blew away Mar 6, 2027 2",
  ]
}

test "the album counts the winds that a kite was up for, though the date goes back" {
  set_time_limit(120s)
  home = open_with(lone_mouse())
  wait(16h)
  home.reload()

  // It's the 5th again. MOUSE has been through that night's wind, and SEAL never will be.
  tab = travel_west(home)
  fly(tab, "seal")
  for _ in 0..2 {
    expect album(tab) == ["SEAL Mar 5, 2027 In the tree 0", "MOUSE Mar 4, 2027 In the tree 2"]
    wait(12h)
    tab.reload()
  }
}

test "sorted by what became of them, a kite that was lost in March comes before one in April" {
  var grown = mouse_and_self()
  grown.visit(march(7))
  grown.fly("BLAME")
  for day in 33..60 { grown.visit(march(day)) }
  tab = open_with(grown)
  for button in ["Album", "Now"] { tab.click(button) }
  expect album(tab, cells: "tr > :nth-child(3)")
    == ["Blew away Mar 6, 2027", "Blew away Mar 6, 2027", "Blew away Apr 19, 2027"]
}

test "an empty album says what it's for, and keys in it spell nothing" {
  tab = open_tab("/")
  tab.click("Album")
  expect tab.has_text(role(:dialog), "Each kite that you fly is kept here")
  tab.press("d")
  tab.click("Close the album")
  expect tab.value("Today’s word") == ""
}

test "the saved picture is an SVG file with the kites in it" {
  tab = open_with(mouse_and_self())
  tab.click("Album")
  tab.click("Save a picture")
  expect tab.downloads().map(file => file.name) == ["kites-2027-03-06.svg"]

  saved = tab.downloads()[0].text()
  expect saved.starts_with("<svg") and saved.contains(`xmlns="http://www.w3.org/2000/svg"`)
  expect saved.contains(">MOUSE<") and saved.contains(">SELF<")
}

test "a saved picture has no trace of the draft, which is still there afterward" {
  set_time_limit(120s)
  tab = open_with(lone_mouse())
  tab.click("The wind on Saturday: M")

  // SEAL would catch on two things, and keep MOUSE from that night's wind.
  for draft in ["", "RXK", "SEAL"] {
    tab.type("Today’s word", draft)
    for button in ["Album", "Save a picture", "Close the album"] { tab.click(button) }
    expect tab.value("Today’s word") == draft and tab.texts(css("g.draft text")).join("") == draft
  }

  pictures = tab.downloads().map(file => file.text())
  expect pictures.size == 3 and pictures.all(saved => saved == pictures[0])
  expect pictures[0].contains(">MOUSE<") and not pictures[0].contains("draft")
}

test "the practice album counts days from its own start" {
  tab = open_tab("/")
  for button in ["Practice", "Start over", "Next day", "Grow a week", "Album"] { tab.click(button) }
  expect album(tab, cells: "tr > :nth-child(2)").join(", ")
    == "day 8, day 7, day 6, day 5, day 4, day 3, day 2"
}

test "each column sorts by its value, over a year of visits, with the kites that are up last" {
  var grown = Tree(march(1))
  for choice in 0..16 {
    make_visit(edit grown, Visit { choice: u8(choice), gap: :a_month_away })
  }

  newest_first = grown.kites.reversed()
  winds = OrderedTree(grown).winds_weathered().reversed()
  tab = open_with(grown)
  tab.click("Album")
  for (heading, kites) in [
    ("Kite", newest_first.sorted_by(kite => kite.word[..])),
    ("Flown", newest_first.sorted_by(kite => kite.flown_on)),
    ("Now", newest_first.sorted_by(kite => (kite.is_up(), kite.lost_on else 0))),
    ("Winds weathered", winds.sorted_indexes((a, b) => a < b).map(at => newest_first[at])),
  ] {
    tab.click(heading)
    expect album(tab, cells: ".name") == kites.map(kite => kite.word)
  }
}

test "a picture that's saved while the wind is still on show has no kite that it took" {
  set_time_limit(120s)
  tab = open_late(mouse_and_self())
  fly(tab, "fail")
  tab.click("Album")
  wait(31s)
  expect tab.count(css(".leaving")) == 2
  tab.click("Save a picture")
  picture = tab.downloads()[0].text()
  expect ["MOUSE", "SELF", "FAIL"].filter(word => picture.contains(">{word}<")) == ["FAIL"]
  expect not picture.contains("gust")
}
