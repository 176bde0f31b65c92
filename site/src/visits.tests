// Steps that the page tests share.
import json
import test_tabs { BrowserTab, css, open_blank_tab, open_tab, wait }
import ./samples { march }
import ./tree { Tree }

// Opens the page on the tree's own day, with that tree saved.
pub fn open_with(saved: Tree) -> BrowserTab { open_on(saved.today, saved) }

pub fn open_on(day: Int, saved: Tree) -> BrowserTab {
  tab = open_blank_tab()
  wait(24h * (day - march(1)))

  // A test can't write to `:unsent` before the page has loaded, so the page carries this over.
  tab.store(:local, "tree", json.encode(saved))
  tab.visit("/")
  tab
}

// Flies MOUSE on March 4 and SELF on March 5, and leaves the page open.
pub fn fly_mouse_and_self() -> BrowserTab {
  first = come_back(open_blank_tab(), 3)
  fly(first, "mouse")
  tab = come_back(first, 1)
  fly(tab, "self")
  tab
}

pub fn come_back(tab: BrowserTab, days: Int) -> BrowserTab {
  tab.close()
  wait(24h * days)
  open_tab("/")
}

// Opens the page again five hours to the west, where it may still be yesterday.
pub fn travel_west(tab: BrowserTab) -> BrowserTab {
  tab.close()
  abroad = open_blank_tab()
  abroad.set_time_zone("America/New_York")
  abroad.visit("/")
  abroad
}

pub fn fly(tab: BrowserTab, word: Str) {
  tab.type("Today’s word", word)
  tab.click("Fly this kite")
}

pub fn text_of(tab: BrowserTab, selector: Str) -> Text { tab.texts(css(selector)).join("") }

pub fn kites_drawn(tab: BrowserTab) -> List<Text> { tab.texts(css("#scene .kite text")) }

pub fn title_and_tally(tab: BrowserTab) -> Text {
  "{text_of(tab, "#day")}: {text_of(tab, "#tally")}"
}

pub fn look_back(tab: BrowserTab) {
  for button in ["Album", "Look back"] { tab.click(button) }
}

// Opens a kite's day from its row in the album.
pub fn open_day(tab: BrowserTab, word: Str) {
  tab.click("Album")
  tab.click(css(".row-link", text: word))
}

pub fn last_download(tab: BrowserTab) -> Text {
  file = tab.downloads().last() else panic("nothing was downloaded")
  file.text()
}

// Saves a backup from the album, and gives its text.
pub fn back_up(tab: BrowserTab) -> Text {
  for button in ["Album", "Save a backup", "Close the album"] { tab.click(button) }
  last_download(tab)
}

// Restores a backup in a browser that has none of the site's data.
pub fn restore_elsewhere(contents: [u8]) -> BrowserTab {
  tab = open_tab("/", browser: "phone")
  choose_file(tab, contents)
  tab
}

pub fn choose_file(tab: BrowserTab, contents: [u8]) {
  tab.add_file("chosen.json", "application/json", contents)
  place = if tab.is_visible("Close the album") { ".album" } else { ".desk" }
  tab.type(css("{place} input[type=file]"), "chosen.json")
}
