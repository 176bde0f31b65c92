// What the page tests do and read, with one helper for each job.
import json
import test_tabs { BrowserTab, css, open_blank_tab, open_tab, wait }
import ./backup
import ./samples { march }
import ./tree { Tree }

// Opens the page on `day`, in a browser that has nothing but the `saved` text. A test can't write
// to `:unsent` before the page has loaded, so that's left where an earlier release would leave it.
pub fn open_on(day: Int, saved: Text? = none, is_full: Bool = false) -> BrowserTab {
  tab = open_blank_tab()
  wait(24h * (day - march(1)))
  if saved is some(text) { tab.store(:local, "tree", text) }
  if is_full { tab.set_storage_full(true) }
  tab.visit("/")
  tab
}

// Opens the page on the tree's own day, with that tree saved.
pub fn open_with(tree: Tree) -> BrowserTab { open_on(tree.today, saved: json.encode(tree)) }

// Opens the page ten seconds before the tree's day ends.
pub fn open_late(saved: Tree) -> BrowserTab {
  blank = open_blank_tab()
  wait(15h - 10s)
  blank.close()
  open_with(saved)
}

// It goes with `open_late`.
pub fn wait_for_a_minute_past_midnight() { wait(70s) }

// Flies MOUSE on March 4 and SELF on March 5, and leaves the page open.
pub fn fly_mouse_and_self() -> BrowserTab {
  first = open_on(march(4))
  fly(first, "mouse")
  tab = come_back(first, 1)
  fly(tab, "self")
  tab
}

// Plays the visits of `samples.five_kites`, and leaves the page open on March 20.
pub fn fly_five_kites() -> BrowserTab {
  var tab = fly_mouse_and_self()
  for (days, word) in [(1, "fail"), (1, "miles"), (3, ""), (10, "host")] {
    tab = come_back(tab, days)
    if not word.is_empty() { fly(tab, word) }
  }

  tab
}

pub fn come_back(tab: BrowserTab, days: Int) -> BrowserTab {
  tab.close()
  wait(24h * days)
  open_tab("/")
}

// Opens the page again five hours to the west, where it may still be yesterday.
pub fn travel_west(tab: BrowserTab) -> BrowserTab {
  tab.close()
  abroad = open_blank_tab()
  abroad.set_time_zone("America/New_York")
  abroad.visit("/")
  abroad
}

pub fn fly(tab: BrowserTab, word: Str) {
  tab.type("Today’s word", word)
  tab.click("Fly this kite")
}

pub fn text_of(tab: BrowserTab, selector: Str) -> Text { tab.texts(css(selector)).join("") }

pub fn kites_drawn(tab: BrowserTab) -> List<Text> { tab.texts(css("#scene .kite text")) }

pub fn title_and_tally(tab: BrowserTab) -> Text {
  "{text_of(tab, "#day")}: {text_of(tab, "#tally")}"
}

// The page as it is on the morning after MOUSE and SELF were flown.
pub fn expect_march_6(tab: BrowserTab) {
  expect title_and_tally(tab) == "Saturday, March 6, 2027: 2 kites, held by 2 knots"
  expect text_of(tab, "#news") == "Last night’s C wind took no kite."
  expect text_of(tab, ".tile") == "EWUAAIFLR" and tab.value("Today’s word") == ""
  expect tab.is_visible("The wind tonight: M")
}

// The album's rows, newest first, or just some `cells` of each. It's left open or closed, as it
// was.
pub fn album(tab: BrowserTab, cells: Str = "tr") -> List<Text> {
  is_closed = tab.count(css(".album")) == 0
  if is_closed { tab.click("Album") }
  texts = tab.texts(css("tbody {cells}"))
  if is_closed { tab.click("Close the album") }
  texts
}

pub fn warnings(tab: BrowserTab) -> List<Text> { tab.texts(css("[role=alert] > p")) }

pub fn look_back(tab: BrowserTab) {
  for button in ["Album", "Look back"] { tab.click(button) }
}

// Opens a kite's day from its row in the album.
pub fn open_day(tab: BrowserTab, word: Str) {
  tab.click("Album")
  tab.click(css(".row-link", text: word))
}

fn last_download(tab: BrowserTab) -> Text {
  file = tab.downloads().last() else panic("nothing was downloaded")
  file.text()
}

// Saves a backup from the album, and gives its text.
pub fn back_up(tab: BrowserTab) -> Text {
  for button in ["Album", "Save a backup", "Close the album"] { tab.click(button) }
  last_download(tab)
}

// Saves the backup that a notice offers, and gives its text.
pub fn back_up_from(tab: BrowserTab, notice: Str) -> Text {
  tab.click(css("{notice} button", text: "Save a backup"))
  last_download(tab)
}

pub fn words_in(file: Str) -> List<Text> {
  (backup.read(file) else panic("that's no backup")).kites.map(kite => kite.word)
}

// Restores from the album, and leaves that open.
pub fn restore_from_album(tab: BrowserTab, contents: [u8]) {
  tab.click("Album")
  choose_file(tab, contents)
}

// Restores a backup in a browser that has none of the site's data.
pub fn restore_elsewhere(contents: [u8]) -> BrowserTab {
  tab = open_tab("/", browser: "phone")
  choose_file(tab, contents)
  tab
}

pub fn choose_file(tab: BrowserTab, contents: [u8]) {
  tab.add_file("chosen.json", "application/json", contents)
  place = if tab.is_visible("Close the album") { ".album" } else { ".desk" }
  tab.type(css("{place} input[type=file]"), "chosen.json")
}

// What the page asks before a restore drops a kite.
pub fn question(tab: BrowserTab) -> Text { text_of(tab, "dialog.confirm h2 + p") }

// What the page says of how a restore went.
pub fn reports(tab: BrowserTab) -> List<Text> { tab.texts(css(".toast > :first-child")) }

pub fn too_few(in_backup: Int, in_album: Int) -> Text {
  "The backup has {in_backup} kites, and this album has {in_album}. A backup is only restored if it has more."
}

pub fn no_room_to_restore() -> Text {
  "The backup couldn't be saved in this browser, so your tree is as it was."
}

// The notice of kites that were given up, where `subject` is such as "FAIL is".
pub fn given_up(subject: Str) -> Text {
  "{subject} no longer in the album, since another tab saved a different tree."
}
