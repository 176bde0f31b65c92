// Drawn sessions in two tabs, in which the page has to keep its promises after every step.
import json
import random
import test_tabs { BrowserTab, css, open_tab, wait }
import ./samples { chosen_word, march }
import ./tree { Tree }
import ./visits { fly, fly_mouse_and_self }

with test_tabs

type Step = fly | spell | reload | next_day | fill | make_room

// The steps are listed as often as they should be drawn.
const steps: List<Step> = [
  :fly, :fly, :fly, :fly, :spell, :reload, :next_day, :next_day, :fill, :fill, :make_room,
  :make_room,
]

data Session { tabs: List<BrowserTab>, today: Int = march(5), is_full: Bool = false }

// An album is each kite's word and date, oldest first.
fn entry(word: Str, day: Int) -> Text { "{word} Mar {day - march(0)}, 2027" }

fn album_in(tab: BrowserTab) -> List<Text> {
  tab.click("Album")
  rows = tab.texts(css("tbody tr"))
  tab.click("Close the album")
  rows.map(row => row.words().list()[..4].join(" ")).reversed()
}

fn saved_album(tab: BrowserTab) -> List<Text> {
  text = tab.stored(:unsent, "tree") else return []
  saved = json.try_decode<Tree>(text) else return []
  saved.kites.map(kite => entry(kite.word, kite.flown_on))
}

fn Session.take_step(edit self, step: Step, tab: BrowserTab, choice: u8) {
  match step {
    // A word that catches on a branch can be flown on any tree.
    :fly => if tab.count(css(".tile")) > 0 and chosen_word(Tree(@today), choice) is some(word) {
      fly(tab, word)
      album = album_in(tab)
      expect album.has(entry(word, @today))
      if not @is_full { expect saved_album(tab) == album }
    }
    :spell => if tab.count(css(".tile")) > 0 { tab.type("Today’s word", "a") }
    :reload => tab.reload()
    :next_day => {
      wait(24h)
      @today += 1
    }
    :fill | :make_room => {
      @is_full = step == :fill
      tab.set_storage_full(@is_full)
    }
  }
}

test "in any session, a kite is saved if there's room, and a tab with none unsaved follows the save" {
  set_time_limit(300s)
  var dice = random.new(each(0..12))
  var session = Session { tabs: [fly_mouse_and_self(), open_tab("/")] }
  var albums = session.tabs.map(tab => album_in(tab))
  for _ in 0..30 {
    (step, actor) = (steps[dice.below(steps.size)], dice.below(2))
    was_saved = saved_album(session.tabs[0])
    session.take_step(step, session.tabs[actor], u8(dice.below(256)))

    saved = saved_album(session.tabs[0])
    for number, tab in session.tabs {
      (was, album) = (copy albums[number], album_in(tab))
      if was == was_saved and (step != :fly or number != actor) { expect album == saved }
      albums[number] = album
    }
  }
}
