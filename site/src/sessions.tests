// Drawn sessions in two tabs, in which the page has to keep its promises after every step.
import json
import random
import test_tabs { BrowserTab, css, open_tab, wait }
import ./backup
import ./samples { chosen_word, march }
import ./tree { Tree, visited }
import ./visits { back_up, fly, fly_mouse_and_self }

with test_tabs

type Step = fly | spell | reload | next_day | fill | make_room

// The steps are listed as often as they should be drawn.
const steps: List<Step> = [
  :fly, :fly, :fly, :fly, :spell, :reload, :next_day, :next_day, :fill, :fill, :make_room,
  :make_room,
]

data Session { tabs: List<BrowserTab>, today: Int = march(5), is_full: Bool = false }

// Each kite's word and date.
type Album = List<(Text, Int)>

fn album_of(tree: Tree) -> Album { tree.kites.map(kite => (kite.word, Int(kite.flown_on))) }

fn tree_in(tab: BrowserTab) -> Tree { backup.read(back_up(tab)) else panic("that's no backup") }

fn saved_album(tab: BrowserTab) -> Album {
  text = tab.stored(:unsent, "tree") else return []
  album_of(json.try_decode<Tree>(text) else return [])
}

fn Session.take_step(edit self, step: Step, tab: BrowserTab, choice: u8) {
  match step {
    :fly => if chosen_word(visited(tree_in(tab), @today), choice) is some(word) {
      fly(tab, word)
      album = album_of(tree_in(tab))
      expect album.has((word, @today))
      if not @is_full { expect saved_album(tab) == album }
    }
    :spell => if tab.count(css(".tile")) > 0 { tab.type("Today’s word", "a") }
    :reload => tab.reload()
    :next_day => {
      wait(24h)
      @today += 1
    }
    :fill | :make_room => {
      @is_full = step == :fill
      tab.set_storage_full(@is_full)
    }
  }
}

test "in any session, a kite is saved if there's room, and a tab with none unsaved follows the save" {
  set_time_limit(300s)
  var dice = random.new(each(0..12))
  var session = Session { tabs: [fly_mouse_and_self(), open_tab("/")] }
  var albums = session.tabs.map(tab => album_of(tree_in(tab)))
  for _ in 0..30 {
    (step, actor) = (steps[dice.below(steps.size)], dice.below(2))
    was_saved = saved_album(session.tabs[0])
    session.take_step(step, session.tabs[actor], u8(dice.below(256)))

    saved = saved_album(session.tabs[0])
    for number, tab in session.tabs {
      (was, album) = (copy albums[number], album_of(tree_in(tab)))
      if was == was_saved and (step != :fly or number != actor) { expect album == saved }
      albums[number] = album
    }
  }
}
