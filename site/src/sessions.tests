// Drawn sessions in two tabs, in which the page has to keep its promises after every step.
import json
import random
import test_tabs { BrowserTab, css, open_tab, wait }
import ./backup
import ./dictionary
import ./samples { Visit, chosen_word, make_visit, march }
import ./tree { Tree }
import ./visits { choose_file, fly, fly_mouse_and_self, last_download }

with test_tabs

// How often each step is drawn.
table Step  | weight: Size {
  fly       | 6
  spell     | 1
  reload    | 1
  next_day  | 3
  fill      | 2
  make_room | 2
  dismiss   | 1
  damage    | 1
  restore   | 1
}

data Session { tabs: List<BrowserTab>, today: Int = march(5), is_full: Bool = false }

// An album is each kite's word and date, oldest first.
fn entry(word: Str, day: Int) -> Text { "{word} Mar {day - march(0)}, 2027" }

fn album_in(tab: BrowserTab) -> List<Text> {
  tab.click("Album")
  rows = tab.texts(css("tbody tr"))
  tab.click("Close the album")
  rows.map(row => row.words().list()[..4].join(" ")).reversed()
}

fn album_of(tree: Tree?) -> List<Text> {
  (tree else return []).kites.map(kite => entry(kite.word, kite.flown_on))
}

fn saved_album(tab: BrowserTab) -> List<Text> {
  album_of(json.try_decode<Tree>(tab.stored(:unsent, "tree") else return []))
}

// The album of the backup that the newest notice of a loss offers.
fn album_offered(tab: BrowserTab) -> List<Text> {
  tab.click(css(".loss:last-child button", text: "Save a backup"))
  album_of(backup.read(last_download(tab)))
}

fn without(album: [Text], others: [Text]) -> List<Text> {
  album.filter(kite => not others.has(kite))
}

fn restore_larger_tree(tab: BrowserTab, choice: u8) {
  var grown = Tree(march(1))
  for _ in 0..=album_in(tab).size { make_visit(edit grown, Visit { choice, gap: :next_day }) }

  tab.click("Album")
  choose_file(tab, backup.write(grown))
  if tab.is_visible("Replace my tree") { tab.click("Replace my tree") }
  for button in ["OK", "Close the album"] { tab.click(button) }
}

fn words_of(album: [Text]) -> Set<Text> { Set.of(album.map(kite => Text(kite.cut(' ').0))) }

// Only a kite's word is in capitals.
fn words_named(tab: BrowserTab, notice: Str) -> Set<Text> {
  words = tab.texts(css(notice)).join(" ").replace(",", "").replace(".", "").words().list()
  Set.of(words.filter(word => dictionary.fits_tail(word)).map(word => Text(word)))
}

fn Session.take_step(edit self, step: Step, tab: BrowserTab, choice: u8) {
  match step {
    // A word that catches on a branch can be flown on any tree.
    :fly => if tab.count(css(".tile")) > 0 and chosen_word(Tree(@today), choice) is some(word) {
      fly(tab, word)
      album = album_in(tab)
      expect album.has(entry(word, @today))
      if not @is_full { expect saved_album(tab) == album }
    }
    :spell => if tab.count(css(".tile")) > 0 { tab.type("Today’s word", "a") }
    :reload => tab.reload()
    :next_day => {
      wait(24h)
      @today += 1
    }
    :dismiss => for notice in [".loss:last-child", ".alert"] {
      button = css("{notice} button", text: "Dismiss")
      while tab.count(button) > 0 { tab.click(button) }
    }
    :restore => restore_larger_tree(tab, choice)
    :damage => {
      damaged: Text? = if choice % 2 == 0 { "scribble" } else { none }
      for each_tab in @tabs { each_tab.store(:unsent, "tree", damaged) }
    }
    :fill | :make_room => {
      @is_full = step == :fill
      tab.set_storage_full(@is_full)
    }
  }
}

test "in any session, each tab saves what it can, follows the save, and names each kite at risk" {
  set_time_limit(300s)
  steps = Step.all.flat_map(step => List.filled(step.weight, step))
  var dice = random.new(each(0..12))
  var session = Session { tabs: [fly_mouse_and_self(), open_tab("/")] }
  var albums = session.tabs.map(tab => album_in(tab))
  var given_up = List.filled(2, List<Text>())
  for _ in 0..30 {
    (step, actor) = (steps[dice.below(steps.size)], dice.below(2))
    was_saved = saved_album(session.tabs[0])
    session.take_step(step, session.tabs[actor], u8(dice.below(256)))

    saved = saved_album(session.tabs[0])
    agreed: List<Text> = if step == :restore and not session.is_full {
      without(albums[actor], saved)
    } else {
      []
    }

    for number, tab in session.tabs {
      (was, album) = (copy albums[number], album_in(tab))
      is_own_kite = step == :fly and number == actor
      if was == was_saved and not is_own_kite and step != :damage { expect album == saved }

      unsaved = without(album, saved)
      expect words_named(tab, ".unsaved") == words_of(unsaved)
      expect tab.count(css(".unsaved button", text: "Save a backup")) == min(unsaved.size, 1)

      dropped = without(was, album + agreed)
      if number == actor and step is :reload | :dismiss {
        given_up[number] = []
      } else {
        given_up[number] = without(given_up[number], album) + dropped
        if not dropped.is_empty() { expect album_offered(tab) == was }
      }

      expect words_named(tab, ".loss") == words_of(given_up[number])
      albums[number] = album
    }
  }
}
