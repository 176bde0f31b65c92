// Drawn sessions in two tabs, in which the page has to keep its promises after every step.
import json
import random
import test_tabs { BrowserTab, css, open_tab, wait }
import ./backup
import ./browsing { album, back_up_from, fly, fly_mouse_and_self, restore_from_album }
import ./dictionary
import ./samples { Visit, chosen_word, make_visit, march }
import ./tree { Tree }

with test_tabs

// How often each step is drawn.
table Step  | weight: Size {
  fly       | 6
  spell     | 1
  reload    | 1
  next_day  | 3
  fill      | 2
  make_room | 2
  dismiss   | 1
  damage    | 1
  restore   | 1
}

data Session { tabs: List<BrowserTab>, today: Int = march(5), is_full: Bool = false }

// Kites are compared by their words and dates, oldest first.
fn entry(word: Str, day: Int) -> Text { "{word} Mar {day - march(0)}, 2027" }

fn kites_listed(tab: BrowserTab) -> List<Text> {
  album(tab).map(row => row.words().list()[..4].join(" ")).reversed()
}

fn kites_of(tree: Tree?) -> List<Text> {
  (tree else return []).kites.map(kite => entry(kite.word, kite.flown_on))
}

fn kites_saved(tab: BrowserTab) -> List<Text> {
  kites_of(json.try_decode<Tree>(tab.stored(:unsent, "tree") else return []))
}

// The kites of the backup that the newest notice of a loss offers.
fn kites_offered(tab: BrowserTab) -> List<Text> {
  kites_of(backup.read(back_up_from(tab, ".loss:last-child")))
}

fn without(kites: [Text], others: [Text]) -> List<Text> {
  kites.filter(kite => not others.has(kite))
}

fn restore_larger_tree(tab: BrowserTab, choice: u8) {
  var grown = Tree(march(1))
  for _ in 0..=kites_listed(tab).size { make_visit(edit grown, Visit { choice, gap: :next_day }) }

  restore_from_album(tab, backup.write(grown))
  if tab.is_visible("Replace my tree") { tab.click("Replace my tree") }
  for button in ["OK", "Close the album"] { tab.click(button) }
}

fn words_of(kites: [Text]) -> Set<Text> { Set.of(kites.map(kite => Text(kite.cut(' ').0))) }

// Only a kite's word is in capitals.
fn words_named(tab: BrowserTab, notice: Str) -> Set<Text> {
  words = tab.texts(css(notice)).join(" ").replace(",", "").replace(".", "").words().list()
  Set.of(words.filter(word => dictionary.fits_tail(word)).map(word => Text(word)))
}

fn Session.take_step(edit self, step: Step, tab: BrowserTab, choice: u8) {
  match step {
    // A word that catches on a branch can be flown on any tree.
    :fly => if tab.count(css(".tile")) > 0 and chosen_word(Tree(@today), choice) is some(word) {
      fly(tab, word)
      kites = kites_listed(tab)
      expect kites.has(entry(word, @today))
      if not @is_full { expect kites_saved(tab) == kites }
    }
    :spell => if tab.count(css(".tile")) > 0 { tab.type("Today’s word", "a") }
    :reload => tab.reload()
    :next_day => {
      wait(24h)
      @today += 1
    }
    :dismiss => for notice in [".loss:last-child", ".alert"] {
      button = css("{notice} button", text: "Dismiss")
      while tab.count(button) > 0 { tab.click(button) }
    }
    :restore => restore_larger_tree(tab, choice)
    :damage => {
      damaged: Text? = if choice % 2 == 0 { "scribble" } else { none }
      for each_tab in @tabs { each_tab.store(:unsent, "tree", damaged) }
    }
    :fill | :make_room => {
      @is_full = step == :fill
      tab.set_storage_full(@is_full)
    }
  }
}

test "in any session, each tab saves what it can, follows the save, and names each kite at risk" {
  set_time_limit(300s)
  steps = Step.all.flat_map(step => List.filled(step.weight, step))
  var dice = random.new(each(0..12))
  var session = Session { tabs: [fly_mouse_and_self(), open_tab("/")] }
  var albums = session.tabs.map(tab => kites_listed(tab))
  var given_up = List.filled(2, List<Text>())
  for _ in 0..30 {
    (step, actor) = (steps[dice.below(steps.size)], dice.below(2))
    was_saved = kites_saved(session.tabs[0])
    session.take_step(step, session.tabs[actor], u8(dice.below(256)))

    saved = kites_saved(session.tabs[0])
    agreed: List<Text> = if step == :restore and not session.is_full {
      without(albums[actor], saved)
    } else {
      []
    }

    for number, tab in session.tabs {
      (was, kites) = (copy albums[number], kites_listed(tab))
      is_own_kite = step == :fly and number == actor
      if was == was_saved and not is_own_kite and step != :damage { expect kites == saved }

      unsaved = without(kites, saved)
      expect words_named(tab, ".unsaved") == words_of(unsaved)
      expect tab.count(css(".unsaved button", text: "Save a backup")) == min(unsaved.size, 1)

      dropped = without(was, kites + agreed)
      if number == actor and step is :reload | :dismiss {
        given_up[number] = []
      } else {
        given_up[number] = without(given_up[number], kites) + dropped
        if not dropped.is_empty() { expect kites_offered(tab) == was }
      }

      expect words_named(tab, ".loss") == words_of(given_up[number])
      albums[number] = kites
    }
  }
}
