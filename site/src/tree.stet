// The tree, and the rules of the game. Only two things change what hangs in it: a kite is flown, by
// `fly`, and a night's wind blows, by `blow_if_due`. A `visit` lets that wind blow, and moves the
// tree on to a new day. `fly_on` and `grow` only put these together.
import json { Json }
import time { DayNumber }
import ./almanac
import ./dictionary
import ./knots { Hold, Knot, Pair, has_pair, pairs_of, unfrayed }
import ./steps
import ./support { held_knots, is_supported }

part tree/terms, tree/saved, tree/first_release

pub data Kite is Json {
  word: Text,
  flown_on: DayNumber,
  // The day whose night took it.
  lost_on: DayNumber? = none,
  // How many winds had blown before it was flown. Its date can't say, since a clock may be put
  // back. Earlier releases didn't save this.
  winds_before: Size? = none,
}

pub fn Kite.is_up(self) -> Bool { @lost_on is none }

pub type Tree {
  // The day that the tree stands at. Only a visit moves it, and not the clock.
  pub readonly today: DayNumber,
  // Every kite that was ever flown, oldest first.
  pub readonly kites: List<Kite>,
  // The knots that are still whole.
  pub readonly knots: List<Knot>,
  // The days whose wind has blown.
  pub readonly blown: List<DayNumber>,
}
  // A kite stays exactly when some chain of unbroken knots joins it to a branch.
  claim every number in 0..@kites.size { @kites[number].is_up() == is_supported(@knots, number) }
  // Knots only join kites that are up, so one that has blown away can't come back.
  claim every knot in @knots { are_ends_up(@kites, knot) }
  // Each date allows one kite.
  claim has_one_a_day(@kites)
  // Every tail is 3 to 7 capitals. It needn't be in the word list, which may lose a word one day.
  claim every kite in @kites { dictionary.fits_tail(kite.word) }
  // A knot's pair is in both of the words that it joins.
  claim every knot in @knots { is_shared(@kites, knot) }
  // No knot is there twice.
  claim @knots.all_distinct(knot => knot)
  // Nor is one there again from its other end, or tied from a kite to itself.
  claim every knot in @knots { knot.is_from_younger() }
  // Each date's wind blows once, and a kite is only lost to a wind that blew.
  claim @blown.all_distinct(day => day)
  claim every kite in @kites {
    if kite.lost_on is some(night) { @blown.has(night) }
  }

  // Nothing that happens to a tree undoes its past.
  claim every method { @comes_after(old self) }
  // Kites and knots only go when a wind blows.
  claim every method {
    if @blown == old @blown {
      (old @kites).is_prefix_of(@kites) and (old @knots).is_prefix_of(@knots)
    }
  }

pub fn Tree.new(today: DayNumber) -> Tree { Tree { today, kites: [], knots: [], blown: [] } }

pub type Refusal =
  | already_flown
  | not_in_rack(letter: u8)
  | too_short
  | too_long
  | unknown_word
  | nothing_to_catch

// Why `word` can't be today's kite, or none if it can.
pub fn Tree.refusal(self, word: Str) -> Refusal? {
  spec is_days_first = every kite in @kites { kite.flown_on != @today }
  spec is_word = dictionary.has(word) and 3 <= word.size <= 7
  spec is_in_rack = almanac.missing_letter(almanac.rack_on(@today), word) is none
  claim (result is none) == (is_days_first and is_word and is_in_rack and @knots_for(word).size > 0)

  if @todays_kite() is not none { return :already_flown }
  if almanac.missing_letter(almanac.rack_on(@today), word) is some(letter) {
    return :not_in_rack(letter)
  }

  if word.size < dictionary.shortest { return :too_short }
  if word.size > dictionary.longest { return :too_long }
  if not dictionary.has(word) { return :unknown_word }
  if @knots_for(word).is_empty() { return :nothing_to_catch }
  none
}

// The knots that the next kite would have, with `word` as its tail.
pub fn Tree.knots_for(self, word: Str) -> List<Knot> {
  claim every knot: Knot {
    result.has(knot)
      == (knot.kite == @kites.size and has_pair(word, knot.pair) and can_be_caught(@kites, knot))
  }

  claim result.all_distinct(knot => knot)

  steps.knots_tied(@kites.size, word, @kites, @numbers_up())
}

pub fn Tree.fly(edit self, word: Str) fails Refusal {
  claim succeeds == ((old self).refusal(word) is none)
  claim if succeeds {
    dictionary.has(word) and almanac.missing_letter(almanac.rack_on(@today), word) is none
  }

  claim if fails { identical(self, old self) }
  claim if succeeds {
    @kites == old @kites + [Kite { word, flown_on: @today, winds_before: @blown.size }]
      and @knots == old @knots + (old self).knots_for(word)
  }

  claim @today == old @today and @blown == old @blown

  if @refusal(word) is some(refusal) { fail refusal }
  caught = @knots_for(word)
  proof support.joining(@knots, caught, @kites.size)
  proof support.support_takes_a_knot(@knots + caught)
  @knots.append(caught)
  @kites.push(Kite { word, flown_on: @today, winds_before: @blown.size })
}

// Whether a visit on `day` would bring a wind.
pub fn Tree.is_wind_due(self, day: DayNumber) -> Bool { day > @today and not @blown.has(@today) }

// Lets the last visit's wind blow if `day` is later, but doesn't visit `day`, so its wind isn't
// due.
pub fn Tree.blow_if_due(edit self, day: DayNumber) {
  claim @today == old @today
  claim if not (old self).is_wind_due(day) { self == old self }
  claim not @is_wind_due(day)

  if not @is_wind_due(day) { return }
  morning = steps.morning_after(@knots, almanac.wind_on(@today))
  lose_unless_held(edit @kites, morning.held, @today)
  @knots = morning.knots
  @blown.push(@today)
}

fn lose_unless_held(edit kites: List<Kite>, held: Set<Size>, night: DayNumber) {
  claim kites.size == (old kites).size and every number, was in old kites {
    kites[number]
      == if was.is_up() and not held.has(number) { Kite { ..was, lost_on: night } } else { was }
  }

  for number in 0..kites.size {
    if kites[number].is_up() and not held.has(number) { kites[number].lost_on = night }
  }
}

// Moves on to `day`. The only wind that blows is that of the last day that was visited, however
// long ago that was. A clock that's put back brings no wind.
pub fn Tree.visit(edit self, day: DayNumber) {
  spec does_wind_blow = day > old @today and not (old @blown).has(old @today)
  spec whole = unfrayed(old @knots, almanac.wind_on(old @today))
  claim @today == day and @kites.size == (old @kites).size
  claim if not does_wind_blow {
    @kites == old @kites and @knots == old @knots and @blown == old @blown
  }

  claim if does_wind_blow {
    @blown == old @blown + [old @today]
      and every number in 0..@kites.size { @kites[number].is_up() == is_supported(whole, number) }
      and every knot: Knot {
        @knots.has(knot) == (whole.has(knot) and is_supported(whole, knot.kite))
      }
  }

  claim if does_wind_blow { @knots == held_knots(whole) }

  // A kite that blows away is dated by the night that took it.
  claim every number, was in old @kites {
    if was.is_up() {
      @kites[number].is_up() or @kites[number].lost_on == old @today
    }
  }

  @blow_if_due(day)
  @today = day
}

pub fn visited(tree: Tree, day: DayNumber) -> Tree {
  var later = copy tree
  later.visit(day)
  later
}

// Coming back after any number of days finds the same kites and knots as coming back the next day.
pub proof fn days_away_do_no_damage(tree: Tree, sooner: DayNumber, later: DayNumber) {
  require tree.today < sooner <= later
  claim visited(tree, later).kites == visited(tree, sooner).kites
  claim visited(tree, later).knots == visited(tree, sooner).knots
}

pub proof fn opening_again_changes_nothing(tree: Tree, day: DayNumber) {
  claim visited(visited(tree, day), day) == visited(tree, day)
}

// Whenever the visitor comes back, the tree is just what it would have been without `blow_if_due`.
pub proof fn blowing_early_changes_no_visit(tree: Tree, day: DayNumber, later: DayNumber) {
  require later > tree.today
  claim visited(after_due_wind(tree, day), later) == visited(tree, later)
}

// Visits `day` and flies its kite, whichever day another tab has left the tree on.
pub fn Tree.fly_on(edit self, day: DayNumber, word: Str) fails Refusal {
  claim succeeds == (visited(old self, day).refusal(word) is none)
  claim if succeeds {
    @kites.last() is some(kite)
      and kite.word == word
      and kite.flown_on == day
      and almanac.missing_letter(almanac.rack_on(day), word) is none
  }

  @visit(day)
  @fly(word)
}

// Makes any change at all. But as a method it has to keep the tree's claims on every method, which
// are then proved of each change that the page passes to it.
pub fn Tree.grow<E>(edit self, change: pure fn(edit Tree) fails E) { change(edit self) }

// The number of the kite that was flown today.
pub fn Tree.todays_kite(self) -> Size? { @kites.find_where(kite => kite.flown_on == @today) }

// The kites that are up, oldest first.
fn Tree.numbers_up(self) -> List<Size> {
  claim every number: Size { result.has(number) == is_up(@kites, number) }
  claim result.all_distinct(number => number)

  var up = List<Size>()
  for number, kite in @kites {
    if kite.is_up() { up.push(number) }
  }

  up
}

// Whether it was the latest wind that took the kite.
pub fn Tree.has_just_lost(self, kite: Kite) -> Bool {
  kite.lost_on is some(night) and @blown.last() == night
}

pub fn Tree.word_on(self, hold: Hold) -> Text {
  match hold {
    :branch(branch) => branch.word
    :kite(number) => @kites[number].word
  }
}

// A kite is known by its word and date, whatever has become of it since.
pub fn kites_not_in(kites: [Kite], others: [Kite]) -> List<Kite> {
  kites.filter(
    kite => not others.any(other => other.flown_on == kite.flown_on and other.word == kite.word)
  )
}
