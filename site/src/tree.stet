// The tree, and the only two things that can happen to it: a kite is flown, or a new day is
// visited.
import json { Json }
import time { DayNumber }
import ./almanac
import ./dictionary
import ./knots { Hold, Knot, Pair, has_pair, pairs_of, unfrayed }
import ./steps
import ./support { held_knots, is_supported }

pub data Kite is Json {
  word: Text,
  flown_on: DayNumber,
  // The day whose night took it.
  lost_on: DayNumber? = none,
  // How many winds had blown before it was flown. Its date can't say, since a clock may be put
  // back. Earlier releases didn't save this.
  winds_before: Size? = none,
}

pub fn Kite.is_up(self) -> Bool { @lost_on is none }

// A kite is known by its word and date, whatever has become of it since.
pub fn kites_not_in(kites: [Kite], others: [Kite]) -> List<Kite> {
  kites.filter(
    kite => not others.any(other => other.flown_on == kite.flown_on and other.word == kite.word)
  )
}

pub type Refusal =
  | already_flown
  | not_in_rack(letter: u8)
  | too_short
  | too_long
  | unknown_word
  | nothing_to_catch

pub type Tree {
  // The day of the latest visit.
  pub readonly today: DayNumber,
  // Every kite that was ever flown, oldest first.
  pub readonly kites: List<Kite>,
  // The knots that are still whole.
  pub readonly knots: List<Knot>,
  // The days whose wind has blown.
  pub readonly blown: List<DayNumber>,
}
  // A kite stays exactly when some chain of unbroken knots joins it to a branch.
  claim every number in 0..@kites.size { @kites[number].is_up() == is_supported(@knots, number) }
  // Knots only join kites that are up, so one that has blown away can't come back.
  claim every knot in @knots { are_ends_up(@kites, knot) }
  // Each date allows one kite.
  claim has_one_a_day(@kites)
  // Every tail is 3 to 7 capitals. It needn't be in the word list, which may lose a word one day.
  claim every kite in @kites { dictionary.fits_tail(kite.word) }
  // A knot's pair is in both of the words that it joins.
  claim every knot in @knots { is_shared(@kites, knot) }
  // No knot is there twice.
  claim @knots.all_distinct(knot => knot)
  // Nor is one there again from its other end, or tied from a kite to itself.
  claim every knot in @knots { knot.is_from_younger() }
  // Each date's wind blows once, and a kite is only lost to a wind that blew.
  claim @blown.all_distinct(day => day)
  claim every kite in @kites {
    if kite.lost_on is some(night) { @blown.has(night) }
  }

  // Nothing that happens to a tree undoes its past.
  claim every method { @has_grown_from(old self) }
  claim every method { @comes_after(old self) }

// Every earlier kite keeps its word and its date, one that was lost stays lost, and no wind is
// forgotten. Kites and knots only go when a wind blows.
pub spec fn Tree.has_grown_from(self, earlier: Tree) -> Bool {
  keeps_album = earlier.kites.size <= @kites.size and every number, was in earlier.kites {
    now = @kites[number]
    now.word == was.word and now.flown_on == was.flown_on and (was.is_up() or now == was)
  }

  is_undamaged = earlier.kites.is_prefix_of(@kites) and earlier.knots.is_prefix_of(@knots)
  keeps_album and earlier.blown.is_prefix_of(@blown) and (is_undamaged or @blown != earlier.blown)
}

// All that a past day is worked out from is as it was: the earlier winds, and each earlier kite's
// word, its place among those winds, and whether one of them took it.
pub spec fn Tree.comes_after(self, earlier: Tree) -> Bool {
  earlier.blown.is_prefix_of(@blown)
    and earlier.kites.size <= @kites.size
    and every number, was in earlier.kites {
      now = @kites[number]
      is_lost_since = was.is_up() and now.lost_on is some(night) and not earlier.blown.has(night)
      now.word == was.word
        and now.winds_before == was.winds_before
        and (now.lost_on == was.lost_on or is_lost_since)
    }
}

// So that holds across any number of kites and winds.
pub proof fn coming_after_carries_on(first: Tree, second: Tree, third: Tree) {
  require second.comes_after(first) and third.comes_after(second)
  claim third.comes_after(first)
}

// Whether the two differ only where the `other` doesn't know how many winds came before a kite.
pub spec fn Tree.fills_in(self, other: Tree) -> Bool {
  @today == other.today
    and @knots == other.knots
    and @blown == other.blown
    and @kites.size == other.kites.size
    and every number, was in other.kites {
      now = @kites[number]
      now == was or (was.winds_before is none and was == Kite { ..now, winds_before: none })
    }
}

fn is_up(kites: [Kite], number: Size) -> Bool { number < kites.size and kites[number].is_up() }

fn are_ends_up(kites: [Kite], knot: Knot) -> Bool {
  match knot.hold {
    :branch(_) => is_up(kites, knot.kite)
    :kite(older) => is_up(kites, knot.kite) and is_up(kites, older)
  }
}

spec fn is_shared(kites: [Kite], knot: Knot) -> Bool {
  is_on_tail(kites, knot.kite, knot.pair) and match knot.hold {
    :branch(branch) => has_pair(branch.word, knot.pair)
    :kite(older) => is_on_tail(kites, older, knot.pair)
  }
}

spec fn is_on_tail(kites: [Kite], number: Size, pair: Pair) -> Bool {
  number < kites.size and has_pair(kites[number].word, pair)
}

fn has_one_a_day(kites: [Kite]) -> Bool {
  every later in 0..kites.size {
    every earlier in 0..later { kites[earlier].flown_on != kites[later].flown_on }
  }
}

pub fn Tree.new(today: DayNumber) -> Tree { Tree { today, kites: [], knots: [], blown: [] } }

// The number of the kite that was flown today.
pub fn Tree.todays_kite(self) -> Size? { @kites.find_where(kite => kite.flown_on == @today) }

// Whether it was the latest wind that took the kite.
pub fn Tree.has_just_lost(self, kite: Kite) -> Bool {
  kite.lost_on is some(night) and @blown.last() == night
}

// How many winds the kite has come through. The one that took it doesn't count.
pub fn Tree.winds_weathered(self, kite: Kite) -> Int {
  first = kite.winds_before else @blown.find_where(night => night >= kite.flown_on) else @blown.size
  end = @blown.find_where(night => kite.lost_on == night) else @blown.size

  // A damaged `winds_before` isn't worth refusing a whole tree for, so it may be too large.
  max(end - first, 0)
}

// The same tree, in which each kite that didn't know how many winds came before it has been told.
pub fn Tree.with_winds_before(self, counts: [Size]) -> Tree {
  claim result.fills_in(self)

  var kites = copy @kites
  for number in 0..kites.size {
    if kites[number].winds_before is none { kites[number].winds_before = counts[number] }
  }

  Tree { ..self, kites }
}

pub fn Tree.word_on(self, hold: Hold) -> Text {
  match hold {
    :branch(branch) => branch.word
    :kite(number) => @kites[number].word
  }
}

// Whether the knot's pair is on a ribbon, or on the tail of a kite that's up.
spec fn can_be_caught(kites: [Kite], knot: Knot) -> Bool {
  match knot.hold {
    :branch(branch) => has_pair(branch.word, knot.pair)
    :kite(older) => is_up(kites, older) and has_pair(kites[older].word, knot.pair)
  }
}

// The knots that the next kite would have, with `word` as its tail.
pub fn Tree.knots_for(self, word: Str) -> List<Knot> {
  claim every knot: Knot {
    result.has(knot)
      == (knot.kite == @kites.size and has_pair(word, knot.pair) and can_be_caught(@kites, knot))
  }

  claim result.all_distinct(knot => knot)

  steps.knots_tied(@kites.size, word, @kites, @numbers_up())
}

// The kites that are up, oldest first.
pub fn Tree.numbers_up(self) -> List<Size> {
  claim every number: Size { result.has(number) == is_up(@kites, number) }
  claim result.all_distinct(number => number)

  var up = List<Size>()
  for number, kite in @kites {
    if kite.is_up() { up.push(number) }
  }

  up
}

// Why `word` can't be today's kite, or none if it can.
pub fn Tree.refusal(self, word: Str) -> Refusal? {
  spec is_days_first = every kite in @kites { kite.flown_on != @today }
  spec is_word = dictionary.has(word) and 3 <= word.size <= 7
  spec is_in_rack = almanac.missing_letter(almanac.rack_on(@today), word) is none
  claim (result is none) == (is_days_first and is_word and is_in_rack and @knots_for(word).size > 0)

  if @todays_kite() is not none { return :already_flown }
  if almanac.missing_letter(almanac.rack_on(@today), word) is some(letter) {
    return :not_in_rack(letter)
  }

  if word.size < dictionary.shortest { return :too_short }
  if word.size > dictionary.longest { return :too_long }
  if not dictionary.has(word) { return :unknown_word }
  if @knots_for(word).is_empty() { return :nothing_to_catch }
  none
}

pub fn Tree.fly(edit self, word: Str) fails Refusal {
  claim succeeds == ((old self).refusal(word) is none)
  claim if succeeds {
    dictionary.has(word) and almanac.missing_letter(almanac.rack_on(@today), word) is none
  }

  claim if fails { identical(self, old self) }
  claim if succeeds {
    @kites == old @kites + [Kite { word, flown_on: @today, winds_before: @blown.size }]
      and @knots == old @knots + (old self).knots_for(word)
  }

  claim @today == old @today and @blown == old @blown

  if @refusal(word) is some(refusal) { fail refusal }
  caught = @knots_for(word)
  proof support.joining(@knots, caught, @kites.size)
  proof support.support_takes_a_knot(@knots + caught)
  @knots.append(caught)
  @kites.push(Kite { word, flown_on: @today, winds_before: @blown.size })
}

// Visits `day` and flies its kite, whichever day another tab has left the tree on.
pub fn Tree.fly_on(edit self, day: DayNumber, word: Str) fails Refusal {
  claim succeeds == (visited(old self, day).refusal(word) is none)
  claim if succeeds {
    @kites.last() is some(kite)
      and kite.word == word
      and kite.flown_on == day
      and almanac.missing_letter(almanac.rack_on(day), word) is none
  }

  @visit(day)
  @fly(word)
}

// Moves on to `day`. The only wind that blows is that of the last day that was visited, however
// long ago that was. A clock that's put back brings no wind.
pub fn Tree.visit(edit self, day: DayNumber) {
  spec does_wind_blow = day > old @today and not (old @blown).has(old @today)
  spec whole = unfrayed(old @knots, almanac.wind_on(old @today))
  claim @today == day
  claim if not does_wind_blow {
    @kites == old @kites and @knots == old @knots and @blown == old @blown
  }

  claim if does_wind_blow {
    @blown == old @blown + [old @today]
      and every number in 0..@kites.size { @kites[number].is_up() == is_supported(whole, number) }
      and every knot: Knot {
        @knots.has(knot) == (whole.has(knot) and is_supported(whole, knot.kite))
      }
  }

  claim if does_wind_blow { @knots == held_knots(whole) }

  // The album never loses or rewrites a kite.
  claim @kites.size == (old @kites).size and every number in 0..@kites.size {
    (was, now) = ((old @kites)[number], @kites[number])
    now.word == was.word and now.flown_on == was.flown_on and (was.is_up() or now == was)
  }

  // A kite that blows away is dated by the night that took it.
  claim every number, was in old @kites {
    if was.is_up() {
      @kites[number].is_up() or @kites[number].lost_on == old @today
    }
  }

  @blow_if_due(day)
  @today = day
}

// Lets the last visit's wind blow if `day` is later, but doesn't visit `day`, so its wind isn't
// due.
pub fn Tree.blow_if_due(edit self, day: DayNumber) {
  claim @today == old @today
  claim if not (old self).is_wind_due(day) { self == old self }
  claim not @is_wind_due(day)

  if not @is_wind_due(day) { return }
  morning = steps.morning_after(@knots, almanac.wind_on(@today))
  lose_unless_held(edit @kites, morning.held, @today)
  @knots = morning.knots
  @blown.push(@today)
}

fn lose_unless_held(edit kites: List<Kite>, held: Set<Size>, night: DayNumber) {
  claim kites.size == (old kites).size and every number, was in old kites {
    kites[number]
      == if was.is_up() and not held.has(number) { Kite { ..was, lost_on: night } } else { was }
  }

  for number in 0..kites.size {
    if kites[number].is_up() and not held.has(number) { kites[number].lost_on = night }
  }
}

// Whether a visit on `day` would bring a wind.
pub fn Tree.is_wind_due(self, day: DayNumber) -> Bool { day > @today and not @blown.has(@today) }

// Makes any change at all. But as a method it has to keep `has_grown_from`, which is then proved of
// each change that the page passes to it.
pub fn Tree.grow<E>(edit self, change: pure fn(edit Tree) fails E) { change(edit self) }

pub fn visited(tree: Tree, day: DayNumber) -> Tree {
  var later = copy tree
  later.visit(day)
  later
}

// Coming back after any number of days finds the same kites and knots as coming back the next day.
pub proof fn days_away_do_no_damage(tree: Tree, sooner: DayNumber, later: DayNumber) {
  require tree.today < sooner <= later
  claim visited(tree, later).kites == visited(tree, sooner).kites
  claim visited(tree, later).knots == visited(tree, sooner).knots
}

// Whenever the visitor comes back, the tree is just what it would have been without `blow_if_due`.
pub proof fn blowing_early_changes_no_visit(tree: Tree, day: DayNumber, later: DayNumber) {
  require later > tree.today
  claim visited(after_due_wind(tree, day), later) == visited(tree, later)
}

fn after_due_wind(tree: Tree, day: DayNumber) -> Tree {
  var later = copy tree
  later.blow_if_due(day)
  later
}

pub proof fn opening_again_changes_nothing(tree: Tree, day: DayNumber) {
  claim visited(visited(tree, day), day) == visited(tree, day)
}

pub data SavedTree is Json {
  today: DayNumber,
  kites: List<Kite>,
  knots: List<Knot>,
  blown: List<DayNumber>,
}

// Saved text may have been damaged, so it's only taken for a tree if it keeps the rules.
pub Tree is StandIn {
  is_lossless = true

  fn stand_in(self) -> SavedTree {
    SavedTree { today: @today, kites: @kites, knots: @knots, blown: @blown }
  }

  fn from_stand_in(take saved: SavedTree) -> Tree? {
    SavedTree { today, kites, knots, blown } = take saved
    held = support.chains(knots)
    nights = Set.of(blown)
    is_sound = has_one_a_day(kites)
      and kites.all(kite => dictionary.fits_tail(kite.word))
      and knots.all(knot => are_ends_up(kites, knot) and could_be_tied(kites, knot))
      and Set.of(knots).size == knots.size
      and nights.size == blown.size
      and kites.all(kite => if kite.lost_on is some(night) { nights.has(night) } else { true })
      and every number in 0..kites.size { kites[number].is_up() == held.has(number) }
    if is_sound { Tree { today, kites, knots, blown } } else { none }
  }
}

fn could_be_tied(kites: [Kite], knot: Knot) -> Bool {
  kite = kites.get(knot.kite) else return false
  pairs_of(kite.word).has(knot.pair) and match knot.hold {
    :branch(branch) => pairs_of(branch.word).has(knot.pair)
    :kite(older) => older < knot.kite and pairs_of(kites[older].word).has(knot.pair)
  }
}

// The check above is never too strict: every tree reads back from its saved text as itself.
pub proof fn every_tree_reads_back(tree: Tree) {
  claim json.try_decode<Tree>(json.encode(tree)) == tree
}
