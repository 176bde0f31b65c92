// What the announced winds will do to a tree that's visited daily, if no more kites are added.
import time { DayNumber }
import ./almanac
import ./knots { Knot, Pair, pairs_of }
import ./steps { Morning, spared }
import ./support { held_knots, is_supported }
import ./tree { Kite, Tree }

part proofs/outlook

pub const days_ahead = 7

pub data Night {
  // This is none if the night's wind has blown already, which takes a clock that was put back.
  wind: u8?,
  knots_frayed: Int,
  knots_left: Int,
  kites_lost: List<Size>,
  kites_left: Int,
}

// Tonight, and then each night of the week ahead.
pub data Outlook { nights: List<Night> }

// With a `word`, it's the outlook once that has been flown.
pub fn Outlook.new(tree: Tree, word: Str = "") -> Outlook {
  Outlook { nights: nights_ahead(tree.knots + tree.knots_for(word), tree.today, tree.blown) }
}

fn nights_ahead(knots: [Knot], today: DayNumber, blown: [DayNumber]) -> List<Night> {
  claim result.size == 8
  claim every ahead, night in result { is_forecast(night, knots, today, blown, ahead) }

  var whole = knots.list()
  var up = support.supported(whole).keys().sorted()
  var nights = List<Night>()
  for ahead in 0..days_ahead + 1 {
    invariant whole == knots_after(knots, today, blown, ahead) and lists_held(up, whole)
    invariant nights.size == ahead

    nights.push(pass_night(edit whole, edit up, wind_due(blown, today + ahead)))
  }

  nights
}

fn wind_due(blown: [DayNumber], day: Int) -> u8? {
  if blown.any(past => past == day) { none } else { some(almanac.wind_on(day)) }
}

fn pass_night(edit whole: List<Knot>, edit up: List<Size>, wind: u8?) -> Night {
  proved require lists_held(up, whole)
  claim whole == held_knots(spared(old whole, wind)) and lists_held(up, whole)
  claim result.wind == wind and counts_damage(result, old whole, whole)

  Morning { knots_frayed, held, knots } = steps.morning_after(whole, wind)
  kites_lost = up.filter(kite => not held.has(kite))
  up.retain(kite => held.has(kite))
  whole = knots
  Night { wind, knots_frayed, knots_left: whole.size, kites_lost, kites_left: up.size }
}

// The night on which the kite blows away, where 0 is tonight, or none if it lasts the week.
pub fn Outlook.last_night_of(self, kite: Size) -> Size? {
  @nights.find_where(night => night.kites_lost.has(kite))
}

// A kite that won't last the week, with the pairs by which one of today's words would keep it
// longer.
pub data Risk { key kite: Size, night: Size, lifelines: List<Pair> }

data Choice { word: Text, outlook: Outlook }

fn choices(tree: Tree) -> List<Choice> {
  almanac.words_from(almanac.rack_on(tree.today))
    .filter(word => tree.refusal(word) is none)
    .map(word => Choice { word, outlook: Outlook(tree, word) })
}

// The soonest to go comes first.
pub fn risks(tree: Tree) -> List<Risk> {
  options = choices(tree)
  var found = List<Risk>(), winds = List<u8>()
  for night, forecast in Outlook(tree).nights {
    if forecast.wind is some(letter) { winds.push(letter) }
    for kite in forecast.kites_lost {
      helpful = options.filter(choice => choice.outlook.last_night_of(kite) != night)
      lifelines = pairs_of(tree.kites[kite].word)
        .filter(pair => not winds.any(letter => pair.has(letter)))
        .filter(pair => helpful.any(choice => choice.word.contains(pair.text())))
      found.push(Risk { kite, night, lifelines })
    }
  }

  found
}

// The word that keeps the most kites up for the most nights, and then has the most knots left.
// It's none once today's kite has been flown.
pub fn strongest_word(tree: Tree) -> Text? {
  options = choices(tree)
  best = try options.max_by(choice => {
    nights = choice.outlook.nights
    (nights.sum(night => night.kites_left), nights[days_ahead].knots_left, choice.word.size)
  })

  best.word
}

// Flies the strongest word on each of the next `days`, and lets their nights pass.
pub fn play_days(edit tree: Tree, days: Int) {
  for _ in 0..days {
    if strongest_word(tree) is some(word) {
      tree.fly(word) catch _ { panic("a choice was refused") }
    }

    tree.visit(tree.today + 1)
  }
}

spec fn has_up(tree: Tree, kite: Size) -> Bool {
  kite < tree.kites.size and tree.kites[kite].is_up()
}

// Whether every figure of the night is true of a real tree, as it is before that night and after.
spec fn came_true(night: Night, evening: Tree, morning: Tree) -> Bool {
  did_blow = not evening.blown.has(evening.today)
  letter = almanac.wind_on(evening.today)
  are_losses_right = night.kites_lost.all_distinct(kite => kite) and every kite: Size {
    night.kites_lost.has(kite) == (has_up(evening, kite) and not has_up(morning, kite))
  }

  night.wind == (if did_blow { some(letter) } else { none })
    and night.knots_frayed == evening.knots.count(knot => did_blow and knot.pair.has(letter))
    and night.knots_left == morning.knots.size
    and night.kites_left == morning.kites.count(kite => kite.is_up())
    and are_losses_right
}

// The tree after a visit on each of the next `days`, with no more kites.
fn after_days(tree: Tree, days: Size) -> Tree {
  claim result.today == tree.today + days
  claim result.knots == knots_after(tree.knots, tree.today, tree.blown, days)
  claim result.blown.has(result.today) == tree.blown.has(result.today)

  var later = copy tree
  for passed in 0..days {
    invariant later.today == tree.today + passed
    invariant later.knots == knots_after(tree.knots, tree.today, tree.blown, passed)
    invariant every night: DayNumber {
      if night >= later.today { later.blown.has(night) == tree.blown.has(night) }
    }

    proof all_knots_are_held(later)
    later.visit(later.today + 1)
  }

  later
}

// Each night of the forecast comes true, whatever the tree's past.
pub proof fn forecast_comes_true(tree: Tree, ahead: Size) {
  require ahead <= 7 and Outlook(tree) returns _
  require after_days(tree, ahead) returns _ and after_days(tree, ahead + 1) returns _
  claim came_true(Outlook(tree).nights[ahead], after_days(tree, ahead), after_days(tree, ahead + 1))

  (evening, morning) = (after_days(tree, ahead), after_days(tree, ahead + 1))
  no_draft_ties_no_knots(tree)
  kites_left_are_up(Outlook(tree).nights[ahead], evening, morning)
}

fn with_kite(tree: Tree, word: Str) -> Tree {
  claim succeeds == (tree.refusal(word) is none)
  claim if succeeds {
    result.knots == tree.knots + tree.knots_for(word)
      and result.today == tree.today
      and result.blown == tree.blown
  }

  var later = copy tree
  later.fly(word)
  later
}

// A draft's forecast is the one that the tree has once it's flown, so it comes true too.
pub proof fn draft_is_forecast_as_flown(tree: Tree, word: Str) {
  require tree.refusal(word) is none
  claim Outlook(tree, word) == Outlook(with_kite(tree, word))

  if with_kite(tree, word) returns flown { no_draft_ties_no_knots(flown) }
}
