// What the announced winds will do to a tree that's visited daily, if no more kites are added.
import ./almanac
import ./knots { Pair, pairs_of, unfrayed }
import ./support
import ./tree { Tree }

pub const days_ahead = 7

pub data Night {
  // This is none if the night's wind has blown already, which takes a clock that was put back.
  wind: u8?,
  knots_frayed: Int,
  knots_left: Int,
  kites_lost: List<Size>,
  kites_left: Int,
}

// Tonight, and then each night of the week ahead.
pub data Outlook { nights: List<Night> }

// With a `word`, it's the outlook once that has been flown.
pub fn Outlook.new(tree: Tree, word: Str = "") -> Outlook {
  var whole = tree.knots + tree.knots_for(word)
  var up = support.chains(whole).keys().sorted()
  var nights = List<Night>()
  for ahead in 0..=days_ahead {
    day = tree.today + ahead
    wind = if tree.blown.any(past => past == day) { none } else { some(almanac.wind_on(day)) }
    spared = if wind is some(letter) { unfrayed(whole, letter) } else { copy whole }
    knots_frayed = whole.size - spared.size
    held = support.chains(spared)
    kites_lost = up.filter(kite => not held.has(kite))
    up.retain(kite => held.has(kite))
    whole = spared.filter(knot => held.has(knot.kite))
    nights.push(Night {
      wind,
      knots_frayed,
      knots_left: whole.size,
      kites_lost,
      kites_left: up.size,
    })
  }

  Outlook { nights }
}

// The night on which the kite blows away, where 0 is tonight, or none if it lasts the week.
pub fn Outlook.last_night_of(self, kite: Size) -> Size? {
  @nights.find_where(night => night.kites_lost.has(kite))
}

// A kite that won't last the week, with the pairs by which one of today's words would keep it
// longer.
pub data Risk { key kite: Size, night: Size, lifelines: List<Pair> }

data Choice { word: Text, outlook: Outlook }

fn choices(tree: Tree) -> List<Choice> {
  almanac.words_from(almanac.rack_on(tree.today))
    .filter(word => tree.refusal(word) is none)
    .map(word => Choice { word, outlook: Outlook(tree, word) })
}

// The soonest to go comes first.
pub fn risks(tree: Tree) -> List<Risk> {
  options = choices(tree)
  var found = List<Risk>(), winds = List<u8>()
  for night, forecast in Outlook(tree).nights {
    if forecast.wind is some(letter) { winds.push(letter) }
    for kite in forecast.kites_lost {
      helpful = options.filter(choice => choice.outlook.last_night_of(kite) != night)
      lifelines = pairs_of(tree.kites[kite].word)
        .filter(pair => not winds.any(letter => pair.has(letter)))
        .filter(pair => helpful.any(choice => choice.word.contains(pair.text())))
      found.push(Risk { kite, night, lifelines })
    }
  }

  found
}

// The word that keeps the most kites up for the most nights, and then has the most knots left.
// It's none once today's kite has been flown.
pub fn strongest_word(tree: Tree) -> Text? {
  options = choices(tree)
  best = try options.max_by(choice => {
    nights = choice.outlook.nights
    (nights.sum(night => night.kites_left), nights[days_ahead].knots_left, choice.word.size)
  })

  best.word
}

// Flies the strongest word on each of the next `days`, and lets their nights pass.
pub fn play_days(edit tree: Tree, days: Int) {
  for _ in 0..days {
    if strongest_word(tree) is some(word) {
      tree.fly(word) catch _ { panic("a choice was refused") }
    }

    tree.visit(tree.today + 1)
  }
}
