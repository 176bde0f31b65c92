import json
import ./almanac
import ./samples {
  Visits, chosen_word, clock_put_back, five_kites, five_kites_edited, march, past_of,
}

fn edited(grown: Tree, was: Str, now: Str) -> Tree {
  saved = json.encode(grown)
  expect saved.contains(was)
  json.try_decode<Tree>(saved.replace(was, now)) else panic("the tree was refused")
}

test "each kite has a day, with the winds that blew before the next" {
  days = past_of(five_kites()).days
  expect days.map(day => (day.up.size, day.knots.size)) == [(1, 1), (2, 2), (3, 3), (2, 4), (3, 4)]
  expect days[2].winds == [Wind { night: march(6), knots_frayed: 1, kites_lost: [0, 1] }]
  expect days[3].winds == [
    Wind { night: march(7), knots_frayed: 0, kites_lost: [] },
    Wind { night: march(10), knots_frayed: 1, kites_lost: [] },
  ]
  expect days[4].winds.is_empty()
}

test "days go in the order flown, though the clock went back" {
  past = past_of(clock_put_back())
  expect past.days.map(day => day.winds.map(wind => wind.night))
    == [[march(4)], [march(5)], [march(6)], []]
  expect past.tree_on(3) == clock_put_back()
}

test "a tree with no kite has no day, whatever winds it has had" {
  var grown = Tree(march(1))
  grown.visit(march(each(1, 2)))
  expect past_of(grown).days.is_empty()
}

// The model is a diary, which is kept as the tree is played.
test "after any visits, each day is the tree that was there, and has the winds that blew" (
  visits: Visits,
) {
  var grown = Tree(march(8)), trees = List<Tree>(), winds = List<List<Wind>>()
  for visit in visits {
    if visit.choice is some(choice) and chosen_word(grown, choice) is some(word) {
      grown.fly(word)
      trees.push(grown)
      winds.push([])
    }

    evening = copy grown
    grown.visit(grown.today + visit.gap.days)
    if grown.blown != evening.blown and not winds.is_empty() {
      letter = almanac.wind_on(evening.today)
      winds[winds.size - 1].push(Wind {
        night: evening.today,
        knots_frayed: evening.knots.count(knot => knot.pair.has(letter)),
        kites_lost: List
          .filled_by(grown.kites.size, kite => Size(kite))
          .filter(kite => evening.kites[kite].is_up() and not grown.kites[kite].is_up()),
      })
    }

    past = past_of(grown)
    expect List.filled_by(past.days.size, day => past.tree_on(day)) == trees
    expect past.days.map(day => day.winds) == winds
  }
}

test "a word that has left the list, or its rack, keeps its day" {
  past = past_of(edited(five_kites(), "SELF", "SEZZ"))
  expect past.tree_on(1).kites.map(kite => kite.word) == ["MOUSE", "SEZZ"]
}

test "a past that doesn't lead to the present isn't shown" {
  expect Past.of(OrderedTree(five_kites_edited())) is none

  (was, now) = each(
    // SELF would have hung on LEAF, or caught on nothing.
    ("SELF", "SEAL"),
    ("SELF", "ZZZZ"),
    // The wrong wind took MOUSE and SELF, or one that blew before SELF was flown.
    (`"lost_on":20883`, `"lost_on":20884`),
    (`"lost_on":20883,"winds_before":1`, `"lost_on":20881,"winds_before":1`),
    // FAIL's knot on RAIN would still be there.
    (",20887]", ",20886]"),
    // HOST came before MILES, or after a wind that hasn't blown.
    (`"winds_before":5`, `"winds_before":2`),
    (`"winds_before":5`, `"winds_before":6`),
  )
  expect Past.of(OrderedTree(edited(five_kites(), was, now))) is none
}

test "a save with any one character changed has no past, or else one whose days all open" {
  sound = json.encode(five_kites())
  var shown = 0
  for stray in "0149AE".bytes {
    for at in 0..sound.size {
      var damaged = concat([sound])
      if damaged[at] == stray { continue }
      damaged[at] = stray
      grown = json.try_decode<Tree>(damaged.utf8_lossy()) else continue
      past = Past.of(OrderedTree(grown)) else continue
      shown += 1
      for number, day in past.days { expect past.tree_on(number).knots == day.knots }
    }
  }

  expect shown > 0
}
