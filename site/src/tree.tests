import ./samples { Visits, lone_mouse, make_visit, march, mouse_and_self }

fn words_up(tree: Tree) -> List<Text> {
  tree.kites.filter(kite => kite.is_up()).map(kite => kite.word)
}

fn ties(tree: Tree) -> List<Text> {
  tree.knots.map(
    knot => "{tree.kites[knot.kite].word} {knot.pair.text()} {tree.word_on(knot.hold)}"
  )
}

test "a kite catches on every ribbon and tail that shares a pair" {
  var tree = Tree(march(1))
  tree.fly("DEFINE")
  tree.visit(march(3))
  tree.fly("THINE")
  expect ties(tree) == [
    "DEFINE IN RAIN", "DEFINE NE NEST", "THINE IN RAIN", "THINE NE NEST", "THINE IN DEFINE",
    "THINE NE DEFINE",
  ]
}

test "a word is refused with its reason" {
  var tree = Tree(march(1))
  expect tree.fly("KITE") fails Refusal.not_in_rack('K')
  expect tree.fly("IN") fails Refusal.too_short
  expect tree.fly("FINESSED") fails Refusal.too_long
  expect tree.fly("NESID") fails Refusal.unknown_word
  expect tree.fly("SOD") fails Refusal.nothing_to_catch
  tree.fly("FIN")
  expect tree.fly("DINE") fails Refusal.already_flown
}

test "kites that are only tied to each other blow away together" {
  var tree = mouse_and_self()
  tree.visit(march(7))
  expect tree.kites.all(kite => kite.lost_on == march(6)) and tree.knots.is_empty()
  expect tree.knots_for("SEMI") == []
}

test "a younger kite holds an older one" {
  var tree = lone_mouse()
  tree.fly("SEAL")
  tree.visit(march(6))
  tree.visit(march(7))
  expect words_up(tree) == ["MOUSE", "SEAL"]
  expect ties(tree) == ["SEAL EA LEAF", "SEAL SE MOUSE"]
}

test "the wind of a day that's missed never blows" {
  var tree = lone_mouse()
  tree.visit(march(each(7, 40, 4000)))
  expect ties(tree) == ["MOUSE MO MOON"]
}

test "putting the clock back gives no second kite and no second wind" {
  var tree = mouse_and_self()
  tree.visit(march(5))
  expect tree.fly("SEAL") fails Refusal.already_flown
  tree.visit(march(6))
  expect tree == mouse_and_self()
}

test "a clock that was years fast doesn't lock the tree" {
  var tree = Tree(march(4000))
  tree.visit(march(1))
  tree.fly("FIN")
  expect words_up(tree) == ["FIN"]
}

// The model keeps no knots. A pair that two words share is a whole knot unless one of its letters
// has blown since the younger word was flown.
data ModelTail { word: Text, is_ribbon: Bool = false, winds_since: Text = "" }

fn model_pairs(older: ModelTail, younger: ModelTail) -> Set<Text> {
  var whole = Set<Text>()
  for at in 2..=younger.word.size {
    pair = younger.word.bytes[at - 2..at]
    is_frayed = pair.any(letter => younger.winds_since.bytes.has(letter))
    if older.word.bytes.contains(pair) and not is_frayed { whole.add(pair.utf8_lossy()) }
  }

  whole
}

fn model_is_tied(older: ModelTail, younger: ModelTail) -> Bool {
  model_pairs(older, younger).size > 0
}

fn model_ties(tails: [ModelTail]) -> List<Text> {
  var found = List<Text>()
  for at, younger in tails {
    if younger.is_ribbon { continue }
    for older in tails[..at] {
      for pair in model_pairs(older, younger) { found.push("{younger.word} {pair} {older.word}") }
    }
  }

  found
}

fn model_night(take tails: List<ModelTail>, wind: u8) -> List<ModelTail> {
  for edit tail in tails { tail.winds_since.push_char(Char(wind)) }

  var stays = tails.map(tail => tail.is_ribbon)
  for _ in tails {
    for younger in 0..tails.size {
      for older in 0..younger {
        if stays[older] != stays[younger] and model_is_tied(tails[older], tails[younger]) {
          stays[older] = true
          stays[younger] = true
        }
      }
    }
  }

  var staying = List<ModelTail>()
  for i, tail in tails {
    if stays[i] { staying.push(tail) }
  }

  staying
}

type DaysOn = Int where -2 <= it <= 4

test "the tree matches a model through any visits" (visits: List<(DaysOn, u8)>) {
  var tree = Tree(march(8)), flown = Set<Int>(), blown = Set<Int>()
  var model =
    "RAIN LEAF MOON LARK NEST".words().list().map(word => ModelTail { word, is_ribbon: true })
  for (days_on, choice) in visits {
    today = copy tree.today
    words = almanac.words_from(almanac.rack_on(today))
    tail = ModelTail { word: words[Int(choice) % words.size] }
    if model.any(older => model_is_tied(older, tail)) and flown.add(today) {
      tree.fly(tail.word)
      model.push(tail)
    } else {
      expect tree.refusal(tail.word) is not none
    }

    tree.visit(today + days_on)
    if days_on > 0 and blown.add(today) { model = model_night(model, almanac.wind_on(today)) }
    expect words_up(tree) == model[5..].map(staying => staying.word)
    expect ties(tree) == model_ties(model)
  }
}

test "a wind that's due blows once, however many days go by unvisited" {
  var tree = lone_mouse()
  for day in [5, 4] { tree.blow_if_due(march(day)) }
  expect tree == lone_mouse()

  // The M wind of the 6th would take MOUSE.
  for day in [6, 7, 8, 2, 40] { tree.blow_if_due(march(day)) }
  expect tree.blown == [march(4), march(5)] and words_up(tree) == ["MOUSE"]
}

test "a kite is flown on the day that's given, and from its rack" {
  var tree = lone_mouse()
  tree.fly_on(march(6), "FAIL")
  expect tree.kites[1].flown_on == march(6) and tree.blown == [march(4), march(5)]
  expect tree.fly_on(march(5), "FAIL") fails Refusal.not_in_rack('I')
  expect tree.fly_on(march(6), "LEAF") fails Refusal.already_flown
}
