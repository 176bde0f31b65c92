// What's read back from saved text, and what's refused.
import ../chain
import ../picture { Picture }
import ../samples {
  Visits, as_first_released, fail_just_flown, first_release_json, make_visit, march, mouse_and_self,
}

test "a save from the first release still reads, with its days away and its clock put back" {
  var grown = fail_just_flown()
  grown.visit(march(20))
  grown.visit(march(3))
  grown.fly("THINE")
  grown.visit(march(1))
  grown.fly("DEFINE")
  grown.visit(march(2))
  expect json.try_decode<Tree>(first_release_json) == as_first_released(grown)
}

test "a tree reads back as itself after any visits" (visits: Visits) {
  var grown = mouse_and_self()
  for visit in visits {
    make_visit(edit grown, visit)
    expect json.try_decode<Tree>(json.encode(grown)) == grown
  }
}

test "a saved tree reads back, unless it breaks a rule" {
  saved = json.encode(mouse_and_self())
  expect json.try_decode<Tree>(saved) == mouse_and_self()

  (sound, damaged) = each(
    (`{"branch":"moon"}`, `{"kite":1}`),
    (`{"kite":0}`, `{"kite":9}`),
    (`"flown_on":20882`, `"flown_on":20881`),
  )
  expect saved.contains(sound) and json.try_decode<Tree>(saved.replace(sound, damaged)) is none
}

test "a save is refused if a knot's pair is missing from either of its words" {
  saved = json.encode(mouse_and_self())
  (sound, damaged) = each(
    ("MOUSE", "ZZ"),
    ("MOUSE", "MOUTH"),
    ("SELF", "GOLF"),
    (`"moon"`, `"lark"`),
    (`"first":83,"second":69`, `"first":69,"second":83`),
  )
  expect saved.contains(sound) and json.try_decode<Tree>(saved.replace(sound, damaged)) is none
}

test "a save is refused if a tail isn't 3 to 7 capitals, even one that has blown away" {
  saved: Text = each(json.encode(mouse_and_self()), first_release_json)
  tail = each("", "SE", "SELFSAME", "SELf", "SE F", "SE@", "SE[", "SEÉ", "SELFÉÉÉÉÉÉAAAAAAA")
  expect json.try_decode<Tree>(saved.replace("SELF", tail)) is none
}

test "a tree outlives its words' places in the word list" {
  tail = each("SEZ", "SEAAAAA")
  saved = json.encode(mouse_and_self()).replace("SELF", tail)
  expect json.try_decode<Tree>(saved) is some(grown) and grown.kites[1].word == tail
}

test "a save is refused if a knot is doubled, doubled from its other end, or tied to its own kite" {
  (kite, other) = each((1, 0), (0, 1), (1, 1))
  var saved = mouse_and_self().stand_in()
  expect json.try_decode<Tree>(json.encode(saved)) is not none
  saved.knots.push(Knot { kite, hold: :kite(other), pair: Pair { first: 'S', second: 'E' } })
  expect json.try_decode<Tree>(json.encode(saved)) is none
}

test "a save is refused if a wind blew twice, or one that never blew took a kite" {
  (sound, damaged) = each(("[20881,", "[20881,20881,"), (`"lost_on":20883`, `"lost_on":20884`))
  expect first_release_json.contains(sound)
  expect json.try_decode<Tree>(first_release_json.replace(sound, damaged)) is none
}

test "a save with any one character changed is refused, or else can be drawn" {
  var accepted = 0
  for stray in "0149Ae".bytes {
    for at in 0..first_release_json.size {
      var damaged = concat([first_release_json])
      if damaged[at] == stray { continue }
      damaged[at] = stray
      grown = json.try_decode<Tree>(damaged.utf8_lossy()) else continue
      accepted += 1
      expect Picture(grown, "").threads.size == grown.knots.size
      for number, kite in grown.kites {
        expect chain.links_from(grown.knots, number).is_empty() != kite.is_up()
      }
    }
  }

  expect accepted > 0
}
