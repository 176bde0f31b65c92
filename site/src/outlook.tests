import ./samples { Visits, chosen_word, lone_mouse, make_visit, march, mouse_and_self }

test "the outlook counts each night's knots and kites" {
  nights = Outlook(mouse_and_self()).nights
  expect nights.filter_map(night => night.wind).utf8_lossy() == "MQZPAHBE"
  expect nights.map(night => night.knots_frayed) == [1, 0, 0, 0, 0, 0, 0, 0]
  expect nights[0].kites_lost == [0, 1]
}

test "a word can put off a kite's last night" {
  expect Outlook(lone_mouse()).last_night_of(0) == 1
  expect Outlook(lone_mouse(), "SELF").last_night_of(0) == 1
  expect Outlook(lone_mouse(), "SEAL").last_night_of(0) == 5
}

test "a lifeline is offered only if one of today's words would really help" {
  expect risks(lone_mouse()) == [Risk { kite: 0, night: 1, lifelines: pairs_of("SE") }]

  // ELF and FUEL would catch on SELF, but reach no branch.
  expect risks(mouse_and_self()).map(risk => risk.lifelines.size) == [0, 0]
}

test "a wind that has blown isn't forecast again" {
  var tree = mouse_and_self()
  tree.visit(march(5))
  expect Outlook(tree).nights[..2].map(night => night.wind) == [none, 'M']
}

test "the strongest word saves a kite if it can" {
  word = strongest_word(lone_mouse()) else panic("there is no word")
  expect word.contains("SE") and Outlook(lone_mouse(), word).last_night_of(0) != 1
}

// Visits the tree on each day of the forecast, and checks every figure against what happens.
fn expect_to_come_true(week: Outlook, take tree: Tree) {
  expect week.nights.size == 8
  for night in week.nights {
    evening = copy tree
    tree.visit(evening.today + 1)
    did_blow = tree.blown.size > evening.blown.size
    letter = almanac.wind_on(evening.today)
    expect night.wind == if did_blow { some(letter) } else { none }
    expect night.knots_frayed
      == evening.knots.count(knot => did_blow and knot.pair.text().bytes.has(letter))

    lost = List
      .filled_by(tree.kites.size, kite => Size(kite))
      .filter(kite => evening.kites[kite].is_up() and not tree.kites[kite].is_up())
    expect night.kites_lost == lost
    expect lost.all(kite => tree.kites[kite].lost_on == evening.today)
    if did_blow {
      expect lost.size == tree.kites.count(kite => kite.lost_on == evening.today)
    }

    expect night.kites_left == tree.kites.count(kite => kite.is_up())
    expect night.knots_left == tree.knots.size
  }
}

test "the forecast comes true" {
  var tree = Tree(march(each(1, 30, 77, 200, 365)))
  play_days(edit tree, 12)
  expect_to_come_true(Outlook(tree), tree)
}

test "the forecast comes true after any visits, with a draft or none" (visits: Visits, draft: u8) {
  var tree = lone_mouse()
  for visit in visits {
    make_visit(edit tree, visit)
    expect_to_come_true(Outlook(tree), tree)
    if chosen_word(tree, draft) is some(word) {
      var with_draft = copy tree
      with_draft.fly(word)
      expect_to_come_true(Outlook(tree, word), with_draft)
    }
  }
}

// The page says "caught!" of any kite whose last night the draft changes.
test "a draft never makes a kite go sooner" (visits: Visits, draft: u8) {
  var tree = lone_mouse()
  for visit in visits {
    make_visit(edit tree, visit)
    word = chosen_word(tree, draft) else continue
    (without, with_draft) = (Outlook(tree), Outlook(tree, word))
    for kite in 0..tree.kites.size {
      if with_draft.last_night_of(kite) is some(night) {
        expect without.last_night_of(kite) is some(unhelped) and unhelped <= night
      }
    }
  }
}

test "a draft is safe from a wind that blew before the clock was put back" {
  var tree = Tree(march(6))
  tree.visit(march(7))
  tree.visit(march(4))
  expect Outlook(Tree(march(4)), "MOUSE").last_night_of(0) == 2
  expect Outlook(tree, "MOUSE").last_night_of(0) is none
}

test "a pair that frays too soon is no lifeline, even in a word that helps by another" {
  var tree = Tree(march(1))
  for _ in 0..30 {
    play_days(edit tree, 1)
    for risk in risks(tree) {
      for ahead in 0..=risk.night {
        expect not risk.lifelines.any(pair => pair.has(almanac.wind_on(tree.today + ahead)))
      }
    }
  }
}
