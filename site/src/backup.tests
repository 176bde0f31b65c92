import ./samples {
  Visits, fail_just_flown, lone_mouse, make_visit, march, mouse_and_self, self_just_flown,
}

// The first release with backups wrote this. Visitors have such files, so never edit it.
const first_backup: Str = embed "saves/first_backup.json"

test "one of the first backups still reads" {
  var grown = fail_just_flown()
  grown.visit(march(7))
  expect read(first_backup) == grown
}

test "a backup reads back as its tree after any visits" (visits: Visits) {
  var grown = mouse_and_self()
  for visit in visits { make_visit(edit grown, visit) }

  expect read(write(grown)) == grown
}

test "no other JSON is a backup, nor is one that's cut short" {
  for text in ["\{}", json.encode(mouse_and_self()), first_backup.replace("kite_a_day", "other")] {
    expect read(text) is none
  }

  for size in 0..first_backup.size { expect read(first_backup.first_bytes(size)) is none }
}

test "a backup needs more kites than the album, counting those that blew away" {
  var bare = mouse_and_self()
  bare.visit(march(7))
  expect not bare.kites.any(kite => kite.is_up())

  check(bare, lone_mouse(), [])
  expect check(self_just_flown(), bare, bare.kites) fails Obstacle.no_more_kites(Counts {
    in_backup: 2,
    in_album: 2,
  })

  expect check(lone_mouse(), bare, bare.kites) fails Obstacle.no_more_kites(Counts {
    in_backup: 1,
    in_album: 2,
  })

  expect check(Tree(march(1)), Tree(march(1)), []) fails Obstacle.no_more_kites(_)
}

test "a kite is dropped only by agreement, even if the backup has its word or its date" {
  var own = Tree(march(each(5, 6)))
  own.fly("LEAF")
  var backup = lone_mouse()
  backup.fly(if own.today == march(5) { "SELF" } else { "LEAF" })

  counts = Counts { in_backup: 2, in_album: 1 }
  expect check(backup, own, []) fails Obstacle.would_drop(counts, own.kites)
  expect check(backup, own, backup.kites) fails Obstacle.would_drop(counts, own.kites)
  check(backup, own, own.kites)
}

test "two trees that part ways are judged as a plain model would" (mine: Visits, theirs: Visits) {
  var own = mouse_and_self(), backup = mouse_and_self()
  for visit in mine { make_visit(edit own, visit) }
  for visit in theirs { make_visit(edit backup, visit) }

  names = Set.of(backup.kites.map(kite => "{kite.word} {kite.flown_on}"))
  lacking = own.kites.filter(kite => not names.has("{kite.word} {kite.flown_on}"))
  counts = Counts { in_backup: backup.kites.size, in_album: own.kites.size }
  if backup.kites.size <= own.kites.size {
    expect check(backup, own, lacking) fails Obstacle.no_more_kites(counts)
    return
  }

  check(backup, own, lacking)
  if not lacking.is_empty() {
    expect check(backup, own, lacking[1..]) fails Obstacle.would_drop(counts, lacking)
  }
}
