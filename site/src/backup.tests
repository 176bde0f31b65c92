import ./samples { Visits, make_visit, march, mouse_and_self }

// The first release with backups wrote this. Visitors have such files, so never edit it.
const first_backup: Str = embed "saves/first_backup.json"

test "one of the first backups still reads" {
  var grown = mouse_and_self()
  grown.fly("FAIL")
  grown.visit(march(7))
  expect read(first_backup) == grown
}

test "a backup reads back as its tree after any visits" (visits: Visits) {
  var grown = mouse_and_self()
  for visit in visits { make_visit(edit grown, visit) }

  expect read(write(grown)) == grown
}

test "no other JSON is a backup, nor is one that's cut short" {
  for text in ["\{}", json.encode(mouse_and_self()), first_backup.replace("kite_a_day", "other")] {
    expect read(text) is none
  }

  for size in 0..first_backup.size { expect read(first_backup.first_bytes(size)) is none }
}
