import ./samples { march, mouse_and_self, visited_on }
import ./tree { visited }

fn with_fail_unsaved() -> WorkingCopy {
  var own = WorkingCopy(Save(json.encode(mouse_and_self())), march(6))
  _ = own.grow((edit grown) => grown.fly("FAIL"))
  own
}

test "an unsaved kite meets the winds of another tab's visits, and no others" {
  var own = with_fail_unsaved()
  own.read(Save(json.encode(visited(mouse_and_self(), march(9)))))
  expect own.tree == visited_on([(4, "MOUSE"), (5, "SELF"), (6, "FAIL"), (9, "")])
  expect own.unsaved().map(kite => kite.word) == ["FAIL"]
}

test "an unsaved kite gives way to a save with a kite or a wind that this tab's tree can't have" {
  newest = visited_on(
    each(
      [(4, "MOUSE"), (5, "SELF"), (6, "FAIR")],
      [(4, "MOUSE"), (5, "SEAL")],
      [(4, "MOUSE"), (5, "SELF"), (7, ""), (8, "")],
    ).list()
  )
  var own = with_fail_unsaved()
  own.read(Save(json.encode(newest)))
  expect own.tree == newest
}

test "a tab keeps its tree if the save is damaged or has gone" {
  var own = WorkingCopy(Save(json.encode(mouse_and_self())), march(6))
  own.read(Save(each(none, some("scribble"))))
  expect own.tree == mouse_and_self() and own.unsaved() == own.tree.kites
}
