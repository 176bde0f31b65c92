// Trees for the tests to share. They begin on Monday, March 1, 2027, as a test tab's clock does.
//
//   March   1          2          3          4          5          6          7  8  9  10 11 12 13
//   Rack    DIOEESSNF  IRTSHVAME  IHNTIEIRL  USTECODEM  RYHSREALF  EWUAAIFLR
//   Wind    O          K          J          X          C          M          Q  Z  P  A  H  B  E
import time { DayNumber }
import ./tree { Tree }

pub fn march(day: Int) -> DayNumber { 20_877 + day }

// MOUSE hangs on MOON by MO, which frays on the night of the 6th. It's the morning of the 5th.
pub fn lone_mouse() -> Tree {
  var grown = Tree(march(4))
  grown.fly("MOUSE")
  grown.visit(march(5))
  grown
}

// SELF hangs on MOUSE alone, by SE. It's the morning of the 6th.
pub fn mouse_and_self() -> Tree {
  var grown = lone_mouse()
  grown.fly("SELF")
  grown.visit(march(6))
  grown
}
