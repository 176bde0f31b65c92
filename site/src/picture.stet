// Everything that hangs in the picture, worked out as plain values.
import ./dictionary
import ./geometry { Point }
import ./knots { Hold, Knot }
import ./layout { Layout, Perch }
import ./tree { Kite, Tree }

pub data HungKite { key number: Size, kite: Kite, perch: Perch, is_draft: Bool }

// A knot is drawn as a thread from the pair on one word to the same pair on the other.
pub data Thread { key knot: Knot, from: Point, to: Point, tied_on: Int, is_draft: Bool }

pub data Picture { kites: List<HungKite>, threads: List<Thread>, scale: F64 }

// Until today's kite is flown, it's shown with as much of the `draft` as fits its tail. With no
// draft, it's left out.
pub fn Picture.new(tree: Tree, draft: Str?) -> Picture {
  var all = copy tree.kites, whole = copy tree.knots
  if tree.todays_kite() is none and draft is some(spelled) {
    tail = spelled.first_bytes(dictionary.longest)
    all.push(Kite { word: tail, flown_on: tree.today })
    whole.append(tree.knots_for(tail))
  }

  // The kites that last night took keep their places for the day, to be seen leaving them.
  numbers = List
    .filled_by(all.size, number => Size(number))
    .filter(number => all[number].is_up() or tree.has_just_lost(all[number]))
  places = Layout(numbers)
  kites = numbers.map(number => HungKite {
    number,
    kite: all[number],
    perch: places.perch(:kite(number)),
    is_draft: number == tree.kites.size,
  })

  threads = whole.map(knot => Thread {
    knot,
    from: thread_end(places, all, :kite(knot.kite), knot),
    to: thread_end(places, all, knot.hold, knot),
    tied_on: all[knot.kite].flown_on,
    is_draft: knot.kite == tree.kites.size,
  })

  Picture { kites, threads, scale: places.scale }
}

// A thread leaves from the cloth's lower edge, where it hides no letter.
fn thread_end(places: Layout, kites: [Kite], hold: Hold, knot: Knot) -> Point {
  word: Str = match hold {
    :branch(branch) => branch.word
    :kite(number) => kites[number].word
  }

  perch = places.perch(hold)
  perch.knot_point(word, knot.pair).plus(Point(-2.0, 11.0).times(perch.scale))
}
