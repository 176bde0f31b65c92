// Where the ribbons and the kites hang. None of this affects what's tied to what.
import ./dictionary
import ./geometry { Point }
import ./knots { Branch, Hold, Pair }

pub const width = 1000.0
pub const height = 800.0

const crown = Point(500.0, 335.0)
const crown_radius = Point(520.0, 325.0)

// Tails stream down the wind in slanted rows, which are staggered like bricks.
const slant = 0.26
const letter_gap = 22.0
const cell = Point(236.0, 56.0)
const largest_scale = 1.5

// How far along a tail, in letters, the kite's nose and the middle of its cell are.
const nose = -3.2
const middle = 1.5

// The place of one word. `phase` sets the wave in it.
pub data Perch { at: Point, scale: F64, phase: F64 = 0.0 }

// A point of the tail before it's moved and scaled. The first letter is at 0, and the next at 1.
pub fn Perch.offset(self, along: F64) -> Point {
  reach = along + 0.9
  wave = 5.5 * ((reach * 0.95 + @phase).sin() - @phase.sin())
  Point(reach * letter_gap, wave).turned(slant)
}

pub fn Perch.point(self, along: F64) -> Point { @at.plus(@offset(along).times(@scale)) }

// A knot sits between the two letters of its pair.
pub fn Perch.knot_point(self, word: Str, pair: Pair) -> Point {
  first = word.bytes.find_bytes(pair.text()) else panic("a knot's pair isn't in its word")
  @point(F64(first) + 0.5)
}

pub table ribbon_point(branch: Branch) -> Point {
  :rain => Point(190.0, 512.0)
  :leaf => Point(262.0, 296.0)
  :moon => Point(497.0, 170.0)
  :lark => Point(722.0, 310.0)
  :nest => Point(770.0, 520.0)
}

pub fn ribbon_perch(branch: Branch) -> Perch {
  Perch { at: ribbon_point(branch), scale: 1.15, phase: F64(Int(branch)) * 1.3 }
}

pub data Layout { scale: F64, perches: Map<Size, Perch> }

// Each kite, oldest first, takes the free cell that's nearest to its favorite spot. So a kite keeps
// to its own part of the tree as others come and go. The more there are, the smaller they're drawn.
pub fn Layout.new(kites: [Size]) -> Layout {
  var scale = largest_scale
  while cells(scale).size < kites.size { scale *= 0.93 }

  var free = cells(scale), perches = Map<Size, Perch>()
  for kite in kites {
    spot = favorite_spot(kite)
    free.sort_with((a, b) => a.at.distance_to(spot) > b.at.distance_to(spot))
    nearest = free.pop() else panic("there are too few cells")
    perches[kite] = Perch { ..nearest, phase: F64(kite) * 2.1 }
  }

  Layout { scale, perches }
}

pub fn Layout.perch(self, hold: Hold) -> Perch {
  match hold {
    :branch(branch) => ribbon_perch(branch)
    :kite(kite) => @perches.get(kite) else panic("a kite has no perch")
  }
}

// Steps of the golden angle spread consecutive kites around the crown.
fn favorite_spot(kite: Size) -> Point {
  spot = Point(0.2 + F64(kite * 3 % 7) * 0.1, 0.0).turned(F64(kite) * 2.4 + 2.0)
  crown.plus(Point(spot.x * crown_radius.x, spot.y * crown_radius.y))
}

fn cells(scale: F64) -> List<Perch> {
  rows = (crown_radius.x / (cell.y * scale)).ceil().to_int_clamped(1, 1000)
  columns = rows / 4 + 1
  var found = List<Perch>()
  for row in -rows..=rows {
    for column in -columns..=columns {
      across = F64(column) + F64(row.floor_mod(2)) / 2.0
      center = crown.plus(Point(across * cell.x, F64(row) * cell.y).turned(slant).times(scale))
      to_center = Perch { at: center, scale }.offset(middle).times(scale)
      perch = Perch { at: center.minus(to_center), scale }
      if is_in_crown(perch) and not Branch.all.any(branch => covers(perch, branch)) {
        found.push(perch)
      }
    }
  }

  found
}

fn is_in_crown(perch: Perch) -> Bool {
  [perch.point(nose), perch.point(F64(dictionary.longest))].all(end => {
    away = end.minus(crown)
    Point(away.x / crown_radius.x, away.y / crown_radius.y).length() <= 1.0
      and 12.0 <= end.x <= width - 12.0
      and end.y >= 40.0 * perch.scale
  })
}

fn covers(perch: Perch, branch: Branch) -> Bool {
  any letter in 0..branch.word.size {
    away = ribbon_perch(branch).point(F64(letter)).minus(perch.point(middle)).turned(-slant)
    away.x.abs() < cell.x / 2.0 * perch.scale + 10.0 and away.y.abs() < 22.0 * perch.scale + 18.0
  }
}
