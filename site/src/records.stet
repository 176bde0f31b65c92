// The records of a tree's past. Each is given as the number of the day that it opens.
import ./past { Past }
import ./replay { Wind }

// Where the first of the largest counts is, unless none is above zero.
fn first_largest(counts: [Int]) -> Size? {
  claim (result is none) == every count in counts { count <= 0 }
  claim if result is some(first) {
    first < counts.size and every at, count in counts {
      if at < first { count < counts[first] } else { count <= counts[first] }
    }
  }

  var best: Size? = none, largest = 0
  for at, count in counts {
    invariant match best {
      some(first) => first < at
        and counts[first] == largest
        and largest > 0
        and every earlier in 0..first { counts[earlier] < largest }
      none => largest == 0
    }

    if count > largest { (best, largest) = (at, count) }
  }

  best
}

pub fn fullest_tree(past: Past) -> Size? { first_largest(past.days.map(day => Int(day.up.size))) }

pub fn longest_flight(winds_weathered: [Int]) -> Size? { first_largest(winds_weathered) }

pub fn worst_wind(past: Past) -> (Size, Wind)? {
  var winds = List<(Size, Wind)>()
  for number, day in past.days {
    for wind in day.winds { winds.push((number, wind)) }
  }

  winds[try first_largest(winds.map(((_, wind)) => Int(wind.kites_lost.size)))]
}

// Whether that kite beat an earlier fullest tree. After a clock is put back to its date, the tree
// may no longer be so full.
pub fn is_fullest_yet(past: Past, kite: Size) -> Bool {
  kite > 0
    and fullest_tree(past) == kite
    and past.days[kite].up.size == past.present.kites.count(other => other.is_up())
}
