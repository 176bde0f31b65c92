// The night and the kite that the visitor has chosen to see more of.
import ./chain
import ./look
import ./present

// The night of the forecast whose damage is marked in the picture, where 0 is tonight.
pub var night: Size = 0

pub var kite: Size? = none
pub live links = @kite.map(number => chain.links_from(look.tree.knots, number)) else []

task clear_each_turn {
  restart on present.turn

  @night = 0
  if not look.is_on { @kite = none }
}

pub fn set_night(ahead: Size) { @night = ahead }

pub fn set_kite(number: Size?) { @kite = number }

pub fn toggle_kite(number: Size) {
  set_kite(if @kite == number { none } else { number })
}
