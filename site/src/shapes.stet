// The outlines of the tree itself, as SVG paths.
import random
import ./geometry { Point, path_through }
import ./knots { Branch }
import ./layout

pub const trunk =
  "M468 610C474 700 462 742 398 758Q500 768 604 758C538 742 526 700 533 610L500 570Z"

const fork = Point(500.0, 570.0)

// A curve that starts `girth` wide, bends toward `bend`, and tapers to its `tip`.
data Limb { base: Point, bend: Point, tip: Point, girth: F64, tip_girth: F64 = 1.0 }

fn Limb.point(self, fraction: F64) -> Point {
  @base.toward(@bend, fraction).toward(@bend.toward(@tip, fraction), fraction)
}

fn Limb.heading(self, fraction: F64) -> Point {
  step = @point(fraction + 0.01).minus(@point(fraction))
  step.times(1.0 / step.length())
}

fn Limb.outline(self) -> Text {
  var left = List<Point>(), right = List<Point>()
  for step in 0..=20 {
    fraction = F64(step) / 20.0
    girth = @tip_girth + (@girth - @tip_girth) * (1.0 - fraction)
    side = @heading(fraction).turned(1.57).times(girth / 2.0)
    left.push(@point(fraction).minus(side))
    right.push(@point(fraction).plus(side))
  }

  "{path_through(left + right.reversed())}Z"
}

fn Limb.twig(self, fraction: F64, turn: F64, length: F64, girth: F64) -> Limb {
  (base, heading) = (@point(fraction), @heading(fraction))
  Limb {
    base,
    bend: base.plus(heading.turned(turn * 0.3).times(length / 2.0)),
    tip: base.plus(heading.turned(turn).times(length)),
    girth,
  }
}

// Each bough ends where its ribbon is tied.
fn bough(branch: Branch) -> Limb {
  tip = layout.ribbon_point(branch)
  lean = tip.x - fork.x
  bend = if branch == :moon {
    Point(535.0, 380.0)
  } else {
    Point(fork.x + lean * 0.2, tip.y * 0.4 + 300.0)
  }

  Limb { base: Point(fork.x + lean * 0.04, fork.y + 70.0), bend, tip, girth: 36.0, tip_girth: 9.0 }
}

pub fn boughs() -> Text {
  var limbs = List<Limb>()
  for branch in Branch.all {
    limb = bough(branch)
    limbs.append([
      limb,
      limb.twig(0.6, 0.6, 140.0, 11.0),
      limb.twig(0.76, -0.75, 130.0, 9.0),
      limb.twig(0.99, 0.5, 110.0, 9.0),
      limb.twig(0.99, -0.5, 95.0, 8.0),
    ])
  }

  limbs.map(limb => limb.outline()).join("")
}

fn disc(center: Point, radius: F64) -> Text {
  size = Point(radius, radius)
  (top, bottom) = (center.minus(Point(0.0, radius)), center.plus(Point(0.0, radius)))
  "M{top}A{size} 0 0 1 {bottom}A{size} 0 0 1 {top}Z"
}

// A point of the crown, from its middle at a `reach` of 0 to its edge at 1.
fn in_crown(radians: F64, reach: F64) -> Point {
  Point(500.0 + 465.0 * reach * radians.cos(), 335.0 + 285.0 * reach * radians.sin())
}

// A cloud of foliage, which fills the crown at a `reach` of 1.
pub fn canopy(reach: F64, puffs: Int) -> Text {
  var dice = random.new(puffs), rim = List<Point>(), path = ""
  for puff in 0..puffs {
    center = in_crown(6.283 * F64(puff) / F64(puffs), reach * 0.8)
    rim.push(center)
    path.add(disc(center, 62.0 + 34.0 * dice.float()))
  }

  "{path}{path_through(rim)}Z"
}

pub fn leaves(count: Int) -> Text {
  var dice = random.new(count), path = ""
  for _ in 0..count {
    stalk = in_crown(6.283 * dice.float(), dice.float().sqrt())
    vein = Point(15.0 + 9.0 * dice.float(), 0.0).turned(2.4 * dice.float() - 1.0)
    (upper, lower) = (vein.turned(-0.7).times(0.7), vein.turned(0.7).times(0.7))
    path.add("M{stalk}Q{stalk.plus(upper)} {stalk.plus(vein)}Q{stalk.plus(lower)} {stalk}Z")
  }

  path
}

pub fn stars() -> Text {
  var dice = random.new(7), path = ""
  for _ in 0..220 {
    path.add(
      disc(Point(layout.width * dice.float(), 520.0 * dice.float()), 0.7 + 1.3 * dice.float())
    )
  }

  path
}

pub fn grass() -> Text {
  var dice = random.new(3), path = ""
  for _ in 0..46 {
    tuft = Point(layout.width * dice.float(), 762.0 + 36.0 * dice.float())
    path.add("M{tuft}q1 -9 7 -14M{tuft}m5 0q2 -6 8 -8M{tuft}m-4 0q0 -6 2 -9")
  }

  path
}
