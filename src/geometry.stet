// Points on the cloth and in a motif, and the turns and mirrors that lead from one to the other.
// x runs to the right and y runs up. Everything that's saved is an integer, so a pose gives the
// same points on every machine and in every release.
import server/store

// The farthest that a motif's point, or the cloth's edge, may be from its center along x or y.
pub const max_reach = 2_500

// This leaves room for a copy that hangs far off the cloth.
pub type Coordinate = Int where -8 * max_reach <= it <= 8 * max_reach

// A place on the cloth, in millimeters from its center.
pub data Point { x: Coordinate, y: Coordinate }

pub Point is store.Row

pub Point is Shown {
  fn text(self) -> Text { "{@x},{@y}" }
}

pub const center = Point { x: 0, y: 0 }

// A motif is kept finer than the cloth, so that a point that's drawn on a turned copy can land on
// exactly that millimeter.
pub const units_per_mm = 100

pub type MotifCoordinate = Int where -max_reach * units_per_mm <= it <= max_reach * units_per_mm

// A place in a motif, in hundredths of a millimeter from its origin.
pub data MotifPoint { x: MotifCoordinate, y: MotifCoordinate }

// How many millimeters a point is to the right of its motif's origin.
pub spec fn MotifPoint.x_in_mm(self) -> Int {
  if @x < 0 { -((50 - @x) / 100) } else { (@x + 50) / 100 }
}

const one = 1_000_000

type Ratio = Int where -one <= it <= one  // In millionths.

// A counterclockwise turn. It can't stretch or shrink anything by more than a millionth.
pub type Turn { cos: Ratio, sin: Ratio } where (cos * cos + sin * sin - one * one).abs() <= 2 * one

pub Turn is store.Row, Equal

pub fn Turn.of_degrees(degrees: F64) -> Turn {
  Turn { cos: to_ratio(degrees.to_radians().cos()), sin: to_ratio(degrees.to_radians().sin()) }
}

pub type Quarters = Int where 0 <= it < 4

// A turn by right angles. It uses no floats, so a proof knows just what it is.
pub fn Turn.of_quarters(quarters: Quarters) -> Turn {
  match quarters {
    0 => Turn { cos: one, sin: 0 }
    1 => Turn { cos: 0, sin: one }
    2 => Turn { cos: -one, sin: 0 }
    else => Turn { cos: 0, sin: -one }
  }
}

fn to_ratio(value: F64) -> Ratio {
  (value * F64(one)).round().to_int(-one, one) else panic("a sine is between -1 and 1")
}

// From 0 up to 360.
fn Turn.degrees(self) -> F64 {
  signed = F64(@sin).atan2(F64(@cos)).to_degrees()
  if signed < 0.0 { signed + 360.0 } else { signed }
}

pub type Tenths = Int where 0 <= it < 3_600

// To the nearest tenth of a degree. One that rounds up to a full turn is no turn at all.
pub fn Turn.tenths(self) -> Tenths {
  rounded = (@degrees() * 10.0).round().to_int(0, 3_600) else panic("a turn is 0 to 360 degrees")
  rounded % 3_600
}

// Where a copy lies. The motif is mirrored left to right, then turned, and then moved to `origin`.
pub data Pose { origin: Point, turn: Turn, is_mirrored: Bool = false }

// The pose in which a motif is seen by itself.
pub const upright = Pose { origin: center, turn: Turn { cos: one, sin: 0 } }

// A motif's point falls at this millimeter of the cloth. The pose carries the motif's two axes to
// `right` and `up`, and mirroring reverses the first.
pub spec fn Pose.puts(self, point: MotifPoint, at: Point) -> Bool {
  right = if @is_mirrored { (-@turn.cos, -@turn.sin) } else { (@turn.cos, @turn.sin) }
  up = (-@turn.sin, @turn.cos)
  rounds_to(point.x * right.0 + point.y * up.0, at.x - @origin.x)
    and rounds_to(point.x * right.1 + point.y * up.1, at.y - @origin.y)
}

// `exact` is in millionths of a motif's unit. A half goes away from zero.
spec fn rounds_to(exact: Int, mm: Int) -> Bool {
  miss = 2 * (mm * one * units_per_mm - exact)
  miss.abs() < one * units_per_mm
    or miss == if exact < 0 { -one * units_per_mm } else { one * units_per_mm }
}

// A place on the cloth is under `max_reach` from a copy's origin, in a straight line.
pub spec fn Pose.reaches(self, at: Point) -> Bool {
  (dx, dy) = (at.x - @origin.x, at.y - @origin.y)
  dx * dx + dy * dy <= (max_reach - 1) * (max_reach - 1)
}

// Returns where a motif's point falls on the cloth.
pub fn Pose.place(self, point: MotifPoint) -> Point {
  claim @puts(point, result)
  claim every at: Point {
    if @puts(point, at) { at == result }
  }

  x: Int = if @is_mirrored { -point.x } else { point.x }
  Point {
    x: @origin.x + divide_rounding(@turn.cos * x - @turn.sin * point.y, one * units_per_mm),
    y: @origin.y + divide_rounding(@turn.sin * x + @turn.cos * point.y, one * units_per_mm),
  }
}

// Returns the motif's point that falls at a place on the cloth, or none if that's out of its reach.
pub fn Pose.locate(self, point: Point) -> MotifPoint? {
  // **Editing a copy.** A point goes exactly where it was put, however the copy is turned.
  claim if result is some(found) { @place(found) == point }
  claim if result is some(found) { @puts(found, point) }
  claim if @reaches(point) { result is not none }

  (dx, dy) = (point.x - @origin.x, point.y - @origin.y)
  x = divide_rounding((@turn.cos * dx + @turn.sin * dy) * units_per_mm, one)
  y = divide_rounding((@turn.cos * dy - @turn.sin * dx) * units_per_mm, one)
  proof turns_back(@turn.cos, @turn.sin, dx, dy, x, y)
  proof turns_back(@turn.cos, -@turn.sin, dy, dx, y, x)
  proof stays_in_reach(@turn.cos, @turn.sin, dx, dy)
  proof stays_in_reach(@turn.cos, -@turn.sin, dy, dx)
  MotifPoint {
    x: try MotifCoordinate.of(if @is_mirrored { -x } else { x }),
    y: try MotifCoordinate.of(y),
  }
}

// If (x, y) is (dx, dy) turned back and rounded, then turning it again misses dx by under half a
// millimeter.
proof fn turns_back(cos: Ratio, sin: Ratio, dx: Int, dy: Int, x: Int, y: Int) {
  require (cos * cos + sin * sin - one * one).abs() <= 2 * one
  require dx.abs() <= 16 * max_reach
  require (x * one - (cos * dx + sin * dy) * units_per_mm).abs() <= one / 2
  require (y * one - (cos * dy - sin * dx) * units_per_mm).abs() <= one / 2

  claim (cos * x - sin * y - dx * one * units_per_mm).abs() < one * units_per_mm / 2

  spec stretch = cos * cos + sin * sin - one * one
  spec x_error = x * one - (cos * dx + sin * dy) * units_per_mm
  spec y_error = y * one - (cos * dy - sin * dx) * units_per_mm

  // The miss has three parts: the turn's own error, and the two roundings.
  prove (cos * x - sin * y - dx * one * units_per_mm) * one
    == stretch * dx * units_per_mm + cos * x_error - sin * y_error

  // Each is small.
  prove (stretch * dx).abs() <= 2 * one * 16 * max_reach

  // The first rounding is half a unit at most, turned.
  prove (cos * x_error).abs() <= one * one / 2

  // The second rounding is like the first.
  prove (sin * y_error).abs() <= one * one / 2
}

// Turning (dx, dy) back can't carry it out of a motif's reach.
proof fn stays_in_reach(cos: Ratio, sin: Ratio, dx: Int, dy: Int) {
  require (cos * cos + sin * sin - one * one).abs() <= 2 * one

  claim if dx * dx + dy * dy <= (max_reach - 1) * (max_reach - 1) {
    (cos * dx + sin * dy).abs() <= max_reach * one
  }

  spec x = cos * dx + sin * dy
  spec y = cos * dy - sin * dx
  if dx * dx + dy * dy <= (max_reach - 1) * (max_reach - 1) {
    // A turn keeps a point's distance, but for its own error.
    prove x * x + y * y == (cos * cos + sin * sin) * (dx * dx + dy * dy)
    prove dx * dx + dy * dy >= 0 and y * y >= 0
    has_smaller_root(x, max_reach * one)
  }
}

proof fn has_smaller_root(number: Int, limit: Int) {
  require limit >= 0 and number * number <= limit * limit
  claim number.abs() <= limit
}

// A half is rounded away from zero, so that mirror images stay exact.
fn divide_rounding(number: Int, divisor: Int) -> Int {
  require divisor > 0
  claim 2 * (result * divisor - number).abs() <= divisor

  if number < 0 { -((divisor / 2 - number) / divisor) } else { (number + divisor / 2) / divisor }
}
