// Where a placement's copies go on the cloth.
import ./borders { Stretch }
import ./geometry { MotifPoint, Point, Pose, Turn, max_reach }
import ./motifs { Motif }
import ./names { Name }

// A width or a height in millimeters. It's even, so that each edge is at a whole coordinate.
pub type Extent = Int where 2 <= it <= 2 * max_reach and it % 2 == 0

pub data Cloth { width: Extent, height: Extent }

pub type Distance = Int where 0 <= it <= max_reach  // In millimeters.
pub type Gap = Int where 1 <= it <= max_reach
pub type RingCount = Int where 1 <= it <= 360
pub type Degrees = Int where 0 <= it < 360

// Each copy's top points away from the center. The first is `start` degrees counterclockwise from
// straight up, and the others follow counterclockwise.
pub data Ring { center: Point, radius: Distance, count: RingCount, start: Degrees }
  where center.x.abs() <= max_reach and center.y.abs() <= max_reach

// The copies' origins are `inset` from the cloth's edge, and their tops point inward. Each side
// leaves `margin` free at both ends, for the corners, and at least `gap` between its copies.
pub data Border { inset: Distance, margin: Distance, gap: Gap }

pub type Layout =
  | ring(Ring)
  | corners(inset: Distance)  // Each is `inset` from both edges, and its top points into the cloth.
  | border(Border)

// One motif, laid out as a set of linked copies. With `is_mirrored`, every other one is mirrored.
// `maker` gets any copy that's added where there wasn't one before.
pub data Placement { motif: Name, layout: Layout, is_mirrored: Bool, maker: Name }

// A border runs counterclockwise, and each side's copies are turned a right angle more than the
// last one's.
pub type Side = bottom | right | top | left

// Tells a copy's place from the others in its placement.
pub type Seat = numbered(Int) | along(side: Side, cell: Stretch)

// A place for one copy.
pub data Spot { seat: Seat, pose: Pose }

// Returns whether a seat in a new layout is where this one was.
pub fn Seat.covers(self, other: Seat) -> Bool {
  match (self, other) {
    (:along(side, cell), :along(other_side, other_cell)) =>
      side == other_side and cell.has_middle_of(other_cell)
    else => self == other
  }
}

pub fn Layout.fits(self, cloth: Cloth) -> Bool {
  narrowest = min(cloth.width, cloth.height)
  match self {
    :ring(_) => true
    :corners(inset) => 2 * inset < narrowest
    :border(border) => 2 * border.inset < narrowest and 2 * border.margin < narrowest
  }
}

// Returns the spots for the copies that are still to be sewn, given those of the sewn ones.
pub fn Placement.spots(self, cloth: Cloth, motif: Motif, sewn: [Spot]) -> List<Spot> {
  require @layout.fits(cloth)

  match @layout {
    :ring(ring) => @number(List.filled_by(ring.count, index => ring.pose(index)), sewn)
    :corners(inset) => @number(corner_poses(cloth, inset), sewn)
    :border(border) => {
      span = span_of(motif)
      Side.all.flat_map(side => border.spots(cloth, side, span, @is_mirrored, sewn))
    }
  }
}

// ## Rings and corners

fn Placement.number(self, poses: [Pose], sewn: [Spot]) -> List<Spot> {
  spots = List.filled_by(poses.size, index => Spot {
    seat: :numbered(index),
    pose: Pose { ..poses[index], is_mirrored: @is_mirrored and index % 2 == 1 },
  })

  spots.filter(spot => not sewn.any(taken => taken.seat == spot.seat))
}

fn Ring.pose(self, index: Int) -> Pose {
  turn = Turn.of_degrees(F64(@start) + 360.0 * F64(index) / F64(@count))
  spoke = MotifPoint { x: 0, y: @radius * geometry.units_per_mm }
  Pose { origin: Pose { origin: @center, turn }.place(spoke), turn }
}

// Counterclockwise from the bottom left.
fn corner_poses(cloth: Cloth, inset: Distance) -> List<Pose> {
  (x, y) = (cloth.width / 2 - inset, cloth.height / 2 - inset)
  [
    Pose { origin: Point { x: -x, y: -y }, turn: Turn.of_degrees(315.0) },
    Pose { origin: Point { x, y: -y }, turn: Turn.of_degrees(45.0) },
    Pose { origin: Point { x, y }, turn: Turn.of_degrees(135.0) },
    Pose { origin: Point { x: -x, y }, turn: Turn.of_degrees(225.0) },
  ]
}

// ## Borders

// Measures a place on the cloth along a side, counterclockwise from its middle.
spec fn Side.along(self, at: Point) -> Int {
  match self {
    :bottom => at.x
    :right => at.y
    :top => -at.x
    :left => -at.y
  }
}

// Measures from a side's edge of the cloth, inward.
spec fn Side.depth(self, at: Point, cloth: Cloth) -> Int {
  match self {
    :bottom => cloth.height / 2 + at.y
    :right => cloth.width / 2 - at.x
    :top => cloth.height / 2 - at.y
    :left => cloth.width / 2 + at.x
  }
}

// A stretch of a side is between the margins.
pub spec fn Border.has_room(self, cloth: Cloth, side: Side, from: Int, to: Int) -> Bool {
  length = if side is :bottom | :top { cloth.width } else { cloth.height }
  @margin - length / 2 <= from and to <= length / 2 - @margin
}

// **Whole motifs.** A spot has a cell between the margins, and is set in and turned as its side
// asks. Every point of the motif falls within that cell, with half of the gap free at each end.
pub spec fn Border.holds(self, cloth: Cloth, spot: Spot, motif: Motif) -> Bool {
  :along(side, cell) = spot.seat else return false
  cell.from < cell.to
    and @has_room(cloth, side, cell.from, cell.to)
    and side.depth(spot.pose.origin, cloth) == @inset
    and spot.pose.turn == Turn.of_quarters(Int(side))
    and lies_between(motif, spot.pose, side, cell.from + @gap / 2, cell.to - (@gap + 1) / 2)
}

spec fn lies_between(motif: Motif, pose: Pose, side: Side, from: Int, to: Int) -> Bool {
  opaque
  every stroke in motif.strokes {
    every point in stroke.points {
      every at: Point {
        if pose.puts(point, at) { from <= side.along(at) <= to }
      }
    }
  }
}

spec fn xs_of(motif: Motif) -> [Int] {
  motif.strokes.flat_map(stroke => stroke.points.map(point => point.x_in_mm()))
}

// How much of a side a motif needs: its width, and the gap.
pub spec fn Border.pitch(self, motif: Motif) -> Int {
  opaque
  (xs_of(motif).max() else 0) - (xs_of(motif).min() else 0) + @gap
}

spec fn is_within(motif: Motif, span: Stretch) -> Bool {
  opaque
  every stroke in motif.strokes {
    every point in stroke.points { span.from <= point.x_in_mm() <= span.to }
  }
}

spec fn Border.measures(self, motif: Motif, span: Stretch) -> Bool {
  is_within(motif, span) and @pitch(motif) == span.to - span.from + @gap
}

// How far a motif reaches to the left and the right of its origin.
fn span_of(motif: Motif) -> Stretch {
  claim every border: Border { border.measures(motif, result) }

  xs = motif.strokes.flat_map(stroke => stroke.placed(geometry.upright).map(point => point.x))
  prove xs == xs_of(motif)
  (some(from), some(to)) = (xs.min(), xs.max()) else panic("a motif has points")
  Stretch { from, to }
}

// Each stretch between sewn copies is fitted by itself.
fn Border.spots(
  self,
  cloth: Cloth,
  side: Side,
  span: Stretch,
  alternates: Bool,
  sewn: [Spot],
) -> List<Spot> {
  taken = cells_on(side, sewn)
  var spots = List<Spot>()
  for i, stretch in borders.free_stretches(@run(cloth, side), taken.map(each => each.cell)) {
    cells = borders.divide(stretch, span.length() + @gap)
    var is_mirrored = alternates and starts_mirrored(taken, i, cells.size)
    for cell in cells {
      spots.push(@spot(cloth, side, cell, span, is_mirrored))
      is_mirrored = alternates and not is_mirrored
    }
  }

  spots
}

// Returns whether the first of `count` alternating copies in a side's free stretch is mirrored.
// They carry on from the sewn copy before them, or if there's none, they lead up to the one after.
fn starts_mirrored(taken: [TakenCell], stretch: Size, count: Size) -> Bool {
  if stretch > 0 { return not taken[stretch - 1].is_mirrored }
  taken.first() is some(next) and next.is_mirrored != (count % 2 == 1)
}

// Returns the parts of a side that none of the border's spots is in.
pub fn Border.bare_stretches(self, cloth: Cloth, side: Side, spots: [Spot]) -> List<Stretch> {
  cells = cells_on(side, spots).map(each => each.cell)
  borders.free_stretches(@run(cloth, side), cells).filter(stretch => stretch.length() > 0)
}

data TakenCell { cell: Stretch, is_mirrored: Bool }

// Returns the cells of the spots that are on one side, in order.
fn cells_on(side: Side, spots: [Spot]) -> List<TakenCell> {
  var found = List<TakenCell>()
  for spot in spots {
    if spot.seat is :along(its_side, cell) and its_side == side {
      found.push(TakenCell { cell, is_mirrored: spot.pose.is_mirrored })
    }
  }

  found.sorted_by(each => each.cell.from)
}

// The part of a side that's between the margins.
fn Border.run(self, cloth: Cloth, side: Side) -> Stretch {
  half = (if side is :bottom | :top { cloth.width } else { cloth.height }) / 2 - @margin
  Stretch { from: -half, to: half }
}

fn Border.spot(
  self,
  cloth: Cloth,
  side: Side,
  cell: Stretch,
  span: Stretch,
  is_mirrored: Bool,
) -> Spot {
  claim result.seat == :along(side, cell) and result.pose.is_mirrored == is_mirrored
  claim every motif: Motif {
    if is_within(motif, span)
        and cell.to - cell.from >= span.to - span.from + @gap
        and @has_room(cloth, side, cell.from, cell.to) {
      @holds(cloth, result, motif)
    }
  }

  seen_span = if is_mirrored { Stretch { from: -span.to, to: -span.from } } else { span }
  along = borders.center_in(cell, seen_span)
  (x, y) = (cloth.width / 2 - @inset, cloth.height / 2 - @inset)
  origin = match side {
    :bottom => Point { x: along, y: -y }
    :right => Point { x, y: along }
    :top => Point { x: -along, y }
    :left => Point { x: -x, y: -along }
  }

  turn = Turn.of_quarters(Int(side))
  Spot { seat: :along(side, cell), pose: Pose { origin, turn, is_mirrored } }
}
