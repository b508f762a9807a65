// Where a placement's copies go on the cloth.
import ./borders { Stretch }
import ./geometry { MotifPoint, Point, Pose, Turn, max_reach }
import ./motifs { Motif }
import ./names { Name }

// A width or a height in millimeters. It's even, so that each edge is at a whole coordinate.
pub type Extent = Int where 2 <= it <= 2 * max_reach and it % 2 == 0

pub data Cloth { width: Extent, height: Extent }

pub type Distance = Int where 0 <= it <= max_reach  // In millimeters.
pub type Gap = Int where 1 <= it <= max_reach
pub type RingCount = Int where 1 <= it <= 360
pub type Degrees = Int where 0 <= it < 360

// Each copy's top points away from the center. The first is `start` degrees counterclockwise from
// straight up, and the others follow counterclockwise.
pub data Ring { center: Point, radius: Distance, count: RingCount, start: Degrees }
  where center.x.abs() <= max_reach and center.y.abs() <= max_reach

// The copies' origins are `inset` from the cloth's edge, and their tops point inward. Each side
// leaves `margin` free at both ends, for the corners, and at least `gap` between its copies.
pub data Border { inset: Distance, margin: Distance, gap: Gap }

pub type Layout =
  | ring(Ring)
  | corners(inset: Distance)  // Each is `inset` from both edges, and its top points into the cloth.
  | border(Border)

// One motif, laid out as a set of linked copies. With `is_mirrored`, every other one is mirrored.
// `maker` gets any copy that's added where there wasn't one before.
pub data Placement { motif: Name, layout: Layout, is_mirrored: Bool, maker: Name }

// A border runs counterclockwise. `degrees` is how far the copies on each side are turned.
pub table Side | degrees: F64 {
  bottom       | 0.0
  right        | 90.0
  top          | 180.0
  left         | 270.0
}

// Tells a copy's place from the others in its placement.
pub type Seat = numbered(Int) | along(side: Side, cell: Stretch)

// A place for one copy.
pub data Spot { seat: Seat, pose: Pose }

// Returns whether a seat in a new layout is where this one was.
pub fn Seat.covers(self, other: Seat) -> Bool {
  match (self, other) {
    (:along(side, cell), :along(other_side, other_cell)) =>
      side == other_side and cell.has_middle_of(other_cell)
    else => self == other
  }
}

pub fn Layout.fits(self, cloth: Cloth) -> Bool {
  narrowest = min(cloth.width, cloth.height)
  match self {
    :ring(_) => true
    :corners(inset) => 2 * inset < narrowest
    :border(border) => 2 * border.inset < narrowest and 2 * border.margin < narrowest
  }
}

// Returns the spots for the copies that are still to be sewn, given those of the sewn ones.
pub fn Placement.spots(self, cloth: Cloth, motif: Motif, sewn: [Spot]) -> List<Spot> {
  require @layout.fits(cloth)

  match @layout {
    :ring(ring) => @number(List.filled_by(ring.count, index => ring.pose(index)), sewn)
    :corners(inset) => @number(corner_poses(cloth, inset), sewn)
    :border(border) => {
      span = span_of(motif)
      Side.all.flat_map(side => border.spots(cloth, side, span, @is_mirrored, sewn))
    }
  }
}

// ## Rings and corners

fn Placement.number(self, poses: [Pose], sewn: [Spot]) -> List<Spot> {
  spots = List.filled_by(poses.size, index => Spot {
    seat: :numbered(index),
    pose: Pose { ..poses[index], is_mirrored: @is_mirrored and index % 2 == 1 },
  })

  spots.filter(spot => not sewn.any(taken => taken.seat == spot.seat))
}

fn Ring.pose(self, index: Int) -> Pose {
  turn = Turn.of_degrees(F64(@start) + 360.0 * F64(index) / F64(@count))
  spoke = MotifPoint { x: 0, y: @radius * geometry.units_per_mm }
  Pose { origin: Pose { origin: @center, turn }.place(spoke), turn }
}

// Counterclockwise from the bottom left.
fn corner_poses(cloth: Cloth, inset: Distance) -> List<Pose> {
  (x, y) = (cloth.width / 2 - inset, cloth.height / 2 - inset)
  [
    Pose { origin: Point { x: -x, y: -y }, turn: Turn.of_degrees(315.0) },
    Pose { origin: Point { x, y: -y }, turn: Turn.of_degrees(45.0) },
    Pose { origin: Point { x, y }, turn: Turn.of_degrees(135.0) },
    Pose { origin: Point { x: -x, y }, turn: Turn.of_degrees(225.0) },
  ]
}

// ## Borders

// How far a motif reaches to the left and the right of its origin.
fn span_of(motif: Motif) -> Stretch {
  xs = motif.strokes.flat_map(stroke => stroke.placed(geometry.upright).map(point => point.x))
  (some(from), some(to)) = (xs.min(), xs.max()) else panic("a motif has points")
  Stretch { from, to }
}

// Each stretch between sewn copies is fitted by itself.
fn Border.spots(
  self,
  cloth: Cloth,
  side: Side,
  span: Stretch,
  alternates: Bool,
  sewn: [Spot],
) -> List<Spot> {
  taken = cells_on(side, sewn)
  var spots = List<Spot>()
  for i, stretch in borders.free_stretches(@run(cloth, side), taken.map(each => each.cell)) {
    cells = borders.divide(stretch, span.length() + @gap)
    var is_mirrored = alternates and starts_mirrored(taken, i, cells.size)
    for cell in cells {
      spots.push(@spot(cloth, side, cell, span, is_mirrored))
      is_mirrored = alternates and not is_mirrored
    }
  }

  spots
}

// Returns whether the first of `count` alternating copies in a side's free stretch is mirrored.
// They carry on from the sewn copy before them, or if there's none, they lead up to the one after.
fn starts_mirrored(taken: [TakenCell], stretch: Size, count: Size) -> Bool {
  if stretch > 0 { return not taken[stretch - 1].is_mirrored }
  taken.first() is some(next) and next.is_mirrored != (count % 2 == 1)
}

// Returns the parts of a side that none of the border's spots is in.
pub fn Border.bare_stretches(self, cloth: Cloth, side: Side, spots: [Spot]) -> List<Stretch> {
  cells = cells_on(side, spots).map(each => each.cell)
  borders.free_stretches(@run(cloth, side), cells).filter(stretch => stretch.length() > 0)
}

data TakenCell { cell: Stretch, is_mirrored: Bool }

// Returns the cells of the spots that are on one side, in order.
fn cells_on(side: Side, spots: [Spot]) -> List<TakenCell> {
  var found = List<TakenCell>()
  for spot in spots {
    if spot.seat is :along(its_side, cell) and its_side == side {
      found.push(TakenCell { cell, is_mirrored: spot.pose.is_mirrored })
    }
  }

  found.sorted_by(each => each.cell.from)
}

// The part of a side that's between the margins.
fn Border.run(self, cloth: Cloth, side: Side) -> Stretch {
  half = (if side is :bottom | :top { cloth.width } else { cloth.height }) / 2 - @margin
  Stretch { from: -half, to: half }
}

fn Border.spot(
  self,
  cloth: Cloth,
  side: Side,
  cell: Stretch,
  span: Stretch,
  is_mirrored: Bool,
) -> Spot {
  seen_span = if is_mirrored { Stretch { from: -span.to, to: -span.from } } else { span }
  along = borders.center_in(cell, seen_span)
  (x, y) = (cloth.width / 2 - @inset, cloth.height / 2 - @inset)
  origin = match side {
    :bottom => Point { x: along, y: -y }
    :right => Point { x, y: along }
    :top => Point { x: -along, y }
    :left => Point { x: -x, y: -along }
  }

  turn = Turn.of_degrees(side.degrees)
  Spot { seat: :along(side, cell), pose: Pose { origin, turn, is_mirrored } }
}
