// Where a placement's copies go on the cloth.
import ./borders
import ./geometry { MotifPoint, Point, Pose, Turn, max_reach }
import ./grounds { Ground }
import ./motifs { Motif }
import ./names { Name }
import ./rows { Row }
import ./shapes { Stretch }

part layout_terms

// A width or a height in millimeters. It's even, so that each edge is at a whole coordinate.
pub type Extent = Int where 2 <= it <= 2 * max_reach and it % 2 == 0

pub data Cloth { width: Extent, height: Extent }

pub type Distance = Int where 0 <= it <= max_reach  // In millimeters.
pub type Gap = Int where 1 <= it <= max_reach
pub type RingCount = Int where 1 <= it <= 360
pub type Degrees = Int where 0 <= it < 360

// Each copy's top points away from the center. The first is `start` degrees counterclockwise from
// straight up, and the others follow counterclockwise.
pub data Ring { center: Point, radius: Distance, count: RingCount, start: Degrees }
  where center.x.abs() <= max_reach and center.y.abs() <= max_reach

// The copies' origins are `inset` from the cloth's edge, and their tops point inward. Each side
// leaves `margin` free at both ends, for the corners, and at least `gap` between its copies.
pub data Border { inset: Distance, margin: Distance, gap: Gap }

pub type Layout =
  | ring(Ring)
  | corners(inset: Distance)  // Each is `inset` from both edges, and its top points into the cloth.
  | border(Border)
  | ground(Ground)

// One motif, laid out as a set of linked copies. With `is_mirrored`, every other one is mirrored.
// A ground has no motif, and its copies are its rows.
// `maker` made it or was last assigned it by name, and has whatever wasn't given to another.
pub data Placement { motif: Name?, layout: Layout, is_mirrored: Bool, maker: Name }
  where (motif is none) == (layout is :ground(_))

// A border runs counterclockwise, and each side's copies are turned a right angle more than the
// last one's.
pub type Side = bottom | right | top | left

// Tells a copy's place from the others in its placement. A cell is measured counterclockwise from
// its side's middle.
pub type Seat = numbered(Int) | along(side: Side, cell: Stretch) | row(Row)

// A place for one copy. A row can be longer than a motif's reach, so its strokes are kept just as
// they lie on the cloth, and its pose neither turns nor moves them.
pub data Spot { seat: Seat, pose: Pose }

// Returns whether a seat in a new layout is where this one was.
pub fn Seat.covers(self, other: Seat) -> Bool {
  match (self, other) {
    (:along(side, cell), :along(other_side, other_cell)) =>
      side == other_side and cell.has_middle_of(other_cell)
    else => self == other
  }
}

pub fn Layout.fits(self, cloth: Cloth) -> Bool {
  narrowest = min(cloth.width, cloth.height)
  match self {
    :ring(_) | :ground(_) => true
    :corners(inset) => 2 * inset < narrowest
    :border(border) => 2 * border.inset < narrowest and 2 * border.margin < narrowest
  }
}

// Returns the spots for the copies that are still to be sewn, given those of the sewn ones.
pub fn Placement.spots(self, cloth: Cloth, motif: Frozen<Motif>?, sewn: [Spot]) -> List<Spot> {
  require @layout.fits(cloth)

  claim if @layout is :border(border) {
    motif is some(repeated) and border.is_filled(cloth, repeated, @is_mirrored, sewn, result)
  }

  match @layout {
    :ring(ring) => @number(List.filled_by(ring.count, index => ring.pose(index)), sewn)
    :corners(inset) => @number(corner_poses(cloth, inset), sewn)
    :border(border) =>
      border.spots(cloth, motif else panic("a border has a motif"), @is_mirrored, sewn)
    :ground(ground) =>
      not_taken(ground.rows().map(row => Spot { seat: :row(row), pose: geometry.upright }), sewn)
  }
}

fn not_taken(spots: [Spot], sewn: [Spot]) -> List<Spot> {
  spots.filter(spot => not sewn.any(taken => taken.seat == spot.seat))
}

// ## Rings and corners

fn Placement.number(self, poses: [Pose], sewn: [Spot]) -> List<Spot> {
  spots = List.filled_by(poses.size, index => Spot {
    seat: :numbered(index),
    pose: Pose { ..poses[index], is_mirrored: @is_mirrored and index % 2 == 1 },
  })

  not_taken(spots, sewn)
}

fn Ring.pose(self, index: Int) -> Pose {
  turn = Turn.of_degrees(F64(@start) + 360.0 * F64(index) / F64(@count))
  Pose { origin: @origin_at(turn), turn }
}

fn Ring.origin_at(self, turn: Turn) -> Point {
  spoke = MotifPoint { x: 0, y: @radius * geometry.units_per_mm }
  Pose { origin: @center, turn }.place(spoke)
}

// Counterclockwise from the bottom left.
fn corner_poses(cloth: Cloth, inset: Distance) -> List<Pose> {
  (x, y) = (cloth.width / 2 - inset, cloth.height / 2 - inset)
  [
    Pose { origin: Point { x: -x, y: -y }, turn: Turn.of_degrees(315.0) },
    Pose { origin: Point { x, y: -y }, turn: Turn.of_degrees(45.0) },
    Pose { origin: Point { x, y }, turn: Turn.of_degrees(135.0) },
    Pose { origin: Point { x: -x, y }, turn: Turn.of_degrees(225.0) },
  ]
}

// ## Borders

// How far a motif reaches to the left and the right of its origin.
fn span_of(motif: Motif) -> Stretch {
  claim every border: Border { border.measures(motif, result) }

  xs = motif.strokes.flat_map(stroke => stroke.placed(geometry.upright).map(point => point.x))
  prove xs == xs_of(motif)
  (some(from), some(to)) = (xs.min(), xs.max()) else panic("a motif has points")
  Stretch { from, to }
}

fn Border.spots(self, cloth: Cloth, motif: Motif, alternates: Bool, sewn: [Spot]) -> List<Spot> {
  claim @is_filled(cloth, motif, alternates, sewn, result)

  span = span_of(motif)
  spec pitch = @pitch(motif)
  var spots = List<Spot>()
  for at, side in Side.all {
    invariant every spot in spots { spot.seat is :along(its_side, _) and Int(its_side) < at }
    invariant are_apart(spots)

    invariant every done: Side {
      if Int(done) < at { @is_covered(cloth, done, pitch, sewn, spots) }
    }

    invariant if alternates {
      alternate(spots, sewn)
    } else {
      every spot in spots { not spot.pose.is_mirrored }
    }

    spots.append(@spots_on(cloth, side, span, alternates, sewn))
  }

  spots
}

// Each stretch between sewn copies is fitted by itself.
fn Border.spots_on(
  self,
  cloth: Cloth,
  side: Side,
  span: Stretch,
  alternates: Bool,
  sewn: [Spot],
) -> List<Spot> {
  spec pitch = span.to - span.from + @gap
  claim every spot in result { spot.is_on(side) }
  claim every motif: Motif {
    if is_within(motif, span) {
      every spot in result { @holds(cloth, spot, motif) }
    }
  }

  claim every spot in result { spot.is_snug(pitch) }
  claim are_apart(result)
  claim every spot in result {
    every other in sewn { not spot.overlaps(other) }
  }

  claim @is_covered(cloth, side, pitch, sewn, result)

  claim if alternates {
    alternate(result, sewn)
  } else {
    every spot in result { not spot.pose.is_mirrored }
  }

  taken = cells_on(side, sewn)
  run = @run(cloth, side)
  stretches = borders.free_stretches(run, taken.map(each => each.cell))
  var spots = List<Spot>()
  for i, stretch in stretches {
    invariant every spot in spots { i > 0 and spot.is_in(side, run.from, stretches[i - 1].to) }

    invariant every from: Int {
      if run.from <= from
          and from + pitch <= run.to
          and (i == stretches.size or from < stretches[i].from) {
        is_met(spots, side, from, pitch) or is_met(sewn, side, from, pitch)
      }
    }

    invariant if alternates {
      alternate(spots, sewn)
    } else {
      every spot in spots { not spot.pose.is_mirrored }
    }

    pattern: Pattern = if alternates { pattern_between(taken, i) } else { :plain }
    added = @fill(cloth, side, stretch, span, pattern)

    prove if alternates { alternate(added, sewn) }
    spots.append(added)
  }

  spots
}

// Which of a stretch's copies are mirrored.
type Pattern =
  | plain
  | starting(is_mirrored: Bool)  // Every other one is, and this says whether the first is.
  | ending(is_mirrored: Bool)    // Every other one is, and this says whether the last is.

fn Pattern.is_mirrored(self, index: Int, count: Int) -> Bool {
  match self {
    :plain => false
    :starting(first) => first != (index % 2 == 1)
    :ending(last) => last != ((count - 1 - index) % 2 == 1)
  }
}

// A mirrored side's free stretch carries on from the sewn copy before it, or if there's none, it
// leads up to the one after.
fn pattern_between(taken: [TakenCell], stretch: Size) -> Pattern {
  if stretch > 0 { return :starting(not taken[stretch - 1].is_mirrored) }
  if taken.first() is some(next) { :ending(not next.is_mirrored) } else { :starting(false) }
}

fn Border.fill(
  self,
  cloth: Cloth,
  side: Side,
  stretch: Stretch,
  span: Stretch,
  pattern: Pattern,
) -> List<Spot> {
  spec pitch = span.to - span.from + @gap
  claim result.size == (stretch.to - stretch.from) / pitch
  claim every spot in result {
    spot.is_in(side, stretch.from, stretch.to) and spot.is_snug(pitch)
  }

  claim every motif: Motif {
    if is_within(motif, span) and @has_room(cloth, side, stretch.from, stretch.to) {
      every spot in result { @holds(cloth, spot, motif) }
    }
  }

  claim are_apart(result)
  claim every from: Int {
    if stretch.from <= from and from + pitch <= stretch.to { is_met(result, side, from, pitch) }
  }

  claim pattern.is_followed(result, stretch)

  cells = borders.divide(stretch, span.length() + @gap)
  spots = List.filled_by(cells.size, i => {
    @spot(cloth, side, cells[i], span, pattern.is_mirrored(i, cells.size))
  })

  prove every i, spot in spots {
    spot.seat == :along(side, cells[i])
      and spot.pose.is_mirrored == pattern.is_mirrored(i, cells.size)
  }

  prove every i, a in spots {
    every j, b in spots {
      if a.adjoins(b) { j == i + 1 }
    }
  }

  prove every from: Int {
    if stretch.from <= from and from + pitch <= stretch.to { is_met(spots, side, from, pitch) }
  } by {
    borders.cells_cover(cells, from)
  }

  spots
}

// Returns the parts of a side that none of the border's spots is in.
pub fn Border.bare_stretches(self, cloth: Cloth, side: Side, spots: [Spot]) -> List<Stretch> {
  cells = cells_on(side, spots).map(each => each.cell)
  borders.free_stretches(@run(cloth, side), cells).filter(stretch => stretch.length() > 0)
}

data TakenCell { cell: Stretch, is_mirrored: Bool }

// Returns the cells of the spots that are on one side, in order.
fn cells_on(side: Side, spots: [Spot]) -> List<TakenCell> {
  claim every taken in result {
    any spot in spots { taken.is_of(side, spot) }
  }

  claim every spot in spots {
    if spot.is_on(side) {
      any taken in result { taken.is_of(side, spot) }
    }
  }

  var found = List<TakenCell>()
  for spot in spots {
    if spot.seat is :along(its_side, cell) and its_side == side {
      found.push(TakenCell { cell, is_mirrored: spot.pose.is_mirrored })
    }
  }

  found.sorted_by(each => each.cell.from)
}

// The part of a side that's between the margins.
fn Border.run(self, cloth: Cloth, side: Side) -> Stretch {
  half = (if side is :bottom | :top { cloth.width } else { cloth.height }) / 2 - @margin
  Stretch { from: -half, to: half }
}

fn Border.spot(
  self,
  cloth: Cloth,
  side: Side,
  cell: Stretch,
  span: Stretch,
  is_mirrored: Bool,
) -> Spot {
  claim result.seat == :along(side, cell) and result.pose.is_mirrored == is_mirrored
  claim every motif: Motif {
    if is_within(motif, span)
        and cell.to - cell.from >= span.to - span.from + @gap
        and @has_room(cloth, side, cell.from, cell.to) {
      @holds(cloth, result, motif)
    }
  }

  seen_span = if is_mirrored { Stretch { from: -span.to, to: -span.from } } else { span }
  origin = @set_in(cloth, side, side.point_along(borders.center_in(cell, seen_span)))
  turn = Turn.of_quarters(Int(side))
  Spot { seat: :along(side, cell), pose: Pose { origin, turn, is_mirrored } }
}

// Returns the point on one of the cloth's axes that's this far along a side, counterclockwise.
fn Side.point_along(self, along: Int) -> Point {
  match self {
    :bottom => Point { x: along, y: 0 }
    :right => Point { x: 0, y: along }
    :top => Point { x: -along, y: 0 }
    :left => Point { x: 0, y: -along }
  }
}

// Moves a point straight toward a side or away from it, until it's at the border's inset.
fn Border.set_in(self, cloth: Cloth, side: Side, point: Point) -> Point {
  (x, y) = (cloth.width / 2 - @inset, cloth.height / 2 - @inset)
  match side {
    :bottom => Point { ..point, y: -y }
    :right => Point { ..point, x }
    :top => Point { ..point, y }
    :left => Point { ..point, x: -x }
  }
}

// ## Slides

// A new distance for a placement.
pub type Slide = radius(Distance) | inset(Distance)

// Returns none if this kind of layout has no such distance.
pub fn Layout.after(self, slide: Slide) -> Layout? {
  claim every layout: Layout { (result == layout) == layout.is_after(self, slide) }

  match (self, slide) {
    (:ring(ring), :radius(radius)) => :ring(Ring { ..ring, radius })
    (:corners(_), :inset(inset)) => :corners(inset)
    (:border(border), :inset(inset)) => :border(Border { ..border, inset })
    else => none
  }
}

// Returns where this layout puts a copy that was laid out with another distance.
pub fn Layout.slid(self, cloth: Cloth, spot: Spot) -> Spot {
  claim result.is_slid(spot, self, cloth)
  claim if @has_at_distance(cloth, spot) { result == spot }

  origin = match (self, spot.seat) {
    (:ring(ring), _) => ring.origin_at(spot.pose.turn)
    (:corners(inset), :numbered(index)) => corner_poses(cloth, inset)[index].origin
    (:border(border), :along(side, _)) => border.set_in(cloth, side, spot.pose.origin)
    else => panic("a ground doesn't slide, and a copy's seat suits its layout")
  }

  Spot { ..spot, pose: Pose { ..spot.pose, origin } }
}
