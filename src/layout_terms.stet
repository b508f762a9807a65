// The terms in which the claims about borders are stated. None of this runs.
part of layouts

// ## One copy in a border

// **Whole motifs.** A spot has a cell between the margins, and is set in and turned as its side
// asks. Every point of the motif falls within that cell, with half of the gap free at each end.
pub spec fn Border.holds(self, cloth: Cloth, spot: Spot, motif: Motif) -> Bool {
  opaque
  :along(side, cell) = spot.seat else return false
  cell.from < cell.to
    and @has_room(cloth, side, cell.from, cell.to)
    and side.depth(spot.pose.origin, cloth) == @inset
    and spot.pose.turn == Turn.of_quarters(Int(side))
    and lies_between(motif, spot.pose, side, cell.from + @gap / 2, cell.to - (@gap + 1) / 2)
}

spec fn lies_between(motif: Motif, pose: Pose, side: Side, from: Int, to: Int) -> Bool {
  opaque
  every stroke in motif.strokes {
    every point in stroke.points {
      every at: Point {
        if pose.puts(point, at) { from <= side.along(at) <= to }
      }
    }
  }
}

// A stretch of a side is between the margins.
pub spec fn Border.has_room(self, cloth: Cloth, side: Side, from: Int, to: Int) -> Bool {
  length = if side is :bottom | :top { cloth.width } else { cloth.height }
  @margin - length / 2 <= from and to <= length / 2 - @margin
}

// Measures a place on the cloth along a side, counterclockwise from its middle.
spec fn Side.along(self, at: Point) -> Int {
  match self {
    :bottom => at.x
    :right => at.y
    :top => -at.x
    :left => -at.y
  }
}

// Measures from a side's edge of the cloth, inward.
spec fn Side.depth(self, at: Point, cloth: Cloth) -> Int {
  match self {
    :bottom => cloth.height / 2 + at.y
    :right => cloth.width / 2 - at.x
    :top => cloth.height / 2 - at.y
    :left => cloth.width / 2 + at.x
  }
}

// ## A motif's width

// How much of a side a motif needs: its width, and the gap.
pub spec fn Border.pitch(self, motif: Motif) -> Int {
  opaque
  highest(xs_of(motif)) - lowest(xs_of(motif)) + @gap
}

spec fn Border.measures(self, motif: Motif, span: Stretch) -> Bool {
  is_within(motif, span) and @pitch(motif) == span.to - span.from + @gap
}

spec fn is_within(motif: Motif, span: Stretch) -> Bool {
  opaque
  every stroke in motif.strokes {
    every point in stroke.points { span.from <= point.x_in_mm() <= span.to }
  }
}

spec fn xs_of(motif: Motif) -> [Int] {
  motif.strokes.flat_map(stroke => stroke.points.map(point => point.x_in_mm()))
}

spec fn highest(xs: [Int]) -> Int {
  claim xs.size == 0 or (xs.has(result) and every x in xs { x <= result })

  last = xs.last() else return 0
  if xs.size == 1 { last } else { max(highest(xs[..xs.size - 1]), last) }
}

spec fn lowest(xs: [Int]) -> Int {
  claim xs.size == 0 or (xs.has(result) and every x in xs { result <= x })

  last = xs.last() else return 0
  if xs.size == 1 { last } else { min(lowest(xs[..xs.size - 1]), last) }
}

// ## Cells

spec fn Spot.is_on(self, side: Side) -> Bool { @seat is :along(its_side, _) and its_side == side }

spec fn Spot.is_in(self, side: Side, from: Int, to: Int) -> Bool {
  @seat is :along(its_side, cell) and its_side == side and from <= cell.from < cell.to <= to
}

pub spec fn Spot.has_cell(self) -> Bool { @seat is :along(_, cell) and cell.from < cell.to }
spec fn Spot.starts_at(self, at: Int) -> Bool { @seat is :along(_, cell) and cell.from == at }
spec fn Spot.ends_at(self, at: Int) -> Bool { @seat is :along(_, cell) and cell.to == at }

// A spot's cell has some of this stretch of a side in it.
pub spec fn Spot.meets(self, side: Side, from: Int, to: Int) -> Bool {
  @seat is :along(its_side, cell) and its_side == side and cell.from < to and from < cell.to
}

pub spec fn Spot.overlaps(self, other: Spot) -> Bool {
  other.seat is :along(side, cell) and @meets(side, cell.from, cell.to)
}

// Both spots are on one side, and this one ends before the other begins.
pub spec fn Spot.is_before(self, other: Spot) -> Bool {
  @seat is :along(side, cell)
    and other.seat is :along(its_side, its)
    and side == its_side
    and cell.to <= its.from
}

// This spot ends just where the other begins.
pub spec fn Spot.adjoins(self, other: Spot) -> Bool {
  @seat is :along(side, cell)
    and other.seat is :along(its_side, its)
    and side == its_side
    and cell.to == its.from
}

// A spot's cell has no room for a second motif.
pub spec fn Spot.is_snug(self, pitch: Int) -> Bool {
  @seat is :along(_, cell) and cell.to - cell.from < 2 * pitch
}

spec fn TakenCell.is_of(self, side: Side, spot: Spot) -> Bool {
  spot.seat == :along(side, @cell) and spot.pose.is_mirrored == @is_mirrored
}

// ## A refit's new spots, among the sewn ones

// The new spots hold whole motifs, keep clear of each other and of the sewn ones, leave no room for
// another motif, and are mirrored as they should be.
pub spec fn Border.is_filled(
  self,
  cloth: Cloth,
  motif: Motif,
  alternates: Bool,
  sewn: [Spot],
  spots: [Spot],
) -> Bool {
  pitch = @pitch(motif)
  every spot in spots { @holds(cloth, spot, motif) and spot.is_snug(pitch) }
    and are_apart(spots)
    and every spot in spots {
      every other in sewn { not spot.overlaps(other) }
    }
    and every side: Side { @is_covered(cloth, side, pitch, sewn, spots) }
    and if alternates {
      alternate(spots, sewn)
    } else {
      every spot in spots { not spot.pose.is_mirrored }
    }
}

pub spec fn are_apart(spots: [Spot]) -> Bool {
  every j in 0..spots.size {
    every i in 0..j { not spots[i].overlaps(spots[j]) }
  }
}

spec fn Border.is_covered(
  self,
  cloth: Cloth,
  side: Side,
  pitch: Int,
  sewn: [Spot],
  spots: [Spot],
) -> Bool {
  every from: Int {
    if @has_room(cloth, side, from, from + pitch) {
      is_met(spots, side, from, pitch) or is_met(sewn, side, from, pitch)
    }
  }
}

spec fn is_met(spots: [Spot], side: Side, from: Int, pitch: Int) -> Bool {
  any spot in spots { spot.meets(side, from, from + pitch) }
}

// Each spot faces the other way from the new or sewn one before it. A sewn one does too, unless
// there's another sewn one somewhere before it.
spec fn alternate(spots: [Spot], sewn: [Spot]) -> Bool {
  take_turns(spots)
    and every a in sewn {
      every b in spots {
        if a.adjoins(b) { a.pose.is_mirrored != b.pose.is_mirrored }
      }
    }
    and every a in spots {
      every b in sewn {
        if a.adjoins(b) and a.pose.is_mirrored == b.pose.is_mirrored {
          any earlier in sewn { earlier.is_before(b) }
        }
      }
    }
}

spec fn take_turns(spots: [Spot]) -> Bool {
  every a in spots {
    every b in spots {
      if a.adjoins(b) { a.pose.is_mirrored != b.pose.is_mirrored }
    }
  }
}

spec fn Pattern.is_followed(self, spots: [Spot], stretch: Stretch) -> Bool {
  match self {
    :plain => every spot in spots { not spot.pose.is_mirrored }
    :starting(first) => take_turns(spots) and every spot in spots {
      if spot.starts_at(stretch.from) { spot.pose.is_mirrored == first }
    }
    :ending(last) => take_turns(spots) and every spot in spots {
      if spot.ends_at(stretch.to) { spot.pose.is_mirrored == last }
    }
  }
}

// ## Slides

// This layout has the slide's distance, and is otherwise the same as `was`.
pub spec fn Layout.is_after(self, was: Layout, slide: Slide) -> Bool {
  match (was, self, slide) {
    (:ring(a), :ring(b), :radius(radius)) =>
      b.radius == radius and b.center == a.center and b.count == a.count and b.start == a.start
    (:corners(_), :corners(b), :inset(inset)) => b == inset
    (:border(a), :border(b), :inset(inset)) =>
      b.inset == inset and b.margin == a.margin and b.gap == a.gap
    else => false
  }
}

// A spot is at this layout's distance: from the ring's center in the direction of its own top, from
// both edges at its corner, or from its side's edge.
pub spec fn Layout.has_at_distance(self, cloth: Cloth, spot: Spot) -> Bool {
  origin = spot.pose.origin
  match (self, spot.seat) {
    (:ring(ring), _) => {
      hub = Pose { origin: ring.center, turn: spot.pose.turn }
      hub.puts(MotifPoint { x: 0, y: 100 * ring.radius }, origin)
    }
    (:corners(inset), :numbered(corner)) => {
      end: Side = if corner is 0 | 1 { :bottom } else { :top }
      flank: Side = if corner is 1 | 2 { :right } else { :left }
      end.depth(origin, cloth) == inset and flank.depth(origin, cloth) == inset
    }
    (:border(border), :along(side, _)) => side.depth(origin, cloth) == border.inset
    else => false
  }
}

// This spot is `was`, moved to the layout's distance. It's turned and mirrored as it was, and in a
// border it's just as far along its side.
pub spec fn Spot.is_slid(self, was: Spot, layout: Layout, cloth: Cloth) -> Bool {
  @seat == was.seat
    and @pose.turn == was.pose.turn
    and @pose.is_mirrored == was.pose.is_mirrored
    and layout.has_at_distance(cloth, self)
    and if layout is :border(_) and @seat is :along(side, _) {
      side.along(@pose.origin) == side.along(was.pose.origin)
    }
}

// A motif that fitted its cell still does after a slide.
pub proof fn slid_spot_holds(
  before: Border,
  after: Border,
  cloth: Cloth,
  was: Spot,
  now: Spot,
  motif: Motif,
) {
  require after.margin == before.margin and after.gap == before.gap

  claim if now.is_slid(was, :border(after), cloth) and before.holds(cloth, was, motif) {
    after.holds(cloth, now, motif)
  }

  if now.is_slid(was, :border(after), cloth)
      and before.holds(cloth, was, motif)
      and was.seat is :along(side, cell) {
    // Each point has moved just as the origin did, so it's no further along the side.
    prove every point: MotifPoint {
      every at: Point {
        if now.pose.puts(point, at) {
          any earlier: Point {
            was.pose.puts(point, earlier) and side.along(earlier) == side.along(at)
          }
        }
      }
    } by {
      spec dx = was.pose.origin.x - now.pose.origin.x
      spec dy = was.pose.origin.y - now.pose.origin.y
      prove was.pose.puts(point, Point { x: at.x + dx, y: at.y + dy })
    }
  }
}
