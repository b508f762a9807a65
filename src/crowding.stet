// Finds the copies whose stitching lines touch or come too close. All of its arithmetic is exact.
import ./geometry { Point }
import ./rejection { Rejection }
import ./shapes { Bounds, enclose }

// Lines that are less than this many millimeters apart are crowded.
pub type Clearance = Int where 0 <= it <= 100

pub type Contact =
  | crowded  // Their lines come closer than the clearance.
  | overlap  // Their lines touch or cross.

// `first` and `second` are positions in the list of outlines, and `first` is the lower.
pub data Clash { first: Size, second: Size, contact: Contact }

// These keep a pile of copies from holding up the server. Each pair of copies counts the same
// whatever else is on the quilt, so removing a copy never takes the rest over a limit.
pub data Limits { clashes: Int = 100_000, comparisons: Int = 50_000_000 }

// ## Outlines

pub data Segment { a: Point, b: Point }

// Neighboring segments are grouped, so that most can be ruled out a group at a time.
const group_size = 16

data Group { bounds: Bounds, segments: List<Segment> }

// The lines of one copy.
pub type Outline { bounds: Bounds, groups: List<Group>, is_row: Bool }

// There has to be at least one line, of two points or more.
pub fn Outline.new(lines: [List<Point>], is_row: Bool = false) -> Outline {
  var segments = List<Segment>(), groups = List<Group>()
  for line in lines {
    for i in 1..line.size { segments.push(Segment { a: line[i - 1], b: line[i] }) }
  }

  // A group of a row's strokes would span the very motifs that they stop short of.
  for chunk in segments.chunks(if is_row { 1 } else { group_size }) {
    groups.push(Group { bounds: enclose(chunk.map(each => each.bounds())), segments: copy chunk })
  }

  Outline { bounds: enclose(groups.map(group => group.bounds)), groups, is_row }
}

// Returns whether it's all on a cloth of this size. The edge counts as on it.
pub fn Outline.is_within(self, width: Int, height: Int) -> Bool {
  2 * max(-@bounds.left, @bounds.right) <= width and 2 * max(-@bounds.bottom, @bounds.top) <= height
}

fn Segment.bounds(self) -> Bounds {
  Bounds {
    left: min(@a.x, @b.x),
    right: max(@a.x, @b.x),
    bottom: min(@a.y, @b.y),
    top: max(@a.y, @b.y),
  }
}

// ## The search

// Returns every pair of outlines that clash, in order. Rows never clash with rows.
pub fn find(outlines: [Outline], clearance: Clearance, limits: Limits = Limits {}) -> List<Clash> {
  var clashes = List<Clash>(), search = Search { clearance, comparisons_left: limits.comparisons }
  for first, outline in outlines {
    for second in first + 1..outlines.size {
      if not outline.bounds.is_near(outlines[second].bounds, clearance) { continue }
      if outline.is_row and outlines[second].is_row { continue }
      contact = search.compare(outline, outlines[second]) else continue
      if clashes.size >= limits.clashes {
        fail Rejection(:full, "the most is {limits.clashes} pairs of copies that clash")
      }

      clashes.push(Clash { first, second, contact })
    }
  }

  clashes
}

type Search { clearance: Clearance, comparisons_left: Int }

// Returns the closest contact between two outlines.
fn Search.compare(edit self, one: Outline, other: Outline) -> Contact? {
  var closest: Contact? = none, reach = @clearance
  @spend(one.groups.size)
  for group in one.groups {
    if not group.bounds.is_near(other.bounds, reach) { continue }
    @spend(other.groups.size)
    for other_group in other.groups {
      if not group.bounds.is_near(other_group.bounds, reach) { continue }
      @spend(group.segments.size * other_group.segments.size)
      closest = group.contact_with(other_group, reach) else continue
      if closest == :overlap { return closest }
      reach = 0  // They're crowded, so now only an overlap would change the answer.
    }
  }

  closest
}

fn Search.spend(edit self, comparisons: Int) {
  @comparisons_left -= comparisons
  if @comparisons_left < 0 {
    fail Rejection(:full, "the copies would be too tangled to check")
  }
}

fn Group.contact_with(self, other: Group, clearance: Clearance) -> Contact? {
  var closest: Contact? = none
  for segment in @segments {
    bounds = segment.bounds()
    for other_segment in other.segments {
      if not bounds.is_near(other_segment.bounds(), clearance) { continue }
      closest = segment.contact_with(other_segment, clearance) else closest
      if closest == :overlap { return closest }
    }
  }

  closest
}

// ## Two segments

// Segments that don't cross are closest at one of their four ends.
pub fn Segment.contact_with(self, other: Segment, clearance: Clearance) -> Contact? {
  if @separates(other.a, other.b) and other.separates(@a, @b) { return :overlap }
  distances = [
    @distance_to(other.a),
    @distance_to(other.b),
    other.distance_to(@a),
    other.distance_to(@b),
  ]
  if distances.any(each => each.square == 0) { return :overlap }
  if distances.any(each => each.square < clearance * clearance * each.divisor) {
    :crowded
  } else {
    none
  }
}

// Returns whether the points are on opposite sides of this segment's line.
pub fn Segment.separates(self, p: Point, q: Point) -> Bool {
  @cross(p).sign() * @cross(q).sign() < 0
}

fn Segment.cross(self, p: Point) -> Int {
  (@b.x - @a.x) * (p.y - @a.y) - (@b.y - @a.y) * (p.x - @a.x)
}

// A distance, whose square is `square / divisor`.
pub data ExactDistance { square: Int, divisor: Int = 1 }

pub fn Segment.distance_to(self, p: Point) -> ExactDistance {
  along = (@b.x - @a.x) * (p.x - @a.x) + (@b.y - @a.y) * (p.y - @a.y)
  length_squared = distance_squared(@a, @b)
  if along <= 0 { return ExactDistance { square: distance_squared(@a, p) } }
  if along >= length_squared { return ExactDistance { square: distance_squared(@b, p) } }
  ExactDistance { square: @cross(p) * @cross(p), divisor: length_squared }
}

fn distance_squared(p: Point, q: Point) -> Int {
  (p.x - q.x) * (p.x - q.x) + (p.y - q.y) * (p.y - q.y)
}
