// Cuts a row of running stitch around the motifs' copies. All of its arithmetic is exact.
import ./borders { Stretch }
import ./crowding { Bounds, Clearance }
import ./geometry { Coordinate, Point, Pose, Turn, max_reach }
import ./layouts { Cloth }
import ./rejection { Rejection }
import ./work { StitchLength }

pub type Reach = Int where -max_reach <= it <= max_reach

// A row lies at y = `level`, and runs from x = `from` to x = `to`. If it's upright, x and y change
// places. Each of its steps is 1 mm long, and is known by where it begins.
pub data Row { level: Reach, from: Reach, to: Reach, is_upright: Bool } where from <= to

pub fn Row.point(self, along: Coordinate) -> Point { @level_view(Point { x: along, y: @level }) }

// Where the row starts, and which way it runs.
pub fn Row.heading(self) -> Pose {
  Pose { origin: @point(@from), turn: Turn.of_quarters(if @is_upright { 1 } else { 0 }) }
}

// Swaps x and y for an upright row, so that one calculation serves both kinds.
fn Row.level_view(self, point: Point) -> Point {
  if @is_upright { Point { x: point.y, y: point.x } } else { point }
}

// How much longer a change's rows may take, so that they can't hold up the server. It's counted, in
// units of about a nanosecond, so the same quilt gets the same answer on every machine.
pub data Budget { left: Int = 1_500_000_000 }

const cost_of_glance = 2      // To rule out a copy, a stroke or a segment that's far from a row.
const cost_of_measuring = 60  // To find the steps that a segment is in the way of.

fn Budget.spend(edit self, cost: Int) {
  @left -= cost
  if @left < 0 {
    fail Rejection(:full, "the rows would be too tangled to work out")
  }
}

// ## What's in a row's way

// One stroke, as it falls on the cloth.
data Line { bounds: Bounds, points: List<Point> }

// The strokes of one motif's copy.
pub type Obstacle { bounds: Bounds, lines: List<Line> }

// There has to be at least one stroke, of two points or more.
pub fn Obstacle.new(strokes: [List<Point>]) -> Obstacle {
  lines = strokes.map(points => Line { bounds: Bounds.around(points), points })
  Obstacle { bounds: crowding.enclose(lines.map(line => line.bounds)), lines }
}

// All that decides where a row is stitched.
pub data Surroundings {
  obstacles: List<Obstacle>,
  cloth: Cloth,
  clearance: Clearance,
  stitch: StitchLength,
}

// Returns the runs of a row that are to be stitched, in order.
pub fn Surroundings.cut(self, row: Row, edit budget: Budget) -> List<Stretch> {
  var steps = Steps(row, @cloth)
  bounds = Bounds.around([row.point(row.from), row.point(row.to)])
  for obstacle in @obstacles {
    if not obstacle.bounds.is_near(bounds, @clearance) { continue }
    budget.spend(cost_of_glance * obstacle.lines.size)
    for line in obstacle.lines {
      if line.bounds.is_near(bounds, @clearance) { steps.avoid(line, @clearance, edit budget) }
    }
  }

  steps.runs(2 * @stitch)
}

// ## A row's steps

type Steps { row: Row, are_free: List<Bool> } where are_free.size == row.to - row.from

// The steps that are on the cloth start out free.
fn Steps.new(row: Row, cloth: Cloth) -> Steps {
  corner = row.level_view(Point { x: cloth.width / 2, y: cloth.height / 2 })
  var steps = Steps { row, are_free: List.filled(row.to - row.from, row.level.abs() <= corner.y) }
  steps.block(row.from, -corner.x)
  steps.block(corner.x, row.to)
  steps
}

// Blocks whatever steps the row has between two places.
fn Steps.block(edit self, from: Int, to: Int) {
  (start, end) = (max(from, @row.from), min(to, @row.to))
  if start < end { @are_free[start - @row.from..end - @row.from].fill(false) }
}

// Blocks the steps that have an end at any of these places.
fn Steps.block_around(edit self, places: Places) {
  if places.low <= places.high { @block(places.low - 1, places.high + 1) }
}

// Blocks the steps that overlap or crowd a stroke, or are inside it. A step that no segment crosses
// is closest to the stroke at one of its own ends, since all points are on whole millimeters.
fn Steps.avoid(edit self, line: Line, clearance: Clearance, edit budget: Budget) {
  (points, level) = (line.points, @row.level)
  budget.spend(cost_of_glance * points.size)
  var crossed = List<Int>()
  for i in 1..points.size {
    (a, b) = (@row.level_view(points[i - 1]), @row.level_view(points[i]))
    if min(a.y, b.y) > level + clearance or max(a.y, b.y) < level - clearance { continue }
    budget.spend(cost_of_measuring)
    @block_around(near_point(a, level, clearance))
    @block_around(near_point(b, level, clearance))
    @block_around(near_middle(a, b, level, clearance))
    if crossed_step(a, b, level) is some(step) {
      @block(step, step + 1)
      crossed.push(step)
    }
  }

  // By the even-odd rule, the row goes in at one crossing and comes out at the next.
  if points.size > 2 and points.first() == points.last() {
    crossed.sort()
    for pair in 0..crossed.size / 2 { @block(crossed[2 * pair], crossed[2 * pair + 1]) }
  }
}

// Returns each unbroken run of free steps that's long enough.
fn Steps.runs(self, shortest: Int) -> List<Stretch> {
  var runs = List<Stretch>(), start = @row.from
  for at in @row.from..@row.to + 1 {
    if at < @row.to and @are_free[at - @row.from] { continue }
    if at - start >= shortest { runs.push(Stretch { from: start, to: at }) }
    start = at + 1
  }

  runs
}

// ## One segment, and a level row

// The whole millimeters along a row from `low` to `high`. There are none if `low` is the higher.
data Places { low: Int, high: Int }

const nowhere = Places { low: 1, high: 0 }
const everywhere = Places { low: -max_reach, high: max_reach }

// Returns the places that are on a point, or closer to it than the clearance.
fn near_point(point: Point, level: Reach, clearance: Clearance) -> Places {
  room = max(clearance * clearance - 1, 0) - (level - point.y) * (level - point.y)
  if room < 0 { return nowhere }
  Places { low: point.x - room.isqrt(), high: point.x + room.isqrt() }
}

// Returns the places that are on a segment or closer than the clearance, and whose nearest point on
// it is between its ends. Both distances below are multiplied by the segment's length.
fn near_middle(a: Point, b: Point, level: Reach, clearance: Clearance) -> Places {
  (dx, dy, rise) = (b.x - a.x, b.y - a.y, level - a.y)
  length_squared = dx * dx + dy * dy
  widest = max(clearance * clearance * length_squared - 1, 0).isqrt()
  along = solve(dx, dy * rise - dx * a.x, 1, length_squared - 1)
  across = solve(-dy, dx * rise + dy * a.x, -widest, widest)
  Places { low: max(along.low, across.low), high: min(along.high, across.high) }
}

// Returns each x for which `slope * x + offset` is from `low` to `high`.
fn solve(slope: Int, offset: Int, low: Int, high: Int) -> Places {
  if slope > 0 {
    Places { low: (low - offset).ceil_div(slope), high: (high - offset).floor_div(slope) }
  } else if slope < 0 {
    Places { low: (offset - high).ceil_div(-slope), high: (offset - low).floor_div(-slope) }
  } else if low <= offset <= high {
    everywhere
  } else {
    nowhere
  }
}

// Returns the step in which a segment crosses the row. An end that's on the row counts as below it,
// so a stroke that passes through at a corner crosses once.
fn crossed_step(a: Point, b: Point, level: Reach) -> Int? {
  (below, above) = if a.y <= b.y { (a, b) } else { (b, a) }
  if not (below.y <= level < above.y) { return none }
  below.x + ((above.x - below.x) * (level - below.y)).floor_div(above.y - below.y)
}
