// Cuts a row of running stitch around the motifs' copies. All of its arithmetic is exact.
import ./crowding { Clearance, Segment }
import ./geometry { Coordinate, Point, Pose, Turn, max_reach }
import ./layouts { Cloth }
import ./rejection { Rejection }
import ./shapes { Bounds, Stretch }
import ./work { StitchLength }

part row_terms, row_lemmas, row_flag_lemmas

pub type Reach = Int where -max_reach <= it <= max_reach

// A row lies at y = `level`, and runs from x = `from` to x = `to`. If it's upright, x and y change
// places. Each of its steps is 1 mm long, and is known by where it begins.
pub data Row { level: Reach, from: Reach, to: Reach, is_upright: Bool } where from <= to

pub fn Row.point(self, along: Coordinate) -> Point { @level_view(Point { x: along, y: @level }) }

// Where the row starts, and which way it runs.
pub fn Row.heading(self) -> Pose {
  Pose { origin: @point(@from), turn: Turn.of_quarters(if @is_upright { 1 } else { 0 }) }
}

fn Row.is_near(self, bounds: Bounds, clearance: Clearance) -> Bool {
  (start, end) = (@point(@from), @point(@to))
  bounds.is_near(Bounds { left: start.x, right: end.x, bottom: start.y, top: end.y }, clearance)
}

// Swaps x and y for an upright row, so that one calculation serves both kinds.
fn Row.level_view(self, point: Point) -> Point {
  if @is_upright { Point { x: point.y, y: point.x } } else { point }
}

// How much longer a change's rows may take, so that they can't hold up the server. It's counted, in
// units of about a nanosecond, so the same quilt gets the same answer on every machine.
pub data Budget { left: Int = 1_500_000_000 }

const cost_of_glance = 2      // To rule out a stroke or a segment that's far from a row.
const cost_of_measuring = 60  // To find the steps that a segment is in the way of.

fn Budget.spend(edit self, cost: Int) {
  @left -= cost
  if @left < 0 {
    fail Rejection(:full, "the rows would be too tangled to work out")
  }
}

// ## What's in a row's way

// One stroke, as it falls on the cloth.
pub data Line { bounds: Bounds, points: List<Point> }

// The strokes of one motif's copy.
pub type Obstacle { bounds: Bounds, pub readonly lines: List<Line> }
  claim every line in @lines {
    line.bounds.has_all(line.points) and @bounds.has_all(line.points)
  }

// There has to be at least one stroke, of two points or more.
pub fn Obstacle.new(strokes: [List<Point>]) -> Obstacle {
  claim result.lines.size == strokes.size
  claim every i, line in result.lines { line.points == strokes[i] }

  lines = strokes.map(points => Line { bounds: Bounds.around(points), points })
  Obstacle { bounds: shapes.enclose(lines.map(line => line.bounds)), lines }
}

// All that decides where a row is stitched.
pub data Surroundings {
  obstacles: List<Obstacle>,
  cloth: Cloth,
  clearance: Clearance,
  stitch: StitchLength,
}

// Returns the runs of a row that are to be stitched, in order.
pub fn Surroundings.cut(self, row: Row, edit budget: Budget) -> List<Stretch> {
  claim if succeeds { are_runs(result, 2 * @stitch, at => @is_free(row, at)) }

  var steps = Steps(row, @cloth)
  for done, obstacle in @obstacles {
    invariant every at in row.from..row.to {
      steps.is_free(at)
        == (row.has_step_on(@cloth, at) and every each in @obstacles[..done] {
          every line in each.lines { row.is_clear_of(line.points, at, @clearance) }
        })
    }

    steps.avoid_copy(obstacle, @clearance, edit budget)
  }

  steps.runs(2 * @stitch)
}

// ## A row's steps

type Steps { row: Row, are_free: List<Bool> } where are_free.size == row.to - row.from

// The steps that are on the cloth start out free.
fn Steps.new(row: Row, cloth: Cloth) -> Steps {
  claim result.row == row
  claim every at in row.from..row.to { result.is_free(at) == row.has_step_on(cloth, at) }

  corner = row.level_view(Point { x: cloth.width / 2, y: cloth.height / 2 })
  var steps = Steps { row, are_free: List.filled(row.to - row.from, row.level.abs() <= corner.y) }
  steps.block(row.from, -corner.x)
  steps.block(corner.x, row.to)
  steps
}

// Blocks whatever steps the row has between two places.
fn Steps.block(edit self, from: Int, to: Int) {
  claim @row == old @row
  claim every at in @row.from..@row.to {
    @is_free(at) == ((old self).is_free(at) and not (from <= at < to))
  }

  (start, end) = (max(from, @row.from), min(to, @row.to))
  if start < end { @are_free[start - @row.from..end - @row.from].fill(false) }
}

// Blocks the steps that have an end in this interval.
fn Steps.block_around(edit self, interval: Interval) {
  claim @row == old @row
  claim every at in @row.from..@row.to {
    @is_free(at) == ((old self).is_free(at) and not interval.has(at) and not interval.has(at + 1))
  }

  if interval.low <= interval.high { @block(interval.low - 1, interval.high + 1) }
}

fn Steps.avoid_copy(edit self, obstacle: Obstacle, clearance: Clearance, edit budget: Budget) {
  claim @row == old @row
  claim if succeeds {
    every at in @row.from..@row.to {
      @is_free(at)
        == ((old self).is_free(at)
          and every line in obstacle.lines { @row.is_clear_of(line.points, at, clearance) })
    }
  }

  if not @row.is_near(obstacle.bounds, clearance) {
    prove every line in obstacle.lines {
      every at in @row.from..@row.to { @row.is_clear_of(line.points, at, clearance) }
    } by {
      far_line_is_clear(@row, line.points, obstacle.bounds, clearance)
    }

    return
  }

  budget.spend(cost_of_glance * obstacle.lines.size)
  for line in obstacle.lines {
    if @row.is_near(line.bounds, clearance) {
      @avoid_stroke(line.points, clearance, edit budget)
    } else {
      proof far_line_is_clear(@row, line.points, line.bounds, clearance)
    }
  }
}

// Blocks the steps that overlap or crowd a stroke, or are inside it.
fn Steps.avoid_stroke(edit self, points: [Point], clearance: Clearance, edit budget: Budget) {
  claim @row == old @row
  claim if succeeds {
    every at in @row.from..@row.to {
      @is_free(at) == ((old self).is_free(at) and @row.is_clear_of(points, at, clearance))
    }
  }

  budget.spend(cost_of_glance * points.size)
  row = @row
  var crossed = List<Int>()
  for i in 1..points.size {
    invariant every at in row.from..row.to {
      @is_free(at) == ((old self).is_free(at) and not row.clashes_with(points, i, at, clearance))
    }

    invariant every at in row.from..row.to {
      crossed.count(step => step < at) == row.crossings_before(points, i, at)
    }

    invariant if points.size > 0 {
      (crossed.size % 2 == 1) == row.is_between(points[0], points[i - 1])
    }

    (a, b) = (row.level_view(points[i - 1]), row.level_view(points[i]))
    if min(a.y, b.y) > row.level + clearance or max(a.y, b.y) < row.level - clearance {
      prove every at in row.from..row.to {
        not is_in_way(a, b, at, row.level, clearance) and not passes_left(a, b, at, row.level)
      } by {
        is_in_way_nearby(a, b, at, row.level, clearance)
      }

      continue
    }

    budget.spend(cost_of_measuring)
    if @avoid_segment(a, b, clearance) is some(step) { crossed.push(step) }
  }

  if points.size > 2 and points.first() == points.last() { @block_inside(crossed) }
}

// Blocks the steps that overlap or crowd a segment, and returns the one that it crosses. Any other
// is closest to it at one of the step's own ends, since all points are on whole millimeters.
fn Steps.avoid_segment(edit self, a: Point, b: Point, clearance: Clearance) -> Int? {
  claim @row == old @row and result == crossed_step(a, b, @row.level)
  claim if result is some(step) { not @is_free(step) }
  claim every at in @row.from..@row.to {
    @is_free(at) == ((old self).is_free(at) and not is_in_way(a, b, at, @row.level, clearance))
  }

  @block_around(near_point(a, @row.level, clearance))
  @block_around(near_point(b, @row.level, clearance))
  @block_around(near_middle(a, b, @row.level, clearance))
  step = try crossed_step(a, b, @row.level)
  @block(step, step + 1)
  step
}

// By the even-odd rule, the row goes in at one crossing and comes out at the next.
fn Steps.block_inside(edit self, crossed: [Int]) {
  proved require crossed.size % 2 == 0 and every step in crossed { not @is_free(step) }

  claim @row == old @row
  claim every at in @row.from..@row.to {
    @is_free(at) == ((old self).is_free(at) and crossed.count(step => step < at) % 2 == 0)
  }

  sorted = crossed.sorted()

  // So a step lies within a pair just if an odd number of crossings come before it.
  prove every at in @row.from..@row.to {
    every i, item in sorted { (item < at) == (i < sorted.count(step => step < at)) }
  } by {
    lower_come_first(sorted, at)
  }

  for pair in 0..sorted.size / 2 {
    invariant every at in @row.from..@row.to {
      @is_free(at)
        == ((old self).is_free(at)
          and (sorted.count(step => step < at) % 2 == 0
            or sorted.count(step => step < at) > 2 * pair))
    }

    @block(sorted[2 * pair], sorted[2 * pair + 1])
  }
}

// Returns each unbroken run of free steps that's long enough.
fn Steps.runs(self, shortest: Int) -> List<Stretch> {
  require shortest > 0

  claim are_runs(result, shortest, at => @is_free(at))

  var runs = List<Stretch>(), start = @row.from
  for at in @row.from..@row.to + 1 {
    // The steps from `start` up to here are free, and the one before them isn't.
    invariant @row.from <= start <= at and not @is_free(start - 1)
    invariant every step in start..at { @is_free(step) }
    invariant every from in @row.from..start {
      if every step in from..from + shortest { @is_free(step) } {
        any run in runs { run.from <= from < run.to }
      }
    }

    if at < @row.to and @are_free[at - @row.from] { continue }
    if at - start >= shortest { runs.push(Stretch { from: start, to: at }) }
    start = at + 1
  }

  runs
}

// ## One segment, and a level row

// The whole millimeters along a row from `low` to `high`. There are none if `low` is the higher.
data Interval { low: Int, high: Int }

spec fn Interval.has(self, x: Int) -> Bool { @low <= x <= @high }

const nowhere = Interval { low: 1, high: 0 }
const everywhere = Interval { low: -max_reach, high: max_reach }

// Returns the places that are on a point, or closer to it than the clearance.
fn near_point(point: Point, level: Reach, clearance: Clearance) -> Interval {
  claim every x: Int {
    result.has(x) == is_close_to_point(point, x, level, clearance)
  }

  room = max(clearance * clearance - 1, 0) - (level - point.y) * (level - point.y)
  if room < 0 { return nowhere }
  widest = room.isqrt()
  Interval { low: point.x - widest, high: point.x + widest }
}

// Returns the places that are on a segment or closer than the clearance, and whose nearest point on
// it is between its ends. Both distances below are multiplied by the segment's length.
fn near_middle(a: Point, b: Point, level: Reach, clearance: Clearance) -> Interval {
  claim every x in -max_reach..=max_reach {
    result.has(x) == is_close_to_middle(a, b, x, level, clearance)
  }

  (dx, dy, rise) = (b.x - a.x, b.y - a.y, level - a.y)
  length_squared = dx * dx + dy * dy
  room = max(clearance * clearance * length_squared - 1, 0)
  widest = room.isqrt()
  along = solve(dx, dy * rise - dx * a.x, 1, length_squared - 1)
  across = solve(-dy, dx * rise + dy * a.x, -widest, widest)
  prove every x in -max_reach..=max_reach {
    (along.has(x) and across.has(x)) == is_close_to_middle(a, b, x, level, clearance)
  } by {
    compares_by_root(dx * rise - dy * (x - a.x), room, widest)
  }

  Interval { low: max(along.low, across.low), high: min(along.high, across.high) }
}

// Returns each x for which `slope * x + offset` is from `low` to `high`.
fn solve(slope: Int, offset: Int, low: Int, high: Int) -> Interval {
  claim every x in -max_reach..=max_reach { result.has(x) == (low <= slope * x + offset <= high) }

  if slope > 0 {
    Interval { low: (low - offset).ceil_div(slope), high: (high - offset).floor_div(slope) }
  } else if slope < 0 {
    Interval { low: (offset - high).ceil_div(-slope), high: (offset - low).floor_div(-slope) }
  } else if low <= offset <= high {
    everywhere
  } else {
    nowhere
  }
}

// Returns the step in which a segment crosses the row. An end that's on the row counts as below it,
// so a stroke that passes through at a corner crosses once.
fn crossed_step(a: Point, b: Point, level: Reach) -> Int? {
  claim (result is none) == ((a.y <= level) == (b.y <= level))
  claim every x: Int {
    passes_left(a, b, x, level) == (result is some(step) and step < x)
  }

  (below, above) = if a.y <= b.y { (a, b) } else { (b, a) }
  if not (below.y <= level < above.y) { return none }
  below.x + ((above.x - below.x) * (level - below.y)).floor_div(above.y - below.y)
}
