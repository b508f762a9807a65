// The terms in which the claims about rows are stated. None of this runs.
part of rows

// ## Runs

// **Runs.** These are the unbroken runs of free steps that are long enough, all of them, in order.
pub spec fn are_runs(runs: [Stretch], shortest: Int, is_free: fn(Int) -> Bool) -> Bool {
  every run in runs {
    run.to - run.from >= shortest
      and every at in run.from..run.to { is_free(at) }
      and not is_free(run.from - 1)
      and not is_free(run.to)
  }
    and every i in 1..runs.size { runs[i - 1].to < runs[i].from }
    and every from: Int {
      if every at in from..from + shortest { is_free(at) } {
        any run in runs { run.from <= from < run.to }
      }
    }
}

// A point of the cloth is this far along the row.
pub spec fn Row.has_point(self, along: Int, point: Point) -> Bool {
  (point.x, point.y) == if @is_upright { (@level, along) } else { (along, @level) }
}

// ## Steps

pub spec fn Surroundings.is_free(self, row: Row, at: Int) -> Bool {
  row.has_step_on(@cloth, at) and every obstacle in @obstacles {
    every line in obstacle.lines { row.is_clear_of(line.points, at, @clearance) }
  }
}

spec fn Steps.is_free(self, at: Int) -> Bool { @row.has_step(at) and @are_free[at - @row.from] }

spec fn Row.has_step(self, at: Int) -> Bool { @from <= at < @to }

// The row has this step, and it's wholly on the cloth, whose edge counts.
pub spec fn Row.has_step_on(self, cloth: Cloth, at: Int) -> Bool {
  (length, breadth) = if @is_upright {
    (cloth.height, cloth.width)
  } else {
    (cloth.width, cloth.height)
  }

  @has_step(at) and -length <= 2 * at and 2 * (at + 1) <= length and 2 * @level.abs() <= breadth
}

// A step neither overlaps nor crowds a stroke, and isn't inside it.
pub spec fn Row.is_clear_of(self, points: [Point], at: Int, clearance: Int) -> Bool {
  opaque
  not @clashes_with(points, points.size, at, clearance)
    and not (is_closed(points) and @crossings_before(points, points.size, at) % 2 == 1)
}

spec fn is_closed(points: [Point]) -> Bool {
  points.size >= 3 and points[0] == points[points.size - 1]
}

// A step overlaps or crowds the line through a stroke's first `count` points.
spec fn Row.clashes_with(self, points: [Point], count: Int, at: Int, clearance: Int) -> Bool {
  any i in 1..min(count, points.size) {
    is_in_way(@level_view(points[i - 1]), @level_view(points[i]), at, @level, clearance)
  }
}

// How often the line through a stroke's first `count` points crosses the row, or the row's
// extension, before a step.
spec fn Row.crossings_before(self, points: [Point], count: Int, at: Int) -> Int {
  if count < 2 or count > points.size { return 0 }
  @crossings_before(points, count - 1, at)
    + Int(passes_left(@level_view(points[count - 2]), @level_view(points[count - 1]), at, @level))
}

// ## One segment, and a level row

// The segment from a to b is too close to an end of the step from (x, y), or crosses that step.
spec fn is_in_way(a: Point, b: Point, x: Int, y: Int, clearance: Int) -> Bool {
  is_close(a, b, x, y, clearance)
    or is_close(a, b, x + 1, y, clearance)
    or (passes_left(a, b, x + 1, y) and not passes_left(a, b, x, y))
}

spec fn is_close(a: Point, b: Point, x: Int, y: Int, clearance: Int) -> Bool {
  is_close_to_point(a, x, y, clearance)
    or is_close_to_point(b, x, y, clearance)
    or is_close_to_middle(a, b, x, y, clearance)
}

spec fn is_close_to_point(point: Point, x: Int, y: Int, clearance: Int) -> Bool {
  opaque
  square = (x - point.x) * (x - point.x) + (y - point.y) * (y - point.y)
  square == 0 or square < clearance * clearance
}

spec fn is_close_to_middle(a: Point, b: Point, x: Int, y: Int, clearance: Int) -> Bool {
  opaque
  (dx, dy) = (b.x - a.x, b.y - a.y)
  (along, across) = (dx * (x - a.x) + dy * (y - a.y), dx * (y - a.y) - dy * (x - a.x))
  0 < along < dx * dx + dy * dy
    and (across == 0 or across * across < clearance * clearance * (dx * dx + dy * dy))
}

// The segment goes from height y or below to above it, or back, and does so to the left of x.
spec fn passes_left(a: Point, b: Point, x: Int, y: Int) -> Bool {
  opaque
  (below, above) = if a.y <= b.y { (a, b) } else { (b, a) }
  below.y <= y < above.y
    and (above.x - below.x) * (y - below.y) < (x - below.x) * (above.y - below.y)
}
