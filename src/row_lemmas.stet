// Why the cutting of a row can go by bounds, square roots and pairs of crossings.
part of rows

proof fn compares_by_root(number: Int, limit: Int, root: Int) {
  require root >= 0 and root * root <= limit < (root + 1) * (root + 1)
  claim (number * number <= limit) == (-root <= number <= root)
}

// A segment is only in the way of steps that are within the clearance of its bounds.
proof fn is_in_way_nearby(a: Point, b: Point, x: Int, y: Int, clearance: Clearance) {
  claim if is_in_way(a, b, x, y, clearance) {
    min(a.x, b.x) - clearance <= x + 1
      and x <= max(a.x, b.x) + clearance
      and min(a.y, b.y) - clearance <= y <= max(a.y, b.y) + clearance
  }

  is_close_nearby(a, b, x, y, clearance)
  is_close_nearby(a, b, x + 1, y, clearance)
}

proof fn is_close_nearby(a: Point, b: Point, x: Int, y: Int, clearance: Clearance) {
  claim if is_close(a, b, x, y, clearance) {
    min(a.x, b.x) - clearance <= x <= max(a.x, b.x) + clearance
      and min(a.y, b.y) - clearance <= y <= max(a.y, b.y) + clearance
  }

  point_is_nearby(a, x, y, clearance)
  point_is_nearby(b, x, y, clearance)
  if is_close_to_middle(a, b, x, y, clearance) {
    middle_is_nearby(b.x - a.x, b.y - a.y, x - a.x, y - a.y, clearance)
    middle_is_nearby(b.y - a.y, b.x - a.x, y - a.y, x - a.x, clearance)
  }
}

proof fn point_is_nearby(point: Point, x: Int, y: Int, clearance: Clearance) {
  claim if is_close_to_point(point, x, y, clearance) {
    (x - point.x).abs() <= clearance and (y - point.y).abs() <= clearance
  }
}

// The segment runs from the origin to (dx, dy).
proof fn middle_is_nearby(dx: Int, dy: Int, x: Int, y: Int, clearance: Clearance) {
  require 0 < dx * x + dy * y < dx * dx + dy * dy
  require (dx * y - dy * x) * (dx * y - dy * x) <= clearance * clearance * (dx * dx + dy * dy)

  claim min(0, dx) - clearance <= x <= max(0, dx) + clearance

  spec square = dx * dx + dy * dy
  spec along = dx * x + dy * y
  spec across = dx * y - dy * x

  // x is made of a part along the segment, and a part across it that's within the clearance.
  prove x * square == along * dx - across * dy
  prove (across * across) * (dy * dy) <= (clearance * clearance * square) * square

  compares_by_root(across * dy, (clearance * square) * (clearance * square), clearance * square)
  prove min(0, dx) * square <= along * dx <= max(0, dx) * square
}

proof fn passes_between_ends(a: Point, b: Point, x: Int, y: Int) {
  claim if passes_left(a, b, x, y) { (a.y <= y) != (b.y <= y) and min(a.x, b.x) < x }
  claim if (a.y <= y) != (b.y <= y) and max(a.x, b.x) < x { passes_left(a, b, x, y) }
}

// A stroke whose bounds are far from a row is in the way of none of its steps.
proof fn far_line_is_clear(row: Row, points: [Point], bounds: Bounds, clearance: Clearance) {
  require bounds.has_all(points) and not row.is_near(bounds, clearance)

  claim every at in row.from..row.to { row.is_clear_of(points, at, clearance) }

  prove every at in row.from..row.to { row.is_clear_of(points, at, clearance) } by {
    prove every i in 1..points.size {
      not is_in_way(
        row.level_view(points[i - 1]),
        row.level_view(points[i]),
        at,
        row.level,
        clearance,
      )
    } by {
      is_in_way_nearby(
        row.level_view(points[i - 1]),
        row.level_view(points[i]),
        at,
        row.level,
        clearance,
      )
    }

    if points.size > 0 { far_line_crosses_back(row, points, points.size, bounds, at) }
  }
}

// Such a stroke crosses before a step either never or every time, so a closed one does so evenly.
proof fn far_line_crosses_back(row: Row, points: [Point], count: Int, bounds: Bounds, at: Int) {
  require 1 <= count <= points.size and row.has_step(at)
  require bounds.has_all(points) and not row.is_near(bounds, 0)

  claim row.crossings_before(points, count, at) >= 0
  claim (row.crossings_before(points, count, at) % 2 == 1)
    == (row.level_view(points[0]).x < at and row.is_between(points[0], points[count - 1]))

  if count > 1 {
    far_line_crosses_back(row, points, count - 1, bounds, at)
    passes_between_ends(
      row.level_view(points[count - 2]),
      row.level_view(points[count - 1]),
      at,
      row.level,
    )
  }
}

spec fn Row.is_between(self, a: Point, b: Point) -> Bool {
  (@level_view(a).y <= @level) != (@level_view(b).y <= @level)
}

// In a sorted list, the items that are under a number come first.
proof fn lower_come_first(sorted: [Int], at: Int) {
  require every j in 0..sorted.size {
    every i in 0..j { sorted[i] <= sorted[j] }
  }

  claim every i, item in sorted { (item < at) == (i < sorted.count(each => each < at)) }

  if sorted.size > 0 { lower_come_first(sorted[..sorted.size - 1], at) }
}
