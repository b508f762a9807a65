// Why a step is kept from just those segments that FLAGS would find it overlapping or crowding.
part of rows

pub proof fn steps_are_judged_as_flags_are(
  row: Row,
  at: Reach,
  segment: Segment,
  clearance: Clearance,
) {
  spec step = Segment { a: row.point(at), b: row.point(at + 1) }
  claim is_in_way(row.level_view(segment.a), row.level_view(segment.b), at, row.level, clearance)
    == (step.contact_with(segment, clearance) is not none)

  spec a = row.level_view(segment.a)
  spec b = row.level_view(segment.b)
  spec start = Point { x: at, y: row.level }
  spec end = Point { x: at + 1, y: row.level }

  distance_is_closeness(step, segment.a, clearance)
  distance_is_closeness(step, segment.b, clearance)
  distance_is_closeness(segment, step.a, clearance)
  distance_is_closeness(segment, step.b, clearance)
  view_keeps_closeness(row, step, segment.a, clearance)
  view_keeps_closeness(row, step, segment.b, clearance)
  view_keeps_closeness(row, segment, step.a, clearance)
  view_keeps_closeness(row, segment, step.b, clearance)
  view_keeps_sides(row, step, segment)
  view_keeps_sides(row, segment, step)
  step_is_closest_at_an_end(start, end, a, clearance)
  step_is_closest_at_an_end(start, end, b, clearance)
  crossing_is_proper_or_touches(start, end, a, b, clearance)
}

proof fn distance_is_closeness(segment: Segment, p: Point, clearance: Clearance) {
  spec distance = segment.distance_to(p)
  claim (distance.square == 0 or distance.square < clearance * clearance * distance.divisor)
    == is_close(segment.a, segment.b, p.x, p.y, clearance)

  spec dx = segment.b.x - segment.a.x
  spec dy = segment.b.y - segment.a.y
  spec x = p.x - segment.a.x
  spec y = p.y - segment.a.y

  // One end is nearer than the other by twice how far along the point is, less the whole length.
  prove (x - dx) * (x - dx) + (y - dy) * (y - dy)
    == x * x + y * y - 2 * (dx * x + dy * y) + (dx * dx + dy * dy)

  line_is_no_further(dx, dy, x, y, clearance)
  line_is_no_further(dx, dy, x - dx, y - dy, clearance)
}

// A point that's close to the origin is close to a line through it.
proof fn line_is_no_further(dx: Int, dy: Int, x: Int, y: Int, clearance: Clearance) {
  spec across = dx * y - dy * x
  claim x * x + y * y >= 0 and (across * across == 0) == (across == 0)
  claim if dx * dx + dy * dy > 0 and (x * x + y * y == 0 or x * x + y * y < clearance * clearance) {
    across == 0 or across * across < clearance * clearance * (dx * dx + dy * dy)
  }

  spec along = dx * x + dy * y

  // By Pythagoras, the distance across the line is only a part of the distance to the origin.
  prove across * across + along * along == (x * x + y * y) * (dx * dx + dy * dy)
  prove along * along >= 0
}

proof fn view_keeps_closeness(row: Row, segment: Segment, p: Point, clearance: Clearance) {
  spec seen = row.level_view(p)
  claim is_close(segment.a, segment.b, p.x, p.y, clearance)
    == is_close(row.level_view(segment.a), row.level_view(segment.b), seen.x, seen.y, clearance)
}

spec fn are_on_opposite_sides(a: Point, b: Point, p: Point, q: Point) -> Bool {
  opaque
  one = (b.x - a.x) * (p.y - a.y) - (b.y - a.y) * (p.x - a.x)
  other = (b.x - a.x) * (q.y - a.y) - (b.y - a.y) * (q.x - a.x)
  (one < 0 and other > 0) or (one > 0 and other < 0)
}

proof fn view_keeps_sides(row: Row, one: Segment, other: Segment) {
  claim one.separates(other.a, other.b) == are_on_opposite_sides(
    row.level_view(one.a),
    row.level_view(one.b),
    row.level_view(other.a),
    row.level_view(other.b),
  )
}

proof fn step_is_closest_at_an_end(start: Point, end: Point, p: Point, clearance: Clearance) {
  require end.x == start.x + 1 and end.y == start.y

  claim is_close(start, end, p.x, p.y, clearance)
    == (is_close_to_point(p, start.x, start.y, clearance)
      or is_close_to_point(p, end.x, end.y, clearance))
}

// A segment that crosses a step either goes right through it, or touches the step's start.
proof fn crossing_is_proper_or_touches(
  start: Point,
  end: Point,
  a: Point,
  b: Point,
  clearance: Clearance,
) {
  require end.x == start.x + 1 and end.y == start.y

  spec crosses = passes_left(a, b, end.x, end.y) and not passes_left(a, b, start.x, start.y)
  spec is_proper =
    are_on_opposite_sides(start, end, a, b) and are_on_opposite_sides(a, b, start, end)
  claim if is_proper { crosses }
  claim if crosses and not is_proper { is_close(a, b, start.x, start.y, clearance) }

  lies_between_by_height(b.x - a.x, b.y - a.y, start.x - a.x, start.y - a.y)
}

// A point on the line from the origin to (dx, dy) is between the two if its height is.
proof fn lies_between_by_height(dx: Int, dy: Int, x: Int, y: Int) {
  spec along = dx * x + dy * y
  spec square = dx * dx + dy * dy
  claim if dx * y == dy * x and (0 < y < dy or dy < y < 0) { 0 < along < square }
}
