// Where the picture prints a copy's number.
import ./geometry { Coordinate, Point }
import ./shapes { Bounds }

// The farthest that a number may be from its copy's lines, in millimeters.
const max_distance = 5.0

// A point of the cloth that may lie between whole millimeters.
data FinePoint { x: F64, y: F64 }

// Returns the point that's as near as it may be to the middle of the upright rectangle around a
// copy's lines. There has to be at least one line, of two points or more.
pub fn point_for(lines: [List<Point>]) -> Point {
  bounds = shapes.enclose(lines.map(line => Bounds.around(line)))
  middle = FinePoint {
    x: F64(bounds.left + bounds.right) / 2.0,
    y: F64(bounds.bottom + bounds.top) / 2.0,
  }

  nearest = middle.nearest_on_lines(lines)
  distance = middle.distance_to(nearest)
  chosen = if distance <= max_distance {
    middle
  } else {
    nearest.toward(middle, max_distance / distance)
  }

  Point { x: round(chosen.x), y: round(chosen.y) }
}

fn FinePoint.nearest_on_lines(self, lines: [List<Point>]) -> FinePoint {
  var nearest = FinePoint.of(lines[0][0])
  for line in lines {
    for i in 1..line.size {
      candidate = @nearest_between(FinePoint.of(line[i - 1]), FinePoint.of(line[i]))
      if @distance_to(candidate) < @distance_to(nearest) { nearest = candidate }
    }
  }

  nearest
}

fn FinePoint.nearest_between(self, a: FinePoint, b: FinePoint) -> FinePoint {
  (dx, dy) = (b.x - a.x, b.y - a.y)
  (along, length_squared) = ((@x - a.x) * dx + (@y - a.y) * dy, dx * dx + dy * dy)
  if along <= 0.0 { return a }
  if along >= length_squared { return b }
  a.toward(b, along / length_squared)
}

fn FinePoint.of(point: Point) -> FinePoint { FinePoint { x: F64(point.x), y: F64(point.y) } }

fn FinePoint.distance_to(self, other: FinePoint) -> F64 {
  ((other.x - @x).powi(2) + (other.y - @y).powi(2)).sqrt()
}

// Returns the point that's this fraction of the way to another.
fn FinePoint.toward(self, other: FinePoint, fraction: F64) -> FinePoint {
  FinePoint { x: @x + fraction * (other.x - @x), y: @y + fraction * (other.y - @y) }
}

fn round(value: F64) -> Coordinate {
  value.round().to_int() else panic("a number is within its copy's rectangle")
}
