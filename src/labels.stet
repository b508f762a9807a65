// Where the picture prints a copy's number.
import ./crowding { Bounds }
import ./geometry { Coordinate, Point }

// The farthest that a number may be from its copy's lines, in millimeters.
const max_distance = 5.0

// A place on the cloth that may lie between whole millimeters.
data Place { x: F64, y: F64 }

// Returns the point that's as near as it may be to the middle of the upright rectangle around a
// copy's lines. There has to be at least one line, of two points or more.
pub fn point_for(lines: [List<Point>]) -> Point {
  bounds = crowding.enclose(lines.map(line => Bounds.around(line)))
  middle = Place {
    x: F64(bounds.left + bounds.right) / 2.0,
    y: F64(bounds.bottom + bounds.top) / 2.0,
  }

  nearest = middle.nearest_on_lines(lines)
  distance = middle.distance_to(nearest)
  place = if distance <= max_distance {
    middle
  } else {
    nearest.toward(middle, max_distance / distance)
  }

  Point { x: round(place.x), y: round(place.y) }
}

fn Place.nearest_on_lines(self, lines: [List<Point>]) -> Place {
  var nearest = Place.of(lines[0][0])
  for line in lines {
    for i in 1..line.size {
      candidate = @nearest_between(Place.of(line[i - 1]), Place.of(line[i]))
      if @distance_to(candidate) < @distance_to(nearest) { nearest = candidate }
    }
  }

  nearest
}

fn Place.nearest_between(self, a: Place, b: Place) -> Place {
  (dx, dy) = (b.x - a.x, b.y - a.y)
  (along, length_squared) = ((@x - a.x) * dx + (@y - a.y) * dy, dx * dx + dy * dy)
  if along <= 0.0 { return a }
  if along >= length_squared { return b }
  a.toward(b, along / length_squared)
}

fn Place.of(point: Point) -> Place { Place { x: F64(point.x), y: F64(point.y) } }

fn Place.distance_to(self, other: Place) -> F64 {
  ((other.x - @x).powi(2) + (other.y - @y).powi(2)).sqrt()
}

// Returns the place that's this fraction of the way to another.
fn Place.toward(self, other: Place, fraction: F64) -> Place {
  Place { x: @x + fraction * (other.x - @x), y: @y + fraction * (other.y - @y) }
}

fn round(value: F64) -> Coordinate {
  value.round().to_int() else panic("a number is within its copy's rectangle")
}
