// A ground is a rectangle of the quilt that's filled with rows of running stitch.
import ./geometry { Point, max_reach }
import ./names { Name }
import ./rows { Row }
import ./shapes { Bounds }

pub type Spacing = Int where 2 <= it <= 100  // In millimeters.

// `low` is the lower left corner, and `high` is the upper right.
pub data Ground { color: Name, low: Point, high: Point, spacing: Spacing, is_upright: Bool }
  where -max_reach <= low.x <= high.x <= max_reach and -max_reach <= low.y <= high.y <= max_reach

// Returns whether the two rectangles share even a point.
pub fn Ground.meets(self, other: Ground) -> Bool {
  Bounds.around([@low, @high]).is_near(Bounds.around([other.low, other.high]), 0)
}

// From the bottom up, or from left to right if they're upright.
pub fn Ground.rows(self) -> List<Row> {
  (first, last, from, to) = if @is_upright {
    (@low.x, @high.x, @low.y, @high.y)
  } else {
    (@low.y, @high.y, @low.x, @high.x)
  }

  List.filled_by((last - first) / @spacing + 1, i => {
    Row { level: first + i * @spacing, from, to, is_upright: @is_upright }
  })
}
