// The plain shapes that borders, rows, crowding and the picture all measure with. Distances are in
// millimeters.
import ./geometry { Point }

// A part of a straight line: a cell or a bare stretch of a border's side, a run of a row, or a
// motif's width.
pub data Stretch { from: Int, to: Int } where from <= to

pub fn Stretch.length(self) -> Int { @to - @from }

pub fn Stretch.has_middle_of(self, other: Stretch) -> Bool {
  2 * @from <= other.from + other.to < 2 * @to
}

// An upright rectangle, with its edges.
pub data Bounds { left: Int, right: Int, bottom: Int, top: Int }

// There has to be at least one point.
pub fn Bounds.around(points: [Point]) -> Bounds {
  claim result.has_all(points)

  enclose(points.map(p => Bounds { left: p.x, right: p.x, bottom: p.y, top: p.y }))
}

pub spec fn Bounds.has_all(self, points: [Point]) -> Bool {
  every point in points { @left <= point.x <= @right and @bottom <= point.y <= @top }
}

pub fn enclose(parts: [Bounds]) -> Bounds {
  claim every part in parts {
    result.left <= part.left
      and part.right <= result.right
      and result.bottom <= part.bottom
      and part.top <= result.top
  }

  var whole = parts[0]
  for part in parts {
    whole.left = min(whole.left, part.left)
    whole.right = max(whole.right, part.right)
    whole.bottom = min(whole.bottom, part.bottom)
    whole.top = max(whole.top, part.top)
  }

  whole
}

// Returns whether the two come within this distance of each other, along both x and y.
pub fn Bounds.is_near(self, other: Bounds, distance: Size) -> Bool {
  @left - distance <= other.right
    and other.left - distance <= @right
    and @bottom - distance <= other.top
    and other.bottom - distance <= @top
}
