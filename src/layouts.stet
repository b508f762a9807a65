// Where a placement's copies go on the cloth.
import ./geometry { MotifPoint, Point, Pose, Turn, max_reach }
import ./names { Name }

// A width or a height in millimeters. It's even, so that each edge is at a whole coordinate.
pub type Extent = Int where 2 <= it <= 2 * max_reach and it % 2 == 0

pub data Cloth { width: Extent, height: Extent }

pub type Distance = Int where 0 <= it <= max_reach  // In millimeters.
pub type RingCount = Int where 1 <= it <= 360
pub type Degrees = Int where 0 <= it < 360

// Each copy's top points away from the center. The first is `start` degrees counterclockwise from
// straight up, and the others follow counterclockwise.
pub data Ring { center: Point, radius: Distance, count: RingCount, start: Degrees }
  where center.x.abs() <= max_reach and center.y.abs() <= max_reach

pub type Layout =
  | ring(Ring)
  | corners(inset: Distance)  // Each is `inset` from both edges, and its top points into the cloth.

// One motif, laid out as a set of linked copies. With `is_mirrored`, every other one is mirrored.
pub data Placement { motif: Name, layout: Layout, is_mirrored: Bool }

// A place for one copy. Its seat tells it from the placement's other spots.
pub data Spot { seat: Int, pose: Pose }

pub fn Layout.fits(self, cloth: Cloth) -> Bool {
  match self {
    :ring(_) => true
    :corners(inset) => 2 * inset < min(cloth.width, cloth.height)
  }
}

pub fn Placement.spots(self, cloth: Cloth) -> List<Spot> {
  match @layout {
    :ring(ring) => @number(List.filled_by(ring.count, index => ring.pose(index)))
    :corners(inset) => @number(corner_poses(cloth, inset))
  }
}

fn Placement.number(self, poses: [Pose]) -> List<Spot> {
  List.filled_by(poses.size, seat => {
    Spot { seat, pose: Pose { ..poses[seat], is_mirrored: @is_mirrored and seat % 2 == 1 } }
  })
}

fn Ring.pose(self, index: Int) -> Pose {
  turn = Turn.of_degrees(F64(@start) + 360.0 * F64(index) / F64(@count))
  spoke = MotifPoint { x: 0, y: @radius * geometry.units_per_mm }
  Pose { origin: Pose { origin: @center, turn }.place(spoke), turn }
}

// Counterclockwise from the bottom left.
fn corner_poses(cloth: Cloth, inset: Distance) -> List<Pose> {
  (x, y) = (cloth.width / 2 - inset, cloth.height / 2 - inset)
  [
    Pose { origin: Point { x: -x, y: -y }, turn: Turn.of_degrees(315.0) },
    Pose { origin: Point { x, y: -y }, turn: Turn.of_degrees(45.0) },
    Pose { origin: Point { x, y }, turn: Turn.of_degrees(135.0) },
    Pose { origin: Point { x: -x, y }, turn: Turn.of_degrees(225.0) },
  ]
}
