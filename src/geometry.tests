type Near = Int where -1_200 <= it <= 1_200

fn pose_at(x: Coordinate, y: Coordinate, degrees: F64, is_mirrored: Bool = false) -> Pose {
  Pose { origin: Point { x, y }, turn: Turn.of_degrees(degrees), is_mirrored }
}

test "a motif is mirrored, then turned counterclockwise, and then moved" {
  point = MotifPoint { x: 1_000, y: 3_000 }
  expect upright.place(point) == Point { x: 10, y: 30 }
  expect pose_at(100, 200, 0.0, true).place(point) == Point { x: 90, y: 230 }
  expect pose_at(100, 200, 90.0).place(point) == Point { x: 70, y: 210 }
  expect pose_at(100, 200, 90.0, true).place(point) == Point { x: 70, y: 190 }
  expect pose_at(0, 0, 45.0).place(point) == Point { x: -14, y: 28 }
}

test "every angle makes a turn, which knows its angle" {
  for tenths in 0..3_600 {
    degrees = F64(tenths) / 10.0
    expect (Turn.of_degrees(degrees).degrees() - degrees).abs() < 0.001
  }
}

test "a turn by right angles is the same as one by degrees" (quarters: Quarters) {
  expect Turn.of_quarters(quarters) == Turn.of_degrees(90.0 * F64(quarters))
}

test "a point is placed as polar coordinates say" (point: MotifPoint, angle: Tenths, flip: Bool) {
  (x, y) = (F64(point.x) / 100.0, F64(point.y) / 100.0)
  radius = (x * x + y * y).sqrt()
  bearing = y.atan2(if flip { -x } else { x }) + (F64(angle) / 10.0).to_radians()

  placed = pose_at(7, -9, F64(angle) / 10.0, flip).place(point)
  expect (F64(placed.x - 7) - radius * bearing.cos()).abs() < 0.51
  expect (F64(placed.y + 9) - radius * bearing.sin()).abs() < 0.51
}

test "mirror images are exact" (point: MotifPoint, angle: Tenths) {
  left = pose_at(0, 0, F64(angle) / 10.0).place(point)
  right = pose_at(0, 0, -F64(angle) / 10.0, true).place(point)
  expect right == Point { x: -left.x, y: left.y }
}

test "a point that's near a copy is found in its motif" (
  x: Near,
  y: Near,
  angle: Tenths,
  flip: Bool,
) {
  pose = pose_at(300, -40, F64(angle) / 10.0, flip)
  expect pose.locate(Point { x, y }).map(found => pose.place(found)) == Point { x, y }
}

expect upright.locate(Point { x: 2_500, y: -2_500 }) is not none
expect upright.locate(Point { x: 2_501, y: 0 }) is none
