import random
import ./geometry { Coordinate }

fn outline(points: [(Coordinate, Coordinate)]) -> Outline {
  Outline([points.map(((x, y)) => Point { x, y })])
}

test "lines that touch overlap, and lines closer than the clearance are crowded" {
  base = outline([(0, 0), (40, 30)])
  cases: List<(List<(Coordinate, Coordinate)>, Contact?)> = [
    ([(0, 30), (40, 0)], :overlap),
    ([(40, 30), (90, 0)], :overlap),
    ([(20, 15), (20, 15)], :overlap),
    ([(-4, -3), (80, 60)], :overlap),
    ([(18, 19), (0, 40)], :crowded),
    ([(17, 19), (0, 40)], none),  // It's exactly 5 mm away.
    ([(44, 33), (80, 60)], none),
    ([(-9, -9), (50, -9), (50, 50), (-9, 50), (-9, -9)], none),  // It only surrounds the other.
  ]
  for (points, contact) in cases {
    expect find([base, outline(points)], 5).first()?.contact == contact
  }
}

test "a pile of copies is refused when it goes over either limit" {
  pile = List.filled(5, outline([(0, 0), (9, 9)]))
  expect find(pile, 3, Limits { clashes: 10, comparisons: 30 }).size == 10
  expect find(pile, 3, Limits { clashes: 9 }) fails Rejection { reason: :full, .. }
  expect find(pile, 3, Limits { comparisons: 29 }) fails Rejection { reason: :full, .. }
}

// ## A plain version, in floats, that measures every segment against every other

fn plain_distance_to_point(a: Point, b: Point, p: Point) -> F64 {
  (dx, dy, px, py) = (F64(b.x - a.x), F64(b.y - a.y), F64(p.x - a.x), F64(p.y - a.y))
  t = if a == b { 0.0 } else { ((px * dx + py * dy) / (dx * dx + dy * dy)).clamp(0.0, 1.0) }
  ((px - t * dx).powi(2) + (py - t * dy).powi(2)).sqrt()
}

// It solves for where the two lines meet.
fn plain_distance(a: Point, b: Point, c: Point, d: Point) -> F64 {
  determinant = F64((b.x - a.x) * (d.y - c.y) - (b.y - a.y) * (d.x - c.x))
  s = F64((c.x - a.x) * (d.y - c.y) - (c.y - a.y) * (d.x - c.x)) / determinant
  t = F64((c.x - a.x) * (b.y - a.y) - (c.y - a.y) * (b.x - a.x)) / determinant
  if 0.0 <= s <= 1.0 and 0.0 <= t <= 1.0 { return 0.0 }
  min(
    min(plain_distance_to_point(a, b, c), plain_distance_to_point(a, b, d)),
    min(plain_distance_to_point(c, d, a), plain_distance_to_point(c, d, b)),
  )
}

fn plain_contact(one: [Point], other: [Point], clearance: Int) -> Contact? {
  var distance = F64.infinity()
  for i in 1..one.size {
    for j in 1..other.size {
      distance = min(distance, plain_distance(one[i - 1], one[i], other[j - 1], other[j]))
    }
  }

  if distance < 1e-9 {
    :overlap
  } else if distance < F64(clearance) - 1e-9 {
    :crowded
  } else {
    none
  }
}

fn random_walk(edit rng: random.Rng) -> List<Point> {
  var points: List<Point> = [Point { x: rng.below(60), y: rng.below(60) }]
  for _ in 0..=rng.below(50) {
    last = points[points.size - 1]
    points.push(Point { x: last.x + rng.below(9) - 4, y: last.y + rng.below(9) - 4 })
  }

  points
}

test "the search finds just what the plain version does" {
  var rng = random.new(1), seen = Set<Contact>()
  for _ in 0..400 {
    (walks, clearance) = (List.filled_by(5, _ => random_walk(edit rng)), rng.below(8))
    var expected = List<Clash>()
    for first in 0..walks.size {
      for second in first + 1..walks.size {
        contact = plain_contact(walks[first], walks[second], clearance) else continue
        expected.push(Clash { first, second, contact })
        seen.add(contact)
      }
    }

    expect find(walks.map(walk => Outline([walk])), clearance) == expected
  }

  expect seen.size == 2
}
