import random
import ./crowding { Outline }

fn stroke(points: [(Coordinate, Coordinate)]) -> List<Point> {
  points.map(((x, y)) => Point { x, y })
}

// Cuts a level row at y = 0 that runs from -50 to 50.
fn runs_beside(strokes: [List<Point>], clearance: Clearance) -> List<(Int, Int)> {
  cloth = Cloth { width: 100, height: 100 }
  around = Surroundings { obstacles: [Obstacle(strokes)], cloth, clearance, stitch: 1 }
  var budget = Budget {}
  runs = around.cut(Row { level: 0, from: -50, to: 50, is_upright: false }, edit budget)
  runs.map(run => (run.from, run.to))
}

test "a row stops just the clearance away, or a step short of touching" {
  post = stroke([(0, -9), (0, 9)])
  expect runs_beside([post], 3) == [(-50, -3), (3, 50)]
  expect runs_beside([post], each(0, 1)) == [(-50, -1), (1, 50)]
  expect runs_beside([stroke([(0, -9), (1, 9)])], 0) == [(-50, 0), (1, 50)]
  expect runs_beside([stroke([(0, 3), (0, 3)])], 5) == [(-50, -4), (4, 50)]
  expect runs_beside([stroke([(-9, 5), (9, 5)])], 5) == [(-50, 50)]
  expect runs_beside([stroke([(-9, 0), (9, 0)])], 0) == [(-50, -10), (10, 50)]
}

test "inside is judged by the even-odd rule, for each closed stroke alone" {
  corners: List<(Coordinate, Coordinate)> = [(-30, 0), (0, -30), (30, 0), (0, 30)]
  small = stroke([(-9, 0), (0, -9), (9, 0), (0, 9), (-9, 0)])
  large = stroke(corners + [(-30, 0)])
  expect runs_beside([large, small], 0) == [(-50, -31), (31, 50)]

  // The first is open, and the second goes round twice.
  open_runs = [(-50, -31), (-29, 29), (31, 50)]
  expect runs_beside([stroke(corners + [(-30, 1)])], 0) == open_runs
  expect runs_beside([stroke(corners + corners + [(-30, 0)])], 0) == open_runs
}

// ## A plain version, which asks about each step in turn

// It follows a ray straight across the row from the step's middle, so it meets no corner.
fn is_plainly_inside(row: Row, at: Int, points: [Point]) -> Bool {
  if points.size < 3 or points[0] != points[points.size - 1] { return false }
  flat = points.map(p => if row.is_upright { (F64(p.y), F64(p.x)) } else { (F64(p.x), F64(p.y)) })
  middle = F64(at) + 0.5
  var is_inside = false
  for i in 1..flat.size {
    ((x0, y0), (x1, y1)) = (flat[i - 1], flat[i])
    if (x0 < middle) != (x1 < middle)
        and y0 + (y1 - y0) * (middle - x0) / (x1 - x0) > F64(row.level) {
      is_inside = not is_inside
    }
  }

  is_inside
}

// Returns the runs of a row among these strokes, by the words of NOTES.md.
pub fn plain_runs(
  row: Row,
  strokes: [List<Point>],
  cloth: Cloth,
  clearance: Clearance,
  stitch: Int,
) -> List<Stretch> {
  var outlines = strokes.map(points => [Outline([points]), Outline([points])])
  var runs = List<Stretch>()
  for at in row.from..row.to {
    ends = [at, at + 1].map(along => {
      if row.is_upright {
        Point { x: row.level, y: along }
      } else {
        Point { x: along, y: row.level }
      }
    })

    step = Outline([ends])
    for edit pair in outlines { pair[0] = step }
    is_free = step.is_within(cloth.width, cloth.height)
      and outlines.all(pair => crowding.find(pair, clearance).is_empty())
      and not strokes.any(points => is_plainly_inside(row, at, points))
    if not is_free { continue }
    if runs.last()?.to == at {
      runs[runs.size - 1].to += 1
    } else {
      runs.push(Stretch { from: at, to: at + 1 })
    }
  }

  runs.filter(run => run.length() >= 2 * stitch)
}

// On a coarse grid, many corners fall on a row, and many segments lie along one.
fn random_stroke(edit rng: random.Rng) -> List<Point> {
  (grid, size) = [(1, 6), (1, 12), (1, 30), (5, 4), (1, 90), (700, 20)][rng.below(6)]
  (x, y) = (5 * rng.below(13) - 30, 5 * rng.below(9) - 20)
  points = List.filled_by(2 + rng.below(6), _ => Point {
    x: x + grid * (rng.below(size) - size / 2),
    y: y + grid * (rng.below(size) - size / 2),
  })

  if rng.below(2) == 0 { points + [points[0]] } else { points }
}

test "a row is cut just where the plain version cuts it" {
  set_time_limit(120s)
  var rng = random.new(2), most_runs = 0, budget = Budget {}
  for _ in 0..3_000 {
    copies = List.filled_by(rng.below(8), _ => {
      List.filled_by(1 + rng.below(2), _ => random_stroke(edit rng))
    })

    cloth = Cloth { width: 30 + 2 * rng.below(50), height: 30 + 2 * rng.below(50) }
    (clearance, stitch) = (rng.below(if rng.below(4) == 0 { 30 } else { 4 }), 1 + rng.below(3))
    (level, from) = (rng.below(41) - 20, rng.below(70) - 60)
    row = Row { level, from, to: from + rng.below(110), is_upright: rng.below(2) == 0 }
    obstacles = copies.map(strokes => Obstacle(strokes))
    runs = Surroundings { obstacles, cloth, clearance, stitch }.cut(row, edit budget)
    expect runs == plain_runs(row, copies.flat_map(strokes => strokes), cloth, clearance, stitch)
    most_runs = max(most_runs, runs.size)
  }

  expect most_runs >= 5
}

test "cutting is refused once the rows have taken too long" {
  zigzag = stroke([(0, -9), (0, 9), (1, -9), (1, 9)])
  cloth = Cloth { width: 100, height: 100 }
  around = Surroundings { obstacles: [Obstacle([zigzag])], cloth, clearance: 3, stitch: 5 }
  row = Row { level: 0, from: -50, to: 50, is_upright: false }
  var budget = Budget { left: 5 * cost_of_measuring }
  expect around.cut(row, edit budget).size == 2
  expect around.cut(Row { ..row, level: 13 }, edit budget).size == 1
  expect around.cut(row, edit budget) fails Rejection { reason: :full, .. }
}
