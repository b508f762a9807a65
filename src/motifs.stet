// A motif is a drawing that all of its copies share.
import server/store
import ./geometry { MotifPoint, Point, Pose }
import ./names { Name }
import ./rejection { Rejection }
import ./rows { Row }
import ./shapes { Stretch }

const max_points = 2_000

// One line of running stitch. It keeps its number when others are erased, so that two people who
// edit a motif at once don't change the wrong stroke.
pub data Stroke { number: Int, color: Name, points: List<MotifPoint> } where points.size >= 2

// Each row of a ground has one to itself, and only those can be without strokes.
pub type Motif { pub readonly strokes: List<Stroke>, strokes_drawn: Int }

pub Motif is store.Row, Equal

// The points are on the cloth, as they're seen on the copy that's being edited.
pub type Edit =
  | draw(color: Name, points: List<Point>)
  | move(stroke: Int, position: Int, to: Point)
  | dye(stroke: Int, color: Name)
  | erase(stroke: Int)

pub fn Motif.new(color: Name, points: [Point]) -> Motif {
  claim if succeeds { result.strokes.size == 1 }

  check_size(points.size)
  Motif { strokes: [new_stroke(1, color, points, geometry.upright)], strokes_drawn: 1 }
}

// Makes a row's strokes, one for each of its runs.
pub fn Motif.of_runs(color: Name, row: Row, runs: [Stretch], pose: Pose) -> Motif {
  claim if succeeds { result.stitches_runs(color, row, runs, pose) }

  strokes = List.filled_by(runs.size, i => {
    new_stroke(i + 1, color, [row.point(runs[i].from), row.point(runs[i].to)], pose)
  })

  Motif { strokes, strokes_drawn: runs.size }
}

// On a copy in this pose, there's a stroke from end to end of each run, numbered from 1.
pub spec fn Motif.stitches_runs(self, color: Name, row: Row, runs: [Stretch], pose: Pose) -> Bool {
  opaque
  @strokes.size == runs.size and every i, stroke in @strokes {
    stroke.number == i + 1
      and stroke.color == color
      and stroke.points.size == 2
      and any at: Point {
        pose.puts(stroke.points[0], at) and row.has_point(runs[i].from, at)
      }
      and any at: Point {
        pose.puts(stroke.points[1], at) and row.has_point(runs[i].to, at)
      }
  }
}

pub fn Motif.point_count(self) -> Int { @strokes.sum(stroke => stroke.points.size) }

pub fn Motif.has_color(self, color: Name) -> Bool { @strokes.any(stroke => stroke.color == color) }

// On a copy in this pose, that point of that stroke is at this millimeter of the cloth.
pub spec fn Motif.shows_point(self, number: Int, position: Int, pose: Pose, at: Point) -> Bool {
  position_of(@strokes, number) is some(index)
    and 1 <= position <= @strokes[index].points.size
    and pose.puts(@strokes[index].points[position - 1], at)
}

// Returns where a stroke's point falls on a copy in this pose, or none if there's no such point.
pub fn Motif.point_at(self, number: Int, position: Int, pose: Pose) -> Point? {
  claim every at: Point { (result == at) == @shows_point(number, position, pose, at) }

  points = @strokes[try @find_stroke(number)].points
  if 1 <= position <= points.size { pose.place(points[position - 1]) } else { none }
}

// On a copy in this pose, a stroke of this color runs through just these points, in this order.
pub spec fn Motif.shows_stroke(self, color: Name, points: [Point], pose: Pose) -> Bool {
  any stroke in @strokes { stroke.color == color and stroke.falls_on(points, pose) }
}

pub fn Motif.has_stroke(self, color: Name, points: [Point], pose: Pose) -> Bool {
  claim result == @shows_stroke(color, points, pose)

  @strokes.any(stroke => stroke.color == color and stroke.placed(pose) == points)
}

// Seen in this pose, the strokes `after` are those `before` with just this edit.
pub spec fn is_edited(before: [Stroke], after: [Stroke], stroke_edit: Edit, pose: Pose) -> Bool {
  match stroke_edit {
    :draw(color, points) => after.size == before.size + 1
      and after[..before.size] == before
      and after[before.size].color == color
      and after[before.size].falls_on(points, pose)
    :move(number, position, to) => position_of(before, number) is some(at)
      and differs_only_at(before, after, at)
      and after[at].color == before[at].color
      and is_moved(before[at], after[at], position - 1, to, pose)
    :dye(number, color) => position_of(before, number) is some(at)
      and differs_only_at(before, after, at)
      and after[at].color == color
      and after[at].points == before[at].points
    :erase(number) => position_of(before, number) is some(at) and after == before.without(at)
  }
}

spec fn position_of(strokes: [Stroke], number: Int) -> Int? {
  strokes.find_where(stroke => stroke.number == number)
}

spec fn differs_only_at(before: [Stroke], after: [Stroke], at: Int) -> Bool {
  after.size == before.size and every i, was in before {
    after[i].number == was.number and (i == at or after[i] == was)
  }
}

// The point at `index` has gone to `to`, with the other end if it's an end of a closed stroke.
spec fn is_moved(before: Stroke, after: Stroke, index: Int, to: Point, pose: Pose) -> Bool {
  last = before.points.size - 1
  moves_ends = before.is_closed_on(pose) and (index == 0 or index == last)
  after.points.size == before.points.size
    and 0 <= index <= last
    and every i, point in after.points {
      if i == index or (moves_ends and (i == 0 or i == last)) {
        pose.puts(point, to) and point == after.points[index]
      } else {
        point == before.points[i]
      }
    }
}

// On a copy in this pose, the stroke runs through just these points of the cloth.
pub spec fn Stroke.falls_on(self, points: [Point], pose: Pose) -> Bool {
  @points.size == points.size and every i, point in @points { pose.puts(point, points[i]) }
}

// **Outlines.** If the member who draws a stroke or moves its end sees it closed, before or after,
// then it's closed on every copy, however that's turned.
pub spec fn leaves_no_gap(
  before: [Stroke],
  after: [Stroke],
  stroke_edit: Edit,
  pose: Pose,
) -> Bool {
  match stroke_edit {
    :draw(_, _) => after.last() is some(drawn)
      and if drawn.is_closed_on(pose) { drawn.has_no_gap() }
    :move(number, position, _) => position_of(before, number) is some(at)
      and at < after.size
      and if (position == 1 or position == before[at].points.size)
          and (before[at].is_closed_on(pose) or after[at].is_closed_on(pose)) {
            after[at].has_no_gap()
          }
    :dye(_, _) | :erase(_) => true
  }
}

// On a copy in this pose, the stroke goes somewhere and comes back to the same millimeter.
spec fn Stroke.is_closed_on(self, pose: Pose) -> Bool {
  @points.size > 2 and pose.place(@points[0]) == pose.place(@points[@points.size - 1])
}

spec fn Stroke.has_no_gap(self) -> Bool { @points.first() == @points.last() }

// An edit names only what's there, and stays within a motif's limits.
pub spec fn is_fair(strokes: [Stroke], stroke_edit: Edit, pose: Pose) -> Bool {
  match stroke_edit {
    :draw(_, points) => 2 <= points.size <= max_points - strokes.sum(stroke => stroke.points.size)
      and every point in points { pose.reaches(point) }
    :move(number, position, to) => position_of(strokes, number) is some(at)
      and 1 <= position <= strokes[at].points.size
      and pose.reaches(to)
    :dye(number, _) => position_of(strokes, number) is not none
    :erase(number) => position_of(strokes, number) is not none and strokes.size > 1
  }
}

// Makes an edit as it's seen on a copy in this pose, and returns the number of its stroke.
pub fn Motif.apply(edit self, stroke_edit: Edit, pose: Pose) -> Int {
  claim if succeeds { is_edited(old @strokes, @strokes, stroke_edit, pose) }
  claim if succeeds { leaves_no_gap(old @strokes, @strokes, stroke_edit, pose) }
  claim if is_fair(old @strokes, stroke_edit, pose) { succeeds }
  claim if (old @strokes).size >= 1 { @strokes.size >= 1 }

  match stroke_edit {
    :draw(color, points) => {
      check_size(@point_count() + points.size)
      @strokes.push(new_stroke(@strokes_drawn + 1, color, points, pose))
      @strokes_drawn += 1
      @strokes_drawn
    }
    :move(number, position, to) => {
      index = @index_of(number)
      @strokes[index].move_point(position, to, pose)
      number
    }
    :dye(number, color) => {
      index = @index_of(number)
      @strokes[index].color = color
      number
    }
    :erase(number) => {
      index = @index_of(number)
      if @strokes.size == 1 { fail Rejection(:used, "a motif needs at least one stroke") }
      _ = @strokes.remove(index)
      number
    }
  }
}

// Returns where the stroke with this number is in the list.
fn Motif.find_stroke(self, number: Int) -> Size? {
  @strokes.find_where(stroke => stroke.number == number)
}

fn Motif.index_of(self, number: Int) -> Size {
  @find_stroke(number) else fail Rejection(:missing, "there's no stroke {number}")
}

// Positions count from 1. A stroke that ends where it began stays closed. Its ends are compared on
// the cloth, since points that a member sees as one may differ in the motif's finer units.
fn Stroke.move_point(edit self, position: Int, to: Point, pose: Pose) {
  var point = locate(pose, to)
  if not (1 <= position <= @points.size) {
    fail Rejection(:missing, "that stroke has {@points.size} points")
  }

  (index, last) = (position - 1, @points.size - 1)
  if last > 1 and (index == 0 or index == last) {
    other_end = pose.place(@points[last - index])
    if other_end == pose.place(@points[index]) {
      @points[last - index] = point
    } else if other_end == to {
      point = @points[last - index]
    }
  }

  @points[index] = point
}

// Returns the stroke's points as they fall on a copy in this pose.
pub fn Stroke.placed(self, pose: Pose) -> List<Point> {
  claim @falls_on(result, pose)
  claim every points: List<Point> {
    if @falls_on(points, pose) { points == result }
  }

  @points.map(point => pose.place(point))
}

fn new_stroke(number: Int, color: Name, points: [Point], pose: Pose) -> Stroke {
  if points.size < 2 { fail Rejection(:bad, "a stroke needs at least two points") }
  Stroke { number, color, points: points.map(point => locate(pose, point)) }
}

fn locate(pose: Pose, point: Point) -> MotifPoint {
  pose.locate(point)
    else fail Rejection(:bad, "{point} is over {geometry.max_reach} mm from the motif's origin")
}

fn check_size(points: Int) {
  if points > max_points {
    fail Rejection(:full, "the most is {max_points} points in a motif")
  }
}
