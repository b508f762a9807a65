import random
import ../busy { Pick, Request, busy_quilt, unpick_all }
import ../helpers { circle, quilt_after, refusal, send, send_all }
import ../readings { points_of, readout }
import ../samples { bud_quilt }

test "a MOVE to where a turned copy already shows the point changes nothing" {
  var quilt = bud_quilt()
  expect send(edit quilt, "SHOW 1") == ["stroke 1 red -191,-119 -166,-116 -169,-141 -191,-119"]
  expect send(edit quilt, "MOVE 1 1 3 -169,-141")[0] == "stroke 1"
  expect readout(quilt) == readout(bud_quilt()) and quilt.revision == 7
}

test "such a MOVE is accepted even where that millimeter is beyond the motif's reach" {
  var quilt = quilt_after(["MOTIF far red 0,0 2500,0", "RING one far 0,0 0 1 45"])
  expect send(edit quilt, "SHOW 1") == ["stroke 1 red 0,0 1768,1768"]
  expect refusal(edit quilt, "MOVE 1 1 2 1768,1768") == ""
  expect refusal(edit quilt, "MOVE 1 1 1 1768,1768") == "bad"
}

test "such a MOVE is still refused on a sewn copy" {
  var quilt = bud_quilt(["SEW 1"])
  expect refusal(edit quilt, "MOVE 1 1 3 -169,-141") == "sewn"
}

test "a MOVE by the motif's name puts a point on that exact millimeter" {
  quilt = bud_quilt(["MOVE 1 1 2 -165,-115", "MOVE bud 1 2 0,21"])
  expect quilt.motif("bud") == bud_quilt(["MOVE bud 1 2 0,21"]).motif("bud")
}

// ## Putting a slip right

test "a slip on a turned copy is put right, by any member" {
  var quilt = bud_quilt()
  expect send(edit quilt, "MOVE 1 1 3 -170,-140")[1].contains(" stitches=256 thread=2864 ")
  for revision in [8, 9] {
    expect refusal(edit quilt, "MOVE 1 1 3 -169,-141", by: "mala") == ""
    expect readout(quilt) == readout(bud_quilt()) and quilt.revision == revision
  }
}

test "a slip on a border's copy is put right, even if it shifted or removed that copy" {
  var quilt = bud_quilt(["MOVE 5 1 3 -50,-140", "MOVE 5 1 3 -60,-140"])
  expect readout(quilt) == readout(bud_quilt())

  totals = send(edit quilt, "MOVE 5 1 3 600,-140")[1]
  expect totals.starts_with("quilt copies=4 ") and totals.ends_with(" bare=4")
  expect refusal(edit quilt, "SEW 5") == "missing"
  expect send(edit quilt, "MOVE 5 1 3 -60,-140")
    == ["stroke 1", "quilt copies=16 stitches=272 thread=2880 overlap=0 crowded=0 outside=0 bare=0"]
  expect readout(quilt) == readout(bud_quilt()) and quilt.revision == 10
}

test "a slip that closed a stroke is put right" {
  var quilt = quilt_after(["MOTIF v red -10,0 0,20 10,0", "MOVE v 1 3 -10,0", "MOVE v 1 3 10,0"])
  expect send(edit quilt, "SHOW v") == ["stroke 1 red -10,0 0,20 10,0"]
}

test "a slip is put right even if its refit left the point just where it was shown" {
  var quilt = bud_quilt(["MOVE 5 1 1 -89,-140"])
  expect send(edit quilt, "SHOW 5") == ["stroke 1 red -90,-140 -76,-120 -61,-140 -90,-140"]
  for _ in 0..2 {
    send_all(edit quilt, ["MOVE 5 1 1 -90,-140"])
    expect readout(quilt) == readout(bud_quilt())
  }
}

test "a MOVE that puts a slip right can itself be put right" {
  var quilt = bud_quilt(["MOVE 5 1 3 -50,-140"])
  slipped = readout(quilt)
  expect send(edit quilt, "SHOW 5") == ["stroke 1 red -87,-140 -72,-120 -47,-140 -87,-140"]
  send_all(edit quilt, ["MOVE 5 1 3 -60,-140", "MOVE 5 1 3 -47,-140"])
  expect readout(quilt) == slipped
}

test "a slip isn't put right once another change has come between" {
  var quilt = bud_quilt(["MOVE 5 1 3 -50,-140", "CLEARANCE 3", "MOVE 5 1 3 -60,-140"])
  expect send(edit quilt, "SHOW bud") == ["stroke 1 red -15,0 0,20 12,0 -15,0"]
}

// ## Random histories

// Stroke 1 is closed, and stroke 2 only looks closed on some of the copies.
fn quilt_to_slip() -> State {
  var quilt = busy_quilt(wave: "-20,0 0,20 20,0 -20,0", cloth: "300 200")
  send_all(edit quilt, ["DRAW wave blue 1,5 9,9 -4,12 2,5", "GROUND field blue -90,-40 90,40 40"])
  quilt
}

// One point of one stroke, on the motif or on a copy.
data Handle { target: Text, stroke: Int, position: Int }

fn Handle.move_to(self, to: Point) -> Text { "MOVE {@target} {@stroke} {@position} {to}" }

// Returns the stroke's points as SHOW gives them.
fn Handle.points(self, edit quilt: State) -> List<Point> {
  points_of(send(edit quilt, "SHOW {@target}")[@stroke - 1])
}

fn Handle.point(self, edit quilt: State) -> Point { @points(edit quilt)[@position - 1] }

fn editable_copies(quilt: State) -> List<Text> {
  copies =
    quilt.copies.all().to_list().filter(((_, each)) => not each.is_row() and not each.is_sewn())
  copies.map(((id, _)) => "{id}")
}

fn random_handle(edit rng: random.Rng, targets: [Text]) -> Handle {
  Handle {
    target: targets[rng.below(targets.size)],
    stroke: 1 + rng.below(2),
    position: 1 + rng.below(4),
  }
}

fn random_point(edit rng: random.Rng, near: Point, reach: Int) -> Point {
  Point {
    x: near.x + rng.below(2 * reach + 1) - reach,
    y: near.y + rng.below(2 * reach + 1) - reach,
  }
}

// Edits on turned copies leave the motif's points between whole millimeters.
fn make_random_change(edit rng: random.Rng, edit quilt: State) {
  pick = Pick(edit rng, quilt)
  handle = random_handle(edit rng, editable_copies(quilt))
  (request, author): Request = match rng.below(8) {
    0..=2 => (handle.move_to(random_point(edit rng, handle.point(edit quilt), 6)), pick.member)
    3 | 4 => pick.assign()
    5 => pick.sew()
    6 => unpick_all(quilt, pick.member)
    else => ("INSET edge {rng.below(40)}", pick.member)
  }

  _ = send(edit quilt, request, author)
}

test "whatever came before, a MOVE to where any copy shows the point leaves the quilt as it is" {
  set_time_limit(120s)
  var rng = random.new(each(0..6)), quilt = quilt_to_slip()
  for _ in 0..30 {
    before = copy quilt
    handle = random_handle(edit rng, editable_copies(quilt))
    expect refusal(edit quilt, handle.move_to(handle.point(edit quilt))) == ""
    expect quilt.motif("wave") == before.motif("wave") and readout(quilt) == readout(before)
    make_random_change(edit rng, edit quilt)
  }
}

// A slip may be tiny, close the stroke, refit a border, or leave no room for any of its copies.
fn random_slip(edit rng: random.Rng, points: [Point], from: Point) -> Point {
  match rng.below(5) {
    0 => random_point(edit rng, from, 1)
    1 => points[rng.below(points.size)]
    2 | 3 => random_point(edit rng, from, 40)
    else => random_point(edit rng, from, 600)
  }
}

test "whatever came before, a point that's moved and at once moved back leaves the quilt as it was" {
  set_time_limit(120s)
  var rng = random.new(each(100..110)), quilt = quilt_to_slip()
  for step in 0..30 {
    make_random_change(edit rng, edit quilt)
    send_all(edit quilt, ["CLEARANCE 3"])  // So that what follows can't put that change right.

    before = copy quilt
    handle = random_handle(edit rng, if step % 4 == 0 { ["wave"] } else { editable_copies(quilt) })
    from = handle.point(edit quilt)
    to = random_slip(edit rng, handle.points(edit quilt), from)
    if to == from { continue }
    send_all(edit quilt, [handle.move_to(to), "COPIES"])
    expect refusal(edit quilt, "MOVE wave 1 9 0,0") == "missing"

    expect refusal(edit quilt, handle.move_to(from), circle[rng.below(3)]) == ""
    expect quilt.motif("wave") == before.motif("wave") and readout(quilt) == readout(before)
    expect quilt.revision == before.revision + 2
  }
}

test "whatever came before, any other MOVE after a slip is made as if a change had come between" {
  set_time_limit(120s)
  var rng = random.new(each(200..206)), quilt = quilt_to_slip()
  for _ in 0..30 {
    make_random_change(edit rng, edit quilt)

    var slipped = copy quilt
    handle = random_handle(edit rng, editable_copies(quilt))
    from = handle.point(edit quilt)
    send_all(edit slipped, [handle.move_to(random_slip(edit rng, handle.points(edit quilt), from))])
    near_miss = match rng.below(4) {
      0 => Handle { ..handle, target: random_handle(edit rng, editable_copies(quilt)).target }
      1 => Handle { ..handle, stroke: 3 - handle.stroke }
      2 => Handle { ..handle, position: 5 - handle.position }
      else => handle
    }

    request =
      near_miss.move_to(if near_miss == handle { Point { ..from, y: from.y + 1 } } else { from })
    var later = copy slipped
    send_all(edit later, ["CLEARANCE 3"])
    expect refusal(edit slipped, request) == refusal(edit later, request)
    expect slipped.motif("wave") == later.motif("wave")
  }
}
