// motifs.tests has what each kind of edit does to a motif's strokes.
import ../helpers { quilt_after, refusal, send, send_all }
import ../readings { FloatPoint, Seen, float_points, in_floats, look, turned }
import ../samples { bud_quilt, lotus_quilt, lotus_requests }

test "an edit that's wrong in two ways gets the earlier refusal" {
  var quilt = bud_quilt(["SEW 1"])
  for (line, reply) in [
    ("DRAW 1 green 0,0 1,1", "ERR missing there's no color green"),
    ("DYE 99 1 green", "ERR missing there's no color green"),
    ("MOVE 1 9 9 0,0", "ERR sewn copy 1 is sewn, so edit a sibling"),
    ("MOVE 2 9 1 20000,0", "ERR missing there's no stroke 9"),
    ("MOVE 2 1 9 20000,0", "ERR bad 20000,0 is over 2500 mm from the motif's origin"),
  ] {
    expect (line, send(edit quilt, line)) == (line, [reply])
  }
}

// ## Siblings

test "an edit reaches every sibling but the sewn one, until that's unpicked" {
  var quilt = quilt_after(["MOTIF hook red 0,0 0,30", "RING flower hook 0,0 50 4 0"])
  expect send(edit quilt, "SEW 2")[0] == "marked 1"
  send_all(edit quilt, ["MOVE 1 1 2 0,99", "DYE hook 1 blue", "SEW 2"])
  expect send(edit quilt, "SHOW 2") == ["stroke 1 red -50,0 -80,0"]
  expect send(edit quilt, "SHOW 3") == ["stroke 1 blue 0,-50 0,-99"]
  expect send(edit quilt, "THREAD")
    == ["thread blue mm=447 left=447", "thread red mm=130 left=0", "total mm=577 left=447"]
  expect send(edit quilt, "MAKERS")[0] == "maker rina stitches=37 left=30"
  expect refusal(edit quilt, "REMOVE COLOR red") == "used"

  expect send(edit quilt, "UNPICK flower")[0] == "marked 1"
  expect send(edit quilt, "SHOW 2") == ["stroke 1 blue -50,0 -99,0"]
}

// Where a point on one copy falls on a sibling, by what COPIES says of the two.
fn carried(at: FloatPoint, from: Seen, to: Seen) -> FloatPoint {
  (start, end) = (in_floats(from.origin()), in_floats(to.origin()))
  (x, y) = turned((at.0 - start.0, at.1 - start.1), -from.turn())
  flips = from.field("mirrored") != to.field("mirrored")
  (dx, dy) = turned((if flips { -x } else { x }, y), to.turn())
  (end.0 + dx, end.1 + dy)
}

test "a point that's moved on any copy moves to the matching place on each unsewn sibling" {
  var quilt = quilt_after([
    "CLOTH 300 260",
    "MOTIF leaf red -30,0 0,5 30,0",
    "RING flower leaf 7,-3 40 5 13 MIRRORED",
    "CORNERS tips leaf 30 MIRRORED",
    "BORDER edge leaf 20 60 7 MIRRORED",
    "SEW 2",
  ])
  before = look(edit quilt)
  id = each(before.keys().filter(key => key != "2"))
  (x, y) = in_floats(before[id].origin())
  expect refusal(edit quilt, "MOVE {id} 1 2 {x + 11.0},{y - 23.0}") == ""

  after = look(edit quilt)
  expect after.keys() == before.keys() and after["2"] == before["2"]
  expect float_points(after[id].strokes)[1] == (x + 11.0, y - 23.0)
  for sibling, seen in after {
    if sibling == "2" { continue }
    (actual, expected) =
      (float_points(seen.strokes)[1], carried((x + 11.0, y - 23.0), before[id], seen))
    expect (actual.0 - expected.0).abs() < 0.6 and (actual.1 - expected.1).abs() < 0.6
  }
}

// ## Strokes that are there already

test "a stroke can't be drawn again, unless it's in another color or another order" {
  var quilt = bud_quilt()
  expect refusal(edit quilt, "DRAW bud red -15,0 0,20 15,0 -15,0") == "exists"
  expect refusal(edit quilt, "DRAW 1 red -191,-119 -166,-116 -169,-141 -191,-119") == "exists"
  expect quilt.revision == 6

  reversed = send(edit quilt, "DRAW bud red -15,0 15,0 0,20 -15,0")
  expect reversed[0] == "stroke 2" and reversed[1].contains(" stitches=544 ")
  send_all(edit quilt, ["COLOR blue #0000ff"])
  blue = send(edit quilt, "DRAW bud blue -15,0 0,20 15,0 -15,0")
  expect blue[0] == "stroke 3" and blue[1].contains(" stitches=816 ")
}

test "a stroke is the same if it looks the same on the motif or the copy that's named" {
  var quilt = quilt_after(["MOTIF arc red 1,0 30,0", "RING one arc 0,0 0 1 45"])
  expect refusal(edit quilt, "DRAW 1 red 1,1 21,21") == "exists"
  send_all(edit quilt, ["DRAW arc red 2,0 30,0", "DRAW arc red 1,0 30,0 1,0"])
  expect send(edit quilt, "SHOW 1")[..2] == ["stroke 1 red 1,1 21,21", "stroke 2 red 1,1 21,21"]
}

test "strokes that are doubled stay, and an erased one may be drawn again" {
  var quilt = quilt_after(["MOTIF arc red 0,0 9,9", "DRAW arc blue 0,0 9,9", "DYE arc 2 red"])
  send_all(edit quilt, ["DRAW arc blue 0,0 9,9", "ERASE arc 3", "DRAW arc blue 0,0 9,9"])
  expect send(edit quilt, "SHOW arc")
    == ["stroke 1 red 0,0 9,9", "stroke 2 red 0,0 9,9", "stroke 4 blue 0,0 9,9"]
}

test "a DRAW that shifts its border's copy isn't caught when it's sent again, unless it has AT" {
  draw = "DRAW 5 red -75,-135 -50,-135"
  var quilt = bud_quilt([draw, draw])
  expect send(edit quilt, "SHOW bud")[1..] == ["stroke 2 red 0,5 25,5", "stroke 3 red -3,5 22,5"]

  var guarded = bud_quilt(["AT 6 {draw}"])
  expect refusal(edit guarded, "AT 6 {draw}") == "stale"
}

test "every other refusal comes before that of a stroke which is there already" {
  set_time_limit(120s)
  stroke: Text = "red{" 1,1".repeat(700)}"
  var quilt = quilt_after(["MOTIF dense {stroke}", "RING one dense 0,0 0 1 0", "SEW 1"])
  expect refusal(edit quilt, "DRAW 1 {stroke}") == "sewn"
  expect refusal(edit quilt, "AT 1 DRAW dense {stroke}") == "stale"
  expect refusal(edit quilt, "DRAW dense {stroke}") == "exists"

  send_all(edit quilt, ["RING many dense 0,0 500 200 0"])
  expect send(edit quilt, "DRAW dense {stroke}")
    == ["ERR full the most is 250000 points in all of the copies together"]
}

test "sending the lotus sample again adds nothing to it" {
  set_time_limit(120s)
  var quilt = lotus_quilt()
  for line in lotus_requests() {
    is_setting = line.starts_with("CLOTH ") or line.starts_with("COLOR ")
    expect refusal(edit quilt, line) == if is_setting { "" } else { "exists" }
  }

  expect send(edit quilt, "STATUS")
    == ["quilt copies=193 stitches=8551 thread=87589 overlap=0 crowded=0 outside=0 bare=0"]
  expect quilt.revision == 39
}
