import ./helpers { quilt_of, refusal, send, send_all }
import ./samples { field_quilt, lotus_quilt }
import ./state { State }

// Expects one of the field's rows to have just these runs, from x to x.
fn expect_runs(edit quilt: State, id: Int, runs: [(Int, Int)]) {
  y = 20 * (id - 4)
  expect send(edit quilt, "SHOW {id}") == List<Text>.filled_by(runs.size, i => {
    "stroke {i + 1} white {runs[i].0},{y} {runs[i].1},{y}"
  })
}

test "a ground's rows are listed and counted as copies" {
  var quilt = field_quilt()
  expect send(edit quilt, "STATUS")
    == ["quilt copies=6 stitches=211 thread=1922 overlap=0 crowded=0 outside=0 bare=0"]
  expect send(edit quilt, "SHOW 2") == ["stroke 1 white -100,-40 100,-40"]
  expect send(edit quilt, "SHOW 4") == ["stroke 1 white -100,0 -23,0", "stroke 2 white 23,0 100,0"]
  expect send(edit quilt, "COPIES")[3]
    == "copy 4 field at=-100,0 turn=0.0 mirrored=no maker=rina sewn=no"
  expect send(edit quilt, "THREAD").has("thread white mm=1662 left=1662")
  expect send(edit quilt, "DESIGN").has("ground field white -100,-40 100,40 20")
  expect send(edit quilt, "HELP").has("GROUND name color x,y x,y spacing [UPRIGHT]")
}

test "rows follow the clearance and the stitch length" {
  var quilt = field_quilt(["CLEARANCE 0"])
  expect_runs(edit quilt, 4, [(-100, -21), (21, 100)])
  send_all(edit quilt, ["CLEARANCE 25"])
  expect_runs(edit quilt, 2, [(-100, -35), (35, 100)])
  send_all(edit quilt, ["CLEARANCE 70"])
  expect_runs(edit quilt, 4, [(-100, -90), (90, 100)])
  expect send(edit quilt, "CLEARANCE 71")[0].starts_with("quilt copies=6 ")
  expect_runs(edit quilt, 4, [])
  send_all(edit quilt, ["STITCH 4"])
  expect_runs(edit quilt, 4, [(-100, -91), (91, 100)])
}

test "rows follow a motif's edits, and may go inside a stroke that's open" {
  var quilt = field_quilt(["DRAW box red 50,10 50,-10 62,-10 62,10"])
  expect_runs(edit quilt, 4, [(-100, -23), (23, 47), (65, 100)])
  send_all(edit quilt, ["MOVE box 2 3 80,-10", "MOVE box 2 4 80,10"])
  expect_runs(edit quilt, 4, [(-100, -23), (23, 47), (53, 77), (83, 100)])
  send_all(edit quilt, ["REMOVE PLACEMENT mid"])
  expect_runs(edit quilt, 4, [(-100, 100)])
}

fn small_quilt(lines: [Str]) -> State { quilt_of(["COLOR red #ff0000", "CLOTH 200 200"], lines) }

test "rows keep out of a shape only if one closed stroke outlines it" {
  var quilt = small_quilt([
    "MOTIF leaf red 0,-30 30,0 0,30",
    "DRAW leaf red 0,-30 -30,0 0,30",
    "RING one leaf 0,0 0 1 0",
    "GROUND field red -100,0 100,0 5",
  ])
  expect send(edit quilt, "SHOW 2")
    == ["stroke 1 red -100,0 -33,0", "stroke 2 red -25,0 25,0", "stroke 3 red 33,0 100,0"]

  send_all(edit quilt, ["DRAW leaf red 0,-30 30,0 0,30 -30,0 0,-30"])
  expect send(edit quilt, "SHOW 2") == ["stroke 1 red -100,0 -33,0", "stroke 2 red 33,0 100,0"]
}

test "rows keep out of all of a closed frame, and an empty one isn't flagged or counted" {
  var quilt = small_quilt([
    "COLOR white #ffffff",
    "MOTIF frame red -90,-90 90,-90 90,90 -90,90 -90,-90",
    "RING one frame 0,0 0 1 0",
  ])
  expect refusal(edit quilt, "GROUND field white -80,0 80,0 5", by: "mala") == ""
  expect send(edit quilt, "SHOW 2") == [] and send(edit quilt, "FLAGS") == []
  expect send(edit quilt, "MAKERS")
    == ["maker rina stitches=145 left=145", "total stitches=145 left=145"]
  expect send(edit quilt, "THREAD") == ["thread red mm=820 left=820", "total mm=820 left=820"]

  send_all(edit quilt, ["REMOVE PLACEMENT one"])
  expect send(edit quilt, "SHOW 2") == ["stroke 1 white -80,0 80,0"]
  expect send(edit quilt, "MAKERS").has("maker mala stitches=33 left=33")
}

test "rows go around a sewn copy in the shape that it was sewn in" {
  var quilt = field_quilt(["SEW 1", "DRAW box red 0,-20 0,-50"])
  expect_runs(edit quilt, 2, [(-100, 100)])
  send_all(edit quilt, ["UNPICK 1"])
  expect_runs(edit quilt, 2, [(-100, -3), (3, 100)])
}

test "a sewn row keeps its strokes, and a motif that comes too close to it is flagged" {
  var quilt = field_quilt(["ASSIGN mala 2-4"])
  expect send(edit quilt, "SEW 2", by: "mala")[0] == "marked 1"
  expect send(edit quilt, "MAKERS")[..2]
    == ["maker mala stitches=105 left=64", "maker rina stitches=106 left=106"]

  send_all(edit quilt, ["DRAW box red 0,-20 0,-38"])
  expect send(edit quilt, "FLAGS") == ["crowded 1 2"]
  send_all(edit quilt, ["MOVE box 2 2 0,-50", "RING late box 60,-60 0 1 0"])
  expect send(edit quilt, "FLAGS") == ["overlap 1 2", "overlap 2 7", "outside 7"]
  expect_runs(edit quilt, 2, [(-100, 100)])

  send_all(edit quilt, ["REMOVE PLACEMENT late"])
  expect send(edit quilt, "UNPICK field", by: "mala")[0] == "marked 1"
  expect_runs(edit quilt, 2, [(-100, -3), (3, 100)])
  expect send(edit quilt, "FLAGS") == []
}

test "sewn rows don't clash with each other, and one that's sewn with no strokes stays so" {
  var quilt = field_quilt(["GROUND close white -100,41 100,45 2", "CLEARANCE 71"])
  expect send(edit quilt, "SEW field close")[0] == "marked 8"
  expect send(edit quilt, "FLAGS") == []
  send_all(edit quilt, ["CLEARANCE 3"])
  expect_runs(edit quilt, 4, [])
  send_all(edit quilt, ["UNPICK 3-4"])
  expect_runs(edit quilt, 4, [(-100, -23), (23, 100)])
}

test "rows stay on the cloth, and keep their makers however they're cut" {
  var quilt = field_quilt(["ASSIGN mala 2-4", "CLOTH 100 60"])
  for id in [2, 6] { expect_runs(edit quilt, id, []) }
  expect_runs(edit quilt, 4, [(-50, -23), (23, 50)])
  expect send(edit quilt, "FLAGS") == []

  send_all(edit quilt, ["CLOTH 200 200"])
  expect send(edit quilt, "MAKERS")[..2]
    == ["maker mala stitches=105 left=105", "maker rina stitches=106 left=106"]

  send_all(edit quilt, ["GROUND top white -10,41 15,150 10 UPRIGHT"])
  expect send(edit quilt, "COPIES top")[2..]
    == ["copy 9 top at=10,41 turn=90.0 mirrored=no maker=rina sewn=no"]
  expect send(edit quilt, "SHOW 9") == ["stroke 1 white 10,41 10,100"]
  expect send(edit quilt, "DESIGN").has("ground top white -10,41 15,150 10 upright")
  expect send(edit quilt, "FLAGS") == []
}

test "a row can cross the largest cloth, and a flat rectangle is one row" {
  var quilt = field_quilt(["CLOTH 5000 5000"])
  expect refusal(edit quilt, "AT 7 ground a red 2500,2500 -2500,2500 2", by: "mala") == ""
  send_all(edit quilt, ["GROUND b red -2500,2499 -2500,-2500 2 upright"])
  expect send(edit quilt, "COPIES")[6..] == [
    "copy 7 a at=-2500,2500 turn=0.0 mirrored=no maker=mala sewn=no",
    "copy 8 b at=-2500,-2500 turn=90.0 mirrored=no maker=rina sewn=no",
  ]

  expect send(edit quilt, "SHOW 7") == ["stroke 1 red -2500,2500 2500,2500"]
  expect send(edit quilt, "SHOW 8") == ["stroke 1 red -2500,-2500 -2500,2499"]
}

test "a ground takes its rows with it when it's removed" {
  var quilt = field_quilt(["REMOVE PLACEMENT field", "REMOVE COLOR white"])
  expect send(edit quilt, "STATUS")[0].starts_with("quilt copies=1 stitches=33 thread=260 ")
  send_all(edit quilt, ["GROUND field red 100,40 -100,-40 100"])
  expect send(edit quilt, "SHOW 7") == ["stroke 1 red -100,-40 100,-40"]
}

test "a bad request about a ground is refused" {
  var quilt = field_quilt()
  for (line, reason) in [
    ("GROUND g white 100,40 120,60 5", "used"),
    ("GROUND g white -5,-99 5,99 5", "used"),
    ("REMOVE COLOR white", "used"),
    ("GROUND g white 0,50 10,60 1", "bad"),
    ("GROUND g white 0,50 10,60 101", "bad"),
    ("GROUND g white 0,50 10,2501 5", "bad"),
    ("GROUND g white -2501,50 10,60 5", "bad"),
    ("GROUND g white 0,50 10,60 5 MIRRORED", "bad"),
    ("GROUND g white 0,50 10,60 UPRIGHT", "bad"),
    ("MOVE 2 1 1 0,0", "bad"),
    ("ASSIGN mala 4-2", "bad"),
    ("GROUND mid white 0,50 10,60 5", "exists"),
    ("RING field box 0,0 0 1 0", "exists"),
    ("GROUND g blue 0,50 10,60 5", "missing"),
    ("ASSIGN mala 5-7", "missing"),
    ("ASSIGN mala 5-99999999999", "missing"),
  ] {
    expect (line, refusal(edit quilt, line)) == (line, reason)
  }

  send_all(edit quilt, ["SEW 2"])
  expect refusal(edit quilt, each("REMOVE PLACEMENT field", "STITCH 4", "CLOTH 300 300")) == "sewn"
  for id in [2, 3] {
    for line in ["DRAW {id} red 0,0 1,1", "MOVE {id} 1 1 0,0", "DYE {id} 1 blue", "ERASE {id} 1"] {
      expect (line, refusal(edit quilt, line)) == (line, "bad")
    }
  }
}

test "rows count toward the limit on points" {
  var quilt = field_quilt(["MOTIF dot red{" 0,0".repeat(1_000)}", "RING dots dot 0,900 0 249 0"])
  send_all(edit quilt, ["MOTIF last red{" 0,0".repeat(979)}", "RING one last 0,900 0 1 0"])
  expect quilt.survey.points == 250_000
  expect refusal(edit quilt, "GROUND more white -100,50 100,50 2") == "full"
  expect refusal(edit quilt, "CLEARANCE 21") == "full"
  expect refusal(edit quilt, "GROUND more white -100,150 100,150 2") == ""
}

test "the lotus sample's ground takes 57,181 stitches" {
  set_time_limit(120s)
  var quilt = lotus_quilt(["COLOR white #ffffff"])
  expect send(edit quilt, "GROUND field white -600,-750 600,750 5")
    == ["quilt copies=494 stitches=65732 thread=631351 overlap=0 crowded=0 outside=0 bare=0"]
}
