import ./helpers { quilt_after, refusal, send, send_all }
import ./state { State }

// It's lopsided, so that a mirrored copy differs from a turned one.
const hook = "MOTIF hook red 0,0 0,30 10,30"

// Returns the strokes of the copies with these numbers.
fn strokes(edit quilt: State, ids: [Int]) -> List<Text> {
  ids.flat_map(id => send(edit quilt, "SHOW {id}"))
}

test "a ring's copies point outward, and go counterclockwise from the top" {
  var quilt = quilt_after([hook, "RING flower hook 100,200 50 4 0"])
  expect strokes(edit quilt, [1, 2, 3, 4]) == [
    "stroke 1 red 100,250 100,280 110,280",
    "stroke 1 red 50,200 20,200 20,210",
    "stroke 1 red 100,150 100,120 90,120",
    "stroke 1 red 150,200 180,200 180,190",
  ]
}

test "mirrored corners are reflections of each other, and follow the cloth's edges" {
  var quilt = quilt_after([hook, "CORNERS tips hook 100 MIRRORED", "CLOTH 600 800"])
  expect strokes(edit quilt, [1, 2, 3, 4]) == [
    "stroke 1 red -200,-300 -179,-279 -172,-286",
    "stroke 1 red 200,-300 179,-279 172,-286",
    "stroke 1 red 200,300 179,279 172,286",
    "stroke 1 red -200,300 -179,279 -172,286",
  ]
}

test "an edit to a mirrored copy is carried to the motif, and to the copies in every placement" {
  var quilt =
    quilt_after([hook, "RING flower hook 0,0 50 4 0 mirrored", "RING one hook 9,9 0 1 180"])
  send_all(edit quilt, ["MOVE 2 1 3 -85,-20"])
  expect send(edit quilt, "SHOW hook") == ["stroke 1 red 0,0 0,30 20,35"]
  expect strokes(edit quilt, [1, 2, 3, 4, 5]) == [
    "stroke 1 red 0,50 0,80 20,85",
    "stroke 1 red -50,0 -80,0 -85,-20",
    "stroke 1 red 0,-50 0,-80 -20,-85",
    "stroke 1 red 50,0 80,0 85,20",
    "stroke 1 red 9,9 9,-21 -11,-26",
  ]
}

test "a stroke that's drawn on any copy of seven is just where it was drawn" {
  var quilt = quilt_after([hook, "RING flower hook 3,4 77 7 13 MIRRORED"])
  id = each(1..=7)
  send_all(edit quilt, ["DRAW {id} blue 41,-17 -3,90 555,1"])
  expect send(edit quilt, "SHOW {id}")[1] == "stroke 2 blue 41,-17 -3,90 555,1"
}

test "a placement is listed as it was made, and its numbers aren't used again" {
  var quilt = quilt_after([hook, "CORNERS tips hook 9", "REMOVE PLACEMENT tips"])
  send_all(edit quilt, ["RING pair hook 0,0 50 2 90 MIRRORED"])
  expect send(edit quilt, "DESIGN").last() == "ring pair hook 0,0 50 2 90 mirrored"
  expect send(edit quilt, "COPIES") == [
    "copy 5 pair at=-50,0 turn=90.0 mirrored=no maker=rina sewn=no",
    "copy 6 pair at=50,0 turn=270.0 mirrored=yes maker=rina sewn=no",
  ]
}

test "a bad placement is refused" {
  var quilt = quilt_after([hook, "CORNERS tips hook 100"])
  for (line, reason) in [
    ("CORNERS tips hook 50", "exists"),
    ("CORNERS more bud 50", "missing"),
    ("CORNERS more hook 600", "cramped"),
    ("CORNERS more hook 50 twisted", "bad"),
    ("RING more hook 0,0 50 0 0", "bad"),
    ("RING more hook 0,0 50 361 0", "bad"),
    ("RING more hook 0,0 2501 4 0", "bad"),
    ("RING more hook 0,0 50 4 360", "bad"),
    ("RING more hook 0,2501 50 4 0", "bad"),
    ("CLOTH 200 1000", "cramped"),
    ("CLOTH 1001 1000", "bad"),
    ("CLOTH 1000 5002", "bad"),
    ("MOVE 1 1 1 20000,20000", "bad"),
    ("MOVE 5 1 1 0,0", "missing"),
    ("SHOW 0", "missing"),
    ("COPIES more", "missing"),
    ("REMOVE MOTIF hook", "used"),
    ("REMOVE PLACEMENT more", "missing"),
  ] {
    expect (line, refusal(edit quilt, line)) == (line, reason)
  }
}

test "a copy that's just short of a full turn is listed with a turn of 0" {
  var quilt = quilt_after([hook, "RING r hook 0,0 100 23 313"])
  expect send(edit quilt, "COPIES r")[3]
    == "copy 4 r at=0,100 turn=0.0 mirrored=no maker=rina sewn=no"
}
