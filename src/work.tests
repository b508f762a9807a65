import ./helpers { quilt_after, refusal, send, send_all }
import ./state { State }

// The red stroke is 50 mm long and has 11 stitches. The blue one is 22 mm long and has 5.
fn flowered() -> State {
  quilt_after([
    "MOTIF petal red 0,0 30,40",
    "DRAW petal blue 0,0 0,10 12,10",
    "RING flower petal 0,0 100 7 0 MIRRORED",
  ])
}

test "every copy takes the same stitches and thread, however it's turned" {
  var quilt = flowered()
  expect send(edit quilt, "THREAD")
    == ["thread blue mm=854 left=854", "thread red mm=1050 left=1050", "total mm=1904 left=1904"]
  expect send(edit quilt, "MAKERS")
    == ["maker rina stitches=112 left=112", "total stitches=112 left=112"]
}

test "the work is counted again after each change" {
  var quilt = flowered()
  expect send(edit quilt, "ERASE 3 2")[1].starts_with("quilt copies=7 stitches=77 thread=1050")
  expect send(edit quilt, "STITCH 2")[0].starts_with("quilt copies=7 stitches=182 thread=1050")
  expect send(edit quilt, "STATUS")[0].starts_with("quilt copies=7 stitches=182 thread=1050")
  expect send(edit quilt, "REMOVE PLACEMENT flower")[0].starts_with("quilt copies=0 stitches=0")
}

test "a copy belongs to whoever placed it, until it's assigned" {
  var quilt = flowered()
  expect refusal(edit quilt, "CORNERS tips petal 50", by: "mala") == ""
  send_all(edit quilt, ["ASSIGN শেফালি 1 2 2 8"])
  expect send(edit quilt, "MAKERS") == [
    "maker mala stitches=48 left=48",
    "maker rina stitches=80 left=80",
    "maker শেফালি stitches=48 left=48",
    "total stitches=176 left=176",
  ]

  send_all(edit quilt, ["ASSIGN mala flower tips"])
  expect send(edit quilt, "MAKERS")
    == ["maker mala stitches=176 left=176", "total stitches=176 left=176"]
}

test "a maker keeps her part of a border through a refit, and what's added goes to the border's maker" {
  var quilt =
    quilt_after(["CLOTH 400 400", "MOTIF wave red 0,0 80,0", "BORDER edge wave 30 100 20"])
  send_all(edit quilt, ["ASSIGN শেফালি edge", "ASSIGN mala 1", "MOVE wave 1 2 30,0"])
  expect send(edit quilt, "MAKERS")[..2]
    == ["maker mala stitches=14 left=14", "maker শেফালি stitches=98 left=98"]

  send_all(edit quilt, ["CLOTH 500 400"])
  expect send(edit quilt, "MAKERS")[..2]
    == ["maker mala stitches=14 left=14", "maker শেফালি stitches=126 left=126"]
}

test "a bad assignment is refused whole" {
  var quilt = flowered()
  for (line, reason) in [
    ("ASSIGN stranger 1", "missing"),
    ("ASSIGN mala 1 8", "missing"),
    ("ASSIGN mala 1 petal", "missing"),
    ("ASSIGN mala", "bad"),
    ("STITCH 0", "bad"),
    ("STITCH 51", "bad"),
  ] {
    expect (line, refusal(edit quilt, line)) == (line, reason)
  }

  expect send(edit quilt, "MAKERS")[0] == "maker rina stitches=112 left=112"
}

test "a quilt has at most 250,000 points" {
  var quilt = quilt_after(["MOTIF dot red{" 0,0".repeat(1_000)}", "RING all dot 0,0 500 250 0"])
  expect refusal(edit quilt, "DRAW dot red 0,0 1,1") == "full"
  expect refusal(edit quilt, "RING more dot 0,0 0 1 0") == "full"
}
