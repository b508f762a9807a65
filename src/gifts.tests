import ./helpers { quilt_after, send, send_all }
import ./state { State }

// The bottom has four cells of 100 mm, from -200 to 200. Two are Mala's, and two are Sufia's.
fn shared_after(lines: [Str]) -> State {
  var quilt = quilt_after([
    "CLOTH 600 600",
    "MOTIF wave red -45,0 0,20 45,0",
    "BORDER edge wave 40 100 10",
    "ASSIGN mala 1 2",
    "ASSIGN sufia 3 4",
  ])
  send_all(edit quilt, lines)
  quilt
}

// The makers of the bottom side's copies, from left to right.
fn bottom(quilt: State) -> Text {
  copies = quilt.copies.all().values().filter(each => each.spot.seat is :along(:bottom, _))
  makers: List<Text> = copies.sorted_by(each => each.spot.pose.origin.x).map(each => each.maker)
  makers.join(" ")
}

test "a border's makers are back when its motif fits again" {
  var quilt = shared_after(["MOVE wave 1 3 450,0"])
  expect quilt.copies.size() == 0
  send_all(edit quilt, ["MOVE wave 1 3 45,0"])
  expect bottom(quilt) == "mala mala sufia sufia"
  expect send(edit quilt, "MAKERS")[..3] == [
    "maker mala stitches=40 left=40",
    "maker rina stitches=240 left=240",
    "maker sufia stitches=40 left=40",
  ]
}

test "a copy whose middle is where two stretches meet goes to the one further counterclockwise" {
  var quilt = shared_after(["MOVE wave 1 3 245,0"])
  expect quilt.copies.size() == 4 and bottom(quilt) == "sufia"
  send_all(edit quilt, ["MOVE wave 1 3 45,0"])
  expect bottom(quilt) == "mala mala sufia sufia"
}

test "ASSIGN gives the whole cell that a copy has at that moment" {
  var quilt = shared_after(["MOVE wave 1 3 145,0"])
  expect send(edit quilt, "COPIES")[..2] == [
    "copy 2 edge at=-150,-260 turn=0.0 mirrored=no maker=mala sewn=no",
    "copy 4 edge at=50,-260 turn=0.0 mirrored=no maker=sufia sewn=no",
  ]

  send_all(edit quilt, ["ASSIGN rina 2", "MOVE wave 1 3 45,0"])
  expect bottom(quilt) == "rina rina sufia sufia"
}

test "ASSIGN of a border gives all of it, even where it's bare, except what's sewn" {
  var quilt = shared_after([])
  expect send(edit quilt, "SEW 1", by: "mala")[0] == "marked 1"
  send_all(edit quilt, ["MOVE wave 1 3 450,0", "ASSIGN sufia edge", "MOVE wave 1 3 45,0"])
  expect send(edit quilt, "UNPICK 1", by: "mala")[0] == "marked 1"
  expect send(edit quilt, "COPIES")[0]
    == "copy 1 edge at=-150,-260 turn=0.0 mirrored=no maker=mala sewn=no"
  expect send(edit quilt, "MAKERS")[..2]
    == ["maker mala stitches=20 left=20", "maker sufia stitches=300 left=300"]
}

test "SEW gives a copy's whole cell to its maker" {
  var quilt = shared_after(["MOVE wave 1 3 245,0"])
  expect send(edit quilt, "SEW 3", by: "sufia")[0] == "marked 1"
  send_all(edit quilt, ["MOVE wave 1 3 45,0"])
  expect send(edit quilt, "UNPICK 3", by: "sufia")[0] == "marked 1"
  expect bottom(quilt) == "sufia sufia sufia sufia"
}

test "stretches stay where they are, from the side's middle, when the cloth changes" {
  var quilt = shared_after(["CLOTH 300 600"])
  expect bottom(quilt) == "sufia"
  send_all(edit quilt, ["CLOTH 800 600"])
  expect bottom(quilt) == "rina mala mala sufia sufia rina"
}

test "a border's stretches go with it when it's removed" {
  var quilt = shared_after(["REMOVE PLACEMENT edge", "BORDER edge wave 40 100 10"])
  expect quilt.copies.size() == 16
  expect send(edit quilt, "MAKERS")[0] == "maker rina stitches=320 left=320"
}
