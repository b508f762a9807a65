import ./helpers { quilt_after, refusal, send, send_all }

test "crowding is flagged by the change that causes it, and cleared by the one that ends it" {
  var quilt = quilt_after(["MOTIF bar red -40,0 40,0", "RING square bar 0,0 50 4 0"])
  expect send(edit quilt, "FLAGS") == []

  expect send(edit quilt, "MOVE bar 1 2 50,0")[1].ends_with(" overlap=0 crowded=0 outside=0 bare=0")
  expect send(edit quilt, "CLEARANCE 11")[0].ends_with(" overlap=0 crowded=4 outside=0 bare=0")
  expect send(edit quilt, "FLAGS") == ["crowded 1 2", "crowded 1 4", "crowded 2 3", "crowded 3 4"]

  expect send(edit quilt, "MOVE bar 1 1 -50,0")[1]
    .ends_with(" overlap=4 crowded=0 outside=0 bare=0")
  expect send(edit quilt, "FLAGS") == ["overlap 1 2", "overlap 1 4", "overlap 2 3", "overlap 3 4"]

  send_all(edit quilt, ["REMOVE PLACEMENT square"])
  expect send(edit quilt, "FLAGS") == []
}

test "a sewn copy is checked in the shape that it was sewn in" {
  var quilt = quilt_after([
    "MOTIF stem red 0,0 0,100",
    "MOTIF bar blue -9,0 9,0",
    "RING pair stem 0,0 10 2 0",
    "RING caps bar 0,0 90 2 0",
    "SEW 1",
    "MOVE stem 1 2 0,20",
  ])
  expect send(edit quilt, "FLAGS") == ["overlap 1 3"]
}

test "a copy that runs off the cloth is flagged" {
  var quilt = quilt_after(["CLOTH 200 300", "MOTIF ray red 0,10 0,100", "RING sun ray 0,0 0 4 0"])
  expect send(edit quilt, "FLAGS") == []
  send_all(edit quilt, ["MOVE ray 1 2 0,101"])
  expect send(edit quilt, "FLAGS") == ["outside 2", "outside 4"]
  send_all(edit quilt, ["MOVE ray 1 2 0,151"])
  expect send(edit quilt, "FLAGS") == ["outside 1", "outside 2", "outside 3", "outside 4"]
}

test "a part of a border that's too short for a whole motif is left bare, and flagged" {
  var quilt =
    quilt_after(["CLOTH 700 300", "MOTIF wave red 0,0 80,20", "BORDER edge wave 9 100 20"])
  send_all(edit quilt, ["SEW 1 3", "MOVE wave 1 2 81,20"])
  expect send(edit quilt, "FLAGS")
    == ["bare edge bottom -150 -50", "bare edge right -50 50", "bare edge left -50 50"]
  expect send(edit quilt, "STATUS")[0].ends_with(" bare=3")
  expect refusal(edit quilt, "CLEARANCE 101") == "bad"
}
