import ./helpers { quilt_after, refusal, send, send_all }

test "strokes are drawn, moved, dyed and erased, and keep their numbers" {
  var quilt = quilt_after(["MOTIF পাতা red 0,0 0,40"])
  expect send(edit quilt, "DRAW পাতা red 0,10 -8,20")[0] == "stroke 2"
  expect send(edit quilt, "DRAW পাতা red 0,10 8,20 9,30")[0] == "stroke 3"
  send_all(edit quilt, ["ERASE পাতা 2", "MOVE পাতা 3 2 7,21", "DYE পাতা 1 blue"])
  expect send(edit quilt, "SHOW পাতা") == ["stroke 1 blue 0,0 0,40", "stroke 3 red 0,10 7,21 9,30"]

  send_all(edit quilt, ["ERASE পাতা 3"])
  expect send(edit quilt, "DRAW পাতা red 1,1 2,2")[0] == "stroke 4"
}

test "a closed stroke stays closed" {
  var quilt = quilt_after(["MOTIF box red 0,0 9,0 9,9 0,0", "MOVE box 1 {each(1, 4)} -1,-2"])
  expect send(edit quilt, "SHOW box") == ["stroke 1 red -1,-2 9,0 9,9 -1,-2"]
}

test "a stroke that's closed on a turned copy is closed on its siblings, and stays closed" {
  var quilt = quilt_after(["MOTIF box red 10,5 30,0 30,30 5,19", "RING seven box 0,0 50 7 0"])
  expect send(edit quilt, "SHOW 2") == ["stroke 1 red -37,42 -20,54 -44,73 -51,47"]

  send_all(edit quilt, ["MOVE 2 1 4 -37,42"])
  expect send(edit quilt, "SHOW 3") == ["stroke 1 red -56,-2 -56,18 -85,12 -56,-2"]

  send_all(edit quilt, ["MOVE 2 1 1 -30,20"])
  expect send(edit quilt, "SHOW 2") == ["stroke 1 red -30,20 -20,54 -44,73 -30,20"]
}

test "a stroke is closed if it looks closed on the copy that's edited" {
  var quilt = quilt_after(["MOTIF arc red 1,0 30,0 30,30 2,0", "RING one arc 0,0 0 1 45"])
  expect send(edit quilt, "SHOW 1") == ["stroke 1 red 1,1 21,21 0,42 1,1"]

  send_all(edit quilt, ["MOVE 1 1 4 -9,0"])
  expect send(edit quilt, "SHOW 1") == ["stroke 1 red -9,0 21,21 0,42 -9,0"]
}

test "a bad edit is refused" {
  var quilt = quilt_after(["MOTIF leaf red 0,0 0,40"])
  for (line, reason) in [
    ("MOTIF leaf red 0,0 1,1", "exists"),
    ("MOTIF bud green 0,0 1,1", "missing"),
    ("MOTIF bud red 0,0", "bad"),
    ("MOTIF bud red 0,0 1;1", "bad"),
    ("MOTIF bud red 0,0 2501,0", "bad"),
    ("MOTIF bud red 0,0 99999999999999999999,0", "bad"),
    ("DRAW bud red 0,0 1,1", "missing"),
    ("DRAW leaf green 0,0 1,1", "missing"),
    ("DYE leaf 1 green", "missing"),
    ("MOVE leaf 2 1 0,0", "missing"),
    ("MOVE leaf 1 0 0,0", "missing"),
    ("MOVE leaf 1 3 0,0", "missing"),
    ("ERASE leaf 1", "used"),
    ("REMOVE COLOR red", "used"),
    ("REMOVE COLOR green", "missing"),
    ("REMOVE MOTIF bud", "missing"),
    ("REMOVE leaf", "bad"),
  ] {
    expect (line, refusal(edit quilt, line)) == (line, reason)
  }
}

test "a motif has at most 2,000 points" {
  var quilt = quilt_after(["MOTIF dense red{" 1,1".repeat(1_998)}", "DRAW dense red 0,0 1,1"])
  expect refusal(edit quilt, "DRAW dense red 0,0 1,1") == "full"
  expect refusal(edit quilt, "MOTIF denser red{" 1,1".repeat(2_001)}") == "full"
}

test "what isn't used can be removed" {
  var quilt = quilt_after(["MOTIF leaf red 0,0 0,40", "MOTIF bud blue 0,0 5,5"])
  send_all(edit quilt, ["REMOVE MOTIF leaf", "remove color red"])
  lines = send(edit quilt, "DESIGN")
  expect lines.last_items(2) == ["color blue #27346b", "motif bud strokes=1"]
  expect not lines.any(line => line.contains("red") or line.contains("leaf"))
}
