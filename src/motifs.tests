import ./helpers { quilt_after, refusal, send, send_all }
import ./samples { bud_quilt, lotus_quilt, lotus_requests }

test "strokes are drawn, moved, dyed and erased, and keep their numbers" {
  var quilt = quilt_after(["MOTIF পাতা red 0,0 0,40"])
  expect send(edit quilt, "DRAW পাতা red 0,10 -8,20")[0] == "stroke 2"
  expect send(edit quilt, "DRAW পাতা red 0,10 8,20 9,30")[0] == "stroke 3"
  send_all(edit quilt, ["ERASE পাতা 2", "MOVE পাতা 3 2 7,21", "DYE পাতা 1 blue"])
  expect send(edit quilt, "SHOW পাতা") == ["stroke 1 blue 0,0 0,40", "stroke 3 red 0,10 7,21 9,30"]

  send_all(edit quilt, ["ERASE পাতা 3"])
  expect send(edit quilt, "DRAW পাতা red 1,1 2,2")[0] == "stroke 4"
}

test "a closed stroke stays closed" {
  var quilt = quilt_after(["MOTIF box red 0,0 9,0 9,9 0,0", "MOVE box 1 {each(1, 4)} -1,-2"])
  expect send(edit quilt, "SHOW box") == ["stroke 1 red -1,-2 9,0 9,9 -1,-2"]
}

test "a stroke that's closed on a turned copy is closed on its siblings, and stays closed" {
  var quilt = quilt_after(["MOTIF box red 10,5 30,0 30,30 5,19", "RING seven box 0,0 50 7 0"])
  expect send(edit quilt, "SHOW 2") == ["stroke 1 red -37,42 -20,54 -44,73 -51,47"]

  send_all(edit quilt, ["MOVE 2 1 4 -37,42"])
  expect send(edit quilt, "SHOW 3") == ["stroke 1 red -56,-2 -56,18 -85,12 -56,-2"]

  send_all(edit quilt, ["MOVE 2 1 1 -30,20"])
  expect send(edit quilt, "SHOW 2") == ["stroke 1 red -30,20 -20,54 -44,73 -30,20"]
}

test "a stroke is closed if it looks closed on the copy that's edited" {
  var quilt = quilt_after(["MOTIF arc red 1,0 30,0 30,30 2,0", "RING one arc 0,0 0 1 45"])
  expect send(edit quilt, "SHOW 1") == ["stroke 1 red 1,1 21,21 0,42 1,1"]

  send_all(edit quilt, ["MOVE 1 1 4 -9,0"])
  expect send(edit quilt, "SHOW 1") == ["stroke 1 red -9,0 21,21 0,42 -9,0"]
}

test "a bad edit is refused" {
  var quilt = quilt_after(["MOTIF leaf red 0,0 0,40"])
  for (line, reason) in [
    ("MOTIF leaf red 0,0 1,1", "exists"),
    ("MOTIF bud green 0,0 1,1", "missing"),
    ("MOTIF bud red 0,0", "bad"),
    ("MOTIF bud red 0,0 1;1", "bad"),
    ("MOTIF bud red 0,0 2501,0", "bad"),
    ("MOTIF bud red 0,0 99999999999999999999,0", "bad"),
    ("DRAW bud red 0,0 1,1", "missing"),
    ("DRAW leaf green 0,0 1,1", "missing"),
    ("DYE leaf 1 green", "missing"),
    ("MOVE leaf 2 1 0,0", "missing"),
    ("MOVE leaf 1 0 0,0", "missing"),
    ("MOVE leaf 1 3 0,0", "missing"),
    ("ERASE leaf 1", "used"),
    ("REMOVE COLOR red", "used"),
    ("REMOVE COLOR green", "missing"),
    ("REMOVE MOTIF bud", "missing"),
    ("REMOVE leaf", "bad"),
  ] {
    expect (line, refusal(edit quilt, line)) == (line, reason)
  }
}

test "an edit that's wrong in two ways gets the earlier refusal" {
  var quilt = bud_quilt(["SEW 1"])
  for (line, reply) in [
    ("DRAW 1 green 0,0 1,1", "ERR missing there's no color green"),
    ("DYE 99 1 green", "ERR missing there's no color green"),
    ("MOVE 1 9 9 0,0", "ERR sewn copy 1 is sewn, so edit a sibling"),
    ("MOVE 2 9 1 20000,0", "ERR missing there's no stroke 9"),
    ("MOVE 2 1 9 20000,0", "ERR bad 20000,0 is over 2500 mm from the motif's origin"),
  ] {
    expect (line, send(edit quilt, line)) == (line, [reply])
  }
}

test "a motif has at most 2,000 points" {
  var quilt = quilt_after(["MOTIF dense red{" 1,1".repeat(1_998)}", "DRAW dense red 0,0 1,1"])
  expect refusal(edit quilt, "DRAW dense red 0,0 1,1") == "full"
  expect refusal(edit quilt, "MOTIF denser red{" 1,1".repeat(2_001)}") == "full"
}

test "what isn't used can be removed" {
  var quilt = quilt_after(["MOTIF leaf red 0,0 0,40", "MOTIF bud blue 0,0 5,5"])
  send_all(edit quilt, ["REMOVE MOTIF leaf", "remove color red"])
  lines = send(edit quilt, "DESIGN")
  expect lines.last_items(2) == ["color blue #27346b", "motif bud strokes=1"]
  expect not lines.any(line => line.contains("red") or line.contains("leaf"))
}

// ## Strokes that are there already

test "a stroke can't be drawn again, unless it's in another color or another order" {
  var quilt = bud_quilt()
  expect refusal(edit quilt, "DRAW bud red -15,0 0,20 15,0 -15,0") == "exists"
  expect refusal(edit quilt, "DRAW 1 red -191,-119 -166,-116 -169,-141 -191,-119") == "exists"
  expect quilt.revision == 6

  reversed = send(edit quilt, "DRAW bud red -15,0 15,0 0,20 -15,0")
  expect reversed[0] == "stroke 2" and reversed[1].contains(" stitches=544 ")
  send_all(edit quilt, ["COLOR blue #0000ff"])
  blue = send(edit quilt, "DRAW bud blue -15,0 0,20 15,0 -15,0")
  expect blue[0] == "stroke 3" and blue[1].contains(" stitches=816 ")
}

test "a stroke is the same if it looks the same on the motif or the copy that's named" {
  var quilt = quilt_after(["MOTIF arc red 1,0 30,0", "RING one arc 0,0 0 1 45"])
  expect refusal(edit quilt, "DRAW 1 red 1,1 21,21") == "exists"
  send_all(edit quilt, ["DRAW arc red 2,0 30,0", "DRAW arc red 1,0 30,0 1,0"])
  expect send(edit quilt, "SHOW 1")[..2] == ["stroke 1 red 1,1 21,21", "stroke 2 red 1,1 21,21"]
}

test "strokes that are doubled stay, and an erased one may be drawn again" {
  var quilt = quilt_after(["MOTIF arc red 0,0 9,9", "DRAW arc blue 0,0 9,9", "DYE arc 2 red"])
  send_all(edit quilt, ["DRAW arc blue 0,0 9,9", "ERASE arc 3", "DRAW arc blue 0,0 9,9"])
  expect send(edit quilt, "SHOW arc")
    == ["stroke 1 red 0,0 9,9", "stroke 2 red 0,0 9,9", "stroke 4 blue 0,0 9,9"]
}

test "a DRAW that shifts its border's copy isn't caught when it's sent again, unless it has AT" {
  draw = "DRAW 5 red -75,-135 -50,-135"
  var quilt = bud_quilt([draw, draw])
  expect send(edit quilt, "SHOW bud")[1..] == ["stroke 2 red 0,5 25,5", "stroke 3 red -3,5 22,5"]

  var guarded = bud_quilt(["AT 6 {draw}"])
  expect refusal(edit guarded, "AT 6 {draw}") == "stale"
}

test "every other refusal comes before that of a stroke which is there already" {
  set_time_limit(120s)
  stroke: Text = "red{" 1,1".repeat(700)}"
  var quilt = quilt_after(["MOTIF dense {stroke}", "RING one dense 0,0 0 1 0", "SEW 1"])
  expect refusal(edit quilt, "DRAW 1 {stroke}") == "sewn"
  expect refusal(edit quilt, "AT 1 DRAW dense {stroke}") == "stale"
  expect refusal(edit quilt, "DRAW dense {stroke}") == "exists"

  send_all(edit quilt, ["RING many dense 0,0 500 200 0"])
  expect send(edit quilt, "DRAW dense {stroke}")
    == ["ERR full the most is 250000 points in all of the copies together"]
}

test "sending the lotus sample again adds nothing to it" {
  set_time_limit(120s)
  var quilt = lotus_quilt()
  for line in lotus_requests() {
    is_setting = line.starts_with("CLOTH ") or line.starts_with("COLOR ")
    expect refusal(edit quilt, line) == if is_setting { "" } else { "exists" }
  }

  expect send(edit quilt, "STATUS")
    == ["quilt copies=193 stitches=8551 thread=87589 overlap=0 crowded=0 outside=0 bare=0"]
  expect quilt.revision == 39
}
