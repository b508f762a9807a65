import random
import ../busy { Distances, Pick, Request, busy_quilt, move_wave, random_cloth, unpick_all }
import ../helpers { circle, refusal, send, send_all }
import ../readings { readout }
import ../samples { flower_quilt, lotus_quilt }

test "a ring's copies slide, and keep their numbers, turns, mirroring and makers" {
  var quilt = flower_quilt(["ASSIGN mala 2-3"])
  expect send(edit quilt, "STATUS")
    == ["quilt copies=20 stitches=260 thread=3300 overlap=0 crowded=4 outside=0 bare=0"]
  others = send(edit quilt, "COPIES").last_items(16)

  expect send(edit quilt, "RADIUS flower 40", by: "sufia")
    == ["quilt copies=20 stitches=260 thread=3300 overlap=0 crowded=0 outside=0 bare=0"]
  expect send(edit quilt, "COPIES flower") == [
    "copy 1 flower at=0,40 turn=0.0 mirrored=no maker=rina sewn=no",
    "copy 2 flower at=-40,0 turn=90.0 mirrored=yes maker=mala sewn=no",
    "copy 3 flower at=0,-40 turn=180.0 mirrored=no maker=mala sewn=no",
    "copy 4 flower at=40,0 turn=270.0 mirrored=yes maker=rina sewn=no",
  ]

  expect send(edit quilt, "COPIES")[4..] == others
  expect send(edit quilt, "SHOW 2") == ["stroke 1 red -40,10 -60,0 -40,-10 -40,10"]
  expect send(edit quilt, "DESIGN").has("ring flower bud 0,0 40 4 0 mirrored")
  expect send(edit quilt, "HELP").has("RADIUS ring distance")
}

test "corners slide along their diagonals, as far as the cloth's own corners" {
  var quilt = flower_quilt(["INSET tips 50"])
  expect send(edit quilt, "COPIES tips") == [
    "copy 5 tips at=-150,-100 turn=315.0 mirrored=no maker=rina sewn=no",
    "copy 6 tips at=150,-100 turn=45.0 mirrored=no maker=rina sewn=no",
    "copy 7 tips at=150,100 turn=135.0 mirrored=no maker=rina sewn=no",
    "copy 8 tips at=-150,100 turn=225.0 mirrored=no maker=rina sewn=no",
  ]

  expect send(edit quilt, "DESIGN").has("corners tips bud 50")
  expect send(edit quilt, "HELP").has("INSET corners|border distance")

  send_all(edit quilt, ["INSET tips 0"])
  expect send(edit quilt, "FLAGS").filter(flag => flag.starts_with("outside"))
    == ["outside 5", "outside 6", "outside 7", "outside 8"]
}

test "a border slides, and still remembers whose each stretch is" {
  var quilt = flower_quilt(["ASSIGN mala 9-10", "INSET edge 30"])
  lines = send(edit quilt, "COPIES edge")
  expect lines[0] == "copy 9 edge at=-75,-120 turn=0.0 mirrored=no maker=mala sewn=no"
  expect lines[1] == "copy 10 edge at=-25,-120 turn=0.0 mirrored=no maker=mala sewn=no"
  expect lines[4] == "copy 13 edge at=170,-25 turn=90.0 mirrored=no maker=rina sewn=no"
  expect send(edit quilt, "DESIGN").has("border edge bud 30 100 30")

  send_all(edit quilt, ["MOVE bud 1 3 40,0"])
  expect send(edit quilt, "COPIES edge").filter(line => line.contains(" turn=0.0 ")) == [
    "copy 10 edge at=-65,-120 turn=0.0 mirrored=no maker=mala sewn=no",
    "copy 12 edge at=35,-120 turn=0.0 mirrored=no maker=rina sewn=no",
  ]
}

test "a border that slides while it's bare gets its copies back at the new inset, with their makers" {
  var quilt = flower_quilt(["ASSIGN mala 9-10", "MOVE bud 1 3 400,0", "INSET edge 30"])
  expect send(edit quilt, "COPIES edge") == []
  send_all(edit quilt, ["MOVE bud 1 3 10,0"])
  expect send(edit quilt, "COPIES edge")[1..3] == [
    "copy 22 edge at=-25,-120 turn=0.0 mirrored=no maker=mala sewn=no",
    "copy 23 edge at=25,-120 turn=0.0 mirrored=no maker=rina sewn=no",
  ]
}

test "rows are cut afresh after a slide" {
  var quilt = flower_quilt(["GROUND field red -100,50 100,50 5", "RADIUS flower 40"])
  expect send(edit quilt, "SHOW 21") == ["stroke 1 red -100,50 -9,50", "stroke 2 red 9,50 100,50"]
  expect send(edit quilt, "STATUS")[0].contains(" stitches=298 thread=3682 ")

  send_all(edit quilt, ["RADIUS flower 11"])
  expect send(edit quilt, "SHOW 21") == ["stroke 1 red -100,50 100,50"]
  expect send(edit quilt, "STATUS")[0].contains(" stitches=301 thread=3600 ")
}

test "a slide onto a sewn row is flagged, and the row stays" {
  var quilt = flower_quilt(["GROUND field red -100,50 100,50 5", "SEW field", "RADIUS flower 40"])
  expect send(edit quilt, "SHOW 21") == ["stroke 1 red -100,50 100,50"]
  expect send(edit quilt, "FLAGS") == ["overlap 1 21"]
}

test "a slide off the cloth is flagged, and one to the same distance is a change too" {
  var quilt = flower_quilt()
  totals = send(edit quilt, "AT 6 RADIUS flower 140")
  expect quilt.revision == 7 and send(edit quilt, "FLAGS") == ["outside 1", "outside 3"]
  expect send(edit quilt, "RADIUS flower 140") == totals and quilt.revision == 8
  expect send(edit quilt, "INSET edge 149")[0].contains(" overlap=4 crowded=0 outside=2 ")
}

test "a bad slide is refused" {
  var quilt = flower_quilt()
  for (line, reason) in [
    ("INSET edge 150", "cramped"),
    ("INSET tips 150", "cramped"),
    ("INSET edge 2500", "cramped"),
    ("INSET edge 2501", "bad"),
    ("INSET flower 5", "bad"),
    ("INSET flower 150", "bad"),
    ("INSET bud 5", "missing"),
    ("RADIUS flower 2501", "bad"),
    ("RADIUS flower -5", "bad"),
    ("RADIUS flower", "bad"),
    ("RADIUS flower 40 MIRRORED", "bad"),
    ("RADIUS edge 5", "bad"),
    ("RADIUS tips 5", "bad"),
    ("RADIUS bud 5", "missing"),
    ("AT 5 RADIUS flower 40", "stale"),
  ] {
    expect (line, refusal(edit quilt, line)) == (line, reason)
  }

  send_all(edit quilt, ["GROUND field red -100,50 100,50 5"])
  expect refusal(edit quilt, each("RADIUS field 5", "INSET field 5")) == "bad"
}

test "a slide is refused just if it would move a sewn copy" {
  var quilt = flower_quilt(["SEW 3"])
  expect send(edit quilt, "RADIUS flower 12") == ["ERR sewn copy 3 is sewn"]
  send_all(edit quilt, ["RADIUS flower 11", "UNPICK 3", "SEW tips edge", "RADIUS flower 12"])
  for line in ["INSET tips 21", "INSET edge 9"] { expect refusal(edit quilt, line) == "sewn" }
  expect refusal(edit quilt, "INSET edge 150") == "cramped"
  send_all(edit quilt, ["INSET tips 20", "INSET edge 10"])

  // On the diagonal, radii of 1 and 2 round to the same millimeter.
  send_all(edit quilt, ["RING one bud 0,0 1 1 45", "SEW one", "RADIUS one 2"])
  expect refusal(edit quilt, "RADIUS one 3") == "sewn"
}

test "the lotus sample's halo slides clear of longer petals" {
  set_time_limit(120s)
  var quilt = lotus_quilt(["ASSIGN mala 10-17", "MOVE petal 1 8 0,150"])
  expect send(edit quilt, "STATUS")[0].contains(" overlap=8 ")

  expect send(edit quilt, "RADIUS halo 215")
    == ["quilt copies=193 stitches=8591 thread=87805 overlap=0 crowded=0 outside=0 bare=0"]
  expect send(edit quilt, "COPIES")
    .has("copy 10 halo at=0,215 turn=0.0 mirrored=no maker=mala sewn=no")
  expect send(edit quilt, "MAKERS").has("maker mala stitches=640 left=640")
}

// ## Random histories

const start = Distances { flower: 30, tips: 20, edge: 10, hem: 40 }

// The wave is lopsided, so it matters which copies are mirrored.
fn quilt_to_slide(at: Distances) -> State {
  var quilt = busy_quilt(wave: "-20,0 0,20 31,0", at: at)
  send_all(edit quilt, ["GROUND field blue -90,-140 90,140 70"])
  quilt
}

// Each placement's slide, and the distance that takes it there.
fn slides_to(at: Distances) -> List<(Text, Int)> {
  [
    ("RADIUS flower", at.flower),
    ("INSET tips", at.tips),
    ("INSET edge", at.edge),
    ("INSET hem", at.hem),
  ]
}

// It doesn't depend on where the copies are, and sews no row.
fn random_request(edit rng: random.Rng, quilt: State) -> Request {
  pick = Pick(edit rng, quilt, includes_rows: false)
  match rng.below(10) {
    0..=2 => (move_wave(rng.below(if rng.below(4) == 0 { 400 } else { 70 })), pick.member)
    3..=5 => pick.assign()
    6 => pick.sew()
    7 => (random_cloth(edit rng, 300, 100), pick.member)
    else => unpick_all(quilt, pick.member)
  }
}

test "whatever came before, placements that have slid are as if they had been made that way" {
  set_time_limit(120s)
  var rng = random.new(each(0..24))
  end = Distances {
    flower: rng.below(2_501),
    tips: rng.below(150),
    edge: rng.below(150),
    hem: rng.below(150),
  }

  var slid = quilt_to_slide(start), made = quilt_to_slide(end)
  for step in 0..30 {
    if step == 15 {
      for member in circle {
        (unpick, _) = unpick_all(made, member)
        _ = send(edit slid, unpick, member)
        _ = send(edit made, unpick, member)
      }

      for (slide, distance) in slides_to(end) { send_all(edit slid, ["{slide} {distance}"]) }
    }

    if step >= 15 { expect readout(slid) == readout(made) }
    (request, author) = random_request(edit rng, made)
    expect refusal(edit slid, request, author) == refusal(edit made, request, author)
  }
}

// Rule 8. The twin is never slid, so a trace that only a later refit shows is caught too.
test "whatever came before, a slide there and back leaves no trace" {
  set_time_limit(120s)
  var rng = random.new(each(100..112)), quilt = quilt_to_slide(start), twin = copy quilt
  slides = slides_to(start)
  for _ in 0..40 {
    (request, author) = random_request(edit rng, quilt)
    expect send(edit quilt, request, author) == send(edit twin, request, author)

    (slide, distance) = slides[rng.below(slides.size)]
    name = slide.cut(' ').1 else panic("a slide names a placement")
    is_sewn = send(edit quilt, "COPIES {name}").any(line => line.ends_with(" sewn=yes"))
    expect refusal(edit quilt, "{slide} {distance + 2 + rng.below(100)}")
      == if is_sewn { "sewn" } else { "" }
    send_all(edit quilt, ["{slide} {distance}"])
    expect readout(quilt) == readout(twin)

    // The slides have come between this request and the next, so something has to for the twin too.
    send_all(edit twin, ["CLEARANCE 3"])
  }
}
