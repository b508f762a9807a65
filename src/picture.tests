import random
import ./helpers { quilt_after, refusal, send, send_all }
import ./readings { FloatPoint, in_floats, parse_whole, points_of }
import ./samples { bud_quilt }

test "the picture has a line for each copy, the right way up, and shows what's sewn and flagged" {
  var quilt = quilt_after([
    "MOTIF hook red 0,0 0,30",
    "DRAW hook blue 0,30 9,30",
    "RING pair hook 0,0 50 2 0",
  ])
  send_all(edit quilt, ["SEW 1", "MOVE hook 1 2 0,900"])
  [first, second] = send(edit quilt, "PICTURE").filter(line => line.contains("<title>"))
    else panic("there are two copies")

  expect first.starts_with(`<g stroke-width="3"><title>pair 1, sewn by rina</title>`)
  expect first.contains(
    `<path d="M0,-50 0,-80" stroke="#b3261e"/><path d="M0,-80 9,-80" stroke="#27346b"/>`
  )
  expect not first.contains("#ff9db4")
  expect second.contains(`<path d="M0,50 0,950M0,80 -9,80" stroke="#ff9db4"`)
}

test "a sewn copy is drawn in its color's new shade, whoever changed that" {
  var quilt = bud_quilt(["SEW 1"])
  expect refusal(edit quilt, "COLOR red #00ff00", by: "mala") == ""
  first = send(edit quilt, "PICTURE").filter(line => line.contains("<title>"))[0]
  expect first.starts_with(`<g stroke-width="3"><title>tips 1, sewn by rina</title>`)
  expect first.contains(`<path d="M-191,119 -166,116 -169,141 -191,119" stroke="#00ff00"/>`)
}

test "a name can't put markup in the picture" {
  var quilt = quilt_after(["MOTIF hook red 0,0 0,30", "RING <script> hook 0,0 50 1 0"])
  expect send(edit quilt, "PICTURE").any(line => line.contains("<title>&lt;script&gt; 1"))
}

test "rows are drawn beneath the motifs and without numbers, but are bold or highlighted" {
  var quilt = quilt_after([
    "MOTIF hook red 0,0 0,15",
    "RING one hook 0,0 0 1 0",
    "GROUND field blue -50,10 50,30 20",
    "SEW 3",
    "MOVE hook 1 2 0,28",
  ])
  [unsewn, sewn, hook] = send(edit quilt, "PICTURE").filter(line => line.contains("<title>"))
    else panic("there are three copies")

  expect unsewn
    == `<g stroke-width="1.5"><title>field 2, for rina</title>`
      + `<path d="M-50,-10 -3,-10M3,-10 50,-10" stroke="#27346b"/></g>`
  expect sewn.starts_with(`<g stroke-width="3"><title>field 3, sewn by rina</title>`)
  expect sewn.contains(`<path d="M-50,-30 50,-30" stroke="#ffe15a"`) and not sewn.contains("<text")
  expect hook.ends_with(`<text x="0" y="-14" fill="#8a7d62">1</text></g>`)
}

// ## Numbers

// Returns where each number is printed, as a point of the cloth.
fn numbers(edit quilt: State) -> Map<Text, (Int, Int)> {
  var spots = Map<Text, (Int, Int)>()
  for line in send(edit quilt, "PICTURE") {
    text = line.cut_text("<text ").1 else continue
    [_, x, _, y, _, _, rest, ..] =
      text.split('"').list() else panic("a number has a place and a fill")
    spots[rest[1..].cut('<').0] = (parse_whole(x), -parse_whole(y))
  }

  spots
}

test "each number is on its own copy, even if that's far from its origin or is sewn" {
  var quilt =
    quilt_after(["CLOTH 400 300", "MOTIF bud red 20,0 30,20 40,0 20,0", "BORDER edge bud 10 50 10"])
  before = numbers(edit quilt)
  expect [before["1"], before["2"], before["3"]] == [(-135, -130), (-105, -130), (-75, -130)]

  send_all(edit quilt, ["SEW 2", "MOVE bud 1 2 30,40"])
  after = numbers(edit quilt)
  expect [after["1"], after["2"]] == [(-135, -120), (-105, -130)]
}

test "copies that share an origin have their numbers apart, and a frame's is by its line" {
  var quilt = quilt_after([
    "CLOTH 400 300",
    "MOTIF petal red 0,20 10,40 0,60 -10,40 0,20",
    "RING f petal 0,0 0 8 0",
    "MOTIF frame red -100,-100 100,-100 100,100 -100,100 -100,-100",
    "RING g frame 0,0 0 1 0",
  ])
  spots = numbers(edit quilt)
  for i in 0..8 {
    // Turned back upright, it's inside the petal's diamond.
    (x, y) = (F64(spots["{i + 1}"].0), F64(spots["{i + 1}"].1))
    angle = (45.0 * F64(i)).to_radians()
    (across, up) = (x * angle.cos() + y * angle.sin(), y * angle.cos() - x * angle.sin())
    expect 2.0 * across.abs() + (up - 40.0).abs() < 20.0
  }

  expect spots["9"] is (0, 95) | (0, -95) | (95, 0) | (-95, 0)
}

fn distance(a: FloatPoint, b: FloatPoint) -> F64 {
  ((a.0 - b.0).powi(2) + (a.1 - b.1).powi(2)).sqrt()
}

// Walks along the strokes that SHOW gives, in steps of a fifth of a millimeter at most.
fn spots_along(strokes: [Text]) -> List<FloatPoint> {
  var spots = List<FloatPoint>()
  for stroke in strokes {
    points = points_of(stroke).map(point => in_floats(point))
    for i in 1..points.size {
      (a, b) = (points[i - 1], points[i])
      steps = 1 + ((5.0 * distance(a, b)).to_int() else panic("a line has a length"))
      for step in 0..=steps {
        part = F64(step) / F64(steps)
        spots.push((a.0 + part * (b.0 - a.0), a.1 + part * (b.1 - a.1)))
      }
    }
  }

  spots
}

fn halfway(values: [F64]) -> F64 {
  sorted = values.sorted_by(value => value)
  (sorted[0] + sorted[sorted.size - 1]) / 2.0
}

// A stroke may be a single dot, or have lines of no length.
fn random_points(edit rng: random.Rng) -> Text {
  (x, y, size) = (rng.below(80) - 40, rng.below(80) - 40, [1, 2, 15, 70][rng.below(4)])
  points: List<Text> =
    List.filled_by(2 + rng.below(4), _ => "{x + rng.below(size)},{y + rng.below(size)}")
  points.join(" ")
}

test "whatever its shape, a copy's number is within 5 mm of its lines, and as central as can be" {
  set_time_limit(120s)
  var rng = random.new(each(0..40))
  var quilt = quilt_after(["CLOTH 200 160", "MOTIF shape red {random_points(edit rng)}"])
  send_all(edit quilt, [
    "RING flower shape 7,-3 {rng.below(40)} 3 {rng.below(360)} MIRRORED",
    "BORDER edge shape 10 0 60 MIRRORED",
    "SEW 2",
  ])
  for _ in 0..rng.below(3) {
    _ = send(edit quilt, "DRAW shape blue {random_points(edit rng)}")
  }

  printed = numbers(edit quilt)
  expect printed.size == quilt.copies.size()
  for id, (x, y) in printed {
    spot = (F64(x), F64(y))
    lines = spots_along(send(edit quilt, "SHOW {id}"))
    middle = (halfway(lines.map(each => each.0)), halfway(lines.map(each => each.1)))

    // Rounding to whole millimeters moves a spot by 0.71 at most.
    expect lines.any(each => distance(each, spot) <= 5.72)
    expect lines.all(
      each => distance(spot, middle) <= max(distance(each, middle) - 5.0, 0.0) + 0.72
    )
  }
}
