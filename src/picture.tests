import ./helpers { quilt_after, send, send_all }

test "the picture has a line for each copy, the right way up, and shows what's sewn and flagged" {
  var quilt = quilt_after([
    "MOTIF hook red 0,0 0,30",
    "DRAW hook blue 0,30 9,30",
    "RING pair hook 0,0 50 2 0",
  ])
  send_all(edit quilt, ["SEW 1", "MOVE hook 1 2 0,900"])
  [first, second] = send(edit quilt, "PICTURE").filter(line => line.contains("<title>"))
    else panic("there are two copies")

  expect first.starts_with(`<g stroke-width="3"><title>pair 1, sewn by rina</title>`)
  expect first.contains(
    `<path d="M0,-50 0,-80" stroke="#b3261e"/><path d="M0,-80 9,-80" stroke="#27346b"/>`
  )
  expect not first.contains("#ff9db4")
  expect second.contains(`<path d="M0,50 0,950M0,80 -9,80" stroke="#ff9db4"`)
}

test "a name can't put markup in the picture" {
  var quilt = quilt_after(["MOTIF hook red 0,0 0,30", "RING <script> hook 0,0 50 1 0"])
  expect send(edit quilt, "PICTURE").any(line => line.contains("<title>&lt;script&gt; 1"))
}

test "rows are drawn beneath the motifs and without numbers, but are bold or highlighted" {
  var quilt = quilt_after([
    "MOTIF hook red 0,0 0,15",
    "RING one hook 0,0 0 1 0",
    "GROUND field blue -50,10 50,30 20",
    "SEW 3",
    "MOVE hook 1 2 0,28",
  ])
  [unsewn, sewn, hook] = send(edit quilt, "PICTURE").filter(line => line.contains("<title>"))
    else panic("there are three copies")

  expect unsewn
    == `<g stroke-width="1.5"><title>field 2, for rina</title>`
      + `<path d="M-50,-10 -3,-10M3,-10 50,-10" stroke="#27346b"/></g>`
  expect sewn.starts_with(`<g stroke-width="3"><title>field 3, sewn by rina</title>`)
  expect sewn.contains(`<path d="M-50,-30 50,-30" stroke="#ffe15a"`) and not sewn.contains("<text")
  expect hook.ends_with(`<text x="0" y="0" fill="#8a7d62">1</text></g>`)
}

// ## Numbers

// Returns where each number is printed, as a point of the cloth.
fn numbers(edit quilt: State) -> Map<Text, (Int, Int)> {
  var spots = Map<Text, (Int, Int)>()
  for line in send(edit quilt, "PICTURE") {
    text = line.cut_text("<text ").1 else continue
    [_, x, _, y, _, _, rest, ..] =
      text.split('"').list() else panic("a number has a place and a fill")
    spots[rest[1..].cut('<').0] = (whole(x), -whole(y))
  }

  spots
}

fn whole(text: Str) -> Int { text.to_int() else panic("{text} isn't a whole number") }

test "each number is on its own copy, even if that's far from its origin or is sewn" {
  var quilt =
    quilt_after(["CLOTH 400 300", "MOTIF bud red 20,0 30,20 40,0 20,0", "BORDER edge bud 10 50 10"])
  before = numbers(edit quilt)
  expect [before["1"], before["2"], before["3"]] == [(-135, -130), (-105, -130), (-75, -130)]

  send_all(edit quilt, ["SEW 2", "MOVE bud 1 2 30,40"])
  after = numbers(edit quilt)
  expect [after["1"], after["2"]] == [(-135, -120), (-105, -130)]
}

test "copies that share an origin have their numbers apart, and a frame's is by its line" {
  var quilt = quilt_after([
    "CLOTH 400 300",
    "MOTIF petal red 0,20 10,40 0,60 -10,40 0,20",
    "RING f petal 0,0 0 8 0",
    "MOTIF frame red -100,-100 100,-100 100,100 -100,100 -100,-100",
    "RING g frame 0,0 0 1 0",
  ])
  spots = numbers(edit quilt)
  for i in 0..8 {
    // Turned back upright, it's inside the petal's diamond.
    (x, y) = (F64(spots["{i + 1}"].0), F64(spots["{i + 1}"].1))
    angle = (45.0 * F64(i)).to_radians()
    (across, up) = (x * angle.cos() + y * angle.sin(), y * angle.cos() - x * angle.sin())
    expect 2.0 * across.abs() + (up - 40.0).abs() < 20.0
  }

  expect spots["9"] is (0, 95) | (0, -95) | (95, 0) | (-95, 0)
}
