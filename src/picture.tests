import ./helpers { quilt_after, send, send_all }

test "the picture has a line for each copy, the right way up, and shows what's sewn and flagged" {
  var quilt = quilt_after([
    "MOTIF hook red 0,0 0,30",
    "DRAW hook blue 0,30 9,30",
    "RING pair hook 0,0 50 2 0",
  ])
  send_all(edit quilt, ["SEW 1", "MOVE hook 1 2 0,900"])
  [first, second] = send(edit quilt, "PICTURE").filter(line => line.contains("<title>"))
    else panic("there are two copies")

  expect first.starts_with(`<g stroke-width="3"><title>pair 1, sewn by rina</title>`)
  expect first.contains(
    `<path d="M0,-50 0,-80" stroke="#b3261e"/><path d="M0,-80 9,-80" stroke="#27346b"/>`
  )
  expect not first.contains("#ff9db4")
  expect second.contains(`<path d="M0,50 0,950M0,80 -9,80" stroke="#ff9db4"`)
}

test "a name can't put markup in the picture" {
  var quilt = quilt_after(["MOTIF hook red 0,0 0,30", "RING <script> hook 0,0 50 1 0"])
  expect send(edit quilt, "PICTURE").any(line => line.contains("<title>&lt;script&gt; 1"))
}

test "rows are drawn beneath the motifs and without numbers, but are bold or highlighted" {
  var quilt = quilt_after([
    "MOTIF hook red 0,0 0,15",
    "RING one hook 0,0 0 1 0",
    "GROUND field blue -50,10 50,30 20",
    "SEW 3",
    "MOVE hook 1 2 0,28",
  ])
  [unsewn, sewn, hook] = send(edit quilt, "PICTURE").filter(line => line.contains("<title>"))
    else panic("there are three copies")

  expect unsewn
    == `<g stroke-width="1.5"><title>field 2, for rina</title>`
      + `<path d="M-50,-10 -3,-10M3,-10 50,-10" stroke="#27346b"/></g>`
  expect sewn.starts_with(`<g stroke-width="3"><title>field 3, sewn by rina</title>`)
  expect sewn.contains(`<path d="M-50,-30 50,-30" stroke="#ffe15a"`) and not sewn.contains("<text")
  expect hook.ends_with(`<text x="0" y="0" fill="#8a7d62">1</text></g>`)
}
