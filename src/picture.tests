import ./helpers { quilt_after, send, send_all }

test "the picture has a line for each copy, the right way up, and shows what's sewn and flagged" {
  var quilt = quilt_after([
    "MOTIF hook red 0,0 0,30",
    "DRAW hook blue 0,30 9,30",
    "RING pair hook 0,0 50 2 0",
  ])
  send_all(edit quilt, ["SEW 1", "MOVE hook 1 2 0,900"])
  [first, second] = send(edit quilt, "PICTURE").filter(line => line.contains("<title>"))
    else panic("there are two copies")

  expect first.starts_with(`<g stroke-width="3"><title>pair 1, sewn by rina</title>`)
  expect first.contains(
    `<path d="M0,-50 0,-80" stroke="#b3261e"/><path d="M0,-80 9,-80" stroke="#27346b"/>`
  )
  expect not first.contains("#ff9db4")
  expect second.contains(`<path d="M0,50 0,950M0,80 -9,80" stroke="#ff9db4"`)
}

test "a name can't put markup in the picture" {
  var quilt = quilt_after(["MOTIF hook red 0,0 0,30", "RING <script> hook 0,0 50 1 0"])
  expect send(edit quilt, "PICTURE").any(line => line.contains("<title>&lt;script&gt; 1"))
}
