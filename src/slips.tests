import ./helpers { bud_quilt, readout, send }

test "a MOVE to where a turned copy already shows the point changes nothing" {
  var quilt = bud_quilt()
  expect send(edit quilt, "SHOW 1") == ["stroke 1 red -191,-119 -166,-116 -169,-141 -191,-119"]
  expect send(edit quilt, "MOVE 1 1 3 -169,-141")[0] == "stroke 1"
  expect readout(quilt) == readout(bud_quilt()) and quilt.revision == 7
}
