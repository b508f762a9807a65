import ./helpers { bud_quilt, readout, send, send_all }

fn malas_copy(number: Int) -> Text {
  "copy {number} edge at=-25,-140 turn=0.0 mirrored=no maker=mala sewn=no"
}

test "a border has its old numbers when a change is put right at once" {
  var quilt = bud_quilt(
    each(
      ["MOVE bud 1 3 40,0", "MOVE bud 1 3 15,0"],
      ["DRAW bud red 0,5 40,5", "ERASE bud 2"],
      ["CLOTH 800 300", "CLOTH 400 300"],
    )
  )
  expect send(edit quilt, "COPIES").has(malas_copy(6))
  expect readout(quilt) == readout(bud_quilt())
}

test "a border doesn't get its old numbers once another change has come between" {
  var quilt = bud_quilt(["MOVE bud 1 3 40,0", "CLEARANCE 3", "MOVE bud 1 3 15,0"])
  expect send(edit quilt, "COPIES").has(malas_copy(17))
}
