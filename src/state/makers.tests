// Quilts that were saved before borders had gifts. gifts.tests has the rest about who gets a
// stretch.
import ../helpers { refusal, send_all }
import ../readings { bottom_makers }
import ../samples { bordered }

// Returns the makers on the bottom from left to right, after these requests. The border was
// Sufia's, and Mala has the left two of the four copies there, and has sewn the first.
fn makers_of_old_quilt(lines: [(Str, Name)]) -> Text {
  var quilt = bordered()
  send_all(edit quilt, ["ASSIGN sufia edge", "ASSIGN mala 1 2", "MOVE wave 1 2 105,20"])
  expect refusal(edit quilt, "SEW 1", by: "mala") == ""
  quilt.gifts.clear()

  for (line, author) in lines { expect refusal(edit quilt, line, author) == "" }
  bottom_makers(quilt)
}

test "in an old quilt each copy's cell is its maker's, and the rest is the border's own maker's" {
  slip: (Str, Name) = ("MOVE wave 1 2 900,20", "rina")
  narrow: (Str, Name) = ("MOVE wave 1 2 30,20", "rina")
  unpick: (Str, Name) = ("UNPICK 1", "mala")

  // Her cells were 125 mm each, and five of 50 mm fit there.
  expect makers_of_old_quilt([]) == "mala mala sufia sufia"
  expect makers_of_old_quilt([slip, unpick, narrow])
    == "mala mala mala mala mala sufia sufia sufia sufia sufia"
  expect makers_of_old_quilt([unpick, ("CLOTH 950 400", "rina")])
    == "sufia mala mala sufia sufia sufia"
  expect makers_of_old_quilt([("ASSIGN rina 2", "rina"), slip, unpick, narrow])
    == "mala mala rina rina rina sufia sufia sufia sufia sufia"
}
