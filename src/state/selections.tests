import ../helpers { refusal, send, send_all }
import ../samples { bordered }

test "a range means just what its numbers do" {
  var ranged = bordered()
  send_all(edit ranged, ["ASSIGN mala 4", "SEW 2 7", "MOVE wave 1 2 75,20"])

  // The copies are 1 to 14.
  var listed = copy ranged
  (verb, first) = (each("ASSIGN mala", "SEW", "UNPICK"), each(0, 1, 3, 5, 8, 13))
  last = first + each(0, 1, 3)
  numbers: List<Text> = List.filled_by(last - first + 1, i => "{first + i}")
  expect send(edit ranged, "{verb} 9 {first}-{last} 9-10")
    == send(edit listed, "{verb} 9 {numbers.join(" ")} 9 10")
  expect send(edit ranged, "COPIES") == send(edit listed, "COPIES")
}

test "a range can't run backward, or over a number that has no copy" {
  var quilt = bordered()
  send_all(edit quilt, ["RING gone wave 0,0 0 1 0", "RING -5 wave 0,0 0 1 0"])
  send_all(edit quilt, ["RING a-b wave 0,0 0 1 0", "REMOVE PLACEMENT gone"])
  verb = each("ASSIGN mala", "SEW", "UNPICK")
  for word in ["4-2", "4-", "4-a", "2--4", "2-+4", "2-3-4", "1-99999999999999999999"] {
    expect (word, refusal(edit quilt, "{verb} {word}")) == (word, "bad")
  }

  for word in ["14-16", "1-99999999999", "1-9223372036854775807"] {
    expect send(edit quilt, "{verb} {word}") == ["ERR missing there's no copy 15"]
  }

  expect refusal(edit quilt, "{verb} 1-14 16-17 a-b -5") == ""
}
