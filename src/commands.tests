// What holds of every request. Each one's own tests are beside the code that carries it out.
import ./helpers { quilt_after, send, send_all }

test "no request makes the server panic" (verb: protocol.Verb, picks: List<u8>, noise: Text) {
  words = [
    "leaf", "flower", "red", "mala", "1", "2", "0", "360", "2500", "5000", "0,0", "-2500,2500",
    "20000,-20000", "9223372036854775807", "-9223372036854775808,1", "#000000", "MIRRORED", "SEW",
    "UPRIGHT", "field", "4", "2-5", "1-9223372036854775807",
  ]
  var quilt = quilt_after(["MOTIF leaf red 0,0 30,20", "RING flower leaf 0,0 50 3 0"])
  send_all(edit quilt, ["GROUND field red 10,10 60,60 50"])
  request: Text =
    "{verb.name} {picks.first_items(7).map(pick => words[pick % words.size]).join(" ")}"
  if verb is not :watch { _ = send(edit quilt, request) }
  _ = send(edit quilt, "{request} x{noise}")
}
