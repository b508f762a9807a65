import ../helpers { quilt_after, refusal, send, send_all }
import ../samples { bordered }

test "nothing else can be done to a sewn copy, or to the cloth under it" {
  var quilt = bordered()
  send_all(edit quilt, ["SEW 3"])
  for line in [
    "MOVE 3 1 1 0,0",
    "ASSIGN mala 3",
    "REMOVE PLACEMENT edge",
    "CLOTH 900 900",
    "STITCH 3",
  ] {
    expect (line, refusal(edit quilt, line)) == (line, "sewn")
  }

  send_all(edit quilt, ["ASSIGN mala edge"])
  expect quilt.copies.all().values().count(instance => instance.maker == "rina") == 1
}

test "only a copy's maker marks it" {
  var quilt = bordered()
  send_all(edit quilt, ["ASSIGN mala 1 2", "SEW 3"])
  expect refusal(edit quilt, "SEW 4 1") == "denied"
  expect refusal(edit quilt, "UNPICK 3", by: "mala") == "denied"
  expect send(edit quilt, "SEW edge", by: "mala")[0] == "marked 2"
  expect send(edit quilt, "UNPICK edge", by: "mala")[0] == "marked 2"
  expect quilt.figures().filter(figure => figure.instance.is_sewn()).map(figure => figure.id)
    == [CopyId(3)]
}

test "UNPICK leaves its sender's other sewn copies as they were sewn" {
  var quilt = bordered()
  send_all(edit quilt, ["RING pair wave 0,0 50 2 0", "SEW 2 4 pair", "DYE wave 1 blue"])
  (before, pair) = (send(edit quilt, "SHOW 4"), send(edit quilt, "COPIES pair"))
  expect send(edit quilt, "UNPICK 2")[0] == "marked 1"
  expect send(edit quilt, "SHOW 4") == before
  expect send(edit quilt, "UNPICK edge")[0] == "marked 1"
  expect send(edit quilt, "COPIES pair") == pair
}

test "copies that are sewn at different times each keep the strokes of that moment" {
  var quilt = quilt_after(["MOTIF hook red 0,0 0,30", "RING flower hook 0,0 50 4 0"])
  send_all(edit quilt, ["SEW 1", "MOVE hook 1 2 0,40", "SEW 1 3", "MOVE hook 1 2 0,60"])
  send_all(edit quilt, ["SEW flower", "MOVE hook 1 2 0,5"])
  expect [1, 3, 4].flat_map(id => send(edit quilt, "SHOW {id}"))
    == ["stroke 1 red 0,50 0,80", "stroke 1 red 0,-50 0,-90", "stroke 1 red 50,0 110,0"]
}
