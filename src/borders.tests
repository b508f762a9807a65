import ./helpers { quilt_after, refusal, send, send_all }
import ./state { State }

test "any run of cells divides into the same cells again" {
  for length in 0..60 {
    for pitch in 1..12 {
      cells = divide(Stretch { from: -7, to: length - 7 }, pitch)
      for first in 0..cells.size {
        for last in first..cells.size {
          run = Stretch { from: cells[first].from, to: cells[last].to }
          expect divide(run, pitch) == cells[first..last + 1]
        }
      }
    }
  }
}

// The short sides have 200 mm for motifs that take 100, and the long sides have 300.
fn bordered(ending: Str) -> State {
  quilt_after(["CLOTH 400 500", "MOTIF wave red 0,0 80,20", "BORDER edge wave 30 100 20 {ending}"])
}

fn strokes(edit quilt: State) -> List<Text> {
  ids = quilt.copies.all().keys()
  ids.map(id => send(edit quilt, "SHOW {id}")[0].trim_prefix("stroke 1 red "))
}

test "a border goes counterclockwise from the bottom left, with its motifs' tops inward" {
  var quilt = bordered("")
  expect strokes(edit quilt) == [
    "-90,-220 -10,-200", "10,-220 90,-200",
    "170,-140 150,-60", "170,-40 150,40", "170,60 150,140",
    "90,220 10,200", "-10,220 -90,200",
    "-170,140 -150,60", "-170,40 -150,-40", "-170,-60 -150,-140",
  ]
}

test "every other motif of a mirrored border is turned over within its own cell" {
  var quilt = bordered("MIRRORED")
  expect strokes(edit quilt)[..2] == ["-90,-220 -10,-200", "90,-220 10,-200"]
}

test "a border is refitted when its motif or the cloth changes" {
  var quilt = bordered("")
  send_all(edit quilt, ["MOVE wave 1 2 81,20"])
  expect quilt.copies.size() == 1 + 2 + 1 + 2
  expect strokes(edit quilt)[0] == "-41,-220 40,-200"

  send_all(edit quilt, ["MOVE wave 1 2 30,20"])
  expect quilt.copies.size() == 4 + 6 + 4 + 6

  send_all(edit quilt, ["CLOTH 1000 500"])
  expect quilt.copies.size() == 16 + 6 + 16 + 6
}

test "an edit that doesn't change a motif's width leaves its copies in their places" {
  var quilt = bordered("MIRRORED")
  before = send(edit quilt, "COPIES")
  send_all(edit quilt, ["DRAW 4 blue 160,0 120,5"])
  expect send(edit quilt, "COPIES") == before
  expect send(edit quilt, "SHOW 4")[1] == "stroke 2 blue 160,0 120,5"
}

test "a bad border is refused" {
  var quilt = bordered("")
  send_all(edit quilt, ["MOTIF bar red 0,0 0,9"])
  for (line, reason) in [
    ("BORDER more wave 30 100 0", "bad"),
    ("BORDER more wave 30 100", "bad"),
    ("BORDER more wave 200 100 20", "cramped"),
    ("BORDER more wave 30 200 20", "cramped"),
    ("CLOTH 200 500", "cramped"),
    ("CLOTH 5000 5000", ""),
    ("BORDER more bar 30 100 1", "full"),
  ] {
    expect (line, refusal(edit quilt, line)) == (line, reason)
  }
}
