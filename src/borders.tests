import ./helpers { quilt_after, refusal, send, send_all }
import ./readings { bottom_copies }
import ./samples { bordered }
import ./state { State }

test "any run of cells divides into the same cells again" {
  for length in 0..60 {
    for pitch in 1..12 {
      cells = divide(Stretch { from: -7, to: length - 7 }, pitch)
      for first in 0..cells.size {
        for last in first..cells.size {
          run = Stretch { from: cells[first].from, to: cells[last].to }
          expect divide(run, pitch) == cells[first..last + 1]
        }
      }
    }
  }
}

// The short sides have 200 mm for motifs that take 100, and the long sides have 300.
fn small_border(ending: Str = "") -> State { bordered(ending, cloth: "400 500") }

fn strokes(edit quilt: State) -> List<Text> {
  ids = quilt.copies.all().keys()
  ids.map(id => send(edit quilt, "SHOW {id}")[0].trim_prefix("stroke 1 red "))
}

test "a border goes counterclockwise from the bottom left, with its motifs' tops inward" {
  var quilt = small_border()
  expect strokes(edit quilt) == [
    "-90,-220 -10,-200", "10,-220 90,-200",
    "170,-140 150,-60", "170,-40 150,40", "170,60 150,140",
    "90,220 10,200", "-10,220 -90,200",
    "-170,140 -150,60", "-170,40 -150,-40", "-170,-60 -150,-140",
  ]
}

test "every other motif of a mirrored border is turned over within its own cell" {
  var quilt = small_border("MIRRORED")
  expect strokes(edit quilt)[..2] == ["-90,-220 -10,-200", "90,-220 10,-200"]
}

test "a border is refitted when its motif or the cloth changes" {
  var quilt = small_border()
  send_all(edit quilt, ["MOVE wave 1 2 81,20"])
  expect quilt.copies.size() == 1 + 2 + 1 + 2
  expect strokes(edit quilt)[0] == "-41,-220 40,-200"

  send_all(edit quilt, ["MOVE wave 1 2 30,20"])
  expect quilt.copies.size() == 4 + 6 + 4 + 6

  send_all(edit quilt, ["CLOTH 1000 500"])
  expect quilt.copies.size() == 16 + 6 + 16 + 6
}

test "an edit that doesn't change a motif's width leaves its copies in their places" {
  var quilt = small_border("MIRRORED")
  before = send(edit quilt, "COPIES")
  send_all(edit quilt, ["DRAW 4 blue 160,0 120,5"])
  expect send(edit quilt, "COPIES") == before
  expect send(edit quilt, "SHOW 4")[1] == "stroke 2 blue 160,0 120,5"
}

test "a bad border is refused" {
  var quilt = small_border()
  send_all(edit quilt, ["MOTIF bar red 0,0 0,9"])
  for (line, reason) in [
    ("BORDER more wave 30 100 0", "bad"),
    ("BORDER more wave 30 100", "bad"),
    ("BORDER more wave 200 100 20", "cramped"),
    ("BORDER more wave 30 200 20", "cramped"),
    ("CLOTH 200 500", "cramped"),
    ("CLOTH 5000 5000", ""),
    ("BORDER more bar 30 100 1", "full"),
  ] {
    expect (line, refusal(edit quilt, line)) == (line, reason)
  }
}

// ## Mirrored borders

// The bottom side from left to right, as d for a plain copy and b for a mirrored one. Sewn copies
// are in capitals.
fn facings(quilt: State) -> Text {
  letters: List<Text> = bottom_copies(quilt).map(figure => {
    match (figure.instance.spot.pose.is_mirrored, figure.instance.is_sewn()) {
      (false, false) => "d"
      (false, true) => "D"
      (true, false) => "b"
      (true, true) => "B"
    }
  })

  letters.join("")
}

// The bottom of the border starts with ten cells of 50 mm, which hold copies 1 to 10.
fn mirrored_after(lines: [Str]) -> Text {
  var quilt =
    quilt_after(["CLOTH 600 600", "MOTIF f red 0,0 40,0 40,20", "BORDER b f 20 50 10 MIRRORED"])
  send_all(edit quilt, lines)
  facings(quilt)
}

test "a mirrored border alternates on both sides of a sewn copy" {
  expect mirrored_after(["SEW 5"]) == "dbdbDbdbdb"
  expect mirrored_after(["SEW 5", "MOVE f 1 2 50,0"]) == "bdbDbdbd"
  expect mirrored_after(["SEW 6", "MOVE f 1 2 50,0"]) == "bdbdBdbd"
  expect mirrored_after(["SEW 1", "MOVE f 1 2 50,0"]) == "Dbdbdbdb"
  expect mirrored_after(["SEW 10", "MOVE f 1 2 50,0"]) == "dbdbdbdB"
  expect mirrored_after(["SEW 5", "MOVE f 1 2 50,0", "UNPICK 5"]) == "dbdbdbdb"
}

test "where the copies between two sewn ones can't alternate, only the last pair is alike" {
  expect mirrored_after(["SEW 2 7", "MOVE f 1 2 50,0"]) == "BdbdDbd"
  expect mirrored_after(["SEW 2 7", "MOVE f 1 2 60,0"]) == "BdbDbd"
}
