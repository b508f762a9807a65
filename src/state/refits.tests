import ../helpers { quilt_after, send, send_all }
import ../readings { bottom_copies }
import ../samples { bordered }

// Where the first stroke of each copy on the bottom side starts and ends, from left to right.
fn bottom_ends(quilt: State) -> List<(Int, Int)> {
  bottom_copies(quilt).map(figure => (figure.lines()[0][0].x, figure.lines()[0][1].x))
}

test "a border is refitted on each side of its sewn copies" {
  var quilt = bordered()
  send_all(edit quilt, ["SEW 3", "MOVE wave 1 2 40,20"])
  expect bottom_ends(quilt)
    == [(-237, -197), (-170, -130), (-103, -63), (-40, 40), (63, 103), (130, 170), (197, 237)]

  send_all(edit quilt, ["MOVE wave 1 2 100,20"])
  expect bottom_ends(quilt) == [(-200, -100), (-40, 40), (100, 200)]

  send_all(edit quilt, ["UNPICK 3"])
  expect bottom_ends(quilt) == [(-238, -138), (-113, -13), (12, 112), (137, 237)]
}

test "sewing a copy doesn't disturb the others at the next refit" {
  var quilt = bordered("MIRRORED")
  send_all(edit quilt, ["MOVE wave 1 2 51,20"])
  (before, ids) = (bottom_ends(quilt), quilt.copies.all().keys())
  send_all(edit quilt, ["SEW {each(ids)}", "DYE wave 1 blue"])
  expect (bottom_ends(quilt), quilt.copies.all().keys()) == (before, ids)
}

// ## The limit on copies

test "an UNPICK that grows one border and shrinks another isn't refused for their sum midway" {
  var quilt = quilt_after(["CLOTH 5000 5000", "MOTIF a red 0,0 900,0", "MOTIF b red 0,0 5,0"])
  send_all(edit quilt, ["BORDER outer a 10 100 1", "BORDER inner b 50 100 1", "SEW outer inner"])
  send_all(edit quilt, ["MOVE a 1 2 5,0", "MOVE b 1 2 900,0", "UNPICK outer inner"])
  expect quilt.survey.copies == 3_220
}

// Expects a request to be refused just if it would leave over 5,000 copies. They're in borders that
// have nothing sewn, no margin and a gap of 1, and whose motifs have these widths.
fn expect_limited(edit quilt: State, request: Str, cloth: (Int, Int), widths: [Int]) {
  count = widths.sum(width => 2 * (cloth.0 / (width + 1) + cloth.1 / (width + 1)))
  reply = send(edit quilt, request)
  if count > 5_000 {
    expect reply == ["ERR full the most is 5000 copies"]
  } else {
    expect reply[reply.size - 1].starts_with("quilt copies={count} ")
  }
}

// Widths of 3 and 95 give just 5,000 copies.
fn two_borders(widths: (Int, Int)) -> State {
  quilt_after([
    "CLOTH 4800 4800",
    "MOTIF a red 0,0 {widths.0},0",
    "MOTIF b red 0,0 {widths.1},0",
    "BORDER first a 10 0 1",
    "BORDER second b 50 0 1",
  ])
}

test "the limit on copies is judged by what an UNPICK leaves, in whichever order it's written" {
  set_time_limit(120s)
  var quilt = two_borders((95, 3))
  (a, b) = each((3, 95), (3, 93), (3, 900), (3, 3), (0, 900), (900, 0), (900, 900))
  send_all(edit quilt, ["SEW first second", "MOVE a 1 2 {a},0", "MOVE b 1 2 {b},0"])
  expect_limited(edit quilt, each("UNPICK first second", "UNPICK second first"), (4_800, 4_800), [
    a,
    b,
  ])
}

test "the limit on copies is judged by what a CLOTH leaves, whichever border is refitted first" {
  set_time_limit(120s)
  (a, b) = each((3, 95), (95, 3))
  var quilt = two_borders((a, b))
  (width, height) = (each(4_800, 4_808, 4_896), each(4_700, 4_796))
  expect_limited(edit quilt, "CLOTH {width} {height}", (width, height), [a, b])
}
