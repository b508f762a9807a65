import ./helpers { quilt_after, refusal, send, send_all }
import ./readings { bottom_copies, bottom_makers }

// The bottom of the border has five cells of 100 mm, which hold copies 1 to 5.
fn bordered(ending: Str = "") -> State {
  quilt_after(["CLOTH 700 400", "MOTIF wave red 0,0 80,20", "BORDER edge wave 30 100 20 {ending}"])
}

// Where the first stroke of each copy on the bottom side starts and ends, from left to right.
fn bottom_ends(quilt: State) -> List<(Int, Int)> {
  bottom_copies(quilt).map(figure => (figure.lines()[0][0].x, figure.lines()[0][1].x))
}

test "an edit reaches every sibling but the sewn one, until that's unpicked" {
  var quilt = quilt_after(["MOTIF hook red 0,0 0,30", "RING flower hook 0,0 50 4 0"])
  expect send(edit quilt, "SEW 2")[0] == "marked 1"
  send_all(edit quilt, ["MOVE 1 1 2 0,99", "DYE hook 1 blue", "SEW 2"])
  expect send(edit quilt, "SHOW 2") == ["stroke 1 red -50,0 -80,0"]
  expect send(edit quilt, "SHOW 3") == ["stroke 1 blue 0,-50 0,-99"]
  expect send(edit quilt, "THREAD")
    == ["thread blue mm=447 left=447", "thread red mm=130 left=0", "total mm=577 left=447"]
  expect send(edit quilt, "MAKERS")[0] == "maker rina stitches=37 left=30"
  expect refusal(edit quilt, "REMOVE COLOR red") == "used"

  expect send(edit quilt, "UNPICK flower")[0] == "marked 1"
  expect send(edit quilt, "SHOW 2") == ["stroke 1 blue -50,0 -99,0"]
}

test "a border is refitted on each side of its sewn copies" {
  var quilt = bordered()
  send_all(edit quilt, ["SEW 3", "MOVE wave 1 2 40,20"])
  expect bottom_ends(quilt)
    == [(-237, -197), (-170, -130), (-103, -63), (-40, 40), (63, 103), (130, 170), (197, 237)]

  send_all(edit quilt, ["MOVE wave 1 2 100,20"])
  expect bottom_ends(quilt) == [(-200, -100), (-40, 40), (100, 200)]

  send_all(edit quilt, ["UNPICK 3"])
  expect bottom_ends(quilt) == [(-238, -138), (-113, -13), (12, 112), (137, 237)]
}

test "sewing a copy doesn't disturb the others at the next refit" {
  var quilt = bordered("MIRRORED")
  send_all(edit quilt, ["MOVE wave 1 2 51,20"])
  (before, ids) = (bottom_ends(quilt), quilt.copies.all().keys())
  send_all(edit quilt, ["SEW {each(ids)}", "DYE wave 1 blue"])
  expect (bottom_ends(quilt), quilt.copies.all().keys()) == (before, ids)
}

test "nothing else can be done to a sewn copy, or to the cloth under it" {
  var quilt = bordered()
  send_all(edit quilt, ["SEW 3"])
  for line in [
    "MOVE 3 1 1 0,0",
    "ASSIGN mala 3",
    "REMOVE PLACEMENT edge",
    "CLOTH 900 900",
    "STITCH 3",
  ] {
    expect (line, refusal(edit quilt, line)) == (line, "sewn")
  }

  send_all(edit quilt, ["ASSIGN mala edge"])
  expect quilt.copies.all().values().count(instance => instance.maker == "rina") == 1
}

test "only a copy's maker marks it" {
  var quilt = bordered()
  send_all(edit quilt, ["ASSIGN mala 1 2", "SEW 3"])
  expect refusal(edit quilt, "SEW 4 1") == "denied"
  expect refusal(edit quilt, "UNPICK 3", by: "mala") == "denied"
  expect send(edit quilt, "SEW edge", by: "mala")[0] == "marked 2"
  expect send(edit quilt, "UNPICK edge", by: "mala")[0] == "marked 2"
  expect quilt.figures().filter(figure => figure.instance.is_sewn()).map(figure => figure.id)
    == [CopyId(3)]
}

test "UNPICK leaves its sender's other sewn copies as they were sewn" {
  var quilt = bordered()
  send_all(edit quilt, ["RING pair wave 0,0 50 2 0", "SEW 2 4 pair", "DYE wave 1 blue"])
  (before, pair) = (send(edit quilt, "SHOW 4"), send(edit quilt, "COPIES pair"))
  expect send(edit quilt, "UNPICK 2")[0] == "marked 1"
  expect send(edit quilt, "SHOW 4") == before
  expect send(edit quilt, "UNPICK edge")[0] == "marked 1"
  expect send(edit quilt, "COPIES pair") == pair
}

test "copies that are sewn at different times each keep the strokes of that moment" {
  var quilt = quilt_after(["MOTIF hook red 0,0 0,30", "RING flower hook 0,0 50 4 0"])
  send_all(edit quilt, ["SEW 1", "MOVE hook 1 2 0,40", "SEW 1 3", "MOVE hook 1 2 0,60"])
  send_all(edit quilt, ["SEW flower", "MOVE hook 1 2 0,5"])
  expect [1, 3, 4].flat_map(id => send(edit quilt, "SHOW {id}"))
    == ["stroke 1 red 0,50 0,80", "stroke 1 red 0,-50 0,-90", "stroke 1 red 50,0 110,0"]
}

// Returns whether the store's rules allow an edit to a quilt on which Rina has sewn copy 3. The
// commands never break those rules, so the test below does it by hand.
fn is_allowed(author: Name, action: Str, make_edit: fn(edit State)) -> Bool {
  var before = bordered()
  send_all(edit before, ["SEW 3"])

  var after = copy before, tx = saved_state.fake_tx("", Moment.epoch())
  make_edit(edit after)
  after.latest = Change { author, action }
  saved_state.run_rules(before, after, edit tx)
  tx.broken_rule is none
}

test "the store refuses any change to what's sewn, apart from its maker's unpicking" {
  expect is_allowed("mala", "remove", quilt => quilt.copies.remove(CopyId(2)))
  expect is_allowed("rina", "unpick", quilt => quilt.copies.remove(CopyId(3)))
  expect not is_allowed("mala", "unpick", quilt => quilt.copies.remove(CopyId(3)))
  expect not is_allowed("rina", "remove", quilt => quilt.copies.remove(CopyId(3)))
  expect not is_allowed("rina", "edit", quilt => {
    _ = quilt.copies.update(CopyId(3), instance => { instance.spot.pose.origin.x += 1 })
  })
}

// ## Ranges

test "a range means just what its numbers do" {
  var ranged = bordered()
  send_all(edit ranged, ["ASSIGN mala 4", "SEW 2 7", "MOVE wave 1 2 75,20"])

  // The copies are 1 to 14.
  var listed = copy ranged
  (verb, first) = (each("ASSIGN mala", "SEW", "UNPICK"), each(0, 1, 3, 5, 8, 13))
  last = first + each(0, 1, 3)
  numbers: List<Text> = List.filled_by(last - first + 1, i => "{first + i}")
  expect send(edit ranged, "{verb} 9 {first}-{last} 9-10")
    == send(edit listed, "{verb} 9 {numbers.join(" ")} 9 10")
  expect send(edit ranged, "COPIES") == send(edit listed, "COPIES")
}

test "a range can't run backward, or over a number that has no copy" {
  var quilt = bordered()
  send_all(edit quilt, ["RING gone wave 0,0 0 1 0", "RING -5 wave 0,0 0 1 0"])
  send_all(edit quilt, ["RING a-b wave 0,0 0 1 0", "REMOVE PLACEMENT gone"])
  verb = each("ASSIGN mala", "SEW", "UNPICK")
  for word in ["4-2", "4-", "4-a", "2--4", "2-+4", "2-3-4", "1-99999999999999999999"] {
    expect (word, refusal(edit quilt, "{verb} {word}")) == (word, "bad")
  }

  for word in ["14-16", "1-99999999999", "1-9223372036854775807"] {
    expect send(edit quilt, "{verb} {word}") == ["ERR missing there's no copy 15"]
  }

  expect refusal(edit quilt, "{verb} 1-14 16-17 a-b -5") == ""
}

// ## Quilts that were saved before borders had gifts

// Returns the makers on the bottom from left to right, after these requests. The border was
// Sufia's, and Mala has the left two of the four copies there, and has sewn the first.
fn makers_of_old_quilt(lines: [(Str, Name)]) -> Text {
  var quilt = bordered()
  send_all(edit quilt, ["ASSIGN sufia edge", "ASSIGN mala 1 2", "MOVE wave 1 2 105,20"])
  expect refusal(edit quilt, "SEW 1", by: "mala") == ""
  quilt.gifts.clear()

  for (line, author) in lines { expect refusal(edit quilt, line, author) == "" }
  bottom_makers(quilt)
}

test "in an old quilt each copy's cell is its maker's, and the rest is the border's own maker's" {
  slip: (Str, Name) = ("MOVE wave 1 2 900,20", "rina")
  narrow: (Str, Name) = ("MOVE wave 1 2 30,20", "rina")
  unpick: (Str, Name) = ("UNPICK 1", "mala")

  // Her cells were 125 mm each, and five of 50 mm fit there.
  expect makers_of_old_quilt([]) == "mala mala sufia sufia"
  expect makers_of_old_quilt([slip, unpick, narrow])
    == "mala mala mala mala mala sufia sufia sufia sufia sufia"
  expect makers_of_old_quilt([unpick, ("CLOTH 950 400", "rina")])
    == "sufia mala mala sufia sufia sufia"
  expect makers_of_old_quilt([("ASSIGN rina 2", "rina"), slip, unpick, narrow])
    == "mala mala rina rina rina sufia sufia sufia sufia sufia"
}

// ## Mirrored borders

// The bottom side from left to right, as d for a plain copy and b for a mirrored one. Sewn copies
// are in capitals.
fn facings(quilt: State) -> Text {
  letters: List<Text> = bottom_copies(quilt).map(figure => {
    match (figure.instance.spot.pose.is_mirrored, figure.instance.is_sewn()) {
      (false, false) => "d"
      (false, true) => "D"
      (true, false) => "b"
      (true, true) => "B"
    }
  })

  letters.join("")
}

// The bottom of the border starts with ten cells of 50 mm, which hold copies 1 to 10.
fn mirrored_after(lines: [Str]) -> Text {
  var quilt =
    quilt_after(["CLOTH 600 600", "MOTIF f red 0,0 40,0 40,20", "BORDER b f 20 50 10 MIRRORED"])
  send_all(edit quilt, lines)
  facings(quilt)
}

test "a mirrored border alternates on both sides of a sewn copy" {
  expect mirrored_after(["SEW 5"]) == "dbdbDbdbdb"
  expect mirrored_after(["SEW 5", "MOVE f 1 2 50,0"]) == "bdbDbdbd"
  expect mirrored_after(["SEW 6", "MOVE f 1 2 50,0"]) == "bdbdBdbd"
  expect mirrored_after(["SEW 1", "MOVE f 1 2 50,0"]) == "Dbdbdbdb"
  expect mirrored_after(["SEW 10", "MOVE f 1 2 50,0"]) == "dbdbdbdB"
  expect mirrored_after(["SEW 5", "MOVE f 1 2 50,0", "UNPICK 5"]) == "dbdbdbdb"
}

test "where the copies between two sewn ones can't alternate, only the last pair is alike" {
  expect mirrored_after(["SEW 2 7", "MOVE f 1 2 50,0"]) == "BdbdDbd"
  expect mirrored_after(["SEW 2 7", "MOVE f 1 2 60,0"]) == "BdbDbd"
}

// ## The limit on copies

test "an UNPICK that grows one border and shrinks another isn't refused for their sum midway" {
  var quilt = quilt_after(["CLOTH 5000 5000", "MOTIF a red 0,0 900,0", "MOTIF b red 0,0 5,0"])
  send_all(edit quilt, ["BORDER outer a 10 100 1", "BORDER inner b 50 100 1", "SEW outer inner"])
  send_all(edit quilt, ["MOVE a 1 2 5,0", "MOVE b 1 2 900,0", "UNPICK outer inner"])
  expect quilt.survey.copies == 3_220
}

// Expects a request to be refused just if it would leave over 5,000 copies. They're in borders that
// have nothing sewn, no margin and a gap of 1, and whose motifs have these widths.
fn expect_limited(edit quilt: State, request: Str, cloth: (Int, Int), widths: [Int]) {
  count = widths.sum(width => 2 * (cloth.0 / (width + 1) + cloth.1 / (width + 1)))
  reply = send(edit quilt, request)
  if count > 5_000 {
    expect reply == ["ERR full the most is 5000 copies"]
  } else {
    expect reply[reply.size - 1].starts_with("quilt copies={count} ")
  }
}

// Widths of 3 and 95 give just 5,000 copies.
fn two_borders(widths: (Int, Int)) -> State {
  quilt_after([
    "CLOTH 4800 4800",
    "MOTIF a red 0,0 {widths.0},0",
    "MOTIF b red 0,0 {widths.1},0",
    "BORDER first a 10 0 1",
    "BORDER second b 50 0 1",
  ])
}

test "the limit on copies is judged by what an UNPICK leaves, in whichever order it's written" {
  set_time_limit(120s)
  var quilt = two_borders((95, 3))
  (a, b) = each((3, 95), (3, 93), (3, 900), (3, 3), (0, 900), (900, 0), (900, 900))
  send_all(edit quilt, ["SEW first second", "MOVE a 1 2 {a},0", "MOVE b 1 2 {b},0"])
  expect_limited(edit quilt, each("UNPICK first second", "UNPICK second first"), (4_800, 4_800), [
    a,
    b,
  ])
}

test "the limit on copies is judged by what a CLOTH leaves, whichever border is refitted first" {
  set_time_limit(120s)
  (a, b) = each((3, 95), (95, 3))
  var quilt = two_borders((a, b))
  (width, height) = (each(4_800, 4_808, 4_896), each(4_700, 4_796))
  expect_limited(edit quilt, "CLOTH {width} {height}", (width, height), [a, b])
}
