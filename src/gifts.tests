import random
import ./busy { Pick, Request, busy_quilt, move_wave, random_cloth, unpick_all }
import ./helpers { circle, refusal, send, send_all }
import ./readings { bottom_makers }
import ./samples { shared_quilt }
import ./state { Instance, State }

test "a border's makers are back when its motif fits again" {
  var quilt = shared_quilt(["MOVE wave 1 3 450,0"])
  expect quilt.copies.size() == 0
  send_all(edit quilt, ["MOVE wave 1 3 45,0"])
  expect bottom_makers(quilt) == "mala mala sufia sufia"
  expect send(edit quilt, "MAKERS")[..3] == [
    "maker mala stitches=40 left=40",
    "maker rina stitches=240 left=240",
    "maker sufia stitches=40 left=40",
  ]
}

test "a copy whose middle is where two stretches meet goes to the one further counterclockwise" {
  var quilt = shared_quilt(["MOVE wave 1 3 245,0"])
  expect quilt.copies.size() == 4 and bottom_makers(quilt) == "sufia"
  send_all(edit quilt, ["MOVE wave 1 3 45,0"])
  expect bottom_makers(quilt) == "mala mala sufia sufia"
}

test "ASSIGN gives the whole cell that a copy has at that moment" {
  var quilt = shared_quilt(["MOVE wave 1 3 145,0"])
  expect send(edit quilt, "COPIES")[..2] == [
    "copy 2 edge at=-150,-260 turn=0.0 mirrored=no maker=mala sewn=no",
    "copy 4 edge at=50,-260 turn=0.0 mirrored=no maker=sufia sewn=no",
  ]

  send_all(edit quilt, ["ASSIGN rina 2", "MOVE wave 1 3 45,0"])
  expect bottom_makers(quilt) == "rina rina sufia sufia"
}

test "ASSIGN of a border gives all of it, even where it's bare, except what's sewn" {
  var quilt = shared_quilt()
  expect send(edit quilt, "SEW 1", by: "mala")[0] == "marked 1"
  send_all(edit quilt, ["MOVE wave 1 3 450,0", "ASSIGN sufia edge", "MOVE wave 1 3 45,0"])
  expect send(edit quilt, "UNPICK 1", by: "mala")[0] == "marked 1"
  expect send(edit quilt, "COPIES")[0]
    == "copy 1 edge at=-150,-260 turn=0.0 mirrored=no maker=mala sewn=no"
  expect send(edit quilt, "MAKERS")[..2]
    == ["maker mala stitches=20 left=20", "maker sufia stitches=300 left=300"]
}

test "SEW gives a copy's whole cell to its maker" {
  var quilt = shared_quilt(["MOVE wave 1 3 245,0"])
  expect send(edit quilt, "SEW 3", by: "sufia")[0] == "marked 1"
  send_all(edit quilt, ["MOVE wave 1 3 45,0"])
  expect send(edit quilt, "UNPICK 3", by: "sufia")[0] == "marked 1"
  expect bottom_makers(quilt) == "sufia sufia sufia sufia"
}

test "stretches stay where they are, from the side's middle, when the cloth changes" {
  var quilt = shared_quilt(["CLOTH 300 600"])
  expect bottom_makers(quilt) == "sufia"
  send_all(edit quilt, ["CLOTH 800 600"])
  expect bottom_makers(quilt) == "rina mala mala sufia sufia rina"
}

test "a border's stretches go with it when it's removed" {
  var quilt = shared_quilt(["REMOVE PLACEMENT edge", "BORDER edge wave 40 100 10"])
  expect quilt.copies.size() == 16
  expect send(edit quilt, "MAKERS")[0] == "maker rina stitches=320 left=320"
}

test "a ring that's added beside a shared border is all its own maker's" {
  var quilt = shared_quilt(["RING r wave 0,0 100 23 313"])
  lines = send(edit quilt, "COPIES r")
  expect lines.size == 23 and lines[0].starts_with("copy 17 r ")
  expect lines.all(line => line.ends_with(" maker=rina sewn=no"))
}

// ## Random histories

const border_names: List<Text> = ["edge", "hem"]

// About one in five is too wide for some side.
fn random_move(edit rng: random.Rng) -> Text {
  move_wave(rng.below(if rng.below(3) == 0 { 600 } else { 70 }))
}

fn random_step(edit rng: random.Rng, quilt: State) -> List<Request> {
  (pick, other) = (Pick(edit rng, quilt), Pick(edit rng, quilt).id)
  (member, border) = (pick.member, border_names[rng.below(2)])
  sewn = quilt.copies.all().to_list().filter(((_, each)) => each.is_sewn())
  match rng.below(17) {
    0..=3 => [(random_move(edit rng), member)]
    4..=7 => [("ASSIGN {member} {pick.id} {other}", "rina")]
    8 => [("ASSIGN {member} {border} {pick.id}", "rina")]
    9 | 10 => [pick.sew()]
    11 => [("SEW {border}", member)]
    12 => sewn.first_items(1).map(((first, each)) => ("UNPICK {first}", each.maker))
    13 | 14 =>
      circle.map(each => unpick_all(quilt, each)) + [(random_cloth(edit rng, 102, 200), member)]
    15 => [("INSET {border} {rng.below(51)}", member)]
    else => [("REMOVE PLACEMENT edge", member), ("BORDER edge wave 20 40 7", member)]
  }
}

test "whatever came before, a slip that's put right leaves every copy's place, maker and number" {
  set_time_limit(120s)
  var rng = random.new(each(0..8)), quilt = busy_quilt()
  for _ in 0..40 {
    for (request, author) in random_step(edit rng, quilt) { _ = send(edit quilt, request, author) }

    before = send(edit quilt, "COPIES")
    point: Text = send(edit quilt, "SHOW wave")[0].words().list()[5]
    send_all(edit quilt, [random_move(edit rng), "MOVE wave 1 3 {point}"])
    expect send(edit quilt, "COPIES") == before

    stroke = send(edit quilt, "DRAW wave blue 0,0 -{1 + rng.below(400)},5")[0]
    send_all(edit quilt, ["ERASE wave {stroke.trim_prefix("stroke ")}"])
    expect send(edit quilt, "COPIES") == before

    cloth: Text = "CLOTH {quilt.cloth.width} {quilt.cloth.height}"
    if refusal(edit quilt, random_cloth(edit rng, 102, 200)) != "sewn" {
      send_all(edit quilt, [cloth])
    }

    expect send(edit quilt, "COPIES") == before
  }
}

const reach = 250  // No side of a random cloth goes further from its middle.

// A slow model of the rules in NOTES.md, with a name for each millimeter of each border's sides.
type Ruler { names: Map<(Text, Side, Int), Name> = Map() }

fn Ruler.give(edit self, border: Str, side: Side, from: Int, to: Int, maker: Name) {
  for at in from..to { @names[(border, side, at)] = maker }
}

fn Ruler.give_border(edit self, border: Str, maker: Name) {
  for side in Side.all { @give(border, side, -reach, reach, maker) }
}

fn Ruler.give_cell(edit self, instance: Instance, maker: Name) {
  if instance.spot.seat is :along(side, cell) {
    @give(instance.placement, side, cell.from, cell.to, maker)
  }
}

// Follows a request that was accepted on a quilt that was as `before` is.
fn Ruler.follow(edit self, before: State, request: Str, author: Name) {
  words = request.words().list()
  if words[0] == "BORDER" { @give_border(words[1], author) }
  for border in border_names {
    if words[0] == "ASSIGN" and words.has(border) {
      earlier = copy @names
      @give_border(border, words[1])
      for (_, instance) in before.copies_in(border) {
        :along(side, cell) = instance.spot.seat else panic("a border's copy has a cell")
        if not instance.is_sewn() { continue }
        for at in cell.from..cell.to { @names[(border, side, at)] = earlier[(border, side, at)] }
      }
    }
  }

  for (id, instance) in before.copies.all().to_list() {
    is_named = words.has("{id}")
    if words[0] == "ASSIGN" and is_named { @give_cell(instance, words[1]) }
    if words[0] == "SEW"
        and instance.maker == author
        and (is_named or words.has(instance.placement)) {
      @give_cell(instance, author)
    }
  }
}

test "whatever the members do, each copy in a border belongs to whoever was given its middle" {
  set_time_limit(120s)
  var rng = random.new(each(100..112)), quilt = busy_quilt(), ruler = Ruler {}
  for border in border_names { ruler.give_border(border, "rina") }
  for _ in 0..80 {
    for (request, author) in random_step(edit rng, quilt) {
      before = copy quilt
      if refusal(edit quilt, request, author) == "" { ruler.follow(before, request, author) }
      for instance in quilt.copies.all().values() {
        :along(side, cell) = instance.spot.seat else continue

        // The millimeter that the middle is in, or that begins there.
        middle = cell.from + (cell.to - cell.from) / 2
        expect instance.maker == ruler.names[(instance.placement, side, middle)]
      }
    }
  }
}
