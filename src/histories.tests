// Takes random steps, and after each one checks the rules in NOTES.md by reading the replies, as a
// member would.
import random
import ./crowding { Outline }
import ./geometry { Point }
import ./helpers { circle, quilt_after, refusal, send }
import ./layouts { Side }
import ./readings { Seen, float_points, in_floats, look, parse_float, turned }
import ./rows { Row, plain_runs }
import ./state { State }

const border_margin = 60
const border_gap = 7

// Rule 3. An unsewn copy is its motif, mirrored, turned and moved as COPIES says.
fn expect_linked(seen: Seen, motif: [Text]) {
  (origin, actual, expected) =
    (in_floats(seen.origin()), float_points(seen.strokes), float_points(motif))
  expect actual.size == expected.size
  for i, (x, y) in expected {
    (dx, dy) = turned((if seen.field("mirrored") == "yes" { -x } else { x }, y), seen.turn())
    expect (origin.0 + dx - actual[i].0).abs() < 1.5 and (origin.1 + dy - actual[i].1).abs() < 1.5
  }
}

fn pitch_of(motif: [Text]) -> F64 {
  xs = float_points(motif).map(((x, _)) => x).sorted_by(x => x)
  xs[xs.size - 1] - xs[0] + F64(border_gap)
}

// Rule 2. Along each side, whole copies lie between the margins, at least the gap apart. A side
// with nothing sewn holds as many as fit.
fn expect_whole_border(copies: [Seen], cloth: (Int, Int), motif: [Text]) {
  pitch = pitch_of(motif)
  for (turn, extent) in [
    ("0.0", cloth.0),
    ("90.0", cloth.1),
    ("180.0", cloth.0),
    ("270.0", cloth.1),
  ] {
    side = copies.filter(seen => seen.placement == "edge" and seen.field("turn") == turn)
    var spans = List<(F64, F64)>()
    for seen in side {
      along = float_points(seen.strokes)
        .map(each => turned(each, -parse_float(turn)).0.round())
        .sorted_by(x => x)
      spans.push((along[0], along[along.size - 1]))
    }

    spans.sort_by(span => span.0)
    half = F64(extent / 2 - border_margin)
    expect spans.all(span => -half <= span.0 and span.1 <= half)
    for i in 1..spans.size { expect spans[i].0 - spans[i - 1].1 >= F64(border_gap) }
    if side.all(seen => seen.field("sewn") == "no") {
      expect F64(side.size) == (2.0 * half / pitch).floor()
    }
  }
}

// No reply gives a copy's cell, so these are read from the state.
data Cell { from: Int, to: Int, is_sewn: Bool, is_mirrored: Bool }

fn cells_on(quilt: State, side: Side) -> List<Cell> {
  var cells = List<Cell>()
  for instance in quilt.copies.all().values() {
    if instance.spot.seat is :along(its_side, cell) and its_side == side {
      (is_sewn, is_mirrored) = (instance.is_sewn(), instance.spot.pose.is_mirrored)
      cells.push(Cell { from: cell.from, to: cell.to, is_sewn, is_mirrored })
    }
  }

  cells.sorted_by(cell => cell.from)
}

// Rule 2, beside sewn copies. Each stretch holds as many as fit, and they alternate unless they
// have a sewn copy at both ends. Returns the flags for the stretches that none fits.
fn expect_filled(quilt: State, side: Side, pitch: Int) -> List<Text> {
  cells = cells_on(quilt, side)
  for i in 1..cells.size {
    is_hemmed_in = cells[i].is_sewn and cells[..i].any(cell => cell.is_sewn)
    if cells[i - 1].to == cells[i].from and not is_hemmed_in {
      expect cells[i - 1].is_mirrored != cells[i].is_mirrored
    }
  }

  extent = if side is :bottom | :top { quilt.cloth.width } else { quilt.cloth.height }
  half = extent / 2 - border_margin
  var ends: List<Int> = [-half], flags = List<Text>()
  for cell in cells.filter(each => each.is_sewn) { ends.append([cell.from, cell.to]) }
  ends.push(half)
  for i in 0..ends.size by 2 {
    (from, to) = (ends[i], ends[i + 1])
    expect cells.count(cell => from <= cell.from and cell.to <= to) == (to - from) / pitch
    if 0 < to - from < pitch { flags.push("bare edge {side.name} {from} {to}") }
  }

  flags
}

fn whole(value: F64) -> Int { value.to_int() else panic("{value} is too large") }

// Rule 5. The flags for the lines that SHOW gives now. crowding.tests checks the search itself.
fn copy_flags(copies: Map<Text, Seen>, quilt: State) -> List<Text> {
  ids = copies.keys()
  outlines = copies.values().map(seen => Outline(seen.lines()))

  var flags = List<Text>()
  for clash in crowding.find(outlines, quilt.clearance) {
    flags.push("{clash.contact.name} {ids[clash.first]} {ids[clash.second]}")
  }

  (right, top) = (F64(quilt.cloth.width) / 2.0, F64(quilt.cloth.height) / 2.0)
  for id, seen in copies {
    if float_points(seen.strokes).any(((x, y)) => x.abs() > right or y.abs() > top) {
      flags.push("outside {id}")
    }
  }

  flags
}

// Rule 4. Each maker's stitches and each color's thread, with how much of them is left, are those
// of the motif that each copy has or was sewn from.
fn expect_recounted(edit quilt: State, copies: Map<Text, Seen>, motifs: Map<Text, List<Text>>) {
  var stitches = Map<Text, (Int, Int)>(), thread = Map<Text, (Int, Int)>()
  for id, seen in copies {
    for stroke in motifs[id] {
      // Strokes here have two points, and are measured to a hundredth of a millimeter.
      [a, b] = float_points([stroke]) else panic("a stroke has two points")
      length = (((a.0 - b.0).powi(2) + (a.1 - b.1).powi(2)) * 10_000.0).sqrt().floor() / 100.0
      is_left = seen.field("sewn") == "no"
      tally(edit stitches, seen.field("maker"), whole((length / 5.0).floor()) + 1, is_left)
      tally(edit thread, stroke.words().list()[2], whole(length.ceil()) + 100, is_left)
    }
  }

  expect_shares(send(edit quilt, "MAKERS"), "maker", "stitches", stitches)
  expect_shares(send(edit quilt, "THREAD"), "thread", "mm", thread)
}

fn tally(edit shares: Map<Text, (Int, Int)>, name: Str, amount: Int, is_left: Bool) {
  (all, left) = shares.get(name) else (0, 0)
  shares[name] = (all + amount, if is_left { left + amount } else { left })
}

fn expect_shares(lines: [Text], kind: Str, unit: Str, shares: Map<Text, (Int, Int)>) {
  expected: List<Text> = shares.keys().sorted().map(name => {
    "{kind} {name} {unit}={shares[name].0} left={shares[name].1}"
  })

  expect lines[..lines.size - 1] == expected
}

// Rule 4. The lines of a listing add up to its last line, and that's the quilt's own total.
fn expect_adds_up(lines: [Text], status: Str, total_name: Str) {
  for column in 1..=2 {
    amounts =
      lines.map(line => parse_float(line.words().list().reversed()[column - 1].cut('=').1 else ""))
    expect amounts[..amounts.size - 1].sum() == amounts[amounts.size - 1]
    if column == 2 {
      expect status.contains(" {total_name}={amounts[amounts.size - 1]} ")
    }
  }
}

fn random_request(edit rng: random.Rng, ids: [Text]) -> Text {
  id = rng.choice(ids) else "1"
  placement = rng.choice(["edge", "flower", "tips"]) else ""
  selection = if rng.below(6) == 0 { placement } else { id }
  (a, b): (Text, Text) = ("{rng.below(120) - 60},{rng.below(60)}", "{rng.below(40) - 20},0")
  match rng.below(16) {
    0 | 1 | 2 => "MOVE leaf {1 + rng.below(2)} {1 + rng.below(2)} {a}"
    3 => "DRAW leaf blue {a} {b}"
    4 => "ERASE {id} {1 + rng.below(4)}"
    5 => "DYE {id} 1 {rng.choice(["red", "blue"]) else ""}"
    6 | 7 => "SEW {selection}"
    8 => "UNPICK {selection}"
    9 => "ASSIGN {circle[rng.below(3)]} {selection}"
    10 => "CLOTH {200 + 2 * rng.below(150)} {200 + 2 * rng.below(150)}"
    11 => "REMOVE PLACEMENT {placement}"
    12 => "RING flower leaf {b} {rng.below(90)} {1 + rng.below(7)} {rng.below(360)} MIRRORED"
    13 => "RADIUS flower {rng.below(90)}"
    14 => "INSET {rng.choice(["edge", "tips"]) else ""} {rng.below(90)}"
    else => "CORNERS tips leaf {rng.below(90)}"
  }
}

test "whatever the members do, sewn work stays, siblings agree, borders are whole and totals add up" {
  set_time_limit(120s)
  border: Text = "BORDER edge leaf 20 {border_margin} {border_gap} MIRRORED"
  var rng = random.new(each(0..12))
  var quilt = quilt_after(["CLOTH 400 300", "MOTIF leaf red 0,0 30,20", border])
  var before = look(edit quilt)
  for _ in 0..60 {
    (request, author) = (random_request(edit rng, before.keys()), circle[rng.below(4) % 3])
    _ = send(edit quilt, request, author)
    if not quilt.placements.has("edge") { expect refusal(edit quilt, border) == "" }
    (after, motif) = (look(edit quilt), send(edit quilt, "SHOW leaf"))

    for id, seen in before {
      is_named = request.ends_with(" {id}") or request.ends_with(" {seen.placement}")
      is_chosen = is_named and seen.field("maker") == author
      if seen.field("sewn") == "yes" and not (is_chosen and request.starts_with("UNPICK")) {
        expect after.get(id) == seen
      }

      if is_chosen and request.starts_with("SEW") {
        expect after[id].field("sewn") == "yes" and after[id].strokes == seen.strokes
      }
    }

    for _, seen in after {
      if seen.field("sewn") == "no" { expect_linked(seen, motif) }
    }

    expect_whole_border(after.values(), (quilt.cloth.width, quilt.cloth.height), motif)
    status = send(edit quilt, "STATUS")[0]
    expect_adds_up(send(edit quilt, "MAKERS"), status, "stitches")
    expect_adds_up(send(edit quilt, "THREAD"), status, "thread")
    before = after
  }
}

test "whatever the members do, stretches are full and alternate, and flags and shares are up to date" {
  set_time_limit(120s)
  border: Text = "BORDER edge leaf 20 {border_margin} {border_gap} MIRRORED"
  var rng = random.new(each(100..112))
  var quilt = quilt_after(["CLOTH 400 300", "MOTIF leaf red 0,0 30,20", border])
  var copies = look(edit quilt), motifs = Map<Text, List<Text>>()
  for step in 0..60 {
    request = if step % 10 == 9 {
      "CLEARANCE {rng.below(20)}"
    } else {
      random_request(edit rng, copies.keys())
    }

    _ = send(edit quilt, request, circle[rng.below(4) % 3])
    if not quilt.placements.has("edge") { expect refusal(edit quilt, border) == "" }
    copies = look(edit quilt)
    motif = send(edit quilt, "SHOW leaf")
    for id, seen in copies {
      if seen.field("sewn") == "no" or not motifs.has(id) { motifs[id] = motif }
    }

    bare = Side.all.flat_map(side => expect_filled(quilt, side, whole(pitch_of(motif))))
    expect send(edit quilt, "FLAGS") == copy_flags(copies, quilt) + bare
    expect_recounted(edit quilt, copies, motifs)
  }
}

// ## Grounds

// Both reach beyond some of the random cloths, and they're only a millimeter apart.
const grounds: List<Text> = [
  "GROUND field red -110,-105 -5,90 39",
  "GROUND posts blue -4,-60 106,120 27 UPRIGHT",
]

fn is_row(seen: Seen) -> Bool { seen.placement == "field" or seen.placement == "posts" }

// Rule 9. What SHOW should give for an unsewn row, by the plain version in rows.tests.
fn plain_strokes(seen: Seen, obstacles: [List<Point>], quilt: State) -> List<Text> {
  (x, y) = (seen.origin().x, seen.origin().y)
  row = if seen.placement == "field" {
    Row { level: y, from: x, to: -5, is_upright: false }
  } else {
    Row { level: x, from: y, to: 120, is_upright: true }
  }

  runs = plain_runs(row, obstacles, quilt.cloth, quilt.clearance, quilt.stitch)
  List.filled_by(runs.size, i => if row.is_upright {
    "stroke {i + 1} blue {x},{runs[i].from} {x},{runs[i].to}"
  } else {
    "stroke {i + 1} red {runs[i].from},{y} {runs[i].to},{y}"
  })
}

// Rule 5. Every pair is checked by itself, unsewn rows included, unless both are rows.
fn plain_clashes(copies: Map<Text, Seen>, quilt: State) -> List<Text> {
  ids = copies.keys().filter(id => copies[id].strokes.size > 0)
  outlines = ids.map(id => Outline(copies[id].lines()))
  var flags = List<Text>()
  for clash in crowding.find(outlines, quilt.clearance) {
    (first, second) = (ids[clash.first], ids[clash.second])
    if is_row(copies[first]) and is_row(copies[second]) { continue }
    flags.push("{clash.contact.name} {first} {second}")
  }

  flags
}

fn random_ground_request(edit rng: random.Rng, ids: [Text]) -> Text {
  (ground, first) = (rng.choice(["field", "posts"]) else "", rng.choice(ids)?.to_int() else 1)
  match rng.below(20) {
    0 => "CLEARANCE {rng.below(12)}"
    1 => "STITCH {1 + rng.below(9)}"
    2 => "DRAW leaf red 0,0 {rng.below(50)},40 -20,{rng.below(50)} 0,0"
    3 => rng.choice(grounds) else ""
    4 => "{rng.choice(["SEW", "UNPICK", "REMOVE PLACEMENT"]) else ""} {ground}"
    5 | 6 => "{rng.choice(["SEW", "UNPICK", "ASSIGN mala"]) else ""} {first}-{first + rng.below(3)}"
    else => random_request(edit rng, ids)
  }
}

test "whatever the members do, unsewn rows fill what's free, and sewn ones stay and are flagged" {
  set_time_limit(120s)
  var rng = random.new(each(200..208))
  var quilt = quilt_after([
    "CLOTH 200 220",
    "MOTIF leaf red 0,0 30,20 -10,40 0,0",
    grounds[0],
    "RING flower leaf 0,0 30 3 17 MIRRORED",
    grounds[1],
  ])
  var before = look(edit quilt)
  for _ in 0..40 {
    request = random_ground_request(edit rng, before.keys())
    _ = send(edit quilt, request, circle[rng.below(4) / 3])
    after = look(edit quilt)
    for id, was in before {
      if not is_row(was) or request == "REMOVE PLACEMENT {was.placement}" { continue }
      expect after[id].field("at") == was.field("at")
      if not request.starts_with("ASSIGN") { expect after[id].field("maker") == was.field("maker") }
      if after[id].field("sewn") == "yes" { expect after[id].strokes == was.strokes }
      if was.field("sewn") == "yes" and not request.starts_with("UNPICK") {
        expect after[id] == was
      }
    }

    obstacles = after.values().filter(seen => not is_row(seen)).flat_map(seen => seen.lines())
    for _, seen in after {
      if is_row(seen) and seen.field("sewn") == "no" {
        expect seen.strokes == plain_strokes(seen, obstacles, quilt)
      }
    }

    flags = send(edit quilt, "FLAGS")
    expect flags.filter(flag => not flag.starts_with("outside")) == plain_clashes(after, quilt)
    status = send(edit quilt, "STATUS")[0]
    expect_adds_up(send(edit quilt, "MAKERS"), status, "stitches")
    expect_adds_up(send(edit quilt, "THREAD"), status, "thread")
    before = after
  }
}
