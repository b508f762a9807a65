import random
import ./busy { Pick, Request, busy_quilt, move_wave, unpick_all }
import ./helpers { refusal, send, send_all }
import ./layouts { Seat }
import ./names { Name }
import ./readings { readout }
import ./samples { bud_quilt }
import ./state { CopyId, State }

fn malas_copy(number: Int) -> Text {
  "copy {number} edge at=-25,-140 turn=0.0 mirrored=no maker=mala sewn=no"
}

test "a border has its old numbers when a change is put right at once" {
  var quilt = bud_quilt(
    each(
      ["MOVE bud 1 3 40,0", "MOVE bud 1 3 15,0"],
      ["DRAW bud red 0,5 40,5", "ERASE bud 2"],
      ["CLOTH 800 300", "CLOTH 400 300"],
    )
  )
  expect send(edit quilt, "COPIES").has(malas_copy(6))
  expect readout(quilt) == readout(bud_quilt())
}

test "a border doesn't get its old numbers once another change has come between" {
  var quilt = bud_quilt(["MOVE bud 1 3 40,0", "CLEARANCE 3", "MOVE bud 1 3 15,0"])
  expect send(edit quilt, "COPIES").has(malas_copy(17))
}

test "a slide there and back comes between too" {
  var quilt =
    bud_quilt(["MOVE bud 1 3 40,0", "INSET tips 30", "INSET tips 20", "MOVE bud 1 3 15,0"])
  expect send(edit quilt, "COPIES").has(malas_copy(17))
}

test "a border doesn't get its old numbers from just some of its cells, or when it's made again" {
  var resized = bud_quilt(["CLOTH 280 300", "CLOTH 400 340"])
  expect send(edit resized, "COPIES").any(line => line.starts_with("copy 7 edge at=-25,-160 "))

  var remade = bud_quilt(["REMOVE PLACEMENT edge", "BORDER edge bud 10 100 20"])
  expect send(edit remade, "COPIES edge")[0].starts_with("copy 17 ")
}

test "the cells that a border had before an UNPICK bring back its numbers too" {
  var quilt = bud_quilt(["ASSIGN rina 6", "SEW edge", "MOVE bud 1 3 40,0", "UNPICK edge"])
  expect quilt.copies.size() == 10
  send_all(edit quilt, ["MOVE bud 1 3 15,0"])
  expect readout(quilt) == readout(bud_quilt(["ASSIGN rina 6"]))
}

// ## Random histories

// There are few sizes, so a border often gets its cells back, and often gets only some of them.
fn random_request(edit rng: random.Rng, quilt: State) -> Request {
  pick = Pick(edit rng, quilt)
  (member, maker) = (pick.member, pick.instance.maker)
  match rng.below(20) {
    0..=7 => (move_wave([20, 21, 50, 500][rng.below(4)]), member)
    8..=11 => ("CLOTH {[400, 560][rng.below(2)]} {[300, 180][rng.below(2)]}", member)
    12 => pick.assign()
    13 => if rng.below(2) == 0 { pick.sew() } else { ("SEW edge", maker) }
    14..=16 => unpick_all(quilt, maker)
    17 => ("INSET hem {rng.below(51)}", member)
    _ if quilt.placements.has("edge") => ("REMOVE PLACEMENT edge", member)
    else => ("BORDER edge wave 20 40 7", member)
  }
}

fn numbers_in(quilt: State, placement: Name) -> Map<Seat, CopyId> {
  Map.of(quilt.copies_in(placement), ((id, instance)) => (instance.spot.seat, id))
}

test "whatever the members do, numbers come back when the cells do at once, and at no other time" {
  set_time_limit(120s)
  var rng = random.new(each(0..12)), highest = 0, returns = 0
  var quilt = busy_quilt(), two_ago = copy quilt
  for _ in 0..150 {
    before = copy quilt
    for id in before.copies.all().keys() { highest = max(highest, Int(id)) }
    (request, author) = random_request(edit rng, quilt)
    if refusal(edit quilt, request, author) != "" { continue }

    for name in quilt.placements.all().keys() {
      (first, between, last) =
        (numbers_in(two_ago, name), numbers_in(before, name), numbers_in(quilt, name))
      if before.placements.has(name) and Set.of(last.keys()) == Set.of(first.keys()) {
        expect last == first
        if between != first { returns += 1 }
      } else {
        for _, id in last { expect between.values().has(id) or Int(id) > highest }
      }
    }

    two_ago = before
  }

  expect returns > 0
}
