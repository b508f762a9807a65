// These tests run the real main on a simulated network, disk and clock.
import tasks
import ./readings { read_quilt }
import ./samples { bud_requests, field_requests, flower_requests, shared_requests }
import server/scenarios {
  checkpoint, power_loss, send_sigterm, set_disk_fault, start, wait, write_bytes,
}

with scenarios

const all_members =
  "MEMBERS=rina:secret-token-of-rina,mala:secret-token-of-mala,শেফালি:secret-token-of-shefali"
    + ",sufia:secret-token-of-sufia"

fn with_server(scenario: fn()) {
  scenarios.run(main, settings: [all_members, "--listen", "127.0.0.1:8090"], scenario)
}

// Sends a request on the named connection, which stays open, and returns what comes back.
fn send(connection: Str, request: Str) -> Text {
  write_bytes(connection, "{request}\n", 10s).bytes().utf8_lossy().trim_end()
}

fn sign_in(connection: Str, member: Str) {
  expect send(connection, "HELLO secret-token-of-{member}").ends_with("\nwelcome {member}")
}

fn receive(connection: Str) -> Text { write_bytes(connection, "", 1s).bytes().utf8_lossy() }

// Signs Rina in on a connection of that name, and sends requests that all have to succeed.
fn make_quilt(requests: [Text]) {
  sign_in("rina", "rina")
  for request in requests { expect send("rina", request).starts_with("OK ") }
}

// Takes the quilt to revision 3.
fn draw_flower() {
  make_quilt(["COLOR red #ff0000", "MOTIF petal red 0,0 0,50", "RING flower petal 0,0 20 4 0"])
}

test "a stranger can neither see nor change anything" {
  with_server(() => {
    for (line, refusal) in [
      ("COLOR red #ff0000", "ERR denied begin with HELLO and your token\n"),
      ("HELLO", "ERR denied begin with HELLO and your token\n"),
      ("HELLO secret-token-of-nobody", "ERR denied no member has that token\n"),
    ] {
      reply = write_bytes(line, "{line}\nCOLOR red #ff0000\n", 1s)
      expect reply.bytes() == refusal
      expect reply.is_closed()
    }

    expect send("member", "hello secret-token-of-shefali") == "OK 0 1\nwelcome শেফালি"
  })
}

// Returns all that a stranger is sent for these first lines, some of which are nearly right.
fn pry(attempt: Str) -> List<Text> {
  lines: List<Text> = [
    "STATUS",
    "WATCH",
    "SHOW petal",
    "HELLO rina",
    "HELLO secret-token-of-rin",
    "HELLO secret-token-of-rinaa",
    "HELLO rina:secret-token-of-rina",
  ]
  lines.map(line => send("{attempt} {line}", "{line}\nDESIGN"))
}

test "what a stranger is told doesn't depend on the quilt, or on how near her guess is" {
  with_server(() => {
    on_empty_quilt = pry("first")
    draw_flower()
    expect pry("second") == on_empty_quilt
    expect on_empty_quilt[..3] == List.filled(3, "ERR denied begin with HELLO and your token")
    expect on_empty_quilt[3..] == List.filled(4, "ERR denied no member has that token")
  })
}

test "a confirmed change survives a power failure" {
  with_server(() => {
    sign_in("before", "rina")
    expect send("before", "COLOR লাল #b3261e").starts_with("OK 1 1\n")
    power_loss()
    start([])
    sign_in("after", "mala")
    expect send("after", "color indigo #27346b").starts_with("OK 2 1\n")
  })
}

fn first_four_makers(connection: Str) -> List<Text> {
  send(connection, "COPIES").lines()[1..5].map(line => line.words().list()[6].trim_prefix("maker="))
}

test "a border that has no copies left keeps its makers through a restart" {
  with_server(() => {
    make_quilt(shared_requests("শেফালি"))
    expect send("rina", "MOVE wave 1 3 450,0").contains("\nquilt copies=0 ")
    power_loss()
    start([])
    sign_in("after", "rina")
    expect send("after", "MOVE wave 1 3 45,0").starts_with("OK ")
    expect first_four_makers("after") == ["mala", "mala", "শেফালি", "শেফালি"]
    expect send("after", "MAKERS").lines()[1..4] == [
      "maker mala stitches=40 left=40",
      "maker rina stitches=240 left=240",
      "maker শেফালি stitches=40 left=40",
    ]
  })
}

test "an ASSIGN that's refused partway gives no stretch away" {
  with_server(() => {
    make_quilt(shared_requests("শেফালি"))
    expect send("rina", "SEW 16").starts_with("OK ")
    expect send("rina", "ASSIGN rina 1 3 16").starts_with("ERR sewn ")
    for request in ["UNPICK 16", "MOVE wave 1 3 450,0", "MOVE wave 1 3 45,0"] {
      expect send("rina", request).starts_with("OK ")
    }

    expect first_four_makers("rina") == ["mala", "mala", "শেফালি", "শেফালি"]
  })
}

test "an ASSIGN that races with a slip holds if it was accepted" {
  with_server(() => {
    make_quilt(shared_requests("শেফালি"))
    sign_in("mala", "mala")
    (assigning, _) = simulate(only: [], () => {
      tasks.all(() => send("mala", "ASSIGN mala 3"), () => send("rina", "MOVE wave 1 3 450,0"))
    })

    expect assigning.starts_with("OK 7 ") or assigning == "ERR missing there's no copy 3"
    expect send("rina", "MOVE wave 1 3 45,0").starts_with("OK ")
    third: Text = if assigning.starts_with("OK") { "mala" } else { "শেফালি" }
    expect first_four_makers("rina") == ["mala", "mala", third, "শেফালি"]
  })
}

test "sewn and unsewn rows keep their strokes and their flags through a restart" {
  with_server(() => {
    make_quilt(field_requests)
    sign_in("mala", "mala")
    expect send("rina", "ASSIGN mala 2-4").starts_with("OK ")
    expect send("mala", "SEW 2").starts_with("OK ")
    expect send("rina", "DRAW box red 0,-20 0,-50").starts_with("OK ")
    power_loss()
    start([])
    sign_in("after", "mala")
    expect send("after", "SHOW 2") == "OK 9 1\nstroke 1 white -100,-40 100,-40"
    expect send("after", "SHOW 4")
      == "OK 9 2\nstroke 1 white -100,0 -23,0\nstroke 2 white 23,0 100,0"
    expect send("after", "FLAGS") == "OK 9 1\noverlap 1 2"

    expect send("after", "UNPICK field").starts_with("OK ")
    expect send("after", "SHOW 2")
      == "OK 10 2\nstroke 1 white -100,-40 -3,-40\nstroke 2 white 3,-40 100,-40"
    expect send("after", "FLAGS") == "OK 10 0"
  })
}

test "a row that's sewn as a motif is drawn across it is either cut first or flagged" {
  with_server(() => {
    make_quilt(field_requests)
    sign_in("mala", "mala")
    (sewing, _) = simulate(only: [], () => {
      tasks.all(() => send("rina", "SEW 2"), () => send("mala", "DRAW box red 0,-20 0,-50"))
    })

    (row, flags) = (send("rina", "SHOW 2"), send("rina", "FLAGS"))
    if sewing.starts_with("OK 7 ") {
      expect row == "OK 8 1\nstroke 1 white -100,-40 100,-40" and flags == "OK 8 1\noverlap 1 2"
    } else {
      expect row == "OK 8 2\nstroke 1 white -100,-40 -3,-40\nstroke 2 white 3,-40 100,-40"
      expect flags == "OK 8 0"
    }
  })
}

test "a watcher hears of a ground, and a request about one that's refused changes nothing" {
  with_server(() => {
    make_quilt(field_requests)
    sign_in("mala", "mala")
    _ = send("mala", "WATCH")
    expect send("rina", "GROUND top white -10,41 15,150 10 UPRIGHT").starts_with("OK 7 ")
    expect receive("mala").starts_with("NEWS 7 rina place quilt copies=9 stitches=247 ")
    expect send("rina", "SEW 4").starts_with("OK 8 ")

    questions = ["DESIGN", "COPIES", "SHOW 2", "THREAD"]
    before = questions.map(question => send("rina", question))
    for request in ["GROUND g white 100,40 120,60 5", "ASSIGN mala 2-5", "REMOVE PLACEMENT field"] {
      expect send("rina", request).starts_with("ERR ")
    }

    expect questions.map(question => send("rina", question)) == before
  })
}

test "a watcher hears of another member's slide, and it survives a restart" {
  with_server(() => {
    make_quilt(flower_requests)
    expect send("rina", "ASSIGN mala 2-3").starts_with("OK 7 ")
    _ = send("rina", "WATCH")
    sign_in("sufia", "sufia")
    totals = "quilt copies=20 stitches=260 thread=3300 overlap=0 crowded=0 outside=0 bare=0"
    expect send("sufia", "RADIUS flower 40") == "OK 8 1\n{totals}"
    expect receive("rina") == "NEWS 8 sufia slide {totals}\n"

    power_loss()
    start([])
    sign_in("after", "mala")
    expect send("after", "COPIES").lines()[1..3] == [
      "copy 1 flower at=0,40 turn=0.0 mirrored=no maker=rina sewn=no",
      "copy 2 flower at=-40,0 turn=90.0 mirrored=yes maker=mala sewn=no",
    ]

    expect send("after", "SHOW 2") == "OK 8 1\nstroke 1 red -40,10 -60,0 -40,-10 -40,10"
    expect send("after", "DESIGN").lines().has("ring flower bud 0,0 40 4 0 mirrored")
  })
}

test "a slide that's refused changes nothing, even if it gets partway" {
  with_server(() => {
    make_quilt(flower_requests)
    expect send("rina", "SEW 4 20").starts_with("OK 7 ")
    questions = ["STATUS", "DESIGN", "COPIES", "FLAGS"]
    before = questions.map(question => send("rina", question))
    for (request, reason) in [
      ("RADIUS flower 40", "sewn"),
      ("INSET edge 30", "sewn"),
      ("INSET tips 150", "cramped"),
      ("RADIUS edge 5", "bad"),
      ("RADIUS bud 5", "missing"),
      ("AT 5 INSET tips 40", "stale"),
    ] {
      expect send("rina", request).starts_with("ERR {reason} ")
    }

    expect questions.map(question => send("rina", question)) == before
  })
}

test "a slide that races with a SEW either comes first or is refused" {
  with_server(() => {
    make_quilt(flower_requests)
    sign_in("mala", "mala")
    (sewing, sliding) = simulate(only: [], () => {
      tasks.all(() => send("rina", "SEW 1"), () => send("mala", "RADIUS flower 40"))
    })

    listed = send("rina", "COPIES").lines()[1]
    if sewing.starts_with("OK 7 ") {
      expect sliding == "ERR sewn copy 1 is sewn" and listed.contains(" at=0,11 ")
    } else {
      expect sliding.starts_with("OK 7 ") and listed.contains(" at=0,40 ")
    }

    expect listed.ends_with(" sewn=yes")
  })
}

// Leaves out the first line of each reply, which has the revision.
fn read_over(connection: Str) -> List<Text> {
  read_quilt(question => send(connection, question).lines()[1..].map(line => "{line}"))
}

test "a slip is put right after questions, refusals and a restart, and a watcher hears of it" {
  (slip, back) = each(
    ("MOVE 1 1 3 -170,-140", "MOVE 1 1 3 -169,-141"),
    ("MOVE 5 1 3 600,-140", "MOVE 5 1 3 -60,-140"),
    ("CLOTH 280 300", "CLOTH 400 300"),
  )
  with_server(() => {
    make_quilt(bud_requests)
    before = read_over("rina")
    expect send("rina", slip).starts_with("OK 7 ")
    expect read_over("rina") != before
    expect send("rina", "CLOTH 100 100").starts_with("ERR cramped ")
    expect send("rina", "AT 6 {back}").starts_with("ERR stale ")

    power_loss()
    start([])
    sign_in("watcher", "rina")
    _ = send("watcher", "WATCH")
    sign_in("mala", "mala")
    expect send("mala", back).starts_with("OK 8 ")
    expect receive("watcher").starts_with("NEWS 8 mala ")
    expect read_over("mala") == before
  })
}

test "a slip that's put right as another change is made is undone just if that comes second" {
  with_server(() => {
    make_quilt(bud_requests)
    sign_in("mala", "mala")
    expect send("rina", "MOVE 5 1 3 -50,-140").starts_with("OK 7 ")
    (moving, _) = simulate(only: [], () => {
      tasks.all(() => send("rina", "MOVE 5 1 3 -60,-140"), () => send("mala", "CLEARANCE 3"))
    })

    x = if moving.starts_with("OK 8 ") { 15 } else { 12 }
    expect send("rina", "SHOW bud") == "OK 9 1\nstroke 1 red -15,0 0,20 {x},0 -15,0"
  })
}

test "a watcher hears who made each change, and a word for what it was" {
  with_server(() => {
    make_quilt(bud_requests)
    sign_in("mala", "mala")
    _ = send("mala", "WATCH")
    for (request, news) in [
      ("CLOTH 400 300", "7 rina cloth"),
      ("STITCH 5", "8 rina stitch"),
      ("CLEARANCE 3", "9 rina clearance"),
      ("COLOR blue #0000ff", "10 rina color"),
      ("MOTIF dot blue 0,0 1,1", "11 rina motif"),
      ("REMOVE MOTIF dot", "12 rina remove"),
      ("SEW 1", "13 rina sew"),
      ("UNPICK 1", "14 rina unpick"),
    ] {
      totals = send("rina", request).lines().last() else panic("a reply has a line")
      expect receive("mala") == "NEWS {news} {totals}\n"
    }
  })
}

test "a member who has left keeps her sewn work, and can unpick it once she's back" {
  with_server(() => {
    make_quilt(bud_requests)
    sign_in("mala", "mala")
    expect send("mala", "SEW 6").starts_with("OK 7 ")

    start(["MEMBERS=rina:secret-token-of-rina"])
    sign_in("alone", "rina")
    expect send("alone", "MAKERS").lines().has("maker mala stitches=17 left=0")
    for (request, reason) in [
      ("UNPICK 6", "denied"),
      ("ASSIGN mala 7", "missing"),
      ("ASSIGN rina 6", "sewn"),
      ("REMOVE PLACEMENT edge", "sewn"),
      ("CLOTH 400 300", "sewn"),
    ] {
      expect send("alone", request).starts_with("ERR {reason} ")
    }

    start([all_members])
    sign_in("back", "mala")
    expect send("back", "UNPICK 6").starts_with("OK 8 2\nmarked 1\n")
  })
}

// Sends these bytes and then nothing, and expects to be cut off after just this long.
fn expect_cut_off(connection: Str, bytes: Str, limit: Duration) {
  early = write_bytes(connection, bytes, limit - 2s)
  expect early.bytes() == "" and not early.is_closed()

  late = write_bytes(connection, "", 4s)
  expect late.bytes() == "BYE the connection was silent for too long\n" and late.is_closed()
}

test "a connection is closed after a silent minute, and a watcher after two in the middle of a line" {
  with_server(() => {
    expect_cut_off("stranger", "", 1m)

    sign_in("watcher", "mala")
    expect send("watcher", "WATCH").starts_with("OK 0 ")
    expect_cut_off("watcher", "COLOR red", 2m)
    expect send("after", "HELLO secret-token-of-rina") == "OK 0 1\nwelcome rina"
  })
}

test "a mistake is explained, but a line that isn't a command closes the connection" {
  with_server(() => {
    sign_in("a", "rina")
    expect send("a", "COLOR red") == "ERR bad write COLOR name #rrggbb"
    expect send("a", "COLOR red #12345") == "ERR bad write a shade as #rrggbb"

    reply = write_bytes("a", "EHLO\nCOLOR red #ff0000\n", 1s)
    expect reply.bytes() == "ERR unknown that isn't a command\n"
    expect reply.is_closed()
    sign_in("b", "rina")
    expect send("b", "COLOR red #ff0000").starts_with("OK 1 1\n")
  })
}

test "each change in a batch is confirmed once it's saved, without waiting for the rest" {
  with_server(() => {
    draw_flower()
    set_disk_fault(:slow(2s))
    batch: List<Text> = List.filled_by(20, i => "DRAW petal red 0,0 5,{i}\n")
    first = write_bytes("rina", batch.join(""), 10s).bytes().utf8_lossy()
    expect first.starts_with("OK 4 2\nstroke 2\n") and first.lines().size == 3
    expect write_bytes("rina", "", 10s).bytes().starts_with("OK 5 2\nstroke 3\n")
  })
}

test "a shutdown doesn't wait for an idle client" {
  with_server(() => {
    sign_in("a", "rina")
    since = checkpoint()
    send_sigterm()
    expect since.exit_codes() == [0]
    expect checkpoint().at - since.at < 1000
  })
}

test "a watcher hears of each change, however long she's been silent, but not of a refused one" {
  with_server(() => {
    draw_flower()
    sign_in("watcher", "mala")
    expect send("watcher", "\nWATCH").starts_with("OK 3 1\nquilt copies=4 ")
    wait(2h)

    sign_in("editor", "rina")
    expect send("editor", "MOVE 1 1 1 0,-30").starts_with("OK 4 ")
    expect receive("watcher")
      == "NEWS 4 rina edit quilt copies=4 stitches=84 thread=800 overlap=6 crowded=0 outside=0 bare=0\n"

    expect send("editor", "ERASE 1 1").starts_with("ERR used ")
    expect receive("watcher") == ""
    expect send("watcher", "SHOW 3") == "OK 4 1\nstroke 1 red 0,30 0,-70"
  })
}

test "when members draw at once, no stroke is lost, and they all end up seeing the same" {
  with_server(() => {
    draw_flower()
    simulate(only: [], () => {
      for i in 0..3 {
        sign_in("client-{i}", "mala")
        _ = send("client-{i}", "WATCH")
      }

      heard = tasks.map_index(3, i => {
        send("client-{i}", "DRAW {i + 1} red 0,0 {i},9") + "\n" + receive("client-{i}")
      })

      for i in 0..3 {
        expect heard[i].lines().last_where(line => line.starts_with("NEWS"))?.starts_with("NEWS 6 ")
          == true
        expect send("client-{i}", "SHOW {i + 1}").contains(" red 0,0 {i},9")
        expect send("client-{i}", "SHOW petal") == send("rina", "SHOW petal")
      }

      expect send("rina", "SHOW petal").starts_with("OK 6 4\n")
    })
  })
}

test "of two members who draw the same stroke at once, one is refused and leaves no trace" {
  with_server(() => {
    draw_flower()
    sign_in("mala", "mala")
    replies = simulate(only: [], () => {
      tasks.map(["rina", "mala"], member => send(member, "DRAW petal red 0,0 5,5"))
    })

    expect replies.count(reply => reply.starts_with("OK 4 2\nstroke 2\n")) == 1
    expect replies.has("ERR exists there's already such a stroke")
    expect send("mala", "DRAW petal red 0,0 6,6").starts_with("OK 5 2\nstroke 3\n")
  })
}

test "of two changes that were meant for the same revision, only one is made" {
  with_server(() => {
    draw_flower()
    sign_in("mala", "mala")
    expect send("mala", "AT 3 STATUS") == "ERR bad write AT revision command ..."
    (sewing, editing) = simulate(only: [], () => {
      tasks.all(() => send("rina", "AT 3 SEW 1"), () => send("mala", "AT 3 MOVE petal 1 2 0,99"))
    })

    stale = "ERR stale the quilt is at revision 4"
    expect (sewing.starts_with("OK 4 ") and editing == stale)
      or (editing.starts_with("OK 4 ") and sewing == stale)
  })
}

test "a change that's refused partway, or can't be saved, leaves no trace" {
  with_server(() => {
    draw_flower()
    sign_in("mala", "mala")
    _ = send("mala", "WATCH")
    expect send("rina", "ASSIGN mala 4").starts_with("OK 4 ")
    expect receive("mala").starts_with("NEWS 4 rina assign ")
    before = send("mala", "COPIES")

    expect send("rina", "SEW 1 4") == "ERR denied copy 4 is mala's"
    set_disk_fault(:full)
    expect send("rina", "SEW 1") == "ERR down the change may not have been saved"
    expect send("mala", "COPIES") == before
  })
}

// `with_faults` sends the edit while things fail, and returns what came back.
fn expect_saved_whole_or_not_at_all(with_faults: fn(Str) -> Text) {
  with_server(() => {
    draw_flower()
    expect send("rina", "SEW 1").starts_with("OK 4 ")
    reply = with_faults("MOVE petal 1 2 0,100")

    // A save can outlast its connection, and mustn't land between the two reads below.
    if not reply.starts_with("OK") { wait(10s) }

    sign_in("reader", "mala")
    (sibling, status) = (send("reader", "SHOW 3"), send("reader", "STATUS"))
    was_saved = sibling == "OK 5 1\nstroke 1 red 0,-20 0,-120" and status.contains(" stitches=74 ")
    was_dropped = sibling == "OK 4 1\nstroke 1 red 0,-20 0,-70" and status.contains(" stitches=44 ")
    expect was_saved or (was_dropped and not reply.starts_with("OK"))
    expect send("reader", "SHOW 1").ends_with("\nstroke 1 red 0,20 0,70")
  })
}

// This runs many times, each with a different fault: a crash, a power loss, a full disk or a failed
// sync, at each write and sync in turn.
test "whatever fails, an edit and its recount are saved whole or not at all, and sewn work stays" {
  expect_saved_whole_or_not_at_all(request => simulate(() => send("rina", request)))
}

test "an edit is saved whole if its connection is reset during a slow save" {
  expect_saved_whole_or_not_at_all(
    request => simulate(
      replay: "random_fault(step, 1), random_fault(step, 2), random_fault(step, 4), order(3623353472), dice(100532)",
      () => send("rina", request),
    )
  )
}
