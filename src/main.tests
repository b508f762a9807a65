// These tests run the real main on a simulated network, disk and clock.
import server/scenarios { checkpoint, power_loss, send_sigterm, start, write_bytes }

with scenarios

const circle =
  "MEMBERS=rina:secret-token-of-rina,mala:secret-token-of-mala,শেফালি:secret-token-of-shefali"

fn with_server(scenario: fn()) {
  scenarios.run(main, settings: [circle, "--listen", "127.0.0.1:8090"], scenario)
}

// Sends a request on the named connection, which stays open, and returns what comes back.
fn send(connection: Str, request: Str) -> Text {
  write_bytes(connection, "{request}\n", 10s).bytes().utf8_lossy().trim_end()
}

fn sign_in(connection: Str, member: Str) {
  expect send(connection, "HELLO secret-token-of-{member}").ends_with("\nwelcome {member}")
}

test "a stranger can neither see nor change anything" {
  with_server(() => {
    for (line, refusal) in [
      ("COLOR red #ff0000", "ERR denied begin with HELLO and your token\n"),
      ("HELLO", "ERR denied begin with HELLO and your token\n"),
      ("HELLO secret-token-of-nobody", "ERR denied no member has that token\n"),
    ] {
      reply = write_bytes(line, "{line}\nCOLOR red #ff0000\n", 1s)
      expect reply.bytes() == refusal
      expect reply.is_closed()
    }

    expect send("member", "hello secret-token-of-shefali") == "OK 0 1\nwelcome শেফালি"
  })
}

test "a confirmed change survives a power failure" {
  with_server(() => {
    sign_in("before", "rina")
    expect send("before", "COLOR লাল #b3261e").starts_with("OK 1 1\n")
    power_loss()
    start([])
    sign_in("after", "mala")
    expect send("after", "color indigo #27346b").starts_with("OK 2 1\n")
  })
}

test "a mistake is explained, but a line that isn't a command closes the connection" {
  with_server(() => {
    sign_in("a", "rina")
    expect send("a", "COLOR red") == "ERR bad write COLOR name #rrggbb"
    expect send("a", "COLOR red #12345") == "ERR bad write a shade as #rrggbb"

    reply = write_bytes("a", "EHLO\nCOLOR red #ff0000\n", 1s)
    expect reply.bytes() == "ERR unknown that isn't a command\n"
    expect reply.is_closed()
    sign_in("b", "rina")
    expect send("b", "COLOR red #ff0000").starts_with("OK 1 1\n")
  })
}

test "a shutdown doesn't wait for an idle client" {
  with_server(() => {
    sign_in("a", "rina")
    since = checkpoint()
    send_sigterm()
    expect since.exit_codes() == [0]
    expect checkpoint().at - since.at < 1000
  })
}
