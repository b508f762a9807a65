// These tests run the real main on a simulated network, disk and clock.
import server/scenarios { checkpoint, power_loss, send_sigterm, start, write_bytes }

with scenarios

fn with_server(scenario: fn()) {
  scenarios.run(main, settings: ["--listen", "127.0.0.1:8090"], scenario)
}

// Sends a request on the named connection, which stays open, and returns what comes back.
fn send(connection: Str, request: Str) -> Text {
  write_bytes(connection, "{request}\n", 10s).bytes().utf8_lossy().trim_end()
}

test "a confirmed change survives a power failure" {
  with_server(() => {
    expect send("before", "COLOR লাল #b3261e") == "OK 1 0"
    power_loss()
    start([])
    expect send("after", "color indigo #27346b") == "OK 2 0"
  })
}

test "a mistake is explained, but a line that isn't a command closes the connection" {
  with_server(() => {
    expect send("a", "COLOR red") == "ERR bad write COLOR name #rrggbb"
    expect send("a", "COLOR red #12345") == "ERR bad write a shade as #rrggbb"

    reply = write_bytes("a", "EHLO\nCOLOR red #ff0000\n", 1s)
    expect reply.bytes() == "ERR unknown that isn't a command\n"
    expect reply.is_closed()
    expect send("b", "COLOR red #ff0000") == "OK 1 0"
  })
}

test "a shutdown doesn't wait for an idle client" {
  with_server(() => {
    expect send("a", "COLOR red #ff0000") == "OK 1 0"
    since = checkpoint()
    send_sigterm()
    expect since.exit_codes() == [0]
    expect checkpoint().at - since.at < 1000
  })
}
