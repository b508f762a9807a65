// Handles one connection. A write gets its reply only once it's safely on disk, and a read sees
// only what's on disk.
import error
import net
import server/listener
import server/rules
import ./commands
import ./members { Members }
import ./names { Name }
import ./protocol
import ./queries
import ./rejection { Rejection }
import ./state { database }

const max_hello_size = 1 << 10
const max_line_size = 64 << 10

pub const options: listener.Options = listener.Options {
  idle_timeout: 1m,
  request_read_timeout: 2m,
  shutdown_timeout: 4s,
  files_per_connection: 0,
}

pub fn handle_connection(edit connection: listener.Connection, circle: Members) {
  connection.mark_idle()
  hello = connection.read_line(max_hello_size)
  member = circle.sign_in(connection.socket, protocol.parse_hello(hello)) catch rejection {
    return connection.send(refusal(rejection))
  }

  connection.send(success(database.state().revision, ["welcome {member}"]))
  connection.idle_timeout = 30m
  loop {
    connection.mark_idle()  // A shutdown doesn't wait for a connection that is between requests.
    line = connection.read_line(max_line_size)
    reply = respond(line, member, circle) catch e {
      match e {
        Rejection(rejection) => {
          // The client may be speaking another protocol, so its later lines mustn't run.
          if rejection.reason is :unknown { return connection.send(refusal(rejection)) }
          refusal(rejection)
        }
        error.Error(failure) => {
          Log.line("can't save a change: {failure}")
          return connection.send("ERR down the change may not have been saved\n")
        }
      }
    }

    connection.send(reply)
  }
}

fn respond(line: [u8], member: Name, circle: Members) -> Text {
  match protocol.parse(line) {
    :query(query) => {
      state = database.state()
      success(state.revision, queries.run(state, query))
    }
    :command(command) => database.change(rules.no_caller(), (state, _) => {
      lines = commands.run(edit state, command, member, circle.names)
      success(state.revision, lines)
    })
  }
}

fn success(revision: Size, lines: [Text]) -> Text {
  var reply: Text = "OK {revision} {lines.size}\n"
  for line in lines { reply.add("{line}\n") }
  reply
}

fn refusal(rejection: Rejection) -> Text { "ERR {rejection.reason.name} {rejection.message}\n" }

// The listener calls this whenever a connection ends, unless handle_connection returned normally.
pub fn send_goodbye(socket: net.Conn, reason: listener.EndReason) {
  match reason {
    :full => _ = Net.write(socket, "BYE the server is full\n")
    :draining => _ = Net.write(socket, "BYE the server is stopping\n")
    :idle => _ = Net.write(socket, "BYE the connection was silent for too long\n")
    :too_long => _ = Net.write(socket, "BYE that line is too long\n")
    :stopped(_) | :closed | :aborted => {}
  }
}
