// Handles one connection. A write gets its reply only once it's safely on disk, and a read sees
// only what's on disk.
import error
import net
import server/listener
import server/rules
import server/saved_state
import ./commands
import ./members { Members }
import ./names { Name }
import ./protocol
import ./queries
import ./rejection { Rejection }
import ./state { database }

const max_hello_size = 1 << 10
const max_line_size = 64 << 10

pub const options: listener.Options = listener.Options {
  idle_timeout: 1m,
  request_read_timeout: 2m,
  shutdown_timeout: 4s,
  files_per_connection: 0,
  memory_per_connection: 2 * max_line_size,
}

// A member who has signed in.
type Session {
  member: Name,
  announced: Size? = none,  // After WATCH, the last revision that she's been told of.
}

pub fn handle_connection(edit connection: listener.Connection, circle: Members) {
  // **Members only.** The quilt is neither read nor changed for anyone who hasn't signed in, and a
  // command is run in her own name.
  claim before saved_state.Database.state(_) { Members.sign_in returned _ }
  claim before saved_state.Database.watch(_, _) { Members.sign_in returned _ }
  claim before saved_state.Database.change(_, _, _) { Members.sign_in returned _ }
  claim before Session.respond(session, _, _, _) {
    any Members.sign_in(_, _, _) returned name { name == session.member }
  }

  // Anyone else gets a fixed refusal, which can't depend on the quilt or on anyone's token.
  claim before listener.Connection.send(_, bytes) {
    Members.sign_in returned _ or is_turned_away(bytes)
  }

  connection.mark_idle()
  hello = connection.read_line(max_hello_size)
  member = circle.sign_in(connection.socket, protocol.parse_hello(hello)) catch rejection {
    return connection.send(refusal(rejection))
  }

  connection.send(success(database.state().revision, ["welcome {member}"]))
  var session = Session { member }
  loop {
    line = session.next_line(edit connection)
    if line.trim().is_empty() { continue }

    // The listener holds replies back while more requests are waiting, and this one may be slow.
    connection.flush()
    reply = session.respond(edit connection, line, circle) catch e {
      match e {
        Rejection(rejection) => {
          // The client may be speaking another protocol, so its later lines mustn't run.
          if rejection.reason is :unknown { return connection.send(refusal(rejection)) }
          refusal(rejection)
        }
        listener.EndReason(reason) => fail reason
        error.Error(failure) => {
          Log.line("can't save a change: {failure}")
          return connection.send("ERR down the change may not have been saved\n")
        }
      }
    }

    connection.send(reply)
  }
}

spec fn is_turned_away(reply: [u8]) -> Bool {
  reply == "ERR denied begin with HELLO and your token\n"
    or reply == "ERR denied no member has that token\n"
    or reply == "ERR denied there have been too many wrong tokens, so try later\n"
}

// Waits for a request, and meanwhile tells a watcher of each new revision. One who falls behind
// skips ahead to the latest, so nothing piles up for her, and she holds up nobody else.
fn Session.next_line(edit self, edit connection: listener.Connection) -> List<u8> {
  // A watcher may only listen. TCP keepalive drops a dead one.
  connection.idle_timeout = if @announced is none { 30m } else { forever }
  loop {
    if @take_news() is some(line) { connection.send(line) }

    connection.mark_idle()  // A shutdown doesn't wait for a connection that is between requests.
    announced = @announced else return connection.read_line(max_line_size)
    news = database.watch(state => state.revision != announced) catch _ {
      fail listener.EndReason.aborted
    }

    return connection.read_line_or(max_line_size, news.key, () => news.is_due()) else continue
  }
}

fn Session.take_news(edit self) -> Text? {
  state = database.state()
  if @announced is none or @announced == state.revision { return none }
  change = state.latest else panic("a new revision comes from a change")
  @announced = state.revision
  "NEWS {state.revision} {change.author} {change.action} {queries.status_line(state)}\n"
}

fn Session.respond(
  edit self,
  edit connection: listener.Connection,
  line: [u8],
  circle: Members,
) -> Text {
  claim before commands.run(_, _, author, _) { author == old @member }

  match protocol.parse(line) {
    :watch => {
      state = database.state()
      @announced = state.revision
      success(state.revision, [queries.status_line(state)])
    }
    :query(query) => {
      connection.reserve_memory(queries.memory_needed(database.state(), query))
      state = database.state()
      success(state.revision, queries.run(state, query))
    }
    :command(command, based_on) => database.change(rules.no_caller(), (state, _) => {
      state.check_revision(based_on)
      lines = commands.run(edit state, command, @member, circle.names)
      success(state.revision, lines)
    })
  }
}

fn success(revision: Size, lines: [Text]) -> Text {
  var reply: Text = "OK {revision} {lines.size}\n"
  for line in lines { reply.add("{line}\n") }
  reply
}

fn refusal(rejection: Rejection) -> Text { "ERR {rejection.reason.name} {rejection.message}\n" }

// The listener calls this whenever a connection ends, unless handle_connection returned normally.
pub fn send_goodbye(socket: net.Conn, reason: listener.EndReason) {
  match reason {
    :full => _ = Net.write(socket, "BYE the server is full\n")
    :draining => _ = Net.write(socket, "BYE the server is stopping\n")
    :idle => _ = Net.write(socket, "BYE the connection was silent for too long\n")
    :too_long => _ = Net.write(socket, "BYE that line is too long\n")
    :stopped(_) | :closed | :aborted => {}
  }
}
