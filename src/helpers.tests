// Runs requests on a plain State, with no server.
import ./commands
import ./names { Name }
import ./protocol
import ./queries
import ./state { State }

pub const circle: List<Name> = ["rina", "mala", "শেফালি", "sufia"]

// Returns the lines of the reply. As in the server, a refused command's edits are discarded.
pub fn send(edit state: State, line: Str, by: Name = "rina") -> List<Text> {
  respond(edit state, line, by) catch e { ["ERR {e.reason.name} {e.message}"] }
}

fn respond(edit state: State, line: Str, author: Name) -> List<Text> {
  match protocol.parse(line) {
    :watch => panic("WATCH needs a connection")
    :query(query) => queries.run(state, query)
    :command(command, based_on) => {
      state.check_revision(based_on)
      var draft = copy state
      lines = commands.run(edit draft, command, author, circle)
      state = draft
      lines
    }
  }
}

// Sends requests that all have to succeed.
pub fn send_all(edit state: State, lines: [Str]) {
  for line in lines { expect refusal(edit state, line) == "" }
}

// Returns the name of the reason that a request is refused for, or "" if it succeeds.
pub fn refusal(edit state: State, line: Str, by: Name = "rina") -> Text {
  _ = respond(edit state, line, by) catch e { return e.reason.name }
  ""
}

// A new quilt after these requests, and then these changes.
pub fn quilt_of(requests: [Text], lines: [Str] = []) -> State {
  var state = State.new()
  for request in requests { send_all(edit state, [request]) }
  send_all(edit state, lines)
  state
}

// A quilt with red and blue thread, and then these changes.
pub fn quilt_after(lines: [Str]) -> State {
  quilt_of(["COLOR red #b3261e", "COLOR blue #27346b"], lines)
}
