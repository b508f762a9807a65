// Runs requests on a plain State, with no server.
import ./commands
import ./protocol
import ./queries
import ./state { State }

// Returns the lines of the reply. As in the server, a refused command's edits are discarded.
pub fn send(edit state: State, line: Str) -> List<Text> {
  respond(edit state, line) catch e { ["ERR {e.reason.name} {e.message}"] }
}

fn respond(edit state: State, line: Str) -> List<Text> {
  match protocol.parse(line) {
    :query(query) => queries.run(state, query)
    :command(command) => {
      var draft = copy state
      lines = commands.run(edit draft, command)
      state = draft
      lines
    }
  }
}

// Sends requests that all have to succeed.
pub fn send_all(edit state: State, lines: [Str]) {
  for line in lines { expect refusal(edit state, line) == "" }
}

// Returns the name of the reason that a request is refused for, or "" if it succeeds.
pub fn refusal(edit state: State, line: Str) -> Text {
  _ = respond(edit state, line) catch e { return e.reason.name }
  ""
}

// A quilt with red and blue thread, and then these changes.
pub fn quilt_after(lines: [Str]) -> State {
  var state = State.new()
  send_all(edit state, ["COLOR red #b3261e", "COLOR blue #27346b"])
  send_all(edit state, lines)
  state
}
