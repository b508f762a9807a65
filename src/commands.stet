// The requests that write. Each one edits a draft of the State, which is discarded if the command
// is rejected, so a command doesn't have to undo its earlier edits.
import ./protocol { Command }
import ./state { State }

// Returns the lines of the reply.
pub fn run(edit state: State, command: Command) -> List<Text> {
  var lines = List<Text>()
  match command {
    :set_cloth(cloth) => state.set_cloth(cloth)
    :set_color(name, rgb) => state.set_color(name, rgb)
    :remove_color(name) => state.remove_color(name)
    :add_motif(name, color, points) => state.add_motif(name, color, points)
    :edit_motif(target, change) => lines.push("stroke {state.edit_motif(target, change)}")
    :remove_motif(name) => state.remove_motif(name)
    :place(name, placement) => state.place(name, placement)
    :remove_placement(name) => state.remove_placement(name)
  }

  state.finish_change()
  lines
}
