// The requests that only read.
import ./geometry { Pose }
import ./motifs { Stroke }
import ./protocol { Query }
import ./state { State }

// Returns the lines of the reply.
pub fn run(state: State, query: Query) -> List<Text> {
  match query {
    :help => protocol.Verb.all.map(verb => "{verb.usage}")
    :design => design(state)
    :show(name) => state.motif(name).strokes.map(stroke => stroke_line(stroke, geometry.upright))
  }
}

fn design(state: State) -> List<Text> {
  var lines = List<Text>()
  for row in state.colors.all() { lines.push("color {row.key()} #{row.value().rgb.hex(6)}") }
  for row in state.motifs.all() {
    lines.push("motif {row.key()} strokes={row.value().strokes.size}")
  }

  lines
}

fn stroke_line(stroke: Stroke, pose: Pose) -> Text {
  points: List<Text> = stroke.placed(pose).map(point => "{point}")
  "stroke {stroke.number} {stroke.color} {points.join(" ")}"
}
