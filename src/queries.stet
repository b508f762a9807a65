// The requests that only read.
import ./geometry { Pose }
import ./layouts { Placement }
import ./motifs { Stroke }
import ./names { Name }
import ./protocol { Query }
import ./state { CopyId, Instance, State }
import ./work { Shares }

// Returns the lines of the reply.
pub fn run(state: State, query: Query) -> List<Text> {
  match query {
    :help => protocol.Verb.all.map(verb => "{verb.usage}")
    :status => [status_line(state)]
    :design => design(state)
    :copies(none) => state.copies.all().to_list().map(((id, instance)) => copy_line(id, instance))
    :copies(some(name)) => {
      _ = state.placement(name)
      state.copies_in(name).map(((id, instance)) => copy_line(id, instance))
    }
    :show(target) => {
      (name, pose) = state.resolve(target)
      state.motif(name).strokes.map(stroke => stroke_line(stroke, pose))
    }
    :thread => share_lines("thread", "mm", work.thread_by_color(state.jobs()))
    :makers => share_lines("maker", "stitches", work.stitches_by_maker(state.jobs()))
  }
}

pub fn status_line(state: State) -> Text {
  survey = state.survey
  "quilt copies={survey.copies} stitches={survey.stitches} thread={survey.thread}"
}

fn share_lines(kind: Str, unit: Str, shares: Shares) -> List<Text> {
  var lines = List<Text>()
  for name in shares.by_name.keys().sorted() {
    lines.push("{kind} {name} {unit}={shares.of(name)}")
  }

  lines.push("total {unit}={shares.total}")
  lines
}

fn design(state: State) -> List<Text> {
  var lines: List<Text> = [
    "cloth {state.cloth.width} {state.cloth.height}",
    "stitch {state.stitch}",
  ]
  for row in state.colors.all() { lines.push("color {row.key()} #{row.value().rgb.hex(6)}") }
  for row in state.motifs.all() {
    lines.push("motif {row.key()} strokes={row.value().strokes.size}")
  }

  for row in state.placements.all() { lines.push(placement_line(row.key(), row.value())) }
  lines
}

// This is the request that made the placement.
fn placement_line(name: Name, placement: Placement) -> Text {
  (kind, measures): (Str, Text) = match placement.layout {
    :ring(ring) => ("ring", "{ring.center} {ring.radius} {ring.count} {ring.start}")
    :corners(inset) => ("corners", "{inset}")
    :border(border) => ("border", "{border.inset} {border.margin} {border.gap}")
  }

  "{kind} {name} {placement.motif} {measures}{if placement.is_mirrored { " mirrored" } else { "" }}"
}

fn copy_line(id: CopyId, instance: Instance) -> Text {
  pose = instance.spot.pose
  "copy {id} {instance.placement} at={pose.origin} turn={pose.turn.degrees().to_fixed(1)}"
    + " mirrored={yes_or_no(pose.is_mirrored)} maker={instance.maker}"
}

fn yes_or_no(answer: Bool) -> Str {
  if answer { "yes" } else { "no" }
}

fn stroke_line(stroke: Stroke, pose: Pose) -> Text {
  points: List<Text> = stroke.placed(pose).map(point => "{point}")
  "stroke {stroke.number} {stroke.color} {points.join(" ")}"
}
