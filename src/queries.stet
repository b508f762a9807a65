// The requests that only read.
import ./geometry { Pose }
import ./layouts { Placement }
import ./motifs { Motif }
import ./names { Name }
import ./picture
import ./protocol { Query }
import ./state { CopyId, Instance, State }
import ./surveys { Flag }
import ./work { Job, Shares }

// Returns the lines of the reply.
pub fn run(state: State, query: Query) -> List<Text> {
  // SHOW gives the strokes that a copy shows, in that copy's own pose.
  claim if succeeds and query is :show(:instance(id)) {
    state.copies.row(id) is some(instance)
      and state.shown(id, instance) is some(motif)
      and result == stroke_lines(motif, instance.spot.pose)
  }

  // MAKERS and THREAD end with the same totals that STATUS gives.
  claim if succeeds and state.is_counted() and query is :makers {
    has_total(result, "stitches", state.survey.stitches)
  }

  claim if succeeds and state.is_counted() and query is :thread {
    has_total(result, "mm", state.survey.thread)
  }

  claim if succeeds and query is :status {
    result[0].starts_with(
      "quilt copies={state.survey.copies} stitches={state.survey.stitches} thread={state.survey.thread} "
    )
  }

  match query {
    :help => protocol.Verb.all.map(verb => "{verb.usage}")
    :status => [status_line(state)]
    :design => design(state)
    :copies(none) => state.copies.all().to_list().map(((id, instance)) => copy_line(id, instance))
    :copies(some(name)) => {
      _ = state.placement(name)
      state.copies_in(name).map(((id, instance)) => copy_line(id, instance))
    }
    :show(:motif(name)) => stroke_lines(state.motif(name), geometry.upright)
    :show(:instance(id)) => {
      instance = state.instance(id)
      stroke_lines(state.motif_of(id, instance), instance.spot.pose)
    }
    :flags => state.survey.flags.map(flag => flag_line(flag))
    :thread => thread_lines(state)
    :makers => maker_lines(state)
    :picture => picture.draw(state)
  }
}

// Returns about how many bytes it may take to build a query's reply.
pub fn memory_needed(state: State, query: Query) -> Int {
  match query {
    :help | :status | :show(_) => 0
    :design => 500 * (state.colors.size() + state.motifs.size() + state.placements.size())
    :flags => 200 * state.survey.flags.size
    :copies(_) => 1_000 * state.survey.copies
    :thread | :makers | :picture => 1_000 * state.survey.copies + 200 * state.survey.points
  }
}

pub fn status_line(state: State) -> Text {
  survey = state.survey
  "quilt copies={survey.copies} stitches={survey.stitches} thread={survey.thread}"
    + " overlap={survey.flags.count(flag => flag is :clash(:overlap, _, _))}"
    + " crowded={survey.flags.count(flag => flag is :clash(:crowded, _, _))}"
    + " outside={survey.flags.count(flag => flag is :outside(_))}"
    + " bare={survey.flags.count(flag => flag is :bare(_, _, _))}"
}

fn flag_line(flag: Flag) -> Text {
  match flag {
    :clash(contact, first, second) => "{contact.name} {first} {second}"
    :outside(id) => "outside {id}"
    :bare(placement, side, stretch) => "bare {placement} {side.name} {stretch.from} {stretch.to}"
  }
}

fn thread_lines(state: State) -> List<Text> {
  claim if state.is_counted() { has_total(result, "mm", state.survey.thread) }

  jobs = state.jobs()
  share_lines("thread", "mm", work.thread_by_color(jobs), work.thread_by_color(not_done(jobs)))
}

fn maker_lines(state: State) -> List<Text> {
  claim if state.is_counted() { has_total(result, "stitches", state.survey.stitches) }

  jobs = state.jobs()
  (whole, left) = (work.stitches_by_maker(jobs), work.stitches_by_maker(not_done(jobs)))
  share_lines("maker", "stitches", whole, left)
}

fn not_done(jobs: [Job]) -> List<Job> { jobs.filter(job => not job.is_done) }

spec fn has_total(lines: [Text], unit: Str, total: Int) -> Bool {
  lines.last() is some(line) and line.starts_with("total {unit}={total} left=")
}

// Lists each name's share of all the work, and of the work that's left.
fn share_lines(kind: Str, unit: Str, whole: Shares, left: Shares) -> List<Text> {
  claim has_total(result, unit, whole.total)

  var lines = List<Text>()
  for name in whole.by_name.keys().sorted() {
    lines.push("{kind} {name} {unit}={whole.of(name)} left={left.of(name)}")
  }

  lines.push("total {unit}={whole.total} left={left.total}")
  lines
}

fn design(state: State) -> List<Text> {
  var lines: List<Text> = [
    "cloth {state.cloth.width} {state.cloth.height}",
    "stitch {state.stitch}",
    "clearance {state.clearance}",
  ]
  for entry in state.colors.all() {
    lines.push("color {entry.key()} #{entry.value().rgb.hex(6)}")
  }

  for entry in state.motifs.all() {
    lines.push("motif {entry.key()} strokes={entry.value().strokes.size}")
  }

  for entry in state.placements.all() { lines.push(placement_line(entry.key(), entry.value())) }
  lines
}

// This is the request that made the placement.
fn placement_line(name: Name, placement: Placement) -> Text {
  (kind, measures): (Str, Text) = match placement.layout {
    :ring(ring) => ("ring", "{ring.center} {ring.radius} {ring.count} {ring.start}")
    :corners(inset) => ("corners", "{inset}")
    :border(border) => ("border", "{border.inset} {border.margin} {border.gap}")
    :ground(ground) => {
      line: Text = "ground {name} {ground.color} {ground.low} {ground.high} {ground.spacing}"
      return if ground.is_upright { "{line} upright" } else { line }
    }
  }

  motif = placement.motif else panic("only a ground has no motif")
  "{kind} {name} {motif} {measures}{if placement.is_mirrored { " mirrored" } else { "" }}"
}

fn copy_line(id: CopyId, instance: Instance) -> Text {
  pose = if instance.spot.seat is :row(row) { row.heading() } else { instance.spot.pose }
  tenths = pose.turn.tenths()
  "copy {id} {instance.placement} at={pose.origin} turn={tenths / 10}.{tenths % 10}"
    + " mirrored={yes_or_no(pose.is_mirrored)} maker={instance.maker}"
    + " sewn={yes_or_no(instance.is_sewn())}"
}

fn yes_or_no(answer: Bool) -> Str {
  if answer { "yes" } else { "no" }
}

fn stroke_lines(motif: Motif, pose: Pose) -> List<Text> {
  motif.strokes.map(stroke => {
    points: List<Text> = stroke.placed(pose).map(point => "{point}")
    "stroke {stroke.number} {stroke.color} {points.join(" ")}"
  })
}
