// After each change the whole quilt is counted and checked afresh, so nothing here can be stale.
import ./crowding { Contact, Outline }
import ./layouts { Side }
import ./names { Name }
import ./rejection { Rejection }
import ./shapes { Stretch }
import ./state { CopyId, Figure, State }
import ./work

const max_points = 250_000  // In all of the copies together.

// Something for the designers to look at.
pub type Flag =
  | clash(contact: Contact, first: CopyId, second: CopyId)
  | outside(CopyId)  // Some of it is off the cloth.
  // No whole motif fits this part of a border.
  | bare(placement: Name, side: Side, stretch: Stretch)

// Thread is in millimeters.
pub data Survey {
  copies: Int = 0,
  points: Int = 0,
  stitches: Int = 0,
  thread: Int = 0,
  flags: List<Flag> = [],
}

pub fn of(state: State) -> Survey {
  claim if succeeds { state.is_counted_by(result) }

  figures = state.figures()
  points = figures.sum(figure => figure.motif.point_count())
  check_points(points)

  jobs = state.jobs()
  Survey {
    copies: figures.size,
    points,
    stitches: work.stitches_by_maker(jobs).total,
    thread: work.thread_by_color(jobs).total,
    flags: copy_flags(state, figures.filter(figure => may_be_flagged(figure)))
      + border_flags(state),
  }
}

pub fn check_points(points: Int) {
  if points > max_points {
    fail Rejection(:full, "the most is {max_points} points in all of the copies together")
  }
}

// An unsewn row has just been cut to keep clear of everything, and to stay on the cloth.
fn may_be_flagged(figure: Figure) -> Bool {
  not figure.instance.is_row() or (figure.instance.is_sewn() and figure.motif.strokes.size > 0)
}

fn copy_flags(state: State, figures: [Figure]) -> List<Flag> {
  outlines = figures.map(figure => Outline(figure.lines(), figure.instance.is_row()))

  var flags = List<Flag>()
  for clash in crowding.find(outlines, state.clearance) {
    flags.push(:clash(clash.contact, figures[clash.first].id, figures[clash.second].id))
  }

  for i, outline in outlines {
    if not outline.is_within(state.cloth.width, state.cloth.height) {
      flags.push(:outside(figures[i].id))
    }
  }

  flags
}

fn border_flags(state: State) -> List<Flag> {
  var flags = List<Flag>()
  for (name, placement) in state.placements.all().to_list() {
    :border(border) = placement.layout else continue
    spots = state.copies_in(name).map(((_, instance)) => instance.spot)
    for side in Side.all {
      for stretch in border.bare_stretches(state.cloth, side, spots) {
        flags.push(:bare(name, side, stretch))
      }
    }
  }

  flags
}
