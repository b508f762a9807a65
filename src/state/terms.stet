// The terms in which the claims about the quilt are stated. None of this runs.
// `table.row(key)` is the store's name for a table's entry. Any other row is a row of stitches.
part of state

// ## Sewn work

// The strokes that a copy shows: those that were sewn, or else its placement's motif as it is now.
// A ground has no motif, so there they're those of the row's latest cut.
pub spec fn State.shown(self, id: CopyId, instance: Instance) -> Frozen<Motif>? {
  if instance.sewn is not none { return instance.sewn }
  placement = @placements.row(instance.placement) else return none
  if placement.motif is none { @cuts.row(id) } else { @repeated_in(placement) }
}

spec fn State.repeated_in(self, placement: Placement) -> Frozen<Motif>? {
  name = placement.motif else return none
  @motifs.row(name)
}

// Every copy that was sewn is just as it was.
pub spec fn keeps_sewn(before: Copies, after: Copies) -> Bool {
  every id: CopyId {
    if before.row(id) is some(was) and was.sewn is not none { identical(after.row(id), some(was)) }
  }
}

// Every copy that wasn't in this placement is just as it was.
spec fn keeps_others(before: Copies, after: Copies, placement: Name) -> Bool {
  every id: CopyId {
    if before.row(id) is some(was) and was.placement != placement {
      identical(after.row(id), some(was))
    }
  }
}

// A copy is this maker's, and she has named it or its placement.
pub spec fn is_chosen(
  id: CopyId,
  instance: Instance,
  selections: [Selection],
  maker: Name,
) -> Bool {
  instance.maker == maker
    and (has_number(selections, id) or selections.has(:placement(instance.placement)))
}

// A copy is named by its number, or by a range that has it.
spec fn has_number(selections: [Selection], id: CopyId) -> Bool {
  any selection in selections {
    selection is :numbers(first, last) and first <= Int(id) <= last
  }
}

// ## Edits

// The motif that a target stands for, and the pose in which it shows that motif.
pub spec fn State.view(self, target: Target) -> (Name, Pose)? {
  match target {
    :motif(name) => (name, geometry.upright)
    :instance(id) => {
      instance = @copies.row(id) else return none
      placement = @placements.row(instance.placement) else return none
      name = placement.motif else return none
      if instance.sewn is none and not instance.is_row() {
        (name, instance.spot.pose)
      } else {
        none
      }
    }
  }
}

// SHOW of this target has that point of that stroke at this millimeter.
spec fn State.shows_point(self, target: Target, stroke: Int, position: Int, at: Point) -> Bool {
  @view(target) is some((name, pose))
    and @motifs.row(name) is some(motif)
    and motif.shows_point(stroke, position, pose, at)
}

// This is a DRAW of a stroke that SHOW of its target already has.
pub spec fn State.is_redrawn(self, target: Target, stroke_edit: motifs.Edit) -> Bool {
  stroke_edit is :draw(color, points)
    and @view(target) is some((name, pose))
    and @motifs.row(name) is some(motif)
    and motif.shows_stroke(color, points, pose)
}

// The target's motif has had just this edit, as it's seen there. A MOVE on a copy to where it
// already shows the point has left the motif as it was, and one that undoes a slip has restored it.
pub spec fn is_edit_made(
  before: State,
  after: State,
  target: Target,
  stroke_edit: motifs.Edit,
) -> Bool {
  if before.undoes(target, stroke_edit) is some(slip) {
    return identical(after.motifs.row(slip.name), some(slip.motif))
      and is_carried(before, after, slip.name)
  }

  (name, pose) = before.view(target) else return false
  was = before.motifs.row(name) else return false
  now = after.motifs.row(name) else return false
  is_carried(before, after, name)
    and if target is :instance(_)
        and stroke_edit is :move(stroke, position, to)
        and before.shows_point(target, stroke, position, to) {
          identical(now, was)
        } else {
          motifs.is_edited(was.strokes, now.strokes, stroke_edit, pose)
            and motifs.leaves_no_gap(was.strokes, now.strokes, stroke_edit, pose)
        }
}

// Each copy that's linked to this motif shows it as it is now. All other copies but unsewn rows
// show what they did, and only this motif's borders have moved.
spec fn is_carried(before: State, after: State, name: Name) -> Bool {
  now = after.motifs.row(name) else return false
  every id: CopyId {
    if after.copies.row(id) is some(instance)
        and (before.is_linked(instance, name) or not instance.is_unsewn_row()) {
      identical(
        after.shown(id, instance),
        if before.is_linked(instance, name) { some(now) } else { before.shown(id, instance) },
      )
    }
  }
    and every id: CopyId {
      if before.copies.row(id) is some(instance)
          and not before.is_border_of(instance.placement, name) {
        identical(after.copies.row(id), some(instance))
      }
    }
}

spec fn Instance.is_unsewn_row(self) -> Bool { @spot.seat is :row(_) and @sewn is none }

// A copy isn't sewn, and its placement has this motif.
pub spec fn State.is_linked(self, instance: Instance, motif: Name) -> Bool {
  instance.sewn is none and @placements.row(instance.placement)?.motif == motif
}

spec fn State.is_border_of(self, name: Name, motif: Name) -> Bool {
  @placements.row(name) is some(placement)
    and placement.motif == motif
    and placement.layout is :border(_)
}

// ## Slips

// There's a slip just if this is a MOVE that takes a point somewhere else. It has where the point
// is shown now, and the motif as it is now.
pub spec fn State.is_slip_of(self, slip: Slip?, target: Target, stroke_edit: motifs.Edit) -> Bool {
  :move(stroke, position, to) = stroke_edit else return slip is none
  kept = slip else return every at: Point {
    if @shows_point(target, stroke, position, at) { at == to }
  }

  kept.target == target
    and kept.stroke == stroke
    and kept.position == position
    and kept.from != to
    and @shows_point(target, stroke, position, kept.from)
    and @view(target) is some((name, _))
    and kept.name == name
    and identical(@motifs.row(name), some(kept.motif))
}

// The latest change's slip, if this edit moves the same point on the same target back.
spec fn State.undoes(self, target: Target, stroke_edit: motifs.Edit) -> Slip? {
  slip = @latest?.slip else return none
  :move(stroke, position, to) = stroke_edit else return none
  if slip.target == target
      and slip.stroke == stroke
      and slip.position == position
      and slip.from == to {
    slip
  } else {
    none
  }
}

// ## Slides

// This placement has the new distance, and each of its copies has moved there. No copy has come,
// gone or changed hands, and the other placements and their copies are just as they were.
pub spec fn is_slid(before: State, after: State, name: Name, slide: Slide) -> Bool {
  was = before.placements.row(name) else return false
  now = after.placements.row(name) else return false
  now.layout.is_after(was.layout, slide)
    and now.motif == was.motif
    and now.is_mirrored == was.is_mirrored
    and now.maker == was.maker
    and after.placements.differs_only_at(before.placements, name)
    and after.cloth == before.cloth
    and every id: CopyId {
      if copy_in(before.copies, name, id) is some(instance) {
        has_slid(instance, after.copies.row(id), now.layout, before.cloth)
      } else {
        identical(after.copies.row(id), before.copies.row(id))
      }
    }
}

spec fn has_slid(was: Instance, after: Instance?, layout: Layout, cloth: Cloth) -> Bool {
  after is some(now)
    and identical(now, Instance { ..was, spot: now.spot })
    and now.spot.is_slid(was.spot, layout, cloth)
}

// The placement has such a distance, it fits the cloth, and each sewn copy is there already.
spec fn State.may_slide(self, name: Name, slide: Slide) -> Bool {
  @placements.row(name) is some(placement) and any layout: Layout {
    layout.is_after(placement.layout, slide) and layout.fits(@cloth) and every id: CopyId {
      if copy_in(@copies, name, id) is some(instance) and instance.sewn is not none {
        layout.has_at_distance(@cloth, instance.spot)
      }
    }
  }
}

// ## Rows

// **Rows.** Each unsewn row has a stroke in its ground's color for each unbroken run of free steps
// that's at least two stitch lengths long, and has no other.
pub spec fn State.has_cut_rows(self) -> Bool {
  every id: CopyId {
    if @copies.row(id) is some(instance)
        and instance.sewn is none
        and instance.spot.seat is :row(row) {
      @placements.row(instance.placement)?.layout is some(:ground(ground))
        and @shown(id, instance) is some(cut)
        and any runs: List<Stretch> {
          cut.stitches_runs(ground.color, row, runs, instance.spot.pose)
            and are_runs(runs, 2 * @stitch, at => @is_free(row, at))
        }
    }
  }
}

// A step is on the cloth, and is clear of each stroke that any motif's copy shows.
spec fn State.is_free(self, row: Row, at: Int) -> Bool {
  row.has_step_on(@cloth, at) and every id: CopyId {
    if @copies.row(id) is some(instance)
        and not instance.is_row()
        and @shown(id, instance) is some(motif) {
      every stroke in motif.strokes {
        every points: List<Point> {
          if stroke.falls_on(points, instance.spot.pose) { row.is_clear_of(points, at, @clearance) }
        }
      }
    }
  }
}

spec fn State.are_motif_figures(self, figures: [Figure]) -> Bool {
  every figure in figures {
    identical(@copies.row(figure.id), some(figure.instance))
      and not figure.instance.is_row()
      and identical(@shown(figure.id, figure.instance), some(figure.motif))
  }
    and every id: CopyId {
      if @copies.row(id) is some(instance) and not instance.is_row() {
        any figure in figures { figure.id == id }
      }
    }
}

spec fn State.is_described_by(self, around: Surroundings) -> Bool {
  around.stitch == @stitch and every row: Row {
    every at: Int { around.is_free(row, at) == @is_free(row, at) }
  }
}

// This is what `has_cut_rows` says of one row, but by a description of the quilt.
spec fn is_cut_in(
  around: Surroundings,
  placements: store.Table<Name, Placement>,
  instance: Instance,
  strokes: Frozen<Motif>?,
) -> Bool {
  opaque
  instance.spot.seat is :row(row)
    and placements.row(instance.placement)?.layout is some(:ground(ground))
    and strokes is some(cut)
    and any runs: List<Stretch> {
      cut.stitches_runs(ground.color, row, runs, instance.spot.pose)
        and are_runs(runs, 2 * around.stitch, at => around.is_free(row, at))
    }
}

// Nothing has been cut afresh but unsewn rows.
spec fn keeps_cuts(before: State, after: State) -> Bool {
  every id: CopyId {
    identical(after.cuts.row(id), before.cuts.row(id))
      or (before.copies.row(id) is some(instance) and instance.is_unsewn_row())
  }
}

// ## Totals

// The totals that STATUS gives are those of the strokes that are on the quilt now.
pub spec fn State.is_counted(self) -> Bool { @is_counted_by(@survey) }

pub spec fn State.is_counted_by(self, survey: Survey) -> Bool {
  survey.copies == @copies.entries().size
    and survey.stitches == @strokes().sum(((_, stroke)) => work.stitches_in(stroke, @stitch))
    and survey.thread == @strokes().sum(((_, stroke)) => work.thread_in(stroke))
}

// Each stroke of each copy, once.
pub spec fn State.strokes(self) -> List<(Instance, Stroke)> {
  @copies.entries().flat_map(((id, instance)) => @strokes_on(id, instance))
}

spec fn State.strokes_on(self, id: CopyId, instance: Instance) -> List<(Instance, Stroke)> {
  motif = @shown(id, instance) else return []
  motif.strokes.map(stroke => (instance, stroke))
}

spec fn are_jobs(jobs: [Job], strokes: [(Instance, Stroke)], stitch: StitchLength) -> Bool {
  jobs.size == strokes.size
    and every i, job in jobs { is_job(job, strokes[i].1, strokes[i].0, stitch) }
}

spec fn is_job(job: Job, stroke: Stroke, instance: Instance, stitch: StitchLength) -> Bool {
  job.maker == instance.maker
    and job.color == stroke.color
    and job.stitches == work.stitches_in(stroke, stitch)
    and job.thread == work.thread_in(stroke)
    and job.is_done == (instance.sewn is not none)
}

// ## Makers

// **Makers.** Each copy in a border belongs to whoever has the middle of its cell. That goes
// without saying for a border that has no entry in `gifts`.
pub spec fn State.follows_gifts(self) -> Bool { gives_makers(@gifts, @placements, @copies) }

spec fn gives_makers(
  all_gifts: store.Table<Name, Gifts>,
  placements: store.Table<Name, Placement>,
  copies: Copies,
) -> Bool {
  opaque
  every id: CopyId {
    if copies.row(id) is some(instance)
        and placements.row(instance.placement) is some(placement)
        and placement.layout is :border(_)
        and all_gifts.row(instance.placement) is some(given) {
      instance.maker == (given.holder(instance.spot.seat) else placement.maker)
    }
  }
}

// Whatever was given on a border is still just as it was given.
pub spec fn keeps_gifts(before: State, after: State) -> Bool {
  every name: Name {
    if before.gifts.row(name) is some(given) { identical(after.gifts.row(name), some(given)) }
  }
}

// A copy's cell isn't empty, and no other copy in its placement has any of it.
spec fn has_own_cell(copies: Copies, id: CopyId) -> Bool {
  instance = copies.row(id) else return false
  instance.spot.has_cell() and every other: CopyId {
    if other != id and copy_in(copies, instance.placement, other) is some(neighbor) {
      not neighbor.spot.overlaps(instance.spot)
    }
  }
}

spec fn have_own_cells(placements: store.Table<Name, Placement>, copies: Copies) -> Bool {
  opaque
  every id: CopyId {
    if copies.row(id) is some(instance)
        and placements.row(instance.placement)?.layout is some(:border(_)) {
      has_own_cell(copies, id)
    }
  }
}

// ## Borders

// **Whole borders.** Every border is whole, and no copy is left without a placement.
pub spec fn State.has_whole_borders(self) -> Bool {
  @has_no_strays() and every name: Name { @is_whole(name) }
}

spec fn State.has_no_strays(self) -> Bool {
  every id: CopyId {
    if @copies.row(id) is some(instance) { @placements.row(instance.placement) is not none }
  }
}

spec fn State.is_whole(self, name: Name) -> Bool {
  placement = @placements.row(name) else return true
  :border(border) = placement.layout else return true
  @repeated_in(placement) is some(motif)
    and is_whole_border(@copies, name, border, placement.is_mirrored, @cloth, motif)
}

// A border's copies are whole and apart, they leave no room for another, and if it's mirrored they
// alternate.
spec fn is_whole_border(
  copies: Copies,
  name: Name,
  border: Border,
  is_mirrored: Bool,
  cloth: Cloth,
  motif: Motif,
) -> Bool {
  opaque
  are_apart(copies, name)
    and holds_sewn(copies, name, border, is_mirrored, cloth)
    and holds_unsewn(copies, name, border, cloth, motif)
    and leaves_no_room(copies, name, border, cloth, border.pitch(motif))
    and if is_mirrored { alternates(copies, name) } else { is_plain(copies, name) }
}

// This much still holds of a border whose motif has just changed, or whose copies were unpicked.
spec fn State.is_fit_to_refit(self, name: Name) -> Bool {
  placement = @placements.row(name) else return true
  :border(border) = placement.layout else return true
  are_apart(@copies, name) and holds_sewn(@copies, name, border, placement.is_mirrored, @cloth)
}

// The borders in `waiting` may need a refit, and all the others are whole.
spec fn State.is_whole_but_for(self, waiting: [Name]) -> Bool {
  @has_no_strays() and every name: Name {
    @is_fit_to_refit(name) and (waiting.has(name) or @is_whole(name))
  }
}

// A placement has the cloth, the layout, the motif and the spots that it had.
spec fn is_undisturbed(before: State, after: State, name: Name) -> Bool {
  before.cloth == after.cloth
    and before.placements.row(name) is some(was)
    and keeps_layout(before, after, name)
    and identical(before.repeated_in(was), after.repeated_in(was))
    and keeps_spots(before, after, name)
}

// A placement is as it was, but for who gets its new copies.
spec fn keeps_layout(before: State, after: State, name: Name) -> Bool {
  match (before.placements.row(name), after.placements.row(name)) {
    (some(was), some(now)) =>
      now.motif == was.motif and now.layout == was.layout and now.is_mirrored == was.is_mirrored
    (none, none) => true
    else => false
  }
}

// A placement has the same copies in the same spots. Some may have changed hands, or have been sewn
// just as they were shown.
spec fn keeps_spots(before: State, after: State, name: Name) -> Bool {
  every id: CopyId {
    match (copy_in(before.copies, name, id), copy_in(after.copies, name, id)) {
      (some(was), some(now)) => now.spot == was.spot
        and (identical(now.sewn, was.sewn)
          or (now.sewn is not none and identical(now.sewn, before.shown(id, was))))
      (none, none) => true
      else => false
    }
  }
}

spec fn holds_sewn(
  copies: Copies,
  name: Name,
  border: Border,
  is_mirrored: Bool,
  cloth: Cloth,
) -> Bool {
  every id: CopyId {
    if copy_in(copies, name, id) is some(instance) and instance.sewn is some(sewn) {
      border.holds(cloth, instance.spot, sewn)
        and (is_mirrored or not instance.spot.pose.is_mirrored)
    }
  }
}

spec fn copy_in(copies: Copies, placement: Name, id: CopyId) -> Instance? {
  instance = copies.row(id) else return none
  if instance.placement == placement { instance } else { none }
}

spec fn are_apart(copies: Copies, name: Name) -> Bool {
  every one: CopyId {
    every other: CopyId {
      if one != other
          and copy_in(copies, name, one) is some(a)
          and copy_in(copies, name, other) is some(b) {
        not a.spot.overlaps(b.spot)
      }
    }
  }
}

spec fn holds_unsewn(
  copies: Copies,
  name: Name,
  border: Border,
  cloth: Cloth,
  motif: Motif,
) -> Bool {
  every id: CopyId {
    if copy_in(copies, name, id) is some(instance) and instance.sewn is none {
      border.holds(cloth, instance.spot, motif) and instance.spot.is_snug(border.pitch(motif))
    }
  }
}

// Wherever another motif might go, some copy's cell is in the way.
spec fn leaves_no_room(
  copies: Copies,
  name: Name,
  border: Border,
  cloth: Cloth,
  pitch: Int,
) -> Bool {
  every side: Side {
    every from: Int {
      if border.has_room(cloth, side, from, from + pitch) {
        is_met(copies, name, side, from, pitch)
      }
    }
  }
}

spec fn is_met(copies: Copies, name: Name, side: Side, from: Int, pitch: Int) -> Bool {
  any id: CopyId {
    copy_in(copies, name, id) is some(instance) and instance.spot.meets(side, from, from + pitch)
  }
}

// Neighbors face opposite ways. The only exception is at a sewn copy that has another sewn one
// somewhere before it on its side, since the number that fit between those two may not suit them.
spec fn alternates(copies: Copies, name: Name) -> Bool {
  every one: CopyId {
    every other: CopyId {
      if copy_in(copies, name, one) is some(a)
          and copy_in(copies, name, other) is some(b)
          and a.spot.adjoins(b.spot)
          and a.spot.pose.is_mirrored == b.spot.pose.is_mirrored {
        b.sewn is not none and has_sewn_before(copies, name, b.spot)
      }
    }
  }
}

spec fn has_sewn_before(copies: Copies, name: Name, spot: Spot) -> Bool {
  any id: CopyId {
    copy_in(copies, name, id) is some(instance)
      and instance.sewn is not none
      and instance.spot.is_before(spot)
  }
}

spec fn is_plain(copies: Copies, name: Name) -> Bool {
  every id: CopyId {
    if copy_in(copies, name, id) is some(instance) { not instance.spot.pose.is_mirrored }
  }
}

// These are the spots of a placement's sewn copies, or of its unsewn ones.
spec fn has_spots(copies: Copies, name: Name, are_sewn: Bool, spots: [Spot]) -> Bool {
  every id: CopyId {
    if copy_in(copies, name, id) is some(instance) and (instance.sewn is not none) == are_sewn {
      spots.has(instance.spot)
    }
  } and every spot in spots { has_spot(copies, name, are_sewn, spot) }
}

spec fn has_spot(copies: Copies, name: Name, is_sewn: Bool, spot: Spot) -> Bool {
  any id: CopyId {
    copy_in(copies, name, id) is some(instance)
      and (instance.sewn is not none) == is_sewn
      and instance.spot == spot
  }
}

spec fn unsewn_are_apart(copies: Copies, name: Name) -> Bool {
  every one: CopyId {
    every other: CopyId {
      if one != other
          and copy_in(copies, name, one) is some(a)
          and copy_in(copies, name, other) is some(b)
          and a.sewn is none
          and b.sewn is none {
        not a.spot.overlaps(b.spot)
      }
    }
  }
}
