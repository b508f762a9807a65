// The terms in which the claims about the quilt are stated. None of this runs.
part of state

// ## Sewn work

// The strokes that a copy shows: those that were sewn, or else its placement's motif as it is now.
pub spec fn State.shown(self, instance: Instance) -> Frozen<Motif>? {
  if instance.sewn is not none { return instance.sewn }
  placement = @placements.row(instance.placement) else return none
  @motifs.row(placement.motif)
}

// Every copy that was sewn is just as it was.
pub spec fn keeps_sewn(before: Copies, after: Copies) -> Bool {
  every id: CopyId {
    if before.row(id) is some(was) and was.sewn is not none { identical(after.row(id), some(was)) }
  }
}

// Every copy that wasn't in this placement is just as it was.
spec fn keeps_others(before: Copies, after: Copies, placement: Name) -> Bool {
  every id: CopyId {
    if before.row(id) is some(was) and was.placement != placement {
      identical(after.row(id), some(was))
    }
  }
}

// A copy is this maker's, and she has named it or its placement.
pub spec fn is_chosen(
  id: CopyId,
  instance: Instance,
  selections: [Selection],
  maker: Name,
) -> Bool {
  instance.maker == maker
    and (selections.has(:instance(id)) or selections.has(:placement(instance.placement)))
}

// ## Edits

// The motif that a target stands for, and the pose in which it shows that motif.
pub spec fn State.view(self, target: Target) -> (Name, Pose)? {
  match target {
    :motif(name) => (name, geometry.upright)
    :instance(id) => {
      instance = @copies.row(id) else return none
      placement = @placements.row(instance.placement) else return none
      if instance.sewn is none { (placement.motif, instance.spot.pose) } else { none }
    }
  }
}

// The motif has had just this edit, as seen in this pose, and each copy that's linked to it shows
// the outcome. All other copies show what they did, and only this motif's borders have moved.
pub spec fn is_carried(
  before: State,
  after: State,
  name: Name,
  change: motifs.Edit,
  pose: Pose,
) -> Bool {
  was = before.motifs.row(name) else return false
  now = after.motifs.row(name) else return false
  motifs.is_edited(was.strokes, now.strokes, change, pose)
    and every id: CopyId {
      if after.copies.row(id) is some(instance) {
        identical(
          after.shown(instance),
          if before.is_linked(instance, name) { some(now) } else { before.shown(instance) },
        )
      }
    }
    and every id: CopyId {
      if before.copies.row(id) is some(instance)
          and not before.is_border_of(instance.placement, name) {
        identical(after.copies.row(id), some(instance))
      }
    }
}

// A copy isn't sewn, and its placement has this motif.
pub spec fn State.is_linked(self, instance: Instance, motif: Name) -> Bool {
  instance.sewn is none and @placements.row(instance.placement)?.motif == motif
}

spec fn State.is_border_of(self, name: Name, motif: Name) -> Bool {
  @placements.row(name) is some(placement)
    and placement.motif == motif
    and placement.layout is :border(_)
}

// ## Totals

// The totals that STATUS gives are those of the strokes that are on the quilt now.
pub spec fn State.is_counted(self) -> Bool { @is_counted_by(@survey) }

pub spec fn State.is_counted_by(self, survey: Survey) -> Bool {
  survey.copies == @copies.entries().size
    and survey.stitches == @strokes().sum(((_, stroke)) => work.stitches_in(stroke, @stitch))
    and survey.thread == @strokes().sum(((_, stroke)) => work.thread_in(stroke))
}

// Each stroke of each copy, once.
pub spec fn State.strokes(self) -> List<(Instance, Stroke)> {
  @copies.entries().flat_map(((_, instance)) => @strokes_on(instance))
}

spec fn State.strokes_on(self, instance: Instance) -> List<(Instance, Stroke)> {
  motif = @shown(instance) else return []
  motif.strokes.map(stroke => (instance, stroke))
}

spec fn are_jobs(jobs: [Job], strokes: [(Instance, Stroke)], stitch: StitchLength) -> Bool {
  jobs.size == strokes.size
    and every i, job in jobs { is_job(job, strokes[i].1, strokes[i].0, stitch) }
}

spec fn is_job(job: Job, stroke: Stroke, instance: Instance, stitch: StitchLength) -> Bool {
  job.maker == instance.maker
    and job.color == stroke.color
    and job.stitches == work.stitches_in(stroke, stitch)
    and job.thread == work.thread_in(stroke)
    and job.is_done == (instance.sewn is not none)
}
