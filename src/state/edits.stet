// Editing a motif, by its name or on one of its copies.
part of state

// A motif, as it's seen on a target that may be edited.
data SeenMotif { target: Target, name: Name, motif: Frozen<Motif>, pose: Pose }

// The number of the stroke that was edited, and what it would take to put the edit right.
pub data EditOutcome { stroke: Int, slip: Slip? }

// A copy has no strokes of its own until it's sewn, so editing the motif edits all of the others.
pub fn State.edit_motif(edit self, target: Target, stroke_edit: motifs.Edit) -> EditOutcome {
  claim keeps_gifts(old self, self)
  claim if succeeds and (old self).has_whole_borders() and (old self).follows_gifts() {
    @follows_gifts()
  }

  claim keeps_sewn(old @copies, @copies) and keeps_sewn(@copies, old @copies)
  claim if succeeds and (old self).has_whole_borders() { @has_whole_borders() }
  claim if succeeds { is_edit_made(old self, self, target, stroke_edit) }
  claim if succeeds { (old self).is_slip_of(result.slip, target, stroke_edit) }

  // A slip can be put right whatever has become of its copy, unless a border's refit is refused.
  claim if (old self).undoes(target, stroke_edit) is not none and State.refit_all never failed {
    succeeds
  }

  // Any other edit is refused just if it draws a stroke again, or a step of making it fails.
  claim if (old self).undoes(target, stroke_edit) is none {
    succeeds
      == (not (old self).is_redrawn(target, stroke_edit)
        and State.motif_to_edit never failed
        and Motif.apply never failed
        and State.refit_all never failed)
  }

  // A fair edit that draws no stroke again is accepted, unless a border's refit is refused.
  claim if (old self).view(target) is some((name, pose))
      and (old @motifs).row(name) is some(motif)
      and motifs.is_fair(motif.strokes, stroke_edit, pose)
      and if stroke_edit is :draw(color, _) | :dye(_, color) {
        (old @colors).row(color) is not none
      }
      and not (old self).is_redrawn(target, stroke_edit)
      and State.refit_all never failed {
    succeeds
  }

  // This comes before any check of the target, since the slip may have removed that copy.
  if @slip_undone_by(target, stroke_edit) is some(slip) { return @put_right(slip) }

  seen = @motif_to_edit(target, stroke_edit)
  (motif, stroke) = seen.edited(stroke_edit)
  @replace_motif(seen.name, motif)

  // Every other refusal comes first, and some of the limits are only met in the recount.
  if seen.would_redraw(stroke_edit) {
    @recount()
    fail Rejection(:exists, "there's already such a stroke")
  }

  EditOutcome { stroke, slip: seen.slip_of(stroke_edit) }
}

// Works out what a target is, and fails if it may not have this edit. Members see the order of
// these refusals when an edit is wrong in two ways.
fn State.motif_to_edit(self, target: Target, stroke_edit: motifs.Edit) -> SeenMotif {
  if target is :instance(id) and @copies.get(id)?.is_row() == true {
    fail Rejection(:bad, "copy {id} is a row, which is cut around the motifs and can't be edited")
  }

  if stroke_edit is :draw(color, _) | :dye(_, color) { @check_color(color) }
  match target {
    :motif(name) => SeenMotif { target, name, motif: @motif(name), pose: geometry.upright }
    :instance(id) => {
      instance = @instance(id)
      if instance.is_sewn() {
        fail Rejection(:sewn, "copy {id} is sewn, so edit a sibling")
      }

      name = @placement(instance.placement).motif else panic("only a row has no motif")
      SeenMotif { target, name, motif: @motif(name), pose: instance.spot.pose }
    }
  }
}

// Returns what an edit makes of the motif, and the number of the stroke.
fn SeenMotif.edited(self, stroke_edit: motifs.Edit) -> (Frozen<Motif>, Int) {
  // A copy shows its points rounded, so working one out again from there could shift it.
  if @target is :instance(_)
      and stroke_edit is :move(stroke, position, to)
      and @motif.point_at(stroke, position, @pose) == to {
    return (@motif, stroke)
  }

  var motif = @motif
  stroke = motif.edit_value(value => value.apply(stroke_edit, @pose))
  (motif, stroke)
}

// Returns whether an edit would draw a stroke that the target already shows.
fn SeenMotif.would_redraw(self, stroke_edit: motifs.Edit) -> Bool {
  stroke_edit is :draw(color, points) and @motif.has_stroke(color, points, @pose)
}

// Saves a motif's new shape, and refits its borders. Rings and corners don't depend on that shape.
fn State.replace_motif(edit self, name: Name, motif: Frozen<Motif>) {
  @motifs.put(name, motif)
  proof whole_is_fit_to_refit(old self)
  @refit_all(@placements_of(name).filter(each => @placements.get(each)?.layout is some(:border(_))))
}
