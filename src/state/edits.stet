// Editing a motif, by its name or on one of its copies.
part of state

// Returns the name of the motif to edit, and the pose in which it's seen.
fn State.resolve(self, target: Target) -> (Name, Pose) {
  match target {
    :motif(name) => (name, geometry.upright)
    :instance(id) => {
      instance = @instance(id)
      if instance.is_sewn() {
        fail Rejection(:sewn, "copy {id} is sewn, so edit a sibling")
      }

      name = @placement(instance.placement).motif else panic("only a row has no motif")
      (name, instance.spot.pose)
    }
  }
}

// Returns the number of the stroke that was edited. A copy has no strokes of its own until it's
// sewn, so editing the motif edits all of the others.
pub fn State.edit_motif(edit self, target: Target, stroke_edit: motifs.Edit) -> Int {
  claim keeps_gifts(old self, self)
  claim if succeeds and (old self).has_whole_borders() and (old self).follows_gifts() {
    @follows_gifts()
  }

  claim keeps_sewn(old @copies, @copies)
  claim if succeeds and (old self).has_whole_borders() { @has_whole_borders() }
  claim if succeeds { is_edit_made(old self, self, target, stroke_edit) }

  // A slip can be put right whatever has become of its copy, unless a border's refit is refused.
  claim if (old self).undoes(target, stroke_edit) is not none and State.refit_all never failed {
    succeeds
  }

  // A fair edit is accepted, unless a border's refit is refused.
  claim if (old self).view(target) is some((name, pose))
      and (old @motifs).row(name) is some(motif)
      and motifs.is_fair(motif.strokes, stroke_edit, pose)
      and if stroke_edit is :draw(color, _) | :dye(_, color) {
        (old @colors).row(color) is not none
      }
      and State.refit_all never failed {
    succeeds
  }

  // This comes before any check of the target, since the slip may have removed that copy.
  (name, motif, stroke) = if @slip_undone_by(target, stroke_edit) is some(slip) {
    (slip.name, slip.motif, slip.stroke)
  } else {
    @edited(target, stroke_edit)
  }

  @motifs.put(name, motif)

  // Rings and corners don't depend on their motif's shape.
  proof whole_is_fit_to_refit(old self)
  @refit_all(@placements_of(name).filter(each => @placements.get(each)?.layout is some(:border(_))))
  stroke
}

// Returns the motif's name, what an edit makes of that motif, and the number of the stroke.
fn State.edited(self, target: Target, stroke_edit: motifs.Edit) -> (Name, Frozen<Motif>, Int) {
  if target is :instance(id) and @is_row(target) {
    fail Rejection(:bad, "copy {id} is a row, which is cut around the motifs and can't be edited")
  }

  if stroke_edit is :draw(color, _) | :dye(_, color) { @check_color(color) }
  (name, pose) = @resolve(target)
  var motif = @motif(name)

  // A copy shows its points rounded, so working one out again from there could shift it.
  if target is :instance(_)
      and stroke_edit is :move(stroke, position, to)
      and motif.point_at(stroke, position, pose) == to {
    return (name, motif, stroke)
  }

  stroke = motif.edit_value(value => value.apply(stroke_edit, pose))
  (name, motif, stroke)
}

// Returns the target's motif, with its name and the pose in which it's seen. It's none if the
// target can't be edited.
fn State.seen_on(self, target: Target) -> (Name, Frozen<Motif>, Pose)? {
  if @is_row(target) { return none }
  (name, pose) = @resolve(target) catch _ { return none }
  (name, try @motifs.get(name), pose)
}

fn State.is_row(self, target: Target) -> Bool {
  target is :instance(id) and @copies.get(id)?.is_row() == true
}

// Returns whether an edit would draw a stroke that its target already shows.
pub fn State.would_redraw(self, target: Target, stroke_edit: motifs.Edit) -> Bool {
  claim result == @is_redrawn(target, stroke_edit)

  :draw(color, points) = stroke_edit else return false
  (_, motif, pose) = @seen_on(target) else return false
  motif.has_stroke(color, points, pose)
}
