// Marking copies as sewn, and unpicking them.
part of state

// Returns how many copies were marked. One that's sewn already keeps the strokes that it has.
pub fn State.sew(edit self, selections: [Selection], maker: Name) -> Int {
  claim if succeeds and (old self).has_whole_borders() and (old self).follows_gifts() {
    @follows_gifts()
  }

  claim keeps_sewn(old @copies, @copies)
  claim if succeeds and (old self).has_whole_borders() { @has_whole_borders() }

  // Each copy that she chose keeps the strokes that it showed, and no other copy changes.
  claim if succeeds {
    every id: CopyId {
      if (old @copies).row(id) is some(was) and is_chosen(id, was, selections, maker) {
        identical(@copies.row(id), some(Instance { ..was, sewn: (old self).shown(id, was) }))
          and (old self).shown(id, was) is not none
      } else {
        identical(@copies.row(id), (old @copies).row(id))
      }
    }
  }

  var marked = 0

  // No cell overlaps another, so giving one leaves the other copies with their makers.
  proof whole_has_own_cells(self)
  for id in @select(selections, each => each.maker == maker) {
    invariant if (old self).has_whole_borders() and (old self).follows_gifts() {
      have_own_cells(@placements, @copies) and @follows_gifts()
    }

    instance = @own_instance(id, maker)
    if instance.is_sewn() { continue }
    @put_with_cell(id, Instance { ..instance, sewn: @motif_of(id, instance) })
    marked += 1
  }

  // Sewing moves nothing, so it needs no refit.
  prove every name: Name { keeps_spots(old self, self, name) }
  proof undisturbed_stay_whole(old self, self)

  marked
}

// Returns how many copies were unmarked. They catch up with their motifs.
pub fn State.unpick(edit self, selections: [Selection], maker: Name) -> Int {
  claim keeps_gifts(old self, self)
  claim if succeeds and (old self).has_whole_borders() and (old self).follows_gifts() {
    @follows_gifts()
  }

  claim if succeeds and (old self).has_whole_borders() { @has_whole_borders() }

  // The copies that are sewn afterward are just those that were, less the ones that she chose.
  claim every id: CopyId {
    if (old @copies).row(id) is some(was) and was.sewn is not none {
      identical(@copies.row(id), some(was)) or is_chosen(id, was, selections, maker)
    }
  }

  claim if succeeds {
    every id: CopyId {
      if @copies.row(id) is some(now) and now.sewn is not none {
        identical((old @copies).row(id), some(now)) and not is_chosen(id, now, selections, maker)
      }
    }
  }

  var marked = 0, touched = Set<Name>()
  for id in @select(selections, each => each.maker == maker) {
    invariant every each: CopyId {
      identical(@copies.row(each), (old @copies).row(each))
        or ((old @copies).row(each) is some(was)
          and touched.has(was.placement)
          and identical(@copies.row(each), some(Instance { ..was, sewn: none })))
    }

    instance = @own_instance(id, maker)
    if not instance.is_sewn() { continue }
    @copies.put(id, Instance { ..instance, sewn: none })
    touched.add(instance.placement)
    marked += 1
  }

  proof whole_is_fit_to_refit(old self)
  prove every id: CopyId {
    if @copies.row(id) is some(now) and now.sewn is not none {
      identical((old @copies).row(id), some(now)) and not is_chosen(id, now, selections, maker)
    }
  }

  proof undisturbed_stay_whole(old self, self)

  prove every other: Name {
    if (old self).is_fit_to_refit(other) { @is_fit_to_refit(other) }
  }

  @refit_all(touched.keys())
  marked
}

fn State.own_instance(self, id: CopyId, maker: Name) -> Instance {
  instance = @instance(id)
  if instance.maker != maker { fail Rejection(:denied, "copy {id} is {instance.maker}'s") }
  instance
}

fn State.check_nothing_is_sewn(self) {
  claim if succeeds {
    every id: CopyId {
      if @copies.row(id) is some(instance) { instance.sewn is none }
    }
  }

  for entry in @copies.all() {
    if entry.value().is_sewn() { fail Rejection(:sewn, "copy {entry.key()} is already sewn") }
  }
}
