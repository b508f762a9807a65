// Sliding a placement in or out, by RADIUS or INSET.
part of state

// This isn't a refit, which may renumber a copy, turn it over or give it to someone else. Each copy
// keeps its seat, and only its origin moves.
pub fn State.slide(edit self, name: Name, slide: Slide) {
  claim if succeeds and (old self).has_whole_borders() and (old self).follows_gifts() {
    @follows_gifts()
  }

  claim keeps_sewn(old @copies, @copies) and keeps_sewn(@copies, old @copies)
  claim if succeeds and (old self).has_whole_borders() { @has_whole_borders() }
  claim if succeeds { is_slid(old self, self, name, slide) }
  claim succeeds == (old self).may_slide(name, slide)

  placement = @placement(name)
  layout = placement.layout.after(slide)
    else fail Rejection(:bad, "only a ring has a radius, and only corners and borders an inset")
  @check_fit(name, layout)
  present = @copies_in(name)
  for at, (id, instance) in present {
    invariant every each: CopyId {
      identical(@copies.row(each), (old @copies).row(each))
        or (copy_in(old @copies, name, each) is some(was)
          and was.sewn is none
          and has_slid(was, @copies.row(each), layout, @cloth))
    }

    invariant every (done, was) in present[..at] {
      has_slid(was, @copies.row(done), layout, @cloth)
    }

    spot = layout.slid(@cloth, instance.spot)
    if spot == instance.spot { continue }
    if instance.is_sewn() { fail Rejection(:sewn, "copy {id} is sewn") }
    @copies.put(id, Instance { ..instance, spot })
  }

  @placements.put(name, Placement { ..placement, layout })
  proof slide_keeps_whole(old self, self, name, slide)
  proof undisturbed_stay_whole(old self, self)
}
