// Why a border is whole after a refit and stays whole until the next, why slips and slides can be
// undone, and why rows are up to date.
part of state

proof fn refit_makes_whole(before: State, after: State, name: Name, sewn: [Spot], spots: [Spot]) {
  require keeps_sewn(after.copies, before.copies)
  require before.cloth == after.cloth
    and identical(before.placements.row(name), after.placements.row(name))
  require has_spots(after.copies, name, true, sewn) and has_spots(after.copies, name, false, spots)
  require if after.placements.row(name) is some(placement) and placement.layout is :border(border) {
    after.repeated_in(placement) is some(motif)
      and border.is_filled(after.cloth, motif, placement.is_mirrored, sewn, spots)
      and if before.is_fit_to_refit(name) { unsewn_are_apart(after.copies, name) }
  }

  claim if before.is_fit_to_refit(name) { after.is_whole(name) }

  if before.is_fit_to_refit(name)
      and after.placements.row(name) is some(placement)
      and placement.layout is :border(border)
      and after.repeated_in(placement) is some(motif) {
    // No two cells overlap, since the new ones keep clear of each other and of the sewn ones.
    prove are_apart(after.copies, name)
    prove after.is_fit_to_refit(name)

    // What the layout says of its spots carries over to the copies that were put in them.
    prove holds_unsewn(after.copies, name, border, after.cloth, motif)
    prove leaves_no_room(after.copies, name, border, after.cloth, border.pitch(motif))
    prove if placement.is_mirrored {
      alternates(after.copies, name)
    } else {
      is_plain(after.copies, name)
    }
  }
}

// Each border that's left alone stays whole.
proof fn undisturbed_stay_whole(before: State, after: State) {
  claim every name: Name {
    if is_undisturbed(before, after, name) and before.is_whole(name) { after.is_whole(name) }
  }
}

// **Slips.** If a MOVE takes a point somewhere else, and the next change moves it back to where it
// was shown, the motif is exactly as it was. `commands.run` claims the last two conditions.
pub proof fn moves_back(
  first: State,
  between: State,
  last: State,
  target: Target,
  stroke: Int,
  position: Int,
  from: Point,
  to: Point,
) {
  require first.shows_point(target, stroke, position, from) and to != from
  require between.latest is some(change)
    and first.is_slip_of(change.slip, target, :move(stroke, position, to))
  require is_edit_made(between, last, target, :move(stroke, position, from))

  claim first.view(target) is some((name, _))
    and identical(last.motifs.row(name), first.motifs.row(name))
}

// A slide leaves a border's cells as they were, and each copy as far along its own.
proof fn slide_keeps_whole(before: State, after: State, name: Name, slide: Slide) {
  require is_slid(before, after, name, slide) and identical(before.motifs, after.motifs)

  claim if before.is_whole(name) { after.is_whole(name) }

  if before.is_whole(name)
      and before.placements.row(name) is some(placement)
      and placement.layout is :border(was)
      and after.placements.row(name)?.layout is some(:border(now))
      and before.repeated_in(placement) is some(motif) {
    prove every id: CopyId {
      if copy_in(before.copies, name, id) is some(a) and after.copies.row(id) is some(b) {
        now.holds(after.cloth, b.spot, a.sewn else motif)
      }
    } by {
      if before.copies.row(id) is some(a) and after.copies.row(id) is some(b) {
        layouts.slid_spot_holds(was, now, after.cloth, a.spot, b.spot, a.sewn else motif)
      }
    }

    // The rest depends only on cells, mirroring and the gap, and none of those has changed.
    prove are_apart(after.copies, name)
    prove now.pitch(motif) == was.pitch(motif)
    prove leaves_no_room(after.copies, name, now, after.cloth, now.pitch(motif))
    prove if placement.is_mirrored {
      alternates(after.copies, name)
    } else {
      is_plain(after.copies, name)
    }
  }
}

// **There and back.** If a second slide restores the distance, every copy and every placement is as
// it was. That needs the copies to have been at that distance, as a whole border's always are.
pub proof fn slides_back(
  first: State,
  between: State,
  last: State,
  name: Name,
  there: Slide,
  back: Slide,
) {
  require is_slid(first, between, name, there) and is_slid(between, last, name, back)
  require first.placements.row(name) is some(placement)
    and placement.layout.is_after(placement.layout, back)
    and if placement.layout is :border(_) {
      first.has_whole_borders()
    } else {
      every id: CopyId {
        if copy_in(first.copies, name, id) is some(instance) {
          placement.layout.has_at_distance(first.cloth, instance.spot)
        }
      }
    }

  claim every each: Name { last.placements.row(each) == first.placements.row(each) }
  claim every id: CopyId { identical(last.copies.row(id), first.copies.row(id)) }
}

proof fn whole_is_fit_to_refit(state: State) {
  claim every name: Name {
    if state.is_whole(name) { state.is_fit_to_refit(name) }
  }
}

proof fn whole_has_own_cells(state: State) {
  claim if state.has_whole_borders() { have_own_cells(state.placements, state.copies) }
}

// A refit's new copies go by the gifts, and the sewn ones either did already or were just recorded.
proof fn refit_follows_gifts(before: State, after: State, name: Name) {
  require keeps_sewn(after.copies, before.copies)
    and keeps_others(after.copies, before.copies, name)
  require identical(before.placements, after.placements)
  require after.gifts.differs_only_at(before.gifts, name) and keeps_gifts(before, after)
  require if after.gifts.row(name) is some(given)
      and after.placements.row(name) is some(placement) {
    every id: CopyId {
      if copy_in(after.copies, name, id) is some(instance) and instance.sewn is none {
        instance.maker == (given.holder(instance.spot.seat) else placement.maker)
      }
    }
  }

  require if before.gifts.row(name) is none and after.gifts.row(name) is some(given) {
    every id: CopyId {
      if copy_in(before.copies, name, id) is some(instance) and has_own_cell(before.copies, id) {
        given.holder(instance.spot.seat) == instance.maker
      }
    }
  }

  claim if before.is_fit_to_refit(name) and before.follows_gifts() { after.follows_gifts() }
}

// Cutting rows changes no motif's copy, so the steps that were free before it still are.
proof fn rows_are_cut(before: State, after: State, around: Surroundings) {
  require before.is_described_by(around) and keeps_cuts(before, after)
  require identical(after, State { ..before, cuts: after.cuts })
  require every id: CopyId {
    if after.copies.row(id) is some(instance) and instance.is_unsewn_row() {
      is_cut_in(around, after.placements, instance, after.cuts.row(id))
    }
  }

  claim after.has_cut_rows()

  prove after.is_described_by(around)
}
