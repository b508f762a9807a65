// Laying a placement's copies out afresh, when it's new or when its motif or the cloth has changed.
part of state

fn State.refit_all(edit self, names: [Name]) {
  claim keeps_gifts(old self, self)
  claim if succeeds and (old self).is_whole_but_for(names) and (old self).follows_gifts() {
    @follows_gifts()
  }

  claim keeps_sewn(old @copies, @copies) and keeps_sewn(@copies, old @copies)
  claim every id: CopyId {
    if (old @copies).row(id) is some(was) and not names.has(was.placement) {
      identical(@copies.row(id), some(was))
    }
  }

  claim if succeeds and (old self).is_whole_but_for(names) { @has_whole_borders() }

  for at, name in names {
    invariant if (old self).is_whole_but_for(names) { @is_whole_but_for(names[at..]) }

    spec before = self
    @refit(name)
    proof undisturbed_stay_whole(before, self)
  }

  // One border may have grown before another shrank, so only the final count matters.
  if @copies.size() > max_copies { fail too_many_copies() }
}

// Lays out a placement's unsewn copies afresh.
fn State.refit(edit self, name: Name) {
  claim keeps_gifts(old self, self)
  claim if succeeds and (old self).is_fit_to_refit(name) and (old self).follows_gifts() {
    @follows_gifts()
  }

  claim keeps_sewn(old @copies, @copies) and keeps_sewn(@copies, old @copies)
  claim keeps_others(old @copies, @copies, name) and keeps_others(@copies, old @copies, name)
  claim if succeeds { @placements.row(name) is not none }
  claim if succeeds and (old self).is_fit_to_refit(name) { @is_whole(name) }

  placement = @placement(name)
  @check_fit(name, placement.layout)

  spec before = self
  present = @copies_in(name)
  sewn = present.filter(((_, each)) => each.is_sewn()).map(((_, each)) => each.spot)
  prove every (id, each) in present { identical(copy_in(@copies, name, id), some(each)) }
  prove every (_, each) in present { has_spot(@copies, name, each.sewn is not none, each.spot) }
  prove has_spots(@copies, name, true, sewn)
  spots = placement.spots(@cloth, @motif_in(placement), sewn)
  earlier = present.filter(((_, each)) => not each.is_sewn())
  earlier_spots = earlier.map(((_, each)) => each.spot)
  prove every (id, each) in earlier {
    identical(copy_in(@copies, name, id), some(each)) and each.sewn is none
  }

  prove every (_, each) in earlier { has_spot(@copies, name, false, each.spot) }
  prove has_spots(@copies, name, false, earlier_spots)

  // Most edits move no copy, and then there's nothing to write.
  if Set.of(spots) != Set.of(earlier_spots) {
    @check_refit_is_not_hopeless(earlier.size, spots.size)
    restored = @numbering_to_restore(name, sewn, spots)
    if placement.layout is :border(_) {
      @start_gifts(name)
      @save_numbering(name, present)
    }

    @replace_unsewn(name, earlier, spots, restored, placement.maker)
    proof refit_follows_gifts(before, self, name)
  }

  prove has_spots(@copies, name, false, spots)
  prove has_spots(@copies, name, true, sewn)
  proof refit_makes_whole(before, self, name, sewn, spots)
}

// Removes the `earlier` copies, and puts a new one in each spot. A new copy's forerunner is the one
// that was in its place. If it has no other maker, it goes to `newcomer`.
fn State.replace_unsewn(
  edit self,
  name: Name,
  earlier: [(CopyId, Instance)],
  spots: [Spot],
  restored: Numbering?,
  newcomer: Name,
) {
  proved require every id: CopyId {
    (any (listed, _) in earlier { listed == id })
      == (copy_in(@copies, name, id) is some(instance) and instance.sewn is none)
  }

  claim keeps_sewn(old @copies, @copies) and keeps_sewn(@copies, old @copies)
  claim keeps_others(old @copies, @copies, name) and keeps_others(@copies, old @copies, name)
  claim if succeeds { has_spots(@copies, name, false, spots) }
  claim if succeeds and layouts.are_apart(spots) { unsewn_are_apart(@copies, name) }
  claim if succeeds and @gifts.row(name) is some(border) {
    every id: CopyId {
      if copy_in(@copies, name, id) is some(instance) and instance.sewn is none {
        instance.maker == (border.holder(instance.spot.seat) else newcomer)
      }
    }
  }

  for (id, _) in earlier { @copies.remove(id) }

  given = @gifts.get(name)
  for spot in spots {
    forerunner = earlier.first_where(((_, each)) => each.spot.seat.covers(spot.seat))
    id = @choose_number(spot.seat, restored, forerunner?.0)
    maker = choose_maker(spot.seat, given, forerunner?.1.maker) else newcomer
    @copies.insert(id, Instance { placement: name, spot, maker })
  }
}

// ## The limit on copies

// This cuts a refit short before it writes far more copies than the limit. The refits that follow
// it in the same change can remove `max_copies` at most.
fn State.check_refit_is_not_hopeless(self, removed: Size, added: Size) {
  if @copies.size() - removed + added > 2 * max_copies { fail too_many_copies() }
}

fn too_many_copies() -> Rejection { Rejection(:full, "the most is {max_copies} copies") }
