// Whose each copy is, and whose each stretch of a border.
part of state

pub fn State.assign(edit self, maker: Name, selections: [Selection]) {
  claim if succeeds and (old self).has_whole_borders() and (old self).follows_gifts() {
    @follows_gifts()
  }

  claim keeps_sewn(old @copies, @copies)
  claim if succeeds and (old self).has_whole_borders() { @has_whole_borders() }

  // No cell overlaps another, so giving one leaves the other copies with their makers.
  proof whole_has_own_cells(self)
  for id in @select(selections, each => not each.is_sewn()) {
    invariant if (old self).has_whole_borders() and (old self).follows_gifts() {
      have_own_cells(@placements, @copies) and @follows_gifts()
    }

    invariant every name: Name { keeps_spots(old self, self, name) }

    instance = @instance(id)
    if instance.is_sewn() {
      fail Rejection(:sewn, "copy {id} was sewn by {instance.maker}")
    }

    @put_with_cell(id, Instance { ..instance, maker })
  }

  for selection in selections {
    invariant every name: Name { keeps_layout(old self, self, name) }
    invariant if (old self).has_whole_borders() and (old self).follows_gifts() { @follows_gifts() }

    if selection is :placement(name) {
      _ = @placements.update(name, placement => { placement.maker = maker })
      @gifts.remove(name)  // All of it is hers now, but for the cells of sewn copies.
    }
  }

  proof undisturbed_stay_whole(old self, self)
}

// Saves a copy that's been assigned or sewn, and gives its cell to its maker.
fn State.put_with_cell(edit self, id: CopyId, instance: Instance) {
  proved require @copies.row(id) is some(was)
    and was.placement == instance.placement
    and was.spot == instance.spot

  claim @copies.differs_only_at(old @copies, id) and identical(@copies.row(id), some(instance))
  claim if have_own_cells(@placements, old @copies) { have_own_cells(@placements, @copies) }
  claim if have_own_cells(@placements, old @copies) and (old self).follows_gifts() {
    @follows_gifts()
  }

  @copies.put(id, instance)
  if edit @gifts.get_to_edit(instance.placement) is some(given) {
    given.give(instance.spot.seat, instance.maker)
  }

  prove @gifts.differs_only_at(old @gifts, instance.placement)
  prove (@gifts.row(instance.placement) is none) == ((old @gifts).row(instance.placement) is none)
  prove if @gifts.row(instance.placement) is some(now) and instance.spot.has_cell() {
    now.holder(instance.spot.seat) == instance.maker
  }

  prove if @gifts.row(instance.placement) is some(now)
      and (old @gifts).row(instance.placement) is some(was) {
    every spot: Spot {
      if spot.has_cell() and not spot.overlaps(instance.spot) {
        now.holder(spot.seat) == was.holder(spot.seat)
      }
    }
  }
}

// ## In a refit

// If a border has no gifts yet, this starts them from its copies, before a refit takes those away.
fn State.start_gifts(edit self, name: Name) {
  claim @gifts.differs_only_at(old @gifts, name) and keeps_gifts(old self, self)
  claim @gifts.row(name) is some(recorded)
    and if (old @gifts).row(name) is none {
      every id: CopyId {
        if copy_in(@copies, name, id) is some(instance) and has_own_cell(@copies, id) {
          recorded.holder(instance.spot.seat) == instance.maker
        }
      }
    }

  if @gifts.has(name) { return }

  var given = Gifts.new()
  present = @copies_in(name)
  for at, (_, instance) in present {
    invariant every (id, done) in present[..at] {
      if has_own_cell(@copies, id) { given.holder(done.spot.seat) == done.maker }
    }

    given.give(instance.spot.seat, instance.maker)
  }

  @gifts.insert(name, given)
}

// A new copy in a border goes to whoever was given its middle, and any other to its forerunner's
// maker.
fn choose_maker(seat: Seat, given: Gifts?, forerunners_maker: Name?) -> Name? {
  if given is some(border) { border.maker_of(seat) } else { forerunners_maker }
}
