// Adding and removing placements.
part of state

pub fn State.placement(self, name: Name) -> Placement {
  @placements.get(name) else fail Rejection(:missing, "there's no placement {name}")
}

fn State.check_fit(self, name: Name, layout: Layout) {
  if not layout.fits(@cloth) { fail Rejection(:cramped, "{name} doesn't fit the cloth") }
}

fn State.motif_in(self, placement: Placement) -> Frozen<Motif>? { @motif(try placement.motif) }

fn State.placements_of(self, motif: Name) -> List<Name> {
  claim every name: Name { result.has(name) == (@placements.row(name)?.motif == motif) }

  @placements.all().to_list().filter(((_, each)) => each.motif == motif).map(((name, _)) => name)
}

pub fn State.place(edit self, name: Name, placement: Placement) {
  claim keeps_gifts(old self, self)
  claim if succeeds and (old self).has_whole_borders() and (old self).follows_gifts() {
    @follows_gifts()
  }

  claim keeps_sewn(old @copies, @copies)
  claim if succeeds and (old self).has_whole_borders() { @has_whole_borders() }

  if @placements.has(name) {
    fail Rejection(:exists, "there's already a placement {name}")
  }

  if @placements.size() >= max_placements {
    fail Rejection(:full, "the most is {max_placements} placements")
  }

  _ = @motif_in(placement)
  if placement.layout is :ground(ground) { @check_ground(ground) }
  @placements.insert(name, placement)
  proof whole_is_fit_to_refit(old self)
  @refit_all([name])
}

pub fn State.remove_placement(edit self, name: Name) {
  claim if succeeds and (old self).has_whole_borders() and (old self).follows_gifts() {
    @follows_gifts()
  }

  claim keeps_sewn(old @copies, @copies)
  claim if succeeds and (old self).has_whole_borders() { @has_whole_borders() }

  _ = @placement(name)
  for (id, instance) in @copies_in(name) {
    if instance.is_sewn() { fail Rejection(:sewn, "copy {id} is sewn") }
    @copies.remove(id)
    @cuts.remove(id)
  }

  @placements.remove(name)
  @gifts.remove(name)
  prove every id: CopyId { copy_in(@copies, name, id) is none }
  prove keeps_others(old @copies, @copies, name) and keeps_others(@copies, old @copies, name)
  proof undisturbed_stay_whole(old self, self)
}
