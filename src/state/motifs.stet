// Adding and removing motifs.
part of state

pub fn State.motif(self, name: Name) -> Frozen<Motif> {
  @motifs.get(name) else fail Rejection(:missing, "there's no motif {name}")
}

pub fn State.add_motif(edit self, name: Name, color: Name, points: [Point]) {
  claim if succeeds and (old self).has_whole_borders() { @has_whole_borders() }

  if @motifs.has(name) { fail Rejection(:exists, "there's already a motif {name}") }
  if @motifs.size() >= max_motifs { fail Rejection(:full, "the most is {max_motifs} motifs") }
  @check_color(color)
  @motifs.insert(name, Frozen.of(Motif(color, points)))
}

pub fn State.remove_motif(edit self, name: Name) {
  claim if succeeds and (old self).has_whole_borders() { @has_whole_borders() }

  _ = @motif(name)
  if @placements_of(name).first() is some(placement) {
    fail Rejection(:used, "placement {placement} has that motif")
  }

  @motifs.remove(name)
}
