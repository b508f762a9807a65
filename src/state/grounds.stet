// The quilt's grounds, and keeping their rows cut around the motifs.
part of state

fn State.grounds(self) -> List<(Name, Ground)> {
  @placements.all().to_list().filter_map(((name, placement)) => {
    if placement.layout is :ground(ground) { (name, ground) } else { none }
  })
}

fn State.check_ground(self, ground: Ground) {
  @check_color(ground.color)
  for (name, other) in @grounds() {
    if ground.meets(other) {
      fail Rejection(:used, "ground {name} has some of that rectangle")
    }
  }
}

// Cuts each unsewn row afresh, around the motifs' copies as they are now. The limit on points is
// applied as it goes, since a change that's far over it could otherwise fill the memory.
fn State.cut_rows(edit self) {
  claim keeps_cuts(old self, self)
  claim if succeeds { @has_cut_rows() }

  copies = @copies.all().to_list()
  if not copies.any(((_, instance)) => instance.is_row()) { return }

  figures = @motif_figures()
  var points = figures.sum(figure => figure.motif.point_count()), budget = Budget {}
  surveys.check_points(points)

  around = @surroundings(figures)
  for at, (id, instance) in copies {
    invariant keeps_cuts(old self, self)
    invariant every (done, each) in copies[..at] {
      if each.is_unsewn_row() { is_cut_in(around, @placements, each, @cuts.row(done)) }
    }

    :row(row) = instance.spot.seat else continue
    if instance.is_sewn() { continue }
    :ground(ground) = @placement(instance.placement).layout else panic("a row is in a ground")
    runs = around.cut(row, edit budget)
    cut = Frozen.of(Motif.of_runs(ground.color, row, runs, instance.spot.pose))
    points += cut.point_count()
    surveys.check_points(points)

    // Most changes leave most rows as they were, and those needn't be written.
    if @cuts.get(id) != cut { @cuts.put(id, cut) }
  }

  proof rows_are_cut(old self, self, around)
}

// Every copy that isn't a row.
fn State.motif_figures(self) -> List<Figure> {
  claim @are_motif_figures(result)

  copies = @copies.all().to_list().filter(((_, instance)) => not instance.is_row())
  copies.map(((id, instance)) => @figure(id, instance))
}

fn State.surroundings(self, figures: [Figure]) -> Surroundings {
  proved require @are_motif_figures(figures)

  claim @is_described_by(result)

  obstacles = figures.map(figure => Obstacle(figure.lines()))
  Surroundings { obstacles, cloth: @cloth, clearance: @clearance, stitch: @stitch }
}
