// Looking up copies, the strokes that they show and the work that those take.
part of state

// A copy, with the strokes that it shows.
pub data Figure { id: CopyId, instance: Instance, motif: Frozen<Motif> }

// Returns the points of each stroke, as they fall on the cloth.
pub fn Figure.lines(self) -> List<List<Point>> {
  @motif.strokes.map(stroke => stroke.placed(@instance.spot.pose))
}

pub fn Figure.jobs(self, stitch: StitchLength) -> List<Job> {
  claim result.size == @motif.strokes.size
  claim every i, job in result { is_job(job, @motif.strokes[i], @instance, stitch) }

  @motif.strokes.map(stroke => Job(stroke, @instance.maker, stitch, @instance.is_sewn()))
}

pub fn State.instance(self, id: CopyId) -> Instance {
  @copies.get(id) else fail Rejection(:missing, "there's no copy {id}")
}

pub fn State.copies_in(self, placement: Name) -> List<(CopyId, Instance)> {
  claim every (id, instance) in result {
    identical(@copies.row(id), some(instance)) and instance.placement == placement
  }

  claim every id: CopyId {
    if @copies.row(id) is some(instance) and instance.placement == placement {
      any (listed, _) in result { listed == id }
    }
  }

  @copies.all_with_key(it => it.placement, placement).to_list()
}

pub fn State.motif_of(self, id: CopyId, instance: Instance) -> Frozen<Motif> {
  claim identical(@shown(id, instance), some(result))

  // A sewn copy shows what was sewn, whatever has happened to its motif since.
  claim if instance.sewn is some(sewn) { identical(result, sewn) }

  if instance.sewn is some(motif) { return motif }
  placement = @placements.get(instance.placement) else panic("a copy has a placement")
  name = placement.motif else return @cuts.get(id) else panic("every change cuts the rows")
  @motifs.get(name) else panic("a placement's motif can't be removed")
}

fn State.figure(self, id: CopyId, instance: Instance) -> Figure {
  Figure { id, instance, motif: @motif_of(id, instance) }
}

// Every copy on the quilt, by number.
pub fn State.figures(self) -> List<Figure> {
  claim result.size == @copies.entries().size
  claim every i, (id, instance) in @copies.entries() {
    result[i].id == id
      and identical(result[i].instance, instance)
      and identical(@shown(id, instance), some(result[i].motif))
  }

  @copies.all().to_list().map(((id, instance)) => @figure(id, instance))
}

// All the sewing on the quilt.
pub fn State.jobs(self) -> List<Job> {
  claim are_jobs(result, @strokes(), @stitch)

  var jobs = List<Job>()
  for at, figure in @figures() {
    invariant are_jobs(
      jobs,
      @copies.entries()[..at].flat_map(((id, instance)) => @strokes_on(id, instance)),
      @stitch,
    )

    jobs.append(figure.jobs(@stitch))
  }

  jobs
}
