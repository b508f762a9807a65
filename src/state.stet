// The saved quilt, and the rules that every change to it has to follow.
import server/saved_state
import server/store
import ./geometry { Point, Pose }
import ./layouts { Cloth, Placement, Spot }
import ./motifs { Motif }
import ./names { Name }
import ./rejection { Rejection }
import ./work { Job, StitchLength }

const max_colors = 1_000
const max_motifs = 1_000
const max_placements = 1_000
const max_copies = 5_000
const max_points = 250_000  // In all of the copies together.

pub type Rgb = Int where 0 <= it <= 0xffffff

// One color of thread.
pub data Color { rgb: Rgb }

// A copy's number. It's never given to another.
pub type CopyId = distinct Int

// One linked copy of a motif. It isn't called Copy, since that name belongs to the language.
pub data Instance { placement: Name, spot: Spot, maker: Name }

// A copy, with the strokes that it shows.
pub data Figure { id: CopyId, instance: Instance, motif: Frozen<Motif> }

// What was counted after the latest change. Thread is in millimeters.
pub data Survey { copies: Int = 0, stitches: Int = 0, thread: Int = 0 }

// A motif, either by itself or as it's seen on one of its copies.
pub type Target = motif(Name) | instance(CopyId)

// One copy, or all of a placement's.
pub type Selection = placement(Name) | instance(CopyId)

data ByPlacement { placement: store.Index<Text> }

ByPlacement is store.Indexes<CopyId, Instance> {
  fn add_keys(edit self, _id: CopyId, instance: Instance) { @placement.add(instance.placement) }
}

pub type State {
  // How many changes have been made.
  pub readonly revision: Size = 0,
  pub readonly cloth: Cloth = Cloth { width: 1_200, height: 1_800 },
  pub readonly stitch: StitchLength = 5,
  pub readonly colors: store.Table<Name, Color> = store.Table(),
  pub readonly motifs: store.Table<Name, Motif> = store.Table(),
  pub readonly placements: store.Table<Name, Placement> = store.Table(),
  pub readonly copies: store.Table<CopyId, Instance, store.InMemory, ByPlacement> = store.Table(),
  copies_made: Size = 0,
  pub readonly survey: Survey = Survey {},
}

pub State is store.Tables

pub const database = saved_state.Database<State>.new()

pub fn State.new() -> State { State {} }

pub State is saved_state.Stored {
  // This runs after every change, and nothing is saved if a rule is broken.
  fn rules(_before: State, _after: State, edit _tx: saved_state.Tx) {}
}

// Every command ends with this.
pub fn State.finish_change(edit self) {
  figures = @figures()
  if figures.sum(figure => figure.motif.point_count()) > max_points {
    fail Rejection(:full, "the most is {max_points} points in all of the copies together")
  }

  jobs = @jobs_for(figures)
  @survey = Survey {
    copies: figures.size,
    stitches: work.stitches_by_maker(jobs).total,
    thread: work.thread_by_color(jobs).total,
  }

  @revision += 1
}

pub fn State.set_cloth(edit self, cloth: Cloth) {
  @cloth = cloth
  for name in @placements.all().keys() { @refit(name) }
}

pub fn State.set_stitch(edit self, length: StitchLength) { @stitch = length }

// ## Colors

pub fn State.set_color(edit self, name: Name, rgb: Rgb) {
  @colors.put(name, Color { rgb })
  if @colors.size() > max_colors { fail Rejection(:full, "the most is {max_colors} colors") }
}

pub fn State.remove_color(edit self, name: Name) {
  @check_color(name)
  for row in @motifs.all() {
    if row.value().has_color(name) { fail Rejection(:used, "motif {row.key()} has that color") }
  }

  @colors.remove(name)
}

fn State.check_color(self, name: Name) {
  if not @colors.has(name) { fail Rejection(:missing, "there's no color {name}") }
}

// ## Motifs

pub fn State.motif(self, name: Name) -> Motif {
  @motifs.get(name) else fail Rejection(:missing, "there's no motif {name}")
}

pub fn State.add_motif(edit self, name: Name, color: Name, points: [Point]) {
  if @motifs.has(name) { fail Rejection(:exists, "there's already a motif {name}") }
  if @motifs.size() >= max_motifs { fail Rejection(:full, "the most is {max_motifs} motifs") }
  @check_color(color)
  @motifs.insert(name, Motif(color, points))
}

// Returns the name of a target's motif, and the pose in which it's seen.
pub fn State.resolve(self, target: Target) -> (Name, Pose) {
  match target {
    :motif(name) => (name, geometry.upright)
    :instance(id) => {
      instance = @instance(id)
      (@placement(instance.placement).motif, instance.spot.pose)
    }
  }
}

// Returns the number of the stroke that was edited. A copy has no strokes of its own, so editing
// the motif edits them all.
pub fn State.edit_motif(edit self, target: Target, change: motifs.Edit) -> Int {
  if change is :draw(color, _) | :dye(_, color) { @check_color(color) }
  (name, pose) = @resolve(target)
  var motif = @motif(name)
  stroke = motif.apply(change, pose)
  @motifs.put(name, motif)
  for placement in @placements_of(name) { @refit(placement) }
  stroke
}

pub fn State.remove_motif(edit self, name: Name) {
  _ = @motif(name)
  if @placements_of(name).first() is some(placement) {
    fail Rejection(:used, "placement {placement} has that motif")
  }

  @motifs.remove(name)
}

// ## Placements

pub fn State.placement(self, name: Name) -> Placement {
  @placements.get(name) else fail Rejection(:missing, "there's no placement {name}")
}

fn State.placements_of(self, motif: Name) -> List<Name> {
  @placements.all().to_list().filter(((_, each)) => each.motif == motif).map(((name, _)) => name)
}

pub fn State.place(edit self, name: Name, placement: Placement) {
  if @placements.has(name) {
    fail Rejection(:exists, "there's already a placement {name}")
  }

  if @placements.size() >= max_placements {
    fail Rejection(:full, "the most is {max_placements} placements")
  }

  _ = @motif(placement.motif)
  @placements.insert(name, placement)
  @refit(name)
}

pub fn State.remove_placement(edit self, name: Name) {
  _ = @placement(name)
  for (id, _) in @copies_in(name) { @copies.remove(id) }
  @placements.remove(name)
}

// Lays a placement out afresh. Each copy takes over the maker of the one that was in its place, and
// its number too, unless another has already.
fn State.refit(edit self, name: Name) {
  placement = @placement(name)
  if not placement.layout.fits(@cloth) { fail Rejection(:cramped, "{name} doesn't fit the cloth") }

  spots = placement.spots(@cloth, @motif(placement.motif))
  earlier = @copies_in(name)
  for (id, _) in earlier { @copies.remove(id) }
  if @copies.size() + spots.size > max_copies {
    fail Rejection(:full, "the most is {max_copies} copies")
  }

  for spot in spots {
    forerunner = earlier.first_where(((_, each)) => each.spot.seat.covers(spot.seat))
    id = if forerunner is some((used, _)) and not @copies.has(used) { used } else { @new_copy_id() }
    maker = forerunner?.1.maker else placement.maker
    @copies.insert(id, Instance { placement: name, spot, maker })
  }
}

// ## Copies

pub fn State.instance(self, id: CopyId) -> Instance {
  @copies.get(id) else fail Rejection(:missing, "there's no copy {id}")
}

pub fn State.copies_in(self, placement: Name) -> List<(CopyId, Instance)> {
  @copies.all_with_key(it => it.placement, placement).to_list()
}

// Returns each selected copy once.
fn State.select(self, selections: [Selection]) -> List<CopyId> {
  var ids = Set<CopyId>()
  for selection in Set.of(selections) {
    match selection {
      :instance(id) => {
        _ = @instance(id)
        ids.add(id)
      }
      :placement(name) => {
        _ = @placement(name)
        for (id, _) in @copies_in(name) { ids.add(id) }
      }
    }
  }

  ids.keys()
}

// Every copy on the quilt, by number.
pub fn State.figures(self) -> List<Figure> {
  var figures = List<Figure>(), shared = Map<Name, Frozen<Motif>>()
  for row in @copies.all() {
    placement = @placements.get(row.value().placement) else panic("a copy has a placement")
    motif = shared.get_or_insert_by(placement.motif, () => {
      Frozen.of(@motifs.get(placement.motif) else panic("a placement has a motif"))
    })

    figures.push(Figure { id: row.key(), instance: row.value(), motif })
  }

  figures
}

fn State.new_copy_id(edit self) -> CopyId {
  @copies_made += 1
  CopyId(@copies_made)
}

// ## Work

pub fn State.assign(edit self, maker: Name, selections: [Selection]) {
  for id in @select(selections) {
    _ = @copies.update(id, instance => { instance.maker = maker })
  }

  for selection in selections {
    if selection is :placement(name) {
      _ = @placements.update(name, placement => { placement.maker = maker })
    }
  }
}

// All the sewing on the quilt.
pub fn State.jobs(self) -> List<Job> { @jobs_for(@figures()) }

fn State.jobs_for(self, figures: [Figure]) -> List<Job> {
  figures.flat_map(figure => {
    figure.motif.strokes.map(stroke => Job(stroke, figure.instance.maker, @stitch))
  })
}
