// The saved quilt, and the rules that every change to it has to follow.
import server/saved_state
import server/store
import ./borders { Stretch }
import ./crowding { Clearance }
import ./geometry { Point, Pose }
import ./gifts { Gifts }
import ./grounds { Ground }
import ./layouts { Border, Cloth, Layout, Placement, Side, Slide, Spot }
import ./motifs { Motif, Stroke }
import ./names { Name }
import ./numberings { Numbering }
import ./rejection { Rejection }
import ./rows { Budget, Obstacle, Row, Surroundings, are_runs }
import ./surveys { Survey }
import ./work { Job, StitchLength }

part state_terms, state_lemmas

const max_colors = 1_000
const max_motifs = 1_000
const max_placements = 1_000
const max_copies = 5_000

pub type Rgb = Int where 0 <= it <= 0xffffff

// One color of thread.
pub data Color { rgb: Rgb }

// A copy's number. Once it's removed, only a `Numbering` can bring it back.
pub type CopyId = distinct Int

// One linked copy of a motif, or one row of a ground. It isn't called Copy, since that name belongs
// to the language.
pub data Instance {
  placement: Name,
  spot: Spot,
  maker: Name,
  sewn: Frozen<Motif>? = none,  // The motif as it was when this copy was marked as sewn.
}

pub fn Instance.is_sewn(self) -> Bool { @sewn is not none }

pub fn Instance.is_row(self) -> Bool { @spot.seat is :row(_) }

// A copy, with the strokes that it shows.
pub data Figure { id: CopyId, instance: Instance, motif: Frozen<Motif> }

// Returns the points of each stroke, as they fall on the cloth.
pub fn Figure.lines(self) -> List<List<Point>> {
  @motif.strokes.map(stroke => stroke.placed(@instance.spot.pose))
}

pub fn Figure.jobs(self, stitch: StitchLength) -> List<Job> {
  claim result.size == @motif.strokes.size
  claim every i, job in result { is_job(job, @motif.strokes[i], @instance, stitch) }

  @motif.strokes.map(stroke => Job(stroke, @instance.maker, stitch, @instance.is_sewn()))
}

// Who changed the quilt, and a word for what she did.
pub data Change { author: Name, action: Text, slip: Slip? = none }

// Any MOVE that takes a point somewhere else may be a slip. Its old place on the cloth isn't enough
// to put it right by, since SHOW rounds and a refit moves the copy, so this keeps the old motif.
pub data Slip {
  target: Target,
  stroke: Int,
  position: Int,
  from: Point,  // Where SHOW had the point.
  name: Name,
  motif: Frozen<Motif>,
}

// A motif, either by itself or as it's seen on one of its copies.
pub type Target = motif(Name) | instance(CopyId)

// All of a placement's copies, or those with the numbers from `first` to `last`.
pub type Selection = placement(Name) | numbers(first: Int, last: Int)

data ByPlacement { placement: store.Index<Text> }

ByPlacement is store.Indexes<CopyId, Instance> {
  fn add_keys(edit self, _id: CopyId, instance: Instance) { @placement.add(instance.placement) }
}

pub type Copies = store.Table<CopyId, Instance, store.InMemory, ByPlacement>

pub type State {
  // How many changes have been made.
  pub readonly revision: Size = 0,
  pub readonly latest: Change? = none,
  pub readonly cloth: Cloth = Cloth { width: 1_200, height: 1_800 },
  pub readonly stitch: StitchLength = 5,
  pub clearance: Clearance = 3,
  pub readonly colors: store.Table<Name, Color> = store.Table(),
  pub readonly motifs: store.Table<Name, Frozen<Motif>> = store.Table(),
  pub readonly placements: store.Table<Name, Placement> = store.Table(),
  pub readonly copies: Copies = store.Table(),
  // Whose each stretch of a border is. What hasn't been given is the placement's maker's. A border
  // needs no row for as long as its copies' cells are just what has been given, as they are after
  // it's assigned by name, or if it was saved before this table was added.
  gifts: store.Table<Name, Gifts> = store.Table(),
  // The strokes of each row, as it was last cut.
  cuts: store.Table<CopyId, Frozen<Motif>> = store.Table(),
  // How each border that the latest change refitted was numbered before it.
  numberings: store.Table<Name, Numbering> = store.Table(),
  copies_made: Size = 0,
  pub readonly survey: Survey = Survey {},
}

pub State is store.Tables

pub const database = saved_state.Database<State>.new()

pub fn State.new() -> State { State {} }

pub proof fn new_quilt_keeps_the_rules() {
  claim State {}.is_counted() and State {}.has_whole_borders() and State {}.follows_gifts()
}

pub State is saved_state.Stored {
  // This runs after every change, and nothing is saved if a rule is broken.
  fn rules(before: State, after: State, edit tx: saved_state.Tx) {
    sewn_is_kept = after.copies.all_old_rows(before.copies, instance => {
      not instance.is_sewn() or after.latest == Change { author: instance.maker, action: "unpick" }
    })

    kept = tx.keeps_rule("a sewn copy stays as it is until its maker unpicks it", sewn_is_kept)
    proved require kept

    // These cost nothing as the server runs. They're proved for every change.
    if not tx.skips_proof {
      proved require after.revision == before.revision + 1
      proved require after.has_cut_rows()
      proved require if before.is_counted() { after.is_counted() }
      proved require if before.has_whole_borders() { after.has_whole_borders() }
      proved require if before.has_whole_borders() and before.follows_gifts() {
        after.follows_gifts()
      }
    }
  }
}

pub fn State.check_revision(self, based_on: Int?) {
  if based_on is some(revision) and revision != @revision {
    fail Rejection(:stale, "the quilt is at revision {@revision}")
  }
}

// Every command ends with this.
pub fn State.finish_change(edit self, change: Change) {
  claim if succeeds { @is_counted() and @has_cut_rows() }

  @cut_rows()
  @survey = surveys.of(self)
  @forget_older_numberings()
  @latest = change
  @revision += 1
}

// Keeps just those that this change has saved.
fn State.forget_older_numberings(edit self) {
  for (name, numbering) in @numberings.all().to_list() {
    if numbering.revision != @revision { @numberings.remove(name) }
  }
}

pub fn State.set_cloth(edit self, cloth: Cloth) {
  claim keeps_gifts(old self, self)
  claim if succeeds and (old self).has_whole_borders() and (old self).follows_gifts() {
    @follows_gifts()
  }

  claim keeps_sewn(old @copies, @copies)
  claim if succeeds and (old self).has_whole_borders() { @has_whole_borders() }

  @check_nothing_is_sewn()
  @cloth = cloth
  @refit_all(@placements.all().keys())
}

pub fn State.set_stitch(edit self, length: StitchLength) {
  @check_nothing_is_sewn()
  @stitch = length
}

fn State.check_nothing_is_sewn(self) {
  claim if succeeds {
    every id: CopyId {
      if @copies.row(id) is some(instance) { instance.sewn is none }
    }
  }

  for row in @copies.all() {
    if row.value().is_sewn() { fail Rejection(:sewn, "copy {row.key()} is already sewn") }
  }
}

// ## Colors

pub fn State.set_color(edit self, name: Name, rgb: Rgb) {
  @colors.put(name, Color { rgb })
  if @colors.size() > max_colors { fail Rejection(:full, "the most is {max_colors} colors") }
}

pub fn State.remove_color(edit self, name: Name) {
  @check_color(name)
  for row in @motifs.all() {
    if row.value().has_color(name) { fail Rejection(:used, "motif {row.key()} has that color") }
  }

  for row in @copies.all() {
    if row.value().sewn is some(motif) and motif.has_color(name) {
      fail Rejection(:used, "copy {row.key()} is sewn with that color")
    }
  }

  for (ground_name, ground) in @grounds() {
    if ground.color == name { fail Rejection(:used, "ground {ground_name} has that color") }
  }

  @colors.remove(name)
}

fn State.check_color(self, name: Name) {
  if not @colors.has(name) { fail Rejection(:missing, "there's no color {name}") }
}

// ## Motifs

pub fn State.motif(self, name: Name) -> Frozen<Motif> {
  @motifs.get(name) else fail Rejection(:missing, "there's no motif {name}")
}

pub fn State.add_motif(edit self, name: Name, color: Name, points: [Point]) {
  claim if succeeds and (old self).has_whole_borders() { @has_whole_borders() }

  if @motifs.has(name) { fail Rejection(:exists, "there's already a motif {name}") }
  if @motifs.size() >= max_motifs { fail Rejection(:full, "the most is {max_motifs} motifs") }
  @check_color(color)
  @motifs.insert(name, Frozen.of(Motif(color, points)))
}

// Returns the name of the motif to edit, and the pose in which it's seen.
fn State.resolve(self, target: Target) -> (Name, Pose) {
  match target {
    :motif(name) => (name, geometry.upright)
    :instance(id) => {
      instance = @instance(id)
      if instance.is_sewn() {
        fail Rejection(:sewn, "copy {id} is sewn, so edit a sibling")
      }

      name = @placement(instance.placement).motif else panic("only a row has no motif")
      (name, instance.spot.pose)
    }
  }
}

// Returns the number of the stroke that was edited. A copy has no strokes of its own until it's
// sewn, so editing the motif edits all of the others.
pub fn State.edit_motif(edit self, target: Target, change: motifs.Edit) -> Int {
  claim keeps_gifts(old self, self)
  claim if succeeds and (old self).has_whole_borders() and (old self).follows_gifts() {
    @follows_gifts()
  }

  claim keeps_sewn(old @copies, @copies)
  claim if succeeds and (old self).has_whole_borders() { @has_whole_borders() }
  claim if succeeds { is_edit_made(old self, self, target, change) }

  // A slip can be put right whatever has become of its copy, unless a border's refit is refused.
  claim if (old self).undoes(target, change) is not none and State.refit_all never failed {
    succeeds
  }

  // A fair edit is accepted, unless a border's refit is refused.
  claim if (old self).view(target) is some((name, pose))
      and (old @motifs).row(name) is some(motif)
      and motifs.is_fair(motif.strokes, change, pose)
      and if change is :draw(color, _) | :dye(_, color) { (old @colors).row(color) is not none }
      and State.refit_all never failed {
    succeeds
  }

  // This comes before any check of the target, since the slip may have removed that copy.
  (name, motif, stroke) = if @slip_undone_by(target, change) is some(slip) {
    (slip.name, slip.motif, slip.stroke)
  } else {
    @edited(target, change)
  }

  @motifs.put(name, motif)

  // Rings and corners don't depend on their motif's shape.
  proof whole_is_fit_to_refit(old self)
  @refit_all(@placements_of(name).filter(each => @placements.get(each)?.layout is some(:border(_))))
  stroke
}

// Returns the motif's name, what an edit makes of that motif, and the number of the stroke.
fn State.edited(self, target: Target, change: motifs.Edit) -> (Name, Frozen<Motif>, Int) {
  if target is :instance(id) and @is_row(target) {
    fail Rejection(:bad, "copy {id} is a row, which is cut around the motifs and can't be edited")
  }

  if change is :draw(color, _) | :dye(_, color) { @check_color(color) }
  (name, pose) = @resolve(target)
  var motif = @motif(name)

  // A copy shows its points rounded, so working one out again from there could shift it.
  if target is :instance(_)
      and change is :move(stroke, position, to)
      and motif.point_at(stroke, position, pose) == to {
    return (name, motif, stroke)
  }

  stroke = motif.edit_value(value => value.apply(change, pose))
  (name, motif, stroke)
}

// Returns the target's motif, with its name and the pose in which it's seen. It's none if the
// target can't be edited.
fn State.seen_on(self, target: Target) -> (Name, Frozen<Motif>, Pose)? {
  if @is_row(target) { return none }
  (name, pose) = @resolve(target) catch _ { return none }
  (name, try @motifs.get(name), pose)
}

fn State.is_row(self, target: Target) -> Bool {
  target is :instance(id) and @copies.get(id)?.is_row() == true
}

// Returns whether an edit would draw a stroke that its target already shows.
pub fn State.would_redraw(self, target: Target, change: motifs.Edit) -> Bool {
  claim result == @is_redrawn(target, change)

  :draw(color, points) = change else return false
  (_, motif, pose) = @seen_on(target) else return false
  motif.has_stroke(color, points, pose)
}

// Returns what it would take to put an edit right. Call this before the edit is made.
pub fn State.slip_of(self, target: Target, change: motifs.Edit) -> Slip? {
  claim @is_slip_of(result, target, change)

  :move(stroke, position, to) = change else return none
  (name, motif, pose) = try @seen_on(target)
  from = try motif.point_at(stroke, position, pose)
  if from == to { none } else { Slip { target, stroke, position, from, name, motif } }
}

// Returns the latest change's slip, if this is the same MOVE but back to where the point was.
fn State.slip_undone_by(self, target: Target, change: motifs.Edit) -> Slip? {
  slip = try @latest?.slip
  is_back = target == slip.target and change == :move(slip.stroke, slip.position, slip.from)
  if is_back { slip } else { none }
}

pub fn State.remove_motif(edit self, name: Name) {
  claim if succeeds and (old self).has_whole_borders() { @has_whole_borders() }

  _ = @motif(name)
  if @placements_of(name).first() is some(placement) {
    fail Rejection(:used, "placement {placement} has that motif")
  }

  @motifs.remove(name)
}

// ## Placements

pub fn State.placement(self, name: Name) -> Placement {
  @placements.get(name) else fail Rejection(:missing, "there's no placement {name}")
}

fn State.check_fit(self, name: Name, layout: Layout) {
  if not layout.fits(@cloth) { fail Rejection(:cramped, "{name} doesn't fit the cloth") }
}

fn State.motif_in(self, placement: Placement) -> Frozen<Motif>? { @motif(try placement.motif) }

fn State.placements_of(self, motif: Name) -> List<Name> {
  claim every name: Name { result.has(name) == (@placements.row(name)?.motif == motif) }

  @placements.all().to_list().filter(((_, each)) => each.motif == motif).map(((name, _)) => name)
}

pub fn State.place(edit self, name: Name, placement: Placement) {
  claim keeps_gifts(old self, self)
  claim if succeeds and (old self).has_whole_borders() and (old self).follows_gifts() {
    @follows_gifts()
  }

  claim keeps_sewn(old @copies, @copies)
  claim if succeeds and (old self).has_whole_borders() { @has_whole_borders() }

  if @placements.has(name) {
    fail Rejection(:exists, "there's already a placement {name}")
  }

  if @placements.size() >= max_placements {
    fail Rejection(:full, "the most is {max_placements} placements")
  }

  _ = @motif_in(placement)
  if placement.layout is :ground(ground) { @check_ground(ground) }
  @placements.insert(name, placement)
  proof whole_is_fit_to_refit(old self)
  @refit_all([name])
}

// This isn't a refit, which may renumber a copy, turn it over or give it to someone else. Each copy
// keeps its seat, and only its origin moves.
pub fn State.slide(edit self, name: Name, slide: Slide) {
  claim if succeeds and (old self).has_whole_borders() and (old self).follows_gifts() {
    @follows_gifts()
  }

  claim keeps_sewn(old @copies, @copies) and keeps_sewn(@copies, old @copies)
  claim if succeeds and (old self).has_whole_borders() { @has_whole_borders() }
  claim if succeeds { is_slid(old self, self, name, slide) }
  claim succeeds == (old self).may_slide(name, slide)

  placement = @placement(name)
  layout = placement.layout.after(slide)
    else fail Rejection(:bad, "only a ring has a radius, and only corners and borders an inset")
  @check_fit(name, layout)
  present = @copies_in(name)
  for at, (id, instance) in present {
    invariant every each: CopyId {
      identical(@copies.row(each), (old @copies).row(each))
        or (copy_in(old @copies, name, each) is some(was)
          and was.sewn is none
          and has_slid(was, @copies.row(each), layout, @cloth))
    }

    invariant every (done, was) in present[..at] {
      has_slid(was, @copies.row(done), layout, @cloth)
    }

    spot = layout.slid(@cloth, instance.spot)
    if spot == instance.spot { continue }
    if instance.is_sewn() { fail Rejection(:sewn, "copy {id} is sewn") }
    @copies.put(id, Instance { ..instance, spot })
  }

  @placements.put(name, Placement { ..placement, layout })
  proof slide_keeps_whole(old self, self, name, slide)
  prove every other: Name {
    if other != name and (old self).is_whole(other) { @is_whole(other) }
  } by {
    stays_whole(old self, self, other)
  }
}

pub fn State.remove_placement(edit self, name: Name) {
  claim if succeeds and (old self).has_whole_borders() and (old self).follows_gifts() {
    @follows_gifts()
  }

  claim keeps_sewn(old @copies, @copies)
  claim if succeeds and (old self).has_whole_borders() { @has_whole_borders() }

  _ = @placement(name)
  for (id, instance) in @copies_in(name) {
    if instance.is_sewn() { fail Rejection(:sewn, "copy {id} is sewn") }
    @copies.remove(id)
    @cuts.remove(id)
  }

  @placements.remove(name)
  @gifts.remove(name)
  prove every id: CopyId { copy_in(@copies, name, id) is none }
  prove keeps_others(old @copies, @copies, name) and keeps_others(@copies, old @copies, name)
  prove every other: Name {
    if (old self).is_whole(other) { @is_whole(other) }
  } by {
    stays_whole(old self, self, other)
  }
}

fn State.refit_all(edit self, names: [Name]) {
  claim keeps_gifts(old self, self)
  claim if succeeds and (old self).is_whole_but_for(names) and (old self).follows_gifts() {
    @follows_gifts()
  }

  claim keeps_sewn(old @copies, @copies) and keeps_sewn(@copies, old @copies)
  claim every id: CopyId {
    if (old @copies).row(id) is some(was) and not names.has(was.placement) {
      identical(@copies.row(id), some(was))
    }
  }

  claim if succeeds and (old self).is_whole_but_for(names) { @has_whole_borders() }

  for at, name in names {
    invariant if (old self).is_whole_but_for(names) { @is_whole_but_for(names[at..]) }

    spec before = self
    @refit(name)
    prove every other: Name {
      if other != name and before.is_whole(other) { @is_whole(other) }
    } by {
      stays_whole(before, self, other)
    }
  }

  // One border may have grown before another shrank, so only the final count matters.
  if @copies.size() > max_copies { fail too_many_copies() }
}

fn too_many_copies() -> Rejection { Rejection(:full, "the most is {max_copies} copies") }

// Lays out a placement's unsewn copies afresh.
fn State.refit(edit self, name: Name) {
  claim keeps_gifts(old self, self)
  claim if succeeds and (old self).is_fit_to_refit(name) and (old self).follows_gifts() {
    @follows_gifts()
  }

  claim keeps_sewn(old @copies, @copies) and keeps_sewn(@copies, old @copies)
  claim keeps_others(old @copies, @copies, name) and keeps_others(@copies, old @copies, name)
  claim if succeeds { @placements.row(name) is not none }
  claim if succeeds and (old self).is_fit_to_refit(name) { @is_whole(name) }

  placement = @placement(name)
  @check_fit(name, placement.layout)

  spec before = self
  present = @copies_in(name)
  sewn = present.filter(((_, each)) => each.is_sewn()).map(((_, each)) => each.spot)
  prove every (id, each) in present { identical(copy_in(@copies, name, id), some(each)) }
  prove every (_, each) in present { has_spot(@copies, name, each.sewn is not none, each.spot) }
  prove has_spots(@copies, name, true, sewn)
  spots = placement.spots(@cloth, @motif_in(placement), sewn)
  earlier = present.filter(((_, each)) => not each.is_sewn())
  earlier_spots = earlier.map(((_, each)) => each.spot)
  prove every (id, each) in earlier {
    identical(copy_in(@copies, name, id), some(each)) and each.sewn is none
  }

  prove every (_, each) in earlier { has_spot(@copies, name, false, each.spot) }
  prove has_spots(@copies, name, false, earlier_spots)

  // Most edits move no copy, and then there's nothing to write.
  if Set.of(spots) != Set.of(earlier_spots) {
    restored = @numbering_to_restore(name, sewn, spots)
    if placement.layout is :border(_) {
      if not @gifts.has(name) { @record_cells(name) }
      @numberings.put(name, Numbering(@revision, present))
    }

    @replace_unsewn(name, earlier, spots, restored, placement.maker)
    proof refit_follows_gifts(before, self, name)
  }

  prove has_spots(@copies, name, false, spots)
  prove has_spots(@copies, name, true, sewn)
  proof refit_makes_whole(before, self, name, sewn, spots)
}

// Returns a border's numbers from before the latest change, if these spots bring back its cells.
fn State.numbering_to_restore(self, name: Name, sewn: [Spot], unsewn: [Spot]) -> Numbering? {
  numbering = try @numberings.get(name)
  if numbering.has_cells_of(sewn + unsewn) { numbering } else { none }
}

// Starts a border's row of gifts from its copies, before a refit takes them away.
fn State.record_cells(edit self, name: Name) {
  claim @gifts.differs_only_at(old @gifts, name)
  claim @gifts.row(name) is some(recorded) and every id: CopyId {
    if copy_in(@copies, name, id) is some(instance) and has_own_cell(@copies, id) {
      recorded.holder(instance.spot.seat) == instance.maker
    }
  }

  var given = Gifts.new()
  present = @copies_in(name)
  for at, (_, instance) in present {
    invariant every (id, done) in present[..at] {
      if has_own_cell(@copies, id) { given.holder(done.spot.seat) == done.maker }
    }

    given.give(instance.spot.seat, instance.maker)
  }

  @gifts.insert(name, given)
}

// Each new copy gets its number from `restored`. Without that, it takes over the number of the one
// that was in its place, unless another has already. In a border it goes to whoever was given its
// middle, and elsewhere to that one's maker. Failing that, it goes to `newcomer`.
fn State.replace_unsewn(
  edit self,
  name: Name,
  earlier: [(CopyId, Instance)],
  spots: [Spot],
  restored: Numbering?,
  newcomer: Name,
) {
  proved require every id: CopyId {
    (any (listed, _) in earlier { listed == id })
      == (copy_in(@copies, name, id) is some(instance) and instance.sewn is none)
  }

  claim keeps_sewn(old @copies, @copies) and keeps_sewn(@copies, old @copies)
  claim keeps_others(old @copies, @copies, name) and keeps_others(@copies, old @copies, name)
  claim if succeeds { has_spots(@copies, name, false, spots) }
  claim if succeeds and layouts.are_apart(spots) { unsewn_are_apart(@copies, name) }
  claim if succeeds and @gifts.row(name) is some(border) {
    every id: CopyId {
      if copy_in(@copies, name, id) is some(instance) and instance.sewn is none {
        instance.maker == (border.holder(instance.spot.seat) else newcomer)
      }
    }
  }

  for (id, _) in earlier { @copies.remove(id) }

  // This cuts a hopeless refit short. Those that follow can remove `max_copies` at most.
  if @copies.size() + spots.size > 2 * max_copies { fail too_many_copies() }

  given = @gifts.get(name)
  for spot in spots {
    forerunner = earlier.first_where(((_, each)) => each.spot.seat.covers(spot.seat))
    number = restored?.number_of(spot.seat) else forerunner?.0
    id = if number is some(used) and not @copies.has(used) { used } else { @new_copy_id() }
    maker = if given is some(border) { border.maker_of(spot.seat) } else { forerunner?.1.maker }
    @copies.insert(id, Instance { placement: name, spot, maker: maker else newcomer })
  }
}

// ## Grounds

fn State.grounds(self) -> List<(Name, Ground)> {
  @placements.all().to_list().filter_map(((name, placement)) => {
    if placement.layout is :ground(ground) { (name, ground) } else { none }
  })
}

fn State.check_ground(self, ground: Ground) {
  @check_color(ground.color)
  for (name, other) in @grounds() {
    if ground.meets(other) {
      fail Rejection(:used, "ground {name} has some of that rectangle")
    }
  }
}

// Cuts each unsewn row afresh, around the motifs' copies as they are now. The limit on points is
// applied as it goes, since a change that's far over it could otherwise fill the memory.
fn State.cut_rows(edit self) {
  claim keeps_cuts(old self, self)
  claim if succeeds { @has_cut_rows() }

  copies = @copies.all().to_list()
  if not copies.any(((_, instance)) => instance.is_row()) { return }

  figures = @motif_figures()
  var points = figures.sum(figure => figure.motif.point_count()), budget = Budget {}
  surveys.check_points(points)

  around = @surroundings(figures)
  for at, (id, instance) in copies {
    invariant keeps_cuts(old self, self)
    invariant every (done, each) in copies[..at] {
      if each.is_unsewn_row() { is_cut_in(around, @placements, each, @cuts.row(done)) }
    }

    :row(row) = instance.spot.seat else continue
    if instance.is_sewn() { continue }
    :ground(ground) = @placement(instance.placement).layout else panic("a row is in a ground")
    runs = around.cut(row, edit budget)
    cut = Frozen.of(Motif.of_runs(ground.color, row, runs, instance.spot.pose))
    points += cut.point_count()
    surveys.check_points(points)

    // Most changes leave most rows as they were, and those needn't be written.
    if @cuts.get(id) != cut { @cuts.put(id, cut) }
  }

  proof rows_are_cut(old self, self, around)
}

// Every copy that isn't a row.
fn State.motif_figures(self) -> List<Figure> {
  claim @are_motif_figures(result)

  copies = @copies.all().to_list().filter(((_, instance)) => not instance.is_row())
  copies.map(((id, instance)) => @figure(id, instance))
}

fn State.surroundings(self, figures: [Figure]) -> Surroundings {
  proved require @are_motif_figures(figures)

  claim @is_described_by(result)

  obstacles = figures.map(figure => Obstacle(figure.lines()))
  Surroundings { obstacles, cloth: @cloth, clearance: @clearance, stitch: @stitch }
}

// ## Copies

pub fn State.instance(self, id: CopyId) -> Instance {
  @copies.get(id) else fail Rejection(:missing, "there's no copy {id}")
}

pub fn State.copies_in(self, placement: Name) -> List<(CopyId, Instance)> {
  claim every (id, instance) in result {
    identical(@copies.row(id), some(instance)) and instance.placement == placement
  }

  claim every id: CopyId {
    if @copies.row(id) is some(instance) and instance.placement == placement {
      any (listed, _) in result { listed == id }
    }
  }

  @copies.all_with_key(it => it.placement, placement).to_list()
}

// Returns each selected copy once. A placement stands for those of its copies that `applies` to.
fn State.select(self, selections: [Selection], applies: fn(Instance) -> Bool) -> List<CopyId> {
  claim if succeeds {
    every id: CopyId {
      result.has(id)
        == (@copies.row(id) is some(instance)
          and (has_number(selections, id)
            or (selections.has(:placement(instance.placement)) and applies(instance))))
    }
  }

  var ids = Set<CopyId>()
  distinct = Set.of(selections).keys()
  for at, selection in distinct {
    invariant every id: CopyId {
      ids.has(id)
        == (@copies.row(id) is some(instance)
          and (has_number(distinct[..at], id)
            or (distinct[..at].has(:placement(instance.placement)) and applies(instance))))
    }

    match selection {
      :numbers(first, last) => @add_numbers(edit ids, first, last)
      :placement(name) => ids.extend(@copies_where(name, applies))
    }
  }

  ids.keys()
}

// However long a range is, this stops at its first missing copy. A request can hold thousands of
// ranges that overlap, so each copy is only looked up once.
fn State.add_numbers(self, edit ids: Set<CopyId>, first: Int, last: Int) {
  claim if succeeds {
    every id: CopyId {
      ids.has(id)
        == ((old ids).has(id) or (first <= Int(id) <= last and @copies.row(id) is not none))
    }
  }

  for number in first..=last {
    id = CopyId(number)
    if ids.has(id) { continue }
    _ = @instance(id)
    ids.add(id)
  }
}

fn State.copies_where(self, placement: Name, applies: fn(Instance) -> Bool) -> List<CopyId> {
  claim if succeeds {
    every id: CopyId {
      result.has(id) == (copy_in(@copies, placement, id) is some(instance) and applies(instance))
    }
  }

  _ = @placement(placement)
  @copies_in(placement).filter(((_, each)) => applies(each)).map(((id, _)) => id)
}

pub fn State.motif_of(self, id: CopyId, instance: Instance) -> Frozen<Motif> {
  claim identical(@shown(id, instance), some(result))

  // A sewn copy shows what was sewn, whatever has happened to its motif since.
  claim if instance.sewn is some(sewn) { identical(result, sewn) }

  if instance.sewn is some(motif) { return motif }
  placement = @placements.get(instance.placement) else panic("a copy has a placement")
  name = placement.motif else return @cuts.get(id) else panic("every change cuts the rows")
  @motifs.get(name) else panic("a placement's motif can't be removed")
}

fn State.figure(self, id: CopyId, instance: Instance) -> Figure {
  Figure { id, instance, motif: @motif_of(id, instance) }
}

// Every copy on the quilt, by number.
pub fn State.figures(self) -> List<Figure> {
  claim result.size == @copies.entries().size
  claim every i, (id, instance) in @copies.entries() {
    result[i].id == id
      and identical(result[i].instance, instance)
      and identical(@shown(id, instance), some(result[i].motif))
  }

  @copies.all().to_list().map(((id, instance)) => @figure(id, instance))
}

fn State.new_copy_id(edit self) -> CopyId {
  @copies_made += 1
  CopyId(@copies_made)
}

// ## Work

pub fn State.assign(edit self, maker: Name, selections: [Selection]) {
  claim if succeeds and (old self).has_whole_borders() and (old self).follows_gifts() {
    @follows_gifts()
  }

  claim keeps_sewn(old @copies, @copies)
  claim if succeeds and (old self).has_whole_borders() { @has_whole_borders() }

  proof whole_has_own_cells(self)
  for id in @select(selections, each => not each.is_sewn()) {
    invariant if (old self).has_whole_borders() and (old self).follows_gifts() {
      have_own_cells(@placements, @copies) and @follows_gifts()
    }

    invariant every name: Name { keeps_spots(old self, self, name) }

    instance = @instance(id)
    if instance.is_sewn() {
      fail Rejection(:sewn, "copy {id} was sewn by {instance.maker}")
    }

    @put_with_cell(id, Instance { ..instance, maker })
  }

  for selection in selections {
    invariant every name: Name { keeps_layout(old self, self, name) }
    invariant if (old self).has_whole_borders() and (old self).follows_gifts() { @follows_gifts() }

    if selection is :placement(name) {
      _ = @placements.update(name, placement => { placement.maker = maker })
      @gifts.remove(name)  // All of it is hers now, but for the cells of sewn copies.
    }
  }

  prove every other: Name {
    if (old self).is_whole(other) { @is_whole(other) }
  } by {
    stays_whole(old self, self, other)
  }
}

// Saves a copy that's been assigned or sewn, and gives its cell to its maker.
fn State.put_with_cell(edit self, id: CopyId, instance: Instance) {
  proved require @copies.row(id) is some(was)
    and was.placement == instance.placement
    and was.spot == instance.spot

  claim @copies.differs_only_at(old @copies, id) and identical(@copies.row(id), some(instance))
  claim if have_own_cells(@placements, old @copies) { have_own_cells(@placements, @copies) }
  claim if have_own_cells(@placements, old @copies) and (old self).follows_gifts() {
    @follows_gifts()
  }

  @copies.put(id, instance)
  if edit @gifts.get_to_edit(instance.placement) is some(given) {
    given.give(instance.spot.seat, instance.maker)
  }

  prove @gifts.differs_only_at(old @gifts, instance.placement)
  prove (@gifts.row(instance.placement) is none) == ((old @gifts).row(instance.placement) is none)
  prove if @gifts.row(instance.placement) is some(now) and instance.spot.has_cell() {
    now.holder(instance.spot.seat) == instance.maker
  }

  prove if @gifts.row(instance.placement) is some(now)
      and (old @gifts).row(instance.placement) is some(was) {
    every spot: Spot {
      if spot.has_cell() and not spot.overlaps(instance.spot) {
        now.holder(spot.seat) == was.holder(spot.seat)
      }
    }
  }
}

// Returns how many copies were marked. One that's sewn already keeps the strokes that it has.
pub fn State.sew(edit self, selections: [Selection], maker: Name) -> Int {
  claim if succeeds and (old self).has_whole_borders() and (old self).follows_gifts() {
    @follows_gifts()
  }

  claim keeps_sewn(old @copies, @copies)
  claim if succeeds and (old self).has_whole_borders() { @has_whole_borders() }

  // Each copy that she chose keeps the strokes that it showed, and no other copy changes.
  claim if succeeds {
    every id: CopyId {
      if (old @copies).row(id) is some(was) and is_chosen(id, was, selections, maker) {
        identical(@copies.row(id), some(Instance { ..was, sewn: (old self).shown(id, was) }))
          and (old self).shown(id, was) is not none
      } else {
        identical(@copies.row(id), (old @copies).row(id))
      }
    }
  }

  var marked = 0

  // No cell overlaps another, so giving one leaves the other copies with their makers.
  proof whole_has_own_cells(self)
  for id in @select(selections, each => each.maker == maker) {
    invariant if (old self).has_whole_borders() and (old self).follows_gifts() {
      have_own_cells(@placements, @copies) and @follows_gifts()
    }

    instance = @own_instance(id, maker)
    if instance.is_sewn() { continue }
    @put_with_cell(id, Instance { ..instance, sewn: @motif_of(id, instance) })
    marked += 1
  }

  // Sewing moves nothing, so it needs no refit.
  prove every name: Name { keeps_spots(old self, self, name) }
  prove every other: Name {
    if (old self).is_whole(other) { @is_whole(other) }
  } by {
    stays_whole(old self, self, other)
  }

  marked
}

// Returns how many copies were unmarked. They catch up with their motifs.
pub fn State.unpick(edit self, selections: [Selection], maker: Name) -> Int {
  claim keeps_gifts(old self, self)
  claim if succeeds and (old self).has_whole_borders() and (old self).follows_gifts() {
    @follows_gifts()
  }

  claim if succeeds and (old self).has_whole_borders() { @has_whole_borders() }

  // The copies that are sewn afterward are just those that were, less the ones that she chose.
  claim every id: CopyId {
    if (old @copies).row(id) is some(was) and was.sewn is not none {
      identical(@copies.row(id), some(was)) or is_chosen(id, was, selections, maker)
    }
  }

  claim if succeeds {
    every id: CopyId {
      if @copies.row(id) is some(now) and now.sewn is not none {
        identical((old @copies).row(id), some(now)) and not is_chosen(id, now, selections, maker)
      }
    }
  }

  var marked = 0, touched = Set<Name>()
  for id in @select(selections, each => each.maker == maker) {
    invariant every each: CopyId {
      identical(@copies.row(each), (old @copies).row(each))
        or ((old @copies).row(each) is some(was)
          and touched.has(was.placement)
          and identical(@copies.row(each), some(Instance { ..was, sewn: none })))
    }

    instance = @own_instance(id, maker)
    if not instance.is_sewn() { continue }
    @copies.put(id, Instance { ..instance, sewn: none })
    touched.add(instance.placement)
    marked += 1
  }

  proof whole_is_fit_to_refit(old self)
  prove every id: CopyId {
    if @copies.row(id) is some(now) and now.sewn is not none {
      identical((old @copies).row(id), some(now)) and not is_chosen(id, now, selections, maker)
    }
  }

  prove every other: Name {
    if (old self).is_whole(other) and not touched.has(other) { @is_whole(other) }
  } by {
    stays_whole(old self, self, other)
  }

  prove every other: Name {
    if (old self).is_fit_to_refit(other) { @is_fit_to_refit(other) }
  }

  @refit_all(touched.keys())
  marked
}

fn State.own_instance(self, id: CopyId, maker: Name) -> Instance {
  instance = @instance(id)
  if instance.maker != maker { fail Rejection(:denied, "copy {id} is {instance.maker}'s") }
  instance
}

// All the sewing on the quilt.
pub fn State.jobs(self) -> List<Job> {
  claim are_jobs(result, @strokes(), @stitch)

  var jobs = List<Job>()
  for at, figure in @figures() {
    invariant are_jobs(
      jobs,
      @copies.entries()[..at].flat_map(((id, instance)) => @strokes_on(id, instance)),
      @stitch,
    )

    jobs.append(figure.jobs(@stitch))
  }

  jobs
}
