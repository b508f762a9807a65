// The saved quilt, and the rules that every change to it has to follow. Each kind of change has a
// file of its own in state/.
import server/saved_state
import server/store
import ./crowding { Clearance }
import ./geometry { Point, Pose }
import ./gifts { Gifts }
import ./grounds { Ground }
import ./layouts { Border, Cloth, Layout, Placement, Seat, Side, Slide, Spot }
import ./motifs { Motif, Stroke }
import ./names { Name }
import ./numberings { Numbering }
import ./rejection { Rejection }
import ./rows { Budget, Obstacle, Row, Surroundings, are_runs }
import ./shapes { Stretch }
import ./surveys { Survey }
import ./work { Job, StitchLength }

part state/colors, state/motifs, state/edits, state/slips
part state/placements, state/slides, state/refits, state/grounds
part state/copies, state/numbers, state/selections, state/makers, state/sewing
part state/terms, state/lemmas

const max_colors = 1_000
const max_motifs = 1_000
const max_placements = 1_000
const max_copies = 5_000

pub type Rgb = Int where 0 <= it <= 0xffffff

// One color of thread.
pub data Color { rgb: Rgb }

// A copy's number. Once it's removed, only a `Numbering` can bring it back.
pub type CopyId = distinct Int

// One linked copy of a motif, or one row of a ground. It isn't called Copy, since that name belongs
// to the language.
pub data Instance {
  placement: Name,
  spot: Spot,
  maker: Name,
  sewn: Frozen<Motif>? = none,  // The motif as it was when this copy was marked as sewn.
}

pub fn Instance.is_sewn(self) -> Bool { @sewn is not none }

pub fn Instance.is_row(self) -> Bool { @spot.seat is :row(_) }

// Who changed the quilt, and the word that NEWS prints for what she did.
pub data Change { author: Name, action: Text, slip: Slip? = none }

// `State.rules` can't see the command, so it knows an UNPICK only by this word. No other command
// may have it, or the store would let that one change its sender's sewn copies.
pub const unpick_action = "unpick"

// A motif, either by itself or as it's seen on one of its copies.
pub type Target = motif(Name) | instance(CopyId)

data ByPlacement { placement: store.Index<Text> }

ByPlacement is store.Indexes<CopyId, Instance> {
  fn add_keys(edit self, _id: CopyId, instance: Instance) { @placement.add(instance.placement) }
}

pub type Copies = store.Table<CopyId, Instance, store.InMemory, ByPlacement>

pub type State {
  // How many changes have been made.
  pub readonly revision: Size = 0,
  pub readonly latest: Change? = none,
  pub readonly cloth: Cloth = Cloth { width: 1_200, height: 1_800 },
  pub readonly stitch: StitchLength = 5,
  pub clearance: Clearance = 3,
  pub readonly colors: store.Table<Name, Color> = store.Table(),
  pub readonly motifs: store.Table<Name, Frozen<Motif>> = store.Table(),
  pub readonly placements: store.Table<Name, Placement> = store.Table(),
  pub readonly copies: Copies = store.Table(),
  // Whose each stretch of a border is. What hasn't been given is the placement's maker's. A border
  // needs no entry for as long as its copies' cells are just what has been given, as they are after
  // it's assigned by name, or if it was saved before this table was added.
  gifts: store.Table<Name, Gifts> = store.Table(),
  // The strokes of each row, as it was last cut.
  cuts: store.Table<CopyId, Frozen<Motif>> = store.Table(),
  // How each border that the latest change refitted was numbered before it.
  numberings: store.Table<Name, Numbering> = store.Table(),
  copies_made: Size = 0,
  pub readonly survey: Survey = Survey {},
}

pub State is store.Tables

pub const database = saved_state.Database<State>.new()

pub fn State.new() -> State { State {} }

pub proof fn new_quilt_keeps_the_rules() {
  claim State {}.is_counted() and State {}.has_whole_borders() and State {}.follows_gifts()
}

pub State is saved_state.Stored {
  // This runs after every change, and nothing is saved if a rule is broken.
  fn rules(before: State, after: State, edit tx: saved_state.Tx) {
    sewn_is_kept = after.copies.all_old_rows(before.copies, instance => {
      not instance.is_sewn()
        or after.latest == Change { author: instance.maker, action: unpick_action }
    })

    kept = tx.keeps_rule("a sewn copy stays as it is until its maker unpicks it", sewn_is_kept)
    proved require kept

    // These cost nothing as the server runs. They're proved for every change.
    if not tx.skips_proof {
      proved require after.revision == before.revision + 1
      proved require after.has_cut_rows()
      proved require if before.is_counted() { after.is_counted() }
      proved require if before.has_whole_borders() { after.has_whole_borders() }
      proved require if before.has_whole_borders() and before.follows_gifts() {
        after.follows_gifts()
      }
    }
  }
}

pub fn State.check_revision(self, based_on: Int?) {
  if based_on is some(revision) and revision != @revision {
    fail Rejection(:stale, "the quilt is at revision {@revision}")
  }
}

// Every command ends with this.
pub fn State.finish_change(edit self, change: Change) {
  claim if succeeds { @is_counted() and @has_cut_rows() }

  @recount()

  // This change's numberings are known by the old revision, so that has to go up afterward.
  @forget_older_numberings()
  @latest = change
  @revision += 1
}

// Brings the rows, the totals and the flags up to date, and fails if they're over a limit.
fn State.recount(edit self) {
  @cut_rows()
  @survey = surveys.of(self)
}

pub fn State.set_cloth(edit self, cloth: Cloth) {
  claim keeps_gifts(old self, self)
  claim if succeeds and (old self).has_whole_borders() and (old self).follows_gifts() {
    @follows_gifts()
  }

  claim keeps_sewn(old @copies, @copies)
  claim if succeeds and (old self).has_whole_borders() { @has_whole_borders() }

  @check_nothing_is_sewn()
  @cloth = cloth
  @refit_all(@placements.all().keys())
}

pub fn State.set_stitch(edit self, length: StitchLength) {
  @check_nothing_is_sewn()
  @stitch = length
}
