// The saved quilt, and the rules that every change to it has to follow.
import server/saved_state
import server/store
import ./geometry { Point }
import ./motifs { Motif }
import ./names { Name }
import ./rejection { Rejection }

const max_colors = 1_000
const max_motifs = 1_000

pub type Rgb = Int where 0 <= it <= 0xffffff

// One color of thread.
pub data Color { rgb: Rgb }

pub type State {
  // How many changes have been made.
  pub readonly revision: Size = 0,
  pub readonly colors: store.Table<Name, Color> = store.Table(),
  pub readonly motifs: store.Table<Name, Motif> = store.Table(),
}

pub State is store.Tables

pub const database = saved_state.Database<State>.new()

pub fn State.new() -> State { State {} }

pub State is saved_state.Stored {
  // This runs after every change, and nothing is saved if a rule is broken.
  fn rules(_before: State, _after: State, edit _tx: saved_state.Tx) {}
}

// Every command ends with this.
pub fn State.finish_change(edit self) { @revision += 1 }

// ## Colors

pub fn State.set_color(edit self, name: Name, rgb: Rgb) {
  @colors.put(name, Color { rgb })
  if @colors.size() > max_colors { fail Rejection(:full, "the most is {max_colors} colors") }
}

pub fn State.remove_color(edit self, name: Name) {
  @check_color(name)
  for row in @motifs.all() {
    if row.value().has_color(name) { fail Rejection(:used, "motif {row.key()} has that color") }
  }

  @colors.remove(name)
}

fn State.check_color(self, name: Name) {
  if not @colors.has(name) { fail Rejection(:missing, "there's no color {name}") }
}

// ## Motifs

pub fn State.motif(self, name: Name) -> Motif {
  @motifs.get(name) else fail Rejection(:missing, "there's no motif {name}")
}

pub fn State.add_motif(edit self, name: Name, color: Name, points: [Point]) {
  if @motifs.has(name) { fail Rejection(:exists, "there's already a motif {name}") }
  if @motifs.size() >= max_motifs { fail Rejection(:full, "the most is {max_motifs} motifs") }
  @check_color(color)
  @motifs.insert(name, Motif(color, points))
}

// Returns the number of the stroke that was edited.
pub fn State.edit_motif(edit self, name: Name, change: motifs.Edit) -> Int {
  if change is :draw(color, _) | :dye(_, color) { @check_color(color) }
  var motif = @motif(name)
  stroke = motif.apply(change, geometry.upright)
  @motifs.put(name, motif)
  stroke
}

pub fn State.remove_motif(edit self, name: Name) {
  _ = @motif(name)
  @motifs.remove(name)
}
