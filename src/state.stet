// The saved quilt, and the rules that every change to it has to follow.
import server/saved_state
import server/store
import ./names { Name }
import ./rejection { Rejection }

const max_colors = 1_000

pub type Rgb = Int where 0 <= it <= 0xffffff

// One color of thread.
pub data Color { rgb: Rgb }

pub type State {
  // How many changes have been made.
  pub readonly revision: Size = 0,
  pub readonly colors: store.Table<Name, Color> = store.Table(),
}

pub State is store.Tables

pub const database = saved_state.Database<State>.new()

pub fn State.new() -> State { State {} }

pub State is saved_state.Stored {
  // This runs after every change, and nothing is saved if a rule is broken.
  fn rules(_before: State, _after: State, edit _tx: saved_state.Tx) {}
}

// Every command ends with this.
pub fn State.finish_change(edit self) { @revision += 1 }

// ## Colors

pub fn State.set_color(edit self, name: Name, rgb: Rgb) {
  @colors.put(name, Color { rgb })
  if @colors.size() > max_colors { fail Rejection(:full, "the most is {max_colors} colors") }
}
