// Which number each copy gets.
part of state

// A new copy gets its number from `restored`. Without that, it takes over its forerunner's, unless
// another copy has already.
fn State.choose_number(edit self, seat: Seat, restored: Numbering?, forerunner: CopyId?) -> CopyId {
  number = restored?.number_of(seat) else forerunner
  if number is some(used) and not @copies.has(used) { used } else { @new_copy_id() }
}

fn State.new_copy_id(edit self) -> CopyId {
  @copies_made += 1
  CopyId(@copies_made)
}

// ## A border's old numbers

// Returns a border's numbers from before the latest change, if these spots bring back its cells.
fn State.numbering_to_restore(self, name: Name, sewn: [Spot], unsewn: [Spot]) -> Numbering? {
  numbering = try @numberings.get(name)
  if numbering.has_cells_of(sewn + unsewn) { numbering } else { none }
}

// Keeps a border's numbers for the next change. This replaces those that the latest change kept, so
// ask for `numbering_to_restore` first.
fn State.save_numbering(edit self, name: Name, copies: [(CopyId, Instance)]) {
  @numberings.put(name, Numbering(@revision, copies))
}

// Keeps just those that this change has saved. They're known by the revision that the change began
// at, so this has to run before the revision goes up, or it would forget them too.
fn State.forget_older_numberings(edit self) {
  for (name, numbering) in @numberings.all().to_list() {
    if numbering.revision != @revision { @numberings.remove(name) }
  }
}
