// Which number each copy gets.
part of state

fn State.new_copy_id(edit self) -> CopyId {
  @copies_made += 1
  CopyId(@copies_made)
}

// Returns a border's numbers from before the latest change, if these spots bring back its cells.
fn State.numbering_to_restore(self, name: Name, sewn: [Spot], unsewn: [Spot]) -> Numbering? {
  numbering = try @numberings.get(name)
  if numbering.has_cells_of(sewn + unsewn) { numbering } else { none }
}

// Keeps just those that this change has saved.
fn State.forget_older_numberings(edit self) {
  for (name, numbering) in @numberings.all().to_list() {
    if numbering.revision != @revision { @numberings.remove(name) }
  }
}
