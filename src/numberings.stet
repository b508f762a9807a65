// The numbers that a border's copies had before a refit, so that the very next change can give them
// back.
import server/store
import ./layouts { Seat, Spot }
import ./state { CopyId, Instance }

// It has the sewn copies too, since the next change may find them unpicked.
pub type Numbering { pub readonly revision: Size, numbers: Map<Seat, CopyId> }

pub Numbering is store.Row

// These were all of a border's copies at that revision.
pub fn Numbering.new(revision: Size, copies: [(CopyId, Instance)]) -> Numbering {
  Numbering { revision, numbers: Map.of(copies, ((id, instance)) => (instance.spot.seat, id)) }
}

// Returns whether these spots have all of the border's old cells, and no others.
pub fn Numbering.has_cells_of(self, spots: [Spot]) -> Bool {
  spots.size == @numbers.size and spots.all(spot => @numbers.has(spot.seat))
}

pub fn Numbering.number_of(self, seat: Seat) -> CopyId? { @numbers.get(seat) }
