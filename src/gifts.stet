// Whose each stretch of a border is. Distances are in millimeters from a side's middle.
import server/store
import ./layouts { Seat, Side, Spot }
import ./names { Name }
import ./shapes { Stretch }

// From here up to the next mark, a side has been given to this maker, or to nobody.
data Mark { from: Int, maker: Name? }

// The stretches that have been given on one side.
type Marks { marks: List<Mark> = [] }
  claim @marks.is_sorted_by(mark => mark.from)

pub Marks is store.Row

// Returns how many marks are at or before a place.
fn Marks.count_to(self, at: Int) -> Size {
  claim result <= @marks.size and every i, mark in @marks { (i < result) == (mark.from <= at) }

  @marks.partition_point(mark => mark.from <= at)
}

fn Marks.maker_at(self, at: Int) -> Name? {
  count = @count_to(at)
  if count == 0 { none } else { @marks[count - 1].maker }
}

fn Marks.give(edit self, cell: Stretch, maker: Name) {
  claim every at: Int {
    @maker_at(at) == if cell.from <= at < cell.to { some(maker) } else { (old self).maker_at(at) }
  }

  beyond = Mark { from: cell.to, maker: @maker_at(cell.to) }
  (start, end) = (@count_to(cell.from - 1), @count_to(cell.to))
  @marks.remove_range(start, end)
  @marks.insert(start, beyond)
  @marks.insert(start, Mark { from: cell.from, maker })
}

// The stretches of one border that have been given to a maker.
pub type Gifts { sides: [Marks; 4] }

pub Gifts is store.Row

pub fn Gifts.new() -> Gifts {
  claim every side: Side {
    every at: Int { result.maker_at(side, at) is none }
  }

  Gifts { sides: [Marks {}, Marks {}, Marks {}, Marks {}] }
}

// Returns who was last given the millimeter that runs counterclockwise from `at`.
pub fn Gifts.maker_at(self, side: Side, at: Int) -> Name? { @sides[Int(side)].maker_at(at) }

// Who has the middle of a seat's cell. Where two stretches meet there, it's the later one's maker.
pub spec fn Gifts.holder(self, seat: Seat) -> Name? {
  :along(side, cell) = seat else return none
  @maker_at(side, (cell.from + cell.to).floor_div(2))
}

pub fn Gifts.maker_of(self, seat: Seat) -> Name? {
  claim result == @holder(seat)

  :along(side, cell) = seat else return none
  @maker_at(side, cell.from + cell.length() / 2)
}

// Gives a seat's cell to a maker.
pub fn Gifts.give(edit self, seat: Seat, maker: Name) {
  claim every side: Side {
    every at: Int {
      @maker_at(side, at)
        == if seat is :along(its_side, cell) and its_side == side and cell.from <= at < cell.to {
          some(maker)
        } else {
          (old self).maker_at(side, at)
        }
    }
  }

  // So that cell's middle is hers, and no middle of a cell beside it changes hands.
  claim every spot: Spot {
    if spot.has_cell() and spot.seat == seat { @holder(spot.seat) == maker }
  }

  claim every spot: Spot {
    if spot.has_cell()
        and not (seat is :along(side, cell) and spot.meets(side, cell.from, cell.to)) {
      @holder(spot.seat) == (old self).holder(spot.seat)
    }
  }

  if seat is :along(side, cell) { @sides[Int(side)].give(cell, maker) }
}
