// Fits a whole number of motifs along one side of a border. Distances are in millimeters, and a
// cell is measured from its side's middle.
import ./shapes { Stretch }

// Returns the stretches before, between and after the cells that are taken by sewn copies. Some may
// be empty.
pub fn free_stretches(run: Stretch, taken: [Stretch]) -> List<Stretch> {
  require every cell in taken { run.from <= cell.from < cell.to <= run.to }
  require every j in 0..taken.size {
    every i in 0..j { taken[i].to <= taken[j].from }
  }

  // Nothing new is fitted outside the run or over a sewn copy, and no room is forgotten.
  claim every free in result {
    run.from <= free.from
      and free.to <= run.to
      and every cell in taken { free.to <= cell.from or cell.to <= free.from }
  }

  claim result.size == taken.size + 1
  claim result[0].from == run.from and result[taken.size].to == run.to
  claim every i, cell in taken { result[i].to == cell.from and result[i + 1].from == cell.to }

  List.filled_by(taken.size + 1, i => Stretch {
    from: if i == 0 { run.from } else { taken[i - 1].to },
    to: if i == taken.size { run.to } else { taken[i].from },
  })
}

// Divides a stretch into one cell for each motif. `pitch` is the motif's width plus its gap.
pub fn divide(stretch: Stretch, pitch: Int) -> List<Stretch> {
  require pitch > 0

  // **Whole motifs.** There are as many cells as fit, and none is too small for its motif.
  claim result.size * pitch <= stretch.to - stretch.from < (result.size + 1) * pitch
  claim every cell in result {
    stretch.from <= cell.from and cell.from + pitch <= cell.to <= stretch.to
  }

  // They fill the stretch from end to end, and are even to within a millimeter.
  claim if result.size > 0 {
    result[0].from == stretch.from and result[result.size - 1].to == stretch.to
  }

  claim every i in 1..result.size { result[i - 1].to == result[i].from }
  claim every a in result {
    every b in result { a.to - a.from <= b.to - b.from + 1 }
  }

  // They're in order, and none has room for two.
  claim every j in 0..result.size {
    every i in 0..j { result[i].to <= result[j].from }
  }

  claim every cell in result { cell.to - cell.from < 2 * pitch }

  count = stretch.length() / pitch
  if count == 0 { return [] }

  // The spare millimeters go to the first cells. Then any run of these cells divides into the same
  // cells again, so marking one as sewn doesn't shift its neighbors.
  (size, spare) = (stretch.length() / count, stretch.length() % count)
  List.filled_by(count, i => Stretch {
    from: stretch.from + i * size + min(i, spare),
    to: stretch.from + (i + 1) * size + min(i + 1, spare),
  })
}

// Cells that lie end to end cover every millimeter from the first one's start to the last one's
// end.
pub proof fn cells_cover(cells: [Stretch], at: Int) {
  require cells.size > 0 and every i in 1..cells.size { cells[i - 1].to == cells[i].from }
  require cells[0].from <= at < cells[cells.size - 1].to

  claim any cell in cells { cell.from <= at < cell.to }

  if at < cells[cells.size - 1].from { cells_cover(cells[..cells.size - 1], at) }
}

// Returns where to put a motif's origin so that it's in the middle of its cell. `span` is how far
// the motif reaches to each side of its origin.
pub fn center_in(cell: Stretch, span: Stretch) -> Int {
  require span.length() <= cell.length()

  // None of the motif sticks out, and the room at its two ends differs by a millimeter at most.
  claim cell.from <= result + span.from and result + span.to <= cell.to
  claim ((result + span.from - cell.from) - (cell.to - result - span.to)).abs() <= 1

  cell.from + (cell.length() - span.length()) / 2 - span.from
}
