// Counts stitches and thread, and adds them up by maker and by color.
import ./geometry { MotifPoint, units_per_mm }
import ./motifs { Stroke }
import ./names { Name }

// Millimeters from the start of one stitch to the start of the next.
pub type StitchLength = Int where 1 <= it <= 50

// The thread that each stroke takes to fasten on and off, in millimeters.
const tails = 100

// The sewing of one stroke of one copy. Its thread is in millimeters.
pub data Job { maker: Name, color: Name, stitches: Size, thread: Size, is_done: Bool }

// In hundredths of a millimeter.
spec fn length_of(stroke: Stroke) -> Int {
  range_list(1, stroke.points.size).sum(i => distance(stroke.points[i - 1], stroke.points[i]))
}

// A stroke has one stitch for each whole stitch length in it, and one more.
pub spec fn stitches_in(stroke: Stroke, stitch: StitchLength) -> Int {
  length_of(stroke) / (100 * stitch) + 1
}

// A stroke takes its own length, rounded up to a millimeter, and 100 mm more.
pub spec fn thread_in(stroke: Stroke) -> Int { (length_of(stroke) + 99) / 100 + 100 }

// The stroke is measured in its motif, so all of its copies take the same work however they're
// turned. A running stitch begins and ends on top of the cloth, and so has one more stitch than
// gaps.
pub fn Job.new(stroke: Stroke, maker: Name, stitch: StitchLength, is_done: Bool) -> Job {
  claim result.stitches == stitches_in(stroke, stitch) and result.thread == thread_in(stroke)
  claim result.maker == maker and result.color == stroke.color and result.is_done == is_done

  var length = 0
  for i in 1..stroke.points.size { length += distance(stroke.points[i - 1], stroke.points[i]) }
  Job {
    maker,
    color: stroke.color,
    stitches: length / (stitch * units_per_mm) + 1,
    thread: length.ceil_div(units_per_mm) + tails,
    is_done,
  }
}

fn distance(a: MotifPoint, b: MotifPoint) -> Int {
  // It's the straight line between them, rounded down.
  spec square = (a.x - b.x) * (a.x - b.x) + (a.y - b.y) * (a.y - b.y)
  claim result >= 0 and result * result <= square < (result + 1) * (result + 1)
  claim never panics

  ((a.x - b.x).pow(2) + (a.y - b.y).pow(2)).isqrt()
}

// A total, and each name's share of it.
pub type Shares { pub readonly total: Int = 0, pub readonly by_name: Map<Name, Int> = Map() }
  // **Totals.** The shares add up exactly to the total.
  claim @by_name.values().sum() == @total

pub fn Shares.of(self, name: Name) -> Int { @by_name.get(name) else 0 }

fn Shares.add(edit self, name: Name, amount: Size) {
  @by_name[name] = @of(name) + amount
  @total += amount
}

pub fn stitches_by_maker(jobs: [Job]) -> Shares {
  // Every stitch is counted once, and for its own maker.
  claim result.total == jobs.sum(job => job.stitches)
  claim every maker: Name {
    (result.by_name.get(maker) else 0)
      == jobs.sum(job => if job.maker == maker { job.stitches } else { 0 })
  }

  var shares = Shares {}
  for job in jobs { shares.add(job.maker, job.stitches) }
  shares
}

pub fn thread_by_color(jobs: [Job]) -> Shares {
  // All of the thread is counted once, and under its own color.
  claim result.total == jobs.sum(job => job.thread)
  claim every color: Name {
    (result.by_name.get(color) else 0)
      == jobs.sum(job => if job.color == color { job.thread } else { 0 })
  }

  var shares = Shares {}
  for job in jobs { shares.add(job.color, job.thread) }
  shares
}
