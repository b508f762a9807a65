// The busy quilt and the random requests that the tests of gifts, numberings, slides and slips
// share. Each of those chooses its own mix of requests, to suit what it checks.
import random
import ./helpers { circle, quilt_after }
import ./names { Name }
import ./state { CopyId, Instance, State }

// The radius or the inset of each placement.
pub data Distances { flower: Int = 30, tips: Int = 30, edge: Int = 20, hem: Int = 50 }

// A ring, the corners and two borders share one motif, whose copies are turned and mirrored every
// way. The ring's are at odd angles, so their places are rounded.
pub fn busy_quilt(
  wave: Str = "-20,0 0,20 20,0",
  cloth: Str = "400 300",
  at: Distances = Distances {},
) -> State {
  quilt_after([
    "CLOTH {cloth}",
    "MOTIF wave red {wave}",
    "RING flower wave 7,-3 {at.flower} 7 13 MIRRORED",
    "CORNERS tips wave {at.tips} MIRRORED",
    "BORDER edge wave {at.edge} 40 7",
    "BORDER hem wave {at.hem} 0 30 MIRRORED",
  ])
}

// A line and its sender.
pub type Request = (Text, Name)

// Unpicks all that this member has sewn.
pub fn unpick_all(quilt: State, member: Name) -> Request {
  ("UNPICK {quilt.placements.all().keys().join(" ")}", member)
}

// A random copy and a random member, for a request to be about.
pub data Pick { id: CopyId, instance: Instance, member: Name }

// Three members are enough, and they often meet on the same copies.
pub fn Pick.new(edit rng: random.Rng, quilt: State, includes_rows: Bool = true) -> Pick {
  copies = quilt.copies.all().to_list().filter(((_, each)) => includes_rows or not each.is_row())
  (id, instance) = copies[rng.below(copies.size)]
  Pick { id, instance, member: circle[rng.below(3)] }
}

pub fn Pick.assign(self) -> Request { ("ASSIGN {@member} {@id}", @member) }

pub fn Pick.sew(self) -> Request { ("SEW {@id}", @instance.maker) }

// Moves the wave's right end, which refits both borders.
pub fn move_wave(x: Int) -> Text { "MOVE wave 1 3 {x},0" }

// Each side is one of `count` even sizes, from `smallest` up.
pub fn random_cloth(edit rng: random.Rng, smallest: Int, count: Int) -> Text {
  "CLOTH {smallest + 2 * rng.below(count)} {smallest + 2 * rng.below(count)}"
}
