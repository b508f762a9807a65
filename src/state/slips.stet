// Putting a slip right: a MOVE that the very next change takes back.
part of state

// Any MOVE that takes a point somewhere else may be a slip. Its old place on the cloth isn't enough
// to put it right by, since SHOW rounds and a refit moves the copy, so this keeps the old motif.
pub data Slip {
  target: Target,
  stroke: Int,
  position: Int,
  from: Point,  // Where SHOW had the point.
  name: Name,
  motif: Frozen<Motif>,
}

// Returns what it would take to put an edit right. Call this before the edit is made.
pub fn State.slip_of(self, target: Target, stroke_edit: motifs.Edit) -> Slip? {
  claim @is_slip_of(result, target, stroke_edit)

  :move(stroke, position, to) = stroke_edit else return none
  (name, motif, pose) = try @seen_on(target)
  from = try motif.point_at(stroke, position, pose)
  if from == to { none } else { Slip { target, stroke, position, from, name, motif } }
}

// Returns the latest change's slip, if this is the same MOVE but back to where the point was.
fn State.slip_undone_by(self, target: Target, stroke_edit: motifs.Edit) -> Slip? {
  slip = try @latest?.slip
  is_back = target == slip.target and stroke_edit == :move(slip.stroke, slip.position, slip.from)
  if is_back { slip } else { none }
}
