// Putting a slip right: a MOVE that the very next change takes back.
part of state

// Any MOVE that takes a point somewhere else may be a slip. Its old place on the cloth isn't enough
// to put it right by, since SHOW rounds and a refit moves the copy, so this keeps the old motif.
pub data Slip {
  target: Target,
  stroke: Int,
  position: Int,
  from: Point,  // Where SHOW had the point.
  name: Name,
  motif: Frozen<Motif>,
}

// Returns what it would take to put an edit of this motif right.
fn SeenMotif.slip_of(self, stroke_edit: motifs.Edit) -> Slip? {
  :move(stroke, position, to) = stroke_edit else return none
  from = try @motif.point_at(stroke, position, @pose)
  if from == to { return none }
  Slip { target: @target, stroke, position, from, name: @name, motif: @motif }
}

// The MOVE that takes the point back.
fn Slip.move_back(self) -> motifs.Edit { :move(@stroke, @position, @from) }

// Returns the latest change's slip, if this is the same MOVE but back to where the point was.
fn State.slip_undone_by(self, target: Target, stroke_edit: motifs.Edit) -> Slip? {
  slip = try @latest?.slip
  if target == slip.target and stroke_edit == slip.move_back() { slip } else { none }
}

// Restores the motif from before a slip. The MOVE back may be a slip too, if its target is there.
fn State.put_right(edit self, slip: Slip) -> EditOutcome {
  seen: SeenMotif? = @motif_to_edit(slip.target, slip.move_back()) catch _ { none }
  @replace_motif(slip.name, slip.motif)
  EditOutcome { stroke: slip.stroke, slip: seen?.slip_of(slip.move_back()) }
}
