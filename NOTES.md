# Notes

## Open questions
- **What happens to a sewn copy when its motif is edited?** The edit goes ahead, and the sewn copy
  keeps the shape and the place that it had when it was marked. The other reading, that one sewn copy
  locks the motif for everybody, would stop the design as soon as anyone began to sew.
- **Is crowding forbidden, or only pointed out?** It's pointed out, since petals may be meant to touch.

## Rules that must always hold
1. Nothing that I've marked as sewn ever moves, changes or disappears, unless I unpick it myself.
2. A border always holds a whole number of motifs. None is cut off, or squeezed into another's place.
3. When I edit a copy, the point goes where I put it, and every unsewn sibling gets the same edit,
   turned and mirrored as that sibling is.
4. The makers' stitch counts add up exactly to the quilt's total, and so do the colors' thread lengths.
5. If two copies touch or come too close, we're told, as of the latest change.
6. We all see the same design. A change that was confirmed is never lost, and one that was refused
   leaves no trace.
7. Only the cooperative's members can see or change the quilt.
