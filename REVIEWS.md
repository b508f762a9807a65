# Reviews

## 2027-01-07, at 2fe6837

### Bug: a slip that's put right on a turned copy can leave the motif and its borders changed
On a new quilt, rina sends:

    COLOR red #ff0000
    CLOTH 400 300
    MOTIF bud red -15,0 0,20 15,0 -15,0
    CORNERS tips bud 20
    BORDER edge bud 10 100 20
    ASSIGN mala 6
    SHOW 1
    MOVE 1 1 3 -170,-140
    MOVE 1 1 3 -169,-141

`SHOW 1` gives the third point as `-169,-141`, so the second MOVE puts it back just where it was shown.

**The right answer** is the quilt as it was: `copies=16 stitches=272 thread=2880`, with four copies on the
bottom side, and mala's at -25,-140. Rule 8 in NOTES.md says that when a motif is changed and put back,
every copy is where it was and has the maker that it had. It makes no exception for an edit on a copy.

**The program** answers `copies=12 stitches=204 thread=2172`. `SHOW 1` is exactly as it was, but `SHOW bud` has
`16,0` for `15,0`. Each side of the border has lost a copy, the bottom's are at x = -67, 0 and 66, and mala
has no copy and is gone from MAKERS. Nothing is flagged. `MOVE bud 1 3 15,0` is the way back, for one who knows
the old point.

The last MOVE does the same by itself, though it asks for the point to stay where it is. On the lotus sample, I
moved each point of copies 3 and 11 away and back, and `SHOW petal` or `SHOW leaf` changed for 10 of the 62.

### For the owner to decide
Each of these follows README.md or NOTES.md, and could still hurt a member. The first two start from the six
lines above.
- **A slip on a border's copy isn't undone by sending the old point,** since the refit has moved the copy.
  `MOVE 5 1 3 -50,-140` and then `MOVE 5 1 3 -60,-140` leave the bud's point at `12,0`, and not `15,0`.
- **A slip that's put right renumbers a border.** After `MOVE bud 1 3 40,0` and `MOVE bud 1 3 15,0`, the quilt
  looks the same, but copy 6 is rina's at -75,-140, and no longer mala's at -25,-140. A printed picture's numbers
  are then wrong.
- **A stroke that's closed by mistake can't be opened.** After `MOTIF v red -10,0 0,20 10,0`, `MOVE v 1 3 -10,0` and
  `MOVE v 1 3 10,0`, it's `10,0 0,20 10,0`. It has to be drawn again.
- **Rows run through an outline that's drawn in two strokes,** such as a leaf's two halves, with no flag.
- **A closed motif can be placed right over a short sewn row,** or around other copies, with no flag.
- **One sewn copy stops its whole placement from sliding.** That's the open question in NOTES.md.
- **Any member can take another's unsewn copy and mark it,** and nobody else can then unpick it.

### What I tried, and found right
- A model written apart from the program, on 556 random quilts and 66,720 requests from three members, with kills
  and restarts. Every refusal's reason agreed, as did COPIES, SHOW, FLAGS, MAKERS and THREAD after each change.
- Numbers at the edge of 64 bits, odd ranges, names that look like keywords or markup, and the picture as XML.
- Strangers, a line cut short, one that's split around NEWS, one that's too long, and a batch with a bad line.
- Six connections racing with AT through eight kills. No confirmed change was lost, and no revision was given twice.
- A second server on the same data, and each data file cut short, altered or removed. It either had the whole
  quilt or refused to start.
- A quilt saved by the first version (9c8b090), which reads the same, and then takes slides, slips and a ground.
- The lotus on a 5,000 mm cloth with 2,501 rows, sewn, slid and unpicked. No change took over 0.2 s.
