# Reviews

## 2027-01-07, at 2fe6837

### Bug: a slip that's put right on a turned copy can leave the motif and its borders changed
On a new quilt, rina sends:

    COLOR red #ff0000
    CLOTH 400 300
    MOTIF bud red -15,0 0,20 15,0 -15,0
    CORNERS tips bud 20
    BORDER edge bud 10 100 20
    ASSIGN mala 6
    SHOW 1
    MOVE 1 1 3 -170,-140
    MOVE 1 1 3 -169,-141

`SHOW 1` gives the third point as `-169,-141`, so the second MOVE puts it back just where it was shown.

**The right answer** is the quilt as it was: `copies=16 stitches=272 thread=2880`, with four copies on the
bottom side, and mala's at -25,-140. Rule 8 in NOTES.md says that when a motif is changed and put back,
every copy is where it was and has the maker that it had. It makes no exception for an edit on a copy.

**The program** answers `copies=12 stitches=204 thread=2172`. `SHOW 1` is exactly as it was, but `SHOW bud` has
`16,0` for `15,0`. Each side of the border has lost a copy, the bottom's are at x = -67, 0 and 66, and mala
has no copy and is gone from MAKERS. Nothing is flagged. `MOVE bud 1 3 15,0` is the way back, for one who knows
the old point.

The last MOVE does the same by itself, though it asks for the point to stay where it is. On the lotus sample, I
moved each point of copies 3 and 11 away and back, and `SHOW petal` or `SHOW leaf` changed for 10 of the 62.

### For the owner to decide
Each of these follows README.md or NOTES.md, and could still hurt a member. The first two start from the six
lines above.
- **A slip on a border's copy isn't undone by sending the old point,** since the refit has moved the copy.
  `MOVE 5 1 3 -50,-140` and then `MOVE 5 1 3 -60,-140` leave the bud's point at `12,0`, and not `15,0`.
- **A slip that's put right renumbers a border.** After `MOVE bud 1 3 40,0` and `MOVE bud 1 3 15,0`, the quilt
  looks the same, but copy 6 is rina's at -75,-140, and no longer mala's at -25,-140. A printed picture's numbers
  are then wrong.
- **A stroke that's closed by mistake can't be opened.** After `MOTIF v red -10,0 0,20 10,0`, `MOVE v 1 3 -10,0` and
  `MOVE v 1 3 10,0`, it's `10,0 0,20 10,0`. It has to be drawn again.
- **Rows run through an outline that's drawn in two strokes,** such as a leaf's two halves, with no flag.
- **A closed motif can be placed right over a short sewn row,** or around other copies, with no flag.
- **One sewn copy stops its whole placement from sliding.** That's the open question in NOTES.md.
- **Any member can take another's unsewn copy and mark it,** and nobody else can then unpick it.

### What I tried, and found right
- A model written apart from the program, on 556 random quilts and 66,720 requests from three members, with kills
  and restarts. Every refusal's reason agreed, as did COPIES, SHOW, FLAGS, MAKERS and THREAD after each change.
- Numbers at the edge of 64 bits, odd ranges, names that look like keywords or markup, and the picture as XML.
- Strangers, a line cut short, one that's split around NEWS, one that's too long, and a batch with a bad line.
- Six connections racing with AT through eight kills. No confirmed change was lost, and no revision was given twice.
- A second server on the same data, and each data file cut short, altered or removed. It either had the whole
  quilt or refused to start.
- A quilt saved by the first version (9c8b090), which reads the same, and then takes slides, slips and a ground.
- The lotus on a 5,000 mm cloth with 2,501 rows, sewn, slid and unpicked. No change took over 0.2 s.

## 2027-01-07, a second look, at 05048b1
The code is the same as above, so that bug still stands.

### Bug: the picture can print each copy's number on its neighbor
On a new quilt, rina draws a bud a little to the right of its origin:

    COLOR red #ff0000
    CLOTH 400 300
    MOTIF bud red 20,0 30,20 40,0 20,0
    BORDER edge bud 10 50 10
    PICTURE

**The right answer** has each number on or beside its own copy. No document says just where, but a member who
works from the printed picture reads from it which number to give to SEW, ASSIGN and MOVE.

**The program** lays the border out correctly, with no flag, and labels it wrongly. Copy 1 runs from x = -145 to
-125, and the number in the middle of its base, at -135, is `2`. Copy 2 bears `3`, and so on along the side, while
`1` stands on bare cloth. So if rina stitches the bud that's labeled 2 and sends `SEW 2`, the wrong one is marked.
After `MOVE bud 1 2 30,35`, the one that she stitched has changed shape in the design, and the other hasn't.

Likewise, with `MOTIF petal red 0,20 10,40 0,60 -10,40 0,20` and `RING f petal 0,0 0 8 0`, the petals are well
apart, but all eight numbers are printed on top of each other at the center.

### For the owner to decide
Each of these follows README.md or NOTES.md, and could still hurt a member.
- **Sending a design twice doubles strokes, with no flag.** The second time that designs/lotus.txt is sent, its
  MOTIF lines are refused as `exists`, but its DRAW lines are made again. The stitches go from 8,551 to 12,407, and
  the thread from 88 m to 133 m, while the picture has only the same lines drawn twice. A member has reason to
  resend, too: when I sent the file and hung up without reading, 1 of its 34 lines was saved.
- **A mistaken UNPICK loses the record of what's on the cloth.** After `MOTIF bud red -10,0 0,20 10,0 -10,0`,
  `BORDER edge bud 10 100 30`, `SEW 2` and `MOVE bud 1 3 60,0` on the cloth above, `UNPICK 2` and `SEW 2` leave
  copy 2 sewn in another shape, 50 mm along from where it was stitched.
- **Rows run through some outlines that look closed,** with no flag. One is a leaf that's drawn in one stroke with
  its stem, as `0,-50 0,-30 30,0 0,30 -30,0 0,-30`. Another is an outline that's gone round twice.
- **A closed frame around the quilt empties every row inside it,** with no flag. If the ground is then sewn, those
  rows stay empty when the frame is removed, until they're unpicked.
- **COLOR with a name that's taken recolors sewn work** in the picture, whoever sends it, with no warning.
- **A member who leaves with one copy sewn** blocks CLOTH, and that placement's slides and removal, until her name
  is put back in MEMBERS.

### What I tried, and found right
- On 309 random quilts with sewn copies, mirrored borders and a ground, 11,590 steps there and back: SEW and UNPICK,
  ASSIGN, CLEARANCE, DRAW and ERASE, MOVE by the motif's name, and a ring made and removed. Each left the places,
  strokes, makers and totals as they were. In 1,942 pictures, the lines, colors and highlights matched SHOW and FLAGS.
- 103 of those quilts began on the release before grounds (09f2ea2), and read the same after the upgrade. Going back
  to that release keeps the quilt, or refuses to start if there's a ground.
- Twelve watchers and six writers through SIGTERM, five times. NEWS came in order with the right member and totals,
  no read was behind a confirmed change, and none of those was lost.
- The data folder reached by a link, or moved, removed, replaced or cut short while in use, and a write that fails.
  Changes get `ERR down` once it's noticed, though a few may be confirmed first if a file was cut short. A damaged
  folder is refused at the next start, and a missing one gives a new, empty quilt, with a warning in the log.
- 6,000 changes to the lotus with a ground, in 12 MB of memory and 6 MB of disk; 100 pictures at once; 24 slow
  changes at once; and 16,000 scattered seed stitches. The slowest change that I could contrive took 2.7 s.
- Mistakes in MEMBERS, names that look like numbers, ranges or HTTP, and Bengali digits.
- Silent connections, in real time. They close after 1 minute before HELLO and 30 after it, and a watcher stays.
  One that stops in the middle of a line is closed after 2 minutes, even if it's watching, which NOTES.md doesn't say.
