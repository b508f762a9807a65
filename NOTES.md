# Notes

## Open questions
There are none.

## Rules that must always hold
1. Nothing that I've marked as sewn ever moves, changes, changes hands or disappears, unless I unpick
   it myself.
2. A border always holds a whole number of motifs. None is cut off, or squeezed into another's place.
3. When I edit a copy, the point goes where I put it, and every unsewn sibling gets the same edit,
   turned and mirrored as that sibling is. (A border copy then shifts if the edit makes it refit.)
4. The makers' stitch counts add up exactly to the quilt's total, and so do the colors' thread lengths,
   rows included.
5. If two copies touch or come too close, we're told, as of the latest change. That goes for a sewn row
   too, but rows never clash with rows.
6. We all see the same design. A change that was confirmed is never lost, and one that was refused
   leaves no trace.
7. Only the cooperative's members can see or change the quilt.
8. If a motif, the cloth or a placement's distance is changed and then put back, with no other change in
   between, every copy is where it was, and has the maker and the number that it had. After a slide there and
   back, the whole quilt is as it was. If I move a point and at once move it back to where I saw it, the motif
   is exactly as it was.
9. After every change, an unsewn row never touches, crowds or enters a motif's copy, and it stitches
   every free run that's long enough.
10. A slide (RADIUS or INSET) never changes a copy's number or its maker, and moves no other placement.
11. Each number in the picture stands by its own copy.

## Other rules

### Members and sewing
- Any member may change the design and assign work. Only a copy's maker may mark or unpick it, even if
  she has left. So until her name is back in MEMBERS, nobody can unpick her copies or remove their placement.
- In SEW and UNPICK, a placement means your own copies in it. In ASSIGN, it means its unsewn ones.
- Each copy in a range has to exist, and a range that runs backward is `bad`.
- A sewn copy can't be edited or reassigned, and keeps the shape and the place that it had when it was marked.
  COLOR may change the shade in which it's shown. Once anything is sewn, CLOTH and STITCH are refused.
- An unpicked copy catches up with its motif, and its border is refitted. An unpicked row is cut afresh.

### Stitches and thread
- A stroke has one stitch for each whole stitch length in it, and one more. All copies of it have the same count.
- A stroke is measured in its motif, with each straight part rounded down to a hundredth of a millimeter.
  So a 50 mm line has 11 stitches of 5 mm, but may have 10 if it's drawn on a turned copy.
- A stroke's thread is its own length, plus 100 mm to fasten on and off.

### Edits
- A motif keeps at least one stroke, and the numbers of its removed strokes are never used again.
- A motif's points are within 2,500 mm of its origin, along x and y. SHOW rounds them to millimeters,
  so two strokes that are joined on a turned copy may be a millimeter apart on a sibling.
- A stroke of three points or more is closed if its ends are on the same millimeter of the copy that's
  being edited. Moving either end then moves both, unless that puts a slip right.
- A MOVE on a copy to where SHOW already has that point leaves the motif as it is, unless it puts a slip right.
  A MOVE by the motif's name puts the point on that exact millimeter.
- A DRAW of a stroke that's there already gets any other refusal first, even one for the limits that it would
  break. MOVE and DYE may make two strokes alike.

### Putting things back
- Every accepted change counts as one, and so comes between, even if it alters nothing. That includes a MOVE
  to where the point is, and a slide to the distance that a placement has.
- A slip is put right by the same MOVE: the same motif or copy number, stroke and point number. One that names
  a sibling, or the other end of a closed stroke, is an ordinary MOVE.
- The MOVE back puts the slip right even if the slip closed the stroke, which then opens again, or removed the
  copy that it named, or shifted that copy so that the point is already shown there. The MOVE back can itself
  be put right, in the same way.
- A border gets its old numbers back only if it gets back every cell on all four sides, sewn ones included. Each
  border is judged by itself, and one that's removed and made again has new numbers. In no other way is a
  removed copy's number used again.

### Placements and slides
- A border's inset and margin, and the corners' inset, have to be under half of the cloth's shorter side.
- A turn is written to the nearest tenth of a degree, from 0.0 to 359.9.
- An odd MIRRORED ring's first and last copies face alike.
- A slide puts each copy where it would be if the placement had been made with the new distance, from 0 to
  2,500. The copy keeps its turn and mirroring, and the placement keeps its other settings. NEWS calls it `slide`.
- RADIUS of anything but a ring is `bad`, and so is INSET of a ring or a ground.
- A slide that would move a sewn copy is refused whole, as `sewn`, unless it's `bad` or `cramped` anyway.
  One that leaves each sewn copy on the same millimeter is accepted.

### Borders
- Each side of a border is fitted by itself, and so is each stretch between sewn copies. One that's too
  short for a whole motif is left bare. Its flag measures counterclockwise from the side's middle.
- A MIRRORED side alternates outward from its first sewn copy, and onward from each later one. With
  nothing sewn, it starts with a plain copy. Between sewn copies every motif that fits goes in, even if the
  last of them then faces the same way as the sewn one after it.
- In a refit, a copy takes the number of the one that was at its middle, unless that's taken or the border gets
  its old numbers back. So a number can come to mean a copy a little way along, and can change hands.
- A refit may turn over or renumber any unsewn copy, even the one that was edited.
- A border remembers whose each stretch of each side is, measured as the bare flag is, until the border
  is removed. Only ASSIGN and SEW change that.
  - ASSIGN of a copy gives that maker the whole cell that the copy has at that moment, and SEW gives it to
    the copy's maker. A later gift replaces an earlier one where they overlap.
  - ASSIGN of a border by name gives all of it, even where it's bare or beyond the cloth, except the
    cells of sewn copies. A stretch that was never given belongs to whoever made the border.
  - In a refit, each unsewn copy goes to whoever has the spot at the middle of its cell. Where two
    stretches meet just there, the one further counterclockwise wins.
  - In a quilt that was saved before stretches were kept, each copy's cell is its maker's. The rest
    belongs to whoever made the border, or was last assigned it by name.

### Grounds
- A ground is a placement. Its rows get their numbers in order when it's made, and its color can't be removed.
- Its corners are within 2,500 mm of the center along x and y, and its spacing is 2 to 100. It may reach
  beyond the cloth, but can't share even a point with another ground.
- Its corners may share an x or a y. It's then a single row, or rows that have no length and so no strokes.
- Rows run from left to right. The first is on the bottom, and the last may be on the top. UPRIGHT rows
  run upward, and the first is on the left.
- A row is divided into steps of 1 mm. One is free if it's wholly on the cloth, edge included, would
  neither overlap nor crowd a motif's copy, and isn't inside a closed stroke of one, by the even-odd rule
  for that stroke alone. Here a stroke is closed or not as SHOW gives it on that copy.
- Each unbroken run of free steps that's at least two stitch lengths long is a stroke. They're numbered
  afresh from 1, in the row's direction.
- A row keeps its number and maker however it's cut. One with no strokes can be assigned and sewn,
  but doesn't by itself put its maker in MAKERS or its color in THREAD.
- COPIES gives a row's start on the rectangle, and a turn of 0.0, or 90.0 if it's upright.
- DRAW, MOVE, DYE or ERASE of a row is `bad`, even if it's sewn.

### Flags and limits
- What's flagged is allowed. Any change may make copies crowd or overlap each other or a sewn row, or take
  them off the cloth. So a border may hang over the cloth's edge, and its sides may run into each other.
- A motif's own strokes may cross without being flagged. A copy that's wholly inside another's outline
  isn't an overlap, since only lines clash.
- The limits apply to every change, and rows count toward those on points and clashes too. So even a removal is
  refused if the strokes that it would add to the rows are too many. Only sewn rows are checked for clashes, so
  a SEW of rows that run through a pile of lines may be refused as too tangled.

### The picture
- PICTURE prints a copy's number within 5 mm of its lines, and as near as that allows to the middle of the
  upright rectangle around them. That spot is then rounded to whole millimeters. A sewn copy goes by its sewn
  shape. Copies that cross or nest may have their numbers close together.
- Rows are drawn beneath the motifs.

### Connections
- A watcher who falls behind gets only the latest NEWS.
- A connection is closed after a silent minute before HELLO, or 30 after it unless it's watching. One that stops
  in the middle of a line is closed after 2 minutes, even if it's watching.
- Commands may be in either case, and blank lines after HELLO are ignored. A line has up to 64 KB.
- A name has up to 100 bytes, doesn't begin with 0 to 9, and is compared in Unicode's NFC form, case
  and all. Numbers are written with 0 to 9.
