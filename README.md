# Quilt Design Circle

A TCP server on which a cooperative's members design one kantha quilt together. They draw motifs and
place linked copies in rings, in corners and along borders, and quilt the ground between them in rows.
After each change the server carries the edit into every copy that isn't sewn yet, refits the borders,
cuts the unsewn rows around the motifs, flags crowding, recounts stitches and thread, saves it all, and
tells whoever is watching.

## Running it

    stet build
    MEMBERS=rina:change-this-token-1,mala:change-this-token-2 tmp/main --listen 127.0.0.1:7000 --data data

`MEMBERS` gives each member a name and a token, which should be 16 random bytes or more. The protocol
isn't encrypted, so reach it from other villages through an SSH or TLS tunnel.

In another bash shell, this loads a sample design and saves its picture as tmp/lotus.svg:

    exec 3<> /dev/tcp/127.0.0.1/7000
    { echo HELLO change-this-token-1; cat designs/lotus.txt; echo PICTURE; } >&3
    sed -n '/^<svg/,/^<\/svg/p; /^<\/svg/q' <&3 > tmp/lotus.svg

## The protocol
A request is one line of UTF-8 words, and the first has to be `HELLO token`. The reply is
`OK revision n` followed by n lines, or `ERR reason message`. A refused request changes nothing. The
revision counts the quilt's changes, and the reply to a change ends with the new totals. On a new quilt:

    > HELLO change-this-token-1
    OK 0 1
    welcome rina
    > COLOR লাল #b3261e
    OK 1 1
    quilt copies=0 stitches=0 thread=0 overlap=0 crowded=0 outside=0 bare=0
    > MOTIF petal লাল 0,0 0,50
    OK 2 1
    quilt copies=0 stitches=0 thread=0 overlap=0 crowded=0 outside=0 bare=0
    > RING flower petal 0,0 20 4 0
    OK 3 1
    quilt copies=4 stitches=44 thread=600 overlap=0 crowded=0 outside=0 bare=0
    > SEW 1
    OK 4 2
    marked 1
    quilt copies=4 stitches=44 thread=600 overlap=0 crowded=0 outside=0 bare=0
    > MOVE 2 1 2 -100,0
    OK 5 2
    stroke 1
    quilt copies=4 stitches=62 thread=690 overlap=0 crowded=0 outside=0 bare=0
    > SHOW 3
    OK 5 1
    stroke 1 লাল 0,-20 0,-100
    > SHOW 1
    OK 5 1
    stroke 1 লাল 0,20 0,70

Lengths are whole millimeters. A point is `x,y` from the cloth's center, with y up. Names may be in
any script, and copies have numbers. To edit a motif, give its name and points from its own origin, or
give a copy's number and points on the cloth.

| Change | What it does |
|-|-|
| `CLOTH width height` | Sizes the cloth, in even numbers up to 5000. It starts at 1200 by 1800 |
| `STITCH length` | Sets the length of a stitch and its gap together. It starts at 5 |
| `CLEARANCE distance` | Copies closer than this are crowded. It starts at 3 |
| `COLOR name #rrggbb` | Adds a thread, or changes how it looks in the picture |
| `MOTIF name color x,y x,y ...` | Starts a motif with its first stroke |
| `DRAW motif\|copy color x,y x,y ...` | Adds a stroke. It's `ERR exists` if SHOW of that motif or copy already has one of that color, with those points in that order |
| `MOVE motif\|copy stroke point x,y` | Moves one of a stroke's points, which count from 1 |
| `DYE motif\|copy stroke color`, `ERASE motif\|copy stroke` | Recolors or removes a stroke |
| `RING name motif x,y radius count degrees` | Places copies around a center, tops outward, starting that far counterclockwise from the top |
| `CORNERS name motif inset` | Places four, that far from the edges, tops inward |
| `BORDER name motif inset margin gap` | Fits copies along all four sides, tops inward, `inset` from the edge, `margin` from the corners and at least `gap` apart |
| `GROUND name color x,y x,y spacing [UPRIGHT]` | Fills the rectangle that has those opposite corners with rows of stitches, `spacing` apart, that stop short of the motifs. Each row is a copy, and is cut afresh after every change until it's sewn |
| `RADIUS ring distance`, `INSET corners\|border distance` | Slides a placement's copies in or out, to that radius or inset. They keep their numbers and makers. It's refused if a sewn one would move |
| `ASSIGN maker copy\|placement ...` | Gives unsewn copies to a member. In a border, she keeps that stretch of the side however it's refitted |
| `SEW copy\|placement ...`, `UNPICK copy\|placement ...` | Marks or unmarks your own copies as sewn |
| `REMOVE COLOR\|MOTIF\|PLACEMENT name` | Removes something that's unused and unsewn |

End a RING, CORNERS or BORDER with `MIRRORED` to mirror every other copy. In ASSIGN, SEW and UNPICK, a
range such as `5-8` stands for `5 6 7 8`. Begin any change with `AT revision` to have it refused if the
quilt has changed since you looked. Mark a copy with `AT revision SEW` as you start on it, so that it
stays just as you traced it.

To put a slip right, send the same MOVE again, but to where SHOW had that point just before. Any member may,
and the quilt is then exactly as it was, at a new revision. Likewise, if a change refits a border and the next
brings back the cells that it had, its copies get their old numbers back. **Both work only for the very next
change.** Questions, refused requests and restarts don't count, but once anyone's change has come between, the
point is worked out from where the copy lies now, and the border may be numbered differently.

| Question | The answer |
|-|-|
| `STATUS` | The totals |
| `DESIGN` | The settings, colors, motifs and placements |
| `COPIES [placement]` | Each copy's number, place, turn and maker, and whether it's sewn |
| `SHOW motif\|copy` | Its strokes |
| `FLAGS` | `overlap copy copy`, `crowded copy copy`, `outside copy` or `bare border side from to` |
| `THREAD`, `MAKERS` | Thread by color, or stitches by maker, and how much is left to sew |
| `PICTURE` | An SVG at real size, with each copy's number near its middle, and none on rows. Sewn copies are bold, crowded ones yellow, and overlapping or outside ones pink |
| `WATCH` | The totals, and from then on `NEWS revision member action totals` between replies |
| `HELP` | How each request is written |

src/rejection.stet explains the reasons after `ERR`. The server closes the connection after a failed
HELLO, a line that isn't a command, `BYE message` and `ERR down`. After `ERR down` or a lost reply, the
change may or may not have been saved, and if it began with `AT` it's safe to send again.

You may send many requests at once, and each is answered before the next is begun. Read the replies
before you hang up, or the rest of the requests may be dropped.

A quilt can have 1,000 each of colors, motifs and placements, 5,000 copies, 2,000 points in a motif,
250,000 points in all, and 100,000 pairs of copies that clash. Rows count as copies. A pile of lines
that would take over about a second to check, or to cut the rows around, is refused too.

## What's proved, and what's tested
The proofs start from a request that has been parsed, and take Stet's libraries for saving data and checking
tokens on trust. They don't rule out a panic. Those about borders, makers and totals follow a quilt from when
it's new, through every change that's saved, so they don't vouch for what an earlier version saved.

Any change may still be refused by a limit, or when its borders are refitted, its rows are cut or its work is
recounted. Those refusals are only tested, and so is the rule for whether a placement fits the cloth.

**Sewn work**, rows included
- No command changes or removes a sewn copy's saved place, strokes or maker, except an UNPICK from that
  maker which names it or its placement. The cloth and the stitch length don't change under it either.
  That only its maker's UNPICK touches it is also checked before every save.
- A SEW that's accepted marks each of its sender's copies that it names, where it is and with the
  strokes that it showed at that moment, and nothing else marks a copy. An UNPICK that's accepted
  unmarks each that it names. That a maker's SEW or UNPICK is accepted is only tested.

**Edits**
- An edit that's accepted makes just that change to the motif, and each point falls on exactly the
  millimeter that was given, on the copy as it lay then. Every unsewn sibling then shows the edited
  motif, and every other copy but an unsewn row shows what it did. Only that motif's borders can move.
  The two MOVEs under Slips give the motif that's described there, and reach the siblings in the same way.
- A stroke that's closed by DRAW or MOVE has no gap on any unsewn sibling. A closed stroke stays closed
  when either end is moved. Those two MOVEs are exceptions to both.
- SHOW gives a copy's strokes with each point mirrored, turned and moved as that copy is. Writing them
  out is only tested, as is the place and the turn that a new ring or new corners give each copy.
- An edit of a motif or an unsewn copy is made if it names only what's there, keeps within a motif's
  limits, has its points within 2,499 mm of that motif's or copy's origin, and doesn't draw a stroke again.
- A DRAW is refused if SHOW of its motif or copy already has a stroke of that color, with those points in that
  order. That the reason is `exists`, and that every other refusal comes first, are only tested.

**Slips**
- If a MOVE takes a point somewhere else, and the very next change is the same MOVE back to where SHOW had it,
  the motif is exactly as it was. That MOVE is made even if the copy that it names is gone. No other edit
  brings back an earlier motif in this way.
- Any other MOVE on an unsewn copy, to where SHOW already has that point, leaves the motif as it is.
- Only tested: that the MOVE back passes the refit and the limits, that it works after a restart, and that
  every copy is then back in its place with its maker and its number. That copies come back in the same way
  when a CLOTH or another edit is put back at once is only tested too.

**Slides**
- A RADIUS or INSET that's accepted changes that one distance of that one placement, and puts each of its
  copies at the new distance. Each keeps its number, maker, turn and mirroring, and in a border its place
  along the side. No copy comes or goes, and no other copy moves. Unsewn rows are cut afresh.
- A slide is made if the placement has such a distance, the new one fits the cloth and no sewn copy would
  move. Otherwise it's refused.
- Sliding there and back leaves every placement as it was, and every copy in its place with its maker. For
  a ring or corners, the proof supposes that the copies began at the distance that DESIGN shows.
- Only tested: that they always do begin there, that the slide back is accepted, that the rows and the flags
  come back too, and that a placement that has slid is just like one that was made that way.

**Borders**, after every change
- Each copy has its own length of the side between the margins, called its cell, and is set in by the
  border's inset. All of its points fall within that length, with half of the gap free at each end. It may
  still hang over the cloth's edge or cross a copy on the next side.
- No bare stretch has room for another motif, and no unsewn copy's cell has room for two. A refit works out
  as many cells as fit in each stretch, with lengths that differ by a millimeter at most.
- In a MIRRORED border, neighbors face opposite ways, except perhaps just before a sewn copy that has
  another sewn one earlier on its side (NOTES.md). No other border has a mirrored copy. A border that
  an earlier version saved out of step is mended at its next refit.
- Only tested: that a copy's top points inward, that the saved border has exactly as many copies as the
  refit worked out, and which number each gets.

**Makers**, after every change
- Where a border has a record of whose each stretch is, each of its copies belongs to whoever has the middle
  of its cell. No command but ASSIGN, SEW and REMOVE PLACEMENT changes whose a stretch is in that record.
- Giving a cell to a maker gives her every millimeter of it, and no other.
- Only tested: that ASSIGN and SEW give just the cells that they should, and who has each copy in rings and
  corners. So is the starting of a record from a border's copies, which happens at the first refit that moves
  them, if the border is new, was saved before records were kept, or was just assigned by name.

**Rows**, after every change
- An unsewn row has one stroke for each unbroken run of free 1 mm steps that's at least two stitch lengths
  long, and no other. They're in its ground's color, and are numbered from 1 in the row's direction.
- A step is free just if it's on the cloth, neither overlaps nor crowds a stroke that a motif's copy
  shows, and isn't inside a closed one by the even-odd rule. Overlap and crowding mean just what they do
  when FLAGS compares two straight lines.
- Only tested: that a ground has the right rows in the right places, that grounds don't meet, and that a
  row can't be edited.

**Totals**, rows included
- The work that's counted is each stroke of each copy, once, for that copy's maker and in that stroke's
  color, with its stitches and thread as NOTES.md gives them. The shares add up exactly to the total.
- MAKERS and THREAD end with the same totals that STATUS gives, and those are up to date after every
  change. Their lines for each name, and what's left to sew, are only tested.
- Each change adds one to the revision.

**Members**
- A connection neither reads nor changes the quilt until its token has been accepted, and its commands run
  in the name of that token's owner. Until then, the only reply to a line is one of three fixed refusals.
  The BYE lines aren't covered.

**The rest is only tested:**
- all of the flags, including overlaps, crowding, and what comes too close to a sewn row
- that the changes other than edits, slides, SEW and UNPICK do what they're asked to, and that rings and
  corners keep all their copies
- parsing, news, the picture and where it prints each number, and the other replies
- that AT refuses a change once the quilt has moved on, and what happens when members act at once
- that a refused change leaves no trace, and that a confirmed one survives a crash or a power failure
