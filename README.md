# Quilt Design Circle

A TCP server on which a cooperative's members design one kantha quilt together. They draw motifs and
place linked copies in rings, in corners and along borders. After each change the server carries the
edit into every copy that isn't sewn yet, refits the borders, flags crowding, recounts stitches and
thread, saves it all, and tells whoever is watching.

## Running it

    stet build
    MEMBERS=rina:change-this-token-1,mala:change-this-token-2 tmp/main --listen 127.0.0.1:7000 --data data

`MEMBERS` gives each member a name and a token, which should be 16 random bytes or more. The protocol
isn't encrypted, so reach it from other villages through an SSH or TLS tunnel.

In another bash shell, this loads a sample design and saves its picture as tmp/lotus.svg:

    exec 3<> /dev/tcp/127.0.0.1/7000
    { echo HELLO change-this-token-1; cat designs/lotus.txt; echo PICTURE; } >&3
    sed -n '/^<svg/,/^<\/svg/p; /^<\/svg/q' <&3 > tmp/lotus.svg

## The protocol
A request is one line of UTF-8 words, and the first has to be `HELLO token`. The reply is
`OK revision n` followed by n lines, or `ERR reason message`. A refused request changes nothing. The
revision counts the quilt's changes, and the reply to a change ends with the new totals. On a new quilt:

    > HELLO change-this-token-1
    OK 0 1
    welcome rina
    > COLOR লাল #b3261e
    OK 1 1
    quilt copies=0 stitches=0 thread=0 overlap=0 crowded=0 outside=0 bare=0
    > MOTIF petal লাল 0,0 0,50
    OK 2 1
    quilt copies=0 stitches=0 thread=0 overlap=0 crowded=0 outside=0 bare=0
    > RING flower petal 0,0 20 4 0
    OK 3 1
    quilt copies=4 stitches=44 thread=600 overlap=0 crowded=0 outside=0 bare=0
    > SEW 1
    OK 4 2
    marked 1
    quilt copies=4 stitches=44 thread=600 overlap=0 crowded=0 outside=0 bare=0
    > MOVE 2 1 2 -100,0
    OK 5 2
    stroke 1
    quilt copies=4 stitches=62 thread=690 overlap=0 crowded=0 outside=0 bare=0
    > SHOW 3
    OK 5 1
    stroke 1 লাল 0,-20 0,-100
    > SHOW 1
    OK 5 1
    stroke 1 লাল 0,20 0,70

Lengths are whole millimeters. A point is `x,y` from the cloth's center, with y up. Names may be in
any script, and copies have numbers. To edit a motif, give its name and points from its own origin, or
give a copy's number and points on the cloth.

| Change | What it does |
|-|-|
| `CLOTH width height` | Sizes the cloth, in even numbers up to 5000. It starts at 1200 by 1800 |
| `STITCH length` | Sets the length of a stitch and its gap together. It starts at 5 |
| `CLEARANCE distance` | Copies closer than this are crowded. It starts at 3 |
| `COLOR name #rrggbb` | Adds a thread, or changes how it looks in the picture |
| `MOTIF name color x,y x,y ...` | Starts a motif with its first stroke |
| `DRAW motif\|copy color x,y x,y ...` | Adds a stroke |
| `MOVE motif\|copy stroke point x,y` | Moves one of a stroke's points, which count from 1 |
| `DYE motif\|copy stroke color`, `ERASE motif\|copy stroke` | Recolors or removes a stroke |
| `RING name motif x,y radius count degrees` | Places copies around a center, tops outward, starting that far counterclockwise from the top |
| `CORNERS name motif inset` | Places four, that far from the edges, tops inward |
| `BORDER name motif inset margin gap` | Fits copies along all four sides, tops inward, `inset` from the edge, `margin` from the corners and at least `gap` apart |
| `ASSIGN maker copy\|placement ...` | Gives unsewn copies to a member |
| `SEW copy\|placement ...`, `UNPICK copy\|placement ...` | Marks or unmarks your own copies as sewn |
| `REMOVE COLOR\|MOTIF\|PLACEMENT name` | Removes something that's unused and unsewn |

End a RING, CORNERS or BORDER with `MIRRORED` to mirror every other copy. Begin any change with
`AT revision` to have it refused if the quilt has changed since you looked. Mark a copy with
`AT revision SEW` as you start on it, so that it stays just as you traced it.

| Question | The answer |
|-|-|
| `STATUS` | The totals |
| `DESIGN` | The settings, colors, motifs and placements |
| `COPIES [placement]` | Each copy's number, place, turn and maker, and whether it's sewn |
| `SHOW motif\|copy` | Its strokes |
| `FLAGS` | `overlap copy copy`, `crowded copy copy`, `outside copy` or `bare border side from to` |
| `THREAD`, `MAKERS` | Thread by color, or stitches by maker, and how much is left to sew |
| `PICTURE` | An SVG at real size. Sewn copies are bold, crowded ones yellow, and overlapping or outside ones pink |
| `WATCH` | The totals, and from then on `NEWS revision member action totals` between replies |
| `HELP` | How each request is written |

src/rejection.stet explains the reasons after `ERR`. The server closes the connection after a failed
HELLO, a line that isn't a command, `BYE message` and `ERR down`. After `ERR down` or a lost reply, the
change may or may not have been saved, and if it began with `AT` it's safe to send again.

A quilt can have 1,000 each of colors, motifs and placements, 5,000 copies, 2,000 points in a motif,
250,000 points in all, and 100,000 pairs of copies that clash. A pile of lines that would take over
about a second to check is refused too.

## What's proved, and what's tested
Proved:
- No command changes or removes a sewn copy's saved place, strokes or maker, except an UNPICK from
  that maker. This is also checked before every save.
- A stretch of border is divided into as many whole cells as fit, end to end and even to a millimeter.
  A motif that's centered in its cell doesn't stick out, and the stretches that are refitted don't
  cover a sewn copy's cell. Measuring the motif and putting the cells on the cloth are only tested.
- When a point on a turned or mirrored copy is traced back into its motif, the point that's found falls
  on exactly that millimeter of the copy. Putting it in the stroke, and turning each sibling the right
  way, are only tested.
- The makers' stitches add up exactly to the total, as does the thread by color, and each stroke that's
  counted goes to its own maker and color. Listing and measuring the strokes are only tested.

The rest is only tested: crowding (against a plain version), sign-in, news, the replies and the
picture, members who act at once, and that a confirmed change survives a crash or a power failure.
