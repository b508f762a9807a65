# Quilt Design Circle

This is a TCP server on which a cooperative's members design one kantha quilt together, and share out the
sewing. A kantha is a quilt that's embroidered in running stitch.

A member draws a *motif*, which is made of lines of stitching called *strokes*. She places linked *copies* of it
in a ring, in the corners or along a border, and each such set is a *placement*. She can fill the cloth between
them with a *ground* of straight *rows*. Each copy has a *maker*, who marks it as sewn.

When anyone edits a motif, its copies all follow, except those that are sewn. The server then refits the borders,
cuts the unsewn rows around the motifs, flags copies that come too close, and recounts the stitches and thread.
It saves each change before it replies, and tells whoever is watching.

## From a design to a picture
Build the server and start it. It keeps the quilt in the folder `data`, which shouldn't exist yet for this example.

    stet build
    MEMBERS=rina:change-this-token-1,mala:change-this-token-2 tmp/main --listen 127.0.0.1:7000 --data data

`MEMBERS` gives each member a name and a token, which should be 16 random bytes or more. The protocol
isn't encrypted, so reach it from other villages through an SSH or TLS tunnel.

Run the rest in another bash shell, in the same folder. These two functions sign a member in, and send a request
and print the lines of its reply:

    sign_in() { exec 3<> /dev/tcp/127.0.0.1/7000; ask HELLO "$1"; }
    ask() {
      echo "$*" >&3
      read -r word rest <&3
      if [ "$word" = OK ]; then head -n "${rest#* }" <&3; else echo "$word $rest"; fi
    }

Rina designs a small cloth with four petals and a border, and gives the petals to Mala. The comments show what's
printed.

    sign_in change-this-token-1
    # welcome rina
    ask CLOTH 400 400
    # quilt copies=0 stitches=0 thread=0 overlap=0 crowded=0 outside=0 bare=0
    ask COLOR লাল '#b3261e'
    # quilt copies=0 stitches=0 thread=0 overlap=0 crowded=0 outside=0 bare=0
    ask MOTIF petal লাল 0,0 15,30 0,60 -15,30 0,0
    # quilt copies=0 stitches=0 thread=0 overlap=0 crowded=0 outside=0 bare=0
    ask RING flower petal 0,0 20 4 0
    # quilt copies=4 stitches=108 thread=940 overlap=0 crowded=0 outside=0 bare=0
    ask MOTIF hill লাল -20,0 0,30 20,0
    # quilt copies=4 stitches=108 thread=940 overlap=0 crowded=0 outside=0 bare=0
    ask BORDER edge hill 10 50 10
    # quilt copies=28 stitches=468 thread=5092 overlap=0 crowded=0 outside=0 bare=0
    ask ASSIGN mala flower
    # quilt copies=28 stitches=468 thread=5092 overlap=0 crowded=0 outside=0 bare=0

Mala sews the top petal, which is copy 1, and then makes the petal longer. Copy 3 follows, and the sewn one doesn't.

    sign_in change-this-token-2
    # welcome mala
    ask SEW 1
    # marked 1
    # quilt copies=28 stitches=468 thread=5092 overlap=0 crowded=0 outside=0 bare=0
    ask MOVE petal 1 3 0,100
    # stroke 1
    # quilt copies=28 stitches=516 thread=5320 overlap=0 crowded=0 outside=0 bare=0
    ask SHOW 3
    # stroke 1 লাল 0,-20 -15,-50 0,-120 15,-50 0,-20
    ask SHOW 1
    # stroke 1 লাল 0,20 15,50 0,80 -15,50 0,20

She checks how much each maker has left to sew, and saves a picture that she can print at its real size.

    ask MAKERS
    # maker mala stitches=156 left=129
    # maker rina stitches=360 left=360
    # total stitches=516 left=489
    ask PICTURE > tmp/quilt.svg

designs/lotus.txt is a full-sized design, with one request on each line. To load it, start the server on another
new folder, sign in, and run `while read -r line; do ask "$line"; done < designs/lotus.txt`.

## The protocol
A request is one line of UTF-8 words, and the first has to be `HELLO token`. The reply is
`OK revision n` followed by n lines, or `ERR reason message`. A refused request changes nothing. The
revision counts the quilt's changes, and the reply to a change ends with the new totals.

Lengths are whole millimeters. A point is `x,y` from the cloth's center, with y up. Names may be in
any script, and copies have numbers. To edit a motif, give its name and points from its own origin, or
give a copy's number and points on the cloth.

| Change | What it does |
|-|-|
| `CLOTH width height` | Sizes the cloth, in even numbers up to 5000. It starts at 1200 by 1800 |
| `STITCH length` | Sets the length of a stitch and its gap together. It starts at 5 |
| `CLEARANCE distance` | Copies closer than this are crowded. It starts at 3 |
| `COLOR name #rrggbb` | Adds a thread, or changes how it looks in the picture |
| `MOTIF name color x,y x,y ...` | Starts a motif with its first stroke |
| `DRAW motif\|copy color x,y x,y ...` | Adds a stroke. It's `ERR exists` if SHOW of that motif or copy already has one of that color, with those points in that order |
| `MOVE motif\|copy stroke point x,y` | Moves one of a stroke's points, which count from 1 |
| `DYE motif\|copy stroke color`, `ERASE motif\|copy stroke` | Recolors or removes a stroke |
| `RING name motif x,y radius count degrees` | Places copies around a center, tops outward, starting that far counterclockwise from the top |
| `CORNERS name motif inset` | Places four, that far from the edges, tops inward |
| `BORDER name motif inset margin gap` | Fits copies along all four sides, tops inward, `inset` from the edge, `margin` from the corners and at least `gap` apart |
| `GROUND name color x,y x,y spacing [UPRIGHT]` | Fills the rectangle that has those opposite corners with rows of stitches, `spacing` apart, that stop short of the motifs. Each row is a copy, and is cut afresh after every change until it's sewn |
| `RADIUS ring distance`, `INSET corners\|border distance` | Slides a placement's copies in or out, to that radius or inset. They keep their numbers and makers. It's refused if a sewn one would move |
| `ASSIGN maker copy\|placement ...` | Gives unsewn copies to a member. In a border, she keeps that stretch of the side however it's refitted |
| `SEW copy\|placement ...`, `UNPICK copy\|placement ...` | Marks or unmarks your own copies as sewn |
| `REMOVE COLOR\|MOTIF\|PLACEMENT name` | Removes something that's unused and unsewn |

End a RING, CORNERS or BORDER with `MIRRORED` to mirror every other copy. In ASSIGN, SEW and UNPICK, a
range such as `5-8` stands for `5 6 7 8`. Begin any change with `AT revision` to have it refused if the
quilt has changed since you looked. Mark a copy with `AT revision SEW` as you start on it, so that it
stays just as you traced it.

To put a slip right, send the same MOVE again, but to where SHOW had that point just before. Any member may,
and the quilt is then exactly as it was, at a new revision. Likewise, if a change refits a border and the next
brings back the cells that it had, its copies get their old numbers back. **Both work only for the very next
change.** Questions, refused requests and restarts don't count, but once anyone's change has come between, the
point is worked out from where the copy lies now, and the border may be numbered differently.

| Question | The answer |
|-|-|
| `STATUS` | The totals |
| `DESIGN` | The settings, colors, motifs and placements |
| `COPIES [placement]` | Each copy's number, place, turn and maker, and whether it's sewn |
| `SHOW motif\|copy` | Its strokes |
| `FLAGS` | `overlap copy copy`, `crowded copy copy`, `outside copy` or `bare border side from to` |
| `THREAD`, `MAKERS` | Thread by color, or stitches by maker, and how much is left to sew |
| `PICTURE` | An SVG at real size, with each copy's number near its middle, and none on rows. Sewn copies are bold, crowded ones yellow, and overlapping or outside ones pink |
| `WATCH` | The totals, and from then on `NEWS revision member action totals` between replies |
| `HELP` | How each request is written |

src/rejection.stet explains the reasons after `ERR`. The server closes the connection after a failed
HELLO, a line that isn't a command, `BYE message` and `ERR down`. After `ERR down` or a lost reply, the
change may or may not have been saved, and if it began with `AT` it's safe to send again.

You may send many requests at once, and each is answered before the next is begun. Read the replies
before you hang up, or the rest of the requests may be dropped.

## Limits
- A quilt can have 1,000 each of colors, motifs and placements, 5,000 copies, 2,000 points in a motif,
  250,000 points in all, and 100,000 pairs of copies that clash. Rows count as copies.
- A pile of lines that would take over about a second to check, or to cut the rows around, is refused too.
  "About a second" is a rough figure, and a contrived change has taken 2.7 s.
- Rows keep out of a shape only if one closed stroke outlines it, so they run through a leaf that's drawn as two
  halves. They also keep out of all of a closed frame, so a frame around the quilt leaves every row inside it
  empty. Neither is flagged.
- A DRAW that's sent again through a border's copy isn't caught if the first one shifted that copy, and the motif
  then gets a second stroke. It's safe to send again if it begins with `AT`, or gives the motif's name.

## What's proved
A proof covers every input, while a test covers only those that it tries. `stet prove` checks these rules:

- **Sewn work stays as it is.** No request changes or removes a sewn copy, or changes the cloth or the stitch
  length under it, until its maker unpicks it. A SEW that's accepted marks just those of the sender's copies that
  it names, as they look at that moment.
- **An edit reaches every unsewn copy of its motif.** Each point goes exactly where it was put, on the copy as
  it lay then, and each unsewn copy shows the motif mirrored, turned and moved as that copy is. Only that motif's
  borders can shift. A DRAW is refused if its motif or copy already shows that stroke.
- **A slip can be put right.** If a MOVE takes a point somewhere else, and the very next change is the same MOVE
  back to where it was shown, the earlier motif comes back exactly, in place of an ordinary edit.
- **A slide moves one placement.** Each of its copies keeps its number, maker and turn. Sliding straight back
  restores their places, if they began at the distance that DESIGN shows.
- **Borders hold whole motifs.** Each copy fits in its own length of the side, and no bare stretch has room for
  another. In a MIRRORED border neighbors face opposite ways, except perhaps just before a sewn copy that has
  another sewn one earlier on its side.
- **Makers keep their parts of a border.** Once the server has noted who has which part, each copy belongs to the
  maker who has its middle. Only ASSIGN, SEW and removing the border change who has a part.
- **Unsewn rows keep clear.** They stay on the cloth, don't touch or crowd a motif's copy, and keep out of its
  closed strokes. They stitch every free run that's at least two stitch lengths long.
- **The totals add up.** Each stroke of each copy is counted once, for its maker and in its color, and the shares
  add up exactly to the totals that STATUS gives.
- **Only members get in.** A connection can't read or change the quilt until its token has been accepted, and
  its changes are made in that member's name.

The proofs start from a request that has been parsed. They take Stet's libraries for saving data and checking
tokens on trust, and they don't rule out a panic. They follow a quilt from when it's new, so they don't vouch for
what an earlier version saved.

## What's only tested
`stet test --scripts` checks the rest, including these:

- Requests are accepted and refused when they should be, and for the right reasons. That includes the limits.
- Rings, corners and grounds put the right copies in the right places, and a border's copies point inward.
- Each copy gets the right number, and ASSIGN gives it to the right maker. The server correctly notes who has
  which part of a border.
- When a change is put back at once, every copy is back in its place with its maker and its number, and the rows
  and the flags come back too.
- The flags report each overlap, crowded pair, bare stretch and copy that's off the cloth.
- The replies, the news and the picture are written correctly. That includes each name's line in MAKERS and
  THREAD, and the work that's left.
- Members can act at once, and `AT` refuses a change once the quilt has moved on.
- A refused change leaves no trace, and a confirmed one survives a crash or a power failure.

NOTES.md has the exact rules, and AGENTS.md says where things are in the code.
