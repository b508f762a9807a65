// Parses a line into a request.
import ./crowding { Clearance }
import ./geometry { Coordinate, Point, max_reach }
import ./grounds { Ground, Spacing }
import ./layouts { Border, Cloth, Degrees, Distance, Extent, Gap, Layout, Ring, RingCount, Slide }
import ./motifs
import ./names { Name }
import ./rejection { Rejection }
import ./state { CopyId, Rgb, Selection, Target }
import ./work { StitchLength }

// How each request is written. The first word of a line is the verb's name, in either case.
pub table Verb | is_change: Bool | usage: Str {
  cloth        | true            | "CLOTH width height"
  stitch       | true            | "STITCH length"
  clearance    | true            | "CLEARANCE distance"
  color        | true            | "COLOR name #rrggbb"
  motif        | true            | "MOTIF name color x,y x,y ..."
  draw         | true            | "DRAW motif|copy color x,y x,y ..."
  move         | true            | "MOVE motif|copy stroke point x,y"
  dye          | true            | "DYE motif|copy stroke color"
  erase        | true            | "ERASE motif|copy stroke"
  ring         | true            | "RING name motif x,y radius count degrees [MIRRORED]"
  corners      | true            | "CORNERS name motif inset [MIRRORED]"
  border       | true            | "BORDER name motif inset margin gap [MIRRORED]"
  ground       | true            | "GROUND name color x,y x,y spacing [UPRIGHT]"
  radius       | true            | "RADIUS ring distance"
  inset        | true            | "INSET corners|border distance"
  assign       | true            | "ASSIGN maker copy|placement ..."
  sew          | true            | "SEW copy|placement ..."
  unpick       | true            | "UNPICK copy|placement ..."
  remove       | true            | "REMOVE COLOR|MOTIF|PLACEMENT name"
  at           | false           | "AT revision command ..."
  watch        | false           | "WATCH"
  status       | false           | "STATUS"
  design       | false           | "DESIGN"
  copies       | false           | "COPIES [placement]"
  show         | false           | "SHOW motif|copy"
  flags        | false           | "FLAGS"
  thread       | false           | "THREAD"
  makers       | false           | "MAKERS"
  picture      | false           | "PICTURE"
  help         | false           | "HELP"
}

pub type Request =
  | watch
  | query(Query)
  | command(Command, based_on: Int?)  // With a revision, it's refused at any other.

pub type Query =
  | help
  | status
  | design
  | copies(placement: Name?)
  | show(Target)
  | flags
  | thread
  | makers
  | picture

// A request that changes the quilt.
pub type Command =
  | set_cloth(Cloth)
  | set_stitch(StitchLength)
  | set_clearance(Clearance)
  | set_color(name: Name, rgb: Rgb)
  | remove_color(name: Name)
  | add_motif(name: Name, color: Name, points: List<Point>)
  | edit_motif(target: Target, stroke_edit: motifs.Edit)
  | remove_motif(name: Name)
  | place(name: Name, motif: Name?, layout: Layout, is_mirrored: Bool)
  | slide(name: Name, slide: Slide)
  | remove_placement(name: Name)
  | assign(maker: Name, selections: List<Selection>)
  | sew(selections: List<Selection>)
  | unpick(selections: List<Selection>)

// Returns the token from a connection's first line.
pub fn parse_hello(line: [u8]) -> Text {
  if line.utf8()?.words().list() is some([verb, token]) and verb.equals_no_case_ascii("HELLO") {
    return token
  }

  fail Rejection(:denied, "begin with HELLO and your token")
}

pub fn parse(line: [u8]) -> Request {
  words = (line.utf8() else fail unknown_command()).words().list()
  verb = parse_verb(words)
  match (verb, words[1..]) {
    (:watch, []) => :watch
    (:help, []) => :query(:help)
    (:status, []) => :query(:status)
    (:design, []) => :query(:design)
    (:copies, []) => :query(:copies(none))
    (:copies, [placement]) => :query(:copies(parse_name(placement)))
    (:show, [target]) => :query(:show(parse_target(target)))
    (:flags, []) => :query(:flags)
    (:thread, []) => :query(:thread)
    (:makers, []) => :query(:makers)
    (:picture, []) => :query(:picture)
    (:at, [revision, _, ..]) => {
      inner = parse_verb(words[2..])
      if not inner.is_change { fail misuse(verb) }
      :command(parse_command(inner, words[3..]), parse_number(revision))
    }
    else => :command(parse_command(verb, words[1..]), none)
  }
}

fn parse_command(verb: Verb, words: [Str]) -> Command {
  match (verb, words) {
    (:cloth, [width, height]) =>
      :set_cloth(Cloth { width: parse_extent(width), height: parse_extent(height) })
    (:stitch, [length]) => :set_stitch(
      StitchLength.of(parse_number(length)) else fail Rejection(:bad, "a stitch is 1 to 50 mm")
    )
    (:clearance, [distance]) => :set_clearance(
      Clearance.of(parse_number(distance)) else fail Rejection(:bad, "a clearance is 0 to 100 mm")
    )
    (:color, [name, rgb]) => :set_color(parse_name(name), parse_rgb(rgb))
    (:motif, [name, color, ..]) =>
      :add_motif(parse_name(name), parse_name(color), parse_points(words[2..]))
    (:draw | :move | :dye | :erase, [target, ..]) =>
      :edit_motif(parse_target(target), parse_edit(verb, words[1..]))
    (:ring | :corners | :border, [name, motif, ..]) =>
      parse_placement(verb, parse_name(name), parse_name(motif), words[2..])
    (:ground, [name, ..]) =>
      :place(parse_name(name), none, :ground(parse_ground(words[1..])), false)
    (:radius, [name, distance]) => :slide(parse_name(name), :radius(parse_distance(distance)))
    (:inset, [name, distance]) => :slide(parse_name(name), :inset(parse_distance(distance)))
    (:assign, [maker, _, ..]) => :assign(parse_name(maker), parse_selections(words[1..]))
    (:sew, [_, ..]) => :sew(parse_selections(words))
    (:unpick, [_, ..]) => :unpick(parse_selections(words))
    (:remove, [kind, name]) => match kind.lower_ascii() {
      "color" => :remove_color(parse_name(name))
      "motif" => :remove_motif(parse_name(name))
      "placement" => :remove_placement(parse_name(name))
      else => fail misuse(verb)
    }
    else => fail misuse(verb)
  }
}

fn parse_edit(verb: Verb, words: [Str]) -> motifs.Edit {
  match (verb, words) {
    (:draw, [color, ..]) => :draw(parse_name(color), parse_points(words[1..]))
    (:move, [stroke, position, to]) =>
      :move(parse_number(stroke), parse_number(position), parse_point(to))
    (:dye, [stroke, color]) => :dye(parse_number(stroke), parse_name(color))
    (:erase, [stroke]) => :erase(parse_number(stroke))
    else => fail misuse(verb)
  }
}

fn parse_placement(verb: Verb, name: Name, motif: Name, words: [Str]) -> Command {
  is_mirrored = words.last() is some(word) and word.equals_no_case_ascii("MIRRORED")
  layout: Layout = match (verb, if is_mirrored { words[..words.size - 1] } else { words }) {
    (:ring, [center, radius, count, start]) => :ring(parse_ring(center, radius, count, start))
    (:corners, [inset]) => :corners(parse_distance(inset))
    (:border, [inset, margin, gap]) => :border(Border {
      inset: parse_distance(inset),
      margin: parse_distance(margin),
      gap: Gap.of(parse_distance(gap)) else fail Rejection(:bad, "a gap is at least 1 mm"),
    })
    else => fail misuse(verb)
  }

  :place(name, motif, layout, is_mirrored)
}

fn parse_ring(center: Str, radius: Str, count: Str, start: Str) -> Ring {
  Ring {
    center: parse_point_in_reach(center),
    radius: parse_distance(radius),
    count: RingCount.of(parse_number(count))
      else fail Rejection(:bad, "a ring has 1 to 360 copies"),
    start: Degrees.of(parse_number(start)) else fail Rejection(:bad, "an angle is from 0 to 359"),
  }
}

fn parse_ground(words: [Str]) -> Ground {
  is_upright = words.last() is some(word) and word.equals_no_case_ascii("UPRIGHT")
  [color, corner, opposite, spacing] =
    (if is_upright { words[..words.size - 1] } else { words }) else fail misuse(:ground)
  (a, b) = (parse_point_in_reach(corner), parse_point_in_reach(opposite))
  Ground {
    color: parse_name(color),
    low: Point { x: min(a.x, b.x), y: min(a.y, b.y) },
    high: Point { x: max(a.x, b.x), y: max(a.y, b.y) },
    spacing: Spacing.of(parse_number(spacing))
      else fail Rejection(:bad, "a spacing is 2 to 100 mm"),
    is_upright,
  }
}

fn misuse(verb: Verb) -> Rejection { Rejection(:bad, "write {verb.usage}") }

fn unknown_command() -> Rejection { Rejection(:unknown, "that isn't a command") }

fn parse_verb(words: [Str]) -> Verb {
  first = words.first() else fail unknown_command()
  Verb.from_name(first.lower_ascii()) else fail unknown_command()
}

fn parse_name(word: Str) -> Name {
  names.parse(word) else fail Rejection(
    :bad,
    "a name has up to {names.max_name_size} bytes of printable text, and can't begin with a digit",
  )
}

fn parse_target(word: Str) -> Target {
  if word.parse_digits(10) is some(id) { :instance(CopyId(id)) } else { :motif(parse_name(word)) }
}

fn parse_selections(words: [Str]) -> List<Selection> { words.map(word => parse_selection(word)) }

fn parse_selection(word: Str) -> Selection {
  (start, end) = word.cut('-')
  (some(first), some(last)) = (start.parse_digits(10), (end else start).parse_digits(10))
    else return :placement(parse_name(word))
  if first > last {
    fail Rejection(:bad, "write a range with its lower number first")
  }

  :numbers(first, last)
}

fn parse_rgb(word: Str) -> Rgb {
  if word.size == 7 and word.strip_prefix("#")?.parse_digits(16) is some(rgb) { return rgb }
  fail Rejection(:bad, "write a shade as #rrggbb")
}

fn parse_number(word: Str) -> Int {
  word.parse_digits(10) else fail Rejection(:bad, "a number is written with the digits 0 to 9")
}

fn parse_distance(word: Str) -> Distance {
  Distance.of(parse_number(word)) else fail Rejection(:bad, "a distance is at most {max_reach} mm")
}

fn parse_extent(word: Str) -> Extent {
  Extent.of(parse_number(word))
    else fail Rejection(:bad, "a side is an even number of millimeters, up to {2 * max_reach}")
}

fn parse_points(words: [Str]) -> List<Point> { words.map(word => parse_point(word)) }

fn parse_point(word: Str) -> Point {
  (x, y) = word.cut(',')
  Point { x: parse_coordinate(x), y: parse_coordinate(y else "") }
}

fn parse_point_in_reach(word: Str) -> Point {
  point = parse_point(word)
  if point.x.abs() > max_reach or point.y.abs() > max_reach {
    fail Rejection(:bad, "{point} is beyond the largest cloth")
  }

  point
}

fn parse_coordinate(text: Str) -> Coordinate {
  number = text.to_int() else fail Rejection(:bad, "write a point as x,y in whole millimeters")
  Coordinate.of(number) else fail Rejection(:bad, "{number} mm is too far from the center")
}
