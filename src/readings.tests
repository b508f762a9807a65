// Reads a quilt back, for tests to compare.
import ./geometry { Point }
import ./helpers { send }
import ./state { Figure, State }

// ## A whole quilt

// All that a member can read of a quilt, apart from its revision. `ask` returns a reply's lines.
pub fn read_quilt(ask: fn(Str) -> List<Text>) -> List<Text> {
  var lines = List<Text>()
  for question in ["STATUS", "DESIGN", "COPIES", "FLAGS", "THREAD", "MAKERS", "PICTURE"] {
    for line in ask(question) {
      lines.push(line)
      if line.words().list() is ["motif" | "copy", target, ..] {
        lines.append(ask("SHOW {target}"))
      }
    }
  }

  lines
}

pub fn readout(state: State) -> List<Text> {
  var asked = copy state
  read_quilt(question => send(edit asked, question))
}

// ## Points

pub fn parse_whole(text: Str) -> Int { text.to_int() else panic("{text} isn't a whole number") }

pub fn parse_float(text: Str) -> F64 { text.to_float() else panic("{text} isn't a number") }

pub fn parse_point(word: Str) -> Point {
  (x, y) = word.cut(',')
  Point { x: parse_whole(x), y: parse_whole(y else "") }
}

// The points in one line of SHOW.
pub fn points_of(stroke: Str) -> List<Point> {
  stroke.words().list()[3..].map(word => parse_point(word))
}

// For tests that work out where a point should be in floats.
pub type FloatPoint = (F64, F64)

pub fn in_floats(point: Point) -> FloatPoint { (F64(point.x), F64(point.y)) }

pub fn float_points(strokes: [Text]) -> List<FloatPoint> {
  strokes.flat_map(stroke => points_of(stroke)).map(point => in_floats(point))
}

pub fn turned(offset: FloatPoint, degrees: F64) -> FloatPoint {
  (x, y) = offset
  (sin, cos) = (degrees.to_radians().sin(), degrees.to_radians().cos())
  (x * cos - y * sin, x * sin + y * cos)
}

// ## Each copy

// What COPIES and SHOW say about one copy.
pub data Seen { placement: Text, fields: Map<Text, Text>, strokes: List<Text> }

pub fn Seen.field(self, name: Str) -> Text { @fields.get(name) else panic("COPIES has no {name}") }

pub fn Seen.origin(self) -> Point { parse_point(@field("at")) }

pub fn Seen.turn(self) -> F64 { parse_float(@field("turn")) }

pub fn Seen.lines(self) -> List<List<Point>> { @strokes.map(stroke => points_of(stroke)) }

// Every copy, by its number.
pub fn look(edit quilt: State) -> Map<Text, Seen> {
  var copies = Map<Text, Seen>()
  for line in send(edit quilt, "COPIES") {
    words = line.words().list()
    var fields = Map<Text, Text>()
    for word in words[3..] { fields[word.cut('=').0] = word.cut('=').1 else "" }
    strokes = send(edit quilt, "SHOW {words[1]}")
    copies[words[1]] = Seen { placement: words[2], fields, strokes }
  }

  copies
}

// ## The bottom of a border

// From left to right.
pub fn bottom_copies(quilt: State) -> List<Figure> {
  copies = quilt.figures().filter(figure => figure.instance.spot.seat is :along(:bottom, _))
  copies.sorted_by(figure => figure.instance.spot.pose.origin.x)
}

pub fn bottom_makers(quilt: State) -> Text {
  makers: List<Text> = bottom_copies(quilt).map(figure => figure.instance.maker)
  makers.join(" ")
}
