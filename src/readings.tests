// Reads a quilt back, for tests to compare.
import ./geometry { Point }
import ./helpers { send }
import ./state { Figure, State }

// ## A whole quilt

// All that a member can read of a quilt, apart from its revision. `ask` returns a reply's lines.
pub fn read_quilt(ask: fn(Str) -> List<Text>) -> List<Text> {
  var lines = List<Text>()
  for question in ["STATUS", "DESIGN", "COPIES", "FLAGS", "THREAD", "MAKERS", "PICTURE"] {
    for line in ask(question) {
      lines.push(line)
      if line.words().list() is ["motif" | "copy", target, ..] {
        lines.append(ask("SHOW {target}"))
      }
    }
  }

  lines
}

pub fn readout(state: State) -> List<Text> {
  var asked = copy state
  read_quilt(question => send(edit asked, question))
}

// ## Points

pub fn parse_whole(text: Str) -> Int { text.to_int() else panic("{text} isn't a whole number") }

pub fn parse_point(word: Str) -> Point {
  (x, y) = word.cut(',')
  Point { x: parse_whole(x), y: parse_whole(y else "") }
}

// The points in one line of SHOW.
pub fn points_of(stroke: Str) -> List<Point> {
  stroke.words().list()[3..].map(word => parse_point(word))
}

// For tests that work out where a point should be in floats.
pub type FloatPoint = (F64, F64)

pub fn in_floats(point: Point) -> FloatPoint { (F64(point.x), F64(point.y)) }

// ## The bottom of a border

// From left to right.
pub fn bottom_copies(quilt: State) -> List<Figure> {
  copies = quilt.figures().filter(figure => figure.instance.spot.seat is :along(:bottom, _))
  copies.sorted_by(figure => figure.instance.spot.pose.origin.x)
}

pub fn bottom_makers(quilt: State) -> Text {
  makers: List<Text> = bottom_copies(quilt).map(figure => figure.instance.maker)
  makers.join(" ")
}
