// Draws the quilt as an SVG picture, at its real size.
import markup
import ./geometry { Point }
import ./labels
import ./state { CopyId, Figure, State }

const margin = 30  // Millimeters around the cloth.

// Returns the picture's lines. Sewn copies are bolder, and flagged ones are highlighted. Rows come
// first, so that they lie beneath the motifs.
pub fn draw(state: State) -> List<Text> {
  (width, height) = (state.cloth.width, state.cloth.height)
  (page_width, page_height) = (width + 2 * margin, height + 2 * margin)
  dashes: Text = [0.7, 0.3].map(part => (part * F64(state.stitch)).to_fixed(1)).join(" ")
  highlights = highlights_of(state)
  layers = state.figures().sorted_by(figure => not figure.instance.is_row())
  figures = layers.map(figure => draw_figure(state, figure, highlights.get(figure.id)))
  picture: Html = """
    <svg xmlns="http://www.w3.org/2000/svg" width="{page_width}mm" height="{page_height}mm"
    viewBox="{-page_width / 2} {-page_height / 2} {page_width} {page_height}">
    <rect x="{-width / 2}" y="{-height / 2}" width="{width}" height="{height}" fill="#f7f0df" stroke="#cbbd9c"/>
    <g fill="none" stroke-linejoin="round" stroke-dasharray="{dashes}" font-family="sans-serif" font-size="7" text-anchor="middle">
    {figures}</g>
    </svg>
    """
  picture.text().lines().map(line => "{line}")
}

// The color behind each flagged copy. The more serious flag wins.
fn highlights_of(state: State) -> Map<CopyId, Text> {
  var colors = Map<CopyId, Text>()
  for flag in state.survey.flags {
    match flag {
      :clash(:overlap, first, second) => for id in [first, second] { colors[id] = "#ff9db4" }
      :outside(id) => colors[id] = "#ff9db4"
      :clash(:crowded, first, second) => for id in [first, second] {
        if not colors.has(id) { colors[id] = "#ffe15a" }
      }
      :bare(_, _, _) => {}
    }
  }

  colors
}

fn draw_figure(state: State, figure: Figure, highlight: Text?) -> Html {
  instance = figure.instance
  pose = instance.spot.pose
  var parts = List<Html>()
  if highlight is some(color) {
    path = figure.motif.strokes.map(stroke => path_of(stroke.placed(pose))).join("")
    parts.push("""
      <path d="{path}" stroke="{color}" stroke-width="9" stroke-dasharray="none" opacity="0.6"/>
      """)
  }

  for name, strokes in figure.motif.strokes.group_by(stroke => stroke.color) {
    color = state.colors.get(name) else panic("a color that's in use can't be removed")
    path = strokes.map(stroke => path_of(stroke.placed(pose))).join("")
    parts.push("<path d=\"{path}\" stroke=\"#{color.rgb.hex(6)}\"/>")
  }

  if not instance.is_row() {
    at = labels.point_for(figure.lines())
    parts.push("""
      <text x="{at.x}" y="{-at.y}" fill="#8a7d62">{figure.id}</text>
      """)
  }

  (weight, progress) = if instance.is_sewn() { ("3", "sewn by") } else { ("1.5", "for") }
  """
    <g stroke-width="{weight}"><title>{instance.placement} {figure.id}, {progress} {instance.maker}</title>{parts}</g>

    """
}

// In SVG, y runs down.
fn path_of(points: [Point]) -> Text {
  pairs: List<Text> = points.map(point => "{point.x},{-point.y}")
  "M{pairs.join(" ")}"
}
