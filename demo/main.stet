// Draws the skeleton of a current that flows past an island, and prints it as an SVG picture.

import flowskeleton { Cell, Field, Kind, Line, Skeleton, Stop, Vec }
import markup
import vectors { vec2 }

const width = 12.0
const height = 7.0
const pixels_per_unit = 90.0

const island = vec2(2.6, 3.6)
const island_radius = 0.86

// A patch of water that spreads, spins or both, and fades with distance.
data Feature { center: Vec, spread: F64, spin: F64 }

const features = [
  Feature { center: vec2(5.6, 5.2), spread: -0.9, spin: -5.0 },
  Feature { center: vec2(6.3, 1.7), spread: 0.0, spin: 5.0 },
  Feature { center: vec2(8.7, 4.6), spread: 4.5, spin: 0.0 },
  Feature { center: vec2(10.2, 1.9), spread: -4.5, spin: 0.0 },
]

fn current_at(point: Vec) -> Vec {
  // A steady current from the west, which parts around the island.
  d = (point - island) / island_radius
  var flow =
    vec2(1.0, 0.0) - vec2(d.x * d.x - d.y * d.y, 2.0 * d.x * d.y) / d.length_squared().powi(2)
  for feature in features {
    out = point - feature.center
    flow += (out * feature.spread + vec2(-out.y, out.x) * feature.spin)
      * (-out.length_squared()).exp()
  }

  flow
}

fn sample_current() -> Field {
  xs = flowskeleton.evenly(0.0, width, 121)
  ys = flowskeleton.evenly(0.0, height, 71)
  points = ys.flat_map(y => xs.map(x => vec2(x, y)))
  on_land = points.map(point => (point - island).length() < island_radius)
  Field.new(xs, ys, points.map(current_at), :samples(on_land))
}

// In a picture, y grows downward.
fn pixel(point: Vec) -> Text {
  "{(point.x * pixels_per_unit).to_fixed(1)},{((height - point.y) * pixels_per_unit).to_fixed(1)}"
}

fn draw_land(field: Field) -> Html {
  var path = ""
  for row in 0..field.ys.size - 1 {
    for column in 0..field.xs.size - 1 {
      if field.is_open(Cell { column, row }) { continue }
      (west, east) = (field.xs[column], field.xs[column + 1])
      (south, north) = (field.ys[row], field.ys[row + 1])
      corners = [vec2(west, south), vec2(east, south), vec2(east, north), vec2(west, north)]
      path.add("M{corners.map(pixel).join(" ")}Z")
    }
  }

  "<path d='{path}' fill='#cdbf9b'/>"
}

// Draws a line, with an arrowhead at its middle point to show which way it flows.
fn draw_line(line: Line, color: Str, thickness: F64) -> Html {
  middle = line.points.size / 2
  tip = line.points[middle]
  back = (line.points[middle - 1] - tip).normalize_or_zero() * 0.09
  side = vec2(-back.y, back.x) * 0.4
  head = [tip + back + side, tip, tip + back - side]
  path = "M{line.points.map(pixel).join(" ")}M{head.map(pixel).join(" ")}"
  "<path d='{path}' fill='none' stroke='{color}' stroke-width='{thickness}'/>\n"
}

table style(kind: Kind) -> (Str, Str) {
  :source       => ("source", "#d1495b")
  :sink         => ("sink", "#00798c")
  :saddle       => ("saddle", "#1d2d44")
  :swirl(_, _)  => ("swirl", "#7b4fb5")
  :undetermined => ("undetermined", "#808080")
}

fn draw_stop(stop: Stop) -> Html {
  (label, color) = style(stop.kind)
  """
    <g transform='translate({pixel(stop.at)})' fill='{color}' stroke='white' paint-order='stroke'>
    <circle r='6' stroke-width='3'/><text x='9' y='-9' stroke-width='4'>{label}</text></g>

    """
}

fn draw(field: Field, skeleton: Skeleton) -> Html {
  streamlines = skeleton.streamlines.map(line => draw_line(line, "#7fa6c4", 1.0))
  separatrices = skeleton.separatrices.map(line => draw_line(line, "#1d2d44", 2.0))
  """
    <svg xmlns='http://www.w3.org/2000/svg' font-family='sans-serif' font-size='15'
      viewBox='0 0 {width * pixels_per_unit} {height * pixels_per_unit}'>
    <rect width='100%' height='100%' fill='#f7fafc'/>
    {draw_land(field)}
    {streamlines}{separatrices}{skeleton.stops.map(draw_stop)}</svg>
    """
}

fn main() {
  field = sample_current()
  skeleton = flowskeleton.analyze(field, spacing: 0.2)
  Console.print(draw(field, skeleton).text())
}
