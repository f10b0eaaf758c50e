// Draws both shapes side by side, with each piece in the same color in both.

import dissect { Piece, Point, Rational }
import markup

// The longest side of either shape's box, and the space around it, in pixels.
const extent = 400
const margin = 20.0

// The smallest upright rectangle around a shape.
data Bounds { left: Rational, top: Rational, width: Rational, height: Rational }

pub fn draw(pieces: [Piece]) -> Html {
  (sources, targets) = (pieces.map(piece => piece.source), pieces.map(piece => piece.target))
  (first, second) = (bounds(sources), bounds(targets))
  (_, longest) = extremes([first.width, first.height, second.width, second.height])
  scale = Rational(extent).div(longest)

  second_left = pixels(first.width, scale) + 3.0 * margin
  width = second_left + pixels(second.width, scale) + margin
  height = max(pixels(first.height, scale), pixels(second.height, scale)) + 2.0 * margin
  shapes =
    draw_shape(sources, first, scale, margin) + draw_shape(targets, second, scale, second_left)
  """
    <svg xmlns="http://www.w3.org/2000/svg" viewBox="0 0 {width.ceil()} {height.ceil()}">
    <g stroke="#333" stroke-width="0.7" stroke-linejoin="round">{shapes}</g>
    </svg>
    """
}

fn draw_shape(outlines: [List<Point>], box: Bounds, scale: Rational, left: F64) -> List<Html> {
  var drawn = List<Html>()
  for at, outline in outlines {
    corners = outline.map(corner => {
      x = left + pixels(corner.x.sub(box.left), scale)
      y = margin + pixels(box.top.sub(corner.y), scale)
      "{x.to_fixed(2)},{y.to_fixed(2)}"
    })

    // Steps of the golden angle keep the hues of neighbors apart.
    color = "hsl({at * 137 % 360},70%,{60 + at % 3 * 10}%)"
    drawn.push("""
      <polygon points="{corners.join(" ")}" fill="{color}"><title>Piece {at + 1}</title></polygon>
      """)
  }

  drawn
}

// Scales before it rounds, so that a shape of any size can be drawn.
fn pixels(length: Rational, scale: Rational) -> F64 {
  length.mul(scale).to_float() else panic("a scaled length is at most the extent")
}

fn bounds(outlines: [List<Point>]) -> Bounds {
  (left, right) = extremes(outlines.flat_map(outline => outline.map(corner => corner.x)))
  (bottom, top) = extremes(outlines.flat_map(outline => outline.map(corner => corner.y)))
  Bounds { left, top, width: right.sub(left), height: top.sub(bottom) }
}

fn extremes(take numbers: List<Rational>) -> (Rational, Rational) {
  numbers.sort_with((a, b) => a.is_below(b))
  (numbers[0], numbers[numbers.size - 1])
}
