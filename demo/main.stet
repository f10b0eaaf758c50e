// Cuts one shape into another, and lists the pieces or draws them.

import dissect { Piece, Polygon }
import ./picture

const usage = `usage: demo [--puzzle] [--svg] "0,0 4,0 1,2" "5,0 7,0 7,2 5,2"`

fn main() -> u8 {
  args = Env.args().map(arg => arg.utf8_lossy())
  (as_puzzle, as_svg) = (args.has("--puzzle"), args.has("--svg"))
  [first, second] = args.filter(arg => arg != "--puzzle" and arg != "--svg") else {
    Log.line(usage)
    return 2
  }

  pieces = cut(Polygon.parse(first), Polygon.parse(second), as_puzzle) catch e {
    Log.line("{e}")
    return 1
  }

  if as_svg {
    Console.print(picture.draw(pieces).text())
  } else {
    for at, piece in pieces {
      Console.print("{at + 1}. {piece.source} to {piece.target}: {piece.motion}")
    }
  }

  0
}

fn cut(first: Polygon, second: Polygon, as_puzzle: Bool) -> List<Piece> {
  if as_puzzle { dissect.puzzle_cut(first, second) } else { dissect.cut(first, second) }
}
