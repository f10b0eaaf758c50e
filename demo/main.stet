// Cuts one shape into another, and lists the pieces or draws them.

import dissect { Polygon }
import ./picture

const usage = `usage: demo [--svg] "0,0 4,0 1,2" "5,0 7,0 7,2 5,2"`

fn main() -> u8 {
  args = Env.args().map(arg => arg.utf8_lossy())
  as_svg = args.has("--svg")
  [first, second] = args.filter(arg => arg != "--svg") else {
    Log.line(usage)
    return 2
  }

  pieces = dissect.cut(Polygon.parse(first), Polygon.parse(second)) catch e {
    Log.line("{e}")
    return 1
  }

  if as_svg {
    Console.print(picture.draw(pieces).text())
  } else {
    for at, piece in pieces {
      Console.print("{at + 1}. {piece.source} to {piece.target}: {piece.motion}")
    }
  }

  0
}
