// Cuts one shape into another, and lists the pieces or draws them.

import dissect { Piece, Polygon, Rational }
import ./picture

const usage =
  `usage: demo [--puzzle] [--svg] "0,0 4,0 1,2" ("5,0 7,0 7,2 5,2" | --width W | --square)`

const options: List<Text> = ["--puzzle", "--svg", "--width", "--square"]

// The second shape, as the arguments give it.
type Goal = outline(Text) | rectangle(width: Text) | square

type NotANumber { word: Text }

NotANumber is Shown {
  fn text(self) -> LogLine { "{@word} isn't a number, such as 4, 7/2 or 0.25" }
}

fn main() -> u8 {
  args = Env.args().map(arg => arg.utf8_lossy())
  (as_puzzle, as_svg) = (args.has("--puzzle"), args.has("--svg"))
  (outline, goal) = find_shapes(args) else {
    Log.line(usage)
    return 2
  }

  pieces = cut(Polygon.parse(outline), goal, as_puzzle) catch e {
    Log.line("{e}")
    return 1
  }

  if as_svg {
    Console.print(picture.draw(pieces).text())
  } else {
    for at, piece in pieces {
      Console.print("{at + 1}. {piece.source} to {piece.target}: {piece.motion}")
    }
  }

  0
}

// Returns none unless the arguments give a first shape, and exactly one second shape.
fn find_shapes(take args: List<Text>) -> (Text, Goal)? {
  var width: Text? = none
  if args.find("--width") is some(at) {
    word = try args.get(at + 1)
    if options.has(word) { return none }
    width = word
    args.remove_range(at, at + 2)
  }

  if args.has("--width") { return none }  // It was given twice.

  outlines = args.filter(arg => not options.has(arg))
  match (outlines[..], width, args.has("--square")) {
    ([first, second], none, false) => (first, :outline(second))
    ([first], some(word), false) => (first, :rectangle(word))
    ([first], none, true) => (first, :square)
    else => none
  }
}

fn cut(first: Polygon, goal: Goal, as_puzzle: Bool) -> List<Piece> {
  second = match goal {
    :outline(text) => Polygon.parse(text)
    :rectangle(word) =>
      dissect.rectangle_for(first, Rational.parse(word) else fail NotANumber { word })
    :square => dissect.square_for(first)
  }

  if as_puzzle { dissect.puzzle_cut(first, second) } else { dissect.cut(first, second) }
}
