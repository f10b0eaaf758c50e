# dissect
This package shows that two polygons have equal area, by cutting one into convex pieces that build the other. It's for teachers and puzzle makers. Each piece comes with its place in both shapes, and with the shift or half turn that carries it across. Nothing is ever rounded.

There are two cuts. The **puzzle cut** looks for few enough pieces to cut out with scissors. The **ordinary cut** follows one method for all shapes, which is quicker but usually gives many more pieces. Neither promises the fewest.

## Draw a puzzle
Run these commands in this folder. They cut a star into the 7 pieces that make a rectangle of width 6, and draw both shapes in tmp/star.svg, which a browser can open.

    stet build demo/main.stet -o tmp/demo
    tmp/demo --puzzle --svg --width 6 "2,0 5,2 8,0 7,4 10,6 6,6 5,10 4,6 0,6 3,4" > tmp/star.svg

An outline lists its corners as `x,y`, either way round, with the y axis pointing up. It mustn't cross or touch itself. A number may be written as `4`, `-7/2` or `0.25`. Options may stand anywhere among the arguments.

- `--width W` makes the second shape for you, as the rectangle of width W that has your shape's area. Any width above zero will do. It stands upright, with its lower left corner at (0, 0).
- `--square` makes the upright square instead. That's refused unless the area is the square of a fraction, as 4 and 9/4 are. Some other areas have a slanted square whose corners you can type, as for the cross below, and the refusal says so whatever the area.
- A second outline of equal area can stand in place of either option.
- Without `--puzzle` you get the ordinary cut, and without `--svg` you get a list of the pieces.

A refusal, or a W that isn't a number, gives a message and exit status 1. Wrong usage, such as `--width` with `--square`, gives the usage line and status 2.

Here are more figures to try. Put a row's arguments after `tmp/demo --puzzle --svg`. The numbers are how many pieces each cut takes.

| Figure | Arguments | Puzzle | Ordinary |
|-|-|-:|-:|
| Euclid's parallelogram | `"0,0 4,0 5,2 1,2" --width 4` | 2 | 9 |
| Pythagoras's 3-4-5 figure | `"0,0 7,0 7,3 4,3 4,4 0,4" "0,0 3,4 -1,7 -4,3"` | 5 | 36 |
| A T | `"0,2 1,2 1,0 2,0 2,2 3,2 3,3 0,3" "0,0 2,1 1,3 -1,2"` | 5 | 39 |
| A cross | `"1,0 2,0 2,1 3,1 3,2 2,2 2,3 1,3 1,2 0,2 0,1 1,1" "0,0 2,1 1,3 -1,2"` | 6 | 38 |
| A star | `"2,0 5,2 8,0 7,4 10,6 6,6 5,10 4,6 0,6 3,4" --width 6` | 7 | 69 |
| A heptagon | `"0,0 5,-1 9,2 8,6 5,8 1,7 -2,3" --width 7` | 17 | 52 |
| A circle of 25 corners | `"$(circle 25)" --width 2` | 73 | 389 |
| A circle of 100 corners | `"$(circle 100)" --width 2` | 348 | 2,607 |

The last two need this shell function, which writes a circle of radius 1 to three decimal places:

    circle() { awk -v n="$1" 'BEGIN { step = 8 * atan2(1, 1) / n
      for (i = 0; i < n; i++) printf "%.3f,%.3f ", cos(i * step), sin(i * step) }'; }

## Use it from Stet
Add the package with `stet add PATH shapes/dissect`, where PATH is this folder.

```stet
import shapes/dissect { Polygon, Rational }

fn main() {
  parallelogram = Polygon.parse("0,0 4,0 5,2 1,2")
  rectangle = dissect.rectangle_for(parallelogram, Rational(4))
  for piece in dissect.puzzle_cut(parallelogram, rectangle) {
    Console.print("{piece.source}: {piece.motion}")
  }
}
```

That prints:

    [(0, 0), (4, 0), (4, 2), (1, 2)]: shift by (0, 0)
    [(4, 0), (5, 2), (4, 2)]: shift by (-4, 0)

| Name | What it does |
|-|-|
| `puzzle_cut(first, second, max_pieces: 10_000)`, `cut(…)` | These are the puzzle cut and the ordinary cut. They fail with `TooManyPieces { max_pieces }`, or with `UnequalAreas { first, second, difference }`, where the difference is first minus second. |
| `rectangle_for(shape, width)`, `square_for(shape)` | These make a polygon, as `--width` and `--square` do, and either cut takes it first or second. They fail with `WidthNotPositive { width }` and `IrrationalSide { area }`. |
| `Piece` | `source` and `target` are its corners in each shape, and `motion` carries the one to the other. |
| `Motion` | It's `:shift(offset)` or `:half_turn(center)`, and has `apply(point)`, `inverse()` and `then(next)`. |
| `Polygon.parse(text)`, `Polygon(points)` | These make a polygon, which has `corners` and `area()`. They fail with a `PolygonError` that says what's wrong. |
| `Point(1, 2)`, `Point { x, y }` | A point has whole or `Rational` coordinates. |
| `Rational(7, 2)`, `Rational.parse("3.5")` | A fraction of any size has `add`, `sub`, `mul`, `div`, `is_below` and, for drawing, `to_float`. |

## How many pieces to expect
The puzzle cut makes five promises. They hold in either direction, wherever the shapes lie, at any size or slant, however thin they are:

1. If one shift or half turn carries the whole first shape onto the second, every piece has that motion (the shift, if both would do). There's at most one piece more than the shape has inward corners.
2. Two parallelograms on equal, parallel bases take at most 2 pieces, if their tops overlap or touch when the bases are laid together.
3. A triangle or trapezoid with no obtuse angle at its (longer) base takes at most 3 to become the rectangle of the same height on a parallel base. So does such a triangle to become the rectangle on an equal, parallel base.
4. Two rectangles with parallel sides take at most 3, if neither is more than twice as wide as the other.
5. Two squares of sides a and b, side by side on one line as one outline, take at most 5 to become a square whose side runs a along that line and b across it, or b along and a across.

For other shapes it searches. Of the cuts that it finds with equally few pieces, it gives the one whose smallest piece is largest. No two pieces with the same motion together form a convex piece.

It does best on figures from squared paper, and where one shape is a triangle, a trapezoid or a parallelogram. A circle like those above, with n corners from 3 to 100, takes at most 5n pieces to or from its upright rectangle of width 1, 2 or 3. An oval, an egg or a crescent takes about 3 to 8 for each corner, if the rectangle is roughly its size.

Unless a promise applies, these may take about as many pieces as in the ordinary cut:

- Two shapes of which neither is a triangle, a trapezoid or a parallelogram gain little if they're round or jagged, have unrelated numbers, or have more than 120 corners between them. A circle and an oval are such a pair.
- A shape of more than 120 corners only has the ordinary cut's pieces joined, so one corner more can cost many times the pieces.
- A needle gains little, and so does any other pair that would still take more than about 1,000 pieces. In the ordinary cut, a very thin or very small part takes many.

## Limits and times
A cut that takes more than `max_pieces`, which is 10,000 in the demo, fails and gives no pieces. The limit counts the pieces that you're handed. There's one allowance: where no promise applies, and the ordinary cut needs more than both your limit and 10,000, the puzzle cut may give up and fail for the limit. The same two shapes always give the same pieces, on any machine and under any limit that lets them through.

The limit doesn't bound time, and a lower one doesn't make the puzzle cut faster.

- **The ordinary cut** takes up to ten seconds for 8,000 pieces with short numbers. Long decimals, or many different denominators, make it several times slower. An outline of 10,000 corners can take several minutes, even to be refused, and twice the corners can take four times as long. A needle whose length has thousands of digits can take minutes too.
- **The puzzle cut** takes at most five seconds longer than the ordinary cut does under a limit of 10,000 or more, whether it gives pieces or a refusal, if each shape has up to 100 corners and short numbers. That's usually about one second, and up to three for zigzags, combs and spirals. Past 120 corners it adds little, and a shape of 10,000 that's only shifted or turned takes seconds.

## What's proved
These hold for every call that doesn't panic or run out of memory. Nothing is proved about how long a call takes, or whether your shapes will fit under a limit.

- **Outlines.** `Polygon(points)` accepts an outline exactly when it's simple: apart from a corner that's repeated at once, it has three corners or more, and no two sides share a point other than the corner between two neighbors. Two sides that a refusal names do break this rule. The polygon has your outline's area, and winds round each point as often as your outline does, taken counterclockwise.
- **Unequal areas.** Both cuts refuse two shapes for their area exactly when their areas differ, and the refusal holds the exact areas and their difference.
- **The limit.** Neither cut returns more than `max_pieces` pieces, and the limit never changes them. The ordinary cut fails for it exactly when it needs more. What it needs is the number of pieces that it would make with no limit, but at least two fewer than either shape has corners. A cutting that couldn't finish counts as too many.
- **The puzzle cut** succeeds wherever the ordinary cut does, with no more pieces than that needs. A limit that's high enough for its pieces lets them through, unless the ordinary cut needs more than both that limit and 10,000.
- **Made shapes.** A made rectangle or square has exactly your shape's area, and is the very polygon that you'd get from its corners. A rectangle is refused exactly when the width is zero or less, and a square exactly when no fraction's square is the area. The refusal holds that width or area. The proof relies on a square root from Stet's library, which is checked on every call.
- **Arithmetic.** Fractions are exact and in lowest terms, so `==` compares their values. A motion's `apply`, `then` and `inverse` do exactly what they name.
- **It ends.** Making a polygon and cutting it never loop forever. No index is out of range, and nothing divides by zero unless you ask `Rational` to. `stet add` still counts 4 loops and 2 guards, since it doesn't run these proofs.

## What's checked on every call
The cutting itself isn't proved right. Each cut checks its answer, and panics if that's wrong. It's proved that no answer skips the check, and that one which passes is like this:

- Each piece is convex, runs counterclockwise and has area, in both of its places.
- Its motion carries each corner of `source` exactly to that corner of `target`.
- The pieces cover each shape with no gap, no overlap and nothing sticking out. This is proved for points with rational coordinates. It rests on a textbook fact that isn't proved here, that a simple outline winds once round each point inside it, and not at all round the others.

About 30 other panics check facts that aren't proved, such as that a simple outline has area, and that it has an ear to cut off.

## What's only tested
- None of those panics happens, so shapes of equal area do get a dissection unless it has too many pieces. A slow, plain model judges the answers for random shapes, and for three cuts of up to 8,000 pieces.
- The pieces are as few as this page says. The five promises are tested on random shapes of each kind, with numbers of up to 30 digits. A circle's 5n is tested on a sample, and slow/every_circle.stet tries them all.
- The puzzle cut has no more pieces than the ordinary cut returns. The proof only compares it with what that needs.
- No two pieces of a puzzle cut could be joined, and a tie goes to the largest smallest piece.
- The puzzle cut keeps its five seconds on about 60 pairs, most of them jagged or round, and a zigzag of 6,000 corners is cut in seconds. The other times were measured by hand.
- Text is read and printed correctly, refusals have the right words, and the demo follows its options.
- One shape gives the same `corners`, however its outline was written.

## Where things are
- dissect.stet is all that callers see, and geometry/ has its numbers, points and polygons.
- cutting/ is the ordinary cut. It triangulates both shapes, turns each triangle into a layer of one rectangle, and lays the two sets of cuts over each other.
- puzzle/ is the puzzle cut. Start at choice.stet, which keeps the best of several methods. One is a search, which is skipped if the shapes' proportions need more than about 16 digits, and budget.stet says what bounds its time.
- A module's own tests lie beside it. In test/, the .tests files span modules, the .stet files are scripts, and support/ has what all tests share, including the plain model. `stet test --scripts` runs them all, and `stet prove` checks the proofs.
