# dissect
Shows that two polygons have equal area by cutting one up to build the other. Give it two simple polygons with rational corners, and it returns convex pieces, each with its place in both shapes and the shift or half turn that carries it across. All arithmetic is exact.

Add it to your project with `stet add PATH shapes/dissect`, where PATH is this folder.

```stet
import shapes/dissect { Polygon }

fn main() {
  triangle = Polygon.parse("0,0 4,0 1,2")
  square = Polygon.parse("5,0 7,0 7,2 5,2")
  for piece in dissect.cut(triangle, square) {
    Console.print("{piece.source}: {piece.motion}")
  }
}
```

That prints seven pieces, starting with:

    [(2, 0), (4, 0), (5/2, 1), (2, 1)]: shift by (3, 0)

| Name | What it is |
|-|-|
| `cut(first, second, max_pieces: 10_000)` | Returns the pieces. It fails with `UnequalAreas { first, second, difference }`, where the difference is first minus second, or with `TooManyPieces { max_pieces }`. |
| `puzzle_cut(first, second, max_pieces: 10_000)` | The same, with few enough pieces for scissors. See [The puzzle cut](#the-puzzle-cut). |
| `rectangle_for(shape, width)` | Makes the rectangle of that width that has the shape's area. It fails with `WidthNotPositive { width }`. |
| `square_for(shape)` | Makes the square that has the shape's area. It fails with `IrrationalSide { area }`. See [Making the second shape](#making-the-second-shape). |
| `Piece` | `source` and `target` are its corners in each shape, counterclockwise, and `motion` carries the one to the other. |
| `Motion` | `:shift(offset)` or `:half_turn(center)`, with `apply(point)`, `inverse()` and `then(next)`. |
| `Polygon.parse(text)`, `Polygon(points)` | Makes a polygon from corners that run either way round, such as `"0,0 7/2,0 0.5,-3"`. It fails with a `PolygonError` that says what's wrong, such as which two sides meet. A polygon has `corners` and `area()`. |
| `Point(1, 2)`, `Point { x, y }` | A point with whole or `Rational` coordinates. The y axis points up. |
| `Rational(7, 2)`, `Rational.parse("3.5")` | A fraction of any size, with `add`, `sub`, `mul`, `div`, `is_below` and, for drawing, `to_float`. |

## Making the second shape
To cut a figure into a rectangle or a square, you needn't work out the corners:

```stet
import shapes/dissect { Polygon, Rational }

fn main() {
  triangle = Polygon.parse("0,0 4,0 1,2")
  Console.print("{dissect.rectangle_for(triangle, Rational(8)).corners}")
  Console.print("{dissect.square_for(triangle).corners}")
}
```

That prints:

    [(0, 0), (8, 0), (8, 1/2), (0, 1/2)]
    [(0, 0), (2, 0), (2, 2), (0, 2)]

Each stands upright, with its lower left corner at (0, 0), wherever your shape lies. It's a polygon like any other, so either cut takes it, as the first shape or the second.

Every shape has a rectangle of every width above zero. But nothing is rounded, so a square can only be made if the area is the square of a fraction, as 4 and 9/4 are. An area of 2 or 5 is refused. Some such areas have a slanted square, like the cross's in [The demo](#the-demo), whose corners you can type. The refusal says so, whatever the area.

## The puzzle cut
`cut`, the ordinary cut, follows one method for all shapes. `puzzle_cut` looks for few pieces instead:

```stet
import shapes/dissect { Polygon }

fn main() {
  parallelogram = Polygon.parse("0,0 4,0 5,2 1,2")
  rectangle = Polygon.parse("0,0 4,0 4,2 0,2")
  for piece in dissect.puzzle_cut(parallelogram, rectangle) {
    Console.print("{piece.source}: {piece.motion}")
  }
}
```

That prints Euclid's two pieces, where `cut` takes nine:

    [(0, 0), (4, 0), (4, 2), (1, 2)]: shift by (0, 0)
    [(4, 0), (5, 2), (4, 2)]: shift by (-4, 0)

It never gives more pieces than `cut`, and never fails where that succeeds. It makes five promises, which hold in either direction, wherever the shapes lie, at any size or slant, however thin they are:

1. If one shift or half turn carries the whole first shape onto the second, every piece has that motion (the shift, if both would do). There's at most one piece more than the shape has inward corners.
2. Two parallelograms on equal, parallel bases take at most 2 pieces, if their tops overlap or touch when the bases are laid together.
3. A triangle or trapezoid with no obtuse angle at its (longer) base takes at most 3 to become the rectangle of the same height on a parallel base. So does such a triangle to become the rectangle on an equal, parallel base.
4. Two rectangles with parallel sides take at most 3, if neither is more than twice as wide as the other.
5. Two squares of sides a and b, side by side on one line as one outline, take at most 5 to become a square whose side runs a along that line and b across it, or b along and a across.

For other shapes it searches, and doesn't promise the fewest pieces. Of the cuts that it finds with equally few, it gives the one whose smallest piece is largest. No two pieces with the same motion together form a convex piece.

| Figure | `cut` | `puzzle_cut` |
|-|-:|-:|
| Pythagoras's 3-4-5 figure | 34 or 36 | 4 or 5 |
| A T of five squares, to a square | 39 | 5 |
| A cross, to a square | 38 | 6 |
| A five-pointed star, to a rectangle | 69 | 7 |
| An irregular heptagon, to a rectangle | 52 | 17 |
| A circle of 25 corners, to a rectangle | 389 | 73 |
| A circle of 100 corners, to a rectangle | 2,607 | 348 |

It does best on figures from squared paper, and where one shape is a triangle, a trapezoid or a parallelogram. A circle of radius 1 with n corners, from 3 to 100 and written to three decimal places, takes at most 5n pieces to or from its upright rectangle of width 1, 2 or 3. Other rounded shapes, such as an oval, an egg or a crescent, take about 3 to 8 for each corner, if the rectangle is roughly their size.

**Where the gain ends.** Unless a promise applies, these may take about as many pieces as in the ordinary cut:

- Two shapes of which neither is a triangle, a trapezoid or a parallelogram, if they're round or jagged, have unrelated numbers, or have more than 120 corners between them. A circle and an oval are such a pair, and so are a zigzag and its quarter turn.
- A shape of more than 120 corners, such as a long ribbon. There it does no more than join the ordinary cut's pieces, so one corner more can cost many times the pieces.
- A needle, or any other pair that would still take more than about 1,000 pieces.

**The limit** counts the pieces that you're handed. There's one allowance: where no promise applies, and the ordinary cut needs more than both your limit and 10,000, it may give up and fail for the limit. The same two shapes give the same pieces on any machine, under any limit that lets them through.

**Times.** With up to 100 corners in each shape and short numbers, it takes at most five seconds longer than the ordinary cut does under a limit of 10,000 or more, whether it gives pieces or a refusal. That's usually about one second, and up to three for zigzags, combs and spirals. A lower limit doesn't make it faster. Shapes of more than 120 corners take little longer than in the ordinary cut: 8,000 pieces of an 800-cornered ribbon take under a second either way. A shape of 10,000 corners that's only shifted or turned takes about a second, and an hourglass of 8,000 takes six.

## The demo
It lists the pieces, or with `--svg` draws both shapes. This cuts a cross into a square:

    stet build demo/main.stet -o tmp/demo
    tmp/demo --svg "1,0 2,0 2,1 3,1 3,2 2,2 2,3 1,3 1,2 0,2 0,1 1,1" "0,0 2,1 1,3 -1,2" > tmp/cross.svg

Add `--puzzle`, with or without `--svg`, for the puzzle cut.

In place of the second shape, `--width W` makes the rectangle of that width, and `--square` makes the square. W is written like any number in an outline, such as `4`, `7/2` or `0.25`. Options may stand anywhere among the arguments.

    tmp/demo --puzzle --width 4 "0,0 4,0 5,2 1,2"
    tmp/demo --svg --square "0,0 7,0 7,3 4,3 4,4 0,4" > tmp/square.svg

A refusal, or a W that isn't a number, gives a message and exit status 1. Wrong usage, such as both options at once, gives the usage line and 2.

## How it cuts
In the ordinary cut, both shapes are triangulated. Each triangle becomes a parallelogram when its tip is turned over, and up to three rounds of cutting and sliding make that a layer of one rectangle. The second shape's cuts are then laid over the first's.

It doesn't find the fewest pieces. The cross above takes 38, where a clever hand needs 4, and a very thin or very small part takes many more.

With short numbers, 8,000 pieces take one to ten seconds. Shapes with few corners are at the slow end, since they're cut in up to 25 ways to find the best. Long decimals, or many different denominators, make the work several times slower. The limit is on pieces and not on time: an outline of 10,000 corners can take several minutes, even to be refused, and twice the corners can take four times as long. A needle whose length has thousands of digits can take minutes too.

The puzzle cut, in puzzle/, cuts a shape that moves whole only at its inward corners. For any other, it keeps the best of these, with neighbors that move together joined:

- **Layers.** If one shape is a triangle, a trapezoid or a parallelogram, it's folded into a parallelogram, and the other's parts are folded and sheared into layers of that. This keeps promises 2 to 4.
- **Pythagoras's cut,** from the schoolbook, which keeps promise 5.
- **A search** that lays one shape over the other, keeps what overlaps as a piece, and goes on with what's left. It stops after a fixed amount of work, and not of time, so it gets less far with outlines that cross often. It's skipped if the shapes' proportions need more than about 16 digits.
- **Slices.** These are layers too, for shapes of up to 120 corners, where plain layers stop at 24. The shape is sliced through its corners, parallel to the layers, so each slice takes only a few pieces. This is what helps a round shape.
- **The ordinary cut.**

## What's proved
These hold for every call that doesn't panic or run out of memory. The next section says what can panic.

Nothing is proved about how long a call takes, or how many pieces a shape needs. So the proofs don't promise that your shapes will fit under a limit.

- **Outlines.** `Polygon(points)` accepts an outline exactly when it's simple: apart from a corner that's repeated at once, it has three corners or more, and no two sides share a point other than the corner between two neighbors. When a refusal names two sides, they are two sides of your outline that break this rule.
- **The polygon is the shape that you gave.** Its area is the size of what the shoelace formula gives for your outline, and it winds round each point as often as your outline does, taken counterclockwise.
- **Unequal areas.** Both cuts refuse two shapes for their area exactly when their areas differ. The refusal holds the exact areas and their difference.
- **The limit.** `cut` never returns more than `max_pieces` pieces, and the limit never changes them. It fails for the limit exactly when it needs more than that. What it needs is the number of pieces that it would make with no limit, but at least one for each of a shape's triangles, which are two fewer than its corners. A cutting that couldn't finish counts as too many.
- **The puzzle cut's limit.** `puzzle_cut` never returns more than `max_pieces` pieces, and the limit never changes them. It succeeds wherever `cut` does, with no more pieces than `cut` needs. A limit that's high enough for its pieces lets them through, unless `cut` needs more than both that limit and 10,000.
- **Made shapes.** A made rectangle or square has exactly your shape's area, so neither cut refuses the pair for area. It's the very polygon that `Polygon(points)` gives for the corners (0, 0), (w, 0), (w, h) and (0, h). In a rectangle w is your width, and in a square w equals h. A rectangle is refused exactly when the width is zero or less, and a square exactly when no fraction's square is the area. The refusal holds that width or area. The square's proof uses a whole-number square root from Stet's library, which is checked on every call.
- **Fractions.** Adding, subtracting, multiplying, dividing and comparing never rounds. Every fraction is in lowest terms, so `==` on fractions and points compares their values.
- **Motions.** `apply` does exactly the shift or the half turn that it names. For every point, `then` has the effect of one motion followed by the other, and `inverse` brings it back.
- **It ends.** `cut`, `puzzle_cut`, `rectangle_for`, `square_for`, `Polygon(points)` and `Polygon.parse` never loop forever, though they can take many minutes. No index in the package is ever out of range, and it never divides by zero, unless you ask `Rational` to.

`stet add` still counts 4 loops and 2 guards, since it doesn't run these proofs. The loops are proved to end, and the guards are on 128-bit counts.

## What's checked on every call
The cutting itself isn't proved right. Before it returns, each cut checks its answer, and panics if that's wrong. It's proved that no answer skips the check, and that one which passes is like this:

- Each piece is convex, runs counterclockwise and has area, in both of its places.
- Its motion carries each corner of `source` exactly to that corner of `target`.
- In each shape, every point that the outline winds round is in a piece or on its edge, so there's no gap. No point is inside more pieces than the times that the outline winds round it, so nothing overlaps or sticks out.

That last step rests on a textbook fact that isn't proved here: a simple outline winds once round each point inside it, and not at all round the others. "Every point" means every point with rational coordinates.

Six other calls of `panic` check facts that aren't proved: that a simple outline has area, that it has an ear to cut off, that a piece has corners, that a piece on its way lies in the rectangle, that a made rectangle is simple, and that the library's square root is right. Given the first, it's proved that every `Polygon` has a positive area and three corners or more. The puzzle cut has about 20 more for facts of its own, such as that a cut into a shape comes out again, and that a moved shape stays on the search's grid.

## What's only tested
- That none of those panics happens, so that shapes of equal area do get a dissection, unless it has too many pieces. A slow, plain model in test/support/model.stet judges the answers for random shapes, including slanted ones with negative and fractional corners, and for three cuts of up to 8,000 pieces.
- That the pieces are as few as this page says. That includes the puzzle cut's five promises, which are tested on random shapes of each kind, at sizes and proportions of up to 30 digits. A circle's 5n is tested on a sample, and slow/every_circle.stet tries them all.
- That the puzzle cut has no more pieces than `cut` returns. The proof gives that wherever `cut` returns at least a piece for each of a shape's triangles, which isn't proved.
- That no two pieces of a puzzle cut could be joined, and that a tie goes to the largest smallest piece.
- That a long outline is cut in seconds, which is tested on a zigzag of 6,000 corners, and the puzzle cut's five seconds, on about 60 pairs of up to 100 corners, most of them jagged or round. The other times on this page were measured by hand.
- Reading numbers and outlines from text, as `Polygon.parse` does, printing them, the wording of refusals, and the demo with its options.
- That a polygon's `corners` have no straight ones and start from the leftmost, so that one shape is one value.
