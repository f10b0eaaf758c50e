# dissect
Shows that two polygons have equal area by cutting one up to build the other. Give it two simple polygons with rational corners, and it returns convex pieces, each with its place in both shapes and the shift or half turn that carries it across. All arithmetic is exact.

Add it to your project with `stet add PATH shapes/dissect`, where PATH is this folder.

```stet
import shapes/dissect { Polygon }

fn main() {
  triangle = Polygon.parse("0,0 4,0 1,2")
  square = Polygon.parse("5,0 7,0 7,2 5,2")
  for piece in dissect.cut(triangle, square) {
    Console.print("{piece.source}: {piece.motion}")
  }
}
```

That prints seven pieces, starting with:

    [(2, 0), (4, 0), (5/2, 1), (2, 1)]: shift by (3, 0)

| Name | What it is |
|-|-|
| `cut(first, second, max_pieces: 10_000)` | Returns the pieces. It fails with `UnequalAreas { first, second, difference }`, where the difference is first minus second, or with `TooManyPieces { max_pieces }`. |
| `Piece` | `source` and `target` are its corners in each shape, counterclockwise, and `motion` carries the one to the other. |
| `Motion` | `:shift(offset)` or `:half_turn(center)`, with `apply(point)`, `inverse()` and `then(next)`. |
| `Polygon.parse(text)`, `Polygon(points)` | Makes a polygon from corners that run either way round, such as `"0,0 7/2,0 0.5,-3"`. It fails with a `PolygonError` that says what's wrong, such as which two sides meet. A polygon has `corners` and `area()`. |
| `Point(1, 2)`, `Point { x, y }` | A point with whole or `Rational` coordinates. The y axis points up. |
| `Rational(7, 2)`, `Rational.parse("3.5")` | A fraction of any size, with `add`, `sub`, `mul`, `div`, `is_below` and, for drawing, `to_float`. |

## The demo
It lists the pieces, or with `--svg` draws both shapes. This cuts a cross into a square:

    stet build demo/main.stet -o tmp/demo
    tmp/demo --svg "1,0 2,0 2,1 3,1 3,2 2,2 2,3 1,3 1,2 0,2 0,1 1,1" "0,0 2,1 1,3 -1,2" > tmp/cross.svg

## How it cuts
Both shapes are triangulated. Each triangle becomes a parallelogram when its tip is turned over, and up to three rounds of cutting and sliding make that a layer of one rectangle. The second shape's cuts are then laid over the first's.

It doesn't find the fewest pieces. The cross above takes 38, where a clever hand needs 4, and a very thin or very small part takes many more.

With short numbers, 8,000 pieces take one to ten seconds. Shapes with few corners are at the slow end, since they're cut in up to 25 ways to find the best. Long decimals, or many different denominators, make the work several times slower. The limit is on pieces and not on time: an outline of 10,000 corners can take a minute or two, even to be refused.

## What's proved
These hold for every call that doesn't panic or run out of memory. The panics are listed in the next section.

- **Outlines.** `Polygon(points)` accepts an outline exactly when it's simple: apart from a corner that's repeated at once, it has three corners or more, and no two sides share a point other than the corner between two neighbors. When a refusal names two sides, they are two sides of your outline that break this rule.
- **The polygon is the shape that you gave.** Its area is the size of what the shoelace formula gives for your outline, and it winds round each point as often as your outline does, taken counterclockwise.
- **Unequal areas.** `cut` refuses two shapes for their area exactly when their areas differ, and reports the exact areas and difference.
- **The limit.** `cut` never returns more than `max_pieces` pieces, and the limit never changes them. It fails for the limit exactly when the same cutting with no limit would give more pieces than that, or a shape has more than `max_pieces` + 2 corners. A cutting that couldn't finish counts as too many. Nothing is proved about how many pieces a shape takes.
- **Fractions.** Adding, subtracting, multiplying, dividing and comparing never rounds. Every fraction is in lowest terms, so `==` on fractions and points compares their values.
- **Motions.** `apply` does exactly the shift or the half turn that it names. For every point, `then` has the effect of one motion followed by the other, and `inverse` brings it back.
- **It ends.** `cut`, `Polygon(points)` and `Polygon.parse` never loop forever. No index in the package is ever out of range, and it never divides by zero, unless you ask `Rational` to.

`stet add` still counts 3 loops and 1 guard, since it doesn't run these proofs. The loops are proved to end, and the guard is on a 128-bit count of the pieces' sides.

## What's checked on every call
The cutting itself isn't proved right. Before it returns, `cut` checks its answer, and panics if that's wrong. It's proved that no answer skips the check, and that one which passes is like this:

- Each piece is convex, runs counterclockwise and has area, in both of its places.
- Its motion carries each corner of `source` exactly to that corner of `target`.
- In each shape, every point that the outline winds round is in a piece or on its edge, so there's no gap. No point is inside more pieces than the times that the outline winds round it, so nothing overlaps or sticks out.

That last step rests on a textbook fact that isn't proved here: a simple outline winds once round each point inside it, and not at all round the others. "Every point" means every point with rational coordinates.

Four other calls of `panic` check facts of geometry that aren't proved: that a simple outline has area, that it has an ear to cut off, that a piece has corners, and that a piece on its way lies in the rectangle. Given the first, it's proved that every `Polygon` has a positive area and three corners or more.

## What's only tested
- That none of those five panics happens, so that shapes of equal area do get a dissection, unless it has too many pieces. A slow, plain model in test/model.stet judges the answers for random shapes, including slanted ones with negative and fractional corners, and for three cuts of up to 8,000 pieces.
- That the pieces are as few as this page says.
- That a long outline is cut in seconds, which is tested on a zigzag of 6,000 corners. The other times on this page were measured by hand.
- Reading numbers and outlines from text, and printing them.
- That a polygon's `corners` have no straight ones and start from the leftmost, so that one shape is one value.
