# dissect
Shows that two polygons have equal area by cutting one up to build the other. Give it two simple polygons with rational corners, and it returns convex pieces, each with its place in both shapes and the shift or half turn that carries it across. All arithmetic is exact.

Add it to your project with `stet add PATH shapes/dissect`, where PATH is this folder.

```stet
import shapes/dissect { Polygon }

fn main() {
  triangle = Polygon.parse("0,0 4,0 1,2")
  square = Polygon.parse("5,0 7,0 7,2 5,2")
  for piece in dissect.cut(triangle, square) {
    Console.print("{piece.source}: {piece.motion}")
  }
}
```

That prints seven pieces, starting with:

    [(2, 0), (4, 0), (5/2, 1), (2, 1)]: shift by (3, 0)

| Name | What it is |
|-|-|
| `cut(first, second, max_pieces: 10_000)` | Returns the pieces. It fails with `UnequalAreas { first, second, difference }`, where the difference is first minus second, or with `TooManyPieces { max_pieces }`. |
| `Piece` | `source` and `target` are its corners in each shape, counterclockwise, and `motion` carries the one to the other. |
| `Motion` | `:shift(offset)` or `:half_turn(center)`, with `apply(point)`, `inverse()` and `then(next)`. |
| `Polygon.parse(text)`, `Polygon(points)` | Makes a polygon from corners that run either way round, such as `"0,0 7/2,0 0.5,-3"`. It fails with a `PolygonError` that says what's wrong, such as which two sides meet. A polygon has `corners` and `area()`. |
| `Point(1, 2)`, `Point { x, y }` | A point with whole or `Rational` coordinates. The y axis points up. |
| `Rational(7, 2)`, `Rational.parse("3.5")` | A fraction of any size, with `add`, `sub`, `mul`, `div`, `is_below` and, for drawing, `to_float`. |

## The demo
It lists the pieces, or with `--svg` draws both shapes. This cuts a cross into a square:

    stet build demo/main.stet -o tmp/demo
    tmp/demo --svg "1,0 2,0 2,1 3,1 3,2 2,2 2,3 1,3 1,2 0,2 0,1 1,1" "0,0 2,1 1,3 -1,2" > tmp/cross.svg

## How it cuts
Both shapes are triangulated. Each triangle becomes a parallelogram when its tip is turned over, and up to three rounds of cutting and sliding make that a layer of one rectangle. The second shape's cuts are then laid over the first's.

It doesn't find the fewest pieces. The cross above takes 38, where a clever hand needs 4, and a very thin or very small part takes many more. With short numbers, 8,000 pieces take about a second. Corners with many different denominators make the numbers long, and the work slower.

## What's proved
- `cut` refuses two shapes for their area exactly when their areas differ, and reports the exact areas and difference. An area here is the shoelace formula over a polygon's `corners`.
- It never returns more than `max_pieces` pieces.
- Adding, subtracting, multiplying, dividing and comparing fractions never rounds.
- `Motion.apply` does exactly the shift or the half turn that it names.

## What's checked on every call
Before it returns, `cut` checks that every piece is convex and has area, that the pieces tile both shapes, and that each motion carries its piece across. It's proved that no answer skips this check. A bug in the cutting would panic, and wouldn't return wrong pieces. The check itself is tested, on wrong answers and against a plain model.

## What's only tested
- That shapes of equal area do get a dissection, unless it has too many pieces. Random shapes are checked against a slow model of tiling.
- That the limit is exact: a call fails for it only if the same call with a higher limit would return more pieces than that.
- Reading numbers and outlines, keeping fractions in lowest terms, telling whether an outline is simple, and putting its `corners` in order.
