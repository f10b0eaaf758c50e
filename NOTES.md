# Notes

## Open questions
None.

## Rules that must always hold
The first seven hold for both the ordinary cut and the puzzle cut.

1. The pieces cover each of my two shapes exactly, with no gap, no overlap and nothing sticking out.
2. One shift or one half turn, the one that I'm given, carries each piece from its place in the first shape to its place in the second.
3. Every piece is convex, and none has zero area.
4. Shapes of unequal area are refused, and I'm told the exact difference. Shapes of equal area are never refused for their area.
5. I never get more pieces than my limit. If it takes more, I get a failure that says so, and no pieces.
6. An outline that crosses or touches itself is refused, and every simple polygon is accepted.
7. Nothing is rounded, however large or fine my numbers are.
8. The puzzle cut never gives me more pieces than the ordinary cut, and never fails where that succeeds.
9. A rectangle or a square that's made for me has exactly my shape's area, and stands upright with its lower left corner at (0, 0). Cutting to it gives the very pieces that I'd get by typing its corners.
10. With up to 100 corners in each shape and short numbers, the puzzle cut takes at most five seconds longer than the ordinary cut does under a limit of 10,000 or more, whether I get pieces or a refusal.

## Other rules
- A corner may be repeated straight after itself, or at the end to close the outline, and may lie straight between its neighbors. Such corners are dropped, and a polygon's `corners` run counterclockwise from the leftmost, or the lowest of those. So how an outline was written never changes the pieces.
- An outline whose corners are all in line is refused as not simple. A polygon can't have holes.
- Faults are reported in this order: wrong usage of the demo, a fault in my outline, one in the width W, unequal areas, and last the piece limit, whatever that is.
- A refusal's message gives its numbers in full, however long they are. A word that isn't a point is quoted, and cut short after 1,000 bytes.
- A piece that doesn't move has a shift by (0, 0).
- The ordinary cut doesn't join neighboring pieces, even if they move together, so a square takes 4 pieces to become itself.
- In the demo, W is the argument straight after `--width`, even if it's negative. If that's one of the demo's options, W is missing, and I get the usage line. `--square` may be repeated, as `--puzzle` and `--svg` may.
