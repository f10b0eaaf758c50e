# Notes

## Open questions
- SPEC.md speaks of "the piece limit" and gives no number. Here the caller chooses it, and it's 10,000 if they don't.
- SPEC.md doesn't ask for the fewest pieces. The package tries to keep them few, but a shape with a very thin or very small part can exceed the limit even though some other method would need only a few. An L whose arms are 10,000 times as long as they're wide exceeds it on the way to its own half turn, where one piece would do. Should a shape that's only shifted or turned keep its triangles whole, and should neighbors that move together be joined? Both would depart from SPEC.md's method, so neither is done.
- SPEC.md sets no time. Shapes with few corners are cut in up to 25 ways, to keep the one with the fewest pieces, so a thin L with 15-digit corners takes 40 seconds for 7,500 pieces. Would you rather have more pieces sooner?

## Rules that must always hold
1. The pieces cover each of my two shapes exactly, with no gap, no overlap and nothing sticking out.
2. One shift or one half turn, the one that I'm given, carries each piece from its place in the first shape to its place in the second.
3. Every piece is convex, and none has zero area.
4. Shapes of unequal area are refused, and I'm told the exact difference. Shapes of equal area are never refused for their area.
5. I never get more pieces than my limit. If it takes more, I get a failure that says so, and no pieces.
6. An outline that crosses or touches itself is refused, and every simple polygon is accepted.
7. Nothing is rounded, however large or fine my numbers are.

## Other rules
- A corner may be repeated straight after itself, or at the end to close the outline, and may lie straight between its neighbors. Such corners are dropped. A polygon's `corners` run counterclockwise from the leftmost, and from the lowest of those if there's a tie.
- An outline whose corners are all in line is refused as not simple. A polygon can't have holes.
- Unequal areas are reported before the piece limit, whatever the limit is.
- A refusal's message gives its numbers in full, however long they are. A word that isn't a point is quoted, and cut short after 1,000 bytes.
- The same two shapes always give the same pieces, however their outlines were written, and under any limit that lets them through.
- A piece that doesn't move has a shift by (0, 0).
- Neighboring pieces aren't joined, even if they move together, so a square takes 4 pieces to become itself.
