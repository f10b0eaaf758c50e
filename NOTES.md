# Notes

## Open questions
- SPEC.md speaks of "the piece limit" and gives no number. Here the caller chooses it, and it's 10,000 if they don't.
- SPEC.md doesn't ask for the fewest pieces. The package tries to keep them few, but a shape with a very thin or very small part can exceed the limit even though some other method would need only a few.

## Rules that must always hold
1. The pieces cover each of my two shapes exactly, with no gap, no overlap and nothing sticking out.
2. One shift or one half turn, the one that I'm given, carries each piece from its place in the first shape to its place in the second.
3. Every piece is convex, and none has zero area.
4. Shapes of unequal area are refused, and I'm told the exact difference. Shapes of equal area are never refused for their area.
5. I never get more pieces than my limit. If it takes more, I get a failure that says so, and no pieces.
6. An outline that crosses or touches itself is refused, and every simple polygon is accepted.
7. Nothing is rounded, however large or fine my numbers are.
