# Reviews

## 2027-01-09, at 53a23e7
Times are for the demo, as `stet build` makes it.

### What I tried
- 4,800 random pairs of equal area, judged by a separate exact checker: each of the five promises, figures from squared paper, irregular shapes, and mirrored, slanted and 20-digit ones. No puzzle cut was wrong, broke a promise, left two pieces that could be joined, or had more than the ordinary cut. Neither cut panicked.
- 3,000 small outlines, simple or not, with `--width`. Just the simple ones were accepted, and each gave the same pieces as its reversed outline with the rectangle typed.
- `--square` on 400 areas of up to 600 digits that are squares or just miss, 33 ways to write W, and misused options.
- From a program that imports the package: limits from 0 to 2^56, made shapes as the first shape, and corners at the ends of Int's range.
- Times on circles, curves, combs, saws and zigzags, which found the bug below.

### Bug: the puzzle cut takes minutes on a small zigzag, and breaks its five seconds
This cuts a zigzag band of 20 corners into the same band, given a quarter turn:

    tmp/demo --puzzle \
      "0,0 1,9 2,0 3,9 4,0 5,9 6,0 7,9 8,0 9,9 9,12 8,3 7,12 6,3 5,12 4,3 3,12 2,3 1,12 0,3" \
      "0,0 -9,1 0,2 -9,3 0,4 -9,5 0,6 -9,7 0,8 -9,9 -12,9 -3,8 -12,7 -3,6 -12,5 -3,4 -12,3 -3,2 -12,1 -3,0"

**The right answer** comes within about five seconds. The ordinary cut takes under 0.1 s here, and NOTES.md allows the puzzle cut five seconds more for up to 20 corners and short numbers. README.md says about two, and that large shapes take little longer than in the ordinary cut.

**It took** 8.3 s, in each of three runs on an idle machine, and a few more corners make that minutes. Each band below has the corners (i, h × (i mod 2)) for i from 0 to k − 1, and then the same ones raised by t, in reverse. The second shape has (−y, x) for each (x, y).

| Corners | k, h, t | `cut` | `puzzle_cut` |
|-:|-|-|-|
| 20 | 10, 9, 3 | 1,384 pieces in under 0.1 s | 1,330 in 8.3 s |
| 32 | 16, 15, 5 | 4,728 in 0.1 s | 4,429 in 66 s |
| 40 | 20, 20, 10 | 5,682 in 0.1 s | 4,750 in 64 s |
| 60 | 30, 30, 15 | refused for the limit in 0.1 s | no answer when I stopped it after 9 minutes |
| 62 | 31, 30, 15 | refused for the limit in 0.1 s | refused for the limit in 0.1 s |

It isn't only zigzags. A comb of 15 teeth in a 29 by 29 square, whose teeth, gaps and spine are 1 wide, takes 20 s to become its quarter turn, against 0.1 s for `cut`.

### For the owner to decide
Both are gaps that the pages already name.

- **The puzzle cut can refuse a shape that a plain cut brings well under the limit.** The band with k = 1,500 and h = t = 1 is refused with `--puzzle --width 1499`, for more than 10,000 pieces. Cutting along y = 1 and sliding the peaks down takes 1,500. Shorter bands show the same drop in quality: 100 corners take 50 pieces, but 122 take 416. Is that good enough for long outlines?
- **`--square` refuses the cross of five squares,** a classic lesson, since its upright square has no exact corners. The message doesn't say that a slanted one would work. This is the open question in NOTES.md.

## 2027-01-09, a second review, at d5939b4
**I found no new bug.** The one above is still open: its zigzag of 20 corners took 7.3 s.

### What I tried
- 20,600 pairs that aim at the puzzle cut's panics, with its search shortened to a sixtieth, and judged by the package's own tiling check. They had numbers at the edge of the search's grid (2^52 to 2^57), polyominoes of up to 90 squares, shapes that differ by a few slid corners, and shapes on either side of 24 corners. None panicked or was wrong. 1,800 were refused for the limit, all among the needles with extreme numbers.
- Promises 2 to 5 on a sweep of small whole sizes, ties included, in both directions, and also sheared and stretched by up to 10^20. All 6,600 cuts kept them with no search at all.
- 4,600 pairs built from a known answer, by sliding a notch from one side to the other, with numbers of up to 13 digits. Each took at most 4 pieces, either way.
- The five seconds, on 2,000 shapes cut to or from a triangle or a four-sided shape. The puzzle cut took at most 1.8 s longer, and never gave more pieces. In a sample, a limit of exactly its pieces passed, and one fewer failed.
- 13,700 pairs of thin shapes under a limit of 1,000. Those that fitted took as many pieces, and little longer, under a limit of 10^9.
- Spirals, combs, stairs, gears and stars of 10,000 corners, given a half turn. The slowest was the star, at 5.5 s.
- 40 puzzle cuts in a development build, with each outline started elsewhere and padded with straight and repeated corners. The pieces were the same. I didn't try another processor, or a JavaScript build.
- `--svg` at sizes from 10^-2000 to 10^2000 and far from the origin, which gave the same picture each time. Refusals with 120,000 digits, 23 oddly written outlines, and output to a full disk, which is reported.
- From a program that imports the package: eight puzzle cuts at once, pieces fed back in as shapes, and `to_float` against Python on 20,000 fractions, with ties, overflow and underflow.

### For the owner to decide
- **The puzzle cut stops helping a round shape at 25 corners.** Cutting a circle into a rectangle is a common lesson. Take the regular polygon with the corners (cos 2πi/n, sin 2πi/n), to three decimal places, and `--width 2`. No promise covers it, but README.md only warns of this from about 100 corners. Is that good enough?

  | Corners | `cut` | `puzzle_cut` |
  |-:|-:|-:|
  | 24 | 410 | 78 |
  | 25 | 389 | 389 |
  | 36 | 631 | 631 |

- **A refusal can take nearly three minutes,** where README.md says "a minute or two". The hourglass with the corners (i, i × (5000 − i) / 5000² − 1) for i from 0 to 4,999, and then their mirror images in the x axis, in reverse, took 170 s on an idle machine to be refused for the limit by `cut`. The second shape was its rectangle of width 92. You've settled that the limit doesn't bound time, so I don't count it as a bug.
