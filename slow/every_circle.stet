// Tries every circle of 3 to 100 corners, which takes about five minutes:
//
//     stet build slow/every_circle.stet -o tmp/every_circle && tmp/every_circle

import ../test/support/timing { check_circle }

fn main() {
  for corners in 3..=100 {
    for width in 1..=3 { check_circle(corners, width, most: 5 * corners) }
  }
}
