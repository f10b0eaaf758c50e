// Wording that the tests of both the package and the demo expect.

import dissect { Rational }

pub fn square_refusal(area: Rational) -> Text {
  "an upright square of area {area} can't be made exactly, since its side isn't a whole number or a fraction; some areas have a slanted square with exact corners, which you can type instead"
}
