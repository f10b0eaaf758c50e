fn reread(text: Str) -> Text? { Point.parse(text).map(point => "{point}") }

test reread {
  "3,-0.5" => "(3, -1/2)"
  "3"      => none
  "3,"     => none
  "1,2,3"  => none
}

test turn {
  Point(0, 0), Point(2, 0), Point(5, 1)  => 1
  Point(0, 0), Point(2, 0), Point(5, -1) => -1
  Point(1, 1), Point(2, 3), Point(0, -1) => 0
}
