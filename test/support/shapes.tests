// This is for tests only. In shapes.stet, a thorough run would feed it damaged text, and report the
// panic.
pub fn points(text: Str) -> List<Point> {
  text.words().map(word => Point.parse(word) else panic("not a point: {word}"))
}
