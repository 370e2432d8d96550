// An SVG path through points that go from left to right. It's level at both ends, and never strays
// above or below the two points that it's between, where a swimmer might be.
pub fn curve(points: [(F64, F64)]) -> Text {
  var path = "M {points[0].0} {points[0].1}"
  for step in 1..points.size {
    (from_x, from_y) = points[step - 1]
    (x, y) = points[step]
    halfway = (from_x + x) / 2.0
    leaving = from_y + rise_at(points, step - 1) / 2.0
    arriving = y - rise_at(points, step) / 2.0
    path.add(" C {halfway} {leaving} {halfway} {arriving} {x} {y}")
  }

  path
}

// The gentler of the slopes on either side of a point, or level if the path turns there.
fn rise_at(points: [(F64, F64)], at: Int) -> F64 {
  if at == 0 or at == points.size - 1 { return 0.0 }
  before = points[at].1 - points[at - 1].1
  after = points[at + 1].1 - points[at].1
  if before * after <= 0.0 { return 0.0 }
  if before.abs() < after.abs() { before } else { after }
}

expect rise_at([(0.0, 0.0), (1.0, 6.0), (2.0, 8.0)], 1) == 2.0
expect rise_at([(0.0, 0.0), (1.0, 6.0), (2.0, 1.0)], 1) == 0.0
