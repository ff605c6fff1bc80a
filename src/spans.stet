// How far some corners reach in one direction.
import ./model { Point }

// The direction is a unit vector, and `low` and `high` are the first and last corners along it.
pub data Span { direction: Point, low: Point, high: Point }

pub fn span_of(corners: [Point], direction: Point) -> Span {
  var span = Span { direction, low: corners[0], high: corners[0] }, least = 0.0, most = 0.0
  for corner in corners {
    height = (corner - corners[0]).dot(direction)
    if height < least { (span.low, least) = (corner, height) }
    if height > most { (span.high, most) = (corner, height) }
  }

  span
}

pub fn Span.size(self) -> F64 { (@high - @low).dot(@direction) }

// Slides a point along the span, to halfway between its ends.
pub fn Span.centered(self, point: Point) -> Point {
  point + @direction * ((@low - point).dot(@direction) + @size() / 2.0)
}
