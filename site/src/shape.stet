// The room that a thing takes up on the plan, and where two things touch.
import ./geometry { Point }

// All that's within `radius` of a path. A solid shape also has what its path encloses.
pub type Shape { path: List<Point>, radius: F64, is_solid: Bool, low: Point, high: Point }

pub fn thick_line(path: List<Point>, radius: F64) -> Shape { bounded(path, radius, false) }

// The corners go clockwise round a convex outline.
pub fn polygon(corners: List<Point>) -> Shape { bounded(corners + [corners[0]], 0.0, true) }

fn bounded(take path: List<Point>, radius: F64, is_solid: Bool) -> Shape {
  var low = path[0], high = path[0]
  for corner in path {
    low = Point { x: min(low.x, corner.x - radius), y: min(low.y, corner.y - radius) }
    high = Point { x: max(high.x, corner.x + radius), y: max(high.y, corner.y + radius) }
  }

  Shape { path, radius, is_solid, low, high }
}

// The point that's closest to the wall, or farthest into it.
pub fn Shape.rearmost(self) -> Point {
  corner = @path.min_by(it => it.y) else panic("a shape has a path")
  Point { x: corner.x, y: @low.y }
}

// A point where the two shapes touch, if they do.
pub fn Shape.contact(self, other: Shape) -> Point? {
  if @high.x < other.low.x or other.high.x < @low.x { return none }
  if @high.y < other.low.y or other.high.y < @low.y { return none }

  for i in 1..@path.size {
    for j in 1..other.path.size {
      if @segment(i).contact(other.segment(j), @radius + other.radius) is some(at) { return at }
    }
  }

  if @encloses(other.path[0]) { return other.path[0] }
  if other.encloses(@path[0]) { @path[0] } else { none }
}

fn Shape.segment(self, end: Int) -> Segment { Segment { from: @path[end - 1], to: @path[end] } }

fn Shape.encloses(self, point: Point) -> Bool {
  @is_solid and (@path.size - 1).all_below(i => @segment(i + 1).side_of(point) > 0.0)
}

data Segment { from: Point, to: Point }

// This is positive to the segment's right, and grows with the distance from its line.
fn Segment.side_of(self, point: Point) -> F64 {
  (@to.x - @from.x) * (point.y - @from.y) - (@to.y - @from.y) * (point.x - @from.x)
}

// Two segments that don't cross are closest at an end of one of them.
fn Segment.contact(self, other: Segment, gap: F64) -> Point? {
  if are_separated(@from.x, @to.x, other.from.x, other.to.x, gap) { return none }
  if are_separated(@from.y, @to.y, other.from.y, other.to.y, gap) { return none }

  @crossing(other)
    else @near(other.from, gap)
    else @near(other.to, gap)
    else other.near(@from, gap)
    else other.near(@to, gap)
}

// Whether more than `gap` lies between the span from a to b and the one from c to d. A survey tests
// thousands of segments at each move of a drag, and this rules most of them out cheaply.
fn are_separated(a: F64, b: F64, c: F64, d: F64, gap: F64) -> Bool {
  max(a, b) + gap < min(c, d) or max(c, d) + gap < min(a, b)
}

// The margin keeps rounding from making a crossing out of two segments on one line.
fn Segment.crossing(self, other: Segment) -> Point? {
  (before, after) = (other.side_of(@from), other.side_of(@to))
  if before * after > -1e-6 or @side_of(other.from) * @side_of(other.to) > -1e-6 { return none }
  @from + (@to - @from) * (before / (before - after))
}

// If `point` is within `gap` of the segment, this is halfway between the two.
fn Segment.near(self, point: Point, gap: F64) -> Point? {
  run = @to - @from
  share = ((point.x - @from.x) * run.x + (point.y - @from.y) * run.y) / @to.squared_distance(@from)
  nearest = @from + run * share.clamp(0.0, 1.0)
  if nearest.distance(point) <= gap + 1e-3 { (nearest + point) / 2.0 } else { none }
}
