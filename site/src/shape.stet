// The room that a thing takes up on the plan, and where two things touch.
import ./geometry { Point }

part proofs/shape

// Things that are this close count as touching, which leaves room for rounding.
const margin = 1e-3

// All that's within `radius` of a path. A solid shape also has what its path encloses.
pub type Shape {
  pub readonly path: List<Point>,
  pub readonly radius: F64,
  is_solid: Bool,
  low: Point,
  high: Point,
}
  claim @path.size >= 2 and 0.0 <= @radius <= 50.0
  claim every corner in @path { corner.is_within(10_000.0) }
  // The box from `low` to `high` holds the whole shape, and the shape touches its back.
  claim every corner in @path { is_boxed(corner, @radius, @low, @high) }
  claim @low.is_within(10_050.0) and @high.is_within(10_050.0)
  claim any corner in @path { @low.y == corner.y - @radius }

spec fn is_boxed(center: Point, radius: F64, low: Point, high: Point) -> Bool {
  low.x <= center.x - radius
    and low.y <= center.y - radius
    and center.x + radius <= high.x
    and center.y + radius <= high.y
}

pub fn thick_line(path: List<Point>, radius: F64) -> Shape { bounded(path, radius, false) }

pub fn disk(center: Point, radius: F64) -> Shape { bounded([center, center], radius, false) }

// The corners go clockwise round a convex outline.
pub fn polygon(corners: List<Point>) -> Shape { bounded(corners + [corners[0]], 0.0, true) }

fn bounded(take path: List<Point>, radius: F64, is_solid: Bool) -> Shape {
  require path.size >= 2, 0.0 <= radius <= 50.0
  require every corner in path { corner.is_within(10_000.0) }
  claim identical(result.path, old path) and identical(result.radius, radius)

  var low = path[0] - radius, high = path[0] + radius
  for done, corner in path {
    invariant low.is_within(10_050.0) and high.is_within(10_050.0)
    invariant every earlier in path[..done] { is_boxed(earlier, radius, low, high) }
    invariant any rear in path { low.y == rear.y - radius }

    low = Point { x: min(low.x, corner.x - radius), y: min(low.y, corner.y - radius) }
    high = Point { x: max(high.x, corner.x + radius), y: max(high.y, corner.y + radius) }
  }

  Shape { path, radius, is_solid, low, high }
}

// The point that's closest to the wall, or farthest into it.
pub fn Shape.rearmost(self) -> Point {
  claim every corner in @path { result.y <= corner.y - @radius }
  claim any corner in @path { result.y == corner.y - @radius }

  var rear = @path[0]
  for corner in @path {
    if corner.y < rear.y { rear = corner }
  }

  Point { x: rear.x, y: @low.y }
}

// Every point along one path is more than `gap` from every point along the other.
pub spec fn paths_are_apart(one: [Point], other: [Point], gap: F64) -> Bool {
  opaque

  every i in 1..one.size {
    every j in 1..other.size {
      are_apart(
        Segment { from: one[i - 1], to: one[i] },
        Segment { from: other[j - 1], to: other[j] },
        gap,
      )
    }
  }
}

// How far along a segment a point is. Only the claims use it, so no change to the code can narrow
// it.
type Fraction = F64 where 0.0 <= it <= 1.0

spec fn are_apart(one: Segment, other: Segment, gap: F64) -> Bool {
  opaque

  every here: Fraction {
    every there: Fraction {
      point_on(one, here).squared_distance(point_on(other, there)) > gap * gap
    }
  }
}

spec fn point_on(segment: Segment, fraction: Fraction) -> Point {
  segment.from + (segment.to - segment.from) * fraction
}

// A point where the two shapes touch, if they do.
pub fn Shape.contact(self, other: Shape) -> Point? {
  claim if result is none { paths_are_apart(@path, other.path, @radius + other.radius) }

  if @box_misses(other) {
    proof boxes_keep_apart(self, other)
    return none
  }

  gap = @radius + other.radius
  for i in 1..@path.size {
    invariant every a in 1..i {
      every b in 1..other.path.size { are_apart(@segment(a), other.segment(b), gap) }
    }

    segment = @segment(i)
    if segment.box_misses(other.diagonal(), @radius + margin) {
      proof box_keeps_segment_away(segment, @radius, other)
      continue
    }

    for j in 1..other.path.size {
      invariant every b in 1..j { are_apart(segment, other.segment(b), gap) }

      if segment.contact(other.segment(j), gap) is some(at) { return at }
    }
  }

  if @encloses(other.path[0]) { return other.path[0] }
  if other.encloses(@path[0]) { @path[0] } else { none }
}

// How far apart two shapes are that don't touch, or `most` if that's less.
pub fn Shape.room_to(self, other: Shape, most: F64) -> F64 {
  if @diagonal().box_misses(other.diagonal(), most) { return most }

  radii = @radius + other.radius
  var least = most + radii
  for i in 1..@path.size {
    segment = @segment(i)
    for j in 1..other.path.size {
      if segment.box_misses(other.segment(j), least) { continue }
      (here, there) = segment.closest_points(other.segment(j))
      least = min(least, here.distance(there))
    }
  }

  least - radii
}

fn Shape.box_misses(self, other: Shape) -> Bool {
  @high.x + margin < other.low.x
    or other.high.x + margin < @low.x
    or @high.y + margin < other.low.y
    or other.high.y + margin < @low.y
}

fn Shape.diagonal(self) -> Segment { Segment { from: @low, to: @high } }
fn Shape.segment(self, end: Int) -> Segment { Segment { from: @path[end - 1], to: @path[end] } }

fn Shape.encloses(self, point: Point) -> Bool {
  @is_solid and (@path.size - 1).all_below(i => @segment(i + 1).side_of(point) > 0.0)
}

data Segment { from: Point, to: Point }

// This is positive to the segment's right, and grows with the distance from its line.
fn Segment.side_of(self, point: Point) -> F64 {
  (@to.x - @from.x) * (point.y - @from.y) - (@to.y - @from.y) * (point.x - @from.x)
}

spec fn is_on_plan(segment: Segment) -> Bool {
  segment.from.is_within(10_000.0) and segment.to.is_within(10_000.0)
}

// Two segments count as touching unless a clear lane is found between them. So a slip in looking
// for the lane could raise a false alarm, but couldn't hide a clash.
fn Segment.contact(self, other: Segment, gap: F64) -> Point? {
  proved require is_on_plan(self) and is_on_plan(other) and 0.0 <= gap <= 100.0
  claim if result is none { are_apart(self, other, gap) }

  if @box_misses(other, gap + margin) {
    proof square_lane_keeps_apart(self, other, gap + margin, gap)
    return none
  }

  if @crossing(other) is some(at) { return at }
  (here, there) = @closest_points(other)
  across = (there - here) / here.distance(there)
  if @has_lane_to(other, across, gap + margin) {
    proof lane_keeps_apart(self, other, across, gap + margin, gap)
    return none
  }

  (here + there) / 2.0
}

// Whether all of the other segment is more than `width` beyond all of this one, going `across`.
fn Segment.has_lane_to(self, other: Segment, across: Point, width: F64) -> Bool {
  near_side = max(@from.dot(across), @to.dot(across))
  far_side = min(other.from.dot(across), other.to.dot(across))
  across.is_unit() and near_side + width < far_side
}

// A survey tests thousands of segments at each move of a drag, and this rules most out cheaply.
fn Segment.box_misses(self, other: Segment, gap: F64) -> Bool {
  are_separated(@from.x, @to.x, other.from.x, other.to.x, gap)
    or are_separated(@from.y, @to.y, other.from.y, other.to.y, gap)
}

// Whether more than `gap` lies between the span from a to b and the one from c to d.
fn are_separated(a: F64, b: F64, c: F64, d: F64, gap: F64) -> Bool {
  max(a, b) + gap < min(c, d) or max(c, d) + gap < min(a, b)
}

// The margin keeps rounding from making a crossing out of two segments on one line.
fn Segment.crossing(self, other: Segment) -> Point? {
  (before, after) = (other.side_of(@from), other.side_of(@to))
  if before * after > -1e-6 or @side_of(other.from) * @side_of(other.to) > -1e-6 { return none }
  @from + (@to - @from) * (before / (before - after))
}

// Two segments that don't cross are closest at an end of one of them. This is a drag's busiest
// code, so it builds no list of the four pairs.
fn Segment.closest_points(self, other: Segment) -> (Point, Point) {
  var here = @from, there = other.from, least = F64.infinity()
  for end in 0..4 {
    tip = match end {
      0 => @from
      1 => @to
      2 => other.from
      else => other.to
    }

    foot = if end < 2 { other.nearest(tip) } else { @nearest(tip) }
    squared = tip.squared_distance(foot)
    if squared >= least { continue }
    least = squared
    here = if end < 2 { tip } else { foot }
    there = if end < 2 { foot } else { tip }
  }

  (here, there)
}

fn Segment.nearest(self, point: Point) -> Point {
  (x, y) = (@to.x - @from.x, @to.y - @from.y)
  if x == 0.0 and y == 0.0 { return @from }
  share = (((point.x - @from.x) * x + (point.y - @from.y) * y) / (x * x + y * y)).clamp(0.0, 1.0)
  Point { x: @from.x + x * share, y: @from.y + y * share }
}
