// Why a lane between two segments keeps all their points apart, in spite of rounding.
part of shape

// Puts a number in place of the sum of two radii.
pub proof fn gap_is(one: Shape, other: Shape, gap: F64) {
  require one.radius + other.radius == gap
  claim if paths_are_apart(one.path, other.path, one.radius + other.radius) {
    paths_are_apart(one.path, other.path, gap)
  }

  sum = one.radius + other.radius
  prove gap * gap <= sum * sum
  prove every first: Segment {
    every second: Segment {
      if are_apart(first, second, sum) { are_apart(first, second, gap) }
    }
  }
}

proof fn boxes_keep_apart(one: Shape, other: Shape) {
  require one.box_misses(other)
  claim paths_are_apart(one.path, other.path, one.radius + other.radius)

  gap = one.radius + other.radius
  prove every i in 1..one.path.size {
    every j in 1..other.path.size { are_apart(one.segment(i), other.segment(j), gap) }
  } by {
    (first, second) = (one.segment(i), other.segment(j))
    boxed_segments_miss(first, one, second, other)
    square_lane_keeps_apart(first, second, gap + 9e-4, gap)
  }
}

proof fn box_keeps_segment_away(segment: Segment, radius: F64, shape: Shape) {
  require is_on_plan(segment), 0.0 <= radius <= 50.0
  require segment.box_misses(shape.diagonal(), radius + margin)
  claim every j in 1..shape.path.size {
    are_apart(segment, shape.segment(j), radius + shape.radius)
  }

  gap = radius + shape.radius
  prove every j in 1..shape.path.size { are_apart(segment, shape.segment(j), gap) } by {
    boxed_segment_misses(segment, radius, shape.segment(j), shape)
    square_lane_keeps_apart(segment, shape.segment(j), gap + 9e-4, gap)
  }
}

spec fn is_in_box(segment: Segment, shape: Shape) -> Bool {
  is_on_plan(segment)
    and is_boxed(segment.from, shape.radius, shape.low, shape.high)
    and is_boxed(segment.to, shape.radius, shape.low, shape.high)
}

proof fn boxed_segments_miss(first: Segment, one: Shape, second: Segment, other: Shape) {
  require is_in_box(first, one), is_in_box(second, other), one.box_misses(other)
  claim first.box_misses(second, one.radius + other.radius + 9e-4)
}

proof fn boxed_segment_misses(first: Segment, radius: F64, second: Segment, shape: Shape) {
  require is_on_plan(first), 0.0 <= radius <= 50.0, is_in_box(second, shape)
  require first.box_misses(shape.diagonal(), radius + margin)
  claim first.box_misses(second, radius + shape.radius + 9e-4)
}

// A lane that runs along the desk or across it.
proof fn square_lane_keeps_apart(one: Segment, other: Segment, width: F64, gap: F64) {
  require is_on_plan(one), is_on_plan(other), 0.0 <= gap <= 100.0, gap + 8e-4 <= width <= 101.0
  require one.box_misses(other, width)
  claim are_apart(one, other, gap)

  if max(one.from.x, one.to.x) + width < min(other.from.x, other.to.x) {
    lane_keeps_apart(one, other, Point { x: 1.0 }, gap + 7e-4, gap)
  } else if max(other.from.x, other.to.x) + width < min(one.from.x, one.to.x) {
    lane_keeps_apart(one, other, Point { x: -1.0 }, gap + 7e-4, gap)
  } else if max(one.from.y, one.to.y) + width < min(other.from.y, other.to.y) {
    lane_keeps_apart(one, other, Point { y: 1.0 }, gap + 7e-4, gap)
  } else {
    lane_keeps_apart(one, other, Point { y: -1.0 }, gap + 7e-4, gap)
  }
}

proof fn lane_keeps_apart(one: Segment, other: Segment, across: Point, width: F64, gap: F64) {
  require is_on_plan(one), is_on_plan(other), 0.0 <= gap <= 100.0, gap + 6e-4 <= width <= 101.0
  require one.has_lane_to(other, across, width)
  claim are_apart(one, other, gap)

  prove every here: Fraction {
    every there: Fraction {
      point_on(one, here).squared_distance(point_on(other, there)) > gap * gap
    }
  } by {
    lies_between_ends(one, here, across)
    lies_between_ends(other, there, across)
    is_no_nearer_than_across(point_on(one, here), point_on(other, there), across, gap)
  }
}

proof fn lies_between_ends(segment: Segment, fraction: Fraction, across: Point) {
  require is_on_plan(segment), across.is_unit()

  spec (from, to) = (segment.from.dot(across), segment.to.dot(across))
  claim min(from, to) - 1e-6 <= point_on(segment, fraction).dot(across) <= max(from, to) + 1e-6
  claim point_on(segment, fraction).is_within(30_001.0)
}

// This is Pythagoras: the distance squared is the square across the lane plus the square along it.
proof fn is_no_nearer_than_across(here: Point, there: Point, across: Point, gap: F64) {
  require here.is_within(30_001.0), there.is_within(30_001.0), across.is_unit(), 0.0 <= gap <= 100.0
  require there.dot(across) - here.dot(across) >= gap + 5e-4
  claim here.squared_distance(there) > gap * gap

  (x, y) = (here.x - there.x, here.y - there.y)
  if x.abs() <= 101.0 and y.abs() <= 101.0 {
    (over, along) = (x * across.x + y * across.y, x * across.y - y * across.x)
    prove over <= -gap - 4e-4
    prove over * over >= gap * gap + 1e-7
    prove along * along >= 0.0
    prove (over * over + along * along - (x * x + y * y)).abs() <= 5e-8
  }
}
