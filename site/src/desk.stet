// The desk, the wall behind it, and the positions along its edges where a clamp can go.
import json { Json }
import ./arm { Post }
import ./geometry { Point, degree, point }
import ./spans

pub type DeskWidth = Int where spans.desk_width.low <= it <= spans.desk_width.high
pub type DeskDepth = Int where spans.desk_depth.low <= it <= spans.desk_depth.high
pub type WallGap = Int where spans.wall_gap.low <= it <= spans.wall_gap.high

pub data Desk is Json { width: DeskWidth, depth: DeskDepth, wall_gap: WallGap }

// The front edge is the artist's, and takes no clamps.
pub table Edge | label: Str   | measured_from: Str {
  left         | "Left edge"  | "the back"
  back         | "Back edge"  | "the left"
  right        | "Right edge" | "the back"
}

// Clamps go on marks this many millimeters apart, so that every position can be tried.
pub const mark_spacing = 10

// A clamp's foot is round, and stands wholly on the desk with the post at its center.
pub const foot_radius = 50

// A clamp's jaw goes round the desk's edge, and needs this much room beyond it.
pub const jaw_room = 20

pub type Offset = Int where spans.offset.low <= it <= spans.offset.high
pub data Clamp is Json { edge: Edge, offset: Offset }

pub fn Desk.length_of(self, edge: Edge) -> Int {
  if edge == :back { @width } else { @depth }
}

pub fn Desk.takes(self, clamp: Clamp) -> Bool {
  clamp.offset % mark_spacing == 0
    and foot_radius <= clamp.offset <= @length_of(clamp.edge) - foot_radius
}

// A desk still takes a clamp that has no room, so that narrowing the gap moves nothing.
pub fn Desk.has_room_for_jaw(self, edge: Edge) -> Bool { edge != :back or @wall_gap >= jaw_room }

// The nearest mark to an offset along an edge.
pub fn Desk.mark(self, edge: Edge, offset: Int) -> Clamp {
  claim @takes(result) and result.edge == edge
  claim every clamp: Clamp {
    if @takes(clamp) and clamp.edge == edge and clamp.offset == offset { result == clamp }
  }

  last = (@length_of(edge) - foot_radius) / mark_spacing
  nearest = (offset + mark_spacing / 2) / mark_spacing
  Clamp { edge, offset: nearest.clamp(foot_radius / mark_spacing, last) * mark_spacing }
}

// Every mark, an edge at a time, in order of offset.
pub fn Desk.marks(self) -> List<Clamp> {
  claim every clamp: Clamp { result.has(clamp) == @takes(clamp) }

  @marks_on(:left) + @marks_on(:back) + @marks_on(:right)
}

fn Desk.marks_on(self, edge: Edge) -> List<Clamp> {
  claim every clamp: Clamp { result.has(clamp) == (clamp.edge == edge and @takes(clamp)) }

  var marks = List<Clamp>(), offset = foot_radius
  while offset <= @length_of(edge) - foot_radius {
    invariant offset % mark_spacing == 0 and offset >= foot_radius
    invariant every clamp: Clamp {
      marks.has(clamp) == (clamp.edge == edge and @takes(clamp) and clamp.offset < offset)
    }

    marks.push(Clamp { edge, offset })
    offset += mark_spacing
  }

  marks
}

pub fn Desk.nearest_mark(self, to: Point) -> Clamp {
  (x, y) = (to.x.round().to_int_clamped(0, @width), to.y.round().to_int_clamped(0, @depth))
  back = @mark(:back, x)
  side = @mark(if x < @width / 2 { :left } else { :right }, y)
  if @post(side).point().distance(to) < @post(back).point().distance(to) { side } else { back }
}

// An arm's swing is centered on the direction straight in from its edge.
pub fn Desk.post(self, clamp: Clamp) -> Post {
  // A clamp that the desk takes has its whole 100 mm foot on the desk.
  claim if @takes(clamp) {
    50 <= result.x <= @width - 50 and 50 <= result.y <= @depth - 50
  }

  match clamp.edge {
    :left => Post { x: foot_radius, y: clamp.offset, heading: -90 * degree }
    :back => Post { x: clamp.offset, y: foot_radius }
    :right => Post { x: @width - foot_radius, y: clamp.offset, heading: 90 * degree }
  }
}

// How far round the three edges an offset is, from the desk's front left corner.
pub fn Desk.unrolled(self, edge: Edge, offset: Int) -> Int {
  match edge {
    :left => @depth - offset
    :back => @depth + offset
    :right => @depth + @width + offset
  }
}

// The artist sits at the middle of the front edge, with their eyes a little outside it.
pub fn Desk.eyes(self) -> Point { point(@width / 2, @depth + 130) }
