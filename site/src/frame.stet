// The part of the room that a drawing shows.
import ./geometry { Point }
import ./plan { Plan }

pub data Frame { left: Int, top: Int, right: Int, bottom: Int }

pub const wall_thickness = 70

// A screen's plate is always at least this far inside the frame, where it can be picked up.
const plate_margin = 60

// It holds the desk, the wall, the artist and every arrangement's places.
pub fn Frame.new(plan: Plan) -> Frame {
  desk = plan.desk
  var frame = Frame {
    left: -200,
    top: min(-desk.wall_gap - wall_thickness, -150),
    right: desk.width + 200,
    bottom: desk.depth + 250,
  }

  for place in plan.arrangements.flat_map(it => it.places) {
    frame.left = min(frame.left, place.x - plate_margin)
    frame.top = min(frame.top, place.y - plate_margin)
    frame.right = max(frame.right, place.x + plate_margin)
    frame.bottom = max(frame.bottom, place.y + plate_margin)
  }

  frame
}

pub fn Frame.width(self) -> Int { @right - @left }
pub fn Frame.height(self) -> Int { @bottom - @top }

// Words grow with the frame, so that they look the same size on any desk.
pub fn Frame.font_size(self) -> Int { max(@width() / 72, @height() / 44) }

// The nearest point at which a plate fits in the frame, so that a drag never makes it grow.
pub fn Frame.confine(self, plate: Point) -> (Int, Int) {
  (
    plate.x.round().to_int_clamped(@left + plate_margin, @right - plate_margin),
    plate.y.round().to_int_clamped(@top + plate_margin, @bottom - plate_margin),
  )
}

// The point that's drawn at a pixel of a box, which shows the whole frame in its middle.
pub fn Frame.point_at(self, pixel: Point, box: Point) -> Point {
  scale = max(F64(@width()) / box.x, F64(@height()) / box.y)
  middle = Point { x: F64(@left + @right), y: F64(@top + @bottom) } / 2.0
  middle + (pixel - box / 2.0) * scale
}
