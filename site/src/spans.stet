// The numbers that each measurement may take. Its type keeps it to these, and its field quotes
// them.

pub data Span { low: Int, high: Int, unit: Literal = "mm" }

pub const desk_width = Span { low: 600, high: 3000 }
pub const desk_depth = Span { low: 400, high: 1500 }
pub const wall_gap = Span { low: 0, high: 1000 }
pub const offset = Span { low: 0, high: desk_width.high }
pub const coordinate = Span { low: -5000, high: 5000 }
pub const panel_size = Span { low: 100, high: 1500 }
pub const link_length = Span { low: 50, high: 800 }
pub const head_length = Span { low: 40, high: 250 }
pub const joint_limit = Span { low: 0, high: 180, unit: "±°" }
pub const turn = Span { low: -90, high: 90, unit: "°" }
pub const tilt = Span { low: 0, high: 90, unit: "°" }
