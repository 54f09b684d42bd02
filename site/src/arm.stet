// A monitor arm is three rigid links in a chain. The upper link swings on the clamp's post, the
// forearm bends at the elbow, and the head swivels at the wrist and ends in the screen's plate.
import json { Json }
import ./geometry { Angle, Point, are_apart_by, degree, half_turn, point, wrapped }
import ./spans

pub type LinkLength = Int where spans.link_length.low <= it <= spans.link_length.high
pub type HeadLength = Int where spans.head_length.low <= it <= spans.head_length.high
pub type JointLimit = Int where spans.joint_limit.low <= it <= spans.joint_limit.high
pub type Kilograms = Decimal(2)
pub type Weight = Kilograms where 0.01 <= it <= 99.99
pub type Coordinate = Int where spans.coordinate.low <= it <= spans.coordinate.high

// Each joint's limit is how many degrees it turns to either side of straight.
pub data Arm is Json {
  upper: LinkLength,
  forearm: LinkLength,
  head: HeadLength = 80,
  swing_limit: JointLimit = 180,
  elbow_limit: JointLimit = 160,
  swivel_limit: JointLimit = 90,
  weight_limit: Weight,
}

// How far each joint is turned from straight.
pub data Pose { swing: Angle = 0, elbow: Angle = 0, swivel: Angle = 0 }

// Where an arm's post stands, and the heading of the middle of its swing.
pub data Post { x: Coordinate, y: Coordinate, heading: Angle = 0 }

pub fn Post.point(self) -> Point { point(@x, @y) }

pub spec fn is_within_limits(arm: Arm, pose: Pose) -> Bool {
  pose.swing.abs() <= arm.swing_limit * degree
    and pose.elbow.abs() <= arm.elbow_limit * degree
    and pose.swivel.abs() <= arm.swivel_limit * degree
}

// An arm in a pose. Every arm that the page draws or tests is one of these.
pub type Linkage {
  pub readonly arm: Arm,
  pub readonly post: Post,
  pub readonly pose: Pose,
  pub readonly shoulder: Point,
  pub readonly elbow: Point,
  pub readonly wrist: Point,
  pub readonly plate: Point,
}
  // The arm stays on its post, and its links never stretch.
  claim @shoulder == point(@post.x, @post.y)
  claim are_apart_by(@shoulder, @elbow, @arm.upper)
  claim are_apart_by(@elbow, @wrist, @arm.forearm)
  claim are_apart_by(@wrist, @plate, @arm.head)
  // No joint passes its limit.
  claim is_within_limits(@arm, @pose)

// Turns each joint as far toward `wanted` as its limit allows.
pub fn Linkage.new(arm: Arm, post: Post, wanted: Pose) -> Linkage {
  claim result.arm == arm and result.post == post
  claim if is_within_limits(arm, wanted) { result.pose == wanted }

  pose = Pose {
    swing: stopped_at(wanted.swing, arm.swing_limit),
    elbow: stopped_at(wanted.elbow, arm.elbow_limit),
    swivel: stopped_at(wanted.swivel, arm.swivel_limit),
  }

  shoulder = post.point()
  elbow = shoulder.along(post.heading + pose.swing, arm.upper)
  wrist = elbow.along(post.heading + pose.swing + pose.elbow, arm.forearm)
  plate = wrist.along(post.heading + pose.swing + pose.elbow + pose.swivel, arm.head)
  Linkage { arm, post, pose, shoulder, elbow, wrist, plate }
}

fn stopped_at(angle: Angle, limit: JointLimit) -> Angle {
  angle.clamp(-limit * degree, limit * degree)
}

// The way that the screen faces.
pub fn Linkage.facing(self) -> Angle {
  wrapped(@post.heading + @pose.swing + @pose.elbow + @pose.swivel)
}

// Turns every joint the same share of the way to another pose.
pub fn Linkage.bent_toward(self, pose: Pose, share: F64) -> Linkage {
  Linkage(@arm, @post, Pose {
    swing: blend(@pose.swing, pose.swing, share),
    elbow: blend(@pose.elbow, pose.elbow, share),
    swivel: blend(@pose.swivel, pose.swivel, share),
  })
}

fn blend(from: Angle, to: Angle, share: F64) -> Angle {
  (F64(from) + F64(to - from) * share).round().to_int_clamped(-half_turn, half_turn)
}
