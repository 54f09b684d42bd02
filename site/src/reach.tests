import random
import ./fixtures { back_post, plain_arm }
import ./odd_arms { odd_arm, odd_pose }

const origin = Post { x: 0, y: 0 }

fn poses(arm: Arm, place: Place) -> List<Pose> { solutions(arm, origin, place).map(it => it.pose) }

test "links of 300 and 400 mm span 500 mm with the elbow square, to either side" {
  expect poses(plain_arm, Place { x: 0, y: 580 }) == [
    Pose { swing: -5313, elbow: 9000, swivel: -3687 },
    Pose { swing: 5313, elbow: -9000, swivel: 3687 },
  ]
}

expect poses(plain_arm, Place { x: 0, y: 580, bend: :counterclockwise })[0].elbow == -9000

test "an arm reaches as far as its three links, and no farther" {
  expect poses(plain_arm, Place { x: 0, y: 780 }).has(Pose {})
  expect poses(plain_arm, Place { x: 0, y: 782 }).is_empty()
}

test "each joint's limit can put a place out of reach" {
  place = Place { x: 0, y: 580 }
  expect poses(Arm { ..plain_arm, swing_limit: 54, elbow_limit: 90, swivel_limit: 37 }, place).size
    == 2
  expect poses(Arm { ..plain_arm, swing_limit: 52 }, place).is_empty()
  expect poses(Arm { ..plain_arm, elbow_limit: 89 }, place).is_empty()
  expect poses(Arm { ..plain_arm, swivel_limit: 36 }, place).is_empty()
}

type Swing = Int where -170 <= it <= 170
type ElbowAngle = Int where 20 <= it <= 150
type Swivel = Int where -85 <= it <= 85

test "the solver finds a pose again from where it put the screen" (
  swing: Swing,
  bend: ElbowAngle,
  swivel: Swivel,
  is_mirrored: Bool,
) {
  elbow = if is_mirrored { -bend } else { bend }
  pose = Pose { swing: swing * degree, elbow: elbow * degree, swivel: swivel * degree }
  post = Post { x: 200, y: 50, heading: each(0, 90, -90) * degree }
  posed = Linkage(plain_arm, post, pose)
  turn = Turn.of(posed.facing() / degree) else return
  (x, y) = (posed.plate.x.round().to_int_clamped(), posed.plate.y.round().to_int_clamped())
  found = solutions(plain_arm, post, Place { x, y, turn })
  expect found.any(it => it.elbow.distance(posed.elbow) < 5.0)
}

// The exact pose swings 53.13°. From 53°, the wrist's place is 399.3 mm from the elbow.
test "a place is in reach if the swing's stop leaves the arm 0.7 mm from it" {
  place = Place { x: 1000, y: 630 }
  found = solutions(Arm { ..plain_arm, swing_limit: 53 }, back_post, place)
  expect found.map(it => Int(it.pose.swing)) == [-53 * degree, 53 * degree]
  expect found.map(it => it.plate.distance(place.point()).round_to(1)) == [0.7, 0.7]
}

test "an arm that's folded back onto its post takes a swing that its limit allows" {
  arm = Arm {
    ..plain_arm,
    forearm: 300,
    head: 100,
    swing_limit: 45,
    elbow_limit: 180,
    swivel_limit: each(180, 135),
  }

  place = Place { x: 1000, y: 150 }
  expect solutions(arm, back_post, place).any(it => it.plate.distance(place.point()) < 1e-6)
  expect solutions(Arm { ..arm, swivel_limit: 134 }, back_post, place).is_empty()
}

// Angles are whole hundredths of a degree, so the last hundredth of a millimeter can go either way.
test "if any pose comes within 0.99 mm of a place, one is found with the same bend" (seed: u32) {
  var rng = random.new(seed)
  for _ in 0..200 {
    arm = odd_arm(edit rng)
    post = Post { ..back_post, heading: rng.between(-1, 1) * 90 * degree }
    posed = Linkage(arm, post, odd_pose(edit rng, arm))
    turn = Turn.of(posed.facing() / degree) else continue
    if turn * degree != posed.facing() { continue }

    (left, back) = (Int(posed.plate.x.floor()), Int(posed.plate.y.floor()))
    for (x, y) in [(left, back), (left + 1, back), (left, back + 1), (left + 1, back + 1)] {
      if posed.plate.distance(point(x, y)) > 0.99 { continue }
      found = solutions(arm, post, Place { x, y, turn })
      expect found.any(it => it.pose.elbow * posed.pose.elbow >= 0)
    }
  }
}
