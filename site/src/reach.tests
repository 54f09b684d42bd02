const plain_arm = Arm { upper: 300, forearm: 400, weight_limit: 9.00 }
const origin = Post { x: 0, y: 0 }

fn poses(arm: Arm, place: Place) -> List<Pose> { solutions(arm, origin, place).map(it => it.pose) }

test "links of 300 and 400 mm span 500 mm with the elbow square, to either side" {
  expect poses(plain_arm, Place { x: 0, y: 580 }) == [
    Pose { swing: -5313, elbow: 9000, swivel: -3687 },
    Pose { swing: 5313, elbow: -9000, swivel: 3687 },
  ]
}

expect poses(plain_arm, Place { x: 0, y: 580, bend: :counterclockwise })[0].elbow == -9000

test "an arm reaches as far as its three links, and no farther" {
  expect poses(plain_arm, Place { x: 0, y: 780 }).has(Pose {})
  expect poses(plain_arm, Place { x: 0, y: 782 }).is_empty()
}

test "each joint's limit can put a place out of reach" {
  place = Place { x: 0, y: 580 }
  expect poses(Arm { ..plain_arm, swing_limit: 54, elbow_limit: 90, swivel_limit: 37 }, place).size
    == 2
  expect poses(Arm { ..plain_arm, swing_limit: 52 }, place).is_empty()
  expect poses(Arm { ..plain_arm, elbow_limit: 89 }, place).is_empty()
  expect poses(Arm { ..plain_arm, swivel_limit: 36 }, place).is_empty()
}

test "an arm straightens toward a place that's too far" {
  linkage = closest(plain_arm, origin, Place { x: 600, y: 880 })
  expect linkage.plate.distance(point(420, 640)) < 1.0
  expect linkage.facing() == 0
}

type Swing = Int where -170 <= it <= 170
type ElbowAngle = Int where 20 <= it <= 150
type Swivel = Int where -85 <= it <= 85

test "the solver finds a pose again from where it put the screen" (
  swing: Swing,
  bend: ElbowAngle,
  swivel: Swivel,
  is_mirrored: Bool,
) {
  elbow = if is_mirrored { -bend } else { bend }
  pose = Pose { swing: swing * degree, elbow: elbow * degree, swivel: swivel * degree }
  post = Post { x: 200, y: 50, heading: each(0, 90, -90) * degree }
  posed = Linkage(plain_arm, post, pose)
  turn = Turn.of(posed.facing() / degree) else return
  (x, y) = (posed.plate.x.round().to_int_clamped(), posed.plate.y.round().to_int_clamped())
  found = solutions(plain_arm, post, Place { x, y, turn })
  expect found.any(it => it.elbow.distance(posed.elbow) < 5.0)
}

test "the closest pose is no worse than a straight arm" (arm: Arm, post: Post, place: Place) {
  straight = Linkage(arm, post, facing_pose(post, place, 0, 0))
  expect miss(closest(arm, post, place), place) <= miss(straight, place)
}
