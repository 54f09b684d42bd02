import random { Rng }

const plain_arm = Arm { upper: 300, forearm: 400, weight_limit: 9.00 }
const origin = Post { x: 0, y: 0 }

fn poses(arm: Arm, place: Place) -> List<Pose> { solutions(arm, origin, place).map(it => it.pose) }

test "links of 300 and 400 mm span 500 mm with the elbow square, to either side" {
  expect poses(plain_arm, Place { x: 0, y: 580 }) == [
    Pose { swing: -5313, elbow: 9000, swivel: -3687 },
    Pose { swing: 5313, elbow: -9000, swivel: 3687 },
  ]
}

expect poses(plain_arm, Place { x: 0, y: 580, bend: :counterclockwise })[0].elbow == -9000

test "an arm reaches as far as its three links, and no farther" {
  expect poses(plain_arm, Place { x: 0, y: 780 }).has(Pose {})
  expect poses(plain_arm, Place { x: 0, y: 782 }).is_empty()
}

test "each joint's limit can put a place out of reach" {
  place = Place { x: 0, y: 580 }
  expect poses(Arm { ..plain_arm, swing_limit: 54, elbow_limit: 90, swivel_limit: 37 }, place).size
    == 2
  expect poses(Arm { ..plain_arm, swing_limit: 52 }, place).is_empty()
  expect poses(Arm { ..plain_arm, elbow_limit: 89 }, place).is_empty()
  expect poses(Arm { ..plain_arm, swivel_limit: 36 }, place).is_empty()
}

test "an arm straightens toward a place that's too far" {
  linkage = closest(plain_arm, origin, Place { x: 600, y: 880 })
  expect linkage.plate.distance(point(420, 640)) < 1.0
  expect linkage.facing() == 0
}

type Swing = Int where -170 <= it <= 170
type ElbowAngle = Int where 20 <= it <= 150
type Swivel = Int where -85 <= it <= 85

test "the solver finds a pose again from where it put the screen" (
  swing: Swing,
  bend: ElbowAngle,
  swivel: Swivel,
  is_mirrored: Bool,
) {
  elbow = if is_mirrored { -bend } else { bend }
  pose = Pose { swing: swing * degree, elbow: elbow * degree, swivel: swivel * degree }
  post = Post { x: 200, y: 50, heading: each(0, 90, -90) * degree }
  posed = Linkage(plain_arm, post, pose)
  turn = Turn.of(posed.facing() / degree) else return
  (x, y) = (posed.plate.x.round().to_int_clamped(), posed.plate.y.round().to_int_clamped())
  found = solutions(plain_arm, post, Place { x, y, turn })
  expect found.any(it => it.elbow.distance(posed.elbow) < 5.0)
}

fn beats_straight_arm(arm: Arm, post: Post, place: Place) -> Bool {
  straight = Linkage(arm, post, facing_pose(post, place, 0, 0))
  miss(closest(arm, post, place), place) <= miss(straight, place)
}

test "the closest pose is no worse than a straight arm" (arm: Arm, post: Post, place: Place) {
  expect beats_straight_arm(arm, post, place)
}

test "that holds for a stiff arm whose screen is turned back toward its clamp" {
  arm = Arm { ..plain_arm, head: 200, swing_limit: 10, elbow_limit: 5, swivel_limit: 150 }
  left_post = Post { x: 50, y: 400, heading: -90 * degree }
  expect beats_straight_arm(arm, left_post, Place { x: 400, y: 0, turn: 70 })
}

const back_post = Post { x: 1000, y: 50 }

// The exact pose swings 53.13°. From 53°, the wrist's place is 399.3 mm from the elbow.
test "a place is in reach if the swing's stop leaves the arm 0.7 mm from it" {
  place = Place { x: 1000, y: 630 }
  found = solutions(Arm { ..plain_arm, swing_limit: 53 }, back_post, place)
  expect found.map(it => Int(it.pose.swing)) == [-53 * degree, 53 * degree]
  expect found.map(it => it.plate.distance(place.point()).round_to(1)) == [0.7, 0.7]
}

test "an arm that's folded back onto its post takes a swing that its limit allows" {
  arm = Arm {
    ..plain_arm,
    forearm: 300,
    head: 100,
    swing_limit: 45,
    elbow_limit: 180,
    swivel_limit: each(180, 135),
  }

  place = Place { x: 1000, y: 150 }
  expect solutions(arm, back_post, place).any(it => it.plate.distance(place.point()) < 1e-6)
  expect solutions(Arm { ..arm, swivel_limit: 134 }, back_post, place).is_empty()
}

// Half of these are at an end of the range, where the solver is likeliest to be wrong.
fn often_extreme(edit rng: Rng, low: Int, high: Int) -> Int {
  [low, high, rng.between(low, high), rng.between(low, high)][rng.below(4)]
}

fn odd_arm(edit rng: Rng) -> Arm {
  upper = often_extreme(edit rng, 50, 800)
  Arm {
    upper,
    forearm: if rng.chance(0.3) { upper } else { often_extreme(edit rng, 50, 800) },
    head: often_extreme(edit rng, 40, 250),
    swing_limit: often_extreme(edit rng, 0, 180),
    elbow_limit: often_extreme(edit rng, 0, 180),
    swivel_limit: often_extreme(edit rng, 0, 180),
    weight_limit: 9.00,
  }
}

// One joint gives way, so that the screen is turned by a whole number of degrees.
fn odd_pose(edit rng: Rng, arm: Arm) -> Pose {
  var angles = List<Int>()
  for limit in [arm.swing_limit, arm.elbow_limit, arm.swivel_limit] {
    angle = if rng.chance(0.1) { 0 } else { often_extreme(edit rng, -limit, limit) * degree }
    angles.push(angle + if rng.chance(0.5) { 0 } else { rng.between(-50, 50) })
  }

  spare = angles.sum() % degree
  angles[rng.below(3)] -= spare
  Pose { swing: wrapped(angles[0]), elbow: wrapped(angles[1]), swivel: wrapped(angles[2]) }
}

// Angles are whole hundredths of a degree, so the last hundredth of a millimeter can go either way.
test "if any pose comes within 0.99 mm of a place, one is found with the same bend" (seed: u32) {
  var rng = random.new(seed)
  for _ in 0..200 {
    arm = odd_arm(edit rng)
    post = Post { ..back_post, heading: rng.between(-1, 1) * 90 * degree }
    posed = Linkage(arm, post, odd_pose(edit rng, arm))
    turn = Turn.of(posed.facing() / degree) else continue
    if turn * degree != posed.facing() { continue }

    (left, back) = (Int(posed.plate.x.floor()), Int(posed.plate.y.floor()))
    for (x, y) in [(left, back), (left + 1, back), (left, back + 1), (left + 1, back + 1)] {
      if posed.plate.distance(point(x, y)) > 0.99 { continue }
      found = solutions(arm, post, Place { x, y, turn })
      expect found.any(it => it.pose.elbow * posed.pose.elbow >= 0)
    }
  }
}

// Tries every pose of whole degrees that turns the screen as asked, from a post that faces forward.
// It shares none of the page's geometry.
fn nearest_by_whole_degrees(arm: Arm, place: Place) -> F64 {
  sines = List.filled_by(360, angle => F64(angle).to_radians().sin())
  var nearest = 1e9
  for swing in -arm.swing_limit..=arm.swing_limit {
    for elbow in -arm.elbow_limit..=arm.elbow_limit {
      swivel = (place.turn - swing - elbow + 900) % 360 - 180
      if swivel.abs() > arm.swivel_limit { continue }
      var across = F64(place.x - back_post.x), forward = F64(place.y - back_post.y)
      for (length, angle) in [
        (arm.upper, swing),
        (arm.forearm, swing + elbow),
        (arm.head, place.turn),
      ] {
        across += F64(length) * sines[(angle + 360) % 360]
        forward -= F64(length) * sines[(angle + 450) % 360]
      }

      nearest = min(nearest, (across * across + forward * forward).sqrt())
    }
  }

  nearest
}

// A place in reach may be 1 mm nearer than its pose, and the miss is rounded by up to 0.5 mm. That
// leaves 0.5 mm of the 2 mm by which a miss may be overstated.
fn is_no_further(arm: Arm, post: Post, place: Place, distance: F64) -> Bool {
  not solutions(arm, post, place).is_empty()
    or closest(arm, post, place).plate.distance(place.point()) <= distance + 0.5
}

test "a screen that's moved from where its arm holds it is out by no more than that" (seed: u32) {
  var rng = random.new(seed)
  for _ in 0..30 {
    arm = odd_arm(edit rng)
    post = Post { ..back_post, heading: rng.between(-1, 1) * 90 * degree }
    posed = Linkage(arm, post, odd_pose(edit rng, arm))
    turn = Turn.of(posed.facing() / degree) else continue
    if turn * degree != posed.facing() { continue }

    most = [3, 10, 50][rng.below(3)]
    x = Int(posed.plate.x.round()) + rng.between(-most, most)
    y = Int(posed.plate.y.round()) + rng.between(-most, most)
    expect is_no_further(arm, post, Place { x, y, turn }, posed.plate.distance(point(x, y)))
  }
}

test "no pose with the same turn is nearer to a place than the one that's drawn" (seed: u32) {
  var rng = random.new(seed)
  for _ in 0..5 {
    arm = odd_arm(edit rng)
    span = arm.upper + arm.forearm + arm.head + 200
    (x, y) = (back_post.x + rng.between(-span, span), back_post.y + rng.between(-span, span))
    place = Place { x, y, turn: rng.between(-90, 90) }
    expect is_no_further(arm, back_post, place, nearest_by_whole_degrees(arm, place))
  }
}
