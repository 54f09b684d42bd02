import random
import ./fixtures { back_post, plain_arm }
import ./geometry { point }
import ./odd_arms { odd_arm, odd_pose }
import ./reach { Turn, solutions }

test "an arm straightens toward a place that's too far" {
  linkage = closest(plain_arm, Post { x: 0, y: 0 }, Place { x: 600, y: 880 })
  expect linkage.plate.distance(point(420, 640)) < 1.0
  expect linkage.facing() == 0
}

fn beats_straight_arm(arm: Arm, post: Post, place: Place) -> Bool {
  straight = Linkage(arm, post, Goal(arm, post, place).with_swing_and_elbow(0, 0))
  miss(closest(arm, post, place), place) <= miss(straight, place)
}

test "the closest pose is no worse than a straight arm" (arm: Arm, post: Post, place: Place) {
  expect beats_straight_arm(arm, post, place)
}

test "that holds for a stiff arm whose screen is turned back toward its clamp" {
  arm = Arm { ..plain_arm, head: 200, swing_limit: 10, elbow_limit: 5, swivel_limit: 150 }
  left_post = Post { x: 50, y: 400, heading: -90 * degree }
  expect beats_straight_arm(arm, left_post, Place { x: 400, y: 0, turn: 70 })
}

// Tries every pose of whole degrees that turns the screen as asked, from a post that faces forward.
// It shares none of the page's geometry.
fn nearest_by_whole_degrees(arm: Arm, place: Place) -> F64 {
  sines = List.filled_by(360, angle => F64(angle).to_radians().sin())
  var nearest = 1e9
  for swing in -arm.swing_limit..=arm.swing_limit {
    for elbow in -arm.elbow_limit..=arm.elbow_limit {
      swivel = (place.turn - swing - elbow + 900) % 360 - 180
      if swivel.abs() > arm.swivel_limit { continue }
      var across = F64(place.x - back_post.x), forward = F64(place.y - back_post.y)
      for (length, angle) in [
        (arm.upper, swing),
        (arm.forearm, swing + elbow),
        (arm.head, place.turn),
      ] {
        across += F64(length) * sines[(angle + 360) % 360]
        forward -= F64(length) * sines[(angle + 450) % 360]
      }

      nearest = min(nearest, (across * across + forward * forward).sqrt())
    }
  }

  nearest
}

// A place in reach may be 1 mm nearer than its pose, and the miss is rounded by up to 0.5 mm. That
// leaves 0.5 mm of the 2 mm by which a miss may be overstated.
fn is_no_further(arm: Arm, post: Post, place: Place, distance: F64) -> Bool {
  not solutions(arm, post, place).is_empty()
    or closest(arm, post, place).plate.distance(place.point()) <= distance + 0.5
}

test "a screen that's moved from where its arm holds it is out by no more than that" (seed: u32) {
  var rng = random.new(seed)
  for _ in 0..30 {
    arm = odd_arm(edit rng)
    post = Post { ..back_post, heading: rng.between(-1, 1) * 90 * degree }
    posed = Linkage(arm, post, odd_pose(edit rng, arm))
    turn = Turn.of(posed.facing() / degree) else continue
    if turn * degree != posed.facing() { continue }

    most = [3, 10, 50][rng.below(3)]
    x = Int(posed.plate.x.round()) + rng.between(-most, most)
    y = Int(posed.plate.y.round()) + rng.between(-most, most)
    expect is_no_further(arm, post, Place { x, y, turn }, posed.plate.distance(point(x, y)))
  }
}

test "no pose with the same turn is nearer to a place than the one that's drawn" (seed: u32) {
  var rng = random.new(seed)
  for _ in 0..5 {
    arm = odd_arm(edit rng)
    span = arm.upper + arm.forearm + arm.head + 200
    (x, y) = (back_post.x + rng.between(-span, span), back_post.y + rng.between(-span, span))
    place = Place { x, y, turn: rng.between(-90, 90) }
    expect is_no_further(arm, back_post, place, nearest_by_whole_degrees(arm, place))
  }
}
