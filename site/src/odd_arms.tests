// Makes random arms and poses that are hard to solve.
import random { Rng }
import ./arm { Arm, Pose }
import ./geometry { degree, wrapped }

// Half of these are at an end of the range, where the solver is likeliest to be wrong.
fn often_extreme(edit rng: Rng, low: Int, high: Int) -> Int {
  [low, high, rng.between(low, high), rng.between(low, high)][rng.below(4)]
}

pub fn odd_arm(edit rng: Rng) -> Arm {
  upper = often_extreme(edit rng, 50, 800)
  Arm {
    upper,
    forearm: if rng.chance(0.3) { upper } else { often_extreme(edit rng, 50, 800) },
    head: often_extreme(edit rng, 40, 250),
    swing_limit: often_extreme(edit rng, 0, 180),
    elbow_limit: often_extreme(edit rng, 0, 180),
    swivel_limit: often_extreme(edit rng, 0, 180),
    weight_limit: 9.00,
  }
}

// One joint gives way, so that the screen is turned by a whole number of degrees.
pub fn odd_pose(edit rng: Rng, arm: Arm) -> Pose {
  var angles = List<Int>()
  for limit in [arm.swing_limit, arm.elbow_limit, arm.swivel_limit] {
    angle = if rng.chance(0.1) { 0 } else { often_extreme(edit rng, -limit, limit) * degree }
    angles.push(angle + if rng.chance(0.5) { 0 } else { rng.between(-50, 50) })
  }

  spare = angles.sum() % degree
  angles[rng.below(3)] -= spare
  Pose { swing: wrapped(angles[0]), elbow: wrapped(angles[1]), swivel: wrapped(angles[2]) }
}
