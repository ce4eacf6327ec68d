// Walks README.md's robot up and down a kerb at 250 places, and looks at each swing every 0.1 ms.
import footfalls { Ground, walk }

import /tests/fixtures/zoo { robot, robot_motion }

fn crosses_cleanly(ground: Ground) -> Bool {
  plan = walk(robot(), robot_motion(0.1, 12s), ground)
  for step in plan.footfalls() {
    for count in 0..=2000 {
      foot = plan.foot_at(step.leg, step.lift + 100us * count)
      if ground(foot.xy()) is some(top) and foot.z < top { return false }
    }
  }

  plan.halt is none
}

fn main() -> u8 {
  for place in 0..250 {
    edge = F64(50 + 3 * place) / 1000
    goes_up = crosses_cleanly(point => if point.x < edge { 0.0 } else { 0.04 })
    goes_down = crosses_cleanly(point => if point.x <= edge { 0.04 } else { 0.0 })
    if not (goes_up and goes_down) {
      Console.print("the robot halts or stubs its toe at a kerb at x = {edge}")
      return 1
    }
  }

  0
}
