import footfalls { Ground, Vec2, Walk }

import ./audit { audited }
import ./zoo { robot, robot_at }

fn kerb_up(edge: F64, point: Vec2) -> F64? {
  if point.x < edge { 0.0 } else { 0.04 }
}

fn kerb_down(edge: F64, point: Vec2) -> F64? {
  if point.x <= edge { 0.04 } else { 0.0 }
}

// Walks the robot for 12 s, and looks at each foot every 0.1 ms.
fn expect_clean_crossing(ground: Ground) {
  plan = audited(robot(), 12s, (seconds, _) => robot_at(0.1 * seconds), ground)
  expect plan.halt is none
  for leg in 0..6 {
    for count in 0..=122_000 {
      foot = plan.foot_at(leg, 100us * count)
      expect ground(foot.xy()) is some(top) and foot.z >= top
    }
  }
}

test "a foot clears the edge of a kerb on the way down" {
  expect_clean_crossing(point => kerb_down(0.488, point))
}

test "a foot clears the edge of a kerb on the way up" {
  edge = each(0.8, 0.503)
  expect_clean_crossing(point => kerb_up(edge, point))
}
