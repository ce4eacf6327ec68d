import vectors { vec2 }

import ./motion { Motion }
import /tests/fixtures/zoo { robot, robot_at }

// A tick is 100 ms, so the tempo may change by 20% and the lean by 0.02. The motion takes 3.5
// ticks.
const tight = Leeway { longest_delay: 100ms, greatest_lean: 0.03 }

// Moments are in hundredths of a tick, and leans are along y.
fn allows(moments: [Int], leans: [F64] = [0.0; 9], limits: Leeway = tight) -> Bool {
  route = Motion.rigid(350ms, seconds => robot_at(seconds), 100ms).route
  marks = List.filled_by(moments.size, tick => {
    Mark { moment: moments[tick] * whole_tick / 100, lean: vec2(0.0, leans[tick]) }
  })

  is_allowed(Course { route, marks }, limits, robot())
}

test "a course starts at the first moment, and never goes back, hurries or passes the end" {
  sudden = Leeway { longest_delay: 1s, easing_time: 0s }
  expect allows([0, 0, 100, 100], limits: sudden)
  expect not allows([1, 100], limits: sudden)
  expect not allows([0, 50, 49], limits: sudden)
  expect not allows([0, 50, 151], limits: sudden)
  expect not allows([0, 100, 200, 300, 351], limits: sudden)
}

test "a course may start at any tempo, and only stops at once at the end" {
  expect allows([0, 60, 140, 200]) and allows([0, 100, 200, 300, 350])
  expect not allows([0, 60, 141]) and not allows([0, 100, 179])
  expect not allows([0, 100, 200, 300, 349])
}

test "a course is never later than the longest delay" {
  expect allows([0, 50, 100]) and not allows([0, 50, 99])
  expect allows([0, 100, 200, 300, 350], limits: Leeway {})
  expect not allows([0, 100, 200, 300, 350, 350])
}

test "a course starts upright, and never leans too far or too fast" {
  expect allows([0, 100, 200], [0.0, 0.02, 0.03])
  expect not allows([0, 100, 200], [0.01, 0.02, 0.03])
  expect not allows([0, 100, 200], [0.0, 0.02, 0.031])
  expect not allows([0, 100, 200], [0.0, 0.02, -0.001])
  expect not allows([0, 100], [0.0, 0.0 / 0.0])
}
