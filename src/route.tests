import math { pi }
import vectors { vec3 }

import ./motion { Motion }

fn along_x(x: F64) -> Pose { Pose { position: vec3(x, 0.0, 0.0) } }

test "a pose between two samples is blended from them" {
  route = Motion.rigid(2s, seconds => along_x(seconds * seconds), 1s).route
  expect [0, 2, 4, 5, 8].map(quarters => route.pose_at(0, quarters * whole_tick / 4).position.x)
    == [0.0, 0.5, 1.0, 1.75, 4.0]
}

test "each angle turns the short way round" {
  motion = Motion.rigid(1s, seconds => {
    angle = if seconds == 0.0 { 3.0 } else { -3.0 }
    Pose { ..along_x(0.0), heading: angle, pitch: -angle, roll: angle + 4 * pi * seconds }
  }, 1s)

  pose = motion.route.pose_at(0, whole_tick / 2)
  expect [pose.heading, -pose.pitch, pose.roll].all(angle => (angle - pi).abs() < 1e-12)
}

test "the last two samples may be less than a tick apart" {
  route = Motion.rigid(1250ms, along_x, tick: 500ms).route
  expect route.end == 5 * whole_tick / 2
  for moment in [0, whole_tick / 2, 9 * whole_tick / 4, route.end] {
    expect route.pose_at(0, moment).position.x == route.seconds_at(moment)
  }
}
