import math { pi }
import vectors { vec3 }

import /tests/audits/geometry { placed }

fn is_near(a: Vec3, b: Vec3) -> Bool { (a - b).length() < 1e-12 }

fn along_x(x: F64) -> Pose { Pose { position: vec3(x, 0.0, 0.0) } }

test "heading turns left, pitch raises the nose and roll raises the left side" {
  position = vec3(1.0, 2.0, 3.0)
  nose = vec3(1.0, 0.0, 0.0)
  left = vec3(0.0, 1.0, 0.0)
  back = vec3(0.0, 0.0, 1.0)
  expect is_near(Pose { position, heading: pi / 2 }.to_world(nose), vec3(1.0, 3.0, 3.0))
  expect is_near(Pose { position, pitch: pi / 2 }.to_world(nose), vec3(1.0, 2.0, 4.0))
  expect is_near(Pose { position, roll: pi / 2 }.to_world(left), vec3(1.0, 2.0, 4.0))

  // The pitch is about the body's own axis, after it has turned.
  reared = Pose { position, heading: pi / 2, pitch: pi / 2 }
  expect is_near(reared.to_world(back), vec3(1.0, 1.0, 3.0))
}

test "a pose keeps lengths" (heading: i8, pitch: i8, roll: i8) {
  pose = Pose { position: Vec3.zero(), heading: F64(heading), pitch: F64(pitch), roll: F64(roll) }
  expect (pose.to_world(vec3(2.0, 3.0, 6.0)).length() - 7.0).abs() < 1e-12
}

test "a pose rolls a point, then pitches it and then turns it" (heading: i8, pitch: i8, roll: i8) {
  position = vec3(1.0, 2.0, 3.0)
  pose = Pose { position, heading: F64(heading), pitch: F64(pitch), roll: F64(roll) }
  expect is_near(pose.to_world(vec3(2.0, 3.0, 6.0)), placed(pose, vec3(2.0, 3.0, 6.0)))
}

test "the last tick holds the pose at the end, even if the ticks don't divide the duration" {
  motion = Motion.rigid(1250ms, along_x, tick: 500ms)
  expect motion.last_tick() == 3
  expect [0, 1, 2, 3].map(tick => motion.locate(tick, 0, Vec3.zero()).x) == [0.0, 0.5, 1.0, 1.25]
}

test "each segment has its own pose, and distance is measured at the head" {
  motion = Motion.segmented(3, 2s, (seconds, segment) => along_x(seconds * F64(segment + 1)), 1s)
  expect motion.locate(2, 2, Vec3.zero()).x == 6.0
  expect motion.distance_to(2) == 2.0
}

test "a motion that makes no sense is refused" {
  expect Motion.rigid(-1s, along_x) fails :negative_duration
  expect Motion.rigid(1s, along_x, tick: 0s) fails :tick_not_positive
  expect Motion.segmented(0, 1s, (seconds, _) => along_x(seconds)) fails :no_segments
  expect Motion.rigid(1s, seconds => along_x(1.0 / (seconds - 0.5))) fails :not_finite(500ms)
}
