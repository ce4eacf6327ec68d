import math { pi }
import vectors { vec3 }

import /tests/audits/geometry { placed }

fn is_near(a: Vec3, b: Vec3) -> Bool { (a - b).length() < 1e-12 }

test "heading turns left, pitch raises the nose and roll raises the left side" {
  position = vec3(1.0, 2.0, 3.0)
  nose = vec3(1.0, 0.0, 0.0)
  left = vec3(0.0, 1.0, 0.0)
  back = vec3(0.0, 0.0, 1.0)
  expect is_near(Pose { position, heading: pi / 2 }.to_world(nose), vec3(1.0, 3.0, 3.0))
  expect is_near(Pose { position, pitch: pi / 2 }.to_world(nose), vec3(1.0, 2.0, 4.0))
  expect is_near(Pose { position, roll: pi / 2 }.to_world(left), vec3(1.0, 2.0, 4.0))

  // The pitch is about the body's own axis, after it has turned.
  reared = Pose { position, heading: pi / 2, pitch: pi / 2 }
  expect is_near(reared.to_world(back), vec3(1.0, 1.0, 3.0))
}

test "a pose keeps lengths" (heading: i8, pitch: i8, roll: i8) {
  pose = Pose { position: Vec3.zero(), heading: F64(heading), pitch: F64(pitch), roll: F64(roll) }
  expect (pose.to_world(vec3(2.0, 3.0, 6.0)).length() - 7.0).abs() < 1e-12
}

test "a pose rolls a point, then pitches it and then turns it" (heading: i8, pitch: i8, roll: i8) {
  position = vec3(1.0, 2.0, 3.0)
  pose = Pose { position, heading: F64(heading), pitch: F64(pitch), roll: F64(roll) }
  expect is_near(pose.to_world(vec3(2.0, 3.0, 6.0)), placed(pose, vec3(2.0, 3.0, 6.0)))
}
