import vectors { vec3 }

fn along_x(x: F64) -> Pose { Pose { position: vec3(x, 0.0, 0.0) } }

test "the last tick holds the pose at the end, even if the ticks don't divide the duration" {
  motion = Motion.rigid(1250ms, along_x, tick: 500ms)
  expect motion.last_tick() == 3
  expect [0, 1, 2, 3].map(tick => motion.locate(tick, 0, Vec3.zero()).x) == [0.0, 0.5, 1.0, 1.25]
}

test "each segment has its own pose, and distance is measured at the head" {
  motion = Motion.segmented(3, 2s, (seconds, segment) => along_x(seconds * F64(segment + 1)), 1s)
  expect motion.locate(2, 2, Vec3.zero()).x == 6.0
  expect motion.route.distance_to(motion.route.moment_of(2)) == 2.0
}

test "a motion that makes no sense is refused" {
  expect Motion.rigid(-1s, along_x) fails :negative_duration
  expect Motion.rigid(1s, along_x, tick: 0s) fails :tick_not_positive
  expect Motion.segmented(0, 1s, (seconds, _) => along_x(seconds)) fails :no_segments
  expect Motion.rigid(1s, seconds => along_x(1.0 / (seconds - 0.5))) fails :not_finite(500ms)
  expect Motion.rigid(1s * Int.max_value(), _ => along_x(0.0 / 0.0)) fails :not_finite(0s)
}
