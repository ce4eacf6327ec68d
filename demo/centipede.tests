test "the centipede gets past the puddles, and is walking in waves when the film starts" {
  motion = Motion.segmented(segment_count, film_start + film_length, pose_at)
  plan = walk(centipede(), motion, ground)
  expect plan.halt is none
  expect plan.gaits.any(gait => gait.kind == :wave and gait.from <= film_start)
}
