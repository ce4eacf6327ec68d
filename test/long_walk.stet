// Walks forty legs along a winding trail of stepping stones for five minutes, up to a cliff.
import footfalls { Motion, Pose, Vec2, walk }
import vectors { vec3 }

import /tests/fixtures/zoo { centipede }

const edge = 290.0

fn pose_at(seconds: F64, segment: Int) -> Pose {
  x = seconds - 0.8 * F64(segment)
  Pose { position: vec3(x, (x / 3).sin(), 0.5), heading: (x / 3).cos().atan2(3.0) }
}

fn stones(point: Vec2) -> F64? {
  is_stone = (7 * point.x).sin() * (6 * point.y + point.x).sin() > 0.2
  if is_stone and point.x < edge { 0.1 * point.x.sin() } else { none }
}

fn main() -> u8 {
  plan = walk(centipede(), Motion.segmented(20, 5m, pose_at), stones)
  halt = plan.halt else panic("it walked past the cliff")
  head = pose_at(halt.time.float_seconds(), 0).position
  Console.print("{plan.footfalls().size} steps, up to x = {head.x}: {halt.obstacle}")

  is_at_cliff = (head.x - edge).abs() < 1.0 and halt.obstacle is :no_foothold(_)
  is_on_stones = plan.footfalls().all(step => stones(step.to.xy()) == step.to.z)
  if is_at_cliff and is_on_stones { 0 } else { 1 }
}
