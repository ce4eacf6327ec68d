// A six-legged robot speeds up, steps over a ditch and stops at a cliff. This prints when each of
// its feet is up, the gaits that it falls into, and how far it gets.
import footfalls { Creature, Leg, Motion, Pose, Vec2, walk }
import vectors { vec2, vec3 }

const leg_names = [
  "left front", "right front", "left middle", "right middle", "left hind", "right hind",
]

// Lengths are in meters.
fn left_leg(x: F64) -> Leg {
  Leg { hip: vec3(x, 0.04, 0.0), reach: 0.2, spread: vec2(0.0, 0.1) }
}

// The robot strolls for 8 seconds, and then eases into a run.
fn pose_at(seconds: F64) -> Pose {
  running = max(seconds - 8.0, 0.0)
  x = 0.1 * seconds + 0.4 * (running - (1.0 - (-3 * running).exp()) / 3)
  Pose { position: vec3(x, 0.0, 0.1) }
}

fn ground(point: Vec2) -> F64? {
  if 2.6 < point.x < 2.68 or point.x > 3.4 { none } else { 0.0 }
}

fn main() {
  robot = Creature.paired([left_leg(0.16), left_leg(0.0), left_leg(-0.16)])
  plan = walk(robot, Motion.rigid(20s, pose_at), ground)

  for leg in [0, 2, 4, 1, 3, 5] {
    chart =
      List.filled_by(70, column => if plan.is_up(leg, 5s + 100ms * column) { "#" } else { "." })
    Console.print("{leg_names[leg].pad_end(13)}{chart.join("")}")
  }

  for gait in plan.gaits {
    Console.print("{gait.kind.name} from {gait.from} to {gait.until}, every {gait.period.ms()}ms")
  }

  if plan.halt is some(halt) {
    Console.print("stops after {halt.distance.to_fixed(2)} m, at {halt.time}: {halt.obstacle}")
  }
}
