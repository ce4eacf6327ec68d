// Moves the first, a middle and the last footprint of a leg, in five minutes' walk on forty legs.
// Each move has to be made within 5 s.
import footfalls { Motion, Vec2, move_footprint, walk }
import vectors { vec2 }

import /tests/fixtures/zoo { centipede, heading_east }

fn hills(point: Vec2) -> F64? { 0.1 * point.x.sin() }

fn main() -> u8 {
  motion = Motion.segmented(20, 5m, (seconds, segment) => {
    heading_east(0.5 * seconds - 0.8 * F64(segment))
  })

  var plan = walk(centipede(), motion, hills)
  count = plan.footfalls_of(7).size
  for number in [0, count / 2, count - 1] {
    point = plan.footfalls_of(7)[number].to.xy() + vec2(0.01, 0.01)
    start = Clock.monotonic()
    plan = move_footprint(plan, 7, number, point, hills)
    taken = Clock.monotonic() - start
    Console.print("step {number} of {count} moved in {taken}")
    if plan.footfalls_of(7)[number].to.xy() != point or taken > 5s { return 1 }
  }

  if plan.halt is none { 0 } else { 1 }
}
