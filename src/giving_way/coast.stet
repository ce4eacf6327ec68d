// Has the local rules carry a stretch on. Each stretch is planned as a short walk of its own, which
// starts with every foot down, so trying one costs the same however long the whole motion is.
import ../body { Body }
import ../footholds { Ground }
import ../journey
import ../pose { Vec3 }
import ./pace { Pace }
import ./retrace { retrace }
import ./scene { Scene }
import ./stretch { Stretch, lifts_of }

// The local rules first look this many swings ahead.
const first_horizon = 16

// Carries a stretch on by the local rules, while the body goes back to full tempo and no lean. It
// starts on these feet. The result either halts or finishes the walk.
pub fn coast(scene: Scene, feet: [Vec3], start: Stretch, ground: Ground) -> Stretch {
  recovery = scene.limits.recovery(start.last()) else panic("the body can always recover")
  var horizon = first_horizon * scene.planned.swing_ticks
  loop {
    paces = scene.limits.follow(start.last(), recovery, horizon)
    stretch = step_along(scene, feet, start, paces[1..], ground)
    if stretch.obstacle is not none or scene.limits.is_finished(stretch.last()) { return stretch }
    horizon *= 4
  }
}

// Carries a stretch on through more paces, as far as the local rules get. They can see its steps,
// so they can tell what held a leg back, and may plan them again.
pub fn step_along(
  scene: Scene,
  feet: [Vec3],
  start: Stretch,
  more: [Pace],
  ground: Ground,
) -> Stretch {
  var paces = start.paces + more
  motion = scene.motion_of(paces)
  body = Body.new(scene.planned.creature, motion)
  var timeline = retrace(body, feet, start, ground) else panic("these steps were checked before")
  halt = journey.travel(edit timeline, body, start.paces.size - 1, ground)
  if halt is some(early) { paces.truncate(early.time / motion.tick + 1) }
  lifts = lifts_of(timeline.footfalls(), paces[0].tick, motion.tick)
  Stretch { paces, lifts, obstacle: halt?.obstacle }
}
