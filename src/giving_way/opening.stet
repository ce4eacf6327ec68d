// Finds where a search can take over from the draft. Beats start with every foot down, and the
// draft's legs may never be.
import ../body { Body }
import ../footholds { Ground }
import ../route { whole_tick }
import ../support { planted_feet }
import ./coast { step_along }
import ./pace { Pace, Shift }
import ./scene { Scene }
import ./stance { Stance, can_end_on }
import ./stretch { Stretch, feet_after }

// A walk may start at any tempo, so it tries this many, each four fifths of the one before.
const first_tempos = 24

// The stances that a search may start from, and the stretch that leads to them from the draft.
pub data Opening { approach: Stretch, starts: List<Stance> }

// How far the body's tempo comes down before a search starts. Legs with a long stride only lift at
// the last moment, so they may not be able to wait for each other at any speed.
pub type Braking = to_half | to_standstill

// Keeps the draft's steps before a tick, which is as late as it can be up to `latest`.
pub fn opening_by(scene: Scene, draft: Stretch, latest: Int) -> Opening {
  for tick in reverse 1..=latest { return opening_at(scene, draft, tick) else continue }

  var starts = List<Stance>(), pace = Pace { ..draft.paces[0], tempo: whole_tick }
  for _ in 0..first_tempos {
    if scene.limits.recovery(pace) is not none {
      starts.push(Stance { pace, feet: scene.first_feet })
    }

    pace.tempo = pace.tempo * 4 / 5
  }

  Opening { approach: Stretch.at(draft.paces[0]), starts }
}

// Keeps the draft's steps before this tick, and waits for them to land.
fn opening_at(scene: Scene, draft: Stretch, tick: Int) -> Opening? {
  start = try settle(scene, draft, tick)
  approach = Stretch { paces: draft.paces[tick..=start.pace.tick], lifts: [] }
  Opening { approach, starts: [start] }
}

// Near their top speed, legs can't wait for each other to land, and are too stretched to start on
// beats. So this has the local rules carry on from `tick`, while the body eases off.
pub fn braked(
  scene: Scene,
  draft: Stretch,
  tick: Int,
  braking: Braking,
  ground: Ground,
) -> Opening? {
  paces = try easing_off(scene, draft, tick, braking)
  slowed = try replanned(scene, draft, tick, paces, ground)

  // Its last swing is left for the feet to land in.
  settling = slowed.last().tick - scene.planned.swing_ticks
  if slowed.obstacle is not none or settling < tick { return none }

  Opening { approach, starts } = try opening_at(scene, draft.then(slowed), settling)
  Opening { approach: slowed.then(approach), starts }
}

// Returns the paces after `tick` of a body that brakes, and then holds its tempo for two swings.
// It's none if the body couldn't spare that much delay.
fn easing_off(scene: Scene, draft: Stretch, tick: Int, braking: Braking) -> List<Pace>? {
  // The feet that are in the air were aimed for the draft's paces, so they land before it brakes.
  swing_ticks = scene.planned.swing_ticks
  pace = try draft.paces.get(tick + swing_ticks)
  tempo = if braking == :to_half { pace.tempo / 2 } else { 0 }
  shift = Shift { tempo, lean: pace.mark.lean, ticks: 0 }
  easing = min(scene.limits.ticks_to_ease(pace.tempo - tempo), draft.last().tick - tick)
  paces =
    draft.paces[tick + 1..pace.tick] + scene.limits.follow(pace, shift, easing + 2 * swing_ticks)
  _ = try scene.limits.recovery(paces[paces.size - 1])
  paces
}

// Returns the steps that the local rules take if these paces replace the draft's after `tick`. It
// starts from the last time that every foot was down. The draft's steps from there to `tick` are
// kept, since legs that set off again at this speed might not find their rhythm.
fn replanned(scene: Scene, draft: Stretch, tick: Int, paces: [Pace], ground: Ground) -> Stretch? {
  start = try settle(scene, draft, draft.last_all_down(tick, scene.planned.swing_ticks))
  step_along(scene, start.feet, draft.part(start.pace.tick, tick), paces, ground)
}

// Returns the stance that the draft comes to if no leg lifts from this tick on, or none if one has
// to before the others have landed. The tick is at least a swing before the halt.
fn settle(scene: Scene, draft: Stretch, tick: Int) -> Stance? {
  lifts = draft.lifts_before(tick)
  feet = feet_after(scene.first_feet, lifts)
  var landings = List.filled(feet.size, tick)
  for lift in lifts {
    landings[lift.leg] = max(lift.tick + scene.planned.swing_ticks, tick)
  }

  last = landings.max() else tick
  _ = try scene.limits.recovery(draft.paces[last])
  motion = scene.motion_of(draft.paces[tick..=last])
  body = Body.new(scene.planned.creature, motion)
  for at in 0..body.last_tick {
    for leg, foot in feet {
      if landings[leg] <= tick + at and not body.keeps_reach(leg, at, foot) { return none }
    }

    down = planted_feet(feet.size, leg => if landings[leg] <= tick + at { feet[leg] } else { none })
    if not body.keeps_support(down, at) { return none }
  }

  if can_end_on(body, feet) { Stance { pace: draft.paces[last], feet } } else { none }
}
