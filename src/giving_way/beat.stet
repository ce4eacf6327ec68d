// How the legs step while the body gives way. The local rules only react to the body, so they can't
// make it wait for them. Here the body and the legs move in beats: the body shifts with every foot
// down, and then a group of legs swings together.
import ../body { Body }
import ../course { Mark, motion_along }
import ../footholds { Ground }
import ../planner { can_move_on, least_gain, nearest_step }
import ../pose { Vec2, Vec3 }
import ../route { whole_tick }
import ../support { planted_feet }
import ../timeline { Timeline }
import ../track { Footfall }
import ./lean { Haven, haven_of }
import ./pace { Pace, Shift }
import ./scene { Scene }
import ./stance { Stance, can_end_on }
import ./stretch { Lift, feet_after }

// How many of the legs that most need a step are each tried as the first of a group.
const leader_count = 4

// In step lengths, how far inside its margin the weight is aimed, since its path isn't quite
// straight.
const balance_slack = 0.002

// The body makes the shift `before`, and then the shift `during` while the legs swing. The first of
// the legs is the leader. With no legs, the body just moves on. The feet aim `lead` ahead of their
// resting places.
pub data Beat { before: Shift, during: Shift, legs: List<Int>, lead: F64 }

// A beat that looks possible. `offsets` has how far from its usual aim it would leave each foot if
// the ground were whole, and how far below its hip, in step lengths.
pub data Proposal { beat: Beat, end: Pace, offsets: List<Vec3> }

// The steps that a beat took, and the stance that it ended in.
pub data Outcome { stance: Stance, lifts: List<Lift> }

// Where a foot should go, and where its hip will be a swing after it lands.
data Aim { foot: Vec2, hip: Vec3 }

// Returns the beats that are worth trying from a stance. It doesn't look at the ground.
pub fn proposals(scene: Scene, from: Stance) -> List<Proposal> {
  if scene.pauses.must_rest(from.pace.mark.moment) { return rests(scene, from) }

  needs = needs_of(scene, from.feet, aims_at(scene, from.pace, usual_lead(scene)))
  queue = List.filled_by(needs.size, leg => leg).sorted_by(leg => -needs[leg])

  // A long step gives a creature with few legs more room for its weight.
  var leads: List<F64> = [usual_lead(scene)]
  leads.push_unique(scene.step_length)

  var leaders: List<Int?> = [none], found = List<Proposal>()
  for leg in queue.first_items(leader_count) { leaders.push(leg) }
  for leader in leaders {
    others = planted_feet(from.feet.size, leg => if leg == leader { none } else { from.feet[leg] })
    support = scene.planned.creature.support
    haven = haven_of(support, others, balance_slack * scene.step_length) else continue
    order = joining_order(scene, leader, queue)
    for tempo in tempos_from(scene, from.pace) {
      before = shift_into(scene, from.pace, tempo, haven) else continue
      lift = scene.limits.after(from.pace, before, before.ticks)
      during = shift_within(scene, lift, tempo, haven) else continue
      for lead in if leader is none { leads[..1] } else { leads } {
        beat = Beat { before, during, legs: [], lead }
        found.push(propose(scene, from, beat, leader, order) else continue)
      }
    }
  }

  found
}

// Returns the beats in which the feet and the lean stay as they are, and only the tempo may change.
fn rests(scene: Scene, from: Stance) -> List<Proposal> {
  tempos_from(scene, from.pace).filter_map(tempo => {
    before = Shift { tempo, lean: from.pace.mark.lean, ticks: 0 }
    during = Shift { ..before, ticks: scene.planned.swing_ticks }
    propose(scene, from, Beat { before, during, legs: [], lead: usual_lead(scene) }, none, [])
  })
}

// Returns the legs in order of how many waits they are from the leader, and then of their place in
// `queue`. A group that grows outward takes every other leg of a long body, and leaves no gaps.
fn joining_order(scene: Scene, leader: Int?, queue: [Int]) -> List<Int> {
  first = leader else return []
  var distances = List.filled(queue.size, queue.size), found: List<Int> = [first], done = 0
  distances[first] = 0
  while done < found.size {
    leg = found[done]
    done += 1
    for other in scene.planned.neighbors[leg] {
      if distances[other] < queue.size { continue }
      distances[other] = distances[leg] + 1
      found.push(other)
    }
  }

  queue.sorted_by(leg => distances[leg])
}

fn usual_lead(scene: Scene) -> F64 { min(scene.planned.stride / 2, scene.step_length) }

// A step has to take a foot this much nearer to its aim, unless it's urgent.
fn least_step(scene: Scene) -> F64 { least_gain * 2 * usual_lead(scene) }

// Returns the tempos to ease toward, leaving out those that a swing is too short to tell apart.
fn tempos_from(scene: Scene, pace: Pace) -> List<Int> {
  ticks = scene.planned.swing_ticks
  moment = pace.mark.moment
  easy = (scene.moment_after(moment, scene.step_length / 2) - moment) / ticks
  change = scene.limits.tempo_step * min(ticks, whole_tick)
  var tempos = [whole_tick, pace.tempo * 4 / 3, pace.tempo, pace.tempo * 3 / 4, easy, easy / 3, 0]
    .map(tempo => min(tempo, whole_tick))
    .sorted_by(tempo => -(tempo - pace.tempo).abs())
    .sorted_by(tempo => tempo.clamp(pace.tempo - change, pace.tempo + change))

  tempos.dedup_by(tempo => tempo.clamp(pace.tempo - change, pace.tempo + change))
  tempos
}

// Gives a beat its legs. Those in `queue` join the leader in that order, if they can.
fn propose(scene: Scene, from: Stance, beat: Beat, leader: Int?, queue: [Int]) -> Proposal? {
  lift = scene.limits.after(from.pace, beat.before, beat.before.ticks)
  end = scene.limits.after(lift, beat.during, beat.during.ticks)
  _ = try scene.limits.recovery(end)

  aims = aims_at(scene, end, beat.lead)
  needs = needs_of(scene, from.feet, aims)
  var legs = List<Int>()
  centers = (scene.center_at(lift.mark), scene.center_at(end.mark))
  if leader is some(first) {
    if not can_join(scene, from.feet, legs, first, needs[first], centers) { return none }
    legs.push(first)
    for leg in queue {
      if can_join(scene, from.feet, legs, leg, needs[leg], centers) { legs.push(leg) }
    }
  } else if end.mark == from.pace.mark {
    return none
  }

  // A foot gathers speed slowly, so one that swings needs reach to spare when it lifts.
  early = scene.hips_at(scene.limits.after(lift, beat.during, beat.during.ticks / 4).mark)
  late = scene.hips_at(end.mark)
  for index, leg in scene.planned.creature.legs {
    hip = if legs.has(index) { early[index] } else { late[index] }
    if not ((from.feet[index] - hip).length() <= leg.reach) { return none }
  }

  usual = aims_at(scene, end, usual_lead(scene))
  offsets = List.filled_by(usual.size, leg => {
    foot = if legs.has(leg) { aims[leg].foot } else { from.feet[leg].xy() }
    Vec3.of(foot - usual[leg].foot, from.feet[leg].z - late[leg].z) / scene.step_length
  })

  Proposal { beat: Beat { ..beat, legs }, end, offsets }
}

// Returns a short shift that takes the weight into a haven.
fn shift_into(scene: Scene, from: Pace, tempo: Int, haven: Haven) -> Shift? {
  var ticks = 0
  loop {
    shift = Shift { tempo, lean: Vec2.zero(), ticks }
    upright = scene.center_at(scene.limits.after(from, shift, ticks).mark)
    var lean = haven.lean_near(upright, from.mark.lean)
    if lean.length() > scene.limits.greatest_lean { lean = haven.lean_near(upright, Vec2.zero()) }

    // A slow lean is worth waiting for. Moving on with every foot down is a beat of its own.
    if scene.limits.ticks_to_lean(from, lean) is some(needed) {
      if needed <= ticks { return Shift { ..shift, lean } }
    } else if ticks >= scene.planned.swing_ticks {
      return none
    }

    ticks += 1 + ticks / 3
  }
}

// Returns a shift that keeps the weight in a haven for a swing, and leans less if it can.
fn shift_within(scene: Scene, from: Pace, tempo: Int, haven: Haven) -> Shift? {
  shift = Shift { tempo, lean: Vec2.zero(), ticks: scene.planned.swing_ticks }
  upright = scene.center_at(scene.limits.after(from, shift, shift.ticks).mark)
  for share in [0.0, 0.5, 0.9, 1.0] {
    lean = haven.lean_near(upright, from.mark.lean * share)
    if scene.limits.ticks_to_lean(from, lean) is some(needed) and needed <= shift.ticks {
      return Shift { ..shift, lean }
    }
  }

  none
}

// `centers` has the center of mass at the lift and at the landing.
fn can_join(
  scene: Scene,
  feet: [Vec3],
  group: [Int],
  leg: Int,
  need: F64,
  centers: (Vec2, Vec2),
) -> Bool {
  body = scene.planned
  if not (need >= least_step(scene)) or group.has(leg) { return false }
  if body.neighbors[leg].any(other => group.has(other)) { return false }

  others = planted_feet(feet.size, other => {
    if other == leg or group.has(other) { none } else { feet[other] }
  })

  body.creature.support.holds(others, centers.0, centers.1)
}

// Returns the aims of feet that land at this pace. As in the local rules, they look at least half a
// swing ahead.
fn aims_at(scene: Scene, pace: Pace, lead: F64) -> List<Aim> {
  steady = Shift { tempo: pace.tempo, lean: Vec2.zero(), ticks: 0 }
  moment = max(
    scene.moment_after(pace.mark.moment, lead),
    scene.limits.after(pace, steady, scene.planned.swing_ticks / 2).mark.moment,
  )

  axes = Mark { moment, lean: Vec2.zero() }.axes(scene.route)
  hips = scene.hips_at(scene.limits.after(pace, steady, scene.planned.swing_ticks).mark)
  List.filled_by(hips.size, index => {
    leg = scene.planned.creature.legs[index]
    Aim { foot: axes[leg.segment].to_world(leg.rest()).xy(), hip: hips[index] }
  })
}

// Returns how far each foot is from its aim. One that will be out of reach counts as a step
// further.
fn needs_of(scene: Scene, feet: [Vec3], aims: [Aim]) -> List<F64> {
  List.filled_by(feet.size, leg => {
    distance = (feet[leg].xy() - aims[leg].foot).length()
    if will_reach(scene, leg, aims[leg], feet[leg]) {
      distance
    } else {
      distance + scene.step_length
    }
  })
}

fn will_reach(scene: Scene, leg: Int, aim: Aim, foot: Vec3) -> Bool {
  (foot - aim.hip).length() <= scene.planned.creature.legs[leg].reach
}

// Returns where the body is at each tick of a beat, unless it finishes the walk sooner.
pub fn paces_of(scene: Scene, from: Pace, beat: Beat) -> List<Pace> {
  lift = scene.limits.after(from, beat.before, beat.before.ticks)
  var paces = List<Pace>(), pace = from
  while is_on_way_to(scene, pace, lift) {
    paces.push(pace)
    pace = scene.limits.after(from, beat.before, paces.size)
  }

  paces + scene.limits.follow(pace, beat.during, beat.during.ticks)
}

// Whether the body has yet to get to a beat's lift. It never does if it finishes the walk first.
fn is_on_way_to(scene: Scene, pace: Pace, lift: Pace) -> Bool {
  pace.tick < lift.tick and not (pace.mark == lift.mark and scene.limits.is_finished(pace))
}

// The marks that a beat is checked at: those before its lift, and then one for each tick from the
// lift to the `end`.
data Checkpoints { before: List<Mark>, during: List<Mark>, end: Pace }

// A body that only leans moves straight. So if it keeps its reach and its support at both ends of
// a wait for a lean, it does in between, however many ticks that takes.
fn checkpoints_of(scene: Scene, from: Pace, beat: Beat) -> Checkpoints {
  lift = scene.limits.after(from, beat.before, beat.before.ticks)
  var before = List<Mark>(), pace = from
  while is_on_way_to(scene, pace, lift) {
    before.push(pace.mark)
    only_leans = pace.mark.moment == lift.mark.moment
    pace = if only_leans { lift } else { scene.limits.after(from, beat.before, before.size) }
  }

  swing = scene.limits.follow(pace, beat.during, beat.during.ticks)
  Checkpoints { before, during: swing.map(each_pace => each_pace.mark), end: swing[swing.size - 1] }
}

// Finds a beat's steps, and returns none unless it then keeps every rule. A leg with no better
// foothold stays down, but the leader has to step.
pub fn perform(scene: Scene, from: Stance, beat: Beat, ground: Ground) -> Outcome? {
  // Each checkpoint is a tick of this body.
  Checkpoints { before, during, end } = checkpoints_of(scene, from.pace, beat)
  lifting = before.size
  motion = motion_along(scene.route, before + during)
  body = Body.new(scene.planned.creature, motion)
  aims = aims_at(scene, end, beat.lead)
  var timeline = Timeline.new(from.feet, body.creature.waits), lifts = List<Lift>()
  for tick in 0..body.last_tick {
    if tick == lifting {
      for leg in beat.legs {
        if not timeline.may_lift(leg, body.time_of(tick)) { return none }
        if better_step(scene, body, leg, tick, from.feet[leg], aims[leg], ground) is some(step) {
          timeline.add(step)
          lifts.push(Lift { tick: from.pace.tick + beat.before.ticks, leg, to: step.to })
        }

        if lifts.is_empty() { return none }
      }
    }

    if not can_move_on(body, timeline.tracks, tick) { return none }
  }

  feet = feet_after(from.feet, lifts)
  if not can_end_on(body, feet) { return none }
  Outcome { stance: Stance { pace: end, feet }, lifts }
}

// Returns a step that takes a foot nearer to its aim, or to where it will stay within reach.
fn better_step(
  scene: Scene,
  body: Body,
  leg: Int,
  tick: Int,
  from: Vec3,
  aim: Aim,
  ground: Ground,
) -> Footfall? {
  farthest = (from.xy() - aim.foot).length() - least_step(scene)
  is_urgent = not will_reach(scene, leg, aim, from)
  nearest_step(body, leg, tick, from, aim.foot, ground, foothold => {
    (is_urgent or (foothold.xy() - aim.foot).length() <= farthest)
      and will_reach(scene, leg, aim, foothold)
  })
}
