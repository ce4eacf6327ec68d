import vectors { vec2 }

import ../creature { Creature }
import ../leeway { Leeway }
import ../planner { first_feet }
import /tests/fixtures/zoo { level, quadruped, robot, robot_motion }

const upright = Leeway { longest_delay: 20s }

// Returns the beats that can be performed at the start of a walk at 0.2 m/s, and their steps.
fn first_beats(
  creature: Creature,
  leeway: Leeway,
  ground: Ground = level,
) -> List<(Beat, List<Lift>)> {
  motion = robot_motion(0.2, 5s)
  body = Body.new(creature, motion)
  scene = Scene.new(body, first_feet(body, ground), leeway)
  pace = Pace { tick: 0, mark: Mark { moment: 0, lean: Vec2.zero() }, tempo: whole_tick }
  from = Stance { pace, feet: scene.first_feet }
  proposals(scene, from).filter_map(proposal => {
    (proposal.beat, try perform(scene, from, proposal.beat, ground)?.lifts)
  })
}

test "a hexapod's legs can step as a tripod, and land half a stride ahead" {
  (_, lifts) = first_beats(robot(), upright)
      .first_where(((beat, _)) => { beat.legs == [0, 3, 4] and beat.during.tempo == whole_tick })
    else panic("there's no tripod")

  expect lifts.map(lift => lift.tick) == [0, 0, 0]
  expect (lifts[0].to.x - (0.16 + 0.04 + 0.05)).abs() < 1e-6
}

test "a quadruped lifts one leg at a time, once its weight is over the other three" {
  beats = first_beats(quadruped(), upright).map(((beat, _)) => beat)
  expect beats.any(beat => not beat.legs.is_empty())
  expect beats.all(beat => beat.legs.is_empty() or beat.legs == [2] or beat.legs == [3])
}

test "no beat slows a body that has no delay to spare" {
  expect first_beats(robot(), Leeway {}).all(((beat, _)) => beat.during.tempo == whole_tick)
}

test "a leg at the edge of a cliff stays down while the rest of its group steps" {
  beats = first_beats(robot(), upright, point => if point.x <= 0.16 { 0.0 } else { none })
  expect beats.any(((beat, lifts)) => beat.legs.size == 3 and lifts.size == 2)
  expect beats.all(((_, lifts)) => lifts.all(lift => lift.leg >= 2))
}

test "only the ticks in which the body just leans are skipped" {
  motion = robot_motion(0.2, 5s)
  creature = quadruped()
  body = Body.new(creature, motion)
  scene = Scene.new(body, first_feet(body, level), upright)
  from = Pace { tick: 0, mark: Mark { moment: 0, lean: Vec2.zero() }, tempo: whole_tick }
  before = Shift { tempo: 0, lean: vec2(0.01, 0.0), ticks: 1000 }
  beat = Beat { before, during: Shift { ..before, ticks: 20 }, legs: [0], lead: 0.05 }

  // The moment last advances in tick 49, since easing off takes half a second.
  all = paces_of(scene, from, beat)
  expect all.map(pace => pace.tick) == List.filled_by(1021, tick => tick)
  marks = all.map(pace => pace.mark)
  expect checkpoints_of(scene, from, beat)
    == Checkpoints { before: marks[..=49], during: marks[1000..], end: all[1020] }
}
