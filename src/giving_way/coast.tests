import vectors { vec2 }

import ../course { Mark }
import ../planner { first_feet }
import ../route { whole_tick }
import /tests/fixtures/zoo { cliff, level, robot, robot_motion, roomy }

// The robot has stood still until tick 300, and leans to its left.
fn coast_for(duration: Duration, ground: Ground) -> Stretch {
  creature = robot()
  motion = robot_motion(0.1, duration)
  body = Body.new(creature, motion)
  scene = Scene.new(body, first_feet(body, ground), roomy)
  pace = Pace { tick: 300, mark: Mark { moment: 0, lean: vec2(0.0, 0.019) }, tempo: 0 }
  coast(scene, scene.first_feet, Stretch.at(pace), ground)
}

test "a body that coasts goes back to full tempo and no lean, and on to the end" {
  stretch = coast_for(20s, level)
  expect stretch.obstacle is none and stretch.last().tick == 2325
  expect stretch.paces.find_where(pace => pace.tempo == whole_tick) == 50
  expect stretch.paces.find_where(pace => pace.mark.lean == vec2(0.0, 0.0)) == 10
  expect stretch.lifts.size > 90 and stretch.lifts.all(lift => 300 <= lift.tick < 2325)
}

test "a body that coasts up to a cliff halts there" {
  stretch = coast_for(20s, cliff)
  expect stretch.obstacle is some(:no_foothold(_))
  expect 1480 <= stretch.last().mark.moment / whole_tick <= 1513
}

test "a stretch that's spliced in takes the place of what came after its start" {
  var whole = coast_for(20s, level)
  first = copy whole.lifts[..2]
  from = whole.lifts[2].tick - 300
  whole.splice(Stretch { paces: whole.paces[from..from + 3], lifts: [], obstacle: :off_balance })
  expect whole.paces.map(pace => pace.tick) == List.filled_by(from + 3, count => 300 + count)
  expect whole.lifts == first and whole.obstacle == :off_balance
}
