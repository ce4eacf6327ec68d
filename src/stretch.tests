import vectors { vec2 }

import ./planner { first_stance }
import /tests/zoo { level, robot, robot_at }

// The robot has stood still until tick 300, and leans to its left.
fn coast_for(duration: Duration, ground: Ground) -> Stretch {
  creature = robot()
  motion = Motion.rigid(duration, seconds => robot_at(0.1 * seconds))
  body = Body.new(creature, motion)
  scene = Scene.new(body, Leeway { longest_delay: 20s, greatest_lean: 0.06 })
  pace = Pace { tick: 300, mark: Mark { moment: 0, lean: vec2(0.0, 0.019) }, tempo: 0 }
  coast(scene, first_stance(body, ground), Stretch.at(pace), ground)
}

test "a body that coasts goes back to full tempo and no lean, and on to the end" {
  stretch = coast_for(20s, level)
  expect stretch.obstacle is none and stretch.last().tick == 2325
  expect stretch.paces.find_where(pace => pace.tempo == whole_tick) == 50
  expect stretch.paces.find_where(pace => pace.mark.lean == vec2(0.0, 0.0)) == 10
  expect stretch.lifts.size > 90 and stretch.lifts.all(lift => 300 <= lift.tick < 2325)
}

test "a body that coasts up to a cliff halts there" {
  stretch = coast_for(20s, point => if point.x < 1.5 { 0.0 } else { none })
  expect stretch.obstacle is some(:no_foothold(_))
  expect 1480 <= stretch.last().mark.moment / whole_tick <= 1513
}

test "a stretch that's spliced in takes the place of what came after its start" {
  var whole = coast_for(20s, level)
  first = copy whole.lifts[..2]
  from = whole.lifts[2].tick - 300
  whole.splice(Stretch { paces: whole.paces[from..from + 3], lifts: [], obstacle: :off_balance })
  expect whole.paces.map(pace => pace.tick) == List.filled_by(from + 3, count => 300 + count)
  expect whole.lifts == first and whole.obstacle == :off_balance
}
