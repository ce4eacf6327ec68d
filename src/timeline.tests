fn step(leg: Int, lift: Duration) -> Footfall {
  Footfall { leg, lift, land: lift + 1s, from: Vec3.zero(), to: Vec3.zero(), height: 1.0 }
}

fn chain_of_three() -> Timeline { Timeline.new(List.filled(3, Vec3.zero()), [(0, 1), (1, 2)]) }

test "a leg that's up holds back its neighbors on both sides of a wait, until it lands" {
  var timeline = chain_of_three()
  timeline.add(step(1, 0s))
  leg = each(0..3)
  expect not timeline.may_lift(leg, 999ms) and timeline.may_lift(leg, 1s)
}

test "legs that don't wait for each other may be up together" {
  var timeline = chain_of_three()
  timeline.add(step(0, 0s))
  expect timeline.may_lift(2, 0s)
}

test "steps are listed in order of time, and rewinding drops every leg's later ones" {
  var timeline = chain_of_three()
  for each_step in [step(2, 0s), step(1, 1s), step(0, 2s), step(1, 3s)] { timeline.add(each_step) }
  expect timeline.footfalls().map(step => step.leg) == [2, 1, 0, 1]
  timeline.rewind(1s)
  expect timeline.footfalls() == [step(2, 0s)]
}

test "moving one leg's footprint leaves the other legs' steps alone" {
  var timeline = chain_of_three()
  for each_step in [step(0, 0s), step(1, 1s), step(2, 2s)] { timeline.add(each_step) }
  moved = Footfall { ..step(1, 1s), to: Vec3 { x: 1.0, y: 0.0, z: 0.0 } }
  timeline.move_footprint(1, 0, moved, none)
  expect timeline.footfalls() == [step(0, 0s), moved, step(2, 2s)]
}
