import vectors { vec3 }

fn at(x: F64) -> Vec3 { vec3(x, 0.0, 0.0) }

fn two_steps() -> Track {
  var track = Track.new(at(0.0))
  track.add(Footfall { leg: 0, lift: 1s, land: 2s, from: at(0.0), to: at(4.0), height: 1.0 })
  track.add(Footfall { leg: 0, lift: 3s, land: 4s, from: at(4.0), to: at(6.0), height: 1.0 })
  track
}

test "a foot stays put between its arcs" {
  expect [-1s, 1s, 1.5s, 2s, 3s, 3.5s, 4s, 9s].map(time => two_steps().position_at(time)) == [
    at(0.0),
    at(0.0),
    vec3(2.0, 0.0, 1.0),
    at(4.0),
    at(4.0),
    vec3(5.0, 0.0, 1.0),
    at(6.0),
    at(6.0),
  ]
}

test "a foot is up from its lift until just before it lands" {
  expect [999ms, 1s, 1999ms, 2s].map(time => two_steps().is_up(time)) == [false, true, true, false]
}

test "a foot is planted before, between and after its steps, and not during them" {
  expect [999ms, 1s, 2s, 3s, 3999ms, 4s].map(time => two_steps().planted_foot(time))
    == [at(0.0), none, at(4.0), none, none, at(6.0)]
}

test "an arc leaves and meets the ground vertically" {
  step = two_steps().steps[0]
  expect step.arc(0.0) == step.from and step.arc(1.0) == step.to
  expect step.arc(0.001).z > 100 * step.arc(0.001).x
  expect step.arc(0.999).z > 100 * (4.0 - step.arc(0.999).x)
}

test "rewinding keeps a step that's already in the air" {
  var track = two_steps()
  track.rewind(3001ms)
  expect track.steps == two_steps().steps
  track.rewind(3s)
  expect track.steps == two_steps().steps[..1] and track.end() == at(4.0)
}

test "a moved footprint is where one step lands and the next one starts" {
  var track = two_steps()
  arrival = Footfall { ..track.steps[0], to: at(2.0) }
  track.move_footprint(0, arrival, Footfall { ..track.steps[1], from: at(2.0) })
  expect [1s, 1.5s, 2s, 3s, 3.5s, 4s].map(time => track.position_at(time))
    == [at(0.0), vec3(1.0, 0.0, 1.0), at(2.0), at(2.0), vec3(4.0, 0.0, 1.0), at(6.0)]
}

test "a foot stays on its last footprint once that's moved" {
  var track = two_steps()
  track.move_footprint(1, Footfall { ..track.steps[1], to: at(5.0) }, none)
  expect track.steps[0] == two_steps().steps[0] and track.position_at(9s) == at(5.0)
}

test "a steep arc goes straight up, across and straight down" {
  step = Footfall { ..two_steps().steps[0], is_steep: true }
  expect [0.0, 0.125, 0.5, 0.875, 1.0].map(fraction => step.arc(fraction))
    == [at(0.0), vec3(0.0, 0.0, 0.4375), vec3(2.0, 0.0, 1.0), vec3(4.0, 0.0, 0.4375), at(4.0)]
}

type Small = Int where 0 <= it <= 8

test "no part of an arc strays further from a straight move than is allowed for" (
  length: Small,
  height: Small,
  is_steep: Bool,
  part: u8,
  halvings: Small,
) {
  to = vec3(F64(length), 0.0, 1.0)
  step = Footfall { leg: 0, lift: 0s, land: 1s, from: at(0.0), to, height: F64(height), is_steep }
  span = 0.5.powi(halvings)
  start = (1.0 - span) * F64(part) / 255
  for count in 0..=20 {
    share = F64(count) / 20
    straight = step.arc(start).mix(step.arc(start + span), share)
    expect (step.arc(start + span * share) - straight).length() <= step.stray_during(span) + 1e-12
  }
}
