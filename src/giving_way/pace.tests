import vectors { vec2 }

import /tests/fixtures/zoo { straight, with_pairs }

// The legs' reach is 1, and a tick is 10 ms.
fn limits_of(leeway: Leeway, duration: Duration = 10s) -> Limits {
  motion = straight(1.0, duration)
  creature = with_pairs(3)
  Limits.new(leeway, Body.new(creature, motion))
}

fn setting_off(tempo: Int, lean: Vec2 = Vec2.zero()) -> Pace {
  Pace { tick: 0, mark: Mark { moment: 0, lean }, tempo }
}

type Percent = Int where 0 <= it <= 100

test "the moment advances by a tempo that eases toward its target" (
  from: Percent,
  to: Percent,
  easing: u8,
) {
  limits = limits_of(Leeway { easing_time: 7ms * Int(easing) })
  shift = Shift { tempo: whole_tick / 100 * to, lean: Vec2.zero(), ticks: 0 }
  var tempo = whole_tick / 100 * from, moment = 0
  for pace in limits.follow(setting_off(tempo), shift, 200)[1..] {
    tempo = shift.tempo.clamp(tempo - limits.tempo_step, tempo + limits.tempo_step)
    moment += tempo
    expect pace.tempo == tempo and pace.mark.moment == moment
  }

  expect tempo == shift.tempo
}

test "the tempo changes by the tick divided by the easing time" {
  expect limits_of(Leeway {}).tempo_step == whole_tick / 50
  expect limits_of(Leeway { easing_time: each(0s, 1ms, 10ms) }).tempo_step == whole_tick
}

test "a lean takes as long as its speed needs, and no more is allowed than the greatest" {
  limits = limits_of(Leeway { greatest_lean: 0.1 })
  expect limits.ticks_to_lean(setting_off(0), vec2(0.033, 0.044)) == 6
  expect limits.ticks_to_lean(setting_off(0), vec2(0.08, 0.08)) is none
  slow = limits_of(Leeway { greatest_lean: 0.1, lean_speed: 0.001 })
  expect slow.ticks_to_lean(setting_off(0), vec2(0.033, 0.044)) is none
}

test "a lean that would take over an hour isn't tried, however long the delay" {
  limits = limits_of(Leeway { longest_delay: 24h, greatest_lean: 0.1, lean_speed: 1e-6 })
  expect limits.ticks_to_lean(setting_off(0), vec2(0.00359, 0.0)) == 359_001
  expect limits.ticks_to_lean(setting_off(0), vec2(0.00361, 0.0)) is none
}

test "a body at the end of its motion has only finished once it's upright" {
  limits = limits_of(Leeway { longest_delay: 1s, greatest_lean: 0.1 }, 20ms)
  start = setting_off(whole_tick, vec2(0.035, 0.0))
  paces = limits.follow(start, limits.recovery(start) else panic("there's time"), 100)
  expect paces.map(pace => pace.mark.moment / whole_tick) == [0, 1, 2, 2, 2]
}

test "a body can only recover if it has the delay to spare for speeding up" {
  // From a standstill, half a second's easing loses 245 ms.
  expect limits_of(Leeway { longest_delay: 250ms }).recovery(setting_off(0)) is not none
  expect limits_of(Leeway { longest_delay: 240ms }).recovery(setting_off(0)) is none
  expect limits_of(Leeway { longest_delay: 1s * Int.max_value() }).recovery(setting_off(0))
    is not none
}

test "the rest of a motion's last tick isn't time to spare" {
  limits = limits_of(Leeway {}, 1001ms)
  expect limits.recovery(setting_off(whole_tick)) is not none
  expect limits.recovery(setting_off(whole_tick * 9 / 10)) is none
}
