// How the body's tempo and lean can change from tick to tick, within its leeway.
import ../body { Body }
import ../course { Mark }
import ../leeway { Leeway }
import ../motion { latest_micros }
import ../pose { Vec2 }
import ../route { whole_tick }

// A lean only uses this share of what's allowed, so that rounding can't take it over.
const lean_share = 0.999999

// A walk has a pose for every tick that the body waits, so a slower lean than this isn't tried.
const longest_lean = 1h

// Where the body is at a tick. Its tempo is how far the moment advanced in the tick before, so it's
// `whole_tick` at full speed.
pub data Pace { tick: Int, mark: Mark, tempo: Int }

// The body eases toward a tempo as quickly as it may, and takes `ticks` to move steadily to a lean.
pub data Shift { tempo: Int, lean: Vec2, ticks: Int }

// A leeway, in ticks and moments.
pub data Limits {
  // The moment at which the motion ends, and the tick by which the body has to be there.
  end: Int,
  deadline: Int,
  // How far behind the body may be by the deadline.
  spare: i128,
  greatest_lean: F64,
  // The most that the tempo and the lean may change in a tick.
  tempo_step: Int,
  lean_step: F64,
  // The most ticks that a lean may take.
  lean_ticks: Int,
}

pub fn Limits.new(leeway: Leeway, body: Body) -> Limits {
  route = body.motion.route
  tick = route.tick.micros()
  latest = latest_micros / tick - body.swing_ticks
  allowed = (route.duration + leeway.longest_delay) / route.tick
  deadline = max(body.last_tick, min(allowed, latest))
  delay = i128(leeway.longest_delay.micros()) * whole_tick / tick
  tempo_step = whole_tick.mul_div(tick, max(leeway.easing_time.micros(), tick), :floor)
  Limits {
    end: route.end,
    deadline,
    spare: min(delay, i128(deadline) * whole_tick - route.end),
    greatest_lean: lean_share * leeway.greatest_lean,
    tempo_step: tempo_step else panic("it's at most the full tempo"),
    lean_step: lean_share * leeway.lean_speed_for(body.creature) * route.tick.float_seconds(),
    lean_ticks: longest_lean / route.tick,
  }
}

// Returns where the body is some ticks into a shift. After the shift's own ticks, it keeps its
// lean.
pub fn Limits.after(self, pace: Pace, shift: Shift, ticks: Int) -> Pace {
  (advance, tempo) = @ease(pace.tempo, shift.tempo, ticks)
  from = pace.mark.lean
  lean = if ticks >= shift.ticks {
    shift.lean
  } else {
    from + (shift.lean - from) * (F64(ticks) / F64(shift.ticks))
  }

  moment = Int(min(pace.mark.moment + advance, i128(@end)))
  Pace { tick: pace.tick + ticks, mark: Mark { moment, lean }, tempo }
}

// Returns how far the moment advances in some ticks, and the tempo in the last of them.
fn Limits.ease(self, from: Int, to: Int, ticks: Int) -> (i128, Int) {
  easing = if @tempo_step == 0 { ticks } else { min(ticks, (to - from).abs() / @tempo_step) }
  step = (to - from).sign() * @tempo_step
  eased = from + step * easing
  advance = i128(from + step + eased) * easing / 2 + i128(ticks - easing) * to
  (advance, if easing < ticks { to } else { eased })
}

// Returns about how many ticks it takes to change the tempo by this much.
pub fn Limits.ticks_to_ease(self, change: Int) -> Int { change / max(@tempo_step, 1) }

// Returns where the body is at the start of a shift and at each of its next ticks, unless it
// finishes sooner.
pub fn Limits.follow(self, pace: Pace, shift: Shift, ticks: Int) -> List<Pace> {
  var paces: List<Pace> = [pace]
  while paces.size <= ticks and not @is_finished(paces[paces.size - 1]) {
    paces.push(@after(pace, shift, paces.size))
  }

  paces
}

pub fn Limits.is_finished(self, pace: Pace) -> Bool {
  pace.mark.moment == @end and pace.mark.lean == Vec2.zero()
}

// Returns the fewest ticks in which the body can move to a lean, or none if that isn't allowed, is
// too slow or would take it past the deadline.
pub fn Limits.ticks_to_lean(self, pace: Pace, lean: Vec2) -> Int? {
  if not (lean.length() <= @greatest_lean) { return none }
  if lean == pace.mark.lean { return 0 }
  ticks = try ((lean - pace.mark.lean).length() / @lean_step).ceil().to_int()
  if max(ticks, 1) <= min(@lean_ticks, @deadline - pace.tick) { max(ticks, 1) } else { none }
}

// Returns the quickest way back to full tempo and no lean, or none if the body would still finish
// too late. The body never goes where it has no such way, so it's always its legs that halt it.
pub fn Limits.recovery(self, pace: Pace) -> Shift? {
  if pace.tick > @deadline { return none }
  (advance, _) = @ease(pace.tempo, whole_tick, @deadline - pace.tick)
  lag = i128(@deadline) * whole_tick - pace.mark.moment - advance
  if lag > @spare { return none }
  Shift { tempo: whole_tick, lean: Vec2.zero(), ticks: try @ticks_to_lean(pace, Vec2.zero()) }
}
