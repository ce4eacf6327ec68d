// Checks that a course keeps within its leeway. It shares nothing with the code that plans one.
import ./course { Course, Mark }
import ./creature { Creature }
import ./leeway { Leeway }
import ./pose { Vec2 }
import ./route { whole_tick }

pub fn is_allowed(course: Course, leeway: Leeway, creature: Creature) -> Bool {
  if course.marks[0] != (Mark { moment: 0, lean: Vec2.zero() }) { return false }
  lean_step = leeway.lean_speed_for(creature) * course.route.tick.float_seconds()
  for tick in 1..course.marks.size {
    lean = course.marks[tick].lean
    if not (lean.length() <= leeway.greatest_lean) { return false }
    if not ((lean - course.marks[tick - 1].lean).length() <= lean_step) { return false }
    if not keeps_tempo(course, tick, leeway.easing_time) { return false }
    if not keeps_time(course, tick, leeway.longest_delay) { return false }
  }

  true
}

// The body may start at any tempo, and stop at once at the motion's end.
fn keeps_tempo(course: Course, tick: Int, easing_time: Duration) -> Bool {
  moment = course.marks[tick].moment
  tempo = moment - course.marks[tick - 1].moment
  if not (0 <= tempo <= whole_tick and moment <= course.route.end) { return false }
  if tick == 1 { return true }

  change = tempo - (course.marks[tick - 1].moment - course.marks[tick - 2].moment)
  if change < 0 and moment == course.route.end { return true }
  i128(change.abs()) * easing_time.micros() <= i128(whole_tick) * course.route.tick.micros()
}

// A body isn't late for a motion that ends between two ticks if it's there by the second.
fn keeps_time(course: Course, tick: Int, longest_delay: Duration) -> Bool {
  moment = course.marks[tick].moment
  lag = i128(tick) * whole_tick - moment
  if moment == course.route.end and lag < whole_tick { return true }
  lag * course.route.tick.micros() <= i128(longest_delay.micros()) * whole_tick
}
