// Where a search starts from, and where each of its beats starts and ends.
import ../body { Body }
import ../pose { Vec3 }
import ./pace { Pace }

// A tick at which every foot is down.
pub data Stance { pace: Pace, feet: List<Vec3> }

// Whether the body can stand on all these feet at its last tick. Even if fewer of them held it up,
// a weight that's right on its margin may be judged differently once they're all down.
pub fn can_end_on(body: Body, feet: [Vec3]) -> Bool {
  body.is_supported(feet.map(foot => foot.xy()), body.last_tick, body.last_tick)
}
