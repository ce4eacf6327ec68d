// What the planner keeps true of the tracks, however it chooses, rewinds and retries their steps.
import ./footholds { Ground, is_solid }
import ./track { Track }

// Every foot starts and lands on solid ground.
pub spec fn are_on_ground(tracks: [Track], ground: Ground) -> Bool {
  every track in tracks {
    is_solid(track.start, ground) and every step in track.steps { is_solid(step.to, ground) }
  }
}
