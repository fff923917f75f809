// Follows the detector's baseline. It sees only what a real instrument would, which is the signal,
// the blend that was pumped and, while the pump is stopped, the lamp's reference beam. It goes on
// between runs, since an ingredient from one run may still be in the detector when the next begins.
import ./units { Blend, one_percent }

// The most that the baseline can rise, in µAU, by the detector's data sheet. A rise that these
// don't explain is taken for an ingredient.
const max_lamp_drift = 4       // each tick
const max_solvent_drift = 500  // for each 1% that the blend gets stronger
const min_solvent_drift = 300

pub type Baseline {
  pub readonly level: Int,
  pub readonly drift_in_stops: Int = 0,  // how far the lamp has drifted in all the stops so far
  pub readonly blend: Blend,             // of the liquid that was last pumped into the detector
}

// The detector has to be clear of ingredients.
pub fn Baseline.new(signal: Int, blend: Blend) -> Baseline { Baseline { level: signal, blend } }

// Takes a reading of new liquid, which has this blend.
pub fn Baseline.follow(edit self, signal: Int, blend: Blend) {
  @level = min(signal, @level + max_drift(blend - @blend))
  @blend = blend
}

// Follows the lamp while the pump is stopped. To allow for drift by the tick, as `follow` does,
// would swallow a whole peak in a long stop. To go by the signal would take in its noise at each
// stop, and that adds up.
pub fn Baseline.follow_lamp(edit self, lamp_change: Int) {
  @level += lamp_change
  @drift_in_stops += lamp_change
}

fn max_drift(blend_change: Int) -> Int {
  per_percent = if blend_change > 0 { max_solvent_drift } else { min_solvent_drift }
  max_lamp_drift + (per_percent * blend_change).ceil_div(one_percent)
}
