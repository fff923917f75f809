// Finds peaks in a run's readings as they arrive. It sees only what a real instrument would, which
// is the detector's signal and the blend that was pumped, and knows nothing of the sample.
import ./units { Blend, one_percent, Threshold }

// The most that the baseline can rise, in µAU, by the detector's data sheet. A rise that these
// don't explain is taken for an ingredient.
const max_lamp_drift = 4       // each tick
const max_solvent_drift = 500  // for each 1% that the blend gets stronger
const min_solvent_drift = 300

// The readings from `since` to the latest are part of this peak. A peak is only recognized some
// readings after it began, so `since` may be in the past.
pub data Sighting { peak: Size, since: Size }

// Heights are measured from the baseline.
type Shape =
  | flat
  | foot(since: Size)  // off the baseline, but not yet high enough to count
  | rising(top: Int)
  | falling(bottom: Int, at: Size)

pub type Recognizer {
  pub readonly threshold: Threshold,
  pub readonly baseline: Int,
  blend: Blend,
  shape: Shape = :flat,
  peaks: Size = 0,
}
  claim if @shape is :falling(bottom, _) { bottom >= 0 }
  claim every method { @threshold == old @threshold }

spec fn Recognizer.is_in_peak(self) -> Bool { @shape is :rising(_) | :falling(_, _) }

// The baseline is no further under the detector's true drift than noise can take it.
pub spec fn Recognizer.has_kept_up(self, drift: Int, blend: Blend) -> Bool {
  @blend == blend and @baseline >= drift - 50
}

// The signal at the injection is taken as the baseline.
pub fn Recognizer.new(threshold: Threshold, signal: Int, blend: Blend) -> Recognizer {
  Recognizer { threshold, baseline: signal, blend }
}

// Takes the next reading, and the blend that was in the detector. Peaks are numbered from 1.
pub fn Recognizer.observe(edit self, reading: Size, signal: Int, blend: Blend) -> Sighting? {
  // No peak begins under the threshold, and a reading that reaches it is always in a peak.
  claim if signal - @baseline < @threshold {
    @peaks == old @peaks and (result is none or old @is_in_peak())
  } else {
    result is not none
  }

  // A peak goes on for as long as it's a fifth of the threshold high.
  claim @is_in_peak() == (result is not none)
  claim if old @is_in_peak() { @is_in_peak() == (5 * (signal - @baseline) >= @threshold) }

  @baseline = min(signal, @baseline + max_drift(blend - @blend))
  @blend = blend
  @follow(reading, signal - @baseline)
}

fn max_drift(blend_change: Int) -> Int {
  per_percent = if blend_change > 0 { max_solvent_drift } else { min_solvent_drift }
  max_lamp_drift + (per_percent * blend_change).ceil_div(one_percent)
}

fn Recognizer.follow(edit self, reading: Size, height: Int) -> Sighting? {
  // A peak's edges are where it's a fifth of the threshold, which is always above the noise.
  if 5 * height < @threshold {
    @shape = :flat
    return none
  }

  match @shape {
    :flat => return @climb_from(reading, height)
    :foot(since) => return @climb_from(since, height)
    :rising(top) => if height <= top - @threshold {
      @shape = :falling(height, reading)
    } else {
      @shape = :rising(max(top, height))
    }
    :falling(bottom, at) => {
      // Two peaks that overlap are divided at the lowest point between them.
      if height >= bottom + @threshold { return @begin_peak(at, height) }
      if height < bottom { @shape = :falling(height, reading) }
    }
  }

  Sighting { peak: @peaks, since: reading }
}

fn Recognizer.climb_from(edit self, foot: Size, height: Int) -> Sighting? {
  if height >= @threshold { return @begin_peak(foot, height) }
  @shape = :foot(foot)
  none
}

fn Recognizer.begin_peak(edit self, since: Size, height: Int) -> Sighting {
  @peaks += 1
  @shape = :rising(height)
  Sighting { peak: @peaks, since }
}
