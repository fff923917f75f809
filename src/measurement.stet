// What a run is told about one tick's liquid. The detector's own signal is never passed on as it
// is, since a client and the recognizer each need something else taken off it.
import ./baseline { Baseline }

// All in µAU.
pub data Measurement {
  // The detector's signal less the zero, which is what a client is shown.
  signal: Int,
  // The baseline less the same zero, so that the height doesn't depend on the zero.
  baseline: Int,
  // The detector's signal less the lamp's drift in all the stops so far, with no zero taken off.
  // A valley needs this to fall as well as the height, since the height alone also falls when the
  // baseline climbs into a slow peak. `signal` won't do for that: it jumps at a ZERO and across a
  // pause, which could make a valley or hide one.
  continuous_signal: Int,
}

pub fn Measurement.new(detected: Int, baseline: Baseline, zero: Int) -> Measurement {
  Measurement {
    signal: detected - zero,
    baseline: baseline.level - zero,
    continuous_signal: detected - baseline.drift_in_stops,
  }
}

// How far the signal is above the baseline.
pub fn Measurement.height(self) -> Int { @signal - @baseline }
