// The absorbance detector at the column's outlet. Its signal is in µAU, thousandths of a mAU.
import math { tau }
import random
import ./units { Blend, one_percent }

const noise_amplitude = 50
const lamp_amplitude = 3_000.0
const lamp_period = 6_000  // ticks
const response = 1_000.0   // for each µg/mL of any ingredient

pub type Detector { rng: random.Rng, pub readonly signal: Int = 0 }

// The same seed gives the same noise.
pub fn Detector.new(seed: Int, blend: Blend) -> Detector {
  var detector = Detector { rng: random.new(seed) }
  detector.measure(0, blend, 0.0)
  detector
}

// Takes a reading of liquid that has this blend, and this many µg/mL of ingredients.
pub fn Detector.measure(edit self, clock: Size, blend: Blend, concentration: F64) {
  lamp = lamp_amplitude * (tau * F64(clock % lamp_period) / F64(lamp_period)).sin()
  light = (lamp + response * concentration).round().to_int() else panic("a sample is finite")
  @signal = light + solvent_absorbance(blend) + @rng.between(-noise_amplitude, noise_amplitude)
}

// The strong solvent absorbs light too, so the baseline climbs with the gradient.
fn solvent_absorbance(blend: Blend) -> Int {
  (300 * one_percent + blend) * blend / (one_percent * one_percent)
}
