// The absorbance detector at the column's outlet. Its signal is in µAU, thousandths of a mAU.
import math { tau }
import random
import ./units { Blend, one_percent }

const noise_amplitude = 50
const lamp_amplitude = 3_000.0
const lamp_period = 6_000  // ticks
const response = 1_000.0   // for each µg/mL of any ingredient

pub type Detector { rng: random.Rng, pub readonly signal: Int = 0 }

// The same seed gives the same noise.
pub fn Detector.new(seed: Int, blend: Blend) -> Detector {
  var detector = Detector { rng: random.new(seed) }
  detector.measure(0, blend, 0.0)
  detector
}

// Takes a reading of liquid that has this blend, and this many µg/mL of ingredients.
pub fn Detector.measure(edit self, clock: Size, blend: Blend, concentration: F64) {
  claim (@signal - drift(clock, blend) - sample_absorbance(concentration)).abs() <= 50

  light = lamp_alone[clock % lamp_period] + sample_absorbance(concentration)
  @signal = light + solvent_absorbance(blend) + @rng.between(-noise_amplitude, noise_amplitude)
}

// What the lamp has added to the signal in the tick after `clock`, by a reference beam that doesn't
// pass through the liquid.
pub fn lamp_change(clock: Size) -> Int {
  lamp_alone[(clock + 1) % lamp_period] - lamp_alone[clock % lamp_period]
}

// What the ingredients add to the signal.
pub fn sample_absorbance(concentration: F64) -> Int {
  claim result >= 0 and if concentration == 0.0 { result == 0 }

  if concentration == 0.0 { return 0 }

  // Rounding could leave a concentration a hair under zero, but an ingredient only ever absorbs.
  max((response * concentration).round().to_int() else panic("a sample is finite"), 0)
}

fn lamp_at(phase: Size) -> Int {
  lamp = lamp_amplitude * (tau * F64(phase) / F64(lamp_period)).sin()
  lamp.round().to_int() else panic("a sine is finite")
}

// A proof can't follow a sine, but the build can check every step in a table of it.
const lamp_alone: List<Int> = List.filled_by(lamp_period, phase => lamp_at(phase))
const is_lamp_slow: Bool = rises_slowly(lamp_alone)

fn rises_slowly(cycle: [Int]) -> Bool {
  cycle.size == lamp_period
    and every i in 0..lamp_period { cycle[(i + 1) % lamp_period] - cycle[i] <= 4 }
}

// The strong solvent absorbs light too, so the baseline climbs with the gradient.
fn solvent_absorbance(blend: Blend) -> Int {
  (300 * one_percent + blend) * blend / (one_percent * one_percent)
}

// ## The data sheet

// The signal with no ingredients and no noise.
pub spec fn drift(clock: Int, blend: Blend) -> Int {
  lamp_alone[clock.floor_mod(lamp_period)] + solvent_absorbance(blend)
}

// In a tick, the lamp adds at most 4 µAU. Each 1% more of the strong solvent adds at most 500, and
// each 1% less takes away at least 300.
pub proof fn drift_is_limited(clock: Size, before: Blend, after: Blend) {
  spec per_percent = if after > before { 500 } else { 300 }
  claim drift(clock + 1, after) - drift(clock, before)
    <= 4 + (per_percent * (after - before)).ceil_div(one_percent)

  prove is_lamp_slow
  prove rises_slowly(lamp_alone)

  // The solvent's absorbance is a parabola, whose slope stays between those two rates.
  prove (3_000_000 + after) * after - (3_000_000 + before) * before
    <= 10_000 * per_percent * (after - before)
}
