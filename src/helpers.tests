// What the tests of several modules share.
import ./baseline { Baseline }
import ./collector { Delay, Rack }
import ./measurement { Measurement }
import ./recognizer { Recognizer, Sighting }
import ./run { Run }
import ./units { Blend, Threshold }

// ## Small sizes, so that fronts are often missed, tubes often fill and racks often run out

pub type ShortLine = Int where 0 <= it <= 300  // microliters

pub type SmallTube = Int where 100 <= it <= 300     // microliters
pub type MediumTube = Int where 100 <= it <= 1_000  // microliters

pub type TinyRack = Int where 1 <= it <= 4     // tubes
pub type SmallRack = Int where 0 <= it <= 8    // tubes
pub type MediumRack = Int where 0 <= it <= 20  // tubes

// ## A run that's given its readings by hand

// Its threshold is 10 mAU, and its gradient is too long for it to end by itself.
pub fn new_run(rack: Rack, delay: Delay) -> Run { Run(1, units.max_ticks, 10_000, rack, delay) }

pub fn on_level_baseline(milli_au: Int) -> Measurement {
  Measurement { signal: 1_000 * milli_au, baseline: 0, continuous_signal: 1_000 * milli_au }
}

// ## Finding peaks in a signal, with no run

// A recognizer, with the baseline that it's given heights from.
pub data Finder { recognizer: Recognizer, baseline: Baseline }

pub fn Finder.new(threshold: Threshold, signal: Int, blend: Blend) -> Finder {
  Finder { recognizer: Recognizer(threshold), baseline: Baseline(signal, blend) }
}

pub fn Finder.observe(edit self, reading: Size, signal: Int, blend: Blend) -> Sighting? {
  @baseline.follow(signal, blend)
  @recognizer.observe(reading, signal, signal - @baseline.level)
}

// Returns a character for each reading, which is the number of its peak or else a dot. The
// signals are in mAU, and the threshold is 10.
pub fn peaks_in(signals: [Int]) -> Text {
  var finder = Finder(10_000, 0, 0), labels = List.filled(signals.size, 0)
  for reading, signal in signals {
    sighting = finder.observe(reading, signal * 1_000, 0) else continue
    for earlier in sighting.since..=reading { labels[earlier] = sighting.peak }
  }

  labels.map(peak => if peak == 0 { "." } else { "{peak}" }).join("")
}
