// What the tests of several modules share.
import ./collector { Delay, Rack }
import ./measurement { Measurement }
import ./run { Run }
import ./units

// ## Small sizes, so that fronts are often missed, tubes often fill and racks often run out

pub type ShortLine = Int where 0 <= it <= 300  // microliters

pub type SmallTube = Int where 100 <= it <= 300     // microliters
pub type MediumTube = Int where 100 <= it <= 1_000  // microliters

pub type TinyRack = Int where 1 <= it <= 4     // tubes
pub type SmallRack = Int where 0 <= it <= 8    // tubes
pub type MediumRack = Int where 0 <= it <= 20  // tubes

// ## A run that's given its readings by hand

// Its threshold is 10 mAU, and its gradient is too long for it to end by itself.
pub fn new_run(rack: Rack, delay: Delay) -> Run { Run(1, units.max_ticks, 10_000, rack, delay) }

pub fn on_level_baseline(milli_au: Int) -> Measurement {
  Measurement { signal: 1_000 * milli_au, baseline: 0, continuous_signal: 1_000 * milli_au }
}
