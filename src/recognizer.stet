// Finds peaks in a run's readings as they arrive. It sees only their heights above the baseline,
// and knows nothing of the sample.
import ./units { Threshold }

// The readings from `since` to the latest are part of this peak. A peak is only recognized some
// readings after it began, so `since` may be in the past.
pub data Sighting { peak: Size, since: Size }

type Shape =
  | flat
  | foot(since: Size)  // off the baseline, but not yet high enough to count
  | rising(top: Int)
  | falling(bottom: Int, at: Size)

pub type Recognizer { pub readonly threshold: Threshold, shape: Shape = :flat, peaks: Size = 0 }
  claim if @shape is :falling(bottom, _) { bottom >= 0 }
  claim every method { @threshold == old @threshold }

pub spec fn Recognizer.is_in_peak(self) -> Bool { @shape is :rising(_) | :falling(_, _) }

// Whether the latest reading was on the baseline, and not even at the foot of a peak.
pub fn Recognizer.is_flat(self) -> Bool { @shape is :flat }

pub fn Recognizer.new(threshold: Threshold) -> Recognizer { Recognizer { threshold } }

// Takes the next reading's height. Peaks are numbered from 1.
pub fn Recognizer.observe(edit self, reading: Size, height: Int) -> Sighting? {
  // No peak begins under the threshold, and a reading that reaches it is always in a peak.
  claim if height < @threshold {
    @peaks == old @peaks and (result is none or old @is_in_peak())
  } else {
    result is not none
  }

  // A peak goes on for as long as it's a fifth of the threshold high.
  claim @is_in_peak() == (result is not none)
  claim if old @is_in_peak() { @is_in_peak() == (5 * height >= @threshold) }
  claim @is_flat() == (5 * height < @threshold)

  // A peak's edges are where it's a fifth of the threshold, which is always above the noise.
  if 5 * height < @threshold {
    @shape = :flat
    return none
  }

  match @shape {
    :flat => return @climb_from(reading, height)
    :foot(since) => return @climb_from(since, height)
    :rising(top) => if height <= top - @threshold {
      @shape = :falling(height, reading)
    } else {
      @shape = :rising(max(top, height))
    }
    :falling(bottom, at) => {
      // Two peaks that overlap are divided at the lowest point between them.
      if height >= bottom + @threshold { return @begin_peak(at, height) }
      if height < bottom { @shape = :falling(height, reading) }
    }
  }

  Sighting { peak: @peaks, since: reading }
}

fn Recognizer.climb_from(edit self, foot: Size, height: Int) -> Sighting? {
  if height >= @threshold { return @begin_peak(foot, height) }
  @shape = :foot(foot)
  none
}

fn Recognizer.begin_peak(edit self, since: Size, height: Int) -> Sighting {
  @peaks += 1
  @shape = :rising(height)
  Sighting { peak: @peaks, since }
}
