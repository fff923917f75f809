// Finds peaks in a run's readings as they arrive. It sees only each one's continuous signal and
// height, which measurement.stet explains, and knows nothing of the sample.
import ./units { Threshold }

// The readings from `since` to the latest are part of this peak. A peak is only recognized some
// readings after it began, so `since` may be in the past.
pub data Sighting { peak: Size, since: Size }

type Shape =
  | flat
  | foot(since: Size)  // off the baseline, but not yet high enough to count
  | rising(top: Int)
  | falling(bottom: Int, at: Size)

pub type Recognizer {
  pub readonly threshold: Threshold,
  shape: Shape = :flat,
  peaks: Size = 0,
  top_continuous_signal: Int = 0,  // the highest since the latest peak was recognized
}
  claim if @shape is :falling(bottom, _) { bottom >= 0 }
  claim every method { @threshold == old @threshold }

pub spec fn Recognizer.is_in_peak(self) -> Bool { @shape is :rising(_) | :falling(_, _) }

// Whether the latest reading was on the baseline, and not even at the foot of a peak.
pub fn Recognizer.is_flat(self) -> Bool { @shape is :flat }

pub fn Recognizer.new(threshold: Threshold) -> Recognizer { Recognizer { threshold } }

// Takes the next reading. Peaks are numbered from 1.
pub fn Recognizer.observe(
  edit self,
  reading: Size,
  continuous_signal: Int,
  height: Int,
) -> Sighting? {
  // No peak begins under the threshold, and a reading that reaches it is always in a peak.
  claim if height < @threshold {
    @peaks == old @peaks and (result is none or old @is_in_peak())
  } else {
    result is not none
  }

  // A peak goes on for as long as it's a fifth of the threshold high.
  claim @is_in_peak() == (result is not none)
  claim if old @is_in_peak() { @is_in_peak() == (5 * height >= @threshold) }
  claim @is_flat() == (5 * height < @threshold)

  // A peak's edges are where it's a fifth of the threshold, which is always above the noise.
  if 5 * height < @threshold {
    @shape = :flat
    return none
  }

  // The height also falls when the baseline climbs into a slow peak, and that's no valley.
  @top_continuous_signal = max(@top_continuous_signal, continuous_signal)
  has_signal_fallen = continuous_signal <= @top_continuous_signal - @threshold

  match @shape {
    :flat => return @climb_from(reading, continuous_signal, height)
    :foot(since) => return @climb_from(since, continuous_signal, height)
    :rising(top) => if height <= top - @threshold and has_signal_fallen {
      @shape = :falling(height, reading)
    } else {
      @shape = :rising(max(top, height))
    }
    :falling(bottom, at) => {
      // Two peaks that overlap are divided at the lowest point where the signal is down too.
      if height >= bottom + @threshold { return @begin_peak(at, continuous_signal, height) }
      if height < bottom {
        @shape = :falling(height, if has_signal_fallen { reading } else { at })
      }
    }
  }

  Sighting { peak: @peaks, since: reading }
}

fn Recognizer.climb_from(edit self, foot: Size, continuous_signal: Int, height: Int) -> Sighting? {
  if height >= @threshold { return @begin_peak(foot, continuous_signal, height) }
  @shape = :foot(foot)
  none
}

fn Recognizer.begin_peak(edit self, since: Size, continuous_signal: Int, height: Int) -> Sighting {
  @peaks += 1
  @shape = :rising(height)
  @top_continuous_signal = continuous_signal
  Sighting { peak: @peaks, since }
}
