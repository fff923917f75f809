import ./baseline { Baseline }
import ./detector { Detector }
import ./units { Blend }

// A recognizer, with the baseline that it's given heights from.
type Finder { recognizer: Recognizer, baseline: Baseline }

fn Finder.new(threshold: Threshold, signal: Int, blend: Blend) -> Finder {
  Finder { recognizer: Recognizer(threshold), baseline: Baseline(signal, blend) }
}

fn Finder.observe(edit self, reading: Size, signal: Int, blend: Blend) -> Sighting? {
  @baseline.follow(signal, blend)
  @recognizer.observe(reading, signal, signal - @baseline.level)
}

// Returns a character for each reading, which is the number of its peak or else a dot. The
// signals are in mAU, and the threshold is 10.
fn peaks_in(signals: [Int]) -> Text {
  var finder = Finder(10_000, 0, 0), labels = List.filled(signals.size, 0)
  for reading, signal in signals {
    sighting = finder.observe(reading, signal * 1_000, 0) else continue
    for earlier in sighting.since..=reading { labels[earlier] = sighting.peak }
  }

  labels.map(peak => if peak == 0 { "." } else { "{peak}" }).join("")
}

test "a peak runs from its foot to its tail" {
  expect peaks_in([0, 1, 3, 8, 30, 50, 30, 8, 3, 1, 0, 40, 0]) == "..1111111..2."
}

test "a bump under the threshold isn't a peak, or part of a later one" {
  expect peaks_in([0, 3, 9, 3, 0, 3, 11, 0]) == ".....11."
}

test "peaks that overlap are divided at the valley" {
  expect peaks_in([0, 50, 30, 20, 25, 29, 60, 0]) == ".112222."
}

test "a dip or a rise that's less than the threshold doesn't divide a peak" {
  expect peaks_in([0, 50, 41, 80, 0]) == ".111."
  expect peaks_in([0, 50, 20, 29, 0]) == ".111."
}

test "exactly the threshold is enough to make a peak, or to divide one" {
  var recognizer = Recognizer(10_000), labels = List<Size>()
  for reading, height in [9_999, 10_000, 50_000, 40_000, 49_999, 50_000, 2_000, 1_999] {
    labels.push(recognizer.observe(reading, height, height)?.peak else 0)
  }

  expect labels == [0, 1, 1, 1, 1, 2, 2, 0]
}

// Returns the readings that peaks begin at. Each has a signal and a height, in mAU.
fn starts_in(readings: [(Int, Int)]) -> List<Size> {
  var recognizer = Recognizer(10_000), starts = List<Size>()
  for reading, (signal, height) in readings {
    sighting = recognizer.observe(reading, 1_000 * signal, 1_000 * height) else continue
    if sighting.peak > starts.size { starts.push(sighting.since) }
  }

  starts
}

test "a valley takes a fall of the threshold in both the signal and the height" {
  expect starts_in([(50, 50), (40, 40), (60, 60)]) == [0, 1]
  expect starts_in([(50, 50), (41, 20), (60, 39)]) == [0]
  expect starts_in([(50, 50), (20, 41), (40, 61)]) == [0]
}

test "the signal's fall counts from its own top, in the same peak" {
  expect starts_in([(50, 50), (60, 45), (50, 35), (70, 55)]) == [0, 2]
  expect starts_in([(90, 90), (20, 20), (40, 40), (40, 20), (60, 40)]) == [0, 1]
  expect starts_in([(90, 90), (0, 0), (40, 40), (40, 20), (60, 40)]) == [0, 2]
}

test "a division doesn't move to where only the height is lower" {
  expect starts_in([(50, 50), (38, 38), (45, 30), (55, 40)]) == [0, 1]
}

test "the baseline takes in no more of a rise than drift could explain" {
  (blend, baseline) = each((500_000, 4), (510_000, 504), (490_000, -296))
  var finder = Finder(10_000, 0, 500_000)
  _ = finder.observe(0, 50_000, blend)
  expect finder.baseline.level == baseline
}

test "while the pump is stopped, the baseline moves with the lamp" {
  height = each(50_000, 101, 100, 0)
  var stopped = Baseline(0, 0)
  stopped.follow(4 + height, 0)
  for change in [-3_000, 10_000] { stopped.follow_lamp(change) }

  expect stopped.level == 7_004
}

test "the baseline follows a fall at once" { expect peaks_in([0, -20, -20, -5, -20]) == "...1." }

test "a peak is measured from a baseline that climbs under it" {
  var detector = Detector(1, 0)
  var finder = Finder(5_000, detector.signal, 0), sightings = List<Size>()
  for reading in 0..1_000 {
    blend = 1_000 * reading
    detector.measure(reading, blend, if 600 <= reading < 620 { 8.0 } else { 0.0 })
    if finder.observe(reading, detector.signal, blend) is not none { sightings.push(reading) }
    if reading == 610 {
      expect 7_700 < detector.signal - finder.baseline.level < 8_100
    }
  }

  expect sightings == List<Size>.filled_by(20, i => 600 + i)
}

// Each leg moves the blend to a new value, either at once or 0.1% a tick.
test "drift alone is never a peak" (seed: Int, start: u16, legs: List<(Blend, Bool)>) {
  var detector = Detector(seed, 0), clock: Size = start, blend: Blend = 0
  detector.measure(clock, blend, 0.0)
  var finder = Finder(1_000, detector.signal, blend)
  for (target, is_step) in legs {
    while blend != target {
      blend = if is_step { target } else { blend + (target - blend).clamp(-1_000, 1_000) }
      clock += 1
      detector.measure(clock, blend, 0.0)
      expect finder.observe(clock, detector.signal, blend) is none
    }
  }
}

test "the lamp's whole cycle is never a peak" {
  var detector = Detector(1, 500_000)
  var finder = Finder(1_000, detector.signal, 500_000)
  for clock in 1..24_000 {
    detector.measure(clock, 500_000, 0.0)
    expect finder.observe(clock, detector.signal, 500_000) is none
  }
}
