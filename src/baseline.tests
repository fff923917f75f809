import ./detector { Detector }
import ./helpers { Finder, peaks_in }

test "the baseline takes in no more of a rise than drift could explain" {
  (blend, baseline) = each((500_000, 4), (510_000, 504), (490_000, -296))
  var finder = Finder(10_000, 0, 500_000)
  _ = finder.observe(0, 50_000, blend)
  expect finder.baseline.level == baseline
}

test "the baseline follows a fall at once" { expect peaks_in([0, -20, -20, -5, -20]) == "...1." }

test "while the pump is stopped, the baseline moves with the lamp" {
  var stopped = Baseline(0, 0)
  stopped.follow(50_004, 0)  // The baseline takes in 4 of this, and the rest is a peak.
  for change in [-3_000, 10_000] { stopped.follow_lamp(change) }

  expect stopped.level == 7_004 and stopped.drift_in_stops == 7_000
}

// ## With the detector's own drift and noise

test "a peak is measured from a baseline that climbs under it" {
  var detector = Detector(1, 0)
  var finder = Finder(5_000, detector.signal, 0), sightings = List<Size>()
  for reading in 0..1_000 {
    blend = 1_000 * reading
    detector.measure(reading, blend, if 600 <= reading < 620 { 8.0 } else { 0.0 })
    if finder.observe(reading, detector.signal, blend) is not none { sightings.push(reading) }
    if reading == 610 {
      expect 7_700 < detector.signal - finder.baseline.level < 8_100
    }
  }

  expect sightings == List<Size>.filled_by(20, i => 600 + i)
}

// Each leg moves the blend to a new value, either at once or 0.1% a tick.
test "drift alone is never a peak" (seed: Int, start: u16, legs: List<(Blend, Bool)>) {
  var detector = Detector(seed, 0), clock: Size = start, blend: Blend = 0
  detector.measure(clock, blend, 0.0)
  var finder = Finder(1_000, detector.signal, blend)
  for (target, is_step) in legs {
    while blend != target {
      blend = if is_step { target } else { blend + (target - blend).clamp(-1_000, 1_000) }
      clock += 1
      detector.measure(clock, blend, 0.0)
      expect finder.observe(clock, detector.signal, blend) is none
    }
  }
}

test "the lamp's whole cycle is never a peak" {
  var detector = Detector(1, 500_000)
  var finder = Finder(1_000, detector.signal, 500_000)
  for clock in 1..24_000 {
    detector.measure(clock, 500_000, 0.0)
    expect finder.observe(clock, detector.signal, 500_000) is none
  }
}
