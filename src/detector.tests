fn signal_of(clock: Size, blend: Blend, concentration: F64) -> Int {
  var detector = Detector(1, 0)
  detector.measure(clock, blend, concentration)
  detector.signal
}

test "the lamp, the solvent and the ingredients add up" {
  expect signal_of(0, 0, 0.0).abs() <= 50
  expect (signal_of(1_500, 0, 0.0) - 3_000).abs() <= 50
  expect (signal_of(4_500, 1_000_000, 0.0) - 37_000).abs() <= 50
  expect (signal_of(4_500, 1_000_000, 2.5) - 39_500).abs() <= 50
}

fn noise(seed: Int) -> List<Int> {
  var detector = Detector(seed, 0), signals = List<Int>()
  for _ in 0..20 {
    detector.measure(0, 0, 0.0)
    signals.push(detector.signal)
  }

  signals
}

test "a seed repeats its noise" {
  expect noise(7) == noise(7)
  expect noise(7) != noise(8)
}
