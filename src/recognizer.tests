import ./helpers { peaks_in }

test "a peak runs from its foot to its tail" {
  expect peaks_in([0, 1, 3, 8, 30, 50, 30, 8, 3, 1, 0, 40, 0]) == "..1111111..2."
}

test "a bump under the threshold isn't a peak, or part of a later one" {
  expect peaks_in([0, 3, 9, 3, 0, 3, 11, 0]) == ".....11."
}

test "peaks that overlap are divided at the valley" {
  expect peaks_in([0, 50, 30, 20, 25, 29, 60, 0]) == ".112222."
}

test "a dip or a rise that's less than the threshold doesn't divide a peak" {
  expect peaks_in([0, 50, 41, 80, 0]) == ".111."
  expect peaks_in([0, 50, 20, 29, 0]) == ".111."
}

test "exactly the threshold is enough to make a peak, or to divide one" {
  var recognizer = Recognizer(10_000), labels = List<Size>()
  for reading, height in [9_999, 10_000, 50_000, 40_000, 49_999, 50_000, 2_000, 1_999] {
    labels.push(recognizer.observe(reading, height, height)?.peak else 0)
  }

  expect labels == [0, 1, 1, 1, 1, 2, 2, 0]
}

// Returns the readings that peaks begin at. Each has a continuous signal and a height, in mAU.
fn starts_in(readings: [(Int, Int)]) -> List<Size> {
  var recognizer = Recognizer(10_000), starts = List<Size>()
  for reading, (signal, height) in readings {
    sighting = recognizer.observe(reading, 1_000 * signal, 1_000 * height) else continue
    if sighting.peak > starts.size { starts.push(sighting.since) }
  }

  starts
}

test "a valley takes a fall of the threshold in both the signal and the height" {
  expect starts_in([(50, 50), (40, 40), (60, 60)]) == [0, 1]
  expect starts_in([(50, 50), (41, 20), (60, 39)]) == [0]
  expect starts_in([(50, 50), (20, 41), (40, 61)]) == [0]
}

test "the signal's fall counts from its own top, in the same peak" {
  expect starts_in([(50, 50), (60, 45), (50, 35), (70, 55)]) == [0, 2]
  expect starts_in([(90, 90), (20, 20), (40, 40), (40, 20), (60, 40)]) == [0, 1]
  expect starts_in([(90, 90), (0, 0), (40, 40), (40, 20), (60, 40)]) == [0, 2]
}

test "a division doesn't move to where only the height is lower" {
  expect starts_in([(50, 50), (38, 38), (45, 30), (55, 40)]) == [0, 1]
}
