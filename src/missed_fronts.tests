// Returns a character for each of eight readings, which is the peak that missed it or else a dot.
fn MissedFronts.labels(self) -> Text {
  List.filled_by(8, reading => @peak_of(reading).map(peak => "{peak}") else ".").join("")
}

test "each front has its own readings and volume, until a later one takes the readings over" {
  var missed = MissedFronts()
  missed.add(Front { peak: 1, first: 1, end: 3, volume: 200 })
  missed.add(Front { peak: 3, first: 4, end: 5, volume: 50 })
  expect missed.labels() == ".11.3..."
  expect [0, 2, 3, 5].map(first => missed.skip_to_front(first, 8)) == [1, 2, 4, 8]

  missed.add(Front { peak: 4, first: 2, end: 7, volume: 450 })
  expect missed.labels() == ".144444."
  expect [1, 2, 3, 4].map(peak => missed.volume_of(peak)) == [200, 0, 50, 450]
}
