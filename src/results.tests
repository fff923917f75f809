import ./collector { Rack }
import ./helpers { MediumRack, new_run, on_level_baseline, ShortLine, SmallTube }
import ./units { Flow }

type SignalChange = Int where -12 <= it <= 12  // mAU, and often less than the threshold

// Returns the microliters in a row's field, if it has that field.
fn microliters(row: Str, name: Str) -> Int? {
  value = try row.words().filter_map(word => word.strip_prefix("{name}=")).first()
  value.replace(".", "").to_int() else panic("no volume in {row}")
}

// Goes through each microliter that's listed for a tube, and asks `timely` whose it is.
fn expect_mixing_to_be_listed(latest: Run, timely: Run) {
  owners = timely.collector.readings.flat_map(
    reading => List.filled(reading.to - reading.from, reading.peak)
  )
  for tube, row in tubes(latest).lines()[1..] {
    fraction = latest.collector.fraction(tube).tube
    mixed = owners[fraction.from..fraction.to].count(owner => owner != fraction.peak)
    expect microliters(row, "mixed") == if mixed == 0 { none } else { some(mixed) }
  }
}

test "at every moment, a tube lists just what it has of other peaks" (
  tube_count: MediumRack,
  capacity: SmallTube,
  delay: ShortLine,
  ticks: List<(Flow, SignalChange)>,
  is_aborted: Bool,
) {
  // The longest line holds 100 ticks at any flow, so nothing is recognized too late for it.
  var timely = new_run(Rack {}, 10_000)
  var latest = new_run(Rack { tubes: tube_count, capacity }, delay)
  var signal = 40
  for (flow, change) in ticks.first_items(100) {
    signal = max(signal + change, 0)
    if latest.pass(flow, on_level_baseline(signal), false) {
      expect timely.pass(flow, on_level_baseline(signal), false)
    }

    expect_mixing_to_be_listed(latest, timely)
  }

  if is_aborted { latest.abort() } else { latest.stop() }
  expect_mixing_to_be_listed(latest, timely)
  while latest.is_active() and latest.pass(30, on_level_baseline(0), false) {
    expect_mixing_to_be_listed(latest, timely)
  }
}
