import ./collector { Delay, Rack }
import ./helpers { on_level_baseline }
import ./units { Flow }

type Step = Int where -12 <= it <= 12  // mAU, and often less than the threshold
type ShortLine = Int where 0 <= it <= 300
type SmallTube = Int where 100 <= it <= 300
type FewTubes = Int where 0 <= it <= 20

// The threshold is 10 mAU.
fn start(rack: Rack, delay: Delay) -> Run { Run(1, units.max_ticks, 10_000, rack, delay) }

// Returns the microliters in a row's field, if it has that field.
fn microliters(row: Str, name: Str) -> Int? {
  value = try row.words().filter_map(word => word.strip_prefix("{name}=")).first()
  value.replace(".", "").to_int() else panic("no volume in {row}")
}

// Goes through each microliter that's listed for a tube, and asks `timely` whose it is.
fn expect_mixing_to_be_listed(latest: Run, timely: Run) {
  owners = timely.collector.readings.flat_map(
    reading => List.filled(reading.to - reading.from, reading.peak)
  )
  for tube, row in tubes(latest).lines()[1..] {
    fraction = latest.collector.fraction(tube).tube
    mixed = owners[fraction.from..fraction.to].count(owner => owner != fraction.peak)
    expect microliters(row, "mixed") == if mixed == 0 { none } else { some(mixed) }
  }
}

test "at every moment, a tube lists just what it has of other peaks" (
  tube_count: FewTubes,
  capacity: SmallTube,
  delay: ShortLine,
  ticks: List<(Flow, Step)>,
  is_aborted: Bool,
) {
  // The longest line holds 100 ticks at any flow, so nothing is recognized too late for it.
  var timely = start(Rack {}, 10_000), latest = start(Rack { tubes: tube_count, capacity }, delay)
  var signal = 40
  for (flow, step) in ticks.first_items(100) {
    signal = max(signal + step, 0)
    if latest.pass(flow, on_level_baseline(signal), false) {
      expect timely.pass(flow, on_level_baseline(signal), false)
    }

    expect_mixing_to_be_listed(latest, timely)
  }

  if is_aborted { latest.abort() } else { latest.stop() }
  expect_mixing_to_be_listed(latest, timely)
  while latest.is_active() and latest.pass(30, on_level_baseline(0), false) {
    expect_mixing_to_be_listed(latest, timely)
  }
}
