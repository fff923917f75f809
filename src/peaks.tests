import ./collector { Delay, Rack }
import ./helpers { new_run, on_level_baseline, ShortLine }
import ./units { Flow }

type Signal = Int where 0 <= it <= 60  // mAU
type LowSignal = Int where 1 <= it <= 9

// Gives a new run these ticks, and drains the line.
fn run_of(ticks: [(Flow, Signal)], delay: Delay, rack: Rack = Rack {}) -> Run {
  var latest = new_run(rack, delay)
  for (flow, signal) in ticks { expect latest.pass(flow, on_level_baseline(signal), false) }

  latest.stop()
  while latest.is_active() { expect latest.pass(100, on_level_baseline(0), false) }

  latest
}

test "a peak says how much of its front went into the tube of the peak before" {
  // The second peak begins at 20 mAU, and is recognized three readings later.
  signals: List<Signal> = [0, 50, 30, 20, 25, 29, 60, 0]
  (delay, missed) = each((0, 300), (199, 200), (200, 100), (299, 100), (300, 0))
  found = of(run_of(signals.map(signal => (Flow(100), signal)), delay))
  expect found.map(peak => peak.missed) == [0, missed]
  expect found.map(peak => peak.volumes.collected) == [200 + missed, 400 - missed]
}

test "a peak is cut at each end that has no reading beyond it" {
  cases: List<(List<Signal>, List<Cut?>)> = [
    ([0, 50, 0], [none]),
    ([50, 0], [:front]),
    ([0, 50], [:tail]),
    ([50], [:both]),
    ([3, 50, 20, 60, 3], [:front, :tail]),
  ]
  for (signals, cuts) in cases {
    expect of(run_of(signals.map(signal => (Flow(100), signal)), 300)).map(peak => peak.cut) == cuts
  }
}

test "what a peak missed is what a long line would have caught" (
  ticks: List<(Flow, Signal)>,
  delay: ShortLine,
) {
  // The longest line holds 100 ticks at any flow, so nothing is recognized too late for it.
  whole = run_of(ticks.first_items(100), 10_000)
  cut = run_of(ticks.first_items(100), delay)
  expect of(whole).all(peak => peak.missed == 0)
  expect of(cut).map(peak => cut.collector.readings[peak.first].from - peak.missed)
    == of(whole).map(peak => whole.collector.readings[peak.first].from)
}

// This goes by the signals alone. The run starts under the threshold, so that a foot may be long.
test "a peak is cut just where the readings began or ended in it, however short the line" (
  foot: List<(Flow, LowSignal)>,
  rest: List<(Flow, Signal)>,
  delay: ShortLine,
) {
  ticks = foot.map(((flow, signal)) => (flow, Signal(signal))) + rest
  found = of(run_of(ticks, delay, Rack { tubes: 0 }))  // No number of peaks pauses this.
  for peak in found {
    has_lost_front = peak.number == 1 and ticks[..peak.first].all(((_, signal)) => signal >= 2)
    expect (peak.cut is some(:front | :both)) == has_lost_front
    expect (peak.cut is some(:tail | :both)) == (peak.last == ticks.size - 1)
  }
}
