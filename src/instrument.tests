import ./bands { Micrograms, Steepness }
import ./collector { Capacity, Reading }
import ./gradient { Point }
import ./helpers { MediumTube, SmallRack, TinyRack }
import ./results
import ./units { Ticks }

// ## Inputs that several rules' tests draw

type FewTicks = Int where 1 <= it <= 20
type ShortTime = Int where 1 <= it <= 300         // ticks
type LampCycle = Int where 0 <= it <= 6_000       // ticks, up to a whole cycle of the lamp's drift
type SafeFlow = Int where 1 <= it <= 80           // No blend makes this too much.
type LargeAmount = Int where 100 <= it <= 10_000  // micrograms

// In the 50% blend, an ingredient with such a release passes the detector in under a minute.
type EarlyRelease = Int where 0 <= it <= 500_000

// So few blends that a gradient often ends with a hold, or comes back to an earlier blend.
type Halves = Int where 0 <= it <= 2

// ## Setting up

// Each leg takes some ticks to reach a blend.
fn gradient_of(start: Blend, legs: [(ShortTime, Blend)]) -> Gradient? {
  var points: List<Point> = [Point { time: 0, blend: start }], time = 0
  for (ticks, blend) in legs.first_items(6) {
    time += ticks
    points.push(Point { time, blend })
  }

  gradient.from_points(points)
}

fn ramp(from: Blend, to: Blend, duration: Ticks) -> Gradient {
  gradient.from_points([Point { time: 0, blend: from }, Point { time: duration, blend: to }])
    else panic("it's in order")
}

// Returns an instrument that's ready for an injection. No blend makes 8 mL/min too much.
fn settled_for(take method: Gradient, delay: Delay) -> Instrument {
  var instrument = Instrument(1, delay)
  instrument.set_gradient(method)
  instrument.set_flow(80)
  instrument.start_pump()
  instrument.advance(300)
  instrument
}

fn Instrument.latest(self) -> read Run { @run else panic("there was an injection") }

// ## What a client does

// Everything that a client does in these tests.
type Action =
  | wait(ShortTime)
  | wait_for_halt  // until the run pauses or ends
  | flow(Flow)
  | limit(PressureLimit)
  | cause_fault
  | stop
  | pump_off
  | restart
  | inject
  | pause
  | resume

// These leave a run paused, unless it ends first.
type Holdup = Action where it is :pause | :cause_fault | :wait_for_halt

// These are how a client comes to end a run early.
type Ending = Action where it is :stop | :pump_off | :cause_fault

// A long list of actions is drawn from these. The others would halt its run too soon.
type Routine = Action where it is not :wait_for_halt | :cause_fault | :pump_off

fn Instrument.carry_out(edit self, action: Action, sample: [Ingredient] = []) {
  match action {
    :wait(ticks) => @advance(ticks)
    :wait_for_halt => while @state() is :running { @advance(1) }
    :flow(flow) => @set_flow(flow)
    :limit(limit) => @set_limit(limit)
    :cause_fault => @set_limit(10)
    :stop => @stop_run()
    :pump_off => @stop_pump()
    :restart => {
      @stop_pump()
      @reset()
      @start_pump()
    }
    :pause => @pause() catch :idle {}
    :resume => {
      @reset()
      @resume() catch :idle {}
    }
    :inject => @inject(sample) catch _ {}  // It's often refused.
  }
}

// A run that this only pauses is then aborted.
fn Instrument.end_run(edit self, ending: Ending) {
  @carry_out(ending)
  @carry_out(:wait_for_halt)
  if @is_paused() { @stop_pump() }
}

// ## Matching and collection

test "the solvent, the ingredients and the collector all move by the pump's flow" {
  flow: Flow = each(1, 50, 100)
  var instrument = settled_for(ramp(1_000_000, 900_000, 24_000), 1_500)
  instrument.set_flow(flow)

  // The column doesn't hold this ingredient back, so it comes out with the start of the gradient.
  instrument.inject([Ingredient { amount: 10_000, release: 0, steepness: 200 }])
  instrument.advance(7_900 / flow)
  expect instrument.column.outlet() == 1_000_000
  instrument.advance(200 / flow)
  expect instrument.column.outlet() < 1_000_000

  [peak] = peaks.of(instrument.latest()) else panic("there's one ingredient")
  expect (instrument.latest().collector.readings[peak.apex].from - 8_000).abs() <= flow
}

fn expect_peaks_to_add_up(latest: Run) {
  found = peaks.of(latest)
  expect found.map(peak => peak.number) == List<Size>.filled_by(found.size, i => i + 1)
  expect found.flat_map(peak => peak.tubes)
    == List<Size>.filled_by(latest.collector.tubes.size, tube => tube)

  has_tubes = latest.collector.rack.tubes > 0
  for peak in found {
    expect peak.volumes.wasted >= 0
    if has_tubes and latest.phase is not :aborted { expect peak.volumes.wasted == 0 }
    if not latest.is_active() { expect peak.volumes.pending == 0 }
  }
}

test "every peak is accounted for, whatever a client does during the run" (
  sample: List<Ingredient>,
  tubes: SmallRack,
  capacity: Capacity,
  delay: Delay,
  actions: List<Routine>,
) {
  var instrument = settled_for(
    gradient_of(600_000, [(300, 1_000_000), (300, 1_000_000)]) else panic("it's in order"),
    delay,
  )
  instrument.set_rack(Rack { tubes, capacity })
  instrument.inject(sample.first_items(8))
  instrument.advance(100)  // The first ingredients are about to come out.
  for action in actions {
    instrument.carry_out(action, sample.first_items(8))
    instrument.advance(1)
    expect instrument.pump.pressure <= instrument.pump.limit
    expect_peaks_to_add_up(instrument.latest())
  }
}

// ## Drift

// Each stretch lasts for some ticks, at its own flow.
fn Instrument.follow(edit self, stretches: [(ShortTime, SafeFlow)]) {
  for (ticks, flow) in stretches.first_items(4) {
    @set_flow(flow)
    @advance(ticks)
  }
}

test "a blank has no peaks, whatever the gradient and the flow" (
  start: Blend,
  legs: List<(ShortTime, Blend)>,
  flow: Flow,
) {
  var instrument = settled_for(gradient_of(start, legs) else return, 1_500)
  instrument.set_threshold(1_000)
  instrument.set_flow(flow)
  instrument.inject([])
  instrument.advance(instrument.gradient.duration())
  expect peaks.of(instrument.latest()).is_empty()
}

test "a blank has no peaks on a used instrument, though the flow changes" (
  idle: ShortTime,
  start: Blend,
  legs: List<(ShortTime, Blend)>,
  stretches: List<(ShortTime, SafeFlow)>,
) {
  method = gradient_of(start, legs) else return
  var instrument = settled_for(ramp(1_000_000, 900_000, 130), 0)
  instrument.inject([Ingredient { amount: 10_000, release: 0 }])
  instrument.advance(130)
  expect peaks.of(instrument.latest()).size == 1

  instrument.stop_pump()
  instrument.advance(20 * idle)  // up to a whole cycle of the lamp
  instrument.set_gradient(method)
  instrument.set_threshold(1_000)
  instrument.start_pump()
  instrument.advance(300)
  instrument.inject([])
  instrument.follow(stretches)
  expect peaks.of(instrument.latest()).is_empty()
}

test "a blank has no peaks, however it's paused" (pauses: List<(FewTicks, LampCycle)>) {
  var instrument = settled_for(ramp(0, 1_000_000, 24_000), 1_500)
  instrument.set_threshold(1_000)
  instrument.inject([])
  for (ticks, idle) in pauses {
    instrument.pause()
    instrument.advance(idle)
    instrument.resume()
    instrument.advance(ticks)
  }

  expect instrument.latest().collector.readings
    .all(reading => reading.signal - reading.baseline <= 100)
  expect peaks.of(instrument.latest()).is_empty()
}

test "drift is no peak after a sample has come out, though the flow changes" (
  legs: List<(ShortTime, Blend)>,
  stretches: List<(ShortTime, SafeFlow)>,
) {
  hold: List<(ShortTime, Blend)> = [(130, 500_000)]
  var instrument = settled_for(gradient_of(500_000, hold + legs) else panic("it's in order"), 1_500)
  instrument.set_threshold(1_000)
  instrument.inject([Ingredient { amount: 10_000, release: 0 }])
  instrument.advance(130)
  instrument.follow(stretches)
  [peak] = peaks.of(instrument.latest()) else panic("there's one ingredient")
  expect peak.last < 120
}

// ## The end of a run

// This looks at every microliter in the column, where the instrument keeps a count.
fn Instrument.should_stop_reading(self) -> Bool {
  end = @gradient.points[@gradient.points.size - 1]
  time = @latest().time()
  reading = @latest().collector.readings[time - 1]
  if time == end.time + 12_000 { return true }
  if time < end.time or 5 * (reading.signal - reading.baseline) >= @threshold { return false }
  for depth in reverse 0..8_000 {
    if @column.blend_at(depth) != end.blend { return false }
  }

  true
}

test "the readings end as soon as the column is flushed and the detector is clear" (
  start: Halves,
  legs: List<(ShortTime, Halves)>,
  sample: List<Ingredient>,
  flows: List<SafeFlow>,
) {
  method = gradient_of(
    500_000 * start,
    legs.map(((ticks, halves)) => (ticks, Blend(500_000 * halves))),
  ) else return
  var instrument = settled_for(method, 1_500)
  instrument.inject(sample.first_items(4))
  while instrument.latest().phase is :recording {
    time = instrument.latest().time()
    if not flows.is_empty() { instrument.set_flow(flows[time / 50 % flows.size]) }
    instrument.advance(1)
    expect (instrument.latest().phase is not :recording) == instrument.should_stop_reading()
    if time >= method.duration() { expect instrument.column.blend_at(0) == method.final_blend() }
  }
}

// ## Pauses

fn Instrument.finish_with_new_rack(edit self) {
  while @is_running() {
    if @is_paused() {
      @set_rack(Rack {})
      @resume()
    }

    @advance(1)
  }
}

fn Instrument.expect_to_stand(edit self, ticks: Size) {
  before = copy self
  @advance(ticks)
  expect @is_paused() and @clock == before.clock + ticks and @blend() == before.blend()
  expect @column == before.column and @bands.outflow == before.bands.outflow
  expect @latest().collector.pumped == before.latest().collector.pumped
  expect @latest().collector.readings == before.latest().collector.readings
  expect @latest().collector.tubes == before.latest().collector.tubes
}

// Stops the run in one of three ways, waits, and goes on with a new rack or the same one.
test "no pause, fault or full rack moves any liquid, or costs a peak anything" (
  amount: LargeAmount,
  release: EarlyRelease,
  delay: Delay,
  breaks: List<(Holdup, LampCycle, (TinyRack, MediumTube)?, SafeFlow, FewTicks)>,
) {
  var instrument = settled_for(ramp(500_000, 500_000, 300), delay)
  instrument.set_threshold(1_000)
  instrument.set_rack(Rack { tubes: 1, capacity: 100 })
  instrument.inject([Ingredient { amount, release }])
  while instrument.bands.outflow < 1.0 and not instrument.is_paused() { instrument.advance(1) }

  for (holdup, idle, sizes, flow, ticks) in breaks.first_items(8) {
    instrument.carry_out(holdup)
    if not instrument.is_running() { break }
    instrument.expect_to_stand(idle + 1)
    if sizes is some((tubes, capacity)) { instrument.set_rack(Rack { tubes, capacity }) }
    instrument.set_flow(max(flow, 40))  // A slow peak is partly taken for drift.
    instrument.set_limit(4_000)
    instrument.reset()
    instrument.resume()
    instrument.advance(ticks)
    expect_peaks_to_add_up(instrument.latest())
  }

  instrument.set_limit(4_000)
  instrument.finish_with_new_rack()
  latest = instrument.latest()
  [peak] = peaks.of(latest) else panic("there's one ingredient")
  expect latest.phase is :complete and peak.cut is none and peak.volumes.wasted == 0
  expect latest.collector.tubes.sum(tube => tube.to - tube.from) == peak.volumes.collected
  expect peak.area / 1_000_000 >= amount * 95 / 100
}

test "a tick that has no tube leaves the instrument as a pause would" {
  delay: Delay = each(0, 30, 1_500)
  var full = settled_for(ramp(500_000, 900_000, 300), delay)
  full.set_rack(Rack { tubes: 2, capacity: 200 })
  full.inject([Ingredient { amount: 1_000, release: 400_000 }])
  var paused = copy full
  while not full.is_paused() { full.advance(1) }

  paused.advance(full.latest().time())
  paused.pause()
  paused.advance(1)
  full.finish_with_new_rack()
  paused.finish_with_new_rack()
  expect full.latest().phase is :complete
  expect full.latest().collector.readings == paused.latest().collector.readings
  expect full.latest().collector.tubes == paused.latest().collector.tubes
}

// ## The zero

type Zeroing = leave | set | clear

fn expect_to_be_shifted(zeroed: Run, plain: Run, zeros: [Int]) {
  expect results.peak_table(zeroed) == results.peak_table(plain)
  expect results.tubes(zeroed) == results.tubes(plain)
  expect zeroed.time() == plain.time()
  for i, reading in plain.collector.readings {
    expect zeroed.collector.readings[i] == Reading {
      ..reading,
      signal: reading.signal - zeros[i],
      baseline: reading.baseline - zeros[i],
    }
  }
}

test "zeroing shifts the readings that follow it, and changes nothing else" (
  amount: LargeAmount,
  tubes: SmallRack,
  delay: Delay,
  actions: List<(Zeroing, Routine, FewTicks)>,
) {
  // The first two overlap, so that there's a valley.
  sample = [0, 30, 50].map(percent => Ingredient { amount, release: 10_000 * percent })
  var plain = settled_for(ramp(500_000, 500_000, 300), delay)
  plain.set_rack(Rack { tubes, capacity: 1_000 })
  plain.inject(sample)
  plain.advance(90)  // The first ingredient is about to come out.

  // Only one of the two is ever zeroed. `zeros` has the zero for each of its readings.
  var zeroed = copy plain, zero = 0, zeros = List.filled(plain.latest().time(), 0)
  for (zeroing, action, ticks) in actions {
    match zeroing {
      :leave => {}
      :set => {
        zeroed.set_zero()
        zero = plain.detector.signal
      }
      :clear => {
        zeroed.clear_zero()
        zero = 0
      }
    }

    run_number = plain.run_number()
    plain.carry_out(action, sample)
    plain.advance(ticks)
    zeroed.carry_out(action, sample)
    zeroed.advance(ticks)
    if plain.run_number() != run_number { zeros.clear() }
    zeros.grow_to(plain.latest().time(), zero)

    expect zeroed.zeroed_signal() == plain.detector.signal - zero
    expect zeroed.state() == plain.state() and zeroed.clock == plain.clock
    expect_to_be_shifted(zeroed.latest(), plain.latest(), zeros)
  }
}

// ## Cut peaks

test "an ingredient isn't taken for baseline, however runs and stops divide its peak" (
  amount: Micrograms,
  release: EarlyRelease,
  breaks: List<(Ending, LampCycle, FewTicks)>,
) {
  var instrument = settled_for(ramp(500_000, 500_000, 1_000), 330)
  instrument.inject([Ingredient { amount, release }])
  while instrument.bands.outflow < 0.1 { instrument.advance(1) }

  for (ending, idle, ticks) in breaks.first_items(3) {
    instrument.end_run(ending)
    instrument.stop_pump()
    instrument.advance(idle)
    instrument.set_limit(4_000)
    instrument.reset()
    instrument.start_pump()
    instrument.inject([])
    instrument.advance(ticks)

    // Each µg/mL is 1 mAU high, less what a minute's drift and the noise could explain.
    reading = instrument.latest().collector.readings[ticks - 1]
    height = F64(reading.signal - reading.baseline) / 1_000.0
    expect instrument.bands.outflow - 1.5 < height < instrument.bands.outflow + 0.11
  }
}

fn expect_whole_unless_marked(latest: Run, micrograms: Int) {
  for index, row in results.peak_table(latest).lines()[1..] {
    if row.contains(" cut=") or row.contains(" missed=") { continue }
    expect peaks.of(latest)[index].area / 1_000_000 >= micrograms * 95 / 100
  }
}

type AroundPeak = Int where 85 <= it <= 240  // ticks, from before any early peak until after it

test "a row of PEAKS has the whole ingredient, or else says that it doesn't" (
  amount: LargeAmount,
  release: EarlyRelease,
  delay: Delay,
  duration: AroundPeak,
  ending: Ending?,
) {
  var instrument = settled_for(ramp(500_000, 500_000, duration), delay)
  instrument.set_threshold(1_000)
  instrument.inject([Ingredient { amount, release }])
  instrument.advance(duration - 1)
  if ending is some(early) { instrument.end_run(early) }
  while instrument.is_running() { instrument.advance(1) }

  expect_whole_unless_marked(instrument.latest(), amount)
  if ending is none {
    expect peaks.of(instrument.latest()).all(peak => peak.cut is none)
  }

  // The next run gets whatever is left.
  instrument.set_limit(4_000)
  instrument.reset()
  instrument.start_pump()
  instrument.set_gradient(ramp(500_000, 500_000, 300))
  instrument.inject([])
  instrument.advance(300)
  expect_whole_unless_marked(instrument.latest(), amount)
}

// ## One ingredient, one peak

// Counts those that are recognized by the gradient's last point.
fn count_peaks(ingredient: Ingredient, duration: Ticks, flow: Flow) -> Size {
  var instrument = settled_for(ramp(0, 1_000_000, duration), 1_500)
  instrument.set_threshold(1_000)
  instrument.set_flow(flow)
  instrument.inject([ingredient])
  while instrument.bands.count() > 0
      and instrument.latest().time() < duration
      and instrument.state() is :running {
    instrument.advance(1)
  }

  peaks.of(instrument.latest()).size
}

test "a slow gradient doesn't split a tall peak" {
  expect count_peaks(Ingredient { amount: 10_000, release: 200_000, steepness: 200 }, 24_000, 80)
    == 1
}

test "slowing the flow in a gradient doesn't split a tall peak" {
  var instrument = settled_for(ramp(200_000, 500_000, 1_500), 1_500)
  instrument.set_threshold(1_000)
  instrument.inject([Ingredient { amount: 10_000, release: 200_000, steepness: 200 }])
  instrument.advance(170)
  instrument.set_flow(3)
  instrument.advance(1_330)
  expect peaks.of(instrument.latest()).size == 1
}

type RampTime = Int where 100 <= it <= 3_000

test "one ingredient is never two peaks during a straight gradient" (
  ingredient: Ingredient,
  duration: RampTime,
  flow: Flow,
) {
  expect count_peaks(ingredient, duration, flow) <= 1
}

// How far the values fall and then rise again, where that's furthest.
fn deepest_valley(values: [F64]) -> F64 {
  apex = values.find_max_by(value => value) else return 0.0
  var deepest = 0.0
  for flank in [copy values[..apex], values[apex..].reversed()] {
    var top = 0.0
    for value in flank {
      top = max(top, value)
      deepest = max(deepest, top - value)
    }
  }

  deepest
}

type Percent = Int where 0 <= it <= 100
type PastOutlet = Int where 10_000 <= it <= 24_000  // microliters

// The tallest peak shows any roughness best. Half of the lowest threshold leaves room for noise.
test "an ingredient comes out with no valley, in any straight gradient at a steady flow" (
  from: Percent,
  to: Percent,
  microliters: PastOutlet,
  steepness: Steepness,
) {
  flow: Flow = each(1, 2, 7, 80)
  duration: Ticks = microliters / flow
  var ready = settled_for(ramp(10_000 * from, 10_000 * to, duration), 1_500)
  ready.set_threshold(1_000)
  ready.set_flow(flow)

  // Of these, the ones that move at a middling speed respond most to the blend.
  for release in 0..=100 by 20 {
    var instrument = copy ready, outflows = List<F64>()
    instrument.inject([Ingredient { amount: 10_000, release: 10_000 * release, steepness }])
    for _ in 0..duration {
      instrument.advance(1)
      outflows.push(instrument.bands.outflow)
    }

    expect deepest_valley(outflows) < 0.5
    expect peaks.of(instrument.latest()).size <= 1
  }
}

type LowThreshold = Int where 1_000 <= it <= 5_000
type SlowFlow = Int where 1 <= it <= 5
type LateRelease = Int where 700_000 <= it <= 800_000

// The peaks are wide and low, so that the baseline climbs into them while the flow is slow.
test "peaks are divided only where the signal has fallen by the threshold" (
  releases: (LateRelease, LateRelease?),
  final_blend: Halves,
  threshold: LowThreshold,
  slowdowns: List<(FewTicks, SlowFlow, LampCycle)>,
) {
  var instrument = settled_for(ramp(500_000, 450_000 + 50_000 * final_blend, 24_000), 1_500)
  instrument.set_threshold(threshold)
  instrument.inject([some(releases.0), releases.1].filter_map(release => Ingredient {
    amount: 500,
    release: try release,
  }))

  while peaks.of(instrument.latest()).is_empty() { instrument.advance(20) }

  for (ticks, flow, slow_ticks) in slowdowns.first_items(3) {
    instrument.advance(ticks)
    instrument.set_flow(flow)
    instrument.advance(slow_ticks)
    instrument.set_flow(80)
  }

  instrument.advance(2_000)
  readings = instrument.latest().collector.readings
  found = peaks.of(instrument.latest())
  for i in 1..found.size {
    start = readings[found[i].first].from - found[i].missed
    valley = readings.partition_point(reading => reading.from < start)
    if valley > found[i - 1].last + 1 { continue }  // They don't overlap.
    expect readings[found[i - 1].first..valley].any(
      reading => reading.signal >= readings[valley].signal + threshold
    )
  }
}
