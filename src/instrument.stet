// The whole instrument, as one value. Nothing here waits or reads a clock.
import ./bands { Bands, Ingredient }
import ./baseline { Baseline }
import ./collector { Delay, Rack }
import ./column { Column, Depth }
import ./detector { Detector }
import ./gradient { Gradient }
import ./measurement { Measurement }
import ./peaks
import ./pump { Pump }
import ./refusal { Refusal }
import ./run { Run }
import ./units { Blend, Flow, PressureLimit, Threshold }

part claims/instrument

pub type State = off | fault | settling | ready | running | paused

pub type Instrument {
  pub readonly clock: Size = 0,  // ticks since it was switched on
  pub readonly pump: Pump,
  pub readonly column: Column,
  pub readonly bands: Bands,
  pub readonly detector: Detector,
  pub readonly baseline: Baseline,
  pub readonly zero: Int = 0,  // µAU, which `detector` and `baseline` don't have taken off
  pub readonly delay: Delay,
  pub readonly gradient: Gradient,
  pub readonly threshold: Threshold = 5_000,
  pub readonly rack: Rack = Rack {},
  pub readonly run: Run? = none,  // the latest one, even if it has ended
  // Whether that run began with no sample, on a clean column.
  pub readonly is_blank: ProofOnly<Bool> = proof_only(false),
}
  // These claims are grouped by the rules in NOTES.md. `tick` and the other methods have more.
  // ## Injection
  // Only an injection starts a run or adds to the column, and a run that has ended never changes.
  claim every method except [inject] {
    @run_number() == old @run_number() and @bands.count() <= old @bands.count()
  }
  claim every method except [inject] {
    if not old @is_running() { identical(@run, old @run) }
  }
  // A run in progress has the method that was set, and the instrument's own line.
  claim if @run is some(latest) and latest.is_active() {
    latest.duration == @last_point().time
      and latest.recognizer.threshold == @threshold
      and latest.collector.rack == @rack
      and latest.collector.delay == @delay
  }
  // The threshold, the rack and the line stay as they were set.
  claim every method except [set_threshold] { @threshold == old @threshold }
  claim every method except [set_rack] { @rack == old @rack }
  claim every method { @delay == old @delay }

  // ## Pressure
  // Neither solvent nor ingredients move unless the pump is on, and within its pressure limit.
  claim every method except [inject] {
    if not old @can_pump() { @column == old @column and identical(@bands, old @bands) }
  }
  // Only a tick moves solvent or ingredients.
  claim every method except [advance, tick, try_to_pump] { @column == old @column }
  claim every method except [advance, tick, try_to_pump, inject] { identical(@bands, old @bands) }
  // Until a fault is reset, it stays latched and no solvent moves.
  claim every method except [reset] {
    if old @pump.state is :fault(_) { @pump.state == old @pump.state and @column == old @column }
  }
  // The limit stays as it was set.
  claim every method except [set_limit] { @pump.limit == old @pump.limit }

  // ## Collection
  // Only turning the pump off aborts a run.
  claim every method except [stop_pump] {
    if old @is_running() { @run?.phase != :aborted }
  }

  // ## Drift
  // The signal is drift, ingredients and noise. Only noise takes the baseline under the drift, or a
  // height over what the ingredients give.
  claim (@detector.signal - @drift() - detector.sample_absorbance(@bands.outflow)).abs() <= 50
  claim @baseline.level >= @drift() - 50 and @baseline.blend == @column.outlet()
  claim @detector.signal - @baseline.level <= detector.sample_absorbance(@bands.outflow) + 100
  // No reading of a blank is ever in a peak.
  claim if @is_blank and @run is some(latest) {
    @bands.is_clean() and every reading in latest.collector.readings { reading.peak is none }
  }
  claim every method except [inject] { @is_blank == old @is_blank }

  // ## The end of a run
  // A run that's left to finish doesn't end while a peak is in the detector, or before the final
  // blend has got there, unless it has waited 120 min. `advance` is only a series of ticks.
  claim every method except [advance, stop_run] {
    if old @run?.phase == :recording
        and @run is some(latest)
        and latest.phase is :draining | :complete {
      latest.time() == @last_point().time + 12_000
        or (latest.collector.readings.last()?.peak is none
          and @column.outlet() == @last_point().blend)
    }
  }

  // ## Pauses
  // In a run, the pump stands exactly when the run is paused.
  claim if @is_running() { (@pump.state is :on) == not @is_paused() }
  // A pause lasts, with its reason, until the run is resumed or aborted.
  claim every method except [resume, stop_pump] {
    if old @is_paused() { @run?.pause_reason == old @run?.pause_reason }
  }
  // No liquid moves in a pause, or in the tick that begins one.
  claim every method except [advance] {
    if @is_paused() {
      @column == old @column
        and identical(@bands, old @bands)
        and @run?.collector.pumped == old @run?.collector.pumped
        and @run?.collector.readings == old @run?.collector.readings
        and @run?.collector.tubes == old @run?.collector.tubes
    }
  }

  // ## The zero
  // The zero stays as it was set.
  claim every method except [set_zero, clear_zero] { @zero == old @zero }
  // Until the next injection, a reading keeps the signal and the baseline that it was taken with.
  claim every method except [inject] { keeps_readings(old @run, @run) }

  // ## Cut peaks
  // Neither a stop nor an injection hides an ingredient that's in the detector. Whenever the pump
  // stands, the baseline moves by exactly the drift, so no number of stops or pauses can make or
  // hide a peak.
  claim every method {
    if not old @can_pump() { follows_drift(old self, self) }
  }
  claim every method except [advance, tick, try_to_pump, stand] {
    @baseline == old @baseline and @detector.signal == old @detector.signal
  }

pub fn Instrument.new(seed: Int, delay: Delay) -> Instrument {
  claim result.zero == 0

  stored = Column()
  clear = Detector(seed, stored.outlet())
  Instrument {
    pump: Pump(),
    baseline: Baseline(clear.signal, stored.outlet()),
    detector: clear,
    column: stored,
    bands: Bands(),
    delay,
    gradient: gradient.standard(),
  }
}

pub fn Instrument.state(self) -> State {
  match @pump.state {
    :off => if @is_paused() { :paused } else { :off }
    :fault(_) => :fault
    :on => if @is_running() {
      :running
    } else if @left_to_settle() == 0 {
      :ready
    } else {
      :settling
    }
  }
}

// Whether a run is in progress, even if it's paused.
fn Instrument.is_running(self) -> Bool { @run is some(latest) and latest.is_active() }

fn Instrument.is_paused(self) -> Bool { @run is some(latest) and latest.is_paused() }

// This is 0 until the first injection.
pub fn Instrument.run_number(self) -> Size { @run?.number else 0 }

// The blend that the pump is set to deliver.
pub fn Instrument.blend(self) -> Blend { @blend_after(0) }

fn Instrument.blend_after(self, ticks: Size) -> Blend {
  latest = @run else return @gradient.starting_blend()
  match latest.phase {
    :recording => @gradient.blend_at(latest.time() + ticks)
    :draining => @gradient.blend_at(latest.time())
    :complete | :aborted => @gradient.starting_blend()
  }
}

// How many more microliters of the starting blend the column needs.
pub fn Instrument.left_to_settle(self) -> Int { @column.left_to_settle(@gradient.starting_blend()) }

// The signal that a client is shown.
pub fn Instrument.zeroed_signal(self) -> Int { @detector.signal - @zero }

// ## Time

pub fn Instrument.advance(edit self, ticks: Size) {
  for _ in 0..ticks {
    invariant if not old @can_pump() {
      not @can_pump()
        and @column == old @column
        and identical(@bands, old @bands)
        and follows_drift(old self, self)
    }

    @tick()
  }
}

// Moves on by 0.01 min, in which the pump either delivers its whole flow or stands.
fn Instrument.tick(edit self) {
  claim keeps_to_limit(old self, self), goes_by_true_pressure(old self, self)
  claim counts_what_is_pumped(old self, self)
  claim pauses_only_for_cause(old self, self)

  // New liquid never reads under the baseline. A tick that's taken back pumps none.
  claim if @pump.state is :on {
    @baseline.level <= @detector.signal
  } else {
    follows_drift(old self, self)
  }

  claim if old @can_pump() and not @is_paused() { takes_in_only_drift(old self, self) }

  // A run that's recording gets a reading. With any sample, drift and noise add at most 0.1 mAU to
  // its height above the baseline.
  claim if old @run?.phase == :recording and not @is_paused() {
    reads_the_detector(old self, self)
      and ends_readings_on_time(old self, self)
      and @run?.collector.readings.last() is some(reading)
      and reading.signal - reading.baseline <= detector.sample_absorbance(@bands.outflow) + 100
  }

  proof column.viscosity_is_close(@column, @pump.flow)
  has_pumped = @try_to_pump()
  if not has_pumped { @stand() }
}

// A tick in which liquid moves. Returns false if the pump is off, or has to stop for too much
// pressure or for want of a tube. Then no time has passed and nothing has moved, and any run in
// progress is paused.
fn Instrument.try_to_pump(edit self) -> Bool {
  claim result == (@pump.state is :on)
  claim if not result {
    @clock == old @clock and @column == old @column and @baseline == old @baseline
  }

  if not @pump.stroke(@column.viscosity()) {
    if edit @run is some(latest) { latest.pause(:fault) }  // unless it has ended, or is paused
    return false
  }

  // The tick's own reading can call for a tube, so the tick has to be tried and then taken back.
  // Copying the column takes longer than a tick, so that's done only when the tubes are short.
  is_short = @run is some(latest) and latest.is_active() and latest.collector.is_short(@pump.flow)
  saved = if is_short { some((@column, @bands, @detector, @baseline)) } else { none }

  @column.take_stroke(@blend(), @blend_after(1), @pump.flow)
  @bands.carry(@column, @pump.flow)
  proof detector.drift_is_limited(@clock, (old @column).outlet(), @column.outlet())
  @detector.measure(@clock + 1, @column.outlet(), @bands.outflow)
  @baseline.follow(@detector.signal, @column.outlet())
  is_flushed = @column.is_flushed_with(@gradient.final_blend())
  measured = Measurement(@detector.signal, @baseline, @zero)
  if edit @run is some(latest) and not latest.pass(@pump.flow, measured, is_flushed) {
    prove is_short  // So the panic can't happen.
    (@column, @bands, @detector, @baseline) = saved else panic("only a short rack runs out")
    @pump.stop()
    latest.pause(:rack)
    return false
  }

  @clock += 1
  true
}

// A tick in which no liquid moves. The lamp still drifts, and the baseline follows it.
fn Instrument.stand(edit self) {
  proved require @pump.state is not :on

  @baseline.follow_lamp(detector.lamp_change(@clock))
  @clock += 1
  @detector.measure(@clock, @column.outlet(), @bands.outflow)
}

// ## Runs

// Starts a run, with an empty rack.
pub fn Instrument.inject(edit self, sample: [Ingredient]) {
  spec start = (old @gradient).points[0].blend
  spec has_settled = old @column.blend_at(0) == start and old @column.steady >= 24_000
  spec has_room = old @bands.count() + sample.size <= 64
  claim succeeds == (old @pump.state is :on and not old @is_running() and has_settled and has_room)
  claim if fails { identical(self, old self) }

  // No sample meets anything but the starting blend.
  claim if succeeds {
    every depth: Depth { @column.blend_at(depth) == start }
  }

  // The run has the rack that was set, and the instrument's own line.
  claim if succeeds {
    @run is some(latest)
      and latest.collector.rack == old @rack
      and latest.collector.delay == old @delay
  }

  spec is_blank = sample.is_empty() and (old @bands).is_clean()
  claim if succeeds { @is_blank == is_blank }

  number = @run_number() + 1
  match @state() {
    :off => fail Refusal.pump_off
    :fault => fail Refusal.fault
    :settling => fail Refusal.unsettled
    :running | :paused => fail Refusal.busy
    :ready => @bands.load(sample)
  }

  @run = Run(number, @gradient.duration(), @threshold, @rack, @delay)
  @is_blank = proof_only(is_blank)
}

pub fn Instrument.stop_run(edit self) {
  if edit @run is some(latest) { latest.stop() }
}

pub fn Instrument.pause(edit self) {
  claim if old @is_running() { succeeds and @is_paused() } else { fails Refusal.idle }
  claim if fails or old @is_paused() { identical(self, old self) }

  if not @is_running() { fail Refusal.idle }
  @pump.stop()
  if edit @run is some(latest) { latest.pause(:user) }
}

pub fn Instrument.resume(edit self) {
  claim succeeds == (old @is_running() and old @pump.state is not :fault(_))
  claim if succeeds { not @is_paused() }
  claim if fails or not old @is_paused() { identical(self, old self) }

  if not @is_running() { fail Refusal.idle }
  @pump.start()
  if edit @run is some(latest) { latest.resume() }
}

// ## The detector's zero, which can be changed at any time

pub fn Instrument.set_zero(edit self) {
  claim identical(self, Instrument { ..old self, zero: old @detector.signal })
  claim @zeroed_signal() == 0

  @zero = @detector.signal
}

pub fn Instrument.clear_zero(edit self) {
  claim identical(self, Instrument { ..old self, zero: 0 })
  claim @zeroed_signal() == @detector.signal

  @zero = 0
}

// ## The pump, which can be changed during a run

pub fn Instrument.start_pump(edit self) {
  if @state() is :paused { fail Refusal.busy }
  @pump.start()
}

pub fn Instrument.stop_pump(edit self) {
  @pump.stop()
  if edit @run is some(latest) { latest.abort() }
}

pub fn Instrument.reset(edit self) { @pump.reset() }

pub fn Instrument.set_limit(edit self, limit: PressureLimit) { @pump.set_limit(limit) }

pub fn Instrument.set_flow(edit self, flow: Flow) { @pump.set_flow(flow) }

// ## The rest of the method, which can't

fn Instrument.check_not_running(self) {
  if @is_running() { fail Refusal.busy }
}

pub fn Instrument.set_gradient(edit self, take new_gradient: Gradient) {
  @check_not_running()
  @gradient = new_gradient
}

pub fn Instrument.set_threshold(edit self, threshold: Threshold) {
  claim if old @is_running() { fails } else { succeeds and @threshold == threshold }

  @check_not_running()
  @threshold = threshold
}

// In a pause, this also changes the run's rack.
pub fn Instrument.set_rack(edit self, rack: Rack) {
  claim if old @is_running() and not old @is_paused() { fails } else { succeeds and @rack == rack }

  // Every tube so far is in a rack that's been taken away.
  claim if @run is some(latest) and latest.is_paused() {
    every tube in latest.collector.tubes { tube.rack < latest.collector.rack_number }
  }

  if edit @run is some(latest) and latest.is_paused() {
    latest.change_rack(rack)
  } else {
    @check_not_running()
  }

  @rack = rack
}
