// One sample's run, from its injection until its last reading has passed the valve.
import ./collector { Collector, Delay, Rack }
import ./measurement { Measurement }
import ./recognizer { Recognizer }
import ./units { Flow, Threshold, Ticks }

// How long the readings may go on after the gradient's last point, which is 120 min.
const max_hold = 12_000

pub type Phase =
  | recording  // through the gradient, and then through a hold at its final blend
  | draining   // The readings have ended, but some of their liquid is still in the line.
  | complete
  | aborted  // The pump was turned off first.

pub type PauseReason = user | fault | rack

// Where the start of a reading's liquid went. The rest follows it, unless the rack is changed or
// the run is aborted first.
pub type Destination = tube(Size) | waste | pending

// What has become of some readings' liquid, in microliters.
pub data Volumes { collected: Int = 0, wasted: Int = 0, pending: Int = 0 }

pub type Run {
  pub readonly number: Size,
  pub readonly phase: Phase = :recording,
  pub readonly pause_reason: PauseReason? = none,  // A paused run keeps its phase, to go on from.
  pub readonly collector: Collector,
  pub readonly recognizer: Recognizer,
  pub readonly duration: Ticks,  // of the gradient
}
  claim if @is_paused() { @is_active() }
  claim if @phase is :recording { @time() < @duration + max_hold }
  claim if @phase is :recording { @collector.pumped == @collector.recorded() }
  // A run isn't complete while any of its liquid is in the line.
  claim if @phase is :complete { @collector.at_valve() >= @collector.recorded() }
  // Every reading that reaches the threshold is listed in a peak.
  claim every reading in @collector.readings {
    if reading.signal - reading.baseline >= @recognizer.threshold { reading.peak is not none }
  }
  // A peak's readings go on until it's back near the baseline.
  claim @recognizer.is_in_peak() == (@collector.readings.last()?.peak is not none)
  claim every i in 1..@collector.readings.size {
    if @collector.readings[i - 1].peak is not none and @collector.readings[i].peak is none {
      5 * (@collector.readings[i].signal - @collector.readings[i].baseline) < @recognizer.threshold
    }
  }

pub fn Run.new(
  number: Size,
  duration: Ticks,
  threshold: Threshold,
  rack: Rack,
  delay: Delay,
) -> Run {
  Run { number, duration, recognizer: Recognizer(threshold), collector: Collector(rack, delay) }
}

pub fn Run.is_active(self) -> Bool { @phase is :recording | :draining }

pub fn Run.is_paused(self) -> Bool { @pause_reason is not none }

// There's a reading for each tick that's pumped, so this leaves out the pauses.
pub fn Run.time(self) -> Size { @collector.readings.size }

// Whether the readings have ended, with this many.
pub fn Run.has_ended_at(self, time: Size) -> Bool { @phase is not :recording and @time() == time }

// Takes a tick's liquid from the detector. The column is flushed if it holds only the gradient's
// final blend. Returns false, and takes nothing, if a peak needs a tube that the rack doesn't have.
pub fn Run.pass(edit self, flow: Flow, measured: Measurement, is_flushed: Bool) -> Bool {
  require not @is_paused()
  claim if not result {
    identical(self, old self) and @is_active() and @collector.is_short(flow)
  }

  match @phase {
    :recording => {
      var observer = @recognizer
      sighting = observer.observe(@time(), measured.continuous_signal, measured.height())
      if not @collector.record(flow, measured.signal, measured.baseline, sighting) { return false }
      @recognizer = observer
      held = @collector.readings.size - @duration
      is_clear = is_flushed and @recognizer.is_flat()
      if (held >= 0 and is_clear) or held >= max_hold { @phase = :draining }
    }
    :draining => if not @collector.flush(flow) { return false }
    :complete | :aborted => return true
  }

  if @phase is :draining and @collector.at_valve() >= @collector.recorded() { @phase = :complete }
  true
}

// Ends the readings early. What's in the line is still collected.
pub fn Run.stop(edit self) {
  if @phase is :recording { @phase = :draining }
}

// A run that's already paused keeps its reason.
pub fn Run.pause(edit self, reason: PauseReason) {
  if @is_active() and not @is_paused() { @pause_reason = reason }
}

pub fn Run.resume(edit self) { @pause_reason = none }

pub fn Run.change_rack(edit self, rack: Rack) {
  require @is_paused()

  @collector.change_rack(rack)
}

// What's in the line goes to waste when the pump starts again.
pub fn Run.abort(edit self) {
  if @is_active() { @phase = :aborted }
  @pause_reason = none
}

// ## Where the liquid went

pub fn Run.destination(self, index: Size) -> Destination {
  require index < @collector.readings.size

  // It agrees with the volumes, which the table of peaks adds up.
  spec volumes = @volumes(index)
  claim match result {
    :tube(tube) => volumes.collected > 0 and @collector.first_tube_of(index) == tube
    :waste => volumes.wasted > 0 and (volumes.collected == 0 or not @collector.can_collect(index))
    :pending => volumes.collected == 0 and volumes.wasted == 0
  }

  if @collector.first_tube_of(index) is some(tube) { return :tube(tube) }
  if index >= @collector.routed and @is_active() { :pending } else { :waste }
}

pub fn Run.volumes(self, index: Size) -> Volumes {
  require index < @collector.readings.size

  // Every microliter is counted once. Nothing is pending once the run has ended, since what an
  // aborted run left in the line will go to waste.
  spec own = @collector.readings[index]
  claim result.collected == @collector.liquid.collected(index)
  claim result.pending == if @is_active() { @collector.liquid.in_line(index) } else { 0 }
  claim 0 <= result.wasted == own.to - own.from - result.collected - result.pending
  claim if own.peak is not none and @can_collect(index) { result.wasted == 0 }

  reading = @collector.readings[index]
  volume = reading.to - reading.from
  passed = @collector.volume_passed(index)
  collected = @collector.volume_collected(index)
  pending = if @is_active() { volume - passed } else { 0 }
  Volumes { collected, wasted: volume - collected - pending, pending }
}

// The run wasn't aborted, and has had no rack of 0 tubes since a reading reached the valve.
pub spec fn Run.can_collect(self, index: Int) -> Bool {
  @collector.can_collect(index) and @phase is not :aborted
}
