// One sample's run, from its injection until its last reading has passed the valve.
import ./collector { Collector, Delay, Rack }
import ./recognizer { Recognizer }
import ./units { Blend, Flow, Ticks }

pub type Phase =
  | recording
  | draining  // The readings have ended, but some of their liquid is still in the line.
  | complete
  | aborted  // The pump stopped first.

pub type Run {
  pub readonly number: Size,
  pub readonly phase: Phase = :recording,
  pub readonly collector: Collector,
  pub readonly recognizer: Recognizer,
  duration: Ticks,
}
  claim if @phase is :recording { @collector.pumped == @collector.recorded() }
  // A run isn't complete while any of its liquid is in the line.
  claim if @phase is :complete { @collector.at_valve() >= @collector.recorded() }
  // Every reading that reaches the threshold is listed in a peak.
  claim every reading in @collector.readings {
    if reading.signal - reading.baseline >= @recognizer.threshold { reading.peak is not none }
  }

pub fn Run.new(
  number: Size,
  duration: Ticks,
  recognizer: Recognizer,
  rack: Rack,
  delay: Delay,
) -> Run {
  Run { number, duration, recognizer, collector: Collector(rack, delay) }
}

pub fn Run.is_active(self) -> Bool { @phase is :recording | :draining }

// There's a reading for each tick.
pub fn Run.time(self) -> Size { @collector.readings.size }

// Takes a tick's liquid from the detector.
pub fn Run.pass(edit self, flow: Flow, signal: Int, blend: Blend) {
  match @phase {
    :recording => {
      sighting = @recognizer.observe(@collector.readings.size, signal, blend)
      @collector.record(flow, signal, @recognizer.baseline, sighting)
      if @collector.readings.size >= @duration { @phase = :draining }
    }
    :draining => @collector.flush(flow)
    :complete | :aborted => return
  }

  if @phase is :draining and @collector.at_valve() >= @collector.recorded() { @phase = :complete }
}

// Ends the readings early. What's in the line is still collected.
pub fn Run.stop(edit self) {
  if @phase is :recording { @phase = :draining }
}

// What's in the line goes to waste when the pump starts again.
pub fn Run.abort(edit self) {
  if @is_active() { @phase = :aborted }
}
