// Carries out the requests that change the instrument.
import ./instrument { Instrument }
import ./protocol { Command }
import ./units { milli_au }

// Returns the reply.
pub fn run(edit instrument: Instrument, command: Command) -> Text {
  // Only RESET clears a fault, and only LIMIT changes the pressure limit.
  claim if old instrument.pump.state is :fault(_) {
    instrument.pump.state == if command is :reset { :off } else { old instrument.pump.state }
  }

  claim instrument.pump.limit
    == if command is :set_limit(limit) { limit } else { old instrument.pump.limit }

  // Only PUMP OFF aborts a run.
  claim if old instrument.run?.phase != :aborted and instrument.run?.phase == :aborted {
    command is :stop_pump
  }

  // ZERO and ZERO OFF are never refused, and nothing else changes the zero.
  claim match command {
    :set_zero => succeeds and instrument.zero == old instrument.detector.signal
    :clear_zero => succeeds and instrument.zero == 0
    else => instrument.zero == old instrument.zero
  }

  match command {
    :start_pump => instrument.start_pump()
    :stop_pump => instrument.stop_pump()
    :reset => instrument.reset()
    :set_limit(limit) => instrument.set_limit(limit)
    :set_flow(flow) => instrument.set_flow(flow)
    :set_gradient(gradient) => instrument.set_gradient(gradient)
    :set_threshold(threshold) => instrument.set_threshold(threshold)
    :set_rack(rack) => instrument.set_rack(rack)
    :inject(sample) => {
      instrument.inject(sample)
      return "OK run={instrument.run_number()}"
    }
    :stop_run => instrument.stop_run()
    :pause => instrument.pause()
    :resume => instrument.resume()
    :advance(ticks) => instrument.advance(ticks)
    :set_zero => {
      instrument.set_zero()
      return zero_reply(instrument)
    }
    :clear_zero => {
      instrument.clear_zero()
      return zero_reply(instrument)
    }
  }

  "OK"
}

fn zero_reply(instrument: Instrument) -> Text { "OK zero={milli_au(instrument.zero)}" }
