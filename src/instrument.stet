// The whole instrument, as one value. Nothing here waits or reads a clock.
import ./pump { Pump }
import ./units { Flow }

pub type Instrument { pub readonly pump: Pump }

pub fn Instrument.new() -> Instrument { Instrument { pump: Pump() } }

pub fn Instrument.start_pump(edit self) { @pump.start() }

pub fn Instrument.stop_pump(edit self) { @pump.stop() }

pub fn Instrument.set_flow(edit self, flow: Flow) { @pump.set_flow(flow) }
