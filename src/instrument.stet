// The whole instrument, as one value. Nothing here waits or reads a clock.
import ./column { Column }
import ./detector { Detector }
import ./gradient { Gradient }
import ./pump { Pump }
import ./units { Blend, Flow, PressureLimit }

pub type State = off | fault | settling | ready

pub type Instrument {
  pub readonly clock: Size = 0,  // ticks since it was switched on
  pub readonly pump: Pump,
  pub readonly column: Column,
  pub readonly detector: Detector,
  pub readonly gradient: Gradient,
}
  // Until a fault is reset, it stays latched and no solvent moves.
  claim every method except [reset] {
    if old @pump.state is :fault(_) { @pump.state == old @pump.state and @column == old @column }
  }

pub fn Instrument.new(seed: Int) -> Instrument {
  stored = Column()
  Instrument {
    pump: Pump(),
    detector: Detector(seed, stored.outlet()),
    column: stored,
    gradient: gradient.standard(),
  }
}

pub fn Instrument.state(self) -> State {
  match @pump.state {
    :off => :off
    :fault(_) => :fault
    :on => if @left_to_settle() == 0 { :ready } else { :settling }
  }
}

// The blend that the pump is set to deliver.
pub fn Instrument.blend(self) -> Blend { @gradient.starting_blend() }

// How many more microliters of the starting blend the column needs.
pub fn Instrument.left_to_settle(self) -> Int { @column.left_to_settle(@gradient.starting_blend()) }

// ## Time

pub fn Instrument.advance(edit self, ticks: Size) {
  for _ in 0..ticks { @tick() }
}

fn Instrument.tick(edit self) {
  @clock += 1
  if @pump.stroke(@column.viscosity()) { @column.take_in(@blend(), @pump.flow) }
  @detector.measure(@clock, @column.outlet(), 0.0)
}

// ## Controls

pub fn Instrument.start_pump(edit self) { @pump.start() }

pub fn Instrument.stop_pump(edit self) { @pump.stop() }

pub fn Instrument.reset(edit self) { @pump.reset() }

pub fn Instrument.set_limit(edit self, limit: PressureLimit) { @pump.set_limit(limit) }

pub fn Instrument.set_flow(edit self, flow: Flow) { @pump.set_flow(flow) }

pub fn Instrument.set_gradient(edit self, take new_gradient: Gradient) { @gradient = new_gradient }
