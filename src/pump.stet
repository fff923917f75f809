// The solvent pump, and its protection against too much pressure.
import ./refusal { Refusal }
import ./units { Flow, PressureLimit, Viscosity }

// A fault keeps the pressure that caused it.
pub type State = off | on | fault(pressure: Int)

pub type Pump {
  pub readonly state: State = :off,
  pub readonly flow: Flow = 50,
  pub readonly limit: PressureLimit = 4_000,
  pub readonly pressure: Int = 0,  // of the latest stroke, or 0 if the pump has stopped
}
  claim if @state is not :on { @pressure == 0 }
  // Only a reset clears a fault.
  claim every method except [reset] {
    if old @state is :fault(_) { @state == old @state }
  }

pub fn Pump.new() -> Pump { Pump {} }

// In tenths of a bar. Each mL/min of water takes 30 bar to push through the column.
fn back_pressure(flow: Flow, viscosity: Viscosity) -> Int { (3 * flow * viscosity).ceil_div(100) }

// Returns whether the pump delivered this tick's solvent.
pub fn Pump.stroke(edit self, viscosity: Viscosity) -> Bool {
  // It delivers exactly when it's on and the pressure, before any rounding, is within the limit.
  spec is_safe = 3 * (old @flow) * viscosity <= 100 * (old @limit)
  claim result == (old @state is :on and is_safe)
  claim if old @state is :on and not is_safe { @state is :fault(_) }

  if @state is not :on { return false }
  pressure = back_pressure(@flow, viscosity)
  if pressure > @limit {
    @state = :fault(pressure)
    @pressure = 0
    return false
  }

  @pressure = pressure
  true
}

pub fn Pump.start(edit self) {
  if @state is :fault(_) { fail Refusal.fault }
  @state = :on
}

pub fn Pump.stop(edit self) {
  if @state is :on { @state = :off }
  @pressure = 0
}

// Clears a fault, and leaves the pump off.
pub fn Pump.reset(edit self) {
  if @state is :fault(_) { @state = :off }
}

pub fn Pump.set_flow(edit self, flow: Flow) { @flow = flow }

pub fn Pump.set_limit(edit self, limit: PressureLimit) { @limit = limit }
