// The solvent pump.
import ./units { Flow }

pub type State = off | on

pub type Pump { pub readonly state: State = :off, pub readonly flow: Flow = 50 }

pub fn Pump.new() -> Pump { Pump {} }

pub fn Pump.start(edit self) { @state = :on }

pub fn Pump.stop(edit self) { @state = :off }

pub fn Pump.set_flow(edit self, flow: Flow) { @flow = flow }
