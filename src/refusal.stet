// Why a request is refused. The reply is `ERR`, the case's name and its explanation.
pub table Refusal | explanation: Str {
  unknown         | "that isn't a command"
  syntax          | "the arguments don't have the right form"
  range           | "a number is out of range"
  gradient        | "a gradient needs two or more points, with times that rise from 0"
  fault           | "a pressure fault is latched, so send RESET first"
  overloaded      | "the column has room for 64 ingredients, counting those not yet washed out"
  pump_off        | "the pump is off"
  unsettled       | "the column hasn't settled in the starting blend"
  busy            | "a run is in progress"
  idle            | "no run is in progress"
  no_run          | "nothing has been injected yet"
}
