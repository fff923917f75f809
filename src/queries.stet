// Answers the requests that only read the instrument.
import ./instrument { Instrument }
import ./protocol { Query }
import ./units { milliliters, milliliters_a_minute, minutes, percent }

// Returns the reply.
pub fn run(instrument: Instrument, query: Query) -> Text {
  match query {
    :status => status(instrument)
    :method => method(instrument)
  }
}

fn status(instrument: Instrument) -> Text {
  fields = [
    "state={instrument.state().name}",
    "clock={minutes(instrument.clock)}",
    "blend={percent(instrument.blend())}",
    "to_settle={milliliters(instrument.left_to_settle())}",
  ]
  "OK {fields.join(" ")}"
}

fn method(instrument: Instrument) -> Text {
  points = instrument.gradient.points.map(point => "{minutes(point.time)}:{percent(point.blend)}")
  fields = ["flow={milliliters_a_minute(instrument.pump.flow)}", "gradient={points.join(",")}"]
  "OK {fields.join(" ")}"
}
