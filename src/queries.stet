// Answers the requests that only read the instrument.
import ./instrument { Instrument }
import ./protocol { Query }
import ./refusal { Refusal }
import ./results
import ./run { Run }
import ./units { bar, milli_au, milliliters, milliliters_a_minute, minutes, percent }

// Returns the reply.
pub fn answer(instrument: Instrument, query: Query) -> Text {
  match query {
    :status => status(instrument)
    :method => method(instrument)
    :detector =>
      "OK clock={minutes(instrument.clock)} signal={milli_au(instrument.zeroed_signal())}"
    :trace(first) => results.trace(latest_run(instrument), first)
    :peaks => results.peak_table(latest_run(instrument))
    :tubes => results.tubes(latest_run(instrument))
  }
}

fn latest_run(instrument: Instrument) -> read Run { instrument.run else fail Refusal.no_run }

fn status(instrument: Instrument) -> Text {
  var fields: List<Text> = [
    "state={instrument.state().name}",
    "clock={minutes(instrument.clock)}",
    "blend={percent(instrument.blend())}",
    "pressure={bar(instrument.pump.pressure)}",
    "to_settle={milliliters(instrument.left_to_settle())}",
  ]
  if instrument.pump.state is :fault(pressure) { fields.push("fault_pressure={bar(pressure)}") }
  if instrument.run is some(latest) {
    fields.push("run={latest.number} phase={results.phase_name(latest)} readings={latest.time()}")
    if latest.pause_reason is some(reason) { fields.push("reason={reason.name}") }
  }

  "OK {fields.join(" ")}"
}

fn method(instrument: Instrument) -> Text {
  points = instrument.gradient.points.map(point => "{minutes(point.time)}:{percent(point.blend)}")
  var fields: List<Text> = [
    "flow={milliliters_a_minute(instrument.pump.flow)}",
    "limit={bar(instrument.pump.limit)}",
    "gradient={points.join(",")}",
    "threshold={milli_au(instrument.threshold)}",
    "tubes={instrument.rack.tubes}",
    "capacity={milliliters(instrument.rack.capacity)}",
    "delay={milliliters(instrument.delay)}",
  ]
  if instrument.zero != 0 { fields.push("zero={milli_au(instrument.zero)}") }
  "OK {fields.join(" ")}"
}
