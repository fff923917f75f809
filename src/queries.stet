// Answers the requests that only read the instrument.
import ./instrument { Instrument }
import ./protocol { Query }
import ./units { milliliters_a_minute }

// Returns the reply.
pub fn run(instrument: Instrument, query: Query) -> Text {
  match query {
    :status => status(instrument)
  }
}

fn status(instrument: Instrument) -> Text {
  "OK state={instrument.pump.state.name} flow={milliliters_a_minute(instrument.pump.flow)}"
}
