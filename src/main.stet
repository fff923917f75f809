// chromatograph --listen HOST:PORT [--speed N] [--seed N]
//
// A simulated liquid chromatograph with a fraction collector. README.md lists its commands.
import cli
import net
import shared_state
import tasks
import server/listener
import ./instrument { Instrument }
import ./pacing
import ./talk { Bench }

data Options is cli.Cli {
  listen: net.Address,      // where clients connect
  speed: pacing.Speed = 1,  // how many times faster than real time, or 0 to move only by ADVANCE
  seed: Int = 1,            // chooses the detector's noise
}

// The exit code is 2 for a bad option, and 1 for any other failure.
fn main() {
  Options { listen: address, speed, seed } = cli.read<Options>("chromatograph")
  with Bench = shared_state.new(Instrument(seed)) {
    has_listened = listener.serve(
      address.host,
      address.port,
      talk.options,
      port => Console.line("listening on {address.line_with_port(port)}"),
      connection => talk.handle_connection(edit connection),
      talk.send_goodbye,
      background: () => pacing.keep_time(speed),
    )
    if not has_listened { tasks.quit(1) }
  }
}
