// chromatograph --listen HOST:PORT [--speed N] [--seed N] [--delay MICROLITERS]
//
// A simulated liquid chromatograph with a fraction collector. README.md lists its commands.
import cli
import net
import shared_state
import tasks
import server/listener
import ./collector { Delay }
import ./instrument { Instrument }
import ./pacing
import ./talk { Bench }

data Options is cli.Cli {
  listen: net.Address,      // where clients connect
  speed: pacing.Speed = 1,  // how many times faster than real time, or 0 to move only by ADVANCE
  seed: Int = 1,            // chooses the detector's noise
  delay: Delay = 1_500,     // microliters of line between the detector and the tubes
}

// The exit code is 2 for a bad option, and 1 for any other failure.
fn main() {
  Options { listen: address, speed, seed, delay } = cli.read<Options>("chromatograph")
  with Bench = shared_state.new(Instrument(seed, delay)) {
    has_listened = listener.serve(
      address.host,
      address.port,
      talk.options,
      port => Console.line("listening on {address.line_with_port(port)}"),
      connection => talk.handle_connection(edit connection),
      talk.send_goodbye,
      background: () => pacing.keep_time(speed),
    )
    if not has_listened { tasks.quit(1) }
  }
}
