// Handles one connection: it reads each line, and sends the reply.
import net
import shared_state { SharedState }
import server/listener
import ./commands
import ./instrument { Instrument }
import ./protocol
import ./queries
import ./refusal { Refusal }

// All clients share one instrument. A command edits a draft, so one that's refused changes nothing.
pub shared port Bench = SharedState<Instrument>

const max_line_size = 1_024

pub const options: listener.Options = listener.Options {
  idle_timeout: 12h,  // A client may say nothing for the whole of a run.
  read_timeout: 30s,
  request_read_timeout: 30s,
  shutdown_timeout: 4s,
  files_per_connection: 0,
}

pub fn handle_connection(edit connection: listener.Connection) {
  loop {
    connection.mark_idle()  // A shutdown doesn't wait for a connection that is between requests.
    line = connection.read_line(max_line_size)
    reply = respond(line) catch refusal {
      // The client may be speaking another protocol, so its later lines mustn't run as commands.
      if refusal is :unknown { return connection.send("{error_line(refusal)}\n") }
      error_line(refusal)
    }

    connection.send("{reply}\n")
  }
}

fn respond(line: [u8]) -> Text {
  match protocol.parse(line) {
    :query(query) => shared_state.read(Bench, instrument => queries.answer(instrument, query))
    :command(command) =>
      shared_state.change(Bench, (instrument, _) => commands.run(edit instrument, command))
  }
}

fn error_line(refusal: Refusal) -> Text { "ERR {refusal.name} {refusal.explanation}" }

// The listener calls this whenever a connection ends, unless handle_connection returned normally.
pub fn send_goodbye(socket: net.Conn, reason: listener.EndReason) {
  match reason {
    :full => _ = Net.write(socket, "ERR full there are too many clients\n")
    :too_long => _ = Net.write(socket, "ERR too_long the line is over {max_line_size} bytes\n")
    :draining | :idle | :stopped(_) | :closed | :aborted => {}
  }
}
