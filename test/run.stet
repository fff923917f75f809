// Tries the built server, for what a simulation can't show: real sockets, the real clock and the
// largest run. It gets the program's path in PROGRAM, and a free port in PORT.
import exec
import net
import settings
import tasks
import unix
import server/listener

fn read_line(edit client: listener.Connection) -> Text { client.read_line(4_096).utf8_lossy() }

// Sends a request that has to be accepted, and returns the reply's first line.
fn ask(edit client: listener.Connection, request: Str) -> Text {
  client.send("{request}\n")
  reply = read_line(edit client)
  if not reply.starts_with("OK") { panic("{request} got {reply}") }
  reply
}

fn rows(edit client: listener.Connection, request: Str) -> List<Text> {
  count = number(ask(edit client, request), "lines").to_int() else panic("no count")
  var lines = List<Text>()
  for _ in 0..count { lines.push(read_line(edit client)) }

  lines
}

fn number(line: Str, name: Str) -> F64 {
  line.words().filter_map(word => word.strip_prefix("{name}=")?.to_float()).first()
    else panic("no {name} in {line}")
}

fn poll_until(edit client: listener.Connection, status: Str) {
  for _ in 0..3_000 {
    if ask(edit client, "STATUS").contains(status) { return }
    _ = tasks.sleep(10ms)
  }

  panic("the status never showed {status}")
}

fn run_by_the_clock(edit client: listener.Connection) {
  for request in ["GRADIENT 0:10 10:90", "PUMP ON"] { _ = ask(edit client, request) }

  poll_until(edit client, "state=ready")
  _ = ask(edit client, "INJECT 100:20 50:40 300:60")
  poll_until(edit client, "phase=complete")
  if rows(edit client, "PEAKS").size != 3 { panic("there should be three peaks") }
}

// Puts in a new rack whenever the run waits for one.
fn finish_with_racks(edit client: listener.Connection, rack: Str) {
  for _ in 0..200 {
    _ = ask(edit client, "ADVANCE 240")
    status = ask(edit client, "STATUS")
    if status.contains("phase=complete") { return }
    if status.ends_with("reason=rack") {
      for request in [rack, "RESUME"] { _ = ask(edit client, request) }
    }
  }

  panic("the run never ended")
}

// The longest gradient, with a full column and the largest racks of the smallest tubes.
fn run_the_largest(edit client: listener.Connection) {
  for request in ["GRADIENT 0:0 240:100", "FLOW 8", "RACK 200 0.1", "THRESHOLD 1", "ADVANCE 240"] {
    _ = ask(edit client, request)
  }

  sample = List.filled_by(64, i => "10000:{20 + i}:20")
  _ = ask(edit client, "INJECT {sample.join(" ")}")
  finish_with_racks(edit client, "RACK 200 0.1")

  peaks = rows(edit client, "PEAKS")
  if peaks.size != 64 { panic("there are {peaks.size} peaks") }
  area = peaks.sum(peak => number(peak, "area"))
  if not (0.95 < area / 640_000.0 <= 1.0) { panic("the peaks' area is {area}") }

  if peaks.any(peak => number(peak, "waste") > 0.0) { panic("some of a peak went to waste") }

  // Each reading of a peak takes a tube.
  readings = peaks.sum(peak => number(peak, "last") - number(peak, "first") + 1.0)
  tubes = rows(edit client, "TUBES")
  if F64(tubes.size) < readings or tubes.any(tube => number(tube, "volume") > 0.1) {
    panic("wrong tubes")
  }

  expect_readings(edit client, 24_100)  // The hold takes a minute.
}

// The longest gradient and then the longest hold, with 64 ingredients that come out as one peak.
// The detector is zeroed between the two.
fn run_the_longest(edit client: listener.Connection) {
  for request in ["GRADIENT 0:50 240:50", "RACK 200 50", "ADVANCE 10", "FLOW 0.1"] {
    _ = ask(edit client, request)
  }

  sample = List.filled_by(64, i => "10000:{55 + i / 5}.{i % 5 * 2}")
  _ = ask(edit client, "INJECT {sample.join(" ")}")
  for request in ["ADVANCE 240", "ZERO", "ADVANCE 240"] { _ = ask(edit client, request) }

  last_page = rows(edit client, "TRACE 35000")
  _ = ask(edit client, "ZERO OFF")
  if rows(edit client, "TRACE 35000") != last_page { panic("ZERO OFF changed the readings") }

  [peak] = rows(edit client, "PEAKS") else panic("there should be one peak")
  if not peak.ends_with("waste=0.000 pending=0.000 cut=tail") { panic("the peak is {peak}") }
  [tube] = rows(edit client, "TUBES") else panic("there should be one tube")
  if number(tube, "volume") != number(peak, "collected") { panic("the tube is {tube}") }
  expect_readings(edit client, 36_000)
}

fn expect_readings(edit client: listener.Connection, expected: Int) {
  var readings = 0
  for page in 0..37 { readings += rows(edit client, "TRACE {page * 1_000}").size }
  if readings != expected { panic("there are {readings} readings") }
}

fn poll_from_many_clients(port: net.Port) {
  var clients = List<net.Conn>()
  for _ in 0..100 { clients.push(net.connect("127.0.0.1", port)) }
  for client in clients { client.add("DETECTOR\n".bytes) }
  for client in clients {
    if not (client.next() else []).starts_with("OK") { panic("a client got no reading") }
  }
}

fn main() {
  program = Env.get("PROGRAM") else panic("PROGRAM isn't set")
  port = settings.port("PORT") else panic("PORT isn't set")
  command = exec.any_program(program, ["--listen", "127.0.0.1:{port}", "--speed", "1000"])
  :started(server) = exec.start(command, exec.Start { output: :pipe, error: :inherit })
    else panic("the server didn't start")
  if Exec.stream(server, :output)?.next() is none { panic("the server didn't start") }

  socket = net.connect("127.0.0.1", port)
  var client = listener.wrap_outgoing(socket.id(), 30s)
  run_by_the_clock(edit client)
  run_the_largest(edit client)
  run_the_longest(edit client)
  poll_from_many_clients(port)

  // On Windows, :term is a kill.
  stopped = exec.stop(server, :term, 10s)
  if stopped is not :exited(0) and Process.system() is not :windows {
    panic("the server didn't stop cleanly")
  }
}
