// What a client does in a scene, which is a test that talks to the whole server. Each file in this
// folder has the scenes on one subject.
import server/scenarios { write_bytes }
import ../units { milliliters }

// ## Requests

// Sends a line on the named connection, which stays open, and returns the reply.
pub fn ask_as(client: Str, line: Str) -> Text {
  write_bytes(client, "{line}\n", 1s).bytes().utf8_lossy().trim_end()
}

pub fn ask(line: Str) -> Text { ask_as("a", line) }

// Sends commands that have to be accepted.
pub fn tell(lines: [Str]) {
  for line in lines { expect ask(line) == "OK" }
}

// Returns the word that a refusal gives as its reason.
pub fn refusal_of(line: Str) -> Text {
  reply = ask(line)
  ["ERR", reason, ..] = reply.words().list() else panic("not a refusal: {reply}")
  reason
}

// ## Replies

// Returns the value of `name=value` in a line.
pub fn field(line: Str, name: Str) -> Text {
  line.words().filter_map(word => word.strip_prefix("{name}=")).first()
    else panic("no {name} in {line}")
}

pub fn number(line: Str, name: Str) -> F64 {
  field(line, name).to_float() else panic("not a number")
}

// Returns one field's value from each line.
pub fn values(lines: [Text], name: Str) -> List<Text> { lines.map(line => field(line, name)) }

pub fn status(name: Str) -> Text { field(ask("STATUS"), name) }

// Returns the lines of a listing, after its heading.
pub fn rows(request: Str) -> List<Text> {
  reply = ask(request)
  lines = reply.lines()
  expect field(lines[0], "lines") == "{lines.size - 1}"
  lines[1..].map(line => "{line}")
}

// Returns the rows of PEAKS, from the named field on.
pub fn peaks_from(name: Str) -> List<Text> {
  rows("PEAKS").map(row => "{name}={row.cut_text(" {name}=").1 else panic("no {name} in {row}")}")
}

// Returns "tube:volume" for each tube that's marked.
pub fn mixed_tubes() -> List<Text> {
  rows("TUBES")
    .filter(row => row.contains("mixed"))
    .map(row => "{field(row, "tube")}:{field(row, "mixed")}")
}

// ## Runs

// The sample with no ingredients.
pub const blank = ""

// Starts a server's first run. A test calls the two halves itself only to settle for another time,
// to do something between them, or for a later run.
pub fn start_run(settings: [Str], sample: Str) {
  settle(settings)
  inject(sample)
}

// Sends the settings, and pumps the starting blend. At the usual flow, it needs 4.8 minutes.
pub fn settle(settings: [Str], minutes: Int = 5) {
  tell(settings)
  tell(["PUMP ON", "ADVANCE {minutes}"])
}

// The injection has to be accepted, and to start the run with this number.
pub fn inject(sample: Str, run: Int = 1) {
  expect ask("INJECT {sample}".trim_end()) == "OK run={run}"
}

pub fn finish_run() {
  while status("state") == "running" { tell(["ADVANCE 10"]) }

  expect status("phase") == "complete"
}

// ## A peak that's paused

// Pauses with 0.55 mL of the peak in its tube, and 1.5 mL in the line.
pub fn pause_in_peak() {
  start_run([], "1000:50")
  tell(["ADVANCE 10.2", "PAUSE"])
}

// A peak that ends after a pause meets other noise, so it may end one reading before or after
// `last`, where it ends with no pause. Returns how many microliters that has added to it.
pub fn noise_volume(peak: Str, last: Int) -> Int {
  extra = (field(peak, "last").to_int() else panic("not a reading")) - last
  expect extra.abs() <= 1
  50 * extra
}

// The run of `INJECT 1000:50` has to have ended as it does with no pause.
pub fn expect_whole_run() {
  expect ask("STATUS").ends_with("phase=complete readings=2160")
  [peak] = rows("PEAKS") else panic("there's one ingredient")
  collected = milliliters(4_550 + noise_volume(peak, 1_069))
  expect field(peak, "first") == "979"
  expect peak.ends_with("tubes=1 collected={collected} waste=0.000 pending=0.000")
  expect field(peak, "time") == "10.28"
  expect 996.0 < number(peak, "area") < 998.0
}
