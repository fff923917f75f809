// The listings of a run's results, which can be read while it goes on. Tubes are numbered from 1.
import ./collector { Fraction }
import ./peaks { Peak }
import ./run { Run }
import ./units { milli_au, milli_au_milliliters, milliliters, minutes }

const max_trace_size = 1_000

pub fn phase_name(run: Run) -> Text {
  if run.is_paused() { "paused" } else { run.phase.name }
}

fn listing(run: Run, lines: [Text]) -> Text {
  var reply = "OK lines={lines.size} run={run.number} phase={phase_name(run)}"
  for line in lines { reply.add("\n{line}") }

  reply
}

// A page of readings, beginning at `first`.
pub fn trace(run: Run, first: Size) -> Text {
  end = min(first + max_trace_size, run.collector.readings.size)
  var lines = List<Text>()
  for index in first..end { lines.push(reading_line(run, index)) }

  listing(run, lines)
}

fn reading_line(run: Run, index: Size) -> Text {
  reading = run.collector.readings[index]
  fields = [
    "reading={index}",
    "signal={milli_au(reading.signal)}",
    "baseline={milli_au(reading.baseline)}",
    "from={milliliters(reading.from)}",
    "to={milliliters(reading.to)}",
    "peak={reading.peak.map(peak => "{peak}") else "none"}",
    "tube={destination(run, index)}",
  ]
  fields.join(" ")
}

fn destination(run: Run, index: Size) -> Text {
  match run.destination(index) {
    :tube(tube) => "{tube + 1}"
    :waste => "waste"
    :pending => "pending"
  }
}

pub fn tubes(run: Run) -> Text {
  listing(run, List.filled_by(run.collector.tubes.size, index => tube_line(run, index)))
}

fn tube_line(run: Run, index: Size) -> Text {
  Fraction { tube, volume, mixed } = run.collector.fraction(index)
  fields = [
    "tube={index + 1}",
    "peak={tube.peak}",
    "volume={milliliters(volume)}",
    "first={tube.first}",
    "last={tube.last}",
    "from={milliliters(tube.from)}",
    "to={milliliters(tube.to)}",
  ]
  var line = fields.join(" ")
  if tube.rack > 1 { line.add(" rack={tube.rack} slot={tube.slot}") }
  if mixed > 0 { line.add(" mixed={milliliters(mixed)}") }
  line
}

pub fn peak_table(run: Run) -> Text { listing(run, peaks.of(run).map(peak => peak_line(peak))) }

fn peak_line(peak: Peak) -> Text {
  numbers = peak.tubes.map(tube => "{tube + 1}")
  var fields: List<Text> = [
    "peak={peak.number}",
    "time={minutes(peak.apex + 1)}",  // A reading is taken at the end of its tick.
    "height={milli_au(peak.height)}",
    "area={milli_au_milliliters(peak.area)}",
    "first={peak.first}",
    "last={peak.last}",
    "tubes={if numbers.is_empty() { "none" } else { numbers.join(",") }}",
    "collected={milliliters(peak.volumes.collected)}",
    "waste={milliliters(peak.volumes.wasted)}",
    "pending={milliliters(peak.volumes.pending)}",
  ]
  if peak.missed > 0 { fields.push("missed={milliliters(peak.missed)}") }
  if peak.cut is some(cut) { fields.push("cut={cut.name}") }
  fields.join(" ")
}
