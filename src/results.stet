// The listings of a run's results, which can be read while it goes on. Tubes are numbered from 1.
import ./run { Run }
import ./units { milli_au, milliliters }

const max_trace_size = 1_000

fn listing(run: Run, lines: [Text]) -> Text {
  var reply = "OK lines={lines.size} run={run.number} phase={run.phase.name}"
  for line in lines { reply.add("\n{line}") }

  reply
}

// A page of readings, beginning at `first`.
pub fn trace(run: Run, first: Size) -> Text {
  end = min(first + max_trace_size, run.collector.readings.size)
  var lines = List<Text>()
  for index in first..end { lines.push(reading_line(run, index)) }

  listing(run, lines)
}

fn reading_line(run: Run, index: Size) -> Text {
  reading = run.collector.readings[index]
  fields = [
    "reading={index}",
    "signal={milli_au(reading.signal)}",
    "baseline={milli_au(reading.baseline)}",
    "from={milliliters(reading.from)}",
    "to={milliliters(reading.to)}",
    "peak={reading.peak.map(peak => "{peak}") else "none"}",
    "tube={destination(run, index)}",
  ]
  fields.join(" ")
}

fn destination(run: Run, index: Size) -> Text {
  if run.collector.readings[index].tube is some(tube) { return "{tube + 1}" }
  if index >= run.collector.routed and run.is_active() { "pending" } else { "waste" }
}

pub fn tubes(run: Run) -> Text {
  listing(run, List.filled_by(run.collector.tubes.size, index => tube_line(run, index)))
}

fn tube_line(run: Run, index: Size) -> Text {
  tube = run.collector.tubes[index]
  volume = run.collector.volume_in(index)
  from = run.collector.readings[tube.first].from
  fields = [
    "tube={index + 1}",
    "peak={tube.peak}",
    "volume={milliliters(volume)}",
    "first={tube.first}",
    "last={tube.last}",
    "from={milliliters(from)}",
    "to={milliliters(from + volume)}",
  ]
  fields.join(" ")
}
