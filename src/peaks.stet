// The table of a run's peaks. It's worked out from the readings and the tubes, so it says where
// each peak really went.
import ./collector { Reading }
import ./run { Run }

pub data Peak {
  number: Size,
  first: Size,  // These three are readings.
  apex: Size,
  last: Size,
  height: Int,  // µAU
  area: Int,    // µAU × µL
  tubes: List<Size>,
  collected: Int,  // These three are microliters, and add up to the peak's volume.
  wasted: Int,
  pending: Int,  // still in the line
}

pub fn of(run: Run) -> List<Peak> {
  var peaks = List<Peak>(), first = 0
  for stretch in run.collector.readings.chunks_by(reading => reading.peak) {
    if stretch[0].peak is some(number) { peaks.push(measure(run, number, first, stretch)) }
    first += stretch.size
  }

  peaks
}

fn height_of(reading: Reading) -> Int { reading.signal - reading.baseline }

fn measure(run: Run, number: Size, first: Size, readings: [Reading]) -> Peak {
  apex = readings.find_max_by(reading => height_of(reading)) else panic("a peak has a reading")
  var tubes = readings.filter_map(reading => reading.tube)
  tubes.dedup()

  from = readings[0].from
  to = readings[readings.size - 1].to
  collected = tubes.sum(tube => run.collector.volume_in(tube))

  // What an aborted run left in the line will go to waste.
  pending = if run.is_active() { to - run.collector.at_valve().clamp(from, to) } else { 0 }
  Peak {
    number,
    first,
    apex: first + apex,
    last: first + readings.size - 1,
    height: height_of(readings[apex]),
    area: readings.sum(reading => height_of(reading) * (reading.to - reading.from)),
    tubes,
    collected,
    wasted: to - from - collected - pending,
    pending,
  }
}
