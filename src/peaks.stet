// The table of a run's peaks. It's worked out from the readings and the tubes, so it says where
// each peak really went.
import ./collector { Reading }
import ./run { Run }

pub data Peak {
  number: Size,
  first: Size,  // These three are readings.
  apex: Size,
  last: Size,
  height: Int,  // µAU
  area: Int,    // µAU × µL
  tubes: List<Size>,
  collected: Int,  // These three are microliters, and add up to the peak's volume.
  wasted: Int,
  pending: Int,  // still in the line
}

pub fn of(run: Run) -> List<Peak> {
  claim every peak in result { is_measured(peak, run.collector.readings) }

  // No reading of a peak is left out of the table, or is in it twice.
  claim every i, reading in run.collector.readings {
    if reading.peak is not none {
      any peak in result { peak.first <= i <= peak.last }
    }
  }

  claim every i in 1..result.size { result[i - 1].last < result[i].first }

  readings = run.collector.readings
  var peaks = List<Peak>(), first: Size = 0
  while first < readings.size {
    invariant every peak in peaks { is_measured(peak, readings) and peak.last < first }
    invariant every i in 1..peaks.size { peaks[i - 1].last < peaks[i].first }
    invariant every i, reading in readings {
      if i < first and reading.peak is not none {
        any peak in peaks { peak.first <= i <= peak.last }
      }
    }

    number = readings[first].peak
    rest = readings[first..]
    end = first + (rest.find_where(reading => reading.peak != number) else rest.size)
    if number is some(peak) { peaks.push(measure(run, peak, first, readings[first..end])) }
    first = end
  }

  peaks
}

// A row is one whole stretch of a peak's readings, and its apex is the highest of them.
spec fn is_measured(peak: Peak, readings: [Reading]) -> Bool {
  if not (peak.first <= peak.apex <= peak.last < readings.size) { return false }
  own = readings[peak.first..peak.last + 1]
  readings.get(peak.last + 1)?.peak != peak.number
    and peak.height == readings[peak.apex].signal - readings[peak.apex].baseline
    and peak.area == own.sum(reading => exact_area(reading))
    and every reading in own {
      reading.peak == peak.number and reading.signal - reading.baseline <= peak.height
    }
}

// Each reading counts by its own volume, since the flow may change during a peak.
spec fn exact_area(reading: Reading) -> Int {
  (reading.signal - reading.baseline) * (reading.to - reading.from)
}

fn height_of(reading: Reading) -> Int { reading.signal - reading.baseline }

fn area_of(reading: Reading) -> Int {
  claim result == exact_area(reading)

  height_of(reading) * (reading.to - reading.from)
}

fn measure(run: Run, number: Size, first: Size, readings: [Reading]) -> Peak {
  claim result.area == readings.sum(reading => exact_area(reading))

  apex = readings.find_max_by(reading => height_of(reading)) else panic("a peak has a reading")
  var tubes = readings.filter_map(reading => reading.tube)
  tubes.dedup()

  from = readings[0].from
  to = readings[readings.size - 1].to
  collected = tubes.sum(tube => run.collector.volume_in(tube))

  // What an aborted run left in the line will go to waste.
  pending = if run.is_active() { to - run.collector.at_valve().clamp(from, to) } else { 0 }
  Peak {
    number,
    first,
    apex: first + apex,
    last: first + readings.size - 1,
    height: height_of(readings[apex]),
    area: readings.sum(reading => area_of(reading)),
    tubes,
    collected,
    wasted: to - from - collected - pending,
    pending,
  }
}
