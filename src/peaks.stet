// The table of a run's peaks. It's worked out from the readings and the tubes, so it says where
// each peak really went.
import ./collector { Reading }
import ./run { Run, Volumes }

part claims/peaks

// The ends of a peak that lie outside its run's readings, so that they're in no tube of this run.
pub type Cut = front | tail | both

pub data Peak {
  number: Size,
  first: Size,  // its first reading
  apex: Size,   // its highest reading
  last: Size,   // its last reading
  height: Int,  // µAU
  area: Int,    // µAU × µL
  tubes: List<Size>,
  volumes: Volumes,
  missed: Int,  // microliters of its front, just before `first`
  cut: Cut?,
}

// There's a row for each stretch of readings that are in one peak.
pub fn of(run: Run) -> List<Peak> {
  claim is_table_of(result, run, run.collector.readings.size)

  readings = run.collector.readings
  var peaks = List<Peak>(), first: Size = 0
  while first < readings.size {
    invariant is_table_of(peaks, run, first)

    number = readings[first].peak
    rest = readings[first..]
    end = first + (rest.find_where(reading => reading.peak != number) else rest.size)
    if number is some(peak) { peaks.push(measure(run, peak, first, readings[first..end])) }
    first = end
  }

  peaks
}

fn height_of(reading: Reading) -> Int { reading.signal - reading.baseline }

fn area_of(reading: Reading) -> Int {
  claim result == exact_area(reading)

  height_of(reading) * (reading.to - reading.from)
}

fn measure(run: Run, number: Size, first: Size, readings: [Reading]) -> Peak {
  claim result.area == readings.sum(reading => exact_area(reading))

  apex = readings.find_max_by(reading => height_of(reading)) else panic("a peak has a reading")
  (start, end) = run.collector.tubes_with(readings[0].from, readings[readings.size - 1].to)
  missed = run.collector.volume_missed(number)

  // The peak really began where its missed front did, which may be well before `first`. Positions
  // count from the injection, so one that began at 0 was already in the detector then.
  began_at = readings[0].from - missed

  Peak {
    number,
    first,
    apex: first + apex,
    last: first + readings.size - 1,
    height: height_of(readings[apex]),
    area: readings.sum(reading => area_of(reading)),
    tubes: List.filled_by(end - start, i => start + i),
    volumes: total_volumes(run, first, first + readings.size),
    missed,
    cut: cut_of(began_at <= 0, run.has_ended_at(first + readings.size)),
  }
}

table cut_of(is_at_start: Bool, is_at_end: Bool) -> Cut? {
  false | false => none
  true  | false => :front
  false | true  => :tail
  true  | true  => :both
}

fn total_volumes(run: Run, first: Size, end: Size) -> Volumes {
  require first < end <= run.collector.readings.size
  claim is_accounted_for(result, run, first, end)
  spec is_peak = every i in first..end { run.collector.readings[i].peak is not none }
  claim if is_peak and run.can_collect(first) { result.wasted == 0 }

  var total = Volumes {}
  for index in first..end {
    volumes = run.volumes(index)
    total.collected += volumes.collected
    total.wasted += volumes.wasted
    total.pending += volumes.pending
  }

  total
}
