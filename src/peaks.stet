// The table of a run's peaks. It's worked out from the readings and the tubes, so it says where
// each peak really went.
import ./collector { Reading }
import ./run { Run, Volumes }

// The ends of a peak that lie outside its run's readings, so that they're in no tube of this run.
pub type Cut = front | tail | both

pub data Peak {
  number: Size,
  first: Size,  // its first reading
  apex: Size,   // its highest reading
  last: Size,   // its last reading
  height: Int,  // µAU
  area: Int,    // µAU × µL
  tubes: List<Size>,
  volumes: Volumes,
  missed: Int,  // microliters of its front, just before `first`
  cut: Cut?,
}

pub fn of(run: Run) -> List<Peak> {
  claim every peak in result { is_measured(peak, run.collector.readings) }
  claim every peak in result {
    is_accounted_for(peak.volumes, run, peak.first, peak.last + 1)
  }

  claim every peak in result {
    if run.can_collect(peak.first) { peak.volumes.wasted == 0 }
  }

  claim every peak in result { peak.missed == run.collector.volume_missed(peak.number) }

  claim every peak in result { is_whole_unless_cut(peak, run) }

  // No reading of a peak is left out of the table, or is in it twice.
  claim every i, reading in run.collector.readings {
    if reading.peak is not none {
      any peak in result { peak.first <= i <= peak.last }
    }
  }

  claim every i in 1..result.size { result[i - 1].last < result[i].first }

  readings = run.collector.readings
  var peaks = List<Peak>(), first: Size = 0
  while first < readings.size {
    invariant every peak in peaks { is_measured(peak, readings) and peak.last < first }
    invariant every peak in peaks {
      is_accounted_for(peak.volumes, run, peak.first, peak.last + 1)
    }

    invariant every peak in peaks {
      if run.can_collect(peak.first) { peak.volumes.wasted == 0 }
    }

    invariant every peak in peaks { peak.missed == run.collector.volume_missed(peak.number) }
    invariant every peak in peaks { is_whole_unless_cut(peak, run) }
    invariant every i in 1..peaks.size { peaks[i - 1].last < peaks[i].first }
    invariant every i, reading in readings {
      if i < first and reading.peak is not none {
        any peak in peaks { peak.first <= i <= peak.last }
      }
    }

    number = readings[first].peak
    rest = readings[first..]
    end = first + (rest.find_where(reading => reading.peak != number) else rest.size)
    if number is some(peak) { peaks.push(measure(run, peak, first, readings[first..end])) }
    first = end
  }

  peaks
}

// A row is one whole stretch of a peak's readings, and its apex is the highest of them.
spec fn is_measured(peak: Peak, readings: [Reading]) -> Bool {
  if not (peak.first <= peak.apex <= peak.last < readings.size) { return false }
  own = readings[peak.first..peak.last + 1]
  readings.get(peak.last + 1)?.peak != peak.number
    and peak.height == readings[peak.apex].signal - readings[peak.apex].baseline
    and peak.area == own.sum(reading => exact_area(reading))
    and every reading in own {
      reading.peak == peak.number and reading.signal - reading.baseline <= peak.height
    }
}

// A peak that isn't cut began after the run did, counting the front that it missed. Unless it's
// still being read, the run saw it end: the next reading is another peak's, or is under a fifth of
// the threshold.
spec fn is_whole_unless_cut(peak: Peak, run: Run) -> Bool {
  has_front = peak.cut is none | some(:tail)
  has_tail = peak.cut is none | some(:front)
  began_at = run.collector.readings[peak.first].from - peak.missed
  has_front == (began_at > 0) and match run.collector.readings.get(peak.last + 1) {
    some(next) => has_tail
      and (next.peak is not none or 5 * (next.signal - next.baseline) < run.recognizer.threshold)
    none => has_tail == (run.phase is :recording)
  }
}

// Each reading counts by its own volume, since the flow may change during a peak.
spec fn exact_area(reading: Reading) -> Int {
  (reading.signal - reading.baseline) * (reading.to - reading.from)
}

// The volumes say where the drops of the readings first..end really are.
spec fn is_accounted_for(volumes: Volumes, run: Run, first: Int, end: Int) -> Bool {
  liquid = run.collector.liquid
  readings = run.collector.readings
  own = range_list(first, end)
  0 <= first <= end <= readings.size
    and volumes.collected == own.sum(i => liquid.collected(i))
    and volumes.pending == (if run.is_active() { own.sum(i => liquid.in_line(i)) } else { 0 })
    and volumes.collected + volumes.wasted + volumes.pending
      == readings[first..end].sum(reading => reading.to - reading.from)
}

fn height_of(reading: Reading) -> Int { reading.signal - reading.baseline }

fn area_of(reading: Reading) -> Int {
  claim result == exact_area(reading)

  height_of(reading) * (reading.to - reading.from)
}

fn measure(run: Run, number: Size, first: Size, readings: [Reading]) -> Peak {
  claim result.area == readings.sum(reading => exact_area(reading))

  apex = readings.find_max_by(reading => height_of(reading)) else panic("a peak has a reading")
  (start, end) = run.collector.tubes_with(readings[0].from, readings[readings.size - 1].to)
  missed = run.collector.volume_missed(number)

  Peak {
    number,
    first,
    apex: first + apex,
    last: first + readings.size - 1,
    height: height_of(readings[apex]),
    area: readings.sum(reading => area_of(reading)),
    tubes: List.filled_by(end - start, i => start + i),
    volumes: total_volumes(run, first, first + readings.size),
    missed,
    cut: cut_of(readings[0].from <= missed, run.has_ended_at(first + readings.size)),
  }
}

table cut_of(is_at_start: Bool, is_at_end: Bool) -> Cut? {
  false | false => none
  true  | false => :front
  false | true  => :tail
  true  | true  => :both
}

fn total_volumes(run: Run, first: Size, end: Size) -> Volumes {
  require first < end <= run.collector.readings.size
  claim is_accounted_for(result, run, first, end)
  spec is_peak = every i in first..end { run.collector.readings[i].peak is not none }
  claim if is_peak and run.can_collect(first) { result.wasted == 0 }

  var total = Volumes {}
  for index in first..end {
    volumes = run.volumes(index)
    total.collected += volumes.collected
    total.wasted += volumes.wasted
    total.pending += volumes.pending
  }

  total
}
