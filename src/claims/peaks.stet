// What the claims in peaks.stet mean. Some of this looks like the code that it judges, and is kept
// apart from it so that one slip can't change both.
part of peaks

// The table of the readings before `end`. Each row is right, and no reading of a peak is left out
// or is in two rows.
spec fn is_table_of(peaks: [Peak], run: Run, end: Int) -> Bool {
  every peak in peaks { is_right(peak, run) and peak.last < end }
    and every i in 1..peaks.size { peaks[i - 1].last < peaks[i].first }
    and every i, reading in run.collector.readings {
      if i < end and reading.peak is not none {
        any peak in peaks { peak.first <= i <= peak.last }
      }
    }
}

// All that's claimed of one row. None of it went to waste, unless it met a rack of 0 tubes or the
// run was aborted.
spec fn is_right(peak: Peak, run: Run) -> Bool {
  is_measured(peak, run.collector.readings)
    and is_accounted_for(peak.volumes, run, peak.first, peak.last + 1)
    and (peak.volumes.wasted == 0 or not run.can_collect(peak.first))
    and peak.missed == run.collector.volume_missed(peak.number)
    and is_whole_unless_cut(peak, run)
}

// A row is one whole stretch of a peak's readings, and its apex is the highest of them.
spec fn is_measured(peak: Peak, readings: [Reading]) -> Bool {
  if not (peak.first <= peak.apex <= peak.last < readings.size) { return false }
  own = readings[peak.first..peak.last + 1]
  readings.get(peak.last + 1)?.peak != peak.number
    and peak.height == readings[peak.apex].signal - readings[peak.apex].baseline
    and peak.area == own.sum(reading => exact_area(reading))
    and every reading in own {
      reading.peak == peak.number and reading.signal - reading.baseline <= peak.height
    }
}

// Each reading counts by its own volume, since the flow may change during a peak.
spec fn exact_area(reading: Reading) -> Int {
  (reading.signal - reading.baseline) * (reading.to - reading.from)
}

// The volumes say where the drops of the readings first..end really are.
spec fn is_accounted_for(volumes: Volumes, run: Run, first: Int, end: Int) -> Bool {
  liquid = run.collector.liquid
  readings = run.collector.readings
  own = range_list(first, end)
  0 <= first <= end <= readings.size
    and volumes.collected == own.sum(i => liquid.collected(i))
    and volumes.pending == (if run.is_active() { own.sum(i => liquid.in_line(i)) } else { 0 })
    and volumes.collected + volumes.wasted + volumes.pending
      == readings[first..end].sum(reading => reading.to - reading.from)
}

// A peak that isn't cut began after the run did, counting the front that it missed. Unless it's
// still being read, the run saw it end: the next reading is another peak's, or is under a fifth of
// the threshold.
spec fn is_whole_unless_cut(peak: Peak, run: Run) -> Bool {
  has_front = peak.cut is none | some(:tail)
  has_tail = peak.cut is none | some(:front)
  began_at = run.collector.readings[peak.first].from - peak.missed
  has_front == (began_at > 0) and match run.collector.readings.get(peak.last + 1) {
    some(next) => has_tail
      and (next.peak is not none or 5 * (next.signal - next.baseline) < run.recognizer.threshold)
    none => has_tail == (run.phase is :recording)
  }
}
