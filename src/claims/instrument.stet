// What the claims in instrument.stet mean, and what follows from them, by the rules in NOTES.md.
// The numbers here are the rules' own, and not the code's constants, so that one slip can't change
// both.
part of instrument

// ## Terms

spec fn Instrument.is_within_limit(self) -> Bool {
  3 * @pump.flow * @column.viscosity() <= 100 * @pump.limit
}

spec fn Instrument.can_pump(self) -> Bool { @pump.state is :on and @is_within_limit() }

spec fn Instrument.drift(self) -> Int { detector.drift(@clock, @column.outlet()) }

spec fn Instrument.last_point(self) -> gradient.Point {
  @gradient.points[@gradient.points.size - 1]
}

// ## Pressure

// Solvent moves only within the pressure limit, and too much pressure is a fault.
spec fn keeps_to_limit(before: Instrument, after: Instrument) -> Bool {
  (before.is_within_limit() or after.column == before.column)
    and if before.pump.state is :on {
      (after.pump.state is :fault(_)) == not before.is_within_limit()
    }
}

// The pump never pushes against 1 bar over the limit, and never faults at more than 1 bar under
// it. The pressure that it shows is within 1 bar of what all the liquid in the column took.
spec fn goes_by_true_pressure(before: Instrument, after: Instrument) -> Bool {
  pressure = before.column.true_pressure(before.pump.flow)
  (pressure < after.pump.limit + 10 or after.column == before.column)
    and if before.pump.state is :on {
      match after.pump.state {
        :on => (after.pump.pressure - pressure).abs() < 10
        :fault(shown) => (shown - pressure).abs() < 10 and pressure >= after.pump.limit - 10
        :off => after.run?.pause_reason == :rack
      }
    }
}

// ## Matching

// The column and the collector count just the solvent that's pumped.
spec fn counts_what_is_pumped(before: Instrument, after: Instrument) -> Bool {
  after.column.steady <= before.column.steady + before.pump.flow
    and if before.run is some(earlier) and after.run is some(later) {
      later.collector.pumped
        == earlier.collector.pumped
          + if earlier.is_active() and not after.is_paused() { before.pump.flow } else { 0 }
    }
}

// The run has one more reading, which is what the detector showed for this tick's liquid, with the
// zero of the time.
spec fn reads_the_detector(before: Instrument, after: Instrument) -> Bool {
  before.run is some(earlier)
    and after.run is some(later)
    and later.time() == earlier.time() + 1
    and later.collector.readings[earlier.time()].signal == after.detector.signal - after.zero
    and later.collector.readings[earlier.time()].baseline == after.baseline.level - after.zero
}

// ## Drift

// With the pump running, the baseline takes in no more than 0.4 mAU a minute, and 0.5 mAU for each
// 1% more of the strong solvent.
spec fn takes_in_only_drift(before: Instrument, after: Instrument) -> Bool {
  after.baseline.level - before.baseline.level
    <= 4 + (500 * max(after.column.outlet() - before.column.outlet(), 0)).ceil_div(10_000)
}

// The baseline moves by exactly the drift.
spec fn follows_drift(before: Instrument, after: Instrument) -> Bool {
  after.baseline.level - after.drift() == before.baseline.level - before.drift()
}

// Drift is never a peak: this holds whatever the settings and the noise, however long the
// instrument has been on, and whatever a client does during the run.
pub proof fn a_blank_has_no_peaks(instrument: Instrument) {
  require instrument.is_blank
  claim if instrument.run is some(latest) {
    peaks.of(latest).is_empty() and latest.collector.tubes.is_empty()
  }
}

// ## The end of a run

// From the gradient's last point on, a reading is the last as soon as 8 mL of the final blend have
// been pumped and the signal is back at the baseline, or after 120 min. Otherwise the run goes on.
spec fn ends_readings_on_time(before: Instrument, after: Instrument) -> Bool {
  earlier = before.run else return false
  held = earlier.time() + 1 - after.last_point().time
  is_flushed = after.column.blend_at(0) == after.last_point().blend and after.column.steady >= 8_000
  is_clear = 5 * (after.detector.signal - after.baseline.level) < after.threshold
  (after.run?.phase != :recording) == (held == 12_000 or (held >= 0 and is_flushed and is_clear))
}

// ## Pauses

// A run that's going pauses only for a fault, or else for a rack that has tubes but few left.
spec fn pauses_only_for_cause(before: Instrument, after: Instrument) -> Bool {
  earlier = before.run else return true
  if not earlier.is_active() or earlier.is_paused() { return true }
  if not before.is_within_limit() { return after.run?.pause_reason == :fault }
  not after.is_paused()
    or (after.run?.pause_reason == :rack
      and after.rack.tubes > 0
      and earlier.collector.is_short(before.pump.flow))
}

// ## The zero

spec fn keeps_readings(before: Run?, after: Run?) -> Bool {
  earlier = before else return true
  later = after else return false
  earlier.time() <= later.time() and every i, reading in earlier.collector.readings {
    later.collector.readings[i].signal == reading.signal
      and later.collector.readings[i].baseline == reading.baseline
  }
}
