import ./measurement { Measurement }

pub fn on_level_baseline(milli_au: Int) -> Measurement {
  Measurement { signal: 1_000 * milli_au, baseline: 0, continuous_signal: 1_000 * milli_au }
}
