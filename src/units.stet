// The instrument counts in whole numbers, so that volumes add up exactly. It moves in ticks of
// 0.01 min, which makes a flow of 0.1 mL/min one microliter a tick.

pub const max_ticks = 24_000  // Four hours, which is the longest gradient.

pub type Ticks = Int where 0 <= it <= max_ticks
pub type Flow = Int where 1 <= it <= 100                  // microliters a tick
pub type PressureLimit = Int where 10 <= it <= 4_000      // tenths of a bar
pub type Viscosity = Int where 0 <= it <= 2_000           // thousandths of water's
pub type Threshold = Int where 1_000 <= it <= 10_000_000  // µAU above the baseline

// The strong solvent's share, in parts per million. That's much finer than a client can set, since
// a gradient with coarser stairs jolts the ingredients' speeds, and puts false apexes on peaks.
pub type Blend = Int where 0 <= it <= 100 * one_percent
pub const one_percent = 10_000

// The protocol writes those numbers in larger units, with a fixed count of decimal places.
pub type Tenths = Decimal(1)
pub type Hundredths = Decimal(2)
pub type Thousandths = Decimal(3)

pub fn minutes(ticks: Int) -> Text { Hundredths.units(ticks).text() }

pub fn milliliters(microliters: Int) -> Text { Thousandths.units(microliters).text() }

pub fn milliliters_a_minute(flow: Flow) -> Text { Tenths.units(flow).text() }

pub fn percent(blend: Blend) -> Text { Tenths.units(10 * blend / one_percent).text() }

pub fn bar(pressure: Int) -> Text { Tenths.units(pressure).text() }

pub fn milli_au(micro_au: Int) -> Text { Thousandths.units(micro_au).text() }

// An area comes in µAU × µL.
pub fn milli_au_milliliters(area: Int) -> Text { Thousandths.units(area / 1_000).text() }
