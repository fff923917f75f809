// The instrument counts in whole numbers, so that volumes add up exactly. It moves in ticks of
// 0.01 min, which makes a flow of 0.1 mL/min one microliter a tick.

pub type Flow = Int where 1 <= it <= 100  // microliters a tick

// The protocol writes those numbers in larger units, with a fixed count of decimal places.
pub type Tenths = Decimal(1)

pub fn milliliters_a_minute(flow: Flow) -> Text { Tenths.units(flow).text() }
