// The ingredients that are on the column. Each travels as a bell-shaped band, at a speed that
// depends on the blend around it. One that a run doesn't wash out stays for the next.
import ./column { Column }
import ./refusal { Refusal }
import ./units { Blend, Flow, one_percent }

const max_bands = 64

// A band's standard deviation, in microliters of column, which gives about 1,000 plates.
const spread = 250.0

// When a band's center is this far along, less than a billionth of it is left in the column.
const gone = F64(column.volume) + 6.0 * spread

pub type Micrograms = Int where 1 <= it <= 10_000
pub type Steepness = Int where 10 <= it <= 200  // tenths

pub data Ingredient {
  amount: Micrograms,
  release: Blend,  // In this blend, it travels at half the solvent's speed.
  steepness: Steepness = 40,
}

// As a share of the solvent's speed. This is the linear solvent strength model: the logarithm of
// the retention factor falls in a straight line as the blend gets stronger.
fn Ingredient.speed(self, blend: F64) -> F64 {
  shortfall = (F64(@release) - blend) / F64(100 * one_percent)
  retention = F64(10).pow(F64(@steepness) / 10.0 * shortfall)
  1.0 / (1.0 + retention)
}

data Band { ingredient: Ingredient, center: F64 = 0.0 }

fn Band.micrograms_out(self) -> F64 {
  deviations_short = (F64(column.volume) - @center) / spread
  F64(@ingredient.amount) * (deviations_short / F64(2).sqrt()).erfc() / 2.0
}

// The blend runs in a straight line from the middle of each microliter to the next. If it were a
// stair, a band's speed would jump at each one, which puts a sawtooth on its peak. Once a band's
// center is past the outlet, its tail is in the outlet's blend.
fn blend_around(center: F64, solvent: Column) -> F64 {
  position = (center - 0.5).clamp(0.0, F64(column.volume - 1))
  depth = position.to_int_clamped(0, column.volume - 2)
  (near, far) = (solvent.blend_at(depth), solvent.blend_at(depth + 1))
  F64(near) + F64(far - near) * (position - F64(depth))
}

// Returns the micrograms that left the column.
fn Band.carry(edit self, solvent: Column, flow: Flow) -> F64 {
  before = @micrograms_out()
  @center += F64(flow) * @ingredient.speed(blend_around(@center, solvent))
  @micrograms_out() - before
}

pub type Bands {
  bands: List<Band> = [],
  pub readonly outflow: F64 = 0.0,  // µg/mL in the liquid that last left the column
}

pub fn Bands.new() -> Bands { Bands {} }

pub fn Bands.count(self) -> Size { @bands.size }

// No ingredient is on the column, or in the detector.
pub spec fn Bands.is_clean(self) -> Bool { @bands.is_empty() and @outflow == 0.0 }

// Puts a sample on the column's inlet.
pub fn Bands.load(edit self, sample: [Ingredient]) {
  if @bands.size + sample.size > max_bands { fail Refusal.overloaded }
  for ingredient in sample { @bands.push(Band { ingredient }) }
}

// Moves every band along with one tick's solvent.
pub fn Bands.carry(edit self, solvent: Column, flow: Flow) {
  claim if old @count() == 0 { @is_clean() }

  var micrograms = 0.0
  for edit band in @bands { micrograms += band.carry(solvent, flow) }

  @bands.retain(band => band.center < gone)
  @outflow = micrograms * 1_000.0 / F64(flow)
}
