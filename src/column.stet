// The solvent in the packed column. It moves through as a plug, without mixing, so the outlet
// gives the blend that went in one column volume ago.
import ./units { Blend, Flow, one_percent, Viscosity }

pub const volume = 8_000  // microliters of liquid between the grains

// How much of one blend has to be pumped before the column has settled in it.
const settling_volume = 3 * volume

const storage_blend = 100 * one_percent

pub type Depth = Int where 0 <= it < volume  // microliters from the inlet

pub type Column {
  // The blend of each microliter, in a ring that starts at the slot `inlet`.
  solvent: List<Blend>,
  inlet: Depth = 0,
  // How many microliters of the inlet's blend have gone in since any other, up to settling_volume.
  pub readonly steady: Int = 0,
  total_viscosity: Int,  // of all the microliters, so that a tick needn't add them up
} where solvent.size == volume and 0 <= steady <= settling_volume
  claim @total_viscosity == @solvent.sum(blend => viscosity_of(blend))
  claim every slot, blend in @solvent {
    if (slot - @inlet).floor_mod(volume) < @steady { blend == @solvent[@inlet] }
  }

pub fn Column.new() -> Column {
  claim result.steady == 0

  Column {
    solvent: List.filled(volume, storage_blend),
    total_viscosity: volume * viscosity_of(storage_blend),
  }
}

pub fn Column.blend_at(self, depth: Depth) -> Blend { @solvent[(@inlet + depth) % volume] }

pub fn Column.outlet(self) -> Blend { @blend_at(volume - 1) }

// The mean over all the liquid in the column.
pub fn Column.viscosity(self) -> Viscosity { @total_viscosity / volume }

// Like water and methanol, the two solvents are thicker mixed than either is alone. So a flow
// that's safe at both ends of a gradient can be too much in its middle.
fn viscosity_of(blend: Blend) -> Viscosity {
  whole = 100 * one_percent
  1_000 - 450 * blend / whole + 3_200 * blend * (whole - blend) / (whole * whole)
}

// Pushes one microliter in at the inlet.
fn Column.take_in(edit self, blend: Blend) {
  // Any other blend starts the count again.
  spec before = if blend == old @blend_at(0) { old @steady } else { 0 }
  claim @blend_at(0) == blend and @steady == min(before + 1, 24_000)

  @steady = min(@steady_in(blend) + 1, settling_volume)
  @inlet = (@inlet + volume - 1) % volume  // That slot was the outlet's.
  @total_viscosity += viscosity_of(blend) - viscosity_of(@solvent[@inlet])
  @solvent[@inlet] = blend
}

// Pushes one tick's solvent in, while the blend moves from one value toward another. It changes
// with each microliter, or a later, slower flow would meet each tick's solvent as a stair.
pub fn Column.take_stroke(edit self, from: Blend, to: Blend, flow: Flow) {
  spec before = if from == old @blend_at(0) { old @steady } else { 0 }
  claim if from == to {
    @blend_at(0) == from and @steady == min(before + flow, 24_000)
  }

  claim @steady <= old @steady + flow

  for done in 0..flow {
    invariant if from == to { @steady_in(from) == min(before + done, settling_volume) }

    @take_in(from + (to - from) * done / flow)
  }
}

// How many more microliters of a blend it takes to settle the column in it.
pub fn Column.left_to_settle(self, blend: Blend) -> Int {
  claim (result == 0) == (@blend_at(0) == blend and @steady >= 24_000)

  // A column that has settled has no trace of another blend.
  claim if result == 0 {
    every depth: Depth { @blend_at(depth) == blend }
  }

  settling_volume - @steady_in(blend)
}

// Whether the last column volume to be pumped was all this blend.
pub fn Column.is_flushed_with(self, blend: Blend) -> Bool {
  claim result == (@blend_at(0) == blend and @steady >= 8_000)
  claim if result {
    every depth: Depth { @blend_at(depth) == blend }
  }

  @steady_in(blend) >= volume
}

fn Column.steady_in(self, blend: Blend) -> Int {
  if blend == @blend_at(0) { @steady } else { 0 }
}

// ## The data sheet

// What all the liquid in the column takes at a flow, in tenths of a bar. Each mL/min of water takes
// 30 bar. Only the result is rounded, and that's down.
pub spec fn Column.true_pressure(self, flow: Int) -> Int {
  3 * flow * @solvent.sum(blend => true_viscosity(blend)) / (100 * 8_000 * trillion)
}

// The viscosity is rounded, but not by enough to matter at any flow.
pub proof fn viscosity_is_close(column: Column, flow: Flow) {
  claim ((3 * flow * column.viscosity()).ceil_div(100) - column.true_pressure(flow)).abs() < 10

  // Each microliter's is off by at most 1, and their mean by 1 more. Each 1 is at most 0.3 bar.
  prove every blend in column.solvent {
    (trillion * viscosity_of(blend) - true_viscosity(blend)).abs() <= trillion
  }

  spec total = column.solvent.sum(blend => true_viscosity(blend))
  prove (trillion * column.total_viscosity - total).abs() <= 8_000 * trillion
  prove (8_000 * trillion * column.viscosity() - total).abs() <= 16_000 * trillion
}

const trillion = 1_000_000_000_000

// A trillion times a Viscosity, which makes it a whole number.
spec fn true_viscosity(blend: Int) -> Int {
  1_000 * trillion - 450_000_000 * blend + 3_200 * blend * (1_000_000 - blend)
}
