fn settled_in(blend: Blend) -> Column {
  var solvent = Column()
  for _ in 0..240 { solvent.take_stroke(blend, blend, 100) }

  solvent
}

data Elution { apex_microliters: Int, micrograms: F64 }

// Washes an ingredient out in a blend that doesn't change.
fn elute(ingredient: Ingredient, blend: Blend, flow: Flow) -> Elution {
  solvent = settled_in(blend)
  var bands = Bands(), outflows = List<F64>()
  bands.load([ingredient])
  while bands.count() > 0 {
    bands.carry(solvent, flow)
    outflows.push(bands.outflow)
  }

  apex = outflows.find_max_by(outflow => outflow) else panic("it took a tick or more")
  Elution { apex_microliters: apex * flow, micrograms: outflows.sum() * F64(flow) / 1_000.0 }
}

// The textbook gives a retention volume of V × (1 + k), for a column volume V of 8 mL.
test "an ingredient comes out sooner in a stronger blend, at any flow" {
  (blend, expected) = each((250_000, 88_000), (500_000, 16_000), (750_000, 8_800))
  flow: Flow = each(7, 50, 100)
  elution = elute(Ingredient { amount: 100, release: 500_000 }, blend, flow)
  expect (elution.apex_microliters - expected).abs() <= flow
}

test "a steeper ingredient responds more to the blend" {
  elution = elute(Ingredient { amount: 100, release: 500_000, steepness: 100 }, 400_000, 50)
  expect (elution.apex_microliters - 88_000).abs() <= 50
}

test "the strongest blend washes out all of any ingredient" (ingredient: Ingredient, flow: Flow) {
  elution = elute(ingredient, 1_000_000, flow)
  expect elution.apex_microliters <= 16_000
  expect (elution.micrograms - F64(ingredient.amount)).abs() < 0.001
}

test "the column has room for 64 ingredients" {
  var bands = Bands()
  bands.load(List.filled(63, Ingredient { amount: 1, release: 0 }))
  expect bands.load(List.filled(2, Ingredient { amount: 1, release: 0 })) fails Refusal.overloaded
  bands.load([Ingredient { amount: 1, release: 0 }])
  expect bands.count() == 64
}
