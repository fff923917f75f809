fn Column.pump(edit self, blend: Blend, microliters: Int) {
  for _ in 0..microliters / 100 { @take_stroke(blend, blend, 100) }
}

test "a blend reaches the outlet after one column volume" {
  var column = Column()
  column.pump(100, 7_900)
  column.take_stroke(100, 100, 99)
  expect column.outlet() == 1_000_000
  column.take_in(100)
  expect column.outlet() == 100
}

test "it takes three column volumes to settle, even in the blend that it was stored in" {
  blend: Blend = each(0, 100, 1_000_000)
  var column = Column()
  column.pump(blend, 23_900)
  expect column.left_to_settle(blend) == 100
  column.pump(blend, 100)
  expect column.left_to_settle(blend) == 0
  expect column.left_to_settle(101) == 24_000
}

test "one microliter of another blend starts the settling again" {
  var column = Column()
  column.pump(100, 30_000)
  column.take_in(101)
  column.pump(100, 10_000)
  expect column.left_to_settle(100) == 14_000
}

test "a mixture is thicker than either solvent, and the column has the mean of what's in it" {
  expect [0, 430_000, 1_000_000].map(blend => viscosity_of(blend)) == [1_000, 1_591, 550]

  var column = Column()
  column.pump(0, 4_000)
  expect column.viscosity() == 775
}

test "liquid counts toward the viscosity from the inlet to the outlet" {
  microliters = each(100, 200, 300, 7_900)
  var column = Column()
  column.pump(0, microliters)
  expect column.viscosity() == (1_000 * microliters + 550 * (8_000 - microliters)) / 8_000
}

test "a column of one blend has just that blend's viscosity" (before: Blend, blend: Blend) {
  var column = Column()
  column.pump(before, 3_000)
  column.pump(blend, 8_000)
  expect column.viscosity() == viscosity_of(blend)
}

test "the blend changes within a stroke" {
  var column = Column()
  column.take_stroke(100, 500, 4)
  expect [3, 2, 1, 0].map(depth => column.blend_at(depth)) == [100, 200, 300, 400]
}
