fn through(points: [(Ticks, Blend)]) -> Gradient? {
  from_points(points.map(((time, blend)) => Point { time, blend }))
}

test "the blend follows straight lines, and then stays at the last point" {
  gradient = through([(0, 100), (100, 100), (300, 900), (400, 500)]) else panic("it's in order")
  expect gradient.starting_blend() == 100
  expect gradient.duration() == 400
  expect [0, 100, 101, 200, 300, 350, 400, 9_999].map(time => gradient.blend_at(time))
    == [100, 100, 104, 500, 900, 700, 500, 500]
}

test "a gradient starts at zero, and has two or more points in order" {
  expect through([]) is none
  expect through([(0, 100)]) is none
  expect through([(1, 100), (2, 200)]) is none
  expect through([(0, 100), (5, 200), (5, 300)]) is none
  expect through([(0, 100), (5, 200), (4, 300)]) is none
}

test "the blend never leaves the span between its points" (
  a: Blend,
  b: Blend,
  end: Ticks,
  time: Ticks,
) {
  gradient = through([(0, a), (end, b)]) else return
  expect min(a, b) <= gradient.blend_at(time) <= max(a, b)
}
