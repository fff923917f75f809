const water = 1_000

test "a stroke at the limit is delivered, and one just over it isn't" {
  var pump = Pump { state: :on, flow: 50, limit: 1_500 }
  expect pump.stroke(water)
  expect pump.pressure == 1_500
  expect not pump.stroke(water + 1)
  expect pump.state == :fault(1_502)
  expect pump.pressure == 0
}

test "a fault outlasts its cause, and a reset leaves the pump off" {
  var pump = Pump { state: :fault(4_100) }
  pump.set_flow(1)
  pump.stop()
  expect pump.start() fails Refusal.fault
  expect not pump.stroke(water)

  pump.reset()
  expect not pump.stroke(water)
  pump.start()
  expect pump.stroke(water)
}

test "a reset doesn't stop a pump that's running" {
  var pump = Pump { state: :on }
  pump.reset()
  expect pump.state == :on
}
