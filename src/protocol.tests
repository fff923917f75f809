test "a flow is from 0.1 to 10 mL/min, in tenths" {
  expect parse("FLOW 0.1") == :command(:set_flow(1))
  expect parse("  FLOW   10 ") == :command(:set_flow(100))
  expect parse("FLOW {each("0", "-1", "10.1")}") fails Refusal.range
  expect parse("FLOW {each("", "1 2", "0.15", "NaN", "99999999999999999999")}") fails Refusal.syntax
}

test "a request has to have just its own arguments" {
  expect parse(
    each("STATUS now", "PUMP", "PUMP UP", "PUMP ON OFF", "PAUSE 5", "RESUME now")
  ) fails Refusal.syntax
}

test "ZERO takes OFF, or nothing" {
  expect parse("ZERO") == :command(:set_zero)
  expect parse("ZERO OFF") == :command(:clear_zero)
  expect parse("ZERO {each("ON", "0", "off", "OFF now", "OFF OFF")}") fails Refusal.syntax
}

test "anything else isn't a command" {
  expect parse(each("", " ", "status", "GET / HTTP/1.1")) fails Refusal.unknown
  expect parse([0xff, 0xfe]) fails Refusal.unknown
}

test "a gradient's points are minutes and percent" {
  expect parse("GRADIENT 0:0 240:100") is :command(:set_gradient(_))
  expect parse("GRADIENT 0:0 {each("240.01:5", "-1:5", "1:100.1", "1:-1")}") fails Refusal.range
  expect parse("GRADIENT 0:0 {each("1", "1:", ":1", "1:2:3", "1.001:2")}") fails Refusal.syntax
  expect parse("GRADIENT {each("", "0:5", "1:5 2:5", "0:5 2:5 2:6")}") fails Refusal.gradient
}

test "a pressure limit is from 1 to 400 bar" {
  expect parse("LIMIT 400") == :command(:set_limit(4_000))
  expect parse("LIMIT {each("0.9", "400.1")}") fails Refusal.range
}

test "an ingredient is micrograms, a percent and perhaps a steepness" {
  expect parse("INJECT") == :command(:inject([]))
  expect parse("INJECT 1:0 10000:37.5:20") == :command(:inject([
    Ingredient { amount: 1, release: 0, steepness: 40 },
    Ingredient { amount: 10_000, release: 375_000, steepness: 200 },
  ]))
  expect parse(
    "INJECT {each("0:5", "10001:5", "1:101", "1:5:0.9", "1:5:20.1")}"
  ) fails Refusal.range
  expect parse("INJECT {each("5", "1.5:5", "1:5:4:4", "salt:1:5")}") fails Refusal.syntax
}

test "a rack is a count of tubes and the milliliters that each may hold" {
  expect parse("RACK 0 0.1") == :command(:set_rack(Rack { tubes: 0, capacity: 100 }))
  expect parse("RACK 200 50") == :command(:set_rack(Rack { tubes: 200, capacity: 50_000 }))
  expect parse("RACK {each("-1 5", "201 5", "9 0.099", "9 50.001")}") fails Refusal.range
  expect parse("RACK {each("9", "9.5 5", "9 5 5")}") fails Refusal.syntax
}

test "a threshold is well above the noise, and a trace starts at a reading" {
  expect parse("THRESHOLD 1") == :command(:set_threshold(1_000))
  expect parse(each("THRESHOLD 0.999", "THRESHOLD 10000.001", "TRACE -1")) fails Refusal.range
}
