test "a flow is from 0.1 to 10 mL/min, in tenths" {
  expect parse("FLOW 0.1") == :command(:set_flow(1))
  expect parse("  FLOW   10 ") == :command(:set_flow(100))
  expect parse("FLOW {each("0", "-1", "10.1")}") fails Refusal.range
  expect parse("FLOW {each("", "1 2", "0.15", "NaN", "99999999999999999999")}") fails Refusal.syntax
}

test "a request has to have just its own arguments" {
  expect parse(each("STATUS now", "PUMP", "PUMP UP", "PUMP ON OFF")) fails Refusal.syntax
}

test "anything else isn't a command" {
  expect parse(each("", " ", "status", "GET / HTTP/1.1")) fails Refusal.unknown
  expect parse([0xff, 0xfe]) fails Refusal.unknown
}
