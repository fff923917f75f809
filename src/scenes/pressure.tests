// The pressure limit and its fault. pauses.tests has how a run goes on after one.
import server/scenarios
import ../main { with_server }
import ./client { ask, blank, number, refusal_of, start_run, status, tell }

test "too much pressure stops the pump until the fault is reset" with scenarios {
  with_server(() => {
    tell(["GRADIENT 0:0 1:0", "PUMP ON", "ADVANCE 2"])
    expect status("pressure") == "150.0"

    tell(["LIMIT 149.9", "ADVANCE 1"])
    expect ask("STATUS")
      == "OK state=fault clock=3.00 blend=0.0 pressure=0.0 to_settle=14.000 fault_pressure=150.0"

    tell(["LIMIT 400", "PUMP OFF", "ADVANCE 1"])
    expect refusal_of("PUMP ON") == "fault"
    expect status("to_settle") == "14.000"

    tell(["RESET"])
    expect status("state") == "off"
    tell(["PUMP ON", "ADVANCE 1"])
    expect status("to_settle") == "9.000"
  })
}

test "a reset keeps the limit, so the same pressure is a fault again" with scenarios {
  with_server(() => {
    tell(["LIMIT 10", "FLOW 5", "PUMP ON", "ADVANCE 1", "RESET", "PUMP ON", "ADVANCE 1"])
    expect [status("state"), status("to_settle")] == ["fault", "24.000"]
  })
}

test "a step in the blend is a fault as soon as the column takes too much" with scenarios {
  with_server(() => {
    start_run(["GRADIENT 0:100 1:100 1.01:43 5:43"], blank)
    tell(["FLOW 10", "LIMIT 166", "ADVANCE 1.03"])
    expect [status("state"), status("readings"), status("reason")] == ["fault", "101", "fault"]
    expect (number(ask("STATUS"), "fault_pressure") - 167.6).abs() <= 1.0
  })
}

test "a step in the blend is no fault while the column stays under the limit" with scenarios {
  with_server(() => {
    start_run(["GRADIENT 0:14 1:14 1.01:90 5:90"], blank)
    tell(["FLOW 10", "ADVANCE 6"])
    expect ask("STATUS").ends_with("phase=complete readings=500") and status("state") != "fault"
  })
}

test "a gradient that thickens the solvent too much pauses its run" with scenarios {
  with_server(() => {
    start_run(["FLOW 9", "GRADIENT 0:10 10:90"], blank)
    tell(["ADVANCE 10"])
    expect [status("state"), status("phase")] == ["fault", "paused"]
    expect 400.0 < number(ask("STATUS"), "fault_pressure") < 401.0
    expect refusal_of("INJECT") == "fault"
  })
}
