// When a sample can be injected.
import tasks
import server/scenarios
import ../main { with_server }
import ./client { ask, ask_as, blank, field, inject, refusal_of, settle, start_run, status, tell }

test "the column settles after 24 mL of the starting blend" with scenarios {
  with_server(() => {
    tell(["ADVANCE 10"])
    expect status("to_settle") == "24.000"

    tell(["FLOW 4", "PUMP ON", "ADVANCE 5.99"])
    expect status("state") == "settling"
    expect status("to_settle") == "0.040"

    tell(["ADVANCE 0.01"])
    expect status("state") == "ready"
  })
}

test "a new gradient unsettles the column only if it starts in another blend" with scenarios {
  with_server(() => {
    tell(["PUMP ON", "ADVANCE 5", "GRADIENT 0:10 2.5:10 8:72.5"])
    expect status("state") == "ready"
    expect field(ask("METHOD"), "gradient") == "0.00:10.0,2.50:10.0,8.00:72.5"

    tell(["GRADIENT 0:10.1 8:70"])
    expect status("state") == "settling"
    expect status("blend") == "10.1"
  })
}

test "injection is refused until the column has settled, and again after a run" with scenarios {
  with_server(() => {
    expect refusal_of("INJECT 100:30") == "pump_off"
    tell(["GRADIENT 0:10 10:90", "PUMP ON", "ADVANCE 4.79"])
    expect refusal_of("INJECT 100:30") == "unsettled"
    tell(["ADVANCE 0.01"])
    expect ask("INJECT 100:30") == "OK run=1"
    expect refusal_of(each("INJECT 100:30", "GRADIENT 0:10 1:10", "RACK 1 1", "THRESHOLD 9"))
      == "busy"

    // The gradient takes 10 minutes, and its final blend takes 1.6 more to reach the detector. The
    // last 1.5 mL then takes 0.3 to reach the tubes.
    tell(["ADVANCE 5"])
    expect [status("state"), status("phase"), status("blend")] == ["running", "recording", "50.0"]
    tell(["ADVANCE 6.59"])
    expect [status("phase"), status("readings"), status("blend")] == ["recording", "1159", "90.0"]
    tell(["ADVANCE 0.3"])
    expect [status("phase"), status("readings"), status("blend")] == ["draining", "1160", "90.0"]
    tell(["ADVANCE 0.01"])
    expect [status("state"), status("phase"), status("blend")] == ["settling", "complete", "10.0"]

    tell(["ADVANCE 4.79"])
    expect refusal_of("INJECT 100:30") == "unsettled"
    tell(["ADVANCE 0.01"])
    expect ask("INJECT 100:30") == "OK run=2"
  })
}

test "a full column refuses a sample, but not a blank" with scenarios {
  with_server(() => {
    start_run([], List.filled(64, "1:100").join(" "))
    tell(["PUMP OFF", "PUMP ON"])
    expect ask("INJECT 1:100")
      == "ERR overloaded the column has room for 64 ingredients, counting those not yet washed out"
    expect ask("STATUS").ends_with("run=1 phase=aborted readings=0")
    inject(blank, run: 2)
  })
}

test "of the clients that inject at once, just one does" with scenarios {
  with_server(() => {
    settle(["GRADIENT 0:10 10:90"])
    replies = simulate(only: [], () => tasks.map_index(3, i => ask_as("client-{i}", "INJECT 9:9")))
    busy = "ERR busy a run is in progress"
    expect replies.sorted() == [busy, busy, "OK run=1"]
  })
}
