// Runs that a client ends early, by STOP or by an abort.
import server/scenarios
import ../main { with_server }
import ./client { blank, field, rows, start_run, status, tell, values }

test "STOP ends the readings and drains the line, but stopping the pump aborts" with scenarios {
  (command, phase) = each(("STOP", "complete"), ("PUMP OFF", "aborted"))
  with_server(() => {
    start_run(["GRADIENT 0:10 10:90"], blank)
    tell(["ADVANCE 1", command, "PUMP ON", "ADVANCE 0.3"])
    expect [status("state"), status("phase"), status("readings")] == ["settling", phase, "100"]
  })
}

test "neither a second STOP nor stopping the pump afterward aborts a run" with scenarios {
  with_server(() => {
    start_run(["GRADIENT 0:10 10:90"], blank)
    tell(["ADVANCE 1", "STOP", "ADVANCE 0.1", "STOP", "ADVANCE 0.2", "PUMP OFF", "ADVANCE 1"])
    expect status("phase") == "complete"
  })
}

test "STOP and PUMP OFF end the hold as they end the rest of a run" with scenarios {
  (command, phase, volumes) = each(
    ("STOP", "complete", "collected=1.500 waste=0.000"),
    ("PUMP OFF", "aborted", "collected=0.000 waste=1.500"),
  )
  with_server(() => {
    start_run(["GRADIENT 0:50 3.1:50"], "100:50")
    tell(["ADVANCE 3.2"])
    expect status("phase") == "recording"

    tell([command, "ADVANCE 10"])
    expect [status("phase"), status("readings")] == [phase, "320"]
    [peak] = rows("PEAKS") else panic("there's one ingredient")
    expect field(peak, "last") == "319"
    expect peak.ends_with("{volumes} pending=0.000 cut=tail")
  })
}

test "an abort after a fault in the middle of a peak wastes what was in the line" with scenarios {
  with_server(() => {
    start_run(["GRADIENT 0:50 10:50"], "100:50")
    tell(["ADVANCE 3.3", "FLOW 2", "ADVANCE 0.01"])
    expect rows("PEAKS")[0].ends_with("tubes=1 collected=0.520 waste=0.000 pending=1.500")

    tell(["LIMIT 10", "ADVANCE 1", "PUMP OFF", "LIMIT 400", "RESET", "PUMP ON", "ADVANCE 5"])
    expect rows("PEAKS")[0].ends_with("tubes=1 collected=0.520 waste=1.500 pending=0.000 cut=tail")
    expect rows("TUBES") == ["tube=1 peak=1 volume=0.520 first=290 last=300 from=14.500 to=15.020"]
  })
}

test "after an abort, TRACE and PEAKS agree that what was in the line is waste" with scenarios {
  command = each("PUMP OFF", "LIMIT 10")
  with_server(() => {
    start_run(["GRADIENT 0:50 10:50"], "100:50")
    tell(["ADVANCE 3.3"])

    // The line holds the last 30 readings.
    expect values(rows("TRACE 299"), "tube").join(" ") == "1" + " pending".repeat(30)
    expect rows("PEAKS")[0].ends_with("collected=0.500 waste=0.000 pending=1.500")

    tell([command, "ADVANCE 0.01", "PUMP OFF"])
    expect values(rows("TRACE 299"), "tube").join(" ") == "1" + " waste".repeat(30)
    expect rows("PEAKS")[0].ends_with("collected=0.500 waste=1.500 pending=0.000 cut=tail")
  })
}
