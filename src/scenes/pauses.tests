// Runs that wait for the user, after PAUSE or a fault.
import server/scenarios
import ../main { with_server }
import ../units { milliliters }
import ./client {
  ask, blank, expect_whole_run, field, finish_run, noise_volume, number, pause_in_peak, peaks_from,
  refusal_of, rows, start_run, status, tell, values,
}

test "a paused run waits, and then goes on from where it was" with scenarios {
  with_server(() => {
    pause_in_peak()
    signal = field(ask("DETECTOR"), "signal")
    tell(["ADVANCE 45"])
    expect ask("STATUS")
      == "OK state=paused clock=60.20 blend=50.8 pressure=0.0 to_settle=24.000 run=1 "
        + "phase=paused readings=1020 reason=user"
    expect field(ask("DETECTOR"), "signal") != signal
    expect peaks_from("collected") == ["collected=0.550 waste=0.000 pending=1.500"]
    expect values(rows("TRACE 1019"), "tube") == ["pending"]
    for listing in ["PEAKS", "TUBES", "TRACE 0"] { expect field(ask(listing), "phase") == "paused" }

    for command in ["PUMP ON", "INJECT", "THRESHOLD 3", "GRADIENT 0:10 1:10"] {
      expect refusal_of(command) == "busy"
    }

    tell(["RESUME", "ADVANCE 20"])
    expect_whole_run()
    expect [refusal_of("PAUSE"), refusal_of("RESUME")] == ["idle", "idle"]
  })
}

test "PAUSE and RESUME need a run, even in a fault" with scenarios {
  command = each("PAUSE", "RESUME")
  with_server(() => {
    expect ask(command) == "ERR idle no run is in progress"
    tell(["LIMIT 1", "PUMP ON", "ADVANCE 1"])
    expect [status("state"), refusal_of(command)] == ["fault", "idle"]
  })
}

test "PAUSE in a pause, and RESUME outside one, change nothing" with scenarios {
  with_server(() => {
    pause_in_peak()
    paused = ask("STATUS")
    tell(["PAUSE", "RESET"])
    expect ask("STATUS") == paused

    tell(["FLOW 2", "RESUME", "ADVANCE 0.01"])
    expect rows("TRACE 1020")[0].contains("from=51.000 to=51.020")
    running = ask("STATUS")
    tell(["RESUME"])
    expect ask("STATUS") == running and running.ends_with("phase=recording readings=1021")
  })
}

test "STOP in a pause ends the readings, and the line drains after RESUME" with scenarios {
  with_server(() => {
    pause_in_peak()
    tell(["STOP", "ADVANCE 5"])
    expect ask("STATUS").ends_with("phase=paused readings=1020 reason=user")
    expect peaks_from("collected") == ["collected=0.550 waste=0.000 pending=1.500 cut=tail"]

    tell(["RESUME", "ADVANCE 5"])
    expect ask("STATUS").ends_with("phase=complete readings=1020")
    expect peaks_from("collected") == ["collected=2.050 waste=0.000 pending=0.000 cut=tail"]
  })
}

test "PUMP OFF in a pause aborts the run" with scenarios {
  with_server(() => {
    pause_in_peak()
    tell(["PUMP OFF"])
    expect status("state") == "off" and ask("STATUS").ends_with("phase=aborted readings=1020")
    expect peaks_from("collected") == ["collected=0.550 waste=1.500 pending=0.000 cut=tail"]
    expect refusal_of("RESUME") == "idle"
  })
}

test "drift in a pause is no peak" with scenarios {
  with_server(() => {
    start_run(["THRESHOLD 1"], blank)
    tell(["ADVANCE 10", "PAUSE", "ADVANCE 30", "RESUME", "ADVANCE 3"])
    tell(["PAUSE", "ADVANCE 27", "RESUME", "ADVANCE 15"])
    expect ask("STATUS").ends_with("phase=complete readings=2160")
    expect rows("PEAKS").is_empty()
  })
}

test "the wait of 120 minutes leaves pauses out" with scenarios {
  with_server(() => {
    start_run(["GRADIENT 0:50 16:50"], "10000:75")
    tell(["ADVANCE 16", "FLOW 0.1", "ADVANCE 1", "PAUSE", "ADVANCE 240", "RESUME"])
    finish_run()
    expect status("readings") == "13600"
  })
}

test "a pause after every reading doesn't wear a peak down" with scenarios {
  (sample, minutes) = each(("1000:50", "0.01"), ("8:50", "0.01"), ("8:50", "60"))
  with_server(() => {
    // The smaller of these is only just over the threshold.
    start_run(["GRADIENT 0:50 10:50"], sample)
    tell(["ADVANCE 2.7"])
    for _ in 0..100 {
      tell(["PAUSE", "ADVANCE {minutes}", "RESUME", "ADVANCE 0.01"])
    }

    finish_run()
    [peak] = rows("PEAKS") else panic("there's one ingredient")
    amount = sample.cut(':').0.to_float() else panic("it's a number")
    expect amount - 2.0 < number(peak, "area") <= amount
  })
}

test "a fault pauses a run, and pauses it again while the pressure is too high" with scenarios {
  with_server(() => {
    start_run([], "1000:50")
    tell(["ADVANCE 9", "LIMIT 100", "ADVANCE 1", "PAUSE"])
    paused = "phase=paused readings=900 reason=fault"
    expect status("state") == "fault" and ask("STATUS").ends_with(paused)
    for command in ["RESUME", "PUMP ON", "INJECT"] { expect refusal_of(command) == "fault" }
    for command in ["THRESHOLD 3", "GRADIENT 0:10 1:10"] { expect refusal_of(command) == "busy" }

    tell(["RESET"])
    expect status("state") == "paused" and ask("STATUS").ends_with(paused)

    tell(["RESUME", "ADVANCE 1"])
    expect status("state") == "fault" and ask("STATUS").ends_with(paused)

    tell(["RESET", "LIMIT 400", "RESUME", "ADVANCE 20"])
    expect_whole_run()
  })
}

test "a fault while the line drains loses nothing" with scenarios {
  with_server(() => {
    pause_in_peak()
    tell(["STOP", "RESUME", "ADVANCE 0.1", "LIMIT 100", "ADVANCE 1"])
    expect ask("STATUS").ends_with("phase=paused readings=1020 reason=fault")

    tell(["RESET", "LIMIT 400", "RESUME", "ADVANCE 0.19"])
    expect status("phase") == "draining"
    tell(["ADVANCE 0.01"])
    expect status("phase") == "complete"
    expect peaks_from("collected") == ["collected=2.050 waste=0.000 pending=0.000 cut=tail"]
  })
}

test "a fault pauses the hold as it pauses the rest of a run" with scenarios {
  with_server(() => {
    start_run(["GRADIENT 0:50 3.1:50"], "100:50")
    tell(["ADVANCE 3.2", "LIMIT 10", "ADVANCE 10"])
    expect ask("STATUS").ends_with("phase=paused readings=320 reason=fault")
    expect peaks_from("last") == ["last=319 tubes=none collected=0.000 waste=0.000 pending=1.500"]

    tell(["LIMIT 400", "RESET", "RESUME"])
    finish_run()
    [peak] = rows("PEAKS") else panic("there's one ingredient")
    collected = milliliters(2_950 + noise_volume(peak, 348))
    expect peak.ends_with("collected={collected} waste=0.000 pending=0.000")
  })
}
