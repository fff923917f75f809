// The detector's signal, and its zero.
import tasks
import server/scenarios
import ../main { with_server }
import ./client {
  ask, ask_as, blank, expect_whole_run, field, finish_run, inject, number, pause_in_peak,
  refusal_of, rows, settle, start_run, status, tell, values,
}

fn signal_now() -> Text { field(ask("DETECTOR"), "signal") }

test "the baseline falls when a weaker blend reaches the detector" with scenarios {
  with_server(() => {
    tell(["GRADIENT 0:0 1:0", "PUMP ON", "ADVANCE 1.59"])
    expect 40.4 < number(ask("DETECTOR"), "signal") < 40.6

    tell(["ADVANCE 0.01"])
    expect 0.4 < number(ask("DETECTOR"), "signal") < 0.6
  })
}

// ## The zero

test "the zero is taken off the signal, until it's replaced or turned off" with scenarios {
  with_server(() => {
    expect signal_now() == "40.020"
    expect ask("ZERO") == "OK zero=40.020"
    expect ask("DETECTOR") == "OK clock=0.00 signal=0.000"
    expect ask("METHOD").ends_with("delay=1.500 zero=40.020")
    tell(["ADVANCE 15"])
    expect [signal_now(), field(ask_as("b", "DETECTOR"), "signal")] == ["2.984", "2.984"]
    tell(["PUMP ON", "ADVANCE 5"])
    expect signal_now() == "-34.277"

    expect ask("ZERO") == "OK zero=5.743"
    tell(["ADVANCE 1"])
    expect signal_now() == "-0.210"

    for _ in 0..2 { expect ask("ZERO OFF") == "OK zero=0.000" }
    expect signal_now() == "5.533"
    expect ask("METHOD").ends_with("delay=1.500")
  })
}

test "a zero may be negative" with scenarios {
  with_server(() => {
    // The lamp is at its lowest, and the weak solvent absorbs nothing.
    tell(["GRADIENT 0:0 1:0", "PUMP ON", "ADVANCE 45"])
    signal = signal_now()
    expect signal.starts_with("-") and ask("ZERO") == "OK zero={signal}"
    expect signal_now() == "0.000" and ask("METHOD").ends_with(" zero={signal}")
  })
}

test "ZERO works in a fault, and lasts through RESET and PUMP OFF" with scenarios {
  with_server(() => {
    tell(["LIMIT 10", "PUMP ON", "ADVANCE 1"])
    expect ask("ZERO") == "OK zero=40.281"
    expect status("state") == "fault"
    for line in ["ZERO ON", "ZERO 5", "ZERO OFF now"] { expect refusal_of(line) == "syntax" }

    tell(["RESET", "PUMP OFF"])
    expect ask("METHOD").ends_with("zero=40.281")
  })
}

test "a run's readings have the zero taken off, and keep it after ZERO OFF" with scenarios {
  with_server(() => {
    settle([])
    expect ask("ZERO") == "OK zero=4.597"
    inject("1000:50")
    tell(["ADVANCE 25"])
    pages = [rows("TRACE 0"), rows("TRACE 1000")]
    expect [field(pages[0][0], "signal"), field(pages[1][27], "signal")] == ["0.029", "621.324"]
    expect signal_now() == "-1.528"
    expect ask("METHOD").ends_with("zero=4.597")

    expect ask("ZERO OFF") == "OK zero=0.000"
    expect signal_now() == "3.069"
    expect [rows("TRACE 0"), rows("TRACE 1000")] == pages
  })
}

test "ZERO in a run takes no reading, and changes only the later ones" with scenarios {
  with_server(() => {
    start_run([], blank)
    tell(["ADVANCE 10"])
    expect ask("ZERO") == "OK zero=17.984"
    expect [status("clock"), status("readings")] == ["15.00", "1000"]

    tell(["ADVANCE 0.02"])
    readings = rows("TRACE 999")
    expect readings[0].starts_with("reading=999 signal=17.984 baseline=17.981 ")
    expect values(readings, "signal") == ["17.984", "0.034", "-0.004"]
    expect readings[1..].all(reading => number(reading, "baseline").abs() < 0.1)
  })
}

test "ZERO in a pause, high on a peak, costs the peak nothing" with scenarios {
  with_server(() => {
    pause_in_peak()
    paused = ask("STATUS")
    expect number(ask("ZERO"), "zero") > 500.0
    expect signal_now() == "0.000" and ask("STATUS") == paused

    tell(["RESUME", "ADVANCE 20"])
    expect_whole_run()
  })
}

test "clients that zero at once leave the earlier readings and the peak alone" with scenarios {
  with_server(() => {
    start_run([], "1000:50")
    tell(["ADVANCE 10"])
    earlier = values(rows("TRACE 0"), "signal")
    scripts = ["ZERO\nADVANCE 0.1\nZERO", "ADVANCE 0.1\nZERO OFF", "ZERO\nADVANCE 0.1"]
    _ = simulate(only: [], () => tasks.map_index(3, i => {
      for line in scripts[i].lines() { expect ask_as("client-{i}", line).starts_with("OK") }
    }))

    finish_run()
    expect_whole_run()
    expect values(rows("TRACE 0"), "signal") == earlier
  })
}
