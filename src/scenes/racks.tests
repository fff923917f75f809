// Runs that wait for tubes, and racks that are changed in a pause.
import tasks
import server/scenarios
import ../main { with_server }
import ./client {
  ask, ask_as, expect_whole_run, field, finish_run, inject, number, peaks_from, rows, start_run,
  status, tell, values,
}

// With the usual line, the first of three peaks takes every tube.
fn run_out_of_tubes() {
  start_run(["RACK 4 1"], "100:30 100:50 1000:70")
  tell(["ADVANCE 25"])
}

test "a run waits for a tube, and waits again if it's resumed without one" with scenarios {
  with_server(() => {
    run_out_of_tubes()
    for clock in ["30.00", "31.00"] {
      expect ask("STATUS")
        == "OK state=paused clock={clock} blend=50.8 pressure=0.0 to_settle=24.000 run=1 "
          + "phase=paused readings=1020 reason=rack"
      expect peaks_from("tubes")[1] == "tubes=none collected=0.000 waste=0.000 pending=1.500"
      tell(["RESUME", "ADVANCE 1"])
    }
  })
}

test "peaks that overlap get a tube each, and the run waits when tubes run out" with scenarios {
  with_server(() => {
    start_run(["RACK 2 5", "GRADIENT 0:10 10:90"], "100:40 100:43 100:46")
    tell(["ADVANCE 12"])
    peaks = rows("PEAKS")
    expect number(peaks[0], "last") + 1.0 == number(peaks[1], "first")
    expect values(peaks, "peak") == ["1", "2", "3"]
    expect values(peaks, "tubes") == ["1", "2", "none"]
    expect values(peaks, "waste") == ["0.000", "0.000", "0.000"]
    expect status("reason") == "rack"
  })
}

test "a fault comes before a full rack" with scenarios {
  with_server(() => {
    run_out_of_tubes()
    tell(["LIMIT 100", "ADVANCE 1"])
    expect [status("state"), status("reason")] == ["paused", "rack"]
    tell(["RESUME", "ADVANCE 1"])
    expect [status("state"), status("reason")] == ["fault", "fault"]
  })
}

test "a rack of 0 tubes collects nothing, and never pauses a run" with scenarios {
  with_server(() => {
    start_run(["RACK 0 1"], "1000:50")
    finish_run()
    expect peaks_from("tubes") == ["tubes=none collected=0.000 waste=4.550 pending=0.000"]
  })
}

test "a full rack doesn't pause a run that has no more to collect" with scenarios {
  with_server(() => {
    start_run(["RACK 1 4.55"], "1000:50")
    finish_run()
    expect_whole_run()
  })
}

test "a fresh rack collects the rest of the run" with scenarios {
  with_server(() => {
    run_out_of_tubes()
    tell(["RESUME", "ADVANCE 1", "RACK 10 5", "RESUME", "ADVANCE 25"])
    expect values(rows("PEAKS"), "waste") == ["0.000", "0.000", "0.000"]
    expect values(rows("PEAKS"), "tubes") == ["1,2,3,4", "5", "6"]
    expect rows("TUBES") == [
      "tube=1 peak=1 volume=1.000 first=546 last=565 from=27.300 to=28.300",
      "tube=2 peak=1 volume=1.000 first=566 last=585 from=28.300 to=29.300",
      "tube=3 peak=1 volume=1.000 first=586 last=605 from=29.300 to=30.300",
      "tube=4 peak=1 volume=0.300 first=606 last=611 from=30.300 to=30.600",
      "tube=5 peak=2 volume=3.550 first=990 last=1060 from=49.500 to=53.050 rack=2 slot=1",
      "tube=6 peak=3 volume=4.600 first=1469 last=1560 from=73.450 to=78.050 rack=2 slot=2",
    ]

    // The next run starts again, with the new setting.
    inject("100:30", run: 2)
    finish_run()
    [tube] = rows("TUBES") else panic("the peak fits in 5 mL")
    expect tube.starts_with("tube=1 ") and not tube.contains("rack=")
  })
}

test "a rack of 0 tubes lets the rest of a run go to waste" with scenarios {
  with_server(() => {
    run_out_of_tubes()
    tell(["RACK 0 1", "RESUME", "ADVANCE 25"])
    expect status("phase") == "complete"
    expect peaks_from("tubes")[1..] == [
      "tubes=none collected=0.000 waste=3.550 pending=0.000",
      "tubes=none collected=0.000 waste=4.600 pending=0.000",
    ]
  })
}

test "a rack of 0 tubes that's set in a pause stays set" with scenarios {
  with_server(() => {
    start_run([], "1000:50")
    tell(["ADVANCE 1", "PAUSE", "RACK 0 1", "RESUME", "ADVANCE 30"])
    inject("1000:50", run: 2)
    tell(["ADVANCE 25"])
    expect ask("PEAKS").starts_with("OK lines=1 run=2 phase=complete\n")
    expect peaks_from("first")
      == ["first=979 last=1069 tubes=none collected=0.000 waste=4.550 pending=0.000"]
  })
}

test "with no line, the tick that has no tube isn't pumped or read" with scenarios {
  with_server(delay: 0, () => {
    run_out_of_tubes()
    expect ask("STATUS").ends_with("phase=paused readings=1018 reason=rack")
    expect peaks_from("tubes")[1]
      == "tubes=4 collected=1.000 waste=0.000 pending=0.000 missed=0.400"

    tell(["RACK 10 5", "RESUME", "ADVANCE 25"])
    expect peaks_from("tubes")[1]
      == "tubes=4,5 collected=3.150 waste=0.000 pending=0.000 missed=0.400"
    expect field(rows("TUBES")[4], "first") == "1018"
  })
}

test "the rest of a reading that's part way through the valve goes to the new rack" with scenarios {
  with_server(delay: 1_520, () => {
    start_run(["RACK 2 1"], "1000:50")
    tell(["ADVANCE 25"])
    expect ask("STATUS").ends_with("phase=paused readings=1049 reason=rack")

    tell(["RACK 9 9", "RACK 5 2", "RESUME", "ADVANCE 25"])
    expect ask("METHOD").contains("tubes=5 capacity=2.000")
    expect values(rows("TRACE 1018")[..2], "tube") == ["2", "3"]
    expect peaks_from("tubes") == ["tubes=1,2,3,4 collected=4.550 waste=0.000 pending=0.000"]
    expect rows("TUBES") == [
      "tube=1 peak=1 volume=1.000 first=979 last=998 from=48.950 to=49.950",
      "tube=2 peak=1 volume=0.980 first=999 last=1018 from=49.950 to=50.930",
      "tube=3 peak=1 volume=1.970 first=1018 last=1057 from=50.930 to=52.900 rack=2 slot=1",
      "tube=4 peak=1 volume=0.600 first=1058 last=1069 from=52.900 to=53.500 rack=2 slot=2",
    ]
  })
}

test "the rest of a reading goes to a new rack though its start went to waste" with scenarios {
  with_server(delay: 1_520, () => {
    start_run(["RACK 0 1"], "1000:50")
    tell(["ADVANCE 10.2", "PAUSE", "RACK 5 5", "RESUME", "ADVANCE 20"])
    expect rows("TUBES") == ["tube=1 peak=1 volume=4.020 first=989 last=1069 from=49.480 to=53.500"]
    expect rows("TRACE 989")[0].ends_with("from=49.450 to=49.500 peak=1 tube=waste")
    expect peaks_from("tubes") == ["tubes=1 collected=4.020 waste=0.530 pending=0.000"]
  })
}

test "a first rack that got nothing is replaced as rack 1, even in a fault" with scenarios {
  with_server(() => {
    start_run(["RACK 1 1"], "1000:50")
    tell(["ADVANCE 9", "LIMIT 100", "ADVANCE 1", "RACK 1 5", "RESET", "LIMIT 400", "RESUME"])
    finish_run()
    expect_whole_run()
    expect not ask("TUBES").contains("rack=")
  })
}

test "clients that change the rack and resume at once lose nothing" with scenarios {
  with_server(delay: 1_520, () => {
    start_run(["RACK 2 1"], "1000:50")
    tell(["ADVANCE 25"])
    scripts = ["RACK 2 0.5\nRESUME", "ADVANCE 0.1\nPAUSE", "RESUME\nADVANCE 0.1\nRACK 1 1"]
    _ = simulate(only: [], () => tasks.map_index(3, i => {
      for line in scripts[i].lines() { _ = ask_as("client-{i}", line) }
    }))

    tell(["PAUSE", "RACK 9 5", "RESUME"])
    finish_run()
    [peak] = rows("PEAKS") else panic("there's one ingredient")
    expect field(peak, "waste") == "0.000"
    tubes = rows("TUBES")
    expect values(tubes[1..], "from") == values(tubes[..tubes.size - 1], "to")
    expect (tubes.sum(tube => number(tube, "volume")) - number(peak, "collected")).abs() < 0.000_1
  })
}

test "README.md's change of rack lists what it shows" with scenarios {
  with_server(() => {
    start_run(["RACK 2 1"], "1000:50")
    tell(["ADVANCE 25"])
    expect ask("STATUS")
      == "OK state=paused clock=30.00 blend=51.9 pressure=0.0 to_settle=24.000 run=1 "
        + "phase=paused readings=1049 reason=rack"
    expect peaks_from("area")
      == ["area=953.283 first=979 last=1048 tubes=1,2 collected=2.000 waste=0.000 pending=1.500"]

    tell(["RACK 5 2", "RESUME", "ADVANCE 25"])
    expect rows("TUBES") == [
      "tube=1 peak=1 volume=1.000 first=979 last=998 from=48.950 to=49.950",
      "tube=2 peak=1 volume=1.000 first=999 last=1018 from=49.950 to=50.950",
      "tube=3 peak=1 volume=2.000 first=1019 last=1058 from=50.950 to=52.950 rack=2 slot=1",
      "tube=4 peak=1 volume=0.550 first=1059 last=1069 from=52.950 to=53.500 rack=2 slot=2",
    ]
  })
}

test "a tick that needs two tubes waits for a rack that has two" with scenarios {
  with_server(delay: 1_480, () => {
    // At this flow, each tick ends one reading and begins the next, and a tube holds just one.
    start_run(["RACK 1 0.1", "FLOW 8"], "1000:50")
    tell(["ADVANCE 25"])
    paused = status("readings")
    tell(["RACK 1 0.1", "RESUME", "ADVANCE 1"])
    expect status("readings") == paused and rows("TUBES").size == 1

    tell(["RACK 2 0.1", "RESUME", "ADVANCE 1"])
    expect status("readings") != paused and rows("TUBES").size == 3
  })
}
