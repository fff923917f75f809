// Fronts that reach the valve before their peak is recognized, and the tubes that they go into.
import server/scenarios
import ../main { with_server }
import ./client { field, finish_run, mixed_tubes, peaks_from, rows, start_run, tell, values }

test "a peak that's recognized after its front has gone to waste says so" with scenarios {
  (delay, area, ending) = each(
    (1_500, "93.795", "collected=2.250 waste=0.000 pending=0.000"),
    (0, "73.740", "collected=1.550 waste=0.000 pending=0.000 missed=0.700"),
  )
  with_server(delay: delay, () => {
    start_run(["THRESHOLD 50"], "100:30 100:50")
    tell(["ADVANCE 7"])
    [peak] = rows("PEAKS") else panic("just the first ingredient has come out")
    expect field(peak, "area") == area
    expect peak.ends_with(ending)
  })
}

test "a tube that has the front of the next peak says so" with scenarios {
  with_server(() => {
    start_run(["GRADIENT 0:50 30:50"], "100:75 100:76.2")
    finish_run()
    tubes = rows("TUBES")
    expect tubes[2]
      == "tube=3 peak=1 volume=2.500 first=1854 last=1903 from=92.700 to=95.200 mixed=2.250"
    expect tubes.map(row => row.contains("mixed")) == [false, false, true, false, false]
  })
}

test "no tube is mixed if the line is long enough for the front" with scenarios {
  with_server(delay: 4_000, () => {
    start_run(["GRADIENT 0:50 30:50"], "100:75 100:76.2")
    finish_run()
    expect values(rows("TUBES"), "peak").has("2")
    expect mixed_tubes().is_empty()
  })
}

test "each tube that a front went into is marked, as soon as its peak is recognized"
    with scenarios {
  with_server(() => {
    start_run(["GRADIENT 0:50 30:50", "RACK 60 1"], "100:75 100:76.2")
    tell(["ADVANCE 19.34"])
    expect rows("PEAKS").size == 1 and mixed_tubes().is_empty()

    tell(["ADVANCE 0.01"])
    expect rows("PEAKS").size == 2 and mixed_tubes() == ["11:0.750", "12:1.000", "13:0.500"]

    finish_run()
    expect rows("TUBES").size == 20 and mixed_tubes() == ["11:0.750", "12:1.000", "13:0.500"]
  })
}

test "a tube isn't mixed if the readings end before the later peak is recognized" with scenarios {
  with_server(() => {
    start_run(["GRADIENT 0:50 30:50"], "100:75 100:76.2")
    tell(["ADVANCE 19", "STOP", "ADVANCE 20"])
    expect peaks_from("missed") == ["missed=0.700 cut=tail"]
    expect rows("TUBES")[2..]
      == ["tube=3 peak=1 volume=2.300 first=1854 last=1899 from=92.700 to=95.000"]
  })
}

test "a tube is mixed only by the part of a front that has fallen into it" with scenarios {
  (command, mixed) = each(("STOP", "3:2.350"), ("PUMP OFF", "3:2.345"))
  with_server(delay: 1_480, () => {
    // The flow drops just before the peak is recognized, so 5 µL of its front are still to come.
    start_run(["GRADIENT 0:50 30:50"], "100:75 100:76.2")
    tell(["ADVANCE 19.34", "FLOW 2.5", "ADVANCE 0.03"])
    expect field(rows("PEAKS")[1], "missed") == "2.350"
    expect mixed_tubes() == ["3:2.345"]

    tell([command, "PUMP ON", "ADVANCE 20"])
    expect mixed_tubes() == [mixed]
  })
}

test "a front that's divided between racks marks both tubes" with scenarios {
  with_server(delay: 1_480, () => {
    // The second peak has just been recognized, with 5 µL of its front still to come.
    start_run(["GRADIENT 0:50 30:50"], "100:75 100:76.2")
    tell(["ADVANCE 19.34", "FLOW 2.5", "ADVANCE 0.03", "PAUSE", "RACK 9 5", "RESUME", "ADVANCE 1"])
    expect mixed_tubes() == ["3:2.345", "4:0.005"]
    expect rows("TUBES")[3].ends_with("rack=2 slot=1 mixed=0.005")
  })
}
