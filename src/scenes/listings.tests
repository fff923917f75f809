// What TRACE, PEAKS and TUBES list for a run that nothing interrupts.
import server/scenarios
import ../main { with_server }
import ./client {
  ask, blank, field, inject, number, refusal_of, rows, settle, start_run, tell, values,
}

test "README.md's session lists what it shows, and TRACE agrees" with scenarios {
  with_server(() => {
    start_run(["GRADIENT 0:10 10:90", "RACK 60 2.5"], "100:20 50:40 300:60")
    tell(["ADVANCE 12.5"])
    peaks = rows("PEAKS")
    expect peaks.map(row => row.cut_text(" tubes=").0) == [
      "peak=1 time=3.47 height=97.210 area=98.578 first=322 last=368",
      "peak=2 time=5.64 height=43.719 area=48.611 first=539 last=585",
      "peak=3 time=8.08 height=259.253 area=298.455 first=777 last=835",
    ]
    expect values(peaks, "tubes") == ["1", "2", "3,4"]
    expect rows("TUBES") == [
      "tube=1 peak=1 volume=2.350 first=322 last=368 from=16.100 to=18.450",
      "tube=2 peak=2 volume=2.350 first=539 last=585 from=26.950 to=29.300",
      "tube=3 peak=3 volume=2.500 first=777 last=826 from=38.850 to=41.350",
      "tube=4 peak=3 volume=0.450 first=827 last=835 from=41.350 to=41.800",
    ]

    apex = rows("TRACE 807")[0]
    expect (number(apex, "signal") - number(apex, "baseline") - 259.253).abs() < 0.000_1
    expect rows("TRACE 827")[0].ends_with("from=41.350 to=41.400 peak=3 tube=4")
    expect rows("TRACE 836")[0].ends_with("from=41.800 to=41.850 peak=none tube=waste")
  })
}

test "the readings come in pages, and end with what the detector shows" with scenarios {
  with_server(() => {
    expect refusal_of("TRACE 0") == "no_run"
    start_run([], blank)
    expect ask("TRACE 0") == "OK lines=0 run=1 phase=recording"

    tell(["ADVANCE 10.5"])
    expect [0, 1_000, 1_050, 1 << 56].map(first => rows("TRACE {first}").size) == [1_000, 50, 0, 0]
    expect field(rows("TRACE 1049")[0], "signal") == field(ask("DETECTOR"), "signal")
    expect rows("TRACE 1019")[..2].map(row => field(row, "tube")) == ["waste", "pending"]
  })
}

test "a tube matches its readings, though the flow changed with them in the line" with scenarios {
  with_server(() => {
    // This ingredient's peak is centered on 16 mL, and lasts for just under 3 mL.
    start_run(["GRADIENT 0:50 10:50", "RACK 9 1"], "100:50")
    tell(["ADVANCE 3.2"])
    expect rows("TUBES").is_empty()

    tell(["FLOW 1.3", "ADVANCE 1", "FLOW 7.7", "ADVANCE 6"])
    tubes = rows("TUBES")
    trace = rows("TRACE 0")
    expect tubes.size == 3
    for tube in tubes {
      own = trace.filter(row => field(row, "tube") == field(tube, "tube"))
      expect field(tube, "first") == field(own[0], "reading")
      expect field(tube, "last") == field(own[own.size - 1], "reading")
      volume = own.sum(row => number(row, "to") - number(row, "from"))
      expect (number(tube, "volume") - volume).abs() < 0.000_1
      expect number(tube, "volume") <= 1.0
    }
  })
}

// ## Times, heights and areas

test "a mixture is separated in order of release, and each area is its amount" with scenarios {
  with_server(() => {
    start_run(["GRADIENT 0:10 10:90"], "300:60 100:20 50:40")
    tell(["ADVANCE 12"])
    peaks = rows("PEAKS")
    expect values(peaks, "tubes") == ["1", "2", "3"]
    expect values(peaks, "waste") == ["0.000", "0.000", "0.000"]
    expect values(peaks, "collected") == values(rows("TUBES"), "volume")

    // The baseline is allowed to climb a little faster than it does, so areas are a little low.
    for i, amount in [100.0, 50.0, 300.0] {
      expect amount - 2.5 < number(peaks[i], "area") <= amount
    }
  })
}

test "a peak's time and height are what theory gives" with scenarios {
  with_server(() => {
    // It takes two column volumes, and its deviation is 0.5 mL, so it's 100 / (0.5 × √2π) high.
    start_run(["GRADIENT 0:50 10:50"], "100:50")
    tell(["ADVANCE 12"])
    [peak] = rows("PEAKS") else panic("there's one ingredient")
    expect field(peak, "time") is "3.20" | "3.21"
    expect 79.3 < number(peak, "height") < 79.9
  })
}

test "a peak's area is its amount, though the flow changes during it" with scenarios {
  (before, after) = each(("8", "2"), ("2", "8"))
  with_server(() => {
    start_run(["GRADIENT 0:50 20:50"], "100:50")

    // The peak begins after 14 mL, and is in the detector when the flow changes again.
    tell(["ADVANCE 2.8", "FLOW {before}", "ADVANCE 0.35", "FLOW {after}", "ADVANCE 5"])
    [peak] = rows("PEAKS") else panic("there's one ingredient")
    expect 97.5 < number(peak, "area") <= 100.0
  })
}

test "how much of a slow peak is taken for drift depends on when it's injected" with scenarios {
  (minutes, area) = each((34, 84.0), (64, 44.0))
  with_server(() => {
    settle(["GRADIENT 0:50 240:50", "FLOW 1"], minutes)
    inject("100:75")
    tell(["ADVANCE 100"])
    [peak] = rows("PEAKS") else panic("there's one ingredient")
    expect number(peak, "area").round() == area
  })
}

test "the threshold decides which ingredients are peaks" with scenarios {
  // This is README.md's session, whose ingredients are about 97, 44 and 259 mAU high.
  (threshold, times) = each((43, "3.47 5.64 8.08"), (45, "3.47 8.08"), (100, "8.08"), (260, ""))
  with_server(() => {
    start_run(["THRESHOLD {threshold}", "GRADIENT 0:10 10:90"], "100:20 50:40 300:60")
    tell(["ADVANCE 12"])
    peaks = rows("PEAKS")
    expect values(peaks, "time").join(" ") == times
    expect rows("TUBES").size == peaks.size
  })
}
