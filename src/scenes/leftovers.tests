// What one run leaves on the column or in the detector, and how the next run lists it.
import server/scenarios
import ../main { with_server }
import ./client {
  ask, blank, field, inject, number, peaks_from, rows, settle, start_run, status, tell,
}

test "an ingredient that one run leaves on the column comes out in the next" with scenarios {
  with_server(() => {
    start_run(["GRADIENT 0:10 5:20"], "100:70")
    tell(["ADVANCE 12"])
    expect rows("PEAKS").is_empty()

    settle(["GRADIENT 0:10 10:90"])
    inject(blank, run: 2)
    tell(["ADVANCE 12"])
    expect rows("PEAKS").size == 1
    expect ask("PEAKS").starts_with("OK lines=1 run=2 phase=complete\n")
  })
}

test "an ingredient waits where it is while the pump is off or has a fault" with scenarios {
  (command, state) = each(("PUMP OFF", "off"), ("LIMIT 10", "fault"))
  with_server(() => {
    // This ingredient comes out after 16 mL, or 3.2 minutes of pumping.
    start_run(["GRADIENT 0:50 10:50"], "100:50")
    tell(["ADVANCE 1", command, "ADVANCE 10"])
    expect status("state") == state

    tell(["PUMP OFF", "LIMIT 400", "RESET", "PUMP ON"])
    inject(blank, run: 2)
    tell(["ADVANCE 5"])
    [peak] = rows("PEAKS") else panic("the ingredient should still have been on the column")
    expect field(peak, "time") is "2.20" | "2.21"
  })
}

test "the next run collects the rest of a peak that an abort left in the detector" with scenarios {
  wait_minutes = each("0.01", "15", "45", "240")
  with_server(() => {
    start_run(["GRADIENT 0:50 10:50"], "1000:50")
    tell(["ADVANCE 3.15", "LIMIT 10", "ADVANCE {wait_minutes}"])
    [front] = rows("PEAKS") else panic("the ingredient has begun to come out")

    tell(["PUMP OFF", "ADVANCE {wait_minutes}", "LIMIT 400", "RESET", "PUMP ON"])
    inject(blank, run: 2)
    tell(["ADVANCE 5"])
    [rest] = rows("PEAKS") else panic("the ingredient was still coming out")
    expect 997.5 < number(front, "area") + number(rest, "area") <= 1_000.0
  })
}

test "a hundred stops between runs don't wear a peak away" with scenarios {
  with_server(() => {
    start_run(["GRADIENT 0:50 30:50"], "100:75")
    tell(["ADVANCE 16", "PUMP OFF", "PUMP ON", "ADVANCE 0.5"])
    for _ in 0..100 {
      tell(["PUMP OFF", "ADVANCE 0.01", "PUMP ON", "ADVANCE 0.01"])
    }

    inject(blank, run: 2)
    tell(["ADVANCE 40"])
    expect rows("PEAKS").size == 1
    peak = rows("PEAKS")[0]
    expect (number(peak, "height") - 13.4).abs() <= 0.2
    expect [field(peak, "first"), field(peak, "tubes"), field(peak, "cut")] == ["0", "1,2", "front"]
  })
}

// ## Cut peaks

test "a peak that's divided between two runs says so in each" with scenarios {
  duration = each("3", "3.1", "10")
  with_server(() => {
    // This ingredient's apex comes at 3.2 minutes.
    start_run(["GRADIENT 0:50 {duration}:50"], "100:50")
    tell(["ADVANCE 3.1", "STOP", "ADVANCE 0.3"])
    expect status("phase") == "complete"
    expect rows("PEAKS")[0].ends_with("collected=1.000 waste=0.000 pending=0.000 cut=tail")

    inject(blank, run: 2)
    tell(["ADVANCE 1"])
    expect rows("PEAKS")[0].ends_with("waste=0.000 pending=0.000 cut=front")
  })
}

test "a peak that began before its run is cut, though it's recognized late" with scenarios {
  with_server(() => {
    start_run(["GRADIENT 0:50 30:50"], "50:75")
    tell(["ADVANCE 16.6", "STOP", "ADVANCE 0.3"])
    inject(blank, run: 2)
    tell(["ADVANCE 40"])
    expect peaks_from("first") == [
      "first=4 last=148 tubes=1,2 collected=7.250 waste=0.000 pending=0.000 missed=0.200 cut=front",
    ]
  })
}

test "a late peak that also outlasts its run is cut at both ends" with scenarios {
  with_server(() => {
    start_run(["GRADIENT 0:50 30:50"], "50:75")
    tell(["ADVANCE 16.6", "STOP", "ADVANCE 0.3"])
    inject(blank, run: 2)
    tell(["ADVANCE 0.8", "STOP", "ADVANCE 1"])
    expect peaks_from("missed") == ["missed=0.200 cut=both"]
  })
}

test "a front that's missed within its own run isn't cut" with scenarios {
  with_server(() => {
    start_run(["GRADIENT 0:50 30:50"], "50:75")
    tell(["ADVANCE 40"])
    expect peaks_from("first")
      == ["first=1694 last=1838 tubes=1,2 collected=7.250 waste=0.000 pending=0.000 missed=1.650"]
  })
}
