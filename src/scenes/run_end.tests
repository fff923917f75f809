// When the readings of a run end, if it's left to finish.
import server/scenarios
import ../main { with_server }
import ./client { ask, blank, finish_run, peaks_from, rows, start_run, status, tell }

test "an ingredient in the gradient's last 8 mL is collected" with scenarios {
  with_server(() => {
    start_run(["GRADIENT 0:10 10:90"], "100:20 1000:80")
    finish_run()
    expect peaks_from("area") == [
      "area=98.578 first=322 last=368 tubes=1 collected=2.350 waste=0.000 pending=0.000",
      "area=998.753 first=1022 last=1087 tubes=2 collected=3.300 waste=0.000 pending=0.000",
    ]
    expect status("readings") == "1160"
  })
}

test "a peak that's in the detector at the gradient's end is collected whole" with scenarios {
  with_server(() => {
    start_run(["GRADIENT 0:50 3.1:50"], "100:50")
    finish_run()
    expect peaks_from("area")
      == ["area=99.528 first=290 last=348 tubes=1 collected=2.950 waste=0.000 pending=0.000"]
    expect status("readings") == "350"
  })
}

test "an ingredient is waited for only if it has begun to come out" with scenarios {
  cases: List<(Int, Text, List<Text>)> = [
    (95, "2177", ["first=2102 last=2175 tubes=1 collected=3.700 waste=0.000 pending=0.000"]),
    (100, "2160", []),
  ]
  (release, readings, peaks) = each(cases)
  with_server(() => {
    start_run([], "100:{release}")
    finish_run()
    expect status("readings") == readings
    expect peaks_from("first") == peaks
  })
}

test "part of an ingredient may stay on the column with no mark" with scenarios {
  with_server(() => {
    start_run(["GRADIENT 0:10 10:90 10.1:10"], "1000:88")
    tell(["ADVANCE 20"])
    expect rows("PEAKS") == [
      "peak=1 time=11.57 height=862.590 area=693.958 first=1122 last=1166 tubes=1 collected=2.250 "
        + "waste=0.000 pending=0.000",
    ]
  })
}

test "a run may end during an ingredient that's taken for drift" with scenarios {
  with_server(() => {
    start_run(["GRADIENT 0:50 17:50"], "300:75")
    tell(["ADVANCE 17.5", "FLOW 0.1", "ADVANCE 200"])
    expect ask("STATUS").ends_with("phase=complete readings=5735")
    expect peaks_from("area") == [
      "area=213.311 first=1618 last=5733 tubes=1,2,3 collected=10.584 waste=0.000 pending=0.000 "
        + "missed=0.150",
    ]
  })
}

test "a blank ends once 8 mL of the final blend have been pumped" with scenarios {
  (points, flow, readings) = each(
    ("0:10 10:90", 5, "1160"),
    ("0:10 10:90", 2, "1400"),
    ("0:10 10:90 11:90", 5, "1160"),
    ("0:10 10:90 12:90", 5, "1200"),
    ("0:90 10:10", 5, "1160"),
    ("0:10 5:90 9:90 9.5:80 10:90", 5, "1160"),  // An earlier hold doesn't count,
    ("0:50 0.01:50", 5, "1"),  // but what was pumped just before the injection does.
  )
  with_server(() => {
    start_run(["GRADIENT {points}"], blank)
    tell(["FLOW {flow}"])
    finish_run()
    expect status("readings") == readings
  })
}

test "a peak is cut 120 minutes after the gradient's last point" with scenarios {
  with_server(() => {
    start_run(["GRADIENT 0:50 16:50"], "10000:75")
    tell(["ADVANCE 16", "FLOW 0.1"])
    finish_run()
    expect status("readings") == "13600"
    [peak] = rows("PEAKS") else panic("there's one ingredient")
    expect peak.ends_with(
      "last=13599 tubes=1,2,3 collected=14.350 waste=0.000 pending=0.000 cut=tail"
    )
  })
}
