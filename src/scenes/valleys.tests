// Where the readings are divided into peaks, and where they aren't.
import server/scenarios
import ../main { with_server }
import ./client {
  ask, blank, finish_run, inject, mixed_tubes, peaks_from, rows, settle, start_run, tell, values,
}

// Returns the `first`, `last` and `tubes` of each row of PEAKS.
fn stretches() -> List<Text> {
  peaks_from("first").map(row => "{row.cut_text(" collected=").0}")
}

// This takes more than the threshold off the height of a peak that's still on its way up.
fn slow_a_front() {
  start_run(["GRADIENT 0:50 240:50", "THRESHOLD 1"], "300:80")
  tell(["ADVANCE 25", "FLOW 0.2", "ADVANCE 2"])
}

test "a real valley divides two peaks" with scenarios {
  with_server(() => {
    start_run(["GRADIENT 0:10 10:90"], "300:40 300:42")
    tell(["ADVANCE 20"])
    expect stretches() == ["first=533 last=575 tubes=1", "first=576 last=614 tubes=2"]
  })
}

test "a falling gradient at a low flow leaves one ingredient as one peak" with scenarios {
  (points, threshold, sample, minutes) = each(
    ("0:97 120:14", 1, "10000:90:20", 120),
    ("0:90 100:0", 5, "10000:82.4:20", 100),
    ("0:93 120:19", 1, "10000:71", 120),
  )
  with_server(() => {
    start_run(["GRADIENT {points}", "THRESHOLD {threshold}"], sample)
    tell(["FLOW 0.1", "ADVANCE {minutes}"])
    expect ask("PEAKS").lines()[0] == "OK lines=1 run=1 phase=recording"
    expect values(rows("PEAKS"), "tubes") == ["1"]
  })
}

test "slowing the flow on a peak's front doesn't divide it" with scenarios {
  with_server(() => {
    start_run(["GRADIENT 0:50 240:50"], "1000:90")
    tell(["ADVANCE 63", "FLOW 0.1", "ADVANCE 30", "FLOW 5", "ADVANCE 150"])
    expect peaks_from("first") == [
      "first=6094 last=9701 tubes=1,2,3,4,5,6,7 collected=33.400 waste=0.000 pending=0.000 "
        + "missed=4.950",
    ]
    expect mixed_tubes().is_empty()
  })
}

test "two slow minutes on a peak's front don't divide it, even at the lowest threshold"
    with scenarios {
  with_server(() => {
    slow_a_front()
    tell(["FLOW 5", "ADVANCE 30"])
    expect stretches() == ["first=2465 last=3047 tubes=1,2,3,4"]
  })
}

test "neither a zero nor drift in a pause makes a valley" with scenarios {
  // Each of these takes over 2 mAU off the signal that TRACE shows.
  requests: List<Text> = each(["ZERO"], ["PAUSE", "ADVANCE 15", "RESUME"])
  with_server(() => {
    slow_a_front()
    for request in requests { expect ask(request).starts_with("OK") }

    tell(["ADVANCE 0.1", "FLOW 5", "ADVANCE 30"])
    expect values(rows("PEAKS"), "first") == ["2465"]
  })
}

test "neither a zero nor drift in a pause hides a valley" with scenarios {
  // The valley is 7 mAU deep, and each of these adds about 6 or more to the signal that TRACE
  // shows.
  requests: List<Text> = each(["ZERO OFF"], ["PAUSE", "ADVANCE 30", "RESUME"])
  with_server(() => {
    settle(["GRADIENT 0:50 30:50"], minutes: 28)
    expect ask("ZERO").starts_with("OK")
    inject("100:75 100:76.2")
    tell(["ADVANCE 18.1"])
    for request in requests { expect ask(request).starts_with("OK") }

    finish_run()
    expect values(rows("PEAKS"), "tubes") == ["1,2,3", "4,5"]
  })
}

// ## Where one ingredient may be two peaks

test "a steep ramp can divide a low peak in the hold, and both parts are collected" with scenarios {
  with_server(() => {
    // The whole ramp passes the detector in the middle of the peak, which is taken for its drift.
    settle(["GRADIENT 0:0 1:100", "THRESHOLD 1", "FLOW 8"], minutes: 3)
    tell(["FLOW 0.2"])
    inject("4:0:1.5")
    finish_run()
    peaks = rows("PEAKS")
    expect values(peaks, "tubes") == ["1", "2"]
    expect peaks.all(peak => peak.ends_with("waste=0.000 pending=0.000"))
  })
}

test "an ingredient that an earlier run left on the column may be two peaks" with scenarios {
  with_server(() => {
    start_run(["GRADIENT 0:50 30:50"], "10000:75")
    tell(["ADVANCE 16.2", "PUMP OFF", "GRADIENT 0:50 5:100", "PUMP ON"])
    inject(blank, run: 2)
    tell(["ADVANCE 20"])
    expect peaks_from("first") == [
      "first=0 last=158 tubes=1,2 collected=7.950 waste=0.000 pending=0.000 cut=front",
      "first=159 last=271 tubes=3,4 collected=5.650 waste=0.000 pending=0.000",
    ]
  })
}
