import ./helpers { ShortLine, SmallTube }

// Records a reading for each character, which is the number of its peak or else a dot.
fn Collector.feed(edit self, flow: Flow, peaks: Str) {
  for label in peaks.bytes {
    sighting = label.to_digit(10).map(peak => Sighting { peak, since: @readings.size })
    expect @record(flow, 0, 0, sighting)
  }
}

fn Collector.volumes(self) -> List<Int> {
  List.filled_by(@tubes.size, tube => @fraction(tube).volume)
}

test "a peak reaches its tube one line's volume after the detector" {
  var collector = Collector(Rack {}, 250)
  collector.feed(100, ".11")
  expect collector.tubes.is_empty()
  collector.feed(100, ".")
  expect collector.volumes() == [50]
  collector.feed(1, ".")
  expect collector.volumes() == [51]
  collector.feed(100, ".....")
  expect collector.volumes() == [200]
  expect collector.tubes is [Tube { peak: 1, first: 1, last: 2, from: 100, to: 300, .. }]
}

test "a full tube or a new peak moves on to the next tube, until the rack is used up" {
  var collector = Collector(Rack { tubes: 3, capacity: 200 }, 0)
  collector.feed(100, "11122")
  expect not collector.record(100, 0, 0, Sighting { peak: 2, since: 5 })
  expect collector.tubes.map(tube => tube.peak) == [1, 1, 2]
  expect collector.volumes() == [200, 100, 200]
  expect collector.readings.size == 5
}

test "a peak that's recognized late gets the readings that are still in the line" {
  var collector = Collector(Rack {}, 200)
  collector.feed(100, ".....")
  expect collector.record(100, 0, 0, Sighting { peak: 1, since: 1 })
  for _ in 0..2 { expect collector.flush(100) }

  expect collector.tubes is [Tube { peak: 1, first: 3, last: 5, from: 300, to: 600, .. }]
  expect collector.volumes() == [300]
  expect collector.volume_missed(1) == 200
}

test "a reading can be divided between many racks, and waste" {
  var collector = Collector(Rack { tubes: 0 }, 90)
  collector.feed(100, "1")
  for tubes in [1, 1, 0, 1] {
    collector.change_rack(Rack { tubes })
    expect collector.flush(10)
  }

  expect collector.tubes.map(tube => (tube.rack, tube.from, tube.to))
    == [(1, 10, 20), (2, 20, 30), (3, 40, 50)]
  expect collector.first_tube_of(0) is none and collector.volume_collected(0) == 30
}

// ## A model of the plumbing
// It does no sums on positions. Each microliter is tagged with its reading, and waits its turn in
// a line that's always full.

type Drop = Size?                                           // the reading that saw it
data Vessel { peak: Size, drops: List<Size>, after: Size }  // so many drops passed before its first

data Tray { rack: Rack, vessels: List<Vessel> = [] }

type Plumbing {
  tray: Tray,
  removed: List<Tray> = [],
  line: List<Drop>,
  peaks: List<Size?> = [],  // for each reading
  passed: Drop = none,      // the last drop through the valve
  passed_count: Size = 0,   // of the drops that were read
  is_collecting: Bool = false,
  is_tray_new: Bool = false,
  has_run_out: Bool = false,
}

fn Plumbing.push(edit self, flow: Flow, reading: Drop) {
  @line.grow_by(flow, reading)
  for _ in 0..flow {
    drop = @line[0]
    if replace(edit @is_tray_new, false) or drop != @passed { @switch_valve(drop) }
    if @is_collecting and drop is some(tag) {
      @tray.vessels[@tray.vessels.size - 1].drops.push(tag)
    }

    if drop is not none { @passed_count += 1 }
    @passed = @line.remove(0)
  }
}

fn Plumbing.switch_valve(edit self, drop: Drop) {
  was_collecting = replace(edit @is_collecting, false)
  peak = @peaks[drop else return] else return
  coming = @line.count(each => each == drop)
  if was_collecting
      and @tray.vessels.last() is some(vessel)
      and vessel.peak == peak
      and vessel.drops.size + coming <= @tray.rack.capacity {
    @is_collecting = true
  } else if @tray.vessels.size < @tray.rack.tubes {
    @tray.vessels.push(Vessel { peak, drops: [], after: @passed_count })
    @is_collecting = true
  } else if @tray.rack.tubes > 0 {
    @has_run_out = true
  }
}

fn Plumbing.change_rack(edit self, rack: Rack) {
  taken = replace(edit @tray, Tray { rack })
  if not taken.vessels.is_empty() { @removed.push(taken) }
  @is_tray_new = true
}

// Takes a tick, unless that spills some of a peak.
fn Plumbing.try_push(edit self, flow: Flow, reading: Drop, sighting: Sighting?) -> Bool {
  var after = self
  if reading is some(latest) {
    after.peaks.push(sighting?.peak)
    for earlier in (sighting?.since else latest)..latest {
      if @line.has(earlier) and @passed != earlier { after.peaks[earlier] = sighting?.peak }
    }
  }

  after.push(flow, reading)
  if after.has_run_out { return false }
  self = after
  true
}

// So few that racks often run out, and sightings are often of the same peak.
type Few = Int where 0 <= it <= 4
data Tick { flow: Flow, peak: Few?, readings_late: Few, new_rack: (Few, SmallTube)? }

fn change_racks(edit collector: Collector, edit plumbing: Plumbing, sizes: (Few, SmallTube)) {
  rack = Rack { tubes: sizes.0, capacity: sizes.1 }
  collector.change_rack(rack)
  plumbing.change_rack(rack)
  expect_to_agree(collector, plumbing)
}

fn expect_to_agree(collector: Collector, plumbing: Plumbing) {
  var tubes = List<Tube>(), vessels = List<Vessel>()
  for racks_before, tray in plumbing.removed + [plumbing.tray] {
    for slots_before, vessel in tray.vessels {
      expect vessel.drops.size <= tray.rack.capacity
      vessels.push(vessel)
      tubes.push(Tube {
        peak: vessel.peak,
        first: vessel.drops[0],
        last: vessel.drops[vessel.drops.size - 1],
        from: vessel.after,
        to: vessel.after + vessel.drops.size,
        rack: racks_before + 1,
        slot: slots_before + 1,
        capacity: tray.rack.capacity,
      })
    }
  }

  expect collector.tubes == tubes
  expect collector.volumes() == vessels.map(vessel => vessel.drops.size)
  expect collector.readings.map(reading => reading.peak) == plumbing.peaks
  collected = vessels.flat_map(vessel => vessel.drops)
  for reading in 0..collector.readings.size {
    expect collector.volume_collected(reading) == collected.count(drop => drop == reading)
  }
}

test "each tube has the very microliters that its readings saw" (
  tubes: Few,
  capacity: SmallTube,
  delay: ShortLine,
  ticks: List<Tick>,
  are_racks_changed: Bool,
  flushes: List<(Flow, (Few, SmallTube)?)>,
) {
  rack = Rack { tubes, capacity }
  var collector = Collector(rack, delay)
  var plumbing = Plumbing { tray: Tray { rack }, line: List<Drop>.filled(delay, none) }
  for tick in ticks {
    if are_racks_changed and tick.new_rack is some(sizes) {
      change_racks(edit collector, edit plumbing, sizes)
    }

    reading = collector.readings.size
    sighting = tick.peak.map(peak => Sighting { peak, since: max(reading - tick.readings_late, 0) })
    expect collector.record(tick.flow, 0, 0, sighting)
      == plumbing.try_push(tick.flow, reading, sighting)
    expect_to_agree(collector, plumbing)
  }

  for (flow, new_rack) in flushes {
    if are_racks_changed and new_rack is some(sizes) {
      change_racks(edit collector, edit plumbing, sizes)
    }

    expect collector.flush(flow) == plumbing.try_push(flow, none, none)
    expect_to_agree(collector, plumbing)
  }
}
