// What the claims in collector.stet mean, and what follows from them. Every spec function that one
// of those claims names is here. What only a proof needs is in proofs/collector.stet.
part of collector

// ## The readings

// Each reading begins where the one before it ended.
spec fn is_unbroken(readings: [Reading]) -> Bool {
  every i, reading in readings {
    reading.from == (if i == 0 { 0 } else { readings[i - 1].to })
      and 1 <= reading.to - reading.from <= 100
  }
}

// The position after the last reading.
spec fn end_of(readings: [Reading]) -> Int {
  if readings.size == 0 { 0 } else { readings[readings.size - 1].to }
}

// A reading is routed exactly when the whole line has been pumped since it began.
spec fn has_routed(readings: [Reading], routed: Int, at_valve: Int) -> Bool {
  routed <= readings.size
    and every i, reading in readings { (i < routed) == (reading.from < at_valve) }
}

// ## The tubes

// A tube lists just the readings that saw its positions, and they're all of its peak.
spec fn is_matched(readings: [Reading], tubes: [Tube], routed: Int) -> Bool {
  routed <= readings.size and every tube in tubes {
    tube.first <= tube.last < routed
      and readings[tube.first].from <= tube.from < readings[tube.first].to
      and readings[tube.last].from < tube.to <= readings[tube.last].to
      and every i in tube.first..tube.last + 1 { readings[i].peak == tube.peak }
  }
}

// The tubes were filled one after another, with what has passed the valve.
spec fn is_in_order(tubes: [Tube], at_valve: Int) -> Bool {
  every j, tube in tubes {
    0 <= tube.from < tube.to <= at_valve and every i in 0..j { tubes[i].to <= tube.from }
  }
}

// No tube overflows, and none is used that its rack doesn't have.
spec fn is_within(tubes: [Tube], rack: Rack, rack_number: Int) -> Bool {
  every tube in tubes {
    tube.to - tube.from <= tube.capacity
      and tube.rack <= rack_number
      and if tube.rack == rack_number { tube.slot <= rack.tubes and tube.capacity == rack.capacity }
  }
}

// Racks and their slots count from 1, without gaps.
spec fn is_numbered(tubes: [Tube], rack_number: Int) -> Bool {
  last_rack = if tubes.size == 0 { 0 } else { tubes[tubes.size - 1].rack }
  1 <= rack_number <= last_rack + 1 and every t, tube in tubes {
    before = if t == 0 { 0 } else { tubes[t - 1].rack }
    1 <= tube.rack <= last_rack
      and if tube.rack == before {
        t > 0 and tube.slot == tubes[t - 1].slot + 1
      } else {
        tube.rack == before + 1 and tube.slot == 1
      }
  }
}

// No more falls into a tube than it holds, and nothing into one that isn't listed.
pub proof fn no_tube_overflows(collector: Collector, tube: Size) {
  claim collector.liquid.drops_in(tube).size <= (collector.tubes.get(tube)?.capacity else 0)
  claim collector.liquid.drops_in(tube).is_empty() == (tube >= collector.tubes.size)

  if tube < collector.tubes.size { tube_has_its_stretch(collector, tube) }
}

// ## The liquid

// The drops are still in the order of their positions.
spec fn mirrors(liquid: plumbing.Plumbing, readings: [Reading], pumped: Int, delay: Int) -> Bool {
  liquid.entered == pumped
    and liquid.line.size == delay
    and liquid.deliveries.size == pumped
    and every i, drop in liquid.line { is_at(drop, pumped - delay + i, readings) }
    and every i, delivery in liquid.deliveries { is_at(delivery.drop, i - delay, readings) }
}

// The drop has this position, and was seen by the reading that lists it, if any does.
spec fn is_at(drop: plumbing.Drop, position: Int, readings: [Reading]) -> Bool {
  drop.number == position
    and if drop.seen_by is some(i) {
      i < readings.size and readings[i].from <= position < readings[i].to
    } else {
      position < 0 or position >= end_of(readings)
    }
}

// Each drop that has passed the valve fell into the tube that lists its position, if any does.
spec fn fills(liquid: plumbing.Plumbing, tubes: [Tube], delay: Int) -> Bool {
  every i, delivery in liquid.deliveries {
    (if delivery.tube is some(t) { t < tubes.size })
      and every t, tube in tubes { (delivery.tube == t) == (tube.from <= i - delay < tube.to) }
  }
}

// From a position on, no drop of a peak has gone to waste.
spec fn is_collected(liquid: plumbing.Plumbing, readings: [Reading], from: Int) -> Bool {
  every delivery in liquid.deliveries {
    if delivery.drop.number >= from
        and delivery.drop.seen_by is some(i)
        and readings.get(i)?.peak is not none {
      delivery.tube is not none
    }
  }
}

// No rack of 0 tubes has been in place since a reading reached the valve.
pub spec fn Collector.can_collect(self, index: Int) -> Bool {
  @rack.tubes > 0 and 0 <= index < @readings.size and @readings[index].from >= @collecting_from
}

// ## Missed fronts

// Only a missed reading is listed outside the peak that it was sighted in, and it has reached the
// valve.
spec fn is_traced(
  sighted: [Size?],
  readings: [Reading],
  missed: MissedFronts,
  routed: Int,
) -> Bool {
  sighted.size == readings.size
    and missed.are_before(routed)
    and every i, peak in sighted { peak == (missed.peak_of(i) else readings[i].peak) }
}

// Whether a drop in a tube of this peak is part of a front that another peak missed.
spec fn is_mixed_in(drop: plumbing.Drop, peak: Size, sighted: [Size?]) -> Bool {
  drop.seen_by is some(i) and i < sighted.size and sighted[i] != peak
}

// Unless it meets a rack of 0 tubes, all of a peak that missed nothing goes to that peak's own
// tubes.
pub proof fn no_front_is_lost_unreported(collector: Collector, index: Size, peak: Size) {
  require index < collector.routed, collector.sighted[index] == peak
  require collector.volume_missed(peak) == 0, collector.can_collect(index)
  claim every delivery in collector.liquid.deliveries {
    if delivery.drop.is_of(index) {
      delivery.tube is some(tube) and collector.tubes[tube].peak == peak
    }
  }

  only_peaks_are_collected(collector, index)
}

// ## A tick at the valve

// The tubes got nothing but liquid from the valve's position on, and only in the rack that's in
// place.
spec fn only_adds(before: [Tube], after: [Tube], at_valve: Int, rack_number: Int) -> Bool {
  before.size <= after.size and every t, tube in after {
    if t >= before.size {
      tube.from >= at_valve and tube.rack == rack_number
    } else if t == before.size - 1 and tube.rack == rack_number {
      tube.from == before[t].from and min(tube.to, at_valve) == before[t].to
    } else {
      tube == before[t]
    }
  }
}

// Each reading's part of the positions from..to is listed for the tube that it was routed to, or
// else for none. A peak's part has a tube, unless the rack has 0 tubes.
spec fn is_poured(
  routes: [Size?],
  readings: [Reading],
  tubes: [Tube],
  rack: Rack,
  from: Int,
  to: Int,
) -> Bool {
  routes.size == readings.size and every i, reading in readings {
    start = max(reading.from, from)
    end = min(reading.to, to)
    start >= end or match routes[i] {
      some(t) => t < tubes.size and tubes[t].from <= start and end <= tubes[t].to
      none => (reading.peak is none or rack.tubes == 0)
        and every tube in tubes { tube.to <= start or end <= tube.from }
    }
  }
}
