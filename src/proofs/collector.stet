// Why the collector's positions agree with the drops in the plumbing. These are the lemmas, and the
// spec functions that only they and the invariants use. None of it says what's claimed.
part of collector

proof fn readings_are_in_order(readings: [Reading]) {
  require is_unbroken(readings)
  claim every j in 0..readings.size {
    every i in 0..j { readings[i].to <= readings[j].from }
  }

  claim every reading in readings { 0 <= reading.from and reading.to <= end_of(readings) }
}

proof fn filter_is_slice(deliveries: [plumbing.Delivery], tube: Size, from: Int, to: Int) {
  require 0 <= from <= to <= deliveries.size
  require every i, delivery in deliveries { (delivery.tube == tube) == (from <= i < to) }
  claim deliveries.filter(delivery => delivery.tube == tube) == deliveries[from..to]

  prove deliveries[..from].filter(delivery => delivery.tube == tube) == []
  prove deliveries[to..].filter(delivery => delivery.tube == tube) == []
}

proof fn tube_has_its_stretch(collector: Collector, tube: Size) {
  require tube < collector.tubes.size

  spec listed = collector.tubes[tube]
  spec from = listed.from
  spec to = listed.to
  spec drops = collector.liquid.drops_in(tube)
  claim from < to and drops.size == to - from
  claim every i, drop in drops {
    drop.number == from + i
      and drop.seen_by is some(reading)
      and listed.first <= reading <= listed.last
  }

  claim drops[0].seen_by == listed.first and drops[drops.size - 1].seen_by == listed.last

  readings_are_in_order(collector.readings)
  filter_is_slice(collector.liquid.deliveries, tube, from + collector.delay, to + collector.delay)
}

proof fn count_is_span<T: Exact>(items: [T], is_counted: fn(T) -> Bool, from: Int, to: Int) {
  require from <= to
  require every i, item in items { is_counted(item) == (from <= i < to) }
  claim items.count(is_counted) == max(min(to, items.size) - max(from, 0), 0)

  if items.size > 0 { count_is_span(items[..items.size - 1], is_counted, from, to) }
}

proof fn reading_is_split_at_valve(collector: Collector, index: Size) {
  require index < collector.readings.size

  spec own = collector.readings[index]
  spec valve = collector.at_valve()
  spec split = min(max(valve, own.from), own.to)
  claim collector.liquid.in_line(index) == own.to - split
  claim collector.liquid.deliveries.count(delivery => delivery.drop.is_of(index))
    == split - own.from

  readings_are_in_order(collector.readings)
  count_is_span(collector.liquid.line, drop => drop.is_of(index), own.from - valve, own.to - valve)
  count_is_span(
    collector.liquid.deliveries,
    delivery => delivery.drop.is_of(index),
    own.from + collector.delay,
    own.to + collector.delay,
  )
}

// How many of the drops that are mixed into a tube were seen before a reading.
spec fn mixed_before(collector: Collector, tube: Size, index: Int) -> Int {
  require tube < collector.tubes.size

  collector.liquid.drops_in(tube).count(
    drop => is_mixed_in(drop, collector.tubes[tube].peak, collector.sighted)
      and drop.seen_by is some(i)
      and i < index
  )
}

proof fn reading_is_mixed_in_whole(collector: Collector, tube: Size, index: Size) {
  require tube < collector.tubes.size
  require collector.tubes[tube].first <= index <= collector.tubes[tube].last

  spec own = collector.readings[index]
  spec listed = collector.tubes[tube]
  spec passed = min(own.to, listed.to) - max(own.from, listed.from)
  claim mixed_before(collector, tube, index + 1)
    == mixed_before(collector, tube, index)
      + if collector.sighted[index] == collector.tubes[tube].peak { 0 } else { passed }

  tube_has_its_stretch(collector, tube)
  readings_are_in_order(collector.readings)
  spec start = max(own.from - listed.from, 0)
  count_is_span(collector.liquid.drops_in(tube), drop => drop.is_of(index), start, start + passed)
}

// How many of a reading's drops have fallen into the tubes before this one.
spec fn collected_before(collector: Collector, index: Int, tube: Int) -> Int {
  collector.liquid.deliveries.count(
    delivery => delivery.drop.is_of(index) and delivery.tube is some(t) and t < tube
  )
}

proof fn tube_has_its_overlap(collector: Collector, index: Size, tube: Size) {
  require index < collector.readings.size, tube < collector.tubes.size

  spec from = max(collector.tubes[tube].from, collector.readings[index].from)
  spec to = min(collector.tubes[tube].to, collector.readings[index].to)

  require from < to

  claim collected_before(collector, index, tube + 1)
    == collected_before(collector, index, tube) + to - from

  readings_are_in_order(collector.readings)
  count_is_span(
    collector.liquid.deliveries,
    delivery => delivery.drop.is_of(index) and delivery.tube == tube,
    from + collector.delay,
    to + collector.delay,
  )
}

proof fn reading_is_in_tubes(collector: Collector, index: Size, start: Size, end: Size) {
  require index < collector.readings.size

  spec own = collector.readings[index]

  require every t, tube in collector.tubes {
    (start <= t < end) == (tube.from < own.to and own.from < tube.to)
  }

  claim collected_before(collector, index, start) == 0
  claim collected_before(collector, index, end) == collector.liquid.collected(index)

  prove every i, delivery in collector.liquid.deliveries {
    if delivery.drop.is_of(index) and delivery.tube is some(t) {
      own.from <= i - collector.delay < own.to
        and collector.tubes[t].from <= i - collector.delay < collector.tubes[t].to
        and start <= t < end
    }
  }
}

proof fn reading_starts_in_tube(collector: Collector, index: Size) {
  require index < collector.readings.size

  spec from = collector.readings[index].from
  spec went_to = collector.liquid.deliveries.get(from + collector.delay)?.tube
  claim if went_to is some(t) {
    t < collector.tubes.size and collector.liquid.collected(index) > 0
  }

  claim every t, tube in collector.tubes { (went_to == t) == (tube.from <= from < tube.to) }

  claim if went_to is none and index < collector.routed {
    collector.liquid.collected(index)
        < collector.liquid.deliveries.count(delivery => delivery.drop.is_of(index))
      and if collector.can_collect(index) { collector.liquid.collected(index) == 0 }
  }

  readings_are_in_order(collector.readings)
  only_peaks_are_collected(collector, index)
}

// A drop falls only into a tube of its own reading's peak.
proof fn only_peaks_are_collected(collector: Collector, index: Size) {
  require index < collector.readings.size
  claim every delivery in collector.liquid.deliveries {
    if delivery.drop.is_of(index) and delivery.tube is some(t) {
      t < collector.tubes.size
        and collector.tubes[t].first <= index <= collector.tubes[t].last
        and collector.readings[index].peak == collector.tubes[t].peak
    }
  }

  readings_are_in_order(collector.readings)
}

// How far the valve has got in from..to, when it comes to a reading.
spec fn reached(readings: [Reading], next: Int, from: Int, to: Int) -> Int {
  if 0 <= next < readings.size { max(min(readings[next].from, to), from) } else { to }
}
