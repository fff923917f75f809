// Why the collector's positions agree with the drops in the plumbing.
part of collector

// The drops are still in the order of their positions.
spec fn mirrors(liquid: plumbing.Plumbing, readings: [Reading], pumped: Int, delay: Int) -> Bool {
  liquid.entered == pumped
    and liquid.line.size == delay
    and liquid.deliveries.size == pumped
    and every i, drop in liquid.line { is_at(drop, pumped - delay + i, readings) }
    and every i, delivery in liquid.deliveries { is_at(delivery.drop, i - delay, readings) }
}

// Each drop that has passed the valve fell into the tube that lists its position, if any does.
spec fn fills(liquid: plumbing.Plumbing, tubes: [Tube], delay: Int) -> Bool {
  every i, delivery in liquid.deliveries {
    (if delivery.tube is some(t) { t < tubes.size })
      and every t, tube in tubes { (delivery.tube == t) == (tube.from <= i - delay < tube.to) }
  }
}

spec fn is_at(drop: plumbing.Drop, position: Int, readings: [Reading]) -> Bool {
  drop.number == position
    and if drop.seen_by is some(i) {
      i < readings.size and readings[i].from <= position < readings[i].to
    } else {
      position < 0 or position >= end_of(readings)
    }
}

proof fn readings_are_in_order(readings: [Reading]) {
  require is_unbroken(readings)
  claim every j in 0..readings.size {
    every i in 0..j { readings[i].to <= readings[j].from }
  }

  claim every reading in readings { 0 <= reading.from and reading.to <= end_of(readings) }
}

proof fn filter_is_slice(deliveries: [plumbing.Delivery], tube: Size, from: Int, to: Int) {
  require 0 <= from <= to <= deliveries.size
  require every i, delivery in deliveries { (delivery.tube == tube) == (from <= i < to) }
  claim deliveries.filter(delivery => delivery.tube == tube) == deliveries[from..to]

  prove deliveries[..from].filter(delivery => delivery.tube == tube) == []
  prove deliveries[to..].filter(delivery => delivery.tube == tube) == []
}

proof fn tube_has_its_stretch(collector: Collector, tube: Size) {
  require tube < collector.tubes.size

  spec listed = collector.tubes[tube]
  spec from = listed.from
  spec to = listed.to
  spec drops = collector.liquid.drops_in(tube)
  claim from < to and drops.size == to - from
  claim every i, drop in drops {
    drop.number == from + i
      and drop.seen_by is some(reading)
      and listed.first <= reading <= listed.last
  }

  claim drops[0].seen_by == listed.first and drops[drops.size - 1].seen_by == listed.last

  readings_are_in_order(collector.readings)
  filter_is_slice(collector.liquid.deliveries, tube, from + collector.delay, to + collector.delay)
}

proof fn count_is_span<T: Exact>(items: [T], is_counted: fn(T) -> Bool, from: Int, to: Int) {
  require from <= to
  require every i, item in items { is_counted(item) == (from <= i < to) }
  claim items.count(is_counted) == max(min(to, items.size) - max(from, 0), 0)

  if items.size > 0 { count_is_span(items[..items.size - 1], is_counted, from, to) }
}

proof fn reading_is_split_at_valve(collector: Collector, index: Size) {
  require index < collector.readings.size

  spec own = collector.readings[index]
  spec valve = collector.pumped - collector.delay
  spec split = min(max(valve, own.from), own.to)
  claim collector.liquid.in_line(index) == own.to - split
  claim collector.liquid.deliveries.count(delivery => delivery.drop.is_of(index))
    == split - own.from

  readings_are_in_order(collector.readings)
  count_is_span(collector.liquid.line, drop => drop.is_of(index), own.from - valve, own.to - valve)
  count_is_span(
    collector.liquid.deliveries,
    delivery => delivery.drop.is_of(index),
    own.from + collector.delay,
    own.to + collector.delay,
  )
}

// How many of a tube's foreign drops were seen before a reading.
spec fn foreign_before(collector: Collector, tube: Size, index: Int) -> Int {
  require tube < collector.tubes.size

  collector.liquid.drops_in(tube).count(
    drop => is_foreign(drop, collector.tubes[tube].peak, collector.sighted)
      and drop.seen_by is some(i)
      and i < index
  )
}

proof fn reading_is_foreign_whole(collector: Collector, tube: Size, index: Size) {
  require tube < collector.tubes.size
  require collector.tubes[tube].first <= index <= collector.tubes[tube].last

  spec own = collector.readings[index]
  spec listed = collector.tubes[tube]
  spec passed = min(own.to, listed.to) - max(own.from, listed.from)
  claim foreign_before(collector, tube, index + 1)
    == foreign_before(collector, tube, index)
      + if collector.sighted[index] == collector.tubes[tube].peak { 0 } else { passed }

  tube_has_its_stretch(collector, tube)
  readings_are_in_order(collector.readings)
  spec start = max(own.from - listed.from, 0)
  count_is_span(collector.liquid.drops_in(tube), drop => drop.is_of(index), start, start + passed)
}
