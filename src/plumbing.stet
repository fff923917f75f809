// What really happens to a run's liquid, one microliter at a time. It exists only for proofs, where
// it's what the collector's listings are judged by. So it knows nothing of how the collector times
// its valve: each drop just waits its turn in a line that's always full.

// A microliter. Drops are numbered from 0 as they pass the detector, and those that were already in
// the line have negative numbers.
pub spec data Drop { number: Int, seen_by: Size? }  // a reading

// A drop that has passed the valve, and the tube that it fell into, or none for waste.
pub spec data Delivery { drop: Drop, tube: Size? }

pub spec data Plumbing {
  entered: Int,
  line: List<Drop>,  // from the valve back to the detector
  deliveries: List<Delivery>,
}

pub spec fn filled(line_volume: Size) -> Plumbing {
  Plumbing { entered: 0, line: drops(-line_volume, 0, none), deliveries: [] }
}

spec fn drops(from: Int, to: Int, seen_by: Size?) -> [Drop] {
  range_list(from, to).map(number => Drop { number, seen_by })
}

// Pushes drops in at the detector, and as many come out at the valve. `routes` has the tube that
// each reading is given in this tick, so a drop whose reading gets one too late goes to waste.
pub spec fn Plumbing.pushed(self, count: Size, seen_by: Size?, routes: [Size?]) -> Plumbing {
  moving = @line + drops(@entered, @entered + count, seen_by)
  delivered = moving[..count].map(drop => Delivery { drop, tube: drop.route(routes) })
  Plumbing { entered: @entered + count, line: moving[count..], deliveries: @deliveries + delivered }
}

pub spec fn Drop.route(self, routes: [Size?]) -> Size? {
  if @seen_by is some(reading) and reading < routes.size { routes[reading] } else { none }
}

// Everything that has fallen into a tube, in order.
pub spec fn Plumbing.drops_in(self, tube: Size) -> [Drop] {
  @deliveries.filter(delivery => delivery.tube == tube).map(delivery => delivery.drop)
}

// How many of a reading's drops have fallen into a tube.
pub spec fn Plumbing.collected(self, reading: Int) -> Int {
  @deliveries.count(delivery => delivery.drop.is_of(reading) and delivery.tube is not none)
}

// How many of a reading's drops haven't reached the valve.
pub spec fn Plumbing.in_line(self, reading: Int) -> Int { @line.count(drop => drop.is_of(reading)) }

pub spec fn Drop.is_of(self, reading: Int) -> Bool { @seen_by is some(index) and index == reading }
