// Follows a run's liquid from the detector, down a line, to a valve that sends it to a tube or to
// waste. The line's delay is a volume, so everything here is timed in microliters and a change of
// flow can't upset it. A microliter's *position* is how many passed the detector before it.
//
// The valve switches only between one reading's liquid and the next, even if that's in the middle
// of a tick, or when the rack is changed. Until its liquid gets there, a reading can still be
// assigned to a peak.
import ./missed_fronts { Front, MissedFronts }
import ./plumbing
import ./recognizer { Sighting }
import ./units { Flow }

part claims/collector, proofs/collector

pub type Delay = Int where 0 <= it <= 10_000  // microliters in the line
pub type TubeCount = Int where 0 <= it <= 200
pub type Capacity = Int where 100 <= it <= 50_000  // microliters, and room for any one reading

pub data Rack { tubes: TubeCount = 60, capacity: Capacity = 5_000 }

pub data Reading {
  from: Int,  // The detector read the positions from..to.
  to: Int,
  signal: Int,    // µAU, less the zero that was in force when it was taken
  baseline: Int,  // µAU, less the same zero
  peak: Size?,
}

// So far, a tube has the positions from..to, which the readings first..=last saw.
pub data Tube {
  peak: Size,
  first: Size,
  last: Size,
  from: Int,
  to: Int,
  rack: Size,  // Racks count from 1 in a run, and slots from 1 in a rack.
  slot: Size,
  capacity: Capacity,
}

// What's listed for a tube.
pub data Fraction {
  tube: Tube,
  volume: Int,
  mixed: Int,  // microliters of the volume that are a later peak's missed front
}

pub type Collector {
  pub readonly rack: Rack,  // the one that's in place
  pub readonly rack_number: Size = 1,
  pub readonly delay: Delay,
  pub readonly readings: List<Reading> = [],
  pub readonly tubes: List<Tube> = [],  // of every rack
  pub readonly pumped: Int = 0,         // microliters through the detector
  pub readonly routed: Size = 0,        // how many readings have reached the valve
  missed: MissedFronts = MissedFronts(),
  // Each reading's peak by the sightings alone, however late they came.
  sighted: ProofOnly<List<Size?>> = proof_only([]),
  // The position at the valve when a rack of 0 tubes was last taken away.
  pub readonly collecting_from: ProofOnly<Int> = proof_only(0),
  // Where each microliter really is.
  pub readonly liquid: ProofOnly<plumbing.Plumbing>,
}
  // The readings and the tubes are in order, and say where the liquid really is.
  claim @routed <= @readings.size and is_unbroken(@readings) and end_of(@readings) <= @pumped
  claim has_routed(@readings, @routed, @at_valve())
  claim is_matched(@readings, @tubes, @routed) and is_in_order(@tubes, @at_valve())
  claim mirrors(@liquid, @readings, @pumped, @delay) and fills(@liquid, @tubes, @delay)
  // No tube overflows, and none of a peak goes to waste unless it meets a rack of 0 tubes.
  claim is_within(@tubes, @rack, @rack_number) and is_numbered(@tubes, @rack_number)
  claim @rack.tubes == 0 or is_collected(@liquid, @readings, @collecting_from)
  // A reading is in the peak that it was sighted in, or else that peak is known to have missed its
  // front.
  claim @sighted.size == @readings.size and every i, peak in @sighted {
    peak == @readings[i].peak or (peak is some(number) and @missed.exact_volume(number) > 0)
  }
  claim is_traced(@sighted, @readings, @missed, @routed)
  // The line and the rack stay as they were set.
  claim every method { @delay == old @delay }
  claim every method except [change_rack] {
    @rack == old @rack
      and @rack_number == old @rack_number
      and @collecting_from == old @collecting_from
  }
  // Nothing falls into a rack that's been taken away.
  claim every method {
    old @tubes.size <= @tubes.size and every t, tube in @tubes {
      if tube.rack < old @rack_number { t < old @tubes.size and tube == (old @tubes)[t] }
    }
  }
  // What has reached the valve is never reassigned.
  claim every method {
    old @routed <= @routed and every i in 0..old @routed { @readings[i] == (old @readings)[i] }
  }

pub fn Collector.new(rack: Rack, delay: Delay) -> Collector {
  claim result.pumped == 0 and result.readings.is_empty()
  claim every peak: Size { result.volume_missed(peak) == 0 }

  Collector { rack, delay, liquid: proof_only(plumbing.filled(delay)) }
}

// The position after the last reading.
pub fn Collector.recorded(self) -> Int { @readings.last()?.to else 0 }

// The position of the next microliter to pass the valve. It's negative until the run's first does.
pub fn Collector.at_valve(self) -> Int { @pumped - @delay }

// ## Where the liquid went

// Returns the range of the tubes that have any of the positions from..to.
pub fn Collector.tubes_with(self, from: Int, to: Int) -> (Size, Size) {
  require from < to
  claim result.0 <= result.1 <= @tubes.size
  claim every t, tube in @tubes {
    (result.0 <= t < result.1) == (tube.from < to and from < tube.to)
  }

  (@tubes.partition_point(tube => tube.to <= from), @tubes.partition_point(tube => tube.from < to))
}

// The tube that the start of a reading has fallen into, if any.
pub fn Collector.first_tube_of(self, index: Size) -> Size? {
  require index < @readings.size
  claim result == @liquid.deliveries.get(@readings[index].from + @delay)?.tube
  claim if result is not none { @liquid.collected(index) > 0 }

  // If its start went to waste, the rest is collected only after a rack of 0 tubes is replaced.
  claim if result is none and index < @routed {
    @liquid.collected(index) < @volume_passed(index)
      and if @can_collect(index) { @liquid.collected(index) == 0 }
  }

  proof reading_starts_in_tube(self, index)
  proof reading_is_split_at_valve(self, index)
  from = @readings[index].from
  (start, end) = @tubes_with(from, from + 1)
  prove if start < end { @tubes[start].from <= from < @tubes[start].to }
  prove if @liquid.deliveries.get(from + @delay)?.tube is some(t) {
    @tubes[t].from <= from < @tubes[t].to and start <= t < end
  }

  if start < end { start } else { none }
}

// How many of a reading's microliters have fallen into tubes.
pub fn Collector.volume_collected(self, index: Size) -> Int {
  require index < @readings.size
  claim result == @liquid.collected(index)

  reading = @readings[index]
  (start, end) = @tubes_with(reading.from, reading.to)
  proof reading_is_in_tubes(self, index, start, end)
  var collected = 0
  for tube in start..end {
    invariant collected == collected_before(self, index, tube)

    proof tube_has_its_overlap(self, index, tube)
    collected += overlap(@tubes[tube], reading)
  }

  collected
}

// How many of a reading's microliters are in a tube that lists it.
fn overlap(tube: Tube, reading: Reading) -> Int {
  min(tube.to, reading.to) - max(tube.from, reading.from)
}

// How many of a reading's microliters have passed the valve.
pub fn Collector.volume_passed(self, index: Size) -> Int {
  require index < @readings.size

  spec own = @readings[index]
  claim 0 <= result == own.to - own.from - @liquid.in_line(index)
  claim @liquid.collected(index) <= result

  proof reading_is_split_at_valve(self, index)
  reading = @readings[index]
  @at_valve().clamp(reading.from, reading.to) - reading.from
}

pub fn Collector.fraction(self, tube: Size) -> Fraction {
  require tube < @tubes.size

  // The tube really received the microliters from..to, and no others.
  spec drops = @liquid.drops_in(tube)
  claim result.tube == @tubes[tube]
  claim result.volume == drops.size and result.tube.to - result.tube.from == drops.size
  claim every i, drop in drops { drop.number == result.tube.from + i }

  // They're the ones that the readings first..=last saw, and those are all of its peak.
  claim drops[0].seen_by == result.tube.first and drops[drops.size - 1].seen_by == result.tube.last
  claim every drop in drops {
    drop.seen_by is some(i)
      and result.tube.first <= i <= result.tube.last
      and @readings[i].peak == result.tube.peak
  }

  // Those of a front that another peak missed are counted, so a tube with none is pure.
  claim result.mixed == drops.count(drop => is_mixed_in(drop, result.tube.peak, @sighted))
  claim if result.mixed == 0 {
    every drop in drops { drop.seen_by is some(i) and @sighted[i] == result.tube.peak }
  }

  proof tube_has_its_stretch(self, tube)
  own = @tubes[tube]
  Fraction { tube: own, volume: own.to - own.from, mixed: @volume_mixed(tube) }
}

// A reading counts only as far as it's in this tube.
fn Collector.volume_mixed(self, tube: Size) -> Int {
  require tube < @tubes.size

  spec drops = @liquid.drops_in(tube)
  claim result == drops.count(drop => is_mixed_in(drop, @tubes[tube].peak, @sighted))

  own = @tubes[tube]
  proof tube_has_its_stretch(self, tube)
  var mixed = 0
  for index in @missed.skip_to_front(own.first, own.last + 1)..own.last + 1 {
    invariant mixed == mixed_before(self, tube, index)

    proof reading_is_mixed_in_whole(self, tube, index)
    if @missed.peak_of(index) is some(owner) and owner != own.peak {
      mixed += overlap(own, @readings[index])
    }
  }

  mixed
}

// How many microliters of a peak's front had reached the valve before the peak was recognized. They
// went to waste, or with the peak before, and aren't among its readings.
pub fn Collector.volume_missed(self, peak: Size) -> Int { @missed.volume_of(peak) }

// ## Racks

// Takes the rack away, and puts in an empty one. A rack that got nothing passes its number on.
pub fn Collector.change_rack(edit self, rack: Rack) {
  claim @rack == rack and every tube in @tubes { tube.rack < @rack_number }
  claim @collecting_from
    == if old @rack.tubes == 0 { (old self).at_valve() } else { old @collecting_from }

  if @rack.tubes == 0 { @collecting_from = proof_only(@at_valve()) }
  if slots_used(@tubes, @rack_number) > 0 { @rack_number += 1 }
  @rack = rack
}

// How many tubes of the rack that's in place have been used.
fn slots_used(tubes: [Tube], rack_number: Size) -> Size {
  if tubes.last() is some(tube) and tube.rack == rack_number { tube.slot } else { 0 }
}

// Whether the next tick could need more tubes than are left, whatever it reads. Each reading that
// reaches the valve could need one, and so could the one that's there now and the tick's own.
pub fn Collector.is_short(self, flow: Flow) -> Bool {
  arriving = @readings[@routed..].partition_point(reading => reading.from < @at_valve() + flow)
  @rack.tubes > 0 and @rack.tubes - slots_used(@tubes, @rack_number) < arriving + 2
}

// ## Ticks

// Takes a tick's liquid from the detector, with what was read from it. Returns false, and takes
// nothing, if that would send some of a peak to waste for want of a tube.
pub fn Collector.record(
  edit self,
  flow: Flow,
  signal: Int,
  baseline: Int,
  sighting: Sighting?,
) -> Bool {
  proved require @pumped == @recorded()
  claim if not result { identical(self, old self) and @is_short(flow) }
  claim if result {
    @pumped == old @pumped + flow and @readings.size == old @readings.size + 1
  }

  claim if result {
    @readings.last() is some(latest)
      and latest.from == old @pumped
      and latest.to == @pumped
      and latest.signal == signal
      and latest.baseline == baseline
      and latest.peak == sighting?.peak
  }

  // Of an earlier reading, only the peak can change. It joins the sighted peak if it's part of
  // that, and still in the line.
  claim if result {
    every i, before in old @readings {
      @readings[i] == Reading {
        ..before,
        peak: if sighting is some(seen) and i >= seen.since and i >= old @routed {
          seen.peak
        } else {
          before.peak
        },
      }
    }
  }

  // The part that has already reached the valve is missed, and nothing else is.
  claim every peak: Size {
    @volume_missed(peak) - (old self).volume_missed(peak)
      == if result and sighting is some(seen) and seen.peak == peak and seen.since < old @routed {
        (old @readings)[old @routed - 1].to - (old @readings)[seen.since].from
      } else {
        0
      }
  }

  reading = Reading { from: @pumped, to: @pumped + flow, signal, baseline, peak: sighting?.peak }
  @take_liquid(flow, reading, sighting)
}

// Takes a tick's liquid that isn't part of the run, which pushes the last readings to the valve.
// It returns false just as `record` does.
pub fn Collector.flush(edit self, flow: Flow) -> Bool {
  claim if not result { identical(self, old self) and @is_short(flow) }
  claim if result { @pumped == old @pumped + flow and @readings == old @readings }

  @take_liquid(flow, none, none)
}

// Pushes a tick's liquid into the line, and as much out through the valve. There's a sighting only
// if there's a reading.
fn Collector.take_liquid(edit self, flow: Flow, reading: Reading?, sighting: Sighting?) -> Bool {
  proved require if reading is some(new) {
    new.from == @recorded() == @pumped and new.to == @pumped + flow and new.peak == sighting?.peak
  } else {
    sighting is none
  }

  proof readings_are_in_order(@readings)
  at_valve = @at_valve()
  count = @readings.size

  // A peak gets the readings from before it was recognized, if they're still in the line.
  peak = sighting?.peak
  since = min(sighting?.since else count, count)
  first_in_line = max(since, @routed)
  unmarked = copy @readings[first_in_line..]
  for i in first_in_line..count { @readings[i].peak = peak }
  if reading is some(new) { @readings.push(new) }

  routing = route_arrivals(
    edit @tubes,
    @readings,
    @rack,
    @rack_number,
    @routed,
    at_valve,
    flow,
  ) else {
    @readings.truncate(first_in_line)
    @readings.append(unmarked)
    return false
  }

  if sighting is some(seen) and seen.since < @routed {
    volume = @readings[@routed - 1].to - @readings[seen.since].from
    @missed.add(Front { peak: seen.peak, first: seen.since, end: @routed, volume })
  }

  @sighted = proof_only(@sighted[..since] + @readings[since..].map(_ => peak))
  @pumped += flow
  @routed = routing.routed
  spec seen_by = reading.map(_ => count)
  @liquid = proof_only(@liquid.pushed(flow, seen_by, routing.routes))
  true
}

// ## The valve

// What the valve did in a tick.
data Routing {
  routed: Size,
  routes: ProofOnly<List<Size?>>,  // for each reading, the tube that was under the valve
}

// Lets a tick's liquid through the valve, from the position `at_valve` on. If the tubes run out,
// it leaves them as they were and returns none.
fn route_arrivals(
  edit tubes: List<Tube>,
  readings: [Reading],
  rack: Rack,
  rack_number: Size,
  routed: Size,
  at_valve: Int,
  flow: Flow,
) -> Routing? {
  proved require is_unbroken(readings) and has_routed(readings, routed, at_valve)
  proved require is_matched(readings, tubes, routed) and is_in_order(tubes, at_valve)
  proved require is_within(tubes, rack, rack_number) and is_numbered(tubes, rack_number)

  spec end = at_valve + flow
  claim if result is some(done) {
    routed <= done.routed
      and has_routed(readings, done.routed, end)
      and is_matched(readings, tubes, done.routed)
      and is_poured(done.routes, readings, tubes, rack, at_valve, end)
  }

  claim is_in_order(tubes, end) and only_adds(old tubes, tubes, at_valve, rack_number)
  claim is_within(tubes, rack, rack_number) and is_numbered(tubes, rack_number)

  // It takes at most one tube for each reading, so this is the first that could find none.
  spec unlucky = routed - 1 + rack.tubes - slots_used(old tubes, rack_number)
  claim if result is none {
    tubes == old tubes
      and rack.tubes > 0
      and unlucky < readings.size
      and (unlucky < 0 or readings[unlucky].from < end)
  }

  proof readings_are_in_order(readings)
  count = tubes.size
  in_use = tubes.last()

  // The last reading to reach the valve may be only part way through it.
  var next = if routed > 0 and readings[routed - 1].to > at_valve { routed - 1 } else { routed }
  var routes: ProofOnly<List<Size?>> = proof_only(readings.map(_ => none))
  while next < readings.size and readings[next].from < at_valve + flow {
    invariant routed - 1 <= next <= readings.size
      and (next == readings.size or readings[next].to > at_valve)
    invariant is_matched(readings, tubes, max(next, routed))
    invariant is_in_order(tubes, reached(readings, next, at_valve, end))

    // Each pour fits its tube, and each new tube has the next slot of the rack.
    invariant is_within(tubes, rack, rack_number) and is_numbered(tubes, rack_number)
    invariant only_adds(old tubes, tubes, at_valve, rack_number)
    invariant is_poured(
      routes,
      readings,
      tubes,
      rack,
      at_valve,
      reached(readings, next, at_valve, end),
    )
    invariant every i in next..readings.size { routes[i] is none }
    invariant slots_used(tubes, rack_number)
      <= slots_used(old tubes, rack_number) + next - routed + 1

    reading = readings[next]
    if rack.tubes > 0 and reading.peak is some(peak) {
      fresh = Tube {
        peak,
        first: next,
        last: next,
        from: max(reading.from, at_valve),
        to: min(reading.to, at_valve + flow),
        rack: rack_number,
        slot: slots_used(tubes, rack_number) + 1,
        capacity: rack.capacity,
      }

      if not pour(edit tubes, fresh, reading.to, rack) {
        tubes.truncate(count)
        if in_use is some(tube) { tubes[count - 1] = tube }
        return none
      }

      routes = proof_only(routes[..next] + [some(tubes.size - 1)] + routes[next + 1..])
    }

    next += 1
  }

  Routing { routed: next, routes }
}

// Pours part of a reading, which would make `fresh` the next tube. It goes in the tube in use if
// that has room up to the reading's end. Returns false if it needs a slot that the rack lacks.
fn pour(edit tubes: List<Tube>, fresh: Tube, reading_end: Int, rack: Rack) -> Bool {
  if edit tubes.last() is some(current)
      and current.rack == fresh.rack
      and current.peak == fresh.peak
      and current.to == fresh.from
      and reading_end - current.from <= current.capacity {
    current.last = fresh.last
    current.to = fresh.to
  } else if fresh.slot <= rack.tubes {
    tubes.push(fresh)
  } else {
    return false
  }

  true
}
