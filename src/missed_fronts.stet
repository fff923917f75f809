// A peak misses its front if that reaches the valve before the peak is recognized. Those readings
// stay with the waste or with the peak before, so this is the only record of whose they are.

// The readings first..end, which a peak missed, and their volume in microliters.
pub data Front { peak: Size, first: Size, end: Size, volume: Int }

pub type MissedFronts { pub readonly fronts: List<Front> = [] }
  // They're in order, so that a listing can search them.
  claim every j, front in @fronts {
    front.volume > 0 and every i in 0..j {
      @fronts[i].first <= front.first and @fronts[i].end <= front.end
    }
  }

pub fn MissedFronts.new() -> MissedFronts { MissedFronts {} }

pub fn MissedFronts.add(edit self, front: Front) {
  proved require front.volume > 0 and @are_before(front.end)
  claim @are_before(front.end)
  claim every i: Size {
    @peak_of(i)
      == if front.first <= i < front.end { some(front.peak) } else { (old self).peak_of(i) }
  }

  claim every peak: Size {
    @exact_volume(peak)
      == (old self).exact_volume(peak) + if peak == front.peak { front.volume } else { 0 }
  }

  // A run's fronts never overlap, but the collector takes any sighting. Where two do, the later one
  // has the readings, and this keeps them in order.
  for edit earlier in @fronts { earlier.first = min(earlier.first, front.first) }

  @fronts.push(front)
}

// The peak that missed a reading, if any did.
pub fn MissedFronts.peak_of(self, reading: Size) -> Size? {
  begun = @fronts.partition_point(front => front.first <= reading)
  if begun > 0 and reading < @fronts[begun - 1].end { @fronts[begun - 1].peak } else { none }
}

// Where to start looking for missed readings among first..end. It's `end` if there are none.
pub fn MissedFronts.skip_to_front(self, first: Size, end: Size) -> Size {
  require first <= end
  claim first <= result <= end and every i in first..result { @peak_of(i) is none }

  next = @fronts.get(@fronts.partition_point(front => front.end <= first)) else return end
  next.first.clamp(first, end)
}

// How many microliters a peak missed.
pub fn MissedFronts.volume_of(self, peak: Size) -> Int {
  claim result == @exact_volume(peak)

  @fronts.sum(front => if front.peak == peak { front.volume } else { 0 })
}

// ## Terms for claims

pub spec fn MissedFronts.exact_volume(self, peak: Size) -> Int {
  claim result >= 0

  @fronts.sum(front => if front.peak == peak { front.volume } else { 0 })
}

// No reading from `end` on was missed.
pub spec fn MissedFronts.are_before(self, end: Int) -> Bool {
  every front in @fronts { front.end <= end }
}
