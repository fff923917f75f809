// Moves the instrument along with the real clock.
import shared_state
import tasks
import ./talk { Bench }

// How many times faster than real time the instrument runs. At 0, only ADVANCE moves it.
pub type Speed = Int where 0 <= it <= 1_000

const tick_ms = 600
const period = 20ms

// After a stall, the instrument catches up this much at a time, so that clients are still served.
const max_ticks_at_once = 1_000

// Runs until it's canceled. Ticks are counted from the start, so a late wake doesn't lose any.
pub fn keep_time(speed: Speed) {
  if speed == 0 { return }
  start = Clock.monotonic()
  var done = 0
  while tasks.sleep(period) is :woke {
    due = (Clock.monotonic() - start).ms() * speed / tick_ms
    ticks = min(due - done, max_ticks_at_once)
    if ticks > 0 {
      shared_state.change(Bench, (instrument, _) => instrument.advance(ticks))
      done += ticks
    }
  }
}
