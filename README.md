# Liquid chromatograph with collector

This server stands in for a liquid chromatograph, so that you can write and test client software without the real instrument. A chromatograph separates a mixture by pumping solvent through a packed tube, called the column. Each ingredient comes out at its own time, and shows as a peak in the detector's signal.

A client sends lines of text over TCP. It sets a gradient, which says how the blend of two solvents changes with time. It then injects a made-up sample and polls the detector. The instrument finds the peaks against a drifting baseline, collects each in its own tubes, and says where each went.

    pump → column → detector → line → valve → a tube in the rack, or waste

## Running it
Build the server and start it:

    stet build
    tmp/main --listen 127.0.0.1:7000 --speed 0

| Option | Default | What it does |
|-|-|-|
| `--listen HOST:PORT` | | Clients connect here. There's no sign-in, and they all share one instrument. |
| `--speed N` | 1 | The instrument runs this many times faster than real time, up to 1000. At 0 only `ADVANCE` moves it, so a session repeats exactly. |
| `--delay MICROLITERS` | 1500 | The line from the detector to the valve holds this much, up to 10000. |
| `--seed N` | 1 | This chooses the detector's noise. |

Then connect from another terminal, as with `nc 127.0.0.1 7000`, and type what follows each `>`. This session separates three ingredients into four tubes. The first injection is refused, because the column needs almost five minutes to settle.

    > GRADIENT 0:10 10:90
    OK
    > RACK 60 2.5
    OK
    > PUMP ON
    OK
    > INJECT 100:20 50:40 300:60
    ERR unsettled the column hasn't settled in the starting blend
    > ADVANCE 5
    OK
    > INJECT 100:20 50:40 300:60
    OK run=1
    > ADVANCE 3.5
    OK
    > DETECTOR
    OK clock=8.50 signal=101.574
    > ADVANCE 9
    OK
    > STATUS
    OK state=settling clock=17.50 blend=10.0 pressure=152.3 to_settle=21.000 run=1 phase=complete readings=1160
    > PEAKS
    OK lines=3 run=1 phase=complete
    peak=1 time=3.47 height=97.210 area=98.578 first=322 last=368 tubes=1 collected=2.350 waste=0.000 pending=0.000
    peak=2 time=5.64 height=43.719 area=48.611 first=539 last=585 tubes=2 collected=2.350 waste=0.000 pending=0.000
    peak=3 time=8.08 height=259.253 area=298.455 first=777 last=835 tubes=3,4 collected=2.950 waste=0.000 pending=0.000
    > TUBES
    OK lines=4 run=1 phase=complete
    tube=1 peak=1 volume=2.350 first=322 last=368 from=16.100 to=18.450
    tube=2 peak=2 volume=2.350 first=539 last=585 from=26.950 to=29.300
    tube=3 peak=3 volume=2.500 first=777 last=826 from=38.850 to=41.350
    tube=4 peak=3 volume=0.450 first=827 last=835 from=41.350 to=41.800

## Requests
A request is one line of up to 1,024 bytes. The reply is `OK`, perhaps with `name=value` fields, or `ERR reason explanation` (src/refusal.stet lists the reasons). A refused request changes nothing. After a line that's too long or isn't a command, the connection is closed.

Times are in minutes, volumes in mL, signals in mAU (thousandths of an absorbance unit) and pressures in bar. A blend is the percentage of strong solvent. The instrument moves in *ticks* of 0.01 min, and a run takes one reading of the detector in each.

| Request | At first | What it does |
|-|-|-|
| `PUMP ON`, `PUMP OFF` | off | Starts or stops the pump. Between runs it pumps the gradient's starting blend. `PUMP OFF` aborts a run, even a paused one. |
| `FLOW mL/min` | 5 | Sets the flow, from 0.1 to 10. |
| `LIMIT bar` | 400 | Sets the pressure limit, from 1 to 400. A higher pressure stops the pump, latches a fault and pauses a run. |
| `RESET` | | Clears a fault, and leaves the pump off. |
| `GRADIENT time:blend …` | `0:10 20:90` | Sets the gradient, as straight lines between points, from time 0 until 240 min at the latest. The pump then holds the final blend until the run ends. |
| `THRESHOLD mAU` | 5 | Sets how far above the baseline a peak has to rise, from 1 to 10000. |
| `RACK tubes mL` | `60 5` | Sets the rack to up to 200 tubes, which each hold from 0.1 to 50 mL. In a pause, this changes the run's rack too, and it stays set for later runs, even with 0 tubes. |
| `INJECT µg:release[:steepness] …` | | Starts a run with an empty rack, once 24 mL of the starting blend has settled the column, and replies with the run's number. "What's simulated" explains an ingredient's numbers. A sample with no ingredients is a blank. |
| `STOP` | | Ends the readings early, and collects what's still in the line. |
| `PAUSE`, `RESUME` | | Stops the pump and keeps the run, and then goes on with it. With no run in progress, they're refused as `idle`. |
| `ZERO` | 0 | Makes the signal at this moment the detector's zero, in place of any earlier one, and replies `OK zero=Z`. Z is that signal with no zero taken off. |
| `ZERO OFF` | | Puts the zero back to 0, and replies `OK zero=0.000`. |
| `ADVANCE minutes` | | Skips ahead by up to 240 min. |
| `STATUS`, `METHOD`, `DETECTOR` | | Shows the instrument's state, its settings or its signal. |
| `PEAKS`, `TUBES`, `TRACE first` | | Lists the latest run's peaks, its tubes or its readings. |

`GRADIENT` and `THRESHOLD` are refused during a run, and so is `RACK` unless it's paused. `FLOW` and `LIMIT` aren't.

`ZERO` and `ZERO OFF` work at any time, and neither moves the clock nor takes a reading. All clients share the zero, and it lasts through injections, `PUMP OFF` and `RESET`. Zeroing in a run puts a jump in `TRACE`'s signal and baseline alike, so `PEAKS` and `TUBES` are as they would have been, even if it's in the middle of a peak.

## Replies
`DETECTOR` gives the `clock` and the `signal` now, in or out of a run. The signal has the zero taken off, so it may be negative.

`METHOD` gives the settings: `flow`, `limit`, `gradient`, `threshold`, the rack's `tubes` and their `capacity`, and the line's `delay` in mL. It ends with `zero` unless that's 0.

`PEAKS`, `TUBES` and `TRACE` are listings, which can be read while the run goes on. A listing begins with `OK lines=N`, the `run` and its `phase`, and N rows follow. Readings count from 0 in each run, and peaks and tubes from 1.

### STATUS
| Field | What it gives |
|-|-|
| `state` | The instrument is `off`, in a `fault`, `settling`, `ready` for an injection, `running` or `paused`. |
| `clock` | The instrument's time since the server started. |
| `blend` | The blend that the pump is set to deliver. |
| `pressure` | What the column took as the latest tick began, or 0 if the pump has stopped. |
| `to_settle` | How much more of the starting blend the column needs. |
| `fault_pressure` | The pressure that caused the fault. It's there only in a fault. |
| `run`, `readings` | The latest run's number, and how many readings it has. These and `phase` are there once there has been a run. |
| `phase` | The run is `recording` readings, `draining` the line after its last one, `paused`, `complete` or `aborted`. |
| `reason` | Why the run is paused. It's there only in a pause. |

### PEAKS
| Field | What it gives |
|-|-|
| `peak` | The peak's number. |
| `time` | How far into the run its highest reading was taken. |
| `height` | How far that reading is above the baseline. |
| `area` | Its area above the baseline in mAU × mL, which is about the ingredient's µg. |
| `first`, `last` | Its first and last readings. |
| `tubes` | The tubes that it went into, or `none`. |
| `collected`, `waste`, `pending` | How much of it is in tubes, went to waste or is still in the line. |
| `missed` | The volume of its front that reached the valve before the peak was recognized, if any did. |
| `cut` | `front`, `tail` or `both`, if the peak was in the detector when the readings began or ended. |

A missed front went to waste or with the peak before, and the row's other numbers leave it out. With `--delay 0` and `THRESHOLD 50`, the first peak of `INJECT 100:30 100:50` shows `area=73.740`, `waste=0.000` and `missed=0.700`, where the usual line gives an area of 93.795.

A cut peak's numbers are only for the part that was read. Its front is cut if it reaches back to reading 0, counting what was missed.

### TUBES
| Field | What it gives |
|-|-|
| `tube`, `peak` | The tube's number, and the peak that it was filled for. |
| `volume` | How much is in it. |
| `first`, `last` | The first and last readings that saw its liquid. |
| `from`, `to` | How much had passed the detector since the injection, at the start and the end of its liquid. |
| `rack`, `slot` | Which rack it's in, and where. These are there from a run's second rack on. |
| `mixed` | How much of a later peak's missed front is in it now, if any. This shows from the moment that the later peak is recognized. |

### TRACE
`TRACE first` lists up to 1,000 readings, beginning with that one.

| Field | What it gives |
|-|-|
| `reading` | The reading's number. |
| `signal`, `baseline` | The detector's signal and its baseline, both less the zero that was in force when the reading was taken. |
| `from`, `to` | How much had passed the detector since the injection, at the start and the end of its tick. |
| `peak` | The peak that it's in, or `none`. |
| `tube` | The tube that its start went into, or else `waste` or `pending`. |

## Pauses and racks
A run that's `recording` or `draining` waits for you, for one of three reasons:
- `user`: you sent `PAUSE`.
- `fault`: the pressure is too high. The `state` is `fault` until `RESET`, and `RESUME` is refused till then. This comes before `rack`.
- `rack`: the next tick would send some of a peak to waste for want of a tube, so it isn't pumped. A rack of 0 tubes collects nothing, and never pauses a run.

In a pause the pump stands, no readings are taken, and what's in the line stays `pending`. The clock and `DETECTOR` go on, but the gradient, the wait of 120 min and a peak's `time` leave pauses out. `INJECT` and `PUMP ON` are refused. `STOP` ends the readings, and the line drains after `RESUME`. If the cause remains, the first tick after `RESUME` pauses the run again, with nothing moved.

`RACK` in a pause takes the rack away, unused tubes and all, and puts in an empty one. Without it, the tube in use goes on filling. On a new server:

    > RACK 2 1
    OK
    > PUMP ON
    OK
    > ADVANCE 5
    OK
    > INJECT 1000:50
    OK run=1
    > ADVANCE 25
    OK
    > STATUS
    OK state=paused clock=30.00 blend=51.9 pressure=0.0 to_settle=24.000 run=1 phase=paused readings=1049 reason=rack
    > PEAKS
    OK lines=1 run=1 phase=paused
    peak=1 time=10.28 height=606.989 area=953.283 first=979 last=1048 tubes=1,2 collected=2.000 waste=0.000 pending=1.500
    > RACK 5 2
    OK
    > RESUME
    OK
    > ADVANCE 25
    OK
    > TUBES
    OK lines=4 run=1 phase=complete
    tube=1 peak=1 volume=1.000 first=979 last=998 from=48.950 to=49.950
    tube=2 peak=1 volume=1.000 first=999 last=1018 from=49.950 to=50.950
    tube=3 peak=1 volume=2.000 first=1019 last=1058 from=50.950 to=52.950 rack=2 slot=1
    tube=4 peak=1 volume=0.550 first=1059 last=1069 from=52.950 to=53.500 rack=2 slot=2

Tubes are numbered on through the run. Racks count from 1 in each run, and one that got nothing passes its number to its replacement. If a reading is part way through the valve, its rest goes to the new rack. Both tubes then list it, and their `from` and `to` say where it was divided.

## When a run ends
A run goes on `recording` after the gradient's last point, in a hold at the final blend, until the last 8 mL pumped were all that blend and a reading is under a fifth of the threshold above the baseline. So a gradient that ends with a long enough hold needs no more. The line then drains. `STOP`, `PUMP OFF` and a pressure fault do in the hold what they do in the rest of a run.

- **An ingredient that hasn't begun to come out by the last reading isn't waited for.** With the usual method, `INJECT 100:95` is collected, but `INJECT 100:100` lists no peak. It stays on the column, and comes out in a later run or goes to waste between runs. To collect it, end the gradient with a longer hold or a stronger blend.
- **Part of an ingredient may stay on the column with no mark,** as when the gradient drops back while it's coming out. With `GRADIENT 0:10 10:90 10.1:10`, `INJECT 1000:88` has an area of 694 and no `waste`, `missed` or `cut`.
- **The readings end in any case 120 min after the last point,** so a run can have 36,000. A peak that's still in the detector then has `cut=tail`.

## Slow peaks
Drift is never taken for a peak, so under a peak the baseline climbs as fast as drift could. Part of a slow peak is then taken for drift. Its area is low, and its tail goes to waste with no mark in `PEAKS`. How much is lost depends on when the sample is injected and how long the run is paused, since the baseline wanders through each hour. With `GRADIENT 0:50 240:50` and `FLOW 1`, `INJECT 100:75` has an area of 44 to 84 over an hour of injection times, and at some of them `INJECT 60:75` isn't a peak at all.

Peaks that overlap are divided only where the signal itself has fallen by the threshold, and not just its height above the baseline. A zero, or drift in a pause, doesn't count toward that fall. So slowing the flow on a peak's front doesn't make a valley. There are two limits:
- **Drift can still make or hide a valley in a slow peak.** So one ingredient may be listed as two, and two may be merged with no mark. A rising gradient can also hide a shallow valley between fast peaks.
- **A peak that's slowed for long enough is taken for drift, and ends.** If the rest of it rises by the threshold again, that's another peak.

## What's simulated
The protocol, the column's size and the solvents are made up, and match no real instrument.
- **The column** holds 8 mL, so a blend reaches the detector 8 mL after it's pumped. Each mL/min takes 30 bar in the weak solvent, 17 in the strong one, and 48 at 43%. It has room for 64 ingredients, counting those not yet washed out.
- **An ingredient** is 1 to 10000 µg, and travels at 1 / (1 + k) of the solvent's speed, where log₁₀ k = steepness × (release − blend) / 100. The release is the blend in which it travels at half the solvent's speed. The steepness is from 1 to 20, or 4 if it's left out.
- **The detector** gives 1 mAU for each µg/mL, so a peak's area in mAU × mL is about its µg. The baseline climbs 40 mAU with the blend, wanders ±3 mAU each hour, and has ±0.05 mAU of noise.

## What's proved, and what's only tested
The numbers and names below are those of the rules in NOTES.md. The proofs are about the instrument itself, and don't rule out a panic. These are only tested:
- Reading a request and writing its reply, and for most commands, passing them to the instrument.
- The clock, and clients that inject, change racks or zero at the same time.
- The gradient, the ingredients' speeds, and the signal that they give.

**A peak here means the readings that the instrument has recognized as one, which may not be the whole ingredient.** A slow ingredient can be taken for drift, and part of one can stay on the column. So a run can end, and lose sample, with no mark in `PEAKS`. "When a run ends" and "Slow peaks" have examples.

1. **Injection**
   - *Proved:* An injection is accepted exactly when the pump is on, no run is in progress, the column has room, and the last 24 mL pumped were all the starting blend. The column then holds no other blend. Nothing else starts a run, and a run has the threshold and the rack that were set.
2. **Pressure**
   - *Proved:* Neither solvent nor ingredients move unless the pump is on and within its limit. Too much pressure latches a fault. The only command that clears it is `RESET`, and the only one that changes the limit is `LIMIT`.
   - *Proved:* The pressure is within 1 bar of what all the liquid in the column takes as a tick begins. So the pump never pushes against more than 1 bar over the limit, and never faults at more than 1 bar under it.
3. **Overflow**
   - *Proved:* No more falls into a tube than the capacity of its own rack, and no more tubes are used than that rack has.
4. **Matching**
   - *Proved:* At any flows, and across any racks, a tube holds exactly the liquid between its `from` and `to`, which is what its readings `first` to `last` saw. A tube that isn't listed is empty. This takes it that liquid keeps its order in the line, and doesn't mix (src/plumbing.stet).
   - *Proved:* A peak's `collected`, `waste` and `pending` say where its liquid really is, and `TRACE` agrees with them. What an abort leaves in the line counts as waste. Once a run has ended, nothing is pending, and its results don't change until the next injection.
   - *Proved:* Each reading of a peak is in just one row of `PEAKS`. A row's height is its highest reading's, and its area weighs each reading by its own volume.
   - *Only tested:* The column and the ingredients move by the same flow as the line. A row of `PEAKS` lists the right tubes. Its area is about the ingredient's amount, if the peak passes in a minute or so.
5. **Collection**
   - *Proved:* A tube's readings are all listed in one peak. None of a peak's readings goes to waste, unless it meets a rack of 0 tubes or the run is aborted, which only `PUMP OFF` does. A peak shows `missed` if its front reached the valve before it was recognized.
   - *Proved:* Every reading that's the threshold above the baseline is in a peak. A run pauses by itself only for a fault or its rack, and never for a rack of 0 tubes.
   - *Only tested:* A peak's front begins at the right reading. A rack pauses a run no sooner than it has to. A tube is filled before its peak gets another, unless the rack is changed.
6. **Drift**
   - *Proved:* A blank on a clean column has no peaks and fills no tubes, whatever the gradient, the flows, the threshold, the noise, the pauses or the instrument's past. With any sample, drift and noise add at most 0.1 mAU to a reading's height above the baseline, and no peak is recognized until that height reaches the threshold.
   - *Proved:* With the pump running, the baseline rises no faster than NOTES.md says that drift can. In a pause, it moves by exactly the drift, so a peak keeps its height, apart from noise.
   - *Only tested:* Drift in a pause neither makes a valley nor hides one.
7. **The end of a run**
   - *Proved:* Unless it's stopped or aborted, or 120 min have passed since the gradient's last point, a run's last reading isn't in a peak, and the final blend has reached the detector. The readings end exactly when "When a run ends" says.
   - *Only tested:* The pump delivers the final blend in the hold.
8. **Mixing**
   - *Proved:* A tube's `mixed` is exactly how much of it belongs to other peaks that have been recognized so far. So a tube without `mixed` may get it later, even after its rack is taken away, and it never does if the readings end before the next peak is recognized.
   - *Only tested:* Two peaks that overlap are divided at the right reading. Even then, their ingredients are still in each other's peaks.
9. **Pauses**
   - *Proved:* In a pause, and in the tick that begins one, neither solvent nor ingredients move, and no reading or tube changes. Only `RESUME` or `PUMP OFF` ends it. After `RACK` in a pause, nothing more falls into the tubes so far. Racks and slots count from 1, without gaps.
10. **The zero**
    - *Proved:* The zero that's in force when a reading is taken comes off both its signal and its baseline. Neither changes after that, until the next injection replaces the run. `ZERO` and `ZERO OFF` are never refused and change nothing but the zero, and after `ZERO` the signal is 0. The zero is 0 at first, and only `ZERO` makes it anything else.
    - *Only tested:* The peaks and the tubes are as they would have been with no zero.
11. **Cut peaks**
    - *Proved:* A peak is marked as cut at its front exactly when it reaches back to reading 0, counting its `missed` front. A peak that has ended without a cut tail lasted until the next peak, or until the signal was under a fifth of the threshold above the baseline.
    - *Proved:* An injection doesn't move the baseline, and while the pump is stopped between runs, the baseline moves by exactly the drift. So an ingredient that's in the detector keeps its height, apart from noise, however many stops there are.
    - *Only tested:* The front of a peak that's in the detector at an injection does reach back to reading 0, even if the peak is recognized late.
12. **One ingredient, one peak**
    - *Only tested:* At a steady flow, one ingredient is one peak until a straight gradient's last point, unless part of it is taken for drift. In the hold, in another gradient, or if an earlier run left it on the column, it may be two.

`stet prove` checks the proofs, and `stet test --scripts` runs the tests. One of those, test/run.stet, tries the built server with the longest gradient, the longest hold, a full column and a run of many racks.

## What's checked at run time
Each number in a request is checked against its range. An index or a sum that the compiler can't prove safe is checked where it's used. If that fails during a command, the command changes nothing and its connection is closed. If it fails while the clock is moving the instrument, the server ends.
