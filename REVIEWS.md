# Reviews
Each review describes the commit that it names. The three bugs below, and gaps 5 and 7, have since been fixed. The owner chose to keep the other gaps, and NOTES.md has them as rules.

## 2027-01-09, at 933b90c
One bug, and six gaps for the owner to decide. Each example is on a new server with `--speed 0` and the other defaults. Give the `GRADIENT` if there is one, then `PUMP ON` and `ADVANCE 5`, and then the rest.

### Bug: a peak that began before the injection has no `cut=front`, if it's recognized late
    GRADIENT 0:50 30:50
    PUMP ON
    ADVANCE 5
    INJECT 50:75
    ADVANCE 16.6
    STOP
    ADVANCE 0.3
    INJECT
    ADVANCE 40
    PEAKS

- **The right answer** ends with `cut=front`. Rule 5 of NOTES.md says that a peak is `cut` if it began before the injection, and README.md says the same under `PEAKS`. This one did: `TRACE 0` has `signal=23.020 baseline=20.354` for reading 0, and a peak reaches out to 1 mAU above the baseline.
- **The program gave** `peak=1 time=0.64 height=6.247 area=32.660 first=4 last=148 tubes=1,2 collected=7.250 waste=0.000 pending=0.000 missed=0.200`, with no `cut`.
- So the user is told that 0.2 mL of the front was lost, when it was 1.65 mL. Without the `STOP` and the second `INJECT`, the same tubes are listed with `missed=1.650`.
- With `--delay 2000`, `ADVANCE 16.5` before the `STOP` and `ADVANCE 0.4` after it, reading 0 is the same, and the row does have `cut=front`.
- With `THRESHOLD 100` and `INJECT 750:75`, reading 0 is 48 mAU high, in a peak of 108, and there's still no `cut`.

### Gaps for the owner to decide
README.md, NOTES.md or a claim allows for each of these, but each can cost a user sample.
1. **A gradient that drops back can take part of a tall peak, with no mark.** `GRADIENT 0:10 10:90 10.1:10`, `INJECT 1000:88`, `ADVANCE 20` gives `area=693.960` and `waste=0.000`, with no `missed` or `cut`. The other 30% stays on the column. NOTES.md allows that, but rule 5's exception names only an ingredient that hasn't begun to come out. Should the user be told when a run leaves sample on the column?
2. **A tube can become `mixed` after its rack is taken away, or never.** `GRADIENT 0:50 30:50`, `INJECT 100:75 100:76.2`, `ADVANCE 19.2`, `PAUSE`, `RACK 60 5` lists tube 3 with no `mixed`. After `RESUME` and `ADVANCE 20`, 1.55 of its 1.8 mL are `mixed`, and the user may have pooled it by then. With `STOP` after `ADVANCE 19`, it has 2.05 mL of the same front, and is never marked. Should a tube say that it may yet be mixed?
3. **A run can end in the middle of a slow ingredient, with no `cut`.** `GRADIENT 0:50 17:50`, `INJECT 300:75`, `ADVANCE 17.5`, `FLOW 0.1`, `ADVANCE 200` ends its readings after 40 of the 120 min. The signal is then 19.5 mAU above a blank's, which is about four times the threshold. The area is 213, where it's 280 at a steady flow. Should rule 7 give way to rule 6, as rule 5 does?
4. **A whole ingredient can be left out, with an empty `PEAKS`.** `INJECT 100:100` hasn't come out when the run ends. `GRADIENT 0:50 240:50`, `FLOW 1`, `INJECT 60:75` is all taken for drift. README.md gives both.
5. **Many stops between runs wear a peak away.** Each may cost 0.1 mAU. Send `GRADIENT 0:50 30:50`, `INJECT 100:75`, `ADVANCE 16`, `PUMP OFF`, `PUMP ON`, `ADVANCE 0.5`, and then `PUMP OFF`, `ADVANCE 0.01`, `PUMP ON`, `ADVANCE 0.01` a hundred times. `INJECT`, `ADVANCE 40` then lists no peak. With the same volume pumped in one go, it collects one of 13 mAU, as NOTES.md says that it should.
6. **Any client's `INJECT` erases the last run's results,** whether or not anyone has read which tube has what. So does a restart.

### What else was tried, and held
- 1,200 random runs, three to a server, with changes of flow, pauses, faults, changes of rack, stops and aborts, and lines of 0 to 10 mL. No tube overflowed, nothing changed in a pause, and `PEAKS`, `TUBES` and `TRACE` agreed. A second server that was zeroed at random gave the same `STATUS`, `PEAKS` and `TUBES`.
- Numbers at and past their limits, odd decimals, CR LF, lines of 1,024 and 1,025 bytes, a line that's cut short or left unfinished, bytes that aren't UTF-8, an HTTP request, and bad options.
- 300 clients that inject at once by the real clock, of which one was accepted, a client that never reads its replies, and a restart.
- A run of 64 ingredients into 22,905 tubes in 115 racks, whose `TUBES` took 9 ms. The slowest `ADVANCE 240` that was timed took 0.15 s.

## 2027-01-09, a second review, at dcfb9d4
This one looked at the simulation, at where peaks are divided, and at the pressure. It found two more bugs and three more gaps. The examples are set up as above. The code is the same, so the bug above is still open.

### Bug: a falling gradient at a low flow breaks one ingredient into 119 peaks
    GRADIENT 0:97 120:14
    PUMP ON
    ADVANCE 5
    FLOW 0.1
    THRESHOLD 1
    INJECT 10000:90:20
    ADVANCE 120
    PEAKS

- **The right answer** is one peak, in one tube. README.md says that "one ingredient is one peak until a straight gradient's last point", and this is all before that point. The splits that NOTES.md allows need a blend that starts to climb, or a low peak, and this one is 2,800 mAU high.
- **The program gave** `OK lines=119 run=1 phase=paused`, with rows like `peak=2 time=88.77 height=2749.557 area=8.243 first=8875 last=8877 tubes=2 collected=0.003`. Tubes 2 to 60 got 2 to 5 µL each, and the run paused for a rack.
- `TRACE 8874` shows a sawtooth, where the noise is only ±0.05 mAU: 2790.384, 2789.809, 2794.726, 2794.131, 2793.487, 2798.477.
- With the default threshold, `GRADIENT 0:90 100:0`, `FLOW 0.1`, `INJECT 10000:82.4:20`, `ADVANCE 100` gives 37 peaks.
- With the default steepness, `GRADIENT 0:93 120:19`, `FLOW 0.1`, `THRESHOLD 1`, `INJECT 10000:71`, `ADVANCE 120` gives two, each with half of the area.
- It's rare. It showed in 32 of 3,000 runs of 10000 µg in slow, falling gradients, and the examples that were looked at all had a flow of 0.1 or 0.2.

### Bug: slowing the flow on a peak's front makes two peaks of one ingredient, with no valley
    GRADIENT 0:50 240:50
    PUMP ON
    ADVANCE 5
    INJECT 1000:90
    ADVANCE 63
    FLOW 0.1
    ADVANCE 30
    FLOW 5
    ADVANCE 150
    PEAKS

- **The right answer** is one peak, though its area may be low. It's one ingredient, at one blend, before the last point. NOTES.md divides peaks only "if the signal falls and rises again by the threshold". The threshold is 5 mAU, and on its way up to its one apex, the signal in `TRACE` never falls by more than 0.9.
- **The program gave** `peak=1 time=64.26 height=20.108 area=169.376` in tubes 1 to 3, and `peak=2 time=94.61 height=20.982 area=289.653` in tubes 4 to 7. The signal is 41.059 at the first one's apex, and higher, 45.164, where the second begins.
- So a pure sample is reported as two ingredients, and `TUBES` marks tube 3 as `mixed=1.003`. At a steady flow, or with a `PAUSE` of 30 min in place of the slow flow, it's one peak.
- At a low threshold, two minutes are enough. In the same gradient, `THRESHOLD 1`, `INJECT 300:80`, `ADVANCE 25`, `FLOW 0.2`, `ADVANCE 2`, `FLOW 5`, `ADVANCE 30` gives two peaks.

### More gaps for the owner to decide
7. **After a step in the blend, the pressure can be 10 bar off, either way.** README.md says that the viscosity is only tested, and a test shows that it's meant to be taken at 16 points. Here it's compared with the same formula over the whole column. Is it close enough for rule 2?
   - A false fault: `GRADIENT 0:14 1:14 1.01:90 5:90`, `FLOW 10`, `INJECT`, `ADVANCE 5` pauses with `fault_pressure=401.1`, and again after `RESET` and `RESUME`. The whole column takes 397.0 bar at most.
   - A late one: `GRADIENT 0:100 1:100 1.01:43 5:43`, `FLOW 10`, `LIMIT 166`, `INJECT`, `ADVANCE 1.03` is still running, with `pressure=165.0`. Its last two steps pushed against 167.6 and 171.5 bar. The next is a fault.
8. **Two slow ingredients can share a peak, though `TRACE` has a deep enough valley.** In `GRADIENT 0:50 240:50`, `FLOW 1`, `INJECT 250:75 250:76`, `ADVANCE 120`, the signal falls by 10.7 mAU and rises again by 5.6. `PEAKS` has one row, and no tube is `mixed`. Drift could explain part of that rise, but "Slow peaks" warns only of a low area and a lost tail. Should it also say that slow peaks may be merged?
9. **A rack of 0 tubes that's put in to discard the rest of one run discards the next sample too.** Send `RACK 2 1`, `INJECT 1000:50`, `ADVANCE 25`, `RACK 0 5`, `RESUME`, `ADVANCE 25`. Then `INJECT 1000:50` gets a plain `OK run=2`, and after `ADVANCE 25` its peak has `tubes=none` and `waste=4.600`. README.md implies that. Should a rack that's changed in a pause outlast its run?

### What else was tried, and held
- 600 runs in rising gradients of several slopes, against a model written from README.md's formula. Each gave one peak, within 0.16 mL of the model's. The signal less a blank's added up to the amount injected, and at most 1.5% went to waste.
- 3,000 runs of one ingredient at a steady flow, in straight gradients that rose, fell or were level, over a wide range of amounts and flows. None gave two peaks.
- `TRACE` at and past the last reading, up to 2⁶³.
- 21 listings asked for at once, and then a half-closed connection, a blank line or a lowercase command. Every reply arrived, and nothing after the bad line was answered. A request that's sent a byte at a time.
- A server at `--speed 1000` that was frozen for 3 s. Its clock caught up.
- A run of 240 min, taken by `ADVANCE 0.01` and `DETECTOR` in turn, which took 2 s.
