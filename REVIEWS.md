# Reviews

## 2027-01-09, at 933b90c
One bug, and six gaps for the owner to decide. Each example is on a new server with `--speed 0` and the other defaults. Give the `GRADIENT` if there is one, then `PUMP ON` and `ADVANCE 5`, and then the rest.

### Bug: a peak that began before the injection has no `cut=front`, if it's recognized late
    GRADIENT 0:50 30:50
    PUMP ON
    ADVANCE 5
    INJECT 50:75
    ADVANCE 16.6
    STOP
    ADVANCE 0.3
    INJECT
    ADVANCE 40
    PEAKS

- **The right answer** ends with `cut=front`. Rule 5 of NOTES.md says that a peak is `cut` if it began before the injection, and README.md says the same under `PEAKS`. This one did: `TRACE 0` has `signal=23.020 baseline=20.354` for reading 0, and a peak reaches out to 1 mAU above the baseline.
- **The program gave** `peak=1 time=0.64 height=6.247 area=32.660 first=4 last=148 tubes=1,2 collected=7.250 waste=0.000 pending=0.000 missed=0.200`, with no `cut`.
- So the user is told that 0.2 mL of the front was lost, when it was 1.65 mL. Without the `STOP` and the second `INJECT`, the same tubes are listed with `missed=1.650`.
- With `--delay 2000`, `ADVANCE 16.5` before the `STOP` and `ADVANCE 0.4` after it, reading 0 is the same, and the row does have `cut=front`.
- With `THRESHOLD 100` and `INJECT 750:75`, reading 0 is 48 mAU high, in a peak of 108, and there's still no `cut`.

### Gaps for the owner to decide
README.md, NOTES.md or a claim allows for each of these, but each can cost a user sample.
1. **A gradient that drops back can take part of a tall peak, with no mark.** `GRADIENT 0:10 10:90 10.1:10`, `INJECT 1000:88`, `ADVANCE 20` gives `area=693.960` and `waste=0.000`, with no `missed` or `cut`. The other 30% stays on the column. NOTES.md allows that, but rule 5's exception names only an ingredient that hasn't begun to come out. Should the user be told when a run leaves sample on the column?
2. **A tube can become `mixed` after its rack is taken away, or never.** `GRADIENT 0:50 30:50`, `INJECT 100:75 100:76.2`, `ADVANCE 19.2`, `PAUSE`, `RACK 60 5` lists tube 3 with no `mixed`. After `RESUME` and `ADVANCE 20`, 1.55 of its 1.8 mL are `mixed`, and the user may have pooled it by then. With `STOP` after `ADVANCE 19`, it has 2.05 mL of the same front, and is never marked. Should a tube say that it may yet be mixed?
3. **A run can end in the middle of a slow ingredient, with no `cut`.** `GRADIENT 0:50 17:50`, `INJECT 300:75`, `ADVANCE 17.5`, `FLOW 0.1`, `ADVANCE 200` ends its readings after 40 of the 120 min. The signal is then 19.5 mAU above a blank's, which is about four times the threshold. The area is 213, where it's 280 at a steady flow. Should rule 7 give way to rule 6, as rule 5 does?
4. **A whole ingredient can be left out, with an empty `PEAKS`.** `INJECT 100:100` hasn't come out when the run ends. `GRADIENT 0:50 240:50`, `FLOW 1`, `INJECT 60:75` is all taken for drift. README.md gives both.
5. **Many stops between runs wear a peak away.** Each may cost 0.1 mAU. Send `GRADIENT 0:50 30:50`, `INJECT 100:75`, `ADVANCE 16`, `PUMP OFF`, `PUMP ON`, `ADVANCE 0.5`, and then `PUMP OFF`, `ADVANCE 0.01`, `PUMP ON`, `ADVANCE 0.01` a hundred times. `INJECT`, `ADVANCE 40` then lists no peak. With the same volume pumped in one go, it collects one of 13 mAU, as NOTES.md says that it should.
6. **Any client's `INJECT` erases the last run's results,** whether or not anyone has read which tube has what. So does a restart.

### What else was tried, and held
- 1,200 random runs, three to a server, with changes of flow, pauses, faults, changes of rack, stops and aborts, and lines of 0 to 10 mL. No tube overflowed, nothing changed in a pause, and `PEAKS`, `TUBES` and `TRACE` agreed. A second server that was zeroed at random gave the same `STATUS`, `PEAKS` and `TUBES`.
- Numbers at and past their limits, odd decimals, CR LF, lines of 1,024 and 1,025 bytes, a line that's cut short or left unfinished, bytes that aren't UTF-8, an HTTP request, and bad options.
- 300 clients that inject at once by the real clock, of which one was accepted, a client that never reads its replies, and a restart.
- A run of 64 ingredients into 22,905 tubes in 115 racks, whose `TUBES` took 9 ms. The slowest `ADVANCE 240` that was timed took 0.15 s.
