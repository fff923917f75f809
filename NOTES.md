# Notes

## Rules that must always hold
1. **Injection.** My sample is never injected until the column has settled in the starting blend.
2. **Pressure.** The pump never pushes against a column that takes more than 1 bar over my limit, and never faults on one that takes more than 1 bar under it. Too much pressure stops it, and it stays stopped until someone resets the fault.
3. **Overflow.** No tube overflows its own capacity.
4. **Matching.** What's in a tube is the very liquid that gave the detector readings listed for it, even if the flow or the rack changed on the way.
5. **Collection.** A tube holds one peak only, and no part of a peak goes to waste. A pause, a fault or a full rack makes the run wait for me. These are the exceptions:
   - A rack of 0 tubes collects nothing.
   - A front that reached the valve before its peak was recognized is `missed`. It went to waste, or into tubes of the peak before (rule 8).
   - What's still in the line when I abort a run goes to waste.
   - A run collects only what passes the detector during its readings (rule 11). An ingredient that hasn't begun to come out by the last reading isn't waited for, and any part of one may stay on the column with no mark, even if the rest has come out.
   - Rule 6 comes first, so part of a slow peak, or all of a low one, may be taken for drift and go to waste with no mark. Slow peaks may also be merged into one.
6. **Drift.** A drifting baseline is never taken for a peak. The lamp's drift in a pause, however long, neither makes a peak nor hides one, and doesn't count toward a valley. So two peaks can be divided where `TRACE`, across a pause, shows a fall of less than the threshold.
7. **The end of a run.** A run that I let finish never ends while a peak is in the detector, or before the final blend has got there, unless it has waited 120 min. It may end during an ingredient that's taken for drift.
8. **Mixing.** A tube without `mixed` has nothing of any peak but the one listed for it, as the instrument has divided them so far. A tube is marked only once the later peak is recognized.
9. **Pauses.** No liquid moves in a pause, and nothing falls into a rack that's been taken away.
10. **The zero.** Zeroing changes no peak or tube, and a reading keeps the signal and the baseline that it was taken with, whatever I zero later.
11. **Cut peaks.** A peak is marked as `cut` if it outlasts a `STOP`, an abort or the wait of 120 min. One that's in the detector at an injection is the new run's first peak, and is marked as `cut` even if it's recognized late. It keeps its height through any number of stops, since the baseline is followed between runs too. Whenever the pump stands, in a pause or between runs, the baseline follows the detector's reference beam, which shows the lamp's drift without noise.
12. **One ingredient, one peak.** At a steady flow, one ingredient doesn't become several peaks before a straight gradient's last point. This doesn't cover:
    - An ingredient that's partly taken for drift. So a low peak is split if a steep ramp reaches the detector with it, and both parts are collected.
    - An ingredient that an earlier run left on the column. If the new gradient reaches it just after its apex, its tail speeds up, and the signal has a real valley. A gradient that starts to climb there does the same, so `GRADIENT 0:50 16.2:50 21.2:100` splits `INJECT 10000:75`. Both parts are collected.

## Other rules
- The column starts full of strong solvent, and unsettled. Stopping the pump doesn't unsettle it.
- A new flow or pressure limit takes effect at the next tick. So a limit that's lowered in a pause is a fault only at the first tick after `RESUME`.
- A pause keeps the reason that began it.
- A tick is pumped whole or not at all. So one that needs two tubes pauses a run that has one left, and a rack of 1 tube may be too few to go on with. A larger rack, or a lower flow, gets past it.
- The tick that pauses a run for a rack leaves no reading, and it meets other noise when it's tried again. So if it was the one to recognize a peak, the run may pause with no such peak listed yet, or go a tick further after `RESUME`.
- A tube gets whole readings, so it may be left up to one reading short of full. Only an abort or a change of rack leaves part of a reading in a tube. The rest of a peak's reading goes to the new rack even if its start went to waste over a rack of 0 tubes. `TRACE` then says `waste`, and the tube lists it.
- A peak reaches out to where it's a fifth of the threshold above the baseline.
- Two peaks that overlap are divided at the valley, if the height above the baseline falls and rises again by the threshold, and the signal has also fallen there by the threshold from the peak's highest. Otherwise they're one peak.
- No tube starts at a mere rise, since that would use up the rack on what's under the threshold. So a peak that's recognized late begins with the first reading that's still in the line, and a `pending` reading's peak may still change.
- A rise that drift could explain (0.4 mAU a minute, and 0.5 mAU for each 1% of blend) is taken as baseline. So areas are low: by about 2% in README.md's first session, and by half or more for a slow, low peak.
- The 8 mL of the final blend that a run waits for include what was pumped before the injection. So a run at one blend ends with its gradient, however short, if the detector is clear then.
- After the last reading, the pump holds its blend until the line has drained, and then goes back to the starting blend.
- Each injection replaces the last run's results, whether or not anyone has read them. Nothing survives a restart.
- `STOP` with no run, and `RESET` with no fault, do nothing and reply `OK`.
- Other clients wait until an `ADVANCE` is done. The longest takes about a quarter of a second.
- A client that's silent for 12 hours, or takes 30 seconds over one line, is disconnected. The instrument carries on.
