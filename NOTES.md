# Notes

## Open questions
- **Should drift in a pause count toward a valley?** A valley needs a fall in "the signal itself", but rule 6 says that drift in a pause neither makes a peak nor hides one. Rule 6 is kept, so the lamp's drift in pauses is left out of that fall. Two peaks can then be divided where `TRACE`, across a pause, shows a smaller fall.
- **Does rule 12 cover an ingredient that an earlier run left on the column?** It's taken not to. If the new gradient reaches one just after its apex, its tail speeds up, and the signal has a real valley. After `GRADIENT 0:50 30:50`, `INJECT 10000:75`, `ADVANCE 16.2` and `PUMP OFF`, a blank with `GRADIENT 0:50 5:100` lists two peaks.

## Rules that must always hold
1. My sample is never injected until the column has settled in the starting blend.
2. The pump never pushes against a column that takes more than 1 bar over my limit, and never faults on one that takes more than 1 bar under it. Too much pressure stops it, and it stays stopped until someone resets the fault.
3. No tube overflows its own capacity.
4. What's in a tube is the very liquid that gave the detector readings listed for it, even if the flow or the rack changed on the way.
5. A tube holds one peak only, and no part of a peak goes to waste. A pause, a fault or a full rack makes the run wait for me. These are the exceptions:
   - A rack of 0 tubes collects nothing.
   - A front that reached the valve before its peak was recognized is `missed`. It went to waste, or into tubes of the peak before, which are then `mixed`.
   - What's still in the line when I abort a run goes to waste.
   - A run collects only what passes the detector during its readings. So a peak is `cut` if it began before the injection, even if it's recognized late, or if it outlasts a `STOP`, an abort or the wait of 120 min. An ingredient that hasn't begun to come out by the last reading isn't waited for.
   - Any part of an ingredient may stay on the column with no mark, even if the rest has come out.
   - Rule 6 comes first, so part of a slow peak, or all of a low one, may be taken for drift and go to waste with no mark. Slow peaks may also be merged into one.
6. A drifting baseline is never taken for a peak. Drift in a pause, however long, neither makes a peak nor hides one.
7. A run that I let finish never ends while a peak is in the detector, or before the final blend has got there, unless it has waited 120 min. It may end during an ingredient that's taken for drift.
8. A tube without `mixed` has nothing of any peak but the one listed for it, as the instrument has divided them so far. A tube is marked only once the later peak is recognized.
9. No liquid moves in a pause, and nothing falls into a rack that's been taken away.
10. A reading keeps the signal and the baseline that it was taken with, whatever I zero later.
11. Zeroing changes no peak or tube.
12. At a steady flow, one ingredient doesn't become several peaks before a straight gradient's last point, unless part of it is taken for drift. For one that an earlier run left on the column, see the open questions.
13. A peak that's in the detector at an injection keeps its height through any number of stops, and is marked as cut even if it's recognized late.

## Other rules
- The protocol, the column's size and the solvents are made up, and match no real instrument.
- The column has settled once three column volumes of the starting blend have been pumped with no other blend between them.
- A step is pumped whole or not at all. So one that needs two tubes pauses a run that has one left, and a rack of 1 tube may be too few to go on with. A larger rack, or a lower flow, gets past it.
- The step that pauses a run for a rack leaves no reading, and it meets other noise when it's tried again. So if it was the one to recognize a peak, the run may pause with no such peak listed yet, or go a step further after `RESUME`.
- A pause keeps the reason that began it. A limit that's lowered in a pause is a fault only at the first step after `RESUME`.
- The rest of a peak's reading goes to the new rack even if its start went to waste over a rack of 0 tubes. `TRACE` then says `waste`, and the tube lists it.
- Each injection replaces the last run's results, whether or not anyone has read them. Nothing survives a restart.
- A rack that's set in a pause stays set for later runs, even one of 0 tubes.
- A peak reaches out to where it's a fifth of the threshold above the baseline.
- Two peaks that overlap are divided at the valley, if the height above the baseline falls and rises again by the threshold, and the signal itself has also fallen there by the threshold. That fall is from the peak's highest signal, with no zero taken off and without the lamp's drift in pauses. Otherwise they're one peak.
- One ingredient may be two peaks, if the blend starts to climb just after its apex and speeds up its tail. `GRADIENT 0:50 16.2:50 21.2:100` splits `INJECT 10000:75`. A low peak is also split if a steep ramp reaches the detector with it, since its middle is then taken for drift. Both parts are collected.
- No tube starts at a mere rise, since that would use up the rack on what's under the threshold. So a peak that's recognized late begins with the first reading that's still in the line. What had passed the valve stays with the waste, or with the peak before, and is reported as `missed`. A `pending` reading's peak may still change.
- A rise that drift could explain (0.4 mAU a minute, and 0.5 mAU for each 1% of blend) is taken as baseline. So areas are low: by about 2% in README.md's session, and by half or more for a slow, low peak.
- A tube gets whole readings, so it may be left up to one reading short of full. Only an abort or a change of rack leaves part of a reading in a tube. `TRACE` says where the reading's start went.
- The 8 mL of the final blend that a run waits for include what was pumped before the injection. So a run at one blend ends with its gradient, however short, if the detector is clear then.
- After the last reading, the pump holds its blend until the line has drained, and then goes back to the starting blend.
- An ingredient that a run doesn't wash out stays on the column, and may come out in a later run, or go to waste between runs. The column has room for 64 at once.
- The baseline is followed between runs too, so an ingredient that's in the detector at an injection is the new run's first peak.
- Whenever the pump stands, in a pause or between runs, the baseline follows the detector's reference beam, which shows the lamp's drift without noise. So a peak loses no height, however often it's stopped.
- The column starts full of strong solvent, and unsettled. Stopping the pump doesn't unsettle it.
- The pressure is that of all the liquid in the column as a step begins, to within 1 bar. `STATUS` shows the latest step's.
- A new flow or pressure limit takes effect at the next tick.
- `STOP` with no run, and `RESET` with no fault, do nothing and reply `OK`.
- `ADVANCE` is one step, and other clients wait for it. The longest takes about a quarter of a second.
- A client that's silent for 12 hours, or takes 30 seconds over one line, is disconnected. The instrument carries on.
