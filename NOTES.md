# Notes

## Open questions
SPEC.md is a brief, so these were decided here. The owner may want them otherwise.
- **Is there a real instrument to match?** None is named, so the protocol, the column's size and the solvents are made up.
- **When has the column settled?** Once three column volumes of the starting blend have been pumped with no other blend between them.
- **Can a run go on after a pressure fault?** No. It ends, its results stay readable, and what was still in the plumbing goes to waste.
- **What happens when the tubes run out?** The run goes on, and the rest goes to waste. The table of peaks says how much.
- **Who changes the rack?** Each injection gets an empty one, and replaces the last run's results. Nothing survives a restart.
- **Who may drive the instrument?** Anyone who can connect. All clients share one instrument.

## Rules that must always hold
1. My sample is never injected until the column has settled in the starting blend.
2. The pump never pushes against more than the pressure limit. Too much pressure stops it, and it stays stopped until someone resets the fault.
3. No tube overflows.
4. What's in a tube is the very liquid that gave the detector readings listed for it, even if the flow changed on the way.
5. A tube holds one peak only, and no part of a peak goes to waste while there's an empty tube.
6. A drifting baseline is never taken for a peak.
