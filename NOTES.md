# Notes

## Open questions
None.

## Rules that must always hold
1. If it says "converged", the flows as printed balance at every junction that isn't cut off, within
   the flow tolerance, and a closed link or a stopped pump carries nothing.
2. If it says "converged", the flows as printed make the head changes cancel around every loop, and
   match the level difference along every path between reservoirs, within the head tolerance. That
   means every one that isn't cut off and has no stopped pump, and not only those that the solver
   chose to work with.
3. Otherwise it says that it failed, names the worst offenders, and prints no flows or pressures
   that I could mistake for an answer.
4. Just the junctions with no open route to a reservoir are called cut off, and they're found before
   that solve. I'm told which they are, except that an outage that converges gives only a count. A
   junction that's cut off or unfed never shows a head or a pressure, and a converged answer leaves
   out no other.
5. No step of the iteration makes the error worse. The search for a place to start isn't a step.
6. A pipe with no flow, or with flow against the way I drew it, doesn't stop it from converging.
   That holds for exponents from 0.3 to 3.
7. A scenario's or outage's verdict, flows and pressures are exactly those of a file edited to
   match, with closed links made closed valves, and cut-off sections deleted with every link that
   touches them. So they're the same alone as in a comparison, and no other scenario or outage
   changes them.
8. If it says "converged", no pump runs backward, and no stopped pump's lift is below its shutoff
   head by more than the head tolerance.
9. `--flow-places` never changes whether a scenario or an outage converges, which pumps stop, or the
   exit code.
10. An outage never shows pressures that rest on a pump outside its table, unless the report warns
    of that pump.

## Other rules
The file:
- A line ends with LF, CR LF or CR.
- Names are single words, and their case matters. Junctions and reservoirs share one set of names,
  and pipes, pumps and valves share another.
- Any exponent above 0 is accepted, and no other. A coefficient or a factor can't be negative, a
  pump needs two points or more, and a link can't join a node to itself.
- A scenario's factor also scales negative demands.
- `base` has no `scenario` line, so no `close`, `open` or `level` line can change it. Setting a link
  or a reservoir twice is an error even if both lines agree.

Solving:
- A scenario with no humps that has an answer converges, within the limits in README.md.
- A pump that alone holds up a zone with no demand is shown running at no flow. Elsewhere, one whose
  lift is within the head tolerance of its shutoff head may be shown either way.
- A stopped pump counts as a closed valve in the count of iterations. But it makes no section cut
  off, and it has an outage, as does an open link in a cut-off section.
- Pumps that share a level stretch can split their flow in many ways, and get no warning.
- If open valves, pipes with a coefficient of 0 or pumps with a level table form a loop, or a path
  between reservoirs, one of them is given no flow. If the heads along it don't match, the run
  fails.

Verdicts and warnings:
- Each gap and imbalance includes what rounding could hide, so an exact answer still shows a tiny
  one. That allowance grows with the steepness of a link's curve.
- The loops and paths that a failure names are the worst of the solver's own, and a larger loop
  that's made from several of them may miss by more. If only the sum of the gaps is over the head
  tolerance, the largest are named. One of them may be a stopped pump whose lift is too low.
- A failure for backward flow names the pumps around the junctions that can't balance, and any in
  series behind those, but none that leads to a dead end. It takes 0 iterations. What a zone lacks
  is shared among its junctions by their demands, and it fails if that's over the flow tolerance in
  all, even if no one share is.
- A warning doesn't change the exit code. There's one for a stopped pump, a running pump outside its
  table, a pump whose head rises with its flow, a negative pressure, and a route with no resistance.
  An outage that converges shows only those of pumps outside their tables.
- Verdicts, warnings and cut-off sections go to standard output. Only a bad file or option, or lost
  output, goes to standard error.

What's cut off or unfed:
- A section is cut off even if it has no demand, or only feeds water in. One that's cut off in the
  file as written stops the whole solve, even if the scenario opens a valve to it. A bad option is
  reported ahead of that.
- A closed link is shown closed even inside a cut-off section, with as many decimal places as the
  other flows.
- A stopped pump beside an unfed junction is still warned of with a lift. A demand at an unfed
  junction that's within the flow tolerance isn't counted as unserved.
- A verdict's unserved demand counts only what's cut off. So does the row of an outage that fails
  for any reason but backward flow.

Numbers and tables:
- There's no warning if flows get more decimal places than were asked for. If 20 aren't enough,
  they're printed in full.
- The verdict's figures, losses, heads and warnings come from the flows as rounded, in `outages`
  too. So `--flow-places` can change the figures, a pressure's last digit, a warning that's on the
  edge, and the order of outages that all but tie.
- Heads and pressures are printed to the head tolerance's decimal place. A comparison's total
  demand is rounded to the flow tolerance's, and has no trailing zeros. Either is from 0 to 20.
- A comparison measures changes from its first scenario. One that fails shows "failed" in place of
  its numbers, and the others are still shown.
- With no open links, the table of outages has only its heading.
