# Notes

## Open questions
None.

## Rules that must always hold
1. If it says "converged", the flows as printed balance at every junction that isn't cut off, within
   the flow tolerance, and a closed link or a stopped pump carries nothing.
2. If it says "converged", the flows as printed make the head changes cancel around every loop, and
   match the level difference along every path between reservoirs, within the head tolerance. That
   means every one that isn't cut off and has no stopped pump, and not only those that the solver
   chose to work with.
3. Otherwise it says that it failed, names the worst offenders, and prints no flows or pressures
   that I could mistake for an answer.
4. If part of my network is cut off from every reservoir, I'm told which part. Just the junctions
   with no open route to a reservoir are called cut off. They're found before that solve, and never
   get a head or a pressure.
5. No step of the iteration makes the error worse. The search for a place to start isn't a step.
6. A pipe with no flow, or with flow against the way I drew it, doesn't stop it from converging.
   That holds for exponents from 0.3 to 3.
7. A scenario's answer is the same whether I solve it alone or compare it with others. No other
   scenario or outage changes it, or an outage's.
8. If it says "converged", no pump runs backward, and no stopped pump's lift is below its shutoff
   head by more than the head tolerance.
9. A scenario's or outage's verdict, flows and pressures are exactly those of a file edited to
   match, with closed links made closed valves, and cut-off sections deleted with every link that
   touches them.
10. `--flow-places` never changes whether a scenario or an outage converges, which pumps stop, or
    the exit code.
11. An outage never shows pressures that rest on a pump outside its table, unless the report warns
    of that pump.
12. An unfed junction never shows a head or a pressure, and a converged answer leaves out no other
    junction unless it's cut off.
13. A change to the solver keeps converging whatever converged before, no slower, and keeps finding
    the preferred answer for humped pumps.

## Other rules
- In the verdict's figures and its count of iterations, a stopped pump counts as a closed valve,
  except that any shortfall of its lift below its shutoff head is one of the gaps.
- A pump that alone holds up a zone with no demand is shown running at no flow. Elsewhere, one whose
  lift is within the head tolerance of its shutoff head may be shown either way.
- A failure for backward flow names the pumps around the junctions that can't balance, and any in
  series behind those, but none that leads to a dead end. It takes 0 iterations. What a zone lacks
  is shared among its junctions by their demands, and it fails if that's over the flow tolerance in
  all, even if no one share is.
- Any other failure may name a stopped pump whose lift is too low.
- Stopped pumps don't make a section cut off, or a junction unfed.
- An unfed junction's links keep their flows and losses, and a stopped pump beside it is still
  warned of with a lift. A demand there that's within the flow tolerance isn't counted as unserved.
- A scenario with no humps that has an answer converges, within the limits in README.md.
- The head tolerance applies to the sum of all the links' gaps, so a run can fail although no one
  loop misses by that much. The largest gaps are then named.
- Each gap and imbalance includes what rounding could hide, so an exact answer still shows a tiny
  one. That allowance grows with the steepness of a link's curve.
- A failure names at most five junctions, and five loops or paths. Those are the worst of the
  solver's own loops, and a larger loop that's made from several of them may miss by more.
- The error in rule 5 and in `--trace` is the sum of the misses around the solver's own loops.
- Verdicts, warnings and cut-off sections go to standard output. Only a bad file or option, or lost
  output, goes to standard error.
- A warning doesn't change the exit code. There's one for a stopped pump, a running pump outside its
  table, a pump whose head rises with its flow, a negative pressure, and a route with no resistance.
- If open valves, pipes with a coefficient of 0 or pumps with a level table form a loop, or a path
  between reservoirs, one of them is given no flow. If the heads along it don't match, the run
  fails.
- A coefficient can't be negative, an exponent has to be above 0, a pump needs two points or more,
  a factor can't be negative, and a link can't join a node to itself.
- A scenario's factor also scales negative demands.
- A line ends with LF, CR LF or CR.
- Names are single words, and their case matters. Junctions and reservoirs share one set of names,
  and pipes, pumps and valves share another.
- A scenario's flows get the fewest decimal places, from `--flow-places` up, at which they meet the
  tolerances and move no head by more than a tenth of the head tolerance. There's no warning if
  that's more than was asked for. Each scenario has its own number, even in a comparison. If 20
  aren't enough, the flows are printed in full.
- The verdict's figures, losses, heads and warnings come from the flows as rounded, in `outages`
  too. So `--flow-places` can change the figures, a pressure's last digit, a warning that's on the
  edge, and the order of outages that all but tie.
- Heads and pressures are printed to the head tolerance's decimal place. A comparison's total
  demand is rounded to the flow tolerance's, and has no trailing zeros. Either is from 0 to 20.
- A comparison measures changes from its first scenario. One that fails shows "failed" in place of
  its numbers, and the others are still shown.
- A bad option is reported ahead of a file that's cut off as written.
- `base` has no `scenario` line, so no `close`, `open` or `level` line can change it. Setting a link
  or a reservoir twice is an error even if both lines agree.
- A closed link is shown closed even inside a cut-off section, with as many decimal places as the
  other flows. A section with no demand, or that only feeds water in, still counts as cut off.
- A stopped pump, and an open link in a cut-off section, count as open, so each has an outage.
- Failed outages are ranked among themselves by unserved demand, with what goes short behind pumps.
  A failure of any other kind counts only what's cut off, and so does every verdict. Ties keep the
  file's order, whatever order the links were named in.
- With no open links, the table of outages has only its heading.
- An outage that converges shows no warnings but those of pumps outside their tables.

The owner has settled these:
- Flows need only meet the two tolerances, and needn't be accurate beyond that.
- Pumps that share a level stretch can split their flow in many ways, and get no warning.
- A section that's cut off in the file as written stops the whole solve, even if it has no demand,
  or the scenario opens a valve to it.
- An open valve loses no head.
- Any exponent above 0 is accepted.
- `--flow-places` never prints flows that miss the tolerances. Rules 1, 2 and 8 stay, so a scenario
  gets more places than were asked for if it needs them.
