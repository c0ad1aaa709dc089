# Notes

## Open questions
- **Do pumps have check valves?** The spec names none, so a pump that can't make the lift runs
  backward. Outside its table, its first or last segment is continued in a straight line, and the
  report warns of it. A pump with a real check valve would stop instead.
- **What should a pump with a hump do when it can't work beyond it?** It may be shown on the rising
  part of its table, or running backward along that part's continuation, or the run may fail. One
  such pump does the same to any others with humps. Each is warned of. A check valve would stop the
  pump, or such tables could be refused.
- **Should the flows be accurate as well as balanced?** The spec only asks that loops close, and the
  iteration stops at a millionth of the head tolerance. In a loop that loses less head than that, a
  flow can be 20% off. It could go on until the flows change by less than the flow tolerance.
- **Should it warn when pumps share a level stretch?** Side by side at the same head, they can split
  their flow in many ways. One is shown, and there's no warning of that.
- **Should the rest be solved when a section is cut off?** Nothing is solved, even if the section
  has no demand, since its pressures are undefined and every junction is owed one.
- **Does an open valve lose head?** The spec gives valves no coefficient, so it loses none. To give
  one a loss, put a pipe in series with it.
- **Should exponents far below 1 be refused?** The spec sets no limit, so any above 0 is accepted.
  At about 0.25 and below, a few solvable networks fail, and say so. Such a pipe loses much of its
  head at almost no flow, so rule 6 may not always hold for it.

## Rules that must always hold
1. If it says "converged", the flows as printed balance at every junction, within the flow
   tolerance, and a closed valve carries nothing.
2. If it says "converged", the flows as printed make the head changes cancel around every loop, and
   match the level difference along every path between reservoirs, within the head tolerance. That
   means every one, and not only those that the solver chose to work with.
3. Otherwise it says that it failed, names the worst offenders, and prints no flows or pressures
   that I could mistake for an answer.
4. If part of my network is cut off from every reservoir, I'm told which part, before any solving.
5. No step of the iteration makes the error worse. The search for a place to start isn't a step.
6. A pipe with no flow, or with flow against the way I drew it, doesn't stop it from converging.
7. A scenario's answer is the same whether I solve it alone or compare it with others.

## Other rules
- The head tolerance applies to the sum of all the links' gaps, so a run can fail although no one
  loop misses by that much. The largest gaps are then named.
- Each gap and imbalance includes what rounding could hide, so an exact answer still shows a tiny
  one. That allowance grows with the steepness of a link's curve.
- A failure names at most five junctions, and five loops or paths. Those are the worst of the
  solver's own loops, and a larger loop that's made from several of them may miss by more.
- The error in rule 5 and in `--trace` is the sum of the misses around the solver's own loops.
- Verdicts, warnings and cut-off sections go to standard output. Only a bad file or option, or lost
  output, goes to standard error.
- A warning doesn't change the exit code. There's one for a pump outside its table, a pump whose
  head rises with its flow, a negative pressure, and a route with no resistance.
- If open valves, pipes with a coefficient of 0 or pumps with a level table form a loop, or a path
  between reservoirs, one of them is given no flow. If the heads along it don't match, the run fails.
- A coefficient can't be negative, an exponent has to be above 0, a pump needs two points or more,
  a factor can't be negative, and a link can't join a node to itself.
- A scenario's factor also scales negative demands.
- A line ends with LF, CR LF or CR.
- Names are single words, and their case matters. Junctions and reservoirs share one set of names,
  and pipes, pumps and valves share another.
- Heads and pressures are printed to the head tolerance's decimal place.
- A comparison measures changes from its first scenario. One that fails shows "failed" in place of
  its numbers, and the others are still shown.
