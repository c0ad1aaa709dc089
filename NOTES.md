# Notes

## Open questions
- **Do pumps have check valves?** The spec names none, so a pump that can't make the lift runs
  backward. Outside its table, its first or last segment is continued in a straight line, and the
  report warns of it. A pump with a real check valve would stop instead.
- **Should the rest be solved when a section is cut off?** Nothing is solved, even if the section
  has no demand, since its pressures are undefined and every junction is owed one.
- **Does an open valve lose head?** The spec gives valves no coefficient, so it loses none. To give
  one a loss, put a pipe in series with it.

## Rules that must always hold
1. If it says "converged", the flows as printed balance at every junction, within the flow
   tolerance, and a closed valve carries nothing.
2. If it says "converged", the flows as printed make the head changes cancel around every loop, and
   match the level difference along every path between reservoirs, within the head tolerance. That
   means every one, and not only those that the solver chose to work with.
3. Otherwise it says that it failed, names the worst offenders, and prints no flows or pressures
   that I could mistake for an answer.
4. If part of my network is cut off from every reservoir, I'm told which part, before any solving.
5. No step of the iteration makes the error worse.
6. A pipe with no flow, or with flow against the way I drew it, doesn't stop it from converging.
7. A scenario's answer is the same whether I solve it alone or compare it with others.
