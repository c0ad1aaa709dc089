# loopflow

Solves the flow in every pipe and the pressure at every junction of a looped water network, by
damped Newton iteration. It says "converged" only when the flows that it prints meet the tolerances.

Build it with `stet release -o out/loopflow`, and then:

    out/loopflow solve examples/town.net                    # every flow and pressure
    out/loopflow solve examples/town.net --scenario fire    # with other demands
    out/loopflow compare examples/town.net                  # all scenarios, side by side
    out/loopflow compare examples/town.net night fire       # just these
    out/loopflow solve examples/town.net --trace --max-iterations 1    # its steps, and a failure

| Option | Default | |
|-|-|-|
| `--flow-tolerance` | 1e-6 | how far a junction may be out of balance |
| `--head-tolerance` | 0.001 | how far a loop, or a path between reservoirs, may miss |
| `--max-iterations` | 200 | how many Newton steps it may take |
| `--trace` | | list each step's length and the error that it left |

It exits with 0 if every scenario converged, 1 if one failed, 2 for a bad file or option, 3 if a
section is cut off from every reservoir, and 4 if the output couldn't be written.

## The file
Lines may come in any order, `#` begins a comment, and `-` as the file reads standard input. Use any
units, with one for all flows and one for all heights. Pressure is given as a height of water.

    reservoir NAME LEVEL
    junction  NAME ELEVATION DEMAND
    pipe      NAME FROM TO COEFFICIENT EXPONENT
    pump      NAME FROM TO FLOW:HEAD FLOW:HEAD ...
    valve     NAME FROM TO open|closed
    scenario  NAME FACTOR
    demand    SCENARIO JUNCTION DEMAND

- A flow is positive from FROM to TO. A negative demand feeds water in.
- A pipe loses COEFFICIENT × |flow|^EXPONENT of head, in the direction of its flow.
- A pump gains head from FROM to TO, along straight lines between its points, which go in order of
  rising flow. Beyond its table, the end segment is continued, with a warning. It has no check valve.
- An open valve loses no head, and a closed one carries no flow.
- The scenario `base` has the junctions' own demands. Any other multiplies them by its FACTOR, apart
  from those that its `demand` lines set.

## What "converged" means
The flows are printed, read back and checked, and they get as many decimal places as that takes.
Every junction has to balance within the flow tolerance. Heads are then worked out from those flows,
and the gaps between each open link's loss and the drop across it have to *add up* to no more than
the head tolerance. That sum bounds the miss around every possible loop and along every path between
reservoirs. Both tests allow for rounding, so a tolerance that's too tight for the arithmetic fails.

A failure names the worst junctions, loops and paths, and prints no flows.

## How far you can trust it
**Proved,** in double-precision arithmetic:
- A solution is accepted only if its flows, read back from their decimal text, balance every
  junction within the flow tolerance, and leave every closed valve dry.
- It's accepted only if reservoirs keep their levels, and the links' gaps add up to no more than the
  head tolerance. So no one link's gap exceeds it either.
- Those two hold because the answer is checked on every run. What's proved is that the check tests
  them and can't be skipped, and not that an answer is found.
- Each Newton step leaves a smaller error than the last, by the solver's own measure, and there are
  no more steps than you allowed.
- Nothing is solved until the search for cut-off sections has passed. That search is only tested.

**Only tested:**
- That the sum bounds every loop and path. A separate model reads the reports for small random
  networks, and walks them all.
- The pipe and pump formulas, which the check shares with the solver, and the allowance for rounding.
- That it converges, with zero and reversed flows, pumps, valves and several reservoirs. It can fail
  on a solvable network if a pump's head rises with its flow, which it warns of, or very rarely if
  tables are shaped like staircases.
- Reading the file, the tables and exit codes, the offenders, the warnings and the comparisons.
- Size. A square grid of 40,000 junctions takes about 2 seconds, and one of 500,000 about 2 minutes.
