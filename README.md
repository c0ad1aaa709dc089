# loopflow

loopflow is a command for engineers who check water networks. You give it a file of junctions,
reservoirs, pipes, pumps and valves, and it works out the flow in every link and the pressure at
every junction. It can also compare scenarios, such as a night and a fire, and rank the harm that
closing each link would do.

It solves by damped Newton iteration, and says "converged" only when the flows that it prints meet
your tolerances. Otherwise it says that it failed, and names the worst offenders.

## An example
This is examples/town.net. A pump lifts water from a well into a loop of pipes, which a water tower
also serves.

    # A pumped town with a water tower. Flows are in L/s, and heads in m.

    #         NAME   LEVEL
    reservoir Well   12
    reservoir Tower  58

    #         NAME    ELEVATION  DEMAND
    junction  Works   10         0
    junction  Mill    18         12
    junction  Square  22         20
    junction  School  30         8

    #     NAME  FROM  TO     FLOW:HEAD ...
    pump  Lift  Well  Works  0:64 30:59 60:46 80:30

    #     NAME   FROM    TO      COEFFICIENT  EXPONENT
    pipe  Main   Works   Mill    0.0012       1.852
    pipe  High   Mill    Square  0.004        1.852
    pipe  Back   School  Mill    0.009        1.852
    pipe  Cross  Square  School  0.02         1.852
    pipe  Riser  Tower   School  0.003        1.852

    #      NAME    FROM   TO      STATE
    valve  Bypass  Works  Square  closed

    #         NAME   FACTOR
    scenario  night  0.25
    scenario  fire   1.5

    #       SCENARIO  JUNCTION  DEMAND
    demand  fire      School    70

From the project's folder, build the program and solve that file:

    stet release -o out/loopflow
    out/loopflow solve examples/town.net

It prints this report:

    Scenario base converged after 4 iterations. Recomputed from the flows as printed:
      every junction balances to within 8.66e-14 (tolerance 1e-06)
      every loop and path between reservoirs closes to within 1.37e-08 (tolerance 0.001)

    kind   link    from    to             flow  head loss
    pump   Lift    Well    Works    51.6180544    -49.632
    pipe   Main    Works   Mill     51.6180544      1.784
    pipe   High    Mill    Square   23.4022154      1.374
    pipe   Back    School  Mill    -16.2158390     -1.567
    pipe   Cross   Square  School    3.4022154      0.193
    pipe   Riser   Tower   School  -11.6180544     -0.282
    valve  Bypass  Works   Square    0.0000000     closed

    kind       node    elevation  demand    head  pressure
    reservoir  Well            -       -  12.000         -
    reservoir  Tower           -       -  58.000         -
    junction   Works          10       0  61.632    51.632
    junction   Mill           18      12  59.849    41.849
    junction   Square         22      20  58.475    36.475
    junction   School         30       8  58.282    28.282

The first three lines are the verdict, which says how closely the printed flows meet the tolerances.
A negative flow runs from `to` to `from`, so Riser is filling the tower. A pump's loss is negative
because it gains head. A junction's head is its elevation plus its pressure, and here School has the
lowest pressure.

## Commands and options
`solve` works out one scenario, `compare` sets several side by side, and `outages` closes links one
at a time.

    out/loopflow solve examples/town.net --scenario fire    # with other demands
    out/loopflow compare examples/town.net                  # all scenarios, side by side
    out/loopflow compare examples/town.net night fire       # just these
    out/loopflow outages examples/town.net                  # close each link in turn, worst first
    out/loopflow outages examples/town.net Main Lift --scenario fire   # just these, in a fire
    out/loopflow solve examples/town.net --trace --max-iterations 1    # its steps, and a failure

| Option | Default | What it sets |
|-|-|-|
| `--flow-tolerance` | 1e-6 | how far a junction may be out of balance |
| `--head-tolerance` | 0.001 | how far a loop, or a path between reservoirs, may miss |
| `--flow-places` | 7, at that flow tolerance | decimal places for flows, from 0 to 20, or more if the tolerances need it |
| `--max-iterations` | 200 | how many Newton steps it may take |
| `--trace` | | whether to list each step's length and the error that it left |

It exits with 1 if a scenario or an outage failed, or else 3 if anything is cut off from every
reservoir, or else 0. It exits with 2 for a bad file or option, and 4 if the output couldn't be
written.

## The file
Lines may come in any order, `#` begins a comment, and `-` as the file reads standard input. Use any
units, with one for all flows and one for all heights. Pressure is given as a height of water.

    reservoir NAME LEVEL
    junction  NAME ELEVATION DEMAND
    pipe      NAME FROM TO COEFFICIENT EXPONENT
    pump      NAME FROM TO FLOW:HEAD FLOW:HEAD ...
    valve     NAME FROM TO open|closed
    scenario  NAME FACTOR
    demand    SCENARIO JUNCTION DEMAND
    close     SCENARIO LINK
    open      SCENARIO VALVE
    level     SCENARIO RESERVOIR LEVEL

- A flow is positive from FROM to TO. A negative demand feeds water in.
- A pipe loses COEFFICIENT × |flow|^EXPONENT of head, in the direction of its flow.
- A pump gains head from FROM to TO, along straight lines between its points, which go in order of
  rising flow. Beyond its table, the end segment is continued, with a warning.
- Every pump has a check valve. It either runs on its table, at a flow of zero or more, or is
  `stopped`, with a warning. A stopped pump carries nothing, and its lift, the head at TO less the
  head at FROM, is at least its shutoff head, which is its head at zero flow. Each scenario has its
  own stopped pumps.
- Stopped pumps can leave heads open, as between two in series. Any heads that keep those rules will
  do there, and it shows one choice, in which one of the pumps runs at no flow.
- If a pump's head rises with its flow anywhere, there may be several answers, and it warns of that.
  It prefers the one with every pump beyond its hump, where the table falls from its last rise,
  apart from those whose lifts are above their peaks, which stop.
- An open valve loses no head, and a closed one carries no flow.
- The scenario `base` has the junctions' own demands. Any other multiplies them by its FACTOR, apart
  from those that its `demand` lines set.
- `close` shuts a pipe, pump or valve in that scenario, `open` opens a valve, and `level` sets a
  reservoir's level. A closed link keeps its kind in the report, but is otherwise a closed valve. A
  scenario can set each link and each reservoir once.

## Sections that are cut off
If the file as written has junctions with no open route to a reservoir, they're listed, and nothing
is solved. If only a scenario cuts them off, they're left out, and the rest is solved:

    Scenario burst cuts off 1 section, and leaves a demand of 7 unserved.
      2 junctions: Farm, Barn (shut in by Lane)
    The rest of scenario burst converged after ...

The unserved demand is the sum of their positive demands. They and the open links between them show
`cut off`, and get no flows, heads or warnings. A comparison's total demand still counts them. Its
lowest pressure leaves them out, and its largest change leaves out any that either scenario cuts
off.

## Junctions that are unfed
A junction that isn't cut off is *unfed* if no route of open links leads to it from a reservoir, or
from a junction whose demand in that scenario is negative, itself included. A route takes pumps only
forward, stopped or not. A pump's inlet is unfed once its suction pipe is closed, for example.

Its head shows as `-`, and its pressure as `unfed`. The lowest pressure, the largest change and the
warning of negative pressure leave it out. It isn't counted as cut off, and doesn't change the
links' rows or the exit code.

## Outages
`outages FILE [LINK...] [--scenario NAME]` closes each named link in turn, on top of that scenario.
With no names, it takes every link that the scenario leaves open. A link that's unknown, repeated or
already closed is a bad option.

It prints the scenario's own verdict, and stops if that failed. `--trace` shows only that run. A
table follows, with each outage's junctions cut off, unserved demand, lowest pressure and largest
change. The first two include what the scenario itself cuts off. If an outage fails because water
would have to run backward, its unserved demand also counts the least that must go short with every
pump forward. Water that a zone can't get rid of adds nothing.

Failed outages come first, then larger unserved demand, then lower lowest pressure, with `-` lowest.
Numbers are compared as printed, and ties keep the file's order.

After the table comes a warning for each pump that an outage drives outside its table, unless the
scenario's own verdict has that warning already. Last comes each failed outage's verdict.

    Warning: without A, pump B runs outside its table (0 to 20), so its head is extrapolated.

## What "converged" means
The flows are printed, read back and checked. They get as many decimal places as it takes to pass,
and to keep the rounding from moving any pressure by more than a tenth of the head tolerance.
Every junction has to balance within the flow tolerance. Heads are then worked out from those flows,
and the gaps between each open link's loss and the drop across it have to *add up* to no more than
the head tolerance. A stopped pump counts as a closed valve, but adds any shortfall in its lift.
That sum bounds the miss around every possible loop and along every path between reservoirs, if it
has no stopped pump. Both tests allow for rounding, so a tolerance that's too tight for the
arithmetic fails.

`--flow-places N` sets the number of places that's tried first, which is otherwise one more than the
flow tolerance's. You get N if the flows pass at N, and otherwise the fewest above N that pass. It
never prints flows that miss the tolerances. Each scenario gets its own number of places. The option
never changes what converges, which pumps stop or the exit code.

**To get short flows, a real network usually needs both tolerances loosened.** Flows that are
rounded to 2 places can leave a junction out by 0.01 or more, and they move the heads too. So try
`--flow-places 2 --flow-tolerance 0.02 --head-tolerance 0.1`. The town's pump then shows 51.62,
where `--flow-places 2` alone gives 51.618.

The tolerances don't say how accurate each flow is. In a loop that loses almost no head, flows that
are well off can still close it, however many decimal places they're given.

A failure names the worst junctions, loops and paths, and prints no flows. If junctions could only
balance by running pumps backward, it names those pumps, and the junctions that go short or can't
get rid of their water.

## How it searches
If a table has a hump, or the iteration stops gaining, it also searches for better flows to start
from. To find which pumps stop, it makes a run for each set of them that it tries. A scenario gets
up to three such attempts. If any table has a hump or a level stretch, a hasty one goes first, which
drops runs that gain little. A patient one is next, and if that fails in a way that a bad first
guess could explain, a cautious one is last. `--max-iterations` limits each search for a start and
each run. `--trace` and the count of iterations show only the run that gave the result.

## What is proved
These statements are proved, within the bounds that each gives. They say that a converged answer
meets its tolerances, and not that an answer will be found.

The proofs are in double-precision arithmetic, for networks of any size. They begin with the
network, scenarios and options as they were read, and end with the flows, heads and verdict for what
isn't cut off. Turning heads into pressures, rounding both for print and writing the report are only
tested. The numbers in parentheses are those of the rules in NOTES.md.

The program checks these rules on every run, and it's proved that no answer is called converged
unless it keeps them:
- (1) The flows, read back from their decimal text, balance every junction within the flow
  tolerance. Closed links and stopped pumps carry nothing.
- (2) Reservoirs keep their levels, and the links' gaps add up to no more than the head tolerance.
  So the head changes cancel around every loop, and match the difference in level along every path
  between reservoirs, within that tolerance. That last step is proved for head tolerances from 1e-15
  to 1e6, and for loops and paths with no closed link, stopped pump or repeated link.
- (8) No pump runs backward, and no stopped pump's lift is below its shutoff head by more than the
  head tolerance.
- Rounding the flows for print moves no head by more than a tenth of the head tolerance.

These are proved of the code itself:
- The losses follow the formulas above. A pipe's loss reverses with its flow. Between two points of
  its table, a pump's gain stays between their heads, to within 1e-9, if the heads are up to 1e4 in
  size, and the flows are up to 1e9 and at least 1e-9 apart.
- (3) A failure names at least one offender. It names up to five junctions and five links, worst
  first, and they're the ones that were furthest out for the flows that it ended with. If water
  would have to run backward, it's only proved that a junction is named.
- If any scenario or outage that's solved fails, the whole run counts as failed. Turning that into
  exit code 1 is only tested.
- (4) A junction is called cut off just when no route of open links joins it to a reservoir. Here a
  pump counts as a route in both directions. Each section is one whole connected part, and is found
  before the solve. That holds for the file as written, and for each scenario and outage.
- (4) A junction that's cut off gets no head. Any other gets one just when a route leads to it from
  a reservoir or a negative demand, with pumps only forward. The lowest pressure is never at one
  that's unfed. That the tables, the largest change and the warning follow this is only tested.
- (5) In the run that's reported, each Newton step leaves a smaller error than the last, and there
  are no more steps than you allowed. The error is the sum of the gaps at the links that close the
  solver's own loops. The last step's flows are the result, with any backward flow through a pump
  taken as zero.
- (7) In every command, a scenario's flows, heads and verdict are those of solving one network
  alone. That network is yours, with the scenario's demands, levels, open valves and closed links,
  and without the cut-off junctions or any link that touches them. The rules above are checked on
  that same network.
- Each link that's chosen for an outage gets one entry in the ranking, made from such a solve of the
  scenario with that link closed too.
- (9) A solve with `--flow-places` has the same unrounded flows and stopped pumps as one without,
  and converges just when that does.

## What is only tested
These are tried on examples and on random networks, but aren't proved.
- A converged report also holds in exact arithmetic, with the file's numbers and the printed flows
  taken as decimals. test/exact.py walks every loop in 60 digits, at tight tolerances. The proofs
  take the standard library's `pow` and its reading of numbers as they are.
- (6) It converges with zero and reversed flows, pumps, valves anywhere, several reservoirs,
  coefficients of 0 or next to it, and exponents from 0.3 to 3. A separate model says which random
  networks have a solution, and walks every loop in the reports of the small ones.
- The heads are the right ones. Networks are built backward from known heads, with pump tables that
  fall, have level stretches or have humps, and those heads have to come out. In some, most links
  are pumps and many of them are stopped, and those have to be found.
- It says that water would have to run backward just when that's so, and counts the demand that then
  goes short in an outage. Both are tested at the default tolerance, against a model that tries
  every part of a network. Which pumps and junctions it names is tested on examples.
- (3) A named link's loop or path is a real one, its miss is the one that's printed, and a failure
  prints no flows. (4) Each section is listed once, with its closed links. (5) Each gap in the error
  equals the miss around a real loop or path.
- (7) The reports put each number on the right row. Random scenarios and outages are checked against
  the reports of files that a separate model edits to match. So are the unserved demands, lowest
  pressures and largest changes, which links get outages, and the outages' order. (10) So are the
  outages' warnings of pumps outside their tables.
- (7) A comparison agrees, cell by cell, with each scenario's own report.
- Flows get the places that `--flow-places` asks for when those are enough, and otherwise the fewest
  that are. (9) The exit code is the same with it as without.
- The file and the options are read as described above, and a scenario's demands, the tables, the
  warnings and the exit codes come out as described.

## Limits
An answer that converged can still mislead you:
- A loose flow tolerance can move a pressure far beyond the head tolerance, since a flow that's too
  small to count can lose much head in a thin pipe. It can also round an outage's unserved demand to
  0, and so change that outage's rank.
- A pressure that stopped pumps leave open depends on the order of the file's lines. Between two
  such pumps in series, it can be -20 in one order and 20 in the other. The report doesn't say that
  it's just one choice.
- A humped pump can be shown at an unstable flow, where its head rises faster than the network's
  loss. A real pump wouldn't stay there. The only warning is that there may be several solutions.
- A file that's cut short is often solved without a word, since the format has no last line to miss.

There's one known fault. With two pumps leading out, a zone that lacks 0.15 converges at
`--flow-tolerance 0.1`, because each of its junctions is within the tolerance. NOTES.md says that it
fails, as it does with one pump.

It can fail on a network that has an answer, and then it says so:
- It may fail if a table has a hump, and there's no answer in which each such pump is either beyond
  its hump or stopped above its peak. Of 10,000 solvable networks with many humped pumps, working
  anywhere on their tables, 607 failed. Where it does converge, it may show a pump stopped that
  could also run.
- It may fail if exponents are far below 1. Of 10,000 random networks of 40 junctions, with a third
  of their pipes at that exponent, none failed at 0.5 or 0.3, two at 0.25 and 74 at 0.1.
- It fails if rounding could hide a miss, as it can with flows over about 1e9 at the default
  tolerance, or with a pump's table that's all but vertical.

It can be slow to fail. An open bypass around a pump whose table ends level leaves no answer, and on
40,000 junctions it takes minutes to say so. Other large networks with no answer can take as long,
if a table has a hump or a level stretch.

## Speed
These times were measured, and will vary with the machine.

| Job | Tables that fall, or no pumps | Tables that have a hump or begin level |
|-|-|-|
| Solve a square grid of 40,000 junctions | 2 seconds | |
| The same, with one pump that stops | 3 seconds | 5 to 7 seconds |
| The same, with 200 pumps, most of which stop | 10 seconds | 15 to 17 seconds |
| Solve a square grid of 500,000 junctions | 2 minutes | |
| Rank the outages of a grid of 1,000 links | 5 seconds | |
| The same, with one pump that stops | 8 seconds | 15 seconds |
| The same, with ten pumps | 12 seconds | 20 seconds |

Each outage is a whole solve. Those 1,000 need under 3 MB where one solve needs 2, plus the text of
any warnings and failures.

test/pumps.py checks that tables with humps or level stretches take at most three times as long as
falling ones. They can take longer if there's no preferred answer, and some pump has to work short
of its hump or stop below its peak. That took 4 to 6 times as long in one test, and it can be worse.

## Working on it
Run `stet prove --thorough` and then `stet test --thorough --scripts` to check a change. NOTES.md
has the rules that it has to keep.

The commands are in src/main.stet, and their tests are in src/commands/, by topic. Each scenario
goes through src/study.stet to src/solver.stet, whose three attempts are set out in
src/methods.stet. The formulas in src/laws.stet, the other spec functions, src/model.tests and the
scripts in test/ repeat some of the program's work on purpose, so keep them independent of it.
