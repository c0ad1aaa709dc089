# Reviews
Each review is as it was written. Since then, bugs 1, 2 and 5 have been mended, and so have the gaps
about an overloaded pump, a closed suction pipe and a dry zone's unserved demand. The owner has
settled the question about `--flow-places`. Bugs 3 and 4 are still open.

## 2027-01-06, of commit 70c8a73
Three bugs were found. No report that was checked said "converged" of flows that miss the
tolerances, and nothing panicked.

**Tried:**
- About 500,000 random networks, against a separate model that says which have an answer and checks
  the printed flows and heads. They had pumps with falling, level and humped tables, open valves,
  zero and negative demands, exponents from 0.3 to 3, and a wide range of units and coefficients.
- 50,000 pairs of runs with and without `--flow-places`, at various tolerances and limits on
  iterations. 6,500 humped networks with a known preferred answer. The outages of 1,600 networks,
  each against a scenario that closes that link.
- Symmetric ladders and grids with idle pipes, a hub of 100,000 junctions, 1,000 pumps in series,
  20,000 scenarios, and grids of up to 40,000 junctions with many pumps.
- Numbers near overflow, odd names, a byte order mark, a file given twice or through a link, a
  report piped back in, a full disk and bad options.

### Bugs, worst first
**1. Humped pumps that stop turn seconds of work into minutes.** Save this as wells.py:

    import sys
    n, drop = int(sys.argv[1]), float(sys.argv[2])
    print("reservoir R 100\nreservoir W 0\npipe S R J0_0 1e-6 1.852")
    for i in range(n):
        for j in range(n):
            print(f"junction J{i}_{j} 0 0.01")
            if i: print(f"pipe V{i}_{j} J{i-1}_{j} J{i}_{j} 0.001 1.852")
            if j: print(f"pipe H{i}_{j} J{i}_{j-1} J{i}_{j} 0.001 1.852")
    for k in range(200):
        h = 60 + k * 7 % 46
        print(f"pump U{k} W J{k % n}_{k * 37 % n} 0:{h + drop:g} 5:{h} 10:{h - 10}")

`python3 wells.py 200 -2 | loopflow solve -` has 40,000 junctions and 200 pumps with a small hump,
of which 161 stop. It converged, but took 223 seconds. It should take seconds: README.md gives about
12 for this size, and excepts only tables that begin level. With falling tables (`200 2`) it took
14, and with the 161 written as closed valves, 3. Tables that begin level (`200 0`) took 237.

Smaller networks show it too. With 900 junctions, `outages` of just V1_0 to V1_19 took 53 seconds
with humps (`30 -2`), and 1 second without (`30 2`).

**2. A small network with no pumps fails, although it has an answer.**

    reservoir R 100
    junction A 0 0
    junction B 0 0
    junction C 0 5
    pipe Main R A 1 1.852
    pipe P A B 1e-7 0.3
    pipe Feed R B 1 0.3
    valve V C A open
    pipe Q C B 1e-7 0.3

P and Q lose next to nothing, so Main should carry 1.2393 and Feed 3.7607. Both then lose 1.488, and
every junction's head is 98.512. NOTES.md says that a scenario with no humps converges if it has an
answer, and none of README.md's limits applies: no exponent is below rule 6's 0.3, and the flows are
small. `solve` exits with 1, even with `--head-tolerance 1`:

    Scenario base FAILED after 0 iterations: no step made the error smaller.
    Heads miss by 4.14 in all (tolerance 0.001). The worst:
      4.14 around the loop from R through Feed, P, Main

It converges with 2e-7 or 1e-8 in place of 1e-7. This is rare: of 25,000 networks of this shape, 33
failed, all with P and Q at an exponent of 0.3, and none at 0.5.

**3. A zone that no water can enter converges, if two pumps lead out of it.** This one is minor.

    reservoir R 50
    junction J 0 0.15
    junction K 0 0
    pipe M J K 0.01 2
    pump P J R 0:20 10:10
    pump Q K R 0:20 10:10

With `solve --flow-tolerance 0.1`, the zone lacks 0.15. NOTES.md says that "it fails if that's over
the flow tolerance in all", and without Q it does fail, and names P. With Q, it exits with 0 and no
warning, and shows a pressure of 30 at J, and 0.07 flowing from K, which nothing feeds. Each
junction is within the tolerance, so rule 1 holds.

### Known gaps, for the owner to decide
README.md or NOTES.md allows each of these, but each could mislead an engineer. A `;` here stands
for a new line.

- **An outage hides an overloaded pump.** For `reservoir W 0; junction J 10 40;
  pump A W J 0:60 20:55; pump B W J 0:60 20:55`, `outages` shows a healthy pressure of 40 without
  either pump, and exits with 0. The other pump then runs at twice the last flow in its table, which
  `solve` would warn of.
- **A pressure that stopped pumps leave open depends on the order of the lines.**
  `reservoir W 0; reservoir T 100; junction J 50 0; pump A W J 0:30 10:20; pump B J T 0:30 10:20`
  gives J a pressure of -20, and warns that it's negative. With the pumps' lines swapped, it gives
  +20. Neither report says that the pressure is just one choice.
- **A humped pump can be shown at an unstable flow.** `reservoir W 0; reservoir T 51;
  junction J 0 0; pump P W J 0:50 20:60 60:30; pipe M J T 0.03 2` gives a flow of 2.32, where the
  pump's head rises faster than the pipe's loss. A real pump would run at 14.34, or stay stopped.
  There's only the general warning of several solutions.
- **A loose flow tolerance can round away unserved demand, and so reorder outages.** For
  `reservoir R 50; junction A 0 10; junction F 0 0.4; pipe P R A 0.01 2; pipe Q R A 0.01 2;
  pipe Lane A F 0.01 2`, Lane ranks worst, with 0.4 unserved. With `--flow-tolerance 1` it ranks
  last, with 0 unserved, though it still shows 1 junction cut off.
- **`--flow-places` often gives more places than were asked for, with no warning.** At 0 places,
  examples/town.net gets 3 in `base` and 4 in `fire`. That's the open question in NOTES.md.

## 2027-01-07, of commit 000ab1c
The code is as it was for the review above, whose bugs are still open. Two more were found, and a
smaller input for its bug 1. Nothing panicked.

**Tried:**
- About 250,000 runs on random networks of up to 1,500 junctions, against a separate model that says
  which have an answer. It didn't check the printed numbers. They had round numbers that tie, pumps
  whose tables stand for check valves, fixed drops and flow limits, exponents from 0.3 to 20, and
  head tolerances from 1e-9 to 20. Apart from bug 5, the solvable ones that failed, of those that I
  read, had huge flows or heads, or all but vertical tables, as README.md allows.
- 60,000 humped networks with a preferred answer, and eight shapes of table, such as a dip, two
  humps or a level top. It was always found. In 14,000 of them, adding an unrelated humped pump to
  the file didn't change it. Also 2,880 stations of up to four equal humped pumps.
- How long it takes to fail, grids with just one odd pump, a cube of pipes, 3,000 pumps on a tree or
  in booster pairs, a table of 10,000 points, and 100,000 cut-off sections.
- examples/town.net cut short at every byte, as UTF-16 and through a named pipe, closed standard
  input and output, a scenario named `-10%`, and a scenario compared with itself.

### Bugs, worst first
The numbers go on from the review above. Save this as grid.py. Times are from single runs, with up
to four at once on four cores.

    import sys
    n = int(sys.argv[1])
    print("reservoir R 100\npipe S R J0_0 1e-6 1.852")
    for i in range(n):
        for j in range(n):
            print(f"junction J{i}_{j} 0 0.01")
            if i: print(f"pipe V{i}_{j} J{i-1}_{j} J{i}_{j} 0.001 1.852")
            if j: print(f"pipe H{i}_{j} J{i}_{j-1} J{i}_{j} 0.001 1.852")
    print(sys.argv[2].replace(";", "\n"))

**1, again. One humped pump that stops is enough.**

    python3 grid.py 23 'reservoir W 0; pump X W J3_3 0:50 10:52 20:30' | loopflow outages -

That's a town of 1,014 links, and it took 80 seconds. README.md allows up to 50, for ten such pumps.
With `0:54` in place of `0:50`, so that the table falls, it took 8. At size 200, `solve` took 60 to
80 seconds in four runs, and 5 with the falling table. A cure for bug 1 should be tried on this too.

**4. One valve left open by mistake takes minutes to report.**

    python3 grid.py 200 'pump X J3_3 J3_4 0:54 10:52 20:30 30:30; valve Y J3_3 J3_4 open' |
      loopflow solve -

The pump has no hump, its table ends level, and its bypass is open, so there's no answer. It should
say so in seconds: README.md gives about 2 for this grid, and excepts only many pumps that stop. The
verdict was right, "30 around the loop from J3_3 through X, Y", but it took 104 seconds. With a hump
(`0:50`), it took 231.

An open valve between two reservoirs does the same, if there's a humped pump anywhere, even one that
would run beyond its hump. `reservoir T 90; valve Y R T open; reservoir W 0;
pump X W J3_3 0:90 10:92 200:30` took 108 seconds to print "FAILED after 0 iterations". Without the
valve it converges in 3. With the valve and a falling table (`0:94`), it fails in 16.

**5. One pipe with a large exponent fails, although it has an answer.** This one is minor, since no
friction law is so steep.

    reservoir A 60
    reservoir B 0
    pipe P A B 1 20

P should carry 1.2272, the 20th root of 60. NOTES.md accepts any exponent above 0, and says that a
scenario with no humps converges if it has an answer, within README.md's limits. Those name only
exponents far below 1. `solve` exits with 1, even with `--head-tolerance 1 --max-iterations 10000`:

    Scenario base FAILED after 0 iterations: no step made the error smaller.
    Heads miss by 3.66e+35 in all (tolerance 0.001). The worst:
      3.66e+35 from reservoir A to reservoir B through P

It fails from an exponent of 18, or from 7 if the level is 60000, as it would be in millimetres.

### Known gaps, for the owner to decide
README.md or NOTES.md allows each of these. A `;` stands for a new line.

- **Closing a pump's suction pipe gives a made-up pressure, which hides the real lowest one.** For
  `reservoir W 12; reservoir T 58; junction In 10 0; junction Hill 45 20;
  pipe Suction W In 0.0001 2; pump P In Hill 0:90 60:50; pipe Riser T Hill 0.05 2`, the outage of
  Suction shows "-62.000 at In", and is ranked by that. In has no demand and no supply, and its head
  is just Hill's less the pump's shutoff head. The customers at Hill get -7, which that row omits.
- **An outage that leaves a zone dry shows 0 unserved, if a pump leads out of the zone.** For
  `reservoir R 60; reservoir T 90; junction B 0 20; pipe Feed R B 0.01 2; pump U B T 0:60 20:30`,
  Feed's row has 0 cut off and 0 unserved, though B loses all 20. It does fail, and the verdict
  below names B. But such outages are ranked among themselves by that 0, and the rest of the town
  gets no answer, as it would if the zone were cut off.
- **A loose flow tolerance can move a pressure far beyond the head tolerance.** For
  `reservoir T 60; reservoir W 20; junction J 0 0; pipe P T J 5e7 2; pump C W J 0:0 1:0`, C is
  stopped and J's pressure is 60. With `--flow-tolerance 0.001`, it converges with a pressure of 20
  and no warning, and P carries 0.00089 into a dead end. README.md warns only that flows may be off.
- **One pump with a dip in its table can fail, though it has just one answer, and a stable one.**
  `reservoir W 0; reservoir T 49; junction H 0 0; junction Z 0 10; pipe M H Z 0.002 1.852;
  pipe Riser T Z 0.01 1.852; pump U W H 0:60 10:48 20:50 30:40` fails with "no step made the error
  smaller". The pump should carry 9.075, on its first falling stretch, and does if the table ends at
  `10:48`. README.md's limit covers this, since that's short of the hump.
- **A file that's cut short is often solved without a word.** Of the 886 ways to cut
  examples/town.net short, 172 give exit code 0. The format has no last line to miss, and the report
  doesn't say how many links or scenarios it read.
