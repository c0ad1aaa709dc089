# Reviews

## 2027-01-06, of commit 70c8a73
Three bugs were found. No report that was checked said "converged" of flows that miss the
tolerances, and nothing panicked.

**Tried:**
- About 500,000 random networks, against a separate model that says which have an answer and checks
  the printed flows and heads. They had pumps with falling, level and humped tables, open valves,
  zero and negative demands, exponents from 0.3 to 3, and a wide range of units and coefficients.
- 50,000 pairs of runs with and without `--flow-places`, at various tolerances and limits on
  iterations. 6,500 humped networks with a known preferred answer. The outages of 1,600 networks,
  each against a scenario that closes that link.
- Symmetric ladders and grids with idle pipes, a hub of 100,000 junctions, 1,000 pumps in series,
  20,000 scenarios, and grids of up to 40,000 junctions with many pumps.
- Numbers near overflow, odd names, a byte order mark, a file given twice or through a link, a
  report piped back in, a full disk and bad options.

### Bugs, worst first
**1. Humped pumps that stop turn seconds of work into minutes.** Save this as wells.py:

    import sys
    n, drop = int(sys.argv[1]), float(sys.argv[2])
    print("reservoir R 100\nreservoir W 0\npipe S R J0_0 1e-6 1.852")
    for i in range(n):
        for j in range(n):
            print(f"junction J{i}_{j} 0 0.01")
            if i: print(f"pipe V{i}_{j} J{i-1}_{j} J{i}_{j} 0.001 1.852")
            if j: print(f"pipe H{i}_{j} J{i}_{j-1} J{i}_{j} 0.001 1.852")
    for k in range(200):
        h = 60 + k * 7 % 46
        print(f"pump U{k} W J{k % n}_{k * 37 % n} 0:{h + drop:g} 5:{h} 10:{h - 10}")

`python3 wells.py 200 -2 | loopflow solve -` has 40,000 junctions and 200 pumps with a small hump,
of which 161 stop. It converged, but took 223 seconds. It should take seconds: README.md gives about
12 for this size, and excepts only tables that begin level. With falling tables (`200 2`) it took
14, and with the 161 written as closed valves, 3. Tables that begin level (`200 0`) took 237.

Smaller networks show it too. With 900 junctions, `outages` of just V1_0 to V1_19 took 53 seconds
with humps (`30 -2`), and 1 second without (`30 2`).

**2. A small network with no pumps fails, although it has an answer.**

    reservoir R 100
    junction A 0 0
    junction B 0 0
    junction C 0 5
    pipe Main R A 1 1.852
    pipe P A B 1e-7 0.3
    pipe Feed R B 1 0.3
    valve V C A open
    pipe Q C B 1e-7 0.3

P and Q lose next to nothing, so Main should carry 1.2393 and Feed 3.7607. Both then lose 1.488, and
every junction's head is 98.512. NOTES.md says that a scenario with no humps converges if it has an
answer, and none of README.md's limits applies: no exponent is below rule 6's 0.3, and the flows are
small. `solve` exits with 1, even with `--head-tolerance 1`:

    Scenario base FAILED after 0 iterations: no step made the error smaller.
    Heads miss by 4.14 in all (tolerance 0.001). The worst:
      4.14 around the loop from R through Feed, P, Main

It converges with 2e-7 or 1e-8 in place of 1e-7. This is rare: of 25,000 networks of this shape, 33
failed, all with P and Q at an exponent of 0.3, and none at 0.5.

**3. A zone that no water can enter converges, if two pumps lead out of it.** This one is minor.

    reservoir R 50
    junction J 0 0.15
    junction K 0 0
    pipe M J K 0.01 2
    pump P J R 0:20 10:10
    pump Q K R 0:20 10:10

With `solve --flow-tolerance 0.1`, the zone lacks 0.15. NOTES.md says that "it fails if that's over
the flow tolerance in all", and without Q it does fail, and names P. With Q, it exits with 0 and no
warning, and shows a pressure of 30 at J, and 0.07 flowing from K, which nothing feeds. Each
junction is within the tolerance, so rule 1 holds.

### Known gaps, for the owner to decide
README.md or NOTES.md allows each of these, but each could mislead an engineer. A `;` here stands
for a new line.

- **An outage hides an overloaded pump.** For `reservoir W 0; junction J 10 40;
  pump A W J 0:60 20:55; pump B W J 0:60 20:55`, `outages` shows a healthy pressure of 40 without
  either pump, and exits with 0. The other pump then runs at twice the last flow in its table, which
  `solve` would warn of.
- **A pressure that stopped pumps leave open depends on the order of the lines.**
  `reservoir W 0; reservoir T 100; junction J 50 0; pump A W J 0:30 10:20; pump B J T 0:30 10:20`
  gives J a pressure of -20, and warns that it's negative. With the pumps' lines swapped, it gives
  +20. Neither report says that the pressure is just one choice.
- **A humped pump can be shown at an unstable flow.** `reservoir W 0; reservoir T 51;
  junction J 0 0; pump P W J 0:50 20:60 60:30; pipe M J T 0.03 2` gives a flow of 2.32, where the
  pump's head rises faster than the pipe's loss. A real pump would run at 14.34, or stay stopped.
  There's only the general warning of several solutions.
- **A loose flow tolerance can round away unserved demand, and so reorder outages.** For
  `reservoir R 50; junction A 0 10; junction F 0 0.4; pipe P R A 0.01 2; pipe Q R A 0.01 2;
  pipe Lane A F 0.01 2`, Lane ranks worst, with 0.4 unserved. With `--flow-tolerance 1` it ranks
  last, with 0 unserved, though it still shows 1 junction cut off.
- **`--flow-places` often gives more places than were asked for, with no warning.** At 0 places,
  examples/town.net gets 3 in `base` and 4 in `fire`. That's the open question in NOTES.md.
