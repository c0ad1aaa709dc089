#!/usr/bin/env python3
# Checks the allowance for rounding, which no proof covers. It solves networks with the built
# program, $PROGRAM, at tolerances near the limit of its arithmetic. For each that converges, it
# takes the file and the printed flows as exact decimals, and walks every loop and path in 60
# digits, and each stopped pump's lift. An argument sets the number of networks.
import os
import random
import re
import subprocess
import sys
from decimal import Decimal, getcontext
from itertools import islice

getcontext().prec = 60
COUNT = int(sys.argv[1]) if len(sys.argv) > 1 else 600


def random_law(rng):
    if rng.random() < 0.6:
        exponent = rng.choice(["0.54", "1", "1.852", "2", "3.1"])
        return "pipe", f"{10 ** rng.uniform(-6, 2):.3g} {exponent}"

    # A narrow table is steep, and is often left far behind.
    flow, head, points = Decimal(rng.randrange(500)) / 10, Decimal(rng.randrange(900)) / 10, []
    width = Decimal(10) ** rng.choice([0, 0, -3, -9])
    for _ in range(rng.randint(2, 4)):
        points.append(f"{flow}:{head}")
        flow += rng.randint(1, 20) * width
        head -= Decimal(rng.randint(1, 200)) / 10
    return "pump", " ".join(points)


def random_network(rng):
    levels = {f"R{at}": Decimal(rng.choice([0, rng.randrange(900)])) / 10 for at in range(2)}
    demands = {f"J{at}": Decimal(rng.randint(-20, 99)) / 10 for at in range(rng.randint(0, 10))}
    nodes = [*levels, *demands]
    ends = [(nodes[at], rng.choice(nodes[:at])) for at in range(1, len(nodes))]
    ends += [rng.sample(nodes, 2) for _ in range(rng.randint(0, len(demands)))]
    return levels, demands, [(*rng.sample(pair, 2), *random_law(rng)) for pair in ends]


def head_loss(kind, law, flow):
    if kind == "pipe":
        coefficient, exponent = map(Decimal, law.split())
        return (coefficient * abs(flow) ** exponent).copy_sign(flow)
    points = [tuple(map(Decimal, point.split(":"))) for point in law.split()]
    while len(points) > 2 and flow > points[1][0]:
        del points[0]
    (flow0, head0), (flow1, head1) = points[:2]
    return -(head0 + (head1 - head0) * (flow - flow0) / (flow1 - flow0))


def route_misses(levels, drops, path, lost):
    if path[0] in levels and path[-1] in levels:
        yield abs(levels[path[0]] - levels[path[-1]] - lost)
    for other, loss in drops[path[-1]]:
        if other == path[0]:
            yield abs(lost + loss)
        elif other not in path:
            yield from route_misses(levels, drops, [*path, other], lost + loss)


# Yields the head at a node, by every route that leads to it from a reservoir.
def heads_at(levels, drops, path, lost):
    if path[-1] in levels:
        yield levels[path[-1]] + lost
        return
    for other, loss in drops[path[-1]]:
        if other not in path:
            yield from heads_at(levels, drops, [*path, other], lost + loss)


# Returns whether the program said that it converged, or None if it said that no flows could.
def check(seed, *extra_options):
    rng = random.Random(seed)
    levels, demands, links = random_network(rng)
    lines = [f"reservoir {name} {level}" for name, level in levels.items()]
    lines += [f"junction {name} 0 {demand}" for name, demand in demands.items()]
    lines += [f"{kind} L{at} {a} {b} {law}" for at, (a, b, kind, law) in enumerate(links)]
    flow_tolerance, head_tolerance = f"1e-{rng.randint(6, 13)}", f"1e-{rng.randint(3, 13)}"
    options = ["--flow-tolerance", flow_tolerance, "--head-tolerance", head_tolerance]
    run = subprocess.run(
        [os.environ["PROGRAM"], "solve", "-", *options, *extra_options],
        input="\n".join(lines), text=True, stdout=subprocess.PIPE,
    )
    story = "\n".join([f"seed {seed}", *extra_options, *lines, run.stdout])
    assert run.returncode == (1 if "FAILED" in run.stdout else 0), story
    if run.returncode == 1:
        return None if "run backward" in run.stdout else False

    rows = re.findall(r"^(?:pipe|pump) +\S+ +\S+ +\S+ +(\S+) +(\S+)", run.stdout, re.MULTILINE)
    assert len(rows) == len(links), story
    stops = []
    inflows = dict.fromkeys([*levels, *demands], 0)
    drops = {node: [] for node in inflows}
    for (a, b, kind, law), (printed, state) in zip(links, rows):
        flow = Decimal(printed)
        assert kind == "pipe" or not flow.is_signed(), story
        if state == "stopped":
            assert kind == "pump" and flow == 0, story
            stops.append((a, b, -head_loss(kind, law, flow)))
            continue
        inflows[a] -= flow
        inflows[b] += flow
        loss = head_loss(kind, law, flow)
        drops[a].append((b, loss))
        drops[b].append((a, -loss))

    imbalance = max((abs(inflows[node] - demands[node]) for node in demands), default=0)
    miss = max(miss for start in drops for miss in route_misses(levels, drops, [start], 0))
    for a, b, shutoff in stops:
        lift = min(heads_at(levels, drops, [b], 0)) - max(heads_at(levels, drops, [a], 0))
        miss = max(miss, shutoff - lift)
    assert imbalance <= Decimal(flow_tolerance), f"a junction is out by {imbalance}\n{story}"
    assert miss <= Decimal(head_tolerance), f"a route or a lift misses by {miss}\n{story}"

    # The report's own bounds have to hold too. They're rounded to three digits.
    bounds = re.findall(r"to within (\S+)", run.stdout)
    for found, bound in zip([imbalance, miss], bounds, strict=True):
        assert found <= Decimal(bound) * Decimal("1.005"), f"{found} is over {bound}\n{story}"
    return True


def check_with_places(seed):
    verdict = check(seed)
    assert check(seed, "--flow-places", str(seed % 21)) == verdict, f"seed {seed}"
    return verdict


verdicts = (verdict for verdict in map(check_with_places, range(3 * COUNT)) if verdict is not None)
converged = sum(islice(verdicts, COUNT))
print(f"{converged} of {COUNT} converged")
assert converged >= COUNT // 3
