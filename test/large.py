#!/usr/bin/env python3
# Solves large networks with the built program, $PROGRAM, and checks what it prints.
# An argument sets the number of junctions, which has to be even.
import math
import os
import random
import subprocess
import sys
import time
from collections import defaultdict
from decimal import Decimal

COUNT = int(sys.argv[1]) if len(sys.argv) > 1 else 40_000
SIDE = math.isqrt(COUNT)
LEVELS = {"R": 120, "S": 110}


def grid(side=SIDE):
    for at in range(side * side):
        if at % side:
            yield at - 1, at
        if at >= side:
            yield at - side, at


def ring():
    return ((at, (at + 1) % COUNT) for at in range(COUNT))


def wheel():
    for at in range(1, COUNT):
        yield 0, at
        if at > 1:
            yield at - 1, at


# Runs the program on these lines, checks its exit code, and returns its report. It prints the time
# that the run took, if it's given a name for it.
def run(arguments, lines, exit_code=0, name=None):
    started = time.monotonic()
    result = subprocess.run(
        [os.environ["PROGRAM"], *arguments],
        input="\n".join(lines), text=True, stdout=subprocess.PIPE,
    )
    assert result.returncode == exit_code, f"{arguments} exited with {result.returncode}"
    if name:
        print(f"{name}: {time.monotonic() - started:.1f} s. {result.stdout.splitlines()[0]}")
    return result.stdout


def check(shape, *options):
    rng = random.Random(1)
    ends = [(f"J{a}", f"J{b}") for a, b in shape()]
    junctions = sorted({node for pair in ends for node in pair})
    demands = {node: Decimal(rng.choice([0, rng.randrange(50)])) / 10_000 for node in junctions}
    ends += [("R", "J0"), ("S", f"J{len(junctions) // 2}")]
    pipes = [(*rng.sample(pair, 2), 10 ** rng.uniform(-6, -2)) for pair in ends]
    lines = [f"reservoir {name} {level}" for name, level in LEVELS.items()]
    lines += [f"junction {node} 0 {demand}" for node, demand in demands.items()]
    lines += [f"pipe P{at} {a} {b} {k} 1.852" for at, (a, b, k) in enumerate(pipes)]

    report = run(["solve", "-", *options], lines, name=" ".join([shape.__name__, *options]))
    flows = [Decimal(line.split()[4]) for line in report.splitlines() if line.startswith("pipe ")]
    assert len(flows) == len(pipes)
    inflows, drops = defaultdict(Decimal), defaultdict(list)
    for (a, b, k), flow in zip(pipes, flows):
        inflows[a] -= flow
        inflows[b] += flow
        loss = math.copysign(k * abs(float(flow)) ** 1.852, flow)
        drops[a].append((b, loss))
        drops[b].append((a, -loss))
    assert all(abs(inflows[node] - demands[node]) <= Decimal("1e-6") for node in junctions)

    # This tree isn't the program's, so these are other loops than the ones that it closed.
    heads, queue = dict(LEVELS), list(LEVELS)
    for node in queue:
        for other, loss in drops[node]:
            if other not in heads:
                heads[other] = heads[node] - loss
                queue.append(other)
            assert abs(heads[node] - heads[other] - loss) <= 0.001


# Each junction has two pumps, and the weaker one stops unless the demand is over 35.
def check_pumps():
    demands = [at % 50 for at in range(COUNT) if at % 50 != 35]
    lines = ["reservoir Well 0"]
    for at, demand in enumerate(demands):
        lines.append(f"junction J{at} 0 {demand}")
        lines.append(f"pump Jockey{at} Well J{at} 0:47 5:43 10:38")
        lines.append(f"pump Duty{at} Well J{at} 0:60 20:56 40:44 60:24")

    report = run(["solve", "-"], lines, name="pumps")
    rows = [line.split() for line in report.splitlines() if line.startswith("pump ")]
    for demand, jockey, duty in zip(demands, rows[::2], rows[1::2], strict=True):
        assert (jockey[5] == "stopped") == (demand < 35) and Decimal(jockey[4]) >= 0
        assert abs(Decimal(jockey[4]) + Decimal(duty[4]) - demand) <= Decimal("1e-6")


# The town has 1,000 links: a grid with a reservoir at two corners, and a lane of 74 junctions.
def check_outages():
    rng = random.Random(1)
    ends = [(f"J{a}", f"J{b}") for a, b in grid(22)] + [("R", "J0"), ("S", "J483")]
    ends += [(f"J{at - 1}", f"J{at}") for at in range(484, 558)]
    lines = [f"reservoir {name} {level}" for name, level in LEVELS.items()]
    lines += [f"junction J{at} {rng.randrange(30)} 0.25" for at in range(558)]
    lines += [
        f"pipe P{at} {a} {b} {10 ** rng.uniform(-5, -2)} 1.852" for at, (a, b) in enumerate(ends)
    ]

    report = run(["outages", "-"], lines, exit_code=3, name="outages")
    rows = [line.split() for line in report.split("\n\n")[1].splitlines()[1:]]
    assert len(rows) == len(ends) == 1000
    lane = [[f"P{1000 - count}", str(count), f"{count / 4:g}"] for count in range(74, 0, -1)]
    assert [row[:3] for row in rows[:74]] == lane
    assert all(row[1:3] == ["0", "0"] for row in rows[74:])
    lowest = [Decimal(row[3]) for row in rows[74:]]
    assert lowest == sorted(lowest)

    for row in rows[::111]:
        scenario = ["scenario s 1", f"close s {row[0]}"]
        report = run(["compare", "-"], lines + scenario, exit_code=0 if row[1] == "0" else 3)
        assert report.split("\n\n")[2].splitlines()[2].split()[2:] == row[3:]


# Closing every other link of a ring makes a section of each pair of junctions.
def check_sections():
    lines = ["reservoir R 9", "pipe Feed R J0 1 2", "scenario s 1"]
    for a, b in ring():
        lines += [f"junction J{a} 0 1", f"pipe P{a} J{a} J{b} 1 2"]
    lines += [f"close s P{at}" for at in range(1, COUNT, 2)]

    report = run(["solve", "-", "--scenario", "s"], lines, exit_code=3, name="sections")
    assert report.startswith(
        f"Scenario s cuts off {COUNT // 2 - 1:,} sections, "
        f"and leaves a demand of {COUNT - 2} unserved.\n"
    )


# A chain of pumps leads to the reservoir, so only the junctions from the spring onward are fed.
def check_unfed():
    spring = COUNT // 4
    lines = ["reservoir R 100"]
    for at in range(COUNT):
        lines.append(f"junction J{at} 0 {-1 if at == spring else 0}")
        lines.append(f"pump U{at} J{at} {f'J{at - 1}' if at else 'R'} 0:1 9:0")

    report = run(["solve", "-"], lines, name="unfed")
    rows = [line.split() for line in report.splitlines()]
    is_unfed = [row[4:] == ["-", "unfed"] for row in rows if row[:1] == ["junction"]]
    assert is_unfed == [at > spring for at in range(COUNT)]


for shape in grid, ring, wheel:
    check(shape)
check(grid, "--flow-places", "0")
check_pumps()
check_outages()
check_sections()
check_unfed()
