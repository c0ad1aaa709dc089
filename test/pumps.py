#!/usr/bin/env python3
# Times the built program, $PROGRAM, on pumps that stop. Whatever the shape of their tables, they
# should take no more than about three times as long as with falling ones.
import os
import resource
import subprocess


def grid(side):
    yield "reservoir R 100\nreservoir W 0\npipe S R J0_0 1e-6 1.852"
    for i in range(side):
        for j in range(side):
            yield f"junction J{i}_{j} 0 0.01"
            if i:
                yield f"pipe V{i}_{j} J{i - 1}_{j} J{i}_{j} 0.001 1.852"
            if j:
                yield f"pipe H{i}_{j} J{i}_{j - 1} J{i}_{j} 0.001 1.852"


# Returns the processor's seconds for the better of two runs, since those depend little on what else
# is running.
def seconds_for(arguments, lines):
    return min(seconds_once(arguments, lines) for _ in range(2))


def seconds_once(arguments, lines):
    before = resource.getrusage(resource.RUSAGE_CHILDREN).ru_utime
    report = subprocess.run(
        [os.environ["PROGRAM"], *arguments],
        input="\n".join(lines), text=True, stdout=subprocess.PIPE, check=True,
    ).stdout
    assert " is stopped by a lift of " in report
    return resource.getrusage(resource.RUSAGE_CHILDREN).ru_utime - before


def outages(side, count):
    return ["outages", "-", *(f"V{1 + at // side}_{at % side}" for at in range(count))]


def check_one_humped_pump():
    falling, humped = (
        seconds_for(outages(23, 100), [*grid(23), f"pump X W J3_3 0:{shutoff} 10:52 20:30"])
        for shutoff in (54, 50)
    )
    print(f"one pump: {falling:.1f} s if it falls, {humped:.1f} s with a hump")
    assert humped <= 3 * falling


# Each shape has these heads at flows of 0, 2, 5, 10 and 15, above a height that varies by the well.
FALLING = (2, 1, 0, -10, -20)
SHAPES = {
    "hump": (-2, -1, 0, -10, -20),
    "level start": (0, 0, 0, -10, -20),
    "level top": (-2, 0, 0, -10, -20),
    "dip": (-1, -3, 0, -10, -20),
    "level middle": (2, 0, 0, -10, -20),
}


# Most of the wells can't make the lift, which is about 100.
def wells(side, count, shape):
    for at in range(count):
        height = 60 + at * 7 % 46
        table = " ".join(f"{flow}:{height + head}" for flow, head in zip((0, 2, 5, 10, 15), shape))
        yield f"pump U{at} W J{at % side}_{at * 37 % side} {table}"


# A level top leaves some of these wells short of their humps, with no preferred answer. The search
# for another takes more trials, so it gets a `top_limit` of its own.
def check_shapes(arguments, side, count, top_limit=3):
    falling = seconds_for(arguments, [*grid(side), *wells(side, count, FALLING)])
    ratios = {
        name: seconds_for(arguments, [*grid(side), *wells(side, count, shape)]) / falling
        for name, shape in SHAPES.items()
    }
    figures = ", ".join(f"{name} {ratio:.1f}" for name, ratio in ratios.items())
    print(f"{arguments[0]} with {count} wells: {falling:.1f} s, times {figures}", flush=True)
    assert ratios.pop("level top") <= top_limit and max(ratios.values()) <= 3, figures


check_one_humped_pump()
check_shapes(["solve", "-"], 80, 1)
check_shapes(outages(20, 40), 20, 10)
check_shapes(outages(30, 4), 30, 200, top_limit=10)
check_shapes(["solve", "-"], 70, 200)
