#!/usr/bin/env python3
# Times the built program, $PROGRAM, on pumps that stop. Whatever the shape of their tables, they
# should take no more than about three times as long as with falling ones.
import os
import resource
import subprocess


def grid(side):
    yield "reservoir R 100\nreservoir W 0\npipe S R J0_0 1e-6 1.852"
    for i in range(side):
        for j in range(side):
            yield f"junction J{i}_{j} 0 0.01"
            if i:
                yield f"pipe V{i}_{j} J{i - 1}_{j} J{i}_{j} 0.001 1.852"
            if j:
                yield f"pipe H{i}_{j} J{i}_{j - 1} J{i}_{j} 0.001 1.852"


# Returns the processor's seconds, since those depend little on what else is running.
def seconds_for(arguments, lines):
    before = resource.getrusage(resource.RUSAGE_CHILDREN).ru_utime
    report = subprocess.run(
        [os.environ["PROGRAM"], *arguments],
        input="\n".join(lines), text=True, stdout=subprocess.PIPE, check=True,
    ).stdout
    assert " is stopped by a lift of " in report
    return resource.getrusage(resource.RUSAGE_CHILDREN).ru_utime - before


def outages(side, count):
    return ["outages", "-", *(f"V{1 + at // side}_{at % side}" for at in range(count))]


def check_one_humped_pump():
    falling, humped = (
        seconds_for(outages(23, 200), [*grid(23), f"pump X W J3_3 0:{shutoff} 10:52 20:30"])
        for shutoff in (54, 50)
    )
    print(f"one pump: {falling:.1f} s if it falls, {humped:.1f} s with a hump")
    assert humped <= 3 * falling


check_one_humped_pump()
