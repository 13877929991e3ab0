#!/usr/bin/env python3
"""Runs the built program, $PROGRAM, for a plan of a million steps on 600 nodes.

Each object has 8 fragments and needs 2, and has lost its last 4, 5 or 6. Node 0's listing stops
after the last object. The plan is then cut to about half with --max-per-node. To time a longer
plan, pass the number of objects.
"""
import collections
import filecmp
import os
import subprocess
import sys
import time

OBJECTS = int(sys.argv[1]) if len(sys.argv) > 1 else 200_001
NODES, RACKS, FRAGMENTS, NEEDED = 600, 20, 8, 2
OLD, DUMP = "2027-01-01T00:00:00Z", "2027-01-07T09:00:00Z"


def name(number):
    return f"object-{number:010}"


def homes(number):
    """The nodes that have the object's first fragments, each in a different rack."""
    return [(number * 7 + index) % NODES for index in range(NEEDED + number % 3)]


def write_inputs():
    listings = [[] for _ in range(NODES)]
    with open("catalog", "w") as catalog:
        catalog.write(f"catalog\t{DUMP}\n")
        for number in range(OBJECTS):
            fields = ["-"] * FRAGMENTS
            for index, node in enumerate(homes(number)):
                fields[index] = f"n{node}"
                listings[node].append(f"{name(number)}\t1\t{index}\t{OLD}\n")
            catalog.write("\t".join([name(number), "1", str(NEEDED), OLD] + fields) + "\n")
        catalog.write(f"end\t{OBJECTS}\n")

    os.makedirs("in", exist_ok=True)
    with open("nodes", "w") as nodes:
        for node, lines in enumerate(listings):
            nodes.write(f"n{node}\track{node % RACKS}\n")
            last = f"upload\t1\t0\t{DUMP}\n" if node == 0 else f"end\t{len(lines)}\n"
            with open(f"in/n{node}.list", "w") as listing:
                listing.writelines([f"listing\tn{node}\t{DUMP}\n", *lines, last])


def check_plan():
    """Returns how many steps each node is the destination of."""
    steps_to = collections.Counter()
    with open("out/plan.tsv") as lines:
        next(lines)
        for number in sorted(range(OBJECTS), key=lambda number: number % 3):
            holders = homes(number)
            sources = f"0@n{holders[0]},1@n{holders[1]}"
            for index in range(len(holders), FRAGMENTS):
                *fields, to, survives_after = next(lines).split("\t")
                assert fields == [name(number), "1", str(index), "rebuild", sources], fields
                assert int(survives_after) == index + 1 - NEEDED, fields
                holders.append(int(to[1:]))
                steps_to[holders[-1]] += 1
            assert len({node % RACKS for node in holders}) == FRAGMENTS, (number, holders)
        assert next(lines, None) is None, "the plan has extra lines"
    return steps_to


def check_limited_plan(limit):
    """Cuts down the whole plan, and compares. Returns how many objects get no step."""
    steps_to, served, last_object, survives = collections.Counter(), 0, None, None
    with open("out/plan.tsv") as whole, open("night/plan.tsv") as limited:
        assert next(limited) == next(whole)
        for line in whole:
            *fields, to, _ = line.split("\t")
            if steps_to[to] == limit:
                continue
            steps_to[to] += 1
            if fields[0] != last_object:
                served, last_object = served + 1, fields[0]
                survives = len(homes(int(last_object.removeprefix("object-")))) - NEEDED
            survives += 1  # Each step adds a fragment in a rack of its own.
            assert next(limited) == "\t".join([*fields, to, f"{survives}\n"]), line
        assert next(limited, None) is None, "the limited plan has extra lines"
    return OBJECTS - served


def run(options):
    started = time.monotonic()
    arguments = f"--catalog catalog --nodes nodes --listings in --plan {options}".split()
    summary = subprocess.check_output([os.environ["PROGRAM"]] + arguments, text=True)
    print(f"{OBJECTS} objects took {time.monotonic() - started:.1f} s with {options}")
    return summary


write_inputs()
summary = run("--out out")
steps_to = check_plan()
assert sorted(steps_to) == list(range(1, NODES))
assert max(steps_to.values()) - min(steps_to.values()) <= 2, "the steps aren't spread evenly"
assert summary.splitlines()[-4:] == [
    f"rebuilds planned: {sum(steps_to.values())}",
    "copies planned: 0",
    "fragments left lost: 0",
    "objects left under the target: 0",
]
assert sorted(os.listdir("out")) == ["abandoned.tsv", "plan.tsv", "repairs.tsv"]

# A third of the objects are under the target, and their steps come first and take 40% of the plan.
limit = min(steps_to.values()) // 2
limited_summary = run(f"--out night --max-per-node {limit}")
assert check_limited_plan(limit) > 0
stayed = limit * len(steps_to)
put_off = sum(steps_to.values()) - stayed
assert limited_summary.splitlines() == summary.splitlines()[:-4] + [
    f"rebuilds planned: {stayed}",
    "copies planned: 0",
    f"fragments left lost: {put_off}",
    "objects left under the target: 0",
    f"steps put off: {put_off}",
]
assert sorted(os.listdir("night")) == sorted(os.listdir("out"))
for file in ["abandoned.tsv", "repairs.tsv"]:
    assert filecmp.cmp(f"out/{file}", f"night/{file}", shallow=False), file
