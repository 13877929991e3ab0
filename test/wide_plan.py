#!/usr/bin/env python3
"""Runs the built program, $PROGRAM, for a wide code's plan, which has to take under a minute.

There are 600 nodes in 30 racks, and rack 0 is silent. Each of 45,000 objects needs 20 of its 30
fragments and has one in each rack, so it takes some 25 steps to survive 10 failures again.
"""
import hashlib
import os
import random
import resource
import subprocess

OBJECTS, RACKS, NODES_PER_RACK, NEEDED = 45_000, 30, 20, 20
NODES = RACKS * NODES_PER_RACK
OLD, DUMP = "2027-01-01T00:00:00Z", "2027-01-07T09:00:00Z"

# This is the plan that comes of searching every step in full.
PLAN_SHA256 = "8655c34ab16d6f02d9f05afa33ebf62639f6c93bfe872128eafbe068da51acfd"


def save(path, header, lines):
    with open(path, "w") as file:
        file.writelines([f"{header}\t{DUMP}\n", *lines, f"end\t{len(lines)}\n"])


def write_inputs():
    rng, entries, listings = random.Random(1), [], [[] for _ in range(NODES)]
    for number in range(OBJECTS):
        name, racks = f"o{number:05}", rng.sample(range(RACKS), RACKS)
        homes = [rack * NODES_PER_RACK + rng.randrange(NODES_PER_RACK) for rack in racks]
        fields = [name, "1", str(NEEDED), OLD] + [f"n{node}" for node in homes]
        entries.append("\t".join(fields) + "\n")
        for index, node in enumerate(homes):
            listings[node].append(f"{name}\t1\t{index}\t{OLD}\n")

    os.makedirs("in", exist_ok=True)
    save("catalog", "catalog", entries)
    for node in range(NODES_PER_RACK, NODES):
        save(f"in/n{node}.list", f"listing\tn{node}", listings[node])
    with open("nodes", "w") as nodes:
        nodes.writelines(f"n{node}\tr{node // NODES_PER_RACK}\n" for node in range(NODES))


def allow_one_minute():
    """Limits processor time, which doesn't grow when other tests share the machine."""
    resource.setrlimit(resource.RLIMIT_CPU, (60, 60))


write_inputs()
arguments = "--catalog catalog --nodes nodes --listings in --out out --target 10 --plan".split()
summary = subprocess.check_output(
    [os.environ["PROGRAM"]] + arguments, text=True, preexec_fn=allow_one_minute
)
print(f"{OBJECTS} objects took {os.times().children_user:.1f} s")
assert summary.splitlines()[-4:] == [
    "rebuilds planned: 41496",
    "copies planned: 1103517",
    "fragments left lost: 0",
    "objects left under the target: 3504",
]
with open("out/plan.tsv", "rb") as plan:
    assert hashlib.sha256(plan.read()).hexdigest() == PLAN_SHA256, "the plan has changed"
