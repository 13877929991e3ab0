#!/usr/bin/env python3
"""Runs the built program, $PROGRAM, on a cluster whose queue is too long to be held in memory.

Each object has 9 fragments in 9 racks, and needs 6. Rack 0 is silent. To time a larger cluster,
pass the number of objects and the number of nodes in each rack.
"""
import os
import subprocess
import sys
import time

OBJECTS = int(sys.argv[1]) if len(sys.argv) > 1 else 300_000
NODES_PER_RACK = int(sys.argv[2]) if len(sys.argv) > 2 else 30
RACKS, NEEDED = 9, 6
OLD, DUMP, NEW = "2027-01-01T00:00:00.000Z", "2027-01-07T09:00:00Z", "2027-01-07T09:00:01Z"


def name(number):
    return f"bucket/photos/2027/01/some-folder/object-{number:010}"


def node(number, rack):
    return f"r{rack}n{(number * 7919 + rack * (number // 97)) % NODES_PER_RACK}"


def lost_count(number):
    return number // 100 % 5 if number % 100 == 0 else 0


def write_inputs():
    os.makedirs("in", exist_ok=True)
    listings, counts = {}, {}
    with open("nodes", "w") as nodes:
        for rack in range(RACKS):
            for at in range(NODES_PER_RACK):
                each = f"r{rack}n{at}"
                nodes.write(f"{each}\track{rack}\n")
                if rack > 0:
                    listings[each], counts[each] = open(f"in/{each}.list", "w"), 0
                    listings[each].write(f"listing\t{each}\t{DUMP}\n")

    def store(home, line):
        listings[home].write(line)
        counts[home] += 1

    with open("catalog", "w") as catalog:
        catalog.write(f"catalog\t{DUMP}\n")
        for number in range(OBJECTS):
            key, homes = name(number), [node(number, rack) for rack in range(RACKS)]
            catalog.write("\t".join([key, "2", str(NEEDED), OLD] + homes) + "\n")
            for index in range(1 + lost_count(number), RACKS):
                store(homes[index], f"{key}\t2\t{index}\t{OLD}\n")
            if number % 10 == 1:
                store(homes[1], f"{key}\t1\t1\t{OLD}\n")
                store(homes[2], f"{key}.new\t1\t2\t{NEW}\n")
        catalog.write(f"end\t{OBJECTS}\n")

    for each, listing in listings.items():
        listing.write(f"end\t{counts[each]}\n")
        listing.close()


def expected_repairs():
    for lost in reversed(range(5)):
        spare = RACKS - 1 - lost - NEEDED
        for number in range(OBJECTS):
            if lost_count(number) == lost:
                gone = range(1, lost + 1)
                yield [
                    max(spare, -1), max(spare + 1, -1), spare, name(number), 2,
                    ",".join(map(str, gone)) or "-",
                    f"0@{node(number, 0)}",
                    ",".join(f"{index}@{node(number, index)}" for index in gone) or "-",
                    "-", "-",
                ]


def expected_abandoned():
    for number in range(1, OBJECTS, 10):
        yield [node(number, 1), name(number), 1, 1, OLD, "superseded"]


def compare(path, rows):
    with open(path) as lines:
        next(lines)
        for row in rows:
            line = next(lines)
            assert line == "\t".join(map(str, row)) + "\n", f"{path}: expected {row}, got {line!r}"
        assert next(lines, None) is None, f"{path} has extra lines"


write_inputs()
started = time.monotonic()
arguments = "--catalog catalog --nodes nodes --listings in --out out".split()
subprocess.run([os.environ["PROGRAM"]] + arguments, check=True, stdout=subprocess.DEVNULL)
print(f"{OBJECTS} objects took {time.monotonic() - started:.1f} s")
compare("out/repairs.tsv", expected_repairs())
compare("out/abandoned.tsv", expected_abandoned())
assert sorted(os.listdir("out")) == ["abandoned.tsv", "repairs.tsv"]
