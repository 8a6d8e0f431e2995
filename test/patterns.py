#!/usr/bin/env python3
"""Checks that patterns print the same as their written-out lines, and take about as long."""
import re

from harness import compare, stockroom

BINS = [f"aisle-{a}/rack-{r}/b-{b}" for a in range(1, 13) for r in range(1, 31) for b in range(1, 41)]

# Each statement's form, its pattern, which bins that means, and what follows a bin's path.
BROAD = [
    ('{}.color = "red"', "aisle-3/**/lid", "aisle-3/.*", "/lid"),
    ('{}.color = "green"', "**/aisle-4/**/**/lid", "aisle-4/.*", "/lid"),
    ('{}.color = "white"', "aisle-1*/rack-2*/*/lid", "aisle-1.*/rack-2.*", "/lid"),
    ("{}.mass = 3", "**/b-7", ".*/b-7", ""),
    ("{}.mass = 4", "aisle-*/*/b-2*", ".*/b-2.*", ""),
    ("{}.rotation = [0, 0, 90]", "**/rack-9/*", ".*/rack-9/.*", ""),
    ("{}.limits = [0, 90]", "aisle-5/**", "aisle-5/.*", "/hinge"),
    ("add {}.label = 1", "**/b-40/lid", ".*/b-40", "/lid"),
    ("select {}.size = large", "aisle-6/**", "aisle-6/.*", ""),
    ("select {}.size = large", "aisle-7/*/b-1*", "aisle-7/.*/b-1.*", ""),
    ("remove {}", "aisle-8/**/hinge", "aisle-8/.*", "/hinge"),
    ("remove {}", "aisle-9/rack-30/b-5*", "aisle-9/rack-30/b-5", ""),
]

# A pattern's statements are all written on its line, so that the two scenes print the same.
patterns = "\n".join(form.format(pattern) for form, pattern, _, _ in BROAD)
written_out = "\n".join(
    "; ".join(form.format(path + part) for path in BINS if re.fullmatch(chosen, path))
    for form, _, chosen, part in BROAD)

compare("a dozen broad patterns", stockroom(patterns), stockroom(written_out),
        factor=3, extra_seconds=0, runs=3)


def compare_patterns(holder, shelves, form, ending, parts):
    """Gives each shelf a line. `shelves` has the way that its pattern names it, and its path."""
    patterns = [form.format(named + ending) for named, _ in shelves]
    written_out = ["; ".join(form.format(path + part) for part in parts) for _, path in shelves]
    compare(patterns[-1], holder.replace("LINES", "\n".join(patterns)),
            holder.replace("LINES", "\n".join(written_out)))


# Each statement's form, how its pattern ends, and what that stands for in a shelf.
NARROW = [
    ('{}.color = "red"', "/*/lid", ["/left/lid", "/right/lid"]),
    ("select {}.size = large", "/*", ["/left", "/right"]),
    ("remove {}", "/l*", ["/left"]),
    ('{}.color = "red"', "/**/lid", ["/left/lid", "/right/lid"]),
    ("add {}.tag = 1", "/*/lid", ["/left/lid", "/right/lid"]),
]


def rows_of_shelves(rows, count):
    return "".join(f"use shelf as a{n} count {count} step [1, 0, 0]\n" for n in range(rows))


# A narrow pattern is quick wherever its narrow part is, and whichever block it's in.
ROW = rows_of_shelves(1, 7200)
for holder, named, path in [
    (f"scene s {{ object hall {{ {ROW} }} LINES }}", "hall/a0-N", "hall/a0-N"),
    (f"scene s {{ object hall {{ {ROW} }} LINES }}", "h*/a0-N", "hall/a0-N"),
    (f"template t {{ {ROW} LINES }} scene s {{ use t as x }}", "**/a0-N", "a0-N"),
    (f"template t {{ {ROW} }} scene s {{ use t as x count 1 step [0, 0, 0] {{ LINES }} }}",
     "a0-N", "a0-N"),
    (f"scene s {{ {rows_of_shelves(7201, 1)} LINES }}", "aN-*", "aN-1"),
]:
    shelves = [(named.replace("N", str(n)), path.replace("N", str(n))) for n in range(1, 7201)]
    for statement in NARROW[:3]:
        compare_patterns(holder, shelves, *statement)

paths = [f"a{row}-{n}" for row in range(4) for n in range(1, 7201)]
for statement in NARROW:
    compare_patterns(f"scene s {{ {rows_of_shelves(4, 7200)} LINES }}",
                     [(path, path) for path in paths], *statement)
