#!/usr/bin/env python3
"""Runs the built program on the longest row, and on a dozen patterns over 14,400 bins."""
import json
import os
import pathlib
import re
import subprocess
import time

PARTS = pathlib.Path(__file__).parent.parent / "examples" / "parts.scene"


def build(text):
    """Returns the flat scene, and the time of the quickest of three runs."""
    pathlib.Path("in.scene").write_text(text)
    times = []
    for _ in range(3):
        start = time.monotonic()
        printed = subprocess.run([os.environ["PROGRAM"], "build", PARTS, "in.scene"],
                                 check=True, stdout=subprocess.PIPE, text=True).stdout
        times.append(time.monotonic() - start)
    return printed, min(times)


row, _ = build("scene s { use bin as b count 10000 step [0.1, 0, 0] }")
bins = [entry for entry in json.loads(row)["objects"] if entry["parent"] == "/s"]
assert [(entry["path"], entry["world"]["position"]) for entry in bins] == [
    (f"/s/b-{n + 1}", [n / 10, 0, 0]) for n in range(10000)]

STOCKROOM = """
template rack { use bin as b count 40 step [0.4, 0, 0] }
template lane { use rack as rack count 30 step [0, 1, 0] }
scene s { use lane as aisle count 12 step [20, 0, 0]
"""
BINS = [f"aisle-{a}/rack-{r}/b-{b}" for a in range(1, 13) for r in range(1, 31) for b in range(1, 41)]

# Each statement's form, its pattern, which bins that means, and what follows a bin's path.
STATEMENTS = [
    ('{}.color = "red"', "aisle-3/**/lid", "aisle-3/.*", "/lid"),
    ('{}.color = "green"', "**/aisle-4/**/**/lid", "aisle-4/.*", "/lid"),
    ('{}.color = "white"', "aisle-1*/rack-2*/*/lid", "aisle-1.*/rack-2.*", "/lid"),
    ("{}.mass = 3", "**/b-7", ".*/b-7", ""),
    ("{}.mass = 4", "aisle-*/*/b-2*", ".*/b-2.*", ""),
    ("{}.rotation = [0, 0, 90]", "**/rack-9/*", ".*/rack-9/.*", ""),
    ("{}.limits = [0, 90]", "aisle-5/**", "aisle-5/.*", "/hinge"),
    ("add {}.label = 1", "**/b-40/lid", ".*/b-40", "/lid"),
    ("select {}.size = large", "aisle-6/**", "aisle-6/.*", ""),
    ("select {}.size = large", "aisle-7/*/b-1*", "aisle-7/.*/b-1.*", ""),
    ("remove {}", "aisle-8/**/hinge", "aisle-8/.*", "/hinge"),
    ("remove {}", "aisle-9/rack-30/b-5*", "aisle-9/rack-30/b-5", ""),
]

# A pattern's statements are all written on its line, so that the two scenes print the same.
patterns = "\n".join(form.format(pattern) for form, pattern, _, _ in STATEMENTS)
written_out = "\n".join(
    "; ".join(form.format(path + part) for path in BINS if re.fullmatch(chosen, path))
    for form, _, chosen, part in STATEMENTS)

by_pattern, pattern_time = build(STOCKROOM + patterns + "}")
by_line, line_time = build(STOCKROOM + written_out + "}")
assert by_pattern == by_line
assert pattern_time < 3 * line_time, (pattern_time, line_time)
print(f"patterns: {pattern_time:.2f} s, written out: {line_time:.2f} s")
