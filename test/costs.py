#!/usr/bin/env python3
"""Checks that scenes which print the same take about as long, however they're written."""
import os
import pathlib
import resource
import subprocess

PARTS = pathlib.Path(__file__).parent.parent / "examples" / "parts.scene"
too_slow = []


def processor_time():
    usage = resource.getrusage(resource.RUSAGE_CHILDREN)
    return usage.ru_utime + usage.ru_stime


def build(text):
    """Returns the flat scene `s`, and its processor time, which a busy machine affects least."""
    pathlib.Path("in.scene").write_text(text)
    start = processor_time()
    printed = subprocess.run([os.environ["PROGRAM"], "build", PARTS, "in.scene", "--scene=s"],
                             check=True, stdout=subprocess.PIPE, timeout=60).stdout
    return printed, processor_time() - start


def compare(name, text, plain_text):
    (printed, time), (plain_printed, plain_time) = build(text), build(plain_text)
    assert printed == plain_printed, name
    print(f"{name}: {time:.2f} s, against {plain_time:.2f} s")
    if time > 4 * plain_time + 0.2:
        too_slow.append(name)


DAY = "".join(f"use bin as a{n} count 1200 step [0.4, 0, 0] {{ position = [0, {n}, 0] }}\n"
              for n in range(12))
today = f"scene s {{ {DAY} }}"
compare("365 scenes", today + "".join(f"scene day{n} {{ {DAY} }}" for n in range(364)), today)

# Wherever a row goes unused, its count makes no difference.
UNUSED = {
    "scene": "scene other { ROWS } scene s {}",
    "template": "template t { object o { ROWS } } scene s {}",
    "choice": "template t { variant v default a { a; b { ROWS } } } scene s { use t as x }",
    "row": "template t { use bin as outer count N step [0, 1, 0] { ROWS } } scene s {}",
}
for place, holder in UNUSED.items():
    for block in ["", "{ position = [1, 2, 3]; *.color = 1; object tag }"]:
        rows = "".join(f"use bin as b{n} count N step [1, 0, 0] {block}\n" for n in range(200))
        text = holder.replace("ROWS", rows)
        compare(f"rows in an unused {place} {block}".strip(),
                text.replace("count N", "count 10000"), text.replace("count N", "count 1"))


def compare_patterns(holder, shelves, form, ending, parts):
    """Gives each shelf a line. `shelves` has the way that its pattern names it, and its path."""
    patterns = [form.format(named + ending) for named, _ in shelves]
    written_out = ["; ".join(form.format(path + part) for part in parts) for _, path in shelves]
    compare(patterns[-1], holder.replace("LINES", "\n".join(patterns)),
            holder.replace("LINES", "\n".join(written_out)))


# Each statement's form, how its pattern ends, and what that stands for in a shelf.
STATEMENTS = [
    ('{}.color = "red"', "/*/lid", ["/left/lid", "/right/lid"]),
    ("select {}.size = large", "/*", ["/left", "/right"]),
    ("remove {}", "/l*", ["/left"]),
    ('{}.color = "red"', "/**/lid", ["/left/lid", "/right/lid"]),
    ("add {}.tag = 1", "/*/lid", ["/left/lid", "/right/lid"]),
]


def rows_of_shelves(rows, count):
    return "".join(f"use shelf as a{n} count {count} step [1, 0, 0]\n" for n in range(rows))


# A narrow pattern is quick wherever its narrow part is, and whichever block it's in.
ROW = rows_of_shelves(1, 7200)
for holder, named, path in [
    (f"scene s {{ object hall {{ {ROW} }} LINES }}", "hall/a0-N", "hall/a0-N"),
    (f"scene s {{ object hall {{ {ROW} }} LINES }}", "h*/a0-N", "hall/a0-N"),
    (f"template t {{ {ROW} LINES }} scene s {{ use t as x }}", "**/a0-N", "a0-N"),
    (f"template t {{ {ROW} }} scene s {{ use t as x count 1 step [0, 0, 0] {{ LINES }} }}",
     "a0-N", "a0-N"),
    (f"scene s {{ {rows_of_shelves(7201, 1)} LINES }}", "aN-*", "aN-1"),
]:
    shelves = [(named.replace("N", str(n)), path.replace("N", str(n))) for n in range(1, 7201)]
    for statement in STATEMENTS[:3]:
        compare_patterns(holder, shelves, *statement)

paths = [f"a{row}-{n}" for row in range(4) for n in range(1, 7201)]
for statement in STATEMENTS:
    compare_patterns(f"scene s {{ {rows_of_shelves(4, 7200)} LINES }}",
                     [(path, path) for path in paths], *statement)

assert not too_slow, too_slow
