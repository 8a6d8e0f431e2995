#!/usr/bin/env python3
"""Checks that scenes which print the same take about as long, however they're written."""
import os
import pathlib
import resource
import subprocess

PARTS = pathlib.Path(__file__).parent.parent / "examples" / "parts.scene"
too_slow = []


def processor_time():
    usage = resource.getrusage(resource.RUSAGE_CHILDREN)
    return usage.ru_utime + usage.ru_stime


def build(text):
    """Returns the flat scene `s`, and its processor time, which a busy machine affects least."""
    pathlib.Path("in.scene").write_text(text)
    start = processor_time()
    printed = subprocess.run([os.environ["PROGRAM"], "build", PARTS, "in.scene", "--scene=s"],
                             check=True, stdout=subprocess.PIPE).stdout
    return printed, processor_time() - start


def compare(name, text, plain_text):
    (printed, time), (plain_printed, plain_time) = build(text), build(plain_text)
    assert printed == plain_printed, name
    print(f"{name}: {time:.2f} s, against {plain_time:.2f} s")
    if time > 4 * plain_time + 0.2:
        too_slow.append(name)


DAY = "".join(f"use bin as a{n} count 1200 step [0.4, 0, 0] {{ position = [0, {n}, 0] }}\n"
              for n in range(12))
today = f"scene s {{ {DAY} }}"
compare("365 scenes", today + "".join(f"scene day{n} {{ {DAY} }}" for n in range(364)), today)

# Wherever a row goes unused, its count makes no difference.
UNUSED = {
    "scene": "scene other { ROWS } scene s {}",
    "template": "template t { object o { ROWS } } scene s {}",
    "choice": "template t { variant v default a { a; b { ROWS } } } scene s { use t as x }",
    "row": "template t { use bin as outer count N step [0, 1, 0] { ROWS } } scene s {}",
}
for place, holder in UNUSED.items():
    for block in ["", "{ position = [1, 2, 3]; *.color = 1; object tag }"]:
        rows = "".join(f"use bin as b{n} count N step [1, 0, 0] {block}\n" for n in range(200))
        text = holder.replace("ROWS", rows)
        compare(f"rows in an unused {place} {block}".strip(),
                text.replace("count N", "count 10000"), text.replace("count N", "count 1"))

assert not too_slow, too_slow
