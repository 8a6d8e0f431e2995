#!/usr/bin/env python3
"""Checks that a row costs the same whatever its count, unless the scene uses it."""
from harness import compare

DAY = "".join(f"use bin as a{n} count 1200 step [0.4, 0, 0] {{ position = [0, {n}, 0] }}\n"
              for n in range(12))
today = f"scene s {{ {DAY} }}"
compare("365 scenes", today + "".join(f"scene day{n} {{ {DAY} }}" for n in range(364)), today)

# Wherever a row goes unused, its count makes no difference.
UNUSED = {
    "scene": "scene other { ROWS } scene s {}",
    "template": "template t { object o { ROWS } } scene s {}",
    "choice": "template t { variant v default a { a; b { ROWS } } } scene s { use t as x }",
    "row": "template t { use bin as outer count N step [0, 1, 0] { ROWS } } scene s {}",
}
for place, holder in UNUSED.items():
    for block in ["", "{ position = [1, 2, 3]; *.color = 1; object tag }"]:
        rows = "".join(f"use bin as b{n} count N step [1, 0, 0] {block}\n" for n in range(200))
        text = holder.replace("ROWS", rows)
        compare(f"rows in an unused {place} {block}".strip(),
                text.replace("count N", "count 10000"), text.replace("count N", "count 1"))
