#!/usr/bin/env python3
"""Runs the built program's --only on a stockroom of 14,400 bins, and on the deepest scene."""
from harness import build, stockroom


def entries(text, *only):
    """Returns the objects, followed by the joints."""
    scene = build(text, *(f"--only={path}" for path in only))
    return scene["objects"] + scene["joints"]


room = stockroom("object floor { object drain }; joint anchor from floor to aisle-1/rack-1")
whole = entries(room)
assert entries(room, "/s") == whole
assert entries(room, "/s/aisle-1") == [
    entry for entry in whole
    if entry["path"] in ["/s", "/s/floor", "/s/aisle-1", "/s/anchor"]
    or entry["path"].startswith("/s/aisle-1/")]

bins = [entry["path"] for entry in whole if entry.get("template") == "bin"]
assert len(bins) == 14400
assert entries(room, *bins) == [
    entry for entry in whole if entry["path"] not in ["/s/floor", "/s/floor/drain", "/s/anchor"]]

deepest = "scene s { object y; " + "object x { " * 999 + "}" * 1000
for depth in [1, 999]:
    paths = [entry["path"] for entry in entries(deepest, "/s" + "/x" * depth)]
    assert paths == ["/s" + "/x" * n for n in range(1000)]
