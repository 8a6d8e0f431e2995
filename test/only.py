#!/usr/bin/env python3
"""Runs the built program's --only on a stockroom of 14,400 bins, and on the deepest scene."""
import json
import os
import pathlib
import subprocess

PARTS = pathlib.Path(__file__).parent.parent / "examples" / "parts.scene"


def build(*only):
    """Returns the objects, followed by the joints."""
    arguments = [os.environ["PROGRAM"], "build", PARTS, "in.scene"]
    arguments += [f"--only={path}" for path in only]
    scene = json.loads(subprocess.run(arguments, check=True, stdout=subprocess.PIPE).stdout)
    return scene["objects"] + scene["joints"]


pathlib.Path("in.scene").write_text("""
template rack { use bin as b count 40 step [0.4, 0, 0] }
template lane { use rack as rack count 30 step [0, 1, 0] }
scene room {
  object floor { object drain }
  use lane as aisle count 12 step [20, 0, 0]
  joint anchor from floor to aisle-1/rack-1
}
""")
whole = build()
assert build("/room") == whole
assert build("/room/aisle-1") == [
    entry for entry in whole
    if entry["path"] in ["/room", "/room/floor", "/room/aisle-1", "/room/anchor"]
    or entry["path"].startswith("/room/aisle-1/")]

bins = [entry["path"] for entry in whole if entry.get("template") == "bin"]
assert len(bins) == 14400
assert build(*bins) == [
    entry for entry in whole
    if entry["path"] not in ["/room/floor", "/room/floor/drain", "/room/anchor"]]

pathlib.Path("in.scene").write_text("scene s { object y; " + "object x { " * 999 + "}" * 1000)
for depth in [1, 999]:
    entries = build("/s" + "/x" * depth)
    assert [entry["path"] for entry in entries] == ["/s" + "/x" * n for n in range(1000)]
