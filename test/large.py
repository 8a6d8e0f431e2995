#!/usr/bin/env python3
"""Runs the built program on a large scene, the longest row and the deepest scenes."""
from harness import build, run

# 6,000 aisles, each with 13 objects and 4 joints.
aisles = "".join(f"use aisle as a{n} {{ position = [{n}, 0, 0] }}\n" for n in range(100))
halls = "".join(f"use hall as h{n} {{ position = [0, {10 * n}, 0] }}\n" for n in range(60))
warehouse = f"template hall {{ {aisles} }} scene w {{ {halls} h59/a99/south/left/lid.color = 7 }}"

scene = build(warehouse)
objects = {entry["path"]: entry for entry in scene["objects"]}
assert len(objects) == len(scene["objects"]) == 1 + 60 + 6000 * 13
assert len(scene["joints"]) == 6000 * 4
for joint in scene["joints"]:
    assert (joint["from"], joint["to"]) == (joint["parent"], joint["parent"] + "/lid")

lid = "/w/h59/a99/south/left/lid"
assert objects[lid]["world"]["position"] == [99.3, 589, 1.02]
assert [path for path, entry in objects.items()
        if entry["properties"].get("color", {}).get("value") == 7] == [lid]
assert "2. 7 from in.scene" in run(warehouse, "explain", lid + ".color")

row = build("scene s { use bin as b count 10000 step [0.1, 0, 0] }")
bins = [entry for entry in row["objects"] if entry["parent"] == "/s"]
assert [(entry["path"], entry["world"]["position"]) for entry in bins] == [
    (f"/s/b-{n + 1}", [n / 10, 0, 0]) for n in range(10000)]

deep_list = "[" * 1000 + "]" * 1000
blocks = "scene s { " + "object x { " * 999 + f"v = {deep_list}" + "}" * 1000
templates = f"scene s {{ use t1 as x }} template t999 {{ v = {deep_list} }}" + "".join(
    f" template t{n} {{ use t{n + 1} as x }}" for n in range(1, 999))
for text in [blocks, templates]:
    assert deep_list in run(text, "build")
    assert deep_list in run(text, "explain", "/s" + "/x" * 999)

# Patterns of each kind, over templates that nest as deep.
chain = "scene s { use t1 as x; select **.v = b; add **/x/**/x.q = 1; remove **/y } template t999 {}"
chain += "".join(f" template t{n} {{ use t{n + 1} as x; object y; variant v default a {{ a; b }} }}"
                 for n in range(1, 999))
entries = build(chain)["objects"]
assert [entry["path"] for entry in entries] == ["/s" + "/x" * n for n in range(1000)]
assert all(entry["variants"]["v"]["value"] == "b" for entry in entries[1:-1])
assert ["q" in entry["properties"] for entry in entries] == [False] * 2 + [True] * 998
