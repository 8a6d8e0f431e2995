#!/usr/bin/env python3
"""Checks that README.md's first scene runs as it's shown."""
import pathlib
import re
import textwrap

from harness import PROJECT, run_command

readme = (PROJECT / "README.md").read_text(encoding="utf-8")
section = readme.split("## A first scene")[1].split("\n## ")[0]
blocks = re.findall(r"^    .*\n(?:\n?    .*\n)*", section, re.MULTILINE)
scene, build, flat_scene, explain, history = map(textwrap.dedent, blocks)

pathlib.Path("room.scene").write_text(scene)
for command, shown in [(build, flat_scene), (explain, history)]:
    assert run_command(*command.split("tmp/main")[1].split()) == shown, command
