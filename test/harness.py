"""How the scripts run the built program. This has no #! line, so it isn't run as a test."""
import json
import os
import pathlib
import resource
import subprocess

PROJECT = pathlib.Path(__file__).parent.parent


def run_command(*arguments):
    """Returns what the program prints. It has to succeed."""
    return subprocess.run([os.environ["PROGRAM"], *arguments],
                          check=True, stdout=subprocess.PIPE, timeout=60).stdout.decode()


def run(text, *command):
    """Runs a command on this text, and the templates in examples/parts.scene."""
    pathlib.Path("in.scene").write_text(text)
    return run_command(*command, PROJECT / "examples" / "parts.scene", "in.scene")


def build(text, *options):
    return json.loads(run(text, "build", *options))


def stockroom(statements):
    """Returns the scene `s`, with 12 aisles of 30 racks of 40 bins, and then these statements."""
    return f"""
template rack {{ use bin as b count 40 step [0.4, 0, 0] }}
template lane {{ use rack as rack count 30 step [0, 1, 0] }}
scene s {{ use lane as aisle count 12 step [20, 0, 0]
{statements} }}"""


def processor_time():
    """This is the clock that a busy machine affects least."""
    usage = resource.getrusage(resource.RUSAGE_CHILDREN)
    return usage.ru_utime + usage.ru_stime


def timed(text, runs):
    """Returns what's printed for the scene `s`, and the time of the quickest run."""
    times = []
    for _ in range(runs):
        start = processor_time()
        printed = run(text, "build", "--scene=s")
        times.append(processor_time() - start)
    return printed, min(times)


def compare(name, text, plain_text, factor=4, extra_seconds=0.2, runs=1):
    """Checks that two ways to write a scene print the same, and the first isn't much slower."""
    (printed, time), (plain_printed, plain_time) = timed(text, runs), timed(plain_text, runs)
    assert printed == plain_printed, name
    print(f"{name}: {time:.2f} s, against {plain_time:.2f} s")
    assert time < factor * plain_time + extra_seconds, name
