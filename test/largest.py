#!/usr/bin/env python3
# Runs the built program on manuals at the limits of routines, and on some that are far past them.
import os
import pathlib
import subprocess

app = '{"name": "Acme", "start": "home", "screens": {"home": {"title": "Home"}}}'
pathlib.Path("app").write_text(app)


def retake(*parts):
    pathlib.Path("manual").write_text("".join(parts))
    command = [os.environ["PROGRAM"], "manual", "app", "shots", "--settle", "1ms"]
    return subprocess.run(command, capture_output=True, text=True, timeout=20)


def check_refusal(message, *parts):
    run = retake(*parts)
    assert (run.returncode, run.stdout) == (2, ""), run
    assert run.stderr.startswith("retake: manual:") and message in run.stderr, run.stderr
    assert not os.path.exists("shots")


def chain(count, last_line):
    links = [f"routine r{n}: v\n  do r{n + 1}: {{v}}\n" for n in range(count - 1)]
    return "".join(links) + f"routine r{count - 1}: v\n  {last_line}\n"


longest = "x" * 1000
check_refusal("100,000 lines", chain(100_001, "click {v}"), "picture a\n  do r0: x\n")
check_refusal("use itself", chain(100_000, "do r0: {v}"))

# These would come to hundreds of gigabytes before their last line passed a limit.
wide = "routine wide: v\n  click " + "{v}" * 10_000 + "\npicture a\n"
check_refusal("100,000 lines", wide, f"  do wide: {longest}\n" * 5, "  do many\n" * 100,
              "routine many\n", f"  do wide: {longest}\n" * 500)
check_refusal("1,000 bytes", wide, "  do many\n" * 99, f"  do wide: x{longest}\n",
              "routine many\n", f"  do wide: {longest}\n" * 500)

# This one would pass on two billion values first.
names = [f"p{n}" for n in range(20_000)]
check_refusal("1,000 bytes", f"routine all: {'|'.join(names)}\n",
              f"routine one: v\n  do all: {'|'.join('{v}' for _ in names)}\n",
              "picture a\n", "  do one: x\n" * 99_999, f"  do one: x{longest}\n")

# The deepest routines that are allowed, with the longest value.
run = retake(chain(99_999, "click {v}"), f"routine top\n  do r0: {longest}\npicture a\n  do top\n")
assert run.returncode == 1, run.stderr
assert run.stdout.splitlines()[2] == "fix        manual:200000 in top (1 picture)", run.stdout

# The most actions that are allowed, in a thousand pictures.
pictures = [f"picture p{n}\n  do long\n" for n in range(1000)]
run = retake("routine long\n", "  click Absent\n" * 100, *pictures)
assert run.returncode == 1, run.stderr
assert run.stdout.splitlines()[1000:] == [
    "broken     click Absent: 'Home' has no button 'Absent' (1,000 pictures beneath it)",
    "fix        manual:2 in long (1,000 pictures)",
    "0 new, 0 unchanged, 1,000 missing, 1 broken step",
], run.stdout[-500:]
