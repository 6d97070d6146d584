#!/usr/bin/env python3
"""Measures the built program on a preallocated log. The file is sparse, so it takes no space."""
import os
import resource
import subprocess

PADDED_SIZE = 2 << 30
MOST_MEGABYTES = 50


def run(*arguments):
    result = subprocess.run([os.environ["PROGRAM"], *arguments], capture_output=True, text=True)
    megabytes = resource.getrusage(resource.RUSAGE_CHILDREN).ru_maxrss / 1024
    assert megabytes < MOST_MEGABYTES, f"{arguments} took {megabytes:.0f} MB"
    return result.returncode, result.stdout.splitlines()[0], result.stderr


def append(name, text):
    with open(f"live/{name}", "a") as log:
        log.write(text)


os.mkdir("live")
append("a", "1 x\n")
os.truncate("live/a", PADDED_SIZE)
append("b", "1 ack=a:1\n")
assert run("extend", "live", "copy") == (0, "copied 2 records (14 bytes)", "")

append("a", "2 y\n")
append("b", "2 more\n")
damage = "logcut: a: the line at byte 4 doesn't begin with a record number\n"
assert run("extend", "live", "copy") == (1, "copied 1 record (7 bytes)", damage)
