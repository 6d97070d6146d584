#!/usr/bin/env python3
"""Runs the built program beside a writer that overwrites its log's padding."""
import itertools
import os
import shutil
import subprocess
import threading
import time


def record(number):
    return f"{number} {'x' * (number % 50)}\n".encode()


def write_log(size, pause, stopping):
    with open("live/a", "r+b", buffering=0) as log:
        for number in itertools.count(1):
            if stopping.is_set() or log.tell() > size // 2:
                return
            log.write(record(number))
            if pause:
                time.sleep(pause)


def read(path):
    with open(path, "rb") as file:
        return file.read()


def extend(*options):
    command = [os.environ["PROGRAM"], "extend", *options, "live", "copy"]
    result = subprocess.run(command, capture_output=True, text=True)
    assert (result.returncode, result.stderr) == (0, ""), result


# One writer adds a record every 10 ms, and the other as fast as it can.
writers = [(64 << 20, 0.01, 3), (4 << 20, 0, 10)]
for (size, pause, runs), options in itertools.product(writers, [[], ["--quick"], ["--rotated"]]):
    os.mkdir("live")
    with open("live/a", "wb") as log:
        log.truncate(size)
    with open("live/b", "wb") as log:
        log.write(record(1))

    stopping = threading.Event()
    writer = threading.Thread(target=write_log, args=[size, pause, stopping], daemon=True)
    writer.start()
    for _ in range(runs):
        extend(*options)
    stopping.set()
    writer.join()

    extend(*options)
    assert read("copy/current/logs/a") == read("live/a").rstrip(b"\0")
    assert read("copy/current/logs/b") == record(1)
    shutil.rmtree("live")
    shutil.rmtree("copy")
