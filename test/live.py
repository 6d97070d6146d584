#!/usr/bin/env python3
"""Runs the built program beside real writers, and kills it at random moments."""
import os
import random
import subprocess
import threading
import time

PROGRAM = os.environ["PROGRAM"]
LOGS = ["north.log", "south/east.log", "south/west.log", "relay.log"]
stopping = threading.Event()


def write_logs():
    """Each log has a buffer of its own size, so replies often reach the disk before requests."""
    rng = random.Random(1)
    files = {name: open(f"live/{name}", "ab", buffering=0) for name in LOGS}
    pending, last = dict.fromkeys(LOGS, b""), dict.fromkeys(LOGS, 0)
    while not stopping.is_set():
        for _ in range(100):
            name, other = rng.choice(LOGS), rng.choice(LOGS)
            reference = f" ack={other}:{last[other]}" if last[other] and rng.random() < 0.3 else ""
            last[name] += 1
            pending[name] += f"{last[name]} breaker {rng.random()}{reference}\n".encode()
            size = 500 * (1 + LOGS.index(name))
            if len(pending[name]) > size:
                files[name].write(pending[name][:size])
                pending[name] = pending[name][size:]
        time.sleep(0.002)
    for name in LOGS:
        files[name].write(pending[name])


def read(path):
    with open(path, "rb") as file:
        return file.read()


def check_copy(earlier):
    copy = {name: read(f"copy/current/logs/{name}") for name in LOGS}
    counts = {name: text.count(b"\n") for name, text in copy.items()}
    for name, text in copy.items():
        assert read(f"live/{name}").startswith(text), f"{name} isn't a prefix of its source"
        assert text[-1:] in (b"", b"\n"), f"{name} ends in the middle of a record"
        assert text.startswith(earlier[name]), f"{name} has lost records"
        for word in text[len(earlier[name]):].decode().split():
            if word.startswith("ack="):
                other, number = word[4:].split(":")
                assert int(number) <= counts[other], f"{name} has {word}, which is absent"
    return copy


os.makedirs("live/south")
for name in LOGS:
    open(f"live/{name}", "w").close()
subprocess.run([PROGRAM, "extend", "live", "copy"], check=True, capture_output=True)
writer = threading.Thread(target=write_logs, daemon=True)
writer.start()

copy, rng = dict.fromkeys(LOGS, b""), random.Random(2)
for attempt in range(90):
    options = ["--quick"] if attempt % 2 else []
    run = subprocess.Popen([PROGRAM, "extend", *options, "live", "copy"], stdout=subprocess.DEVNULL)
    if attempt % 3:
        time.sleep(rng.random() * 0.02)
        run.kill()
        assert run.wait() in (0, -9)
    else:
        assert run.wait() == 0
    copy = check_copy(copy)

stopping.set()
writer.join()
subprocess.run([PROGRAM, "extend", "live", "copy"], check=True, capture_output=True)
assert check_copy(copy) == {name: read(f"live/{name}") for name in LOGS}
subprocess.run([PROGRAM, "verify", "copy"], check=True, capture_output=True)
