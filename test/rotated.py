#!/usr/bin/env python3
"""Runs the built program on logs that really rotate, and on large and many parts."""
import os
import resource
import subprocess
import threading
import time

PROGRAM = os.environ["PROGRAM"]


def extend(*arguments):
    return subprocess.run([PROGRAM, "extend", *arguments], capture_output=True, text=True)


def read(path):
    if not os.path.exists(path):
        return ""
    with open(path) as file:
        return file.read()


def records(first, last, body="x"):
    return "".join(f"{number} {body}\n" for number in range(first, last + 1))


def write(path, text):
    with open(path, "a") as file:
        file.write(text)


def rotate_and_write(rounds):
    """Like many a writer, this adds to the old file once more after it has been renamed."""
    for round in range(rounds):
        for number in range(round, 0, -1):
            os.rename(f"live/a.{number}", f"live/a.{number + 1}")
        os.rename("live/a", "live/a.1")
        write("live/a", "")
        write("live/a.1", records(2 * round + 2, 2 * round + 2))
        write("live/a", records(2 * round + 3, 2 * round + 3))
        time.sleep(0.02 * (round % 3))


def try_live_rotation():
    """No part ever goes, so nothing may be passed over, by an old copy or by a new one."""
    rounds = 150
    everything = records(1, 2 * rounds + 1)
    os.mkdir("live")
    write("live/a", records(1, 1))
    assert extend("--rotated", "live", "copy").returncode == 0
    writer = threading.Thread(target=rotate_and_write, args=[rounds])
    writer.start()
    copies = ["copy"]
    while writer.is_alive():
        copies.append(f"copy{len(copies)}")
        for copy in ["copy", copies[-1]]:
            result = extend("--rotated", "--allow-gaps", "--quick", "live", copy)
            assert result.returncode in (0, 1, 2), result
            for line in result.stderr.splitlines():
                assert "changed" in line or "no such file" in line, result
            assert everything.startswith(read(f"{copy}/current/logs/a"))
    writer.join()
    for copy in copies[:20]:
        result = extend("--rotated", "live", copy)
        assert (result.returncode, result.stderr) == (0, ""), result
        assert read(f"{copy}/current/logs/a") == everything


def bytes_read():
    """This counts the reads of finished children too."""
    return int(read("/proc/self/io").split()[1])


def try_quick_run():
    """Each line takes 1 MB, and a.9 is from before the copy."""
    body = "x" * 1_000_000
    os.mkdir("big")
    for number in range(4):
        write(f"big/a.{4 - number}", records(10 + 3 * number, 12 + 3 * number, body))
    write("big/a", records(22, 24, body))
    for _ in range(2):
        assert extend("--rotated", "big", "big-copy").returncode == 0
    write("big/a.9", records(7, 9, body))

    before = bytes_read()
    result = extend("--quick", "big", "big-copy")
    assert (result.returncode, result.stdout) == (0, "copied 0 records (0 bytes)\n"), result
    assert bytes_read() - before < 60_000, bytes_read() - before

    # Nor does it read much of the excluded parts, though one of them has the latest records.
    os.rename("big/a", "big/a.0")
    write("big/a", "")
    before = bytes_read()
    result = extend("--quick", "--exclude", "a.*", "big", "big-copy")
    assert (result.returncode, result.stderr) == (0, ""), result
    assert bytes_read() - before < 60_000, bytes_read() - before


def try_many_parts():
    """There are more than may be open at once, and both trees then have to be mended from them."""
    os.mkdir("many")
    for number in range(2000):
        write(f"many/a.{2000 - number}", records(number, number))
    write("many/a", "")
    resource.setrlimit(resource.RLIMIT_NOFILE, (64, 64))
    for _ in range(2):
        assert extend("--rotated", "many", "many-copy").returncode == 0
        assert read("many-copy/current/logs/a") == records(0, 1999)
        os.remove("many-copy/current/logs/a")


def try_many_excluded_parts():
    """Each file begins with a jump, and only the last would skip an excluded record."""
    os.mkdir("jumps")
    for number in range(2000):
        write(f"jumps/a.{number}", records(2 * number, 2 * number))
        write(f"jumps/a-{number}", "junk\n")
    write("jumps/a-0", records(3999, 3999) + records(5000, 2_000_000))
    write("jumps/a", records(4000, 4000))
    result = extend("--rotated", "--allow-gaps", "--exclude", "a-*", "jumps", "jumps-copy")
    stop = "logcut: a: a part may be missing between records 3998 and 4000, as a-0 is excluded\n"
    assert (result.returncode, result.stderr) == (1, stop), result


try_live_rotation()
try_quick_run()
try_many_parts()
try_many_excluded_parts()
