#!/usr/bin/env python3
"""Times $PROGRAM on a large archive, which it builds in a temporary folder.

usage: archive.py [DISKS]    Each disk has 1.44 MB, half of it shared, and takes 0.8 MB of space.
"""
import os
import random
import subprocess
import sys
import tempfile
import time

DISKS = int(sys.argv[1]) if len(sys.argv) > 1 else 5000
FILE_SIZE = 512 * 288


def dump_of(number):
    """Five files of its own, and five from earlier disks."""
    rng = random.Random(number)
    files = [(number, file) for file in range(5)]
    files += [(rng.randrange(number + 1), rng.randrange(5)) for _ in range(5)]
    return b"".join(random.Random(f"{disk} {file}").randbytes(FILE_SIZE) for disk, file in files)


with tempfile.TemporaryDirectory() as folder:
    program = [os.environ["PROGRAM"], f"{folder}/store"]

    def run(*arguments, dump=b"", is_timed=False, exit_code=0):
        start = time.monotonic()
        done = subprocess.run([*program, *arguments], input=dump, stdout=subprocess.PIPE)
        assert done.returncode == exit_code, arguments
        if is_timed:
            print(f"{time.monotonic() - start:7.3f} s  {' '.join(arguments)}", flush=True)
        return done.stdout

    run("init")
    for number in range(DISKS):
        run("import", str(number), "-", dump=dump_of(number), is_timed=number % 1000 == 999)
    run("list", is_timed=True)
    run("reclaim", is_timed=True)
    run("verify", is_timed=True)
    os.remove(f"{folder}/store/packs/0")
    run("repair", is_timed=True, exit_code=3)
    run("repair", "--dump", "-", dump=dump_of(0), is_timed=True)
    for number in range(0, DISKS, 2):
        run("delete", str(number), is_timed=number == 0)

    # These imports bring back deleted disks, whose sectors the reclaim is busy sweeping.
    start = time.monotonic()
    restored = range(0, DISKS, 2 * max(DISKS // 20, 1))
    with subprocess.Popen([*program, "reclaim"]) as reclaim:
        for number in restored:
            time.sleep(0.3)
            run("import", str(number), "-", dump=dump_of(number), is_timed=True)
    assert reclaim.returncode == 0
    print(f"{time.monotonic() - start:7.3f} s  reclaim, beside those imports")

    for number in [*restored, *range(1, DISKS, 2)]:
        assert run("export", str(number), is_timed=number == DISKS - 1) == dump_of(number), number
