#!/usr/bin/env python3
"""Runs real imports, deletions and reclaims side by side, and kills them at random moments."""
import os
import random
import subprocess
import time
from concurrent.futures import ThreadPoolExecutor

ARCHIVISTS = 3
ROUNDS = 100
KILLED = -9

# Disks are made of a few shared files, so imports keep reusing sectors that have just become unused.
FILES = [random.Random(seed).randbytes(512 * 40) for seed in range(60)]


def run(*arguments, dump=b"", kill_after=None):
    command = [os.environ["PROGRAM"], "store", *arguments]
    pipe = subprocess.PIPE
    with subprocess.Popen(command, stdin=pipe, stdout=pipe, stderr=pipe) as process:
        try:
            output, errors = process.communicate(dump, timeout=kill_after or 120)
        except subprocess.TimeoutExpired:
            process.kill()
            assert kill_after, f"{arguments} hung"
            return KILLED, b"", b""
    return process.returncode, output, errors


def succeed(*arguments):
    code, output, errors = run(*arguments)
    assert code == 0, (arguments, code, errors)
    return output


def run_or_kill(rng, *arguments, dump=b""):
    """Returns whether the command was confirmed."""
    delay = 0.001 * 100 ** rng.random() if rng.random() < 0.5 else None
    code, _, errors = run(*arguments, dump=dump, kill_after=delay)
    assert code in (0, KILLED), (arguments, code, errors)
    return code == 0


def is_stored(name, dump):
    """Fails unless the disk is whole or absent."""
    code, output, errors = run("export", name)
    if code == 1 and b"no disk named" in errors:
        return False
    assert code == 0 and output == dump, (name, code, errors)
    return True


def archivist(number):
    rng, disks = random.Random(number), {}
    for turn in range(ROUNDS):
        name, dump = f"disk-{number}-{turn}", b"".join(rng.choices(FILES, k=8))
        is_confirmed = run_or_kill(rng, "import", name, "-", dump=dump)
        if is_stored(name, dump):
            disks[name] = dump
        else:
            assert not is_confirmed, f"{name} was lost"

        if len(disks) > 2:
            name = rng.choice(list(disks))
            assert is_stored(name, disks[name]), f"{name} was lost"
            is_confirmed = run_or_kill(rng, "delete", name)
            if is_stored(name, disks[name]):
                assert not is_confirmed, f"{name} wasn't deleted"
            else:
                del disks[name]
    return disks


succeed("init")
with ThreadPoolExecutor(ARCHIVISTS) as pool:
    archivists = [pool.submit(archivist, number) for number in range(ARCHIVISTS)]
    reclaim_rng = random.Random(ARCHIVISTS)
    while not all(each.done() for each in archivists):
        run_or_kill(reclaim_rng, "reclaim")
        time.sleep(0.005)
        if reclaim_rng.random() < 0.2:
            succeed("verify")
    disks = {name: dump for each in archivists for name, dump in each.result().items()}

succeed("reclaim")
for name, dump in disks.items():
    assert succeed("export", name) == dump, name
    succeed("delete", name)

# The store held each sector of those disks once, and nothing else.
distinct = {dump[at : at + 512] for dump in disks.values() for at in range(0, len(dump), 512)}
assert succeed("reclaim") == f"reclaimed {len(distinct):,} sectors\n".encode()
assert os.listdir("store/packs") == os.listdir("store/disks") == []
