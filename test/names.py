#!/usr/bin/env python3
"""Every line about a disk gives its name's very bytes, and each listed name works."""
import os
import random
import shutil
import subprocess

# Bytes that aren't UTF-8, characters that are cut short, those that Stet uses to escape such bytes,
# and those that a message or a command line might treat specially.
PIECES = [bytes([byte]) for byte in b"a -\\\"'\x80\x9b\xbf\xe9\xf4\xff"]
PIECES += [b"\xe2\x82", b"\xed\xa0\x80", b"--help"]
PIECES += [char.encode() for char in "\xe9\xa0\u200f\u2028\ufffd\U0010fe80\U0010fee9"]
rng = random.Random(0)
NAMES = sorted({*PIECES, *(b"".join(rng.choices(PIECES, k=3)) for _ in range(40))})


def run(*arguments, dump=b"", exit_code=0):
    command = [os.environ["PROGRAM"], "names", *arguments]
    done = subprocess.run(command, input=dump, capture_output=True, timeout=120)
    assert done.returncode == exit_code, done
    return done


def lines(output):
    return output.split(b"\n")[:-1]


def expect_each(output, pattern):
    assert output == [pattern % name for name in listed], output


run("init")
for name in NAMES:
    imported = run("import", "--", name, "-", dump=name).stdout
    assert imported == b"imported %s: 1 sector, 1 new\n" % name, imported

listed = [line.split(b" ", 2)[2] for line in lines(run("list").stdout)]
assert sorted(listed) == NAMES, listed
for name in listed:
    assert run("export", "--", name).stdout == name

shutil.copytree("names", "names-backup")
for file in os.listdir("names/disks"):
    os.remove(f"names/disks/{file}")
expect_each(lines(run("verify", exit_code=3).stdout)[:-1], b"damaged %s: extent unknown")
expect_each(lines(run("reclaim", exit_code=3).stderr), b"sectors: damaged references: %s")
salvages = [run("export", "--salvage", "--", name, exit_code=3).stderr for name in listed]
expect_each(salvages, b"damaged %s: extent unknown\n")
expect_each(lines(run("repair", "--from", "names-backup").stdout)[:-1], b"mended %s")

for file in os.listdir("names/disks"):
    os.remove(f"names/disks/{file}")
    os.mkdir(f"names/disks/{file}")
expect_each(lines(run("verify", exit_code=1).stdout)[:-1], b"unreadable %s")
expect_each([run("delete", "--", name).stdout for name in listed], b"deleted %s\n")
