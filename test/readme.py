#!/usr/bin/env python3
"""The example in README.md runs as shown in an empty folder."""
import subprocess
from pathlib import Path

readme = (Path(__file__).parent.parent / "README.md").read_text()
example = readme.split("```console\n")[1].split("```")[0]
steps = [step.split("\n", 1) for step in example.split("$ ")[1:]]
assert steps, "the example has no commands"

for command, shown in steps:
    script = f'sectors() {{ "$PROGRAM" "$@"; }}; {command}'
    done = subprocess.run(["sh", "-c", script], capture_output=True, text=True, timeout=120)
    assert (done.returncode, done.stdout, done.stderr) == (0, shown, ""), done
