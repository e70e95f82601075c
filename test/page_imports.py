#!/usr/bin/env python3
"""Checks that no guard whose proof rests on claims is in a file that the page imports.

`stet prove` accepts such a guard, but `stet release` doesn't, and the gate makes no release.
"""
import os
import re
import subprocess
from pathlib import Path

os.chdir(Path(__file__).resolve().parent.parent)
imported = {
    os.path.relpath(f"{source.parent}/{module}.stet")
    for source in Path("site/src").rglob("*.stet")
    for module in re.findall(r"^import (\.\S+)", source.read_text(), re.MULTILINE)
}
listing = subprocess.run(["stet", "check", "-v"], stdout=subprocess.PIPE, text=True, check=True).stdout
guards = re.findall(r"^(\S+?):(\d+):\d+: .*left to the prover of claims", listing, re.MULTILINE)
assert guards, "the logbook has such guards, so stet must have reworded its list"

refused = [f"{file}:{line}" for file, line in guards if file in imported]
assert not refused, f"a release would refuse the guards at {', '.join(refused)}"
