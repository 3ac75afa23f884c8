#!/usr/bin/env python3
"""Times 36 full-size levels of towers on a full build: python3 slow/time_towers.py PROGRAM

The first towers are the plainest, and the others are the slowest that have been found.
"""
import subprocess
import sys
import time
from pathlib import Path

sys.path.insert(0, str(Path(__file__).parent.parent / "test"))
from level_makers import Towers

COUNT = 36
LIMIT_SECONDS = 40  # This is for four cores.


def seconds_to_pass(program, towers, jump):
    text = towers.text() * COUNT
    command = [program, "check", "--map=off", f"--jump={jump}"]
    began = time.monotonic()
    result = subprocess.run(command, input=text, capture_output=True, text=True, check=True)
    assert result.stdout.count(": ok: 8011 x 197, ") == COUNT
    return time.monotonic() - began


for towers, jumps in [
    (Towers(), (1, 3, 8, 9, 16, 64)),
    (Towers(room=165, shaft=5), (8, 64)),
    (Towers(room=5, shaft=1, floor="="), (64,)),
    (Towers(room=9, shaft=1), (64,)),
    (Towers(room=61, hurdle=47, shaft=2), (64,)),
]:
    for jump in jumps:
        seconds = seconds_to_pass(sys.argv[1], towers, jump)
        print(f"{seconds:5.1f} s  jump {jump:2}  {towers}", flush=True)
        assert seconds < LIMIT_SECONDS
