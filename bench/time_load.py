"""Times builds on make_load.py's levels: python3 bench/time_load.py FOLDER PROGRAM...

It gives each build's best time of three, and its peak memory. The output goes to /dev/null.
"""
import os
import subprocess
import sys
import time
from pathlib import Path

REPEATS = 50


def measure(command):
    began = time.monotonic()
    process = subprocess.Popen(command, stdout=subprocess.DEVNULL)
    # The peak that wait4 reports would include this script's own memory.
    peak_kb = 0
    while os.waitid(os.P_PID, process.pid, os.WEXITED | os.WNOHANG | os.WNOWAIT) is None:
        for line in Path(f"/proc/{process.pid}/status").read_text().splitlines():
            if line.startswith("VmHWM:"):
                peak_kb = int(line.split()[1])
        time.sleep(0.005)
    seconds = time.monotonic() - began
    assert process.wait() == 1
    return seconds, peak_kb / 1024


def main(folder, programs):
    loads = {"many files": sorted(folder.glob("level*")) * REPEATS, "one file": [folder / "repeated.txt"]}
    for name, files in loads.items():
        for jump in (3, 6):
            for panels in ("off", "all"):
                arguments = ["check", f"--jump={jump}", f"--map={panels}", *files]
                best = [min(measure([each, *arguments]) for _ in range(3)) for each in programs]
                cells = "".join(f"{seconds:9.2f} s {peak:7.1f} MB" for seconds, peak in best)
                print(f"{name:10}  jump {jump}  map {panels}{cells}", flush=True)


main(Path(sys.argv[1]), sys.argv[2:])
