"""Runs the built program, $PROGRAM, for the scripts beside this, and reads what it prints."""
import os
import re
import subprocess
import time


def run(*arguments, text=""):
    result = subprocess.run(
        [os.environ["PROGRAM"], *arguments], input=text, capture_output=True, text=True, timeout=50
    )
    assert result.stderr == "", result.stderr
    return result.returncode, result.stdout


def run_on_cores(cores, *arguments, text=""):
    """Returns the exit code, and the reports and messages in the order that they were printed."""
    result = subprocess.run(
        [os.environ["PROGRAM"], *arguments],
        input=text,
        stdout=subprocess.PIPE,
        stderr=subprocess.STDOUT,
        text=True,
        timeout=50,
        env={**os.environ, "STET_CORES": str(cores)},
    )
    return result.returncode, result.stdout


def check_in_seconds(text, *options):
    began = time.monotonic()
    result = run("check", *options, text=text)
    seconds = time.monotonic() - began
    assert seconds < 10, f"it took {seconds:.1f} s"
    return result


def reported(report):
    lost = re.findall(r":(\d+):(\d+): unreachable ", report)
    traps = re.findall(r":(\d+):(\d+): trap, ([\d,]+) tiles? wide(?:, holding ([a-d]+))?", report)
    return (
        {(int(line) - 1, int(column) - 1) for line, column in lost},
        {
            (int(line) - 1, int(column) - 1 + offset): held
            for line, column, width, held in traps
            for offset in range(int(width.replace(",", "")))
        },
    )


def marked_rows(report):
    """Joins the panels of one level's map."""
    rows = {}
    for line, tiles in re.findall(r"^ *(\d+) \|(.*)\|$", report, re.MULTILINE):
        rows.setdefault(line, []).append(tiles)
    return ["".join(parts) for parts in rows.values()]


def problems_between(report, first, last):
    found = []
    for line in report.splitlines():
        problem = re.match(r"stdin:\d+:(\d+): (?:trap, ([\d,]+))?", line)
        if problem:
            column, width = int(problem[1]), int((problem[2] or "1").replace(",", ""))
            if "no exit" in line or (column <= last and first < column + width):
                found.append(line)
    return found
