#!/usr/bin/env python3
"""Checks that the built program takes seconds for wide levels. winding.py times those that wind."""
import random

from level_makers import with_locks
from program import check_in_seconds, marked_rows, reported, run

WIDTH = 5000


def dozens_of_wide_levels_take_seconds():
    _, text = run("generate", "--count=60", "--width=8000", "--height=40", "--flaws=0")
    code, report = check_in_seconds(text)
    assert code == 0 and report.count(": ok: 8000 x 40") == 60
    code, report = check_in_seconds(text, "--only=2-7999")
    assert code == 0 and report.count(": ok: 8000 x 40, columns 2-7999") == 60


def dozens_of_wide_levels_with_keys_take_seconds():
    # Under an open sky, each of the 16 sets of keys can be carried everywhere.
    for jump, stories in ((3, 25), (64, 10)):
        air = "." * WIDTH
        rows = [air] + [air, air, "..==." * (WIDTH // 5)] * stories + [air, "SE".ljust(WIDTH, ".")]
        text = "\n".join(with_locks(rows, random.Random(4), keys=200, doors=200)) + "\n\n"
        code, report = check_in_seconds(text * 36, f"--jump={jump}")
        assert code == 0 and report.count("800 of 800 keys reachable, 0 traps") == 36


def one_ledge_may_be_millions_of_tiles_long():
    half = "." * 5_000_000
    code, report = check_in_seconds(f"*{half}S{half}E#*", "--map=off")
    assert code == 1 and reported(report) == ({(0, 2 * len(half) + 4)}, {})
    code, report = check_in_seconds(f"*{half}S{half}E#*", "--only=10000004-99999999999999999999")
    assert code == 1 and marked_rows(report) == ["#!"] and "0 of 1 gem reachable" in report


dozens_of_wide_levels_take_seconds()
dozens_of_wide_levels_with_keys_take_seconds()
one_ledge_may_be_millions_of_tiles_long()
