#!/usr/bin/env python3
"""Checks that the built program is quick however a level winds."""
import os
import random
import resource
import subprocess

from level_makers import Towers, winding_from_side_to_side, winding_up_and_down, with_optional_keys
from program import check_in_seconds


def check_two_dozen(rows):
    code, report = check_in_seconds(("\n".join(rows) + "\n\n") * 24)
    assert code == 0 and report.count(": ok: ") == 24


def levels_that_wind_take_seconds():
    check_two_dozen(winding_up_and_down(5000, 100))
    check_two_dozen(winding_from_side_to_side(5000, 25))

    # These are flooded 16 times over, and scripts are run on a build that has no vector code.
    check_two_dozen(with_optional_keys(winding_up_and_down(2000, 24)))
    check_two_dozen(with_optional_keys(winding_from_side_to_side(2000, 5)))


def seconds_to_pass(text, jump):
    before = resource.getrusage(resource.RUSAGE_CHILDREN).ru_utime
    command = [os.environ["PROGRAM"], "check", "--map=off", f"--jump={jump}"]
    result = subprocess.run(command, input=text, capture_output=True, text=True, timeout=100)
    rows = text.split()
    counts = "0 of 0 gems reachable, 4 of 4 keys reachable, 0 traps"
    assert result.stdout == f"stdin:1: ok: {len(rows[0])} x {len(rows)}, {counts}\n"
    assert result.returncode == 0 and result.stderr == ""
    return resource.getrusage(resource.RUSAGE_CHILDREN).ru_utime - before


def expect_quick(cases, width):
    """Machines differ, and scripts may be run on a build that has no vector code. So the limit is a
    multiple of the processor time that the plainest towers take with the lowest jump. In a full
    build, 36 of those take about 9 s on four cores."""
    limit = 5 * seconds_to_pass(Towers().text(width), jump=1)
    for towers, jump in cases:
        seconds = seconds_to_pass(towers.text(width), jump)
        assert seconds < limit, f"{seconds:.1f} s is over {limit:.1f} s: jump {jump}, {towers}"


def wide_towers_are_quick_with_the_highest_jump():
    expect_quick([(Towers(), 64)], width=8011)


def jumps_over_old_ground_are_quick():
    # Each hop goes up through the stories above it, or shares its row with a stair under the sky.
    expect_quick([(Towers(floor="="), 64), (Towers(room=250, has_stairs=True), 64)], width=1011)


def towers_of_any_measurements_are_quick_with_any_jump():
    # The time goes with the width, so a few strips stand for many.
    rng = random.Random(1)
    jumps = [64] * 20 + [1, 2, 3, *rng.sample(range(4, 64), 7)]
    expect_quick([(Towers.drawn(rng, jump), jump) for jump in jumps], width=1011)


levels_that_wind_take_seconds()
wide_towers_are_quick_with_the_highest_jump()
jumps_over_old_ground_are_quick()
towers_of_any_measurements_are_quick_with_any_jump()
