#!/usr/bin/env python3
"""Checks that the built program, $PROGRAM, takes about as long however a level winds.

Machines differ, and scripts may be run on a build that has no vector code. So the limit is a
multiple of the processor time that the plainest towers take with the lowest jump. In a full build,
36 of those take about 9 s on four cores.
"""
import os
import random
import resource
import subprocess

from towers import Towers


def seconds_to_pass(text, jump):
    before = resource.getrusage(resource.RUSAGE_CHILDREN).ru_utime
    command = [os.environ["PROGRAM"], "check", "--map=off", f"--jump={jump}"]
    result = subprocess.run(command, input=text, capture_output=True, text=True, timeout=100)
    rows = text.split()
    counts = "0 of 0 gems reachable, 4 of 4 keys reachable, 0 traps"
    assert result.stdout == f"stdin:1: ok: {len(rows[0])} x {len(rows)}, {counts}\n"
    assert result.returncode == 0 and result.stderr == ""
    return resource.getrusage(resource.RUSAGE_CHILDREN).ru_utime - before


def expect_quick(cases, width):
    limit = 5 * seconds_to_pass(Towers().text(width), jump=1)
    for towers, jump in cases:
        seconds = seconds_to_pass(towers.text(width), jump)
        assert seconds < limit, f"{seconds:.1f} s is over {limit:.1f} s: jump {jump}, {towers}"


def wide_towers_are_quick_with_the_highest_jump():
    expect_quick([(Towers(), 64)], width=8011)


def jumps_over_old_ground_are_quick():
    # Each hop goes up through the stories above it, or shares its row with a stair under the sky.
    expect_quick([(Towers(floor="="), 64), (Towers(room=250, has_stairs=True), 64)], width=1011)


def towers_of_any_measurements_are_quick_with_any_jump():
    # The time goes with the width, so a few strips stand for many.
    rng = random.Random(1)
    jumps = [64] * 20 + [1, 2, 3, *rng.sample(range(4, 64), 7)]
    expect_quick([(Towers.drawn(rng, jump), jump) for jump in jumps], width=1011)


wide_towers_are_quick_with_the_highest_jump()
jumps_over_old_ground_are_quick()
towers_of_any_measurements_are_quick_with_any_jump()
