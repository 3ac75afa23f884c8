#!/usr/bin/env python3
"""Checks the built program's answers for levels that are thousands of tiles wide."""
import random

from level_makers import with_locks
from plain_search import plain_search
from program import marked_rows, problems_between, reported, run

WIDTH = 5000


def wide_levels_match_the_plain_search():
    for jump in (2, 3, 6):
        _, text = run("generate", f"--seed={jump}", f"--width={WIDTH}", "--flaws=50")
        rows = text.splitlines()[1:]
        code, report = run("check", f"--jump={jump}", text="\n".join(rows))
        assert code == 1
        assert reported(report) == plain_search(rows, jump), f"with a jump of {jump}"


def a_large_cave_matches_the_plain_search():
    rng = random.Random(1)
    rows = [["."] * 1100 for _ in range(140)]
    for _ in range(9000):
        row, column, length = rng.choice(rows), rng.randrange(1090), rng.randint(1, 10)
        row[column : column + length] = rng.choice("##=") * length
        rng.choice(rows)[rng.randrange(1100)] = "*"
    rows[3][5], rows[130][1000] = "S", "E"
    rows = ["".join(row) for row in rows]
    for jump in (2, 4):
        _, report = run("check", f"--jump={jump}", "--map=off", text="\n".join(rows))
        gems, traps = plain_search(rows, jump)
        assert gems and traps and "no exit" not in report
        assert reported(report) == (gems, traps), f"with a jump of {jump}"


def wide_levels_with_keys_match_the_plain_search():
    for jump, keys in ((4, 3), (5, 60)):
        _, text = run("generate", f"--seed={jump}", "--width=2000", "--flaws=50")
        rows = with_locks(text.splitlines()[1:], random.Random(jump), keys, doors=500)
        _, report = run("check", f"--jump={jump}", text="\n".join(rows))
        lost, traps = plain_search(rows, jump)
        assert lost and len(set(traps.values())) > 2
        assert reported(report) == (lost, traps), f"with a jump of {jump}"


def a_range_shows_what_a_whole_run_shows_there():
    rng = random.Random(5)
    _, text = run("generate", "--seed=4", f"--width={WIDTH}", "--flaws=50")
    plain = text.splitlines()[1:]
    for rows in (plain, with_locks(plain, rng, keys=60, doors=500)):
        text = "\n".join(rows)
        code, whole = run("check", "--jump=5", text=text)
        assert code == 1
        for first in (1, 512, 513, WIDTH, *rng.sample(range(1, WIDTH), 6)):
            last = first + rng.choice([0, 63, 700, 2 * WIDTH])
            code, part = run("check", "--jump=5", f"--only={first}-{last}", text=text)
            assert code == 1, (first, last)
            assert marked_rows(part) == [row[first - 1 : last] for row in marked_rows(whole)]
            assert problems_between(part, 1, WIDTH) == problems_between(whole, first, last)


wide_levels_match_the_plain_search()
a_large_cave_matches_the_plain_search()
wide_levels_with_keys_match_the_plain_search()
a_range_shows_what_a_whole_run_shows_there()
