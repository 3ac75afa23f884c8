"""Writes a whole game's levels, for timing: python3 bench/make_load.py PROGRAM FOLDER

There are 60, each 2,000 to 8,000 tiles wide and 20 to 200 high. Half are made-up side-scrollers,
and half are caves. FOLDER gets a file for each, and repeated.txt, which has the set many times.
"""
import random
import subprocess
import sys
from pathlib import Path

REPEATS = 50


def side_scroller(program, seed, width, height):
    options = [f"--seed={seed}", f"--width={width}", f"--height={height}", "--flaws=3"]
    return subprocess.run([program, "generate", *options], capture_output=True, check=True).stdout


def cave(rng, width, height):
    """Stories are a few rows apart. Each is a line of short ledges, with gaps between them, and
    with walls and gems on top."""
    rows = [bytearray(b"." * width) for _ in range(height - 1)] + [bytearray(b"#" * width)]
    story_heights = rng.choice([(3,), (2, 3), (2, 3, 4), (3, 3, 4)])
    floor = height - 1
    while floor > 5:
        floor -= rng.choice(story_heights)
        column = rng.randrange(4)
        while column < width - 12:
            length = rng.randint(2, 12)
            row = floor + (rng.random() < 0.3)
            rows[row][column : column + length] = (b"=" if rng.random() < 0.4 else b"#") * length
            if rng.random() < 0.25:
                wall = column + rng.randrange(length)
                for above in range(max(row - rng.randint(1, 4), 0), row):
                    rows[above][wall] = ord("#")
            if rng.random() < 0.2:
                rows[row - 1][column + rng.randrange(length)] = ord("*")
            column += length + rng.randint(1, 6)
    rows[-2][1] = ord("S")
    rows[rng.randrange(height - 1)][-2] = ord("E")
    return b"; a cave\n" + b"\n".join(rows) + b"\n"


def main(program, folder):
    rng = random.Random(1)
    folder.mkdir(parents=True, exist_ok=True)
    levels = []
    for number in range(60):
        width, height = rng.randint(2000, 8000), rng.randint(20, 200)
        is_cave = number % 2 == 1
        text = cave(rng, width, height) if is_cave else side_scroller(program, number, width, height)
        (folder / f"level{number:02}.txt").write_bytes(text)
        levels.append(text)
    (folder / "repeated.txt").write_bytes(b"".join(levels) * REPEATS)


main(sys.argv[1], Path(sys.argv[2]))
