#!/usr/bin/env python3
"""Runs the built program, $PROGRAM, on levels that are thousands of tiles wide."""
import os
import random
import re
import subprocess
import time

WIDTH = 5000


def run(*arguments, text=""):
    result = subprocess.run(
        [os.environ["PROGRAM"], *arguments], input=text, capture_output=True, text=True, timeout=50
    )
    assert result.stderr == "", result.stderr
    return result.returncode, result.stdout


def check_in_seconds(text, *options):
    began = time.monotonic()
    result = run("check", *options, text=text)
    seconds = time.monotonic() - began
    assert seconds < 10, f"it took {seconds:.1f} s"
    return result


def search(starts, neighbors):
    seen, waiting = set(starts), list(starts)
    while waiting:
        for found in neighbors(waiting.pop()):
            if found not in seen:
                seen.add(found)
                waiting.append(found)
    return seen


def plain_search(rows, jump):
    """Returns the unreachable gems and the traps. It lists every move, a tile at a time, and
    follows that list backward from the exits. A player is a row, a column, and the rows left of
    a jump."""

    def tile(row, column):
        return rows[row][column] if 0 <= row < len(rows) and 0 <= column < len(rows[0]) else "#"

    def find(symbol):
        return {(r, c) for r, text in enumerate(rows) for c, it in enumerate(text) if it == symbol}

    sources = {}

    def moves(player):
        row, column, lift = player
        if lift > 0:
            found = [(row, column, 0)]
            if tile(row - 1, column) != "#":
                found += [(row - 1, column + step, lift - 1) for step in (-1, 0, 1)]
        elif tile(row + 1, column) in "#=":
            found = [(row, column, jump), (row, column - 1, 0), (row, column + 1, 0)]
        else:
            found = [(row + 1, column + step, 0) for step in (-1, 0, 1)]
        found = [move for move in found if tile(*move[:2]) != "#"]
        for move in found:
            sources.setdefault(move, []).append(player)
        return found

    reached = search([(*start, 0) for start in find("S")], moves)
    at_exits = [player for player in reached if tile(*player[:2]) == "E"]
    escapes = search(at_exits, lambda player: sources.get(player, []))
    traps = {(r, c) for r, c, lift in reached - escapes if lift == 0 and tile(r + 1, c) in "#="}
    return find("*") - {player[:2] for player in reached}, traps


def reported(report):
    gems = re.findall(r":(\d+):(\d+): unreachable gem", report)
    traps = re.findall(r":(\d+):(\d+): trap, ([\d,]+) ", report)
    return (
        {(int(line) - 1, int(column) - 1) for line, column in gems},
        {
            (int(line) - 1, int(column) - 1 + offset)
            for line, column, width in traps
            for offset in range(int(width.replace(",", "")))
        },
    )


def wide_levels_match_the_plain_search():
    for jump in (2, 3, 6):
        _, text = run("generate", f"--seed={jump}", f"--width={WIDTH}", "--flaws=50")
        rows = text.splitlines()[1:]
        code, report = run("check", f"--jump={jump}", text="\n".join(rows))
        assert code == 1
        assert reported(report) == plain_search(rows, jump), f"with a jump of {jump}"


def a_large_cave_matches_the_plain_search():
    rng = random.Random(1)
    rows = [["."] * 1100 for _ in range(140)]
    for _ in range(9000):
        row, column, length = rng.choice(rows), rng.randrange(1090), rng.randint(1, 10)
        row[column : column + length] = rng.choice("##=") * length
        rng.choice(rows)[rng.randrange(1100)] = "*"
    rows[3][5], rows[130][1000] = "S", "E"
    rows = ["".join(row) for row in rows]
    for jump in (2, 4):
        _, report = run("check", f"--jump={jump}", "--map=off", text="\n".join(rows))
        gems, traps = plain_search(rows, jump)
        assert gems and traps and "no exit" not in report
        assert reported(report) == (gems, traps), f"with a jump of {jump}"


def write_long_file(name):
    """Writes levels of many sizes. Returns what checking each alone, on the same lines, prints."""
    rng = random.Random(2)
    text, expected = "", ""
    for seed in range(60):
        size = [f"--width={rng.choice([8, 300, WIDTH])}", f"--height={rng.randint(12, 90)}"]
        _, level = run("generate", f"--seed={seed}", *size)
        expected += run("check", text="\n" * text.count("\n") + level)[1]
        text += level
    with open(name, "w") as file:
        file.write(text)
    return expected


def cores_share_a_long_file_and_print_it_in_order():
    expected = write_long_file("stdin")  # With this name, a file is reported as a pipe is.
    assert run("check", "stdin", "stdin", "stdin") == (1, expected * 3)
    with open("stdin") as file:
        assert run("check", text=file.read()) == (1, expected)

    # The cores all stop if nobody reads on.
    command = [os.environ["PROGRAM"], "check", *["stdin"] * 50]
    process = subprocess.Popen(command, stdout=subprocess.PIPE, stderr=subprocess.DEVNULL)
    process.stdout.read(1_000_000)
    process.stdout.close()
    assert process.wait(timeout=50) == 3


def run_on_cores(cores, *arguments, text=""):
    """Returns the exit code, and the reports and messages in the order that they were printed."""
    result = subprocess.run(
        [os.environ["PROGRAM"], *arguments],
        input=text,
        stdout=subprocess.PIPE,
        stderr=subprocess.STDOUT,
        text=True,
        timeout=50,
        env={**os.environ, "STET_CORES": str(cores)},
    )
    return result.returncode, result.stdout


def levels_decided_by_their_last_row(ending):
    """Returns a file, and what checking it prints. Each level would pass without its last row. A
    few are far larger than the rest, so that later pieces are finished before earlier ones."""
    rng = random.Random(3)
    lines, expected = [], ""
    for number in range(400):
        width, height = (4000, 900) if number % 130 == 0 else (rng.choice([3, 64, 999]), 40)
        first, last = len(lines) + 1, len(lines) + height
        corner = rng.choice("#*?")
        lines += ["SE".ljust(width, "."), *["#" * width] * (height - 2), corner.ljust(width, "#")]
        # A comment as wide as a row keeps to the pitch that the search for a cut follows.
        lines.append(rng.choice(["", ";", ";" * width]))
        verdict = f"{width} x {height}, 0 of"
        expected += {
            "#": f"stdin:{first}: ok: {verdict} 0 gems reachable, 0 traps\n",
            "*": f"stdin:{last}:1: unreachable gem\n"
            f"stdin:{first}: FAILED: {verdict} 1 gem reachable, 0 traps\n",
            "?": f"ledges: stdin:{last}:1: a tile has to be one of . # = * S E a b c d A B C D\n",
        }[corner]
    return ending.join(lines), expected


def any_number_of_cores_read_each_level_in_full():
    missing = 'ledges: "missing": no such file or folder\n'
    for ending in ("\n", "\r\n"):
        text, expected = levels_decided_by_their_last_row(ending)
        with open("stdin", "w", newline="") as file:
            file.write(text)
        for cores in (1, 2, 3, 4, 16):
            found = run_on_cores(cores, "check", "--map=off", "stdin", "missing", "-", text=text)
            assert found == (2, expected + missing + expected), f"on {cores} cores"


def a_redirected_file_that_grows_does_not_pass():
    level = "SE".ljust(1000, ".") + "\n" + ("#" * 1000 + "\n") * 20
    with open("growing", "w") as file:
        file.write((level + "\n") * 500 + "SE.\n###\n")
    with open("growing") as file:
        process = subprocess.Popen(
            [os.environ["PROGRAM"], "check"],
            stdin=file,
            stdout=subprocess.PIPE,
            stderr=subprocess.PIPE,
            env={**os.environ, "STET_CORES": "2"},
        )

    # The check has begun, and can't get far until its maps are read.
    os.read(process.stdout.fileno(), 1)
    with open("growing", "a") as file:
        file.write("*##\n")  # This walls a gem into the last level.
    report, message = process.communicate(timeout=50)
    assert process.returncode == 2, report.splitlines()[-1]
    assert message == b'ledges: "standard input": it has changed since it was read\n', message


def dozens_of_wide_levels_take_seconds():
    _, text = run("generate", "--count=60", "--width=8000", "--height=40", "--flaws=0")
    code, report = check_in_seconds(text)
    assert code == 0 and report.count(": ok: 8000 x 40") == 60


def check_two_dozen(rows):
    code, report = check_in_seconds(("\n".join(rows) + "\n\n") * 24)
    assert code == 0 and report.count(": ok: ") == 24


def levels_that_wind_up_and_down_take_seconds():
    # The only route climbs and drops through the whole height, every four columns.
    shafts = [
        ("=" if row % 2 else ".") + ("." if row == 0 else "#") + "." + ("." if row == 99 else "#")
        for row in range(100)
    ]
    rows = [row * (WIDTH // 4) for row in shafts]
    rows[-1] = "S" + rows[-1][1:-1] + "E"
    check_two_dozen(rows)


def levels_that_wind_from_side_to_side_take_seconds():
    # The only route crosses the whole width on each floor, over a hurdle every four columns.
    ceiling = "#" * (WIDTH - 1) + "="
    rows = []
    for floor in range(25):
        rows += [ceiling[::-1] if floor % 2 else ceiling, "." * WIDTH, "..#." * (WIDTH // 4)]
    rows[1] = rows[1][:-1] + "E"
    rows[-1] = "S" + rows[-1][1:]
    check_two_dozen(rows)


def one_ledge_may_be_millions_of_tiles_long():
    half = "." * 5_000_000
    code, report = check_in_seconds(f"*{half}S{half}E#*", "--map=off")
    assert code == 1 and reported(report) == ({(0, 2 * len(half) + 4)}, set())


wide_levels_match_the_plain_search()
a_large_cave_matches_the_plain_search()
cores_share_a_long_file_and_print_it_in_order()
any_number_of_cores_read_each_level_in_full()
a_redirected_file_that_grows_does_not_pass()
dozens_of_wide_levels_take_seconds()
levels_that_wind_up_and_down_take_seconds()
levels_that_wind_from_side_to_side_take_seconds()
one_ledge_may_be_millions_of_tiles_long()
