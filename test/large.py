#!/usr/bin/env python3
"""Runs the built program, $PROGRAM, on levels that are thousands of tiles wide."""
import os
import random
import re
import subprocess
import time

WIDTH = 5000


def run(*arguments, text=""):
    result = subprocess.run(
        [os.environ["PROGRAM"], *arguments], input=text, capture_output=True, text=True, timeout=50
    )
    assert result.stderr == "", result.stderr
    return result.returncode, result.stdout


def check_in_seconds(text, *options):
    began = time.monotonic()
    result = run("check", *options, text=text)
    seconds = time.monotonic() - began
    assert seconds < 10, f"it took {seconds:.1f} s"
    return result


def search(starts, neighbors):
    seen, waiting = set(starts), list(starts)
    while waiting:
        for found in neighbors(waiting.pop()):
            if found not in seen:
                seen.add(found)
                waiting.append(found)
    return seen


def plain_search(rows, jump):
    """Returns the unreachable gems and keys, and the trap tiles with what's held in their traps. It
    lists every move, a tile at a time, and follows that list backward from the exits. A player is a
    row, a column, the rows left of a jump, and the letters of their keys."""

    def tile(row, column, keys):
        it = rows[row][column] if 0 <= row < len(rows) and 0 <= column < len(rows[0]) else "#"
        return "#" if it in "ABCD" and it.lower() not in keys else it

    def find(symbols):
        return {(r, c) for r, text in enumerate(rows) for c, it in enumerate(text) if it in symbols}

    def enter(row, column, lift, keys):
        it = tile(row, column, keys)
        if it in "abcd":
            keys = "".join(sorted({it, *keys}))
        return [] if it == "#" else [(row, column, lift, keys)]

    def drift(players):
        places = [(r, c + by, *rest) for r, c, *rest in players for by in (-1, 0, 1)]
        return [player for place in places for player in enter(*place)]

    def is_standing(row, column, lift, keys):
        return lift == 0 and tile(row + 1, column, keys) in "#="

    sources = {}

    def moves(player):
        row, column, lift, keys = player
        if lift > 0:
            found = [(row, column, 0, keys), *drift(enter(row - 1, column, lift - 1, keys))]
        elif is_standing(*player):
            found = [(row, column, jump, keys), *drift([player])]
        else:
            found = drift(enter(row + 1, column, 0, keys))
        for move in found:
            sources.setdefault(move, []).append(player)
        return found

    reached = search([(*start, 0, "") for start in find("S")], moves)
    at_exits = [player for player in reached if rows[player[0]][player[1]] == "E"]
    escapes = search(at_exits, lambda player: sources.get(player, []))
    stuck = {}
    for player in reached - escapes:
        if is_standing(*player):
            stuck.setdefault(player[:2], []).append(player[3])

    def trap_tiles_beside(place):
        return {(place[0], place[1] - 1), (place[0], place[1] + 1)} & stuck.keys()

    traps = {}
    for place in stuck:
        if place not in traps:
            trap = search([place], trap_tiles_beside)
            held = min((keys for it in trap for keys in stuck[it]), key=lambda it: (len(it), it))
            traps.update(dict.fromkeys(trap, held))
    return find("*abcd") - {player[:2] for player in reached}, traps


def reported(report):
    lost = re.findall(r":(\d+):(\d+): unreachable ", report)
    traps = re.findall(r":(\d+):(\d+): trap, ([\d,]+) tiles? wide(?:, holding ([a-d]+))?", report)
    return (
        {(int(line) - 1, int(column) - 1) for line, column in lost},
        {
            (int(line) - 1, int(column) - 1 + offset): held
            for line, column, width, held in traps
            for offset in range(int(width.replace(",", "")))
        },
    )


def wide_levels_match_the_plain_search():
    for jump in (2, 3, 6):
        _, text = run("generate", f"--seed={jump}", f"--width={WIDTH}", "--flaws=50")
        rows = text.splitlines()[1:]
        code, report = run("check", f"--jump={jump}", text="\n".join(rows))
        assert code == 1
        assert reported(report) == plain_search(rows, jump), f"with a jump of {jump}"


def a_large_cave_matches_the_plain_search():
    rng = random.Random(1)
    rows = [["."] * 1100 for _ in range(140)]
    for _ in range(9000):
        row, column, length = rng.choice(rows), rng.randrange(1090), rng.randint(1, 10)
        row[column : column + length] = rng.choice("##=") * length
        rng.choice(rows)[rng.randrange(1100)] = "*"
    rows[3][5], rows[130][1000] = "S", "E"
    rows = ["".join(row) for row in rows]
    for jump in (2, 4):
        _, report = run("check", f"--jump={jump}", "--map=off", text="\n".join(rows))
        gems, traps = plain_search(rows, jump)
        assert gems and traps and "no exit" not in report
        assert reported(report) == (gems, traps), f"with a jump of {jump}"


def with_locks(rows, rng, keys, doors):
    """Turns that many tiles of air into keys, and that many into doors, of each letter."""
    tiles = list("\n".join(rows))
    letters = list("abcd" * keys + "ABCD" * doors)
    while letters:
        at = rng.randrange(len(tiles))
        if tiles[at] == ".":
            tiles[at] = letters.pop()
    return "".join(tiles).splitlines()


def wide_levels_with_keys_match_the_plain_search():
    for jump, keys in ((4, 3), (5, 60)):
        _, text = run("generate", f"--seed={jump}", "--width=2000", "--flaws=50")
        rows = with_locks(text.splitlines()[1:], random.Random(jump), keys, doors=500)
        _, report = run("check", f"--jump={jump}", text="\n".join(rows))
        lost, traps = plain_search(rows, jump)
        assert lost and len(set(traps.values())) > 2
        assert reported(report) == (lost, traps), f"with a jump of {jump}"


def marked_rows(report):
    """Joins the panels of one level's map."""
    rows = {}
    for line, tiles in re.findall(r"^ *(\d+) \|(.*)\|$", report, re.MULTILINE):
        rows.setdefault(line, []).append(tiles)
    return ["".join(parts) for parts in rows.values()]


def problems_between(report, first, last):
    found = []
    for line in report.splitlines():
        problem = re.match(r"stdin:\d+:(\d+): (?:trap, ([\d,]+))?", line)
        if problem:
            column, width = int(problem[1]), int((problem[2] or "1").replace(",", ""))
            if "no exit" in line or (column <= last and first < column + width):
                found.append(line)
    return found


def a_range_shows_what_a_whole_run_shows_there():
    rng = random.Random(5)
    _, text = run("generate", "--seed=4", f"--width={WIDTH}", "--flaws=50")
    plain = text.splitlines()[1:]
    for rows in (plain, with_locks(plain, rng, keys=60, doors=500)):
        text = "\n".join(rows)
        code, whole = run("check", "--jump=5", text=text)
        assert code == 1
        for first in (1, 512, 513, WIDTH, *rng.sample(range(1, WIDTH), 6)):
            last = first + rng.choice([0, 63, 700, 2 * WIDTH])
            code, part = run("check", "--jump=5", f"--only={first}-{last}", text=text)
            assert code == 1, (first, last)
            assert marked_rows(part) == [row[first - 1 : last] for row in marked_rows(whole)]
            assert problems_between(part, 1, WIDTH) == problems_between(whole, first, last)


def write_long_file(name):
    """Writes levels of many sizes. Returns what checking each alone, on the same lines, prints."""
    rng = random.Random(2)
    text, expected = "", ""
    for seed in range(60):
        size = [f"--width={rng.choice([8, 300, WIDTH])}", f"--height={rng.randint(12, 90)}"]
        _, level = run("generate", f"--seed={seed}", *size)
        expected += run("check", text="\n" * text.count("\n") + level)[1]
        text += level
    with open(name, "w") as file:
        file.write(text)
    return expected


def cores_share_a_long_file_and_print_it_in_order():
    expected = write_long_file("stdin")  # With this name, a file is reported as a pipe is.
    assert run("check", "stdin", "stdin", "stdin") == (1, expected * 3)
    with open("stdin") as file:
        assert run("check", text=file.read()) == (1, expected)

    # The cores all stop if nobody reads on.
    command = [os.environ["PROGRAM"], "check", *["stdin"] * 50]
    process = subprocess.Popen(command, stdout=subprocess.PIPE, stderr=subprocess.DEVNULL)
    process.stdout.read(1_000_000)
    process.stdout.close()
    assert process.wait(timeout=50) == 3


def run_on_cores(cores, *arguments, text=""):
    """Returns the exit code, and the reports and messages in the order that they were printed."""
    result = subprocess.run(
        [os.environ["PROGRAM"], *arguments],
        input=text,
        stdout=subprocess.PIPE,
        stderr=subprocess.STDOUT,
        text=True,
        timeout=50,
        env={**os.environ, "STET_CORES": str(cores)},
    )
    return result.returncode, result.stdout


def levels_decided_by_their_last_row(ending):
    """Returns a file, and what checking it prints. Each level would pass without its last row. A
    few are far larger than the rest, so that later pieces are finished before earlier ones."""
    rng = random.Random(3)
    lines, expected = [], ""
    for number in range(400):
        width, height = (4000, 900) if number % 130 == 0 else (rng.choice([3, 64, 999]), 40)
        first, last = len(lines) + 1, len(lines) + height
        corner = rng.choice("#*?")
        lines += ["SE".ljust(width, "."), *["#" * width] * (height - 2), corner.ljust(width, "#")]
        # A comment as wide as a row keeps to the pitch that the search for a cut follows.
        lines.append(rng.choice(["", ";", ";" * width]))
        verdict = f"{width} x {height}, 0 of"
        expected += {
            "#": f"stdin:{first}: ok: {verdict} 0 gems reachable, 0 traps\n",
            "*": f"stdin:{last}:1: unreachable gem\n"
            f"stdin:{first}: FAILED: {verdict} 1 gem reachable, 0 traps\n",
            "?": f"ledges: stdin:{last}:1: a tile has to be one of . # = * S E a b c d A B C D\n",
        }[corner]
    return ending.join(lines), expected


def any_number_of_cores_read_each_level_in_full():
    missing = 'ledges: "missing": no such file or folder\n'
    for ending in ("\n", "\r\n"):
        text, expected = levels_decided_by_their_last_row(ending)
        with open("stdin", "w", newline="") as file:
            file.write(text)
        for cores in (1, 2, 3, 4, 16):
            found = run_on_cores(cores, "check", "--map=off", "stdin", "missing", "-", text=text)
            assert found == (2, expected + missing + expected), f"on {cores} cores"


def a_redirected_file_that_grows_does_not_pass():
    level = "SE".ljust(1000, ".") + "\n" + ("#" * 1000 + "\n") * 20
    with open("growing", "w") as file:
        file.write((level + "\n") * 500 + "SE.\n###\n")
    with open("growing") as file:
        process = subprocess.Popen(
            [os.environ["PROGRAM"], "check"],
            stdin=file,
            stdout=subprocess.PIPE,
            stderr=subprocess.PIPE,
            env={**os.environ, "STET_CORES": "2"},
        )

    # The check has begun, and can't get far until its maps are read.
    os.read(process.stdout.fileno(), 1)
    with open("growing", "a") as file:
        file.write("*##\n")  # This walls a gem into the last level.
    report, message = process.communicate(timeout=50)
    assert process.returncode == 2, report.splitlines()[-1]
    assert message == b'ledges: "standard input": it has changed since it was read\n', message


def dozens_of_wide_levels_take_seconds():
    _, text = run("generate", "--count=60", "--width=8000", "--height=40", "--flaws=0")
    code, report = check_in_seconds(text)
    assert code == 0 and report.count(": ok: 8000 x 40") == 60
    code, report = check_in_seconds(text, "--only=2-7999")
    assert code == 0 and report.count(": ok: 8000 x 40, columns 2-7999") == 60


def dozens_of_wide_levels_with_keys_take_seconds():
    # Under an open sky, each of the 16 sets of keys can be carried everywhere.
    for jump, stories in ((3, 25), (64, 10)):
        air = "." * WIDTH
        rows = [air] + [air, air, "..==." * (WIDTH // 5)] * stories + [air, "SE".ljust(WIDTH, ".")]
        text = "\n".join(with_locks(rows, random.Random(4), keys=200, doors=200)) + "\n\n"
        code, report = check_in_seconds(text * 36, f"--jump={jump}")
        assert code == 0 and report.count("800 of 800 keys reachable, 0 traps") == 36


def check_two_dozen(rows):
    code, report = check_in_seconds(("\n".join(rows) + "\n\n") * 24)
    assert code == 0 and report.count(": ok: ") == 24


def with_optional_keys(rows):
    """Moves the start to a new passage below the level, from which any of the keys can be taken."""
    width = len(rows[0])
    passage = ["=#a#b#c#d", "........S"]
    return [*rows[:-1], rows[-1].replace("S", "."), *[row.ljust(width, "#") for row in passage]]


def winding_up_and_down(width, height):
    """The only route climbs and drops through the whole height, every four columns."""
    last = height - 1
    shafts = [
        ("=" if row % 2 else ".") + ("." if row == 0 else "#") + "." + ("." if row == last else "#")
        for row in range(height)
    ]
    rows = [row * (width // 4) for row in shafts]
    rows[-1] = "S" + rows[-1][1:-1] + "E"
    return rows


def winding_from_side_to_side(width, floors):
    """The only route crosses the whole width on each floor, over a hurdle every four columns."""
    ceiling = "#" * (width - 1) + "="
    rows = []
    for floor in range(floors):
        rows += [ceiling[::-1] if floor % 2 else ceiling, "." * width, "..#." * (width // 4)]
    rows[1] = rows[1][:-1] + "E"
    rows[-1] = "S" + rows[-1][1:]
    return rows


def levels_that_wind_take_seconds():
    check_two_dozen(winding_up_and_down(WIDTH, 100))
    check_two_dozen(winding_from_side_to_side(WIDTH, 25))

    # These are flooded 16 times over, and scripts are run on a build that has no vector code.
    check_two_dozen(with_optional_keys(winding_up_and_down(2000, 24)))
    check_two_dozen(with_optional_keys(winding_from_side_to_side(2000, 5)))


def one_ledge_may_be_millions_of_tiles_long():
    half = "." * 5_000_000
    code, report = check_in_seconds(f"*{half}S{half}E#*", "--map=off")
    assert code == 1 and reported(report) == ({(0, 2 * len(half) + 4)}, {})
    code, report = check_in_seconds(f"*{half}S{half}E#*", "--only=10000004-99999999999999999999")
    assert code == 1 and marked_rows(report) == ["#!"] and "0 of 1 gem reachable" in report


wide_levels_match_the_plain_search()
a_large_cave_matches_the_plain_search()
wide_levels_with_keys_match_the_plain_search()
a_range_shows_what_a_whole_run_shows_there()
cores_share_a_long_file_and_print_it_in_order()
any_number_of_cores_read_each_level_in_full()
a_redirected_file_that_grows_does_not_pass()
dozens_of_wide_levels_take_seconds()
dozens_of_wide_levels_with_keys_take_seconds()
levels_that_wind_take_seconds()
one_ledge_may_be_millions_of_tiles_long()
