#!/usr/bin/env python3
"""Checks that the built program reads a long input whole and prints it in order, on any cores."""
import os
import random
import subprocess

from program import run, run_on_cores

WIDTH = 5000


def write_long_file(name):
    """Writes levels of many sizes. Returns what checking each alone, on the same lines, prints."""
    rng = random.Random(2)
    text, expected = "", ""
    for seed in range(60):
        size = [f"--width={rng.choice([8, 300, WIDTH])}", f"--height={rng.randint(12, 90)}"]
        _, level = run("generate", f"--seed={seed}", *size)
        expected += run("check", text="\n" * text.count("\n") + level)[1]
        text += level
    with open(name, "w") as file:
        file.write(text)
    return expected


def cores_share_a_long_file_and_print_it_in_order():
    expected = write_long_file("stdin")  # With this name, a file is reported as a pipe is.
    assert run("check", "stdin", "stdin", "stdin") == (1, expected * 3)
    with open("stdin") as file:
        assert run("check", text=file.read()) == (1, expected)

    # The cores all stop if nobody reads on.
    command = [os.environ["PROGRAM"], "check", *["stdin"] * 50]
    process = subprocess.Popen(command, stdout=subprocess.PIPE, stderr=subprocess.DEVNULL)
    process.stdout.read(1_000_000)
    process.stdout.close()
    assert process.wait(timeout=50) == 3


def levels_decided_by_their_last_row(ending):
    """Returns a file, and what checking it prints. Each level would pass without its last row. A
    few are far larger than the rest, so that later pieces are finished before earlier ones."""
    rng = random.Random(3)
    lines, expected = [], ""
    for number in range(400):
        width, height = (4000, 900) if number % 130 == 0 else (rng.choice([3, 64, 999]), 40)
        first, last = len(lines) + 1, len(lines) + height
        corner = rng.choice("#*?")
        lines += ["SE".ljust(width, "."), *["#" * width] * (height - 2), corner.ljust(width, "#")]
        # A comment as wide as a row keeps to the pitch that the search for a cut follows.
        lines.append(rng.choice(["", ";", ";" * width]))
        verdict = f"{width} x {height}, 0 of"
        expected += {
            "#": f"stdin:{first}: ok: {verdict} 0 gems reachable, 0 traps\n",
            "*": f"stdin:{last}:1: unreachable gem\n"
            f"stdin:{first}: FAILED: {verdict} 1 gem reachable, 0 traps\n",
            "?": f"ledges: stdin:{last}:1: a tile has to be one of . # = * S E a b c d A B C D\n",
        }[corner]
    return ending.join(lines), expected


def any_number_of_cores_read_each_level_in_full():
    missing = 'ledges: "missing": no such file or folder\n'
    for ending in ("\n", "\r\n"):
        text, expected = levels_decided_by_their_last_row(ending)
        with open("stdin", "w", newline="") as file:
            file.write(text)
        for cores in (1, 2, 3, 4, 16):
            found = run_on_cores(cores, "check", "--map=off", "stdin", "missing", "-", text=text)
            assert found == (2, expected + missing + expected), f"on {cores} cores"


def a_redirected_file_that_grows_does_not_pass():
    level = "SE".ljust(1000, ".") + "\n" + ("#" * 1000 + "\n") * 20
    with open("growing", "w") as file:
        file.write((level + "\n") * 500 + "SE.\n###\n")
    with open("growing") as file:
        process = subprocess.Popen(
            [os.environ["PROGRAM"], "check"],
            stdin=file,
            stdout=subprocess.PIPE,
            stderr=subprocess.PIPE,
            env={**os.environ, "STET_CORES": "2"},
        )

    # The check has begun, and can't get far until its maps are read.
    os.read(process.stdout.fileno(), 1)
    with open("growing", "a") as file:
        file.write("*##\n")  # This walls a gem into the last level.
    report, message = process.communicate(timeout=50)
    assert process.returncode == 2, report.splitlines()[-1]
    assert message == b'ledges: "standard input": it has changed since it was read\n', message


cores_share_a_long_file_and_print_it_in_order()
any_number_of_cores_read_each_level_in_full()
a_redirected_file_that_grows_does_not_pass()
