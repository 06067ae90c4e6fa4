#!/usr/bin/env python3
"""Runs the built program on recipes in seconds and stops, and on the same ones written out in ticks.

The ticks are worked out here by rule 1 in NOTES.md, with fractions and 200-digit decimals.
"""
import decimal
import math
import os
import random
import subprocess
from collections import Counter
from decimal import Decimal
from fractions import Fraction

from support import under_a_second, unpack

MAX_TICKS = 2**32 - 1
decimal.getcontext().prec = 200


def count_ticks(word, tick):
    return Fraction(word[:-1]) / Fraction(tick) if word.endswith("s") else Fraction(word)


def nearest_tick(word, background, tick, percent):
    if word[0] in "+-":
        whole, part = divmod(Fraction(word), 1)
        root = Fraction(2 ** (Decimal(part.numerator) / part.denominator))
        value = count_ticks(background, tick) * Fraction(2) ** whole * root
    else:
        value = count_ticks(word, tick)
    value *= Fraction(percent, 100)
    return max(math.floor(value + Fraction(1, 2)), 1) if value else 0


def in_seconds(ticks, tick):
    return f"{ticks * Decimal(tick):f}"


def draw_length(ticks, tick):
    return f"{in_seconds(ticks, tick)}s" if tick and random.random() < 0.5 else str(ticks)


def draw_stops():
    most = random.choice([1, 3, 10])
    denominator = random.randint(1, 100)
    return random.choice("+-") + random.choice([
        f"{random.randint(0, most)}",
        f"{random.uniform(0, most):.{random.randint(1, 2)}f}",
        f"{random.randint(0, most * denominator)}/{denominator}",
    ])


def region_lines(exposures, background):
    return [
        f"{'background' if at == background else 'region'} r{at} soft {soft} hard {hard}"
        for at, (soft, hard) in enumerate(exposures)
    ]


def run(lines, *options):
    """Returns how the run ended, and what's then in the program's file."""
    with open("recipe", "w") as recipe, open("program", "w") as program:
        recipe.write("\n".join(lines))
        program.write("the last program")
    command = [os.environ["PROGRAM"], "recipe", "--out", "program", *options]
    outcome = subprocess.run(command, capture_output=True, text=True)
    with open("program", "rb") as program:
        return outcome, program.read()


def find_too_long(at, written, wanted, background):
    """Returns the region to blame for this one's first exposure that's too long, or counts from one."""
    for word, ticks, base in zip(written[at], wanted[at], wanted[background]):
        if word[0] in "+-" and base > MAX_TICKS:
            return background
        if ticks > MAX_TICKS:
            return at
    return None


def check(written, background, tick, percent, minimum=10, pause=30):
    """Returns the exit code."""
    wanted = [
        [nearest_tick(word, base, tick, percent or 100) for word, base in zip(pair, written[background])]
        for pair in written
    ]
    lines = region_lines(written, background)
    lines += [f"minimum {draw_length(minimum, tick)}", f"pause {draw_length(pause, tick)}"]
    lines += [f"tick {tick}s"] if tick else []
    outcome, program = run(lines, *(["--scale", f"{percent}%"] if percent else []))

    too_long = {find_too_long(at, written, wanted, background) for at in range(len(wanted))} - {None}
    if too_long:
        assert outcome.returncode == 2 and program == b"the last program", lines
        assert f"line {min(too_long) + 1}: " in outcome.stderr, lines
        return 2

    plain, plain_program = run(region_lines(wanted, background) + [f"minimum {minimum}", f"pause {pause}"])
    assert (outcome.returncode, outcome.stderr) == (plain.returncode, plain.stderr), lines
    assert program == plain_program, lines
    if outcome.returncode == 0:
        check_card(outcome.stdout, program, written, wanted, tick, percent)
    return outcome.returncode


def check_card(card, program, written, wanted, tick, percent):
    heading, steps, totals = [part.splitlines() for part in card.split("\n\n")]
    _region_count, saved_steps = unpack(program)
    saved = [step.ticks for step in saved_steps]
    time = f" ({in_seconds(sum(saved), tick)}s)" if tick else ""
    assert heading[0].endswith(" in all" + time + (f", scaled to {percent}%" if percent else "")), card

    numbers = [[str(ticks)] + ([in_seconds(ticks, tick)] if tick else []) for ticks in saved]
    assert [row.split()[1 : 3 if tick else 2] for row in steps[1:]] == numbers, card

    shows_written = percent or not all(word.isdigit() for pair in written for word in pair)
    assert len(totals) == len(written) + 1, card
    for at, row in enumerate(totals[1:]):
        cells = [f"r{at}"]
        for word, ticks in zip(written[at], wanted[at]):
            cells += ([word] if shows_written else []) + [str(ticks)] * 2
        assert row.split() == cells, card


def check_drawn():
    tick = random.choice([None, "0.1", "0.10", "0.025", "2", "98765432109876543210987654321.007"])
    most = random.choice([300, 100_000, MAX_TICKS])

    def draw_plain():
        return draw_length(random.randint(1, most), tick)

    written = [
        [random.choice([draw_plain(), draw_stops(), draw_stops(), "0"]) for _filter in range(2)]
        for _ in range(random.randint(0, 4))
    ]
    background = random.randint(0, len(written))
    written.insert(background, [draw_plain(), draw_plain()])
    percent = random.choice([None, 50, random.randint(1, 200), random.randint(1, 10_000)])
    return check(written, background, tick, percent)


random.seed(1)
exit_codes = Counter(check_drawn() for _ in range(300))
assert sorted(exit_codes) == [0, 1, 2] and exit_codes[0] > 100, exit_codes

# Long exposures with the largest denominator take the largest numbers to round.
hundred = [["429496729.5s"] * 2] + [[f"-{at}/100", f"-{at + 900}/100"] for at in range(1, 100)]
with under_a_second():
    assert check(hundred, 0, "0.1", 99) == 0
