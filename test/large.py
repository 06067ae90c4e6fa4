#!/usr/bin/env python3
"""Runs the built program on large recipes, and totals the saved bytes without any of its code."""
import os
import random
import subprocess

from support import under_a_second, unpack

MINIMUM, PAUSE = 10, 30


def total_light(program, cards):
    region_count, steps = unpack(program)
    light = [[0, 0] for _ in range(region_count)]
    paused = 0
    for action, filter_code, ticks, *hands in steps:
        assert ticks >= MINIMUM
        if action == 0:
            paused = ticks
            continue
        assert paused >= PAUSE
        paused = 0
        if action == 2 and cards == 1:
            assert hands.count(0) == 1
        for region in range(region_count):
            if (region + 1 in hands) == (action == 2):
                light[region][filter_code - 1] += ticks
    return light


def check(region_count, least, most, background=None, cards=None, lighter=()):
    """Returns the card. Any background comes first, with those ticks through each filter.

    The last regions have the ticks in `lighter`.
    """
    wanted = [[random.randint(least, most) for _filter in range(2)] for _ in range(region_count)]
    wanted[region_count - len(lighter):] = [[ticks, ticks] for ticks in lighter]
    if background:
        wanted[0] = [background, background]
    with open("recipe", "w") as recipe:
        print(f"minimum {MINIMUM}\npause {PAUSE}", file=recipe)
        if cards:
            print(f"cards {cards}", file=recipe)
        for at, (soft, hard) in enumerate(wanted):
            keyword = "background" if background and at == 0 else "region"
            print(f"{keyword} r{at} soft {soft} hard {hard}", file=recipe)

    card = subprocess.check_output([os.environ["PROGRAM"], "recipe", "--out", "program"], text=True)
    with open("program", "rb") as program:
        assert total_light(program.read(), cards) == wanted
    totals = [line.split() for line in card.splitlines()[-region_count:]]
    assert totals == [f"r{at} {s} {s} {h} {h}".split() for at, (s, h) in enumerate(wanted)]
    return card


random.seed(1)
check(1000, MINIMUM, 100_000)
# Long exposures that are close together are the slowest to plan, since nearly every base works.
check(300, 2**32 - 100_000, 2**32 - 1)

# Nearly every region needs shade, and there's little time to spare, so it takes the sparing search.
for cards in [None, 1]:
    with under_a_second():
        card = check(100, 870, 905, background=900, cards=cards)
    assert "shade r0" not in card and "add to r0" not in card

# A few regions are shaded in the fewest steps, here two for each filter, however long they are.
base = 2**32 - 1
with under_a_second():
    card = check(100, base, base, background=base, lighter=[base - 10**9] * 2 + [10**9])
assert card.startswith("Cue card: 8 steps")

check(1000, MINIMUM, 100_000, cards=1)
check(300, 2**32 - 100_000, 2**32 - 1, cards=1)
