#!/usr/bin/env python3
"""Gives the built program a pseudo-terminal as --out, which it must refuse and send nothing."""
import os
import pty
import subprocess

with open("recipe", "w") as recipe:
    recipe.write("minimum 10\npause 30\n")
    recipe.write("background street soft 120 hard 40\nregion face soft 110 hard 40\n")

screen, terminal = pty.openpty()
os.symlink(os.ttyname(terminal), "link")
os.symlink("link", "link_to_link")


def run(out, stdout=subprocess.PIPE):
    command = [os.environ["PROGRAM"], "recipe", "--out", out]
    return subprocess.run(
        command, stdout=stdout, stderr=subprocess.PIPE, pass_fds=[terminal], text=True
    )


def expect_refused(outcome):
    assert outcome.returncode == 2 and "device" in outcome.stderr and not outcome.stdout, outcome

    # Anything that the program sent would arrive before this.
    os.write(terminal, b".")
    assert os.read(screen, 4096) == b"."


for out in [os.ttyname(terminal), "link", "link_to_link", f"/dev/fd/{terminal}"]:
    expect_refused(run(out))
expect_refused(run("/dev/stdout", stdout=terminal))

# The card may still go to a terminal, and the program to /dev/null, even through a link.
os.symlink("/dev/null", "nowhere")
for out in ["program", "/dev/null", "nowhere"]:
    assert run(out, stdout=terminal).returncode == 0
