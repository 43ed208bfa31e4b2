#!/usr/bin/env python3
"""Plays whole games against the built program by following its hints.

Each line is sent only after its prompt has arrived, as it would be at a terminal.
"""
import os
import re
import signal
import subprocess
import time

signal.alarm(120)  # A prompt that never arrives fails the test.


def read_reply(game):
    """Returns the lines up to the next prompt, or up to the end of the game."""
    lines = []
    while line := game.stdout.readline():
        assert line.endswith("\n"), line
        lines.append(line.rstrip("\n"))
        if line.endswith("help):\n"):
            break
    return lines


def ask(game, line):
    asked_at = time.monotonic()
    game.stdin.write(line + "\n")
    game.stdin.flush()
    reply = read_reply(game)
    assert time.monotonic() - asked_at < 1, f"the reply to {line!r} took over a second"
    return reply


def play(arguments, opening=""):
    """Types each word of the opening as a line, and then follows the hints."""
    game = subprocess.Popen(
        [os.environ["PROGRAM"], *arguments], stdin=subprocess.PIPE, stdout=subprocess.PIPE, text=True
    )
    reply = read_reply(game)
    lines = list(reply)
    for line in opening.split():
        reply = ask(game, line)
        lines += reply
    while reply[-1].endswith("help):"):
        reply = ask(game, ask(game, "hint")[0].removeprefix("Try: "))
        lines += reply
    assert game.wait() == 0

    text = "\n".join(lines)
    assert "Nothing has moved" not in text, text
    counts = re.findall(r"Carts: (\d+) loose, (\d+) returned, (\d+) lost", text)
    assert all(sum(map(int, count)) == 16 for count in counts) and counts[-1][0] == "0", text

    # Each picture has the round that you're asked to play, and the last has the one just played.
    rounds = [int(number) for number in re.findall(r"^Round (\d+) of 16", text, re.MULTILINE)]
    assert rounds == [*range(1, len(rounds)), len(rounds) - 1], text

    yours = sum(map(int, re.findall(r"you collect \$(\d+)", text)))
    theirs = sum(map(int, re.findall(r"the computer collects \$(\d+)", text)))
    if yours > theirs:
        verdict = f"You win, ${yours} to ${theirs}!"
    elif yours < theirs:
        verdict = f"The computer wins, ${theirs} to ${yours}."
    else:
        verdict = f"It's a tie, at ${yours} each."
    assert lines[-1] == verdict, text
    return text


for seed in range(10):
    for level in ["easy", "hard"]:
        play(["--seed", str(seed), "--level", level])

# These reach round 16 with a train in your hand.
text = play(
    ["--seed", "2490", "--level", "hard"],
    "essgep swep wsep swep p p p wsep p swep sewp eswp sewp eswp sep",
)
assert text.endswith("You win, $15 to $2!"), text
text = play(["--seed", "190"], "egwp wsseep ep" + " p" * 12)
assert text.endswith("You win, $15 to $11!"), text
