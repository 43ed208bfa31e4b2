#!/usr/bin/env python3
"""Checks what the built program's computer earns on lots 1000 to 1199, if you only pass.

Run `stet build`, and then `PROGRAM=tmp/main slow/passing.py`.
"""
import os
import re
import subprocess


def earnings(seed, level):
    command = [os.environ["PROGRAM"], "--seed", str(seed), "--level", level]
    game = subprocess.run(command, input="pass\n" * 16, capture_output=True, text=True, check=True)
    return int(re.findall(r"computer \$(\d+)\.  Carts: 0 loose", game.stdout)[0])


easy, hard = (sum(earnings(seed, level) for seed in range(1000, 1200)) for level in ["easy", "hard"])
assert 3800 <= easy < hard, (easy, hard)
