#!/usr/bin/env python3
# Checks long games against Python's own fractions, and that each reply comes before the next line.
import re, sys
from fractions import Fraction
from driver import play, read_recipe_lines, replies, start

if hasattr(sys, "set_int_max_str_digits"):
    sys.set_int_max_str_digits(0)

# Pouring back and forth 20,000 times makes strengths of thousands of digits.
rounds = 10_000
a, b = Fraction(1), Fraction(0)
for _ in range(rounds):
    b = (2 * b + a) / 3
    a = (a + b) / 2
output = play(["play 2", "g a 2, w b 2", ", ".join(["p a b, p b a"] * rounds), "paint a"])
assert re.findall(r"strength ([\d/]+)", output)[-2:] == [str(a), str(b)]
assert "too dark for the sail 1/2." in output

# The same pours can follow a restart, or an undo of them all, on one line.
pours = ", ".join(["p a b, p b a"] * rounds)
output = play(["play 2", f"restart, g a 2, w b 2, {pours}", f"undo {2 * rounds}, {pours}"])
assert re.findall(r"strength ([\d/]+)", output) == [str(a), str(b)] * 2

# Each printed recipe, typed back in, finishes its commission.
numbers = [*range(1, 1001), 2**63 - 1]
recipes = replies([line for n in numbers for line in (f"play {n}", "recipe")])[1::2]
lines = []
for number, recipe in zip(numbers, recipes):
    lines += [f"play {number}", *read_recipe_lines(recipe)]
output = play(lines)
assert output.count("It can't be done with less.") == len(numbers)
assert "Dead end" not in output

# A reply isn't held back while the program waits for more input.
with start(seconds=30) as game:
    game.stdin.write("water b\n")
    game.stdin.flush()
    assert any("1 of 3, clear water" in line for line in game.stdout)
