#!/usr/bin/env python3
# Checks that a nudge takes under two seconds, from drawn positions of the kind that takes longest.
import random
from driver import read_opening, replies
from nudge_model import first_table, next_tables
from stopwatch import nudge


def promise(table):
    """Ranks a table by how much it leaves to try: the strokes that are ready, and then the ink."""
    return len(table.wanted & {strength for _, strength in table.dishes}), table.ink_left


def drawn_moves(rng, start):
    """Wanders toward a table with dishes ready for different strokes. Aimless moves seldom get there."""
    best = (promise(start), [])
    for _ in range(8):
        table, made = start, []
        for _ in range(20):
            choices = [(move, after) for move, after in next_tables(table) if after.ink_left and "paint" not in move]
            choices = [(move, after) for move, after in choices if "discard" not in move or rng.random() < 0.2] or choices
            move, table = max(rng.sample(choices, min(6, len(choices))), key=lambda choice: promise(choice[1])[0])
            made = made + [move]
            best = max(best, (promise(table), made), key=lambda found: found[0])
    return best


drawn = 0
numbers = range(1, 2001)
for number, reply in zip(numbers, replies([f"play {number}" for number in numbers])):
    start = first_table(read_opening(reply))
    if len(start.sizes) == 3:
        (ready, _), moves = drawn_moves(random.Random(number), start)
        assert nudge(number, ", ".join(moves)).startswith(("Aim for the ", "I see no short way"))
        drawn += ready >= 2
assert drawn >= 500, drawn
