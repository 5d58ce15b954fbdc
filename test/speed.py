#!/usr/bin/env python3
# Checks that a nudge takes under two seconds of the processor's time, which other scripts can't use up.
import os, random, re, resource, subprocess
from nudges import next_tables, open_commission

LOST = "I see no short way from here. Type undo {}, and ask again."
WASTEFUL = "Aim for the {}. You can finish in {} moves.\nTry: {}\nThat spends more ink than the recipe. To match it, type undo {}."


def nudge(number, moves, times=1):
    before = resource.getrusage(resource.RUSAGE_CHILDREN)
    command = [os.environ["PROGRAM"], str(number)]
    done = subprocess.run(command, input=moves + "\nnudge" * times, capture_output=True, encoding="utf-8", timeout=120)
    after = resource.getrusage(resource.RUSAGE_CHILDREN)
    assert done.returncode == 0, done.stderr
    seconds = (after.ru_utime + after.ru_stime - before.ru_utime - before.ru_stime) / times
    assert seconds < 2, f"commission {number} took {seconds:.1f} s after {moves[:100]!r}"
    return done.stdout.strip().split("\n\n")[-1]


for number in range(1, 501):
    assert nudge(number, "").startswith("Aim for the ")

# These have three dishes and no way, so the search has to rule out all that it can reach.
for number, moves, count in [
    (61, "w a, g a, paint a, p a c, w a 3, g b 2, p b c, p b c, w c, p c b 3", 7),
    (336, "w b, g b 2", 2),
    (380, "w c 4, g b, g c, paint c, d c, w c 4, p b c, w b 3, p c a, p b c", 6),
    (4470, "w c, g c, paint c, g c 3, w b, p c b 2", 3),
]:
    assert nudge(number, moves) == LOST.format(count)

# A dish that's ready for a stroke leaves three moves to spare, so these have far more to try.
in_3391 = "g c 2, w c, p c a, p c b, w c 3, p b c, w b, w b, d c 3, w c 2, p b a"
for number, moves, reply in [
    (4315, "grind C 2, water C, paint C, water C 3, pour C A 2, water C", LOST.format(3)),
    (4315, "w b, g c 2, w c, paint c, w c 3, p c a 2, w c, p c b 2", LOST.format(4)),
    (4315, "g c 2, w c, paint c, w c 3, p c a 2, p c b, w b", LOST.format(4)),
    (3391, in_3391, WASTEFUL.format("hill 1/3", 17, "paint A", 11)),
    (3391, f"{in_3391}, d b, w b, p b c, p c b", WASTEFUL.format("hill 1/3", 18, "discard C 1, paint A", 15)),
    (3286, "w c 4, g c, paint c, g a, w c, w b 3, p b a, p a b, d c 1", WASTEFUL.format("cliff 1/3", 14, "discard C, pour B C 2, pour A B, paint B", 6)),
    (19395, "w c 3, w a 2, g c 2, p a b 2, w a 2, p c b, d c 3, p a c 2, w c, p c a 2", LOST.format(10)),
    (41, "g c, w c 4, p c b 2, w c 2, w a, w b, d c 1, g c, d c 1, p b a", WASTEFUL.format("steam 2/15", 16, "paint B", 10)),
]:
    assert nudge(number, moves) == re.sub(r"\nTry: .*", "", reply), (number, moves)
    assert nudge(number, moves, times=2) == reply, (number, moves)


def promise(table):
    """Ranks a table by how much it leaves to try: the strokes that are ready, and then the ink."""
    return len(table.wanted & {strength for _, strength in table.dishes}), table.ink_left


def drawn_moves(rng, start):
    """Wanders toward a table with dishes ready for different strokes. Aimless moves seldom get there."""
    best = (promise(start), [])
    for _ in range(8):
        table, made = start, []
        for _ in range(20):
            choices = [(move, after) for move, after in next_tables(table) if after.ink_left and "paint" not in move]
            choices = [(move, after) for move, after in choices if "discard" not in move or rng.random() < 0.2] or choices
            move, table = max(rng.sample(choices, min(6, len(choices))), key=lambda choice: promise(choice[1])[0])
            made = made + [move]
            best = max(best, (promise(table), made), key=lambda found: found[0])
    return best


drawn = 0
with subprocess.Popen(["timeout", "600", os.environ["PROGRAM"]], stdin=subprocess.PIPE, stdout=subprocess.PIPE, encoding="utf-8") as game:
    for number in range(1, 2001):
        start = open_commission(game, number).start
        if len(start.sizes) == 3:
            (ready, _), moves = drawn_moves(random.Random(number), start)
            assert nudge(number, ", ".join(moves)).startswith(("Aim for the ", "I see no short way"))
            drawn += ready >= 2
assert drawn >= 500, drawn

# Pouring back and forth 20,000 times makes strengths of thousands of digits.
moves = "g a 2, w b 2, w c, " + ", ".join(["p a b, p b a"] * 10_000)
assert nudge(10, moves).endswith("To match it, type undo 20003.")
assert nudge(10, f"{moves}\nundo 20003") == nudge(10, "")
