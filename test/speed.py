#!/usr/bin/env python3
# Checks that a nudge takes under two seconds, from clean dishes and from positions that are hard.
import re
from stopwatch import nudge

LOST = "I see no short way from here. Type undo {}, and ask again."
WASTEFUL = "Aim for the {}. You can finish in {} moves.\nTry: {}\nThat spends more ink than the recipe. To match it, type undo {}."

for number in range(1, 501):
    assert nudge(number, "").startswith("Aim for the ")

# These have three dishes and no way, so the search has to rule out all that it can reach.
for number, moves, count in [
    (61, "w a, g a, paint a, p a c, w a 3, g b 2, p b c, p b c, w c, p c b 3", 7),
    (336, "w b, g b 2", 2),
    (380, "w c 4, g b, g c, paint c, d c, w c 4, p b c, w b 3, p c a, p b c", 6),
    (4470, "w c, g c, paint c, g c 3, w b, p c b 2", 3),
]:
    assert nudge(number, moves) == LOST.format(count)

# A dish that's ready for a stroke leaves three moves to spare, so these have far more to try.
in_3391 = "g c 2, w c, p c a, p c b, w c 3, p b c, w b, w b, d c 3, w c 2, p b a"
for number, moves, reply in [
    (4315, "grind C 2, water C, paint C, water C 3, pour C A 2, water C", LOST.format(3)),
    (4315, "w b, g c 2, w c, paint c, w c 3, p c a 2, w c, p c b 2", LOST.format(4)),
    (4315, "g c 2, w c, paint c, w c 3, p c a 2, p c b, w b", LOST.format(4)),
    (3391, in_3391, WASTEFUL.format("hill 1/3", 17, "paint A", 11)),
    (3391, f"{in_3391}, d b, w b, p b c, p c b", WASTEFUL.format("hill 1/3", 18, "discard C 1, paint A", 15)),
    (3286, "w c 4, g c, paint c, g a, w c, w b 3, p b a, p a b, d c 1", WASTEFUL.format("cliff 1/3", 14, "discard C, pour B C 2, pour A B, paint B", 6)),
    (19395, "w c 3, w a 2, g c 2, p a b 2, w a 2, p c b, d c 3, p a c 2, w c, p c a 2", LOST.format(10)),
    (41, "g c, w c 4, p c b 2, w c 2, w a, w b, d c 1, g c, d c 1, p b a", WASTEFUL.format("steam 2/15", 16, "paint B", 10)),
]:
    assert nudge(number, moves) == re.sub(r"\nTry: .*", "", reply), (number, moves)
    assert nudge(number, moves, times=2) == reply, (number, moves)

# These are the slowest that are known. They take from one to two seconds, so the limit leaves room
# for a busy machine.
moves = "g b, w a, p a b, g c, w c 4, d c 2, d b 1, w c 2, g b, p b a, w b, w b, d c 4, w c 4, d c 3, p b a, p b c"
assert nudge(8459, moves, limit=5) == LOST.format(17)
moves = "g c, w c 3, p c a 3, w b, p a b 2, w a, p b c 3, p a b 2, w b, p c a 3, w c 3, d b 1, d c 1"
assert nudge(19586, moves, times=2, limit=5) == "Aim for the shore 3/16. You can finish in 16 moves.\nTry: paint A"

# Pouring back and forth 20,000 times makes strengths of thousands of digits.
moves = "g a 2, w b 2, w c, " + ", ".join(["p a b, p b a"] * 10_000)
assert nudge(10, moves).endswith("To match it, type undo 20003.")
assert nudge(10, f"{moves}\nundo 20003") == nudge(10, "")
