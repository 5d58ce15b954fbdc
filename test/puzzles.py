#!/usr/bin/env python3
# Checks that each number still gives the puzzle that it gave when the game was first published.
# If this fails, a change has altered puzzles that players know, so mend that and not the digests.
import hashlib
from driver import read_opening, replies


def puzzles(numbers):
    """Returns each number's title, dishes, shades and ink, without the words around them."""
    for reply in replies([f"play {number}" for number in numbers]):
        title, sizes, shades, ink = read_opening(reply)
        yield " ".join(map(str, [title, *sizes.values(), *shades.values(), ink]))


for numbers, expected in [
    (range(1, 1001), "824a3730454d1ce6"),
    (range(1001, 4001), "6f06472744aca762"),
    (range(2**63 - 1, 0, -(2**63 // 1000 + 2)), "a2fbd095c5191831"),
]:
    digest = hashlib.sha256("\n".join(puzzles(numbers)).encode()).hexdigest()[:16]
    assert digest == expected, f"a puzzle in {numbers} has changed"
