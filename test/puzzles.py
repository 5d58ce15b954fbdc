#!/usr/bin/env python3
# Checks that each number still gives the puzzle that it gave when the game was first published.
# If this fails, a change has altered puzzles that players know, so mend that and not the digests.
import hashlib, os, re, subprocess


def puzzles(numbers):
    """Returns each number's title, dishes, shades and ink, without the words around them."""
    typed = "\n".join(f"play {number}" for number in numbers)
    done = subprocess.run([os.environ["PROGRAM"]], input=typed, capture_output=True, encoding="utf-8", timeout=120)
    assert done.returncode == 0, done.stderr
    screens = done.stdout.split("Commission ")[2:]
    assert len(screens) == len(numbers)
    for screen in screens:
        title = screen.splitlines()[0]
        dishes = re.findall(r"0 of (\d+), empty", screen)
        shades = re.findall(r"\d+/\d+", screen)
        [ink] = re.findall(r"Inkstick +(\d+)", screen)
        assert len(dishes) >= 2 and len(shades) == 5, screen
        yield " ".join([title, *dishes, *shades, ink])


for numbers, expected in [
    (range(1, 1001), "824a3730454d1ce6"),
    (range(1001, 4001), "6f06472744aca762"),
    (range(2**63 - 1, 0, -(2**63 // 1000 + 2)), "a2fbd095c5191831"),
]:
    digest = hashlib.sha256("\n".join(puzzles(numbers)).encode()).hexdigest()[:16]
    assert digest == expected, f"a puzzle in {numbers} has changed"
