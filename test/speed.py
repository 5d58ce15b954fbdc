#!/usr/bin/env python3
# Checks that a nudge takes under two seconds of the processor's time, which other scripts can't use up.
import os, resource, subprocess


def nudge(number, moves):
    before = resource.getrusage(resource.RUSAGE_CHILDREN)
    command = [os.environ["PROGRAM"], str(number)]
    done = subprocess.run(command, input=f"{moves}\nnudge", capture_output=True, encoding="utf-8", timeout=120)
    after = resource.getrusage(resource.RUSAGE_CHILDREN)
    assert done.returncode == 0, done.stderr
    seconds = after.ru_utime + after.ru_stime - before.ru_utime - before.ru_stime
    assert seconds < 2, f"commission {number} took {seconds:.1f} s after {moves[:100]!r}"
    return done.stdout.strip().split("\n\n")[-1]


for number in range(1, 501):
    assert nudge(number, "").startswith("Aim for the ")

# These have three dishes and no way, so the search has to rule out all that it can reach.
for number, moves, count in [
    (61, "w a, g a, paint a, p a c, w a 3, g b 2, p b c, p b c, w c, p c b 3", 7),
    (336, "w b, g b 2", 2),
    (380, "w c 4, g b, g c, paint c, d c, w c 4, p b c, w b 3, p c a, p b c", 6),
    (4470, "w c, g c, paint c, g c 3, w b, p c b 2", 3),
]:
    assert nudge(number, moves) == f"I see no short way from here. Type undo {count}, and ask again."

# Pouring back and forth 20,000 times makes strengths of thousands of digits.
moves = "g a 2, w b 2, w c, " + ", ".join(["p a b, p b a"] * 10_000)
assert nudge(10, moves).endswith("To match it, type undo 20003.")
assert nudge(10, f"{moves}\nundo 20003") == nudge(10, "")
