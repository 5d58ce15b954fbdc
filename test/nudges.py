#!/usr/bin/env python3
# Compares each nudge with the plain model's. Then does as the nudges say, to the end of the painting.
# An argument sets how many commissions to model.
import collections, random, re, sys
from driver import read_opening, read_recipe, say, start
from nudge_model import Recipe, best_short_way, expected_nudge, first_table, next_tables, stroke_names, strokes_in, tables_after


def open_commission(game, number):
    opening = read_opening(say(game, f"play {number}"))
    return Recipe(first_table(opening), read_recipe(say(game, "recipe")), stroke_names(opening))


def stray(rng, recipe, strokes):
    """Follows the recipe until it has painted this many strokes, and then wanders a little."""
    ends = [0] + [at + 1 for at in strokes_in(recipe.moves)]
    made = recipe.moves[: ends[strokes]]
    table = tables_after(recipe.start, made)[-1]
    for _ in range(rng.randint(1, 7)):
        choices = dict(next_tables(table) if table.wanted else [])
        ready = [move for move in choices if move.startswith("paint")]
        if choices:
            made.append(rng.choice(ready if ready and rng.random() < 0.7 else list(choices)))
            table = choices[made[-1]]
    return made


def begin(game, made):
    say(game, "restart")
    assert not say(game, ", ".join(made)).startswith("You can't"), made


def obey(game, rng):
    """Does what the nudges say, sometimes a move at a time, and checks that they keep their word."""
    is_thrifty, has_undone = rng.random() < 0.5, False
    for _ in range(25):
        before = say(game, "look")
        say(game, "nudge")
        reply = say(game, "nudge")
        assert say(game, "look") == before
        if reply == "The painting is finished.":
            assert has_undone != "for ink" or "no more than the recipe" in before, before
            return

        undo = re.search(r"undo \d+", reply)
        if undo and (is_thrifty or "Try" not in reply):
            # After one undo there's a way, and after one for ink there's nothing more to undo.
            assert not has_undone or (has_undone == "for a way" and "Try" in reply), reply
            assert say(game, undo[0]).startswith("You take back"), reply
            has_undone = "for ink" if "Try" in reply else "for a way"
        else:
            moves = re.search(r"Try: (.*)", reply)[1].split(", ")
            assert not say(game, ", ".join(moves[: rng.choice([1, len(moves)])])).startswith("You can't"), reply
    raise AssertionError("the nudges never finished the painting")


def main(last_modeled=12):
    seen = collections.Counter()
    with start(seconds=25 * last_modeled) as game:
        # The model is too slow for more strokes than these.
        for number in range(1, last_modeled + 1):
            rng, recipe = random.Random(number), open_commission(game, number)
            strays = [stray(rng, recipe, rng.randint(len(recipe.start.sizes), 4)) for _ in range(8)]
            for made in [*strays, recipe.moves]:
                begin(game, made)
                first, second = say(game, "nudge"), say(game, "nudge")
                expected = expected_nudge(recipe, made)
                assert second == expected, f"commission {number}, after {made}:\n{second}\nexpected:\n{expected}"
                assert first == re.sub(r"\nTry: .*", "", expected), f"commission {number}, after {made}:\n{first}"
                seen.update(re.findall(r"finished|Try|discard|more ink|no short way", second))
            best_short_way.cache_clear()

        for number in range(1, 151):
            rng, recipe = random.Random(number), open_commission(game, number)
            for strokes in range(5):
                begin(game, stray(rng, recipe, strokes))
                obey(game, rng)

    # Each kind of reply came up often enough to count as tested.
    assert len(seen) == 5 and min(seen.values()) >= 5, seen


if __name__ == "__main__":
    main(*map(int, sys.argv[1:]))
