#!/usr/bin/env python3
# Compares each nudge with a plain model of the rules in NOTES.md, which tries every short way. Then
# does as the nudges say, to the end of the painting. An argument sets how many commissions to model.
import collections, functools, itertools, os, random, re, subprocess, sys

BLACK = 60**60  # Strengths are whole numbers up to this, which no game here is long enough to split.
SPARE_INK = 1  # What the recipe leaves of the inkstick.

# Each dish is its spoonfuls and their strength.
Table = collections.namedtuple("Table", "sizes dishes wanted ink_left")
Way = collections.namedtuple("Way", "ink length first_stroke moves")
Recipe = collections.namedtuple("Recipe", "start moves names")


def next_tables(table):
    """Yields each allowed move, as the game writes it, with the table that it leaves."""
    sizes, dishes, wanted, ink_left = table

    def added(dishes, at, count, strength):
        held, was = dishes[at]
        blend, rest = divmod(held * was + count * strength, held + count)
        assert rest == 0
        return dishes[:at] + ((held + count, blend),) + dishes[at + 1 :]

    def drawn(at, count):
        held, was = dishes[at]
        return dishes[:at] + ((held - count, was if count < held else 0),) + dishes[at + 1 :]

    for at, (held, strength) in enumerate(dishes):
        letter = "ABC"[at]
        if strength in wanted:
            yield f"paint {letter}", Table(sizes, drawn(at, 1), wanted - {strength}, ink_left)
        for count in range(1, max(sizes) + 1):
            amount = f" {count}" if count > 1 else ""
            if held + count <= sizes[at]:
                yield f"water {letter}{amount}", Table(sizes, added(dishes, at, count, 0), wanted, ink_left)
                if count <= ink_left:
                    yield f"grind {letter}{amount}", Table(sizes, added(dishes, at, count, BLACK), wanted, ink_left - count)
            if count <= held:
                yield f"discard {letter}" + (f" {count}" if count < held else ""), Table(sizes, drawn(at, count), wanted, ink_left)
                for to, (filled, _) in enumerate(dishes):
                    if to != at and filled + count <= sizes[to]:
                        poured = added(drawn(at, count), to, count, strength)
                        yield f"pour {letter} {'ABC'[to]}{amount}", Table(sizes, poured, wanted, ink_left)


@functools.lru_cache(maxsize=None)
def best_short_way(table, spare_moves=3):
    if not table.wanted:
        return Way(0, 0, 0, ())
    if spare_moves == 0 and not any(strength in table.wanted for _, strength in table.dishes):
        return None
    if sum(held * strength for held, strength in table.dishes) + table.ink_left * BLACK < sum(table.wanted):
        return None
    ways = []
    for move, after in next_tables(table):
        is_stroke = move.startswith("paint")
        if (is_stroke or spare_moves) and (rest := best_short_way(after, 3 if is_stroke else spare_moves - 1)):
            ink = table.ink_left - after.ink_left + rest.ink
            ways.append(Way(ink, 1 + rest.length, 1 if is_stroke else 1 + rest.first_stroke, (move, *rest.moves)))
    return min(ways, default=None)


def tables_after(table, moves):
    """Returns the table before the first move, and after each one."""
    return list(itertools.accumulate(moves, lambda table, move: dict(next_tables(table))[move], initial=table))


def rests_of_recipe(table, recipe):
    points = tables_after(recipe.start, recipe.moves)
    rests = [tuple(recipe.moves[at:]) for at, point in enumerate(points) if point == table]
    return [Way(table.ink_left - SPARE_INK, len(rest), 1 + strokes_in(rest)[0], rest) for rest in rests]


def strokes_in(moves):
    return [at for at, move in enumerate(moves) if move.startswith("paint")]


def best_way(table, recipe):
    # More ink takes far longer to try, and can't give a better way than less does.
    for ink in range(table.ink_left + 1):
        ways = [best_short_way(table._replace(ink_left=ink)), *rests_of_recipe(table, recipe)]
        if best := min((way for way in ways if way and way.ink <= ink), default=None):
            return best
    return None


def has_way(table, recipe, ink_kept):
    if table.ink_left < ink_kept:
        return False
    return rests_of_recipe(table, recipe) or best_short_way(table._replace(ink_left=table.ink_left - ink_kept))


def expected_nudge(recipe, made):
    """Returns the reply to a second nudge."""
    tables = tables_after(recipe.start, made)

    def to_undo(ink_kept):
        found = (at + 1 for at in reversed(strokes_in(made)) if has_way(tables[at + 1], recipe, ink_kept))
        return len(made) - next(found, 0)

    table = tables[-1]
    if not table.wanted:
        return "The painting is finished."
    if not (way := best_way(table, recipe)):
        return f"I see no short way from here. Type undo {to_undo(0)}, and ask again."

    moves = way.moves[: way.first_stroke]
    [shade] = table.wanted - tables_after(table, moves)[-1].wanted
    reply = f"Aim for the {recipe.names[shade]}. You can finish in {way.length} move{'s' * (way.length > 1)}."
    reply += f"\nTry: {', '.join(moves)}"
    if table.ink_left - way.ink < SPARE_INK:
        reply += f"\nThat spends more ink than the recipe. To match it, type undo {to_undo(SPARE_INK)}."
    return reply


def say(game, line):
    """Returns the reply to a line. A misspelled line after it marks where it ends."""
    game.stdin.write(f"{line}\nstir\n")
    game.stdin.flush()
    return "".join(itertools.takewhile(lambda row: not row.startswith("I don't know"), game.stdout)).strip()


def open_commission(game, number):
    opening = say(game, f"play {number}").split("Commission ")[-1]
    sizes = tuple(int(size) for size in re.findall(r"0 of (\d+), empty", opening))
    names = {BLACK * int(top) // int(bottom): name for name, top, bottom in re.findall(r"(\w+ (\d+)/(\d+))", opening)}
    start = Table(sizes, ((0, 0),) * len(sizes), frozenset(names), int(re.search(r"Inkstick +(\d+)", opening)[1]))
    moves = ", ".join(row.split(None, 2)[2] for row in say(game, "recipe").splitlines()[2:]).split(", ")
    return Recipe(start, moves, names)


def stray(rng, recipe, strokes):
    """Follows the recipe until it has painted this many strokes, and then wanders a little."""
    ends = [0] + [at + 1 for at in strokes_in(recipe.moves)]
    made = recipe.moves[: ends[strokes]]
    table = tables_after(recipe.start, made)[-1]
    for _ in range(rng.randint(1, 7)):
        choices = dict(next_tables(table) if table.wanted else [])
        ready = [move for move in choices if move.startswith("paint")]
        if choices:
            made.append(rng.choice(ready if ready and rng.random() < 0.7 else list(choices)))
            table = choices[made[-1]]
    return made


def begin(game, made):
    say(game, "restart")
    assert not say(game, ", ".join(made)).startswith("You can't"), made


def obey(game, rng):
    """Does what the nudges say, sometimes a move at a time, and checks that they keep their word."""
    is_thrifty, has_undone = rng.random() < 0.5, False
    for _ in range(25):
        before = say(game, "look")
        say(game, "nudge")
        reply = say(game, "nudge")
        assert say(game, "look") == before
        if reply == "The painting is finished.":
            assert has_undone != "for ink" or "no more than the recipe" in before, before
            return

        undo = re.search(r"undo \d+", reply)
        if undo and (is_thrifty or "Try" not in reply):
            # After one undo there's a way, and after one for ink there's nothing more to undo.
            assert not has_undone or (has_undone == "for a way" and "Try" in reply), reply
            assert say(game, undo[0]).startswith("You take back"), reply
            has_undone = "for ink" if "Try" in reply else "for a way"
        else:
            moves = re.search(r"Try: (.*)", reply)[1].split(", ")
            assert not say(game, ", ".join(moves[: rng.choice([1, len(moves)])])).startswith("You can't"), reply
    raise AssertionError("the nudges never finished the painting")


def main(last_modeled=12):
    seen = collections.Counter()
    command = ["timeout", str(25 * last_modeled), os.environ["PROGRAM"]]
    with subprocess.Popen(command, stdin=subprocess.PIPE, stdout=subprocess.PIPE, encoding="utf-8") as game:
        # The model is too slow for more strokes than these.
        for number in range(1, last_modeled + 1):
            rng, recipe = random.Random(number), open_commission(game, number)
            strays = [stray(rng, recipe, rng.randint(len(recipe.start.sizes), 4)) for _ in range(8)]
            for made in [*strays, recipe.moves]:
                begin(game, made)
                first, second = say(game, "nudge"), say(game, "nudge")
                expected = expected_nudge(recipe, made)
                assert second == expected, f"commission {number}, after {made}:\n{second}\nexpected:\n{expected}"
                assert first == re.sub(r"\nTry: .*", "", expected), f"commission {number}, after {made}:\n{first}"
                seen.update(re.findall(r"finished|Try|discard|more ink|no short way", second))
            best_short_way.cache_clear()

        for number in range(1, 151):
            rng, recipe = random.Random(number), open_commission(game, number)
            for strokes in range(5):
                begin(game, stray(rng, recipe, strokes))
                obey(game, rng)

    # Each kind of reply came up often enough to count as tested.
    assert len(seen) == 5 and min(seen.values()) >= 5, seen


if __name__ == "__main__":
    main(*map(int, sys.argv[1:]))
