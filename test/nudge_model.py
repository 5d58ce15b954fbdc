# A plain model of the moves, and of the rules for a nudge in README.md and NOTES.md. It tries every
# short way, so it's slow. Keep it apart from the game's own code, which it checks.
import collections, functools, itertools
from fractions import Fraction

BLACK = 60**60  # Strengths are whole numbers up to this, which no game here is long enough to split.
SPARE_INK = 1  # What the recipe leaves of the inkstick.

# Each dish is its spoonfuls and their strength.
Table = collections.namedtuple("Table", "sizes dishes wanted ink_left")
Way = collections.namedtuple("Way", "ink length first_stroke moves")
Recipe = collections.namedtuple("Recipe", "start moves names")


def stroke_names(opening):
    """Maps each shade's strength to its stroke's name, as in "pine 1/2"."""
    return {int(BLACK * Fraction(shade)): f"{part} {shade}" for part, shade in opening.shades.items()}


def first_table(opening):
    sizes = tuple(opening.sizes.values())
    return Table(sizes, ((0, 0),) * len(sizes), frozenset(stroke_names(opening)), opening.ink)


def next_tables(table):
    """Yields each allowed move, as the game writes it, with the table that it leaves."""
    sizes, dishes, wanted, ink_left = table

    def added(dishes, at, count, strength):
        held, was = dishes[at]
        blend, rest = divmod(held * was + count * strength, held + count)
        assert rest == 0
        return dishes[:at] + ((held + count, blend),) + dishes[at + 1 :]

    def drawn(at, count):
        held, was = dishes[at]
        return dishes[:at] + ((held - count, was if count < held else 0),) + dishes[at + 1 :]

    for at, (held, strength) in enumerate(dishes):
        letter = "ABC"[at]
        if strength in wanted:
            yield f"paint {letter}", Table(sizes, drawn(at, 1), wanted - {strength}, ink_left)
        for count in range(1, max(sizes) + 1):
            amount = f" {count}" if count > 1 else ""
            if held + count <= sizes[at]:
                yield f"water {letter}{amount}", Table(sizes, added(dishes, at, count, 0), wanted, ink_left)
                if count <= ink_left:
                    yield f"grind {letter}{amount}", Table(sizes, added(dishes, at, count, BLACK), wanted, ink_left - count)
            if count <= held:
                yield f"discard {letter}" + (f" {count}" if count < held else ""), Table(sizes, drawn(at, count), wanted, ink_left)
                for to, (filled, _) in enumerate(dishes):
                    if to != at and filled + count <= sizes[to]:
                        poured = added(drawn(at, count), to, count, strength)
                        yield f"pour {letter} {'ABC'[to]}{amount}", Table(sizes, poured, wanted, ink_left)


@functools.lru_cache(maxsize=None)
def best_short_way(table, spare_moves=3):
    if not table.wanted:
        return Way(0, 0, 0, ())
    if spare_moves == 0 and not any(strength in table.wanted for _, strength in table.dishes):
        return None
    if sum(held * strength for held, strength in table.dishes) + table.ink_left * BLACK < sum(table.wanted):
        return None
    ways = []
    for move, after in next_tables(table):
        is_stroke = move.startswith("paint")
        if (is_stroke or spare_moves) and (rest := best_short_way(after, 3 if is_stroke else spare_moves - 1)):
            ink = table.ink_left - after.ink_left + rest.ink
            ways.append(Way(ink, 1 + rest.length, 1 if is_stroke else 1 + rest.first_stroke, (move, *rest.moves)))
    return min(ways, default=None)


def tables_after(table, moves):
    """Returns the table before the first move, and after each one."""
    return list(itertools.accumulate(moves, lambda table, move: dict(next_tables(table))[move], initial=table))


def rests_of_recipe(table, recipe):
    points = tables_after(recipe.start, recipe.moves)
    rests = [tuple(recipe.moves[at:]) for at, point in enumerate(points) if point == table]
    return [Way(table.ink_left - SPARE_INK, len(rest), 1 + strokes_in(rest)[0], rest) for rest in rests]


def strokes_in(moves):
    return [at for at, move in enumerate(moves) if move.startswith("paint")]


def best_way(table, recipe):
    # More ink takes far longer to try, and can't give a better way than less does.
    for ink in range(table.ink_left + 1):
        ways = [best_short_way(table._replace(ink_left=ink)), *rests_of_recipe(table, recipe)]
        if best := min((way for way in ways if way and way.ink <= ink), default=None):
            return best
    return None


def has_way(table, recipe, ink_kept):
    if table.ink_left < ink_kept:
        return False
    return rests_of_recipe(table, recipe) or best_short_way(table._replace(ink_left=table.ink_left - ink_kept))


def expected_nudge(recipe, made):
    """Returns the reply to a second nudge."""
    tables = tables_after(recipe.start, made)

    def to_undo(ink_kept):
        found = (at + 1 for at in reversed(strokes_in(made)) if has_way(tables[at + 1], recipe, ink_kept))
        return len(made) - next(found, 0)

    table = tables[-1]
    if not table.wanted:
        return "The painting is finished."
    if not (way := best_way(table, recipe)):
        return f"I see no short way from here. Type undo {to_undo(0)}, and ask again."

    moves = way.moves[: way.first_stroke]
    [shade] = table.wanted - tables_after(table, moves)[-1].wanted
    reply = f"Aim for the {recipe.names[shade]}. You can finish in {way.length} move{'s' * (way.length > 1)}."
    reply += f"\nTry: {', '.join(moves)}"
    if table.ink_left - way.ink < SPARE_INK:
        reply += f"\nThat spends more ink than the recipe. To match it, type undo {to_undo(SPARE_INK)}."
    return reply
