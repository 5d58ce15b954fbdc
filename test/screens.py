#!/usr/bin/env python3
# Plays at random, and compares what's printed with a plain model in Python's own fractions. The
# proofs stop at the values that the view is given, so this covers the way from there to the screen.
import collections, random, re
from fractions import Fraction
from driver import read_opening, read_recipe, replies

# How often each kind of reply has been checked.
seen = collections.Counter()


class Table:
    """A position, in which each dish is a list of its spoonfuls' strengths."""

    def __init__(self, sizes, wanted, ink):
        self.sizes, self.wanted, self.ink = sizes, dict(wanted), ink
        self.dishes = {letter: [] for letter in sizes}
        self.ground = self.paper = self.jar = 0

    def after(self, move):
        """Returns the next position, or None if the move has to be refused."""
        verb, *words = move.split()
        letters = [word for word in words if word.isalpha()]
        if not self.wanted or len(set(letters) & set(self.sizes)) != len(letters):
            return None
        new = Table(self.sizes, self.wanted, self.ink)
        new.dishes, new.ground, new.paper, new.jar = dict(self.dishes), self.ground, self.paper, self.jar
        new.last_move = move if verb == "discard" else move.removesuffix(" 1")
        held = self.dishes[letters[0]]
        count = int(words[-1]) if words[-1].isdigit() else max(len(held), 1) if verb == "discard" else 1

        if verb == "grind":
            moved, new.ground = [Fraction(1)] * count, self.ground + count
        elif verb == "water":
            moved = [Fraction(0)] * count
        else:
            moved, new.dishes[letters[0]] = held[:count], held[count:]
        if len(moved) < count or new.ground > self.ink:
            return None

        if verb == "discard":
            new.jar += sum(moved)
        elif verb == "paint":
            new.paper += sum(moved)
            return new if new.wanted.pop(moved[0], None) else None
        else:
            blend = new.dishes[letters[-1]] + moved
            new.dishes[letters[-1]] = [sum(blend) / len(blend)] * len(blend)
            return new if len(blend) <= self.sizes[letters[-1]] else None
        return new

    def in_dishes(self):
        return sum(map(sum, self.dishes.values()))

    def lines(self):
        """Returns what has to be shown of a painting that isn't finished."""
        lines = []
        for letter, held in self.dishes.items():
            contents = "empty" if not held else f"strength {held[0]}" if held[0] else "clear water"
            ready = f" <- ready for the {self.wanted[held[0]]}" if held and held[0] in self.wanted else ""
            lines.append(f"Dish {letter} {len(held)} of {self.sizes[letter]}, {contents}{ready}")
        lines += [
            "To paint " + ", ".join(f"{name} {shade}" for shade, name in self.wanted.items()),
            f"Inkstick {self.ink - self.ground} of {self.ink} spoonfuls left",
            f"Pigment {self.ground} ground = {self.in_dishes()} in dishes + {self.paper} on paper"
            f" + {self.jar} in the waste jar",
        ]

        darkest, needed, left = max(self.wanted), sum(self.wanted), self.in_dishes() + self.ink - self.ground
        if self.ground == self.ink and all(held[0] < darkest for held in self.dishes.values() if held):
            reason = f"the inkstick is gone, and no dish is dark enough for the {self.wanted[darkest]} {darkest}."
        elif left < needed:
            reason = f"the remaining shades need {needed} of pigment, and only {left} is left."
        else:
            return lines
        return lines + [f"Dead end: {reason}", "Type undo or restart."]


def expected_status(history, recipe_history):
    """A history is the table before the first move that stands, and after each one."""
    yours, recipe = history[-1], recipe_history[-1]
    if yours.wanted:
        return yours.lines()
    if yours.ground > recipe.ground:
        judgment = "You ground 1 spoonful more than the recipe. Could the leftovers have gone further?"
    elif len(history) < len(recipe_history):
        judgment = "You ground no more than the recipe, and took fewer moves. The pupil outdoes the master."
    else:
        judgment = "You ground no more than the recipe. It can't be done with less."
    return [
        "You Recipe",
        f"Ink ground {yours.ground} {recipe.ground}",
        f"on paper {yours.paper} {recipe.paper}",
        f"in dishes {yours.in_dishes()} {recipe.in_dishes()}",
        f"in the waste jar {yours.jar} {recipe.jar}",
        f"Moves {len(history) - 1} {len(recipe_history) - 1}",
        judgment,
        "Type next for another commission, recipe to compare, or restart.",
    ]


def shown_status(reply):
    """Returns a reply's status, without its drawings or its padding."""
    status = reply[re.search(r"Dish A|You +Recipe", reply).start() :]
    return [" ".join(re.sub(r"\[.*\]", "", line).split()) for line in status.splitlines() if line]


def extended(history, moves):
    for move in moves:
        if not (table := history[-1].after(move)):
            return None
        history = history + [table]
    return history


def random_move(rng):
    verb = rng.choice(["grind", "water", "water", "pour", "pour", "pour", "paint", "discard"])
    letters = rng.choices("AABBC", k=2 if verb == "pour" else 1)
    return " ".join([verb, *letters, "" if verb == "paint" else rng.choice(["", "", "1", "2", "3"])]).strip()


def random_lines(rng, recipe):
    """Follows the recipe for a while and then strays, since aimless moves seldom paint anything."""
    for _ in range(12):
        yield "restart"
        if rng.random() < 0.5:
            yield "grind A, discard A"
        yield ", ".join(recipe[: rng.choice([len(recipe), rng.randint(1, len(recipe))])])
        for _ in range(25):
            yield "undo" if rng.random() < 0.1 else ", ".join(random_move(rng) for _ in range(rng.choice([1, 1, 2, 3])))
        for _ in range(5):
            retreat = rng.choice(["undo", "undo", "undo 2", "undo 9", "restart"])
            yield ", ".join([retreat, *(random_move(rng) for _ in range(rng.choice([1, 1, 2])))])
        yield ", ".join(["restart", *recipe])
        count = rng.randint(1, len(recipe))
        yield ", ".join([f"undo {count}", *recipe[-count:]])


def after_retreat(history, retreat):
    """Returns the history that an undo or restart leaves, and what it reports. If it's refused, the
    history is None, and the report says why."""
    if retreat == "restart":
        return history[:1], "You start again."
    count = int(retreat.removeprefix("undo") or 1)
    if count >= len(history):
        return None, "You haven't made that many moves." if history[1:] else "There's no move to take back."
    return history[:-count], "You take back: " + ", ".join(table.last_move for table in history[-count:])


def halves(line):
    """Returns a line's undo or restart, or None, and its moves."""
    first, *rest = line.split(", ")
    return (first, rest) if first.startswith(("undo", "restart")) else (None, [first, *rest])


def check_status(reply, history, recipe_history):
    expected = expected_status(history, recipe_history)
    assert shown_status(reply) == expected, f"expected: {expected}"
    seen.update(re.findall(r"<- ready|inkstick is gone|shades need|more than the recipe\. \w+", reply))


def check_strokes(reply, before, after):
    painted = {f"{name} {shade}" for shade, name in before.wanted.items() if shade not in after.wanted}
    assert sorted(re.findall(r"You paint the (.*)\.", reply)) == sorted(painted)


def check_refusal(reply, table, has_retreat):
    assert reply.startswith("You can't ")
    assert reply.endswith("\nNothing was taken back.") == has_retreat
    seen["back and refused"] += has_retreat
    if miss := re.fullmatch(r"You can't paint (\w): \w is (\S+), which is (\S+) too (\w+) for the (.*)\.", reply):
        strength = table.dishes[miss[1]][0]
        shade = min(table.wanted, key=lambda shade: abs(shade - strength))
        fault = "pale" if strength < shade else "dark"
        nearest = f"{table.wanted[shade]} {shade}"
        assert miss.groups()[1:] == (str(strength), str(abs(shade - strength)), fault, nearest)
        seen["a near miss"] += 1


def check_line(line, reply, history, recipe_history):
    """Checks the reply to one line, and returns the history that the line leaves."""
    retreat, moves = halves(line)
    base, report = after_retreat(history, retreat) if retreat else (history, None)
    if not base:
        assert reply == report
        seen["too few moves to go back"] += bool(moves)
        return history

    if not (longer := extended(base, moves)):
        check_refusal(reply, base[-1], bool(retreat))
        return history

    if retreat and moves:
        assert reply.startswith(f"{report}\n\n")
        seen["back and on"] += 1
    check_strokes(reply, base[-1], longer[-1])
    check_status(reply, longer, recipe_history)
    return longer


def check_commission(number):
    opened, outline = replies([f"play {number}", "recipe"])
    opening, recipe = read_opening(opened), read_recipe(outline)
    history = [Table(opening.sizes, {Fraction(shade): part for part, shade in opening.shades.items()}, opening.ink)]
    recipe_history = extended(history, recipe)
    assert recipe_history and not recipe_history[-1].wanted, f"recipe {number} doesn't work"

    lines = list(random_lines(random.Random(number), recipe))
    for line, reply in zip(lines, replies([f"play {number}", *lines])[1:]):
        try:
            history = check_line(line, reply, history, recipe_history)
        except AssertionError as error:
            raise AssertionError(f"commission {number}, at {line!r}:\n{reply}") from error


for number in range(1, 151):
    check_commission(number)

# Each kind of reply came up often enough to count as tested.
assert len(seen) == 9 and min(seen.values()) >= 50, seen
