#!/usr/bin/env python3
# Plays at random, and compares what's printed with a plain model in Python's own fractions. The
# proofs stop at the values that the view is given, so this covers the way from there to the screen.
import collections, random, re
from fractions import Fraction
from driver import read_opening, read_recipe, replies


class Table:
    """A position, in which each dish is a list of its spoonfuls' strengths."""

    def __init__(self, sizes, wanted, ink):
        self.sizes, self.wanted, self.ink = sizes, dict(wanted), ink
        self.dishes = {letter: [] for letter in sizes}
        self.ground = self.paper = self.jar = 0

    def after(self, move):
        """Returns the next position, or None if the move has to be refused."""
        verb, *words = move.split()
        letters = [word for word in words if word.isalpha()]
        if not self.wanted or len(set(letters) & set(self.sizes)) != len(letters):
            return None
        new = Table(self.sizes, self.wanted, self.ink)
        new.dishes, new.ground, new.paper, new.jar = dict(self.dishes), self.ground, self.paper, self.jar
        new.last_move = move if verb == "discard" else move.removesuffix(" 1")
        held = self.dishes[letters[0]]
        count = int(words[-1]) if words[-1].isdigit() else max(len(held), 1) if verb == "discard" else 1

        if verb == "grind":
            moved, new.ground = [Fraction(1)] * count, self.ground + count
        elif verb == "water":
            moved = [Fraction(0)] * count
        else:
            moved, new.dishes[letters[0]] = held[:count], held[count:]
        if len(moved) < count or new.ground > self.ink:
            return None

        if verb == "discard":
            new.jar += sum(moved)
        elif verb == "paint":
            new.paper += sum(moved)
            return new if new.wanted.pop(moved[0], None) else None
        else:
            blend = new.dishes[letters[-1]] + moved
            new.dishes[letters[-1]] = [sum(blend) / len(blend)] * len(blend)
            return new if len(blend) <= self.sizes[letters[-1]] else None
        return new

    def in_dishes(self):
        return sum(map(sum, self.dishes.values()))

    def lines(self):
        """Returns what has to be shown of a painting that isn't finished."""
        lines = []
        for letter, held in self.dishes.items():
            contents = "empty" if not held else f"strength {held[0]}" if held[0] else "clear water"
            ready = f" <- ready for the {self.wanted[held[0]]}" if held and held[0] in self.wanted else ""
            lines.append(f"Dish {letter} {len(held)} of {self.sizes[letter]}, {contents}{ready}")
        lines += [
            "To paint " + ", ".join(f"{name} {shade}" for shade, name in self.wanted.items()),
            f"Inkstick {self.ink - self.ground} of {self.ink} spoonfuls left",
            f"Pigment {self.ground} ground = {self.in_dishes()} in dishes + {self.paper} on paper"
            f" + {self.jar} in the waste jar",
        ]

        darkest, needed, left = max(self.wanted), sum(self.wanted), self.in_dishes() + self.ink - self.ground
        if self.ground == self.ink and all(held[0] < darkest for held in self.dishes.values() if held):
            reason = f"the inkstick is gone, and no dish is dark enough for the {self.wanted[darkest]} {darkest}."
        elif left < needed:
            reason = f"the remaining shades need {needed} of pigment, and only {left} is left."
        else:
            return lines
        return lines + [f"Dead end: {reason}", "Type undo or restart."]


def expected_status(history, recipe_history):
    yours, recipe = history[-1], recipe_history[-1]
    if yours.wanted:
        return yours.lines()
    if yours.ground > recipe.ground:
        judgment = "You ground 1 spoonful more than the recipe. Could the leftovers have gone further?"
    elif len(history) < len(recipe_history):
        judgment = "You ground no more than the recipe, and took fewer moves. The pupil outdoes the master."
    else:
        judgment = "You ground no more than the recipe. It can't be done with less."
    return [
        "You Recipe",
        f"Ink ground {yours.ground} {recipe.ground}",
        f"on paper {yours.paper} {recipe.paper}",
        f"in dishes {yours.in_dishes()} {recipe.in_dishes()}",
        f"in the waste jar {yours.jar} {recipe.jar}",
        f"Moves {len(history) - 1} {len(recipe_history) - 1}",
        judgment,
        "Type next for another commission, recipe to compare, or restart.",
    ]


def shown_status(reply):
    """Returns a reply's status, without its drawings or its padding."""
    status = reply[re.search(r"Dish A|You +Recipe", reply).start() :]
    return [" ".join(re.sub(r"\[.*\]", "", line).split()) for line in status.splitlines() if line]


def extended(history, moves):
    for move in moves:
        if not (table := history[-1].after(move)):
            return None
        history = history + [table]
    return history


def random_move(rng):
    verb = rng.choice(["grind", "water", "water", "pour", "pour", "pour", "paint", "discard"])
    letters = rng.choices("AABBC", k=2 if verb == "pour" else 1)
    return " ".join([verb, *letters, "" if verb == "paint" else rng.choice(["", "", "1", "2", "3"])]).strip()


def random_lines(rng, recipe):
    """Follows the recipe for a while and then strays, since aimless moves seldom paint anything."""
    for _ in range(12):
        yield "restart"
        if rng.random() < 0.5:
            yield "grind A, discard A"
        yield ", ".join(recipe[: rng.choice([len(recipe), rng.randint(1, len(recipe))])])
        for _ in range(25):
            yield "undo" if rng.random() < 0.1 else ", ".join(random_move(rng) for _ in range(rng.choice([1, 1, 2, 3])))
        for _ in range(5):
            retreat = rng.choice(["undo", "undo", "undo 2", "undo 9", "restart"])
            yield ", ".join([retreat, *(random_move(rng) for _ in range(rng.choice([1, 1, 2])))])
        yield ", ".join(["restart", *recipe])
        count = rng.randint(1, len(recipe))
        yield ", ".join([f"undo {count}", *recipe[-count:]])


seen = collections.Counter()
for number in range(1, 151):
    opened, outline = replies([f"play {number}", "recipe"])
    opening, recipe = read_opening(opened), read_recipe(outline)
    start = Table(opening.sizes, {Fraction(shade): part for part, shade in opening.shades.items()}, opening.ink)
    recipe_history = extended([start], recipe)
    assert recipe_history and not recipe_history[-1].wanted, f"recipe {number} doesn't work"

    lines = list(random_lines(random.Random(number), recipe))
    history = [start]
    for line, reply in zip(lines, replies([f"play {number}", *lines])[1:]):
        context = f"commission {number}, at {line!r}:\n{reply}"
        moves, base, report = line.split(", "), history, ""
        if len(moves) > 1 and moves[0] == "restart":
            moves, base, report = moves[1:], [start], "You start again.\n\n"
        elif len(moves) > 1 and moves[0].startswith("undo"):
            count = int(moves[0].removeprefix("undo") or 1)
            if count >= len(history):
                excuse = "You haven't made that many moves." if history[1:] else "There's no move to take back."
                assert reply == excuse, context
                seen["too few moves to go back"] += 1
                continue
            taken_back = ", ".join(table.last_move for table in history[-count:])
            moves, base, report = moves[1:], history[:-count], f"You take back: {taken_back}\n\n"

        before = base[-1]
        if line == "restart":
            history = [start]
        elif line == "undo" and len(history) == 1:
            assert reply == "There's no move to take back.", context
            continue
        elif line == "undo":
            history = history[:-1]
        elif longer := extended(base, moves):
            assert reply.startswith(report), context
            seen["back and on"] += bool(report)
            history = longer
            painted = {f"{name} {shade}" for shade, name in before.wanted.items() if shade not in history[-1].wanted}
            assert sorted(re.findall(r"You paint the (.*)\.", reply)) == sorted(painted), context
        else:
            assert reply.startswith("You can't "), context
            assert reply.endswith("\nNothing was taken back.") == bool(report), context
            seen["back and refused"] += bool(report)
            if miss := re.fullmatch(r"You can't paint (\w): \w is (\S+), which is (\S+) too (\w+) for the (.*)\.", reply):
                strength = before.dishes[miss[1]][0]
                shade = min(before.wanted, key=lambda shade: abs(shade - strength))
                fault = "pale" if strength < shade else "dark"
                nearest = f"{before.wanted[shade]} {shade}"
                assert miss.groups()[1:] == (str(strength), str(abs(shade - strength)), fault, nearest), context
                seen["a near miss"] += 1
            continue

        expected = expected_status(history, recipe_history)
        assert shown_status(reply) == expected, f"{context}\nexpected: {expected}"
        seen.update(re.findall(r"<- ready|inkstick is gone|shades need|more than the recipe\. \w+", reply))

# Each kind of reply came up often enough to count as tested.
assert len(seen) == 9 and min(seen.values()) >= 50, seen
