# Starts the built game, and reads what it shows of a commission. This knows none of the game's rules.
import collections, itertools, os, re, subprocess

# A misspelled line after each real one marks where its reply ends.
MARKER, MARKER_REPLY = "stir", "I don't know that command."

# `sizes` maps each dish's letter to its capacity, and `shades` each part's name to its shade as printed.
Opening = collections.namedtuple("Opening", "title sizes shades ink")


def start(*arguments, seconds=120):
    """Starts a game, which is killed if it lasts too long."""
    command = ["timeout", str(seconds), os.environ["PROGRAM"], *map(str, arguments)]
    return subprocess.Popen(command, stdin=subprocess.PIPE, stdout=subprocess.PIPE, encoding="utf-8")


def say(game, line):
    """Types one line in a game that has been started, and returns the reply."""
    game.stdin.write(f"{line}\n{MARKER}\n")
    game.stdin.flush()
    return "".join(itertools.takewhile(lambda row: not row.startswith(MARKER_REPLY), game.stdout)).strip()


def play(lines, *arguments):
    """Types these lines in a new game, and returns all that it prints."""
    with start(*arguments) as game:
        output, _ = game.communicate("\n".join(lines))
    assert game.returncode == 0, f"the game exited with {game.returncode}"
    return output


def replies(lines):
    """Types these lines in a new game, and returns the reply to each."""
    output = play([MARKER, *(f"{line}\n{MARKER}" for line in lines)])
    found = re.split(re.escape(MARKER_REPLY) + ".*", output)[1:-1]
    assert len(found) == len(lines)
    return [reply.strip() for reply in found]


def read_opening(reply):
    """Reads the last commission that a reply opens."""
    screen = reply.split("Commission ")[-1]
    sizes = {letter: int(size) for letter, size in re.findall(r"Dish (\w).* 0 of (\d+), empty", screen)}
    shades = dict(re.findall(r"(\w+) (\d+/\d+)", screen))
    [ink] = re.findall(r"Inkstick +(\d+)", screen)
    assert len(sizes) >= 2 and len(shades) == 5, screen
    return Opening(screen.splitlines()[0], sizes, shades, int(ink))


def read_recipe_lines(reply):
    """Returns the line of moves that the reply to `recipe` gives for each stroke."""
    return [row.split(None, 2)[2] for row in reply.split("goes like this:\n\n")[1].splitlines()]


def read_recipe(reply):
    """Returns the recipe's moves, one by one."""
    return ", ".join(read_recipe_lines(reply)).split(", ")
