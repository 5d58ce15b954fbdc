# Times nudges by the processor's time, which other scripts can't use up.
import resource
from driver import play


def nudge(number, moves, times=1, limit=2):
    """Returns the last reply, if each nudge took less than `limit` seconds."""
    before = resource.getrusage(resource.RUSAGE_CHILDREN)
    output = play([moves, *["nudge"] * times], number)
    after = resource.getrusage(resource.RUSAGE_CHILDREN)
    seconds = (after.ru_utime + after.ru_stime - before.ru_utime - before.ru_stime) / times
    assert seconds < limit, f"commission {number} took {seconds:.1f} s after {moves[:100]!r}"
    return output.strip().split("\n\n")[-1]
