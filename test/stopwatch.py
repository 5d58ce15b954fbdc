# Times nudges by the processor's time, which other scripts can't use up.
import os, resource, subprocess


def nudge(number, moves, times=1, limit=2):
    """Returns the last reply, if each nudge took less than `limit` seconds."""
    before = resource.getrusage(resource.RUSAGE_CHILDREN)
    command = [os.environ["PROGRAM"], str(number)]
    done = subprocess.run(command, input=moves + "\nnudge" * times, capture_output=True, encoding="utf-8", timeout=120)
    after = resource.getrusage(resource.RUSAGE_CHILDREN)
    assert done.returncode == 0, done.stderr
    seconds = (after.ru_utime + after.ru_stime - before.ru_utime - before.ru_stime) / times
    assert seconds < limit, f"commission {number} took {seconds:.1f} s after {moves[:100]!r}"
    return done.stdout.strip().split("\n\n")[-1]
