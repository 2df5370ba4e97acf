"""Times the program by its processor time, which the scripts that run beside it don't add to."""
import os
from contextlib import contextmanager
from types import SimpleNamespace


def seconds_so_far():
    times = os.times()
    return times.children_user + times.children_system


@contextmanager
def timed(limit=float("inf")):
    """The runs in the block have to take under `limit` seconds. Its result has their `seconds`."""
    spent, before = SimpleNamespace(), seconds_so_far()
    yield spent
    spent.seconds = seconds_so_far() - before
    assert spent.seconds < limit, f"it took {spent.seconds:.1f} s, and the limit is {limit:.1f} s"
