#!/usr/bin/env python3
"""Times the built program on campuses of three long feeders, where a repair leaves little room."""
import os
import random
import sys

from replay import LOSING_POWER, Network, listed, replay

sys.setrecursionlimit(10_000)

# The seconds that a run may take, by the number of buildings on each feeder.
TIME_LIMITS = {83: 5, 166: 20}


def timed(network):
    """The summary of the order for C0.0, and its processor time, which other scripts don't add to."""
    before = sum(os.times()[2:4])
    summary = replay(network, "C0.0")
    return summary, sum(os.times()[2:4]) - before


def add_feeder(network, feeder, loads, capacity, rating):
    previous = f"S{feeder}"
    network.add_source(previous, capacity)
    for at, load in enumerate(loads):
        name = f"{feeder}.{at}"
        network.add_bus(f"J{name}")
        network.add_building(f"B{name}", load, at % 4 + 1)
        network.add_cable(f"C{name}", previous, f"J{name}", rating, ["closed", "closed"])
        network.add_cable(f"D{name}", f"J{name}", f"B{name}", 500, ["closed", None])
        previous = f"J{name}"


def with_spare_source(length, draw_load):
    """There's room for everyone, but only from a source at the far end of the second feeder."""
    network = Network()
    for feeder in range(3):
        loads = [draw_load() for _ in range(length)]
        add_feeder(network, feeder, loads, sum(loads) * 11 // 10, 99_000)
    for feeder in range(2):
        for at in range(5, length - 1, 5):
            network.add_switch(f"T{feeder}.{at}", f"J{feeder}.{at}", f"J{feeder + 1}.{at}", "open")
    network.add_source("Spare", 99_000)
    network.add_switch("Last", "Spare", f"J1.{length - 1}", "open")
    return network


def with_spare_links(length, draw_load, limit, spacing=5, far_end=None):
    """Each feeder has links to the next, and two of them can't carry the load of all three."""
    network = Network()
    for feeder in range(3):
        add_feeder(network, feeder, [draw_load() for _ in range(length)], limit, limit)
        for at in range((length - 1) % spacing, length, spacing):
            ends = f"J{feeder}.{at}", f"J{(feeder + 1) % 3}.{at}"
            network.add_cable(f"T{feeder}.{at}", *ends, limit, ["open", far_end])
    return network


# The building next to the spare source has to move, and it doesn't take long to find that out.
for length, limit in TIME_LIMITS.items():
    rng, last = random.Random(1), f"B1.{length - 1}"
    network = with_spare_source(length, lambda: rng.randint(30, 400))
    network.mark_sensitive(lambda name: name == last)
    summary, seconds = timed(network)
    assert seconds < limit, (length, seconds)
    assert "Steps: 5\n" in summary and not listed(summary, "Left dark"), summary
    assert listed(summary, LOSING_POWER) == {last}, summary

# Whatever the loads, and whichever buildings are marked, the marks only add a few searches.
for seed in range(8):
    rng = random.Random(seed)
    least, most = rng.choice([(100, 100), (99, 101), (30, 400), (1, 500)])
    network = with_spare_source(83, lambda: rng.randint(least, most))
    unmarked, usual_seconds = timed(network)
    marked = rng.sample(sorted(network.loads), rng.choice([1, 3, 25, 249]))
    network.mark_sensitive(lambda name: name in marked)
    summary, seconds = timed(network)
    assert seconds < 2 + 5 * usual_seconds, (seed, usual_seconds, seconds)
    assert listed(summary, "Left dark") <= listed(unmarked, "Left dark"), summary

# The last 50 kW of each limit is no use, but the search can't tell, so it gives up again and again.
for length, limit, steps in [(83, 8750, 79), (166, 17450, 155)]:
    summary, seconds = timed(with_spare_links(length, lambda: 100, limit))
    assert seconds < TIME_LIMITS[length], (length, seconds)
    assert len(listed(summary, "Left dark")) == 3 * length - 2 * (limit // 100), summary
    assert f"Steps: {steps}\n" in summary, summary

# Whatever the loads, the limits and the number of spare links, it still takes seconds.
for seed, loads in enumerate([[70], [100, 150], [100] * 30 + [101], range(99, 102), range(20, 501)]):
    rng = random.Random(seed)
    limit = int((rng.randint(88, 92) + 0.75) * sum(loads) / len(loads))
    network = with_spare_links(83, lambda: rng.choice(loads), limit, rng.choice([2, 5, 20, 40]))
    summary, seconds = timed(network)
    assert seconds < TIME_LIMITS[83], (seed, seconds)

# With a switch at each end of a spare link, many of the settings only make that link live.
summary, seconds = timed(with_spare_links(83, lambda: 100, 8750, spacing=2, far_end="open"))
assert seconds < TIME_LIMITS[83], seconds
