#!/usr/bin/env python3
"""Times the built program on campuses of three long feeders, where a repair leaves little room."""
import random
import sys
import unittest

from replay import LOSING_POWER, Network, listed, replay
from timing import timed

sys.setrecursionlimit(10_000)

# The seconds that a run may take, by the number of buildings on each feeder.
TIME_LIMITS = {83: 5, 166: 20}


def add_feeder(network, feeder, loads, capacity, rating):
    previous = f"S{feeder}"
    network.add_source(previous, capacity)
    for at, load in enumerate(loads):
        name = f"{feeder}.{at}"
        network.add_bus(f"J{name}")
        network.add_building(f"B{name}", load, at % 4 + 1)
        network.add_cable(f"C{name}", previous, f"J{name}", rating, ["closed", "closed"])
        network.add_cable(f"D{name}", f"J{name}", f"B{name}", 500, ["closed", None])
        previous = f"J{name}"


def with_spare_source(length, draw_load):
    """There's room for everyone, but only from a source at the far end of the second feeder."""
    network = Network()
    for feeder in range(3):
        loads = [draw_load() for _ in range(length)]
        add_feeder(network, feeder, loads, sum(loads) * 11 // 10, 99_000)
    for feeder in range(2):
        for at in range(5, length - 1, 5):
            network.add_switch(f"T{feeder}.{at}", f"J{feeder}.{at}", f"J{feeder + 1}.{at}", "open")
    network.add_source("Spare", 99_000)
    network.add_switch("Last", "Spare", f"J1.{length - 1}", "open")
    return network


def with_spare_links(length, draw_load, limit, spacing=5, far_end=None):
    """Each feeder has links to the next, and two of them can't carry the load of all three."""
    network = Network()
    for feeder in range(3):
        add_feeder(network, feeder, [draw_load() for _ in range(length)], limit, limit)
        for at in range((length - 1) % spacing, length, spacing):
            ends = f"J{feeder}.{at}", f"J{(feeder + 1) % 3}.{at}"
            network.add_cable(f"T{feeder}.{at}", *ends, limit, ["open", far_end])
    return network


class SensitiveMarks(unittest.TestCase):
    def test_it_is_soon_found_that_the_building_by_the_spare_source_has_to_move(self):
        for length, seconds in TIME_LIMITS.items():
            rng, last = random.Random(1), f"B1.{length - 1}"
            network = with_spare_source(length, lambda: rng.randint(30, 400))
            network.mark_sensitive(lambda name: name == last)
            with self.subTest(length=length), timed(limit=seconds):
                summary = replay(network, "C0.0")
                assert "Steps: 5\n" in summary and not listed(summary, "Left dark"), summary
                assert listed(summary, LOSING_POWER) == {last}, summary

    def test_any_marks_on_any_loads_only_add_a_few_searches(self):
        for seed in range(8):
            rng = random.Random(seed)
            least, most = rng.choice([(100, 100), (99, 101), (30, 400), (1, 500)])
            network = with_spare_source(83, lambda: rng.randint(least, most))
            with timed() as usual:
                unmarked = replay(network, "C0.0")
            marked = rng.sample(sorted(network.loads), rng.choice([1, 3, 25, 249]))
            network.mark_sensitive(lambda name: name in marked)
            with self.subTest(seed=seed), timed(limit=2 + 5 * usual.seconds):
                summary = replay(network, "C0.0")
                assert listed(summary, "Left dark") <= listed(unmarked, "Left dark"), summary


class GivingUp(unittest.TestCase):
    def test_giving_up_on_one_building_after_another_takes_seconds(self):
        # The last 50 kW of each limit is no use, but the search can't tell.
        for length, limit, steps in [(83, 8750, 79), (166, 17450, 155)]:
            with self.subTest(length=length), timed(limit=TIME_LIMITS[length]):
                summary = replay(with_spare_links(length, lambda: 100, limit), "C0.0")
                assert len(listed(summary, "Left dark")) == 3 * length - 2 * (limit // 100), summary
                assert f"Steps: {steps}\n" in summary, summary

    def test_it_takes_seconds_whatever_the_loads_limits_and_spare_links(self):
        mixes = [[70], [100, 150], [100] * 30 + [101], range(99, 102), range(20, 501)]
        for seed, loads in enumerate(mixes):
            rng = random.Random(seed)
            limit = int((rng.randint(88, 92) + 0.75) * sum(loads) / len(loads))
            spacing = rng.choice([2, 5, 20, 40])
            network = with_spare_links(83, lambda: rng.choice(loads), limit, spacing)
            with self.subTest(seed=seed), timed(limit=TIME_LIMITS[83]):
                replay(network, "C0.0")

    def test_it_takes_seconds_with_a_switch_at_each_end_of_the_spare_links(self):
        # Many of the settings then only make a spare link live.
        with timed(limit=TIME_LIMITS[83]):
            replay(with_spare_links(83, lambda: 100, 8750, spacing=2, far_end="open"), "C0.0")


if __name__ == "__main__":
    unittest.main()
