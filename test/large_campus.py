#!/usr/bin/env python3
"""Runs the built program on large campuses, and replays each printed order on a separate model."""
import random
import unittest

from replay import STOPPED_EARLY, Network, carry_out, listed, replay
from timing import timed


def campus(seed, feeders, length, spares, how_full):
    """Feeders of equal length, paired into rings, with some spare links at random."""
    rng, network = random.Random(seed), Network()
    sources = [f"Sub{number}" for number in range(max(2, feeders // 4))]
    demand = dict.fromkeys(sources, 0)
    for feeder in range(feeders):
        source = previous = sources[feeder % len(sources)]
        loads = [rng.randint(30, 400) for _ in range(length)]
        demand[source] += sum(loads)
        rating = int(sum(loads) / how_full)
        for at, load in enumerate(loads):
            name = f"{feeder}.{at}"
            network.add_bus(f"J{name}")
            network.add_building(f"B{name}", load, rng.randint(1, 4))
            network.add_switch(f"X{name}", f"J{name}", f"B{name}", "closed")
            network.add_cable(f"C{name}", previous, f"J{name}", rating, ["closed", "closed"])
            previous = f"J{name}"

    ties = [(f"J{f}.{length - 1}", f"J{f + 1}.{length - 1}") for f in range(0, feeders, 2)]
    for _ in range(spares):
        ties.append([f"J{f}.{rng.randrange(length)}" for f in rng.sample(range(feeders), 2)])
    for number, (a, b) in enumerate(ties):
        network.add_cable(f"T{number}", a, b, 200 * length, ["open", "open"])
    for source in sources:
        network.add_source(source, int(demand[source] / how_full))
    return network


class WhoIsFed(unittest.TestCase):
    def test_everyone_is_fed_by_splitting_the_load_among_several_feeders(self):
        summary = replay(campus(1, feeders=16, length=15, spares=24, how_full=0.75), "C0.0")
        assert not listed(summary, "Left dark"), summary

    def test_a_lack_of_room_is_settled_for_each_building_that_is_dropped(self):
        for options in [[], ["--full"]]:
            network = campus(2, feeders=8, length=12, spares=4, how_full=0.9)
            summary = replay(network, "C0.0", *options)
            assert "isn't the capacity" in summary and "gave up" not in summary, summary

    def test_a_building_that_was_given_up_on_is_fed_if_the_order_leaves_room(self):
        summary = replay(campus(262, feeders=8, length=9, spares=9, how_full=0.9), "C0.0")
        assert "B6.5" not in listed(summary, "Left dark"), summary

    def test_marks_leave_no_other_building_dark(self):
        # At this effort, room for one building is only found from the order that ignores the marks.
        for seed in [169, 1423, 3476, 3821]:
            network = campus(seed, feeders=4, length=4, spares=12, how_full=0.95)
            unmarked = replay(network, "C0.0", "--effort", "100")
            network.mark_sensitive(lambda name: name.endswith(".2"))
            summary = replay(network, "C0.0", "--effort", "100")
            assert listed(summary, "Left dark") <= listed(unmarked, "Left dark"), summary

    def test_no_search_gives_up_among_2000_buildings(self):
        summary = replay(campus(3, feeders=100, length=20, spares=20, how_full=0.8), "C0.0")
        assert "gave up" not in summary, summary


class WhoIsMoved(unittest.TestCase):
    def test_the_best_order_for_64_buildings_is_settled(self):
        # That's only because the search leaves alone the feeds that it can't afford to open.
        for seed in [1, 13, 24]:
            summary = replay(campus(seed, feeders=8, length=8, spares=10, how_full=0.8), "C0.0")
            assert STOPPED_EARLY not in summary, summary

    def test_sensitive_buildings_are_spared_where_the_main_search_stops_too_soon(self):
        for seed, spares, how_full, cable, spared, others in [
            (27, 60, 0.8, "C0.0", {"B12.14"}, set()),
            (96, 40, 0.8, "C0.0", {"B4.15", "B6.14", "B15.11", "B15.13", "B15.15"}, set()),
            (199, 40, 0.88, "C0.2", {"B6.15"}, {"B12.15"}),
        ]:
            network = campus(seed, feeders=16, length=16, spares=spares, how_full=how_full)
            network.mark_sensitive(lambda name: name in spared | others)
            summary = replay(network, cable)
            assert not spared & listed(summary, "Dark for a time"), summary
            assert not spared & listed(summary, "Left dark"), summary


class TimesFor256Buildings(unittest.TestCase):
    def test_the_searches_stop_at_their_effort_among_many_spare_links(self):
        with timed(limit=15):
            summary = replay(campus(4, feeders=16, length=16, spares=60, how_full=0.9), "C0.0")
        assert summary.endswith(STOPPED_EARLY), summary

    def test_a_repair_and_its_restoring_order_take_seconds_with_every_building_sensitive(self):
        network = campus(4, feeders=16, length=16, spares=60, how_full=0.9)
        network.mark_sensitive(lambda name: True)
        with timed(limit=45):
            carry_out(network, "C0.0")
            carry_out(network, "C0.0", "--restore")

    def test_two_repairs_are_undone_in_turn(self):
        # Ending the second undoes its moves, though the search stops. Ending the first then leads
        # all the way back, with no effort at all.
        for seed in [0, 10]:
            network = campus(seed, feeders=16, length=16, spares=24, how_full=0.88)
            usual_lines = list(network.lines)
            with self.subTest(seed=seed), timed(limit=45):
                carry_out(network, "C0.2")
                off_normal = sum("normally" in line for line in network.lines)
                carry_out(network, "C4.4")
                summary = carry_out(network, "C4.4", "--restore")
                assert summary.endswith(STOPPED_EARLY) and not listed(summary, "Left dark"), summary
                assert len(listed(summary, "Not at normal")) <= off_normal, summary
                carry_out(network, "C0.2", "--restore", "--effort", "1")
                assert network.lines == usual_lines


if __name__ == "__main__":
    unittest.main()
