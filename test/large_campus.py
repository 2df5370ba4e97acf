#!/usr/bin/env python3
"""Runs the built program on large campuses, and replays each printed order on a separate model."""
import random
import time

from replay import STOPPED_EARLY, Network, carry_out, listed, replay


def campus(seed, feeders, length, spares, how_full):
    """Feeders of equal length, paired into rings, with some spare links at random."""
    rng, network = random.Random(seed), Network()
    sources = [f"Sub{number}" for number in range(max(2, feeders // 4))]
    demand = dict.fromkeys(sources, 0)
    for feeder in range(feeders):
        source = previous = sources[feeder % len(sources)]
        loads = [rng.randint(30, 400) for _ in range(length)]
        demand[source] += sum(loads)
        rating = int(sum(loads) / how_full)
        for at, load in enumerate(loads):
            name = f"{feeder}.{at}"
            network.add_bus(f"J{name}")
            network.add_building(f"B{name}", load, rng.randint(1, 4))
            network.add_switch(f"X{name}", f"J{name}", f"B{name}", "closed")
            network.add_cable(f"C{name}", previous, f"J{name}", rating, ["closed", "closed"])
            previous = f"J{name}"

    ties = [(f"J{f}.{length - 1}", f"J{f + 1}.{length - 1}") for f in range(0, feeders, 2)]
    for _ in range(spares):
        ties.append([f"J{f}.{rng.randrange(length)}" for f in rng.sample(range(feeders), 2)])
    for number, (a, b) in enumerate(ties):
        network.add_cable(f"T{number}", a, b, 200 * length, ["open", "open"])
    for source in sources:
        network.add_source(source, int(demand[source] / how_full))
    return network


# There's room for everyone, but only if the load is split among several feeders.
summary = replay(campus(1, feeders=16, length=15, spares=24, how_full=0.75), "C0.0")
assert not listed(summary, "Left dark"), summary

# There isn't room, and the search settles that for each building that it drops.
for options in [[], ["--full"]]:
    summary = replay(campus(2, feeders=8, length=12, spares=4, how_full=0.9), "C0.0", *options)
    assert "isn't the capacity" in summary and "gave up" not in summary, summary

# The search gives up on B6.5 at first, but the order for the others leaves room for it.
summary = replay(campus(262, feeders=8, length=9, spares=9, how_full=0.9), "C0.0")
assert "B6.5" not in listed(summary, "Left dark"), summary

# At this effort, room for one building is only found from the order that ignores the marks.
for seed in [169, 1423, 3476, 3821]:
    network = campus(seed, feeders=4, length=4, spares=12, how_full=0.95)
    unmarked = replay(network, "C0.0", "--effort", "100")
    network.mark_sensitive(lambda name: name.endswith(".2"))
    summary = replay(network, "C0.0", "--effort", "100")
    assert listed(summary, "Left dark") <= listed(unmarked, "Left dark"), summary

# These only settle in time because the search leaves alone the feeds that it can't afford to open.
for seed in [1, 13, 24]:
    summary = replay(campus(seed, feeders=8, length=8, spares=10, how_full=0.8), "C0.0")
    assert STOPPED_EARLY not in summary, summary

# With 256 buildings and many spare links, the searches stop at their effort, in about a second.
began = time.monotonic()
summary = replay(campus(4, feeders=16, length=16, spares=60, how_full=0.9), "C0.0")
assert summary.endswith(STOPPED_EARLY) and time.monotonic() - began < 20, summary

# The search for the best setting stops before it finds a way to leave these on their feeds.
for seed, spares, how_full, cable, spared, others in [
    (27, 60, 0.8, "C0.0", {"B12.14"}, set()),
    (96, 40, 0.8, "C0.0", {"B4.15", "B6.14", "B15.11", "B15.13", "B15.15"}, set()),
    (199, 40, 0.88, "C0.2", {"B6.15"}, {"B12.15"}),
]:
    network = campus(seed, feeders=16, length=16, spares=spares, how_full=how_full)
    network.mark_sensitive(lambda name: name in spared | others)
    summary = replay(network, cable)
    assert not spared & listed(summary, "Dark for a time"), summary
    assert not spared & listed(summary, "Left dark"), summary

# With all 256 buildings sensitive, a repair and its restoring order still take seconds.
network, began = campus(4, feeders=16, length=16, spares=60, how_full=0.9), time.monotonic()
network.mark_sensitive(lambda name: True)
carry_out(network, "C0.0")
carry_out(network, "C0.0", "--restore")
assert time.monotonic() - began < 60

# Far more buildings than any campus has.
summary = replay(campus(3, feeders=100, length=20, spares=20, how_full=0.8), "C0.0")
assert "gave up" not in summary, summary

# With 256 buildings, ending the second of two repairs undoes its moves, though the search stops.
# Ending the first then leads all the way back, with no effort at all.
for seed in [0, 10]:
    network = campus(seed, feeders=16, length=16, spares=24, how_full=0.88)
    usual_lines, began = list(network.lines), time.monotonic()
    carry_out(network, "C0.2")
    off_normal = sum("normally" in line for line in network.lines)
    carry_out(network, "C4.4")
    summary = carry_out(network, "C4.4", "--restore")
    assert summary.endswith(STOPPED_EARLY) and not listed(summary, "Left dark"), summary
    assert len(listed(summary, "Not at normal")) <= off_normal, summary
    carry_out(network, "C0.2", "--restore", "--effort", "1")
    assert network.lines == usual_lines and time.monotonic() - began < 60
