#!/usr/bin/env python3
"""Checks that an order with thousands of steps doesn't take minutes. Each takes a few seconds."""
from replay import Network, replay


def many_drops(count):
    """The hospital needs all that the spare source has, so each other building is switched off."""
    network = Network()
    network.add_source("Old", count)
    network.add_source("Spare", count)
    network.add_building("Hospital", count, 1)
    network.add_cable("C", "Old", "Hospital", count, ["closed", "closed"])
    network.add_switch("Tie", "Spare", "Hospital", "open")
    for number in range(count):
        network.add_building(f"B{number}", 1, 2)
        network.add_switch(f"X{number}", "Spare", f"B{number}", "closed")
    return network, count + 3


def many_moves(count):
    """The yard is in the repair section, so each building is moved to a link of its own."""
    network = Network()
    network.add_source("Old", count)
    network.add_source("Spare", count)
    network.add_bus("Yard")
    network.add_cable("C", "Old", "Yard", count, ["closed", None])
    for number in range(count):
        network.add_building(f"B{number}", 1, 1 + number % 100)
        network.add_switch(f"X{number}", "Yard", f"B{number}", "closed")
        network.add_switch(f"Y{number}", "Spare", f"B{number}", "open")
    return network, 2 * count + 1


for shape in [many_drops, many_moves]:
    replay(shape(50)[0], "C")
    network, steps = shape(2000)
    result = network.run("C", timeout=20)
    assert result.returncode == 0 and f"\n  Steps: {steps}\n" in result.stdout, shape.__name__
