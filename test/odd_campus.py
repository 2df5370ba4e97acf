#!/usr/bin/env python3
"""Replays the order for every cable of many untidy campuses.

They have permanent joints, locked switches, cables with one switch, and buildings that start dark
or are inside the repair section. Half have sensitive buildings. Each safe one then has several
repairs, which overlap.
"""
import copy
import random
from collections import Counter

from replay import GAVE_UP, IN_SECTION, LOSING_POWER, NO_CAPACITY, NO_ROUTE, STOPPED_EARLY
from replay import SWITCHED_ON, Network, Unsafe, carry_out, listed, reasons_in, replay


def add_link(network, rng, name, a, b, is_closed):
    def position(state):
        return state + (" locked" if rng.random() < 0.1 else "")

    first = position("closed" if is_closed else "open")
    if rng.random() < 0.2:
        return network.add_switch(name, a, b, first)
    if is_closed and rng.random() < 0.2:
        first = None
    second = rng.choice([None, position("closed"), position("closed" if is_closed else "open")])
    network.add_cable(name, a, b, rng.randint(8, 45), rng.sample([first, second], 2))


def campus(rng):
    network, places = Network(), []
    for number in range(rng.randint(1, 3)):
        network.add_source(f"S{number}", rng.randint(15, 60))
        places.append(f"S{number}")
    for number in range(rng.randint(3, 14)):
        name = f"P{number}"
        if rng.random() < 0.25:
            network.add_bus(name)
        else:
            network.add_building(name, rng.randint(0, 9), rng.randint(1, 4))
        add_link(network, rng, f"F{number}", rng.choice(places), name, rng.random() < 0.95)
        places.append(name)
    for number in range(rng.randint(1, 5)):
        add_link(network, rng, f"T{number}", *rng.sample(places, 2), rng.random() < 0.03)
    rng.shuffle(network.lines)
    return network


def is_safe(network):
    try:
        network.state(network.starting_positions())
    except Unsafe:
        return False
    return True


def check_refusal(network, cable, message):
    result = network.run(cable)
    assert (result.returncode, result.stdout) == (1, "") and message in result.stderr, result


def check_repair(network, cable, options):
    """Checks the order or the refusal, and returns the kinds of case that it was."""
    section, boundary = network.section(cable)
    if section & set(network.sources):
        check_refusal(network, cable, f"{cable} can't be isolated")
        return {"tied to a source"}
    if not is_safe(network):
        check_refusal(network, cable, "unsafe as it stands")
        return {"unsafe at the start"}

    summary = replay(network, cable, *options)
    kinds = set(reasons_in(summary).values())
    if summary.endswith(STOPPED_EARLY):
        kinds.add(STOPPED_EARLY)
    assert not kinds & {GAVE_UP, STOPPED_EARLY} or "--effort" in options, summary
    inside = [link for link in network.links.values() if {link.a, link.b} <= section]
    if any(link.location is None for link in inside):
        kinds.add("a joint inside")
    if any(link.location and link.is_locked and link.starts_closed for link in inside):
        kinds.add("a locked switch inside")
    if any(network.links[name].is_locked for name in boundary):
        kinds.add("a locked switch on the boundary")
    if listed(summary, "Dark for a time"):
        kinds.add("dark for a time")
    return kinds | {label for label in [LOSING_POWER, SWITCHED_ON] if label in summary}


def check_overlapping_repairs(network, rng, most):
    """Begins some repairs and ends them all, saving each time. Returns the kinds of case."""
    closed = network.starting_positions()
    feeds_everyone = set(network.loads) <= network.connected(network.sources, closed)
    usual_lines, kinds = list(network.lines), set()
    cables = [name for name in network.limits if not network.section(name)[0] & set(network.sources)]
    cables = rng.sample(cables, min(most, len(cables)))
    for cable in cables:
        carry_out(network, cable, *rng.choice(OPTIONS))
    for cable in [None] + rng.sample(cables, len(cables)):
        summary = carry_out(network, cable, "--restore", *rng.choice(OPTIONS))
        kinds |= {f"restoring: {reason}" for reason in reasons_in(summary).values()}
        if cable in network.section(*network.repairs)[0]:
            kinds.add("a shared section")
        kinds |= {f"restoring: {label}" for label in [LOSING_POWER, SWITCHED_ON] if label in summary}
    if feeds_everyone:
        assert network.lines == usual_lines, summary
        kinds.add("back to normal")
    return kinds


OPTIONS = [[], ["--full"], ["--effort", "1"]]
seen = Counter()
for seed in range(300):
    rng = random.Random(seed)
    network = campus(rng)
    network.mark_sensitive(lambda name: seed % 2 and int(name[1:]) % 3 == seed % 3)
    for cable in [name for name in network.limits if name not in network.sources]:
        options = rng.choice(OPTIONS)
        try:
            seen.update(check_repair(network, cable, options))
        except Exception:
            print(f"Repairing {cable} with the options {options}, in:", *network.lines, sep="\n")
            raise
    for most in [2, 4, 8] if is_safe(network) else []:
        changing = copy.deepcopy(network)
        try:
            seen.update(check_overlapping_repairs(changing, rng, most))
        except Exception:
            print("Overlapping repairs got as far as:", *changing.lines, sep="\n")
            raise

# The campuses have to go on reaching every kind of case.
for kind in [
    IN_SECTION,
    NO_ROUTE,
    NO_CAPACITY,
    GAVE_UP,
    STOPPED_EARLY,
    LOSING_POWER,
    f"restoring: {LOSING_POWER}",
    SWITCHED_ON,
    f"restoring: {SWITCHED_ON}",
    "tied to a source",
    "unsafe at the start",
    "a joint inside",
    "a locked switch inside",
    "a locked switch on the boundary",
    "dark for a time",
    "a shared section",
    "back to normal",
    *(f"restoring: {reason}" for reason in [IN_SECTION, NO_ROUTE, NO_CAPACITY, GAVE_UP]),
]:
    assert seen[kind] >= 20, (kind, seen)
