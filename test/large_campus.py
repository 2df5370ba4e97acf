#!/usr/bin/env python3
"""Runs the built program on large campuses, and replays each printed order on a separate model.

It checks the text that the engineer would read: every load, source and dark list after each step.
"""
import os
import random
import re
import subprocess


class Campus:
    """Feeders of equal length, paired into rings, with some spare links at random."""

    def __init__(self, seed, feeders, length, spares, how_full):
        rng = random.Random(seed)
        self.lines, self.loads, self.limits = [], {}, {}
        self.switches, self.closed = {}, set()
        self.sources = [f"Sub{number}" for number in range(max(2, feeders // 4))]
        demand = dict.fromkeys(self.sources, 0)
        for feeder in range(feeders):
            source = previous = self.sources[feeder % len(self.sources)]
            loads = [rng.randint(30, 400) for _ in range(length)]
            demand[source] += sum(loads)
            for at, load in enumerate(loads):
                name = f"{feeder}.{at}"
                self.loads[f"B{name}"] = load
                self.lines.append(f"bus J{name}")
                self.lines.append(f"building B{name} load {load} priority {rng.randint(1, 4)}")
                self.add_switch(f"X{name}", f"J{name}", f"B{name}", "between {} and {}", True)
                self.add_cable(f"C{name}", previous, f"J{name}", int(sum(loads) / how_full), True)
                previous = f"J{name}"

        ties = [(f"J{f}.{length - 1}", f"J{f + 1}.{length - 1}") for f in range(0, feeders, 2)]
        for _ in range(spares):
            ties.append([f"J{f}.{rng.randrange(length)}" for f in rng.sample(range(feeders), 2)])
        for number, (a, b) in enumerate(ties):
            self.add_cable(f"T{number}", a, b, 200 * length, False)
        for source in self.sources:
            self.limits[source] = int(demand[source] / how_full)
            self.lines.append(f"source {source} capacity {self.limits[source]}")

    def add_cable(self, name, a, b, rating, is_closed):
        self.limits[name] = rating
        self.lines.append(f"cable {name} from {a} to {b} rating {rating}")
        self.add_switch(f"{name}a", name, a, "on {} at {}", is_closed)
        self.add_switch(f"{name}b", name, b, "on {} at {}", is_closed)

    def add_switch(self, name, a, b, form, is_closed):
        self.switches[name] = (a, b)
        self.lines.append(f"switch {name} {form.format(a, b)} {'closed' if is_closed else 'open'}")
        if is_closed:
            self.closed.add(name)

    def state(self):
        """The source and load of each live part. Fails if the switches are set unsafely."""
        neighbors = {}
        for name in self.closed:
            a, b = self.switches[name]
            neighbors.setdefault(a, []).append(b)
            neighbors.setdefault(b, []).append(a)
        fed_by, carried, seen = {}, {}, set()

        def visit(part, parent, source):
            assert part not in seen, f"a loop at {part}"
            assert parent is None or part not in self.sources, f"{part} is joined to {source}"
            seen.add(part)
            below = sum(visit(n, part, source) for n in neighbors.get(part, []) if n != parent)
            if source is None:
                return 0
            fed_by[part], carried[part] = source, self.loads.get(part, 0) + below
            assert carried[part] <= self.limits.get(part, carried[part]), f"{part} is overloaded"
            return carried[part]

        for part in self.sources + list(neighbors):
            if part not in seen:
                visit(part, None, part if part in self.sources else None)
        return fed_by, carried


def listed(text, label):
    names = re.search(f"^  {label}: (.*)$", text, re.M)[1]
    return set() if names == "(none)" else set(names.split(", "))


def replay(campus, cable, *options):
    """Checks the order for a repair, and returns its summary."""
    command = [os.environ["PROGRAM"], "-", cable, *options]
    output = subprocess.check_output(command, input="\n".join(campus.lines), text=True)
    summary, *blocks = re.split(r"\n\n(?=\S)", output)
    shown = {}  # the latest row for each name
    for block in blocks:
        step = re.match(r"Step \d+: (OPEN|CLOSE) (\S+)", block)
        if step:
            assert (step[2] in campus.closed) == (step[1] == "OPEN"), step[0]
            campus.closed ^= {step[2]}
        for name, load, source in re.findall(r"^  (\S+) +(\d+) +\d+  (\S+)$", block, re.M):
            shown[name] = (int(load), source)
        for source, names in re.findall(r"^  Now fed by (\S+): (.*)$", block, re.M):
            shown.update({name: (campus.loads[name], source) for name in names.split(", ")})
        if step:
            shown.update({name: (campus.loads[name], "(dark)") for name in listed(block, "Dark")})

        fed_by, carried = campus.state()
        expected = {n: (carried.get(n, 0), fed_by.get(n, "(dead)")) for n in campus.limits}
        expected.update({n: (kw, fed_by.get(n, "(dark)")) for n, kw in campus.loads.items()})
        assert shown == expected, block
        if step:
            assert listed(block, "Dark") == set(campus.loads) - set(fed_by), block

    assert cable not in fed_by
    assert listed(summary, "Left dark") == set(campus.loads) - set(fed_by)
    return summary


# There's room for everyone, but only if the load is split among several feeders.
summary = replay(Campus(1, feeders=16, length=15, spares=24, how_full=0.75), "C0.0")
assert not listed(summary, "Left dark"), summary

# There isn't room, and the search settles that for each building that it drops.
for options in [[], ["--full"]]:
    summary = replay(Campus(2, feeders=8, length=12, spares=4, how_full=0.9), "C0.0", *options)
    assert "isn't the capacity" in summary and "gave up" not in summary, summary

# Far more buildings than any campus has.
summary = replay(Campus(3, feeders=100, length=20, spares=20, how_full=0.8), "C0.0")
assert "gave up" not in summary, summary
