"""A separate model of a network, on which the other scripts replay the orders that are printed.

It checks the text that the engineer would read: the summary, each step, and every load, source and
dark list after it.
"""
import os
import re
import subprocess
from dataclasses import dataclass

IN_SECTION = "it's in the repair section"
NO_ROUTE = "no other route reaches it"
NO_CAPACITY = "there isn't the capacity"
GAVE_UP = "the search gave up, so a way may exist (try a higher --effort)"
STOPPED_EARLY = "\n  A better order may exist (try a higher --effort)"


class Unsafe(Exception):
    pass


@dataclass
class Link:
    """A switch, or a permanent joint, which has no location and counts as locked closed."""

    a: str
    b: str
    location: str | None
    starts_closed: bool
    is_locked: bool


class Network:
    def __init__(self):
        self.lines, self.sources, self.links = [], [], {}
        self.loads, self.priorities, self.limits = {}, {}, {}

    def add_source(self, name, capacity):
        self.sources.append(name)
        self.limits[name] = capacity
        self.lines.append(f"source {name} capacity {capacity}")

    def add_bus(self, name):
        self.lines.append(f"bus {name}")

    def add_building(self, name, load, priority):
        self.loads[name], self.priorities[name] = load, priority
        self.lines.append(f"building {name} load {load} priority {priority}")

    def add_cable(self, name, a, b, rating, positions):
        """`positions` has a switch's position for each end, or None for a permanent joint."""
        self.limits[name] = rating
        self.lines.append(f"cable {name} from {a} to {b} rating {rating}")
        for suffix, place, position in zip("ab", (a, b), positions):
            if position is None:
                self.links[name + suffix] = Link(name, place, None, True, True)
            else:
                self.add_switch(name + suffix, name, place, position, "on {} at {}")

    def add_switch(self, name, a, b, position, form="between {} and {}"):
        location = form.format(a, b)
        self.links[name] = Link(a, b, location, "closed" in position, "locked" in position)
        self.lines.append(f"switch {name} {location} {position}")

    def links_where(self, test):
        return {name for name, link in self.links.items() if test(link)}

    def neighbors(self, closed):
        neighbors = {}
        for name in closed:
            link = self.links[name]
            neighbors.setdefault(link.a, []).append((name, link.b))
            neighbors.setdefault(link.b, []).append((name, link.a))
        return neighbors

    def connected(self, starts, closed):
        neighbors, found, waiting = self.neighbors(closed), set(), list(starts)
        while waiting:
            part = waiting.pop()
            if part not in found:
                found.add(part)
                waiting += [other for _, other in neighbors.get(part, [])]
        return found

    def section(self, cable):
        """The parts of the repair section, and the switches around it."""
        always_closed = self.links_where(lambda link: link.is_locked and link.starts_closed)
        parts = self.connected([cable], always_closed)
        return parts, self.links_where(lambda link: {link.a, link.b} & parts) - always_closed

    def state(self, closed):
        """The source and load of each live part. Raises Unsafe if the switches are set unsafely."""
        neighbors, fed_by, carried, seen = self.neighbors(closed), {}, {}, set()

        def visit(part, feed, source):
            if part in seen or (feed and part in self.sources):
                raise Unsafe(f"a loop or joined sources at {part}")
            seen.add(part)
            onward = [(link, other) for link, other in neighbors.get(part, []) if link != feed]
            below = sum(visit(other, link, source) for link, other in onward)
            if source is None:
                return 0
            fed_by[part], carried[part] = source, self.loads.get(part, 0) + below
            if carried[part] > self.limits.get(part, carried[part]):
                raise Unsafe(f"{part} is overloaded")
            return carried[part]

        for part in self.sources + list(neighbors):
            if part not in seen:
                visit(part, None, part if part in self.sources else None)
        return fed_by, carried

    def rows(self, closed):
        """What the tables should show for each source, cable and building."""
        fed_by, carried = self.state(closed)
        rows = {n: (carried.get(n, 0), kw, fed_by.get(n, "(dead)")) for n, kw in self.limits.items()}
        for name, load in self.loads.items():
            rows[name] = (load, self.priorities[name], fed_by.get(name, "(dark)"))
        return rows

    def run(self, *arguments, timeout=None):
        command, text = [os.environ["PROGRAM"], "-", *arguments], "\n".join(self.lines)
        return subprocess.run(command, input=text, text=True, capture_output=True, timeout=timeout)


def listed(text, label):
    line = re.search(f"^  {label}: (.*)$", text, re.M)[1]
    names = [] if line == "(none)" else line.split(", ")
    assert len(names) == len(set(names)), line
    return set(names)


def rows_in(block):
    found = re.findall(r"^  (\S+) +(\d+) +(\d+)  (\S+)$", block, re.M)
    return {name: (int(load), int(limit), source) for name, load, limit, source in found}


def replay(network, cable, *options):
    """Checks the order for a repair, and returns its summary."""
    result = network.run(cable, *options)
    assert (result.returncode, result.stderr) == (0, ""), result
    summary, before, *steps, after = re.split(r"\n\n(?=\S)", result.stdout)
    section, boundary = network.section(cable)

    closed = network.links_where(lambda link: link.starts_closed)
    shown = rows_in(before)  # the latest row for each name
    assert before.startswith("Before switching\n") and shown == network.rows(closed), before
    dark_lists = [{name for name in network.loads if shown[name][2] == "(dark)"}]
    for number, block in enumerate(steps, 1):
        action, name, location = re.match(rf"Step {number}: (\w+) (\S+) \((.*)\)\n", block).groups()
        assert action == ("OPEN" if name in closed else "CLOSE"), block
        assert location == network.links[name].location and not network.links[name].is_locked, block
        assert action == "OPEN" or name not in boundary, block
        closed ^= {name}

        if "--full" in options:
            shown = rows_in(block)
        else:
            shown.update(rows_in(block))
            for source, names in re.findall(r"^  Now fed by (\S+): (.*)$", block, re.M):
                shown.update({n: (*shown[n][:2], source) for n in names.split(", ")})
            shown.update({n: (*shown[n][:2], "(dark)") for n in listed(block, "Dark")})
        assert shown == network.rows(closed), block
        dark_lists.append({name for name in network.loads if shown[name][2] == "(dark)"})
        assert listed(block, "Dark") == dark_lists[-1], block

    assert after.startswith("After switching\n") and rows_in(after) == shown, after
    assert not closed & boundary and not section & network.connected(network.sources, closed)

    heading = f"DRAFT switching order to take {cable} out of service\n  Steps: {len(steps)}\n"
    assert summary.startswith(heading), summary
    assert listed(summary, "Repair section") == section, summary
    assert listed(summary, "Isolated at") == boundary, summary
    interrupted = set().union(*dark_lists) - dark_lists[0] - dark_lists[-1]
    assert listed(summary, "Dark for a time") == interrupted, summary
    assert listed(summary, "Left dark") == dark_lists[-1], summary
    assert "better order" not in result.stdout or summary.endswith(STOPPED_EARLY), summary
    check_reasons(network, cable, summary)
    return summary


def reasons_in(summary):
    return dict(re.findall(r"^    (\S+): (.*)$", summary, re.M))


def check_reasons(network, cable, summary):
    section, boundary = network.section(cable)
    closable = network.links_where(lambda link: link.starts_closed or not link.is_locked) - boundary
    has_route = network.connected(network.sources, closable)
    assert set(reasons_in(summary)) == listed(summary, "Left dark"), summary
    for name, reason in reasons_in(summary).items():
        if name in section:
            assert reason == IN_SECTION, summary
        elif name not in has_route:
            assert reason == NO_ROUTE, summary
        else:
            assert reason in (NO_CAPACITY, GAVE_UP), summary
