"""A separate model of a network, on which the other scripts replay the orders that are printed.

It checks the text that the engineer would read: the summary, each step, and every load, source and
dark list after it.
"""
import os
import re
import subprocess
import tempfile
from dataclasses import dataclass

IN_SECTION = "it's in the repair section"
NO_ROUTE = "no other route reaches it"
NO_CAPACITY = "there isn't the capacity"
GAVE_UP = "the search gave up, so a way may exist (try a higher --effort)"
STOPPED_EARLY = "\n  A better order may exist (try a higher --effort)"
LOSING_POWER = "Sensitive, losing power"
SWITCHED_ON = "Normally dark, switched on"

# Without --thorough the scripts get a development build, whose runtime may say this in a long run.
DEVELOPMENT_NOTE = r"(?m)^note: Testing a `require` in \S+ is slow, so this development build .*\n"


class Unsafe(Exception):
    pass


@dataclass
class Link:
    """A switch, or a permanent joint, which has no location and counts as locked closed."""

    a: str
    b: str
    location: str | None
    starts_closed: bool
    is_locked: bool
    is_normally_closed: bool


class Network:
    def __init__(self):
        self.lines, self.sources, self.links, self.repairs = [], [], {}, set()
        self.loads, self.priorities, self.limits = {}, {}, {}
        self.sensitive = []  # in the order of the file

    def add_source(self, name, capacity):
        self.sources.append(name)
        self.limits[name] = capacity
        self.lines.append(f"source {name} capacity {capacity}")

    def add_bus(self, name):
        self.lines.append(f"bus {name}")

    def add_building(self, name, load, priority):
        self.loads[name], self.priorities[name] = load, priority
        self.lines.append(f"building {name} load {load} priority {priority}")

    def mark_sensitive(self, is_chosen):
        for at, line in enumerate(self.lines):
            keyword, name = line.split()[:2]
            if keyword == "building" and is_chosen(name):
                self.lines[at] += " sensitive"
                self.sensitive.append(name)

    def add_cable(self, name, a, b, rating, positions):
        """`positions` has a switch's position for each end, or None for a permanent joint."""
        self.limits[name] = rating
        self.lines.append(f"cable {name} from {a} to {b} rating {rating}")
        for suffix, place, position in zip("ab", (a, b), positions):
            if position is None:
                self.links[name + suffix] = Link(name, place, None, True, True, True)
            else:
                self.add_switch(name + suffix, name, place, position, "on {} at {}")

    def add_switch(self, name, a, b, position, form="between {} and {}"):
        location = form.format(a, b)
        is_closed = "closed" in position
        self.links[name] = Link(a, b, location, is_closed, "locked" in position, is_closed)
        self.lines.append(f"switch {name} {location} {position}")

    def move_switch(self, name):
        link = self.links[name]
        link.starts_closed = not link.starts_closed
        line = f"switch {name} {link.location} {'closed' if link.starts_closed else 'open'}"
        if link.starts_closed != link.is_normally_closed:
            line += " normally closed" if link.is_normally_closed else " normally open"
        self.lines = [line if old.startswith(f"switch {name} ") else old for old in self.lines]

    def repairs_after(self, cable, options):
        return self.repairs - {cable} if "--restore" in options else self.repairs | {cable}

    def links_where(self, test):
        return {name for name, link in self.links.items() if test(link)}

    def neighbors(self, closed):
        neighbors = {}
        for name in closed:
            link = self.links[name]
            neighbors.setdefault(link.a, []).append((name, link.b))
            neighbors.setdefault(link.b, []).append((name, link.a))
        return neighbors

    def connected(self, starts, closed):
        neighbors, found, waiting = self.neighbors(closed), set(), list(starts)
        while waiting:
            part = waiting.pop()
            if part not in found:
                found.add(part)
                waiting += [other for _, other in neighbors.get(part, [])]
        return found

    def section(self, *cables):
        """The parts of the cables' repair sections, and the switches around them."""
        always_closed = self.links_where(lambda link: link.is_locked and link.starts_closed)
        parts = self.connected(cables, always_closed)
        return parts, self.links_where(lambda link: {link.a, link.b} & parts) - always_closed

    def state(self, closed):
        """The source and load of each live part. Raises Unsafe if the switches are set unsafely."""
        neighbors, fed_by, carried, seen = self.neighbors(closed), {}, {}, set()

        def visit(part, feed, source):
            if part in seen or (feed and part in self.sources):
                raise Unsafe(f"a loop or joined sources at {part}")
            seen.add(part)
            onward = [(link, other) for link, other in neighbors.get(part, []) if link != feed]
            below = sum(visit(other, link, source) for link, other in onward)
            if source is None:
                return 0
            fed_by[part], carried[part] = source, self.loads.get(part, 0) + below
            if carried[part] > self.limits.get(part, carried[part]):
                raise Unsafe(f"{part} is overloaded")
            return carried[part]

        for part in self.sources + list(neighbors):
            if part not in seen:
                visit(part, None, part if part in self.sources else None)
        return fed_by, carried

    def rows(self, closed):
        """What the tables should show for each source, cable and building."""
        fed_by, carried = self.state(closed)
        rows = {n: (carried.get(n, 0), kw, fed_by.get(n, "(dead)")) for n, kw in self.limits.items()}
        for name, load in self.loads.items():
            rows[name] = (load, self.priorities[name], fed_by.get(name, "(dark)"))
        return rows

    def run(self, *arguments, timeout=None):
        command, text = [os.environ["PROGRAM"], "-", *arguments], "\n".join(self.lines)
        return subprocess.run(command, input=text, text=True, capture_output=True, timeout=timeout)


def listed(text, label):
    line = re.search(f"^  {label}: (.*)$", text, re.M)[1]
    names = [] if line == "(none)" else line.split(", ")
    assert len(names) == len(set(names)), line
    return set(names)


def rows_in(block):
    found = re.findall(r"^  (\S+) +(\d+) +(\d+)  (\S+)$", block, re.M)
    return {name: (int(load), int(limit), source) for name, load, limit, source in found}


def replay(network, cable, *options):
    """Checks an order, and returns its summary. With --restore, the cable may be None."""
    return check_order(network, cable, options)[0]


def carry_out(network, cable, *options):
    """Checks an order and its saved file, and changes the network to match. Returns the summary."""
    with tempfile.TemporaryDirectory() as folder:
        summary, moved = check_order(network, cable, [*options, "--save", f"{folder}/saved"])
        with open(f"{folder}/saved") as file:
            saved = file.read().splitlines()

    for name in moved:
        network.move_switch(name)
    if "--restore" not in options:
        network.lines.insert(0, f"repair {cable}")
    elif cable:
        network.lines.remove(f"repair {cable}")
    network.repairs = network.repairs_after(cable, options)
    assert saved == network.lines, saved
    return summary


def check_order(network, cable, options):
    """Returns the summary, and the switches that were moved."""
    result = network.run(*([cable] if cable else []), *options)
    errors = re.sub(DEVELOPMENT_NOTE, "", result.stderr)
    assert (result.returncode, errors) == (0, ""), (result.returncode, errors)
    summary, before, *steps, after = re.split(r"\n\n(?=\S)", result.stdout)
    repairs = network.repairs_after(cable, options)
    section, boundary = network.section(*repairs)

    closed = network.links_where(lambda link: link.starts_closed)
    shown = rows_in(before)  # the latest row for each name
    assert before.startswith("Before switching\n") and shown == network.rows(closed), before
    dark_lists = [{name for name in network.loads if shown[name][2] == "(dark)"}]
    for number, block in enumerate(steps, 1):
        action, name, location = re.match(rf"Step {number}: (\w+) (\S+) \((.*)\)\n", block).groups()
        assert action == ("OPEN" if name in closed else "CLOSE"), block
        assert location == network.links[name].location and not network.links[name].is_locked, block
        assert action == "OPEN" or name not in boundary, block
        closed ^= {name}

        if "--full" in options:
            shown = rows_in(block)
        else:
            shown.update(rows_in(block))
            for source, names in re.findall(r"^  Now fed by (\S+): (.*)$", block, re.M):
                shown.update({n: (*shown[n][:2], source) for n in names.split(", ")})
            shown.update({n: (*shown[n][:2], "(dark)") for n in listed(block, "Dark")})
        assert shown == network.rows(closed), block
        dark_lists.append({name for name in network.loads if shown[name][2] == "(dark)"})
        assert listed(block, "Dark") == dark_lists[-1], block

    assert after.startswith("After switching\n") and rows_in(after) == shown, after
    assert not closed & boundary and not section & network.connected(network.sources, closed)

    normal = network.links_where(lambda link: link.is_normally_closed)
    if "--restore" in options:
        purpose = f"put {cable} back in service" if cable else "return to normal"
        lists = {"Still under repair": repairs, "Not at normal": closed ^ normal}
    else:
        purpose = f"take {cable} out of service"
        lists = dict(zip(["Repair section", "Isolated at"], network.section(cable)))
        if network.repairs:
            lists["Still under repair"] = network.repairs
    lose_power = set().union(*dark_lists) - dark_lists[0]
    if to_warn := [name for name in network.sensitive if name in lose_power]:
        lists[LOSING_POWER] = set(to_warn)
        assert f"\n  {LOSING_POWER}: {', '.join(to_warn)}\n" in summary, summary
    lists["Dark for a time"] = lose_power - dark_lists[-1]
    if switched_on := dark_lists[0] - dark_lists[-1] - network.connected(network.sources, normal):
        lists[SWITCHED_ON] = switched_on
        in_order = [line.split()[1] for line in network.lines if line.split()[1] in switched_on]
        assert f"\n  {SWITCHED_ON}: {', '.join(in_order)}\n" in summary, summary
    assert summary.startswith(f"DRAFT switching order to {purpose}\n  Steps: {len(steps)}\n"), summary
    labels = re.findall(r"^  (\w[^:\n]*):", summary, re.M)
    assert labels == ["Steps", *lists, "Left dark"], summary
    assert all(listed(summary, label) == names for label, names in lists.items()), summary
    assert listed(summary, "Left dark") == dark_lists[-1], summary
    assert "better order" not in result.stdout or summary.endswith(STOPPED_EARLY), summary
    check_reasons(network, section, boundary, summary)
    return summary, closed ^ network.links_where(lambda link: link.starts_closed)


def reasons_in(summary):
    return dict(re.findall(r"^    (\S+): (.*)$", summary, re.M))


def check_reasons(network, section, boundary, summary):
    closable = network.links_where(lambda link: link.starts_closed or not link.is_locked) - boundary
    has_route = network.connected(network.sources, closable)
    assert set(reasons_in(summary)) == listed(summary, "Left dark"), summary
    for name, reason in reasons_in(summary).items():
        if name in section:
            assert reason == IN_SECTION, summary
        elif name not in has_route:
            assert reason == NO_ROUTE, summary
        else:
            assert reason in (NO_CAPACITY, GAVE_UP), summary
