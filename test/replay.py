"""A separate model of a network, on which the other scripts replay the orders that are printed.

It checks the text that the engineer would read: the summary, each step, and every load, source and
dark list after it.
"""
import os
import re
import subprocess
import tempfile
from dataclasses import dataclass

IN_SECTION = "it's in the repair section"
NO_ROUTE = "no other route reaches it"
NO_CAPACITY = "there isn't the capacity"
GAVE_UP = "the search gave up, so a way may exist (try a higher --effort)"
STOPPED_EARLY = "\n  A better order may exist (try a higher --effort)"
LOSING_POWER = "Sensitive, losing power"
SWITCHED_ON = "Normally dark, switched on"

# Without --thorough the scripts get a development build, whose runtime may say this in a long run.
DEVELOPMENT_NOTE = r"(?m)^note: Testing a `require` in \S+ is slow, so this development build .*\n"


class Unsafe(Exception):
    pass


@dataclass
class Link:
    """A switch, or a permanent joint, which has no location and counts as locked closed."""

    a: str
    b: str
    location: str | None
    starts_closed: bool
    is_locked: bool
    is_normally_closed: bool


class Network:
    def __init__(self):
        self.lines, self.sources, self.links, self.repairs = [], [], {}, set()
        self.loads, self.priorities, self.limits = {}, {}, {}
        self.sensitive = set()

    def add_source(self, name, capacity):
        self.sources.append(name)
        self.limits[name] = capacity
        self.lines.append(f"source {name} capacity {capacity}")

    def add_bus(self, name):
        self.lines.append(f"bus {name}")

    def add_building(self, name, load, priority):
        self.loads[name], self.priorities[name] = load, priority
        self.lines.append(f"building {name} load {load} priority {priority}")

    def mark_sensitive(self, is_chosen):
        for at, line in enumerate(self.lines):
            keyword, name = line.split()[:2]
            if keyword == "building" and is_chosen(name):
                self.lines[at] += " sensitive"
                self.sensitive.add(name)

    def add_cable(self, name, a, b, rating, positions):
        """`positions` has a switch's position for each end, or None for a permanent joint."""
        self.limits[name] = rating
        self.lines.append(f"cable {name} from {a} to {b} rating {rating}")
        for suffix, place, position in zip("ab", (a, b), positions):
            if position is None:
                self.links[name + suffix] = Link(name, place, None, True, True, True)
            else:
                self.add_switch(name + suffix, name, place, position, "on {} at {}")

    def add_switch(self, name, a, b, position, form="between {} and {}"):
        location = form.format(a, b)
        is_closed = "closed" in position
        self.links[name] = Link(a, b, location, is_closed, "locked" in position, is_closed)
        self.lines.append(f"switch {name} {location} {position}")

    def move_switch(self, name):
        link = self.links[name]
        link.starts_closed = not link.starts_closed
        line = f"switch {name} {link.location} {'closed' if link.starts_closed else 'open'}"
        if link.starts_closed != link.is_normally_closed:
            line += " normally closed" if link.is_normally_closed else " normally open"
        self.lines = [line if old.startswith(f"switch {name} ") else old for old in self.lines]

    def repairs_after(self, cable, options):
        return self.repairs - {cable} if "--restore" in options else self.repairs | {cable}

    def links_where(self, test):
        return {name for name, link in self.links.items() if test(link)}

    def starting_positions(self):
        return self.links_where(lambda link: link.starts_closed)

    def normal_positions(self):
        return self.links_where(lambda link: link.is_normally_closed)

    def in_file_order(self, buildings):
        return [line.split()[1] for line in self.lines if line.split()[1] in buildings]

    def neighbors(self, closed):
        neighbors = {}
        for name in closed:
            link = self.links[name]
            neighbors.setdefault(link.a, []).append((name, link.b))
            neighbors.setdefault(link.b, []).append((name, link.a))
        return neighbors

    def connected(self, starts, closed):
        neighbors, found, waiting = self.neighbors(closed), set(), list(starts)
        while waiting:
            part = waiting.pop()
            if part not in found:
                found.add(part)
                waiting += [other for _, other in neighbors.get(part, [])]
        return found

    def section(self, *cables):
        """The parts of the cables' repair sections, and the switches around them."""
        always_closed = self.links_where(lambda link: link.is_locked and link.starts_closed)
        parts = self.connected(cables, always_closed)
        return parts, self.links_where(lambda link: {link.a, link.b} & parts) - always_closed

    def state(self, closed):
        """The source and load of each live part. Raises Unsafe if the switches are set unsafely."""
        neighbors, fed_by, carried, seen = self.neighbors(closed), {}, {}, set()

        def visit(part, feed, source):
            if part in seen or (feed and part in self.sources):
                raise Unsafe(f"a loop or joined sources at {part}")
            seen.add(part)
            onward = [(link, other) for link, other in neighbors.get(part, []) if link != feed]
            below = sum(visit(other, link, source) for link, other in onward)
            if source is None:
                return 0
            fed_by[part], carried[part] = source, self.loads.get(part, 0) + below
            if carried[part] > self.limits.get(part, carried[part]):
                raise Unsafe(f"{part} is overloaded")
            return carried[part]

        for part in self.sources + list(neighbors):
            if part not in seen:
                visit(part, None, part if part in self.sources else None)
        return fed_by, carried

    def rows(self, closed):
        """What the tables should show for each source, cable and building."""
        fed_by, carried = self.state(closed)
        rows = {n: (carried.get(n, 0), kw, fed_by.get(n, "(dead)")) for n, kw in self.limits.items()}
        for name, load in self.loads.items():
            rows[name] = (load, self.priorities[name], fed_by.get(name, "(dark)"))
        return rows

    def run(self, *arguments, timeout=None):
        command, text = [os.environ["PROGRAM"], "-", *arguments], "\n".join(self.lines)
        return subprocess.run(command, input=text, text=True, capture_output=True, timeout=timeout)


def listed_in_order(text, label):
    line = re.search(f"^  {label}: (.*)$", text, re.M)[1]
    names = [] if line == "(none)" else line.split(", ")
    assert len(names) == len(set(names)), line
    return names


def listed(text, label):
    return set(listed_in_order(text, label))


def rows_in(block):
    found = re.findall(r"^  (\S+) +(\d+) +(\d+)  (\S+)$", block, re.M)
    return {name: (int(load), int(limit), source) for name, load, limit, source in found}


def replay(network, cable, *options):
    """Checks an order, and returns its summary. With --restore, the cable may be None."""
    return check_order(network, cable, options)[0]


def carry_out(network, cable, *options):
    """Checks an order and its saved file, and changes the network to match. Returns the summary."""
    with tempfile.TemporaryDirectory() as folder:
        summary, moved = check_order(network, cable, [*options, "--save", f"{folder}/saved"])
        with open(f"{folder}/saved") as file:
            saved = file.read().splitlines()

    for name in moved:
        network.move_switch(name)
    if "--restore" not in options:
        network.lines.insert(0, f"repair {cable}")
    elif cable:
        network.lines.remove(f"repair {cable}")
    network.repairs = network.repairs_after(cable, options)
    assert saved == network.lines, saved
    return summary


def check_order(network, cable, options):
    """Returns the summary, and the switches that were moved."""
    summary, *stages = printed_blocks(network, cable, options)
    repairs = network.repairs_after(cable, options)
    section, boundary = network.section(*repairs)

    closed, dark_lists = replay_stages(network, stages, boundary, "--full" in options)
    assert not closed & boundary and not section & network.connected(network.sources, closed)

    if "--restore" in options:
        purpose, job_lines = restoring_summary(network, cable, repairs, closed)
    else:
        purpose, job_lines = repair_summary(network, cable)
    heading = f"DRAFT switching order to {purpose}\n  Steps: {len(dark_lists) - 1}\n"
    check_summary(summary, heading, job_lines + building_lines(network, dark_lists))
    check_reasons(network, section, boundary, summary)
    assert "better order" not in "".join([summary.removesuffix(STOPPED_EARLY), *stages]), summary
    return summary, closed ^ network.starting_positions()


def printed_blocks(network, cable, options):
    """Runs the program. Returns its summary, and then its block for each stage."""
    result = network.run(*([cable] if cable else []), *options)
    errors = re.sub(DEVELOPMENT_NOTE, "", result.stderr)
    assert (result.returncode, errors) == (0, ""), (result.returncode, errors)
    return re.split(r"\n\n(?=\S)", result.stdout)


def replay_stages(network, blocks, boundary, is_full):
    """Takes each step, and checks all that's shown after it.

    Returns the links that end closed, and the dark buildings at the start and after each step.
    """
    before, *steps, after = blocks
    closed = network.starting_positions()
    shown = rows_in(before)  # the latest row for each name
    assert before.startswith("Before switching\n") and shown == network.rows(closed), before
    dark_lists = [dark_in(shown)]
    for number, block in enumerate(steps, 1):
        closed ^= {switch_moved(network, number, block, closed, boundary)}
        shown = rows_in(block) if is_full else with_changes(shown, block)
        assert shown == network.rows(closed), block
        dark_lists.append(dark_in(shown))
        assert listed(block, "Dark") == dark_lists[-1], block

    assert after.startswith("After switching\n") and rows_in(after) == shown, after
    return closed, dark_lists


def switch_moved(network, number, block, closed, boundary):
    """Checks that a step's instruction may be carried out, and returns its switch."""
    action, name, location = re.match(rf"Step {number}: (\w+) (\S+) \((.*)\)\n", block).groups()
    assert action == ("OPEN" if name in closed else "CLOSE"), block
    assert location == network.links[name].location and not network.links[name].is_locked, block
    assert action == "OPEN" or name not in boundary, block
    return name


def with_changes(before, block):
    """The rows after a step that only shows what it changed."""
    rows = before | rows_in(block)
    for source, names in re.findall(r"^  Now fed by (\S+): (.*)$", block, re.M):
        rows.update({name: (*rows[name][:2], source) for name in names.split(", ")})
    rows.update({name: (*rows[name][:2], "(dark)") for name in listed(block, "Dark")})
    return rows


def dark_in(rows):
    return {name for name, (_, _, source) in rows.items() if source == "(dark)"}


@dataclass
class Line:
    """A line of the summary. Its names are a list if their order is checked, and otherwise a set."""

    label: str
    names: list | set
    is_optional: bool = False  # whether it's left out when it has no names


def repair_summary(network, cable):
    """The purpose of a repair's order, and the lines that only it has."""
    section, boundary = network.section(cable)
    return f"take {cable} out of service", [
        Line("Repair section", section),
        Line("Isolated at", boundary),
        Line("Still under repair", network.repairs, is_optional=True),
    ]


def restoring_summary(network, cable, repairs, closed):
    """The purpose of a restoring order, and the lines that only it has."""
    return f"put {cable} back in service" if cable else "return to normal", [
        Line("Still under repair", repairs),
        Line("Not at normal", closed ^ network.normal_positions()),
    ]


def building_lines(network, dark_lists):
    """The lines that any order has, given the dark buildings at each stage."""
    starts_dark, ends_dark = dark_lists[0], dark_lists[-1]
    lose_power = set().union(*dark_lists) - starts_dark
    normally_fed = network.connected(network.sources, network.normal_positions())
    ordered = network.in_file_order
    return [
        Line(LOSING_POWER, ordered(lose_power & network.sensitive), is_optional=True),
        Line("Dark for a time", ordered(lose_power - ends_dark)),
        Line(SWITCHED_ON, ordered(starts_dark - ends_dark - normally_fed), is_optional=True),
        Line("Left dark", ordered(ends_dark)),
    ]


def check_summary(summary, heading, lines):
    expected = [line for line in lines if line.names or not line.is_optional]
    labels = re.findall(r"^  (\w[^:\n]*):", summary, re.M)
    assert summary.startswith(heading), summary
    assert labels == ["Steps", *(line.label for line in expected)], summary
    for line in expected:
        read = listed_in_order if isinstance(line.names, list) else listed
        assert read(summary, line.label) == line.names, (line, summary)


def reasons_in(summary):
    return dict(re.findall(r"^    (\S+): (.*)$", summary, re.M))


def check_reasons(network, section, boundary, summary):
    closable = network.links_where(lambda link: link.starts_closed or not link.is_locked) - boundary
    has_route = network.connected(network.sources, closable)
    assert set(reasons_in(summary)) == listed(summary, "Left dark"), summary
    for name, reason in reasons_in(summary).items():
        if name in section:
            assert reason == IN_SECTION, summary
        elif name not in has_route:
            assert reason == NO_ROUTE, summary
        else:
            assert reason in (NO_CAPACITY, GAVE_UP), summary
