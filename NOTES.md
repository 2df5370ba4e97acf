# Notes

## Open questions about the spec
- Should a saved file also record its own length or its repair section? Rule 16 holds for the
  network that the remaining lines describe. But say that the lost line is a locked-closed switch,
  or a cable with a joint, that ties the section to a building. What's left is a good file in which
  that building is merely dark, so an order may feed it, and on the ground the section too. Only
  more in the saved file could show that, and the ticket asks for just the `repair` line.

## Rules that must always hold
1. No step forms a loop or joins two sources.
2. No step loads a cable past its rating, or a source past its capacity.
3. For each cable that's under repair when the order ends, there's then an open switch on every path
   from its section to a source. Every switch around the section is open, and no step closes one or
   puts power on the section.
4. After each step, every building is reported as dark or as fed by exactly one source, and that's
   the truth.
5. No building is left dark to make room for a less important one.
6. No building loses power twice.
7. No building is left dark to spare another an interruption, even a sensitive one, or to end nearer
   to normal.
8. Unless the summary says that a better order may exist, no order that feeds the same buildings
   interrupts fewer sensitive ones, by priority. Of those that interrupt as few, none interrupts
   fewer of the others, by priority, and none that ties on both has fewer steps. For a restoring
   order, having the fewest switches off normal comes before all three.
9. Unless it says so, no allowed sequence of the same steps has a smaller total of dark buildings,
   by priority.
10. When no repair remains, no switch is locked off normal, and the normal positions safely feed
    every building, a restoring order ends exactly there, at any effort.
11. A saved file reads back as the order's "After switching", with every normal position, lock and
    `sensitive` mark unchanged.
12. `--save` never replaces a file or leaves part of one, and a refused run writes nothing.
13. No sensitive building loses power without "Sensitive, losing power" naming it.
14. A network with no sensitive building gets the same orders as it did before that mark existed.
15. No order ends a cable's repair while a normally closed switch around its section is locked open,
    unless that switch is also around a section that stays under repair.
16. However many lines a saved file loses from its end, no order from it puts power on the cable
    just taken out, except by restoring it.
17. No normally dark building is switched on without "Normally dark, switched on" naming it.

## Other rules
- If the search gives up on a building, the order is still printed, with exit code 0, and names it.
  Rule 5 may not hold for that building. Even so, it isn't left dark if closing one more switch at
  the end would safely feed it.
- A network that starts with a loop, joined sources or an overload gets no order, even if the
  overloaded cable is the one to be repaired.
- A network that's unsafe as it stands is refused for that, before any lock on a repair is named.
- A building's old feed is opened before its new one is closed, however important it is.
- A building that starts dark is fed, unless the switches that keep it off are `locked`, or are
  around a section that's under repair.
- One important building outweighs any number of lesser ones, even ones that the repair wouldn't
  have touched.
- Among buildings of one priority, those that still have power once the section is isolated are kept
  first, then smaller loads, and then those earlier in the file. In a restoring order, the first are
  those that have power at the start. The `sensitive` mark plays no part in this.
- A lesser building keeps its power while a more important one is dark if dropping it wouldn't help,
  or if it can't be switched off without a building that was kept.
- A sensitive building that has to lose power is sequenced by its priority, like any other.
- Where settings tie under rule 8, how long the buildings are dark isn't compared.
- A repair's order takes no account of normal positions.
- The normal positions needn't be safe. If they form a loop or join sources, a restoring order gets
  as near to them as it safely can.
- "Still under repair" follows the order of the `cable` lines, and not of the `repair` lines.
- "Not at normal" includes switches that are locked, or are around a section that's under repair.
- Where sequences tie, the next step is the one that leaves the fewest buildings dark, by priority,
  and then the fewest parts of the network dead. After that, the switches on cables go in the order
  of their cables in the file, and before any others.
- A closed loop is refused even if it's dead. A load that equals its limit is allowed.
- The repair section goes on through a switch that's locked closed.
- "Isolated at" includes switches that were already open or are locked open, and any that have both
  ends in the section.
- A load, rating or capacity is at most 4,294,967,295 kW.
- Names are case-sensitive, and can't be `(none)`, `(dark)` or `(dead)`, which the output uses.
- A line ends with LF or CR LF. Any other line break inside a line is refused, even in a comment.
- The `repair` line that `--save` adds has the file's own line ending, and comes after a byte order
  mark. When it removes one, a comment on that line goes with it.
- If the order can't be printed (exit 3), the file that `--save` wrote is removed again. It stays
  after a closed pipe, as with `| head`.
