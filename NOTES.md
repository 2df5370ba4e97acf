# Notes

## Rules that must always hold
1. No step forms a loop, joins two sources, or loads a cable past its rating or a source past its
   capacity.
2. For each cable that's under repair when the order ends, there's then an open switch on every path
   from its section to a source. Every switch around the section is open, and no step closes one or
   puts power on the section.
3. No order ends a cable's repair while a normally closed switch around its section is locked open,
   unless that switch is also around a section that stays under repair.
4. After each step, every building is reported as dark or as fed by exactly one source, and that's
   the truth.
5. No building is left dark to make room for a less important one, to spare another an interruption,
   even a sensitive one, or to end nearer to normal. If the summary says that the search gave up on
   a building, a lesser one may have its room. Even so, it isn't left dark if closing one more
   switch at the end would safely feed it.
6. No building loses power twice.
7. The summary names every sensitive building that loses power, and every normally dark building
   that's switched on.
8. Unless the summary says that a better order may exist, no order that feeds the same buildings
   does better on the first of these where they differ: the switches left off normal (only for a
   restoring order), the sensitive buildings interrupted, the others interrupted, and the steps.
   Nor does any allowed sequence of the same steps have a smaller total of dark buildings.
   Buildings are counted by priority.
9. When no repair remains, no switch is locked off normal, and the normal positions safely feed
   every building, a restoring order ends exactly there, at any effort.
10. A saved file reads back as the order's "After switching", with every normal position, lock and
    `sensitive` mark unchanged.
11. `--save` never replaces a file or leaves part of one, and a refused run writes nothing.
12. However many lines a saved file loses from its end, no order from it puts power on the cable
    just taken out, in the network that the remaining lines describe, except by restoring it.

## Other rules
Refusals:
- A network that starts with a loop, joined sources or an overload gets no order, even if the loop
  is dead or the overloaded cable is the one to be repaired. A load that equals its limit is
  allowed.
- A network that's unsafe as it stands is refused for that, before any lock on a repair is named.

Choosing the order:
- The repair section goes on through a switch that's locked closed.
- Among buildings of one priority, those that still have power once the section is isolated are kept
  first, then smaller loads, and then those earlier in the file. In a restoring order, the first are
  those that have power at the start.
- A lesser building keeps its power while a more important one is dark if dropping it wouldn't help,
  or if it can't be switched off without a building that was kept.
- A repair's order takes no account of normal positions.
- The normal positions needn't be safe. If they form a loop or join sources, a restoring order gets
  as near to them as it safely can.
- Where settings tie under rule 8, how long the buildings are dark isn't compared.
- A sensitive building that has to lose power is sequenced by its priority, like any other.
- An order of n steps always gets its best sequence if the effort is at least 2 to the power of n,
  so the default settles any order of up to 12 steps.
- Where sequences tie, the next step is the one that leaves the fewest buildings dark, by priority,
  and then the fewest parts of the network dead. After that, the switches on cables go in the order
  of their cables in the file, and before any others.

The summary:
- Giving up on a building doesn't by itself make it say that a better order may exist.
- "Isolated at" includes switches that were already open or are locked open, and any that have both
  ends in the section.
- "Still under repair" follows the order of the `cable` lines, and not of the `repair` lines.
- "Not at normal" includes switches that are locked, or are around a section that's under repair.

Files:
- A load, rating or capacity is at most 4,294,967,295 kW.
- Names are case-sensitive, and can't be `(none)`, `(dark)` or `(dead)`, which the output uses.
- A line ends with LF or CR LF. Any other line break inside a line is refused, even in a comment.
- The `repair` line that `--save` adds has the file's own line ending, and comes after a byte order
  mark. When it removes one, a comment on that line goes with it.
- If the order can't be printed (exit 3), the file that `--save` wrote is removed again. It stays
  after a closed pipe, as with `| head`.
