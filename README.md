# Campus Power Switching Order

Drafts the switch operations that take one cable out of service while its buildings are fed from
other directions, and later those that put it back. When capacity runs out, the least important
buildings are dropped first.

    stet build -o switching-order
    ./switching-order examples/campus.txt C2          # the order to repair cable C2
    ./switching-order examples/campus.txt C2 --full   # with every load after each step
    ./switching-order examples/campus.txt             # just the present loads

The order begins with a summary, and each step shows the loads that changed and all the dark
buildings. [examples/campus-C2.txt](examples/campus-C2.txt) has the whole of this one.

    Step 4: CLOSE B2 (on Spare at Labs)
      Source or cable  Load kW  Limit kW  Fed by
      South               1250      1500  South
      C3                   600      1200  South
      C4                  1250      1450  South
      C5                   900      1200  South
      Spare                900      1200  South
      Now fed by South: Hospital, Labs
      Dark: Gym

It's a draft for an engineer to review. Loads are simply added up: voltage drop, fault levels,
protection settings and earthing aren't considered.

The exit code is 0 if an order was printed, even one that leaves buildings dark. It's 1 if the
network is already unsafe, the cable can't be isolated or a crew's lock is still on it, 2 for a
mistake in the file or the command line, and 3 if the output or the saved file couldn't be written.
A closed pipe, as with `| head`, ends it quietly with 141.

## A repair from start to finish

**Take the cable out,** and save the network as the order leaves it.

    ./switching-order examples/campus.txt C2 --save during.txt

The new file has every line and comment of the old one. It differs only in these:

    repair C2
    switch L2 on C2 at Library  open normally closed
    switch H1 on C2 at Hospital open normally closed
    switch B2 on Spare at Labs  closed normally open
    switch Y1 on Spare at Yard  closed normally open
    switch Y2 between Yard and Gym open normally closed

The `repair` line goes first, so a copy that's cut short is either refused or still has the cable
under repair. **Other lost lines may go unnoticed,** and an order only knows the lines that it's
given. If the lost line is a locked-closed switch or a cable that joins the section to another
place, an order could feed that place, and the section with it.

**While the crew is at work,** plan from that file. A further repair leaves the switches around C2
open, whoever that leaves dark, and its summary says "Still under repair: C2".
[examples/campus-C2-C5.txt](examples/campus-C2-C5.txt) has the order for C5.

    ./switching-order during.txt      # the present loads
    ./switching-order during.txt C5   # with --save too, if it's to be carried out

**Put the cable back** when the work is done.
[examples/campus-C2-restore.txt](examples/campus-C2-restore.txt) has the whole order, and after.txt
is the same as the file that we began with.

    ./switching-order during.txt C2 --restore --save after.txt

    DRAFT switching order to put C2 back in service
      Steps: 5
      Still under repair: (none)
      Not at normal: (none)
      Dark for a time: Hospital, Labs
      Left dark: (none)

A repair isn't ended **while a lock is still on it**, which is while any switch around its section
is `open locked normally closed`. The run names each one, exits with 1, and prints and saves
nothing. A switch that's also around a section that stays under repair doesn't count. Nor does one
that's normally open: **a crew's lock on a normally open switch can't be told from a standing one,**
so it won't stop the cable from being made live.

Repairs can be ended in any order. With no cable, `--restore` ends none of them, and just returns
toward normal, as you might want once a lock is taken off.

It's a mistake (exit 2) to take out a cable that's already under repair, to restore one that isn't,
or to give `--save` a file that exists, or no order to save.

## The network's file

Lines can come in any order, and a word that starts with `#` begins a comment. Each name is one
word, and is used for only one thing. A file name of `-` reads standard input.

    source North capacity 2000
    bus Yard
    building Gym load 250 priority 4
    building Lab load 300 priority 3 sensitive
    cable C1 from North to Yard rating 1600
    switch N1 on C1 at North closed
    switch Y2 between Yard and Gym closed

- Loads, ratings and capacities are whole kW. Priority 1 is the most important.
- A building's line may end with `sensitive`, if even a short loss of power would do harm there.
- A cable runs between two places, each a source, a bus or a building. Either end can have a switch,
  and an end without one is joined for good.
- A switch can also join two places directly.
- A switch is `open` or `closed`. Add `locked` after that if the order mustn't operate it.
- A switch's line may end with `normally open` or `normally closed`. Without that, its present
  position is its normal one.
- A line such as `repair C1` marks a cable as under repair. Every switch around its section has to
  be open, or the network is unsafe as it stands.

## How it chooses

The **repair section** is the cable and all that no switch can part from it. Every switch around it
is left open, and any building inside it goes dark.

If the other buildings don't all fit, they're taken from the most important down. Each is kept if
some setting of the switches feeds it along with those already kept. The summary says why each dark
building is dark.

Among the settings that feed those buildings, it takes the one that **interrupts the fewest** of the
most important, then of the next priority, and so on. Only then does it take the fewest steps. An
important building is still moved if a lesser one can't otherwise be fed.

**Sensitive buildings** are counted before all others, by priority among themselves. So a repair's
order leaves one on its present feed, and moves other buildings instead, even more important ones,
and even if that takes more steps. One that's cut off by isolating the section is fed from another
direction like any other. The mark doesn't count in choosing who is fed: a sensitive building is
still moved if another can't otherwise be fed, and still dropped in its turn when capacity runs out.
The summary names each one that has power at the start and is dark after any step, so that its staff
can be warned. With none to name, the line is left out.

    Sensitive, losing power: Vault, Hall

A building that starts dark is fed if it can be, since it may only have tripped. In case it's **off
on purpose**, the summary names each one that ends fed, but would be dark with every switch at
normal. With none to name, the line is left out. To keep such a building off, mark its switch
`locked`.

    Normally dark, switched on: Annex

A **restoring order** chooses who is fed in the same way. Among the settings that feed them, it
takes the one with the **fewest switches off normal**, and only then counts interruptions, those of
sensitive buildings first, and steps. It may move any switch that isn't locked or around a section
that's still under repair, so a section that two cables share stays dead until both are restored. If
no repair remains, no switch is locked off normal, and the normal positions safely feed every
building, it ends exactly there, at any effort.

A building is moved by opening its old feed and then closing its new one, so it's **dark for at
least one step**. The buildings of each priority that are dark after each step are added up,
including those that start or end dark. The steps go in the sequence with the **least total** at the
most important priority, then at the next, and so on. Each switch moves once, and no building loses
power twice.

## Its limits

On a heavily loaded network with many spare links, even one of a dozen buildings, a search may **give
up** on a building. The order is just as safe, but there might have been a way to feed that
building, perhaps by dropping a lesser one. The summary says so, and `--effort` raises the limit
from 20,000 settings for each search.

The searches for the best setting and the best sequence stop at `--effort` too. If either does
before it's settled, the best order that was found is printed, with exit code 0, and the summary
ends with this line. Giving up on a building doesn't by itself print it.

    A better order may exist (try a higher --effort)

At the default effort, an order of **up to 12 steps** always gets its best sequence, as does one of
n steps if the effort is at least 2 to the power of n. On generated campuses, so did three in four of
the longer ones. The rest are improved as far as the effort allows, and are never worse than taking
the step that leaves the fewest important buildings dark each time. The search for a setting can
stop even for a short order, mostly where there are many spare links and little room.

| Generated campuses, 55% to 97% full | Said that a better order may exist | Usual time | Longest |
|-|-|-|-|
| 120 of 64 buildings | 6 | 0.01 s | 1 s |
| 88 of about 250 buildings | 40 | 0.5 s | 5 s |

Restoring takes about as long. When it ended one of two repairs, it said that a better order may
exist on 19 of 120 campuses of 64 buildings, and on 44 of 80 of about 250, which took 6 s at most.
Such an order can end much further from normal than it need. The search for a setting also tends to
stop on a large campus where three or more switches are locked closed but are normally open.

An order that says that a better one may exist might move a sensitive building that it needn't.
Trying to spare one takes a few further searches. On 53 campuses of 256 buildings, 80% to 97% full
and with a tenth to all of them sensitive, a repair usually took about a second, and 3 s at most. A
second repair, or restoring, took 5 s at most.

The **longest times** come where a search gives up on one building after another, as it does when
the loads are all much alike and there isn't room for them. These campuses had three long feeders,
with many mixes of loads, limits, spare links and `sensitive` marks.

| Buildings | Campuses tried | Usual time | Longest |
|-|-|-|-|
| 249 | 400 | 0.6 s | 3 s |
| 498 | 250 | 1.4 s | 9 s |
| 999, all of 100 kW | 1 | | 24 s |
| 1,998, all of 100 kW | 1 | | 3 minutes |

A simpler campus of 10,000 buildings takes about a minute, and an order that switches on 2,000 dark
buildings one by one takes 40 s. Time and memory grow with `--effort`.

## What's proved, and what's tested

The proofs cover repairs and restoring orders alike. They say that an order is safe, and that its
lists of switches and buildings are true. They don't say that a run ends with an order, or that the
order is the best one, so **leaving sensitive buildings on their feeds is only tested**. So are
reading the file and printing the text. `is_sound` in src/soundness.stet has the exact rules.

**Proved, for every network:**

- The repair section is the cable and all that no switch can part from it, and nothing more. A cable
  is only said to be impossible to isolate if that takes in a source.
- "Isolated at" is every switch that touches the section, apart from those that are locked closed.
  While they're open the section is dead, however the other switches are set.
- "Still under repair" is exactly the cables that the file marks, less one that's being restored.
  "Not at normal" is exactly the switches that end off their normal positions.
- No order ends a repair while a normally closed switch around its section is locked open, unless
  that switch is also around a section that stays under repair. A run is only refused for a lock if
  there's such a switch, and it then lists exactly those.
- No order and no loads are shown if a source reaches the section of a cable that the file marks.
- "Left dark" is exactly the buildings that no source reaches at the end. "Dark for a time" is
  exactly those that are fed at the start and the end, and dark after some step.
- "Sensitive, losing power" is exactly the sensitive buildings that are fed at the start and dark
  after some step, in file order.
- "Normally dark, switched on" is exactly the buildings that are dark at the start, would be dark
  with every switch at normal, and are fed at the end, in file order. No other building that's dark
  in both of those ways has power after any step.
- The dark list after each step is exactly the buildings that no source then reaches.
- "It's in the repair section" is said of exactly the buildings in a section that's under repair at
  the end. "No other route reaches it" is said of exactly the others that no allowed switching could
  connect to a source. Allowed switching moves no locked switch, and closes none around such a
  section.
- If "there isn't the capacity" for a building, then no allowed switching safely feeds it without
  darkening one that ranks ahead of it. The ranking is by priority, and then by the tie rule in
  NOTES.md. This relies on two checks in each run: that the search moved no switch that it mustn't,
  and that the order does feed the buildings that were chosen.
- So a building is only left dark if allowed switching can't safely feed it, or would darken one
  that's at least as important. **That leaves out a building that the search gave up on,** and
  nothing is proved about how often it gives up.

**Checked on every run, by a check that's proved.** Before an order is printed, its steps are
rehearsed from the starting positions, and the program stops if the rehearsal fails. For any order
that passes, it's proved that:

- Each step moves one switch, which isn't locked.
- At the start and after each step, there's no closed loop, and no closed path between two sources.
- At each of those stages, the source that's given for a building is the only one with a closed
  path to it, and a dark building has no such path.
- At each stage, a cable's or a source's load is the sum of the loads that it feeds, and is within
  its rating or capacity.
- For each cable that's under repair at the end, every path from a source to its section then has an
  open switch, and every switch around the section is open. No step closes one of those, or switches
  any of the section back on.
- The section of a cable that was already under repair, and stays so, is dead at every stage. The
  cable that's being taken out **may be live until the last step**.
- Whatever is switched on keeps its power, so no building loses power twice.

The present loads, shown when no cable is named, get the same check as a stage.

For `--save`, it's proved that the network to be saved has its switches and repairs as the order
leaves them, with the same normal positions, locks and `sensitive` marks. Turning that into text is
checked on every run: the text is read back, and is only saved if it gives that network.

**Only tested:**

- Reading the file, and printing the results as text.
  Scripts replay the printed orders on a separate model, and check each line of the summary. They
  use campuses of up to 2,000 buildings, and 300 small ones with joints, locked switches and
  buildings in the section. They also carry overlapping repairs from one saved file to the next.
- That a network is refused if a switch around a section under repair is closed onto a dead part.
- That a saved file keeps its lines and comments, is written whole or not at all, and never replaces
  another, with a simulated disk that fails, crashes, and two runs at once.
- That however many lines a saved file loses from its end, no order from it puts power on the cable
  that was just taken out, except by restoring it. That's judged by the lines that are left.
- That a safe network gets an order, which passes its rehearsal, and that the search doesn't give up
  when it has effort to spare. Small random networks are compared with a model that tries every
  setting.
- How long a run takes, and that the search's shortcut for judging a setting agrees with the full
  assessment. Nothing that's proved relies on that shortcut.
- That closing one more switch at the end wouldn't safely feed a building that the search gave up on.
- That no order which feeds the same buildings interrupts fewer, counting the sensitive ones first,
  or as few in fewer steps. For a restoring order, having the fewest switches off normal comes
  before both. This uses the same model, on networks of up to 11 switches that can be operated.
- That at any effort, marking buildings as sensitive leaves no building dark that would have been
  fed. If the same ones are fed, it interrupts no more sensitive ones, by priority, and a restoring
  order ends just as near to normal.
- That a restoring order ends exactly at normal when it should, at any effort.
- That no allowed sequence of the same steps has a smaller total of dark buildings, and that ties go
  as NOTES.md says, against a model that tries every sequence.
- That the best setting and the best sequence are found at any effort, unless the summary says that
  a better order may exist, and that a sequence is never worse than taking the least harmful step
  each time.
- That a building which the search gave up on isn't left dark to spare another an interruption, on
  one example. For any other building, that's proved above.
