# Campus Power Switching Order

A campus's power network has spare links that normally stay open. When a cable needs repair, this
command drafts the switch operations that take it out of service and feed its buildings from other
directions. When the work is done, it drafts the ones that put the cable back. If there isn't the
capacity for everyone, it drops the least important buildings first.

What it prints is a draft for an engineer to review. It simply adds up loads, and doesn't consider
voltage drop, fault levels, protection settings or earthing.

## Drafting an order

Build the program, and give it a network's file and the cable that needs repair.

    stet build -o switching-order
    ./switching-order examples/campus.txt C2

The order begins with a summary.

    DRAFT switching order to take C2 out of service
      Steps: 5
      Repair section: C2
      Isolated at: L2, H1
      Dark for a time: Hospital, Labs
      Left dark: Gym
        Gym: there isn't the capacity

Each step then shows the loads that changed and all the dark buildings.
[examples/campus-C2.txt](examples/campus-C2.txt) has the whole of this order.

    Step 4: CLOSE B2 (on Spare at Labs)
      Source or cable  Load kW  Limit kW  Fed by
      South               1250      1500  South
      C3                   600      1200  South
      C4                  1250      1450  South
      C5                   900      1200  South
      Spare                900      1200  South
      Now fed by South: Hospital, Labs
      Dark: Gym

Add `--full` to see every load after each step. Leave out the cable to see just the present loads.

The exit code is 0 if an order was printed, even one that leaves buildings dark. It's 1 if the
network is already unsafe, the cable can't be isolated or a crew's lock is still on it, 2 for a
mistake in the file or the command line, and 3 if the output or the saved file couldn't be written.
A closed pipe, as with `| head`, ends it quietly with 141.

## A repair from start to finish

**Take the cable out,** and save the network as the order leaves it.

    ./switching-order examples/campus.txt C2 --save during.txt

The new file has every line and comment of the old one, and differs only in these lines.

    repair C2
    switch L2 on C2 at Library  open normally closed
    switch H1 on C2 at Hospital open normally closed
    switch B2 on Spare at Labs  closed normally open
    switch Y1 on Spare at Yard  closed normally open
    switch Y2 between Yard and Gym open normally closed

The `repair` line goes first, so a copy that's cut short is either refused or still has the cable
under repair. **Other lost lines may go unnoticed,** and an order only knows the lines that it's
given. If the lost line is a locked-closed switch or a cable that joins the section to another
place, an order could feed that place, and the section with it.

**While the crew is at work,** plan from that file. A further repair leaves the switches around C2
open, whoever that leaves dark, and its summary says "Still under repair: C2".
[examples/campus-C2-C5.txt](examples/campus-C2-C5.txt) has the order for C5.

    ./switching-order during.txt      # the present loads
    ./switching-order during.txt C5   # with --save too, if it's to be carried out

**Put the cable back** when the work is done.

    ./switching-order during.txt C2 --restore --save after.txt

The file after.txt is then the same as the one that we began with.
[examples/campus-C2-restore.txt](examples/campus-C2-restore.txt) has the whole order, which begins
with this summary.

    DRAFT switching order to put C2 back in service
      Steps: 5
      Still under repair: (none)
      Not at normal: (none)
      Dark for a time: Hospital, Labs
      Left dark: (none)

A repair isn't ended **while a lock is still on it**, which is while any switch around its section
is `open locked normally closed`. The run names each one, exits with 1, and prints and saves
nothing. A switch that's also around a section that stays under repair doesn't count. Nor does one
that's normally open: **a crew's lock on a normally open switch can't be told from a standing one,**
so it won't stop the cable from being made live.

Repairs can be ended in any order. With no cable, `--restore` ends none of them, and just returns
toward normal, as you might want once a lock is taken off.

It's a mistake (exit 2) to take out a cable that's already under repair, to restore one that isn't,
or to give `--save` a file that exists, or no order to save.

## The network's file

Lines can come in any order, and a word that starts with `#` begins a comment. Each name is one
word, and is used for only one thing. A file name of `-` reads standard input.

    source North capacity 2000
    bus Yard
    building Gym load 250 priority 4
    building Lab load 300 priority 3 sensitive
    cable C1 from North to Yard rating 1600
    switch N1 on C1 at North closed
    switch Y2 between Yard and Gym closed

- Loads, ratings and capacities are whole kW. Priority 1 is the most important.
- A building's line may end with `sensitive`, if even a short loss of power would do harm there.
- A cable runs between two places, each a source, a bus or a building. Either end can have a switch,
  and an end without one is joined for good.
- A switch can also join two places directly.
- A switch is `open` or `closed`. Add `locked` after that if the order mustn't operate it.
- A switch's line may end with `normally open` or `normally closed`. Without that, its present
  position is its normal one.
- A line such as `repair C1` marks a cable as under repair. Every switch around its section has to
  be open, or the network is unsafe as it stands.

## How it chooses

The **repair section** is the cable and all that no switch can part from it. Every switch around it
is left open, and any building inside it goes dark.

If the other buildings don't all fit, they're taken from the most important down. Each is kept if
some setting of the switches feeds it along with those already kept. So one important building
outweighs any number of lesser ones, even ones that the repair wouldn't have touched. The summary
says why each dark building is dark.

Among the settings that feed those buildings, it takes the one that **interrupts the fewest** of the
most important, then of the next priority, and so on. Only then does it take the fewest steps. An
important building is still moved if a lesser one can't otherwise be fed.

**Sensitive buildings** are counted before all others, by priority among themselves. So a repair's
order leaves one on its present feed, and moves other buildings instead, even more important ones,
and even if that takes more steps. One that's cut off by isolating the section is fed from another
direction like any other. The mark doesn't count in choosing who is fed: a sensitive building is
still moved if another can't otherwise be fed, and still dropped in its turn when capacity runs out.
The summary names each one that has power at the start and is dark after any step, so that its staff
can be warned. With none to name, the line is left out.

    Sensitive, losing power: Vault, Hall

A building that starts dark is fed if it can be, since it may only have tripped. In case it's **off
on purpose**, the summary names each one that ends fed, but would be dark with every switch at
normal. With none to name, the line is left out. To keep such a building off, mark its switch
`locked`.

    Normally dark, switched on: Annex

A **restoring order** chooses who is fed in the same way. Among the settings that feed them, it
takes the one with the **fewest switches off normal**, and only then counts interruptions, those of
sensitive buildings first, and steps. It may move any switch that isn't locked or around a section
that's still under repair, so a section that two cables share stays dead until both are restored. If
no repair remains, no switch is locked off normal, and the normal positions safely feed every
building, it ends exactly there, at any effort.

A building is moved by opening its old feed and then closing its new one, so it's **dark for at
least one step**. The buildings of each priority that are dark after each step are added up,
including those that start or end dark. The steps go in the sequence with the **least total** at the
most important priority, then at the next, and so on. Each switch moves once, and no building loses
power twice.

## Its limits

Each search stops after trying about 20,000 settings, or the number that `--effort` gives. The order
is then just as safe, and the exit code is still 0, but the summary has one of two warnings. They're
most likely where there are many spare links and little room, even among a dozen buildings.

    Labs: the search gave up, so a way may exist (try a higher --effort)

This building is left dark, but there might have been a way to feed it, perhaps by dropping a less
important one.

    A better order may exist (try a higher --effort)

Another order might feed the same buildings and interrupt fewer of them, even sensitive ones. It
might also take fewer steps or keep buildings dark for less time, and a restoring order might end
much nearer to normal. On generated campuses of about 250 buildings, about half of the orders had
this warning.

For either warning, **run it again with a higher effort,** such as `--effort 400000`, which takes
more time and memory. If the warning stays, check by hand the buildings that the order leaves dark
or interrupts.

These are the times for generated campuses at the default effort. The longest come where the loads
are all much alike and there isn't room for them, so that the search gives up on one building after
another. A busy machine can take twice as long.

| Buildings | Usual time | Longest seen |
|-|-|-|
| 64 | 0.01 s | 1 s |
| 250 | 1 s or less | 6 s |
| 500 | 1.4 s | 9 s |
| 1,000 | not measured | 24 s |
| 2,000 | not measured | 3 minutes |

## What's proved, and what's tested

The proofs cover repairs and restoring orders alike. They say that an order is safe, and that its
lists of switches and buildings are true. They don't say that a run ends with an order, or that the
order is the best one, so **leaving sensitive buildings on their feeds is only tested**. So are
reading the file and printing the text. `is_sound` in src/soundness.stet has the exact rules.

**These are proved for every network.**

- The repair section is the cable and all that no switch can part from it, and nothing more. A cable
  is only said to be impossible to isolate if that takes in a source.
- "Isolated at" is every switch that touches the section, apart from those that are locked closed.
  While they're open the section is dead, however the other switches are set.
- "Still under repair" is exactly the cables that the file marks, less one that's being restored.
  "Not at normal" is exactly the switches that end off their normal positions.
- No order ends a repair while a normally closed switch around its section is locked open, unless
  that switch is also around a section that stays under repair. A run is only refused for a lock if
  there's such a switch, and it then lists exactly those.
- No order and no loads are shown if a source reaches the section of a cable that the file marks.
- "Left dark" is exactly the buildings that no source reaches at the end. "Dark for a time" is
  exactly those that are fed at the start and the end, and dark after some step.
- "Sensitive, losing power" is exactly the sensitive buildings that are fed at the start and dark
  after some step, in file order.
- "Normally dark, switched on" is exactly the buildings that are dark at the start, would be dark
  with every switch at normal, and are fed at the end, in file order. No other building that's dark
  in both of those ways has power after any step.
- The dark list after each step is exactly the buildings that no source then reaches.
- "It's in the repair section" is said of exactly the buildings in a section that's under repair at
  the end. "No other route reaches it" is said of exactly the others that no allowed switching could
  connect to a source. Allowed switching moves no locked switch, and closes none around such a
  section.
- If "there isn't the capacity" for a building, then no allowed switching safely feeds it without
  darkening one that ranks ahead of it. The ranking is by priority, and then by the tie rule in
  NOTES.md. This relies on two checks in each run: that the search moved no switch that it mustn't,
  and that the order does feed the buildings that were chosen.
- So a building is only left dark if allowed switching can't safely feed it, or would darken one
  that's at least as important. **That leaves out a building that the search gave up on,** and
  nothing is proved about how often it gives up.

**The steps are checked on every run, by a check that's proved.** Before an order is printed, its
steps are rehearsed from the starting positions, and the program stops if the rehearsal fails. For
any order that passes, it's proved that:

- Each step moves one switch, which isn't locked.
- At the start and after each step, there's no closed loop, and no closed path between two sources.
- At each of those stages, the source that's given for a building is the only one with a closed
  path to it, and a dark building has no such path.
- At each stage, a cable's or a source's load is the sum of the loads that it feeds, and is within
  its rating or capacity.
- For each cable that's under repair at the end, every path from a source to its section then has an
  open switch, and every switch around the section is open. No step closes one of those, or switches
  any of the section back on.
- The section of a cable that was already under repair, and stays so, is dead at every stage. The
  cable that's being taken out **may be live until the last step**.
- Whatever is switched on keeps its power, so no building loses power twice.

The present loads, shown when no cable is named, get the same check as a stage.

For `--save`, it's proved that the network to be saved has its switches and repairs as the order
leaves them, with the same normal positions, locks and `sensitive` marks. Turning that into text is
checked on every run: the text is read back, and is only saved if it gives that network.

**These are only tested.**

- The file is read correctly, and the results are printed correctly. Scripts replay the printed
  orders on a separate model, and check each line of the summary. They use campuses of up to 2,000
  buildings, and 300 small ones with joints, locked switches and buildings in the section. They also
  carry overlapping repairs from one saved file to the next.
- A network is refused if a switch around a section under repair is closed onto a dead part.
- A saved file keeps its lines and comments, is written whole or not at all, and never replaces
  another. That's tried with a simulated disk that fails, with crashes, and with two runs at once.
- However many lines a saved file loses from its end, no order from it puts power on the cable that
  was just taken out, except by restoring it. That's judged by the lines that are left.
- A safe network gets an order, which passes its rehearsal, and the search doesn't give up when it
  has effort to spare. Small random networks are compared with a model that tries every setting.
- A run takes seconds on campuses of up to 500 buildings. The search's shortcut for judging a
  setting agrees with the full assessment, and nothing that's proved relies on that shortcut.
- Closing one more switch at the end wouldn't safely feed a building that the search gave up on.
- No order that feeds the same buildings interrupts fewer, counting the sensitive ones first, or as
  few in fewer steps. For a restoring order, having the fewest switches off normal comes before
  both. This uses the same model, on networks of up to 11 switches that can be operated.
- At any effort, marking buildings as sensitive leaves no building dark that would have been fed. If
  the same ones are fed, it interrupts no more sensitive ones, by priority, and a restoring order
  ends just as near to normal.
- A restoring order ends exactly at normal when it should, at any effort.
- No allowed sequence of the same steps has a smaller total of dark buildings, and ties go as
  NOTES.md says. That's compared with a model that tries every sequence.
- The best setting and the best sequence are found at any effort, unless the summary says that a
  better order may exist. A sequence is never worse than taking the least harmful step each time.
- A building that the search gave up on isn't left dark to spare another an interruption. That's
  tried on one example. For any other building, it's proved above.

## Changing the program

Start at src/planner.stet, which calls each stage of a plan in turn. NOTES.md has the rules that any
change has to keep. Each module's tests are beside it, src/command/ tests the whole command by
subject, and the scripts in test/ run the built program. A change has to pass both of these.

    stet prove --thorough
    stet test --thorough --scripts
