# Reviews

## 2027-01-09, at 1827e6f

One bug was found, and it's about time. No unsafe step, false report, panic or lost data was seen.

### What was tried

- About 117,000 orders on random networks of up to 19 switches that can be operated, with locks,
  joints, sensitive buildings, odd normal positions, overlapping repairs and low efforts. A separate
  model tried every setting, and every sequence of up to 14 steps. Who is fed, who is interrupted,
  nearness to normal, the steps and the sequence all matched, unless the summary gave a warning.
- About 6,000 orders for 12 to 40 buildings, each run again with the file's lines shuffled. Where
  neither run gave a warning, they agreed.
- About 450 orders for 250 buildings, on chains, trees, grids and buildings with two feeds, and a
  few for 500 and 1,000. Ending the last repair always led back to the original file.
- Files that are empty, doubled, cut short or the program's own output, odd names, numbers and line
  endings, near misses of `sensitive`, and `--save` with bad paths and a full output device.

### Bug: a campus with round loads takes minutes where seconds would do

**Input.** Three feeders of equal buildings, with a spare link at every fifth one. Save this as
gen.py, and run `python3 gen.py 166 17450 | tmp/main - C0.0`.

    import sys
    L, KW = map(int, sys.argv[1:])
    for f in range(3):
        print(f"source S{f} capacity {KW}")
        for i in range(L):
            n, up = f"{f}.{i}", f"J{f}.{i-1}" if i else f"S{f}"
            print(f"bus J{n}\nbuilding B{n} load 100 priority {i%4+1}")
            print(f"cable C{n} from {up} to J{n} rating {KW}")
            print(f"switch C{n}a on C{n} at {up} closed\nswitch C{n}b on C{n} at J{n} closed")
            print(f"cable D{n} from J{n} to B{n} rating 500\nswitch D{n}a on D{n} at J{n} closed")
            if (L-1-i) % 5 == 0:
                print(f"cable T{n} from J{n} to J{(f+1)%3}.{i} rating {KW}")
                print(f"switch T{n}a on T{n} at J{n} open")

**The right answer** comes in seconds. TICKET.md says that campuses of 250 buildings take seconds,
and README.md gives about a minute for a tight one of 1,000. Every load is 100 kW, so a limit of
17,450 kW holds just the buildings that 17,400 does, and the program solves that one in seconds.

**What it did.** Each pair of runs printed the same steps, and left the same buildings dark.

| gen.py | Buildings | Time | The reason given for each dark building |
|-|-|-|-|
| `83 8700` | 249 | 2 s | there isn't the capacity (75) |
| `83 8750` | 249 | 33 s | the search gave up (75) |
| `166 17400` | 498 | 5 s | there isn't the capacity (150) |
| `166 17450` | 498 | 200 s | the search gave up (150) |

A like campus of 1,000 buildings took 400 s, and 175 s even at `--effort 100`. The loads needn't be
equal: one of 250 buildings with loads of 20 to 500 kW and 8 spare links took 30 s.

### For the owner to decide

These aren't counted as bugs, but each could hurt a user. `campus` is the generator in
test/large_campus.py, and the cable is C0.0 unless another is named.

1. **A saved file that loses its last line forgets the crew.** Save the example's order for C2, and
   cut off the last line, `repair C2`, as a bad copy might. The file is accepted, and the order for
   C5 then puts power on C2, with no warning. `--save` itself never leaves such a file.
2. **A building can be left dark for less important ones, even among 24.** In
   `campus(48, 4, 6, 12, 0.9)`, B0.0 (priority 3) ends dark. At `--effort 400000`, only buildings of
   priority 4 do. On a campus of 40, this happened to one of priority 1. The summary says that the
   search gave up, but the exit code is 0.
3. **A sensitive building can be moved needlessly, even among 24.** Take
   `campus(250, 4, 6, 12, 0.85)`, and mark B1.3, B1.5, B2.3, B2.5, B3.3 and B3.5. Three of them lose
   power. At `--effort 300000` only B3.5 does, and the same buildings are fed. The summary names
   them, and says that a better order may exist.
4. **A sensitive building gives way to any other's need** (the open questions in NOTES.md). A
   sensitive laboratory of priority 1 was moved to feed a shed of priority 9, which was dark before
   the order and had nothing to do with the repair. Another was dropped for the whole repair, where
   dropping a slightly smaller, unmarked building of the same priority would have done. The summary
   named both.
5. **A restoring order can end further from normal than it need.** In `campus(29, 8, 8, 12, 0.88)`,
   take out C0.2 and C4.4, and restore C0.2. That leaves 22 switches off normal, where 19 would feed
   the same buildings. The summary says that a better order may exist.

## 2027-01-09, a second review, at 852ba40

One more bug was found, and it's about time too. No unsafe step, false report, panic or lost data
was seen. The code hasn't changed since the review above, so its bug is still open.

### What was tried

- About 75,000 orders on odd networks: loads and limits of 0 or in the billions, the largest
  priority, parallel cables, and links between sources. Each network had up to five orders, each
  from the last one's saved file. All passed test/replay.py. About 52,000 had no warning and were
  small enough for a separate model to try every setting, and it agreed on who is fed, who is
  interrupted, nearness to normal and the number of steps.
- Rule 14: about 22,000 orders with no marks, and their saved files, were the same byte for byte as
  those of 7408cbe. Where a restoring order had no warning, a further `--restore` had no steps.
- 2,000 timed orders for about 250 buildings, including the same campus with and without marks, a
  start with every switch open, loops in the normal positions, many locks, and loads that have
  grown. The longest took 28 s, with the search giving up on many buildings, as in the bug above.
- Input through links, named pipes and /dev/stdin, six runs saving to one name at once, a limit on
  file size, and odd paths and options. Names that are keywords, odd spaces and line endings, and
  two campuses in one file, each through a repair and back.

### Bug: one `sensitive` mark makes a run 60 to 80 times as long, for the same order

**Input.** Three feeders, each about 90% full, and a spare source at the far end of the second. The
building at that end is the only one that's marked. Save this as lab.py, and run
`python3 lab.py 166 sensitive | tmp/main - C0.0`, and then the same without `sensitive`.

    import random, sys
    L, mark, rng = int(sys.argv[1]), " ".join(sys.argv[2:]), random.Random(1)
    for f in range(3):
        loads = [rng.randint(30, 400) for _ in range(L)]
        print(f"source S{f} capacity {sum(loads) * 11 // 10}")
        for i, load in enumerate(loads):
            n, up = f"{f}.{i}", f"J{f}.{i-1}" if i else f"S{f}"
            print(f"building B{n} load {load} priority {i%4+1}", mark if n == f"1.{L-1}" else "")
            print(f"bus J{n}\ncable C{n} from {up} to J{n} rating 99000")
            print(f"switch C{n}a on C{n} at {up} closed\nswitch C{n}b on C{n} at J{n} closed")
            print(f"cable D{n} from J{n} to B{n} rating 500\nswitch D{n}a on D{n} at J{n} closed")
            if f < 2 and i % 5 == 0 and 0 < i < L-1:
                print(f"switch T{n} between J{n} and J{f+1}.{i} open")
    print(f"source Spare capacity 99000\nswitch Last between Spare and J1.{L-1} open")

**The right answer** comes in seconds. README.md says that trying to spare a sensitive building "can
make a run two or three times as long", and gives about a minute for a tight campus of 1,000.
TICKET.md says that campuses of 250 buildings still take seconds. This building plainly has to move:
while it keeps its feed the spare source can't be used, and the two sources that remain have about
three quarters of the capacity that's needed.

**What it did.** Each pair printed the same five steps, with nobody left dark. The only difference
was the line "Sensitive, losing power".

| lab.py | Buildings | Without the mark | With it |
|-|-|-|-|
| `83` | 249 | 0.3 s | 20 s |
| `166` | 498 | 1 s | 86 s |
| `333` | 999 | 4 s | 325 s |

Unlike the bug above, it has uneven loads, there's room for everyone, and the summary doesn't say
that the search gave up on any building. So try both inputs when fixing either.

### For the owner to decide

These follow the written rules, so they aren't counted as bugs, but each could hurt a user. They all
start from examples/campus.txt, and during.txt is the file that its order for C2 saves.

1. **A building that's off on purpose is switched on, and the summary doesn't name it.** Add
   `building Annex load 10 priority 9` and `switch A1 between Library and Annex open normally open`.
   Step 1 of the order for C2 closes A1, which has nothing to do with the repair. So does
   `--restore`, though every switch was at normal. Only `locked` keeps such a building off.
2. **A cable is put back in service while a lock is still on it.** In during.txt, make L2
   `open locked normally closed`, as if the crew hadn't taken their lock off. The one step of
   `C2 --restore` closes H1, which makes C2 live from its other end, and feeds no building. The only
   hint is L2 under "Not at normal". With H1 locked too, there are no steps, and `--save` still
   removes `repair C2`.
3. **After a fault, "put C2 back in service" can leave C2 dead.** Record that C2 has tripped by
   changing L2 and H1 to `open`, without `normally closed`, and raise the limits of South and C4 to
   2000. Take C2 out with `--save`, and restore it. That order has no steps, and the hospital stays
   on the spare link. The summary lists B2 and Y1 as off normal, but doesn't say that C2 is dead.
4. **An overload during a repair blocks the order that would cure it.** In during.txt, raise the
   load of Labs to 520, which puts C4 20 kW over its rating. `C2 --restore` is refused (exit 1), and
   so is showing the loads, although the normal positions would safely feed every building.
