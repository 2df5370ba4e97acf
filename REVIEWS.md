# Reviews

## 2027-01-09, at 1827e6f

One bug was found, and it's about time. No unsafe step, false report, panic or lost data was seen.

### What was tried

- About 117,000 orders on random networks of up to 19 switches that can be operated, with locks,
  joints, sensitive buildings, odd normal positions, overlapping repairs and low efforts. A separate
  model tried every setting, and every sequence of up to 14 steps. Who is fed, who is interrupted,
  nearness to normal, the steps and the sequence all matched, unless the summary gave a warning.
- About 6,000 orders for 12 to 40 buildings, each run again with the file's lines shuffled. Where
  neither run gave a warning, they agreed.
- About 450 orders for 250 buildings, on chains, trees, grids and buildings with two feeds, and a
  few for 500 and 1,000. Ending the last repair always led back to the original file.
- Files that are empty, doubled, cut short or the program's own output, odd names, numbers and line
  endings, near misses of `sensitive`, and `--save` with bad paths and a full output device.

### Bug: a campus with round loads takes minutes where seconds would do

**Input.** Three feeders of equal buildings, with a spare link at every fifth one. Save this as
gen.py, and run `python3 gen.py 166 17450 | tmp/main - C0.0`.

    import sys
    L, KW = map(int, sys.argv[1:])
    for f in range(3):
        print(f"source S{f} capacity {KW}")
        for i in range(L):
            n, up = f"{f}.{i}", f"J{f}.{i-1}" if i else f"S{f}"
            print(f"bus J{n}\nbuilding B{n} load 100 priority {i%4+1}")
            print(f"cable C{n} from {up} to J{n} rating {KW}")
            print(f"switch C{n}a on C{n} at {up} closed\nswitch C{n}b on C{n} at J{n} closed")
            print(f"cable D{n} from J{n} to B{n} rating 500\nswitch D{n}a on D{n} at J{n} closed")
            if (L-1-i) % 5 == 0:
                print(f"cable T{n} from J{n} to J{(f+1)%3}.{i} rating {KW}")
                print(f"switch T{n}a on T{n} at J{n} open")

**The right answer** comes in seconds. TICKET.md says that campuses of 250 buildings take seconds,
and README.md gives about a minute for a tight one of 1,000. Every load is 100 kW, so a limit of
17,450 kW holds just the buildings that 17,400 does, and the program solves that one in seconds.

**What it did.** Each pair of runs printed the same steps, and left the same buildings dark.

| gen.py | Buildings | Time | The reason given for each dark building |
|-|-|-|-|
| `83 8700` | 249 | 2 s | there isn't the capacity (75) |
| `83 8750` | 249 | 33 s | the search gave up (75) |
| `166 17400` | 498 | 5 s | there isn't the capacity (150) |
| `166 17450` | 498 | 200 s | the search gave up (150) |

A like campus of 1,000 buildings took 400 s, and 175 s even at `--effort 100`. The loads needn't be
equal: one of 250 buildings with loads of 20 to 500 kW and 8 spare links took 30 s.

### For the owner to decide

These aren't counted as bugs, but each could hurt a user. `campus` is the generator in
test/large_campus.py, and the cable is C0.0 unless another is named.

1. **A saved file that loses its last line forgets the crew.** Save the example's order for C2, and
   cut off the last line, `repair C2`, as a bad copy might. The file is accepted, and the order for
   C5 then puts power on C2, with no warning. `--save` itself never leaves such a file.
2. **A building can be left dark for less important ones, even among 24.** In
   `campus(48, 4, 6, 12, 0.9)`, B0.0 (priority 3) ends dark. At `--effort 400000`, only buildings of
   priority 4 do. On a campus of 40, this happened to one of priority 1. The summary says that the
   search gave up, but the exit code is 0.
3. **A sensitive building can be moved needlessly, even among 24.** Take
   `campus(250, 4, 6, 12, 0.85)`, and mark B1.3, B1.5, B2.3, B2.5, B3.3 and B3.5. Three of them lose
   power. At `--effort 300000` only B3.5 does, and the same buildings are fed. The summary names
   them, and says that a better order may exist.
4. **A sensitive building gives way to any other's need** (the open questions in NOTES.md). A
   sensitive laboratory of priority 1 was moved to feed a shed of priority 9, which was dark before
   the order and had nothing to do with the repair. Another was dropped for the whole repair, where
   dropping a slightly smaller, unmarked building of the same priority would have done. The summary
   named both.
5. **A restoring order can end further from normal than it need.** In `campus(29, 8, 8, 12, 0.88)`,
   take out C0.2 and C4.4, and restore C0.2. That leaves 22 switches off normal, where 19 would feed
   the same buildings. The summary says that a better order may exist.
