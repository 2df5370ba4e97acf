DRAFT switching order to take C5 out of service
  Steps: 2
  Repair section: Yard, C5
  Isolated at: D1, Y1, Y2
  Still under repair: C2
  Dark for a time: (none)
  Left dark: Hospital, Labs, Gym
    Hospital: no other route reaches it
    Labs: no other route reaches it
    Gym: no other route reaches it

Before switching
  Source or cable  Load kW  Limit kW  Fed by
  North                200      2000  North
  South               1250      1500  South
  C1                   200      1600  North
  C2                     0      1600  (dead)
  C3                   600      1200  South
  C4                  1250      1450  South
  C5                   900      1200  South
  Spare                900      1200  South

  Building  Load kW  Priority  Fed by
  Hospital      600         1  South
  Labs          300         2  South
  Dorms         350         2  South
  Library       200         3  North
  Gym           250         4  (dark)

Step 1: OPEN Y1 (on Spare at Yard)
  Source or cable  Load kW  Limit kW  Fed by
  South                350      1500  South
  C3                     0      1200  (dead)
  C4                   350      1450  South
  C5                     0      1200  South
  Spare                  0      1200  (dead)
  Dark: Hospital, Labs, Gym

Step 2: OPEN D1 (on C5 at Dorms)
  Source or cable  Load kW  Limit kW  Fed by
  C5                     0      1200  (dead)
  Dark: Hospital, Labs, Gym

After switching
  Source or cable  Load kW  Limit kW  Fed by
  North                200      2000  North
  South                350      1500  South
  C1                   200      1600  North
  C2                     0      1600  (dead)
  C3                     0      1200  (dead)
  C4                   350      1450  South
  C5                     0      1200  (dead)
  Spare                  0      1200  (dead)

  Building  Load kW  Priority  Fed by
  Hospital      600         1  (dark)
  Labs          300         2  (dark)
  Dorms         350         2  South
  Library       200         3  North
  Gym           250         4  (dark)
