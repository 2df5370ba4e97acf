DRAFT switching order to take C2 out of service
  Steps: 5
  Repair section: C2
  Isolated at: L2, H1
  Dark for a time: Hospital, Labs
  Left dark: Gym
    Gym: there isn't the capacity

Before switching
  Source or cable  Load kW  Limit kW  Fed by
  North               1100      2000  North
  South                600      1500  South
  C1                  1100      1600  North
  C2                   900      1600  North
  C3                   300      1200  North
  C4                   600      1450  South
  C5                   250      1200  South
  Spare                  0      1200  (dead)

  Building  Load kW  Priority  Fed by
  Hospital      600         1  North
  Labs          300         2  North
  Dorms         350         2  South
  Library       200         3  North
  Gym           250         4  South

Step 1: CLOSE Y1 (on Spare at Yard)
  Source or cable  Load kW  Limit kW  Fed by
  Spare                  0      1200  South
  Dark: (none)

Step 2: OPEN Y2 (between Yard and Gym)
  Source or cable  Load kW  Limit kW  Fed by
  South                350      1500  South
  C4                   350      1450  South
  C5                     0      1200  South
  Dark: Gym

Step 3: OPEN H1 (on C2 at Hospital)
  Source or cable  Load kW  Limit kW  Fed by
  North                200      2000  North
  C1                   200      1600  North
  C2                     0      1600  North
  C3                     0      1200  (dead)
  Dark: Hospital, Labs, Gym

Step 4: CLOSE B2 (on Spare at Labs)
  Source or cable  Load kW  Limit kW  Fed by
  South               1250      1500  South
  C3                   600      1200  South
  C4                  1250      1450  South
  C5                   900      1200  South
  Spare                900      1200  South
  Now fed by South: Hospital, Labs
  Dark: Gym

Step 5: OPEN L2 (on C2 at Library)
  Source or cable  Load kW  Limit kW  Fed by
  C2                     0      1600  (dead)
  Dark: Gym

After switching
  Source or cable  Load kW  Limit kW  Fed by
  North                200      2000  North
  South               1250      1500  South
  C1                   200      1600  North
  C2                     0      1600  (dead)
  C3                   600      1200  South
  C4                  1250      1450  South
  C5                   900      1200  South
  Spare                900      1200  South

  Building  Load kW  Priority  Fed by
  Hospital      600         1  South
  Labs          300         2  South
  Dorms         350         2  South
  Library       200         3  North
  Gym           250         4  (dark)
