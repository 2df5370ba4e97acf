DRAFT switching order to put C2 back in service
  Steps: 5
  Still under repair: (none)
  Not at normal: (none)
  Dark for a time: Hospital, Labs
  Left dark: (none)

Before switching
  Source or cable  Load kW  Limit kW  Fed by
  North                200      2000  North
  South               1250      1500  South
  C1                   200      1600  North
  C2                     0      1600  (dead)
  C3                   600      1200  South
  C4                  1250      1450  South
  C5                   900      1200  South
  Spare                900      1200  South

  Building  Load kW  Priority  Fed by
  Hospital      600         1  South
  Labs          300         2  South
  Dorms         350         2  South
  Library       200         3  North
  Gym           250         4  (dark)

Step 1: CLOSE L2 (on C2 at Library)
  Source or cable  Load kW  Limit kW  Fed by
  C2                     0      1600  North
  Dark: Gym

Step 2: OPEN B2 (on Spare at Labs)
  Source or cable  Load kW  Limit kW  Fed by
  South                350      1500  South
  C3                     0      1200  (dead)
  C4                   350      1450  South
  C5                     0      1200  South
  Spare                  0      1200  South
  Dark: Hospital, Labs, Gym

Step 3: CLOSE H1 (on C2 at Hospital)
  Source or cable  Load kW  Limit kW  Fed by
  North               1100      2000  North
  C1                  1100      1600  North
  C2                   900      1600  North
  C3                   300      1200  North
  Now fed by North: Hospital, Labs
  Dark: Gym

Step 4: CLOSE Y2 (between Yard and Gym)
  Source or cable  Load kW  Limit kW  Fed by
  South                600      1500  South
  C4                   600      1450  South
  C5                   250      1200  South
  Now fed by South: Gym
  Dark: (none)

Step 5: OPEN Y1 (on Spare at Yard)
  Source or cable  Load kW  Limit kW  Fed by
  Spare                  0      1200  (dead)
  Dark: (none)

After switching
  Source or cable  Load kW  Limit kW  Fed by
  North               1100      2000  North
  South                600      1500  South
  C1                  1100      1600  North
  C2                   900      1600  North
  C3                   300      1200  North
  C4                   600      1450  South
  C5                   250      1200  South
  Spare                  0      1200  (dead)

  Building  Load kW  Priority  Fed by
  Hospital      600         1  North
  Labs          300         2  North
  Dorms         350         2  South
  Library       200         3  North
  Gym           250         4  South
