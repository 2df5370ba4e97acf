# Two substations, and a spare link between their feeders.
#
#   North ==C1== Library ==C2== Hospital ==C3== Labs
#                                                :
#                                              Spare (open at both ends)
#                                                :
#   South ==C4== Dorms ==========C5=========== Yard -- Gym

source North capacity 2000
source South capacity 1500

bus Yard
building Hospital load 600 priority 1
building Labs     load 300 priority 2
building Dorms    load 350 priority 2
building Library  load 200 priority 3
building Gym      load 250 priority 4

cable C1    from North    to Library  rating 1600
cable C2    from Library  to Hospital rating 1600
cable C3    from Hospital to Labs     rating 1200
cable C4    from South    to Dorms    rating 1450
cable C5    from Dorms    to Yard     rating 1200
cable Spare from Labs     to Yard     rating 1200

switch N1 on C1 at North    closed
switch L1 on C1 at Library  closed
switch L2 on C2 at Library  closed
switch H1 on C2 at Hospital closed
switch H2 on C3 at Hospital closed
switch B1 on C3 at Labs     closed
switch S1 on C4 at South    closed
switch D1 on C5 at Dorms    closed
switch B2 on Spare at Labs  open
switch Y1 on Spare at Yard  open
switch Y2 between Yard and Gym closed
