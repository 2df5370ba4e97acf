// A repair can't be ended while its crew's lock is still on.
import server/scenarios { read_file, run_command }
import ../main { outline_of, refusal, with_tool }
import ../samples { campus_without_c2 }

test "a repair isn't ended while the crew's lock is still on" with scenarios {
  one_lock = campus_without_c2().replace("Library  open", "Library  open locked")
  (text, names) =
    each((one_lock, "L2"), (one_lock.replace("Hospital open", "Hospital open locked"), "L2, H1"))
  arguments = each("- C2 --restore", "- C2 --restore --save after.txt")
  with_tool(() => {
    expect run_command(arguments, input: text)
      == refusal(1, "C2 can't be put back in service: its section is still locked open at {names}")
    expect read_file("after.txt") is none
  })
}

test "a lock doesn't count if it's normally open, or is around a section that stays under repair"
    with scenarios {
  network = """
    repair C2
    repair C1
    source North capacity 1000
    source South capacity 1000
    bus Pit
    bus Vault
    building Hall load 200 priority 1
    building Store load 100 priority 2
    cable C1 from North to Pit rating 800
    cable C2 from Vault to Store rating 800
    switch N1 on C1 at North open normally closed
    switch P1 between Pit and Hall open normally closed
    switch Link between Pit and Vault open locked normally closed
    switch V1 on C2 at Store open normally closed
    switch Old between Pit and South open locked
    switch T1 between South and Hall closed normally open
    switch T2 between South and Store closed normally open
    """
  expected = """
    DRAFT switching order to put C1 back in service
      Steps: 3
      Still under repair: C2
      Not at normal: V1, Link, T2
      Dark for a time: Hall
      Left dark: (none)
    Step 1: CLOSE N1 (on C1 at North)
      Dark: (none)
    Step 2: OPEN T1 (between South and Hall)
      Dark: Hall
    Step 3: CLOSE P1 (between Pit and Hall)
      Dark: (none)
    """
  with_tool(() => {
    expect outline_of(network, "C1 --restore --save after.txt") == expected

    // The lock does count for the last of the two repairs.
    expect run_command("after.txt C2 --restore")
      == refusal(1, "C2 can't be put back in service: its section is still locked open at Link")
  })
}
