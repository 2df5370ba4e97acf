// Sensitive buildings are left on their feeds where they can be, and are named where they can't.
import server/scenarios { CommandResult, read_file, run_command, write_file }
import ../main { outline_of, refusal, with_tool }
import ../samples {
  campus_text, campus_without_c2, edited, example_order, restoring_order, with_sensitive,
}

fn with_warning(order_text: Str, names: Str) -> Text {
  order_text.replace("  Dark for a time:", "  Sensitive, losing power: {names}\n  Dark for a time:")
}

test "the sensitive buildings that lose power are named, even one that's dropped to make room"
    with scenarios {
  marked = with_sensitive(campus_text(), ["Labs", "Dorms", "Gym"])
  with_tool(() => {
    expect run_command("- C2", input: marked)
      == CommandResult { stdout: with_warning(example_order(), "Labs, Gym") }
  })
}

test "a sensitive building that starts dark isn't named" with scenarios {
  marked = with_sensitive(campus_without_c2(), ["Labs", "Gym"])
  with_tool(() => {
    expect run_command("- C2 --restore", input: marked)
      == CommandResult { stdout: with_warning(restoring_order(), "Labs") }
  })
}

test "the output doesn't show the mark unless a sensitive building loses power" with scenarios {
  arguments = each("-", "- C2", "- C2 --full", "- --restore")
  with_tool(() => {
    expect run_command(arguments, input: with_sensitive(campus_text(), ["Dorms", "Library"]))
      == run_command(arguments, input: campus_text())
  })
}

// Repairing C1 sends Hall to South, where either Lab or Offices has to make way.
const lab_campus = """
  source North capacity 1000
  source South capacity 800
  source East capacity 700
  bus Yard
  building Hall load 400 priority 2
  building Lab load 300 priority 3 sensitive
  building Offices load 300 priority 2
  cable C1 from North to Hall rating 1000
  cable C2 from South to Yard rating 1000
  cable Spare from Hall to Yard rating 1000
  cable C3 from East to Lab rating 300
  cable C4 from East to Offices rating 300
  switch N1 on C1 at North closed
  switch H1 on C1 at Hall closed
  switch S1 on C2 at South closed
  switch H2 on Spare at Hall open
  switch L2 on C3 at Lab open
  switch E1 on C4 at East open
  switch O2 on C4 at Offices open
  switch L1 between Yard and Lab closed
  switch O1 between Yard and Offices closed

  """

const lab_order = """
  DRAFT switching order to take C1 out of service
    Steps: 6
    Repair section: C1
    Isolated at: N1, H1
    Dark for a time: Hall, Offices
    Left dark: (none)

  Before switching
    Source or cable  Load kW  Limit kW  Fed by
    North                400      1000  North
    South                600       800  South
    East                   0       700  East
    C1                   400      1000  North
    C2                   600      1000  South
    Spare                  0      1000  South
    C3                     0       300  East
    C4                     0       300  (dead)

    Building  Load kW  Priority  Fed by
    Hall          400         2  North
    Lab           300         3  South
    Offices       300         2  South

  Step 1: CLOSE E1 (on C4 at East)
    Source or cable  Load kW  Limit kW  Fed by
    C4                     0       300  East
    Dark: (none)

  Step 2: OPEN O1 (between Yard and Offices)
    Source or cable  Load kW  Limit kW  Fed by
    South                300       800  South
    C2                   300      1000  South
    Dark: Offices

  Step 3: CLOSE O2 (on C4 at Offices)
    Source or cable  Load kW  Limit kW  Fed by
    East                 300       700  East
    C4                   300       300  East
    Now fed by East: Offices
    Dark: (none)

  Step 4: OPEN H1 (on C1 at Hall)
    Source or cable  Load kW  Limit kW  Fed by
    North                  0      1000  North
    C1                     0      1000  North
    Dark: Hall

  Step 5: CLOSE H2 (on Spare at Hall)
    Source or cable  Load kW  Limit kW  Fed by
    South                700       800  South
    C2                   700      1000  South
    Spare                400      1000  South
    Now fed by South: Hall
    Dark: (none)

  Step 6: OPEN N1 (on C1 at North)
    Source or cable  Load kW  Limit kW  Fed by
    C1                     0      1000  (dead)
    Dark: (none)

  After switching
    Source or cable  Load kW  Limit kW  Fed by
    North                  0      1000  North
    South                700       800  South
    East                 300       700  East
    C1                     0      1000  (dead)
    C2                   700      1000  South
    Spare                400      1000  South
    C3                     0       300  East
    C4                   300       300  East

    Building  Load kW  Priority  Fed by
    Hall          400         2  South
    Lab           300         3  South
    Offices       300         2  East

  """

test "a more important building is moved, in more steps, to leave a sensitive one on its feed"
    with scenarios {
  with_tool(() => {
    expect run_command("- C1", input: lab_campus) == CommandResult { stdout: lab_order }
    unmarked = outline_of(lab_campus.replace(" sensitive", ""), "C1")
    expect unmarked.contains("Steps: 5\n") and unmarked.contains("Dark for a time: Hall, Lab\n")
  })
}

test "a sensitive building that's cut off is fed from elsewhere, and its saved mark lasts"
    with scenarios {
  restoring = """
    DRAFT switching order to put C1 back in service
      Steps: 6
      Still under repair: (none)
      Not at normal: (none)
      Sensitive, losing power: Hall
      Dark for a time: Hall, Offices
      Left dark: (none)
    Step 1: CLOSE N1 (on C1 at North)
      Dark: (none)
    Step 2: OPEN H2 (on Spare at Hall)
      Dark: Hall
    Step 3: CLOSE H1 (on C1 at Hall)
      Dark: (none)
    Step 4: OPEN O2 (on C4 at Offices)
      Dark: Offices
    Step 5: CLOSE O1 (between Yard and Offices)
      Dark: (none)
    Step 6: OPEN E1 (on C4 at East)
      Dark: (none)
    """
  with_tool(() => {
    expect run_command("- C1 --save during.txt", input: with_sensitive(lab_campus, ["Hall"]))
      == CommandResult { stdout: with_warning(lab_order, "Hall") }
    saved = read_file("during.txt") else panic("it was saved")
    expect outline_of(saved, "C1 --restore") == restoring
  })
}

test "a sensitive building in the repair section is named, in the order of the file"
    with scenarios {
  // Vault is joined to C1, and Store is locked off.
  network = edited(lab_campus, [
    ("bus Yard\n", "bus Yard\nbuilding Vault load 50 priority 4 sensitive\n"),
    ("building Hall", "building Store load 20 priority 4 sensitive\nbuilding Hall"),
    ("load 400 priority 2", "load 400 priority 2 sensitive"),
    ("cable C1 from North", "cable C0 from North to Vault rating 1000\ncable C1 from Vault"),
    ("N1 on C1", "N1 on C0"),
    ("Offices closed\n", "Offices closed\nswitch T1 between Yard and Store open locked\n"),
  ])
  expected = """
    DRAFT switching order to take C1 out of service
      Steps: 6
      Repair section: Vault, C0, C1
      Isolated at: N1, H1
      Sensitive, losing power: Vault, Hall
      Dark for a time: Hall, Offices
      Left dark: Vault, Store
        Vault: it's in the repair section
        Store: no other route reaches it
    Step 1: CLOSE E1 (on C4 at East)
      Dark: Store
    Step 2: OPEN O1 (between Yard and Offices)
      Dark: Store, Offices
    Step 3: CLOSE O2 (on C4 at Offices)
      Dark: Store
    Step 4: OPEN H1 (on C1 at Hall)
      Dark: Store, Hall
    Step 5: CLOSE H2 (on Spare at Hall)
      Dark: Store
    Step 6: OPEN N1 (on C0 at North)
      Dark: Vault, Store
    """
  with_tool(() => { expect outline_of(network, "C1") == expected })
}

test "of two settings that are as near to normal, the one that spares a sensitive building is taken"
    with scenarios {
  // Lab and Offices have both been moved to East, and South only has room to take one back.
  network = edited(lab_campus, [
    ("South capacity 800", "South capacity 500"),
    ("Spare at Hall open", "Spare at Hall open locked"),
    ("switch E1 on C4 at East open\n", ""),
    ("at Lab open", "at Lab closed normally open"),
    ("at Offices open", "at Offices closed normally open"),
    ("and Lab closed", "and Lab open normally closed"),
    ("and Offices closed", "and Offices open normally closed"),
  ])
  expected = """
    DRAFT switching order to return to normal
      Steps: 2
      Still under repair: (none)
      Not at normal: L2, L1
      Dark for a time: Offices
      Left dark: (none)
    Step 1: OPEN O2 (on C4 at Offices)
      Dark: Offices
    Step 2: CLOSE O1 (between Yard and Offices)
      Dark: (none)
    """
  with_tool(() => {
    expect outline_of(network, "--restore") == expected

    // Once there's room for both, nearness to normal comes first.
    expect outline_of(network.replace("South capacity 500", "South capacity 600"), "--restore")
      .contains("Not at normal: (none)\n  Sensitive, losing power: Lab\n")
  })
}

test "a sensitive building is moved, and named, if a lesser one can't otherwise be fed"
    with scenarios {
  network = lab_campus
    .replace("Hall load 400 priority 2", "Hall load 400 priority 4")
    .replace("at Offices open", "at Offices open locked")
  with_tool(() => {
    expect outline_of(network, "C1")
      .contains("Sensitive, losing power: Lab\n  Dark for a time: Hall, Lab\n  Left dark: (none)\n")
  })
}

test "nothing may follow the sensitive mark" with scenarios {
  with_tool(() => {
    write_file("net.txt", lab_campus.replace("sensitive", "sensitive locked"))
    expect run_command("net.txt C1") == refusal(
      2,
      "net.txt:6: expected `building NAME load KW priority N`, which may end with `sensitive`",
    )
  })
}
