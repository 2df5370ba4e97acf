// Runs that are refused for a mistake in the file or the command line, or for an unsafe network.
import server/scenarios { run_command, write_file }
import ../main { dead_end, refusal, with_tool }
import ../samples { campus_text, campus_without_c2, edited }

test "a file that can't be read is refused" with scenarios {
  with_tool(() => {
    write_file("typo", "bus Yard\nbus Yard\n")
    write_file("binary", [u8(0xff)])
    expect run_command("missing") == refusal(2, "\"missing\": no such file or folder")
    expect run_command("typo") == refusal(2, "typo:2: the name Yard is already used on line 1")
    expect run_command("binary") == refusal(2, "binary isn't UTF-8 text")
  })
}

test "a dark building can't be listed as Dark: (none)" with scenarios {
  with_tool(() => {
    write_file("campus", dead_end.replace("Shed", "(none)") + "\nswitch S on C at Main closed")
    expect run_command("campus C")
      == refusal(2, "campus:2: (none) can't be a name, since the output uses it")
  })
}

test "no word that the output puts in place of a name can be a name" with scenarios {
  with_tool(() => {
    output = run_command("- C2", input: campus_text()).stdout
    markers = Set.of(
      output.words()
        .filter(word => word.starts_with("(") and word.ends_with(")"))
        .map(word => "{word}")
    )
    expect markers.size >= 3
    for marker in markers {
      expect run_command("-", input: "source {marker} capacity 5").exit_code == 2
    }
  })
}

test "a cable that's unknown, or can't be isolated, is refused" with scenarios {
  with_tool(() => {
    write_file("campus", dead_end)
    expect run_command("campus Shed") == refusal(2, "there's no cable named Shed")
    expect run_command("campus C")
      == refusal(1, "C can't be isolated: no switch can part it from Main")
  })
}

test "a cable can't be isolated if its switch at a source is locked closed" with scenarios {
  network = edited(campus_text(), [("South    closed", "South    closed locked")])
  with_tool(() => {
    expect run_command("- C4", input: network)
      == refusal(1, "C4 can't be isolated: no switch can part it from South")
  })
}

test "a cable that's already under repair can't be taken out again" with scenarios {
  with_tool(() => {
    expect run_command("- C2", input: campus_without_c2())
      == refusal(2, "C2 is already under repair")
  })
}

test "only a cable that's under repair can be restored" with scenarios {
  with_tool(() => {
    expect run_command("- C2 --restore", input: campus_text())
      == refusal(2, "C2 isn't under repair")
    expect run_command("- Gym --restore", input: campus_text())
      == refusal(2, "there's no cable named Gym")
  })
}

test "a network that's already unsafe is refused" with scenarios {
  arguments = each("-", "- C2", "- --restore")
  (extra, reason) = each(
    ("switch X between Labs and Gym closed", "the sources North and South are joined"),
    ("switch X between Dorms and Gym closed", "there's a closed loop through Yard, Dorms, Gym, C5"),
    (
      "building Pool load 6 priority 5\ncable X from Gym to Pool rating 5",
      "X carries 6 kW, and its limit is 5 kW",
    ),
  )
  with_tool(() => {
    expect run_command(arguments, input: campus_text() + extra)
      == refusal(1, "the network is unsafe as it stands: {reason}")
  })
}

test "an overload is refused, even on the cable that's to be repaired" with scenarios {
  network = edited(campus_text(), [("Labs     rating 1200", "Labs     rating 299")])
  with_tool(() => {
    expect run_command("- C3", input: network) == refusal(
      1,
      "the network is unsafe as it stands: C3 carries 300 kW, and its limit is 299 kW",
    )
  })
}

test "a cable under repair that isn't isolated makes the network unsafe" with scenarios {
  arguments = each("-", "- C3", "- C2 --restore", "- --restore")
  (before, after, reason) = each(
    ("Gym closed", "Gym closed", "its section is closed at L2, H1"),
    ("C2 at Hospital closed", "C2 at Hospital open", "its section is closed at L2"),
    ("C2 at Library  closed", "C2 at Library open", "its section is closed at H1"),
    ("  closed", " closed locked", "no switch can part it from North"),
  )
  with_tool(() => {
    expect run_command(arguments, input: campus_text().replace(before, after) + "repair C2")
      == refusal(1, "the network is unsafe as it stands: C2 is under repair, but {reason}")
  })
}

test "a closed switch around a cable under repair is refused, even if it's dead" with scenarios {
  text = campus_without_c2()
    .replace("at North    closed", "at North open")
    .replace("C2 at Library  open", "C2 at Library closed")
  with_tool(() => {
    expect run_command("-", input: text) == refusal(
      1,
      "the network is unsafe as it stands: C2 is under repair, but its section is closed at L2",
    )
  })
}
