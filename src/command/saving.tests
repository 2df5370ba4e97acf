// What --save writes, and when it writes nothing.
import server/scenarios {
  CommandResult, check_all_or_nothing, check_concurrent, main_host, read_file, run_command,
  write_file,
}
import ../main { outline_of, refusal, with_tool }
import ../samples { campus_text, campus_without_c2, example_order, restoring_order }

test "a saved file follows a repair, and is as it began once the cable is restored" with scenarios {
  with_tool(() => {
    write_file("campus.txt", campus_text())
    expect run_command("campus.txt C2 --save one.txt") == CommandResult { stdout: example_order() }
    expect read_file("one.txt") == campus_without_c2()
    expect run_command("one.txt C2 --restore --save two.txt")
      == CommandResult { stdout: restoring_order() }
    expect read_file("two.txt") == campus_text() and read_file("campus.txt") == campus_text()
  })
}

test "a saved file that loses its last line still keeps the power off the crew" with scenarios {
  expected = """
    DRAFT switching order to take C5 out of service
      Steps: 2
      Repair section: Yard, C5
      Isolated at: D1, Y1
      Still under repair: C2
      Dark for a time: (none)
      Left dark: Hospital, Labs, Gym
        Hospital: no other route reaches it
        Labs: no other route reaches it
        Gym: no other route reaches it
    Step 1: OPEN Y1 (on Spare at Yard)
      Dark: Hospital, Labs, Gym
    Step 2: OPEN D1 (on C5 at Dorms)
      Dark: Hospital, Labs, Gym
    """
  with_tool(() => {
    expect run_command("- C2 --save during.txt", input: campus_text()).exit_code == 0
    saved = read_file("during.txt") else panic("it was saved")
    expect outline_of(saved.trim_end().cut_last('\n').0, "C5") == expected
  })
}

test "a file that already exists isn't replaced" with scenarios {
  with_tool(() => {
    write_file("campus.txt", campus_text())
    expect run_command("campus.txt C2 --save campus.txt") == refusal(2, "campus.txt already exists")
    expect read_file("campus.txt") == campus_text()
  })
}

test "a refused run saves nothing" with scenarios {
  (arguments, extra, exit_code) = each(
    ("-", "", 2),
    ("- C9", "", 2),
    ("- C2 --restore", "", 2),
    ("- C2", "pylon P", 2),
    ("- C3", "repair C2", 1),
  )
  with_tool(() => {
    refused = run_command("{arguments} --save new", input: campus_text() + extra)
    expect (refused.exit_code, refused.stdout) == (u8(exit_code), "") and read_file("new") is none
  })
}

test "if the disk fills up, no order is printed and no file is left" with scenarios {
  with_tool(() => {
    main_host().edit_disk(disk => { disk.free_bytes = 100 })
    failed = run_command("- C2 --save new", input: campus_text())
    expect (failed.exit_code, failed.stdout) == (3, "") and failed.stderr.contains("can't be saved")
    main_host().edit_disk(disk => { expect disk.files.is_empty() })
  })
}

test "whichever change to the disk fails, there's an order and its file, or neither"
    with scenarios {
  change = each(0..10)
  with_tool(() => {
    main_host().edit_disk(disk => { disk.failing_changes = [change] })
    ran = run_command("- C2 --save new", input: campus_text())
    expect if ran.exit_code == 0 {
      ran.stdout == example_order() and read_file("new") == campus_without_c2()
    } else {
      (ran.exit_code, ran.stdout) == (3, "") and read_file("new") is none
    }
  })
}

test "a crash leaves the whole file or none of it" with scenarios {
  with_tool(() => {
    check_all_or_nothing("- C2 --save new", input: campus_text())
  })
}

test "of two runs that save to the same name, one is refused" with scenarios {
  with_tool(() => {
    write_file("campus", campus_text())
    check_concurrent("campus C2 --save new", "campus C3 --save new")
  })
}
