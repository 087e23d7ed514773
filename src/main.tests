// Runs the real main on a simulated machine. This file tests its options and how it ends, and those
// in commands/ test what each command does.
import server/scenarios { run_command, start_command, write_file }

pub const three_leaves =
  "name,malt,smoke,honey,rose\nAssam,8,0,0,0\nLapsang,0,8,0,0\nDian Hong,0,0,8,0\n"

pub fn with_tool(scene: fn()) {
  files = [("stock", three_leaves), ("lost", "name,malt,smoke,rose\nCaravan,6,2,1\n")]
  scenarios.run(main, autostart: false, files: files.map(x => (x.0, x.1.bytes)), scene)
}

test "an option that's out of range is refused" with scenarios {
  with_tool(() => {
    for option in ["-k 0", "-b 0", "-b 0.001", "-b -5", "-t 11"] {
      refused = run_command("find stock lost {option}")
      expect (refused.exit_code, refused.stdout[..]) == (2, "")
    }
  })
}

test "a reader that goes away ends the tool with 141" with scenarios {
  with_tool(() => {
    process = start_command("find stock lost")
    process.close_output()
    expect process.wait_for_exit(1m) == 141
  })
}

test "a plan's batch and limit have to be in range, and find ignores the limit" with scenarios {
  with_tool(() => {
    write_file("have", "name,grams\n")
    write_file("orders", "name,batches\nCaravan,1\n")
    for option in ["-b 1000000.01", "--limit -0.1", "--limit 100.1", "--limit 6.25"] {
      refused = run_command("plan stock lost have orders {option}")
      expect (refused.exit_code, refused.stdout[..]) == (2, "")
    }

    for option in ["-b 1000000", "--limit 0", "--limit 100"] {
      expect run_command("plan stock lost have orders {option}").exit_code == 0
    }

    expect run_command("find stock lost --limit 0") == run_command("find stock lost")
  })
}
