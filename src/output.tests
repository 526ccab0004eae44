// Saving a plan, through the command: what is replaced, what is kept, and what a failure leaves.
import file_details
import sim
import server/scenarios {
  CommandResult, check_all_or_nothing, check_concurrent, main_host, read_file, run_command,
  write_file,
}
import ./main { run_survey, with_tool }
import ./samples { arm, block, strip }
import ./saved { saved_files, saved_rows, saved_text }
import ./survey { Survey }

test "a plan is only replaced on request, and then none of its lines is left" with scenarios {
  with_tool(() => {
    expect run_command("open.json plan --replace").exit_code == 0
    expect run_command("rig.json plan") == CommandResult {
      exit_code: 3,
      stderr: "preplot: can't save to plan: it already holds a plan, which --replace would replace\n",
    }

    expect read_file("plan/points/L1002_P1001.csv") is not none

    expect run_command("rig.json plan --replace").exit_code == 0
    expect read_file("plan/points/L1002_P1001.csv") is none
    expect read_file("plan/points/L1002_P1008.csv") is not none
  })
}

test "a plan is replaced whether or not it, or the new one, has run-outs" with scenarios {
  (earlier, later) = (each(0, 400_000), each(0, 400_000))
  with_tool(() => {
    expect run_survey(Survey { ..arm(), run_out: earlier }).exit_code == 0
    expect run_survey(Survey { ..block([]), run_out: later }).exit_code == 0
    expect saved_rows("bridge.csv").map(row => row.size) == [if later > 0 { 15 } else { 13 }; 5]
  })
}

test "a plan is replaced whatever decimals it was written with" with scenarios {
  (earlier, later) = (each(0..=3), each(0..=3))
  with_tool(() => {
    expect run_survey(Survey { ..arm(), decimals: earlier }).exit_code == 0
    expect run_survey(Survey { ..block([]), decimals: later }).exit_code == 0
    expect saved_rows("bridge.csv")[0][8] == ["2000", "2000.0", "2000.00", "2000.000"][later]
  })
}

test "a plan can be replaced after it has lost files, or gained Windows line endings"
    with scenarios {
  with_tool(() => {
    expect run_command("open.json plan").exit_code == 0
    bridge = saved_text("bridge.csv")
    write_file("plan/bridge.csv", bridge.replace("\n", "\r\n"))
    main_host().run_function(() => {
      io.remove("plan/map.svg") catch e { panic("{e}") }
      io.remove("plan/points/L1001_P1001.csv") catch e { panic("{e}") }
    })

    expect run_command("rig.json plan --replace").exit_code == 0
  })
}

test "a folder with anything else in it is never replaced" with scenarios {
  name = each("survey.json", "points/L1001_P1001_checked.csv", "logs/bridge.csv")
  with_tool(() => {
    expect run_command("open.json plan").exit_code == 0
    write_file("plan/{name}", "mine")
    refused = run_command("rig.json plan --replace")
    expect refused.exit_code == 3 and refused.stderr.ends_with("which isn't part of a plan\n")
    expect read_file("plan/{name}") == "mine"
  })
}

test "a folder with only the user's notes is kept as it is" with scenarios {
  with_tool(() => {
    write_file("plan/notes.txt", "Call the rig before line 1002.\n")
    expect run_survey(strip([])) == CommandResult {
      exit_code: 3,
      stderr: "preplot: can't save to plan: it holds notes.txt, which isn't part of a plan\n",
    }

    expect saved_files() == [("notes.txt", "Call the rig before line 1002.\n")]
  })
}

test "a map of the user's own isn't taken for a plan" with scenarios {
  command = each("rig.json plan", "rig.json plan --replace")
  with_tool(() => {
    write_file("plan/map.svg", "mine")
    expect run_command(command) == CommandResult {
      exit_code: 3,
      stderr: "preplot: can't save to plan: it holds map.svg, which isn't part of a plan\n",
    }

    expect read_file("plan/map.svg") == "mine"
  })
}

test "a file that no run wrote is never deleted, whatever it's called" with scenarios {
  has_plan = each(false, true)
  name = each(
    "bridge.csv",
    "coverage.txt",
    "map.svg",
    "points/L1001_P1001.csv",
    "points/L1001_P1020.csv",
    "points/L-7_P1001.csv",
    "points/L01001_P+1001.csv",
  )

  text =
    each("", "mine", "name,line\nL1001_P1001,1001\n", "line,point,east,north\n1,1,0.000,0.000\n")
  with_tool(() => {
    if has_plan { expect run_command("open.json plan").exit_code == 0 }

    // Writing over one of the plan's files would only be editing the plan.
    if read_file("plan/{name}") is none {
      write_file("plan/{name}", text)
      expect run_command("rig.json plan --replace").exit_code == 3
      expect read_file("plan/{name}") == text
    }
  })
}

test "a link is the user's own, even with a plan's name" with scenarios {
  with_tool(() => {
    expect run_command("open.json plan").exit_code == 0
    main_host().run_function(() => {
      file_details.make_symlink("../../rig.json", "plan/points/L1_P1.csv") catch e { panic("{e}") }
    })

    refused = run_command("rig.json plan --replace")
    expect refused.exit_code == 3 and refused.stderr.ends_with("which isn't part of a plan\n")
  })
}

test "notes that are put in the folder during a run are kept" with scenarios {
  with_tool(() => {
    expect run_command("open.json plan").exit_code == 0
    (run, _) = sim.pause_at_file_operation(
      30,
      1m,
      () => run_command("rig.json plan --replace"),
      _ => write_file("plan/notes.txt", "mine"),
    )

    expect read_file("plan/notes.txt") == "mine"
    expect run == CommandResult {
      exit_code: 3,
      stderr: "preplot: can't save to plan: it holds notes.txt, which isn't part of a plan\n",
    }
  })
}

// Whether the last file of rig.json's plan is anywhere on the disk yet.
fn has_begun_last_file() -> Bool {
  main_host().run_function(() => {
    entries = io.walk(".", _ => true) catch e { panic("{e}") }
    entries.any(entry => entry.name.ends_with("/L1002_P1008.csv"))
  })
}

test "a file that arrives at any time before the plan's last one is kept" with scenarios {
  set_time_limit(120s)
  has_plan = each(false, true)
  name = each("notes.txt", "points/L1001_P1020.csv")
  operation = each(1..=60)
  with_tool(() => {
    if has_plan { expect run_command("open.json plan").exit_code == 0 }
    (run, was_late) = sim.pause_at_file_operation(
      operation,
      1m,
      () => run_command("rig.json plan --replace"),
      _ => {
        write_file("plan/{name}", "mine")
        has_begun_last_file()
      },
    )

    if operation == 60 { expect was_late == true }  // So no earlier operation was left out.
    if was_late != true {
      expect read_file("plan/{name}") == "mine" and run.exit_code == 3
    }
  })
}

test "whatever fails, a new plan is whole or missing" with scenarios {
  with_tool(() => check_all_or_nothing("rig.json plan"))
}

test "whatever fails, a replaced plan is all old or all new" with scenarios {
  with_tool(() => {
    expect run_command("open.json plan").exit_code == 0
    check_all_or_nothing("rig.json plan --replace")
  })
}

test "two runs at once never mix their plans" with scenarios {
  has_plan = each(false, true)
  with_tool(() => {
    if has_plan { expect run_command("open.json plan").exit_code == 0 }
    check_concurrent("open.json plan --replace", "rig.json plan --replace", busy: ["busy"])
  })
}
