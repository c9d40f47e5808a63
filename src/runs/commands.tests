// `describe`, `emit` and `check`, and the plans and options that are refused.
import server/scenarios { CommandResult, main_host, run_command, start_command, write_file }
import ../main { refusal, run_plan, with_spool, with_tool }
import ../shell { plan_of }

test "describe shows each band's channels, and the frame that fits" with scenarios {
  with_tool(() => {
    shown = run_command("describe plan --memory 80K")
    expect shown.exit_code == 0
      and shown.stdout.lines() == [
        "antennas: 2, each with 3949 bytes of read-ahead",
        "ticks in a frame: 81",
        "band low: channels 0 to 0, 1494 bytes a frame",
        "band high: channels 1 to 2, 2790 bytes a frame",
      ]
  })
}

test "describe shows the same frame with --spool, and doesn't look at the folder" with scenarios {
  with_tool(() => {
    expect run_command("describe plan --memory 80K --spool nowhere --spool-limit 1M")
      == run_command("describe plan --memory 80K")
  })
}

test "emit writes a block on each side of a dropout" with scenarios {
  with_tool(() => {
    reader = start_command("emit --antenna 0 --channels 2 --first 5 --ticks 4 --drop 6 1")
    expect reader.wait_for_exit(1s) == 0
    out = reader.stdout_bytes()
    expect out.size == 2 * 20 + 3 * 16
    expect (out.load_le64(8), out.load_le32(16)) == (5, 1)
    expect (out.load_le64(36 + 8), out.load_le32(36 + 16)) == (7, 2)
  })
}

test "check refuses a stream with no end mark" with scenarios {
  with_tool(() => {
    expect run_command("check", input: "DONE").exit_code == 0
    expect run_command("check", input: "")
      == CommandResult { exit_code: 1, stderr: "cornerturn check: the stream was cut short\n" }
  })
}

test "a plan that is missing or wrong exits with 2" with scenarios {
  with_tool(() => {
    expect run_command("describe x")
      == CommandResult { exit_code: 2, stderr: "cornerturn: x: no such file or folder\n" }

    write_file("plan", plan_of(["exit 0", "exit 0"]).replace("a1", "a0"))
    refused = run_command("describe plan")
    expect refused.exit_code == 2 and refused.stderr.contains("two antennas with the same name")
  })
}

test "an observation has to have some length" with scenarios {
  with_tool(() => {
    result = run_plan(plan_of(["exit 0"], from: 30, until: 61).replace("61", "30"))
    expect result.exit_code == 2 and result.stderr.contains("`from` to be before `until`")
  })
}

test "memory that is too small, or isn't a size, exits with 2" with scenarios {
  with_tool(() => {
    expect run_command("describe plan --memory 1K") == CommandResult {
      exit_code: 2,
      stderr: "cornerturn: this plan needs --memory of at least 66038 bytes\n",
    }

    expect run_command("describe plan --memory lots").exit_code == 2
  })
}

test "a plan for a larger machine can be described, but not run" with scenarios {
  with_tool(() => {
    expect run_command("describe plan --memory 17G").exit_code == 0
    expect run_command("run plan --memory 17G") == CommandResult {
      exit_code: 102,
      stderr: "cornerturn: --memory is more than this machine's {16 << 30} bytes\n",
    }
  })
}

test "--linger is a time of at least 0s, for both run and describe" with scenarios {
  with_tool(() => {
    action = each("run", "describe")
    for time in ["0s", "1m"] {
      expect run_command("{action} plan --linger {time}").exit_code == 0
    }

    for time in ["soon", "-1s"] {
      refused = run_command("{action} plan --linger {time}")
      expect refused.exit_code == 2 and refused.stdout == "" and refused.stderr.contains("--linger")
    }
  })
}

test "--restarts is a whole number from 0 up, for both run and describe" with scenarios {
  with_tool(() => {
    command = "{each("run", "describe")} plan"
    for count in [0, 3, Int.max_value()] {
      expect run_command("{command} --restarts {count}") == run_command(command)
    }

    for count in ["1.5", "-1", "many"] {
      refused = run_command("{command} --restarts {count}")
      expect refused.exit_code == 2 and refused.stdout == ""
      expect refused.stderr.contains("--restarts")
    }
  })
}

test "a bad --spool-limit or band name is refused, by both run and describe" with scenarios {
  with_spool(() => {
    command = "{each("run", "describe")} plan --max-frame-ticks 10"
    expect run_command("{command} --spool-limit 1G") == refusal("--spool-limit needs --spool")
    expect run_command("{command} --spool spool --spool-limit lots")
      == refusal("--spool-limit has to be a size, such as 512K or 2G")
    expect run_command("{command} --spool spool --spool-limit 375")
      == refusal("--spool-limit is less than band high's frame of 376 bytes")
    expect run_command("{command} --spool spool --spool-limit 376").exit_code == 0

    write_file("plan", plan_of(["exit 0"]).replace("high", "../high"))
    expect run_command("{command} --spool spool")
      == refusal("with --spool, band ../high can't have a / in its name")
    expect run_command(command).exit_code == 0
  })
}

test "--spool-limit is 1G by default" with scenarios {
  with_tool(() => {
    ticks = ((1 << 30) - 36) / 34
    command = "describe plan --memory 16G --spool spool --max-frame-ticks"
    expect run_command("{command} {ticks}").exit_code == 0
    expect run_command("{command} {ticks + 1}").stderr.contains("--spool-limit is less")
  })
}

test "a run needs a folder that it can write in" with scenarios {
  with_spool(() => {
    main_host().edit_disk(disk => { disk.denied = ["spool"] })
    for folder in ["nowhere", "plan", "spool"] {
      refused = run_command("run plan --spool {folder}")
      expect refused.exit_code == 2 and refused.stdout == ""
      expect refused.stderr.contains("cornerturn: can't write in --spool {folder}: ")
    }
  })
}
