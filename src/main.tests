// These tests run the real main on a simulated machine.
import server/scenarios { CommandResult, run_command, start_command, write_file }

const two_by_two = """
  \{
    "antennas": [\{"name": "north", "command": "a"}, \{"name": "south", "command": "b"}],
    "bands": [
      \{"name": "low", "channels": 1, "command": "c"},
      \{"name": "high", "channels": 2, "command": "d"}
    ]
  }
  """

fn with_tool(scene: fn()) {
  scenarios.run(main, autostart: false, files: [("plan", two_by_two)], scene)
}

test "describe shows each band's channels, and the frame that fits" with scenarios {
  with_tool(() => {
    shown = run_command("describe plan --memory 80K")
    expect shown.exit_code == 0
      and shown.stdout.lines() == [
        "antennas: 2, each with 3949 bytes of read-ahead",
        "ticks in a frame: 81",
        "band low: channels 0 to 0, 1494 bytes a frame",
        "band high: channels 1 to 2, 2790 bytes a frame",
      ]
  })
}

test "memory that is too small, or isn't a size, exits with 2" with scenarios {
  with_tool(() => {
    expect run_command("describe plan --memory 1K") == CommandResult {
      exit_code: 2,
      stderr: "cornerturn: this plan needs --memory of at least 66038 bytes\n",
    }

    expect run_command("describe plan --memory lots").exit_code == 2
  })
}

test "a plan that is missing or wrong exits with 2" with scenarios {
  with_tool(() => {
    expect run_command("describe x")
      == CommandResult { exit_code: 2, stderr: "cornerturn: x: no such file or folder\n" }

    write_file("plan", two_by_two.replace("south", "north"))
    refused = run_command("describe plan")
    expect refused.exit_code == 2 and refused.stderr.contains("two antennas with the same name")
  })
}

test "emit writes a block on each side of a dropout" with scenarios {
  with_tool(() => {
    reader = start_command("emit --antenna 0 --channels 2 --first 5 --ticks 4 --drop 6 1")
    expect reader.wait_for_exit(1s) == 0
    out = reader.stdout_bytes()
    expect out.size == 2 * 20 + 3 * 16
    expect (out.load_le64(8), out.load_le32(16)) == (5, 1)
    expect (out.load_le64(36 + 8), out.load_le32(36 + 16)) == (7, 2)
  })
}

test "check refuses a stream with no end mark" with scenarios {
  with_tool(() => {
    expect run_command("check", input: "DONE").exit_code == 0
    expect run_command("check", input: "")
      == CommandResult { exit_code: 1, stderr: "cornerturn check: the stream was cut short\n" }
  })
}
