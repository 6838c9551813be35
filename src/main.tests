// These tests run the real main on a simulated machine. They try its options and its failures, and
// those in cases/ try whole reports, by subject.
import server/scenarios { CommandResult, run_command }

pub fn with_tool(scene: fn()) {
  scenarios.run(main, autostart: false, files: [("lossy", "loss 50%\n8:00 hq set a 900")], scene)
}

pub fn expect_report(input: Str, report: Str, options: Str = "") {
  with_tool(() => {
    expect run_command("- {options}", input: input) == CommandResult { stdout: report }
  })
}

test "a seed repeats a run, and another one changes it" with scenarios {
  with_tool(() => {
    expect run_command("lossy") == run_command("lossy --seed 1")
    expect run_command("lossy") != run_command("lossy --seed 2")
  })
}

test "each way to fail has its message and its exit code" with scenarios {
  with_tool(() => {
    mistake = "bytesync: line 2: expected a node (remote or hq), but found \"moon\"\n"
    expect run_command("-", input: "\nallowance moon 5")
      == CommandResult { exit_code: 1, stderr: mistake }
    expect run_command("x")
      == CommandResult { exit_code: 2, stderr: "bytesync: \"x\": no such file or folder\n" }
    expect run_command("lossy --days 0").exit_code == 2
  })
}

test "an express share that doesn't fit is a mistake in the scenario" with scenarios {
  input = "old-share 50%\nexpress-share 41%\n08:00 remote set alarm 60 urgent\n"
  stderr = "bytesync: line 2: old-share, ack-share and express-share add up to more than 100%\n"
  with_tool(() => {
    expect run_command("-", input: input) == CommandResult { exit_code: 1, stderr }
  })
}

test "an urgent change with a hold is a mistake in the scenario" with scenarios {
  input = "08:00 remote set notes 300 hold 4h\n09:00 remote set fault 80 urgent hold 1h\n"
  stderr = "bytesync: line 2: a change can't be both urgent and held\n"
  with_tool(() => {
    expect run_command("-", input: input) == CommandResult { exit_code: 1, stderr }
  })
}

test "a file's days can be overridden, and only the totals shown" with scenarios {
  input = """
    days 30
    08:00 remote set stock 700
    08:00 remote set flood 50000 urgent
    """
  expected = """
    Day 1
              urgent  old  routine  acks  spent  allowance  (retries  probes)
      remote   1,800    0        0     0  1,800      2,000         0        3
      hq           0    0        0    27     27      2,000         0        0
      unsynced at remote, 48,944 bytes: flood@1 (urgent), stock@1

    Day 2
              urgent  old  routine  acks  spent  allowance  (retries  probes)
      remote   1,800    0        0     0  1,800      2,000         0        3
      hq           0    0        0    28     28      2,000         0        0
      unsynced at remote, 47,171 bytes: flood@1 (urgent), stock@1

    Day 3
              urgent  old  routine  acks  spent  allowance  (retries  probes)
      remote   1,400  400        0     0  1,800      2,000         0        3
      hq           0    0        0    32     32      2,000         0        0
      unsynced at remote, 45,401 bytes: flood@1 (urgent), stock@1

    Day 4
              urgent  old  routine  acks  spent  allowance  (retries  probes)
      remote   1,480  320        0     0  1,800      2,000         0        3
      hq           0    0        0    30     30      2,000         0        0
      unsynced at remote, 43,632 bytes: flood@1 (urgent)

    Still unsynced
      remote  flood@1  urgent  43,632 of 50,009 bytes left  waiting since day 1, 08:00
    The records differ.

    """
  with_tool(() => {
    scenarios.write_file("flood.txt", input)
    expect run_command("flood.txt --days 4 --show totals") == CommandResult { stdout: expected }
  })
}

test "needing a version that no earlier line has is a mistake in the scenario" with scenarios {
  input = "08:00 remote set mast 300\n09:00 remote set fault 80 urgent needs mast@2\n"
  stderr = "bytesync: line 2: expected a change on an earlier line, but found \"mast@2\"\n"
  with_tool(() => {
    expect run_command("-", input: input) == CommandResult { exit_code: 1, stderr }
  })
}

const readme: [u8] = embed "../README.md"

test "the scenario in README.md gives the report that's shown there" with scenarios {
  text = readme.utf8_lossy()
  (_, some(rest)) = text.cut_text("tmp/main - <<END\n") else panic("README.md has a scenario")
  with_tool(() => {
    report = run_command("-", input: rest.cut_text("END\n").0).stdout
    expect report.starts_with("Day 1") and rest.contains("```\n{report}```")
  })
}
