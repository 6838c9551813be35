// These tests run the real main on a simulated machine. They try its options and its failures, and
// those in cases/ try whole reports, by subject.
import server/scenarios { CommandResult, run_command }

pub fn with_tool(scene: fn()) {
  scenarios.run(main, autostart: false, files: [("lossy", "loss 50%\n8:00 hq set a 900")], scene)
}

pub fn expect_report(input: Str, report: Str, options: Str = "") {
  with_tool(() => {
    expect run_command("- {options}", input: input) == CommandResult { stdout: report }
  })
}

test "a seed repeats a run, and another one changes it" with scenarios {
  with_tool(() => {
    expect run_command("lossy") == run_command("lossy --seed 1")
    expect run_command("lossy") != run_command("lossy --seed 2")
  })
}

test "each way to fail has its message and its exit code" with scenarios {
  with_tool(() => {
    mistake = "bytesync: line 2: expected a node (remote or hq), but found \"moon\"\n"
    expect run_command("-", input: "\nallowance moon 5")
      == CommandResult { exit_code: 1, stderr: mistake }
    expect run_command("x")
      == CommandResult { exit_code: 2, stderr: "bytesync: \"x\": no such file or folder\n" }
    expect run_command("lossy --days 0").exit_code == 2
  })
}

test "an express share that doesn't fit is a mistake in the scenario" with scenarios {
  input = "old-share 50%\nexpress-share 41%\n08:00 remote set alarm 60 urgent\n"
  stderr = "bytesync: line 2: old-share, ack-share and express-share add up to more than 100%\n"
  with_tool(() => {
    expect run_command("-", input: input) == CommandResult { exit_code: 1, stderr }
  })
}

test "an urgent change with a hold is a mistake in the scenario" with scenarios {
  input = "08:00 remote set notes 300 hold 4h\n09:00 remote set fault 80 urgent hold 1h\n"
  stderr = "bytesync: line 2: a change can't be both urgent and held\n"
  with_tool(() => {
    expect run_command("-", input: input) == CommandResult { exit_code: 1, stderr }
  })
}
