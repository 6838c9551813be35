// These tests run the real main on a simulated machine.
import server/scenarios { CommandResult, run_command }

fn with_tool(scene: fn()) {
  scenarios.run(main, autostart: false, files: [("lossy", "loss 50%\n8:00 hq set a 900")], scene)
}

test "a day's events and spending, and what's left" with scenarios {
  input = """
    allowance remote 500
    08:00 remote set stock 20
    08:00 remote set stock 30
    08:00 remote set mast 600
    08:00 remote set fault 50 urgent needs mast
    09:00 hq add fault 10 needs fault
    """
  expected = """
    Day 1
      08:00  remote writes stock@1 (routine, 20 bytes)
      08:00  remote writes stock@2 (routine, 30 bytes)
      08:00  remote drops stock@1, replaced by stock@2
      08:00  remote writes mast@1 (routine, 600 bytes)
      08:00  remote writes fault@1 (urgent, 50 bytes)
      09:00  hq can't write fault@2 yet
              urgent  old  routine  acks  spent  allowance  (retries  probes)
      remote     450    0        0     0    450        500         0        3
      hq           0    0        0    11     11      2,000         0        0
      unsynced at remote, 266 bytes: mast@1 (urgent), fault@1 (urgent), stock@2

    Still unsynced
      remote  mast@1   urgent (lent)  168 of 608 bytes left  waiting since day 1, 08:00
      remote  fault@1  urgent         59 of 59 bytes left    waiting since day 1, 08:00
      remote  stock@2  routine        39 of 39 bytes left    waiting since day 1, 08:00
      hq      fault@2  routine        not written yet
    The records differ.

    """
  with_tool(() => {
    expect run_command("-", input: input) == CommandResult { stdout: expected }
    longer = run_command("- --days 2 --show totals", input: input).stdout
    expect longer.ends_with("Everything is synced.\nBoth ends have the same records.\n")
    expect not longer.contains("writes")
  })
}

test "frames, outages, crashes and conflicts are shown" with scenarios {
  input = "8:00 remote set a 1\n8:00 hq set a 2\n9:00 outage 90m\n9:00 crash hq 1d"
  with_tool(() => {
    lines = run_command("- --show frames", input: input).stdout.lines().map(line => copy line)
    expect lines.has("  08:00    remote sends 3 bytes: how much of a@1 do you have?")
    expect lines.has("  08:01    hq sends 3 bytes: I have a@1 up to 0")
    expect lines.has("  08:02    remote sends 9 bytes: a@1 from 0 to 6")
    expect lines.has("  08:03    hq sends 2 bytes: I have applied a@1")
    expect lines.has("  09:00  the link goes down for 90m")
    expect lines.has("  09:00  hq crashes, and is down for 24h")
    expect lines.has("Both ends set a without seeing the other's version, so both are kept.")
  })
}

test "a seed repeats a run, and another one changes it" with scenarios {
  with_tool(() => {
    expect run_command("lossy") == run_command("lossy --seed 1")
    expect run_command("lossy") != run_command("lossy --seed 2")
  })
}

test "a node with no allowance sends nothing" with scenarios {
  with_tool(() => {
    result = run_command("- --show frames", input: "allowance hq 0\n8:00 hq set a 1 urgent")
    expect result.exit_code == 0 and not result.stdout.contains("sends")
  })
}

test "each way to fail has its message and its exit code" with scenarios {
  with_tool(() => {
    mistake = "bytesync: line 2: expected a node (remote or hq), but found \"moon\"\n"
    expect run_command("-", input: "\nallowance moon 5")
      == CommandResult { exit_code: 1, stderr: mistake }
    expect run_command("x")
      == CommandResult { exit_code: 2, stderr: "bytesync: \"x\": no such file or folder\n" }
    expect run_command("lossy --days 0").exit_code == 2
  })
}

fn expect_report(input: Str, report: Str) {
  with_tool(() => {
    expect run_command("-", input: input) == CommandResult { stdout: report }
  })
}

test "a routine rewrite holds up neither the urgent change that it replaces, nor a later one"
    with scenarios {
  input = """
    08:00 remote set fault 80 urgent
    08:00 remote set fault 20000
    10:00 remote set alarm 60 urgent
    """
  expected = """
    Day 1
      08:00  remote writes fault@1 (urgent, 80 bytes)
      08:00  remote writes fault@2 (routine, 20,000 bytes)
      08:03  hq gets fault@1
      10:00  remote writes alarm@1 (urgent, 60 bytes)
      10:03  hq gets alarm@1
              urgent  old  routine  acks  spent  allowance  (retries  probes)
      remote     170    0    1,630     0  1,800      2,000         0        9
      hq           0    0        0    38     38      2,000         0        0
      unsynced at remote, 18,405 bytes: fault@2

    Still unsynced
      remote  fault@2  routine  18,405 of 20,009 bytes left  waiting since day 1, 08:00
    The records differ.

    """
  expect_report(input, expected)
}

test "a short rewrite doesn't make the large change that it needs urgent" with scenarios {
  input = """
    08:00 remote set photo 20000
    08:00 remote set fault 80 urgent
    08:00 remote set fault 50 needs photo
    """
  expected = """
    Day 1
      08:00  remote writes photo@1 (routine, 20,000 bytes)
      08:00  remote writes fault@1 (urgent, 80 bytes)
      08:00  remote writes fault@2 (routine, 50 bytes)
      08:03  hq gets fault@1
              urgent  old  routine  acks  spent  allowance  (retries  probes)
      remote      95    0    1,705     0  1,800      2,000         0        6
      hq           0    0        0    33     33      2,000         0        0
      unsynced at remote, 18,389 bytes: photo@1, fault@2

    Still unsynced
      remote  photo@1  routine  18,330 of 20,009 bytes left  waiting since day 1, 08:00
      remote  fault@2  routine  59 of 59 bytes left          waiting since day 1, 08:00
    The records differ.

    """
  expect_report(input, expected)
}

test "an urgent change is kept if its routine replacement is a byte longer" with scenarios {
  input = """
    08:00 hq set fault 80 urgent
    08:00 hq set fault 81
    """
  expected = """
    Day 1
      08:00  hq writes fault@1 (urgent, 80 bytes)
      08:00  hq writes fault@2 (routine, 81 bytes)
      08:03  remote gets fault@1
      08:05  remote gets fault@2
              urgent  old  routine  acks  spent  allowance  (retries  probes)
      remote       0    0        0     7      7      2,000         0        0
      hq          95    0       93     0    188      2,000         0        3

    Everything is synced.
    Both ends have the same records.

    """
  expect_report(input, expected)
}

test "an urgent change is dropped if its routine replacement is just as long" with scenarios {
  input = """
    08:00 remote set fault 80 urgent
    08:00 remote set fault 80
    """
  expected = """
    Day 1
      08:00  remote writes fault@1 (urgent, 80 bytes)
      08:00  remote writes fault@2 (routine, 80 bytes)
      08:00  remote drops fault@1, replaced by fault@2
      08:03  hq gets fault@2
              urgent  old  routine  acks  spent  allowance  (retries  probes)
      remote      95    0        0     0     95      2,000         0        3
      hq           0    0        0     5      5      2,000         0        0

    Everything is synced.
    Both ends have the same records.

    """
  expect_report(input, expected)
}

test "a prerequisite that only the dropped change needed counts as saved" with scenarios {
  input = """
    08:00 remote set photo 600
    08:00 remote set fault 80 urgent needs photo
    08:00 remote set fault 200
    """
  expected = """
    Day 1
      08:00  remote writes photo@1 (routine, 600 bytes)
      08:00  remote writes fault@1 (urgent, 80 bytes)
      08:00  remote writes fault@2 (routine, 200 bytes)
      08:00  remote drops fault@1, replaced by fault@2
      08:03  hq gets fault@2
      08:07  hq gets photo@1
              urgent  old  routine  acks  spent  allowance  (retries  probes)
      remote     215    0      616     0    831      2,000         0        3
      hq           0    0        0    11     11      2,000         0        0

    Everything is synced.
    Both ends have the same records.

    """
  expect_report(input, expected)
}

test "a prerequisite that another urgent change needs doesn't count as saved" with scenarios {
  input = """
    08:00 remote set photo 600
    08:00 remote set fault 80 urgent needs photo
    08:00 remote set alarm 60 urgent needs photo
    08:00 remote set fault 200
    """
  expected = """
    Day 1
      08:00  remote writes photo@1 (routine, 600 bytes)
      08:00  remote writes fault@1 (urgent, 80 bytes)
      08:00  remote writes alarm@1 (urgent, 60 bytes)
      08:00  remote writes fault@2 (routine, 200 bytes)
      08:05  hq gets photo@1
      08:07  hq gets fault@1
      08:09  hq gets alarm@1
      08:11  hq gets fault@2
              urgent  old  routine  acks  spent  allowance  (retries  probes)
      remote     783    0      212     0    995      2,000         0        3
      hq           0    0        0    15     15      2,000         0        0

    Everything is synced.
    Both ends have the same records.

    """
  expect_report(input, expected)
}

test "a kept change is dropped when a later urgent change needs its replacement" with scenarios {
  input = """
    08:00 remote set fault 80 urgent
    08:00 remote set fault 500
    08:00 remote set alarm 60 urgent needs fault
    """
  expected = """
    Day 1
      08:00  remote writes fault@1 (urgent, 80 bytes)
      08:00  remote writes fault@2 (routine, 500 bytes)
      08:00  remote writes alarm@1 (urgent, 60 bytes)
      08:00  remote drops fault@1, replaced by fault@2
      08:05  hq gets fault@2
      08:07  hq gets alarm@1
              urgent  old  routine  acks  spent  allowance  (retries  probes)
      remote     591    0        0     0    591      2,000         0        3
      hq           0    0        0    11     11      2,000         0        0

    Everything is synced.
    Both ends have the same records.

    """
  expect_report(input, expected)
}

test "an urgent change is dropped for a longer one that's urgent too" with scenarios {
  input = """
    08:00 remote set fault 80 urgent
    08:00 remote set fault 500 urgent
    """
  expected = """
    Day 1
      08:00  remote writes fault@1 (urgent, 80 bytes)
      08:00  remote writes fault@2 (urgent, 500 bytes)
      08:00  remote drops fault@1, replaced by fault@2
      08:05  hq gets fault@2
              urgent  old  routine  acks  spent  allowance  (retries  probes)
      remote     519    0        0     0    519      2,000         0        3
      hq           0    0        0     9      9      2,000         0        0

    Everything is synced.
    Both ends have the same records.

    """
  expect_report(input, expected)
}

test "an express share that doesn't fit is a mistake in the scenario" with scenarios {
  input = "old-share 50%\nexpress-share 41%\n08:00 remote set alarm 60 urgent\n"
  stderr = "bytesync: line 2: old-share, ack-share and express-share add up to more than 100%\n"
  with_tool(() => {
    expect run_command("-", input: input) == CommandResult { exit_code: 1, stderr }
  })
}

test "any express share has a column, even if it rounds down to nothing" with scenarios {
  expected = """
    Day 1
              express  urgent  old  routine  acks  spent  allowance  (retries  probes)
      remote        0       0    0        0     0      0         99         0        0
      hq            0       0    0        0     0      0      2,000         0        0

    Everything is synced.
    Both ends have the same records.

    """
  expect_report("express-share 1%\nallowance remote 99", expected)
}

test "unsynced express work is marked, and listed first" with scenarios {
  input = """
    express-share 20%
    allowance remote 0
    08:00 remote set note 10
    08:00 remote set photo 900 urgent
    09:00 remote set part 40
    09:00 remote set order 60 urgent needs part
    """
  expected = """
      unsynced at remote, 1,044 bytes: part@1 (express), order@1 (express), photo@1 (urgent), note@1

    Still unsynced
      remote  part@1   express (lent)  48 of 48 bytes left    waiting since day 1, 09:00
      remote  order@1  express         69 of 69 bytes left    waiting since day 1, 09:00
      remote  photo@1  urgent          909 of 909 bytes left  waiting since day 1, 08:00
      remote  note@1   routine         18 of 18 bytes left    waiting since day 1, 08:00
    The records differ.

    """
  with_tool(() => {
    expect run_command("-", input: input).stdout.ends_with(expected)
  })
}
