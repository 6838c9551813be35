// These tests run the real main on a simulated machine.
import server/scenarios { CommandResult, run_command }

fn with_tool(scene: fn()) {
  scenarios.run(main, autostart: false, files: [("lossy", "loss 50%\n8:00 hq set a 900")], scene)
}

test "a day's events and spending, and what's left" with scenarios {
  input = """
    allowance remote 500
    08:00 remote set stock 20
    08:00 remote set stock 30
    08:00 remote set mast 600
    08:00 remote set fault 50 urgent needs mast
    09:00 hq add fault 10 needs fault
    """
  expected = """
    Day 1
      08:00  remote writes stock@1 (routine, 20 bytes)
      08:00  remote writes stock@2 (routine, 30 bytes)
      08:00  remote drops stock@1, replaced by stock@2
      08:00  remote writes mast@1 (routine, 600 bytes)
      08:00  remote writes fault@1 (urgent, 50 bytes)
      09:00  hq can't write fault@2 yet
              urgent  old  routine  acks  spent  allowance  (retries  probes)
      remote     450    0        0     0    450        500         0        3
      hq           0    0        0    11     11      2,000         0        0
      unsynced at remote, 266 bytes: mast@1 (urgent), fault@1 (urgent), stock@2

    Still unsynced
      remote  mast@1   urgent (lent)  168 of 608 bytes left  waiting since day 1, 08:00
      remote  fault@1  urgent         59 of 59 bytes left    waiting since day 1, 08:00
      remote  stock@2  routine        39 of 39 bytes left    waiting since day 1, 08:00
      hq      fault@2  routine        not written yet
    The records differ.

    """
  with_tool(() => {
    expect run_command("-", input: input) == CommandResult { stdout: expected }
    longer = run_command("- --days 2 --show totals", input: input).stdout
    expect longer.ends_with("Everything is synced.\nBoth ends have the same records.\n")
    expect not longer.contains("writes")
  })
}

test "frames, outages, crashes and conflicts are shown" with scenarios {
  input = "8:00 remote set a 1\n8:00 hq set a 2\n9:00 outage 90m\n9:00 crash hq 1d"
  with_tool(() => {
    lines = run_command("- --show frames", input: input).stdout.lines().map(line => copy line)
    expect lines.has("  08:00    remote sends 3 bytes: how much of a@1 do you have?")
    expect lines.has("  08:01    hq sends 3 bytes: I have a@1 up to 0")
    expect lines.has("  08:02    remote sends 9 bytes: a@1 from 0 to 6")
    expect lines.has("  08:03    hq sends 2 bytes: I have applied a@1")
    expect lines.has("  09:00  the link goes down for 90m")
    expect lines.has("  09:00  hq crashes, and is down for 24h")
    expect lines.has("Both ends set a without seeing the other's version, so both are kept.")
  })
}

test "a seed repeats a run, and another one changes it" with scenarios {
  with_tool(() => {
    expect run_command("lossy") == run_command("lossy --seed 1")
    expect run_command("lossy") != run_command("lossy --seed 2")
  })
}

test "a node with no allowance sends nothing" with scenarios {
  with_tool(() => {
    result = run_command("- --show frames", input: "allowance hq 0\n8:00 hq set a 1 urgent")
    expect result.exit_code == 0 and not result.stdout.contains("sends")
  })
}

test "each way to fail has its message and its exit code" with scenarios {
  with_tool(() => {
    mistake = "bytesync: line 2: expected a node (remote or hq), but found \"moon\"\n"
    expect run_command("-", input: "\nallowance moon 5")
      == CommandResult { exit_code: 1, stderr: mistake }
    expect run_command("x")
      == CommandResult { exit_code: 2, stderr: "bytesync: \"x\": no such file or folder\n" }
    expect run_command("lossy --days 0").exit_code == 2
  })
}

fn expect_report(input: Str, report: Str, options: Str = "") {
  with_tool(() => {
    expect run_command("- {options}", input: input) == CommandResult { stdout: report }
  })
}

test "a routine rewrite holds up neither the urgent change that it replaces, nor a later one"
    with scenarios {
  input = """
    08:00 remote set fault 80 urgent
    08:00 remote set fault 20000
    10:00 remote set alarm 60 urgent
    """
  expected = """
    Day 1
      08:00  remote writes fault@1 (urgent, 80 bytes)
      08:00  remote writes fault@2 (routine, 20,000 bytes)
      08:03  hq gets fault@1
      10:00  remote writes alarm@1 (urgent, 60 bytes)
      10:03  hq gets alarm@1
              urgent  old  routine  acks  spent  allowance  (retries  probes)
      remote     170    0    1,630     0  1,800      2,000         0        9
      hq           0    0        0    38     38      2,000         0        0
      unsynced at remote, 18,405 bytes: fault@2

    Still unsynced
      remote  fault@2  routine  18,405 of 20,009 bytes left  waiting since day 1, 08:00
    The records differ.

    """
  expect_report(input, expected)
}

test "a short rewrite doesn't make the large change that it needs urgent" with scenarios {
  input = """
    08:00 remote set photo 20000
    08:00 remote set fault 80 urgent
    08:00 remote set fault 50 needs photo
    """
  expected = """
    Day 1
      08:00  remote writes photo@1 (routine, 20,000 bytes)
      08:00  remote writes fault@1 (urgent, 80 bytes)
      08:00  remote writes fault@2 (routine, 50 bytes)
      08:03  hq gets fault@1
              urgent  old  routine  acks  spent  allowance  (retries  probes)
      remote      95    0    1,705     0  1,800      2,000         0        6
      hq           0    0        0    33     33      2,000         0        0
      unsynced at remote, 18,389 bytes: photo@1, fault@2

    Still unsynced
      remote  photo@1  routine  18,330 of 20,009 bytes left  waiting since day 1, 08:00
      remote  fault@2  routine  59 of 59 bytes left          waiting since day 1, 08:00
    The records differ.

    """
  expect_report(input, expected)
}

test "an urgent change is kept if its routine replacement is a byte longer" with scenarios {
  input = """
    08:00 hq set fault 80 urgent
    08:00 hq set fault 81
    """
  expected = """
    Day 1
      08:00  hq writes fault@1 (urgent, 80 bytes)
      08:00  hq writes fault@2 (routine, 81 bytes)
      08:03  remote gets fault@1
      08:05  remote gets fault@2
              urgent  old  routine  acks  spent  allowance  (retries  probes)
      remote       0    0        0     7      7      2,000         0        0
      hq          95    0       93     0    188      2,000         0        3

    Everything is synced.
    Both ends have the same records.

    """
  expect_report(input, expected)
}

test "an urgent change is dropped if its routine replacement is just as long" with scenarios {
  input = """
    08:00 remote set fault 80 urgent
    08:00 remote set fault 80
    """
  expected = """
    Day 1
      08:00  remote writes fault@1 (urgent, 80 bytes)
      08:00  remote writes fault@2 (routine, 80 bytes)
      08:00  remote drops fault@1, replaced by fault@2
      08:03  hq gets fault@2
              urgent  old  routine  acks  spent  allowance  (retries  probes)
      remote      95    0        0     0     95      2,000         0        3
      hq           0    0        0     5      5      2,000         0        0

    Everything is synced.
    Both ends have the same records.

    """
  expect_report(input, expected)
}

test "a prerequisite that only the dropped change needed counts as saved" with scenarios {
  input = """
    08:00 remote set photo 600
    08:00 remote set fault 80 urgent needs photo
    08:00 remote set fault 200
    """
  expected = """
    Day 1
      08:00  remote writes photo@1 (routine, 600 bytes)
      08:00  remote writes fault@1 (urgent, 80 bytes)
      08:00  remote writes fault@2 (routine, 200 bytes)
      08:00  remote drops fault@1, replaced by fault@2
      08:03  hq gets fault@2
      08:07  hq gets photo@1
              urgent  old  routine  acks  spent  allowance  (retries  probes)
      remote     215    0      616     0    831      2,000         0        3
      hq           0    0        0    11     11      2,000         0        0

    Everything is synced.
    Both ends have the same records.

    """
  expect_report(input, expected)
}

test "a prerequisite that another urgent change needs doesn't count as saved" with scenarios {
  input = """
    08:00 remote set photo 600
    08:00 remote set fault 80 urgent needs photo
    08:00 remote set alarm 60 urgent needs photo
    08:00 remote set fault 200
    """
  expected = """
    Day 1
      08:00  remote writes photo@1 (routine, 600 bytes)
      08:00  remote writes fault@1 (urgent, 80 bytes)
      08:00  remote writes alarm@1 (urgent, 60 bytes)
      08:00  remote writes fault@2 (routine, 200 bytes)
      08:05  hq gets photo@1
      08:07  hq gets fault@1
      08:09  hq gets alarm@1
      08:11  hq gets fault@2
              urgent  old  routine  acks  spent  allowance  (retries  probes)
      remote     783    0      212     0    995      2,000         0        3
      hq           0    0        0    15     15      2,000         0        0

    Everything is synced.
    Both ends have the same records.

    """
  expect_report(input, expected)
}

test "a kept change is dropped when a later urgent change needs its replacement" with scenarios {
  input = """
    08:00 remote set fault 80 urgent
    08:00 remote set fault 500
    08:00 remote set alarm 60 urgent needs fault
    """
  expected = """
    Day 1
      08:00  remote writes fault@1 (urgent, 80 bytes)
      08:00  remote writes fault@2 (routine, 500 bytes)
      08:00  remote writes alarm@1 (urgent, 60 bytes)
      08:00  remote drops fault@1, replaced by fault@2
      08:05  hq gets fault@2
      08:07  hq gets alarm@1
              urgent  old  routine  acks  spent  allowance  (retries  probes)
      remote     591    0        0     0    591      2,000         0        3
      hq           0    0        0    11     11      2,000         0        0

    Everything is synced.
    Both ends have the same records.

    """
  expect_report(input, expected)
}

test "an urgent change is dropped for a longer one that's urgent too" with scenarios {
  input = """
    08:00 remote set fault 80 urgent
    08:00 remote set fault 500 urgent
    """
  expected = """
    Day 1
      08:00  remote writes fault@1 (urgent, 80 bytes)
      08:00  remote writes fault@2 (urgent, 500 bytes)
      08:00  remote drops fault@1, replaced by fault@2
      08:05  hq gets fault@2
              urgent  old  routine  acks  spent  allowance  (retries  probes)
      remote     519    0        0     0    519      2,000         0        3
      hq           0    0        0     9      9      2,000         0        0

    Everything is synced.
    Both ends have the same records.

    """
  expect_report(input, expected)
}

test "an express share that doesn't fit is a mistake in the scenario" with scenarios {
  input = "old-share 50%\nexpress-share 41%\n08:00 remote set alarm 60 urgent\n"
  stderr = "bytesync: line 2: old-share, ack-share and express-share add up to more than 100%\n"
  with_tool(() => {
    expect run_command("-", input: input) == CommandResult { exit_code: 1, stderr }
  })
}

test "any express share has a column, even if it rounds down to nothing" with scenarios {
  expected = """
    Day 1
              express  urgent  old  routine  acks  spent  allowance  (retries  probes)
      remote        0       0    0        0     0      0         99         0        0
      hq            0       0    0        0     0      0      2,000         0        0

    Everything is synced.
    Both ends have the same records.

    """
  expect_report("express-share 1%\nallowance remote 99", expected)
}

test "unsynced express work is marked, and listed first" with scenarios {
  input = """
    express-share 20%
    allowance remote 0
    08:00 remote set note 10
    08:00 remote set photo 900 urgent
    09:00 remote set part 40
    09:00 remote set order 60 urgent needs part
    """
  expected = """
      unsynced at remote, 1,044 bytes: part@1 (express), order@1 (express), photo@1 (urgent), note@1

    Still unsynced
      remote  part@1   express (lent)  48 of 48 bytes left    waiting since day 1, 09:00
      remote  order@1  express         69 of 69 bytes left    waiting since day 1, 09:00
      remote  photo@1  urgent          909 of 909 bytes left  waiting since day 1, 08:00
      remote  note@1   routine         18 of 18 bytes left    waiting since day 1, 08:00
    The records differ.

    """
  with_tool(() => {
    expect run_command("-", input: input).stdout.ends_with(expected)
  })
}

test "an alarm passes a long change, and a ticket is express once its photo is acknowledged"
    with scenarios {
  input = """
    express-share 20%
    days 2
    08:00 remote set photo 3000
    08:00 remote set ticket 150 urgent needs photo
    10:00 remote set alarm 60 urgent
    """
  expected = """
    Day 1
      08:00  remote writes photo@1 (routine, 3,000 bytes)
      08:00  remote writes ticket@1 (urgent, 150 bytes)
      10:00  remote writes alarm@1 (urgent, 60 bytes)
      10:03  hq gets alarm@1
              express  urgent  old  routine  acks  spent  allowance  (retries  probes)
      remote       75   1,725    0        0     0  1,800      2,000         0        9
      hq            0       0    0        0    36     36      2,000         0        0
      unsynced at remote, 1,473 bytes: photo@1 (urgent), ticket@1 (urgent)

    Day 2
      00:09  hq gets photo@1
      00:11  hq gets ticket@1
              express  urgent  old  routine  acks  spent  allowance  (retries  probes)
      remote      163   1,332    0        0     0  1,495      2,000         0        3
      hq            0       0    0        0    20     20      2,000         0        0

    Everything is synced.
    Both ends have the same records.

    """
  expect_report(input, expected)
}

test "express work cuts in between pieces, with its prerequisite first" with scenarios {
  input = """
    express-share 20%
    08:00 hq set manual 800 urgent
    08:03 hq set part 40
    08:03 hq set order 60 urgent needs part
    """
  expected = """
    Day 1
      08:00  hq writes manual@1 (urgent, 800 bytes)
      08:00    hq sends 3 bytes: how much of manual@1 do you have?
      08:01    remote sends 3 bytes: I have manual@1 up to 0
      08:02    hq sends 340 bytes: manual@1 from 0 to 337
      08:03    remote sends 4 bytes: I have manual@1 up to 337
      08:03  hq writes part@1 (routine, 40 bytes)
      08:03  hq writes order@1 (urgent, 60 bytes)
      08:04    hq sends 51 bytes: part@1 from 0 to 48
      08:05  remote gets part@1
      08:05    remote sends 2 bytes: I have applied part@1
      08:06    hq sends 72 bytes: order@1 from 0 to 69
      08:07  remote gets order@1
      08:07    remote sends 2 bytes: I have applied order@1
      08:08    hq sends 340 bytes: manual@1 from 337 to 673
      08:09    remote sends 4 bytes: I have manual@1 up to 673
      08:10    hq sends 141 bytes: manual@1 from 673 to 810
      08:11  remote gets manual@1
      08:11    remote sends 2 bytes: I have applied manual@1
              express  urgent  old  routine  acks  spent  allowance  (retries  probes)
      remote        0       0    0        0    17     17      2,000         0        0
      hq          123     824    0        0     0    947      2,000         0        3

    Everything is synced.
    Both ends have the same records.

    """
  expect_report(input, expected, "--show frames")
}

test "a change is express up to exactly express-size, with what it needs" with scenarios {
  input = """
    express-share 20%
    23:59 remote set mast 92
    23:59 remote set fault 192 urgent needs mast
    23:59 remote set fuel 92
    23:59 remote set alarm 191 urgent needs fuel
    23:59 remote set note 10
    """
  expected = """
    Day 1
      23:59  remote writes mast@1 (routine, 92 bytes)
      23:59  remote writes fault@1 (urgent, 192 bytes)
      23:59  remote writes fuel@1 (routine, 92 bytes)
      23:59  remote writes alarm@1 (urgent, 191 bytes)
      23:59  remote writes note@1 (routine, 10 bytes)
              express  urgent  old  routine  acks  spent  allowance  (retries  probes)
      remote        3       0    0        0     0      3      2,000         0        3
      hq            0       0    0        0     0      0      2,000         0        0
      unsynced at remote, 619 bytes: fuel@1 (express), alarm@1 (express), mast@1 (urgent), fault@1 (urgent), note@1

    Still unsynced
      remote  fuel@1   express (lent)  100 of 100 bytes left  waiting since day 1, 23:59
      remote  alarm@1  express         200 of 200 bytes left  waiting since day 1, 23:59
      remote  mast@1   urgent (lent)   100 of 100 bytes left  waiting since day 1, 23:59
      remote  fault@1  urgent          201 of 201 bytes left  waiting since day 1, 23:59
      remote  note@1   routine         18 of 18 bytes left    waiting since day 1, 23:59
    The records differ.

    """
  expect_report(input, expected)
}

test "the express share runs out in the middle of a change, which resumes the next day"
    with scenarios {
  input = """
    express-share 20%
    days 2
    08:00 remote set photo 5000 urgent
    09:00 remote set a 150 urgent
    09:00 remote set b 150 urgent
    09:00 remote set c 150 urgent
    """
  expected = """
    Day 1
      08:00  remote writes photo@1 (urgent, 5,000 bytes)
      09:00  remote writes a@1 (urgent, 150 bytes)
      09:00  remote writes b@1 (urgent, 150 bytes)
      09:00  remote writes c@1 (urgent, 150 bytes)
      09:03  hq gets a@1
      09:05  hq gets b@1
              express  urgent  old  routine  acks  spent  allowance  (retries  probes)
      remote      400   1,400    0        0     0  1,800      2,000         0        6
      hq            0       0    0        0    33     33      2,000         0        0
      unsynced at remote, 3,708 bytes: c@1 (express), photo@1 (urgent)

    Day 2
      00:03  hq gets c@1
              express  urgent  old  routine  acks  spent  allowance  (retries  probes)
      remote       83   1,717    0        0     0  1,800      2,000         0        6
      hq            0       0    0        0    33     33      2,000         0        0
      unsynced at remote, 1,941 bytes: photo@1 (urgent)

    Still unsynced
      remote  photo@1  urgent  1,941 of 5,009 bytes left  waiting since day 1, 08:00
    The records differ.

    """
  expect_report(input, expected)
}

test "the express share overlaps the standby share, and leaves old work's alone" with scenarios {
  input = """
    express-share 20%
    old-after 1
    08:00 remote set stock 9000
    20:00 remote set alarm 60 urgent
    day 2
    08:00 remote set photo 3000 urgent
    20:00 remote set fault 100 urgent
    """
  expected = """
    Day 1
      08:00  remote writes stock@1 (routine, 9,000 bytes)
      20:00  remote writes alarm@1 (urgent, 60 bytes)
      20:03  hq gets alarm@1
              express  urgent  old  routine  acks  spent  allowance  (retries  probes)
      remote       75       0    0    1,725     0  1,800      2,000         0       12
      hq            0       0    0        0    40     40      2,000         0        0
      unsynced at remote, 7,316 bytes: stock@1

    Day 2
      08:00  remote writes photo@1 (urgent, 3,000 bytes)
      20:00  remote writes fault@1 (urgent, 100 bytes)
      20:03  hq gets fault@1
              express  urgent    old  routine  acks  spent  allowance  (retries  probes)
      remote      115     685  1,000        0     0  1,800      2,000         0       12
      hq            0       0      0        0    40     40      2,000         0        0
      unsynced at remote, 8,672 bytes: photo@1 (urgent), stock@1

    Still unsynced
      remote  photo@1  urgent   2,341 of 3,009 bytes left  waiting since day 2, 08:00
      remote  stock@1  routine  6,331 of 9,009 bytes left  waiting since day 1, 08:00
    The records differ.

    """
  expect_report(input, expected)
}

test "express work goes on as urgent work, and has no bytes of its own from express-until"
    with scenarios {
  input = """
    express-share 5%
    express-size 500
    express-until 12:00
    08:00 remote set fault 400 urgent
    08:00 hq set manual 3000 urgent
    13:00 hq set order 20 urgent
    """
  expected = """
    Day 1
      08:00  remote writes fault@1 (urgent, 400 bytes)
      08:00  hq writes manual@1 (urgent, 3,000 bytes)
      08:05  hq gets fault@1
      13:00  hq writes order@1 (urgent, 20 bytes)
              express  urgent  old  routine  acks  spent  allowance  (retries  probes)
      remote      100     318    0        0    31    449      2,000         0        3
      hq            0   1,800    0        0     8  1,808      2,000         0        6
      unsynced at hq, 1,268 bytes: order@1 (express), manual@1 (urgent)

    Still unsynced
      hq  order@1   express  29 of 29 bytes left        waiting since day 1, 13:00
      hq  manual@1  urgent   1,239 of 3,010 bytes left  waiting since day 1, 08:00
    The records differ.

    """
  expect_report(input, expected)
}

test "an express change is dropped only for a replacement that's express too" with scenarios {
  input = """
    express-share 20%
    08:00 remote set fault 80 urgent
    08:00 remote set fault 90 urgent
    08:00 remote set fault 5000 urgent
    """
  expected = """
    Day 1
      08:00  remote writes fault@1 (urgent, 80 bytes)
      08:00  remote writes fault@2 (urgent, 90 bytes)
      08:00  remote drops fault@1, replaced by fault@2
      08:00  remote writes fault@3 (urgent, 5,000 bytes)
      08:03  hq gets fault@2
              express  urgent  old  routine  acks  spent  allowance  (retries  probes)
      remote      105   1,695    0        0     0  1,800      2,000         0        6
      hq            0       0    0        0    33     33      2,000         0        0
      unsynced at remote, 3,340 bytes: fault@3 (urgent)

    Still unsynced
      remote  fault@3  urgent  3,340 of 5,009 bytes left  waiting since day 1, 08:00
    The records differ.

    """
  expect_report(input, expected)
}

test "a long change with an unanswered piece gives way to an express replacement" with scenarios {
  input = """
    express-share 20%
    08:00 remote set fault 5000 urgent
    08:03 outage 10m
    08:09 remote set fault 60 urgent
    """
  expected = """
    Day 1
      08:00  remote writes fault@1 (urgent, 5,000 bytes)
      08:03  the link goes down for 10m
      08:09  remote writes fault@2 (urgent, 60 bytes)
      08:09  remote drops fault@1, replaced by fault@2
      08:29  hq gets fault@2
              express  urgent  old  routine  acks  spent  allowance  (retries  probes)
      remote       78     346    0        0     0    424      2,000         0       12
      hq            0       0    0        0     8      8      2,000         0        0

    Everything is synced.
    Both ends have the same records.

    """
  expect_report(input, expected)
}

test "five held saves cost no more than the last one" with scenarios {
  input = """
    08:00 remote set notes 300 hold 2h
    08:40 remote set notes 300 hold 2h
    09:30 remote set notes 300 hold 2h
    10:15 remote set notes 300 hold 2h
    11:00 remote set notes 300 hold 2h
    """
  expected = """
    Day 1
      08:00  remote writes notes@1 (routine, 300 bytes, held for 2h)
      08:40  remote writes notes@2 (routine, 300 bytes, held for 2h)
      08:40  remote drops notes@1, replaced by notes@2
      09:30  remote writes notes@3 (routine, 300 bytes, held for 2h)
      09:30  remote drops notes@2, replaced by notes@3
      10:15  remote writes notes@4 (routine, 300 bytes, held for 2h)
      10:15  remote drops notes@3, replaced by notes@4
      11:00  remote writes notes@5 (routine, 300 bytes, held for 2h)
      11:00  remote drops notes@4, replaced by notes@5
      13:03  hq gets notes@5
              urgent  old  routine  acks  spent  allowance  (retries  probes)
      remote       0    0      315     0    315      2,000         0        3
      hq           0    0        0     5      5      2,000         0        0

    Everything is synced.
    Both ends have the same records.

    """
  expect_report(input, expected)
}

test "what depends on a held change waits for it, and other work goes past" with scenarios {
  input = """
    08:00 remote set mast 200 hold 4h
    08:10 remote add mast 40
    08:20 remote set plan 100 needs mast@1
    08:30 remote set stock 100
    09:00 remote set fault 80 urgent
    09:30 hq set order 100 hold 0m
    20:00 hq set rota 150 hold 1d
    """
  expected = """
    Day 1
      08:00  remote writes mast@1 (routine, 200 bytes, held for 4h)
      08:10  remote writes mast@2 (routine, 40 bytes)
      08:20  remote writes plan@1 (routine, 100 bytes)
      08:30  remote writes stock@1 (routine, 100 bytes)
      08:33  hq gets stock@1
      09:00  remote writes fault@1 (urgent, 80 bytes)
      09:03  hq gets fault@1
      09:30  hq writes order@1 (routine, 100 bytes)
      09:33  remote gets order@1
      12:03  hq gets mast@1
      12:05  hq gets mast@2
      12:07  hq gets plan@1
      20:00  hq writes rota@1 (routine, 150 bytes, held for 24h)
              urgent  old  routine  acks  spent  allowance  (retries  probes)
      remote      95    0      491     5    591      2,000         0        9
      hq           0    0      115    19    134      2,000         0        3
      unsynced at hq, 158 bytes: rota@1

    Still unsynced
      hq  rota@1  routine  158 of 158 bytes left  waiting since day 1, 20:00
    The records differ.

    """
  expect_report(input, expected)
}

test "a replacement has its own hold, or none" with scenarios {
  input = """
    08:00 remote set notes 300 hold 8h
    08:05 remote set stock 100 hold 8h
    09:00 remote set notes 320
    09:30 remote set stock 120 hold 90m
    """
  expected = """
    Day 1
      08:00  remote writes notes@1 (routine, 300 bytes, held for 8h)
      08:05  remote writes stock@1 (routine, 100 bytes, held for 8h)
      09:00  remote writes notes@2 (routine, 320 bytes)
      09:00  remote drops notes@1, replaced by notes@2
      09:03  hq gets notes@2
      09:30  remote writes stock@2 (routine, 120 bytes, held for 90m)
      09:30  remote drops stock@1, replaced by stock@2
      11:03  hq gets stock@2
              urgent  old  routine  acks  spent  allowance  (retries  probes)
      remote       0    0      470     0    470      2,000         0        6
      hq           0    0        0    10     10      2,000         0        0

    Everything is synced.
    Both ends have the same records.

    """
  expect_report(input, expected)
}

test "a held note that's rewritten every day arrives as old work" with scenarios {
  input = """
    old-after 2
    day 1
    16:00 remote set notes 300 hold 2d
    day 2
    16:00 remote set notes 310 hold 2d
    17:00 remote set stock 100 hold 2d
    day 3
    16:00 remote set notes 320 hold 2d
    """
  expected = """
    Day 1
      16:00  remote writes notes@1 (routine, 300 bytes, held for 48h)
              urgent  old  routine  acks  spent  allowance  (retries  probes)
      remote       0    0        0     0      0      2,000         0        0
      hq           0    0        0     0      0      2,000         0        0
      unsynced at remote, 309 bytes: notes@1

    Day 2
      16:00  remote writes notes@2 (routine, 310 bytes, held for 48h)
      16:00  remote drops notes@1, replaced by notes@2
      17:00  remote writes stock@1 (routine, 100 bytes, held for 48h)
              urgent  old  routine  acks  spent  allowance  (retries  probes)
      remote       0    0        0     0      0      2,000         0        0
      hq           0    0        0     0      0      2,000         0        0
      unsynced at remote, 428 bytes: notes@2, stock@1

    Day 3
      00:03  hq gets notes@2
      16:00  remote writes notes@3 (routine, 320 bytes, held for 48h)
              urgent  old  routine  acks  spent  allowance  (retries  probes)
      remote       0  325        0     0    325      2,000         0        3
      hq           0    0        0     5      5      2,000         0        0
      unsynced at remote, 438 bytes: stock@1, notes@3

    Still unsynced
      remote  stock@1  routine  109 of 109 bytes left  waiting since day 2, 17:00
      remote  notes@3  routine  329 of 329 bytes left  waiting since day 3, 16:00
    The records differ.

    """
  expect_report(input, expected)
}

test "a hold runs through a crash, from when the change is written" with scenarios {
  input = """
    08:00 remote set mast 100 hold 3h
    09:00 crash remote 1h
    09:30 remote set plan 100 hold 2h needs mast
    """
  expected = """
    Day 1
      08:00  remote writes mast@1 (routine, 100 bytes, held for 3h)
      09:00  remote crashes, and is down for 1h
      09:30  remote can't write plan@1 yet
      10:00  remote writes plan@1 (routine, 100 bytes, held for 2h)
      11:03  hq gets mast@1
      12:03  hq gets plan@1
              urgent  old  routine  acks  spent  allowance  (retries  probes)
      remote       0    0      228     0    228      2,000         0        6
      hq           0    0        0    10     10      2,000         0        0

    Everything is synced.
    Both ends have the same records.

    """
  expect_report(input, expected)
}

test "when its hold is over, a change cuts in between a later one's pieces" with scenarios {
  input = """
    allowance remote 4000
    08:00 remote set notes 100 hold 10m
    08:05 remote set manual 1200
    """
  expected = """
    Day 1
      08:00  remote writes notes@1 (routine, 100 bytes, held for 10m)
      08:05  remote writes manual@1 (routine, 1,200 bytes)
      08:05    remote sends 3 bytes: how much of manual@1 do you have?
      08:06    hq sends 3 bytes: I have manual@1 up to 0
      08:07    remote sends 340 bytes: manual@1 from 0 to 337
      08:08    hq sends 4 bytes: I have manual@1 up to 337
      08:09    remote sends 340 bytes: manual@1 from 337 to 673
      08:10    hq sends 4 bytes: I have manual@1 up to 673
      08:11    remote sends 112 bytes: notes@1 from 0 to 109
      08:12  hq gets notes@1
      08:12    hq sends 2 bytes: I have applied notes@1
      08:13    remote sends 340 bytes: manual@1 from 673 to 1009
      08:14    hq sends 4 bytes: I have manual@1 up to 1009
      08:15    remote sends 205 bytes: manual@1 from 1009 to 1210
      08:16  hq gets manual@1
      08:16    hq sends 2 bytes: I have applied manual@1
              urgent  old  routine  acks  spent  allowance  (retries  probes)
      remote       0    0    1,340     0  1,340      4,000         0        3
      hq           0    0        0    19     19      2,000         0        0

    Everything is synced.
    Both ends have the same records.

    """
  expect_report(input, expected, "--show frames")
}

test "an urgent change with a hold is a mistake in the scenario" with scenarios {
  input = "08:00 remote set notes 300 hold 4h\n09:00 remote set fault 80 urgent hold 1h\n"
  stderr = "bytesync: line 2: a change can't be both urgent and held\n"
  with_tool(() => {
    expect run_command("-", input: input) == CommandResult { exit_code: 1, stderr }
  })
}

test "an urgent ticket that's rewritten daily with its notes keeps arriving" with scenarios {
  input = """
    day 1
    09:00 remote set notes 2500
    09:05 remote set fault 100 urgent needs notes
    day 2
    09:00 remote set notes 2500
    09:05 remote set fault 100 urgent needs notes
    day 3
    09:00 remote set notes 2500
    09:05 remote set fault 100 urgent needs notes
    day 4
    09:00 remote set notes 2500
    09:05 remote set fault 100 urgent needs notes
    day 5
    08:00 remote set alarm 20 urgent
    09:00 remote set notes 2500
    09:05 remote set fault 100 urgent needs notes
    day 6
    09:00 remote set notes 2500
    09:05 remote set fault 100 urgent needs notes
    """
  expected = """
    Day 1
      09:00  remote writes notes@1 (routine, 2,500 bytes)
      09:05  remote writes fault@1 (urgent, 100 bytes)
              urgent  old  routine  acks  spent  allowance  (retries  probes)
      remote   1,117    0      683     0  1,800      2,000         0        3
      hq           0    0        0    27     27      2,000         0        0
      unsynced at remote, 844 bytes: notes@1 (urgent), fault@1 (urgent)

    Day 2
      00:07  hq gets notes@1
      00:09  hq gets fault@1
      09:00  remote writes notes@2 (routine, 2,500 bytes)
      09:05  remote writes fault@2 (urgent, 100 bytes)
              urgent  old  routine  acks  spent  allowance  (retries  probes)
      remote   1,662    0      138     0  1,800      2,000         0        6
      hq           0    0        0    35     35      2,000         0        0
      unsynced at remote, 1,698 bytes: notes@2 (urgent), fault@2 (urgent)

    Day 3
      00:11  hq gets notes@2
      00:13  hq gets fault@2
      09:00  remote writes notes@3 (routine, 2,500 bytes)
      09:05  remote writes fault@3 (urgent, 100 bytes)
              urgent  old  routine  acks  spent  allowance  (retries  probes)
      remote   1,800    0        0     0  1,800      2,000         0        6
      hq           0    0        0    30     30      2,000         0        0
      unsynced at remote, 2,548 bytes: notes@3 (urgent), fault@3 (urgent)

    Day 4
      09:00  remote writes notes@4 (routine, 2,500 bytes)
      09:05  remote writes fault@4 (urgent, 100 bytes)
              urgent  old  routine  acks  spent  allowance  (retries  probes)
      remote   1,800    0        0     0  1,800      2,000         0        3
      hq           0    0        0    27     27      2,000         0        0
      unsynced at remote, 3,392 bytes: notes@3 (urgent), fault@3 (urgent), notes@4 (urgent), fault@4 (urgent)

    Day 5
      00:05  hq gets notes@3
      00:07  hq gets fault@3
      08:00  remote writes alarm@1 (urgent, 20 bytes)
      09:00  remote writes notes@5 (routine, 2,500 bytes)
      09:05  remote writes fault@5 (urgent, 100 bytes)
              urgent  old  routine  acks  spent  allowance  (retries  probes)
      remote   1,800    0        0     0  1,800      2,000         0        3
      hq           0    0        0    24     24      2,000         0        0
      unsynced at remote, 4,264 bytes: notes@4 (urgent), fault@4 (urgent), alarm@1 (urgent), notes@5 (urgent), fault@5 (urgent)

    Day 6
      00:13  hq gets notes@4
      00:15  hq gets fault@4
      00:17  hq gets alarm@1
      09:00  remote writes notes@6 (routine, 2,500 bytes)
      09:05  remote writes fault@6 (urgent, 100 bytes)
              urgent  old  routine  acks  spent  allowance  (retries  probes)
      remote   1,665  135        0     0  1,800      2,000         0        3
      hq           0    0        0    33     33      2,000         0        0
      unsynced at remote, 5,118 bytes: notes@5 (urgent), fault@5 (urgent), notes@6 (urgent), fault@6 (urgent)

    Still unsynced
      remote  notes@5  urgent (lent)  2,391 of 2,509 bytes left  waiting since day 5, 09:00
      remote  fault@5  urgent         109 of 109 bytes left      waiting since day 5, 09:05
      remote  notes@6  urgent (lent)  2,509 of 2,509 bytes left  waiting since day 6, 09:00
      remote  fault@6  urgent         109 of 109 bytes left      waiting since day 6, 09:05
    The records differ.

    """
  expect_report(input, expected)
}

test "a routine ticket that's rewritten daily with its notes keeps arriving" with scenarios {
  input = """
    day 1
    09:00 remote set notes 2500
    09:05 remote set fault 100 needs notes
    day 2
    09:00 remote set notes 2500
    09:05 remote set fault 100 needs notes
    day 3
    08:00 remote set timesheet 20
    09:00 remote set notes 2500
    09:05 remote set fault 100 needs notes
    day 4
    09:00 remote set notes 2500
    09:05 remote set fault 100 needs notes
    day 5
    09:00 remote set notes 2500
    09:05 remote set fault 100 needs notes
    day 6
    09:00 remote set notes 2500
    09:05 remote set fault 100 needs notes
    """
  expected = """
    Day 1
      09:00  remote writes notes@1 (routine, 2,500 bytes)
      09:05  remote writes fault@1 (routine, 100 bytes)
              urgent  old  routine  acks  spent  allowance  (retries  probes)
      remote       0    0    1,800     0  1,800      2,000         0        6
      hq           0    0        0    31     31      2,000         0        0
      unsynced at remote, 847 bytes: notes@1, fault@1

    Day 2
      00:07  hq gets notes@1
      00:09  hq gets fault@1
      09:00  remote writes notes@2 (routine, 2,500 bytes)
      09:05  remote writes fault@2 (routine, 100 bytes)
              urgent  old  routine  acks  spent  allowance  (retries  probes)
      remote       0    0    1,800     0  1,800      2,000         0        9
      hq           0    0        0    39     39      2,000         0        0
      unsynced at remote, 1,704 bytes: notes@2, fault@2

    Day 3
      08:00  remote writes timesheet@1 (routine, 20 bytes)
      09:00  remote writes notes@3 (routine, 2,500 bytes)
      09:05  remote writes fault@3 (routine, 100 bytes)
      09:05  remote drops fault@2, replaced by fault@3
      18:05  hq gets notes@2
              urgent  old  routine  acks  spent  allowance  (retries  probes)
      remote       0    0    1,800     0  1,800      2,000         0        6
      hq           0    0        0    30     30      2,000         0        0
      unsynced at remote, 2,475 bytes: fault@3, timesheet@1, notes@3

    Day 4
      09:00  remote writes notes@4 (routine, 2,500 bytes)
      09:05  remote writes fault@4 (routine, 100 bytes)
              urgent    old  routine  acks  spent  allowance  (retries  probes)
      remote       0  1,800        0     0  1,800      2,000         0        6
      hq           0      0        0    32     32      2,000         0        0
      unsynced at remote, 3,323 bytes: fault@3, timesheet@1, notes@3, notes@4, fault@4

    Day 5
      00:05  hq gets notes@3
      00:07  hq gets fault@3
      00:09  hq gets timesheet@1
      09:00  remote writes notes@5 (routine, 2,500 bytes)
      09:05  remote writes fault@5 (routine, 100 bytes)
      09:05  remote drops fault@4, replaced by fault@5
              urgent  old  routine  acks  spent  allowance  (retries  probes)
      remote       0  722    1,078     0  1,800      2,000         0        6
      hq           0    0        0    34     34      2,000         0        0
      unsynced at remote, 4,067 bytes: notes@4, fault@5, notes@5

    Day 6
      09:00  remote writes notes@6 (routine, 2,500 bytes)
      09:05  remote writes fault@6 (routine, 100 bytes)
      09:05  remote drops fault@5, replaced by fault@6
      09:05  remote drops notes@5, replaced by notes@6
      18:05  hq gets notes@4
              urgent    old  routine  acks  spent  allowance  (retries  probes)
      remote       0  1,800        0     0  1,800      2,000         0        6
      hq           0      0        0    30     30      2,000         0        0
      unsynced at remote, 2,296 bytes: fault@6, notes@6

    Still unsynced
      remote  fault@6  routine  109 of 109 bytes left      waiting since day 4, 09:05
      remote  notes@6  routine  2,187 of 2,509 bytes left  waiting since day 5, 09:00
    The records differ.

    """
  expect_report(input, expected)
}

test "a note that's saved at two sizes each day keeps arriving" with scenarios {
  input = """
    day 1
    09:00 remote set notes 2000
    17:00 remote set notes 5000
    day 2
    09:00 remote set notes 2000
    17:00 remote set notes 5000
    day 3
    08:00 remote set timesheet 20
    09:00 remote set notes 2000
    17:00 remote set notes 5000
    day 4
    09:00 remote set notes 2000
    17:00 remote set notes 5000
    day 5
    09:00 remote set notes 2000
    17:00 remote set notes 5000
    """
  expected = """
    Day 1
      09:00  remote writes notes@1 (routine, 2,000 bytes)
      17:00  remote writes notes@2 (routine, 5,000 bytes)
              urgent  old  routine  acks  spent  allowance  (retries  probes)
      remote       0    0    1,800     0  1,800      2,000         0        6
      hq           0    0        0    31     31      2,000         0        0
      unsynced at remote, 5,247 bytes: notes@1, notes@2

    Day 2
      00:03  hq gets notes@1
      09:00  remote writes notes@3 (routine, 2,000 bytes)
      09:00  remote drops notes@2, replaced by notes@3
      17:00  remote writes notes@4 (routine, 5,000 bytes)
              urgent  old  routine  acks  spent  allowance  (retries  probes)
      remote       0    0    1,800     0  1,800      2,000         0        6
      hq           0    0        0    33     33      2,000         0        0
      unsynced at remote, 6,232 bytes: notes@3, notes@4

    Day 3
      08:00  remote writes timesheet@1 (routine, 20 bytes)
      09:00  remote writes notes@5 (routine, 2,000 bytes)
      09:00  remote drops notes@4, replaced by notes@5
      17:00  remote writes notes@6 (routine, 5,000 bytes)
      17:00  remote drops notes@5, replaced by notes@6
      18:03  hq gets notes@3
              urgent    old  routine  acks  spent  allowance  (retries  probes)
      remote       0  1,245      555     0  1,800      2,000         0        6
      hq           0      0        0    30     30      2,000         0        0
      unsynced at remote, 4,494 bytes: notes@6, timesheet@1

    Day 4
      09:00  remote writes notes@7 (routine, 2,000 bytes)
      09:00  remote drops notes@6, replaced by notes@7
      17:00  remote writes notes@8 (routine, 5,000 bytes)
              urgent    old  routine  acks  spent  allowance  (retries  probes)
      remote       0  1,800        0     0  1,800      2,000         0        6
      hq           0      0        0    31     31      2,000         0        0
      unsynced at remote, 6,265 bytes: notes@7, timesheet@1, notes@8

    Day 5
      09:00  remote writes notes@9 (routine, 2,000 bytes)
      09:00  remote drops notes@8, replaced by notes@9
      17:00  remote writes notes@10 (routine, 5,000 bytes)
      17:00  remote drops notes@9, replaced by notes@10
      18:03  hq gets notes@7
      18:05  hq gets timesheet@1
              urgent    old  routine  acks  spent  allowance  (retries  probes)
      remote       0  1,281      519     0  1,800      2,000         0        6
      hq           0      0        0    32     32      2,000         0        0
      unsynced at remote, 4,497 bytes: notes@10

    Still unsynced
      remote  notes@10  routine  4,497 of 5,009 bytes left  waiting since day 4, 17:00
    The records differ.

    """
  expect_report(input, expected)
}

test "a started change is dropped on a tie, and its replacement stays started in a crash"
    with scenarios {
  input = """
    days 2
    08:00 remote set notes 2500
    08:00 remote set fault 100 urgent needs notes
    12:00 remote set fault 100 urgent needs notes
    12:30 crash remote 10m
    13:00 remote set fault 101 urgent needs notes
    """
  expected = """
    Day 1
      08:00  remote writes notes@1 (routine, 2,500 bytes)
      08:00  remote writes fault@1 (urgent, 100 bytes)
      12:00  remote writes fault@2 (urgent, 100 bytes)
      12:00  remote drops fault@1, replaced by fault@2
      12:30  remote crashes, and is down for 10m
      13:00  remote writes fault@3 (urgent, 101 bytes)
              urgent  old  routine  acks  spent  allowance  (retries  probes)
      remote   1,800    0        0     0  1,800      2,000         0        3
      hq           0    0        0    27     27      2,000         0        0
      unsynced at remote, 954 bytes: notes@1 (urgent), fault@2 (urgent), fault@3 (urgent)

    Day 2
      00:07  hq gets notes@1
      00:09  hq gets fault@2
      00:11  hq gets fault@3
              urgent  old  routine  acks  spent  allowance  (retries  probes)
      remote     975    0        0     0    975      2,000         0        3
      hq           0    0        0    18     18      2,000         0        0

    Everything is synced.
    Both ends have the same records.

    """
  expect_report(input, expected)
}

test "a started change gives way to an urgent one, and one that isn't started to any"
    with scenarios {
  input = """
    days 2
    08:00 remote set photo 1500
    08:00 remote set notes 300
    09:00 remote set notes 400
    10:00 remote set photo 1600 urgent
    """
  expected = """
    Day 1
      08:00  remote writes photo@1 (routine, 1,500 bytes)
      08:00  remote writes notes@1 (routine, 300 bytes)
      09:00  remote writes notes@2 (routine, 400 bytes)
      09:00  remote drops notes@1, replaced by notes@2
      10:00  remote writes photo@2 (urgent, 1,600 bytes)
      10:00  remote drops photo@1, replaced by photo@2
              urgent  old  routine  acks  spent  allowance  (retries  probes)
      remote     800    0    1,000     0  1,800      2,000         0        6
      hq           0    0        0    30     30      2,000         0        0
      unsynced at remote, 1,232 bytes: photo@2 (urgent), notes@2

    Day 2
      00:07  hq gets photo@2
      18:03  hq gets notes@2
              urgent  old  routine  acks  spent  allowance  (retries  probes)
      remote     838    0      419     0  1,257      2,000         0        6
      hq           0    0        0    24     24      2,000         0        0

    Everything is synced.
    Both ends have the same records.

    """
  expect_report(input, expected)
}

test "a stale change is dropped when an acknowledgment makes its replacement express"
    with scenarios {
  input = """
    express-share 30%
    08:00 remote set fault 5000 urgent
    08:03 outage 1m
    08:03 remote set mast 250
    08:03 remote set fault 80 urgent needs mast
    08:03 remote set alarm 10 urgent needs mast
    """
  expected = """
    Day 1
      08:00  remote writes fault@1 (urgent, 5,000 bytes)
      08:03  the link goes down for 1m
      08:03  remote writes mast@1 (routine, 250 bytes)
      08:03  remote writes fault@2 (urgent, 80 bytes)
      08:03  remote writes alarm@1 (urgent, 10 bytes)
      08:09  hq gets mast@1
      08:10  remote drops fault@1, replaced by fault@2
      08:11  hq gets fault@2
      08:13  hq gets alarm@1
              express  urgent  old  routine  acks  spent  allowance  (retries  probes)
      remote      378     343    0        0     0    721      2,000         0        6
      hq            0       0    0        0    12     12      2,000         0        0

    Everything is synced.
    Both ends have the same records.

    """
  expect_report(input, expected)
}

test "an edit is written once a replacement of what it needs from the other end is here"
    with scenarios {
  input = """
    08:00 remote set survey 10000
    08:00 remote set plan 200 needs survey
    08:01 remote set order 50 needs plan
    09:00 hq set approval 40 urgent needs plan
    10:00 remote set plan 60 urgent
    """
  expected = """
    Day 1
      08:00  remote writes survey@1 (routine, 10,000 bytes)
      08:00  remote writes plan@1 (routine, 200 bytes)
      08:01  remote writes order@1 (routine, 50 bytes)
      09:00  hq can't write approval@1 yet
      10:00  remote writes plan@2 (urgent, 60 bytes)
      10:03  hq gets plan@2
      10:03  hq writes approval@1 (urgent, 40 bytes)
      10:06  remote gets approval@1
              urgent  old  routine  acks  spent  allowance  (retries  probes)
      remote      74    0    1,726     5  1,805      2,000         0        9
      hq          58    0        0    36     94      2,000         0        3
      unsynced at remote, 8,580 bytes: survey@1, plan@1, order@1

    Still unsynced
      remote  survey@1  routine  8,313 of 10,010 bytes left  waiting since day 1, 08:00
      remote  plan@1    routine  208 of 208 bytes left       waiting since day 1, 08:00
      remote  order@1   routine  59 of 59 bytes left         waiting since day 1, 08:01
    The records differ.

    """
  expect_report(input, expected)
}
