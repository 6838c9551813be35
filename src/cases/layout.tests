// What the report shows, and how it's laid out.
import server/scenarios { CommandResult, run_command }
import /src/main { expect_report, with_tool }

test "a day's events and spending, and what's left" with scenarios {
  input = """
    allowance remote 500
    08:00 remote set stock 20
    08:00 remote set stock 30
    08:00 remote set mast 600
    08:00 remote set fault 50 urgent needs mast
    09:00 hq add fault 10 needs fault
    """
  expected = """
    Day 1
      08:00  remote writes stock@1 (routine, 20 bytes)
      08:00  remote writes stock@2 (routine, 30 bytes)
      08:00  remote drops stock@1, replaced by stock@2
      08:00  remote writes mast@1 (routine, 600 bytes)
      08:00  remote writes fault@1 (urgent, 50 bytes)
      09:00  hq can't write fault@2 yet
              urgent  old  routine  acks  spent  allowance  (retries  probes)
      remote     450    0        0     0    450        500         0        3
      hq           0    0        0    11     11      2,000         0        0
      unsynced at remote, 266 bytes: mast@1 (urgent), fault@1 (urgent), stock@2

    Still unsynced
      remote  mast@1   urgent (lent)  168 of 608 bytes left  waiting since day 1, 08:00
      remote  fault@1  urgent         59 of 59 bytes left    waiting since day 1, 08:00
      remote  stock@2  routine        39 of 39 bytes left    waiting since day 1, 08:00
      hq      fault@2  routine        not written yet
    The records differ.

    """
  with_tool(() => {
    expect run_command("-", input: input) == CommandResult { stdout: expected }
    longer = run_command("- --days 2 --show totals", input: input).stdout
    expect longer.ends_with("Everything is synced.\nBoth ends have the same records.\n")
    expect not longer.contains("writes")
  })
}

test "frames, outages, crashes and conflicts are shown" with scenarios {
  input = "8:00 remote set a 1\n8:00 hq set a 2\n9:00 outage 90m\n9:00 crash hq 1d"
  with_tool(() => {
    lines = run_command("- --show frames", input: input).stdout.lines().map(line => copy line)
    expect lines.has("  08:00    remote sends 3 bytes: how much of a@1 do you have?")
    expect lines.has("  08:01    hq sends 3 bytes: I have a@1 up to 0")
    expect lines.has("  08:02    remote sends 9 bytes: a@1 from 0 to 6")
    expect lines.has("  08:03    hq sends 2 bytes: I have applied a@1")
    expect lines.has("  09:00  the link goes down for 90m")
    expect lines.has("  09:00  hq crashes, and is down for 24h")
    expect lines.has("Both ends set a without seeing the other's version, so both are kept.")
  })
}

test "a node with no allowance sends nothing" with scenarios {
  with_tool(() => {
    result = run_command("- --show frames", input: "allowance hq 0\n8:00 hq set a 1 urgent")
    expect result.exit_code == 0 and not result.stdout.contains("sends")
  })
}

test "any express share has a column, even if it rounds down to nothing" with scenarios {
  expected = """
    Day 1
              express  urgent  old  routine  acks  spent  allowance  (retries  probes)
      remote        0       0    0        0     0      0         99         0        0
      hq            0       0    0        0     0      0      2,000         0        0

    Everything is synced.
    Both ends have the same records.

    """
  expect_report("express-share 1%\nallowance remote 99", expected)
}

test "unsynced express work is marked, and listed first" with scenarios {
  input = """
    express-share 20%
    allowance remote 0
    08:00 remote set note 10
    08:00 remote set photo 900 urgent
    09:00 remote set part 40
    09:00 remote set order 60 urgent needs part
    """
  expected = """
      unsynced at remote, 1,044 bytes: part@1 (express), order@1 (express), photo@1 (urgent), note@1

    Still unsynced
      remote  part@1   express (lent)  48 of 48 bytes left    waiting since day 1, 09:00
      remote  order@1  express         69 of 69 bytes left    waiting since day 1, 09:00
      remote  photo@1  urgent          909 of 909 bytes left  waiting since day 1, 08:00
      remote  note@1   routine         18 of 18 bytes left    waiting since day 1, 08:00
    The records differ.

    """
  with_tool(() => {
    expect run_command("-", input: input).stdout.ends_with(expected)
  })
}

test "a conflict is reported unless a later set has settled it" with scenarios {
  input = """
    08:00 remote set fault 100
    08:00 hq set fault 120
    09:00 remote set rota 50
    09:00 hq set rota 60
    10:00 hq set rota 70
    """
  expected = """
    Day 1
      08:00  remote writes fault@1 (routine, 100 bytes)
      08:00  hq writes fault@2 (routine, 120 bytes)
      08:03  hq gets fault@1
      08:03  remote gets fault@2
      09:00  remote writes rota@1 (routine, 50 bytes)
      09:00  hq writes rota@2 (routine, 60 bytes)
      09:03  hq gets rota@1
      09:03  remote gets rota@2
      10:00  hq writes rota@3 (routine, 70 bytes)
      10:03  remote gets rota@3
              urgent  old  routine  acks  spent  allowance  (retries  probes)
      remote       0    0      179    15    194      2,000         0        6
      hq           0    0      293    10    303      2,000         0        9

    Everything is synced.
    Both ends set fault without seeing the other's version, so both are kept.
    Both ends have the same records.

    """
  expect_report(input, expected)
}

test "a lost piece counts as a retry, and a lost answer only costs a probe" with scenarios {
  input = """
    08:00 remote set fault 400 urgent
    08:03 outage 1m
    08:11 crash remote 10m
    """
  expected = """
    Day 1
      08:00  remote writes fault@1 (urgent, 400 bytes)
      08:00    remote sends 3 bytes: how much of fault@1 do you have?
      08:01    hq sends 3 bytes: I have fault@1 up to 0
      08:02    remote sends 340 bytes: fault@1 from 0 to 337
      08:03  the link goes down for 1m
      08:06    remote sends 3 bytes: how much of fault@1 do you have?
      08:07    hq sends 3 bytes: I have fault@1 up to 0
      08:08    remote sends 340 bytes: fault@1 from 0 to 337
      08:09    hq sends 4 bytes: I have fault@1 up to 337
      08:10    remote sends 76 bytes: fault@1 from 337 to 409
      08:11  remote crashes, and is down for 10m
      08:11  hq gets fault@1
      08:11    hq sends 2 bytes: I have applied fault@1
      08:21    remote sends 3 bytes: how much of fault@1 do you have?
      08:22    hq sends 2 bytes: I have applied fault@1
              urgent  old  routine  acks  spent  allowance  (retries  probes)
      remote     765    0        0     0    765      2,000       340        9
      hq           0    0        0    14     14      2,000         0        0

    Everything is synced.
    Both ends have the same records.

    """
  expect_report(input, expected, "--show frames")
}
