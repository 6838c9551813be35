// When an urgent change is dropped for its replacement, and when that would add urgent bytes.
import server/scenarios
import /src/main { expect_report }

test "a routine rewrite holds up neither the urgent change that it replaces, nor a later one"
    with scenarios {
  input = """
    08:00 remote set fault 80 urgent
    08:00 remote set fault 20000
    10:00 remote set alarm 60 urgent
    """
  expected = """
    Day 1
      08:00  remote writes fault@1 (urgent, 80 bytes)
      08:00  remote writes fault@2 (routine, 20,000 bytes)
      08:03  hq gets fault@1
      10:00  remote writes alarm@1 (urgent, 60 bytes)
      10:03  hq gets alarm@1
              urgent  old  routine  acks  spent  allowance  (retries  probes)
      remote     170    0    1,630     0  1,800      2,000         0        9
      hq           0    0        0    38     38      2,000         0        0
      unsynced at remote, 18,405 bytes: fault@2

    Still unsynced
      remote  fault@2  routine  18,405 of 20,009 bytes left  waiting since day 1, 08:00
    The records differ.

    """
  expect_report(input, expected)
}

test "a short rewrite doesn't make the large change that it needs urgent" with scenarios {
  input = """
    08:00 remote set photo 20000
    08:00 remote set fault 80 urgent
    08:00 remote set fault 50 needs photo
    """
  expected = """
    Day 1
      08:00  remote writes photo@1 (routine, 20,000 bytes)
      08:00  remote writes fault@1 (urgent, 80 bytes)
      08:00  remote writes fault@2 (routine, 50 bytes)
      08:03  hq gets fault@1
              urgent  old  routine  acks  spent  allowance  (retries  probes)
      remote      95    0    1,705     0  1,800      2,000         0        6
      hq           0    0        0    33     33      2,000         0        0
      unsynced at remote, 18,389 bytes: photo@1, fault@2

    Still unsynced
      remote  photo@1  routine  18,330 of 20,009 bytes left  waiting since day 1, 08:00
      remote  fault@2  routine  59 of 59 bytes left          waiting since day 1, 08:00
    The records differ.

    """
  expect_report(input, expected)
}

test "an urgent change is kept if its routine replacement is a byte longer" with scenarios {
  input = """
    08:00 hq set fault 80 urgent
    08:00 hq set fault 81
    """
  expected = """
    Day 1
      08:00  hq writes fault@1 (urgent, 80 bytes)
      08:00  hq writes fault@2 (routine, 81 bytes)
      08:03  remote gets fault@1
      08:05  remote gets fault@2
              urgent  old  routine  acks  spent  allowance  (retries  probes)
      remote       0    0        0     7      7      2,000         0        0
      hq          95    0       93     0    188      2,000         0        3

    Everything is synced.
    Both ends have the same records.

    """
  expect_report(input, expected)
}

test "an urgent change is dropped if its routine replacement is just as long" with scenarios {
  input = """
    08:00 remote set fault 80 urgent
    08:00 remote set fault 80
    """
  expected = """
    Day 1
      08:00  remote writes fault@1 (urgent, 80 bytes)
      08:00  remote writes fault@2 (routine, 80 bytes)
      08:00  remote drops fault@1, replaced by fault@2
      08:03  hq gets fault@2
              urgent  old  routine  acks  spent  allowance  (retries  probes)
      remote      95    0        0     0     95      2,000         0        3
      hq           0    0        0     5      5      2,000         0        0

    Everything is synced.
    Both ends have the same records.

    """
  expect_report(input, expected)
}

test "a prerequisite that only the dropped change needed counts as saved" with scenarios {
  input = """
    08:00 remote set photo 600
    08:00 remote set fault 80 urgent needs photo
    08:00 remote set fault 200
    """
  expected = """
    Day 1
      08:00  remote writes photo@1 (routine, 600 bytes)
      08:00  remote writes fault@1 (urgent, 80 bytes)
      08:00  remote writes fault@2 (routine, 200 bytes)
      08:00  remote drops fault@1, replaced by fault@2
      08:03  hq gets fault@2
      08:07  hq gets photo@1
              urgent  old  routine  acks  spent  allowance  (retries  probes)
      remote     215    0      616     0    831      2,000         0        3
      hq           0    0        0    11     11      2,000         0        0

    Everything is synced.
    Both ends have the same records.

    """
  expect_report(input, expected)
}

test "a prerequisite that another urgent change needs doesn't count as saved" with scenarios {
  input = """
    08:00 remote set photo 600
    08:00 remote set fault 80 urgent needs photo
    08:00 remote set alarm 60 urgent needs photo
    08:00 remote set fault 200
    """
  expected = """
    Day 1
      08:00  remote writes photo@1 (routine, 600 bytes)
      08:00  remote writes fault@1 (urgent, 80 bytes)
      08:00  remote writes alarm@1 (urgent, 60 bytes)
      08:00  remote writes fault@2 (routine, 200 bytes)
      08:05  hq gets photo@1
      08:07  hq gets fault@1
      08:09  hq gets alarm@1
      08:11  hq gets fault@2
              urgent  old  routine  acks  spent  allowance  (retries  probes)
      remote     783    0      212     0    995      2,000         0        3
      hq           0    0        0    15     15      2,000         0        0

    Everything is synced.
    Both ends have the same records.

    """
  expect_report(input, expected)
}

test "a kept change is dropped when a later urgent change needs its replacement" with scenarios {
  input = """
    08:00 remote set fault 80 urgent
    08:00 remote set fault 500
    08:00 remote set alarm 60 urgent needs fault
    """
  expected = """
    Day 1
      08:00  remote writes fault@1 (urgent, 80 bytes)
      08:00  remote writes fault@2 (routine, 500 bytes)
      08:00  remote writes alarm@1 (urgent, 60 bytes)
      08:00  remote drops fault@1, replaced by fault@2
      08:05  hq gets fault@2
      08:07  hq gets alarm@1
              urgent  old  routine  acks  spent  allowance  (retries  probes)
      remote     591    0        0     0    591      2,000         0        3
      hq           0    0        0    11     11      2,000         0        0

    Everything is synced.
    Both ends have the same records.

    """
  expect_report(input, expected)
}

test "an urgent change is dropped for a longer one that's urgent too" with scenarios {
  input = """
    08:00 remote set fault 80 urgent
    08:00 remote set fault 500 urgent
    """
  expected = """
    Day 1
      08:00  remote writes fault@1 (urgent, 80 bytes)
      08:00  remote writes fault@2 (urgent, 500 bytes)
      08:00  remote drops fault@1, replaced by fault@2
      08:05  hq gets fault@2
              urgent  old  routine  acks  spent  allowance  (retries  probes)
      remote     519    0        0     0    519      2,000         0        3
      hq           0    0        0     9      9      2,000         0        0

    Everything is synced.
    Both ends have the same records.

    """
  expect_report(input, expected)
}
