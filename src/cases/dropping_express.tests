// What the express lane keeps from being dropped, and what gives way to it.
import server/scenarios
import /src/main { expect_report }

test "an express change is dropped only for a replacement that's express too" with scenarios {
  input = """
    express-share 20%
    08:00 remote set fault 80 urgent
    08:00 remote set fault 90 urgent
    08:00 remote set fault 5000 urgent
    """
  expected = """
    Day 1
      08:00  remote writes fault@1 (urgent, 80 bytes)
      08:00  remote writes fault@2 (urgent, 90 bytes)
      08:00  remote drops fault@1, replaced by fault@2
      08:00  remote writes fault@3 (urgent, 5,000 bytes)
      08:03  hq gets fault@2
              express  urgent  old  routine  acks  spent  allowance  (retries  probes)
      remote      105   1,695    0        0     0  1,800      2,000         0        6
      hq            0       0    0        0    33     33      2,000         0        0
      unsynced at remote, 3,340 bytes: fault@3 (urgent)

    Still unsynced
      remote  fault@3  urgent  3,340 of 5,009 bytes left  waiting since day 1, 08:00
    The records differ.

    """
  expect_report(input, expected)
}

test "a long change with an unanswered piece gives way to an express replacement" with scenarios {
  input = """
    express-share 20%
    08:00 remote set fault 5000 urgent
    08:03 outage 10m
    08:09 remote set fault 60 urgent
    """
  expected = """
    Day 1
      08:00  remote writes fault@1 (urgent, 5,000 bytes)
      08:03  the link goes down for 10m
      08:09  remote writes fault@2 (urgent, 60 bytes)
      08:09  remote drops fault@1, replaced by fault@2
      08:29  hq gets fault@2
              express  urgent  old  routine  acks  spent  allowance  (retries  probes)
      remote       78     346    0        0     0    424      2,000         0       12
      hq            0       0    0        0     8      8      2,000         0        0

    Everything is synced.
    Both ends have the same records.

    """
  expect_report(input, expected)
}

test "a stale change is dropped when an acknowledgment makes its replacement express"
    with scenarios {
  input = """
    express-share 30%
    08:00 remote set fault 5000 urgent
    08:03 outage 1m
    08:03 remote set mast 250
    08:03 remote set fault 80 urgent needs mast
    08:03 remote set alarm 10 urgent needs mast
    """
  expected = """
    Day 1
      08:00  remote writes fault@1 (urgent, 5,000 bytes)
      08:03  the link goes down for 1m
      08:03  remote writes mast@1 (routine, 250 bytes)
      08:03  remote writes fault@2 (urgent, 80 bytes)
      08:03  remote writes alarm@1 (urgent, 10 bytes)
      08:09  hq gets mast@1
      08:10  remote drops fault@1, replaced by fault@2
      08:11  hq gets fault@2
      08:13  hq gets alarm@1
              express  urgent  old  routine  acks  spent  allowance  (retries  probes)
      remote      378     343    0        0     0    721      2,000         0        6
      hq            0       0    0        0    12     12      2,000         0        0

    Everything is synced.
    Both ends have the same records.

    """
  expect_report(input, expected)
}
