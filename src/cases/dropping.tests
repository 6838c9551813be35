// When a node looks for changes to drop, and the order that they go in.
import server/scenarios
import /src/main { expect_report }

test "a replaced change is dropped just after the last one that needs it" with scenarios {
  input = """
    08:00 remote set log 100
    08:00 remote add log 20
    08:00 remote add log 30
    08:00 remote set mast 40
    08:00 remote set plan 50 needs mast
    08:00 remote set mast 60
    08:00 remote set plan 70
    08:00 remote set log 80
    """
  expected = """
    Day 1
      08:00  remote writes log@1 (routine, 100 bytes)
      08:00  remote writes log@2 (routine, 20 bytes)
      08:00  remote writes log@3 (routine, 30 bytes)
      08:00  remote writes mast@1 (routine, 40 bytes)
      08:00  remote writes plan@1 (routine, 50 bytes)
      08:00  remote writes mast@2 (routine, 60 bytes)
      08:00  remote writes plan@2 (routine, 70 bytes)
      08:00  remote drops plan@1, replaced by plan@2
      08:00  remote drops mast@1, replaced by mast@2
      08:00  remote writes log@4 (routine, 80 bytes)
      08:00  remote drops log@3, replaced by log@4
      08:00  remote drops log@2, replaced by log@4
      08:00  remote drops log@1, replaced by log@4
      08:03  hq gets mast@2
      08:05  hq gets plan@2
      08:07  hq gets log@4
              urgent  old  routine  acks  spent  allowance  (retries  probes)
      remote       0    0      245     0    245      2,000         0        3
      hq           0    0        0     9      9      2,000         0        0

    Everything is synced.
    Both ends have the same records.

    """
  expect_report(input, expected)
}

test "a change with an unanswered piece is dropped once the answer is back" with scenarios {
  input = """
    express-share 20%
    08:00 remote set fault 600 urgent
    08:03 outage 10m
    08:03 remote set a 200
    08:03 remote set b 200
    08:03 remote set fault 80 urgent needs a b
    """
  expected = """
    Day 1
      08:00  remote writes fault@1 (urgent, 600 bytes)
      08:03  the link goes down for 10m
      08:03  remote writes a@1 (routine, 200 bytes)
      08:03  remote writes b@1 (routine, 200 bytes)
      08:03  remote writes fault@2 (urgent, 80 bytes)
      08:16  remote drops fault@1, replaced by fault@2
      08:17  hq gets a@1
      08:19  hq gets b@1
      08:21  hq gets fault@2
              express  urgent  old  routine  acks  spent  allowance  (retries  probes)
      remote      300     557    0        0     0    857      2,000         0        9
      hq            0       0    0        0    12     12      2,000         0        0

    Everything is synced.
    Both ends have the same records.

    """
  expect_report(input, expected)
}
