// Edits that wait for a change from the other end.
import server/scenarios
import /src/main { expect_report }

test "an edit is written once a replacement of what it needs from the other end is here"
    with scenarios {
  input = """
    08:00 remote set survey 10000
    08:00 remote set plan 200 needs survey
    08:01 remote set order 50 needs plan
    09:00 hq set approval 40 urgent needs plan
    10:00 remote set plan 60 urgent
    """
  expected = """
    Day 1
      08:00  remote writes survey@1 (routine, 10,000 bytes)
      08:00  remote writes plan@1 (routine, 200 bytes)
      08:01  remote writes order@1 (routine, 50 bytes)
      09:00  hq can't write approval@1 yet
      10:00  remote writes plan@2 (urgent, 60 bytes)
      10:03  hq gets plan@2
      10:03  hq writes approval@1 (urgent, 40 bytes)
      10:06  remote gets approval@1
              urgent  old  routine  acks  spent  allowance  (retries  probes)
      remote      74    0    1,726     5  1,805      2,000         0        9
      hq          58    0        0    36     94      2,000         0        3
      unsynced at remote, 8,580 bytes: survey@1, plan@1, order@1

    Still unsynced
      remote  survey@1  routine  8,313 of 10,010 bytes left  waiting since day 1, 08:00
      remote  plan@1    routine  208 of 208 bytes left       waiting since day 1, 08:00
      remote  order@1   routine  59 of 59 bytes left         waiting since day 1, 08:01
    The records differ.

    """
  expect_report(input, expected)
}

test "a postponed set holds back later edits of its record, and replaces what came meanwhile"
    with scenarios {
  input = """
    days 2
    08:00 remote set photo 3000
    09:00 hq set fault 50 needs photo
    09:30 hq add fault 20 urgent
    09:30 hq set rota 30
    10:00 remote set fault 80 urgent
    """
  expected = """
    Day 1
      08:00  remote writes photo@1 (routine, 3,000 bytes)
      09:00  hq can't write fault@1 yet
      09:30  hq writes rota@1 (routine, 30 bytes)
      09:30  hq can't write fault@2 yet
      09:33  remote gets rota@1
      10:00  remote writes fault@3 (urgent, 80 bytes)
      10:03  hq gets fault@3
              urgent  old  routine  acks  spent  allowance  (retries  probes)
      remote      95    0    1,705     5  1,805      2,000         0        9
      hq           0    0       44    36     80      2,000         0        3
      unsynced at remote, 1,333 bytes: photo@1

    Day 2
      18:05  hq gets photo@1
      18:05  hq writes fault@1 (routine, 50 bytes)
      18:05  hq writes fault@2 (urgent, 20 bytes)
      18:08  remote gets fault@1
      18:10  remote gets fault@2
              urgent  old  routine  acks  spent  allowance  (retries  probes)
      remote       0    0    1,359     7  1,366      2,000         0        6
      hq          97    0        0    26    123      2,000         0        3

    Everything is synced.
    Both ends have the same records.

    """
  expect_report(input, expected)
}
