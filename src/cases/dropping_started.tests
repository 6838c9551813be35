// When a started change is kept, so that a record that's rewritten still arrives.
import server/scenarios
import /src/main { expect_report }

test "a started change is dropped on a tie, and its replacement stays started in a crash"
    with scenarios {
  input = """
    days 2
    08:00 remote set notes 2500
    08:00 remote set fault 100 urgent needs notes
    12:00 remote set fault 100 urgent needs notes
    12:30 crash remote 10m
    13:00 remote set fault 101 urgent needs notes
    """
  expected = """
    Day 1
      08:00  remote writes notes@1 (routine, 2,500 bytes)
      08:00  remote writes fault@1 (urgent, 100 bytes)
      12:00  remote writes fault@2 (urgent, 100 bytes)
      12:00  remote drops fault@1, replaced by fault@2
      12:30  remote crashes, and is down for 10m
      13:00  remote writes fault@3 (urgent, 101 bytes)
              urgent  old  routine  acks  spent  allowance  (retries  probes)
      remote   1,800    0        0     0  1,800      2,000         0        3
      hq           0    0        0    27     27      2,000         0        0
      unsynced at remote, 954 bytes: notes@1 (urgent), fault@2 (urgent), fault@3 (urgent)

    Day 2
      00:07  hq gets notes@1
      00:09  hq gets fault@2
      00:11  hq gets fault@3
              urgent  old  routine  acks  spent  allowance  (retries  probes)
      remote     975    0        0     0    975      2,000         0        3
      hq           0    0        0    18     18      2,000         0        0

    Everything is synced.
    Both ends have the same records.

    """
  expect_report(input, expected)
}

test "a started change gives way to an urgent one, and one that isn't started to any"
    with scenarios {
  input = """
    days 2
    08:00 remote set photo 1500
    08:00 remote set notes 300
    09:00 remote set notes 400
    10:00 remote set photo 1600 urgent
    """
  expected = """
    Day 1
      08:00  remote writes photo@1 (routine, 1,500 bytes)
      08:00  remote writes notes@1 (routine, 300 bytes)
      09:00  remote writes notes@2 (routine, 400 bytes)
      09:00  remote drops notes@1, replaced by notes@2
      10:00  remote writes photo@2 (urgent, 1,600 bytes)
      10:00  remote drops photo@1, replaced by photo@2
              urgent  old  routine  acks  spent  allowance  (retries  probes)
      remote     800    0    1,000     0  1,800      2,000         0        6
      hq           0    0        0    30     30      2,000         0        0
      unsynced at remote, 1,232 bytes: photo@2 (urgent), notes@2

    Day 2
      00:07  hq gets photo@2
      18:03  hq gets notes@2
              urgent  old  routine  acks  spent  allowance  (retries  probes)
      remote     838    0      419     0  1,257      2,000         0        6
      hq           0    0        0    24     24      2,000         0        0

    Everything is synced.
    Both ends have the same records.

    """
  expect_report(input, expected)
}

test "an urgent ticket that's rewritten daily with its notes keeps arriving" with scenarios {
  input = """
    day 1
    09:00 remote set notes 2500
    09:05 remote set fault 100 urgent needs notes
    day 2
    09:00 remote set notes 2500
    09:05 remote set fault 100 urgent needs notes
    day 3
    09:00 remote set notes 2500
    09:05 remote set fault 100 urgent needs notes
    day 4
    09:00 remote set notes 2500
    09:05 remote set fault 100 urgent needs notes
    day 5
    08:00 remote set alarm 20 urgent
    09:00 remote set notes 2500
    09:05 remote set fault 100 urgent needs notes
    day 6
    09:00 remote set notes 2500
    09:05 remote set fault 100 urgent needs notes
    """
  expected = """
    Day 1
      09:00  remote writes notes@1 (routine, 2,500 bytes)
      09:05  remote writes fault@1 (urgent, 100 bytes)
              urgent  old  routine  acks  spent  allowance  (retries  probes)
      remote   1,117    0      683     0  1,800      2,000         0        3
      hq           0    0        0    27     27      2,000         0        0
      unsynced at remote, 844 bytes: notes@1 (urgent), fault@1 (urgent)

    Day 2
      00:07  hq gets notes@1
      00:09  hq gets fault@1
      09:00  remote writes notes@2 (routine, 2,500 bytes)
      09:05  remote writes fault@2 (urgent, 100 bytes)
              urgent  old  routine  acks  spent  allowance  (retries  probes)
      remote   1,662    0      138     0  1,800      2,000         0        6
      hq           0    0        0    35     35      2,000         0        0
      unsynced at remote, 1,698 bytes: notes@2 (urgent), fault@2 (urgent)

    Day 3
      00:11  hq gets notes@2
      00:13  hq gets fault@2
      09:00  remote writes notes@3 (routine, 2,500 bytes)
      09:05  remote writes fault@3 (urgent, 100 bytes)
              urgent  old  routine  acks  spent  allowance  (retries  probes)
      remote   1,800    0        0     0  1,800      2,000         0        6
      hq           0    0        0    30     30      2,000         0        0
      unsynced at remote, 2,548 bytes: notes@3 (urgent), fault@3 (urgent)

    Day 4
      09:00  remote writes notes@4 (routine, 2,500 bytes)
      09:05  remote writes fault@4 (urgent, 100 bytes)
              urgent  old  routine  acks  spent  allowance  (retries  probes)
      remote   1,800    0        0     0  1,800      2,000         0        3
      hq           0    0        0    27     27      2,000         0        0
      unsynced at remote, 3,392 bytes: notes@3 (urgent), fault@3 (urgent), notes@4 (urgent), fault@4 (urgent)

    Day 5
      00:05  hq gets notes@3
      00:07  hq gets fault@3
      08:00  remote writes alarm@1 (urgent, 20 bytes)
      09:00  remote writes notes@5 (routine, 2,500 bytes)
      09:05  remote writes fault@5 (urgent, 100 bytes)
              urgent  old  routine  acks  spent  allowance  (retries  probes)
      remote   1,800    0        0     0  1,800      2,000         0        3
      hq           0    0        0    24     24      2,000         0        0
      unsynced at remote, 4,264 bytes: notes@4 (urgent), fault@4 (urgent), alarm@1 (urgent), notes@5 (urgent), fault@5 (urgent)

    Day 6
      00:13  hq gets notes@4
      00:15  hq gets fault@4
      00:17  hq gets alarm@1
      09:00  remote writes notes@6 (routine, 2,500 bytes)
      09:05  remote writes fault@6 (urgent, 100 bytes)
              urgent  old  routine  acks  spent  allowance  (retries  probes)
      remote   1,665  135        0     0  1,800      2,000         0        3
      hq           0    0        0    33     33      2,000         0        0
      unsynced at remote, 5,118 bytes: notes@5 (urgent), fault@5 (urgent), notes@6 (urgent), fault@6 (urgent)

    Still unsynced
      remote  notes@5  urgent (lent)  2,391 of 2,509 bytes left  waiting since day 5, 09:00
      remote  fault@5  urgent         109 of 109 bytes left      waiting since day 5, 09:05
      remote  notes@6  urgent (lent)  2,509 of 2,509 bytes left  waiting since day 6, 09:00
      remote  fault@6  urgent         109 of 109 bytes left      waiting since day 6, 09:05
    The records differ.

    """
  expect_report(input, expected)
}

test "a routine ticket that's rewritten daily with its notes keeps arriving" with scenarios {
  input = """
    day 1
    09:00 remote set notes 2500
    09:05 remote set fault 100 needs notes
    day 2
    09:00 remote set notes 2500
    09:05 remote set fault 100 needs notes
    day 3
    08:00 remote set timesheet 20
    09:00 remote set notes 2500
    09:05 remote set fault 100 needs notes
    day 4
    09:00 remote set notes 2500
    09:05 remote set fault 100 needs notes
    day 5
    09:00 remote set notes 2500
    09:05 remote set fault 100 needs notes
    day 6
    09:00 remote set notes 2500
    09:05 remote set fault 100 needs notes
    """
  expected = """
    Day 1
      09:00  remote writes notes@1 (routine, 2,500 bytes)
      09:05  remote writes fault@1 (routine, 100 bytes)
              urgent  old  routine  acks  spent  allowance  (retries  probes)
      remote       0    0    1,800     0  1,800      2,000         0        6
      hq           0    0        0    31     31      2,000         0        0
      unsynced at remote, 847 bytes: notes@1, fault@1

    Day 2
      00:07  hq gets notes@1
      00:09  hq gets fault@1
      09:00  remote writes notes@2 (routine, 2,500 bytes)
      09:05  remote writes fault@2 (routine, 100 bytes)
              urgent  old  routine  acks  spent  allowance  (retries  probes)
      remote       0    0    1,800     0  1,800      2,000         0        9
      hq           0    0        0    39     39      2,000         0        0
      unsynced at remote, 1,704 bytes: notes@2, fault@2

    Day 3
      08:00  remote writes timesheet@1 (routine, 20 bytes)
      09:00  remote writes notes@3 (routine, 2,500 bytes)
      09:05  remote writes fault@3 (routine, 100 bytes)
      09:05  remote drops fault@2, replaced by fault@3
      18:05  hq gets notes@2
              urgent  old  routine  acks  spent  allowance  (retries  probes)
      remote       0    0    1,800     0  1,800      2,000         0        6
      hq           0    0        0    30     30      2,000         0        0
      unsynced at remote, 2,475 bytes: fault@3, timesheet@1, notes@3

    Day 4
      09:00  remote writes notes@4 (routine, 2,500 bytes)
      09:05  remote writes fault@4 (routine, 100 bytes)
              urgent    old  routine  acks  spent  allowance  (retries  probes)
      remote       0  1,800        0     0  1,800      2,000         0        6
      hq           0      0        0    32     32      2,000         0        0
      unsynced at remote, 3,323 bytes: fault@3, timesheet@1, notes@3, notes@4, fault@4

    Day 5
      00:05  hq gets notes@3
      00:07  hq gets fault@3
      00:09  hq gets timesheet@1
      09:00  remote writes notes@5 (routine, 2,500 bytes)
      09:05  remote writes fault@5 (routine, 100 bytes)
      09:05  remote drops fault@4, replaced by fault@5
              urgent  old  routine  acks  spent  allowance  (retries  probes)
      remote       0  722    1,078     0  1,800      2,000         0        6
      hq           0    0        0    34     34      2,000         0        0
      unsynced at remote, 4,067 bytes: notes@4, fault@5, notes@5

    Day 6
      09:00  remote writes notes@6 (routine, 2,500 bytes)
      09:05  remote writes fault@6 (routine, 100 bytes)
      09:05  remote drops fault@5, replaced by fault@6
      09:05  remote drops notes@5, replaced by notes@6
      18:05  hq gets notes@4
              urgent    old  routine  acks  spent  allowance  (retries  probes)
      remote       0  1,800        0     0  1,800      2,000         0        6
      hq           0      0        0    30     30      2,000         0        0
      unsynced at remote, 2,296 bytes: fault@6, notes@6

    Still unsynced
      remote  fault@6  routine  109 of 109 bytes left      waiting since day 4, 09:05
      remote  notes@6  routine  2,187 of 2,509 bytes left  waiting since day 5, 09:00
    The records differ.

    """
  expect_report(input, expected)
}

test "a note that's saved at two sizes each day keeps arriving" with scenarios {
  input = """
    day 1
    09:00 remote set notes 2000
    17:00 remote set notes 5000
    day 2
    09:00 remote set notes 2000
    17:00 remote set notes 5000
    day 3
    08:00 remote set timesheet 20
    09:00 remote set notes 2000
    17:00 remote set notes 5000
    day 4
    09:00 remote set notes 2000
    17:00 remote set notes 5000
    day 5
    09:00 remote set notes 2000
    17:00 remote set notes 5000
    """
  expected = """
    Day 1
      09:00  remote writes notes@1 (routine, 2,000 bytes)
      17:00  remote writes notes@2 (routine, 5,000 bytes)
              urgent  old  routine  acks  spent  allowance  (retries  probes)
      remote       0    0    1,800     0  1,800      2,000         0        6
      hq           0    0        0    31     31      2,000         0        0
      unsynced at remote, 5,247 bytes: notes@1, notes@2

    Day 2
      00:03  hq gets notes@1
      09:00  remote writes notes@3 (routine, 2,000 bytes)
      09:00  remote drops notes@2, replaced by notes@3
      17:00  remote writes notes@4 (routine, 5,000 bytes)
              urgent  old  routine  acks  spent  allowance  (retries  probes)
      remote       0    0    1,800     0  1,800      2,000         0        6
      hq           0    0        0    33     33      2,000         0        0
      unsynced at remote, 6,232 bytes: notes@3, notes@4

    Day 3
      08:00  remote writes timesheet@1 (routine, 20 bytes)
      09:00  remote writes notes@5 (routine, 2,000 bytes)
      09:00  remote drops notes@4, replaced by notes@5
      17:00  remote writes notes@6 (routine, 5,000 bytes)
      17:00  remote drops notes@5, replaced by notes@6
      18:03  hq gets notes@3
              urgent    old  routine  acks  spent  allowance  (retries  probes)
      remote       0  1,245      555     0  1,800      2,000         0        6
      hq           0      0        0    30     30      2,000         0        0
      unsynced at remote, 4,494 bytes: notes@6, timesheet@1

    Day 4
      09:00  remote writes notes@7 (routine, 2,000 bytes)
      09:00  remote drops notes@6, replaced by notes@7
      17:00  remote writes notes@8 (routine, 5,000 bytes)
              urgent    old  routine  acks  spent  allowance  (retries  probes)
      remote       0  1,800        0     0  1,800      2,000         0        6
      hq           0      0        0    31     31      2,000         0        0
      unsynced at remote, 6,265 bytes: notes@7, timesheet@1, notes@8

    Day 5
      09:00  remote writes notes@9 (routine, 2,000 bytes)
      09:00  remote drops notes@8, replaced by notes@9
      17:00  remote writes notes@10 (routine, 5,000 bytes)
      17:00  remote drops notes@9, replaced by notes@10
      18:03  hq gets notes@7
      18:05  hq gets timesheet@1
              urgent    old  routine  acks  spent  allowance  (retries  probes)
      remote       0  1,281      519     0  1,800      2,000         0        6
      hq           0      0        0    32     32      2,000         0        0
      unsynced at remote, 4,497 bytes: notes@10

    Still unsynced
      remote  notes@10  routine  4,497 of 5,009 bytes left  waiting since day 4, 17:00
    The records differ.

    """
  expect_report(input, expected)
}

test "notes that have been set back three times are kept the fourth time" with scenarios {
  input = """
    day 1
    09:00 remote set notes 5000
    09:05 remote set fault 100 urgent needs notes
    12:00 remote set fault 100 urgent
    day 2
    09:00 remote set notes 5000
    09:05 remote set fault 100 urgent needs notes
    12:00 remote set fault 100 urgent
    day 3
    09:00 remote set notes 5000
    09:05 remote set fault 100 urgent needs notes
    12:00 remote set fault 100 urgent
    day 4
    09:00 remote set notes 5000
    09:05 remote set fault 100 urgent needs notes
    12:00 remote set fault 100 urgent
    day 5
    09:00 remote set notes 5000
    09:05 remote set fault 100 urgent needs notes
    12:00 remote set fault 100 urgent
    """
  expected = """
    Day 1
      09:00  remote writes notes@1 (routine, 5,000 bytes)
      09:05  remote writes fault@1 (urgent, 100 bytes)
      12:00  remote writes fault@2 (urgent, 100 bytes)
      12:00  remote drops fault@1, replaced by fault@2
              urgent  old  routine  acks  spent  allowance  (retries  probes)
      remote   1,117    0      683     0  1,800      2,000         0        3
      hq           0    0        0    27     27      2,000         0        0
      unsynced at remote, 3,344 bytes: fault@2 (urgent), notes@1

    Day 2
      00:03  hq gets fault@2
      09:00  remote writes notes@2 (routine, 5,000 bytes)
      09:05  remote writes fault@3 (urgent, 100 bytes)
      09:05  remote drops notes@1, replaced by notes@2
      12:00  remote writes fault@4 (urgent, 100 bytes)
      12:00  remote drops fault@3, replaced by fault@4
              urgent  old  routine  acks  spent  allowance  (retries  probes)
      remote     915    0      885     0  1,800      2,000         0        6
      hq           0    0        0    32     32      2,000         0        0
      unsynced at remote, 4,332 bytes: fault@4 (urgent), notes@2

    Day 3
      00:03  hq gets fault@4
      09:00  remote writes notes@3 (routine, 5,000 bytes)
      09:05  remote writes fault@5 (urgent, 100 bytes)
      09:05  remote drops notes@2, replaced by notes@3
      12:00  remote writes fault@6 (urgent, 100 bytes)
      12:00  remote drops fault@5, replaced by fault@6
              urgent  old  routine  acks  spent  allowance  (retries  probes)
      remote     915  885        0     0  1,800      2,000         0        6
      hq           0    0        0    32     32      2,000         0        0
      unsynced at remote, 4,332 bytes: fault@6 (urgent), notes@3

    Day 4
      00:03  hq gets fault@6
      09:00  remote writes notes@4 (routine, 5,000 bytes)
      09:05  remote writes fault@7 (urgent, 100 bytes)
      09:05  remote drops notes@3, replaced by notes@4
      12:00  remote writes fault@8 (urgent, 100 bytes)
      12:00  remote drops fault@7, replaced by fault@8
              urgent  old  routine  acks  spent  allowance  (retries  probes)
      remote     915  885        0     0  1,800      2,000         0        6
      hq           0    0        0    32     32      2,000         0        0
      unsynced at remote, 4,332 bytes: fault@8 (urgent), notes@4

    Day 5
      00:03  hq gets fault@8
      09:00  remote writes notes@5 (routine, 5,000 bytes)
      09:05  remote writes fault@9 (urgent, 100 bytes)
      12:00  remote writes fault@10 (urgent, 100 bytes)
      12:00  remote drops fault@9, replaced by fault@10
              urgent  old  routine  acks  spent  allowance  (retries  probes)
      remote     915  885        0     0  1,800      2,000         0        6
      hq           0    0        0    32     32      2,000         0        0
      unsynced at remote, 7,682 bytes: fault@10 (urgent), notes@4, notes@5

    Still unsynced
      remote  fault@10  urgent   109 of 109 bytes left      waiting since day 5, 09:05
      remote  notes@4   routine  3,350 of 5,009 bytes left  waiting since day 1, 09:00
      remote  notes@5   routine  4,223 of 5,009 bytes left  waiting since day 5, 09:00
    The records differ.

    """
  expect_report(input, expected)
}
