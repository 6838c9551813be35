// Changes that sit out their turn, and what goes past them.
import server/scenarios
import /src/main { expect_report }

test "five held saves cost no more than the last one" with scenarios {
  input = """
    08:00 remote set notes 300 hold 2h
    08:40 remote set notes 300 hold 2h
    09:30 remote set notes 300 hold 2h
    10:15 remote set notes 300 hold 2h
    11:00 remote set notes 300 hold 2h
    """
  expected = """
    Day 1
      08:00  remote writes notes@1 (routine, 300 bytes, held for 2h)
      08:40  remote writes notes@2 (routine, 300 bytes, held for 2h)
      08:40  remote drops notes@1, replaced by notes@2
      09:30  remote writes notes@3 (routine, 300 bytes, held for 2h)
      09:30  remote drops notes@2, replaced by notes@3
      10:15  remote writes notes@4 (routine, 300 bytes, held for 2h)
      10:15  remote drops notes@3, replaced by notes@4
      11:00  remote writes notes@5 (routine, 300 bytes, held for 2h)
      11:00  remote drops notes@4, replaced by notes@5
      13:03  hq gets notes@5
              urgent  old  routine  acks  spent  allowance  (retries  probes)
      remote       0    0      315     0    315      2,000         0        3
      hq           0    0        0     5      5      2,000         0        0

    Everything is synced.
    Both ends have the same records.

    """
  expect_report(input, expected)
}

test "what depends on a held change waits for it, and other work goes past" with scenarios {
  input = """
    08:00 remote set mast 200 hold 4h
    08:10 remote add mast 40
    08:20 remote set plan 100 needs mast@1
    08:30 remote set stock 100
    09:00 remote set fault 80 urgent
    09:30 hq set order 100 hold 0m
    20:00 hq set rota 150 hold 1d
    """
  expected = """
    Day 1
      08:00  remote writes mast@1 (routine, 200 bytes, held for 4h)
      08:10  remote writes mast@2 (routine, 40 bytes)
      08:20  remote writes plan@1 (routine, 100 bytes)
      08:30  remote writes stock@1 (routine, 100 bytes)
      08:33  hq gets stock@1
      09:00  remote writes fault@1 (urgent, 80 bytes)
      09:03  hq gets fault@1
      09:30  hq writes order@1 (routine, 100 bytes)
      09:33  remote gets order@1
      12:03  hq gets mast@1
      12:05  hq gets mast@2
      12:07  hq gets plan@1
      20:00  hq writes rota@1 (routine, 150 bytes, held for 24h)
              urgent  old  routine  acks  spent  allowance  (retries  probes)
      remote      95    0      491     5    591      2,000         0        9
      hq           0    0      115    19    134      2,000         0        3
      unsynced at hq, 158 bytes: rota@1

    Still unsynced
      hq  rota@1  routine  158 of 158 bytes left  waiting since day 1, 20:00
    The records differ.

    """
  expect_report(input, expected)
}

test "a replacement has its own hold, or none" with scenarios {
  input = """
    08:00 remote set notes 300 hold 8h
    08:05 remote set stock 100 hold 8h
    09:00 remote set notes 320
    09:30 remote set stock 120 hold 90m
    """
  expected = """
    Day 1
      08:00  remote writes notes@1 (routine, 300 bytes, held for 8h)
      08:05  remote writes stock@1 (routine, 100 bytes, held for 8h)
      09:00  remote writes notes@2 (routine, 320 bytes)
      09:00  remote drops notes@1, replaced by notes@2
      09:03  hq gets notes@2
      09:30  remote writes stock@2 (routine, 120 bytes, held for 90m)
      09:30  remote drops stock@1, replaced by stock@2
      11:03  hq gets stock@2
              urgent  old  routine  acks  spent  allowance  (retries  probes)
      remote       0    0      470     0    470      2,000         0        6
      hq           0    0        0    10     10      2,000         0        0

    Everything is synced.
    Both ends have the same records.

    """
  expect_report(input, expected)
}

test "a held note that's rewritten every day arrives as old work" with scenarios {
  input = """
    old-after 2
    day 1
    16:00 remote set notes 300 hold 2d
    day 2
    16:00 remote set notes 310 hold 2d
    17:00 remote set stock 100 hold 2d
    day 3
    16:00 remote set notes 320 hold 2d
    """
  expected = """
    Day 1
      16:00  remote writes notes@1 (routine, 300 bytes, held for 48h)
              urgent  old  routine  acks  spent  allowance  (retries  probes)
      remote       0    0        0     0      0      2,000         0        0
      hq           0    0        0     0      0      2,000         0        0
      unsynced at remote, 309 bytes: notes@1

    Day 2
      16:00  remote writes notes@2 (routine, 310 bytes, held for 48h)
      16:00  remote drops notes@1, replaced by notes@2
      17:00  remote writes stock@1 (routine, 100 bytes, held for 48h)
              urgent  old  routine  acks  spent  allowance  (retries  probes)
      remote       0    0        0     0      0      2,000         0        0
      hq           0    0        0     0      0      2,000         0        0
      unsynced at remote, 428 bytes: notes@2, stock@1

    Day 3
      00:03  hq gets notes@2
      16:00  remote writes notes@3 (routine, 320 bytes, held for 48h)
              urgent  old  routine  acks  spent  allowance  (retries  probes)
      remote       0  325        0     0    325      2,000         0        3
      hq           0    0        0     5      5      2,000         0        0
      unsynced at remote, 438 bytes: stock@1, notes@3

    Still unsynced
      remote  stock@1  routine  109 of 109 bytes left  waiting since day 2, 17:00
      remote  notes@3  routine  329 of 329 bytes left  waiting since day 3, 16:00
    The records differ.

    """
  expect_report(input, expected)
}

test "a hold runs through a crash, from when the change is written" with scenarios {
  input = """
    08:00 remote set mast 100 hold 3h
    09:00 crash remote 1h
    09:30 remote set plan 100 hold 2h needs mast
    """
  expected = """
    Day 1
      08:00  remote writes mast@1 (routine, 100 bytes, held for 3h)
      09:00  remote crashes, and is down for 1h
      09:30  remote can't write plan@1 yet
      10:00  remote writes plan@1 (routine, 100 bytes, held for 2h)
      11:03  hq gets mast@1
      12:03  hq gets plan@1
              urgent  old  routine  acks  spent  allowance  (retries  probes)
      remote       0    0      228     0    228      2,000         0        6
      hq           0    0        0    10     10      2,000         0        0

    Everything is synced.
    Both ends have the same records.

    """
  expect_report(input, expected)
}

test "when its hold is over, a change cuts in between a later one's pieces" with scenarios {
  input = """
    allowance remote 4000
    08:00 remote set notes 100 hold 10m
    08:05 remote set manual 1200
    """
  expected = """
    Day 1
      08:00  remote writes notes@1 (routine, 100 bytes, held for 10m)
      08:05  remote writes manual@1 (routine, 1,200 bytes)
      08:05    remote sends 3 bytes: how much of manual@1 do you have?
      08:06    hq sends 3 bytes: I have manual@1 up to 0
      08:07    remote sends 340 bytes: manual@1 from 0 to 337
      08:08    hq sends 4 bytes: I have manual@1 up to 337
      08:09    remote sends 340 bytes: manual@1 from 337 to 673
      08:10    hq sends 4 bytes: I have manual@1 up to 673
      08:11    remote sends 112 bytes: notes@1 from 0 to 109
      08:12  hq gets notes@1
      08:12    hq sends 2 bytes: I have applied notes@1
      08:13    remote sends 340 bytes: manual@1 from 673 to 1009
      08:14    hq sends 4 bytes: I have manual@1 up to 1009
      08:15    remote sends 205 bytes: manual@1 from 1009 to 1210
      08:16  hq gets manual@1
      08:16    hq sends 2 bytes: I have applied manual@1
              urgent  old  routine  acks  spent  allowance  (retries  probes)
      remote       0    0    1,340     0  1,340      4,000         0        3
      hq           0    0        0    19     19      2,000         0        0

    Everything is synced.
    Both ends have the same records.

    """
  expect_report(input, expected, "--show frames")
}
