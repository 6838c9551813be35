// What goes in the express lane, and how its share is spent.
import server/scenarios
import /src/main { expect_report }

test "a change is express up to exactly express-size, with what it needs" with scenarios {
  input = """
    express-share 20%
    23:59 remote set mast 92
    23:59 remote set fault 192 urgent needs mast
    23:59 remote set fuel 92
    23:59 remote set alarm 191 urgent needs fuel
    23:59 remote set note 10
    """
  expected = """
    Day 1
      23:59  remote writes mast@1 (routine, 92 bytes)
      23:59  remote writes fault@1 (urgent, 192 bytes)
      23:59  remote writes fuel@1 (routine, 92 bytes)
      23:59  remote writes alarm@1 (urgent, 191 bytes)
      23:59  remote writes note@1 (routine, 10 bytes)
              express  urgent  old  routine  acks  spent  allowance  (retries  probes)
      remote        3       0    0        0     0      3      2,000         0        3
      hq            0       0    0        0     0      0      2,000         0        0
      unsynced at remote, 619 bytes: fuel@1 (express), alarm@1 (express), mast@1 (urgent), fault@1 (urgent), note@1

    Still unsynced
      remote  fuel@1   express (lent)  100 of 100 bytes left  waiting since day 1, 23:59
      remote  alarm@1  express         200 of 200 bytes left  waiting since day 1, 23:59
      remote  mast@1   urgent (lent)   100 of 100 bytes left  waiting since day 1, 23:59
      remote  fault@1  urgent          201 of 201 bytes left  waiting since day 1, 23:59
      remote  note@1   routine         18 of 18 bytes left    waiting since day 1, 23:59
    The records differ.

    """
  expect_report(input, expected)
}

test "an alarm passes a long change, and a ticket is express once its photo is acknowledged"
    with scenarios {
  input = """
    express-share 20%
    days 2
    08:00 remote set photo 3000
    08:00 remote set ticket 150 urgent needs photo
    10:00 remote set alarm 60 urgent
    """
  expected = """
    Day 1
      08:00  remote writes photo@1 (routine, 3,000 bytes)
      08:00  remote writes ticket@1 (urgent, 150 bytes)
      10:00  remote writes alarm@1 (urgent, 60 bytes)
      10:03  hq gets alarm@1
              express  urgent  old  routine  acks  spent  allowance  (retries  probes)
      remote       75   1,725    0        0     0  1,800      2,000         0        9
      hq            0       0    0        0    36     36      2,000         0        0
      unsynced at remote, 1,473 bytes: photo@1 (urgent), ticket@1 (urgent)

    Day 2
      00:09  hq gets photo@1
      00:11  hq gets ticket@1
              express  urgent  old  routine  acks  spent  allowance  (retries  probes)
      remote      163   1,332    0        0     0  1,495      2,000         0        3
      hq            0       0    0        0    20     20      2,000         0        0

    Everything is synced.
    Both ends have the same records.

    """
  expect_report(input, expected)
}

test "express work cuts in between pieces, with its prerequisite first" with scenarios {
  input = """
    express-share 20%
    08:00 hq set manual 800 urgent
    08:03 hq set part 40
    08:03 hq set order 60 urgent needs part
    """
  expected = """
    Day 1
      08:00  hq writes manual@1 (urgent, 800 bytes)
      08:00    hq sends 3 bytes: how much of manual@1 do you have?
      08:01    remote sends 3 bytes: I have manual@1 up to 0
      08:02    hq sends 340 bytes: manual@1 from 0 to 337
      08:03    remote sends 4 bytes: I have manual@1 up to 337
      08:03  hq writes part@1 (routine, 40 bytes)
      08:03  hq writes order@1 (urgent, 60 bytes)
      08:04    hq sends 51 bytes: part@1 from 0 to 48
      08:05  remote gets part@1
      08:05    remote sends 2 bytes: I have applied part@1
      08:06    hq sends 72 bytes: order@1 from 0 to 69
      08:07  remote gets order@1
      08:07    remote sends 2 bytes: I have applied order@1
      08:08    hq sends 340 bytes: manual@1 from 337 to 673
      08:09    remote sends 4 bytes: I have manual@1 up to 673
      08:10    hq sends 141 bytes: manual@1 from 673 to 810
      08:11  remote gets manual@1
      08:11    remote sends 2 bytes: I have applied manual@1
              express  urgent  old  routine  acks  spent  allowance  (retries  probes)
      remote        0       0    0        0    17     17      2,000         0        0
      hq          123     824    0        0     0    947      2,000         0        3

    Everything is synced.
    Both ends have the same records.

    """
  expect_report(input, expected, "--show frames")
}

test "the express share runs out in the middle of a change, which resumes the next day"
    with scenarios {
  input = """
    express-share 20%
    days 2
    08:00 remote set photo 5000 urgent
    09:00 remote set a 150 urgent
    09:00 remote set b 150 urgent
    09:00 remote set c 150 urgent
    """
  expected = """
    Day 1
      08:00  remote writes photo@1 (urgent, 5,000 bytes)
      09:00  remote writes a@1 (urgent, 150 bytes)
      09:00  remote writes b@1 (urgent, 150 bytes)
      09:00  remote writes c@1 (urgent, 150 bytes)
      09:03  hq gets a@1
      09:05  hq gets b@1
              express  urgent  old  routine  acks  spent  allowance  (retries  probes)
      remote      400   1,400    0        0     0  1,800      2,000         0        6
      hq            0       0    0        0    33     33      2,000         0        0
      unsynced at remote, 3,708 bytes: c@1 (express), photo@1 (urgent)

    Day 2
      00:03  hq gets c@1
              express  urgent  old  routine  acks  spent  allowance  (retries  probes)
      remote       83   1,717    0        0     0  1,800      2,000         0        6
      hq            0       0    0        0    33     33      2,000         0        0
      unsynced at remote, 1,941 bytes: photo@1 (urgent)

    Still unsynced
      remote  photo@1  urgent  1,941 of 5,009 bytes left  waiting since day 1, 08:00
    The records differ.

    """
  expect_report(input, expected)
}

test "the express share overlaps the standby share, and leaves old work's alone" with scenarios {
  input = """
    express-share 20%
    old-after 1
    08:00 remote set stock 9000
    20:00 remote set alarm 60 urgent
    day 2
    08:00 remote set photo 3000 urgent
    20:00 remote set fault 100 urgent
    """
  expected = """
    Day 1
      08:00  remote writes stock@1 (routine, 9,000 bytes)
      20:00  remote writes alarm@1 (urgent, 60 bytes)
      20:03  hq gets alarm@1
              express  urgent  old  routine  acks  spent  allowance  (retries  probes)
      remote       75       0    0    1,725     0  1,800      2,000         0       12
      hq            0       0    0        0    40     40      2,000         0        0
      unsynced at remote, 7,316 bytes: stock@1

    Day 2
      08:00  remote writes photo@1 (urgent, 3,000 bytes)
      20:00  remote writes fault@1 (urgent, 100 bytes)
      20:03  hq gets fault@1
              express  urgent    old  routine  acks  spent  allowance  (retries  probes)
      remote      115     685  1,000        0     0  1,800      2,000         0       12
      hq            0       0      0        0    40     40      2,000         0        0
      unsynced at remote, 8,672 bytes: photo@1 (urgent), stock@1

    Still unsynced
      remote  photo@1  urgent   2,341 of 3,009 bytes left  waiting since day 2, 08:00
      remote  stock@1  routine  6,331 of 9,009 bytes left  waiting since day 1, 08:00
    The records differ.

    """
  expect_report(input, expected)
}

test "express work goes on as urgent work, and has no bytes of its own from express-until"
    with scenarios {
  input = """
    express-share 5%
    express-size 500
    express-until 12:00
    08:00 remote set fault 400 urgent
    08:00 hq set manual 3000 urgent
    13:00 hq set order 20 urgent
    """
  expected = """
    Day 1
      08:00  remote writes fault@1 (urgent, 400 bytes)
      08:00  hq writes manual@1 (urgent, 3,000 bytes)
      08:05  hq gets fault@1
      13:00  hq writes order@1 (urgent, 20 bytes)
              express  urgent  old  routine  acks  spent  allowance  (retries  probes)
      remote      100     318    0        0    31    449      2,000         0        3
      hq            0   1,800    0        0     8  1,808      2,000         0        6
      unsynced at hq, 1,268 bytes: order@1 (express), manual@1 (urgent)

    Still unsynced
      hq  order@1   express  29 of 29 bytes left        waiting since day 1, 13:00
      hq  manual@1  urgent   1,239 of 3,010 bytes left  waiting since day 1, 08:00
    The records differ.

    """
  expect_report(input, expected)
}
