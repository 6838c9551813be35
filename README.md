# bytesync

A telephone technician in a Greenland settlement keeps fault tickets and equipment notes, and so does
headquarters. Their backup satellite link lets each of them send only a few thousand bytes a day.
bytesync has the rules that decide what each end sends first, so that an urgent ticket doesn't wait for
the routine paperwork, and the paperwork still gets its turn.

The command is a simulator, for whoever has to plan such a link or work on its rules. You give it a
scenario, which says who edits what and when the link fails. It reports what arrived, what each day
cost, and what's still waiting. It sends nothing over a real network.

## Running it

Build the program with `stet build`, and give it a scenario. In this one, the technician's end, which
is called `remote`, may send 1,000 bytes a day to headquarters, which is called `hq`.

```
tmp/main - <<END
days 2
allowance remote 1000
08:00 remote set stock 600
08:00 remote set mast 300
08:00 remote set fault 80 urgent needs mast
12:00 remote set rota 100
13:00 remote set rota 120
END
```

It prints this report:

```
Day 1
  08:00  remote writes stock@1 (routine, 600 bytes)
  08:00  remote writes mast@1 (routine, 300 bytes)
  08:00  remote writes fault@1 (urgent, 80 bytes)
  08:03  hq gets mast@1
  08:05  hq gets fault@1
  12:00  remote writes rota@1 (routine, 100 bytes)
  13:00  remote writes rota@2 (routine, 120 bytes)
  13:00  remote drops rota@1, replaced by rota@2
          urgent  old  routine  acks  spent  allowance  (retries  probes)
  remote     406    0      494     0    900      1,000         0        6
  hq           0    0        0    21     21      2,000         0        0
  unsynced at remote, 256 bytes: stock@1, rota@2

Day 2
  00:03  hq gets stock@1
  00:05  hq gets rota@2
          urgent  old  routine  acks  spent  allowance  (retries  probes)
  remote       0    0      266     0    266      1,000         0        3
  hq           0    0        0     8      8      2,000         0        0

Everything is synced.
Both ends have the same records.
```

The urgent fault goes first, along with the notes on the mast that it needs. The stock list takes the
rest of the day's bytes, apart from those that are kept for acknowledging what `hq` sends. The first
rota is rewritten before its turn comes, so it's never sent.

You can also name a file, as in `tmp/main examples/settlement.txt`. The options `--days 8` and `--seed 2`
override the scenario's own settings. `--show totals` leaves out the events, and `--show frames` adds
everything that's sent. The program exits with 1 for a mistake in the scenario, with 2 for a wrong option
or a file that can't be read, and with 3 if the report can't be written.

## Scenarios

    allowance remote 1000
    loss 5%

    day 1
    08:00 remote set mast 300                     # replaces the record with 300 bytes
    09:00 remote set fault 80 urgent needs mast
    09:30 hq add fault 40 needs fault@1           # adds 40 bytes to the record
    10:00 remote set notes 300 hold 4h needs mast
    12:00 outage 20h
    day 2
    10:00 crash remote 30m

Events go in order of time. Each end is a *node*, and both follow the same rules. An edit makes a
*change*, which waits in its node's queue until it's sent. `fault@1` names the scenario's first change to
`fault`. After `needs`, which takes any number of names, a plain `fault` means the latest one so far.

An edit is *postponed* while its node is down, or while it lacks a change from the other end (rule 3 in
NOTES.md). That node's later edits of the same record wait behind it.

A change is *routine* unless it's marked `urgent`, and a node sends four kinds of work:

- **Urgent work** is the urgent changes, and those that they depend on, which are *lent* that urgency.
- **Express work** is the short urgent changes, and those that they depend on. If you give it a share of
  the allowance, it passes longer urgent work in a *lane* of its own.
- **Old work** is the routine changes that have waited for days, and those that they depend on. It has a
  share too, so that urgent work can't shut it out.
- **Routine work** is the rest.

A routine edit may have `hold` and a length, such as `30m`, `4h` or `2d`, where an urgent one has
`urgent`. The change takes effect at its own end at once, but sits out its turn for that long, so that a
later save can replace it before it's sent. Routine changes that depend on it wait too, and other work
goes past. Urgent work and old work ignore holds. So a held change goes early if it grows old, if an
urgent or old change depends on it, or if it takes over the urgency of one that's dropped for it.

The link carries *frames*. A frame is a *piece* of a change, a *probe* that asks how much of a change has
arrived, or an *answer* to one of those, which is also called an acknowledgment.

Settings apply to the whole run:

| Setting, with its default | Meaning |
|-|-|
| `days N` | how long to run, by default to the last `day` |
| `allowance remote 2000`, `allowance hq 2000` | the bytes that the node may send each day |
| `old-after 2` | how many midnights it takes for a routine change to be old |
| `old-share 20%` | reserved for old work, while there is any |
| `ack-share 10%` | reserved for acknowledgments |
| `express-share 0%` | reserved for express work, and at most 100% together with the two above. At 0% there's no lane |
| `express-size 300` | the most bytes that an urgent change and the queued ones that it depends on may come to, for it to be express |
| `express-until 23:00` | when other traffic may use what's left of the express share |
| `standby 40%`, `evening 18:00` | what routine work leaves for urgent changes, until the evening |
| `frame 340` | the largest frame, in bytes |
| `delay 1m` | the longest that a frame takes |
| `loss 0%`, `repeats 0%` | the chance that a frame is lost, or arrives a second time |
| `crashes 0%` | the chance that a node crashes between paying for a frame and sending it |
| `seed 1` | picks the delays, losses, repeats and crashes |

## The report

The columns `express`, `urgent`, `old`, `routine` and `acks` add up to `spent`. `express` is what was paid
from the express share, and is only there if that's above 0%. `retries` and `probes` are parts of the
first four. A frame that was paid for and then lost in a crash counts as spent, but not as a retry or a
probe, and isn't shown.

A change is unsynced until its acknowledgment gets back, even if it has arrived. Unsynced express work is
listed first, and then other urgent work.

## Limits

- **A stale version is sometimes finished first.** That's the price of having a record that you keep
  rewriting keep arriving. Once a piece has gone in a change's turn, it's *started*, and is kept if its
  replacement has more to go, counting what each needs. The other end then gets the older version, and
  the newer one later. A started change still gives way to urgent or express work. But after three such
  setbacks, only a replacement that's urgent or express in its own right will do, so a stale version may
  even be finished after its replacement has arrived. NOTES.md has the exact rules.
- **What can't be dropped can pile up.** If a log or a chain of prerequisites grows faster than the link
  carries it, the records that wait behind it still arrive, but ever more seldom.
- **A tiny allowance with a large `standby` can stall the other end's old work.** An answer to old work
  may not use the standby share. If answers to urgent work use up all the rest, old work hears nothing,
  and can't move on until the urgent work stops. With `allowance hq 20`, `ack-share 20%` and
  `standby 100%`, a 600-byte note can wait out a flood of urgent work that lasts for months.
- **Urgency isn't lent across the link.** An urgent edit that needs a routine change from the other end
  is postponed until that, or a replacement, arrives in its ordinary turn, which can take weeks. Until
  then the edit isn't a change, and lends nothing, even to its prerequisites at its own end. Nor does it
  cut short a hold at the other end.
- **Express work can use up a link that's only briefly up, or the other end's answers.** Its share limits
  its bytes, and not its time on the link or the answers that it takes. If either runs out first, an
  earlier long urgent change gets nothing that day, and so on for as long as express work keeps coming.
- **A postponed `set` counts as having seen what arrived meanwhile.** When it's written at last, it
  replaces that at both ends, even if it's newer and urgent, and no conflict is reported.
- **Old work's share can go on old changes that have been lent urgency.** If each day brings a large
  routine photo and an urgent ticket that needs it, a small routine change can wait for months behind the
  older photos, though the report lists those as urgent.
- **Probes in a long daily outage can use up a small express share.** With `express-share 5%` and a link
  that's down for the first 22 hours of each day, the share is gone before the link is back, and an alarm
  waits behind the long urgent change that it should pass.
- **`old-share 100%` with old work at both ends stops urgent work too.** Neither end can pay for an
  answer, so nothing moves. The setting gets no warning.

## What's proved, and what's only tested

**These are proved of one node,** whatever edits and frames it's given, and whenever they come:

- Each frame that it sends is charged in full, and no day's charges go over the allowance.
- Other traffic leaves the acknowledgments' share alone, and old work's while there is old work. Before
  `express-until`, it leaves the express share alone too. Only express work is paid from that share, and
  never more than the share in a day.
- No piece of a change is sent until the other end has said that it applied each of this node's changes
  that it needs, or a replacement for one that was dropped.
- While an urgent change waits, other work goes only if there is old work, and either urgent work is
  nearly out of bytes, or old work is owed a turn. Within each kind of work, the change that has waited
  longest goes first, with what it needs, unless it sits out its turn.
- A change leaves the queue only when it's acknowledged, or when a later `set` of its record is queued.
  It isn't dropped while a queued change needs it.
- Neither a routine edit nor a drop adds to the urgent bytes that are left to send, and no edit takes a
  change out of the express lane, unless its replacement is in it.
- Except as urgent work or old work, nothing is sent for a change that's on hold, or for one that
  depends on it. The node's other queued changes go past them.
- A started change is only picked to be dropped for a replacement that has no more to go, unless one of
  its replacements is urgent work or express work.
- Pieces that were cut from a change can only be put together as that change, which takes effect once.

**The rest is only tested,** by examples, by a slow model of the queue, and by an audit of hundreds of
random scenarios. The proofs don't join the two ends, and nothing proves that a change ever arrives. So
these are only tested:

- Everything gets across once the edits stop, after what it depends on, and both ends then have the same
  records. A record that's rewritten all the time keeps arriving, and shuts out nothing else.
- A replaced change does get dropped when nothing keeps it, and a fourth setback is refused.
- A share that's set aside does get spent, and sending resumes where it stopped.
- A node waits no longer than it should, and its probes find a link that's only up at certain hours.
- Scenarios are read, simulated and reported correctly, in a time that grows in step with their days
  while nothing piles up.

That a new change's prerequisites are queued or delivered is checked on every call. It's assumed that a
node's state is saved in one step before its frame leaves, that the link never damages or forges a frame,
and that an edit names the right record for each change that it needs.

## Working on it

NOTES.md has the exact rules. The nodes' code starts at src/node.stet, and src/drops.stet says why a
change is dropped or kept. The tests of whole reports are in src/cases/, by subject. Run `stet prove` for
the proofs and `stet test --scripts` for the tests. `stet prove --list-claims` lists all that's proved.
