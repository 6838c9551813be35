# bytesync

A remote workstation and headquarters sync their records over a narrow link, each on a small daily
allowance of bytes. Urgent changes go first, along with the earlier changes that they depend on.
Replaced changes are dropped, large ones go in pieces that resume, and old routine work has a share
of its own. The command runs both nodes through outages, losses, repeats and crashes, and reports
each day's spending and what remains unsynced.

    stet build
    tmp/main examples/settlement.txt
    tmp/main examples/settlement.txt --days 8 --seed 2 --show totals
    echo '08:00 remote set fault 400 urgent' | tmp/main - --show frames

It exits with 1 for a mistake in the scenario, 2 for a wrong option or a file that can't be read,
and 3 if the report can't be written.

## Scenarios

    allowance remote 1000
    loss 5%

    day 1
    08:00 remote set mast 300                     # replaces the record with 300 bytes
    09:00 remote set fault 80 urgent needs mast
    09:30 hq add fault 40 needs fault@1           # adds 40 bytes to the record
    12:00 outage 20h
    day 2
    10:00 crash remote 30m

Events go in order of time. `fault@1` names the scenario's first change to `fault`, and after `needs`,
which takes any number of names, a plain `fault` means the latest one so far. Settings hold for the
whole run:

| Setting, with its default | Meaning |
|-|-|
| `days N` | how long to run, by default to the last `day` |
| `allowance remote 2000`, `allowance hq 2000` | the bytes that the node may send each day |
| `old-after 2` | how many midnights it takes for a routine change to be old |
| `old-share 20%` | reserved for old work, while there is any |
| `ack-share 10%` | reserved for acknowledgments |
| `standby 40%`, `evening 18:00` | what routine work leaves for urgent changes, until the evening |
| `frame 340` | the largest frame, in bytes |
| `delay 1m` | the longest that a frame takes |
| `loss 0%`, `repeats 0%` | the chance that a frame is lost, or arrives a second time |
| `crashes 0%` | the chance that a node crashes between paying for a frame and sending it |
| `seed 1` | picks the delays, losses, repeats and crashes |

In the report, `urgent`, `old`, `routine` and `acks` add up to `spent`. `retries` and `probes` are
parts of the first three. A probe asks how much of a change has arrived.

## How sure it is

The nodes' rules are in src/node.stet and the modules that it imports, and use no files or network.

**Proved,** for any frames, edits and times:
- Each frame that a node gives out, whether a piece, a retry, a probe or an acknowledgment, is
  charged to that day at its full size, and no day's charges exceed the allowance. A restart keeps
  the charges and the queue.
- No piece of a change is sent until the other end has said that it applied each prerequisite that
  the change was queued with. Working out that list is only tested.
- A piece that's sent as urgent belongs to an urgent change, or to one that an urgent change needs,
  directly or not.
- While an urgent change waits, other work is sent only if there is old work, and either urgent work
  has 42 bytes or fewer left to spend, or old work is owed a turn (see NOTES.md). When work counts as
  old, and when it's owed a turn, are only tested.
- While there is old work, urgent work and acknowledgments leave its share of the day unspent.
- A change leaves the queue only when it's acknowledged, or a later `set` of the same record is
  queued, which is then at least as urgent and as old. It isn't dropped while a queued change needs it.
- A change that has been put together from its pieces is never put together again.

**Only tested,** by examples and by an audit of hundreds of random scenarios: that everything gets
across in the end with the right bytes, that replaced changes do get dropped, that a `set` hides just
what its author had seen, that both ends end up with the same records, and the formats, the backoff,
the simulator and the report.

**Checked at run time:** that a new change's prerequisites are queued or delivered.

**Assumed:** a node's state is saved in one step before its frame leaves, and the link never damages
or forges a frame. The simulator keeps that state in memory.
