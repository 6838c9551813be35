# bytesync

A remote workstation and headquarters sync their records over a narrow link, each on a small daily
allowance of bytes. Urgent changes go first, along with the earlier changes that they depend on.
Replaced changes are dropped, unless that would leave more urgent bytes to send, or set back one that's
started. Large ones go in pieces that resume, and old routine work has a share of its own. So can short
urgent changes, which then pass long ones in an express lane. A routine change can be held back while
it's still being worked on. The command runs both nodes through outages, losses, repeats and crashes,
and reports each day's spending and what remains unsynced.

    stet build
    tmp/main examples/settlement.txt
    tmp/main examples/settlement.txt --days 8 --seed 2 --show totals
    echo '08:00 remote set fault 400 urgent' | tmp/main - --show frames

It exits with 1 for a mistake in the scenario, 2 for a wrong option or a file that can't be read,
and 3 if the report can't be written.

## Scenarios

    allowance remote 1000
    loss 5%

    day 1
    08:00 remote set mast 300                     # replaces the record with 300 bytes
    09:00 remote set fault 80 urgent needs mast
    09:30 hq add fault 40 needs fault@1           # adds 40 bytes to the record
    10:00 remote set notes 300 hold 4h needs mast
    12:00 outage 20h
    day 2
    10:00 crash remote 30m

Events go in order of time. `fault@1` names the scenario's first change to `fault`, and after `needs`,
which takes any number of names, a plain `fault` means the latest one so far. An edit that needs a change
from the other end is written once that change has arrived, or a later `set` that replaces it has, even
if the first is still queued there.

A routine edit may have `hold` and a length, such as `30m`, `4h` or `2d`, where an urgent one has
`urgent`. The change takes effect at its own end at once, but sits out its turn for that long, so that a
later save can replace it before it's sent. Routine changes that depend on it wait too, and other work
goes past. Urgent work and old work ignore holds. So a held change goes early if it grows old, if an
urgent or old change depends on it, or if it takes over the urgency of one that's dropped for it.

Settings apply to the whole run:

| Setting, with its default | Meaning |
|-|-|
| `days N` | how long to run, by default to the last `day` |
| `allowance remote 2000`, `allowance hq 2000` | the bytes that the node may send each day |
| `old-after 2` | how many midnights it takes for a routine change to be old |
| `old-share 20%` | reserved for old work, while there is any |
| `ack-share 10%` | reserved for acknowledgments |
| `express-share 0%` | reserved for express work, and at most 100% together with the two above. At 0% there's no lane |
| `express-size 300` | the most bytes that an urgent change and the queued ones that it depends on may come to, for it to be express |
| `express-until 23:00` | when other traffic may use what's left of the express share |
| `standby 40%`, `evening 18:00` | what routine work leaves for urgent changes, until the evening |
| `frame 340` | the largest frame, in bytes |
| `delay 1m` | the longest that a frame takes |
| `loss 0%`, `repeats 0%` | the chance that a frame is lost, or arrives a second time |
| `crashes 0%` | the chance that a node crashes between paying for a frame and sending it |
| `seed 1` | picks the delays, losses, repeats and crashes |

In the report, `express`, `urgent`, `old`, `routine` and `acks` add up to `spent`. `express` is what
was paid from the express share, and is only there if that's above 0%. `retries` and `probes` are
parts of the first four. A probe asks how much of a change has arrived. A frame that was paid for
and then lost in a crash counts as spent, but not as a retry or a probe, and isn't shown. Unsynced
express work is listed first, and then other urgent work.

## Limits

- **A stale version is sometimes finished first.** That's the price of having a record that you keep
  rewriting keep arriving. Once a piece has gone in a change's turn, it's *started*, and is kept if its
  replacement has more to go, counting what each needs. The other end then gets the older version, and
  the newer one later. A started change still gives way to urgent or express work. But after three such
  setbacks, only a replacement that's urgent or express in its own right will do, so a stale version may
  even be finished after its replacement has arrived. NOTES.md has the exact rules.
- **What can't be dropped can pile up.** If a log or a chain of prerequisites grows faster than the link
  carries it, the records that wait behind it still arrive, but ever more seldom.
- **A tiny allowance with a large `standby` can stall the other end's old work.** An answer to old work
  may not use the standby share. If answers to urgent work use up all the rest, old work hears nothing,
  and can't move on until the urgent work stops. With `allowance hq 20`, `ack-share 20%` and
  `standby 100%`, a 600-byte note can wait out a flood of urgent work that lasts for months.
- **Urgency isn't lent across the link.** An urgent edit that needs a routine change from the other end
  is postponed until that, or a replacement, arrives in its ordinary turn, which can take weeks. Until
  then the edit isn't a change, and lends nothing, even to its prerequisites at its own end. Nor does it
  cut short a hold at the other end, and its node's later edits of the same record wait behind it.
- **Express work can use up a link that's only briefly up, or the other end's answers.** Its share limits
  its bytes, and not its time on the link or the answers that it takes. If either runs out first, an
  earlier long urgent change gets nothing that day, and so on for as long as express work keeps coming.
- **A postponed `set` counts as having seen what arrived meanwhile.** When it's written at last, it
  replaces that at both ends, even if it's newer and urgent, and no conflict is reported.
- **Old work's share can go on old changes that have been lent urgency.** If each day brings a large
  routine photo and an urgent ticket that needs it, a small routine change can wait for months behind the
  older photos, though the report lists those as urgent.
- **Probes in a long daily outage can use up a small express share.** With `express-share 5%` and a link
  that's down for the first 22 hours of each day, the share is gone before the link is back, and an alarm
  waits behind the long urgent change that it should pass.
- **`old-share 100%` with old work at both ends stops urgent work too.** Neither end can pay for an
  answer, so nothing moves. The setting gets no warning.

## How sure it is

The nodes' rules are in src/node.stet and the modules that it imports, and use no files or network.

**Proved,** of one node, for any frames, edits and times. Rules 1 to 14 are those in NOTES.md.
A draft is an edit as it's handed to a node. A frame's header takes at most 21 bytes, so anything over
42 pays for a probe and a piece.

*The allowance (rule 1)*
- Each frame that a node gives out, whether a piece, a retry, a probe or an acknowledgment, is
  charged to that day at its full size and under its own kind of traffic, and no day's charges exceed
  the allowance. No call takes a charge back, and a restart keeps the queue.
- Each kind of traffic leaves alone the shares that it has to. An answer to urgent work can use the
  standby share, and before the evening no other answer goes beyond its own share into that one. An
  answer that's due is withheld only when its kind has fewer than 21 bytes left to spend.
- A day begins with enough for both old work's share and the acknowledgments', and nothing that's sent
  changes that. So any answer can use what's left of the acknowledgments' share.

*Urgency and prerequisites (rules 2 and 3)*
- A draft is queued once each change that it needs has got here, or a later one by the same author to
  the same record has, and not before. That a `set` has then replaced the missing change is only tested.
- A draft's prerequisites are exactly this end's changes that it names, and for an `add`, this end's
  previous change to the record. Only if such a change was dropped does another stand for it, which is
  a later `set` of the same record.
- No piece of a change is sent until the other end has said that it applied each of those.
- Unless it's paid from the express share, a frame is for the change of its urgency that has waited
  longest, or for one that this needs, directly or not. Unless there's old work, routine changes that
  sit out their turn aren't counted.
- While an urgent change waits, other work is sent only if there is old work, and either urgent work
  has 42 bytes or fewer left to spend, or old work is owed a turn.
- Once its wait for an answer or for room is over, a node sends a piece or a probe if it has work with
  more than 42 bytes to spend, unless that sits out its turn. How long it waits is only tested.

*Replacing (rule 4)*
- A change leaves the queue only when it's acknowledged, or a later `set` of the same record is
  queued, which is then at least as urgent and as old. It isn't dropped while a queued change needs it.
- A `set` hides its author's earlier changes to the record, and the other end's up to the latest that
  its author had seen. Applying a change hides nothing else, and no record shows a hidden change.

*Old work (rule 5)*
- There is old work exactly when a routine change has waited through `old-after` midnights. A change
  has its draft's urgency and waits from when it was made, unless it took over from a dropped one.
- While there is old work, urgent work and acknowledgments leave its share of the day unspent, and
  what's spent as old work is for an old change or one that it needs.
- Old work earns a turn when an urgent piece goes ahead of it on a day when it has spent 21 bytes or
  fewer. On a later day, no urgent piece goes until that turn has been tried, unless old work has spent
  more than that or has 42 bytes or fewer of its share left. The turn puts at most one probe and one
  piece ahead of urgent work, and lapses when no old work is left.

*Arriving whole, and once (rule 6)*
- What's queued is the draft as it took effect here, each piece is cut from that, and changes and
  frames read back as they were written.
- An answer is about the change that was sent or asked about, and says truly how much of it is held.
  A change leaves the queue when the answer is `applied`.
- A probe never asks the other end to forget a queued change. That the other end does keep the pieces,
  and that sending resumes after them, is only tested.
- If a change's pieces were all cut from the same bytes, it can only be put together as those bytes.
- A change that has been put together takes effect, and is never put together again.
- A node answers `applied` only for such a change, which its records then show with those very bytes,
  unless a `set` has replaced it.

*Urgent bytes (rule 7)*
- A routine edit never adds to what's left to send of the urgent changes and of all that they lend
  their urgency to. Nor does dropping changes, whenever that happens.

*The express lane (rules 8 to 10)*
- Only express work is paid from the express share, and never more than that share in a day. Such a
  frame goes as urgent, and is for the express change that has waited longest, or for one that this
  needs. So express work passes an earlier urgent change only on those bytes.
- A day begins with the whole share for express work to spend. Before `express-until`, no other frame
  that's sent, not even an acknowledgment, takes a byte from what it may spend.
- While express work has more than 42 bytes to spend, nothing else is sent but answers, or old work
  when it's owed a turn.
- Whatever is written or received, an express change stays express until it's acknowledged, or until
  a later `set` of its record is queued and express.

*Holds (rules 11 and 12)*
- A change's hold is its draft's, counted from when it's written. Nothing changes it while the change is
  queued, not even a restart, or taking over from a dropped change.
- Except as urgent work or old work, no piece or probe is sent for a change within its hold, or for one
  that depends on such a change, directly or not. Those are the only changes that sit out their turn.
- The node's other queued changes are sent in the order above, whatever sits out. That doesn't cover
  edits at the other end, which a hold can postpone (see Limits).
- A node with nothing that it can send sets itself to look again by the minute that a hold is over. The
  end of a hold doesn't cut any other wait short.
- A held change leaves the queue only as any other does, under rule 4, and once the holds have run out,
  nothing sits out.

*Started changes (rule 14)*
- A piece starts the change whose turn it is, and no other. Nothing else starts a change, not even a
  probe, unless a started change to its record leaves the queue. That only a drop passes a start on, and
  only to the replacement, is only tested.
- A change stays started while it's queued, even through a restart. If it's dropped, a later queued `set`
  of its record is started.
- A started change is only picked to be dropped for a replacement that has no more to go, unless one of its
  replacements is urgent work and it isn't, or is express work and it isn't express.

**Where the proofs stop.** They're about each node's calls, and don't join the two ends. That one's
`applied` is what the other hears, and so that rules 3 and 6 hold across the link, is only tested. A
share that's set aside isn't always spent either, since that takes answers from the other end.

Nothing proves that a change ever arrives, whether it's urgent, old, held or rewritten.

**Only tested,** by examples and by an audit of hundreds of random scenarios and floods, which keeps its
own queues and books, and checks rules 1 to 6 and 8 to 12 again across the link:
- that once the edits stop, everything gets across, held or not, and both ends then have the same
  records, whichever version arrived first
- that replaced changes do get dropped, and that a node looks for them when a queued change is acknowledged
- that a record that's rewritten all the time keeps arriving, and shuts out nothing else (rule 13), which
  random routines check on a sound link, with sizes, prerequisites, urgency and holds that vary
- that a started change is dropped on a tie, does give way, and is refused a fourth setback and no earlier
  one, which the slow model below and examples check
- that an urgent change is dropped when that would add no urgent bytes, ties included, and nothing else
  keeps it, and that a change that's under way gives way to an express replacement unless it's express
  too, which a slow model of the queue checks
- that on a sound link with answers enough, old work spends all but 42 bytes of its share each day
- that work which has bytes to spend, and doesn't sit out its turn, never lies idle for longer than the
  longest wait between probes
- that a resting node starts on what a held change kept back, when a late answer says that it has arrived
- that express work uses the last 42 bytes of its share, that the first express change cuts the wait
  short, and that waiting work starts at `express-until`
- that probes go round the clock, and so find a link that's up at the same hours each day
- that while nothing piles up, a run's time grows in step with its days
- the backoff, reading a scenario, the simulator and the report

**Checked at run time:** that a new change's prerequisites are queued or delivered.

**Assumed:** a node's state is saved in one step before its frame leaves, the link never damages or
forges a frame, and a draft gives the right record for each change that it needs. The simulator keeps
that state in memory.
