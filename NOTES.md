# Notes

## Open questions
- **May a started change be set back only three times?** Giving way and ties, just as the ticket words
  them, break rule 13 in some routines. With `09:00 remote set notes 5000`,
  `09:05 remote set fault 100 urgent needs notes` and `12:00 remote set fault 100 urgent` each day,
  `notes` would never arrive, and nor would any later routine change. So rule 13 wins, and a fourth
  setback is refused (see Replacing). Three is my choice. Fewer would get such a record across sooner,
  but depart from the ticket's words more often.

## Rules that must always hold
1. My node never sends more than its allowance in a day, counting retries and acknowledgments, even
   if it crashes.
2. My urgent change goes first, and takes along exactly the earlier changes that it depends on.
3. A change never shows up at the other end before the changes that it depends on. For one of those
   that the other end wrote, a later `set` that replaces it will do.
4. My change is dropped only when a queued one fully replaces it.
5. A stream of urgent changes can't take the share that's reserved for my old routine work.
6. Whatever is lost, repeated or interrupted, each change arrives whole and takes effect once, and
   when nothing is left to sync, both ends have the same records, whichever version arrived first.
7. A routine edit never adds to the urgent bytes that my node has left to send.
8. Before `express-until`, nothing but my express work can spend the bytes of its share.
9. Express work passes my earlier urgent changes by no more than that share in a day.
10. No later edit pushes my express change out of the lane: it's sent, or an express replacement is.
11. While my change sits out its turn, it never blocks work that doesn't depend on it.
12. A hold loses nothing: my change, or one that replaces it, still gets across.
13. A record that I keep rewriting keeps arriving, so long as its kind of work gets bytes across, and
    the rewrites never shut out another change for good.
14. Replacing a started change never leaves it more to go, unless it gives way to urgent or express work.

## Other rules
Spending
- There are two nodes, `remote` and `hq`, which follow the same rules. Each has its own allowance.
- Unspent bytes don't carry over. Headers count, and so does a frame that was paid for and then lost
  in a crash.
- Even urgent work leaves the acknowledgments' share alone, so that the other end is never shut out.
- Acknowledgments may go beyond their share, but only those for urgent work may use the standby share.
  An answer to old work may not.
- A node sends one frame and waits for its answer. After a pause, a timeout or a restart it probes
  before it risks a piece.
- Silence doubles the wait between probes, up to half an hour, or longer if a day of probes would cost
  over a tenth of the allowance. That longest wait is cut by up to a quarter, by a different amount
  each time, so that probes go round the clock. A node's first urgent change cuts the wait short, and
  so does its first express one, whether an edit or an answer made it express.
- An allowance or a share that's too small for a probe and a byte of data moves nothing, and nor
  does a node whose other end can't pay for one answer, as with `old-share 100%` and old work at both
  ends. If the shares leave routine work only the evening, that has to be longer than a round trip.

Order
- There are two urgencies, urgent and routine. Within each, the change that has waited longest goes first,
  except in the express lane, and except for those that sit out their turn.
- Urgent work goes first in time, but can't spend old work's share. If old work got no turn on a day
  that urgent work did, because the link's time or the other end's acknowledgments ran out, one piece
  of it goes first on the next day that the link works.
- A turn that's owed to old work lapses once there's no old work left. If it has to probe first and
  gets no answer, urgent work goes on, and the turn is tried again on a later day. Old work has had
  its turn on a day when it has spent over 21 bytes.
- An `add` also needs its author's previous change to that record.
- Needing a change of my own end's that has been dropped means needing the one that it was dropped for.
  One that's queued or has been delivered is needed itself, even if there's a later version.
- An edit that needs a change from the other end is written once that change has arrived, or a later
  `set` that replaces it has, even if the first is still queued there.
- An edit is postponed until then, and while its node is down. That node's later edits of the same
  record wait behind it.
- Urgency isn't lent across the link. An edit that's postponed isn't a change yet, and lends nothing.
- A change is unsynced until its acknowledgment gets back, even if it has been applied.

The express lane
- A queued urgent change is express while it and all the queued changes that it depends on, directly or
  not, come to at most `express-size`. Each counts once, at its whole size, however much is sent. It
  lends that standing to what it depends on, and together these are express work.
- At `express-share 0%` nothing is express. Any other share has express work, even if it rounds to 0 bytes.
- Express work goes before other urgent work while the day's share lasts, longest waiting first, and
  prerequisites before that. It cuts in between a long change's pieces.
- Its pieces, retries and probes are paid from the share first, and a piece is cut to fit. When what's
  left won't get a byte across, after a probe if one is needed, it takes its ordinary urgent turn, paid
  as urgent. That's judged for each frame, so bytes too few for a probe may still go on a piece.
- Before `express-until`, all other traffic leaves what's left of the share unspent, even acknowledgments,
  and even if nothing is express. Traffic that has to leave the standby share too leaves the larger.
- From `express-until`, waiting work starts on what's left at once, though not in a wait between probes.
  Express work still goes first, within the share and whatever urgent work may still spend.
- In every other way it's urgent work. It leaves old work's and the acknowledgments' shares alone, a turn
  that's owed to old work comes first, and answers to it are answers to urgent work.

Holds
- A routine change with a hold takes effect at its own end at once, and is queued and unsynced. It sits
  out its turn for that long from when it's written, even through a crash. If the edit is postponed,
  so is the start of its hold. `hold 0m` is no hold, but is still a mistake beside `urgent`.
- Routine changes that depend on it, directly or not, sit out their turns too. Other work goes past them.
- When the hold is over, it has its usual place by how long it has waited, even between another change's
  pieces. A resting node starts on it in that minute, but a wait between probes isn't cut short.
- Urgent work ignores holds, by rule 2. A held change goes as urgent work if an urgent change depends on
  it, or if it takes over the urgency of one that's dropped for it.
- Old work ignores holds: an old change's own, and those of the changes that it depends on. A change
  ages while it's held.
- A held change that was sent as such work, and no longer is any, sits out the rest of its hold, however
  much is sent. Once it's acknowledged, it holds nothing back.
- A hold makes no difference to what's dropped. A replacement has its own hold, or none.

Replacing
- A `set` replaces all that its author had seen of the record. What the other end wrote meanwhile is
  kept beside it, and two such `set`s are reported as a conflict until a later one replaces both.
- A change is dropped only for a queued replacement, and never for one that has been delivered.
- A `set` takes over the urgency and the age of the changes that are dropped for it, but not their
  prerequisites or their holds.
- An urgent change is dropped only if that leaves the node no more urgent bytes than it had, so on a tie
  it's dropped. Urgent bytes are what's left to send of each queued urgent change, and of each queued
  change that these lend their urgency to, counted once. Changes are judged one at a time.
- A change is dropped for its record's latest queued `set`. If that would add urgent bytes, it's dropped
  for the latest of its replacements that's urgent or has been lent urgency, if there is one. So an
  urgent change may be dropped for a replacement that isn't the latest.
- An express change is dropped only if the replacement that those rules pick would then be express too.
  Otherwise it's kept and sent, even if that replacement is urgent.
- An urgent change that's kept goes in its own turn. Its replacement takes over nothing from it, and
  unless it's urgent itself, goes as routine work, or as old work once it's old.
- A kept change is judged again whenever the node looks for changes to drop: at each `set`, at each
  urgent edit, when an answer says how much of a replaced change is held, and when one says that a
  queued change was applied.
- A half-sent change is finished, and not dropped, if what's left of it is shorter than its
  replacement, unless only the replacement is urgent or has been lent urgency. While a piece of it is
  unanswered, that decision waits for the answer.
- A change is started once a piece is sent in its turn, whether of itself or of one that it needs, even
  if that piece is lost. A prerequisite that goes in its own turn, or in another change's, doesn't start
  it, and nor does a probe. It stays started through a crash, and a replacement becomes started when a
  started change is dropped for it.
- A started change is kept if the replacement that's picked for it has more to go, but not on a tie. What
  a change has to go is what's left to send of it and of all the queued changes that it depends on,
  directly or not, each counted once. A piece is left to send until it's answered. Like a half-sent
  change, it gives way if only a replacement is urgent or has been lent urgency.
- Being half-sent or started, or an unanswered piece, doesn't keep a change that isn't express, if one of
  its replacements is express work. A routine one that would only be express once it took over doesn't count.
- Dropping a started change is a setback if its replacement has more to go, or as much while a piece that
  only the dropped change has a use for is unanswered. It isn't one if the replacement is then urgent or
  express in its own right, and the change wasn't. A replacement takes over the count, and keeps the
  larger if it has one. A change with three setbacks is kept if dropping it would be a fourth.

The simulator
- A run lasts up to 36,500 days, a change has up to 100,000,000 bytes, and an allowance up to a terabyte.
- While nothing piles up, a run's time grows in step with its days, however long a record's log gets.
- It also grows with the square of its longest queue. 20,000 queued changes take a few seconds, or about
  a minute if half are urgent changes that are kept. Kept changes are judged again at each acknowledgment,
  and cost more still if they or their replacements need long chains of small changes. A long queue also
  takes several times as long while a hold is in force, or if it's of short urgent changes that don't fit
  an express lane, or are kept in it.
- Within one minute, outages and crashes come before edits, whatever the order of their lines.
- A random crash keeps a node down for 5 minutes, and a repeat comes up to 6 hours late.
