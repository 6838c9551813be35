# Notes

## Rules that must always hold
1. My node never sends more than its allowance in a day, counting retries and acknowledgments, even
   if it crashes.
2. My urgent change goes first, and takes along exactly the earlier changes that it depends on.
3. A change never shows up at the other end before the changes that it depends on. If the other end
   wrote one of those, my edit is postponed until that has arrived here, or a later `set` that
   replaces it has, even if the first is still queued there.
4. My change is dropped only when a queued one fully replaces it.
5. A stream of urgent changes can't take the share that's reserved for my old routine work.
6. Whatever is lost, repeated or interrupted, each change arrives whole and takes effect once, and
   when nothing is left to sync, both ends have the same records, whichever version arrived first.
7. A routine edit never adds to the urgent bytes that my node has left to send.
8. Before `express-until`, nothing but my express work can spend the bytes of its share.
9. Express work passes my earlier urgent changes by no more than that share in a day.
10. No later edit pushes my express change out of the lane: it's sent, or an express replacement is.
11. While my change sits out its turn, it never blocks work that doesn't depend on it.
12. A hold loses nothing: my change, or one that replaces it, still gets across.
13. A record that I keep rewriting keeps arriving, so long as its kind of work gets bytes across, and
    the rewrites never shut out another change for good.
14. Replacing a started change never leaves it more to go, unless it gives way to urgent or express work.

## Other rules
### Spending
- Unspent bytes don't carry over, and headers count.
- Even urgent work leaves the acknowledgments' share alone, so that the other end is never shut out.
  Acknowledgments may go beyond it, but only those for urgent work may use the standby share.
- A node sends one frame and waits for its answer. After a pause, a timeout or a restart it probes
  before it risks a piece.
- Silence doubles the wait between probes, up to half an hour, or longer if a day of probes would cost
  over a tenth of the allowance. That longest wait is cut by up to a quarter, by a different amount
  each time, so that probes go round the clock.
- Only a node's first urgent change cuts that wait short, or its first express one, whether an edit or an
  answer made it express. A node that isn't waiting for an answer starts at once when a hold is over,
  or at `express-until`.
- An allowance or a share that's too small for a probe and a byte of data moves nothing, and nor does a
  node whose other end can't pay for one answer. If the shares leave routine work only the evening, that
  has to be longer than a round trip.

### Order
- Within each urgency, the change that has waited longest has the turn, even between another change's
  pieces. The express lane and holds are the only exceptions.
- If old work got no turn on a day that urgent work did, because the link's time or the other end's
  acknowledgments ran out, it's owed one: a piece of it goes first, even before express work, on the
  next day that the link works. It has had its turn on a day when it has spent over 21 bytes.
- An owed turn lapses once there's no old work left. If it has to probe first and gets no answer, urgent
  work goes on, and the turn is tried again on a later day.
- An `add` also needs its author's previous change to that record.
- Needing a change of my own end's that has been dropped means needing the one that it was dropped for.
  One that's queued or has been delivered is needed itself, even if there's a later version.

### The express lane
- Toward `express-size`, each queued change counts once, at its whole size, however much is sent.
- Any share above 0% has express work, even if it rounds to 0 bytes.
- Express work goes before other urgent work while the day's share lasts, longest waiting first, and
  cuts in between a long change's pieces.
- Its pieces, retries and probes are paid from the share first, and a piece is cut to fit. When what's
  left won't get a byte across, after a probe if one is needed, it takes its ordinary urgent turn, paid
  as urgent. That's judged for each frame, so bytes too few for a probe may still go on a piece.
- Rule 8 binds acknowledgments too, and holds even if nothing is express. Traffic that also has to leave
  the standby share leaves the larger of the two.
- From `express-until`, express work still goes first, within the share and whatever urgent work may
  still spend.

### Holds
- A hold runs from when the change is written, even through a crash, and the change ages meanwhile. If the
  edit is postponed, so is the start of its hold.
- `hold 0m` is no hold, but is still a mistake beside `urgent`.
- A held change that was sent as urgent work or old work, and no longer is any, sits out the rest of its
  hold, however much is sent. Once it's delivered, it holds nothing back.

### Replacing
- A `set` replaces all that its author had seen of the record. What the other end wrote meanwhile is
  kept beside it, and two such `set`s are reported as a conflict until a later one replaces both.
- A node looks for changes to drop at each `set`, at each urgent edit, when an answer gives the progress of
  a change that has a queued replacement, and when one says that a queued change was applied.
- It judges its changes one at a time, from the top of the queue, and starts again after each drop. A new
  change joins the end of the queue, and when one is dropped or delivered, the last takes its place. That
  gives the order of a minute's drops.
- A change is dropped for its *heir*, which is its record's latest queued `set`. If that would add urgent
  bytes, the heir is the latest of its replacements that's urgent work already.
- *Urgent bytes* are what's left to send of each queued urgent change, and of each queued change that
  these lend their urgency to, counted once. What a change has *to go* is what's left to send of it and
  of all the queued changes that it depends on, counted once. A piece is left to send until it's answered.
- A change is *started* once a piece is sent in its turn, whether of itself or of one that it needs, even
  if that piece is lost. It stays so through a crash. A probe doesn't start it, and nor does a
  prerequisite that goes in its own turn, or in another change's.
- A replaced change is kept for any of these reasons, and for no other:
  - A queued change needs it.
  - It has no heir, since dropping it would add urgent bytes. A tie adds none.
  - It's express, and its heir wouldn't be, even if the heir is urgent.
  - It's under way: a piece of it is unanswered, or it's half sent and what's left is shorter than its
    heir, or it's started and its heir has more to go. But it *gives way* if it's routine and one of its
    replacements is urgent work, or if it isn't express and one of them is express work. A routine
    replacement that would only be express once it took over doesn't count.
  - It has had three setbacks, and this would be the fourth.
- Dropping a started change is a *setback* if its heir has more to go, or as much while a piece that only
  the dropped change has a use for is unanswered. It isn't one if the heir is then urgent or express in its
  own right, and the change wasn't.
- An heir takes over the dropped change's urgency, age and start, and its count of setbacks if that's the
  larger, but not its prerequisites or its hold. It takes nothing from a change that's kept, which goes in
  its own turn.

### The simulator
- A run lasts up to 36,500 days, a change has up to 100,000,000 bytes, and an allowance up to a terabyte.
- While nothing piles up, a run's time grows in step with its days, however long a record's log gets.
- It also grows with the square of its longest queue. 20,000 queued changes take a few seconds, or about
  a minute if half are urgent changes that are kept. Kept changes cost more still if they or their
  replacements need long chains of small changes. A long queue also takes several times as long while a
  hold is in force, or if it's of short urgent changes that don't fit an express lane, or are kept in it.
- Within one minute, outages and crashes come before edits, whatever the order of their lines.
- A random crash keeps a node down for 5 minutes, and a repeat comes up to 6 hours late.
