# Reviews

## 2027-01-07, at 255cef4

Three bugs. In each, a record that's rewritten daily stops arriving for as long as the rewrites go on,
while a sound link takes 1,800 bytes a day. Each single step follows the rules under "Replacing" and
"Order" in NOTES.md, so those rules may have to change. But README.md said "a record that's rewritten
all the time still arrives", and the ticket says "a note that I rewrite every day still arrives".
All three use the default settings. Pipe the input into `tmp/main - | grep ' gets '`.

### 1. An urgent ticket never arrives, if it and the notes that it needs are rewritten daily

    for d in $(seq 365); do
      echo "day $d"
      echo "09:00 remote set notes 2500"
      echo "09:05 remote set fault 100 urgent needs notes"
    done

**Right:** a version of `fault` arrives every few days. The pair is about 2,600 bytes, or a day and a
half of sending, and urgent work is what the program is for. Without `needs notes`, 239 versions of
`notes` arrive.

**Seen:** `fault@2` arrives on day 3, and nothing at all in the 362 days after. Each morning both changes
are dropped, `notes` with most of it sent, and the next version starts from nothing. The run ends with
`fault@365 urgent 110 of 110 bytes left, waiting since day 3`. With `express-share 20%`, one `fault` arrives.

### 2. The same pair as routine work blocks other routine work, and piles up half-sent versions

    for d in $(seq 365); do
      echo "day $d"
      [ $d = 3 ] && echo "08:00 remote set timesheet 20"
      echo "09:00 remote set notes 2500"
      echo "09:05 remote set fault 100 needs notes"
    done

**Right:** all three records arrive within days. Without `needs notes`, the timesheet does, along with
250 versions of `notes` and 133 of `fault`.

**Seen:** nothing arrives after day 3, not even the 20-byte timesheet, which depends on nothing and is
old work from day 5. Each day's `notes` is partly sent, and then neither finished nor dropped. On day
365 the queue has 363 versions of it, and 272,282 bytes are unsynced.

### 3. A note that's saved at two sizes each day never arrives, and blocks other routine work

    for d in $(seq 365); do
      echo "day $d"
      [ $d = 3 ] && echo "08:00 remote set timesheet 20"
      echo "09:00 remote set notes 2000"
      echo "17:00 remote set notes 5000"
    done

**Right:** `notes` keeps arriving, and so does the timesheet. If both saves are 5000 bytes, which is more
to send, the timesheet arrives on day 6, and `notes` 128 times.

**Seen:** `notes@1` arrives on day 2, and nothing after it. Each version is dropped for the next before
it's finished, and the timesheet is still waiting on day 365. It's the same with `hold 4h` on both
saves, against rule 12. Marked `urgent`, `notes` also arrives only once.

### For the owner to decide
README.md or NOTES.md names each of these gaps. I ran each, and each could hurt a user.

- **A hold at one end can delay an urgent edit at the other that doesn't depend on it.** After
  `08:00 remote set notes 300 hold 2d`, `09:00 hq add fault 40 needs notes` and
  `10:00 hq set fault 50 urgent`, the urgent edit isn't even written until day 3, on an idle link. It
  waits behind the postponed `add`. Is that allowed by "it never blocks work that doesn't depend on it"?
- **Urgency isn't lent across the link.** An urgent edit at hq that needs a 100-byte routine change,
  queued behind 30,000 bytes at the remote end, arrives on day 18.
- **Express work can shut out an earlier urgent change.** A 1,000-byte urgent photo hadn't arrived after
  200 days, with four short alarms a day on a link that's up for six minutes a day. Nor had it with ten
  a day and `allowance hq 20`.
- **`old-share 100%` with old work at both ends stops everything, urgent work too.** With 30,000 bytes
  queued at each end, a 20-byte urgent fault from day 5 was still unsent on day 60. The setting gets no warning.
- **Scarce answers stall old work.** With README.md's `allowance hq 20` settings and a daily urgent
  flood, the 600-byte note arrived on day 91.

### Also tried, with no bug found
- 6,000 random scenarios, half of them repeating daily, with holds, lanes, outages, crashes, losses,
  repeats and extreme shares. A separate checker read their frames and events. No day went over its
  allowance, nothing arrived twice or before its prerequisites, every drop had a replacement, and no
  run stalled or ended with different records once the edits had stopped.
- 1,500 daily routines of `set`s with one size for each record and no `needs`. Every record kept arriving.
- Empty input, a byte-order mark, CRLF, non-ASCII names, records called `hold`, `urgent` and `needs`, bad
  and huge lengths and numbers, a folder as input, a full disk as output, and the report as input.
- 100,000,000 bytes from each end, a ten-year log, 10,000 postponed edits, 10,000 drops at once, and a
  year of 50 held notes a day. The slowest took 13 seconds.

## 2027-01-07, at d65e432

The code is the same as in the review above. I looked at edits that wait for the other end, long runs,
rewrites on a poor link, and whether the report agrees with itself. Three more bugs, and a worse effect
of two above. Pipe each input into `tmp/main -`.

### Bugs 1 and 3 above also shut out unrelated urgent changes

    for d in $(seq 365); do
      echo "day $d"
      [ $d = 5 ] && echo "08:00 remote set alarm 20 urgent"
      echo "09:00 remote set notes 2500"
      echo "09:05 remote set fault 100 urgent needs notes"
    done

**Right:** the alarm, which needs nothing, arrives within days.

**Seen:** on day 365, `alarm@1 urgent 29 of 29 bytes left, waiting since day 5`. It's the same beside
bug 3's two saves, if they're marked `urgent`. README.md warns only that routine work is blocked.

### 4. An urgent edit appears five days before the queued change that it needs from the other end

    days 8
    08:00 remote set survey 10000
    08:00 remote set plan 200 needs survey
    08:01 remote set order 50 needs plan
    09:00 hq set approval 40 urgent needs plan
    10:00 remote set plan 60 urgent

**Right:** hq writes `approval@1` on day 6, once it has `survey@1` and `plan@1`, as it does without the
last line. `plan@1` is never dropped, and NOTES.md says that a change "that's queued or has been
delivered is needed itself, even if there's a later version", and that an edit is postponed while its
node "hasn't received one of its prerequisites". SPEC.md has an urgent change never appear before them.

**Seen:** `plan@2` arrives on day 1 at 10:03, hq writes `approval@1` in that minute, and the remote end
has it at 10:06. hq gets `survey@1` and `plan@1` on day 6. An edit at the remote end that needs `plan@1`
does wait for both. If a later version is meant to be enough across the link, then NOTES.md is wrong,
and so is README.md's proved "a draft is queued once all that it needs has got here, and not before".

### 5. A log that's always synced takes minutes to run

    awk 'BEGIN {
      print "allowance remote 20000\nallowance hq 20000"
      for (d = 1; d <= 1095; d++) {
        print "day " d
        for (m = 0; m < 1440; m += 5) printf "%d:%02d remote add log 20\n", m / 60, m % 60
      }
    }'

**Right:** a few seconds. It's a reading every five minutes for three years, and no day ends with anything
unsynced. NOTES.md ties a run's time to its longest queue. With `set` for `add`, it takes 0.8 seconds.

**Seen,** with `--show totals`: 28 seconds for one year, 107 for two, and 236 for three. On default
settings, an hourly log for ten years takes 21 seconds.

### 6. A queue of half-sent versions takes time that grows with its cube

    for d in $(seq 3650); do
      echo "day $d"
      echo "09:00 remote set notes 2500"
      echo "09:05 remote set fault 100 needs notes"
    done

**Right:** seconds. NOTES.md says that time grows with the square of the queue, and gives 10 to 30
seconds for 20,000 changes. This one reaches 3,650.

**Seen,** with `--show totals`: 0.6 seconds for one year, 5 for two, 38 for four, and 467 for ten. It's
bug 2's routine, so mending that may hide this.

### For the owner to decide
Each follows the rules as they're written. I ran each, and each could hurt a user.

- **A postponed `set` wipes out newer work from the other end, with no conflict reported.** On day 1,
  `08:00 remote set photo 5000` and `09:00 hq set fault 50 needs photo`. On day 2,
  `10:00 remote set fault 80 urgent`, which arrives at once. On day 3 the photo arrives, and hq's edit
  from day 1 is written and replaces the urgent one at both ends. It counts as having seen it.
- **Old work's share goes on changes that have been lent urgency.** Each day has a new 3,000-byte routine
  photo, and an urgent ticket that needs it. A 20-byte timesheet from day 200 arrives on day 353, since
  the photos, which the report lists as urgent, are older. It arrives on day 202 if the photos are marked
  `urgent`, and on day 340 with no tickets. Is that what rule 5 means?
- **Probes in an outage can use up the express share.** With `express-share 5%` and `00:00 outage 22h`
  every day, the share is gone before the link is back. A 60-byte alarm from day 2 arrives on day 31,
  after the 50,000-byte urgent photo that it should pass. At 10% it arrives on day 2.

### Also tried, with no bug found
- 2,000 daily routines with no `needs`, in which both ends mix `set`, `add`, `urgent` and holds on the same
  records. Every record kept arriving, and so did unrelated changes.
- 1,500 more with losses, repeats, crashes, daily outages, long delays and small allowances. In 158,
  something was still waiting after 120 days. I read 90 of those, cut down to their fewest lines. They
  look like too little link time or allowance for the work, or `ack-share 0%`, but I didn't trace them.
- 3,000 random scenarios, each compared with itself under another `--show`, a shorter `--days`, `hold 0m`,
  the settings last, and on a sound link, an unrelated change that's held throughout. Nothing else
  differed, and the columns matched the frames. The given cases all pass.
- A scenario cut short, given twice, or read through a link or a pipe, a 20,000-byte name, and edits
  after the last day. One with only CR line ends that begins with a comment is read as empty.
- 20,000 prerequisites on one line, 5,000 urgent `add`s dropped at once, a 300-day outage, and a century
  with 2,000 changes unsynced. The slowest took 23 seconds. 3,000 changes behind a 100,000,000-byte one
  take 6 seconds, but 30 while a hold is in force. As urgent changes that need it, they take 62 with a
  lane and 6 without. NOTES.md says about twice, and up to about six times.
