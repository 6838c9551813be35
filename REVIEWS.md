# Reviews

## 2027-01-07, at 255cef4

Three bugs. In each, a record that's rewritten daily stops arriving for as long as the rewrites go on,
while a sound link takes 1,800 bytes a day. Each single step follows the rules under "Replacing" and
"Order" in NOTES.md, so those rules may have to change. But README.md said "a record that's rewritten
all the time still arrives", and the ticket says "a note that I rewrite every day still arrives".
All three use the default settings. Pipe the input into `tmp/main - | grep ' gets '`.

### 1. An urgent ticket never arrives, if it and the notes that it needs are rewritten daily

    for d in $(seq 365); do
      echo "day $d"
      echo "09:00 remote set notes 2500"
      echo "09:05 remote set fault 100 urgent needs notes"
    done

**Right:** a version of `fault` arrives every few days. The pair is about 2,600 bytes, or a day and a
half of sending, and urgent work is what the program is for. Without `needs notes`, 239 versions of
`notes` arrive.

**Seen:** `fault@2` arrives on day 3, and nothing at all in the 362 days after. Each morning both changes
are dropped, `notes` with most of it sent, and the next version starts from nothing. The run ends with
`fault@365 urgent 110 of 110 bytes left, waiting since day 3`. With `express-share 20%`, one `fault` arrives.

### 2. The same pair as routine work blocks other routine work, and piles up half-sent versions

    for d in $(seq 365); do
      echo "day $d"
      [ $d = 3 ] && echo "08:00 remote set timesheet 20"
      echo "09:00 remote set notes 2500"
      echo "09:05 remote set fault 100 needs notes"
    done

**Right:** all three records arrive within days. Without `needs notes`, the timesheet does, along with
250 versions of `notes` and 133 of `fault`.

**Seen:** nothing arrives after day 3, not even the 20-byte timesheet, which depends on nothing and is
old work from day 5. Each day's `notes` is partly sent, and then neither finished nor dropped. On day
365 the queue has 363 versions of it, and 272,282 bytes are unsynced.

### 3. A note that's saved at two sizes each day never arrives, and blocks other routine work

    for d in $(seq 365); do
      echo "day $d"
      [ $d = 3 ] && echo "08:00 remote set timesheet 20"
      echo "09:00 remote set notes 2000"
      echo "17:00 remote set notes 5000"
    done

**Right:** `notes` keeps arriving, and so does the timesheet. If both saves are 5000 bytes, which is more
to send, the timesheet arrives on day 6, and `notes` 128 times.

**Seen:** `notes@1` arrives on day 2, and nothing after it. Each version is dropped for the next before
it's finished, and the timesheet is still waiting on day 365. It's the same with `hold 4h` on both
saves, against rule 12. Marked `urgent`, `notes` also arrives only once.

### For the owner to decide
README.md or NOTES.md names each of these gaps. I ran each, and each could hurt a user.

- **A hold at one end can delay an urgent edit at the other that doesn't depend on it.** After
  `08:00 remote set notes 300 hold 2d`, `09:00 hq add fault 40 needs notes` and
  `10:00 hq set fault 50 urgent`, the urgent edit isn't even written until day 3, on an idle link. It
  waits behind the postponed `add`. Is that allowed by "it never blocks work that doesn't depend on it"?
- **Urgency isn't lent across the link.** An urgent edit at hq that needs a 100-byte routine change,
  queued behind 30,000 bytes at the remote end, arrives on day 18.
- **Express work can shut out an earlier urgent change.** A 1,000-byte urgent photo hadn't arrived after
  200 days, with four short alarms a day on a link that's up for six minutes a day. Nor had it with ten
  a day and `allowance hq 20`.
- **`old-share 100%` with old work at both ends stops everything, urgent work too.** With 30,000 bytes
  queued at each end, a 20-byte urgent fault from day 5 was still unsent on day 60. The setting gets no warning.
- **Scarce answers stall old work.** With README.md's `allowance hq 20` settings and a daily urgent
  flood, the 600-byte note arrived on day 91.

### Also tried, with no bug found
- 6,000 random scenarios, half of them repeating daily, with holds, lanes, outages, crashes, losses,
  repeats and extreme shares. A separate checker read their frames and events. No day went over its
  allowance, nothing arrived twice or before its prerequisites, every drop had a replacement, and no
  run stalled or ended with different records once the edits had stopped.
- 1,500 daily routines of `set`s with one size for each record and no `needs`. Every record kept arriving.
- Empty input, a byte-order mark, CRLF, non-ASCII names, records called `hold`, `urgent` and `needs`, bad
  and huge lengths and numbers, a folder as input, a full disk as output, and the report as input.
- 100,000,000 bytes from each end, a ten-year log, 10,000 postponed edits, 10,000 drops at once, and a
  year of 50 held notes a day. The slowest took 13 seconds.
