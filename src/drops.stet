// Which replacement a change is dropped for, and each reason why it may be kept instead.
part of outbox

// Why a change stays in the queue, though it has a replacement there.
type Reason =
  | needed             // A queued change needs it.
  | adds_urgent_bytes  // It's urgent, and its replacement would take that over at a greater cost.
  | leaves_lane        // It's express, and its heir wouldn't be.
  | unanswered_piece   // Nobody knows how much of it is left, until the answer comes.
  | nearly_sent        // It's half sent, and what's left is shorter than its heir.
  | head_start         // It's started, and its heir has more to go.
  | fourth_setback     // Its record has been set back as often as is allowed.

type Verdict = drop_for(heir: Size) | keep(Reason)

// Judges a change whose record's latest queued `set` is a later one. `needed` has all that the
// queued changes need.
inline fn Outbox.judge(
  self,
  number: Size,
  entry: Entry,
  latest: Size,
  needed: Set<Size>,
  edit known_loans: Loans?,
) -> Verdict {
  proved require @entries.get(number) == entry and @entries.has(latest)
  proved require @agrees_with(known_loans)

  if needed.has(number) { return :keep(:needed) }
  heir = @choose_heir(number, entry, latest, edit known_loans) else return :keep(:adds_urgent_bytes)
  if @would_leave_lane(number, entry, heir) { return :keep(:leaves_lane) }
  if @reason_to_finish(number, entry, heir) is some(reason) and not @must_give_way(number) {
    return :keep(reason)
  }

  if @setbacks_after(number, heir) > most_setbacks { return :keep(:fourth_setback) }
  :drop_for(heir)
}

// Returns the latest `set`, unless that would add urgent bytes, and then the latest replacement
// that's urgent work already, if there is one. The loans take a pass over the queue, and most looks
// need none, so the first call that does leaves them in `known_loans` for the rest.
fn Outbox.choose_heir(
  self,
  number: Size,
  entry: Entry,
  latest: Size,
  edit known_loans: Loans?,
) -> Size? {
  proved require @entries.has(latest) and @agrees_with(known_loans)

  if entry.urgency is :routine or @entries[latest].urgency is :urgent { return latest }

  loans = known_loans.take() else @loans()
  var heir: Size? = latest
  if @adds_urgent_bytes(number, latest, loans) {
    heir = if loans.latest_sets.get(entry.record) is some(urgent) and urgent > number {
      urgent
    } else {
      none
    }
  }

  known_loans = loans
  heir
}

spec fn Outbox.agrees_with(self, known_loans: Loans?) -> Bool {
  if known_loans is some(loans) { @is_described_by(loans) } else { true }
}

// Whether the heir, and all that it needs, would bring more urgent bytes than dropping this urgent
// change would save. What's urgent for the sake of another change counts on neither side.
fn Outbox.adds_urgent_bytes(self, dropped: Size, heir: Size, loans: Loans) -> Bool {
  proved require @is_described_by(loans) and @entries.has(heir)
  claim result or @may_trade(dropped, heir)

  saved = loans.sole_bytes.get(dropped) else 0
  proof trade_is_fair(self, dropped, heir, loans)
  @add_up(heir, :left, saved, number => loans.is_urgent_without(number, dropped)) > saved
}

// The heir would take over the change's urgency, so only its size could keep it out of the lane.
fn Outbox.would_leave_lane(self, number: Size, entry: Entry, heir: Size) -> Bool {
  proved require @entries.has(number) and @entries.has(heir)

  entry.urgency is :urgent and @fits_lane(number) and not @fits_lane(heir)
}

// If a change that's under way always gave way, a record that's rewritten often would never arrive.
fn Outbox.reason_to_finish(self, number: Size, entry: Entry, heir: Size) -> Reason? {
  proved require @entries.has(number) and @entries.has(heir)

  if entry.in_doubt { return :unanswered_piece }
  if entry.progress > 0 and entry.remaining() < @entries[heir].payload.size { return :nearly_sent }
  if entry.is_started and @count_to_go(number) < @count_to_go(heir) { return :head_start }
  none
}

// Whether a change that replaces it would go ahead of it: as urgent work if it's routine, or as
// express work if it isn't express.
fn Outbox.must_give_way(self, number: Size) -> Bool {
  proved require @entries.has(number)
  claim if result and every _, entry in @entries { not entry.needs.has(number) } {
    @gives_way(number)
  }

  if @entries[number].urgency is :routine {
    return @urgent_work().any(later => @replaces(later, number))
  }

  not @fits_lane(number) and @is_any_express_work(later => @replaces(later, number))
}

// Whether a replacement is urgent work and this change isn't, or is express work and this isn't
// express.
spec fn Outbox.gives_way(self, number: Size) -> Bool {
  @entries.get(number) is some(entry) and any later, heir in @entries {
    later > number
      and heir.kind == :set
      and heir.record == entry.record
      and ((@serves(later, :urgent) and not @serves(number, :urgent))
        or (@is_express_work(later) and not @is_express(number)))
  }
}

// Giving way and ties may cost a started change what was sent for it. A routine of edits can bring
// either round for ever, so only this many such drops are allowed before a version arrives.
const most_setbacks = 3

// Returns how many setbacks the heir would take over, if this change were dropped for it.
fn Outbox.setbacks_after(self, number: Size, heir: Size) -> Size {
  proved require @entries.has(number) and @entries.has(heir)

  @entries[number].setbacks + if @is_setback(number, heir) { 1 } else { 0 }
}

// Whether the change is started, and its heir has more to go, or has as much only because a piece
// that's no use to the heir is still unanswered.
fn Outbox.is_setback(self, number: Size, heir: Size) -> Bool {
  proved require @entries.has(number) and @entries.has(heir)

  if not @entries[number].is_started or @is_promotion(number, heir) { return false }
  extra = @count_to_go(heir) - @count_to_go(number)
  if extra != 0 { return extra > 0 }

  wasted = @work_for(each => each == number).difference(@work_for(each => each == heir))
  wasted.any(each => @entries[each].in_doubt)
}

// Whether the heir would be urgent or express in its own right, and this change isn't. Unlike
// what's lent, that lasts until a version arrives, so it can't come round again.
fn Outbox.is_promotion(self, number: Size, heir: Size) -> Bool {
  proved require @entries.has(number) and @entries.has(heir)

  if @entries[number].urgency is :routine { return @entries[heir].urgency is :urgent }
  @fits_lane(heir) and not @fits_lane(number)
}

// A change that was dropped, and the one of its replacements that it was dropped for.
pub data Drop { dropped: Size, heir: Size }

// Drops each change that a queued one replaces, unless there's still a use for it. The heir takes
// over its urgency, its time in the queue and its start, so that a rewritten record keeps its
// place.
pub fn Outbox.drop_replaced(edit self) -> List<Drop> {
  var drops = List<Drop>()
  while @next_drop() is some(found) {
    invariant @has_only_inherited(old self) and @has_only_true_heirs(old self)
    invariant @starts_only_heirs(old self)
    invariant every number, entry in old @entries {
      if @entries.get(number) is some(kept) {
        says_the_same(entry, kept) and is_as_pressing(kept, entry)
      } else {
        @has_heir(number, entry)
      }
    }

    invariant @urgent_bytes() <= (old self).urgent_bytes()
    invariant @keeps_lane(old self)

    spec before = self
    setbacks = @setbacks_after(found.dropped, found.heir)
    dropped = @entries.swap_remove(found.dropped) else panic("the change was just found")
    _ = @stale.swap_remove(found.dropped)
    edit heir = @entries[found.heir]
    heir.since = min(heir.since, dropped.since)
    if dropped.urgency is :urgent { heir.urgency = :urgent }
    if dropped.is_started { heir.is_started = true }
    heir.setbacks = max(heir.setbacks, setbacks)
    @heirs[found.dropped] = found.heir
    drops.push(found)
    prove @has_only_inherited(before)
    prove @urgent_bytes() <= before.urgent_bytes() by {
      drop_adds_no_urgent_bytes(before, self, found.dropped, found.heir)
    }

    prove @keeps_lane(old self) by {
      drop_keeps_lane(old self, before, self, found.dropped, found.heir)
    }
  }

  drops
}

// Returns the first change in `entries` that nothing keeps. So a minute's drops come in the order
// of that Map, which is the order of writing, except that `swap_remove` moves the last entry into
// the place of one that's dropped or delivered. The report shows this order, and one drop can
// decide whether the next is allowed, so sorting the queue or closing up its gaps would change
// answers.
fn Outbox.next_drop(self) -> Drop? {
  claim if result is some(Drop { dropped, heir }) {
    dropped < heir
      and @entries.has(dropped)
      and @entries.has(heir)
      and @entries[heir].kind == :set
      and @entries[heir].record == @entries[dropped].record
      and every _, entry in @entries { not entry.needs.has(dropped) }
  }

  claim if result is some(Drop { dropped, heir }) {
    @entries[dropped].urgency == :routine or @serves(heir, :urgent) or @may_trade(dropped, heir)
  }

  claim if result is some(Drop { dropped, heir }) and @is_express(dropped) { @is_short(heir) }

  // Replacing a started change never leaves it more to go, unless it gives way.
  claim if result is some(Drop { dropped, heir }) and @entries[dropped].is_started {
    @to_go(heir) <= @to_go(dropped) or @gives_way(dropped)
  }

  if @stale.is_empty() { return none }
  latest_sets = @latest_sets(_ => true)
  needed = @all_needs()
  var known_loans: Loans? = none
  for number, entry in @entries {
    invariant @agrees_with(known_loans)

    latest = latest_sets.get(entry.record) else continue
    if latest > number
        and @judge(number, entry, latest, needed, edit known_loans) is :drop_for(heir) {
      return Drop { dropped: number, heir }
    }
  }

  none
}

// Whether this change is queued, and so is a replacement: a later `set` of its record.
pub fn Outbox.has_queued_replacement(self, number: Size) -> Bool {
  entry = @entries.get(number) else return false
  @entries.any((later, heir) => later > number and heir.sets(entry.record))
}

fn Outbox.replaces(self, later: Size, number: Size) -> Bool {
  later > number and @entries[later].sets(@entries[number].record)
}

// Returns the number of each record's latest queued `set`, of those that are wanted.
fn Outbox.latest_sets(self, is_wanted: fn(Size) -> Bool) -> Map<Text, Size> {
  claim every _, number in result { is_wanted(number) }
  claim every record, number in result {
    @entries.get(number) is some(entry) and entry.kind == :set and entry.record == record
  }

  var latest = Map<Text, Size>()
  for number, entry in @entries {
    if entry.kind is :set and is_wanted(number) and number > (latest.get(entry.record) else 0) {
      latest[entry.record] = number
    }
  }

  latest
}
