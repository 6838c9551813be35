// Which replacement a change is dropped for, and each reason why it may be kept instead.
part of outbox

// A change that was dropped, and the one of its replacements that it was dropped for.
pub data Drop { dropped: Size, heir: Size }

// Drops each change that a queued one replaces, unless there's still a use for it. The heir takes
// over its urgency, its time in the queue and its start, so that a rewritten record keeps its
// place.
pub fn Outbox.drop_replaced(edit self) -> List<Drop> {
  var drops = List<Drop>()
  while @find_replaced() is some(found) {
    invariant @has_only_inherited(old self) and @has_only_true_heirs(old self)
    invariant @starts_only_heirs(old self)
    invariant every number, entry in old @entries {
      if @entries.get(number) is some(kept) {
        says_the_same(entry, kept) and is_as_pressing(kept, entry)
      } else {
        @has_heir(number, entry)
      }
    }

    invariant @urgent_bytes() <= (old self).urgent_bytes()
    invariant @keeps_lane(old self)

    spec before = self
    setbacks = @setbacks_after(found.dropped, found.heir)
    dropped = @entries.swap_remove(found.dropped) else panic("the change was just found")
    _ = @stale.swap_remove(found.dropped)
    edit heir = @entries[found.heir]
    heir.since = min(heir.since, dropped.since)
    if dropped.urgency is :urgent { heir.urgency = :urgent }
    if dropped.is_started { heir.is_started = true }
    heir.setbacks = max(heir.setbacks, setbacks)
    @heirs[found.dropped] = found.heir
    drops.push(found)
    prove @has_only_inherited(before)
    prove @urgent_bytes() <= before.urgent_bytes() by {
      drop_adds_no_urgent_bytes(before, self, found.dropped, found.heir)
    }

    prove @keeps_lane(old self) by {
      drop_keeps_lane(old self, before, self, found.dropped, found.heir)
    }
  }

  drops
}

// Whether this change is queued, and so is a replacement: a later `set` of its record.
pub fn Outbox.has_queued_replacement(self, number: Size) -> Bool {
  entry = @entries.get(number) else return false
  @entries.any((later, heir) => later > number and heir.sets(entry.record))
}

fn Outbox.find_replaced(self) -> Drop? {
  claim if result is some(Drop { dropped, heir }) {
    dropped < heir
      and @entries.has(dropped)
      and @entries.has(heir)
      and @entries[heir].kind == :set
      and @entries[heir].record == @entries[dropped].record
      and every _, entry in @entries { not entry.needs.has(dropped) }
  }

  claim if result is some(Drop { dropped, heir }) {
    @entries[dropped].urgency == :routine or @serves(heir, :urgent) or @may_trade(dropped, heir)
  }

  claim if result is some(Drop { dropped, heir }) and @is_express(dropped) { @is_short(heir) }

  // Replacing a started change never leaves it more to go, unless it gives way.
  claim if result is some(Drop { dropped, heir }) and @entries[dropped].is_started {
    @to_go(heir) <= @to_go(dropped) or @gives_way(dropped)
  }

  if @stale.is_empty() { return none }
  heirs = @latest_sets(_ => true)
  needed = @all_needs()
  var known_loans: Loans? = none  // They take a pass over the queue, and most calls need none.
  for number, entry in @entries {
    invariant if known_loans is some(loans) { @is_described_by(loans) }

    var heir = heirs.get(entry.record) else continue
    if heir <= number or needed.has(number) { continue }
    if entry.urgency is :urgent and @entries[heir].urgency is :routine {
      if known_loans is none { known_loans = @loans() }
      loans = known_loans else panic("they were just worked out")
      if @adds_urgent_bytes(number, heir, loans) {
        // An earlier replacement costs nothing if it's urgent work already.
        heir = loans.latest_sets.get(entry.record) else continue
        if heir <= number { continue }
      }
    }

    // The heir would take over its urgency, so only its size could keep it out of the lane.
    if entry.urgency is :urgent and @fits_lane(number) and not @fits_lane(heir) { continue }
    if @is_worth_finishing(number, heir) { continue }
    if @setbacks_after(number, heir) <= most_setbacks { return Drop { dropped: number, heir } }
  }

  none
}

// If a half-sent or started change always gave way, a record that's rewritten often would never
// arrive. While a piece is unanswered, nobody knows how much is left, so the decision waits for the
// answer.
fn Outbox.is_worth_finishing(self, number: Size, heir: Size) -> Bool {
  proved require @entries.has(number) and @entries.has(heir)

  entry = @entries[number]
  is_shorter = entry.progress > 0 and entry.remaining() < @entries[heir].payload.size
  (entry.in_doubt or is_shorter or @has_head_start(number, heir)) and not @is_overtaken(number)
}

// Whether a change that replaces it would go ahead of it: as urgent work if it's routine, or as
// express work if it isn't express.
fn Outbox.is_overtaken(self, number: Size) -> Bool {
  proved require @entries.has(number)
  claim if result and every _, entry in @entries { not entry.needs.has(number) } {
    @gives_way(number)
  }

  if @entries[number].urgency is :routine {
    return @urgent_work().any(later => @replaces(later, number))
  }

  not @fits_lane(number) and @is_any_express_work(later => @replaces(later, number))
}

fn Outbox.replaces(self, later: Size, number: Size) -> Bool {
  later > number and @entries[later].sets(@entries[number].record)
}

// Returns the number of each record's latest queued `set`, of those that are wanted.
fn Outbox.latest_sets(self, is_wanted: fn(Size) -> Bool) -> Map<Text, Size> {
  claim every _, number in result { is_wanted(number) }
  claim every record, number in result {
    @entries.get(number) is some(entry) and entry.kind == :set and entry.record == record
  }

  var latest = Map<Text, Size>()
  for number, entry in @entries {
    if entry.kind is :set and is_wanted(number) and number > (latest.get(entry.record) else 0) {
      latest[entry.record] = number
    }
  }

  latest
}
