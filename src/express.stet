// Which urgent changes are short enough for the express lane.
part of outbox

// The whole size of this change and of all the queued ones that it depends on, each counted once.
pub spec fn Outbox.bytes_with_needs(self, goal: Int) -> Int {
  opaque
  @bytes_in(:whole, number => @leads_to(number, goal))
}

spec fn Outbox.is_short(self, number: Int) -> Bool {
  @express_size is some(limit) and @bytes_with_needs(number) <= limit
}

pub spec fn Outbox.is_express(self, number: Int) -> Bool {
  @entries.get(number) is some(entry) and entry.urgency == :urgent and @is_short(number)
}

spec fn Outbox.is_express_work(self, number: Int) -> Bool {
  any goal, _ in @entries { @is_express(goal) and @leads_to(number, goal) }
}

pub spec fn Outbox.has_express(self) -> Bool {
  any number, _ in @entries { @is_express(number) }
}

// Whether it's express, and no other change that is has waited longer.
pub spec fn Outbox.is_first_express(self, number: Size) -> Bool {
  @is_express(number) and every other, entry in @entries {
    if @is_express(other) { @entries[number].since <= entry.since }
  }
}

// Whether each change that was express before still is, was delivered, or has an express heir.
pub spec fn Outbox.keeps_lane(self, before: Outbox) -> Bool {
  opaque
  every number, entry in before.entries {
    if before.is_express(number) {
      @is_express(number) or @delivered.has(number) or @has_express_heir(number, entry.record)
    }
  }
}

spec fn Outbox.has_express_heir(self, number: Size, record: Str) -> Bool {
  any later, heir in @entries {
    later > number and heir.kind == :set and heir.record == record and @is_express(later)
  }
}

// Whether this queued change and all the queued ones that it depends on, each counted once and
// whole, come to no more than the lane takes.
fn Outbox.fits_lane(self, goal: Size) -> Bool {
  proved require @entries.has(goal)
  claim result == @is_short(goal)

  limit = @express_size else return false
  @add_up(goal, :whole, limit, _ => false) <= limit
}

// Whether each of these changes is queued, and comes to at least that with all that it depends on.
spec fn Outbox.is_bounded_by(self, chains: Map<Size, Int>) -> Bool {
  every number, bytes in chains { @entries.has(number) and bytes <= @bytes_with_needs(number) }
}

// Returns the bytes in each change's longest chain of prerequisites, with its own. That rules most
// changes out in one pass, where thousands might each have walked the same long log.
fn Outbox.longest_chains(self) -> Map<Size, Int> {
  claim @is_bounded_by(result)

  var chains = Map<Size, Int>()
  for number in @entries.keys().sorted() {
    invariant @is_bounded_by(chains)

    entry = @entries[number]
    var longest = 0
    proof counts_itself(self, number)
    for need in entry.needs {
      invariant entry.payload.size + longest <= @bytes_with_needs(number)

      bytes = chains.get(need) else continue
      proof counts_its_need(self, number, need)
      longest = max(longest, bytes)
    }

    chains[number] = entry.payload.size + longest
  }

  chains
}

// Whether this change is express. It only takes a walk if its longest chain fits the lane.
inline fn Outbox.counts_as_express(self, number: Size, chains: Map<Size, Int>) -> Bool {
  claim if @is_bounded_by(chains) { result == @is_express(number) }

  limit = @express_size else return false
  chains[number] <= limit and @entries[number].urgency is :urgent and @fits_lane(number)
}

// Returns the urgent changes that are this short by themselves, each after when it began to wait.
fn Outbox.urgent_up_to(self, limit: Int) -> List<(Minute, Size)> {
  claim every (since, number) in result {
    @entries.get(number) is some(entry) and entry.urgency == :urgent and entry.since == since
  }

  claim every number, entry in @entries {
    if entry.urgency == :urgent and entry.payload.size <= limit {
      result.has((entry.since, number))
    }
  }

  var found = List<(Minute, Size)>()
  for number, entry in @entries {
    if entry.urgency is :urgent and entry.payload.size <= limit {
      found.push((entry.since, number))
    }
  }

  found
}

// Returns the express change that has waited longest.
fn Outbox.oldest_express(self) -> Size? {
  claim (result is not none) == @has_express()
  claim if result is some(number) { @is_first_express(number) }

  limit = try @express_size
  candidates = @urgent_up_to(limit).sorted()
  prove every number, entry in @entries {
    if @is_express(number) { candidates.has((entry.since, number)) }
  } by {
    counts_itself(self, number)
  }

  prove every (since, number) in candidates {
    @entries.get(number) is some(entry) and entry.urgency == :urgent and entry.since == since
  }

  (_, first) = try candidates.first()
  if @fits_lane(first) { return first }

  chains = @longest_chains()
  for at, (_, number) in candidates {
    invariant every i in 0..at { not @is_express(candidates[i].1) }

    if @counts_as_express(number, chains) { return number }
  }

  none
}

// Returns the turn of the express change that has waited longest.
pub fn Outbox.next_express(self) -> Turn? {
  claim (result is not none) == @has_express()
  claim if result is some(turn) { @is_ready(turn.step) and @serves(turn.step, :urgent) }
  claim if result is some(turn) {
    @is_first_express(turn.goal) and @leads_to(turn.step, turn.goal)
  }

  goal = try @oldest_express()
  Turn { goal, step: @first_step(goal) }
}

// Returns the express changes, and all the queued ones that they lend that standing to.
pub fn Outbox.express_work(self) -> Set<Size> {
  if @express_size is none { return Set() }
  chains = @longest_chains()
  @work_for(number => @counts_as_express(number, chains))
}

// Whether any of these changes is express work. Listing all of that could walk a long log once for
// each express change, so this asks only about those that depend on one of these.
fn Outbox.is_any_express_work(self, is_wanted: fn(Size) -> Bool) -> Bool {
  claim if result {
    any number, _ in @entries { is_wanted(number) and @is_express_work(number) }
  }

  if @express_size is none { return false }
  chains = @longest_chains()
  dependents = @depending_on(is_wanted)
  prove every goal in dependents {
    any number, _ in @entries { is_wanted(number) and @leads_to(number, goal) }
  } by {
    depends_on_a_source(self, goal, goal, dependents, is_wanted)
  }

  dependents.any(number => @counts_as_express(number, chains))
}
