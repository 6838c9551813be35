// Why the code finds just the express changes, and why no later edit takes one out of the lane.
part of outbox

spec fn Outbox.whole_of(self, number: Int) -> Int {
  if @entries.get(number) is some(entry) { entry.payload.size } else { 0 }
}

spec fn Outbox.whole_bytes_in(self, is_counted: fn(Int) -> Bool) -> Int {
  range_list(0, @last_number + 1)
    .sum(number => if is_counted(number) { @whole_of(number) } else { 0 })
}

proof fn counts_one_more(outbox: Outbox, number: Size, was: fn(Int) -> Bool, now: fn(Int) -> Bool) {
  require outbox.entries.has(number) and not was(number) and now(number)
  require every each: Int { each == number or was(each) == now(each) }
  claim outbox.whole_bytes_in(now) == outbox.whole_bytes_in(was) + outbox.whole_of(number)

  sum_differs_at(
    range_list(0, outbox.last_number + 1),
    number,
    each => if was(each) { outbox.whole_of(each) } else { 0 },
    each => if now(each) { outbox.whole_of(each) } else { 0 },
  )
}

proof fn leads_within(outbox: Outbox, number: Int, goal: Int, is_in: fn(Int) -> Bool) {
  require is_in(goal) and outbox.is_closed(is_in)
  claim if outbox.leads_to(number, goal) { is_in(number) and number <= goal }
  decreases max(outbox.last_number - number, 0)

  prove every later, _ in outbox.entries {
    if number < later and outbox.leads_to(later, goal) { is_in(later) and later <= goal }
  } by {
    leads_within(outbox, later, goal, is_in)
  }
}

// Changes that the goal needs come to no more than all of them do.
proof fn needs_at_least(outbox: Outbox, goal: Int, is_in: fn(Int) -> Bool) {
  require every each: Int {
    if is_in(each) { outbox.leads_to(each, goal) }
  }

  claim outbox.whole_bytes_in(is_in) <= outbox.bytes_with_needs(goal)
}

// Changes that include the goal, and all that they need, come to no less.
proof fn needs_at_most(before: Outbox, after: Outbox, goal: Int, is_in: fn(Int) -> Bool) {
  require before.last_number <= after.last_number
  require is_in(goal) and after.is_closed(is_in)
  require every each, _ in after.entries {
    if is_in(each) { after.whole_of(each) == before.whole_of(each) }
  }

  claim after.bytes_with_needs(goal) <= before.whole_bytes_in(is_in)

  prove every number: Int {
    if after.leads_to(number, goal) { is_in(number) }
  } by {
    leads_within(after, number, goal, is_in)
  }

  spec was = range_list(0, after.last_number + 1)
    .sum(number => if is_in(number) { before.whole_of(number) } else { 0 })
  prove after.bytes_with_needs(goal) <= was
  prove was == before.whole_bytes_in(is_in)
}

proof fn counts_itself(outbox: Outbox, goal: Size) {
  require outbox.entries.has(goal)
  claim outbox.whole_of(goal) <= outbox.bytes_with_needs(goal)

  counts_one_more(outbox, goal, _ => false, each => each == goal)
  needs_at_least(outbox, goal, each => each == goal)
}

proof fn counts_its_need(outbox: Outbox, goal: Size, need: Size) {
  require outbox.entries.has(goal) and outbox.entries.has(need)
  require outbox.entries[goal].needs.has(need)
  claim outbox.whole_of(goal) + outbox.bytes_with_needs(need) <= outbox.bytes_with_needs(goal)

  prove outbox.leads_to(goal, goal) and outbox.leads_to(need, goal)
  prove every number: Int {
    if outbox.leads_to(number, need) { outbox.leads_to(number, goal) and number <= need }
  } by {
    leads_within(outbox, number, need, each => outbox.leads_to(each, goal))
  }

  counts_one_more(
    outbox,
    goal,
    each => outbox.leads_to(each, need),
    each => each == goal or outbox.leads_to(each, need),
  )
  needs_at_least(outbox, goal, each => each == goal or outbox.leads_to(each, need))
}
