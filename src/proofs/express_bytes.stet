// Why the code finds just the express changes, and why no later edit takes one out of the lane.
part of outbox

spec fn Outbox.whole_of(self, number: Int) -> Int {
  if @entries.get(number) is some(entry) { entry.payload.size } else { 0 }
}

spec fn Outbox.whole_bytes_in(self, is_counted: fn(Int) -> Bool) -> Int {
  range_list(0, @last_number + 1)
    .sum(number => if is_counted(number) { @whole_of(number) } else { 0 })
}

proof fn counts_one_more(outbox: Outbox, number: Size, was: fn(Int) -> Bool, now: fn(Int) -> Bool) {
  require outbox.entries.has(number) and not was(number) and now(number)
  require every each: Int { each == number or was(each) == now(each) }
  claim outbox.whole_bytes_in(now) == outbox.whole_bytes_in(was) + outbox.whole_of(number)

  sum_differs_at(
    range_list(0, outbox.last_number + 1),
    number,
    each => if was(each) { outbox.whole_of(each) } else { 0 },
    each => if now(each) { outbox.whole_of(each) } else { 0 },
  )
}

proof fn leads_within(outbox: Outbox, number: Int, goal: Int, is_in: fn(Int) -> Bool) {
  require is_in(goal) and outbox.is_closed(is_in)
  claim if outbox.leads_to(number, goal) { is_in(number) and number <= goal }
  decreases max(outbox.last_number - number, 0)

  prove every later, _ in outbox.entries {
    if number < later and outbox.leads_to(later, goal) { is_in(later) and later <= goal }
  } by {
    leads_within(outbox, later, goal, is_in)
  }
}

// Changes that the goal needs come to no more than all of them do.
proof fn needs_at_least(outbox: Outbox, goal: Int, is_in: fn(Int) -> Bool) {
  require every each: Int {
    if is_in(each) { outbox.leads_to(each, goal) }
  }

  claim outbox.whole_bytes_in(is_in) <= outbox.bytes_with_needs(goal)
}

// Changes that include the goal, and all that they need, come to no less.
proof fn needs_at_most(before: Outbox, after: Outbox, goal: Int, is_in: fn(Int) -> Bool) {
  require before.last_number <= after.last_number
  require is_in(goal) and after.is_closed(is_in)
  require every each, _ in after.entries {
    if is_in(each) { after.whole_of(each) == before.whole_of(each) }
  }

  claim after.bytes_with_needs(goal) <= before.whole_bytes_in(is_in)

  prove every number: Int {
    if after.leads_to(number, goal) { is_in(number) }
  } by {
    leads_within(after, number, goal, is_in)
  }

  spec was = range_list(0, after.last_number + 1)
    .sum(number => if is_in(number) { before.whole_of(number) } else { 0 })
  prove was == before.whole_bytes_in(is_in)
}

proof fn counts_itself(outbox: Outbox, goal: Size) {
  require outbox.entries.has(goal)
  claim outbox.whole_of(goal) <= outbox.bytes_with_needs(goal)

  counts_one_more(outbox, goal, _ => false, each => each == goal)
  needs_at_least(outbox, goal, each => each == goal)
}

proof fn counts_its_need(outbox: Outbox, goal: Size, need: Size) {
  require outbox.entries.has(goal) and outbox.entries.has(need)
  require outbox.entries[goal].needs.has(need)
  claim outbox.whole_of(goal) + outbox.bytes_with_needs(need) <= outbox.bytes_with_needs(goal)

  prove every number: Int {
    if outbox.leads_to(number, need) { outbox.leads_to(number, goal) and number <= need }
  } by {
    leads_within(outbox, number, need, each => outbox.leads_to(each, goal))
  }

  counts_one_more(
    outbox,
    goal,
    each => outbox.leads_to(each, need),
    each => each == goal or outbox.leads_to(each, need),
  )
  needs_at_least(outbox, goal, each => each == goal or outbox.leads_to(each, need))
}

// Whether the lane is the same, and each change says what it did, or else is new.
pub spec fn Outbox.keeps_sizes(self, before: Outbox) -> Bool {
  @express_size == before.express_size
    and before.last_number <= @last_number
    and every number, entry in @entries {
      if before.entries.get(number) is some(was) {
        says_the_same(was, entry) and (entry.urgency == :urgent or was.urgency == :routine)
      } else {
        number > before.last_number
      }
    }
}

proof fn needs_no_more(before: Outbox, after: Outbox) {
  require after.keeps_sizes(before)
  claim every goal, _ in before.entries {
    after.bytes_with_needs(goal) <= before.bytes_with_needs(goal)
  } by {
    needs_at_most(before, after, goal, number => before.leads_to(number, goal))
  }
}

proof fn keeps_lane_without_drops(before: Outbox, after: Outbox) {
  require after.keeps_sizes(before)
  require every number, _ in before.entries {
    after.entries.has(number) or after.delivered.has(number)
  }

  claim after.keeps_lane(before)

  needs_no_more(before, after)
}

proof fn drop_keeps_lane(first: Outbox, before: Outbox, after: Outbox, dropped: Size, heir: Size) {
  require before.keeps_lane(first) and after.keeps_sizes(before)
  require after.delivered == before.delivered
  require every number, _ in before.entries { number == dropped or after.entries.has(number) }
  require dropped < heir and before.entries.has(dropped) and before.entries.has(heir)
  require before.entries[heir].kind == :set
    and before.entries[heir].record == before.entries[dropped].record
  require if first.entries.has(dropped) {
    first.entries[dropped].record == before.entries[dropped].record
  }

  require if before.is_express(dropped) {
    before.is_short(heir) and after.entries[heir].urgency == :urgent
  }

  claim after.keeps_lane(first)

  needs_no_more(before, after)
  prove every number, _ in before.entries {
    if before.is_express(number) {
      after.is_express(if number == dropped { heir } else { number })
    }
  }
}

// A step that drops nothing can come before one that keeps the lane.
pub proof fn keeps_lane_twice(first: Outbox, between: Outbox, last: Outbox) {
  require between.keeps_sizes(first) and last.keeps_lane(between)
  require every number, _ in first.entries {
    between.entries.has(number) or last.delivered.has(number)
  }

  claim last.keeps_lane(first)

  needs_no_more(first, between)
}

proof fn depends_on_a_source(
  outbox: Outbox,
  step: Size,
  goal: Size,
  found: Set<Size>,
  is_source: fn(Size) -> Bool,
) {
  require every each in found {
    outbox.entries.has(each)
      and (is_source(each) or any need in outbox.entries[each].needs { found.has(need) })
  }

  claim if found.has(step) and outbox.leads_to(step, goal) {
    any number, _ in outbox.entries { is_source(number) and outbox.leads_to(number, goal) }
  }

  decreases step

  if found.has(step) and not is_source(step) {
    if outbox.entries[step].needs.first_where(need => found.has(need)) is some(need) {
      depends_on_a_source(outbox, need, goal, found, is_source)
    }
  }
}
