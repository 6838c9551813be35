// Why the code finds just the express changes, and why no later edit takes one out of the lane.
part of outbox

proof fn counts_itself(outbox: Outbox, goal: Size) {
  require outbox.entries.has(goal)
  claim outbox.bytes_of(goal, :whole) <= outbox.bytes_with_needs(goal)

  differs_at(outbox, :whole, goal, _ => false, each => each == goal)
}

proof fn counts_its_need(outbox: Outbox, goal: Size, need: Size) {
  require outbox.entries.has(goal) and outbox.entries.has(need)
  require outbox.entries[goal].needs.has(need)
  claim outbox.bytes_of(goal, :whole) + outbox.bytes_with_needs(need)
    <= outbox.bytes_with_needs(goal)

  prove every number: Int {
    if outbox.leads_to(number, need) { outbox.leads_to(number, goal) and number <= need }
  } by {
    leads_within(outbox, number, need, each => outbox.leads_to(each, goal))
  }

  differs_at(
    outbox,
    :whole,
    goal,
    each => outbox.leads_to(each, need),
    each => each == goal or outbox.leads_to(each, need),
  )
  comes_to_no_more(
    outbox,
    outbox,
    :whole,
    each => each == goal or outbox.leads_to(each, need),
    each => outbox.leads_to(each, goal),
  )
}

// Whether the lane is the same, and each change says what it did, or else is new.
pub spec fn Outbox.keeps_sizes(self, before: Outbox) -> Bool {
  @express_size == before.express_size
    and before.last_number <= @last_number
    and every number, entry in @entries {
      if before.entries.get(number) is some(was) {
        says_the_same(was, entry) and (entry.urgency == :urgent or was.urgency == :routine)
      } else {
        number > before.last_number
      }
    }
}

proof fn needs_no_more(before: Outbox, after: Outbox) {
  require after.keeps_sizes(before)
  claim every goal, _ in before.entries {
    after.bytes_with_needs(goal) <= before.bytes_with_needs(goal)
  } by {
    prove every number: Int {
      if after.leads_to(number, goal) { before.leads_to(number, goal) }
    } by {
      leads_within(after, number, goal, each => before.leads_to(each, goal))
    }

    comes_to_no_more(
      before,
      after,
      :whole,
      number => after.leads_to(number, goal),
      number => before.leads_to(number, goal),
    )
  }
}

proof fn keeps_lane_without_drops(before: Outbox, after: Outbox) {
  require after.keeps_sizes(before)
  require every number, _ in before.entries {
    after.entries.has(number) or after.delivered.has(number)
  }

  claim after.keeps_lane(before)

  needs_no_more(before, after)
}

proof fn drop_keeps_lane(first: Outbox, before: Outbox, after: Outbox, dropped: Size, heir: Size) {
  require before.keeps_lane(first) and after.keeps_sizes(before)
  require after.delivered == before.delivered
  require every number, _ in before.entries { number == dropped or after.entries.has(number) }
  require dropped < heir and before.entries.has(dropped) and before.entries.has(heir)
  require before.entries[heir].kind == :set
    and before.entries[heir].record == before.entries[dropped].record
  require if first.entries.has(dropped) {
    first.entries[dropped].record == before.entries[dropped].record
  }

  require if before.is_express(dropped) {
    before.is_short(heir) and after.entries[heir].urgency == :urgent
  }

  claim after.keeps_lane(first)

  needs_no_more(before, after)
  prove every number, _ in before.entries {
    if before.is_express(number) {
      after.is_express(if number == dropped { heir } else { number })
    }
  }
}

// A step that drops nothing can come before one that keeps the lane. Nothing calls this, but the
// prover applies it, by its `about`, wherever a node changes its queue and then looks for drops.
pub proof fn keeps_lane_twice(first: Outbox, between: Outbox, last: Outbox) {
  about last.keeps_lane(between), last.keeps_lane(first)

  require between.keeps_sizes(first) and last.keeps_lane(between)
  require every number, _ in first.entries {
    between.entries.has(number) or last.delivered.has(number)
  }

  claim last.keeps_lane(first)

  needs_no_more(first, between)
}
