// Which routine changes sit out their turn, and which goes past them. Urgent work and old work
// ignore holds, so they don't ask here.
part of outbox

// A change that has taken over a dropped one's urgency is urgent, whatever hold it was given.
pub fn Entry.is_on_hold(self, now: Minute) -> Bool { @urgency is :routine and now < @hold_ends }

// Whether this queued change is routine and within its hold, or needs one that sits out its turn.
pub spec fn Outbox.sits_out(self, number: Int, now: Minute) -> Bool {
  decreases max(number, 0)

  @entries.get(number) is some(entry)
    and ((entry.urgency == :routine and now < entry.hold_ends)
      or any need in entry.needs { 0 <= need < number and @sits_out(need, now) })
}

// Whether it's routine and doesn't sit out, and no other such change has waited longer.
pub spec fn Outbox.is_first_past_holds(self, number: Size, now: Minute) -> Bool {
  @entries.get(number) is some(first)
    and first.urgency == :routine
    and not @sits_out(number, now)
    and every other, entry in @entries {
      entry.urgency != :routine or @sits_out(other, now) or first.since <= entry.since
    }
}

// Returns the changes that are on hold, and all the queued ones that depend on them.
fn Outbox.sitting_out(self, now: Minute) -> Set<Size> {
  claim every number, _ in @entries { result.has(number) == @sits_out(number, now) } by {
    finds_who_sits_out(self, number, now, result)
  }

  if not @entries.any((_, entry) => entry.is_on_hold(now)) { return Set() }  // This saves a sort.
  @depending_on(number => @entries[number].is_on_hold(now))
}

// Returns the turn of the routine change that has waited longest, of those that don't sit out.
pub fn Outbox.next_past_holds(self, now: Minute) -> Turn? {
  claim (result is none)
    == every number, entry in @entries { entry.urgency != :routine or @sits_out(number, now) }

  claim if result is some(turn) { @is_ready(turn.step) and not @sits_out(turn.step, now) }
  claim if result is some(turn) {
    @is_first_past_holds(turn.goal, now) and @leads_to(turn.step, turn.goal)
  }

  sitting_out = @sitting_out(now)
  goal = try @oldest((number, entry) => entry.urgency is :routine and not sitting_out.has(number))
  step = @first_step(goal)
  proof leads_within(self, step, goal, number => not @sits_out(number, now))
  Turn { goal, step }
}

// Returns the next time that a hold is over.
pub fn Outbox.next_hold_end(self, now: Minute) -> Minute? {
  claim every _, entry in @entries {
    if entry.is_on_hold(now) { result is some(end) and end <= entry.hold_ends }
  }

  @entries
    .filter_map((_, entry) => if entry.is_on_hold(now) { entry.hold_ends } else { none })
    .min()
}

proof fn finds_who_sits_out(outbox: Outbox, number: Int, now: Minute, found: Set<Size>) {
  require every each in found { outbox.entries.has(each) }
  require every each, entry in outbox.entries {
    found.has(each) == (entry.is_on_hold(now) or any need in entry.needs { found.has(need) })
  }

  claim found.has(number) == outbox.sits_out(number, now)
  decreases max(number, 0)

  if outbox.entries.get(number) is some(entry) {
    prove every need in entry.needs { found.has(need) == outbox.sits_out(need, now) } by {
      finds_who_sits_out(outbox, need, now, found)
    }
  }
}

// Holds run out. Once they all have, nothing sits out its turn.
pub proof fn holds_run_out(outbox: Outbox, now: Minute) {
  claim if every _, entry in outbox.entries { entry.hold_ends <= now } {
    every number, _ in outbox.entries { not outbox.sits_out(number, now) }
  } by {
    prove every number, _ in outbox.entries { not outbox.sits_out(number, now) } by {
      finds_who_sits_out(outbox, number, now, Set<Size>())
    }
  }
}
