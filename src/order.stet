// Whose turn it is to be sent. express.stet and holds.stet have the two exceptions.
part of outbox

pub spec fn Outbox.has_urgent(self) -> Bool {
  any _, entry in @entries { entry.urgency == :urgent }
}

// Whether it has this urgency, and no other change that does has waited longer.
pub spec fn Outbox.is_first(self, number: Size, urgency: Urgency) -> Bool {
  @entries.get(number) is some(first)
    and first.urgency == urgency
    and every _, entry in @entries { entry.urgency != urgency or first.since <= entry.since }
}

// The change whose turn it is, and the one to send in that turn: itself, or one that it needs.
pub data Turn { goal: Size, step: Size }

// Returns the change that has waited longest, of those that are wanted.
fn Outbox.oldest(self, is_wanted: fn(Size, Entry) -> Bool) -> Size? {
  claim (result is none) == every number, entry in @entries { not is_wanted(number, entry) }
  claim if result is some(found) {
    @entries.get(found) is some(first)
      and is_wanted(found, first)
      and every number, entry in @entries {
        not is_wanted(number, entry) or first.since <= entry.since
      }
  }

  var best: (Minute, Size)? = none
  for number, entry in @entries {
    invariant if best is some((since, found)) {
      @entries.get(found) is some(first) and is_wanted(found, first) and first.since == since
    }

    if not is_wanted(number, entry) { continue }
    if best is some(earliest) and earliest < (entry.since, number) { continue }
    best = (entry.since, number)
  }

  (try best).1
}

// Returns the turn of the change of this urgency that has waited longest. Whatever it needs goes
// first in that turn, which is how a change lends its urgency. It ignores holds.
pub fn Outbox.next(self, urgency: Urgency) -> Turn? {
  claim (result is none) == every _, entry in @entries { entry.urgency != urgency }
  claim if result is some(turn) { @is_ready(turn.step) and @serves(turn.step, urgency) }
  claim if result is some(turn) {
    @is_first(turn.goal, urgency) and @leads_to(turn.step, turn.goal)
  }

  goal = try @oldest((_, entry) => entry.urgency == urgency)
  Turn { goal, step: @first_step(goal) }
}

// Returns this queued change if it's ready, and otherwise a ready one that it needs.
fn Outbox.first_step(self, goal: Size) -> Size {
  proved require @entries.has(goal)
  spec urgency = @entries[goal].urgency
  claim @is_ready(result) and @serves(result, urgency) and @leads_to(result, goal)

  var number = goal
  loop {
    // Each step is to a prerequisite, so it never leaves the work that the goal calls for.
    invariant @entries.has(number) and @serves(number, urgency) and @leads_to(number, goal)

    number = @entries[number].needs.first_where(need => @entries.has(need)) else return number
  }
}

// Whether this change is queued, and all of its prerequisites have been delivered.
pub spec fn Outbox.is_ready(self, number: Size) -> Bool {
  @entries.has(number) and every need in @entries[number].needs { @delivered.has(need) }
}

// Whether it's routine, and has waited through this many midnights.
pub spec fn Entry.is_old(self, now: Minute, midnights: Size) -> Bool {
  @urgency == :routine and now >= @since - @since % 1440 + midnights * 1440
}

pub fn Outbox.has_old_work(self, now: Minute, old_after_days: Size) -> Bool {
  claim result == any _, entry in @entries { entry.is_old(now, old_after_days) }

  @entries.any((_, entry) => {
    entry.urgency is :routine and day_of(now) - day_of(entry.since) >= old_after_days
  })
}
