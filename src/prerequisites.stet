// The walks from a queued change to those that it needs, and to those that need it.
part of outbox

// Whether this queued change is the goal, or the goal needs it, directly or through others.
pub spec fn Outbox.leads_to(self, number: Int, goal: Int) -> Bool {
  decreases max(@last_number - number, 0)

  0 < number <= @last_number
    and @entries.has(number)
    and (number == goal or any later, entry in @entries {
      number < later <= @last_number and entry.needs.has(number) and @leads_to(later, goal)
    })
}

fn Outbox.all_needs(self) -> Set<Size> {
  claim every _, entry in @entries {
    every need in entry.needs { result.has(need) }
  }

  var needed = Set<Size>()
  for _, entry in @entries { needed.extend(entry.needs) }
  needed
}

// Returns the goals, and all the queued changes that they need, directly or through others.
fn Outbox.work_for(self, is_goal: fn(Size) -> Bool) -> Set<Size> {
  claim every number in result {
    @entries.has(number) and (is_goal(number) or @is_needed_by(number, result))
  }

  var found = Set<Size>()
  for number in reverse @entries.keys().sorted() {
    invariant every each in found {
      @entries.has(each) and (is_goal(each) or @is_needed_by(each, found))
    }

    if not found.has(number) and not is_goal(number) { continue }
    found.add(number)
    found.extend(@entries[number].needs.filter(need => @entries.has(need)))
  }

  found
}

// Returns the sources, and all the queued changes that need one, directly or through others.
fn Outbox.depending_on(self, is_source: fn(Size) -> Bool) -> Set<Size> {
  claim every number in result { @entries.has(number) }
  claim every number, entry in @entries {
    result.has(number) == (is_source(number) or any need in entry.needs { result.has(need) })
  }

  var found = Set<Size>()
  numbers = @entries.keys().sorted()
  for at, number in numbers {
    invariant every each in found { @entries.has(each) and numbers[..at].has(each) }
    invariant every each in numbers[..at] {
      found.has(each) == (is_source(each) or any need in @entries[each].needs { found.has(need) })
    }

    if is_source(number) or @entries[number].needs.any(need => found.has(need)) {
      found.add(number)
    }
  }

  found
}

// How a change's bytes are counted: just what's left to send, or all of it, however much is sent.
type Measure = left | whole

spec fn Outbox.bytes_of(self, number: Int, measure: Measure) -> Int {
  entry = @entries.get(number) else return 0
  match measure {
    :left => entry.payload.size - entry.progress
    :whole => entry.payload.size
  }
}

spec fn Outbox.bytes_in(self, measure: Measure, is_counted: fn(Int) -> Bool) -> Int {
  range_list(0, @last_number + 1)
    .sum(number => if is_counted(number) { @bytes_of(number, measure) } else { 0 })
}

// Adds up this change and all the queued ones that it depends on, each once, but for those that are
// skipped. Thousands of changes may each need the same long log, so the walk stops at a skipped
// change, and as soon as it's over the limit.
fn Outbox.add_up(
  self,
  goal: Size,
  measure: Measure,
  limit: Int?,
  is_skipped: fn(Int) -> Bool,
) -> Int {
  proved require @entries.has(goal) and @is_closed(is_skipped)
  spec total = @bytes_in(measure, each => @leads_to(each, goal) and not is_skipped(each))
  claim result == total or (limit is some(most) and most < result <= total)

  var bytes = 0, counted = Set<Size>(), to_visit: List<Size> = [goal]
  while to_visit.pop() is some(number) {
    invariant bytes == @bytes_in(measure, each => counted.has(each))
    invariant counted.has(goal) or to_visit.has(goal) or is_skipped(goal)
    invariant every each in to_visit {
      if @entries.has(each) { @leads_to(each, goal) }
    }

    invariant every each in counted {
      @leads_to(each, goal) and not is_skipped(each) and every need in @entries[each].needs {
        not @entries.has(need) or counted.has(need) or to_visit.has(need) or is_skipped(need)
      }
    }

    entry = @entries.get(number) else continue
    if counted.has(number) or is_skipped(number) { continue }
    bytes += match measure {
      :left => entry.remaining()
      :whole => entry.payload.size
    }

    proof differs_at(
      self,
      measure,
      number,
      each => counted.has(each),
      each => each == number or counted.has(each),
    )

    // This comes first, so that a walk that ends at its goal never fills the Set.
    if limit is some(most) and bytes > most { return bytes }
    counted.add(number)
    to_visit.extend(entry.needs)
  }

  prove every number: Int {
    if @leads_to(number, goal) { counted.has(number) or is_skipped(number) }
  } by {
    leads_within(self, number, goal, each => counted.has(each) or is_skipped(each))
  }

  bytes
}

// What's left to send of this change and of all the queued ones that it depends on, each once.
pub spec fn Outbox.to_go(self, goal: Int) -> Int {
  opaque
  @bytes_in(:left, number => @leads_to(number, goal))
}

fn Outbox.count_to_go(self, goal: Size) -> Int {
  proved require @entries.has(goal)
  claim result == @to_go(goal)

  @add_up(goal, :left, none, _ => false)
}
