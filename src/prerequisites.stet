// The walks from a queued change to those that it needs, and to those that need it.
part of outbox

// Whether this queued change is the goal, or the goal needs it, directly or through others.
pub spec fn Outbox.leads_to(self, number: Int, goal: Int) -> Bool {
  decreases max(@last_number - number, 0)

  0 < number <= @last_number
    and @entries.has(number)
    and (number == goal or any later, entry in @entries {
      number < later <= @last_number and entry.needs.has(number) and @leads_to(later, goal)
    })
}

fn Outbox.all_needs(self) -> Set<Size> {
  claim every _, entry in @entries {
    every need in entry.needs { result.has(need) }
  }

  var needed = Set<Size>()
  for _, entry in @entries { needed.extend(entry.needs) }
  needed
}

// Returns the goals, and all the queued changes that they need, directly or through others.
fn Outbox.work_for(self, is_goal: fn(Size) -> Bool) -> Set<Size> {
  claim every number in result {
    @entries.has(number) and (is_goal(number) or @is_needed_by(number, result))
  }

  var found = Set<Size>()
  for number in reverse @entries.keys().sorted() {
    invariant every each in found {
      @entries.has(each) and (is_goal(each) or @is_needed_by(each, found))
    }

    if not found.has(number) and not is_goal(number) { continue }
    found.add(number)
    found.extend(@entries[number].needs.filter(need => @entries.has(need)))
  }

  found
}

// Returns the sources, and all the queued changes that need one, directly or through others.
fn Outbox.depending_on(self, is_source: fn(Size) -> Bool) -> Set<Size> {
  claim every number in result { @entries.has(number) }
  claim every number, entry in @entries {
    result.has(number) == (is_source(number) or any need in entry.needs { result.has(need) })
  }

  var found = Set<Size>()
  numbers = @entries.keys().sorted()
  for at, number in numbers {
    invariant every each in found { @entries.has(each) and numbers[..at].has(each) }
    invariant every each in numbers[..at] {
      found.has(each) == (is_source(each) or any need in @entries[each].needs { found.has(need) })
    }

    if is_source(number) or @entries[number].needs.any(need => found.has(need)) {
      found.add(number)
    }
  }

  found
}

spec fn Outbox.bytes_in(self, is_counted: fn(Int) -> Bool) -> Int {
  range_list(0, @last_number + 1)
    .sum(number => if is_counted(number) { @left_of(number) } else { 0 })
}

spec fn Outbox.left_of(self, number: Int) -> Int {
  if @entries.get(number) is some(entry) { entry.payload.size - entry.progress } else { 0 }
}
