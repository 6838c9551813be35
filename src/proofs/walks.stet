// What's true of any walk over prerequisites, and of any sum of the changes that it finds.
part of outbox

// Whether these changes include all that they need.
spec fn Outbox.is_closed(self, is_in: fn(Int) -> Bool) -> Bool {
  every number, entry in @entries {
    every need in entry.needs {
      if is_in(number) and @entries.has(need) { is_in(need) }
    }
  }
}

spec fn Outbox.is_needed_by(self, number: Size, others: Set<Size>) -> Bool {
  any later, entry in @entries { others.has(later) and entry.needs.has(number) }
}

proof fn leads_within(outbox: Outbox, number: Int, goal: Int, is_in: fn(Int) -> Bool) {
  require is_in(goal) and outbox.is_closed(is_in)
  claim if outbox.leads_to(number, goal) { is_in(number) and number <= goal }
  decreases max(outbox.last_number - number, 0)

  prove every later, _ in outbox.entries {
    if number < later and outbox.leads_to(later, goal) { is_in(later) and later <= goal }
  } by {
    leads_within(outbox, later, goal, is_in)
  }
}

proof fn depends_on_a_source(
  outbox: Outbox,
  step: Size,
  goal: Size,
  found: Set<Size>,
  is_source: fn(Size) -> Bool,
) {
  require every each in found {
    outbox.entries.has(each)
      and (is_source(each) or any need in outbox.entries[each].needs { found.has(need) })
  }

  claim if found.has(step) and outbox.leads_to(step, goal) {
    any number, _ in outbox.entries { is_source(number) and outbox.leads_to(number, goal) }
  }

  decreases step

  if found.has(step) and not is_source(step) {
    if outbox.entries[step].needs.first_where(need => found.has(need)) is some(need) {
      depends_on_a_source(outbox, need, goal, found, is_source)
    }
  }
}

// Counting one more change adds just its bytes.
proof fn differs_at(
  outbox: Outbox,
  measure: Measure,
  number: Size,
  was: fn(Int) -> Bool,
  now: fn(Int) -> Bool,
) {
  require outbox.entries.has(number) and not was(number)
  require every each: Int { each == number or was(each) == now(each) }
  claim outbox.bytes_in(measure, now)
    == outbox.bytes_in(measure, was)
      + if now(number) { outbox.bytes_of(number, measure) } else { 0 }

  sum_differs_at(
    range_list(0, outbox.last_number + 1),
    number,
    each => if was(each) { outbox.bytes_of(each, measure) } else { 0 },
    each => if now(each) { outbox.bytes_of(each, measure) } else { 0 },
  )
}

// If each change that's counted now was counted before, and hasn't grown, they come to no more.
proof fn comes_to_no_more(
  before: Outbox,
  after: Outbox,
  measure: Measure,
  is_counted: fn(Int) -> Bool,
  was_counted: fn(Int) -> Bool,
) {
  require before.last_number <= after.last_number
  require every each, _ in after.entries {
    if is_counted(each) {
      was_counted(each) and after.bytes_of(each, measure) <= before.bytes_of(each, measure)
    }
  }

  claim after.bytes_in(measure, is_counted) <= before.bytes_in(measure, was_counted)

  spec was = range_list(0, after.last_number + 1)
    .sum(number => if was_counted(number) { before.bytes_of(number, measure) } else { 0 })
  prove after.bytes_in(measure, is_counted) <= was
  prove was == before.bytes_in(measure, was_counted)
}
