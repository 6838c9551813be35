// When a started change is kept, so that a record that's rewritten all the time still arrives.
part of outbox

// What's left to send of this change and of all the queued ones that it depends on, each once.
pub spec fn Outbox.to_go(self, goal: Int) -> Int {
  opaque
  @bytes_in(number => @leads_to(number, goal))
}

// Whether a replacement is urgent work and this change isn't, or is express work and this isn't
// express.
spec fn Outbox.gives_way(self, number: Size) -> Bool {
  @entries.get(number) is some(entry) and any later, heir in @entries {
    later > number
      and heir.kind == :set
      and heir.record == entry.record
      and ((@serves(later, :urgent) and not @serves(number, :urgent))
        or (@is_express_work(later) and not @is_express(number)))
  }
}

fn Outbox.count_to_go(self, goal: Size) -> Int {
  proved require @entries.has(goal)
  claim result == @to_go(goal)

  var bytes = 0, counted = Set<Size>(), to_visit: List<Size> = [goal]
  while to_visit.pop() is some(number) {
    entry = @entries.get(number) else continue
    if counted.has(number) { continue }
    bytes += entry.remaining()
    counted.add(number)
    to_visit.extend(entry.needs)
  }

  bytes
}

fn Outbox.has_head_start(self, number: Size, heir: Size) -> Bool {
  proved require @entries.has(number) and @entries.has(heir)

  @entries[number].is_started and @count_to_go(number) < @count_to_go(heir)
}
