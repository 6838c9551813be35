// Which urgent changes are short enough for the express lane.
part of outbox

// Whether this queued change and all the queued ones that it depends on, each counted once and
// whole, come to no more than the lane takes.
fn Outbox.fits_lane(self, goal: Size) -> Bool {
  limit = @express_size else return false
  var bytes = 0, counted = Set<Size>(), to_visit: List<Size> = [goal]
  while to_visit.pop() is some(number) {
    entry = @entries.get(number) else continue
    if counted.has(number) { continue }
    bytes += entry.payload.size
    if bytes > limit { return false }
    counted.add(number)
    to_visit.extend(entry.needs)
  }

  true
}

// Returns the bytes in each change's longest chain of prerequisites, with its own. That rules most
// changes out in one pass, where thousands might each have walked the same long log.
fn Outbox.longest_chains(self) -> Map<Size, Int> {
  var chains = Map<Size, Int>()
  for number in @entries.keys().sorted() {
    entry = @entries[number]
    var longest = 0
    for need in entry.needs {
      if chains.get(need) is some(bytes) { longest = max(longest, bytes) }
    }

    chains[number] = entry.payload.size + longest
  }

  chains
}

// Returns the express change that has waited longest.
fn Outbox.oldest_express(self) -> Size? {
  limit = try @express_size
  var candidates = List<(Minute, Size)>()
  for number, entry in @entries {
    if entry.urgency is :urgent and entry.payload.size <= limit {
      candidates.push((entry.since, number))
    }
  }

  candidates.sort()
  (_, first) = try candidates.first()
  if @fits_lane(first) { return first }

  chains = @longest_chains()
  for (_, number) in candidates {
    if chains[number] <= limit and @fits_lane(number) { return number }
  }

  none
}

// Returns the change to send next in the lane: the express one that has waited longest, or before
// it, whatever it needs.
pub fn Outbox.next_express(self) -> Size? { @first_step(try @oldest_express()) }

// Returns the express changes, and all the queued ones that they lend that standing to.
pub fn Outbox.express_work(self) -> Set<Size> {
  limit = @express_size else return Set()
  chains = @longest_chains()
  @work_for(number => {
    @entries[number].urgency is :urgent and chains[number] <= limit and @fits_lane(number)
  })
}
