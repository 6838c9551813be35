// Which urgent changes are short enough for the express lane.
part of outbox

// Whether this queued change and all the queued ones that it depends on, each counted once and
// whole, come to no more than the lane takes.
fn Outbox.fits_lane(self, goal: Size) -> Bool {
  limit = @express_size else return false
  var bytes = 0, counted = Set<Size>(), to_visit: List<Size> = [goal]
  while to_visit.pop() is some(number) {
    entry = @entries.get(number) else continue
    if counted.has(number) { continue }
    bytes += entry.payload.size
    if bytes > limit { return false }
    counted.add(number)
    to_visit.extend(entry.needs)
  }

  true
}

// Returns the express changes, and all the queued ones that they lend that standing to.
pub fn Outbox.express_work(self) -> Set<Size> {
  @work_for(number => @entries[number].urgency is :urgent and @fits_lane(number))
}
