// Which routine changes sit out their turn, and which goes past them. Urgent work and old work
// ignore holds, so they don't ask here.
part of outbox

// A change that has taken over a dropped one's urgency is urgent, whatever hold it was given.
pub fn Entry.is_on_hold(self, now: Minute) -> Bool { @urgency is :routine and now < @hold_ends }

// Returns the changes that are on hold, and all the queued ones that depend on them.
fn Outbox.sitting_out(self, now: Minute) -> Set<Size> {
  if not @entries.any((_, entry) => entry.is_on_hold(now)) { return Set() }  // This saves a sort.
  @depending_on(number => @entries[number].is_on_hold(now))
}

// Returns the routine change to send next: the one that has waited longest of those that don't sit
// out their turn, or before it, whatever it needs.
pub fn Outbox.next_past_holds(self, now: Minute) -> Size? {
  sitting_out = @sitting_out(now)
  @first_step(
    try @oldest((number, entry) => entry.urgency is :routine and not sitting_out.has(number))
  )
}

// Returns the next time that a hold is over.
pub fn Outbox.next_hold_end(self, now: Minute) -> Minute? {
  @entries
    .filter_map((_, entry) => if entry.is_on_hold(now) { entry.hold_ends } else { none })
    .min()
}
