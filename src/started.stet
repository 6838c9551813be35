// When a started change is kept, so that a record that's rewritten all the time still arrives.
part of outbox

// What's left to send of this change and of all the queued ones that it depends on, each once.
pub spec fn Outbox.to_go(self, goal: Int) -> Int {
  opaque
  @bytes_in(number => @leads_to(number, goal))
}

// Whether a replacement is urgent work and this change isn't, or is express work and this isn't
// express.
spec fn Outbox.gives_way(self, number: Size) -> Bool {
  @entries.get(number) is some(entry) and any later, heir in @entries {
    later > number
      and heir.kind == :set
      and heir.record == entry.record
      and ((@serves(later, :urgent) and not @serves(number, :urgent))
        or (@is_express_work(later) and not @is_express(number)))
  }
}

fn Outbox.count_to_go(self, goal: Size) -> Int {
  proved require @entries.has(goal)
  claim result == @to_go(goal)

  var bytes = 0, counted = Set<Size>(), to_visit: List<Size> = [goal]
  while to_visit.pop() is some(number) {
    invariant bytes == @bytes_in(each => counted.has(each))
    invariant counted.has(goal) or to_visit.has(goal)
    invariant every each in to_visit {
      if @entries.has(each) { @leads_to(each, goal) }
    }

    invariant every each in counted {
      @entries.has(each) and @leads_to(each, goal) and every need in @entries[each].needs {
        not @entries.has(need) or counted.has(need) or to_visit.has(need)
      }
    }

    entry = @entries.get(number) else continue
    if counted.has(number) { continue }
    bytes += entry.remaining()
    spec was = counted
    counted.add(number)
    to_visit.extend(entry.needs)
    proof differs_at(self, number, each => was.has(each), each => counted.has(each))
  }

  proof finds_all_to_go(self, goal, each => counted.has(each))
  bytes
}

fn Outbox.has_head_start(self, number: Size, heir: Size) -> Bool {
  proved require @entries.has(number) and @entries.has(heir)

  @entries[number].is_started and @count_to_go(number) < @count_to_go(heir)
}

// Giving way and ties may cost a started change what was sent for it. A routine of edits can bring
// either round for ever, so only this many such drops are allowed before a version arrives.
const most_setbacks = 3

// Returns how many setbacks the heir would take over, if this change were dropped for it.
fn Outbox.setbacks_after(self, number: Size, heir: Size) -> Size {
  proved require @entries.has(number) and @entries.has(heir)

  @entries[number].setbacks + if @is_setback(number, heir) { 1 } else { 0 }
}

// Whether the change is started, and its heir has more to go, or has as much only because a piece
// that's no use to the heir is still unanswered.
fn Outbox.is_setback(self, number: Size, heir: Size) -> Bool {
  proved require @entries.has(number) and @entries.has(heir)

  if not @entries[number].is_started or @is_promotion(number, heir) { return false }
  extra = @count_to_go(heir) - @count_to_go(number)
  if extra != 0 { return extra > 0 }

  wasted = @work_for(each => each == number).difference(@work_for(each => each == heir))
  wasted.any(each => @entries[each].in_doubt)
}

// Whether the heir would be urgent or express in its own right, and this change isn't. Unlike
// what's lent, that lasts until a version arrives, so it can't come round again.
fn Outbox.is_promotion(self, number: Size, heir: Size) -> Bool {
  proved require @entries.has(number) and @entries.has(heir)

  if @entries[number].urgency is :routine { return @entries[heir].urgency is :urgent }
  @fits_lane(heir) and not @fits_lane(number)
}

proof fn finds_all_to_go(outbox: Outbox, goal: Int, is_in: fn(Int) -> Bool) {
  require is_in(goal) and outbox.is_closed(is_in)
  require every each: Int {
    if is_in(each) { outbox.leads_to(each, goal) }
  }

  claim outbox.bytes_in(is_in) == outbox.to_go(goal)

  prove every number: Int { outbox.leads_to(number, goal) == is_in(number) } by {
    leads_within(outbox, number, goal, is_in)
  }
}
