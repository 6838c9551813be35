// When a started change is kept, so that a record that's rewritten all the time still arrives.
part of outbox

// Whether a replacement is urgent work and this change isn't, or is express work and this isn't
// express.
spec fn Outbox.gives_way(self, number: Size) -> Bool {
  @entries.get(number) is some(entry) and any later, heir in @entries {
    later > number
      and heir.kind == :set
      and heir.record == entry.record
      and ((@serves(later, :urgent) and not @serves(number, :urgent))
        or (@is_express_work(later) and not @is_express(number)))
  }
}

fn Outbox.has_head_start(self, number: Size, heir: Size) -> Bool {
  proved require @entries.has(number) and @entries.has(heir)

  @entries[number].is_started and @count_to_go(number) < @count_to_go(heir)
}

// Giving way and ties may cost a started change what was sent for it. A routine of edits can bring
// either round for ever, so only this many such drops are allowed before a version arrives.
const most_setbacks = 3

// Returns how many setbacks the heir would take over, if this change were dropped for it.
fn Outbox.setbacks_after(self, number: Size, heir: Size) -> Size {
  proved require @entries.has(number) and @entries.has(heir)

  @entries[number].setbacks + if @is_setback(number, heir) { 1 } else { 0 }
}

// Whether the change is started, and its heir has more to go, or has as much only because a piece
// that's no use to the heir is still unanswered.
fn Outbox.is_setback(self, number: Size, heir: Size) -> Bool {
  proved require @entries.has(number) and @entries.has(heir)

  if not @entries[number].is_started or @is_promotion(number, heir) { return false }
  extra = @count_to_go(heir) - @count_to_go(number)
  if extra != 0 { return extra > 0 }

  wasted = @work_for(each => each == number).difference(@work_for(each => each == heir))
  wasted.any(each => @entries[each].in_doubt)
}

// Whether the heir would be urgent or express in its own right, and this change isn't. Unlike
// what's lent, that lasts until a version arrives, so it can't come round again.
fn Outbox.is_promotion(self, number: Size, heir: Size) -> Bool {
  proved require @entries.has(number) and @entries.has(heir)

  if @entries[number].urgency is :routine { return @entries[heir].urgency is :urgent }
  @fits_lane(heir) and not @fits_lane(number)
}
