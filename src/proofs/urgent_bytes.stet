// Why nothing but a new urgent change adds to the urgent bytes.
part of outbox

// Whether this change would be urgent work, if the heir took over the dropped change's urgency.
spec fn Outbox.would_serve(self, number: Int, dropped: Size, heir: Size) -> Bool {
  decreases max(@last_number - number, 0)

  0 < number <= @last_number
    and @entries.has(number)
    and number != dropped
    and (number == heir or @entries[number].urgency == :urgent or any later, entry in @entries {
      number < later <= @last_number
        and entry.needs.has(number)
        and @would_serve(later, dropped, heir)
    })
}

// Whether that would leave no more urgent bytes than there are now.
spec fn Outbox.may_trade(self, dropped: Size, heir: Size) -> Bool {
  opaque
  @bytes_in(:left, number => @would_serve(number, dropped, heir)) <= @urgent_bytes()
}

spec fn includes(lenders: Lenders?, from: Lenders) -> Bool {
  lenders is some(known) and (known == from or known is :several)
}

spec fn is_only(lenders: Lenders?, lender: Size) -> Bool {
  lenders is some(:only(one)) and one == lender
}

// Whether this change has lent its own urgency to itself, and all that it has to what it needs.
spec fn Outbox.has_lent(self, number: Size, lenders: Map<Size, Lenders>) -> Bool {
  @entries.get(number) is some(entry)
    and (entry.urgency == :routine or includes(lenders.get(number), :only(number)))
    and every need in entry.needs {
      if @entries.has(need) and lenders.get(number) is some(from) {
        includes(lenders.get(need), from)
      }
    }
}

spec fn Outbox.is_described_by(self, loans: Loans) -> Bool {
  (every number, _ in loans.lenders { @serves(number, :urgent) })
    and (every number, _ in @entries { @has_lent(number, loans.lenders) })
    and (every lender: Size {
      (loans.sole_bytes.get(lender) else 0)
        == @bytes_in(:left, each => is_only(loans.lenders.get(each), lender))
    })
    and every record, number in loans.latest_sets {
      loans.lenders.has(number)
        and @entries.get(number) is some(entry)
        and entry.kind == :set
        and entry.record == record
    }
}

// Whether it would still be urgent work without the dropped change.
spec fn Loans.stays(self, number: Int, dropped: Size) -> Bool {
  @lenders.has(number) and not is_only(@lenders.get(number), dropped)
}

// After the drop, each change in the urgent work is one that stays, or one that the heir calls for.
proof fn trade_is_fair(outbox: Outbox, dropped: Size, heir: Size, loans: Loans) {
  require outbox.is_described_by(loans) and outbox.entries.has(heir)

  spec added =
    outbox.bytes_in(:left, each => outbox.leads_to(each, heir) and not loans.stays(each, dropped))
  claim if added <= (loans.sole_bytes.get(dropped) else 0) { outbox.may_trade(dropped, heir) }

  prove every number: Int {
    if outbox.would_serve(number, dropped, heir) {
      outbox.leads_to(number, heir) or loans.stays(number, dropped)
    }
  } by {
    would_serve_within(
      outbox,
      number,
      dropped,
      heir,
      each => outbox.leads_to(each, heir) or loans.stays(each, dropped),
    )
  }

  prove outbox.bytes_in(:left, each => outbox.would_serve(each, dropped, heir))
      + outbox.bytes_in(:left, each => is_only(loans.lenders.get(each), dropped))
    <= outbox.urgent_bytes() + added
}

proof fn would_serve_within(
  outbox: Outbox,
  number: Int,
  dropped: Size,
  heir: Size,
  is_in: fn(Int) -> Bool,
) {
  require every each, entry in outbox.entries {
    if each == heir or (each != dropped and entry.urgency == :urgent) { is_in(each) }
  }

  require outbox.is_closed(is_in)
  claim if outbox.would_serve(number, dropped, heir) { is_in(number) }
  decreases max(outbox.last_number - number, 0)

  prove every later, _ in outbox.entries {
    if number < later and outbox.would_serve(later, dropped, heir) { is_in(later) }
  } by {
    would_serve_within(outbox, later, dropped, heir, is_in)
  }
}

proof fn serves_within(outbox: Outbox, number: Int, is_in: fn(Int) -> Bool) {
  require every each, entry in outbox.entries {
    if entry.urgency == :urgent { is_in(each) }
  }

  require outbox.is_closed(is_in)
  claim if outbox.serves(number, :urgent) { is_in(number) }
  decreases max(outbox.last_number - number, 0)

  prove every later, _ in outbox.entries {
    if number < later and outbox.serves(later, :urgent) { is_in(later) }
  } by {
    serves_within(outbox, later, is_in)
  }
}

proof fn urgent_bytes_within(before: Outbox, after: Outbox, is_in: fn(Int) -> Bool) {
  require before.last_number <= after.last_number
  require every each, entry in after.entries {
    if entry.urgency == :urgent { is_in(each) }
  }

  require after.is_closed(is_in)
  require every each, _ in after.entries {
    if is_in(each) { after.bytes_of(each, :left) <= before.bytes_of(each, :left) }
  }

  claim after.urgent_bytes() <= before.bytes_in(:left, is_in)

  prove every number: Int {
    if after.serves(number, :urgent) { is_in(number) }
  } by {
    serves_within(after, number, is_in)
  }

  comes_to_no_more(before, after, :left, number => after.serves(number, :urgent), is_in)
}

// Whether each change is as it was, but for its urgency and its progress, or else is new and
// routine.
spec fn Outbox.follows(self, before: Outbox) -> Bool {
  before.last_number <= @last_number and every number, entry in @entries {
    if before.entries.get(number) is some(was) {
      entry.needs == was.needs and @bytes_of(number, :left) <= before.bytes_of(number, :left)
    } else {
      entry.urgency == :routine and number > before.last_number
    }
  }
}

proof fn adds_no_urgent_bytes(before: Outbox, after: Outbox) {
  require after.follows(before)
  require every number, entry in after.entries {
    if entry.urgency == :urgent { before.serves(number, :urgent) }
  }

  claim after.urgent_bytes() <= before.urgent_bytes()

  urgent_bytes_within(before, after, number => before.serves(number, :urgent))
}

proof fn drop_adds_no_urgent_bytes(before: Outbox, after: Outbox, dropped: Size, heir: Size) {
  require after.follows(before)
    and before.entries.has(dropped)
    and before.entries.has(heir)
    and not after.entries.has(dropped)
  require every number, entry in after.entries {
    if entry.urgency == :urgent {
      before.entries[number].urgency == :urgent
        or (number == heir and before.entries[dropped].urgency == :urgent)
    }
  }

  require before.entries[dropped].urgency == :routine
    or before.serves(heir, :urgent)
    or before.may_trade(dropped, heir)
  claim after.urgent_bytes() <= before.urgent_bytes()

  if before.entries[dropped].urgency == :routine or before.serves(heir, :urgent) {
    adds_no_urgent_bytes(before, after)
  } else {
    urgent_bytes_within(before, after, number => before.would_serve(number, dropped, heir))
  }
}

proof fn is_lent_urgency(outbox: Outbox, number: Size, found: Set<Size>) {
  require every each in found {
    outbox.entries.has(each)
      and (outbox.entries[each].urgency == :urgent or outbox.is_needed_by(each, found))
  }

  claim if found.has(number) { outbox.serves(number, :urgent) }
  decreases max(outbox.last_number - number, 0)

  prove every later, _ in outbox.entries {
    if number < later and found.has(later) { outbox.serves(later, :urgent) }
  } by {
    is_lent_urgency(outbox, later, found)
  }
}
