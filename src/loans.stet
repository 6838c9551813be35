// Who lends urgency to whom, and how many urgent bytes each lender alone accounts for.
part of outbox

// Whether this queued change has that urgency itself, or is needed by a queued one that does,
// directly or through others.
pub spec fn Outbox.serves(self, number: Int, urgency: Urgency) -> Bool {
  decreases max(@last_number - number, 0)

  0 < number <= @last_number
    and @entries.has(number)
    and (@entries[number].urgency == urgency or any later, entry in @entries {
      number < later <= @last_number and entry.needs.has(number) and @serves(later, urgency)
    })
}

// What's left to send of the urgent changes and of all that they lend their urgency to, each once.
pub spec fn Outbox.urgent_bytes(self) -> Int {
  opaque
  @bytes_in(:left, number => @serves(number, :urgent))
}

// Returns the urgent changes, and all the queued ones that they lend their urgency to.
pub fn Outbox.urgent_work(self) -> Set<Size> {
  claim every number in result { @serves(number, :urgent) } by {
    is_lent_urgency(self, number, result)
  }

  @work_for(number => @entries[number].urgency is :urgent)
}

// The urgent changes that a change has its urgency from. An urgent change is one of its own
// lenders.
type Lenders = only(Size) | several

data Loans {
  lenders: Map<Size, Lenders>,   // for each change in the urgent work
  sole_bytes: Map<Size, Int>,    // what's left of the work that each is the only lender to
  latest_sets: Map<Text, Size>,  // each record's latest `set` in the urgent work
}

fn lend(edit lenders: Map<Size, Lenders>, number: Size, from: Lenders) {
  edit known = lenders.get_or_insert(number, from)
  if known != from { known = :several }
}

// A change only needs earlier ones, so going backward finds all of its lenders before it's reached.
fn Outbox.lenders(self) -> Map<Size, Lenders> {
  claim every number, _ in result { @serves(number, :urgent) }
  claim every number, _ in @entries { @has_lent(number, result) }

  var lenders = Map<Size, Lenders>()
  numbers = @entries.keys().sorted()
  for at, number in reverse numbers {
    invariant every each, _ in lenders { @serves(each, :urgent) }
    invariant every i in at..numbers.size { @has_lent(numbers[i], lenders) }

    entry = @entries[number]
    if entry.urgency is :urgent { lend(edit lenders, number, :only(number)) }
    from = lenders.get(number) else continue
    for done, need in entry.needs {
      invariant every each, _ in lenders { @serves(each, :urgent) }
      invariant every i in at + 1..numbers.size { @has_lent(numbers[i], lenders) }
      invariant lenders.get(number) == from
      invariant every each in entry.needs[..done] {
        if @entries.has(each) { includes(lenders.get(each), from) }
      }

      if @entries.has(need) { lend(edit lenders, need, from) }
    }
  }

  lenders
}

fn Outbox.loans(self) -> Loans {
  claim @is_described_by(result)

  lenders = @lenders()
  var sole_bytes = Map<Size, Int>()
  spec var done = SpecSet<Int>()
  for number, from in lenders {
    invariant every each: Int {
      done.has(each) == (lenders.has(each) and not _rest.has(each))
    }

    invariant every lender: Size {
      (sole_bytes.get(lender) else 0)
        == @bytes_in(:left, each => done.has(each) and is_only(lenders.get(each), lender))
    }

    if from is :only(lender) {
      sole_bytes.get_or_insert(lender, 0) += @entries[number].remaining()
    }

    spec was = done
    spec done = done.with_key(number)
    prove every lender: Size {
      @bytes_in(:left, each => done.has(each) and is_only(lenders.get(each), lender))
        == @bytes_in(:left, each => was.has(each) and is_only(lenders.get(each), lender))
          + if is_only(from, lender) { @bytes_of(number, :left) } else { 0 }
    } by {
      differs_at(
        self,
        :left,
        number,
        each => was.has(each) and is_only(lenders.get(each), lender),
        each => done.has(each) and is_only(lenders.get(each), lender),
      )
    }
  }

  Loans { lenders, sole_bytes, latest_sets: @latest_sets(number => lenders.has(number)) }
}

fn Loans.is_urgent_without(self, number: Int, lender: Size) -> Bool {
  @lenders.get(number) is some(from) and from != :only(lender)
}
