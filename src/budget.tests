const noon = 12 * 60
const evening = 18 * 60

fn rooms(budget: Budget, now: Minute, has_old_work: Bool) -> List<Int> {
  Purpose.all.map(purpose => budget.room(purpose, now, has_old_work))
}

test "each purpose leaves the other shares alone" {
  budget = Budget(1000, Shares {})
  expect rooms(budget, noon, false) == [900, 500, 500, 1000, 600]
  expect rooms(budget, noon, true) == [700, 500, 300, 800, 400]
}

test "routine work gets the standby share in the evening" {
  budget = Budget(1000, Shares {})
  expect budget.room(:routine, evening - 1, false) == 500
  expect budget.room(:routine, evening, false) == 900
  expect budget.next_release(noon) == evening and budget.next_release(evening) == 1440
}

test "old work and acknowledgments keep their shares after urgent work has taken the rest" {
  var budget = Budget(1000, Shares {})
  budget.charge(:urgent, noon, 700)
  expect rooms(budget, noon, true) == [0, 200, 0, 100, 100]
}

test "nothing carries over, and going back to a day doesn't refill it" {
  var budget = Budget(1000, Shares {})
  budget.charge(:urgent_ack, noon, 990)
  expect budget.room(:urgent_ack, 1440, false) == 1000
  budget.charge(:urgent, 1440, 5)
  expect budget.room(:urgent_ack, 1439, false) == 10
}

test "spending all the room there is stays within the allowance" (
  allowance: u16,
  shares: Shares,
  steps: List<(Purpose, TimeOfDay, Bool)>,
) {
  var budget = Budget(allowance, shares), sent = 0
  for (purpose, now, has_old_work) in steps {
    bytes = budget.room(purpose, now, has_old_work)
    budget.charge(purpose, now, bytes)
    sent += bytes
  }

  expect sent <= allowance and budget.spent_on(1).total() == sent
}
