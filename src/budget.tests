const noon = 12 * 60
const evening = 18 * 60

fn rooms(budget: Budget, now: Minute, has_old_work: Bool) -> List<Int> {
  Purpose.all.map(purpose => budget.room(purpose, now, has_old_work))
}

test "each purpose leaves the other shares alone" {
  budget = Budget(1000, Shares {})
  expect rooms(budget, noon, false) == [0, 900, 500, 500, 1000, 600]
  expect rooms(budget, noon, true) == [0, 700, 500, 300, 800, 400]
}

test "routine work gets the standby share in the evening" {
  budget = Budget(1000, Shares {})
  expect budget.room(:routine, evening - 1, false) == 500
  expect budget.room(:routine, evening, false) == 900
  expect budget.next_release(noon) == evening and budget.next_release(evening) == 1440
}

test "old work and acknowledgments keep their shares after urgent work has taken the rest" {
  var budget = Budget(1000, Shares {})
  budget.charge(:urgent, noon, 700)
  expect rooms(budget, noon, true) == [0, 0, 200, 0, 100, 100]
}

test "all other traffic leaves the express share, or the standby share if that's larger" {
  var budget = Budget(1000, Shares { express: 20 })
  expect rooms(budget, noon, true) == [200, 500, 500, 300, 600, 400]
  expect rooms(budget, evening, true) == [200, 500, 700, 500, 600, 600]
  budget.charge(:express, evening, 150)
  expect rooms(budget, evening, true) == [50, 500, 700, 500, 600, 600]
  expect rooms(Budget(1000, Shares { express: 50 }), noon, true) == [500, 200, 400, 200, 300, 300]
  expect Budget(199, Shares { express: 1 }).room(:express, noon, false) == 1
}

test "from express-until the share is anyone's, and express work gets only what urgent work may" {
  var budget = Budget(1000, Shares { express: 20 })
  expect budget.room(:urgent, 23 * 60 - 1, true) == 500
  expect rooms(budget, 23 * 60, true) == [200, 700, 900, 700, 800, 800]
  budget.charge(:urgent, 23 * 60, 650)
  expect budget.room(:express, 23 * 60, true) == 50
}

test "express-until is a release, before or after the evening, but only if there's a lane" {
  late = Budget(1000, Shares { express: 20 })
  expect [noon, evening, 23 * 60].map(now => late.next_release(now)) == [evening, 23 * 60, 1440]
  early = Budget(1000, Shares { express: 20, express_until: noon })
  expect [0, noon, evening].map(now => early.next_release(now)) == [noon, evening, 1440]
  expect Budget(1000, Shares { express_until: noon }).next_release(0) == evening
}

test "going back to before express-until takes nothing from old work or acknowledgments" {
  var budget = Budget(1000, Shares { express: 20 })
  budget.charge(:urgent, 23 * 60, 700)
  expect rooms(budget, noon, true) == [0, 0, 200, 0, 100, 100]
}

test "nothing carries over, and going back to a day doesn't refill it" {
  var budget = Budget(1000, Shares {})
  budget.charge(:urgent_ack, noon, 990)
  expect budget.room(:urgent_ack, 1440, false) == 1000
  budget.charge(:urgent, 1440, 5)
  expect budget.room(:urgent_ack, 1439, false) == 10
}

test "spending all the room there is stays within the allowance" (
  allowance: u16,
  shares: Shares,
  steps: List<(Purpose, TimeOfDay, Bool)>,
) {
  var budget = Budget(allowance, shares), sent = 0
  for (purpose, now, has_old_work) in steps {
    bytes = budget.room(purpose, now, has_old_work)
    budget.charge(purpose, now, bytes)
    sent += bytes
  }

  expect sent <= allowance and budget.spent_on(1).total() == sent
}
