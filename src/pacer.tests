import ./clock { TimeOfDay }

// Returns the times in one day at which a node sends, if it's never answered.
fn unanswered_times(allowance: Allowance) -> List<Minute> {
  var pacer = Pacer(4, allowance), times = List<Minute>()
  for now in 0..minutes_per_day {
    if pacer.is_due(now) {
      pacer.note_sent(1, 0, now)
      times.push(now)
    }
  }

  times
}

test "silence doubles the wait, and a smaller allowance waits longer" {
  expect unanswered_times(100_000)[..7] == [0, 4, 12, 28, 57, 86, 112]
  expect unanswered_times(200) == [0, 4, 12, 28, 60, 124, 252, 508, 917, 1390]
}

test "a repeat of an earlier answer isn't taken for this one" {
  var pacer = Pacer(4, 1000)
  pacer.note_sent(2, 600, 10)
  pacer.note_heard(:progress(2, 300), 11)
  pacer.note_heard(:applied(1), 11)
  expect not pacer.is_due(12) and not pacer.trusts_link(12)
  pacer.note_heard(:progress(2, 600), 12)
  expect pacer.is_due(12) and pacer.trusts_link(12) and not pacer.trusts_link(16)
}

test "only an urgent change cuts a long wait short" {
  var pacer = Pacer(4, 1000)
  for now in [0, 4, 12, 28] { pacer.note_sent(1, 0, now) }
  pacer.stop_resting(40)
  expect not pacer.is_due(40)
  pacer.cut_wait_short(40)
  expect pacer.is_due(40)
}

type SmallAllowance = Int where 0 <= it <= 3000  // Larger ones all wait half an hour at most.

// Whatever hour of the day the link is up, or the other end can answer, a probe has to find it.
test "a node that's never answered tries every hour of the day" (
  allowance: SmallAllowance,
  start: TimeOfDay,
) {
  var pacer = Pacer(4, allowance), hours = Set<Int>()
  for now in start..365 * minutes_per_day {
    if not pacer.is_due(now) { continue }
    pacer.note_sent(1, 0, now)
    hours.add(now % minutes_per_day / 60)
    if hours.size == 24 { break }
  }

  expect hours.size == 24
}
