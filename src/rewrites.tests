// Runs the same edits day after day, and checks that they keep arriving.
import ./scenario { parse }
import ./simulation { Simulation }

data Outcome {
  arrivals: Map<Text, List<Int>> = Map(),  // the days on which a version of each record arrived
  longest_queue: Size = 0,                 // at the remote end, as a day ends
}

fn outcome_of(text: Str) -> Outcome {
  var simulation = Simulation(parse(text)), outcome = Outcome {}
  for _ in 0..simulation.scenario.days {
    day = simulation.run_day()
    for (_, event) in day.events {
      :arrived(position) = event else continue
      outcome.arrivals.get_or_insert(simulation.scenario.edits[position].record, [])
        .push(day.number)
    }

    outcome.longest_queue = max(outcome.longest_queue, simulation.node(:remote).outbox.entries.size)
  }

  outcome
}

// Returns the most days from one arrival to the next, counting the run's start and its end as two.
fn Outcome.longest_gap(self, record: Str, days: Int) -> Int {
  var longest = 0, previous = 0
  if @arrivals.get(record) is some(arrivals) {
    for day in arrivals { (longest, previous) = (max(longest, day - previous), day) }
  }

  max(longest, days - previous)
}

// The routine on each of these days, with one more line ahead of it on one of them.
fn daily(routine: Str, days: Int, extra_day: Int, extra: Str) -> Text {
  var text = ""
  for day in 1..=days {
    text += "day {day}\n"
    if day == extra_day { text += "{extra}\n" }
    text += "{routine}\n"
  }

  text
}

test "all year, an urgent ticket arrives with its notes, and lets an alarm through" {
  routine = "09:00 remote set notes 2500\n09:05 remote set fault 100 urgent needs notes"
  outcome = outcome_of(daily(routine, 365, 5, "08:00 remote set alarm 20 urgent"))
  expect outcome.longest_gap("fault", 365) <= 2
  expect outcome.arrivals["alarm"] == [6]
}

test "all year, a routine ticket arrives with its notes, and nothing piles up" {
  routine = "09:00 remote set notes 2500\n09:05 remote set fault 100 needs notes"
  outcome = outcome_of(daily(routine, 365, 3, "08:00 remote set timesheet 20"))
  expect outcome.longest_gap("fault", 365) <= 7 and outcome.longest_gap("notes", 365) <= 7
  expect outcome.arrivals["timesheet"] == [5] and outcome.longest_queue < 10
}

test "all year, a note that's saved at two sizes arrives, and lets a timesheet through" {
  mark = each("", "urgent", "hold 4h")
  routine = "09:00 remote set notes 2000 {mark}\n17:00 remote set notes 5000 {mark}"
  outcome = outcome_of(daily(routine, 365, 3, "08:00 remote set timesheet 20"))
  expect outcome.longest_gap("notes", 365) <= if mark == "" { 2 } else { 7 }
  expect outcome.arrivals.get("timesheet") is some([day]) and day <= 10
}
