// Runs the same edits day after day, and checks that they keep arriving.
import random
import ./scenario { parse }
import ./simulation { Simulation }

data Outcome {
  arrivals: Map<Text, List<Int>> = Map(),  // the days on which a version of each record arrived
  longest_queue: Size = 0,                 // at the remote end, as a day ends
}

fn outcome_of(text: Str) -> Outcome {
  var simulation = Simulation(parse(text)), outcome = Outcome {}
  for _ in 0..simulation.scenario.days {
    day = simulation.run_day()
    for (_, event) in day.events {
      :arrived(position) = event else continue
      outcome.arrivals.get_or_insert(simulation.scenario.edits[position].record, [])
        .push(day.number)
    }

    outcome.longest_queue = max(outcome.longest_queue, simulation.node(:remote).outbox.entries.size)
  }

  outcome
}

// Returns the most days from one arrival to the next, counting the run's start and its end as two.
fn Outcome.longest_gap(self, record: Str, days: Int) -> Int {
  var longest = 0, previous = 0
  if @arrivals.get(record) is some(arrivals) {
    for day in arrivals { (longest, previous) = (max(longest, day - previous), day) }
  }

  max(longest, days - previous)
}

// The routine on each of these days, with one more line ahead of it on one of them.
fn daily(routine: Str, days: Int, extra_day: Int, extra: Str) -> Text {
  var text = ""
  for day in 1..=days {
    text += "day {day}\n"
    if day == extra_day { text += "{extra}\n" }
    text += "{routine}\n"
  }

  text
}

test "all year, an urgent ticket arrives with its notes, and lets an alarm through" {
  routine = "09:00 remote set notes 2500\n09:05 remote set fault 100 urgent needs notes"
  outcome = outcome_of(daily(routine, 365, 5, "08:00 remote set alarm 20 urgent"))
  expect outcome.longest_gap("fault", 365) <= 2
  expect outcome.arrivals["alarm"] == [6]
}

test "all year, a routine ticket arrives with its notes, and nothing piles up" {
  routine = "09:00 remote set notes 2500\n09:05 remote set fault 100 needs notes"
  outcome = outcome_of(daily(routine, 365, 3, "08:00 remote set timesheet 20"))
  expect outcome.longest_gap("fault", 365) <= 7 and outcome.longest_gap("notes", 365) <= 7
  expect outcome.arrivals["timesheet"] == [5] and outcome.longest_queue < 10
}

test "all year, a note that's saved at two sizes arrives, and lets a timesheet through" {
  mark = each("", "urgent", "hold 4h")
  routine = "09:00 remote set notes 2000 {mark}\n17:00 remote set notes 5000 {mark}"
  outcome = outcome_of(daily(routine, 365, 3, "08:00 remote set timesheet 20"))
  expect outcome.longest_gap("notes", 365) <= if mark == "" { 2 } else { 7 }
  expect outcome.arrivals.get("timesheet") is some([day]) and day <= 10
}

const record_names: List<Text> = ["notes", "fault", "plan"]

// A day's saves of up to three records, each at any size, and urgent, held or neither. Each save
// may need any of the records that were first saved before its own, so no backlog grows without
// end.
fn random_saves(edit rng: random.Rng, largest: Size) -> List<Text> {
  var saves = List<Text>(), saved = 0
  for _ in 0..2 + rng.below(4) {
    at = rng.below(min(saved + 1, record_names.size))
    needs = record_names[..at].filter(_ => rng.chance(0.6))
    saved = max(saved, at + 1)
    size = rng.below(if rng.chance(0.5) { 200 } else { largest })
    mark = match rng.below(6) {
      0 | 1 => "urgent"
      2 => "hold 4h"
      else => ""
    }

    tail = if needs.is_empty() { "" } else { "needs {needs.join(" ")}" }
    saves.push("remote set {record_names[at]} {size} {mark} {tail}")
  }

  saves
}

// Rule 13. On a sound link, with a share for old work, every kind of work gets bytes across.
fn expect_arrivals(settings: Str, routine: Str, days: Int) {
  extra = "0:00 remote set timesheet 20\n0:00 remote set alarm 400 urgent"
  outcome = outcome_of("old-share 45%\n{settings}\n" + daily(routine, days, 5, extra))
  for record in record_names.filter(name => routine.contains("set {name}")) {
    expect outcome.longest_gap(record, days) <= days / 2
  }

  expect outcome.arrivals.has("timesheet") and outcome.arrivals.has("alarm")
}

fn check_daily_routine(seed: Size) {
  var rng = random.new(seed), routine = "", hour = 0
  for save in random_saves(edit rng, 4000) {
    hour += rng.below(5)
    routine += "{hour}:30 {save}\n"
  }

  expect_arrivals(if rng.chance(0.3) { "express-share 20%" } else { "" }, routine, 120)
}

test "whatever I save each day keeps arriving, and shuts out nothing else" {
  check_daily_routine(each(0..100))
}

test "records keep arriving in daily routines that haven't been tried before" (seed: u32) {
  check_daily_routine(seed)
}

type Minutes = Int where 1 <= it <= 1440

// The same saves again and again, all day.
fn repeated(saves: [Text], period: Minutes) -> Text {
  var routine = ""
  for now in 0..1440 by period {
    for save in saves { routine += "{now / 60}:{(now % 60).zero_pad(2)} {save}\n" }
  }

  routine
}

// The saves come round faster than most answers get back.
fn check_hasty_routine(seed: Size) {
  var rng = random.new(seed)
  saves = random_saves(edit rng, 400)
  expect_arrivals("delay 3h\nseed {seed}", repeated(saves, 60), 60)
}

test "however often I save, it keeps arriving, and shuts out nothing else" {
  check_hasty_routine(each(0..30))
}

test "notes arrive, though each day's are needed for a while by an urgent ticket" {
  routine = """
    09:00 remote set notes 5000
    09:05 remote set fault 100 urgent needs notes
    12:00 remote set fault 100 urgent
    """
  expect_arrivals("", routine, 40)
}

test "long notes let a plan through, though an urgent ticket needs the short ones in between" {
  routine = """
    02:30 remote set notes 88
    05:30 remote set fault 1554 urgent needs notes
    09:30 remote set notes 2848
    11:30 remote set plan 3049 needs notes
    """
  expect_arrivals("", routine, 80)
}

test "a ticket arrives, though it and its notes are rewritten before each answer gets back" {
  saves: List<Text> = [
    "remote set notes 400",
    "remote set fault 100 {each("urgent", "")} needs notes",
  ]
  expect_arrivals("delay 3h\nseed 2", repeated(saves, 20), 12)
}
