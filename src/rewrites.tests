// Runs the same edits again and again, and checks that they keep arriving (rule 13).
import random
import ./clock { Minute, minutes_per_day }
import ./scenario { parse }
import ./simulation { Simulation }

type Minutes = Int where 1 <= it <= 120

// A scenario whose edits can be added in any order. Those in one minute keep that order.
data Routine { days: Int, settings: Text = "", edits: List<(Minute, Text)> = [] }

fn time(hour: Int, minute: Int, day: Int = 1) -> Minute {
  (day - 1) * minutes_per_day + hour * 60 + minute
}

fn Routine.once(edit self, at: Minute, line: Str) { @edits.push((at, line)) }

// Makes the edit at that time, and then again and again until the run ends.
fn Routine.repeat(edit self, first: Minute, line: Str, period: Minute = minutes_per_day) {
  for at in first..@days * minutes_per_day by period { @once(at, line) }
}

fn Routine.text(self) -> Text {
  var text = "days {@days}\n{@settings}\n"
  for (at, line) in @edits.sorted_by(each => each.0) {
    text += "day {at / 1440 + 1}\n{at % 1440 / 60}:{(at % 60).zero_pad(2)} {line}\n"
  }

  text
}

data Outcome {
  days: Int,
  arrivals: Map<Text, List<Int>> = Map(),  // the days on which a version of each record arrived
  longest_queue: Size = 0,                 // at the remote end, as a day ends
}

fn Routine.run(self) -> Outcome {
  var simulation = Simulation(parse(@text())), outcome = Outcome { days: @days }
  for _ in 0..@days {
    day = simulation.run_day()
    for (_, event) in day.events {
      :arrived(position) = event else continue
      outcome.arrivals.get_or_insert(simulation.scenario.edits[position].record, [])
        .push(day.number)
    }

    outcome.longest_queue = max(outcome.longest_queue, simulation.node(:remote).outbox.entries.size)
  }

  outcome
}

// Returns the most days from one arrival to the next, counting the run's start and its end as two.
fn Outcome.longest_gap(self, record: Str) -> Int {
  var longest = 0, previous = 0
  if @arrivals.get(record) is some(arrivals) {
    for day in arrivals { (longest, previous) = (max(longest, day - previous), day) }
  }

  max(longest, @days - previous)
}

test "all year, an urgent ticket arrives with its notes, and lets an alarm through" {
  var routine = Routine { days: 365 }
  routine.repeat(time(9, 0), "remote set notes 2500")
  routine.repeat(time(9, 5), "remote set fault 100 urgent needs notes")
  routine.once(time(8, 0, day: 5), "remote set alarm 20 urgent")
  outcome = routine.run()
  expect outcome.longest_gap("fault") <= 2
  expect outcome.arrivals["alarm"] == [6]
}

test "all year, a routine ticket arrives with its notes, and nothing piles up" {
  var routine = Routine { days: 365 }
  routine.repeat(time(9, 0), "remote set notes 2500")
  routine.repeat(time(9, 5), "remote set fault 100 needs notes")
  routine.once(time(8, 0, day: 3), "remote set timesheet 20")
  outcome = routine.run()
  expect outcome.longest_gap("fault") <= 7 and outcome.longest_gap("notes") <= 7
  expect outcome.arrivals["timesheet"] == [5] and outcome.longest_queue < 10
}

test "all year, a note that's saved at two sizes arrives, and lets a timesheet through" {
  mark = each("", "urgent", "hold 4h")
  var routine = Routine { days: 365 }
  routine.repeat(time(9, 0), "remote set notes 2000 {mark}")
  routine.repeat(time(17, 0), "remote set notes 5000 {mark}")
  routine.once(time(8, 0, day: 3), "remote set timesheet 20")
  outcome = routine.run()
  expect outcome.longest_gap("notes") <= if mark == "" { 2 } else { 7 }
  expect outcome.arrivals.get("timesheet") is some([day]) and day <= 10
}

test "a record that's rewritten before each answer gets back arrives, and so does the next" {
  var routine = Routine { days: 1, settings: "delay 1h" }
  routine.repeat(0, "remote set weather 400", period: 15)
  routine.once(1, "remote set stock 100")
  outcome = routine.run()
  expect outcome.arrivals.has("weather") and outcome.arrivals.has("stock")
}

type NoteSize = Int where 0 <= it <= 1000

test "however often a record is rewritten, it keeps arriving, and holds nothing back for good" (
  delay: Minutes,
  period: Minutes,
  size: NoteSize,
  is_urgent: Bool,
) {
  mark = if is_urgent { "urgent" } else { "" }
  var routine = Routine { days: 6, settings: "delay {delay}m" }
  routine.once(0, "remote set weather {size} {mark}")
  routine.once(1, "remote set stock 100")
  for at in 1 + period..routine.days * minutes_per_day by period {
    routine.once(at, "remote set weather {size + at % 3} {mark}")
  }

  outcome = routine.run()
  expect outcome.arrivals["weather"].size >= 3 and outcome.arrivals.has("stock")
}

const record_names: List<Text> = ["notes", "fault", "plan"]

// A day's saves of up to three records, each at any size, and urgent, held or neither. Each save
// may need any of the records that were first saved before its own, so no backlog grows without
// end.
fn random_saves(edit rng: random.Rng, largest: Size) -> List<Text> {
  var saves = List<Text>(), saved = 0
  for _ in 0..2 + rng.below(4) {
    at = rng.below(min(saved + 1, record_names.size))
    needs = record_names[..at].filter(_ => rng.chance(0.6))
    saved = max(saved, at + 1)
    size = rng.below(if rng.chance(0.5) { 200 } else { largest })
    mark = match rng.below(6) {
      0 | 1 => "urgent"
      2 => "hold 4h"
      else => ""
    }

    tail = if needs.is_empty() { "" } else { "needs {needs.join(" ")}" }
    saves.push("remote set {record_names[at]} {size} {mark} {tail}")
  }

  saves
}

// On a sound link, with a share for old work, every kind of work gets bytes across. So each record
// has to keep arriving, and so do two unrelated changes on the fifth day.
fn Routine.expect_arrivals(self) {
  var shared_link = Routine { days: @days, settings: "old-share 45%\n{@settings}" }
  shared_link.once(time(0, 0, day: 5), "remote set timesheet 20")
  shared_link.once(time(0, 0, day: 5), "remote set alarm 400 urgent")
  shared_link.edits.extend(@edits)
  outcome = shared_link.run()
  for record in record_names.filter(
    name => @edits.any(((_, line)) => line.contains("set {name}"))
  ) {
    expect outcome.longest_gap(record) <= @days / 2
  }

  expect outcome.arrivals.has("timesheet") and outcome.arrivals.has("alarm")
}

fn check_daily_routine(seed: Size) {
  var rng = random.new(seed), routine = Routine { days: 120 }, hour = 0
  for save in random_saves(edit rng, 4000) {
    hour += rng.below(5)
    routine.repeat(time(hour, 30), save)
  }

  if rng.chance(0.3) { routine.settings = "express-share 20%" }
  routine.expect_arrivals()
}

test "whatever I save each day keeps arriving, and shuts out nothing else" {
  check_daily_routine(each(0..100))
}

test "records keep arriving in daily routines that haven't been tried before" (seed: u32) {
  check_daily_routine(seed)
}

// The saves come round faster than most answers get back.
test "however often I save, it keeps arriving, and shuts out nothing else" {
  seed = each(0..30)
  var rng = random.new(seed), routine = Routine { days: 60, settings: "delay 3h\nseed {seed}" }
  for save in random_saves(edit rng, 400) { routine.repeat(0, save, period: 60) }
  routine.expect_arrivals()
}

test "notes arrive, though each day's are needed for a while by an urgent ticket" {
  var routine = Routine { days: 40 }
  routine.repeat(time(9, 0), "remote set notes 5000")
  routine.repeat(time(9, 5), "remote set fault 100 urgent needs notes")
  routine.repeat(time(12, 0), "remote set fault 100 urgent")
  routine.expect_arrivals()
}

test "long notes let a plan through, though an urgent ticket needs the short ones in between" {
  var routine = Routine { days: 80 }
  routine.repeat(time(2, 30), "remote set notes 88")
  routine.repeat(time(5, 30), "remote set fault 1554 urgent needs notes")
  routine.repeat(time(9, 30), "remote set notes 2848")
  routine.repeat(time(11, 30), "remote set plan 3049 needs notes")
  routine.expect_arrivals()
}

test "a ticket arrives, though it and its notes are rewritten before each answer gets back" {
  var routine = Routine { days: 12, settings: "delay 3h\nseed 2" }
  routine.repeat(0, "remote set notes 400", period: 20)
  routine.repeat(0, "remote set fault 100 {each("urgent", "")} needs notes", period: 20)
  routine.expect_arrivals()
}
