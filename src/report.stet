// Words what a simulation did: each day's events and spending, and what remains unsynced.
import unicode
import ./change { ChangeId, Side }
import ./clock { Minute, day_of, time_of_day }
import ./frame { Frame }
import ./outbox { Entry }
import ./simulation { Day, Event, Simulation }

pub type Detail = totals | events | frames

const most_names_in_a_line = 6

// Call this as soon as the day has run, since it looks at the queues as they are now.
pub fn describe_day(simulation: Simulation, day: Day, detail: Detail) -> Text {
  var text = "Day {day.number}\n"
  for (now, event) in day.events {
    if detail is :totals or (event is :sent(_, _) and detail is :events) { continue }
    words = describe_event(simulation, event) else continue
    text += "  {clock_time(now)}  {words}\n"
  }

  text += spending_table(simulation, day)
  for side in Side.all { text += unsynced_line(simulation, side) }
  text + "\n"
}

fn clock_time(now: Minute) -> Text {
  "{(time_of_day(now) / 60).zero_pad(2)}:{(time_of_day(now) % 60).zero_pad(2)}"
}

fn describe_length(minutes: Minute) -> Text {
  if minutes > 0 and minutes % 60 == 0 { "{minutes / 60}h" } else { "{minutes}m" }
}

fn byte_count(count: Int) -> Text {
  if count == 1 { "1 byte" } else { "{count.with_commas()} bytes" }
}

fn describe_event(simulation: Simulation, event: Event) -> Text? {
  edits = simulation.scenario.edits
  match event {
    :wrote(position) => {
      made = edits[position]
      hold = if made.hold > 0 { ", held for {describe_length(made.hold)}" } else { "" }
      "{made.side} writes {made.name} ({made.urgency}, {byte_count(made.size)}{hold})"
    }
    :postponed(position) => "{edits[position].side} can't write {edits[position].name} yet"
    :dropped(position, heir) => {
      "{edits[position].side} drops {edits[position].name}, replaced by {edits[heir].name}"
    }
    :arrived(position) => "{edits[position].side.other()} gets {edits[position].name}"
    :sent(from, frame) => {
      "  {from} sends {byte_count(frame.encode().size)}: {describe_frame(simulation, from, frame)}"
    }
    :lost_in_crash(_, _) | :delivered(_) => none
    :outage(length) => "the link goes down for {describe_length(length)}"
    :crashed(side, length) => "{side} crashes, and is down for {describe_length(length)}"
  }
}

fn describe_frame(simulation: Simulation, from: Side, frame: Frame) -> Text {
  match frame {
    :piece(piece) => {
      end = piece.offset + piece.data.size
      "{name_of(simulation, from, piece.number)} from {piece.offset} to {end}"
    }
    :probe(probe) => "how much of {name_of(simulation, from, probe.number)} do you have?"
    :progress(number, count) => "I have {name_of(simulation, from.other(), number)} up to {count}"
    :applied(number) => "I have applied {name_of(simulation, from.other(), number)}"
  }
}

fn name_of(simulation: Simulation, author: Side, number: Size) -> Text {
  simulation.scenario.edits[simulation.position_of(ChangeId { author, number })].name
}

fn indented_table(rows: [List<Text>], alignments: [unicode.Align]) -> Text {
  unicode.format_table(rows, alignments).lines().map(line => "  {line}\n").join("")
}

fn spending_table(simulation: Simulation, day: Day) -> Text {
  var rows: List<List<Text>> = [
    [
      "", "express", "urgent", "old", "routine", "acks", "spent", "allowance", "(retries",
      "probes)",
    ],
  ]
  for side in Side.all {
    budget = simulation.node(side).budget
    spent = budget.spent_on(day.number)
    traffic = day.traffic[Int(side)]
    var row: List<Text> = ["{side}"]
    by_purpose = [spent.express, spent.urgent, spent.old_work, spent.routine, spent.acks]
    for bytes in by_purpose { row.push(bytes.with_commas()) }
    for bytes in [spent.total(), budget.allowance, traffic.retries, traffic.probes] {
      row.push(bytes.with_commas())
    }

    rows.push(row)
  }

  if not simulation.scenario.policy.shares.has_lane() {
    for edit row in rows { _ = row.remove(1) }
  }

  indented_table(rows, List.filled_by(rows[0].size, column => if column == 0 {
    :left
  } else {
    :right
  }))
}

// The kind of work that a change is part of, in the order that they're listed.
type Work = express | urgent | routine

data Unsynced { name: Text, entry: read Entry, work: Work }

// Returns the node's queue, with its express work first, and then its other urgent work.
fn unsynced(simulation: Simulation, side: Side) -> List<Unsynced> {
  outbox = simulation.node(side).outbox
  var work = Map<Size, Work>()
  for number, _ in outbox.entries { work[number] = :routine }
  for number in outbox.urgent_work() { work[number] = :urgent }
  for number in outbox.express_work() { work[number] = :express }
  numbers = outbox.entries.keys()
    .sorted_by(number => { (Int(work[number]), outbox.entries[number].since, number) })

  var queue = List<Unsynced>()
  for number in numbers {
    name = name_of(simulation, side, number)
    queue.push(Unsynced { name, entry: outbox.entries[number], work: work[number] })
  }

  queue
}

fn unsynced_line(simulation: Simulation, side: Side) -> Text {
  queue = unsynced(simulation, side)
  if queue.is_empty() { return "" }

  var names = queue.first_items(most_names_in_a_line)
    .map(each => {
      if each.work is :routine { copy each.name } else { "{each.name} ({each.work})" }
    })
    .join(", ")
  if queue.size > most_names_in_a_line { names += " and {queue.size - most_names_in_a_line} more" }
  "  unsynced at {side}, {byte_count(queue.sum(each => each.entry.remaining()))}: {names}\n"
}

pub fn describe_end(simulation: Simulation) -> Text {
  var rows = List<List<Text>>()
  for side in Side.all {
    for each in unsynced(simulation, side) { rows.push(unsynced_row(side, each)) }
  }

  for position, planned in simulation.scenario.edits {
    if not simulation.was_made(position) {
      rows.push(["{planned.side}", planned.name, "{planned.urgency}", "not written yet"])
    }
  }

  var text = "Everything is synced.\n"
  if not rows.is_empty() { text = "Still unsynced\n" + indented_table(rows, []) }

  remote = simulation.node(:remote).records
  hq = simulation.node(:hq).records
  for name in Set.of(remote.names() + hq.names()).keys().sorted() {
    if remote.has_conflict(name) or hq.has_conflict(name) {
      text += "Both ends set {name} without seeing the other's version, so both are kept.\n"
    }
  }

  text + if remote == hq { "Both ends have the same records.\n" } else { "The records differ.\n" }
}

fn unsynced_row(side: Side, each: Unsynced) -> List<Text> {
  entry = each.entry
  is_borrowed = each.work is not :routine and entry.urgency is :routine
  [
    "{side}",
    each.name,
    if is_borrowed { "{each.work} (lent)" } else { "{each.work}" },
    "{entry.remaining().with_commas()} of {byte_count(entry.payload.size)} left",
    "waiting since day {day_of(entry.since)}, {clock_time(entry.since)}",
  ]
}
