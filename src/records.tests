data End { side: Side, records: Records = Records.new(), made: List<(ChangeId, Change)> = [] }

fn End.write(edit self, kind: Kind, body: Str) {
  id = ChangeId { author: @side, number: @made.size + 1 }
  change = @records.compose(@side, "mast", kind, body.bytes)
  @records.apply(id, change)
  @made.push((id, change))
}

fn End.hear(edit self, other: End, number: Size) {
  (id, change) = other.made[number - 1]
  @records.apply(id, change)
}

fn End.text(self) -> Text {
  @records.parts("mast").map(part => part.body.utf8_lossy()).join(" ")
}

test "a set replaces what its author had seen, and nothing else" {
  var remote = End { side: :remote }, hq = End { side: :hq }
  remote.write(:set, "iced")
  hq.hear(remote, 1)
  remote.write(:add, "leaning")
  hq.write(:set, "cleared")
  hq.hear(remote, 2)
  remote.hear(hq, 1)
  expect remote.text() == "leaning cleared" and remote.records == hq.records
  expect not hq.records.has_conflict("mast")
}

test "sets that cross are both kept, until a later one settles them" {
  var remote = End { side: :remote }, hq = End { side: :hq }
  remote.write(:set, "iced")
  hq.write(:set, "fine")
  hq.hear(remote, 1)
  expect hq.text() == "iced fine" and hq.records.has_conflict("mast")
  hq.write(:set, "thawed")
  expect hq.text() == "thawed" and not hq.records.has_conflict("mast")
}

test "a change that arrives after its replacement stays hidden" {
  var remote = End { side: :remote }, hq = End { side: :hq }
  remote.write(:set, "iced")
  remote.write(:set, "thawed")
  first = ChangeId { author: :remote, number: 1 }
  expect not hq.records.has_seen("mast", first)
  hq.hear(remote, 2)
  expect hq.records.has_seen("mast", first)
  hq.hear(remote, 1)
  expect hq.text() == "thawed" and remote.records == hq.records
}

type Step = write(Kind) | hear

test "both ends agree once they've heard everything" (steps: List<(Side, Step)>) {
  var ends = [End { side: :remote }, End { side: :hq }], heard = [0, 0]
  for index, (side, step) in steps {
    at = Int(side)
    other = copy ends[1 - at]
    match step {
      :write(kind) => ends[at].write(kind, "{index}")
      :hear => if heard[at] < other.made.size {
        heard[at] += 1
        ends[at].hear(other, heard[at])
      }
    }
  }

  for at in 0..2 {
    other = copy ends[1 - at]
    for index in reverse heard[at]..other.made.size { ends[at].hear(other, index + 1) }
  }

  expect ends[0].records == ends[1].records
}
