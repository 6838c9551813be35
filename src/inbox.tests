fn sample() -> Change {
  Change { record: "m", kind: :set, revision: 1, seen: 0, body: "ok".bytes }
}

// Part of the seven bytes that the sample is sent as.
fn piece(from: Size, to: Size) -> Piece {
  Piece {
    number: 1,
    offset: from,
    is_last: to == 7,
    is_urgent: false,
    data: sample().encode()[from..to],
  }
}

fn probe(number: Size, floor: Size) -> Probe { Probe { number, floor, is_urgent: false } }

test "pieces may overlap or repeat, but not leave a gap" {
  var inbox = Inbox()
  expect inbox.accept(piece(0, 3)) == :progress(3)
  expect inbox.accept(piece(0, 3)) == :nothing_new
  expect inbox.accept(piece(5, 7)) == :nothing_new
  expect inbox.answer(probe(1, 1)) == Frame.progress(1, 3)
  expect inbox.accept(piece(2, 7)) == :completed(sample())
  expect inbox.accept(piece(0, 7)) == :nothing_new
  expect inbox.answer(probe(1, 1)) == Frame.applied(1)
}

test "the pieces of a dropped change are thrown away, and stay away" {
  var inbox = Inbox()
  _ = inbox.accept(piece(0, 3))
  expect inbox.answer(probe(2, 2)) == Frame.progress(2, 0)
  expect inbox.answer(probe(1, 1)) is none
  expect inbox.accept(piece(0, 3)) == :nothing_new and inbox.partial.is_empty()
}

test "a last piece that doesn't make a change is thrown away, and the rest is kept" {
  var inbox = Inbox()
  _ = inbox.accept(piece(0, 3))
  expect inbox.accept(Piece { ..piece(2, 7), data: [0, 99] }) == :garbled
  expect inbox.answer(probe(1, 1)) == Frame.progress(1, 3)
  expect inbox.accept(piece(3, 7)) == :completed(sample())
}

type Position = Int where 0 <= it <= 7

test "any cuts of a change, in any order, complete it once and whole" (
  cuts: List<(Position, Position)>,
) {
  var inbox = Inbox(), changes = List<Change>()
  for (a, b) in cuts + [(0, 7)] {
    if inbox.accept(piece(min(a, b), max(a, b))) is :completed(change) { changes.push(change) }
  }

  expect changes == [sample()]
}
