fn piece(offset: Size, data: Str, is_last: Bool = false) -> Piece {
  Piece { number: 1, offset, is_last, is_urgent: false, data: data.bytes }
}

fn probe(number: Size, floor: Size) -> Probe { Probe { number, floor, is_urgent: false } }

test "pieces may overlap or repeat, but not leave a gap" {
  var inbox = Inbox()
  expect inbox.accept(piece(0, "ant")) == :held(3)
  expect inbox.accept(piece(0, "ant")) == :nothing_new
  expect inbox.accept(piece(5, "na", true)) == :nothing_new
  expect inbox.answer(probe(1, 1)) == Frame.held(1, 3)
  expect inbox.accept(piece(2, "tenna", true)) == :completed("antenna".bytes)
  expect inbox.accept(piece(0, "antenna", true)) == :nothing_new
  expect inbox.answer(probe(1, 1)) == Frame.applied(1)
}

test "the pieces of a dropped change are thrown away, and stay away" {
  var inbox = Inbox()
  _ = inbox.accept(piece(0, "ant"))
  expect inbox.answer(probe(2, 2)) == Frame.held(2, 0)
  expect inbox.answer(probe(1, 1)) is none
  expect inbox.accept(piece(0, "ant")) == :nothing_new and inbox.partial.is_empty()
}

type Position = Int where 0 <= it <= 7

test "any cuts of a change, in any order, complete it once and whole" (
  cuts: List<(Position, Position)>,
) {
  var inbox = Inbox(), payloads = List<List<u8>>()
  for (a, b) in cuts + [(0, 7)] {
    (from, to) = (min(a, b), max(a, b))
    progress = inbox.accept(piece(from, "antenna"[from..to], to == 7))
    if progress is :completed(payload) { payloads.push(payload) }
  }

  expect payloads == [copy "antenna".bytes]
}
