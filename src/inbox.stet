// Puts the other end's changes back together from their pieces.
import ./change { Change }
import ./frame { Frame, Piece, Probe }

pub type Inbox {
  partial: Map<Size, List<u8>> = Map(),
  completed: Set<Size> = Set(),

  // The sender has finished with every change below this, so nothing is kept about them.
  floor: Size = 1,

  // Every change that has ever been put together here, by its number.
  pub readonly history: ProofOnly<SpecMap<Size, Change>> = proof_only(SpecMap<Size, Change>()),
}
  claim every number in @completed { @history.has(number) }
  claim every number, _ in @history { number < @floor or @completed.has(number) }

pub type Outcome = nothing_new | progress(count: Size) | completed(change: Change) | garbled

pub fn Inbox.new() -> Inbox {
  claim result.history.is_empty()
  claim every number: Size, whole: List<u8> { result.has_start_of(number, whole) }

  Inbox {}
}

// Whether any more pieces of this change will be ignored.
pub fn Inbox.is_closed(self, number: Size) -> Bool { number < @floor or @completed.has(number) }

// Returns how many bytes of an unfinished change have arrived.
pub fn Inbox.progress_of(self, number: Size) -> Size { @partial.get(number)?.size else 0 }

// Whether all that has arrived of this change, which may be nothing, is the start of `whole`.
pub spec fn Inbox.has_start_of(self, number: Size, whole: [u8]) -> Bool {
  if @partial.get(number) is some(start) { start.is_prefix_of(whole) } else { true }
}

// Whether the frame brings the next bytes of a change, or asks about one that's still being sent.
pub spec fn Inbox.owes_answer(self, frame: Frame) -> Bool {
  match frame {
    :piece(piece) => not @is_closed(piece.number)
      and piece.offset <= @progress_of(piece.number) < piece.offset + piece.data.size
    :probe(probe) => probe.number >= max(@floor, probe.floor)
    :progress(_, _) | :applied(_) => false
  }
}

pub fn Inbox.accept(edit self, piece: Piece) -> Outcome {
  // A change is completed only once, since it's then closed for good.
  claim if result is :completed(_) {
    not (old self).is_closed(piece.number) and @is_closed(piece.number)
  }

  claim every number: Size {
    if (old self).is_closed(number) { @is_closed(number) }
  }

  claim if result is :completed(change) {
    not (old @history).has(piece.number)
      and identical(@history, (old @history).with_entry(piece.number, change))
  } else {
    identical(@history, old @history)
  }

  // However a change was cut up, its pieces can only be put together as that change.
  claim every number: Size, whole: List<u8> {
    if (old self).has_start_of(number, whole)
        and (number != piece.number or piece.is_cut_from(whole)) {
      @has_start_of(number, whole)
    }
  }

  claim every whole: List<u8> {
    if (old self).has_start_of(piece.number, whole) and piece.is_cut_from(whole) {
      if result is :completed(change) {
        Change.decode(whole) == change
      } else if result is :garbled {
        Change.decode(whole) is none
      } else {
        true
      }
    }
  }

  if @is_closed(piece.number) { return :nothing_new }
  overlap = @progress_of(piece.number) - piece.offset
  if not (0 <= overlap < piece.data.size) { return :nothing_new }

  edit payload = @partial.get_or_insert(piece.number, [])
  payload.extend(piece.data[overlap..])
  if not piece.is_last { return :progress(payload.size) }

  // If the bytes aren't a change, it stays open, so that the sender is never told it was applied.
  change = Change.decode(payload) else {
    payload.truncate(piece.offset + overlap)
    return :garbled
  }

  _ = @partial.swap_remove(piece.number)
  @completed.add(piece.number)
  @history = proof_only(@history.with_entry(piece.number, change))
  :completed(change)
}

// Returns none for a late probe, about a change that the sender has since finished with.
pub fn Inbox.answer(edit self, probe: Probe) -> Frame? {
  claim every number: Size {
    if (old self).is_closed(number) { @is_closed(number) }
  }

  claim identical(@history, old @history)
  claim if result is some(:applied(number)) { @history.has(number) }

  claim every number: Size, whole: List<u8> {
    if (old self).has_start_of(number, whole) { @has_start_of(number, whole) }
  }

  if probe.floor > @floor {
    @floor = probe.floor
    @partial.retain((number, _) => number >= probe.floor)
    @completed.retain(number => number >= probe.floor)
  }

  if probe.number < @floor { return none }
  if @completed.has(probe.number) { return :applied(probe.number) }
  :progress(probe.number, @progress_of(probe.number))
}
