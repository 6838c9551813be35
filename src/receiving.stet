// What a node does with a frame from the other end, and how it answers.
part of node

pub data Received { reply: Frame? = none, applied: ChangeId? = none, drops: List<Drop> = [] }

// A change's last piece arrived, and its bytes aren't a change. That piece is thrown away.
pub type Garbled {}

// Takes in a frame. There's no reply if it isn't needed or can't be paid for, and in that case the
// other end asks again later.
pub fn Node.receive(edit self, frame: Frame, now: Minute) -> Received {
  claim is_charged(old @budget, @budget, now, if succeeds { size_of(result.reply) } else { 0 })
  claim if succeeds and result.reply is not none and (old self).has_old_work(now) {
    covers_old_share(old @budget, @budget, now)
  }

  // An answer stays within what its kind may spend, and is only withheld when that's nearly gone.
  // So an answer to urgent work can use the standby share, and no other can.
  spec purpose = if is_urgent(frame) { Purpose.urgent_ack } else { :routine_ack }
  spec limit = (old self).limit(purpose, now)
  claim if succeeds and result.reply is some(reply) {
    reply is :progress(_, _) | :applied(_)
      and size_of(reply) <= limit
      and is_booked_as(purpose, old @budget, @budget, now, size_of(reply))
  }

  claim if succeeds and (old @inbox).owes_answer(frame) and limit >= longest_header {
    result.reply is not none
  }

  // An answer is about the change that was sent or asked about, and says truly how much is here.
  claim if succeeds and result.reply is some(reply) { number_of(reply) == number_of(frame) }
  claim if succeeds and result.reply is some(:progress(number, count)) {
    count == @inbox.progress_of(number)
  }

  // A change that the other end has applied isn't sent again.
  claim if frame is :applied(number) { not @outbox.entries.has(number) }

  // It answers `applied` only for a change that has arrived whole, and has taken effect here.
  claim if succeeds and result.reply is some(:applied(number)) {
    @inbox.history.get(number) is some(change)
      and @records.has_taken_effect(ChangeId { author: @side.other(), number }, change)
  }

  // The records change only for a change that has just arrived, and that had never arrived before.
  claim if succeeds and result.applied is some(id) {
    id.author == @side.other()
      and not (old @inbox.history).has(id.number)
      and @inbox.history.has(id.number)
  } else {
    identical(@records, old @records)
  }

  // What takes effect is the change that its pieces were cut from.
  claim every number: Size, whole: List<u8> {
    is_foreign = frame is :piece(piece) and piece.number == number and not piece.is_cut_from(whole)
    if (old @inbox).has_start_of(number, whole) and not is_foreign {
      @inbox.has_start_of(number, whole)
    }
  }

  claim every whole: List<u8> {
    if succeeds
        and frame is :piece(piece)
        and result.applied is some(id)
        and (old @inbox).has_start_of(piece.number, whole)
        and piece.is_cut_from(whole) {
      id.number == piece.number and @inbox.history.get(id.number) == Change.decode(whole)
    }
  }

  spec is_answer = frame is :progress(_, _) | :applied(_)
  claim @passed_over == if is_answer and not @has_old_work(now) { none } else { old @passed_over }

  // A change counts as delivered only when the other end says that it has applied it.
  claim every number in @outbox.delivered {
    (old @outbox.delivered).has(number) or frame == :applied(number)
  }

  @pacer.note_heard(frame, now)
  drops = match frame {
    :piece(piece) => return @receive_piece(piece, now)
    :probe(probe) => return @receive_probe(probe, now)
    :progress(number, count) => @receive_progress(number, count, now)
    :applied(number) => @receive_applied(number, now)
  }

  @forget_needless_turn(now)
  Received { drops }
}

// A replaced change may only have been kept until this answer said how far it had got.
fn Node.receive_progress(edit self, number: Size, count: Size, now: Minute) -> List<Drop> {
  @outbox.note_progress(number, count)
  if not @outbox.has_queued_replacement(number) { return [] }
  @look_for_drops(@has_express(), now)
}

// With this change across, a replacement that needed it has less to go, and may be express.
fn Node.receive_applied(edit self, number: Size, now: Minute) -> List<Drop> {
  entry = @outbox.entries.get(number) else return []

  // A held change may have gone as urgent work or old work, and others may be waiting for it.
  if entry.is_on_hold(now) { @pacer.stop_resting(now) }
  had_express = @has_express()
  @outbox.note_delivered(number)
  @look_for_drops(had_express, now)
}

fn Node.receive_probe(edit self, probe: Probe, now: Minute) -> Received {
  answer = @inbox.answer(probe) else return Received {}
  Received { reply: @acknowledge(answer, probe.is_urgent, now) }
}

fn Node.receive_piece(edit self, piece: Piece, now: Minute) -> Received {
  match @inbox.accept(piece) {
    :nothing_new => Received {}
    :progress(count) => Received {
      reply: @acknowledge(:progress(piece.number, count), piece.is_urgent, now),
    }
    :garbled => fail Garbled {}
    :completed(change) => {
      id = ChangeId { author: @side.other(), number: piece.number }
      @records.apply(id, change)
      Received { reply: @acknowledge(:applied(id.number), piece.is_urgent, now), applied: id }
    }
  }
}

fn Node.acknowledge(edit self, ack: Frame, is_urgent: Bool, now: Minute) -> Frame? {
  spec limit = (old self).limit(if is_urgent { :urgent_ack } else { :routine_ack }, now)
  claim result == if size_of(ack) <= limit { some(ack) } else { none }

  purpose: Purpose = if is_urgent { :urgent_ack } else { :routine_ack }
  size = ack.encode().size
  if size > @room(purpose, now) { return none }
  @budget.charge(purpose, now, size)
  ack
}
