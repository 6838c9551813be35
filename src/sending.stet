// Which piece or probe a node sends next, and when.
part of node

// Returns the frame to transmit now, if there is one. Call it every minute.
pub fn Node.poll(edit self, now: Minute) -> Frame? {
  spec before = old self

  // When it sends: as soon as its wait is over, if it has work that it can pay for.
  claim if not before.pacer.is_due(now) { result is none and identical(self, before) }
  claim if before.pacer.is_due(now) and before.has_affordable_work(now) { result is not none }
  claim if before.pacer.is_due(now) and result is none { @wakes_when_holds_end(now) }

  // What it sends: a true piece of a change that's ready, or a probe that loses nothing.
  claim if result is some(frame) { frame is :piece(_) | :probe(_) }
  claim size_of(result) <= @policy.frame_size
  claim if result is some(:piece(piece)) { before.may_send(piece) }
  claim if result is some(:probe(probe)) { @forgets_nothing_queued(probe) }

  // Who pays: its own kind of work, in full, and never from another's share.
  claim is_charged(before.budget, @budget, now, size_of(result))
  claim if result is some(frame) { is_paid_within_limit(before, self, frame, now) }
  claim if used_lane(before, self, now) { result is some(frame) and is_urgent(frame) }
  claim if result is some(frame) and is_urgent(frame) and before.has_old_work(now) {
    covers_old_share(before.budget, @budget, now)
  }

  // Which work goes first: express, then urgent, and within each kind the longest waiting.
  claim if result is some(frame) { lets_express_go_first(before, self, frame, now) }
  claim if result is some(frame) { before.lets_urgent_go_first(frame, now) }
  claim if result is some(frame) { is_sent_in_turn(before, self, frame, now) }
  claim if result is some(frame) and not is_urgent(frame) { before.may_go_as_routine(frame, now) }

  // The exception, a turn that's owed to old work: how it's earned, and how it's taken.
  claim tracks_passing_over(before, self, result, now)
  claim if result is some(:piece(piece)) and piece.is_urgent { before.has_tried_owed_turn(now) }
  claim probes_once_in_owed_turn(before, self, result, now)

  // What it leaves alone: the records, and the queue too, unless a piece starts a change.
  claim identical(@records, before.records) and identical(@inbox, before.inbox)
  claim @outbox.delivered == before.outbox.delivered
  claim if result is some(frame) and frame is :piece(_) {
    starts_only_its_goal(before, self, frame, now)
  } else {
    identical(@outbox, before.outbox)
  }

  if not @pacer.is_due(now) { return none }
  (purpose, turn, frame) = @choose(now) else {
    @pacer.rest_until(@next_release(now))
    return none
  }

  prove @has_turn(turn.goal, purpose, now) and @outbox.leads_to(number_of(frame), turn.goal)

  @update_passed_over(purpose, frame, now)
  @budget.charge(purpose, now, frame.encode().size)
  match frame {
    :piece(piece) => {
      @outbox.note_piece_sent(turn)
      prove @outbox.has_started_only(turn.goal, before.outbox)
      @pacer.note_sent(piece.number, piece.offset + piece.data.size, now)
    }
    :probe(probe) => @pacer.note_sent(probe.number, @outbox.entries[probe.number].progress, now)
    :progress(_, _) | :applied(_) => panic("an acknowledgment is only sent as a reply")
  }

  prove purpose_of(before, self, frame, now) == purpose
  frame
}

// Returns the next time that there may be more room, or more work to spend it on.
fn Node.next_release(self, now: Minute) -> Minute {
  more_room = @budget.next_release(now)
  if @outbox.next_hold_end(now) is some(more_work) { min(more_room, more_work) } else { more_room }
}

// Returns the next frame, with who pays for it and whose turn it is. The first kind of work that
// can pay for a frame gets it.
fn Node.choose(self, now: Minute) -> (Purpose, Turn, Frame)? {
  if @choose_owed_turn(now) is some((turn, frame)) { return (:old_work, turn, frame) }

  if @outbox.next_express() is some(turn)
      and @frame_of(turn.step, :urgent, @room(:express, now), now) is some(frame) {
    return (:express, turn, frame)
  }

  urgent = @outbox.next(:urgent)
  if urgent is some(turn)
      and @frame_of(turn.step, :urgent, @room(:urgent, now), now) is some(frame) {
    return (:urgent, turn, frame)
  }

  if @has_old_work(now) {
    turn = try @outbox.next(:routine)
    return (:old_work, turn, try @frame_of(turn.step, :routine, @room(:old_work, now), now))
  }

  if urgent is not none { return none }
  turn = try @outbox.next_past_holds(now)
  (:routine, turn, try @frame_of(turn.step, :routine, @room(:routine, now), now))
}

// Returns the next piece of this queued change, or a probe if the piece might be wasted. Returns
// none if the room wouldn't get a byte of it across.
fn Node.frame_of(self, number: Size, urgency: Urgency, room: Int, now: Minute) -> Frame? {
  claim if result is not none { size_of(result) <= min(room, @policy.frame_size) }
  claim if result is none { room <= 2 * longest_header }
  claim if result is some(frame) {
    number_of(frame) == number
      and is_urgent(frame) == (urgency == :urgent)
      and (frame is :probe(_) or (frame is :piece(_) and @pacer.trusts_link(now)))
  }

  entry = @outbox.entries[number]
  offset = entry.progress
  fits = min(room, @policy.frame_size) - piece_overhead(number, offset)
  if fits < 1 { return none }

  if entry.in_doubt or not @pacer.trusts_link(now) {
    probe = Frame.probe(Probe { number, floor: @outbox.floor(), is_urgent: urgency is :urgent })
    is_worthwhile = probe.encode().size + piece_overhead(number, offset) < room
    return if is_worthwhile { probe } else { none }
  }

  data = entry.payload[offset..].first_items(fits)
  is_last = data.size == entry.remaining()
  :piece(Piece { number, offset, is_last, is_urgent: urgency is :urgent, data })
}

// The rest of this file defines the words in `poll`'s claims, in the same order.

// Two headers and a byte are always enough for a probe and then a piece.
spec fn Node.can_afford(self, purpose: Purpose, now: Minute) -> Bool {
  @limit(purpose, now) > 2 * longest_header
}

spec fn Node.has_affordable_express(self, now: Minute) -> Bool {
  @outbox.has_express() and @can_afford(:express, now)
}

spec fn Node.has_affordable_work(self, now: Minute) -> Bool {
  @has_affordable_express(now)
    or (@outbox.has_urgent() and @can_afford(:urgent, now))
    or (@has_old_work(now) and @can_afford(:old_work, now))
    or (@can_afford(:routine, now)
      and any number, _ in @outbox.entries { not @outbox.sits_out(number, now) })
}

// Whether a node that has come to rest is due again when any hold is over.
spec fn Node.wakes_when_holds_end(self, now: Minute) -> Bool {
  every _, entry in @outbox.entries {
    if entry.urgency == :routine and now < entry.hold_ends { @pacer.is_due(entry.hold_ends) }
  }
}

// Whether the piece is cut from a queued change, all of whose prerequisites have been delivered. If
// it's sent as urgent, that change is urgent, or is needed by one that is.
spec fn Node.may_send(self, piece: Piece) -> Bool {
  @outbox.entries.get(piece.number) is some(entry)
    and piece.is_cut_from(entry.payload)
    and @outbox.is_ready(piece.number)
    and (not piece.is_urgent or @outbox.serves(piece.number, :urgent))
}

// A probe tells the other end to forget the changes below its floor.
spec fn Node.forgets_nothing_queued(self, probe: Probe) -> Bool {
  every number, _ in @outbox.entries { probe.floor <= number }
}

spec fn used_lane(before: Node, after: Node, now: Minute) -> Bool {
  after.budget.spent_on(day_of(now)).express != before.budget.spent_on(day_of(now)).express
}

// The kind of work that a frame was sent as.
spec fn purpose_of(before: Node, after: Node, frame: Frame, now: Minute) -> Purpose {
  if used_lane(before, after, now) { return :express }
  if is_urgent(frame) { :urgent } else if before.has_old_work(now) { :old_work } else { :routine }
}

spec fn is_paid_within_limit(before: Node, after: Node, frame: Frame, now: Minute) -> Bool {
  purpose = purpose_of(before, after, frame, now)
  size_of(frame) <= before.limit(purpose, now)
    and is_booked_as(purpose, before.budget, after.budget, now, size_of(frame))
}

// While express work has room, nothing goes ahead of it but a turn that's owed to old work.
spec fn lets_express_go_first(before: Node, after: Node, frame: Frame, now: Minute) -> Bool {
  if before.has_affordable_express(now) and not used_lane(before, after, now) {
    not is_urgent(frame) and before.has_old_work(now) and before.owes_old_work_a_turn(now)
  }
}

// While an urgent change waits, other work goes only when some of it is old, and either urgent work
// has no room left for a frame, or old work is owed a turn, which comes out of its own share.
spec fn Node.lets_urgent_go_first(self, frame: Frame, now: Minute) -> Bool {
  if @outbox.has_urgent() and not is_urgent(frame) {
    is_owed = @owes_old_work_a_turn(now) and size_of(frame) <= @budget.owed_to_old_work(now)
    @has_old_work(now) and (@room(:urgent, now) <= 2 * longest_header or is_owed)
  }
}

// Whether this change has waited longest, of its kind of work. Urgent work and old work ignore
// holds, and other work goes past the changes that sit out their turn.
spec fn Node.has_turn(self, goal: Size, purpose: Purpose, now: Minute) -> Bool {
  match purpose {
    :express => @outbox.is_first_express(goal)
    :urgent => @outbox.is_first(goal, :urgent)
    :old_work => @outbox.is_first(goal, :routine)
    :routine => @outbox.is_first_past_holds(goal, now)
    :urgent_ack | :routine_ack => false
  }
}

// Whether the frame is for the change whose turn it is, or for one that this needs. So only express
// work is paid from the express share, and it passes an earlier urgent change only on those bytes.
spec fn is_sent_in_turn(before: Node, after: Node, frame: Frame, now: Minute) -> Bool {
  any goal, _ in before.outbox.entries {
    before.has_turn(goal, purpose_of(before, after, frame, now), now)
      and before.outbox.leads_to(number_of(frame), goal)
  }
}

// What's paid for as old work really does move an old change along. No other routine byte, not even
// a probe's, goes on a change that's within its hold, or waits for one.
spec fn Node.may_go_as_routine(self, frame: Frame, now: Minute) -> Bool {
  number = number_of(frame)
  if @has_old_work(now) {
    any goal, entry in @outbox.entries {
      entry.is_old(now, @policy.old_after_days) and @outbox.leads_to(number, goal)
    }
  } else {
    @outbox.entries.get(number) is some(entry)
      and now >= entry.hold_ends
      and not @outbox.sits_out(number, now)
  }
}

// Whether the piece starts the change whose turn it is, and no other.
spec fn starts_only_its_goal(before: Node, after: Node, frame: Frame, now: Minute) -> Bool {
  any goal, _ in before.outbox.entries {
    before.has_turn(goal, purpose_of(before, after, frame, now), now)
      and before.outbox.leads_to(number_of(frame), goal)
      and after.outbox.has_started_only(goal, before.outbox)
  }
}
