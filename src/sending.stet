// Which piece or probe a node sends next, and when.
part of node

// Returns the frame to transmit now, if there is one. Call it every minute.
pub fn Node.poll(edit self, now: Minute) -> Frame? {
  claim is_charged(old @budget, @budget, now, size_of(result))
  claim if result is some(frame) { frame is :piece(_) | :probe(_) }
  claim size_of(result) <= @policy.frame_size
  claim @outbox.delivered == old @outbox.delivered
  claim identical(@records, old @records) and identical(@inbox, old @inbox)

  claim if result is some(:piece(piece)) {
    (old @outbox).entries.get(piece.number) is some(entry) and piece.is_cut_from(entry.payload)
  }

  // A probe never tells the other end to forget a change that's still queued.
  claim if result is some(:probe(probe)) {
    every number, _ in @outbox.entries { probe.floor <= number }
  }

  // No part of a change is sent until all that it needs has been delivered.
  claim if result is some(:piece(piece)) { (old @outbox).is_ready(piece.number) }

  // What's sent as urgent is urgent, or is needed by something that is.
  claim if result is some(:piece(piece)) and piece.is_urgent {
    (old @outbox).serves(piece.number, :urgent)
  }

  // While an urgent change waits, other work goes only when some of it is old, and either urgent
  // work has no room left for a frame, or old work is owed a turn, which comes out of its own
  // share.
  claim if result is some(frame) and not is_urgent(frame) and (old @outbox).has_urgent() {
    is_turn = (old self).owes_old_work_a_turn(now)
      and size_of(result) <= (old @budget).owed_to_old_work(now)
    (old self).has_old_work(now)
      and ((old self).room(:urgent, now) <= 2 * longest_header or is_turn)
  }

  claim if result is some(frame) and is_urgent(frame) and (old self).has_old_work(now) {
    covers_old_share(old @budget, @budget, now)
  }

  // Only express work is paid from the express share, longest waiting first, and it goes as urgent.
  claim if used_lane(old @budget, @budget, now) {
    result is some(frame) and is_urgent(frame) and (old @outbox).is_next_express(number_of(frame))
  }

  // Any other frame is for the change of its urgency that has waited longest, or for what that one
  // needs. So express work passes an earlier urgent change only on bytes from its share. Urgent
  // work and old work ignore holds, and other work goes past the changes that sit out their turn.
  claim if result is some(frame) and not used_lane(old @budget, @budget, now) {
    if is_urgent(frame) or (old self).has_old_work(now) {
      (old @outbox).is_next(number_of(frame), if is_urgent(frame) { :urgent } else { :routine })
    } else {
      (old @outbox).is_next_past_holds(number_of(frame), now)
    }
  }

  // A piece starts the change whose turn it is, and no other. A probe starts nothing.
  claim if result is some(:piece(piece)) {
    any goal, _ in old @outbox.entries {
      (old self).has_turn(goal, piece.is_urgent, used_lane(old @budget, @budget, now), now)
        and (old @outbox).leads_to(piece.number, goal)
        and every number, entry in @outbox.entries {
          entry.is_started == (number == goal or (old @outbox).entries[number].is_started)
        }
    }
  } else {
    identical(@outbox, old @outbox)
  }

  // No routine byte, not even a probe's, goes on a change that's within its hold, or waits for one.
  claim if result is some(frame) and not is_urgent(frame) and not (old self).has_old_work(now) {
    now >= (old @outbox).entries[number_of(frame)].hold_ends
      and not (old @outbox).sits_out(number_of(frame), now)
  }

  // While express work has room, nothing goes ahead of it but a turn that's owed to old work.
  claim if result is some(frame)
      and not used_lane(old @budget, @budget, now)
      and (old self).has_affordable_express(now) {
    not is_urgent(frame) and (old self).has_old_work(now) and (old self).owes_old_work_a_turn(now)
  }

  // It's paid for by its own kind of work, within that kind's limit.
  claim if result is some(frame) {
    purpose = if used_lane(old @budget, @budget, now) {
      Purpose.express
    } else {
      (old self).purpose_of(frame, now)
    }

    size_of(frame) <= (old self).limit(purpose, now)
      and is_booked_as(purpose, old @budget, @budget, now, size_of(frame))
  }

  // What's paid for as old work really does move an old change along.
  claim if result is some(frame) and not is_urgent(frame) and (old self).has_old_work(now) {
    any goal, entry in old @outbox.entries {
      entry.is_old(now, @policy.old_after_days) and (old @outbox).leads_to(number_of(frame), goal)
    }
  }

  // Only an urgent piece that passes old work over earns it a turn, and its own piece ends that.
  spec had_a_turn = (old @budget).spent_on(day_of(now)).old_work > 21
  claim @passed_over?.day == match result {
    some(:piece(piece)) if not piece.is_urgent => none
    some(:piece(_)) if (old self).has_old_work(now) and not had_a_turn => some(day_of(now))
    else => (old @passed_over)?.day
  }

  // On a later day, no urgent piece goes until that turn has been tried, if its share allows.
  claim if result is some(:piece(piece)) and piece.is_urgent and old @passed_over is some(passed) {
    passed.day >= day_of(now)
      or passed.has_probed
      or had_a_turn
      or (old @budget).standing(now, (old self).has_old_work(now)).old_share <= 2 * longest_header
  }

  // The turn has been tried once it has sent a probe, and it never sends two ahead of urgent work.
  spec is_routine_probe = result is some(:probe(probe)) and not probe.is_urgent
  claim if @passed_over?.has_probed == true {
    (old @passed_over)?.has_probed == true or is_routine_probe
  }

  claim if (old @passed_over)?.has_probed == true
      and (result is not some(:piece(_)) or had_a_turn) {
    @passed_over?.has_probed != false
  }

  claim if is_routine_probe and (old @outbox).has_urgent() and (old self).can_afford(:urgent, now) {
    (old @passed_over)?.has_probed == false and @passed_over?.has_probed == true
  }

  // Once its wait is over, a node doesn't sit on work that it can pay for.
  claim if (old @pacer).is_due(now) and (old self).has_affordable_work(now) { result is not none }

  // A node that comes to rest is due again when any hold is over, but no hold cuts a wait short.
  claim if (old @pacer).is_due(now) and result is none {
    every _, entry in @outbox.entries {
      if entry.urgency == :routine and now < entry.hold_ends { @pacer.is_due(entry.hold_ends) }
    }
  }

  claim if not (old @pacer).is_due(now) { result is none and identical(self, old self) }

  if not @pacer.is_due(now) { return none }
  (purpose, turn, frame) = @choose(now) else {
    @pacer.rest_until(@next_release(now))
    return none
  }

  prove @has_turn(turn.goal, is_urgent(frame), purpose is :express, now)
    and @outbox.leads_to(number_of(frame), turn.goal)

  @update_passed_over(purpose, frame, now)
  @budget.charge(purpose, now, frame.encode().size)
  match frame {
    :piece(piece) => {
      @outbox.note_piece_sent(turn)
      @pacer.note_sent(piece.number, piece.offset + piece.data.size, now)
    }
    :probe(probe) => @pacer.note_sent(probe.number, @outbox.entries[probe.number].progress, now)
    :progress(_, _) | :applied(_) => panic("an acknowledgment is only sent as a reply")
  }

  frame
}

// Returns the next time that there may be more room, or more work to spend it on.
fn Node.next_release(self, now: Minute) -> Minute {
  more_room = @budget.next_release(now)
  if @outbox.next_hold_end(now) is some(more_work) { min(more_room, more_work) } else { more_room }
}

// Returns the next frame, with who pays for it and whose turn it is. The first kind of work that
// can pay for a frame gets it.
fn Node.choose(self, now: Minute) -> (Purpose, Turn, Frame)? {
  if @choose_owed_turn(now) is some((turn, frame)) { return (:old_work, turn, frame) }

  if @outbox.next_express() is some(turn)
      and @frame_of(turn.step, :urgent, @room(:express, now), now) is some(frame) {
    return (:express, turn, frame)
  }

  urgent = @outbox.next(:urgent)
  if urgent is some(turn)
      and @frame_of(turn.step, :urgent, @room(:urgent, now), now) is some(frame) {
    return (:urgent, turn, frame)
  }

  if @has_old_work(now) {
    turn = try @outbox.next(:routine)
    return (:old_work, turn, try @frame_of(turn.step, :routine, @room(:old_work, now), now))
  }

  if urgent is not none { return none }
  turn = try @outbox.next_past_holds(now)
  (:routine, turn, try @frame_of(turn.step, :routine, @room(:routine, now), now))
}

// Returns the next piece of this queued change, or a probe if the piece might be wasted. Returns
// none if the room wouldn't get a byte of it across.
fn Node.frame_of(self, number: Size, urgency: Urgency, room: Int, now: Minute) -> Frame? {
  claim if result is not none { size_of(result) <= min(room, @policy.frame_size) }
  claim if result is none { room <= 2 * longest_header }
  claim if result is some(frame) {
    number_of(frame) == number
      and is_urgent(frame) == (urgency == :urgent)
      and (frame is :probe(_) or (frame is :piece(_) and @pacer.trusts_link(now)))
  }

  entry = @outbox.entries[number]
  offset = entry.progress
  fits = min(room, @policy.frame_size) - piece_overhead(number, offset)
  if fits < 1 { return none }

  if entry.in_doubt or not @pacer.trusts_link(now) {
    probe = Frame.probe(Probe { number, floor: @outbox.floor(), is_urgent: urgency is :urgent })
    is_worthwhile = probe.encode().size + piece_overhead(number, offset) < room
    return if is_worthwhile { probe } else { none }
  }

  data = entry.payload[offset..].first_items(fits)
  is_last = data.size == entry.remaining()
  :piece(Piece { number, offset, is_last, is_urgent: urgency is :urgent, data })
}

spec fn Node.purpose_of(self, frame: Frame, now: Minute) -> Purpose {
  if is_urgent(frame) { :urgent } else if @has_old_work(now) { :old_work } else { :routine }
}

// Whether this change is the first of its kind of work.
spec fn Node.has_turn(self, goal: Size, is_urgent: Bool, is_in_lane: Bool, now: Minute) -> Bool {
  if is_in_lane {
    @outbox.is_first_express(goal)
  } else if is_urgent or @has_old_work(now) {
    @outbox.is_first(goal, if is_urgent { :urgent } else { :routine })
  } else {
    @outbox.is_first_past_holds(goal, now)
  }
}

// Two headers and a byte are always enough for a probe and then a piece.
spec fn Node.can_afford(self, purpose: Purpose, now: Minute) -> Bool {
  @limit(purpose, now) > 2 * longest_header
}

spec fn Node.has_affordable_express(self, now: Minute) -> Bool {
  @outbox.has_express() and @can_afford(:express, now)
}

spec fn Node.has_affordable_work(self, now: Minute) -> Bool {
  @has_affordable_express(now)
    or (@outbox.has_urgent() and @can_afford(:urgent, now))
    or (@has_old_work(now) and @can_afford(:old_work, now))
    or (@can_afford(:routine, now)
      and any number, _ in @outbox.entries { not @outbox.sits_out(number, now) })
}

spec fn used_lane(before: Budget, after: Budget, now: Minute) -> Bool {
  after.spent_on(day_of(now)).express != before.spent_on(day_of(now)).express
}
