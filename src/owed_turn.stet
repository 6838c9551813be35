// The turn that's owed to old work. Urgent work can't take old work's bytes, but day after day it
// could take all of the link's time, or all of the other end's acknowledgments. So a day without a
// turn earns old work one piece ahead of urgent work, on a later day.
part of node

// Urgent work went ahead of old work, which has sent no piece since.
data PassedOver {
  day: Int,                  // the last day that it did
  has_probed: Bool = false,  // whether the turn that this earned has sent its probe
}

fn Node.has_old_work_had_a_turn(self, now: Minute) -> Bool {
  @budget.spent_on(day_of(now)).old_work > longest_header
}

fn Node.owes_old_work_a_turn(self, now: Minute) -> Bool {
  claim if result { @passed_over is some(passed) and passed.day < day_of(now) }

  @passed_over is some(passed) and passed.day < day_of(now) and not @has_old_work_had_a_turn(now)
}

// Returns the owed turn and its frame, if it's to be taken now.
fn Node.choose_owed_turn(self, now: Minute) -> (Turn, Frame)? {
  // It's only taken on a link that's answering, so that silence never delays urgent work.
  if not (@owes_old_work_a_turn(now) and @pacer.trusts_link(now) and @has_old_work(now)) {
    return none
  }

  room = min(@room(:old_work, now), @budget.owed_to_old_work(now))
  turn = try @outbox.next(:routine)
  frame = try @frame_of(turn.step, :routine, room, now)

  // It gets one probe. The other end may be unable to pay for answers to routine work, and each
  // silence costs urgent work a probe of its own, so asking again could stall them both.
  may_probe = @passed_over?.has_probed == false
  if frame is :piece(_) or may_probe { (turn, frame) } else { none }
}

// Call this for each frame that's about to be paid for. It may earn the turn, try it or end it.
fn Node.update_passed_over(edit self, purpose: Purpose, frame: Frame, now: Minute) {
  if frame is :probe(_) {
    is_turn = purpose is :old_work and @owes_old_work_a_turn(now) and @pacer.trusts_link(now)
    if is_turn and edit @passed_over is some(passed) { passed.has_probed = true }
  } else if purpose is :old_work | :routine {
    @passed_over = none
  } else if @has_old_work(now) and not @has_old_work_had_a_turn(now) {
    @passed_over = PassedOver { day: day_of(now) }
  }
}

// Old work can also leave as urgent work, and then its turn mustn't pass to work that's old later.
fn Node.forget_needless_turn(edit self, now: Minute) {
  if @passed_over is not none and not @has_old_work(now) { @passed_over = none }
}

// The rest of this file defines the words in `poll`'s claims about the turn.

spec fn Node.has_spent_a_turn(self, now: Minute) -> Bool {
  @budget.spent_on(day_of(now)).old_work > 21
}

// Only an urgent piece that passes old work over earns it a turn, and its own piece ends that.
spec fn tracks_passing_over(before: Node, after: Node, sent: Frame?, now: Minute) -> Bool {
  is_passing = before.has_old_work(now) and not before.has_spent_a_turn(now)
  after.passed_over?.day == match sent {
    some(:piece(piece)) if not piece.is_urgent => none
    some(:piece(_)) if is_passing => some(day_of(now))
    else => before.passed_over?.day
  }
}

// Whether any turn that was earned on an earlier day has been tried, or its share doesn't allow it.
spec fn Node.has_tried_owed_turn(self, now: Minute) -> Bool {
  if @passed_over is some(passed) and passed.day < day_of(now) {
    passed.has_probed
      or @has_spent_a_turn(now)
      or @budget.standing(now, @has_old_work(now)).old_share <= 2 * longest_header
  }
}

// The turn has been tried once it has sent a probe, and it never sends two ahead of urgent work.
spec fn probes_once_in_owed_turn(before: Node, after: Node, sent: Frame?, now: Minute) -> Bool {
  had_probed = before.passed_over?.has_probed
  has_probed = after.passed_over?.has_probed
  is_routine_probe = sent is some(:probe(probe)) and not probe.is_urgent
  is_ahead = is_routine_probe and before.outbox.has_urgent() and before.can_afford(:urgent, now)
  may_earn_another = sent is some(:piece(_)) and not before.has_spent_a_turn(now)

  (if has_probed == true { had_probed == true or is_routine_probe })
    and (if had_probed == true and not may_earn_another { has_probed != false })
    and (if is_ahead { had_probed == false and has_probed == true })
}
