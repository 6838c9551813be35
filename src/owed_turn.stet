// The turn that's owed to old work. Urgent work can't take old work's bytes, but day after day it
// could take all of the link's time, or all of the other end's acknowledgments. So a day without a
// turn earns old work one piece ahead of urgent work, on a later day.
part of node

// Urgent work went ahead of old work, which has sent no piece since.
data PassedOver {
  day: Int,                  // the last day that it did
  has_probed: Bool = false,  // whether the turn that this earned has sent its probe
}

fn Node.has_old_work_had_a_turn(self, now: Minute) -> Bool {
  @budget.spent_on(day_of(now)).old_work > longest_header
}

fn Node.owes_old_work_a_turn(self, now: Minute) -> Bool {
  claim if result { @passed_over is some(passed) and passed.day < day_of(now) }

  @passed_over is some(passed) and passed.day < day_of(now) and not @has_old_work_had_a_turn(now)
}

// Returns the owed turn and its frame, if it's to be taken now.
fn Node.choose_owed_turn(self, now: Minute) -> (Turn, Frame)? {
  // It's only taken on a link that's answering, so that silence never delays urgent work.
  if not (@owes_old_work_a_turn(now) and @pacer.trusts_link(now) and @has_old_work(now)) {
    return none
  }

  room = min(@room(:old_work, now), @budget.owed_to_old_work(now))
  turn = try @outbox.next(:routine)
  frame = try @frame_of(turn.step, :routine, room, now)

  // It gets one probe. The other end may be unable to pay for answers to routine work, and each
  // silence costs urgent work a probe of its own, so asking again could stall them both.
  may_probe = @passed_over?.has_probed == false
  if frame is :piece(_) or may_probe { (turn, frame) } else { none }
}

// Call this for each frame that's about to be paid for. It may earn the turn, try it or end it.
fn Node.update_passed_over(edit self, purpose: Purpose, frame: Frame, now: Minute) {
  if frame is :probe(_) {
    is_turn = purpose is :old_work and @owes_old_work_a_turn(now) and @pacer.trusts_link(now)
    if is_turn and edit @passed_over is some(passed) { passed.has_probed = true }
  } else if purpose is :old_work | :routine {
    @passed_over = none
  } else if @has_old_work(now) and not @has_old_work_had_a_turn(now) {
    @passed_over = PassedOver { day: day_of(now) }
  }
}

// Old work can also leave as urgent work, and then its turn mustn't pass to work that's old later.
fn Node.forget_needless_turn(edit self, now: Minute) {
  if @passed_over is not none and not @has_old_work(now) { @passed_over = none }
}
