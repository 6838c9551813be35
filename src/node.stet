// The rules that each end follows. A node uses no ports: its host gives it edits, frames and the
// time. The host has to save the node after each call, before it transmits what the call returned,
// so that a crash can waste bytes that were paid for, but never send any that weren't.
import ./budget { Allowance, Budget, Purpose, Shares, is_booked_as, is_charged }
import ./change { Change, ChangeId, Kind, Side }
import ./clock { Minute, day_of }
import ./frame { Frame, Piece, Probe, piece_overhead }
import ./inbox { Inbox }
import ./outbox { ExpressSize, Outbox, Drop, Turn, Urgency }
import ./pacer { Pacer, Timeout }
import ./records { Records }

// A probe, or a piece without its data, is a tag and two varints of up to ten bytes each.
const longest_header = 21

// Even the smallest has room for data after the longest header.
pub type FrameSize = Size where it >= 32

pub data Policy {
  shares: Shares = Shares {},
  old_after_days: Size = 2,
  express_size: ExpressSize = 300,
  frame_size: FrameSize = 340,
  timeout: Timeout = 4,  // how many minutes to wait for an answer
}

// Urgent work went ahead of old work, which has sent no piece since.
data PassedOver {
  day: Int,                  // the last day that it did
  has_probed: Bool = false,  // whether the turn that this earned has sent its probe
}

pub type Node {
  pub readonly side: Side,
  pub readonly policy: Policy,
  pub readonly budget: Budget,
  pub readonly records: Records = Records.new(),
  pub readonly outbox: Outbox,
  inbox: Inbox = Inbox.new(),
  pacer: Pacer,
  passed_over: PassedOver? = none,
}
  // There's an express lane exactly when it has a share.
  claim @outbox.express_size
    == if @policy.shares.express > 0 { some(@policy.express_size) } else { none }

  // Each change that has arrived whole has taken effect in the records, and stays so.
  claim every number, change in @inbox.history {
    @records.has_taken_effect(ChangeId { author: @side.other(), number }, change)
  }

  claim every method {
    every number, change in old @inbox.history { @inbox.history.get(number) == change }
  }

  // No call, including one that's added later, hands back bytes or raises the allowance.
  claim every method {
    @budget.allowance == old @budget.allowance and every day: Int {
      @budget.spent_on(day).total() >= (old @budget).spent_on(day).total()
    }
  }

  claim every method { @outbox.accounts_for(old @outbox) }
  claim every method { @outbox.keeps_lane(old @outbox) }
  claim every method except [poll] { @outbox.starts_only_heirs(old @outbox) }

  // Nothing changes a hold, not even a restart, or taking over from a dropped change.
  claim every method {
    every number, entry in old @outbox.entries {
      if @outbox.entries.get(number) is some(kept) { kept.hold_ends == entry.hold_ends }
    }
  }

  claim every method { @side == old @side and @policy == old @policy }

pub fn Node.new(side: Side, allowance: Allowance, policy: Policy) -> Node {
  claim result.budget.allowance == allowance and result.budget.shares == policy.shares
  claim result.side == side and result.policy == policy and result.passed_over is none

  budget = Budget(allowance, policy.shares)
  outbox = Outbox(if policy.shares.has_lane() { policy.express_size } else { none })
  Node { side, policy, budget, outbox, pacer: Pacer(policy.timeout, allowance) }
}

// Forgets what a crash would lose.
pub fn Node.restart(edit self) {
  claim identical(self, Node { ..old self, pacer: @pacer })

  @pacer = Pacer(@policy.timeout, @budget.allowance)
}

fn Node.has_express(self) -> Bool { @outbox.next_express() is not none }

// Drops what an edit or an answer has left without a use. `had_express` is from before that came.
// The first express change earns an early probe, and one that's already queued can become express,
// when what it needs is delivered, or when it takes over from a dropped one.
fn Node.look_for_drops(edit self, had_express: Bool, now: Minute) -> List<Drop> {
  drops = @outbox.drop_replaced()
  if not had_express and @has_express() { @pacer.cut_wait_short(now) }
  drops
}

pub data Prerequisite { record: Text, id: ChangeId }

pub data Draft {
  record: Text,
  kind: Kind,
  body: List<u8>,
  urgency: Urgency,
  needs: List<Prerequisite>,
  hold: Minute = 0,  // how long it sits out its turn, if it's routine
}

pub data Written { id: ChangeId, drops: List<Drop> }

// Whether each of these changes, or one that replaced it, has taken effect here.
pub fn Node.can_see(self, needs: [Prerequisite]) -> Bool {
  needs.all(need => @records.has_seen(need.record, need.id))
}

// Makes a change here, and queues it for the other end. Returns none, and changes nothing, if one
// of its prerequisites hasn't got here yet.
pub fn Node.write(edit self, draft: Draft, now: Minute) -> Written? {
  claim identical(@budget, old @budget) and @outbox.delivered == old @outbox.delivered
  claim identical(@inbox, old @inbox)
  claim if result is none { identical(self, old self) }
  claim (result is not none) == every need in draft.needs {
    need.id.number <= (old @records).latest(need.record, need.id.author)
  }

  // What's queued for the other end is the change that takes effect here, and it's the draft.
  spec made = (old @records).compose(old @side, draft.record, draft.kind, draft.body)
  claim if result is some(Written { id, .. }) {
    @records.has_taken_effect(id, made)
      and @outbox.entries.get(id.number) is some(entry)
      and entry.payload == made.encode()
      and entry.record == draft.record
      and entry.kind == draft.kind
  }

  claim if result is not none {
    @passed_over == if @has_old_work(now) { old @passed_over } else { none }
  }

  // Later drafts find it as this end's latest change to the record.
  claim if result is some(Written { id, .. }) { @records.latest(draft.record, @side) >= id.number }

  // It has the draft's urgency and begins to wait now, unless it takes over from a dropped change.
  claim if result is some(Written { id, .. }) and @outbox.entries.get(id.number) is some(entry) {
    (draft.urgency == :routine or entry.urgency == :urgent)
      and entry.since <= now
      and (entry.urgency == draft.urgency or any number, earlier in old @outbox.entries {
        earlier.record == draft.record
          and earlier.urgency == :urgent
          and not @outbox.entries.has(number)
      })
      and (entry.since == now or any number, earlier in old @outbox.entries {
        earlier.record == draft.record
          and earlier.since == entry.since
          and not @outbox.entries.has(number)
      })
  }

  // It has the draft's hold, counted from now, whatever was dropped for it.
  claim if result is some(Written { id, .. }) and @outbox.entries.get(id.number) is some(entry) {
    entry.hold_ends == if draft.hold > 0 { now + draft.hold } else { 0 }
  }

  // It's queued with exactly the prerequisites that the draft calls for.
  claim if result is some(Written { id, .. }) {
    id.author == @side
      and id.number == old @outbox.last_number + 1
      and @outbox.entries.has(id.number)
      and every number: Size {
        @outbox.entries[id.number].needs.has(number) == (old self).calls_for(draft, number)
      }
  }

  // A change that it names is never swapped for another, if it has got across or still can.
  claim if result is some(Written { id, .. }) {
    every need in draft.needs {
      number = need.id.number
      is_kept = (old @outbox).entries.has(number) or (old @outbox).delivered.has(number)
      if need.id.author == @side and is_kept { @outbox.entries[id.number].needs.has(number) }
    }
  }

  // A routine edit never adds to the urgent bytes that are left to send.
  claim if draft.urgency == :routine { @outbox.urgent_bytes() <= (old @outbox).urgent_bytes() }

  if not @can_see(draft.needs) { return none }
  needs = @own_prerequisites(draft)
  change = @records.compose(@side, draft.record, draft.kind, draft.body)

  // If every urgent change earned an early probe, a stream of them would undo the backoff.
  is_first_urgent = draft.urgency is :urgent and @outbox.next(:urgent) is none
  had_express = @has_express()

  // allow(slow-guard): it only looks up this change's own prerequisites
  id = ChangeId {
    author: @side,
    number: @outbox.add(change, needs, draft.urgency, now, draft.hold),
  }

  @records.apply(id, change)
  if is_first_urgent { @pacer.cut_wait_short(now) } else { @pacer.stop_resting(now) }

  // An urgent `add` replaces nothing itself, but may lend its urgency to a `set` that does.
  may_drop = draft.kind is :set or draft.urgency is :urgent
  drops: List<Drop> = if may_drop { @look_for_drops(had_express, now) } else { [] }
  prove @outbox.entries.has(id.number)
  @forget_needless_turn(now)
  Written { id, drops }
}

// Whether a draft depends on this change of ours. It does if it names it, or names one that was
// dropped for it, or adds to the record that it was our latest change to.
spec fn Node.calls_for(self, draft: Draft, number: Int) -> Bool {
  (draft.kind == :add and 0 < number and number == @records.latest(draft.record, @side))
    or any need in draft.needs {
      need.id.author == @side and number == @outbox.survivor(need.id.number)
    }
}

// The other end has all of its own changes, so only this end's can keep a draft waiting.
fn Node.own_prerequisites(self, draft: Draft) -> List<Size> {
  claim every number: Size { result.has(number) == @calls_for(draft, number) }

  var needs = List<Size>()
  for need in draft.needs {
    if need.id.author == @side { needs.push_unique(@outbox.stand_in(need.id.number)) }
  }

  previous = @records.latest(draft.record, @side)
  if draft.kind is :add and previous > 0 { needs.push_unique(previous) }
  needs
}

pub fn Node.has_old_work(self, now: Minute) -> Bool {
  claim result == any _, entry in @outbox.entries { entry.is_old(now, @policy.old_after_days) }

  @outbox.has_old_work(now, @policy.old_after_days)
}

fn Node.room(self, purpose: Purpose, now: Minute) -> Int {
  @budget.room(purpose, now, @has_old_work(now))
}

spec fn Node.limit(self, purpose: Purpose, now: Minute) -> Int {
  @budget.standing(now, @has_old_work(now)).limit(purpose)
}

fn Node.has_old_work_had_a_turn(self, now: Minute) -> Bool {
  @budget.spent_on(day_of(now)).old_work > longest_header
}

// Urgent work can't take old work's bytes, but day after day it could take all of the link's time,
// or all of the other end's acknowledgments. So a day without a turn earns old work one piece.
fn Node.owes_old_work_a_turn(self, now: Minute) -> Bool {
  claim if result { @passed_over is some(passed) and passed.day < day_of(now) }

  @passed_over is some(passed) and passed.day < day_of(now) and not @has_old_work_had_a_turn(now)
}

// Returns the frame to transmit now, if there is one. Call it every minute.
pub fn Node.poll(edit self, now: Minute) -> Frame? {
  claim is_charged(old @budget, @budget, now, size_of(result))
  claim if result is some(frame) { frame is :piece(_) | :probe(_) }
  claim size_of(result) <= @policy.frame_size
  claim @outbox.delivered == old @outbox.delivered
  claim identical(@records, old @records) and identical(@inbox, old @inbox)

  claim if result is some(:piece(piece)) {
    (old @outbox).entries.get(piece.number) is some(entry) and piece.is_cut_from(entry.payload)
  }

  // A probe never tells the other end to forget a change that's still queued.
  claim if result is some(:probe(probe)) {
    every number, _ in @outbox.entries { probe.floor <= number }
  }

  // No part of a change is sent until all that it needs has been delivered.
  claim if result is some(:piece(piece)) { (old @outbox).is_ready(piece.number) }

  // What's sent as urgent is urgent, or is needed by something that is.
  claim if result is some(:piece(piece)) and piece.is_urgent {
    (old @outbox).serves(piece.number, :urgent)
  }

  // While an urgent change waits, other work goes only when some of it is old, and either urgent
  // work has no room left for a frame, or old work is owed a turn, which comes out of its own
  // share.
  claim if result is some(frame) and not is_urgent(frame) and (old @outbox).has_urgent() {
    is_turn = (old self).owes_old_work_a_turn(now)
      and size_of(result) <= (old @budget).owed_to_old_work(now)
    (old self).has_old_work(now)
      and ((old self).room(:urgent, now) <= 2 * longest_header or is_turn)
  }

  claim if result is some(frame) and is_urgent(frame) and (old self).has_old_work(now) {
    covers_old_share(old @budget, @budget, now)
  }

  // Only express work is paid from the express share, longest waiting first, and it goes as urgent.
  claim if used_lane(old @budget, @budget, now) {
    result is some(frame) and is_urgent(frame) and (old @outbox).is_next_express(number_of(frame))
  }

  // Any other frame is for the change of its urgency that has waited longest, or for what that one
  // needs. So express work passes an earlier urgent change only on bytes from its share. Urgent
  // work and old work ignore holds, and other work goes past the changes that sit out their turn.
  claim if result is some(frame) and not used_lane(old @budget, @budget, now) {
    if is_urgent(frame) or (old self).has_old_work(now) {
      (old @outbox).is_next(number_of(frame), if is_urgent(frame) { :urgent } else { :routine })
    } else {
      (old @outbox).is_next_past_holds(number_of(frame), now)
    }
  }

  // A piece starts the change whose turn it is, and no other. A probe starts nothing.
  claim if result is some(:piece(piece)) {
    any goal, _ in old @outbox.entries {
      (old self).has_turn(goal, piece.is_urgent, used_lane(old @budget, @budget, now), now)
        and (old @outbox).leads_to(piece.number, goal)
        and every number, entry in @outbox.entries {
          entry.is_started == (number == goal or (old @outbox).entries[number].is_started)
        }
    }
  } else {
    identical(@outbox, old @outbox)
  }

  // No routine byte, not even a probe's, goes on a change that's within its hold, or waits for one.
  claim if result is some(frame) and not is_urgent(frame) and not (old self).has_old_work(now) {
    now >= (old @outbox).entries[number_of(frame)].hold_ends
      and not (old @outbox).sits_out(number_of(frame), now)
  }

  // While express work has room, nothing goes ahead of it but a turn that's owed to old work.
  claim if result is some(frame)
      and not used_lane(old @budget, @budget, now)
      and (old self).has_affordable_express(now) {
    not is_urgent(frame) and (old self).has_old_work(now) and (old self).owes_old_work_a_turn(now)
  }

  // It's paid for by its own kind of work, within that kind's limit.
  claim if result is some(frame) {
    purpose = if used_lane(old @budget, @budget, now) {
      Purpose.express
    } else {
      (old self).purpose_of(frame, now)
    }

    size_of(frame) <= (old self).limit(purpose, now)
      and is_booked_as(purpose, old @budget, @budget, now, size_of(frame))
  }

  // What's paid for as old work really does move an old change along.
  claim if result is some(frame) and not is_urgent(frame) and (old self).has_old_work(now) {
    any goal, entry in old @outbox.entries {
      entry.is_old(now, @policy.old_after_days) and (old @outbox).leads_to(number_of(frame), goal)
    }
  }

  // Only an urgent piece that passes old work over earns it a turn, and its own piece ends that.
  spec had_a_turn = (old @budget).spent_on(day_of(now)).old_work > 21
  claim @passed_over?.day == match result {
    some(:piece(piece)) if not piece.is_urgent => none
    some(:piece(_)) if (old self).has_old_work(now) and not had_a_turn => some(day_of(now))
    else => (old @passed_over)?.day
  }

  // On a later day, no urgent piece goes until that turn has been tried, if its share allows.
  claim if result is some(:piece(piece)) and piece.is_urgent and old @passed_over is some(passed) {
    passed.day >= day_of(now)
      or passed.has_probed
      or had_a_turn
      or (old @budget).standing(now, (old self).has_old_work(now)).old_share <= 2 * longest_header
  }

  // The turn has been tried once it has sent a probe, and it never sends two ahead of urgent work.
  spec is_routine_probe = result is some(:probe(probe)) and not probe.is_urgent
  claim if @passed_over?.has_probed == true {
    (old @passed_over)?.has_probed == true or is_routine_probe
  }

  claim if (old @passed_over)?.has_probed == true
      and (result is not some(:piece(_)) or had_a_turn) {
    @passed_over?.has_probed != false
  }

  claim if is_routine_probe and (old @outbox).has_urgent() and (old self).can_afford(:urgent, now) {
    (old @passed_over)?.has_probed == false and @passed_over?.has_probed == true
  }

  // Once its wait is over, a node doesn't sit on work that it can pay for.
  claim if (old @pacer).is_due(now) and (old self).has_affordable_work(now) { result is not none }

  // A node that comes to rest is due again when any hold is over, but no hold cuts a wait short.
  claim if (old @pacer).is_due(now) and result is none {
    every _, entry in @outbox.entries {
      if entry.urgency == :routine and now < entry.hold_ends { @pacer.is_due(entry.hold_ends) }
    }
  }

  claim if not (old @pacer).is_due(now) { result is none and identical(self, old self) }

  if not @pacer.is_due(now) { return none }
  (purpose, turn, frame) = @choose(now) else {
    @pacer.rest_until(@next_release(now))
    return none
  }

  prove @has_turn(turn.goal, is_urgent(frame), purpose is :express, now)
    and @outbox.leads_to(number_of(frame), turn.goal)

  @update_passed_over(purpose, frame, now)
  @budget.charge(purpose, now, frame.encode().size)
  match frame {
    :piece(piece) => {
      @outbox.note_piece_sent(turn)
      @pacer.note_sent(piece.number, piece.offset + piece.data.size, now)
    }
    :probe(probe) => @pacer.note_sent(probe.number, @outbox.entries[probe.number].progress, now)
    :progress(_, _) | :applied(_) => panic("an acknowledgment is only sent as a reply")
  }

  frame
}

// Returns the next time that there may be more room, or more work to spend it on.
fn Node.next_release(self, now: Minute) -> Minute {
  more_room = @budget.next_release(now)
  if @outbox.next_hold_end(now) is some(more_work) { min(more_room, more_work) } else { more_room }
}

fn Node.update_passed_over(edit self, purpose: Purpose, frame: Frame, now: Minute) {
  if frame is :probe(_) {
    is_turn = purpose is :old_work and @owes_old_work_a_turn(now) and @pacer.trusts_link(now)
    if is_turn and edit @passed_over is some(passed) { passed.has_probed = true }
  } else if purpose is :old_work | :routine {
    @passed_over = none
  } else if @has_old_work(now) and not @has_old_work_had_a_turn(now) {
    @passed_over = PassedOver { day: day_of(now) }
  }
}

// Old work can also leave as urgent work, and then its turn mustn't pass to work that's old later.
fn Node.forget_needless_turn(edit self, now: Minute) {
  if @passed_over is not none and not @has_old_work(now) { @passed_over = none }
}

fn Node.choose(self, now: Minute) -> (Purpose, Turn, Frame)? {
  // The turn is only taken on a link that's answering, so that silence never holds up urgent work.
  if @owes_old_work_a_turn(now) and @pacer.trusts_link(now) and @has_old_work(now) {
    room = min(@room(:old_work, now), @budget.owed_to_old_work(now))

    // It gets one probe. The other end may be unable to pay for answers to routine work, and each
    // silence costs urgent work a probe of its own, so asking again could stall them both.
    may_probe = @passed_over?.has_probed == false
    if @outbox.next(:routine) is some(turn)
        and @frame_of(turn.step, :routine, room, now) is some(frame)
        and (frame is :piece(_) or may_probe) {
      return (:old_work, turn, frame)
    }
  }

  if @outbox.next_express() is some(turn)
      and @frame_of(turn.step, :urgent, @room(:express, now), now) is some(frame) {
    return (:express, turn, frame)
  }

  urgent = @outbox.next(:urgent)
  if urgent is some(turn)
      and @frame_of(turn.step, :urgent, @room(:urgent, now), now) is some(frame) {
    return (:urgent, turn, frame)
  }

  if @has_old_work(now) {
    turn = try @outbox.next(:routine)
    return (:old_work, turn, try @frame_of(turn.step, :routine, @room(:old_work, now), now))
  }

  if urgent is not none { return none }
  turn = try @outbox.next_past_holds(now)
  (:routine, turn, try @frame_of(turn.step, :routine, @room(:routine, now), now))
}

// Returns the next piece of this queued change, or a probe if the piece might be wasted. Returns
// none if the room wouldn't get a byte of it across.
fn Node.frame_of(self, number: Size, urgency: Urgency, room: Int, now: Minute) -> Frame? {
  claim if result is not none { size_of(result) <= min(room, @policy.frame_size) }
  claim if result is none { room <= 2 * longest_header }
  claim if result is some(frame) {
    number_of(frame) == number
      and is_urgent(frame) == (urgency == :urgent)
      and (frame is :probe(_) or (frame is :piece(_) and @pacer.trusts_link(now)))
  }

  entry = @outbox.entries[number]
  offset = entry.progress
  fits = min(room, @policy.frame_size) - piece_overhead(number, offset)
  if fits < 1 { return none }

  if entry.in_doubt or not @pacer.trusts_link(now) {
    probe = Frame.probe(Probe { number, floor: @outbox.floor(), is_urgent: urgency is :urgent })
    is_worthwhile = probe.encode().size + piece_overhead(number, offset) < room
    return if is_worthwhile { probe } else { none }
  }

  data = entry.payload[offset..].first_items(fits)
  is_last = data.size == entry.remaining()
  :piece(Piece { number, offset, is_last, is_urgent: urgency is :urgent, data })
}

pub data Received { reply: Frame? = none, applied: ChangeId? = none, drops: List<Drop> = [] }

// A change's last piece arrived, and its bytes aren't a change. That piece is thrown away.
pub type Garbled {}

// Takes in a frame. There's no reply if it isn't needed or can't be paid for, and in that case the
// other end asks again later.
pub fn Node.receive(edit self, frame: Frame, now: Minute) -> Received {
  claim is_charged(old @budget, @budget, now, if succeeds { size_of(result.reply) } else { 0 })
  claim if succeeds and result.reply is not none and (old self).has_old_work(now) {
    covers_old_share(old @budget, @budget, now)
  }

  // An answer stays within what its kind may spend, and is only withheld when that's nearly gone.
  // So an answer to urgent work can use the standby share, and no other can.
  spec purpose = if is_urgent(frame) { Purpose.urgent_ack } else { :routine_ack }
  spec limit = (old self).limit(purpose, now)
  claim if succeeds and result.reply is some(reply) {
    reply is :progress(_, _) | :applied(_)
      and size_of(reply) <= limit
      and is_booked_as(purpose, old @budget, @budget, now, size_of(reply))
  }

  claim if succeeds and (old @inbox).owes_answer(frame) and limit >= longest_header {
    result.reply is not none
  }

  // An answer is about the change that was sent or asked about, and says truly how much is here.
  claim if succeeds and result.reply is some(reply) { number_of(reply) == number_of(frame) }
  claim if succeeds and result.reply is some(:progress(number, count)) {
    count == @inbox.progress_of(number)
  }

  // A change that the other end has applied isn't sent again.
  claim if frame is :applied(number) { not @outbox.entries.has(number) }

  // It answers `applied` only for a change that has arrived whole, and has taken effect here.
  claim if succeeds and result.reply is some(:applied(number)) {
    @inbox.history.get(number) is some(change)
      and @records.has_taken_effect(ChangeId { author: @side.other(), number }, change)
  }

  // The records change only for a change that has just arrived, and that had never arrived before.
  claim if succeeds and result.applied is some(id) {
    id.author == @side.other()
      and not (old @inbox.history).has(id.number)
      and @inbox.history.has(id.number)
  } else {
    identical(@records, old @records)
  }

  // What takes effect is the change that its pieces were cut from.
  claim every number: Size, whole: List<u8> {
    is_foreign = frame is :piece(piece) and piece.number == number and not piece.is_cut_from(whole)
    if (old @inbox).has_start_of(number, whole) and not is_foreign {
      @inbox.has_start_of(number, whole)
    }
  }

  claim every whole: List<u8> {
    if succeeds
        and frame is :piece(piece)
        and result.applied is some(id)
        and (old @inbox).has_start_of(piece.number, whole)
        and piece.is_cut_from(whole) {
      id.number == piece.number and @inbox.history.get(id.number) == Change.decode(whole)
    }
  }

  spec is_answer = frame is :progress(_, _) | :applied(_)
  claim @passed_over == if is_answer and not @has_old_work(now) { none } else { old @passed_over }

  // A change counts as delivered only when the other end says that it has applied it.
  claim every number in @outbox.delivered {
    (old @outbox.delivered).has(number) or frame == :applied(number)
  }

  @pacer.note_heard(frame, now)
  drops = match frame {
    :piece(piece) => return @receive_piece(piece, now)
    :probe(probe) => return @receive_probe(probe, now)
    :progress(number, count) => @receive_progress(number, count, now)
    :applied(number) => @receive_applied(number, now)
  }

  @forget_needless_turn(now)
  Received { drops }
}

// A replaced change may only have been kept until this answer said how far it had got.
fn Node.receive_progress(edit self, number: Size, count: Size, now: Minute) -> List<Drop> {
  @outbox.note_progress(number, count)
  if not @outbox.has_queued_replacement(number) { return [] }
  @look_for_drops(@has_express(), now)
}

// With this change across, a replacement that needed it has less to go, and may be express.
fn Node.receive_applied(edit self, number: Size, now: Minute) -> List<Drop> {
  entry = @outbox.entries.get(number) else return []

  // A held change may have gone as urgent work or old work, and others may be waiting for it.
  if entry.is_on_hold(now) { @pacer.stop_resting(now) }
  had_express = @has_express()
  @outbox.note_delivered(number)
  @look_for_drops(had_express, now)
}

fn Node.receive_probe(edit self, probe: Probe, now: Minute) -> Received {
  answer = @inbox.answer(probe) else return Received {}
  Received { reply: @acknowledge(answer, probe.is_urgent, now) }
}

fn Node.receive_piece(edit self, piece: Piece, now: Minute) -> Received {
  match @inbox.accept(piece) {
    :nothing_new => Received {}
    :progress(count) => Received {
      reply: @acknowledge(:progress(piece.number, count), piece.is_urgent, now),
    }
    :garbled => fail Garbled {}
    :completed(change) => {
      id = ChangeId { author: @side.other(), number: piece.number }
      @records.apply(id, change)
      Received { reply: @acknowledge(:applied(id.number), piece.is_urgent, now), applied: id }
    }
  }
}

fn Node.acknowledge(edit self, ack: Frame, is_urgent: Bool, now: Minute) -> Frame? {
  spec limit = (old self).limit(if is_urgent { :urgent_ack } else { :routine_ack }, now)
  claim result == if size_of(ack) <= limit { some(ack) } else { none }

  purpose: Purpose = if is_urgent { :urgent_ack } else { :routine_ack }
  size = ack.encode().size
  if size > @room(purpose, now) { return none }
  @budget.charge(purpose, now, size)
  ack
}

spec fn size_of(frame: Frame?) -> Int {
  if frame is some(sent) { sent.encode().size } else { 0 }
}

spec fn is_urgent(frame: Frame) -> Bool {
  (frame is :piece(piece) and piece.is_urgent) or (frame is :probe(probe) and probe.is_urgent)
}

spec fn number_of(frame: Frame) -> Size {
  match frame {
    :piece(piece) => piece.number
    :probe(probe) => probe.number
    :progress(number, _) | :applied(number) => number
  }
}

spec fn Node.purpose_of(self, frame: Frame, now: Minute) -> Purpose {
  if is_urgent(frame) { :urgent } else if @has_old_work(now) { :old_work } else { :routine }
}

// Whether this change is the first of its kind of work.
spec fn Node.has_turn(self, goal: Size, is_urgent: Bool, is_in_lane: Bool, now: Minute) -> Bool {
  if is_in_lane {
    @outbox.is_first_express(goal)
  } else if is_urgent or @has_old_work(now) {
    @outbox.is_first(goal, if is_urgent { :urgent } else { :routine })
  } else {
    @outbox.is_first_past_holds(goal, now)
  }
}

// Two headers and a byte are always enough for a probe and then a piece.
spec fn Node.can_afford(self, purpose: Purpose, now: Minute) -> Bool {
  @limit(purpose, now) > 2 * longest_header
}

spec fn Node.has_affordable_express(self, now: Minute) -> Bool {
  @outbox.has_express() and @can_afford(:express, now)
}

spec fn Node.has_affordable_work(self, now: Minute) -> Bool {
  @has_affordable_express(now)
    or (@outbox.has_urgent() and @can_afford(:urgent, now))
    or (@has_old_work(now) and @can_afford(:old_work, now))
    or (@can_afford(:routine, now)
      and any number, _ in @outbox.entries { not @outbox.sits_out(number, now) })
}

// Whether old work is owed as much as before, and what's left of today's allowance covers that.
spec fn covers_old_share(before: Budget, after: Budget, now: Minute) -> Bool {
  owed = before.allowance * before.shares.old_work / 100 - before.spent_on(day_of(now)).old_work
  today = after.spent_on(day_of(now))
  today.old_work == before.spent_on(day_of(now)).old_work
    and after.allowance - today.total() >= owed
}

spec fn used_lane(before: Budget, after: Budget, now: Minute) -> Bool {
  after.spent_on(day_of(now)).express != before.spent_on(day_of(now)).express
}
