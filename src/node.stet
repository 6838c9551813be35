// The rules that each end follows. A node uses no ports: its host gives it edits, frames and the
// time. The host has to save the node after each call, before it transmits what the call returned,
// so that a crash can waste bytes that were paid for, but never send any that weren't.
import ./budget { Allowance, Budget, Purpose, Shares, is_booked_as, is_charged }
import ./change { Change, ChangeId, Kind, Side }
import ./clock { Minute, day_of }
import ./frame { Frame, Piece, Probe, piece_overhead }
import ./inbox { Inbox }
import ./outbox { Drop, ExpressSize, Outbox, Turn, Urgency }
import ./pacer { Pacer, Timeout }
import ./records { Records }

part writing, sending, owed_turn, receiving

// A probe, or a piece without its data, is a tag and two varints of up to ten bytes each.
const longest_header = 21

// Even the smallest has room for data after the longest header.
pub type FrameSize = Size where it >= 32

pub data Policy {
  shares: Shares = Shares {},
  old_after_days: Size = 2,
  express_size: ExpressSize = 300,
  frame_size: FrameSize = 340,
  timeout: Timeout = 4,  // how many minutes to wait for an answer
}

pub type Node {
  pub readonly side: Side,
  pub readonly policy: Policy,
  pub readonly budget: Budget,
  pub readonly records: Records = Records.new(),
  pub readonly outbox: Outbox,
  inbox: Inbox = Inbox.new(),
  pacer: Pacer,
  passed_over: PassedOver? = none,
}
  // There's an express lane exactly when it has a share.
  claim @outbox.express_size
    == if @policy.shares.express > 0 { some(@policy.express_size) } else { none }

  // Each change that has arrived whole has taken effect in the records, and stays so.
  claim every number, change in @inbox.history {
    @records.has_taken_effect(ChangeId { author: @side.other(), number }, change)
  }

  claim every method {
    every number, change in old @inbox.history { @inbox.history.get(number) == change }
  }

  // No call, including one that's added later, hands back bytes or raises the allowance.
  claim every method {
    @budget.allowance == old @budget.allowance and every day: Int {
      @budget.spent_on(day).total() >= (old @budget).spent_on(day).total()
    }
  }

  claim every method { @outbox.accounts_for(old @outbox) }
  claim every method { @outbox.keeps_lane(old @outbox) }
  claim every method except [poll] { @outbox.starts_only_heirs(old @outbox) }

  // Nothing changes a hold, not even a restart, or taking over from a dropped change.
  claim every method {
    every number, entry in old @outbox.entries {
      if @outbox.entries.get(number) is some(kept) { kept.hold_ends == entry.hold_ends }
    }
  }

  claim every method { @side == old @side and @policy == old @policy }

pub fn Node.new(side: Side, allowance: Allowance, policy: Policy) -> Node {
  claim result.budget.allowance == allowance and result.budget.shares == policy.shares
  claim result.side == side and result.policy == policy and result.passed_over is none

  budget = Budget(allowance, policy.shares)
  outbox = Outbox(if policy.shares.has_lane() { policy.express_size } else { none })
  Node { side, policy, budget, outbox, pacer: Pacer(policy.timeout, allowance) }
}

// Forgets what a crash would lose.
pub fn Node.restart(edit self) {
  claim identical(self, Node { ..old self, pacer: @pacer })

  @pacer = Pacer(@policy.timeout, @budget.allowance)
}

fn Node.has_express(self) -> Bool { @outbox.next_express() is not none }

// Drops what an edit or an answer has left without a use. `had_express` is from before that came.
// The first express change earns an early probe, and one that's already queued can become express,
// when what it needs is delivered, or when it takes over from a dropped one.
fn Node.look_for_drops(edit self, had_express: Bool, now: Minute) -> List<Drop> {
  drops = @outbox.drop_replaced()
  if not had_express and @has_express() { @pacer.cut_wait_short(now) }
  drops
}

pub fn Node.has_old_work(self, now: Minute) -> Bool {
  claim result == any _, entry in @outbox.entries { entry.is_old(now, @policy.old_after_days) }

  @outbox.has_old_work(now, @policy.old_after_days)
}

fn Node.room(self, purpose: Purpose, now: Minute) -> Int {
  @budget.room(purpose, now, @has_old_work(now))
}

spec fn Node.limit(self, purpose: Purpose, now: Minute) -> Int {
  @budget.standing(now, @has_old_work(now)).limit(purpose)
}

spec fn size_of(frame: Frame?) -> Int {
  if frame is some(sent) { sent.encode().size } else { 0 }
}

spec fn is_urgent(frame: Frame) -> Bool {
  (frame is :piece(piece) and piece.is_urgent) or (frame is :probe(probe) and probe.is_urgent)
}

spec fn number_of(frame: Frame) -> Size {
  match frame {
    :piece(piece) => piece.number
    :probe(probe) => probe.number
    :progress(number, _) | :applied(number) => number
  }
}

// Whether old work is owed as much as before, and what's left of today's allowance covers that.
spec fn covers_old_share(before: Budget, after: Budget, now: Minute) -> Bool {
  owed = before.allowance * before.shares.old_work / 100 - before.spent_on(day_of(now)).old_work
  today = after.spent_on(day_of(now))
  today.old_work == before.spent_on(day_of(now)).old_work
    and after.allowance - today.total() >= owed
}
