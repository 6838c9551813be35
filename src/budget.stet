// A node's daily allowance: what has been spent, and how much each kind of traffic may still use.
import ./clock { Minute, TimeOfDay, day_of, next_midnight, time_of_day }

pub type Allowance = Int where 0 <= it <= 1_000_000_000_000
pub type Percent = Int where 0 <= it <= 100

pub data Shares {
  old_work: Percent = 20,              // reserved for old routine work, while there is any
  acks: Percent = 10,                  // reserved for answering the other end
  standby: Percent = 40,               // left for urgent changes that haven't been made yet
  evening: TimeOfDay = 18 * 60,        // when routine work may use what's left of the standby share
  express: Percent = 0,                // the express lane's, for short urgent changes
  express_until: TimeOfDay = 23 * 60,  // when other traffic may use what's left of that
} where old_work + acks + express <= 100

pub fn Shares.has_lane(self) -> Bool { @express > 0 }

pub type Purpose = express | urgent | old_work | routine | urgent_ack | routine_ack

pub data Spending {
  express: Allowance = 0,
  urgent: Allowance = 0,
  old_work: Allowance = 0,
  routine: Allowance = 0,
  acks: Allowance = 0,
}

pub fn Spending.total(self) -> Int { @express + @urgent + @old_work + @routine + @acks }

pub type Budget {
  pub readonly allowance: Allowance,
  pub readonly shares: Shares,

  // Earlier days are kept, so that a clock that's set back doesn't hand out a day's bytes twice.
  days: Map<Int, Spending> = Map(),
}
  claim every _, spending in @days { spending.total() <= @allowance }
  claim every _, spending in @days { spending.express <= @allowance * @shares.express / 100 }

pub fn Budget.new(allowance: Allowance, shares: Shares) -> Budget {
  claim result.allowance == allowance and result.shares == shares
  claim every day: Int { result.spent_on(day).total() == 0 }

  Budget { allowance, shares }
}

pub fn Budget.spent_on(self, day: Int) -> Spending {
  claim result.total() <= @allowance and result.express <= @allowance * @shares.express / 100

  @days.get(day) else Spending {}
}

fn Budget.bytes_in(self, share: Percent) -> Int { @allowance * share / 100 }

pub fn Budget.owed_to_old_work(self, now: Minute) -> Int {
  max(@bytes_in(@shares.old_work) - @spent_on(day_of(now)).old_work, 0)
}

// How today's allowance stands. Each share counts only for what's still left of it.
pub spec data Standing {
  unspent: Int,
  old_share: Int,
  ack_share: Int,
  standby: Int,
  express_share: Int,
  reserved: Int,  // how much of the express share other traffic has to leave
}

pub spec fn Budget.standing(self, now: Minute, has_old_work: Bool) -> Standing {
  today = @spent_on(day_of(now))
  old_share = max(@allowance * @shares.old_work / 100 - today.old_work, 0)
  express_share = max(@allowance * @shares.express / 100 - today.express, 0)
  Standing {
    unspent: @allowance - today.total(),
    old_share: if has_old_work { old_share } else { 0 },
    ack_share: max(@allowance * @shares.acks / 100 - today.acks, 0),
    standby: if now % 1440 < @shares.evening { @allowance * @shares.standby / 100 } else { 0 },
    express_share,
    reserved: if now % 1440 < @shares.express_until { express_share } else { 0 },
  }
}

// What NOTES.md lets each kind of traffic spend. It's negative if the shares take more than is
// left.
pub spec fn Standing.limit(self, purpose: Purpose) -> Int {
  open = @unspent - @reserved
  past_standby = @unspent - max(@standby, @reserved)
  match purpose {
    :express => min(@express_share, @unspent - @old_share - @ack_share)
    :urgent => open - @old_share - @ack_share
    :routine => past_standby - @old_share - @ack_share
    :old_work => max(min(@old_share, @unspent), past_standby - @ack_share)
    :urgent_ack => max(min(@ack_share, @unspent - @old_share), open - @old_share)
    :routine_ack => max(min(@ack_share, @unspent - @old_share), past_standby - @old_share)
  }
}

// Returns the most bytes that may be sent for this purpose now.
pub fn Budget.room(self, purpose: Purpose, now: Minute, has_old_work: Bool) -> Int {
  spec today = @spent_on(day_of(now))
  spec unspent = @allowance - today.total()
  spec owed = @allowance * @shares.old_work / 100 - today.old_work
  claim 0 <= result <= unspent
  claim result == max(@standing(now, has_old_work).limit(purpose), 0)

  // What old work is still owed is out of everything else's reach, and within its own.
  claim if has_old_work and purpose != :old_work and result > 0 { unspent - result >= owed }
  claim if has_old_work and purpose == :old_work { result >= min(owed, unspent) }

  spent = @spent_on(day_of(now))
  left = @allowance - spent.total()
  for_old_work = if has_old_work { @owed_to_old_work(now) } else { 0 }
  for_acks = max(@bytes_in(@shares.acks) - spent.acks, 0)
  standby = if time_of_day(now) < @shares.evening { @bytes_in(@shares.standby) } else { 0 }
  for_express = @bytes_in(@shares.express) - spent.express
  reserved = if time_of_day(now) < @shares.express_until { for_express } else { 0 }
  for_urgent = left - for_old_work - for_acks - reserved
  spare = left - for_old_work - for_acks - max(standby, reserved)

  usable = match purpose {
    :express => min(for_express, left - for_old_work - for_acks)
    :urgent => for_urgent
    :old_work => min(for_old_work + max(spare, 0), left)
    :routine => spare
    :urgent_ack => min(for_acks + max(for_urgent, 0), left - for_old_work)
    :routine_ack => min(for_acks + max(spare, 0), left - for_old_work)
  }

  max(usable, 0)
}

// The other end is never shut out. A day begins with enough for both reserved shares. While
// that's so, either kind of answer can use all that's left of its share, and no traffic changes
// that.
pub proof fn answers_keep_their_share(
  before: Budget,
  after: Budget,
  purpose: Purpose,
  now: Minute,
  has_old_work: Bool,
  bytes: Size,
) {
  spec was = before.standing(now, has_old_work)
  claim if was.unspent == before.allowance { was.covers_shares() }
  claim if was.covers_shares() {
    was.limit(:urgent_ack) >= was.ack_share and was.limit(:routine_ack) >= was.ack_share
  }

  claim if was.covers_shares()
      and bytes <= was.limit(purpose)
      and is_charged(before, after, now, bytes)
      and is_booked_as(purpose, before, after, now, bytes) {
    after.standing(now, has_old_work).covers_shares()
  }
}

spec fn Standing.covers_shares(self) -> Bool { @unspent >= @old_share + @ack_share }

// Express work may spend its whole share as a day begins. Before express-until, that only goes down
// by what's paid from the share.
pub proof fn express_keeps_its_share(
  before: Budget,
  after: Budget,
  purpose: Purpose,
  now: Minute,
  has_old_work: Bool,
  bytes: Size,
) {
  spec was = before.standing(now, has_old_work)
  spec share = before.allowance * before.shares.express / 100
  claim if was.unspent == before.allowance { was.limit(:express) == share }
  claim if now % 1440 < before.shares.express_until
      and bytes <= was.limit(purpose)
      and is_charged(before, after, now, bytes)
      and is_booked_as(purpose, before, after, now, bytes) {
    paid = if purpose is :express { bytes } else { 0 }
    after.standing(now, has_old_work).limit(:express) >= was.limit(:express) - paid
  }
}

// Returns the next time that there may be more room than there is now.
pub fn Budget.next_release(self, now: Minute) -> Minute {
  evening = time_or_midnight(@shares.evening, now)
  if @shares.has_lane() {
    min(evening, time_or_midnight(@shares.express_until, now))
  } else {
    evening
  }
}

// Returns that time today, or the next midnight if it has come already.
fn time_or_midnight(time: TimeOfDay, now: Minute) -> Minute {
  wait = time - time_of_day(now)
  if wait > 0 { now + wait } else { next_midnight(now) }
}

pub fn Budget.charge(edit self, purpose: Purpose, now: Minute, bytes: Size) {
  proved require @spent_on(day_of(now)).total() + bytes <= @allowance
  proved require purpose != :express or bytes <= @standing(now, false).express_share
  claim is_charged(old self, self, now, bytes)
  claim is_booked_as(purpose, old self, self, now, bytes)

  var spent = @spent_on(day_of(now))
  match purpose {
    :express => spent.express += bytes
    :urgent => spent.urgent += bytes
    :old_work => spent.old_work += bytes
    :routine => spent.routine += bytes
    :urgent_ack | :routine_ack => spent.acks += bytes
  }

  @days[day_of(now)] = spent
}

// Whether exactly these bytes were added to today's spending, with nothing else changed.
pub spec fn is_charged(before: Budget, after: Budget, now: Minute, bytes: Int) -> Bool {
  after.allowance == before.allowance and after.shares == before.shares and every day: Int {
    added = if day == day_of(now) { bytes } else { 0 }
    after.spent_on(day).total() == before.spent_on(day).total() + added
  }
}

// Whether today's spending grew by these bytes under this purpose, and under no other.
pub spec fn is_booked_as(
  purpose: Purpose,
  before: Budget,
  after: Budget,
  now: Minute,
  bytes: Int,
) -> Bool {
  was = before.spent_on(day_of(now))
  today = after.spent_on(day_of(now))
  today.express - was.express == (if purpose is :express { bytes } else { 0 })
    and today.urgent - was.urgent == (if purpose is :urgent { bytes } else { 0 })
    and today.old_work - was.old_work == (if purpose is :old_work { bytes } else { 0 })
    and today.routine - was.routine == (if purpose is :routine { bytes } else { 0 })
    and today.acks - was.acks == (if purpose is :urgent_ack | :routine_ack { bytes } else { 0 })
}
