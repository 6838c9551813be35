// A helper of audit.tests, with no tests of its own. A Ledger judges how one node spends its
// allowance: urgent work first, shares for old work and express work, and holds. It keeps its own
// queue and books, from the events alone.
import ./budget { Spending }
import ./frame { Frame, Piece }
import ./node { Policy }
import ./outbox { Urgency }

// With more room than this, there's always enough for a probe and a piece.
pub const crumbs = 42

// Old work has had a turn on a day when it has spent more than this.
const least_turn = 21

// In the audit, an express change's probe and the header of its piece are each this long.
const short_header = 3

data Waiting {
  number: Size,
  urgency: Urgency,
  since: Int,
  hold_ends: Int,
  bytes: Size,
  needs: List<Size>,
  is_started: Bool = false,
}

// The days and frames on which each rule had something to decide.
pub data Tally {
  urgent_went_first: Int = 0,
  share_was_kept: Int = 0,
  turns: Int = 0,
  express_went_first: Int = 0,
  lane_was_full: Int = 0,
  hold_was_passed: Int = 0,
  urgent_ignored_hold: Int = 0,
  old_ignored_hold: Int = 0,
  shortfalls: List<Int> = [],  // what was left of the share, on each day that ended with old work
}

pub type Ledger {
  allowance: Int,
  policy: Policy,
  queue: Map<Size, Waiting> = Map(),  // by position in the scenario
  made: Size = 0,
  next_express: Size? = none,  // the position of what the lane should send
  now: Int = 0,
  pub readonly spent: Spending = Spending {},
  passed_over_on: Int? = none,
  has_turn_begun: Bool = false,  // whether old work has probed since it was owed a turn
  probes_in_turn: Int = 0,  // how many of those probes went ahead of urgent work
  idle_since: Int = 0,  // when it last sent work, came back up or had nothing that it could send
  pub readonly tally: Tally = Tally {},
}

pub fn Ledger.new(allowance: Int, policy: Policy) -> Ledger { Ledger { allowance, policy } }

fn Ledger.today(self) -> Int { @now / 1440 }

fn Ledger.has(self, urgency: Urgency) -> Bool { @queue.any((_, each) => each.urgency == urgency) }

fn Ledger.has_old_work(self) -> Bool {
  @queue.any((_, each) => {
    each.urgency is :routine and each.since / 1440 + @policy.old_after_days <= @today()
  })
}

fn Ledger.old_share_left(self) -> Int {
  share = @allowance * @policy.shares.old_work / 100
  if @has_old_work() { max(share - @spent.old_work, 0) } else { 0 }
}

fn Ledger.express_share_left(self) -> Int {
  @allowance * @policy.shares.express / 100 - @spent.express
}

fn Ledger.reserved(self) -> Int {
  if @now % 1440 < @policy.shares.express_until { @express_share_left() } else { 0 }
}

fn Ledger.express_room(self) -> Int {
  if @next_express is none { 0 } else { min(@express_share_left(), @urgent_room() + @reserved()) }
}

fn Ledger.urgent_room(self) -> Int {
  ack_share_left = max(@allowance * @policy.shares.acks / 100 - @spent.acks, 0)
  @allowance - @spent.total() - @old_share_left() - ack_share_left - @reserved()
}

fn Ledger.routine_room(self) -> Int {
  standby = if @now % 1440 < @policy.shares.evening {
    @allowance * @policy.shares.standby / 100
  } else {
    0
  }

  @urgent_room() - max(standby - @reserved(), 0)
}

fn Ledger.depends_on(self, position: Size, other: Size) -> Bool {
  position == other
    or @queue[position].needs.any(need => @queue.has(need) and @depends_on(need, other))
}

fn Ledger.sits_out(self, position: Size) -> Bool {
  @queue[position].urgency is :routine
    and not @has_old_work()
    and @queue.any((other, each) => @now < each.hold_ends and @depends_on(position, other))
}

pub fn Ledger.lane_takes(self, bytes: Int) -> Bool {
  @policy.shares.express > 0 and bytes <= @policy.express_size
}

pub fn Ledger.is_express(self, position: Size) -> Bool {
  if @queue[position].urgency is :routine { return false }
  work = @queue.keys().filter(other => @depends_on(position, other))
  @lane_takes(work.sum(each => @queue[each].bytes))
}

pub fn Ledger.is_started(self, position: Size) -> Bool { @queue[position].is_started }

pub fn Ledger.started_numbers(self) -> List<Size> {
  @queue.values().filter(each => each.is_started).map(each => each.number).sorted()
}

fn Ledger.longest_waiting(self, positions: [Size]) -> Size? {
  positions.min_by(position => (@queue[position].since, @queue[position].number))
}

fn Ledger.first_express(self) -> Size? {
  @longest_waiting(@queue.keys().filter(position => @is_express(position)))
}

fn Ledger.find_next_express(self) -> Size? {
  var next = try @first_express()
  loop {
    next = @queue[next].needs.first_where(need => @queue.has(need)) else return next
  }
}

// Whether this frame has to be the lane's. With too little left for a probe and a byte, a piece of
// express work is only the lane's if it fits.
pub fn Ledger.is_in_lane(self, frame: Frame) -> Bool {
  next = @next_express else return false
  has_room = @express_room() > 2 * short_header
  match frame {
    :piece(piece) => piece.is_urgent
      and (has_room
        or (piece.number == @queue[next].number and frame.encode().size <= @express_room()))
    :probe(probe) => probe.is_urgent and has_room
    :progress(_, _) | :applied(_) => false
  }
}

fn Ledger.owes_turn(self) -> Bool {
  @passed_over_on is some(day) and day < @today() and @spent.old_work <= least_turn
}

fn Ledger.set_passed_over(edit self, day: Int?) {
  (@passed_over_on, @has_turn_begun, @probes_in_turn) = (day, false, 0)
}

// Returns the changes of this urgency that have waited longest, of those that don't sit out.
pub fn Ledger.firsts(self, urgency: Urgency) -> List<Size> {
  in_turn = @queue.keys().filter(each => @queue[each].urgency == urgency and not @sits_out(each))
  earliest = in_turn.map(each => @queue[each].since).min()
  in_turn.filter(each => @queue[each].since == earliest)
}

// Call this before each event. Work that has room and doesn't sit out its turn may lie idle only
// for the longest wait between probes.
pub fn Ledger.advance(edit self, now: Int) {
  var releases = @queue.map((_, each) => each.hold_ends)
  for time in [@policy.shares.express_until, @policy.shares.evening] {
    releases.push(@today() * 1440 + time)
  }

  for release in releases.filter(time => @now < time < now).sorted() { @advance(release) }
  if not @has_old_work() { @set_passed_over(none) }
  has_urgent_room = (@has(:urgent) and @urgent_room() > crumbs) or @express_room() > crumbs
  has_routine_room = @routine_room() > crumbs and @queue.any((each, _) => not @sits_out(each))
  if not (@old_share_left() > crumbs or has_urgent_room or has_routine_room) {
    @idle_since = max(@idle_since, now)
  }

  probes_per_day = max(@allowance / 60, 1)
  expect now - @idle_since <= max(1440 / probes_per_day, max(30, @policy.timeout))
  @now = now
}

pub fn Ledger.end_day(edit self) {
  if @has_old_work() { @tally.shortfalls.push(@old_share_left()) }
  @spent = Spending {}
  @now = (@today() + 1) * 1440
}

pub fn Ledger.note_down_until(edit self, time: Int) { @idle_since = max(@idle_since, time) }

pub fn Ledger.note_made(
  edit self,
  position: Size,
  urgency: Urgency,
  hold: Int,
  bytes: Size,
  needs: [Size],
) {
  @made += 1
  @queue[position] = Waiting {
    number: @made,
    urgency,
    since: @now,
    hold_ends: @now + hold,
    bytes,
    needs,
  }

  @next_express = @find_next_express()
}

pub fn Ledger.note_dropped(edit self, position: Size, heir: Size) {
  was_express = @is_express(position)
  dropped = @queue.swap_remove(position) else panic("only a queued change is dropped")
  @queue[heir].since = min(@queue[heir].since, dropped.since)
  if dropped.urgency is :urgent { @queue[heir].urgency = :urgent }
  if dropped.is_started { @queue[heir].is_started = true }
  if was_express { expect @is_express(heir) }
  @next_express = @find_next_express()
}

pub fn Ledger.note_delivered(edit self, position: Size) {
  _ = @queue.swap_remove(position)
  @next_express = @find_next_express()
}

pub fn Ledger.note_paid(edit self, frame: Frame) {
  if frame is :piece(piece) {
    @check_holds(piece)
    in_order = @longest_waiting(@firsts(if piece.is_urgent { :urgent } else { :routine }))
    goal = if @is_in_lane(frame) { @first_express() } else { in_order }
    @queue[goal else panic("a piece is sent in some change's turn")].is_started = true
  }

  size = frame.encode().size
  match frame {
    :piece(piece) if @is_in_lane(frame) => @note_express(piece.number, size, is_piece: true)
    :probe(probe) if @is_in_lane(frame) => @note_express(probe.number, size, is_piece: false)
    :piece(piece) => @note_work(piece.is_urgent, size, is_piece: true)
    :probe(probe) => @note_work(probe.is_urgent, size, is_piece: false)
    :progress(_, _) | :applied(_) => @spent.acks += size
  }

  // Whatever has been sent, the rest of old work's share is still there, and so is the lane's.
  expect @allowance - @spent.total() >= @old_share_left() + @reserved()
}

// Only urgent work and old work may send a change before its hold is over.
fn Ledger.check_holds(edit self, piece: Piece) {
  if @queue.any((_, each) => each.number == piece.number and @now < each.hold_ends) {
    expect piece.is_urgent or @has_old_work()
    if piece.is_urgent { @tally.urgent_ignored_hold += 1 } else { @tally.old_ignored_hold += 1 }
  } else if not piece.is_urgent
      and @queue.any((other, each) => each.number < piece.number and @sits_out(other)) {
    @tally.hold_was_passed += 1
  }
}

fn Ledger.note_work(edit self, is_urgent: Bool, size: Size, is_piece: Bool = false) {
  @idle_since = @now
  if is_urgent { @note_urgent(size, is_piece) } else { @note_routine(size, is_piece) }
}

fn Ledger.note_express(edit self, number: Size, size: Size, is_piece: Bool) {
  expect @next_express is some(next) and @queue[next].number == number
  expect size <= @express_room()
  if not @firsts(:urgent).any(goal => @is_express(goal)) { @tally.express_went_first += 1 }
  @idle_since = @now
  @pass_old_work(is_piece)
  @spent.express += size
}

fn Ledger.note_urgent(edit self, size: Size, is_piece: Bool) {
  expect size <= @urgent_room()
  if @has(:routine) { @tally.urgent_went_first += 1 }
  if @next_express is not none { @tally.lane_was_full += 1 }
  @pass_old_work(is_piece)
  @spent.urgent += size
}

fn Ledger.pass_old_work(edit self, is_piece: Bool) {
  // A piece shows that the link works, so any turn that's owed has to have been tried first.
  if is_piece and @has_old_work() {
    if @owes_turn() and @old_share_left() > crumbs { expect @has_turn_begun }
    if @spent.old_work <= least_turn { @set_passed_over(@today()) }
  }
}

fn Ledger.note_routine(edit self, size: Size, is_piece: Bool) {
  if @has(:urgent) {
    expect @has_old_work()
    if @urgent_room() > crumbs or @express_room() > 2 * short_header {
      if not is_piece { @probes_in_turn += 1 }
      expect @owes_turn() and size <= @old_share_left() and @probes_in_turn <= 1
      @tally.turns += 1
    } else {
      @tally.share_was_kept += 1
    }
  }

  if @owes_turn() { @has_turn_begun = true }
  if is_piece { @set_passed_over(none) }
  if @has_old_work() { @spent.old_work += size } else { @spent.routine += size }
}
