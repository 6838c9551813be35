// The changes that haven't been delivered yet, and which of them goes next.
import ./change { Change, Kind }
import ./clock { Minute, day_of }

part express, holds, loans, started, proofs/express_bytes, proofs/urgent_bytes

pub type ExpressSize = Int where it >= 0
pub type Urgency = urgent | routine

pub data Entry {
  record: Text,
  kind: Kind,
  payload: List<u8>,       // the encoded change
  needs: List<Size>,       // the numbers of its prerequisites
  urgency: Urgency,        // its own, and not what it borrows from a change that needs it
  since: Minute,           // when it began to wait
  hold_ends: Minute,       // when its own hold is over, or 0 if it has none
  progress: Size = 0,      // how much of the payload the other end is known to have
  in_doubt: Bool = false,  // whether a piece was sent and hasn't been answered

  // Whether a piece has been sent in its turn, or in that of a change that was dropped for it.
  is_started: Bool = false,
  setbacks: Size = 0,  // how many of the drops that led to it were setbacks
}

pub fn Entry.remaining(self) -> Int { @payload.size - @progress }

fn Entry.sets(self, record: Str) -> Bool { @kind is :set and @record == record }

pub type Outbox {
  pub readonly express_size: ExpressSize?,  // none if there's no express lane
  pub readonly entries: Map<Size, Entry> = Map(),

  // The changes that the other end has said it applied.
  pub readonly delivered: Set<Size> = Set(),
  pub readonly last_number: Size = 0,

  // For each change that was dropped, the one that it was dropped for.
  heirs: Map<Size, Size> = Map(),

  // The queued changes whose record has been set since, even if that `set` has left the queue.
  // While there are none, a look for changes to drop costs nothing, however long the queue.
  stale: Set<Size> = Set(),
}
  claim every number, _ in @entries { 0 < number <= @last_number }
  claim every number in @delivered { number <= @last_number and not @entries.has(number) }
  claim every number, heir in @heirs {
    number < heir <= @last_number and not @entries.has(number) and not @delivered.has(number)
  }

  claim every _, entry in @entries { entry.progress <= entry.payload.size }

  // Each prerequisite is an earlier change, which has been delivered or is still going to be.
  claim every number, entry in @entries {
    every need in entry.needs {
      need < number and (@entries.has(need) or @delivered.has(need))
    }
  }

  // A change leaves the queue only if it was delivered, or a queued one fully replaces it.
  claim every method { @accounts_for(old self) }

  // Only a `set` of the same record ever stands for a dropped change.
  claim every method { @has_only_true_heirs(old self) }

  // What a queued change says, what it needs and its hold all stay as they were when it was made.
  claim every method {
    every number, entry in old @entries {
      if @entries.get(number) is some(kept) { says_the_same(entry, kept) }
    }
  }

  // A queued change never loses its urgency or its age, and once it's started it stays so.
  claim every method {
    every number, entry in old @entries {
      if @entries.get(number) is some(kept) { is_as_pressing(kept, entry) }
    }
  }

  // Nor does it gain urgency or age, except from a change that's dropped.
  claim every method except [add] { @has_only_inherited(old self) }

  // Nothing starts it but a piece, or taking over from a started change.
  claim every method except [note_piece_sent] { @starts_only_heirs(old self) }

  // Only a new urgent change ever adds to the urgent bytes that are left to send.
  claim every method except [add] { @urgent_bytes() <= (old self).urgent_bytes() }

  // An express change stays express until it's delivered, or an express one replaces it.
  claim every method { @keeps_lane(old self) }

// Whether each change that was queued before is still queued, was delivered, or has an heir.
pub spec fn Outbox.accounts_for(self, before: Outbox) -> Bool {
  every number, entry in before.entries {
    @entries.has(number) or @delivered.has(number) or @has_heir(number, entry)
  }
}

spec fn Outbox.has_only_true_heirs(self, before: Outbox) -> Bool {
  every number, heir in @heirs {
    before.heirs.get(number) == heir
      or (before.entries.has(number)
        and before.entries.has(heir)
        and before.entries[heir].kind == :set
        and before.entries[heir].record == before.entries[number].record)
  }
}

// Whether the first is at least as urgent as the second, has waited at least as long, and is
// started if that is.
spec fn is_as_pressing(a: Entry, b: Entry) -> Bool {
  (a.urgency == :urgent or b.urgency == :routine)
    and a.since <= b.since
    and (a.is_started or not b.is_started)
}

spec fn says_the_same(a: Entry, b: Entry) -> Bool {
  a.record == b.record
    and a.kind == b.kind
    and a.payload == b.payload
    and a.needs == b.needs
    and a.hold_ends == b.hold_ends
}

// Whether a later queued change sets the same record, and is as pressing.
spec fn Outbox.has_heir(self, number: Size, entry: Entry) -> Bool {
  any later, heir in @entries {
    later > number
      and heir.kind == :set
      and heir.record == entry.record
      and is_as_pressing(heir, entry)
  }
}

pub fn Outbox.new(express_size: ExpressSize? = none) -> Outbox { Outbox { express_size } }

// Queues a change, and returns its number.
pub fn Outbox.add(
  edit self,
  change: Change,
  take needs: List<Size>,
  urgency: Urgency,
  now: Minute,
  hold: Minute,
) -> Size {
  require needs.all(need => @entries.has(need) or @delivered.has(need))
  claim @entries.get(result) is some(entry)
    and entry.needs == old needs
    and entry.urgency == urgency
    and entry.since == now
  claim @entries[result].record == change.record and @entries[result].kind == change.kind
  claim @entries[result].payload == change.encode()
  claim @entries[result].hold_ends == if hold > 0 { now + hold } else { 0 }
  claim result == old @last_number + 1 and result == @last_number and @keeps_sizes(old self)
  claim every number, entry in old @entries { @entries.get(number) == entry }
  claim every number, entry in @entries { number == result or (old @entries).get(number) == entry }
  claim if urgency == :routine { @urgent_bytes() <= (old self).urgent_bytes() }

  if change.kind is :set {
    for number, entry in @entries {
      if entry.record == change.record { @stale.add(number) }
    }
  }

  @last_number += 1
  @entries[@last_number] = Entry {
    record: change.record,
    kind: change.kind,
    payload: change.encode(),
    needs,
    urgency,
    since: now,
    hold_ends: if hold > 0 { now + hold } else { 0 },
  }

  proof keeps_lane_without_drops(old self, self)
  proof if urgency is :routine { adds_no_urgent_bytes(old self, self) }
  @last_number
}

// Whether this change is queued, and so is a replacement: a later `set` of its record.
pub fn Outbox.has_queued_replacement(self, number: Size) -> Bool {
  entry = @entries.get(number) else return false
  @entries.any((later, heir) => later > number and heir.sets(entry.record))
}

// A change that was dropped, and the one of its replacements that it was dropped for.
pub data Drop { dropped: Size, heir: Size }

// Drops each change that a queued one replaces, unless there's still a use for it. The heir takes
// over its urgency, its time in the queue and its start, so that a rewritten record keeps its
// place.
pub fn Outbox.drop_replaced(edit self) -> List<Drop> {
  var drops = List<Drop>()
  while @find_replaced() is some(found) {
    invariant @has_only_inherited(old self) and @has_only_true_heirs(old self)
    invariant @starts_only_heirs(old self)
    invariant every number, entry in old @entries {
      if @entries.get(number) is some(kept) {
        says_the_same(entry, kept) and is_as_pressing(kept, entry)
      } else {
        @has_heir(number, entry)
      }
    }

    invariant @urgent_bytes() <= (old self).urgent_bytes()
    invariant @keeps_lane(old self)

    spec before = self
    setbacks = @setbacks_after(found.dropped, found.heir)
    dropped = @entries.swap_remove(found.dropped) else panic("the change was just found")
    _ = @stale.swap_remove(found.dropped)
    edit heir = @entries[found.heir]
    heir.since = min(heir.since, dropped.since)
    if dropped.urgency is :urgent { heir.urgency = :urgent }
    if dropped.is_started { heir.is_started = true }
    heir.setbacks = max(heir.setbacks, setbacks)
    @heirs[found.dropped] = found.heir
    drops.push(found)
    prove @has_only_inherited(before)
    prove @urgent_bytes() <= before.urgent_bytes() by {
      drop_adds_no_urgent_bytes(before, self, found.dropped, found.heir)
    }

    prove @keeps_lane(old self) by {
      drop_keeps_lane(old self, before, self, found.dropped, found.heir)
    }
  }

  drops
}

// The change itself, unless it was dropped, and then whatever survives of its heir.
pub spec fn Outbox.survivor(self, number: Size) -> Size {
  decreases max(@last_number - number, 0)

  if @heirs.get(number) is some(heir) { @survivor(heir) } else { number }
}

// Returns the change that another has to wait for, if it needs this one.
pub fn Outbox.stand_in(self, number: Size) -> Size {
  claim result == @survivor(number)
  claim if @entries.has(number) or @delivered.has(number) { result == number }

  var latest = number
  while @heirs.get(latest) is some(heir) { latest = heir }

  latest
}

// Whether each change has its own urgency and age, or that of a dropped change to its record.
spec fn Outbox.has_only_inherited(self, before: Outbox) -> Bool {
  every number, entry in @entries {
    before.entries.has(number)
      and (entry.urgency == before.entries[number].urgency or any gone, earlier in before.entries {
        earlier.record == entry.record
          and earlier.urgency == entry.urgency
          and not @entries.has(gone)
      })
      and (entry.since == before.entries[number].since or any gone, earlier in before.entries {
        earlier.record == entry.record and earlier.since == entry.since and not @entries.has(gone)
      })
  }
}

// Whether each started change was started before, or else a dropped change to its record was.
pub spec fn Outbox.starts_only_heirs(self, before: Outbox) -> Bool {
  every number, entry in @entries {
    not entry.is_started or any other, earlier in before.entries {
      earlier.is_started
        and earlier.record == entry.record
        and (other == number or not @entries.has(other))
    }
  }
}

fn Outbox.find_replaced(self) -> Drop? {
  claim if result is some(Drop { dropped, heir }) {
    dropped < heir
      and @entries.has(dropped)
      and @entries.has(heir)
      and @entries[heir].kind == :set
      and @entries[heir].record == @entries[dropped].record
      and every _, entry in @entries { not entry.needs.has(dropped) }
  }

  claim if result is some(Drop { dropped, heir }) {
    @entries[dropped].urgency == :routine or @serves(heir, :urgent) or @may_trade(dropped, heir)
  }

  claim if result is some(Drop { dropped, heir }) and @is_express(dropped) { @is_short(heir) }

  // Replacing a started change never leaves it more to go, unless it gives way.
  claim if result is some(Drop { dropped, heir }) and @entries[dropped].is_started {
    @to_go(heir) <= @to_go(dropped) or @gives_way(dropped)
  }

  if @stale.is_empty() { return none }
  heirs = @latest_sets(_ => true)
  needed = @all_needs()
  var known_loans: Loans? = none  // They take a pass over the queue, and most calls need none.
  for number, entry in @entries {
    invariant if known_loans is some(loans) { @is_described_by(loans) }

    var heir = heirs.get(entry.record) else continue
    if heir <= number or needed.has(number) { continue }
    if entry.urgency is :urgent and @entries[heir].urgency is :routine {
      if known_loans is none { known_loans = @loans() }
      loans = known_loans else panic("they were just worked out")
      if @adds_urgent_bytes(number, heir, loans) {
        // An earlier replacement costs nothing if it's urgent work already.
        heir = loans.latest_sets.get(entry.record) else continue
        if heir <= number { continue }
      }
    }

    // The heir would take over its urgency, so only its size could keep it out of the lane.
    if entry.urgency is :urgent and @fits_lane(number) and not @fits_lane(heir) { continue }
    if @is_worth_finishing(number, heir) { continue }
    if @setbacks_after(number, heir) <= most_setbacks { return Drop { dropped: number, heir } }
  }

  none
}

// If a half-sent or started change always gave way, a record that's rewritten often would never
// arrive. While a piece is unanswered, nobody knows how much is left, so the decision waits for the
// answer.
fn Outbox.is_worth_finishing(self, number: Size, heir: Size) -> Bool {
  proved require @entries.has(number) and @entries.has(heir)

  entry = @entries[number]
  is_shorter = entry.progress > 0 and entry.remaining() < @entries[heir].payload.size
  (entry.in_doubt or is_shorter or @has_head_start(number, heir)) and not @is_overtaken(number)
}

// Whether a change that replaces it would go ahead of it: as urgent work if it's routine, or as
// express work if it isn't express.
fn Outbox.is_overtaken(self, number: Size) -> Bool {
  proved require @entries.has(number)
  claim if result and every _, entry in @entries { not entry.needs.has(number) } {
    @gives_way(number)
  }

  if @entries[number].urgency is :routine {
    return @urgent_work().any(later => @replaces(later, number))
  }

  not @fits_lane(number) and @is_any_express_work(later => @replaces(later, number))
}

fn Outbox.replaces(self, later: Size, number: Size) -> Bool {
  later > number and @entries[later].sets(@entries[number].record)
}

// Returns the number of each record's latest queued `set`, of those that are wanted.
fn Outbox.latest_sets(self, is_wanted: fn(Size) -> Bool) -> Map<Text, Size> {
  claim every _, number in result { is_wanted(number) }
  claim every record, number in result {
    @entries.get(number) is some(entry) and entry.kind == :set and entry.record == record
  }

  var latest = Map<Text, Size>()
  for number, entry in @entries {
    if entry.kind is :set and is_wanted(number) and number > (latest.get(entry.record) else 0) {
      latest[entry.record] = number
    }
  }

  latest
}

fn Outbox.all_needs(self) -> Set<Size> {
  claim every _, entry in @entries {
    every need in entry.needs { result.has(need) }
  }

  var needed = Set<Size>()
  for _, entry in @entries { needed.extend(entry.needs) }
  needed
}

// Whether this queued change has that urgency itself, or is needed by a queued one that does,
// directly or through others.
pub spec fn Outbox.serves(self, number: Int, urgency: Urgency) -> Bool {
  decreases max(@last_number - number, 0)

  0 < number <= @last_number
    and @entries.has(number)
    and (@entries[number].urgency == urgency or any later, entry in @entries {
      number < later <= @last_number and entry.needs.has(number) and @serves(later, urgency)
    })
}

// What's left to send of the urgent changes and of all that they lend their urgency to, each once.
pub spec fn Outbox.urgent_bytes(self) -> Int {
  opaque
  @bytes_in(number => @serves(number, :urgent))
}

spec fn Outbox.bytes_in(self, is_counted: fn(Int) -> Bool) -> Int {
  range_list(0, @last_number + 1)
    .sum(number => if is_counted(number) { @left_of(number) } else { 0 })
}

spec fn Outbox.left_of(self, number: Int) -> Int {
  if @entries.get(number) is some(entry) { entry.payload.size - entry.progress } else { 0 }
}

pub spec fn Outbox.has_urgent(self) -> Bool {
  any _, entry in @entries { entry.urgency == :urgent }
}

// Whether this queued change is the goal, or the goal needs it, directly or through others.
pub spec fn Outbox.leads_to(self, number: Int, goal: Int) -> Bool {
  decreases max(@last_number - number, 0)

  0 < number <= @last_number
    and @entries.has(number)
    and (number == goal or any later, entry in @entries {
      number < later <= @last_number and entry.needs.has(number) and @leads_to(later, goal)
    })
}

// Whether it has this urgency, and no other change that does has waited longer.
pub spec fn Outbox.is_first(self, number: Size, urgency: Urgency) -> Bool {
  @entries.get(number) is some(first)
    and first.urgency == urgency
    and every _, entry in @entries { entry.urgency != urgency or first.since <= entry.since }
}

// Whether this change is the first of that urgency, or one that the first needs.
pub spec fn Outbox.is_next(self, number: Size, urgency: Urgency) -> Bool {
  any goal, _ in @entries { @is_first(goal, urgency) and @leads_to(number, goal) }
}

// The change whose turn it is, and the one to send in that turn: itself, or one that it needs.
pub data Turn { goal: Size, step: Size }

// Returns the change that has waited longest, of those that are wanted.
fn Outbox.oldest(self, is_wanted: fn(Size, Entry) -> Bool) -> Size? {
  claim (result is none) == every number, entry in @entries { not is_wanted(number, entry) }
  claim if result is some(found) {
    @entries.get(found) is some(first)
      and is_wanted(found, first)
      and every number, entry in @entries {
        not is_wanted(number, entry) or first.since <= entry.since
      }
  }

  var best: (Minute, Size)? = none
  for number, entry in @entries {
    invariant if best is some((since, found)) {
      @entries.get(found) is some(first) and is_wanted(found, first) and first.since == since
    }

    if not is_wanted(number, entry) { continue }
    if best is some(earliest) and earliest < (entry.since, number) { continue }
    best = (entry.since, number)
  }

  (try best).1
}

// Returns the turn of the change of this urgency that has waited longest. Whatever it needs goes
// first in that turn, which is how a change lends its urgency. It ignores holds.
pub fn Outbox.next(self, urgency: Urgency) -> Turn? {
  claim (result is none) == every _, entry in @entries { entry.urgency != urgency }
  claim if result is some(turn) { @is_ready(turn.step) and @serves(turn.step, urgency) }
  claim if result is some(turn) {
    @is_first(turn.goal, urgency) and @leads_to(turn.step, turn.goal)
  }

  goal = try @oldest((_, entry) => entry.urgency == urgency)
  Turn { goal, step: @first_step(goal) }
}

// Returns this queued change if it's ready, and otherwise a ready one that it needs.
fn Outbox.first_step(self, goal: Size) -> Size {
  proved require @entries.has(goal)
  spec urgency = @entries[goal].urgency
  claim @is_ready(result) and @serves(result, urgency) and @leads_to(result, goal)

  var number = goal
  loop {
    // Each step is to a prerequisite, so it never leaves the work that the goal calls for.
    invariant @entries.has(number) and @serves(number, urgency) and @leads_to(number, goal)

    number = @entries[number].needs.first_where(need => @entries.has(need)) else return number
  }
}

// Whether this change is queued, and all of its prerequisites have been delivered.
pub spec fn Outbox.is_ready(self, number: Size) -> Bool {
  @entries.has(number) and every need in @entries[number].needs { @delivered.has(need) }
}

// Returns the urgent changes, and all the queued ones that they lend their urgency to.
pub fn Outbox.urgent_work(self) -> Set<Size> {
  claim every number in result { @serves(number, :urgent) } by {
    is_lent_urgency(self, number, result)
  }

  @work_for(number => @entries[number].urgency is :urgent)
}

// Returns the goals, and all the queued changes that they need, directly or through others.
fn Outbox.work_for(self, is_goal: fn(Size) -> Bool) -> Set<Size> {
  claim every number in result {
    @entries.has(number) and (is_goal(number) or @is_needed_by(number, result))
  }

  var found = Set<Size>()
  for number in reverse @entries.keys().sorted() {
    invariant every each in found {
      @entries.has(each) and (is_goal(each) or @is_needed_by(each, found))
    }

    if not found.has(number) and not is_goal(number) { continue }
    found.add(number)
    found.extend(@entries[number].needs.filter(need => @entries.has(need)))
  }

  found
}

// Returns the sources, and all the queued changes that need one, directly or through others.
fn Outbox.depending_on(self, is_source: fn(Size) -> Bool) -> Set<Size> {
  claim every number in result { @entries.has(number) }
  claim every number, entry in @entries {
    result.has(number) == (is_source(number) or any need in entry.needs { result.has(need) })
  }

  var found = Set<Size>()
  numbers = @entries.keys().sorted()
  for at, number in numbers {
    invariant every each in found { @entries.has(each) and numbers[..at].has(each) }
    invariant every each in numbers[..at] {
      found.has(each) == (is_source(each) or any need in @entries[each].needs { found.has(need) })
    }

    if is_source(number) or @entries[number].needs.any(need => found.has(need)) {
      found.add(number)
    }
  }

  found
}

// Whether it's routine, and has waited through this many midnights.
pub spec fn Entry.is_old(self, now: Minute, midnights: Size) -> Bool {
  @urgency == :routine and now >= @since - @since % 1440 + midnights * 1440
}

pub fn Outbox.has_old_work(self, now: Minute, old_after_days: Size) -> Bool {
  claim result == any _, entry in @entries { entry.is_old(now, old_after_days) }

  @entries.any((_, entry) => {
    entry.urgency is :routine and day_of(now) - day_of(entry.since) >= old_after_days
  })
}

// Returns the lowest number that may still be sent.
pub fn Outbox.floor(self) -> Size { @entries.keys().min() else @last_number + 1 }

pub fn Outbox.note_piece_sent(edit self, turn: Turn) {
  @entries[turn.goal].is_started = true
  @entries[turn.step].in_doubt = true
  proof adds_no_urgent_bytes(old self, self)
  proof keeps_lane_without_drops(old self, self)
}

// Records that the other end has this many bytes of a change. Late news changes nothing.
pub fn Outbox.note_progress(edit self, number: Size, count: Size) {
  edit entry = @entries.get(number) else return
  if entry.progress <= count < entry.payload.size {
    entry.progress = count
    entry.in_doubt = false
  }

  proof adds_no_urgent_bytes(old self, self)
  proof keeps_lane_without_drops(old self, self)
}

pub fn Outbox.note_delivered(edit self, number: Size) {
  if @entries.swap_remove(number) is not none { @delivered.add(number) }
  _ = @stale.swap_remove(number)
  proof adds_no_urgent_bytes(old self, self)
  proof keeps_lane_without_drops(old self, self)
}
