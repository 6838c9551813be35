// The queue of changes that haven't been delivered yet. Its parts say which goes next, and which
// are dropped.
import ./change { Change, Kind }
import ./clock { Minute, day_of }

part drops, express, holds, loans, order, prerequisites
part proofs/express_bytes, proofs/urgent_bytes, proofs/walks

pub type ExpressSize = Int where it >= 0
pub type Urgency = urgent | routine

pub data Entry {
  record: Text,
  kind: Kind,
  payload: List<u8>,       // the encoded change
  needs: List<Size>,       // the numbers of its prerequisites
  urgency: Urgency,        // its own, and not what it borrows from a change that needs it
  since: Minute,           // when it began to wait
  hold_ends: Minute,       // when its own hold is over, or 0 if it has none
  progress: Size = 0,      // how much of the payload the other end is known to have
  in_doubt: Bool = false,  // whether a piece was sent and hasn't been answered

  // Whether a piece has been sent in its turn, or in that of a change that was dropped for it.
  is_started: Bool = false,
  setbacks: Size = 0,  // how many of the drops that led to it were setbacks
}

pub fn Entry.remaining(self) -> Int { @payload.size - @progress }

fn Entry.sets(self, record: Str) -> Bool { @kind is :set and @record == record }

pub type Outbox {
  pub readonly express_size: ExpressSize?,  // none if there's no express lane

  // The queue. Its order matters only to the order of drops, which `next_drop` explains.
  pub readonly entries: Map<Size, Entry> = Map(),

  // The changes that the other end has said it applied.
  pub readonly delivered: Set<Size> = Set(),
  pub readonly last_number: Size = 0,

  // For each change that was dropped, the one that it was dropped for.
  heirs: Map<Size, Size> = Map(),

  // The queued changes whose record has been set since, even if that `set` has left the queue.
  // While there are none, a look for changes to drop costs nothing, however long the queue.
  stale: Set<Size> = Set(),
}
  claim every number, _ in @entries { 0 < number <= @last_number }
  claim every number in @delivered { number <= @last_number and not @entries.has(number) }
  claim every number, heir in @heirs {
    number < heir <= @last_number and not @entries.has(number) and not @delivered.has(number)
  }

  claim every _, entry in @entries { entry.progress <= entry.payload.size }

  // Each prerequisite is an earlier change, which has been delivered or is still going to be.
  claim every number, entry in @entries {
    every need in entry.needs {
      need < number and (@entries.has(need) or @delivered.has(need))
    }
  }

  // A change leaves the queue only if it was delivered, or a queued one fully replaces it.
  claim every method { @accounts_for(old self) }

  // Only a `set` of the same record ever stands for a dropped change.
  claim every method { @has_only_true_heirs(old self) }

  // What a queued change says, what it needs and its hold all stay as they were when it was made.
  claim every method {
    every number, entry in old @entries {
      if @entries.get(number) is some(kept) { says_the_same(entry, kept) }
    }
  }

  // A queued change never loses its urgency or its age, and once it's started it stays so.
  claim every method {
    every number, entry in old @entries {
      if @entries.get(number) is some(kept) { is_as_pressing(kept, entry) }
    }
  }

  // Nor does it gain urgency or age, except from a change that's dropped.
  claim every method except [add] { @has_only_inherited(old self) }

  // Nothing starts it but a piece, or taking over from a started change.
  claim every method except [note_piece_sent] { @starts_only_heirs(old self) }

  // Only a new urgent change ever adds to the urgent bytes that are left to send.
  claim every method except [add] { @urgent_bytes() <= (old self).urgent_bytes() }

  // An express change stays express until it's delivered, or an express one replaces it.
  claim every method { @keeps_lane(old self) }

// Whether each change that was queued before is still queued, was delivered, or has an heir.
pub spec fn Outbox.accounts_for(self, before: Outbox) -> Bool {
  every number, entry in before.entries {
    @entries.has(number) or @delivered.has(number) or @has_heir(number, entry)
  }
}

spec fn Outbox.has_only_true_heirs(self, before: Outbox) -> Bool {
  every number, heir in @heirs {
    before.heirs.get(number) == heir
      or (before.entries.has(number)
        and before.entries.has(heir)
        and before.entries[heir].kind == :set
        and before.entries[heir].record == before.entries[number].record)
  }
}

// Whether the first is at least as urgent as the second, has waited at least as long, and is
// started if that is.
spec fn is_as_pressing(a: Entry, b: Entry) -> Bool {
  (a.urgency == :urgent or b.urgency == :routine)
    and a.since <= b.since
    and (a.is_started or not b.is_started)
}

spec fn says_the_same(a: Entry, b: Entry) -> Bool {
  a.record == b.record
    and a.kind == b.kind
    and a.payload == b.payload
    and a.needs == b.needs
    and a.hold_ends == b.hold_ends
}

// Whether a later queued change sets the same record, and is as pressing.
spec fn Outbox.has_heir(self, number: Size, entry: Entry) -> Bool {
  any later, heir in @entries {
    later > number
      and heir.kind == :set
      and heir.record == entry.record
      and is_as_pressing(heir, entry)
  }
}

pub fn Outbox.new(express_size: ExpressSize? = none) -> Outbox { Outbox { express_size } }

// Queues a change, and returns its number.
pub fn Outbox.add(
  edit self,
  change: Change,
  take needs: List<Size>,
  urgency: Urgency,
  now: Minute,
  hold: Minute,
) -> Size {
  require needs.all(need => @entries.has(need) or @delivered.has(need))
  claim @entries.get(result) is some(entry)
    and entry.needs == old needs
    and entry.urgency == urgency
    and entry.since == now
  claim @entries[result].record == change.record and @entries[result].kind == change.kind
  claim @entries[result].payload == change.encode()
  claim @entries[result].hold_ends == if hold > 0 { now + hold } else { 0 }
  claim result == old @last_number + 1 and result == @last_number and @keeps_sizes(old self)
  claim every number, entry in old @entries { @entries.get(number) == entry }
  claim every number, entry in @entries { number == result or (old @entries).get(number) == entry }
  claim if urgency == :routine { @urgent_bytes() <= (old self).urgent_bytes() }

  if change.kind is :set {
    for number, entry in @entries {
      if entry.record == change.record { @stale.add(number) }
    }
  }

  @last_number += 1
  @entries[@last_number] = Entry {
    record: change.record,
    kind: change.kind,
    payload: change.encode(),
    needs,
    urgency,
    since: now,
    hold_ends: if hold > 0 { now + hold } else { 0 },
  }

  proof keeps_lane_without_drops(old self, self)
  proof if urgency is :routine { adds_no_urgent_bytes(old self, self) }
  @last_number
}

// The change itself, unless it was dropped, and then whatever survives of its heir.
pub spec fn Outbox.survivor(self, number: Size) -> Size {
  decreases max(@last_number - number, 0)

  if @heirs.get(number) is some(heir) { @survivor(heir) } else { number }
}

// Returns the change that another has to wait for, if it needs this one.
pub fn Outbox.stand_in(self, number: Size) -> Size {
  claim result == @survivor(number)
  claim if @entries.has(number) or @delivered.has(number) { result == number }

  var latest = number
  while @heirs.get(latest) is some(heir) { latest = heir }

  latest
}

// Whether each change has its own urgency and age, or that of a dropped change to its record.
spec fn Outbox.has_only_inherited(self, before: Outbox) -> Bool {
  every number, entry in @entries {
    before.entries.has(number)
      and (entry.urgency == before.entries[number].urgency or any gone, earlier in before.entries {
        earlier.record == entry.record
          and earlier.urgency == entry.urgency
          and not @entries.has(gone)
      })
      and (entry.since == before.entries[number].since or any gone, earlier in before.entries {
        earlier.record == entry.record and earlier.since == entry.since and not @entries.has(gone)
      })
  }
}

// Whether each started change was started before, or else a dropped change to its record was.
pub spec fn Outbox.starts_only_heirs(self, before: Outbox) -> Bool {
  every number, entry in @entries {
    not entry.is_started or any other, earlier in before.entries {
      earlier.is_started
        and earlier.record == entry.record
        and (other == number or not @entries.has(other))
    }
  }
}

// Returns the lowest number that may still be sent.
pub fn Outbox.floor(self) -> Size { @entries.keys().min() else @last_number + 1 }

// Whether the started changes are this one and those that were started before.
pub spec fn Outbox.has_started_only(self, goal: Size, before: Outbox) -> Bool {
  opaque
  every number, entry in @entries {
    before.entries.get(number) is some(was)
      and entry.is_started == (number == goal or was.is_started)
  }
}

pub fn Outbox.note_piece_sent(edit self, turn: Turn) {
  claim @has_started_only(turn.goal, old self)

  @entries[turn.goal].is_started = true
  @entries[turn.step].in_doubt = true
  proof adds_no_urgent_bytes(old self, self)
  proof keeps_lane_without_drops(old self, self)
}

// Records that the other end has this many bytes of a change. Late news changes nothing.
pub fn Outbox.note_progress(edit self, number: Size, count: Size) {
  edit entry = @entries.get(number) else return
  if entry.progress <= count < entry.payload.size {
    entry.progress = count
    entry.in_doubt = false
  }

  proof adds_no_urgent_bytes(old self, self)
  proof keeps_lane_without_drops(old self, self)
}

pub fn Outbox.note_delivered(edit self, number: Size) {
  if @entries.swap_remove(number) is not none { @delivered.add(number) }
  _ = @stale.swap_remove(number)
  proof adds_no_urgent_bytes(old self, self)
  proof keeps_lane_without_drops(old self, self)
}
