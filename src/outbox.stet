// The changes that the other end hasn't confirmed yet, and which of them goes next.
import ./change { Change, Kind }
import ./clock { Minute, day_of }

pub type Urgency = urgent | routine

pub data Entry {
  record: Text,
  kind: Kind,
  payload: List<u8>,       // the encoded change
  needs: List<Size>,       // the numbers of its prerequisites
  urgency: Urgency,        // its own, and not what it borrows from a change that needs it
  since: Minute,           // when it began to wait
  confirmed: Size = 0,     // how much of the payload the other end is known to hold
  in_doubt: Bool = false,  // whether a piece was sent and hasn't been answered
}

pub fn Entry.remaining(self) -> Int { @payload.size - @confirmed }

pub type Outbox {
  pub readonly entries: Map<Size, Entry> = Map(),

  // The changes that the other end has said it applied.
  pub readonly delivered: Set<Size> = Set(),
  pub readonly last_number: Size = 0,
}
  claim every number, _ in @entries { 0 < number <= @last_number }
  claim every number in @delivered { number <= @last_number }
  claim every _, entry in @entries { entry.confirmed <= entry.payload.size }

  // Each prerequisite is an earlier change, which has been delivered or is still going to be.
  claim every number, entry in @entries {
    every need in entry.needs {
      need < number and (@entries.has(need) or @delivered.has(need))
    }
  }

pub fn Outbox.new() -> Outbox { Outbox {} }

// Queues a change, and returns its number.
pub fn Outbox.add(
  edit self,
  change: Change,
  take needs: List<Size>,
  urgency: Urgency,
  now: Minute,
) -> Size {
  require needs.all(need => @entries.has(need) or @delivered.has(need))
  claim @entries.get(result) is some(entry)
    and entry.needs == old needs
    and entry.urgency == urgency

  @last_number += 1
  @entries[@last_number] = Entry {
    record: change.record,
    kind: change.kind,
    payload: change.encode(),
    needs,
    urgency,
    since: now,
  }

  @last_number
}

// Whether this queued change has that urgency itself, or is needed by a queued one that does,
// directly or through others.
pub spec fn Outbox.serves(self, number: Int, urgency: Urgency) -> Bool {
  decreases max(@last_number - number, 0)

  0 < number <= @last_number
    and @entries.has(number)
    and (@entries[number].urgency == urgency or any later, entry in @entries {
      number < later <= @last_number and entry.needs.has(number) and @serves(later, urgency)
    })
}

// Returns the change of this urgency that has waited longest.
fn Outbox.oldest(self, urgency: Urgency) -> Size? {
  claim (result is none) == every _, entry in @entries { entry.urgency != urgency }
  claim if result is some(number) { @entries.has(number) and @entries[number].urgency == urgency }

  var best: (Minute, Size)? = none
  for number, entry in @entries {
    if entry.urgency != urgency { continue }
    if best is some(earliest) and earliest < (entry.since, number) { continue }
    best = (entry.since, number)
  }

  (try best).1
}

// Returns the change to send next for work of this urgency: the one that has waited longest, or
// before it, whatever it needs. That is how a change lends its urgency.
pub fn Outbox.next(self, urgency: Urgency) -> Size? {
  claim (result is none) == every _, entry in @entries { entry.urgency != urgency }
  claim if result is some(number) { @is_ready(number) and @serves(number, urgency) }

  var number = try @oldest(urgency)
  loop {
    invariant @entries.has(number) and @serves(number, urgency)

    number = @entries[number].needs.first_where(need => @entries.has(need)) else return number
  }
}

// Whether this change is queued, and the other end has confirmed all of its prerequisites.
pub spec fn Outbox.is_ready(self, number: Size) -> Bool {
  @entries.has(number) and every need in @entries[number].needs { @delivered.has(need) }
}

// Returns the urgent changes, and all the queued ones that they lend their urgency to.
pub fn Outbox.urgent_work(self) -> Set<Size> {
  var found = Set<Size>()
  for number in reverse @entries.keys().sorted() {
    entry = @entries[number]
    if entry.urgency is :urgent { found.add(number) }
    if found.has(number) { found.extend(entry.needs.filter(need => @entries.has(need))) }
  }

  found
}

// Whether a routine change has waited through this many midnights.
pub fn Outbox.has_old_work(self, now: Minute, old_after_days: Size) -> Bool {
  @entries.any((_, entry) => {
    entry.urgency is :routine and day_of(now) - day_of(entry.since) >= old_after_days
  })
}

// Returns the lowest number that may still be sent.
pub fn Outbox.floor(self) -> Size { @entries.keys().min() else @last_number + 1 }

pub fn Outbox.note_piece_sent(edit self, number: Size) { @entries[number].in_doubt = true }

// Records that the other end holds the start of a change. Late news changes nothing.
pub fn Outbox.note_held(edit self, number: Size, held: Size) {
  edit entry = @entries.get(number) else return
  if entry.confirmed <= held < entry.payload.size {
    entry.confirmed = held
    entry.in_doubt = false
  }
}

pub fn Outbox.note_applied(edit self, number: Size) {
  if @entries.swap_remove(number) is not none { @delivered.add(number) }
}
