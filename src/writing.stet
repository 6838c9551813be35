// How a node makes a change, and queues it for the other end.
part of node

pub data Prerequisite { record: Text, id: ChangeId }

pub data Draft {
  record: Text,
  kind: Kind,
  body: List<u8>,
  urgency: Urgency,
  needs: List<Prerequisite>,
  hold: Minute = 0,  // how long it sits out its turn, if it's routine
}

pub data Written { id: ChangeId, drops: List<Drop> }

// Whether each of these changes, or one that replaced it, has taken effect here.
pub fn Node.can_see(self, needs: [Prerequisite]) -> Bool {
  needs.all(need => @records.has_seen(need.record, need.id))
}

// Makes a change here, and queues it for the other end. Returns none, and changes nothing, if one
// of its prerequisites hasn't got here yet.
pub fn Node.write(edit self, draft: Draft, now: Minute) -> Written? {
  claim identical(@budget, old @budget) and @outbox.delivered == old @outbox.delivered
  claim identical(@inbox, old @inbox)
  claim if result is none { identical(self, old self) }
  claim (result is not none) == every need in draft.needs {
    need.id.number <= (old @records).latest(need.record, need.id.author)
  }

  // What's queued for the other end is the change that takes effect here, and it's the draft.
  spec made = (old @records).compose(old @side, draft.record, draft.kind, draft.body)
  claim if result is some(Written { id, .. }) {
    @records.has_taken_effect(id, made)
      and @outbox.entries.get(id.number) is some(entry)
      and entry.payload == made.encode()
      and entry.record == draft.record
      and entry.kind == draft.kind
  }

  claim if result is not none {
    @passed_over == if @has_old_work(now) { old @passed_over } else { none }
  }

  // Later drafts find it as this end's latest change to the record.
  claim if result is some(Written { id, .. }) { @records.latest(draft.record, @side) >= id.number }

  // It has the draft's urgency and begins to wait now, unless it takes over from a dropped change.
  claim if result is some(Written { id, .. }) and @outbox.entries.get(id.number) is some(entry) {
    (draft.urgency == :routine or entry.urgency == :urgent)
      and entry.since <= now
      and (entry.urgency == draft.urgency or any number, earlier in old @outbox.entries {
        earlier.record == draft.record
          and earlier.urgency == :urgent
          and not @outbox.entries.has(number)
      })
      and (entry.since == now or any number, earlier in old @outbox.entries {
        earlier.record == draft.record
          and earlier.since == entry.since
          and not @outbox.entries.has(number)
      })
  }

  // It has the draft's hold, counted from now, whatever was dropped for it.
  claim if result is some(Written { id, .. }) and @outbox.entries.get(id.number) is some(entry) {
    entry.hold_ends == if draft.hold > 0 { now + draft.hold } else { 0 }
  }

  // It's queued with exactly the prerequisites that the draft calls for.
  claim if result is some(Written { id, .. }) {
    id.author == @side
      and id.number == old @outbox.last_number + 1
      and @outbox.entries.has(id.number)
      and every number: Size {
        @outbox.entries[id.number].needs.has(number) == (old self).calls_for(draft, number)
      }
  }

  // A change that it names is never swapped for another, if it has got across or still can.
  claim if result is some(Written { id, .. }) {
    every need in draft.needs {
      number = need.id.number
      is_kept = (old @outbox).entries.has(number) or (old @outbox).delivered.has(number)
      if need.id.author == @side and is_kept { @outbox.entries[id.number].needs.has(number) }
    }
  }

  // A routine edit never adds to the urgent bytes that are left to send.
  claim if draft.urgency == :routine { @outbox.urgent_bytes() <= (old @outbox).urgent_bytes() }

  if not @can_see(draft.needs) { return none }
  needs = @own_prerequisites(draft)
  change = @records.compose(@side, draft.record, draft.kind, draft.body)

  // If every urgent change earned an early probe, a stream of them would undo the backoff.
  is_first_urgent = draft.urgency is :urgent and @outbox.next(:urgent) is none
  had_express = @has_express()

  // allow(slow-guard): it only looks up this change's own prerequisites
  id = ChangeId {
    author: @side,
    number: @outbox.add(change, needs, draft.urgency, now, draft.hold),
  }

  @records.apply(id, change)
  if is_first_urgent { @pacer.cut_wait_short(now) } else { @pacer.stop_resting(now) }

  // An urgent `add` replaces nothing itself, but may lend its urgency to a `set` that does.
  may_drop = draft.kind is :set or draft.urgency is :urgent
  drops: List<Drop> = if may_drop { @look_for_drops(had_express, now) } else { [] }
  prove @outbox.entries.has(id.number)
  @forget_needless_turn(now)
  Written { id, drops }
}

// Whether a draft depends on this change of ours. It does if it names it, or names one that was
// dropped for it, or adds to the record that it was our latest change to.
spec fn Node.calls_for(self, draft: Draft, number: Int) -> Bool {
  (draft.kind == :add and 0 < number and number == @records.latest(draft.record, @side))
    or any need in draft.needs {
      need.id.author == @side and number == @outbox.survivor(need.id.number)
    }
}

// The other end has all of its own changes, so only this end's can keep a draft waiting.
fn Node.own_prerequisites(self, draft: Draft) -> List<Size> {
  claim every number: Size { result.has(number) == @calls_for(draft, number) }

  var needs = List<Size>()
  for need in draft.needs {
    if need.id.author == @side { needs.push_unique(@outbox.stand_in(need.id.number)) }
  }

  previous = @records.latest(draft.record, @side)
  if draft.kind is :add and previous > 0 { needs.push_unique(previous) }
  needs
}
