import random

// Two nodes on a perfect link that takes no time.
data Pair { remote: Node, hq: Node, applied: List<Size> = [], sent: List<Frame> = [] }

fn Pair.new(allowance: Allowance, hq_allowance: Allowance = 10_000) -> Pair {
  Pair { remote: Node(:remote, allowance, Policy {}), hq: Node(:hq, hq_allowance, Policy {}) }
}

fn draft(kind: Kind, record: Str, size: Size, urgency: Urgency = :routine) -> Draft {
  Draft { record, kind, body: List.filled(size, u8('x')), urgency, needs: [] }
}

fn Draft.needing(self, record: Str, author: Side, number: Size) -> Draft {
  Draft { ..self, needs: @needs + [Prerequisite { record, id: ChangeId { author, number } }] }
}

fn Pair.write(edit self, change: Draft, now: Minute = 0) {
  expect @remote.write(change, now) is not none
}

// Lets the remote node send during these minutes.
fn Pair.run(edit self, from: Minute, to: Minute) {
  for now in from..to {
    frame = @remote.poll(now) else continue
    @sent.push(frame)
    received = @hq.receive(frame, now)
    if received.applied is some(id) { @applied.push(id.number) }
    if received.reply is some(reply) { _ = @remote.receive(reply, now) }
  }
}

fn Pair.piece_offsets(self) -> List<Size> {
  @sent.filter_map(frame => if frame is :piece(piece) { piece.offset } else { none })
}

test "an urgent change goes first, after just what it needs" {
  var pair = Pair(10_000)
  pair.write(draft(:set, "stock", 50))
  pair.write(draft(:set, "mast", 50))
  pair.write(draft(:set, "fault", 50).needing("mast", :remote, 2))
  pair.write(draft(:add, "fault", 50, :urgent))
  pair.run(0, 60)
  expect pair.applied == [2, 3, 4, 1] and pair.remote.records == pair.hq.records
}

test "an urgent change waits for every one of its prerequisites" {
  count = each(1..=8)
  var pair = Pair(10_000), fault = draft(:set, "fault", 50, :urgent)
  pair.write(draft(:set, "stock", 50))
  for number in 2..=count + 1 {
    pair.write(draft(:set, "mast-{number}", 50))
    fault = fault.needing("mast-{number}", :remote, number)
  }

  pair.write(fault)
  pair.run(0, 60)
  expect pair.applied == List.filled_by(count + 1, at => at + 2) + [1]
}

test "a large change resumes where it stopped, across days and crashes" {
  var pair = Pair(500)
  pair.write(draft(:set, "photo", 1000, :urgent))
  for day in 0..3 {
    pair.run(day * 1440, (day + 1) * 1440)
    pair.remote.restart()
    pair.hq.restart()
  }

  expect pair.piece_offsets() == [0, 337, 440, 776, 879] and pair.applied == [1]
  expect pair.remote.budget.spent_on(1).total() == 450
}

test "a lost acknowledgment costs a probe, and not the piece again" {
  var pair = Pair(10_000)
  pair.write(draft(:set, "photo", 400))
  pair.run(0, 1)
  _ = pair.hq.receive(pair.remote.poll(1) else panic("a piece is due"), 1)
  pair.run(2, 60)
  expect pair.piece_offsets() == [337] and pair.applied == [1]
}

test "routine work leaves room for an urgent change later in the day" {
  var pair = Pair(1000)
  pair.write(draft(:set, "photo", 5000))
  pair.run(0, 600)
  pair.write(draft(:set, "fault", 300, :urgent), 600)
  pair.run(600, 605)
  expect pair.applied == [2]
}

test "old work gets its share under a flood of urgent work, and no more" {
  var pair = Pair(1000)
  pair.write(draft(:set, "stock", 300))
  pair.write(draft(:set, "flood", 50_000, :urgent))
  pair.run(0, 4 * 1440)
  spending = [1, 2, 3].map(day => pair.remote.budget.spent_on(day))
  expect spending.map(day => (day.urgent, day.old_work)) == [(900, 0), (900, 0), (700, 200)]
  expect pair.applied == [1]
}

test "routine work is old from the very midnight that old-after names" {
  (days, made_at) = (each(1, 2, 3, 4, 30, 36_500), each(0, 1, 1439))
  var node = Node(:remote, 1000, Policy { old_after_days: days })
  _ = node.write(draft(:set, "stock", 50), 1440 + made_at)
  midnight = (1 + days) * 1440
  expect not node.has_old_work(midnight - 1) and node.has_old_work(midnight)
}

test "a large record that's rewritten every day still gets across" {
  var pair = Pair(1000)
  for day in 0..4 {
    pair.write(draft(:set, "log", 3000), day * 1440)
    pair.run(day * 1440, (day + 1) * 1440)
  }

  expect pair.applied == [1] and pair.remote.outbox.entries.keys() == [4]
}

test "a half-sent change gives way to a replacement that an urgent change needs" {
  var pair = Pair(10_000)
  pair.write(draft(:set, "log", 3000))
  pair.run(0, 2)
  pair.write(draft(:set, "log", 3000), 2)
  pair.write(draft(:add, "log", 10, :urgent), 2)
  pair.run(2, 1440)
  expect pair.applied == [2, 3]
}

test "a kept change that arrives after its replacement is still sent, and stays hidden" {
  var pair = Pair(1000)
  pair.write(draft(:set, "flood", 5000, :urgent))
  pair.write(draft(:set, "fault", 80, :urgent))
  pair.write(draft(:set, "fault", 150))
  pair.run(0, 4 * 1440)
  expect pair.applied == [3]
  pair.write(draft(:set, "stock", 50), 4 * 1440)
  pair.run(4 * 1440, 9 * 1440)
  expect pair.applied == [3, 1, 2, 4] and pair.remote.records == pair.hq.records
  expect pair.hq.records.parts("fault").map(part => part.body.size) == [150]
}

test "needing a dropped change means needing the one that replaced it" {
  var pair = Pair(10_000)
  pair.write(draft(:set, "stock", 50))
  pair.write(draft(:set, "mast", 50))
  pair.write(draft(:set, "mast", 50))
  pair.write(draft(:set, "fault", 50, :urgent).needing("mast", :remote, 2))
  pair.run(0, 60)
  expect pair.applied == [3, 4, 1]
}

test "an urgent change doesn't wait for a later version of a prerequisite that has arrived" {
  var pair = Pair(10_000)
  pair.write(draft(:set, "mast", 50))
  pair.run(0, 60)
  pair.write(draft(:set, "mast", 2000), 60)
  pair.write(draft(:set, "fault", 50, :urgent).needing("mast", :remote, 1), 60)
  pair.run(60, 120)
  expect pair.applied == [1, 3, 2]
}

test "needing a dropped change means needing no version after the one that survived" {
  var pair = Pair(10_000)
  for _ in 0..3 { pair.write(draft(:set, "mast", 50)) }
  pair.run(0, 60)
  pair.write(draft(:set, "mast", 2000), 60)
  pair.write(draft(:set, "fault", 50, :urgent).needing("mast", :remote, 1), 60)
  pair.run(60, 120)
  expect pair.applied == [3, 5, 4]
}

test "a change can't be made before its prerequisite has arrived" {
  var pair = Pair(10_000)
  reply = draft(:add, "fault", 20).needing("fault", :remote, 1)
  pair.write(draft(:set, "fault", 50))
  expect pair.hq.write(reply, 0) is none
  pair.run(0, 60)
  expect pair.hq.write(reply, 60) is not none
}

test "a node that can't pay for an acknowledgment stays silent" {
  var pair = Pair(10_000, hq_allowance: 4)
  pair.write(draft(:set, "fault", 50, :urgent))
  pair.run(0, 1440)
  expect pair.applied == [1] and pair.remote.outbox.entries.size == 1
  expect pair.hq.budget.spent_on(1).total() == 3
  pair.run(1440, 2880)
  expect pair.applied == [1] and pair.remote.outbox.entries.is_empty()
}

test "until the evening, only answers to urgent work can use the standby share" {
  (is_urgent, now) = (each(true, false), each(18 * 60 - 1, 18 * 60))
  var hq = Node(:hq, 100, Policy { shares: Shares { acks: 0, standby: 100 } })
  bytes = Change { record: "fault", kind: :set, revision: 1, seen: 0, body: [] }.encode()
  probe = Frame.probe(Probe { number: 1, floor: 1, is_urgent })
  first = Frame.piece(Piece { number: 1, offset: 0, is_last: false, is_urgent, data: bytes[..4] })
  last = Frame.piece(Piece { number: 1, offset: 4, is_last: true, is_urgent, data: bytes[4..] })

  var replies = List<Frame>()
  for frame in [probe, first, probe, last, probe] {
    if hq.receive(frame, now).reply is some(reply) { replies.push(reply) }
  }

  if is_urgent or now == 18 * 60 {
    expect replies == [:progress(1, 0), :progress(1, 4), :progress(1, 4), :applied(1), :applied(1)]
  } else {
    expect replies.is_empty()
  }
}

test "pieces that don't make a change are refused" {
  var node = Node(:hq, 100, Policy {})
  piece = Piece { number: 1, offset: 0, is_last: true, is_urgent: false, data: [9] }
  expect node.receive(:piece(piece), 0) fails Garbled {}
}

test "a refused change isn't reported as applied, and can be sent again" {
  var pair = Pair(10_000)
  piece = Piece { number: 1, offset: 0, is_last: true, is_urgent: false, data: [9] }
  expect pair.hq.receive(:piece(piece), 0) fails Garbled {}
  probe = Probe { number: 1, floor: 1, is_urgent: false }
  expect pair.hq.receive(:probe(probe), 0).reply == Frame.progress(1, 0)

  pair.write(draft(:set, "fault", 50))
  pair.run(0, 60)
  expect pair.applied == [1] and pair.remote.records == pair.hq.records
}

test "a stream of urgent changes doesn't spend the allowance on a dead link" {
  var pair = Pair(2000)
  for now in 0..1440 {
    if now % 5 == 0 { pair.write(draft(:add, "alarms", 2, :urgent), now) }
    _ = pair.remote.poll(now)
  }

  expect pair.remote.budget.spent_on(1).total() <= 200
}

test "old work gets a turn even if urgent work uses up the other end's acknowledgments" {
  var pair = Pair(10_000, hq_allowance: 30)
  pair.write(draft(:set, "stock", 600))
  pair.write(draft(:set, "flood", 100_000, :urgent))
  pair.run(0, 6 * 1440)
  old_work = [1, 2, 3, 4, 5, 6].map(day => pair.remote.budget.spent_on(day).old_work)
  expect old_work == [0, 0, 0, 340, 0, 276] and pair.applied == [1]
}

test "an outage doesn't put old work ahead of urgent work" {
  var pair = Pair(10_000)
  pair.write(draft(:set, "stock", 50))
  pair.write(draft(:set, "fault", 900, :urgent))
  for now in 0..5 * 1440 { _ = pair.remote.poll(now) }
  pair.run(5 * 1440, 6 * 1440)
  expect pair.applied == [2, 1]
}

test "a turn that was owed to old work that's gone isn't given to later work" {
  var pair = Pair(10_000)
  pair.write(draft(:set, "mast", 50))

  // The old change goes as urgent work, for a change that needs it or one that replaces it.
  urgent = each(
    draft(:set, "fault", 50, :urgent).needing("mast", :remote, 1),
    draft(:set, "mast", 50, :urgent),
  )
  pair.write(draft(:set, "alarm", 50, :urgent), 2 * 1440)
  pair.run(2 * 1440, 2 * 1440 + 2)
  pair.write(urgent, 2 * 1440 + 2)
  pair.run(2 * 1440 + 2, 3 * 1440)
  expect pair.remote.outbox.entries.is_empty()

  // Another grows old in an outage, but nothing has gone ahead of it.
  pair.write(draft(:set, "stock", 50), 10 * 1440)
  pair.write(draft(:set, "fire", 50, :urgent), 12 * 1440)
  pair.run(12 * 1440, 13 * 1440)
  expect pair.applied.last_items(2) == [5, 4]
}

test "a turn that gets no answer doesn't keep urgent work from moving" {
  // Headquarters can pay for a few answers a day, of up to 5 bytes each, and until the evening only
  // for urgent work.
  policy = Policy { shares: Shares { acks: 0, standby: 100 } }
  var pair = Pair { remote: Node(:remote, 10_000, policy), hq: Node(:hq, each(5, 8, 30), policy) }
  pair.write(draft(:set, "stock", 600))
  pair.write(draft(:set, "flood", 20_000, :urgent))
  pair.run(0, 200 * 1440)
  expect pair.applied == [2, 1]
}

fn Pair.with_lane(allowance: Allowance, hq_allowance: Allowance = 10_000) -> Pair {
  policy = Policy { shares: Shares { express: 20 } }
  Pair { remote: Node(:remote, allowance, policy), hq: Node(:hq, hq_allowance, policy) }
}

test "a long change leaves the express share until express-until, and then starts on it at once" {
  var pair = Pair.with_lane(1000)
  pair.write(draft(:set, "photo", 5000, each(Urgency.all)))
  pair.run(0, 23 * 60)
  expect pair.remote.budget.spent_on(1).total() == 700
  pair.run(23 * 60, 23 * 60 + 2)
  expect pair.remote.budget.spent_on(1).total() == 900
}

test "a turn that's owed to old work comes before express work, which can earn it one too" {
  var pair = Pair.with_lane(10_000)
  pair.write(draft(:set, "stock", 50))
  pair.write(draft(:set, "alarm", 50, :urgent), 3 * 1440 - 2)
  pair.run(3 * 1440 - 2, 3 * 1440)
  pair.write(draft(:set, "fire", 50, :urgent), 3 * 1440)
  pair.run(3 * 1440, 4 * 1440)
  expect pair.applied == [2, 1, 3]
}

test "a stream of express changes passes an earlier urgent one by no more than the share" {
  var pair = Pair.with_lane(1000)
  pair.write(draft(:set, "photo", 5000, :urgent))
  for number in 0..50 { pair.write(draft(:set, "alarm-{number}", 20, :urgent)) }
  pair.run(0, 1440)
  expect pair.remote.budget.spent_on(1).express == 200 and pair.applied == [2, 3, 4, 5, 6]

  // The photo has all that the two shares leave, less the headers of its three pieces.
  expect pair.remote.outbox.entries[1].progress == 700 - 11
}

// Returns a node whose urgent photo has gone unanswered, and whose next probe is half an hour off.
fn backed_off_node() -> Node {
  var node = Pair.with_lane(10_000).remote
  _ = node.write(draft(:set, "photo", 5000, :urgent), 0)
  for now in 0..40 { _ = node.poll(now) }
  expect node.poll(40) is none
  node
}

test "the first express change cuts the wait between probes short, and the second doesn't" {
  var node = backed_off_node()

  // A short routine rewrite is express too, once it has taken over the photo's urgency.
  _ = node.write(each(draft(:set, "alarm", 50, :urgent), draft(:set, "photo", 50)), 40)
  expect node.poll(40) is some(:probe(Probe { number: 2, .. }))
  _ = node.write(draft(:set, "fire", 50, :urgent), 50)
  expect node.poll(50) is none
}

test "an urgent change that isn't express doesn't cut the wait short for being second" {
  var node = backed_off_node()
  _ = node.write(draft(:set, "ticket", 50, :urgent).needing("photo", :remote, 1), 40)
  expect node.poll(40) is none
}

test "a resting node starts on a change that a late answer makes express" {
  (later, answer) = each(
    (draft(:set, "ticket", 50, :urgent).needing("photo", :remote, 1), Frame.applied(1)),
    (draft(:set, "photo", 0), Frame.progress(1, 673)),
  )

  // The photo's third piece takes the last of urgent work's bytes, and isn't answered in time.
  var pair = Pair.with_lane(1000)
  pair.write(draft(:set, "photo", 677, :urgent))
  pair.run(0, 3)
  expect pair.remote.poll(3) is some(:piece(Piece { is_last: true, .. }))
  pair.write(later, 3)
  pair.remote.restart()
  expect pair.remote.poll(10) is none

  _ = pair.remote.receive(answer, 20)
  expect pair.remote.poll(20) is some(:probe(Probe { number: 2, .. }))
}

fn Draft.held_for(self, hold: Minute) -> Draft { Draft { ..self, hold } }

test "a held change and all that depends on it sit out their turn, until that very minute" {
  hold = each(60, 18 * 60, 1440, 2000)
  var pair = Pair(10_000)
  pair.write(draft(:set, "mast", 50).held_for(hold))
  pair.write(draft(:add, "mast", 50))
  pair.write(draft(:set, "plan", 50).needing("mast", :remote, 2))
  pair.write(draft(:set, "stock", 50))
  pair.run(0, 30)
  if each(true, false) { pair.remote.restart() }
  pair.run(30, hold)
  expect pair.applied == [4] and pair.sent.size == 2
  pair.run(hold, hold + 4)
  expect pair.applied == [4, 1, 2, 3]
}

test "a change with no hold isn't held by a clock that's set back" {
  var pair = Pair(10_000)
  pair.write(draft(:set, "stock", 50), 600)
  pair.remote.restart()
  pair.run(0, 2)
  expect pair.applied == [1]
}

test "the end of a hold doesn't cut the wait between probes short" {
  var plain = Pair(10_000).remote
  _ = plain.write(draft(:set, "stock", 50), 0)
  var holding = copy plain
  _ = holding.write(draft(:set, "notes", 50).held_for(each(1..120)), 0)
  for now in 0..200 { expect holding.poll(now) == plain.poll(now) }
}

test "an urgent change takes along a held one that it needs, which frees what waited for that" {
  var pair = if each(true, false) { Pair(10_000) } else { Pair.with_lane(10_000) }
  pair.write(draft(:set, "notes", 50).held_for(600))
  pair.write(draft(:set, "mast", 50).held_for(600))
  pair.write(draft(:set, "plan", 50).needing("mast", :remote, 2))
  pair.write(draft(:set, "fault", 50, :urgent).needing("mast", :remote, 2))
  pair.run(0, 60)
  expect pair.applied == [2, 4, 3]
}

test "a held rewrite goes at once if it takes over urgency, and else holds up nothing urgent" {
  (size, applied) = each((80, 2), (81, 1))
  var pair = Pair(10_000)
  pair.write(draft(:set, "fault", 80, :urgent))
  pair.write(draft(:set, "fault", size).held_for(600))
  pair.run(0, 60)
  expect pair.applied == [applied]
}

test "old work takes along a held change that it needs, and no other" {
  var pair = Pair(10_000)
  pair.write(draft(:set, "notes", 50).held_for(9000))
  pair.write(draft(:set, "stock", 50).held_for(9000), 1440)
  pair.write(draft(:set, "mast", 50).held_for(9000), 1440)
  pair.write(draft(:set, "notes", 50).held_for(9000).needing("mast", :remote, 3), 1440)
  pair.run(1440, 2 * 1440)
  expect pair.sent.is_empty()
  pair.run(2 * 1440, 3 * 1440)
  expect pair.applied == [3, 4]
}

test "a resting node starts on what a held change kept back, when a late answer frees it" {
  var pair = Pair(10_000)
  pair.write(draft(:set, "mast", 50).held_for(600))
  pair.write(draft(:set, "plan", 50).needing("mast", :remote, 1))
  pair.write(draft(:set, "fault", 50, :urgent).needing("mast", :remote, 1))
  pair.run(0, 1)
  expect pair.remote.poll(1) is some(:piece(Piece { number: 1, is_last: true, .. }))

  // The urgent change is rewritten without the mast, which is then held again.
  pair.write(draft(:set, "fault", 50, :urgent), 2)
  pair.run(2, 20)
  expect pair.applied == [4]
  _ = pair.remote.receive(:applied(1), 20)
  expect pair.remote.poll(20) is some(:probe(Probe { number: 2, .. }))
}

fn Pair.started(self) -> List<Size> {
  @remote.outbox.entries.filter((_, entry) => entry.is_started).keys().sorted()
}

test "a piece starts the change whose turn it is, even through a crash, and a probe doesn't" {
  var pair = if each(true, false) { Pair(10_000) } else { Pair.with_lane(10_000) }
  pair.write(draft(:set, "mast", 50))
  pair.write(draft(:set, "fault", 50, :urgent).needing("mast", :remote, 1))
  pair.write(draft(:set, "alarm", 50, :urgent).needing("mast", :remote, 1))
  pair.run(0, 1)
  expect pair.started() == []
  expect pair.remote.poll(1) is some(:piece(Piece { number: 1, .. }))
  pair.remote.restart()
  expect pair.started() == [2]
}

test "a prerequisite that goes in its own turn starts only itself" {
  now = each(0, 2 * 1440)
  var pair = Pair(10_000)
  pair.write(draft(:set, "notes", 2000))
  pair.write(draft(:set, "fault", 50).needing("notes", :remote, 1))
  pair.run(now, now + 3)
  expect pair.started() == [1]
}

test "a replacement is started once a started change is dropped for it" {
  var pair = Pair(10_000)
  pair.write(draft(:set, "notes", 2000))
  pair.write(draft(:set, "stock", 2000))
  pair.run(0, 3)
  pair.write(draft(:set, "notes", 50), 3)
  pair.write(draft(:set, "stock", 50), 3)
  expect pair.started() == [3]
}

// However a change joins or leaves the queue, no other is then kept for a reason that has gone.
fn check_nothing_stale(seed: Size) {
  var rng = random.new(seed)
  var pair = if rng.chance(0.5) { Pair(100_000) } else { Pair.with_lane(100_000) }
  for now in 0..60 {
    queued = pair.remote.outbox.entries.keys()
    if rng.chance(0.5) {
      urgency: Urgency = if rng.chance(0.4) { :urgent } else { :routine }
      var change = draft(:set, "{rng.below(4)}", rng.below(300), urgency)
      for number, entry in pair.remote.outbox.entries {
        if rng.chance(0.25) { change = change.needing(entry.record, :remote, number) }
      }

      pair.write(change, now)
    } else if rng.chance(0.8) {
      pair.run(now, now + 1)
    } else {
      _ = pair.remote.poll(now)  // The frame is lost.
    }

    var outbox = copy pair.remote.outbox
    if outbox.entries.keys() != queued { expect outbox.drop_replaced() == [] }
  }
}

test "no change is kept for a reason that has gone" { check_nothing_stale(each(0..500)) }

test "no change is kept for a reason that has gone, in runs that are new" (seed: u32) {
  check_nothing_stale(seed)
}

test "an answer is a time to look for drops if it says that a queued change was applied" {
  var pair = Pair(10_000)
  pair.write(draft(:set, "stock", 50))
  pair.run(0, 2)
  pair.write(draft(:set, "photo", 1000), 2)
  pair.write(draft(:set, "fault", 500, :urgent), 2)
  pair.write(draft(:set, "fault", 50).needing("photo", :remote, 2), 2)
  pair.write(draft(:set, "mast", 50), 2)

  // So little of the photo is now left that the urgent change could be dropped.
  expect pair.remote.receive(:progress(2, 900), 3).drops == []
  expect pair.remote.receive(:applied(1), 3).drops == []
  expect pair.remote.receive(:applied(5), 3).drops == [Drop { dropped: 3, heir: 4 }]
}
