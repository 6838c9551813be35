import random

fn Outbox.queue(
  edit self,
  kind: Kind,
  record: Str,
  urgency: Urgency = :routine,
  needs: [Size] = [],
  now: Minute = 0,
  size: Size = 10,
  hold: Minute = 0,
) {
  change = Change { record, kind, revision: 1, seen: 0, body: List.filled(size, u8(0)) }
  _ = @add(change, needs, urgency, now, hold)
}

fn Outbox.turn_of(self, goal: Size) -> Turn { Turn { goal, step: @first_step(goal) } }

// Sends a piece in this change's turn.
fn Outbox.send(edit self, goal: Size) { @note_piece_sent(@turn_of(goal)) }

// Delivers all the work of this urgency, and returns the order that it went in.
fn Outbox.drain(edit self, urgency: Urgency) -> List<Size> {
  var order = List<Size>()
  while @next(urgency) is some(turn) {
    order.push(turn.step)
    @note_delivered(turn.step)
  }

  order
}

test "an urgent change takes along its prerequisites, and theirs, and nothing else" {
  var outbox = Outbox()
  outbox.queue(:set, "stock")
  outbox.queue(:set, "site")
  outbox.queue(:set, "mast", needs: [2])
  outbox.queue(:set, "hours", needs: [3])
  outbox.queue(:set, "fault", :urgent, needs: [3])
  expect outbox.urgent_work() == Set.of([2, 3, 5])
  expect outbox.drain(:urgent) == [2, 3, 5]
  expect outbox.drain(:routine) == [1, 4]
}

test "an urgent change doesn't wait for a later one's prerequisites" {
  var outbox = Outbox()
  outbox.queue(:set, "photo")
  outbox.queue(:set, "fire", :urgent)
  outbox.queue(:set, "fault", :urgent, needs: [1])
  expect outbox.drain(:urgent) == [2, 1, 3]
}

test "only routine work grows old, and only at midnight" {
  var outbox = Outbox()
  outbox.queue(:set, "fault", :urgent)
  outbox.queue(:set, "stock", now: 2 * 1440 - 1)
  expect not outbox.has_old_work(3 * 1440 - 1, 2)
  expect outbox.has_old_work(3 * 1440, 2)
}

test "late or impossible news doesn't move a change's progress" {
  var outbox = Outbox()
  outbox.queue(:set, "photo", size: 100)
  outbox.note_progress(1, 60)
  outbox.note_progress(1, 30)
  outbox.note_progress(1, 500)
  outbox.note_progress(2, 70)
  outbox.note_delivered(2)
  expect outbox.entries[1].progress == 60 and outbox.delivered.is_empty()
}

test "the urgent work that's listed is the urgent work that's sent" (
  changes: List<(Urgency, List<u8>)>,
) {
  var outbox = Outbox()
  for count, (urgency, picks) in changes {
    needs: List<Size> = if count == 0 { [] } else { picks.map(pick => pick % count + 1) }
    outbox.queue(:add, "log", urgency, needs)
  }

  listed = outbox.urgent_work()
  expect Set.of(outbox.drain(:urgent)) == listed
}

fn Outbox.drop(edit self) -> List<Size> { @drop_replaced().map(each => each.dropped).sorted() }

test "a set drops the earlier changes to its record, and no others" {
  var outbox = Outbox()
  outbox.queue(:set, "mast")
  outbox.queue(:add, "mast", needs: [1])
  outbox.queue(:set, "stock", now: 1)
  expect outbox.drop() == []
  outbox.queue(:set, "mast", now: 2)
  outbox.queue(:add, "mast", needs: [4], now: 3)
  expect outbox.drop() == [1, 2]
  expect outbox.drain(:routine) == [4, 3, 5]
}

test "a replaced change is kept for as long as another one needs it" {
  var outbox = Outbox()
  outbox.queue(:set, "mast")
  outbox.queue(:set, "fault", needs: [1])
  outbox.queue(:set, "mast")
  expect outbox.drop() == []
  outbox.queue(:set, "fault")
  expect outbox.drop() == [1, 2]
}

test "an heir takes over urgency and age, but not prerequisites" {
  var outbox = Outbox()
  outbox.queue(:set, "photo")
  outbox.queue(:set, "fault", :urgent, needs: [1], now: 5)
  outbox.queue(:set, "fault", now: 90)
  expect outbox.drop() == [2]
  expect outbox.entries[3].since == 5 and outbox.urgent_work() == Set.of([3])
}

test "a half-sent change gives way only to a shorter or a more urgent one" {
  (size, urgency, dropped) =
    each((100, Urgency.routine, 0), (30, Urgency.routine, 1), (100, Urgency.urgent, 1))
  var outbox = Outbox()
  outbox.queue(:set, "photo", size: 100)
  outbox.note_progress(1, 60)
  outbox.queue(:set, "photo", urgency, size: size)
  expect outbox.drop().size == dropped
}

test "a kept change's replacement takes over nothing, and a shorter one later drops them both" {
  var outbox = Outbox()
  outbox.queue(:set, "fault", :urgent, size: 80)
  outbox.queue(:set, "fault", now: 90, size: 81)
  expect outbox.drop() == []
  expect outbox.entries[2].since == 90 and outbox.urgent_work() == Set.of([1])
  outbox.queue(:set, "fault", now: 95, size: 80)
  expect outbox.drop() == [1, 2]
  expect outbox.entries[3].since == 0 and outbox.urgent_work() == Set.of([3])
}

test "only what's left of a prerequisite counts, and only once" {
  (progress, dropped) = each((89, 0), (90, 1))
  var outbox = Outbox()
  outbox.queue(:set, "photo", size: 100)
  outbox.note_progress(1, progress)
  outbox.queue(:set, "notes", needs: [1])
  outbox.queue(:set, "fault", :urgent, size: 48)
  outbox.queue(:set, "fault", needs: [1, 2])
  expect outbox.drop().size == dropped
}

test "urgent changes are judged one at a time, though together they outweigh their replacement" {
  var outbox = Outbox()
  outbox.queue(:set, "fault", :urgent, size: 80)
  outbox.queue(:add, "fault", :urgent, needs: [1], size: 80)
  outbox.queue(:set, "fault", size: 100)
  expect outbox.drop() == []
}

fn Outbox.drop_in_order(edit self) -> List<Size> { @drop_replaced().map(each => each.dropped) }

test "the last change takes a delivered one's place in the order of drops" {
  var outbox = Outbox()
  for record in ["stock", "a", "b", "c"] { outbox.queue(:set, record) }
  outbox.note_delivered(1)
  for record in ["a", "b", "c"] { outbox.queue(:set, record) }
  expect outbox.drop_in_order() == [4, 2, 3]
}

test "the last change takes a dropped one's place in the order of drops" {
  var outbox = Outbox()
  for record in ["a", "b", "c", "c", "b", "a", "d", "d"] { outbox.queue(:set, record) }
  expect outbox.drop_in_order() == [1, 2, 7, 3]
}

fn Outbox.verdict_on(self, number: Size) -> Verdict {
  var known_loans: Loans? = none
  latest = @latest_sets(_ => true)[@entries[number].record]
  @judge(number, @entries[number], latest, @all_needs(), edit known_loans)
}

test "a change that's kept for what needs it, or for its urgency, says so" {
  var outbox = Outbox(300)
  outbox.queue(:set, "fault", :urgent, size: 100)
  outbox.queue(:set, "fault", size: 100)
  expect outbox.verdict_on(1) == :drop_for(2)
  outbox.queue(:set, "fault", size: 101)
  expect outbox.verdict_on(1) == :keep(:adds_urgent_bytes)
  outbox.queue(:set, "fault", :urgent, size: 500)
  expect outbox.verdict_on(1) == :keep(:leaves_lane)
  outbox.queue(:set, "fault", needs: [1])
  expect outbox.verdict_on(1) == :keep(:needed)
}

test "a change that's kept because it's under way says how" {
  var outbox = Outbox()
  outbox.queue(:set, "notes", size: 100)
  outbox.queue(:set, "notes", size: 101)
  outbox.send(1)
  expect outbox.verdict_on(1) == :keep(:unanswered_piece)
  outbox.note_progress(1, 0)
  expect outbox.verdict_on(1) == :keep(:head_start)
  outbox.note_progress(1, 50)
  expect outbox.verdict_on(1) == :keep(:nearly_sent)
}

// A slow model of the queue, which judges a drop by making it and counting the urgent bytes again.
data Model { queue: Map<Size, Entry>, express_size: Int? }

fn Model.depends_on(self, number: Size, other: Size) -> Bool {
  number == other or @queue[number].needs.any(need => @queue.has(need) and @depends_on(need, other))
}

fn Model.is_express(self, number: Size) -> Bool {
  work = @queue.filter((other, _) => @depends_on(number, other)).values()
  @queue[number].urgency is :urgent
    and @express_size is some(most)
    and work.sum(entry => entry.payload.size) <= most
}

fn Model.would_leave_lane(self, number: Size, heir: Size) -> Bool {
  @is_express(number) and not @after_drop(number, heir).is_express(heir)
}

fn Model.is_urgent_work(self, number: Size) -> Bool {
  @queue[number].urgency is :urgent
    or @queue.any((other, entry) => entry.needs.has(number) and @is_urgent_work(other))
}

fn Model.urgent_bytes(self) -> Int {
  @queue.filter((number, _) => @is_urgent_work(number)).values().sum(entry => entry.remaining())
}

fn Model.replacements(self, number: Size) -> List<Size> {
  @queue.keys().sorted().filter(later => {
    later > number and @queue[later].kind is :set and @queue[later].record == @queue[number].record
  })
}

fn Model.after_drop(self, number: Size, heir: Size) -> Model {
  var queue = copy @queue
  _ = queue.swap_remove(number)
  queue[heir].since = min(@queue[heir].since, @queue[number].since)
  if @queue[number].urgency is :urgent { queue[heir].urgency = :urgent }
  if @queue[number].is_started { queue[heir].is_started = true }
  setbacks = @queue[number].setbacks + if @is_setback(number, heir) { 1 } else { 0 }
  queue[heir].setbacks = max(@queue[heir].setbacks, setbacks)
  Model { ..self, queue }
}

fn Model.may_drop(self, number: Size, heir: Size) -> Bool {
  @after_drop(number, heir).urgent_bytes() <= @urgent_bytes()
}

fn Model.is_express_work(self, number: Size) -> Bool {
  @queue.any((goal, _) => @is_express(goal) and @depends_on(goal, number))
}

fn Model.gives_way(self, number: Size) -> Bool {
  @replacements(number).any(later => {
    (@queue[number].urgency is :routine and @is_urgent_work(later))
      or (not @is_express(number) and @is_express_work(later))
  })
}

fn Model.to_go(self, number: Size) -> Int {
  @queue.filter((other, _) => @depends_on(number, other)).values().sum(entry => entry.remaining())
}

fn Model.is_setback(self, number: Size, heir: Size) -> Bool {
  var promoted = copy self
  promoted.queue[heir].urgency = :urgent
  is_promotion = match @queue[number].urgency {
    :routine => @queue[heir].urgency is :urgent
    :urgent => promoted.is_express(heir) and not @is_express(number)
  }

  wastes_a_piece = @queue.any((other, entry) => {
    entry.in_doubt and @depends_on(number, other) and not @depends_on(heir, other)
  })

  @queue[number].is_started
    and not is_promotion
    and (@to_go(heir) > @to_go(number) or (@to_go(heir) == @to_go(number) and wastes_a_piece))
}

// Whether nothing needs it, and it has a replacement that it isn't worth finishing for.
fn Model.is_spare(self, number: Size, heir: Size) -> Bool {
  entry = @queue[number]
  is_no_shorter = entry.progress == 0 or entry.remaining() >= @queue[heir].payload.size
  is_ahead = entry.is_started and @to_go(heir) > @to_go(number)
  @queue.all((_, other) => not other.needs.has(number))
    and not (entry.setbacks == 3 and @is_setback(number, heir))
    and ((is_no_shorter and not entry.in_doubt and not is_ahead) or @gives_way(number))
}

// Writes a change, or gets some way with sending one. The sizes are such that there are many ties.
fn Outbox.take_random_step(edit self, edit rng: random.Rng, now: Minute) {
  urgency: Urgency = if rng.chance(0.35) { :urgent } else { :routine }
  if rng.chance(0.3) and @next(urgency) is some(turn) {
    match rng.below(4) {
      0 => @note_piece_sent(turn)
      1 => @note_delivered(turn.step)
      else => @note_progress(turn.step, 5 * rng.below(@entries[turn.step].payload.size / 5))
    }

    return
  }

  needs = @entries.keys().filter(_ => rng.chance(0.1))
  kind: Kind = if rng.chance(0.8) { :set } else { :add }
  record = "{rng.below(5)}"
  size = 5 * rng.below(8) + rng.below(2)
  @queue(kind, record, urgency, needs, now, size, hold: if size % 3 == 0 { size } else { 0 })
}

fn Model.check_lane(self, outbox: Outbox) {
  express = @queue.keys().filter(number => @is_express(number))
  work = @queue.keys().filter(number => express.any(goal => @depends_on(goal, number)))
  expect outbox.express_work() == Set.of(work)
  expect outbox.oldest_express() == express.min_by(number => (@queue[number].since, number))
}

fn Model.check_holds(self, outbox: Outbox, now: Minute) {
  routine = @queue.keys().filter(number => @queue[number].urgency is :routine)
  held = routine.filter(number => now < @queue[number].hold_ends)
  free = routine.filter(number => not held.any(other => @depends_on(number, other)))
  first = free.min_by(number => (@queue[number].since, number))
  expect outbox.next_past_holds(now) == first.map(goal => outbox.turn_of(goal))
  expect outbox.next_hold_end(now) == held.map(number => @queue[number].hold_ends).min()
}

fn check_drops(seed: Size, express_size: ExpressSize? = none) {
  var outbox = Outbox(express_size), rng = random.new(seed)
  for now in 0..40 {
    outbox.take_random_step(edit rng, now)
    var model = Model { queue: outbox.entries, express_size }
    for each in outbox.drop_replaced() {
      expect model.replacements(each.dropped).has(each.heir)
      expect model.may_drop(each.dropped, each.heir) and model.is_spare(each.dropped, each.heir)
      expect not model.would_leave_lane(each.dropped, each.heir)
      model = model.after_drop(each.dropped, each.heir)
    }

    expect outbox.entries == model.queue
    expect outbox.stale.all(number => model.queue.has(number))
    model.check_lane(outbox)
    model.check_holds(outbox, now)
    for number, _ in model.queue {
      replacements = model.replacements(number)
      latest = replacements.last() else continue
      heir = if model.may_drop(number, latest) {
        latest
      } else {
        replacements.last_where(later => model.is_urgent_work(later)) else continue
      }

      expect not model.is_spare(number, heir) or model.would_leave_lane(number, heir)
    }
  }
}

test "a spare change is dropped exactly when that adds no urgent bytes" {
  check_drops(each(0..500))
}

test "drops add no urgent bytes in queues that haven't been tried before" (seed: u32) {
  check_drops(seed)
}

// A record with a one-letter name has a header of 5 bytes.
test "a change is express if it and all that it needs fit, each counted once" {
  express_size = each(99, 100)
  var outbox = Outbox(express_size)
  outbox.queue(:set, "a", size: 35)
  outbox.queue(:set, "b", needs: [1], size: 15)
  outbox.queue(:set, "c", needs: [1], size: 15)
  outbox.queue(:set, "d", :urgent, needs: [2, 3], size: 15)
  outbox.queue(:set, "e")
  work: List<Size> = if express_size == 100 { [1, 2, 3, 4] } else { [] }
  expect outbox.express_work() == Set.of(work)
}

test "a prerequisite counts whole until it's acknowledged, however much is sent" {
  var outbox = Outbox(300)
  outbox.queue(:set, "photo", :urgent, size: 3000)
  outbox.queue(:set, "ticket", :urgent, needs: [1])
  outbox.note_progress(1, 3008)
  expect outbox.express_work().is_empty()
  outbox.note_delivered(1)
  expect outbox.express_work() == Set.of([2])
}

test "with no lane, nothing is express" {
  var outbox = Outbox()
  outbox.queue(:set, "alarm", :urgent, size: 0)
  expect outbox.express_work().is_empty()
}

test "with a lane, a spare change is also kept exactly when its heir wouldn't be express" {
  seed = each(0..500)
  check_drops(seed, 10 + seed % 100)
}

test "the lane follows the model in queues that haven't been tried before" (seed: u32, size: u8) {
  check_drops(seed, Int(size))
}

test "an express change is kept while its shorter replacement needs a long urgent change" {
  var outbox = Outbox(300)
  outbox.queue(:set, "photo", :urgent, size: 3000)
  outbox.queue(:set, "fault", :urgent, size: 80)
  outbox.queue(:set, "fault", each(Urgency.all), needs: [1], size: 20)
  expect outbox.drop() == []
  outbox.note_delivered(1)
  expect outbox.drop() == [2] and outbox.express_work() == Set.of([3])
}

test "an express change isn't dropped for an earlier replacement when the latest is too long" {
  var outbox = Outbox(300)
  for size in [80, 90, 5000] { outbox.queue(:set, "fault", :urgent, size: size) }
  expect outbox.drop() == []
}

test "a change that's under way gives way to an express replacement, unless it's express too" {
  (size, new_size, dropped) = each((292, 80, 1), (291, 80, 0), (292, 292, 0))
  var outbox = Outbox(300)
  outbox.queue(:set, "fault", :urgent, size: size)
  if each(true, false) { outbox.send(1) } else { outbox.note_progress(1, 290) }
  outbox.queue(:set, "fault", :urgent, size: new_size)
  expect outbox.drop().size == dropped
}

test "a routine replacement ends the wait for an answer only once an express change needs it" {
  var outbox = Outbox(300)
  outbox.queue(:set, "fault", :urgent, size: 3000)
  outbox.send(1)
  outbox.queue(:set, "fault")
  outbox.queue(:set, "photo", :urgent, needs: [2], size: 3000)
  expect outbox.drop() == []
  outbox.queue(:set, "alarm", :urgent, needs: [2])
  expect outbox.drop() == [1]
}

test "a started change is kept if its replacement has more to go, with each need counted once" {
  (size, dropped) = each((20, 1), (21, 0))
  var outbox = Outbox()
  outbox.queue(:set, "a", size: 95)
  outbox.queue(:set, "b", needs: [1], size: 10)
  outbox.send(2)
  outbox.note_progress(1, 40)
  outbox.queue(:set, "c", size: 15)
  outbox.queue(:set, "d", needs: [3], size: 25)
  outbox.queue(:set, "b", needs: [3, 4], size: size)
  expect outbox.drop().size == dropped
}

test "a started change gives way to a longer replacement that's urgent, or is lent urgency" {
  var outbox = Outbox()
  outbox.queue(:set, "notes")
  outbox.queue(:set, "fault", needs: [1])
  outbox.send(2)
  is_lent = each(true, false)
  outbox.queue(:set, "fault", if is_lent { :routine } else { :urgent }, size: 500)
  if is_lent { outbox.queue(:set, "alarm", :urgent, needs: [3]) }
  expect outbox.drop() == [2] and outbox.entries[3].is_started
}

test "a started change gives way to an express replacement that has more to go" {
  (size, dropped) = each((291, 1), (292, 0))
  var outbox = Outbox(300)
  outbox.queue(:set, "photo", size: 3000)
  outbox.queue(:set, "fault", :urgent, needs: [1])
  outbox.send(2)
  outbox.note_progress(1, 3000)
  outbox.queue(:set, "fault", :urgent, size: size)
  expect outbox.drop().size == dropped
}

// Rewrites the notes at this size with an urgent ticket that needs them, and returns what's
// dropped.
fn Outbox.rewrite_pair(edit self, size: Size) -> List<Size> {
  @queue(:set, "notes", size: size)
  @queue(:set, "fault", :urgent, needs: [@last_number])
  @drop()
}

test "after three setbacks, a change gives way only to what's no longer, or is urgent itself" {
  var outbox = Outbox()
  outbox.queue(:set, "notes", size: 100)
  outbox.send(1)
  expect [101, 102, 103].map(size => outbox.rewrite_pair(size)) == [[1], [2, 3], [4, 5]]
  expect outbox.rewrite_pair(104) == [7]
  expect outbox.verdict_on(6) == :keep(:fourth_setback)
  if each(true, false) {
    expect outbox.rewrite_pair(103) == [6, 8, 9]
  } else {
    outbox.queue(:set, "notes", :urgent, size: 500)
    expect outbox.drop() == [6]
  }
}

test "a tie is a setback only if it wastes an unanswered piece, and the fourth is refused" {
  is_answered = each(true, false)
  var outbox = Outbox(), dropped = List<Size>()
  _ = outbox.rewrite_pair(100)
  for _ in 0..4 {
    fault = outbox.last_number
    outbox.send(fault)
    if is_answered { outbox.note_progress(fault - 1, 0) }
    dropped.push(outbox.rewrite_pair(100).size)
  }

  expect dropped == [2, 2, 2, if is_answered { 2 } else { 0 }]
}

test "ties don't count as setbacks while the replacement needs the unanswered piece too" {
  var outbox = Outbox()
  outbox.queue(:set, "notes", size: 100)
  outbox.queue(:set, "fault", :urgent, needs: [1])
  for fault in 2..10 {
    outbox.send(fault)
    outbox.queue(:set, "fault", :urgent, needs: [1])
    expect outbox.drop() == [fault]
  }
}
