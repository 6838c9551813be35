// Runs random scenarios, and judges what happens by the rules in NOTES.md. The audit works out
// from the scenario and the events alone what each end should know and show.
import random
import ./budget { Shares }
import ./change { ChangeId, Kind, Side }
import ./frame { Frame, Piece }
import ./link { Conditions }
import ./node { Policy }
import ./audit_ledger { Ledger, crumbs }
import ./scenario { Action, Cue, Edit, Scenario }
import ./simulation { Event, Simulation, body_of }

// A few days in which both ends edit the same few records, while everything goes wrong.
fn rough_scenario(seed: Size) -> Scenario {
  var rng = random.new(seed), edits = List<Edit>(), timeline = List<Cue>(), at = 0
  for _ in 0..40 {
    at += rng.below(if rng.chance(0.5) { 5 } else { 400 })
    side: Side = if rng.chance(0.6) { :remote } else { :hq }
    action: Action = match rng.below(10) {
      0 => :outage(rng.below(900))
      1 => :crash(side, rng.below(200))
      else => {
        edits.push(random_edit(edit rng, side, edits.size))
        :write(edits.size - 1)
      }
    }

    timeline.push(Cue { at, action })
  }

  delay = 1 + rng.below(4)
  Scenario {
    seed,
    allowances: [400 + rng.below(2000), 400 + rng.below(2000)],
    policy: Policy {
      shares: Shares { old_work: rng.below(50), acks: 5 + rng.below(20), standby: rng.below(101) },
      old_after_days: 1 + rng.below(if rng.chance(0.25) { 5 } else { 2 }),
      frame_size: 32 + rng.below(300),
      timeout: 2 + rng.below(3 * delay),  // This is often too short, so that answers come late.
    },
    conditions: Conditions { loss: rng.below(30), repeats: rng.below(60), delay },
    crashes: rng.below(8),
    edits,
    timeline,
  }
}

fn random_edit(edit rng: random.Rng, side: Side, position: Size) -> Edit {
  most_needs = if rng.chance(0.25) { 6 } else { 2 }
  need_count = if position > 0 and rng.chance(0.4) { 1 + rng.below(most_needs) } else { 0 }
  Edit {
    name: "{position}",
    side,
    kind: if rng.chance(0.5) { :set } else { :add },
    record: "record-{rng.below(4)}",
    size: rng.below(if rng.chance(0.2) { 2000 } else { 200 }),
    urgency: if rng.chance(0.25) { :urgent } else { :routine },
    needs: List.filled_by(need_count, _ => rng.below(position)),
  }
}

// The same, with days of urgent work at the remote end on top, so that routine work grows old.
fn flooded_scenario(seed: Size) -> Scenario {
  var scenario = rough_scenario(seed), rng = random.stream(seed, 2)
  for day in 0..6 {
    if rng.chance(0.3) { continue }
    position = scenario.edits.size
    scenario.edits.push(Edit {
      name: "{position}",
      side: :remote,
      kind: :set,
      record: "flood-{day}",
      size: rng.below(2 * scenario.allowances[0]),
      urgency: :urgent,
      needs: [],
    })

    scenario.timeline.push(Cue { at: day * 1440 + rng.below(1440), action: :write(position) })
  }

  scenario.timeline.sort_by(cue => cue.at)
  scenario
}

// Headquarters can pay for few answers, so urgent work may use them up before old work has a turn.
fn starved_scenario(seed: Size) -> Scenario {
  var scenario = flooded_scenario(seed)
  scenario.allowances[1] = 40 + seed % 40
  scenario.policy.frame_size = max(scenario.policy.frame_size, 100)
  for edit planned in scenario.edits { planned.side = :remote }
  scenario
}

// Nothing fails, and there are answers enough, so only the rules can hold old work back.
fn calm_scenario(seed: Size) -> Scenario {
  var scenario = flooded_scenario(seed)
  scenario.timeline.retain(cue => cue.action is :write(_))
  scenario.conditions = Conditions {}
  scenario.crashes = 0
  scenario.allowances[1] = 100_000
  scenario.policy.timeout = 4
  scenario
}

// The same scenario with an express lane, and with many of its changes short enough for that.
// Nothing express is over 127 bytes, so that the ledger knows how long its headers are.
fn with_lane(take scenario: Scenario) -> Scenario {
  var laned = scenario, rng = random.stream(laned.seed, 3)
  edit shares = laned.policy.shares
  shares = Shares { ..shares, express: 1 + rng.below(25), express_until: rng.below(1440) }
  laned.policy.express_size = 40 + rng.below(88)
  for edit planned in laned.edits {
    if planned.size < 200 { planned.size /= 3 }
  }

  laned
}

// The same scenario with holds on half of its routine changes, some long enough to grow old in.
fn with_holds(take scenario: Scenario) -> Scenario {
  var held = scenario, rng = random.stream(held.seed, 4)
  for edit planned in held.edits {
    if planned.urgency is :routine and rng.chance(0.5) {
      planned.hold = rng.below(if rng.chance(0.25) { 10 * 1440 } else { 600 })
    }
  }

  held
}

data Audit {
  edits: List<Edit>,
  ledgers: [Ledger; 2],                      // by Side
  made: [List<Size>; 2] = [[], []],          // by Side, in order
  applied: [Set<Size>; 2] = [Set(), Set()],  // by Side
  replaces: Map<Size, Set<Size>> = Map(),    // what each edit that was made wipes out
  needs: Map<Size, List<Size>> = Map(),      // what it needed when it was made
  heirs: Map<Size, Size> = Map(),            // what each edit that was dropped was dropped for
  delivered: Set<Size> = Set(),
  urgent: Set<Size> = Set(),  // those that were marked urgent, or replaced one that was
}

// Whether the edit has taken effect at that end, or has been replaced there.
fn Audit.knows(self, side: Side, position: Size) -> Bool {
  @applied[Int(side)].any(other => other == position or @replaces[other].has(position))
}

// A change that was dropped will never arrive, so the one that it was dropped for stands for it.
fn Audit.survivor(self, position: Size) -> Size {
  if @heirs.get(position) is some(heir) { @survivor(heir) } else { position }
}

fn Audit.note_made(edit self, position: Size) {
  made = @edits[position]
  own = Int(made.side)
  expect made.needs.all(need => @knows(made.side, need))

  var needs = made.needs.map(need => @survivor(need))
  previous = @made[own].last_where(other => @edits[other].record == made.record)
  if made.kind is :add and previous is some(earlier) { needs.push(earlier) }
  @needs[position] = needs

  var wiped = Set<Size>()
  for other, each in @edits {
    if made.kind is :set and each.record == made.record and @knows(made.side, other) {
      wiped.add(other)
    }
  }

  @replaces[position] = wiped
  @made[own].push(position)
  @applied[own].add(position)
  if made.urgency is :urgent { @urgent.add(position) }
}

fn Audit.depends_on(self, position: Size, other: Size) -> Bool {
  position == other or @needs[position].any(need => @depends_on(need, other))
}

fn Audit.check_piece(self, from: Side, piece: Piece) {
  position = @made[Int(from)][piece.number - 1]
  expect not @heirs.has(position)
  expect @needs[position].all(
    need => @applied[Int(from.other())].has(need) or @edits[need].side != from
  )
  if piece.is_urgent {
    expect @urgent.any(goal => not @heirs.has(goal) and @depends_on(goal, position))
  }
}

fn Audit.is_urgent_work(self, position: Size, queue: [Size]) -> Bool {
  queue.any(goal => @urgent.has(goal) and @depends_on(goal, position))
}

// Whether dropping this change could have made more bytes urgent. The model in outbox.tests counts
// them exactly. Here all the changes to a record have headers of the same size.
fn Audit.may_cost_more(self, position: Size, heir: Size) -> Bool {
  @urgent.has(position)
    and (@edits[heir].size > @edits[position].size or not @needs[heir].is_empty())
}

// Whether the change is express, and may have been kept because a replacement wouldn't have been.
fn Audit.may_be_kept_in_lane(self, position: Size, queue: [Size]) -> Bool {
  ledger = @ledgers[@author(position)]
  ledger.is_express(position) and queue.any(heir => {
    @replaces[heir].has(position)
      and (not @needs[heir].is_empty() or not ledger.lane_takes(@bytes_of(heir)))
  })
}

// Whether the change is started, and may have been kept because a replacement had more to go.
fn Audit.may_have_head_start(self, position: Size, queue: [Size]) -> Bool {
  @ledgers[@author(position)].is_started(position) and queue.any(heir => {
    work = queue.filter(each => @depends_on(heir, each))
    @replaces[heir].has(position) and work.sum(each => @bytes_of(each)) > @bytes_of(position)
  })
}

// With so few changes, each of a header's four numbers is one byte.
fn Audit.bytes_of(self, position: Size) -> Size {
  4 + @edits[position].record.size + @edits[position].size
}

// No bytes go on a replaced change that nothing needs, except to finish one that's under way or
// has a head start, to keep it in the lane, or to keep routine bytes from becoming urgent. And when
// its replacement goes ahead as urgent work, it has to be gone, or it would be sent in vain.
fn Audit.check_waste(self, from: Side, piece: Piece) {
  position = @made[Int(from)][piece.number - 1]
  queue = @made[Int(from)].filter(each => not @heirs.has(each) and not @delivered.has(each))
  unneeded = queue.filter(each => queue.all(other => not @needs[other].has(each)))
  if piece.offset == 0
      and unneeded.has(position)
      and not @may_be_kept_in_lane(position, queue)
      and not @may_have_head_start(position, queue) {
    latest = queue.last_where(heir => @replaces[heir].has(position))
    if latest is some(heir) { expect @may_cost_more(position, heir) }
    expect queue.all(heir => not (@replaces[heir].has(position) and @is_urgent_work(heir, queue)))
  }

  if piece.is_urgent {
    expect unneeded.all(each => @urgent.has(each) or not @replaces[position].has(each))
  }
}

fn Audit.check(edit self, event: Event) {
  match event {
    :wrote(position) => @note_made(position)
    :dropped(position, heir) => {
      expect @replaces[heir].has(position) and not @heirs.has(heir)
      @heirs[position] = heir
      if @urgent.has(position) { @urgent.add(heir) }
    }
    :arrived(position) => {
      side = @edits[position].side.other()
      expect not @applied[Int(side)].has(position)
      expect @edits[position].needs.all(need => @knows(side, need))
      @applied[Int(side)].add(position)
    }
    :delivered(position) => {
      expect @applied[Int(@edits[position].side.other())].has(position)
      @delivered.add(position)
    }
    :sent(from, :piece(piece)) => {
      @check_piece(from, piece)
      @check_waste(from, piece)
    }
    :sent(_, _) | :lost_in_crash(_, _) | :postponed(_) | :outage(_) | :crashed(_, _) => {}
  }
}

// Work goes in order: a frame is for the longest-waiting change of its urgency, or what that needs.
fn Audit.check_order(self, from: Side, frame: Frame) {
  (number, is_urgent) = match frame {
    :piece(piece) => (piece.number, piece.is_urgent)
    :probe(probe) => (probe.number, probe.is_urgent)
    :progress(_, _) | :applied(_) => return
  }

  if @ledgers[Int(from)].is_in_lane(frame) { return }  // The ledger checks the lane's own order.
  firsts = @ledgers[Int(from)].firsts(if is_urgent { :urgent } else { :routine })
  expect firsts.any(goal => @depends_on(goal, @made[Int(from)][number - 1]))
}

fn Audit.author(self, position: Size) -> Int { Int(@edits[position].side) }

fn Audit.check_priorities(edit self, now: Int, event: Event) {
  for edit ledger in @ledgers { ledger.advance(now) }
  match event {
    :wrote(position) => {
      bytes = @bytes_of(position)
      @ledgers[@author(position)].note_made(
        position,
        @edits[position].urgency,
        @edits[position].hold,
        bytes,
        @needs[position],
      )
    }
    :dropped(position, heir) => @ledgers[@author(position)].note_dropped(position, heir)
    :delivered(position) => @ledgers[@author(position)].note_delivered(position)
    :crashed(side, length) => @ledgers[Int(side)].note_down_until(now + length)
    :sent(from, frame) | :lost_in_crash(from, frame) => {
      @check_order(from, frame)
      @ledgers[Int(from)].note_paid(frame)
    }
    :postponed(_) | :arrived(_) | :outage(_) => {}
  }
}

// Each end shows exactly the edits that nobody has knowingly replaced, with the right bytes.
fn Audit.check_records(self, simulation: Simulation, side: Side) {
  var shown = Set<Size>()
  records = simulation.node(side).records
  for name in records.names() {
    for part in records.parts(name) {
      position = simulation.position_of(part.id)
      expect @edits[position].record == name and not shown.has(position)
      expect part.body == body_of(position, @edits[position].size)
      shown.add(position)
    }
  }

  for position in 0..@edits.size {
    expect shown.has(position) == @replaces.all((_, wiped) => not wiped.has(position))
  }
}

fn is_finished(simulation: Simulation) -> Bool {
  Side.all.all(side => simulation.node(side).outbox.entries.is_empty())
    and simulation.scenario.timeline.all(cue => {
      if cue.action is :write(position) { simulation.was_made(position) } else { true }
    })
}

// Runs the scenario until nothing is left to sync.
fn audit(scenario: Scenario) -> Audit {
  ledgers = [
    Ledger(scenario.allowances[0], scenario.policy),
    Ledger(scenario.allowances[1], scenario.policy),
  ]
  var simulation = Simulation(scenario), checked = Audit { edits: scenario.edits, ledgers }
  while not is_finished(simulation) {
    day = simulation.run_day()
    expect day.number < 200
    for (now, event) in day.events {
      checked.check(event)
      checked.check_priorities(now, event)
    }

    for side in Side.all {
      spent = simulation.node(side).budget.spent_on(day.number).total()
      expect day.traffic[Int(side)].bytes <= spent <= scenario.allowances[Int(side)]
      if scenario.crashes == 0 { expect day.traffic[Int(side)].bytes == spent }

      edit ledger = checked.ledgers[Int(side)]
      ledger.advance(day.number * 1440 - 1)
      expect ledger.spent == simulation.node(side).budget.spent_on(day.number)
      started = simulation.node(side).outbox.entries.filter((_, entry) => entry.is_started)
      expect ledger.started_numbers() == started.keys().sorted()
      ledger.end_day()
    }
  }

  for side in Side.all { checked.check_records(simulation, side) }
  expect simulation.node(:remote).records == simulation.node(:hq).records
  checked
}

test "the rules hold whatever goes wrong, and everything gets across in the end" {
  _ = audit(rough_scenario(each(0..300)))
}

test "the rules hold in scenarios that haven't been tried before" (seed: u32) {
  _ = audit(rough_scenario(seed))
}

test "the random scenarios do drop changes" {
  expect [0, 1, 2, 3, 4].sum(seed => audit(rough_scenario(seed)).heirs.size) > 10
}

test "the rules hold under a flood of urgent work" { _ = audit(flooded_scenario(each(0..100))) }

test "the rules hold when answers are scarce" { _ = audit(starved_scenario(each(0..100))) }

test "a flood that once stalled on old work's unanswered probes gets across" {
  _ = audit(starved_scenario(3_280_339_845))
}

test "the rules hold in floods that haven't been tried before" (seed: u32, is_starved: Bool) {
  _ = audit(if is_starved { starved_scenario(seed) } else { flooded_scenario(seed) })
}

test "on a sound link, old work spends its share every day, whatever urgent work there is" {
  tally = audit(calm_scenario(each(0..100))).ledgers[0].tally
  expect tally.shortfalls.all(left => left <= crumbs)
}

test "the floods do set urgent work against old work" {
  seeds = [0, 1, 2, 3, 4]
  calm = seeds.map(seed => audit(calm_scenario(seed)).ledgers[0].tally)
  expect calm.sum(tally => tally.urgent_went_first) > 50
  expect calm.sum(tally => tally.share_was_kept) > 10
    and calm.sum(tally => tally.shortfalls.size) > 10
  turns = List.filled_by(25, seed => audit(starved_scenario(seed)).ledgers[0].tally.turns)
  expect turns.sum() > 20
}

test "the rules hold with an express lane" { _ = audit(with_lane(rough_scenario(each(0..200)))) }

test "the rules hold with an express lane in a flood, even when answers are scarce" {
  seed = each(0..100)
  _ = audit(
    with_lane(if each(true, false) { starved_scenario(seed) } else { flooded_scenario(seed) })
  )
}

test "the rules hold in lanes that haven't been tried before" (seed: u32, is_flooded: Bool) {
  _ = audit(with_lane(if is_flooded { flooded_scenario(seed) } else { rough_scenario(seed) }))
}

test "on a sound link, old work spends its share every day, whatever express work there is" {
  tally = audit(with_lane(calm_scenario(each(0..100)))).ledgers[0].tally
  expect tally.shortfalls.all(left => left <= crumbs)
}

test "in the floods, express work does pass urgent work, and does use up its share" {
  tallies = List.filled_by(20, seed => audit(with_lane(flooded_scenario(seed))).ledgers[0].tally)
  expect tallies.sum(tally => tally.express_went_first) > 50
  expect tallies.sum(tally => tally.lane_was_full) > 50
}

test "the rules hold with holds, and every held change or its replacement gets across" {
  scenario = with_holds(rough_scenario(each(0..100)))
  _ = audit(if each(true, false) { with_lane(scenario) } else { scenario })
}

test "the rules hold with holds that haven't been tried before" (
  seed: u32,
  is_flooded: Bool,
  has_lane: Bool,
) {
  scenario = with_holds(if is_flooded { flooded_scenario(seed) } else { rough_scenario(seed) })
  _ = audit(if has_lane { with_lane(scenario) } else { scenario })
}

test "on a sound link, old work spends its share every day, whatever holds there are" {
  tally = audit(with_holds(calm_scenario(each(0..100)))).ledgers[0].tally
  expect tally.shortfalls.all(left => left <= crumbs)
}

test "in the random scenarios, holds do get passed, and ignored by urgent work and old work" {
  tallies = List.filled_by(20, seed => audit(with_holds(rough_scenario(seed))).ledgers[0].tally)
  expect tallies.sum(tally => tally.hold_was_passed) > 20
  expect tallies.sum(tally => tally.urgent_ignored_hold) > 20
  expect tallies.sum(tally => tally.old_ignored_hold) > 20
}
