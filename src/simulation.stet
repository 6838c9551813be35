// Runs both nodes over the simulated link, a minute at a time. An edit is known here by its
// position in the scenario.
import random
import ./change { ChangeId, Side }
import ./clock { Minute, minutes_per_day }
import ./frame { Frame }
import ./link { Link, Packet }
import ./node { Draft, Node, Prerequisite }
import ./outbox { Drop }
import ./scenario { Action, Scenario }

pub type Event =
  | wrote(position: Size)
  | postponed(position: Size)
  | dropped(position: Size, heir: Size)
  | arrived(position: Size)
  | sent(from: Side, frame: Frame)
  | lost_in_crash(from: Side, frame: Frame)  // It was paid for, but never left.
  | delivered(position: Size)                // Its author heard that it was applied, perhaps again.
  | outage(length: Minute)
  | crashed(side: Side, length: Minute)

// What a node put on the link in a day, as measured there and not by the node.
pub data Traffic { bytes: Int = 0, retries: Int = 0, probes: Int = 0 }

pub data Day {
  number: Int,
  events: List<(Minute, Event)> = [],
  traffic: [Traffic; 2] = [Traffic {}, Traffic {}],  // by Side
}

// The machine that a node runs on.
data Host {
  node: Node,
  down_until: Minute = 0,

  // The edits that are due but haven't been made, and whether any of them may be possible now.
  waiting: List<Size> = [],
  has_news: Bool = false,

  // How far into each of its changes the node has ever sent.
  furthest_sent: Map<Size, Size> = Map(),
}

pub type Simulation {
  pub readonly scenario: Scenario,
  hosts: [Host; 2],
  link: Link,
  crash_rng: random.Rng,
  next_cue: Size = 0,
  ids: Map<Size, ChangeId> = Map(),
  positions: Map<ChangeId, Size> = Map(),
  today: Day = Day { number: 1 },
}

const reboot_minutes = 5

pub fn Simulation.new(take scenario: Scenario) -> Simulation {
  hosts = [host_for(scenario, :remote), host_for(scenario, :hq)]
  link = Link(scenario.conditions, random.stream(scenario.seed, 0))
  crash_rng = random.stream(scenario.seed, 1)
  Simulation { scenario, hosts, link, crash_rng }
}

fn host_for(scenario: Scenario, side: Side) -> Host {
  Host { node: Node(side, scenario.allowances[Int(side)], scenario.policy) }
}

pub fn Simulation.node(self, side: Side) -> read Node { @hosts[Int(side)].node }

pub fn Simulation.position_of(self, id: ChangeId) -> Size { @positions[id] }

pub fn Simulation.was_made(self, position: Size) -> Bool { @ids.has(position) }

// A scenario only gives sizes, so each edit gets bytes of its own.
pub fn body_of(position: Size, size: Size) -> List<u8> {
  var rng = random.new(position)
  rng.bytes(size)
}

pub fn Simulation.run_day(edit self) -> Day {
  start = (@today.number - 1) * minutes_per_day
  for now in start..start + minutes_per_day { @run_minute(now) }
  tomorrow = Day { number: @today.number + 1 }
  replace(edit @today, tomorrow)
}

fn Simulation.run_minute(edit self, now: Minute) {
  var due = List<Size>()
  while @scenario.timeline.get(@next_cue) is some(cue) and cue.at == now {
    if cue.action is :write(position) { due.push(position) }
    @start(cue.action, now)
    @next_cue += 1
  }

  for packet in @link.arrivals(now) { @deliver(packet, now) }
  for side in Side.all {
    if not @is_up(side, now) { continue }
    if @hosts[Int(side)].has_news { @make_edits(side, now) }
    if @hosts[Int(side)].node.poll(now) is some(frame) { @transmit(side, frame, now) }
  }

  for position in due {
    if not @was_made(position) { @log(now, :postponed(position)) }
  }
}

fn Simulation.log(edit self, now: Minute, take event: Event) { @today.events.push((now, event)) }

fn Simulation.is_up(self, side: Side, now: Minute) -> Bool { now >= @hosts[Int(side)].down_until }

fn Simulation.start(edit self, action: Action, now: Minute) {
  match action {
    :write(position) => {
      edit host = @hosts[Int(@scenario.edits[position].side)]
      host.waiting.push(position)
      host.has_news = true
    }
    :outage(length) => {
      @link.go_down_until(now + length)
      @log(now, :outage(length))
    }
    :crash(side, length) => @crash(side, length, now)
  }
}

fn Simulation.crash(edit self, side: Side, length: Minute, now: Minute) {
  edit host = @hosts[Int(side)]
  host.node.restart()
  host.down_until = max(host.down_until, now + length)
  @log(now, :crashed(side, length))
}

// An edit waits until its author can see its prerequisites, and so do the author's later edits of
// the same record.
fn Simulation.make_edits(edit self, side: Side, now: Minute) {
  var still_waiting = List<Size>(), blocked = Set<Text>()
  for position in replace(edit @hosts[Int(side)].waiting, []) {
    record = @scenario.edits[position].record
    if blocked.has(record) or not @try_edit(position, now) {
      blocked.add(record)
      still_waiting.push(position)
    }
  }

  @hosts[Int(side)].waiting = still_waiting
  @hosts[Int(side)].has_news = false
}

fn Simulation.try_edit(edit self, position: Size, now: Minute) -> Bool {
  planned = @scenario.edits[position]
  var needs = List<Prerequisite>()
  for need in planned.needs {
    id = @ids.get(need) else return false
    needs.push(Prerequisite { record: @scenario.edits[need].record, id })
  }

  edit node = @hosts[Int(planned.side)].node
  if not node.can_see(needs) { return false }
  body = body_of(position, planned.size)
  draft = Draft {
    record: planned.record,
    kind: planned.kind,
    body,
    urgency: planned.urgency,
    needs,
    hold: planned.hold,
  }

  written = node.write(draft, now) else panic("the node can see the prerequisites")

  @ids[position] = written.id
  @positions[written.id] = position
  @log(now, :wrote(position))
  @log_drops(planned.side, written.drops, now)
  true
}

fn Simulation.log_drops(edit self, author: Side, drops: [Drop], now: Minute) {
  for each in drops {
    dropped = @position_of(ChangeId { author, number: each.dropped })
    @log(now, :dropped(dropped, @position_of(ChangeId { author, number: each.heir })))
  }
}

fn Simulation.deliver(edit self, packet: Packet, now: Minute) {
  if not @is_up(packet.to, now) { return }

  frame = Frame.decode(packet.bytes) else panic("the link doesn't damage frames")
  edit host = @hosts[Int(packet.to)]
  received = host.node.receive(frame, now) catch _ { panic("a change was reassembled wrongly") }
  if received.applied is some(id) {
    host.has_news = true
    @log(now, :arrived(@position_of(id)))
  }

  if frame is :applied(number) {
    @log(now, :delivered(@position_of(ChangeId { author: packet.to, number })))
  }

  @log_drops(packet.to, received.drops, now)
  if received.reply is some(reply) { @transmit(packet.to, reply, now) }
}

// The node has saved its state and paid for the frame, so this is the worst moment for a crash.
fn Simulation.transmit(edit self, from: Side, frame: Frame, now: Minute) {
  if @crash_rng.below(100) < @scenario.crashes {
    @log(now, :lost_in_crash(from, frame))
    return @crash(from, reboot_minutes, now)
  }

  bytes = frame.encode()
  edit traffic = @today.traffic[Int(from)]
  traffic.bytes += bytes.size
  if frame is :probe(_) { traffic.probes += bytes.size }
  if frame is :piece(piece) {
    edit furthest = @hosts[Int(from)].furthest_sent.get_or_insert(piece.number, 0)
    if piece.offset < furthest { traffic.retries += bytes.size }
    furthest = max(furthest, piece.offset + piece.data.size)
  }

  @link.transmit(Packet { to: from.other(), bytes }, now)
  @log(now, :sent(from, frame))
}
