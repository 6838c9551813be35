// Decides when a node may send. One frame is out at a time, and silence makes the node wait longer
// and longer, so that an outage doesn't use up the allowance. None of this survives a crash.
import random
import ./budget { Allowance }
import ./clock { Minute, minutes_per_day }
import ./frame { Frame }

pub type Timeout = Int where 1 <= it <= 7 * minutes_per_day

// A frame that hasn't been answered. An answer reports at least `count` bytes of that change.
data Awaited { number: Size, count: Size, sent_at: Minute }

pub type Pacer {
  timeout: Timeout,
  longest_wait: Minute,
  wait: Minute = 0,
  due_at: Minute = 0,
  awaited: Awaited? = none,
  answered_at: Minute? = none,
}

const typical_probe_bytes = 6
const half_an_hour = 30

pub fn Pacer.new(timeout: Timeout, allowance: Allowance) -> Pacer {
  // A whole day of silence costs about a tenth of the allowance, at most.
  probes_per_day = max(allowance / 10 / typical_probe_bytes, 1)
  Pacer { timeout, longest_wait: max(minutes_per_day / probes_per_day, max(timeout, half_an_hour)) }
}

pub fn Pacer.is_due(self, now: Minute) -> Bool { now >= @due_at }

// Whether the other end has answered so recently that it's worth risking a piece.
pub fn Pacer.trusts_link(self, now: Minute) -> Bool {
  @answered_at is some(at) and now - at < @timeout
}

// A steady wait could hit the same times every day, and always miss the hours when the link is up
// or the other end can answer. So it's cut short by up to a quarter, which varies with the time.
fn Pacer.longest_wait_at(self, now: Minute) -> Minute {
  var rng = random.new(now)
  max(@longest_wait - rng.below(@longest_wait / 4 + 1), @timeout)
}

pub fn Pacer.note_sent(edit self, number: Size, count: Size, now: Minute) {
  @wait = if @awaited is none { @timeout } else { min(2 * @wait, @longest_wait_at(now)) }
  @awaited = Awaited { number, count, sent_at: now }
  @due_at = now + @wait
}

pub fn Pacer.note_heard(edit self, frame: Frame, now: Minute) {
  awaited = @awaited else return
  is_answer = match frame {
    :progress(number, count) => number == awaited.number and count >= awaited.count
    :applied(number) => number == awaited.number
    :piece(_) | :probe(_) => false
  }

  if is_answer {
    @awaited = none
    @answered_at = now
    @due_at = now
  }
}

// There's nothing that the node can afford to send until then, unless its queue changes.
pub fn Pacer.rest_until(edit self, time: Minute) { @due_at = time }

// There may be something new to send. A wait for an answer still runs its course.
pub fn Pacer.stop_resting(edit self, now: Minute) { @wait_at_most(@wait, now) }

// There's something new that's worth an early probe, however long the silence has been.
pub fn Pacer.cut_wait_short(edit self, now: Minute) { @wait_at_most(@timeout, now) }

// Makes the node due this long after its unanswered frame, at the latest, or now if there's none.
fn Pacer.wait_at_most(edit self, wait: Minute, now: Minute) {
  @due_at = if @awaited is some(awaited) { min(@due_at, awaited.sent_at + wait) } else { now }
}
