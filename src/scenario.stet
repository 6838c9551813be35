// A scenario: the settings and the timeline of a simulation, and how to read them from text.
import ./budget { Allowance, Percent, Shares }
import ./change { Kind, Side }
import ./clock { Minute, TimeOfDay, minutes_per_day }
import ./link { Conditions, Delay }
import ./node { FrameSize, Policy }
import ./outbox { Urgency }

const most_days = 36_500

pub type Days = Int where 1 <= it <= most_days

// The simulation holds each change's bytes in memory, at both ends.
pub type BodySize = Int where 0 <= it <= 100_000_000

pub data Edit {
  name: Text,  // such as mast@2, for the scenario's second edit of the record called mast
  side: Side,
  kind: Kind,
  record: Text,
  size: BodySize,
  urgency: Urgency,
  needs: List<Size>,  // the positions of earlier edits
  hold: Minute = 0,
}

pub type Action = write(position: Size) | outage(length: Minute) | crash(side: Side, length: Minute)
pub data Cue { at: Minute, action: Action }

pub data Scenario {
  days: Days = 1,
  seed: Size = 1,
  allowances: [Allowance; 2] = [2000, 2000],  // by Side
  policy: Policy = Policy {},
  conditions: Conditions = Conditions {},
  crashes: Percent = 0,  // the chance of a crash between paying for a frame and transmitting it
  edits: List<Edit> = [],
  timeline: List<Cue> = [],  // in order of time
}

pub data Mistake { line: Int, message: Text }

type Problem { message: Text }

type Parser {
  scenario: Scenario = Scenario {},
  line: Int = 0,
  days: Days? = none,
  day: Days = 1,
  positions_by_record: Map<Text, List<Size>> = Map(),

  // These may come in any order, so their sum is only checked at the end.
  old_share: Percent = Shares {}.old_work,
  ack_share: Percent = Shares {}.acks,
  express_share: Percent = Shares {}.express,
  last_share_line: Int = 0,
}

pub fn parse(text: Str) -> Scenario {
  var parser = Parser {}
  for line in text.lines() {
    parser.line += 1
    words = line.cut('#').0.words().list()
    parser.read_line(words) catch e { fail Mistake { line: parser.line, message: e.message } }
  }

  parser.reserve_shares()
  Scenario { ..parser.scenario, days: parser.days else parser.day }
}

fn Parser.reserve_shares(edit self) {
  if @old_share + @ack_share + @express_share > 100 {
    names = if @express_share > 0 {
      "old-share, ack-share and express-share"
    } else {
      "old-share and ack-share"
    }

    fail Mistake { line: @last_share_line, message: "{names} add up to more than 100%" }
  }

  edit shares = @scenario.policy.shares
  shares = Shares { ..shares, old_work: @old_share, acks: @ack_share, express: @express_share }
}

fn Parser.read_line(edit self, words: [Str]) {
  first = words.first() else return
  if first.contains(":") { @read_cue(time_in(first), words[1..]) } else { @read_setting(words) }
}

fn Parser.read_setting(edit self, words: [Str]) {
  edit policy = @scenario.policy
  edit conditions = @scenario.conditions
  match words {
    ["day", word] => {
      day = days_in(word)
      if day < @day { fail Problem { message: "the days have to be in order" } }
      @day = day
    }
    ["days", word] => @days = days_in(word)
    ["seed", word] => @scenario.seed = Size.of(number_in(word)) else fail not_a("seed", word)
    ["allowance", side, word] => {
      allowance = Allowance.of(number_in(word)) else fail not_a("size up to a terabyte", word)
      @scenario.allowances[Int(side_in(side))] = allowance
    }
    ["old-share", word] => (@old_share, @last_share_line) = (percent_in(word), @line)
    ["ack-share", word] => (@ack_share, @last_share_line) = (percent_in(word), @line)
    ["express-share", word] => (@express_share, @last_share_line) = (percent_in(word), @line)
    ["express-size", word] => policy.express_size = number_in(word)
    ["express-until", word] => policy.shares.express_until = time_in(word)
    ["standby", word] => policy.shares.standby = percent_in(word)
    ["evening", word] => policy.shares.evening = time_in(word)
    ["old-after", word] => policy.old_after_days = days_in(word)
    ["frame", word] => {
      policy.frame_size = FrameSize.of(number_in(word)) else fail not_a("size from 32 up", word)
    }
    ["delay", word] => {
      conditions.delay = Delay.of(length_in(word)) else fail not_a("delay from 1m to 1d", word)
      policy.timeout = 2 * conditions.delay + 2
    }
    ["loss", word] => conditions.loss = percent_in(word)
    ["repeats", word] => conditions.repeats = percent_in(word)
    ["crashes", word] => @scenario.crashes = percent_in(word)
    else => fail not_a("setting or a timed event", words.join(" "))
  }
}

fn Parser.read_cue(edit self, time: TimeOfDay, words: [Str]) {
  at = (@day - 1) * minutes_per_day + time
  if @scenario.timeline.last() is some(previous) and previous.at > at {
    fail Problem { message: "a day's events have to be in order of time" }
  }

  action: Action = match words {
    ["outage", length] => :outage(length_in(length))
    ["crash", side, length] => :crash(side_in(side), length_in(length))
    [side, kind, record, size, ..] => :write(@read_edit(side, kind, record, size, words[4..]))
    else => fail not_a("change, an outage or a crash", words.join(" "))
  }

  @scenario.timeline.push(Cue { at, action })
}

// Returns the edit's position.
fn Parser.read_edit(edit self, side: Str, kind: Str, record: Str, size: Str, rest: [Str]) -> Size {
  if record.contains("@") or record.chars.any(c => c.is_unsafe_to_print()) {
    fail Problem { message: "a record's name can't have an @ or a control character" }
  }

  (urgency, hold, tail) = match rest {
    ["urgent", "hold", ..] | ["hold", _, "urgent", ..] => {
      fail Problem { message: "a change can't be both urgent and held" }
    }
    ["urgent", ..] => (Urgency.urgent, 0, rest[1..])
    ["hold", length, ..] => (Urgency.routine, length_in(length), rest[2..])
    else => (Urgency.routine, 0, rest)
  }

  needs: List<Size> = match tail {
    [] => []
    ["needs", _, ..] => tail[1..].map(name => @position_of(name))
    else => fail Problem {
      message: "a change can only end with: urgent needs CHANGE..., or hold LENGTH needs CHANGE...",
    }
  }

  position = @scenario.edits.size
  edit positions = @positions_by_record.get_or_insert(record, [])
  positions.push(position)
  @scenario.edits.push(Edit {
    name: "{record}@{positions.size}",
    side: side_in(side),
    kind: Kind.from_name(kind) else fail not_a("kind of change (set or add)", kind),
    record,
    size: BodySize.of(number_in(size)) else fail not_a("size up to 100000000", size),
    urgency,
    needs,
    hold,
  })

  position
}

// A record's name by itself stands for its latest edit so far.
fn Parser.position_of(self, name: Str) -> Size {
  (record, suffix) = name.cut('@')
  positions = @positions_by_record.get(record) else fail not_a("change on an earlier line", name)
  count = if suffix is some(digits) { number_in(digits) } else { positions.size }
  positions.get(count - 1) else fail not_a("change on an earlier line", name)
}

fn not_a(wanted: Str, found: Str) -> Problem {
  Problem { message: "expected a {wanted}, but found \"{found}\"" }
}

fn number_in(word: Str) -> Int { word.parse_digits(10) else fail not_a("whole number", word) }

fn days_in(word: Str) -> Days {
  Days.of(number_in(word)) else fail not_a("number from 1 to {most_days}", word)
}

fn side_in(word: Str) -> Side {
  Side.from_name(word) else fail not_a("node (remote or hq)", word)
}

fn percent_in(word: Str) -> Percent {
  if word.strip_suffix("%") is some(digits) and digits.parse_digits(10) is some(n) and n <= 100 {
    return n
  }

  fail not_a("share from 0% to 100%", word)
}

fn time_in(word: Str) -> TimeOfDay {
  if word.cut(':') is (before, some(after))
      and after.size == 2
      and before.parse_digits(10) is some(hour)
      and hour < 24
      and after.parse_digits(10) is some(minute)
      and minute < 60 {
    return hour * 60 + minute
  }

  fail not_a("time such as 08:30", word)
}

fn length_in(word: Str) -> Minute {
  for (unit, minutes) in [("m", 1), ("h", 60), ("d", minutes_per_day)] {
    digits = word.strip_suffix(unit) else continue
    count = digits.parse_digits(10) else continue
    if count <= most_days * minutes_per_day / minutes { return count * minutes }
  }

  fail not_a("length such as 30m, 6h or 2d, up to a century", word)
}
