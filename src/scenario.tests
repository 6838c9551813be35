import ./budget { Shares }

const sample = """
  # Every setting, and every kind of event.
  seed 7
  allowance hq 900
  old-share 25%
  ack-share 5%
  express-share 15%
  express-size 120
  express-until 22:30
  standby 0%
  evening 20:15
  old-after 3
  frame 100
  delay 3m
  loss 1%
  repeats 2%
  crashes 3%

  08:00 remote set mast 900
  08:00 remote add mast 0 hold 4h    # a comment
  day 2
  00:01 hq set fault 12 urgent needs mast mast@1
  9:30 outage 6h
  23:59 crash hq 2d
  """

test "a scenario with everything in it" {
  scenario = parse(sample)
  expect scenario.days == 2 and scenario.seed == 7 and scenario.allowances == [2000, 900]
  shares = Shares {
    old_work: 25,
    acks: 5,
    standby: 0,
    evening: 1215,
    express: 15,
    express_until: 1350,
  }

  expect scenario.policy
    == Policy { shares, old_after_days: 3, express_size: 120, frame_size: 100, timeout: 8 }
  expect scenario.conditions == Conditions { loss: 1, repeats: 2, delay: 3 }
  expect scenario.crashes == 3
  expect scenario.edits.map(each => each.name) == ["mast@1", "mast@2", "fault@1"]
  expect scenario.edits[2] is Edit { side: :hq, kind: :set, size: 12, urgency: :urgent, .. }
  expect scenario.edits[2].needs == [1, 0] and scenario.edits.map(each => each.hold) == [0, 240, 0]
  expect scenario.timeline.map(cue => cue.at) == [480, 480, 1441, 2010, 2879]
  expect scenario.timeline[3].action == :outage(360)
  expect scenario.timeline[4].action == :crash(:hq, 2880)
}

expect parse("").days == 1 and parse("days 9\nday 3").days == 9

test "a change keeps every prerequisite that it names" (picks: List<u8>, is_urgent: Bool) {
  needs = [0, 1, 2] + picks.map(pick => Int(pick % 10))
  earlier = List.filled_by(10, at => "08:00 hq set note-{at} 1\n").join("")
  names = needs.map(at => "note-{at}").join(" ")
  urgency = if is_urgent { "urgent" } else { "" }
  made = parse("{earlier}09:00 hq set fault 1 {urgency} needs {names}").edits[10]
  expect made.needs == needs and (made.urgency is :urgent) == is_urgent
}

test "the allowances and the shares are taken as they're written" (
  bytes: Allowance,
  days: Days,
  shares: Shares,
  side: Side,
) {
  scenario = parse("""
    allowance {side} {bytes}
    old-after {days}
    old-share {shares.old_work}%
    ack-share {shares.acks}%
    express-share {shares.express}%
    express-until {shares.express_until / 60}:{(shares.express_until % 60).zero_pad(2)}
    standby {shares.standby}%
    evening {shares.evening / 60}:{(shares.evening % 60).zero_pad(2)}
    """)
  expect scenario.allowances[Int(side)] == bytes and scenario.allowances[Int(side.other())] == 2000
  expect scenario.policy == Policy { shares, old_after_days: days }
}

fn complaint(text: Str) -> Text {
  _ = parse(text) catch e { return "{e.line}: {e.message}" }
  "none"
}

test "a mistake is named, with its line" {
  expect complaint("\nfly me") == `2: expected a setting or a timed event, but found "fly me"`
  expect complaint("loss 101%") == `1: expected a share from 0% to 100%, but found "101%"`
  expect complaint("frame 31") == `1: expected a size from 32 up, but found "31"`
  expect complaint("24:00 outage 1h") == `1: expected a time such as 08:30, but found "24:00"`
  expect complaint("08:00 hq set a -1") == `1: expected a whole number, but found "-1"`
  expect complaint("express-size 1k") == `1: expected a whole number, but found "1k"`
  expect complaint("day 2\nday 1") == "2: the days have to be in order"
  expect complaint("09:00 outage 1h\n08:00 outage 1h")
    == "2: a day's events have to be in order of time"
  expect complaint("08:00 hq set a 1 needs")
    == "1: a change can only end with: urgent needs CHANGE..., or hold LENGTH needs CHANGE..."
}

test "a hold comes before the prerequisites, and a record can still be called hold" {
  made = parse("08:00 hq set hold 1\n08:00 hq set a 1 hold 2d needs hold").edits[1]
  expect made is Edit { urgency: :routine, hold: 2880, .. } and made.needs == [0]
}

test "a hold needs a length" {
  length = each("4", "h", "-1h", "1.5h", "36501d", "needs", "urgent")
  expect complaint("08:00 hq set a 1 hold {length}")
    == "1: expected a length such as 30m, 6h or 2d, up to a century, but found \"{length}\""
  expect parse("08:00 hq set a 1 {each("hold", "hold 1h hold 1h")}") fails Mistake { line: 1, .. }
}

test "an urgent change can't have a hold, even of no length" {
  ending = each("urgent hold 1h", "hold 1h urgent", "urgent hold 0m", "hold 0m urgent")
  expect complaint("08:00 hq set a 1 {ending}") == "1: a change can't be both urgent and held"
}

test "shares that can't both be reserved are refused" {
  message = "old-share and ack-share add up to more than 100%"
  expect complaint("days 9\nold-share 100%\nseed 2") == "2: {message}"
  expect complaint("old-share 60%\nack-share 41%") == "2: {message}"
  expect complaint("old-share 95%\nack-share 5%") == "none"
}

test "the express share has to fit beside the other two" {
  message = "old-share, ack-share and express-share add up to more than 100%"
  expect complaint("express-share 71%\nseed 2") == "1: {message}"
  expect complaint("express-share 41%\nold-share 50%") == "2: {message}"
  expect complaint("express-share 100%\nold-share 0%\nack-share 0%") == "none"
}

test "a change can only need an earlier one" {
  name = each("b", "a@0", "a@2")
  expect complaint("08:00 hq set a 1\n08:00 hq set b 1 needs {name}")
    == "2: expected a change on an earlier line, but found \"{name}\""
}

test "no number is too large to be refused" {
  huge = each("9223372036854775807", "99999999999999999999")
  line = each(
    "days N",
    "seed N",
    "allowance hq N",
    "frame N",
    "delay Nd",
    "loss N%",
    "N:00 outage 1h",
    "08:00 outage Nm",
    "08:00 hq set a N",
    "08:00 hq set a 1 hold Nm",
  )
  expect parse(line.replace("N", huge)) fails Mistake { line: 1, .. }
}

test "damaged text is read or refused" (position: u16, byte: u8) {
  var bytes = copy sample.bytes
  bytes[position % bytes.size] = byte
  _ = complaint(bytes.utf8_lossy())
}
