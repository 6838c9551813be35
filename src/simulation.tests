import ./scenario { parse }

// Returns what happened to the edits, as in "1441 arrived mast@1".
fn story(text: Str) -> List<Text> {
  var simulation = Simulation(parse(text)), lines = List<Text>()
  names = simulation.scenario.edits.map(each => copy each.name)
  for _ in 0..simulation.scenario.days {
    for (now, event) in simulation.run_day().events {
      match event {
        :wrote(position) => lines.push("{now} wrote {names[position]}")
        :postponed(position) => lines.push("{now} postponed {names[position]}")
        :dropped(position, heir) => lines.push("{now} dropped {names[position]} for {names[heir]}")
        :arrived(position) => lines.push("{now} arrived {names[position]}")
        else => {}
      }
    }
  }

  lines
}

test "what's rewritten during an outage is sent once, after it" {
  text = "0:00 outage 10m\n0:01 remote set mast 9\n0:02 remote set mast 9"
  expect story(text)
    == ["1 wrote mast@1", "2 wrote mast@2", "2 dropped mast@1 for mast@2", "16 arrived mast@2"]
}

test "a rewritten change whose piece was lost is dropped as soon as that's known" {
  text = "0:00 remote set mast 9\n0:03 outage 1m\n0:03 remote set mast 9"
  expect story(text)
    == ["0 wrote mast@1", "3 wrote mast@2", "8 dropped mast@1 for mast@2", "9 arrived mast@2"]
}

test "a routine rewrite doesn't keep a change from being dropped for an urgent one before it" {
  text = """
    0:00 remote set fault 20000 urgent
    0:03 remote set fault 80 urgent
    0:03 remote set fault 30000
    """
  expect story(text).last_items(2) == ["4 dropped fault@1 for fault@2", "5 arrived fault@2"]
}

test "a kept change is dropped for an earlier replacement that's lent urgency" {
  text = """
    0:00 remote set fault 80 urgent
    0:00 remote set fault 200
    0:00 remote set notes 9 needs fault
    0:00 remote set fault 20000
    0:00 remote set alarm 60 urgent needs fault@2
    """
  expect story(text).filter(line => not line.contains("wrote")) == [
    "0 dropped fault@1 for fault@2",
    "3 arrived fault@2",
    "5 arrived alarm@1",
    "7 arrived notes@1",
  ]
}

test "a reply waits for what it answers, and holds back only its own record" {
  text = "0:00 remote set a 9\n0:00 hq set b 9 needs a\n0:00 hq add b 9\n0:00 hq set c 9"
  expect story(text).filter(line => line.contains("wrote"))
    == ["0 wrote a@1", "0 wrote c@1", "3 wrote b@1", "3 wrote b@2"]
}

test "a node that's down makes its edits when it's back" {
  expect story("0:00 crash hq 1h\n0:10 hq set a 9")
    == ["10 postponed a@1", "60 wrote a@1", "63 arrived a@1"]
}

test "a piece that an outage swallows is counted when it's sent again" {
  var simulation = Simulation(parse("0:00 remote set a 100\n0:03 outage 1m"))
  expect simulation.run_day().traffic[0] == Traffic { bytes: 222, retries: 108, probes: 6 }
}

test "a node that crashes at every frame pays for them all, and stays within its allowance" {
  var simulation = Simulation(parse("allowance remote 100\ncrashes 100%\n0:00 remote set a 9"))
  expect simulation.run_day().traffic[0].bytes == 0
  expect 0 < simulation.node(:remote).budget.spent_on(1).total() <= 100
}

test "an urgent change finds a link that's only up in the evenings" {
  var text = "allowance remote 200\n0:00 remote set fault 50 urgent\n"
  for day in 1..=30 { text += "day {day}\n0:00 outage 18h\n" }
  expect story(text).any(line => line.contains("arrived fault"))
}

test "an express change's retries and probes are paid from the share" {
  text = "express-share 20%\n0:00 remote set a 100 urgent\n0:03 outage 1m"
  var simulation = Simulation(parse(text))
  expect simulation.run_day().traffic[0] == Traffic { bytes: 222, retries: 108, probes: 6 }
  expect simulation.node(:remote).budget.spent_on(1).express == 222
}

test "a long change whose piece was lost is dropped at once for an express replacement" {
  text = """
    express-share 20%
    0:00 remote set fault 900 urgent
    0:03 outage 1m
    0:03 remote set fault 80 urgent
    """
  expect story(text).last_items(2) == ["3 dropped fault@1 for fault@2", "9 arrived fault@2"]
}

test "it's dropped too if only an acknowledgment makes its replacement express" {
  text = """
    express-share 30%
    0:00 remote set fault 500 urgent
    0:03 outage 1m
    0:03 remote set mast 250
    0:03 remote set fault 80 urgent needs mast
    0:03 remote set alarm 10 urgent needs mast
    """
  expect story(text).last_items(3)
    == ["10 dropped fault@1 for fault@2", "11 arrived fault@2", "13 arrived alarm@1"]
}
