// Simulates a scenario, and reports each day's spending and what remains unsynced.
import cli
import io
import system
import ./report { Detail }
import ./scenario { Days, Scenario }
import ./simulation { Simulation }

// Simulates two nodes that sync their records on a daily byte allowance.
data Options {
  scenario: cli.FileOrDash,  // the scenario's file, or - for standard input
  days: Days?,               // run this many days, whatever the scenario says
  seed: Size?,               // choose the losses, repeats and crashes by this seed
  show: Detail = :events,    // how much to say about each day
}

Options is cli.Cli { scenario as "SCENARIO", show as "--show" }

fn load(options: Options) -> Scenario {
  input = io.reader_or_stdin(options.scenario.path())
  bytes = input.read_all()
  loaded = scenario.parse(bytes.utf8() else fail NotText {})
  Scenario { ..loaded, days: options.days else loaded.days, seed: options.seed else loaded.seed }
}

type NotText {}

fn run(take loaded: Scenario, detail: Detail) {
  var simulation = Simulation(loaded)
  io.with_stdout(print => {
    for _ in 0..simulation.scenario.days {
      day = simulation.run_day()
      print(report.describe_day(simulation, day, detail))
    }

    print(report.describe_end(simulation))
  })
}

fn complain(exit_code: u8, message: Str) -> u8 {
  io.report(exit_code, "bytesync: {system.unquoted_line(message)}")
}

fn main() -> u8 {
  options = cli.read<Options>("bytesync") catch e { return cli.report(e) }
  loaded = load(options) catch e {
    return match e {
      scenario.Mistake(mistake) => complain(1, "line {mistake.line}: {mistake.message}")
      NotText(_) => complain(1, "the scenario isn't UTF-8 text")
      io.Error(reason) => complain(2, "{reason}")
    }
  }

  run(loaded, options.show) catch e { return complain(3, "the report is incomplete: {e}") }
  0
}
