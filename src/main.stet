import cli
import io
import system
import ./cellar { Cellar }
import ./cellar_file
import ./decision
import ./explain
import ./planner
import ./report

// Plans the transfers that rack a cellar's wines and clear room for the harvest.
data Options {
  file: cli.FileOrDash,  // the cellar's tanks, wines and deadline, or - for standard input
}

Options is cli.Cli { file as "FILE" }

table Exit    | code: u8 {
  planned     | 0
  blocked     | 1
  bad_input   | 2
  output_lost | 3
}

fn report_error(exit: Exit, message: Str) -> u8 {
  io.report(exit.code, "transfers: {system.unquoted_line(message)}")
}

fn read_cellar_file(file: cli.FileOrDash) -> List<u8> {
  reader = io.reader_or_stdin(file.path())
  reader.read_all()
}

spec fn was_read(cellar: Cellar) -> Bool {
  any cellar_file.parse(bytes) returned parsed {
    cellar.is_hired_from(parsed) and any read_cellar_file(_) returned contents { contents == bytes }
  }
}

fn plan_transfers(file: cli.FileOrDash) -> u8 {
  claim read_cellar_file.calls.size <= 1

  // With exit code 0, all that's printed is the report of a plan for the cellar in the file, with
  // some of its offers.
  claim if result == 0 {
    any report.plan(cellar, plan) returned text {
      was_read(cellar) and plan.is_for(cellar) and io.printed() == text.bytes
    }
  }

  // With 1 or 2, no orders are written.
  claim if result == 1 or result == 2 { report.plan never called }

  bytes = read_cellar_file(file) catch e { return report_error(:bad_input, "{e}") }
  cellar = cellar_file.parse(bytes) catch e { return report_error(:bad_input, e.text()) }

  (output, exit) = match decision.decide(cellar, planner.usual_effort(cellar)) {
    :planned(choice) => (report.plan(choice.cellar, choice.plan), Exit.planned)
    :impossible(reasons, tank) => (explain.impossible(cellar, reasons, tank), Exit.blocked)
    :not_found(closest, remedy, tank) =>
      (explain.not_found(cellar, closest, remedy, tank), Exit.blocked)
  }

  io.write_stdout(output) catch e {
    return report_error(:output_lost, "the output is incomplete: {e}")
  }

  exit.code
}

fn main() -> u8 {
  claim never uses Stdout except [plan_transfers, cli.read, cli.report]

  options = cli.read<Options>("transfers") catch e { return cli.report(e) }
  plan_transfers(options.file)
}
