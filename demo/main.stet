// Runs the assembly file that it's given, or else point.asm, and logs a report of its warnings.
// A file of suppressions may follow. Exits with 1 if there's a finding or a fault.
import bittracker { Machine, Report }
import io

const sample: Str = embed "point.asm"

fn main() -> u8 {
  (source, suppressions) = match Env.args() {
    [] => (copy sample, "")
    [path] => (io.read_text("{path}"), "")
    [path, known] => (io.read_text("{path}"), io.read_text("{known}"))
    else => return io.report(
      2,
      "give an assembly file and maybe a suppression file, or none for the sample",
    )
  }

  var machine = Machine.new(bittracker.assemble(source)), report = Report.new(suppressions)
  _ = machine.run(warning => report.add(warning)) catch fault {
    print_results(machine, report)
    fail fault
  }

  print_results(machine, report)
  if report.findings().is_empty() { 0 } else { 1 }
}

fn print_results(machine: Machine, report: Report) {
  io.print_error("{report}")
  io.write_stdout(machine.output)
}
