// What the package's tests share. In a program or in suppressions, a " / " separates lines.
import bittracker { Depth, Machine, Options, Report, Warning }

pub fn start(source: Str, options: Options = Options {}) -> Machine {
  Machine.new(bittracker.assemble(source.replace(" / ", "\n")), options)
}

// Lays a program out as plain.tests does: the stack and the heap are a page each, and instruction n
// is the whole of the routine Ln.
pub fn start_beside_plain(lines: [Text], garbage: u64 = 0) -> Machine {
  var source = ""
  for at, line in lines { source.add("L{at}: {line}\n") }
  start(source + "L{lines.size}:", Options { stack_size: 4096, heap_size: 4096, garbage })
}

// Each of the next five runs a program that should halt. The first two allow it no warning.

pub fn run_quietly(source: Str, options: Options = Options {}) -> Machine {
  var machine = start(source, options)
  expect machine.run(warning => panic("{warning}")) == :halted
  machine
}

pub fn output_of(source: Str, options: Options = Options {}) -> Text {
  run_quietly(source, options).output.utf8_lossy()
}

pub fn warnings_of(source: Str, options: Options = Options {}) -> List<Warning> {
  var machine = start(source, options), found = List<Warning>()
  expect machine.run(warning => found.push(warning)) == :halted
  found
}

pub fn report_of(source: Str, suppressions: Str = "", depth: Depth = 3) -> Report {
  var machine = start(source), report = Report.new(suppressions.replace(" / ", "\n"), depth)
  expect machine.run(warning => report.add(warning)) == :halted
  report
}

pub fn only_warning(source: Str) -> Warning {
  found = warnings_of(source)
  [warning] = found else panic("there were {found.size} warnings")
  warning
}
