// What the package's tests share. In a program or in suppressions, a " / " separates lines.
import bittracker { Depth, Machine, Options, Report, Warning }
import random { Rng }

pub fn start(source: Str, options: Options = Options {}) -> Machine {
  Machine.new(bittracker.assemble(source.replace(" / ", "\n")), options)
}

// Lays a program out as plain.tests does: the stack and the heap are a page each, and instruction n
// is the whole of the routine Ln.
pub fn start_beside_plain(lines: [Text], garbage: u64 = 0) -> Machine {
  var source = ""
  for at, line in lines { source.add("L{at}: {line}\n") }
  start(source + "L{lines.size}:", Options { stack_size: 4096, heap_size: 4096, garbage })
}

// Each of the next five runs a program that should halt. The first two allow it no warning.

pub fn run_quietly(source: Str, options: Options = Options {}) -> Machine {
  var machine = start(source, options)
  expect machine.run(warning => panic("{warning}")) == :halted
  machine
}

pub fn output_of(source: Str, options: Options = Options {}) -> Text {
  run_quietly(source, options).output.utf8_lossy()
}

pub fn warnings_of(source: Str, options: Options = Options {}) -> List<Warning> {
  var machine = start(source, options), found = List<Warning>()
  expect machine.run(warning => found.push(warning)) == :halted
  found
}

pub fn report_of(source: Str, suppressions: Str = "", depth: Depth = 3) -> Report {
  var machine = start(source), report = Report.new(suppressions.replace(" / ", "\n"), depth)
  expect machine.run(warning => report.add(warning)) == :halted
  report
}

pub fn only_warning(source: Str) -> Warning {
  found = warnings_of(source)
  [warning] = found else panic("there were {found.size} warnings")
  warning
}

pub fn pick<T: Owned + Copy>(edit rng: Rng, choices: [T]) -> T {
  rng.choice(choices) else panic("there are choices")
}

// Choices for `pick`, where a list of them would be long.
pub fn words_in(text: Str) -> List<Text> { text.words().map(word => copy word) }

// Half of it is at the extremes, where carries run furthest.
pub fn random_garbage(edit rng: Rng) -> u64 {
  pick(edit rng, [0, u64.max_value(), rng.next(), rng.next()])
}

pub fn single_bits(mask: u64) -> List<u64> {
  List.filled_by(64, place => u64(1) << place).filter(bit => (bit & mask) != 0)
}

// All the garbage that these unset bits could hold. trials.stet lists it in its own way, and tests
// of that mustn't share its mistakes.
pub fn all_garbage(unset: u64) -> List<u64> {
  var found: List<u64> = [0]
  for bit in single_bits(unset) { found.append(found.map(each => each | bit)) }
  found
}
