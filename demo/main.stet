// Runs the assembly file that it's given, or else point.asm, and logs a report of its warnings.
// A file of suppressions may follow, and the program gets standard input. Exits with 1 if there's a
// finding or a fault.
import bittracker { Fault, Machine, Options, Report }
import io
import sockets { SignalQueue }
import tasks
import unix { SignalKind }

const sample: Str = embed "point.asm"

// The program runs in slices of this size, so that an interrupt is noticed and output can't pile
// up.
const slice_steps = 1024
const slice_bytes = 1 << 16

// How long output or an interrupt may wait, to save on system calls.
const max_delay = 10ms

fn main() -> u8 {
  (source, suppressions) = match Env.args() {
    [] => (copy sample, "")
    [path] => (io.read_text("{path}"), "")
    [path, known] => (io.read_text("{path}"), io.read_text("{known}"))
    else => return io.report(
      2,
      "give an assembly file and maybe a suppression file, or none for the sample",
    )
  }

  sockets.receive_signals([:int, :term], queue => check(source, suppressions, Interrupt { queue }))
}

// Signals wait in a queue, so that they can't cut a write short.
type Interrupt { queue: read SignalQueue, signal: SignalKind? = none }

fn Interrupt.has_come(edit self) -> Bool {
  if @signal is none { @signal = @queue.next(wait: 0s) }
  @signal is not none
}

fn check(source: Str, suppressions: Str, take interrupt: Interrupt) -> u8 {
  program = bittracker.assemble(source)
  var report = Report.new(suppressions)
  input = if program.reads_input() { read_input(edit interrupt) } else { [] }
  var machine = Machine.new(program, Options { input })
  run(edit machine, edit report, edit interrupt) catch problem {
    // Ctrl-C also ends the rest of a pipeline, so a closed pipe is no news then.
    if problem is Fault(_) or not interrupt.has_come() {
      print_report(report, machine, is_interrupted: machine.next_line() is not none)
      fail problem
    }
  }

  print_report(report, machine, is_interrupted: interrupt.has_come())
  if interrupt.signal is some(signal) { Signals.exit_with_signal(signal) }
  if report.findings().is_empty() { 0 } else { 1 }
}

// Reads until the input ends or there's an interrupt. A read that runs out of time takes no bytes.
fn read_input(edit interrupt: Interrupt) -> List<u8> {
  var input = List<u8>()
  while not interrupt.has_come() {
    chunk = tasks.limit_waits(max_delay, io.read_stdin_chunk) catch io.Error {
      reason: :busy | :canceled,
      ..,
    } {
      continue
    }

    input.append(chunk else break)
  }

  input
}

// Runs until the program halts or is interrupted. However it ends, the output is written.
fn run(edit machine: Machine, edit report: Report, edit interrupt: Interrupt) {
  var due = Clock.monotonic()
  loop {
    now = Clock.monotonic()
    if now >= due or machine.output.size >= slice_bytes {
      io.write_stdout(machine.take_output())
      if interrupt.has_come() { return }
      due = now + max_delay
    }

    status = machine.run(warning => report.add(warning), slice_steps, slice_bytes) catch fault {
      io.write_stdout(machine.take_output())
      fail fault
    }

    if status is :halted { return io.write_stdout(machine.take_output()) }
  }
}

fn print_report(report: Report, machine: Machine, is_interrupted: Bool) {
  io.print_error("{report}")
  if is_interrupted { io.print_error("interrupted after {machine.steps} steps") }
}
