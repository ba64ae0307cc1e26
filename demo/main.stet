// Runs the assembly file that it's given, or else point.asm, and logs a report of its warnings.
// A file of suppressions may follow, and the program gets standard input. Exits with 1 if there's a
// finding or a fault.
import bittracker { Fault, Machine, Options, Report }
import io
import sockets { SignalQueue }
import tasks
import unix { SignalKind }

const sample: Str = embed "point.asm"

// The program runs in slices of this size, so that an interrupt is noticed and output can't pile
// up.
const slice_steps = 1024
const slice_bytes = 1 << 16

// How long output or an interrupt may wait, to save on system calls.
const max_delay = 10ms

fn main() -> u8 {
  (source, suppressions) = match Env.args() {
    [] => (copy sample, "")
    [path] => (io.read_text("{path}"), "")
    [path, known] => (io.read_text("{path}"), io.read_text("{known}"))
    else => return io.report(
      2,
      "give an assembly file and maybe a suppression file, or none for the sample",
    )
  }

  sockets.receive_signals([:int, :term], queue => check(source, suppressions, Interrupt { queue }))
}

// Signals wait in a queue, so that they can't cut a write short.
type Interrupt { queue: read SignalQueue, signal: SignalKind? = none }

// The first signal that has come, if any has.
fn Interrupt.poll(edit self) -> SignalKind? {
  if @signal is none { @signal = @queue.next(wait: 0s) }
  @signal
}

type Ending = halted | faulted(Fault) | signaled(SignalKind) | output_failed(io.Error)

fn Ending.is_interruption(self, machine: Machine) -> Bool {
  match self {
    :halted | :faulted(_) => false
    :signaled(_) => true
    :output_failed(_) => machine.next_line() is not none  // It may have been the last write.
  }
}

fn check(source: Str, suppressions: Str, take interrupt: Interrupt) -> u8 {
  program = bittracker.assemble(source)
  var report = Report.new(suppressions)
  input = if program.reads_input() { read_input(edit interrupt) } else { [] }
  var machine = Machine.new(program, Options { input })
  ending = run(edit machine, edit report, edit interrupt)

  io.print_error("{report}")
  if ending.is_interruption(machine) { io.print_error("interrupted after {machine.steps} steps") }
  match ending {
    :halted => {}
    :faulted(fault) => fail fault
    :signaled(signal) => Signals.exit_with_signal(signal)
    :output_failed(error) => fail error
  }

  if report.findings().is_empty() { 0 } else { 1 }
}

// Reads until the input ends or there's an interrupt. A read that runs out of time takes no bytes.
fn read_input(edit interrupt: Interrupt) -> List<u8> {
  var input = List<u8>()
  while interrupt.poll() is none {
    chunk = tasks.limit_waits(max_delay, io.read_stdin_chunk) catch io.Error {
      reason: :busy | :canceled,
      ..,
    } {
      continue
    }

    input.append(chunk else break)
  }

  input
}

// Takes turns at writing the output and running the program. It only returns after a write, so no
// output is left behind.
fn run(edit machine: Machine, edit report: Report, edit interrupt: Interrupt) -> Ending {
  var own_ending: Ending? = none
  loop {
    due = Clock.monotonic() + max_delay
    io.write_stdout(machine.take_output()) catch error {
      // Ctrl-C also ends the rest of a pipeline, so a closed pipe is no news then.
      return if interrupt.poll() is some(signal) {
        :signaled(signal)
      } else {
        :output_failed(error)
      }
    }

    // A fault is told even if a signal has come too.
    if own_ending is some(:faulted(fault)) { return :faulted(fault) }
    if interrupt.poll() is some(signal) { return :signaled(signal) }
    if own_ending is some(:halted) { return :halted }
    own_ending = run_until(due, edit machine, edit report)
  }
}

// Runs until output is due or has piled up. Returns how the program ended, if it did so first.
fn run_until(due: MonotonicTime, edit machine: Machine, edit report: Report) -> Ending? {
  loop {
    status = machine.run(warning => report.add(warning), slice_steps, slice_bytes) catch fault {
      return :faulted(fault)
    }

    if status is :halted { return :halted }
    if Clock.monotonic() >= due or machine.output.size >= slice_bytes { return none }
  }
}
