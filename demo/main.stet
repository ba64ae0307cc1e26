// Runs the assembly file that it's given, or else point.asm, and logs each warning.
// Exits with 1 if there were any.
import bittracker { Machine }
import io

const sample: Str = embed "point.asm"

fn main() -> u8 {
  source = match Env.args() {
    [] => copy sample
    [path] => io.read_text("{path}")
    else => return io.report(2, "give one assembly file, or none for the sample")
  }

  var machine = Machine.new(bittracker.assemble(source)), has_warned = false
  _ = machine.run(warning => {
    io.print_error("warning: {warning}")
    has_warned = true
  }) catch fault {
    io.write_stdout(machine.output)
    fail fault
  }

  io.write_stdout(machine.output)
  if has_warned { 1 } else { 0 }
}
