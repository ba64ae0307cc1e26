#!/bin/sh
# Releases programs that import the package, each in a new project and with an empty cache.
# It takes about a minute, so the gate doesn't run it. Run it from the project's top.
set -eu

package=$(pwd)
work=$(mktemp -d)
trap 'rm -rf "$work"' EXIT

# Takes a name and the program's source file, and reads what the released program should print.
check() (
  export STET_CACHE="$work/$1.cache"
  cat > "$work/$1.wanted"
  cd "$work"
  stet new "$1" tool > /dev/null
  cd "$1"
  rm src/rules.stet src/main.tests test/run.sh
  stet add "$package" local/bittracker
  cp "$2" src/main.stet
  stet check --fix
  stet release
  out/main | diff "$work/$1.wanted" -
)

# Prints README.md's first block of this kind.
block() { sed -n "/^\`\`\`$1\$/,/^\`\`\`\$/{/^\`\`\`\$/q;/^\`\`\`/!p}" README.md; }

block stet > "$work/readme.stet"
{ block text; echo; } | check readme "$work/readme.stet"

# An importer proves `run` again for each `warn` that it passes, so this one has several kinds.
cat > "$work/stopping.stet" <<'END'
import local/bittracker { Machine, Options, Report, Warning }

const source = """
  main:   call legacy
          load8 r2, [r1]
          print r2
          print r3
          print r4
          print r5
          free 1
  legacy: alloc r1, 8
          ret
  """

data Stop { step: Int }

fn check(edit report: Report, warning: Warning) {
  report.add(warning)
  if not report.findings().is_empty() { fail Stop { step: warning.step } }
}

fn main() {
  program = bittracker.assemble(source)
  Console.print("{program.reads_input()}")
  var machine = Machine.new(program, Options { garbage: 7 })
  var report = Report.new("* * legacy", depth: 1)
  loop {
    _ = machine.run(warning => check(edit report, warning), max_steps: 2) catch Stop(stop) {
      Console.print("stopped at step {stop.step}")
      break
    }
  }

  _ = machine.run(warning => Console.print("told of step {warning.step}"), 1, max_bytes: 9)
  _ = machine.run(_ => {}) catch fault {
    Console.print("{fault}")
    :halted
  }

  Console.print("{report.warning_count} {report.suppressed_count} {report.unused_suppressions()}")
  Console.print("{machine.register(2).bits} {machine.byte_at(0)?.unset else 0}")
  Console.print("{machine.mixed_page_count()} {machine.next_line() else 0}")
  Console.print("{machine.take_output().size}")
}
END

check stopping "$work/stopping.stet" <<'END'
false
stopped at step 6
told of step 7
no block starts at 0x1, at line 7 (`free 1`) in main
2 1 []
7 255
0 0
8
END
