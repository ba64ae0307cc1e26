// Times the machine on several kinds of program. Give it a name to run just that one.
import bittracker { Machine, Options }

data Load { name: Text, source: Text }

const loads: List<Load> = [
  Load {
    name: "arithmetic",
    source: """
      mov r1, 1
      mov r2, 50000000
      again: shl r3, r1, 13
      xor r1, r1, r3
      shr r3, r1, 7
      xor r1, r1, r3
      sub r2, r2, 1
      bne r2, 0, again
      print r1
      """,
  },
  Load {
    name: "maximum",
    source: """
      mov r1, 0
      mov r2, 50000000
      again: mul r3, r2, 0x9e3779b97f4a7c15
      lt r4, r1, r3
      cmov r1, r4, r3
      sub r2, r2, 1
      bne r2, 0, again
      print r1
      """,
  },
  Load {
    name: "sieve",
    source: """
      alloc r1, 20000000
      fill r1, 1, 20000000
      mov r2, 2
      mov r5, 0
      next: load1 r3, [r1+r2]
      beq r3, 0, skip
      add r5, r5, 1
      mul r4, r2, r2
      bgeu r4, 20000000, skip
      strike: store1 [r1+r4], 0
      add r4, r4, r2
      bltu r4, 20000000, strike
      skip: add r2, r2, 1
      bltu r2, 20000000, next
      print r5
      """,
  },
  Load {
    name: "calls",
    source: """
      mov r1, 34
      call fib
      print r1
      halt
      fib: blt r1, 2, .done
      enter 16
      store8 [sp], r1
      sub r1, r1, 1
      call fib
      store8 [sp+8], r1
      load8 r1, [sp]
      sub r1, r1, 2
      call fib
      load8 r2, [sp+8]
      add r1, r1, r2
      .done: ret
      """,
  },
  Load {
    name: "padding",
    source: """
      alloc r1, 4096
      alloc r2, 4096
      store4 [r1], 7
      mov r4, 10000000
      again: load8 r3, [r1]
      add r3, r3, 1
      store8 [r2+8], r3
      sub r4, r4, 1
      bne r4, 0, again
      load4 r3, [r2+8]
      print r3
      """,
  },
  Load {
    name: "records",
    source: """
      mov r2, 1000
      build: alloc r1, 24
      store4 [r1], 1
      sub r2, r2, 1
      bne r2, 0, build
      alloc r3, 24000
      mov r4, 3000
      again: copy r3, 0x101000, 24000
      sub r4, r4, 1
      bne r4, 0, again
      """,
  },
  Load {
    name: "blocks",
    source: """
      mov r1, 0
      mov r3, 2000000
      build: alloc r2, 24
      store8 [r2], r1
      mov r1, r2
      sub r3, r3, 1
      bne r3, 0, build
      drop: load8 r2, [r1]
      free r1
      mov r1, r2
      bne r1, 0, drop
      """,
  },
  Load {
    name: "gibibyte",
    source: """
      alloc r1, 0x40000000
      mov r2, 0
      again: store8 [r1+r2], r2
      add r2, r2, 8
      bne r2, 0x40000000, again
      """,
  },
  Load {
    name: "bulk",
    source: """
      alloc r1, 0x40000000
      alloc r2, 0x40000000
      fill r1, 7, 0x20000000
      copy r2, r1, 0x40000000
      """,
  },
]

fn main() {
  wanted = Env.args()
  for load in loads {
    if wanted is [name] and name != load.name { continue }

    var machine = Machine.new(bittracker.assemble(load.source), Options { heap_size: 3 << 30 })
    start = Clock.monotonic()
    _ = machine.run(warning => panic("{warning}"))
    elapsed = Clock.monotonic() - start
    Console.print(
      "{load.name.pad_end(10)} {machine.steps.with_commas().pad_start(11)} steps in {"{elapsed.ms()}".pad_start(5)} ms, {machine.mixed_page_count()} mixed pages  {machine.output.utf8_lossy().trim()}"
    )
  }
}
