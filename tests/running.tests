// Running a program: what it computes, its faults and its pauses. A " / " separates lines here.
import bittracker { Fault, Options, Problem, Source, Use, Word }
import ./helpers { output_of, start }

expect output_of("") == ""
expect output_of("in r1 / out r1 / in r1 / print r1", Options { input: ['a'] }) == "a-1\n"
expect output_of("mov r1, f / call r1 / print 2 / halt / f: enter 9 / print 1 / ret") == "1\n2\n"
expect output_of("mov r1, sp / enter 9 / sub r1, r1, sp / print r1") == "16\n"

fn problem_of(source: Str) -> Problem? {
  var machine = start(source, Options { stack_size: 4096, heap_size: 4096 })
  _ = machine.run(_ => {}) catch fault { return fault.problem }
  none
}

expect problem_of("load8 r1, [12280] / enter 4096 / alloc r1, 4096 / fill 0, 0, 12288") is none
expect problem_of("load8 r1, [12281]") == :outside_memory(12281)
expect problem_of("store2 [0-1], 0") == :outside_memory(u64.max_value())

expect problem_of(each("copy 8, 0, -1", "copy 0, 8, 12281", "fill 8, 0, -8", "write 8, -1"))
  == :outside_memory(8)

expect problem_of("jump 2") == :bad_jump(2)
expect problem_of("ret") == :return_without_call
expect problem_of(each("f: call f", "enter 4097", "enter -1")) == :stack_overflow
expect problem_of("alloc r1, 4097") == :out_of_memory(4097)
expect problem_of("alloc r1, -1") == :out_of_memory(u64.max_value())
expect problem_of("alloc r1, 1 / free r1 / free r1") == :bad_free(8192)
expect problem_of("free -1") == :bad_free(u64.max_value())

test "a wild address is reported before the fault that it causes" {
  var machine = start("load1 r1, [r2]", Options { garbage: 1 << 40 }), uses = List<Use>()
  expect machine.run(warning => uses.push(warning.use)) fails Fault { .. }
  expect machine.run(warning => uses.push(warning.use)) fails Fault { .. }
  expect uses == [:address]
}

test "a run pauses after its steps, and the next one carries on" {
  var machine = start("mov r1, 0 / again: add r1, r1, 1 / jump again")
  expect machine.run(_ => {}, max_steps: 0) == :paused
  expect machine.run(_ => {}, max_steps: 6) == :paused
  expect machine.run(_ => {}, max_steps: 4) == :paused
  expect machine.steps == 10 and machine.register(1) == Word { bits: 5 }
}

test "a run pauses once it has gone over more than its bytes, and not before" {
  costly = each("copy 0, 8, 16", "fill 0, 0, 16", "write 0, 16", "enter 16", "alloc r1, 16")
  (max_bytes, steps) = each((0, 2), (15, 2), (16, 5), (47, 8))
  var machine = start("again: print r2 / {costly} / jump again")
  expect machine.run(_ => {}, max_steps: 99, max_bytes) == :paused and machine.steps == steps
  expect machine.run(_ => {}, max_steps: 2, max_bytes: 99) == :paused and machine.steps == steps + 2
}

test "the instruction that goes over the bytes still gives its warnings and its fault" {
  var machine = start("write 0, 8 / write r1, -1"), uses = List<Use>()
  expect machine.run(warning => uses.push(warning.use), max_bytes: 0) == :paused
  expect uses == [:output]
  expect machine.run(warning => uses.push(warning.use), max_bytes: 0) fails Fault { .. }
  expect uses == [:output, :address]
}

test "output that's been taken isn't given again" {
  var machine = start("out 1 / out 2")
  expect machine.run(_ => {}, max_steps: 1) == :paused
  expect machine.take_output() == [1]
  expect machine.run(_ => {}) == :halted
  expect machine.take_output() == [2]
}

data Stop { use: Use }

test "a caller can stop at each warning, and loses none" {
  var machine = start("write r1, 1")
  expect machine.run(warning => fail Stop { use: warning.use }) fails Stop { use: :address }
  expect machine.run(warning => fail Stop { use: warning.use }) fails Stop { use: :output }
  expect machine.run(warning => fail Stop { use: warning.use }) == :halted
}

test "the largest machine works up to its last byte, and shares its shadow pages" {
  var machine = start(
    "alloc r1, 0xc0000000 / store1 [0xffffffff], 1 / write 0xfffffffe, 2",
    Options { stack_size: (1 << 30) - 4096, heap_size: 3 << 30 },
  )
  var sources = List<Source>()
  expect machine.run(warning => sources.extend(warning.sources)) == :halted
  expect sources is [:block(region)] and region.address == 1 << 30 and region.size == 3 << 30
  expect machine.mixed_page_count() == 1
  expect machine.byte_at(0xffff_ffff) == Word { bits: 1 }
    and machine.byte_at(each(-1, 1 << 32)) is none
}
