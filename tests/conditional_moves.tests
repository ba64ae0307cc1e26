// Conditional moves, as a user would meet them. A " / " separates lines here.
import bittracker { Machine, Options, Report, Source, Warning, Word }

fn start(source: Str, garbage: u64 = 0) -> Machine {
  Machine.new(bittracker.assemble(source.replace(" / ", "\n")), Options { garbage })
}

fn run_quietly(source: Str, garbage: u64 = 0) -> Machine {
  var machine = start(source, garbage)
  expect machine.run(warning => panic("{warning}")) == :halted
  machine
}

fn output_of(source: Str) -> Text { run_quietly(source).output.utf8_lossy() }

// The line of each warning, and its sources.
fn warnings(source: Str, garbage: u64 = 0) -> List<(Int, List<Source>)> {
  var machine = start(source, garbage), found = List<Warning>()
  expect machine.run(warning => found.push(warning)) == :halted
  found.map(warning => (warning.site.place.line, warning.sources))
}

test "a maximum takes the same steps either way" {
  (first, greater) = each((3, 9), (12, 12))
  machine = run_quietly("mov r1, {first} / mov r2, 9 / lt r3, r1, r2 / cmov r1, r3, r2 / print r1")
  expect machine.output.utf8_lossy() == "{greater}\n" and machine.steps == 6
}

test "all 64 bits of the condition count" {
  expect output_of(
    "mov r1, 5 / cmov r1, 0x100000000, 6 / print r1 / cmov r1, -1, 7 / print r1 / cmov r1, 0, 8 / print r1"
  ) == "6\n7\n7\n"
  expect output_of("mov r1, 5 / cmov r1, {u64(1) << each(0..64)}, 6 / print r1") == "6\n"
}

test "an operand may be sp, a label or the same register as another" {
  expect output_of("mov r1, 2 / cmov r1, r1, sp / cmov r1, r1, r1 / print r1") == "1052672\n"
  expect output_of(
    "mov r1, slow / cmov r1, 1, fast / jump r1 / slow: print 0 / halt / fast: print 1"
  ) == "1\n"
  expect output_of("top: cmov r1, sp, 4 / cmov r1, top, 5 / print r1") == "4\n"
}

test "an unset value that's replaced or passed over does no harm" {
  expect output_of("mov r1, 4 / cmov r1, 0, r2 / print r1 / cmov r3, 1, 5 / print r3") == "4\n5\n"
}

test "an unset value that's chosen arrives with its origin" {
  var machine = start("alloc r1, 8 / load8 r2, [r1] / mov r3, 0 / cmov r3, 1, r2 / print r3")
  var report = Report.new()
  expect machine.run(warning => report.add(warning)) == :halted
  expect machine.output.utf8_lossy() == "0\n"
  expect "{report}" == """
    1x, first at step 5: output depends on unset bits at line 5 (`print r3`)
      from the 8-byte block at 0x101000, made at line 1 (`alloc r1, 8`)
    warnings: 1, suppressed: 0, findings: 1
    """
}

test "an unset value that's kept stays unset" {
  var machine = start("cmov r4, 0, 1 / print r4")
  expect machine.run(_ => {}) == :halted and machine.output.utf8_lossy() == "0\n"
  expect warnings("cmov r4, 0, 1 / print r4") == [(2, [:register(4)])]
}

test "a known one decides a condition, whatever its other bits are" {
  expect output_of("or r2, r2, {u64(1) << each(0..64)} / cmov r1, r2, 6 / print r1") == "6\n"
}

test "a choice that garbage makes is reported where it's used, and blamed on the condition" {
  garbage = each(0, u64.max_value())
  choice = "and r2, r9, {u64(1) << each(0..64)} / mov r1, 4 / cmov r1, r2, 6"
  expect run_quietly(choice, garbage).register(1)
    == Word { bits: if garbage == 0 { 4 } else { 6 }, unset: 2 }
  for use in ["print r1", "beq r1, 4, end / end:", "load1 r3, [r1]"] {
    expect warnings("{choice} / {use}", garbage) == [(4, [:register(9)])]
  }
}

test "bits that both values agree on stay set, whatever the condition" {
  expect output_of("mov r1, 7 / cmov r1, r2, 7 / print r1") == "7\n"
  expect output_of("mov r1, 0x107 / cmov r1, r2, 0x207 / out r1") == "\u{7}"
}

test "when garbage chooses, an unset bit is blamed on the chosen value or else on the condition" {
  (garbage, if_old, if_new) = each((u64(0), 1, 2), (1, 2, 3))
  expect warnings("cmov r1, r2, 5 / print r1", garbage) == [(2, [:register(if_old)])]
  expect warnings("mov r1, 5 / cmov r1, r2, r3 / print r1", garbage) == [(3, [:register(if_new)])]
}

const two_origins = "and r8, r8, 1 / and r9, r9, 256 / or r2, r8, r9"

test "of a condition's origins, the most significant is named" {
  expect warnings("{two_origins} / mov r1, 0 / cmov r1, r2, 1 / print r1") == [(6, [:register(9)])]
}

test "a value that's also the condition isn't blamed on a neighbor in it" {
  (offered, garbage) = (each("r2", "r3"), each(u64(0), 1, 256))
  choice = "{two_origins} / mov r3, r2 / mov r1, 0 / cmov r1, r2, {offered}"
  expect warnings("{choice} / out r1", garbage) == [(7, [:register(8)])]
}
