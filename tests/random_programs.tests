// Runs random programs on the package's machine and on a plain one, an instruction at a time.
import bittracker { Fault, Machine, Site, Word }
import random { Rng }
import ./helpers { pick, start_beside_plain, words_in }
import ./plain { Plain, memory_size }

fn random_value(edit rng: Rng) -> Text {
  if rng.chance(0.1) { return "{Int.wrap(rng.next())}" }
  pick(edit rng, words_in("r0 r1 r2 r3 r0 r1 r2 r3 0 1 3 8 15 56 240 -1 -256"))
}

// r4 holds a block, and r5 a small number that may be unset. 4088 is near the edge of a page.
fn random_base(edit rng: Rng) -> Text { pick(edit rng, words_in("r4 r4 sp sp 4088 4088 r5")) }
fn random_size(edit rng: Rng) -> Text { pick(edit rng, words_in("0 1 3 8 9 20 r5")) }

fn random_instruction(edit rng: Rng, at: Int, count: Int) -> Text {
  to = "r{rng.below(4)}"
  (x, y) = (random_value(edit rng), random_value(edit rng))
  (base, size) = (random_base(edit rng), random_size(edit rng))
  width = pick(edit rng, [1, 2, 4, 8])
  label = "L{if rng.chance(0.1) { rng.below(count) } else { min(count, at + 1 + rng.below(4)) }}"
  operations = words_in("and and or xor add sub mul div rem shl shr sar eq lt ltu")
  match rng.below(44) {
    0..=13 => "{pick(edit rng, operations)} {to}, {x}, {y}"
    14 => "mov {to}, {x}"
    15..=19 => "load{width} {to}, [{base}+{size}]"
    20..=24 => "store{width} [{base}+{size}], {x}"
    25..=27 => "{pick(edit rng, words_in("beq bne blt bge bltu bgeu"))} {x}, {y}, {label}"
    28 | 29 => "and r5, {x}, 15"
    30 => "copy {base}, {random_base(edit rng)}, {size}"
    31 => "fill {base}, {x}, {size}"
    32 => "write {base}, {size}"
    33 | 34 => "{pick(edit rng, ["out", "print"])} {x}"
    35 => "enter {size}"
    36 => "alloc r4, {size}"
    37 => "call {label}"
    38 => if rng.chance(0.5) { "in {to}" } else { "jump {label}" }
    39..=42 => "cmov {to}, {x}, {y}"
    else => ["ret", "free r4", "jump r5", "call r5"][rng.below(4)]
  }
}

const max_steps = 120

fn random_program(edit rng: Rng) -> List<Text> {
  var lines: List<Text> = ["alloc r4, 24", "enter 24", "mov r5, 2"]
  while lines.size < 60 { lines.push(random_instruction(edit rng, lines.size, 60)) }
  lines
}

data Step { has_warned: Bool = false, has_crashed: Bool = false }

fn take_step(edit machine: Machine) -> Step {
  var step = Step {}
  _ = machine.run(_ => { step.has_warned = true }, max_steps: 1) catch _ {
    return Step { ..step, has_crashed: true }
  }

  step
}

// Returns whether the plain machine crashed.
fn follow(edit plain: Plain, lines: [Text], machine: Machine, initial: fn(u64) -> u8) -> Bool {
  plain.step(lines, initial, block: machine.register(4).bits) catch _ { return true }
  false
}

fn byte_at(machine: Machine, address: u64) -> Word {
  machine.byte_at(Int(address)) else panic("an address in memory")
}

fn scrambled(word: Word, noise: u64) -> u64 { word.bits ^ (noise & word.unset) }
fn agrees(word: Word, bits: u64) -> Bool { ((word.bits ^ bits) & ~word.unset) == 0 }

test "tracking doesn't change what a program computes" {
  var rng = random.new(each(0..300))
  (lines, garbage) = (random_program(edit rng), rng.next())
  var machine = start_beside_plain(lines, garbage)
  var plain = Plain { registers: [garbage; 16], sp: 8192 }
  while plain.next < lines.size and machine.steps < max_steps {
    step = take_step(edit machine)
    expect step.has_crashed == follow(edit plain, lines, machine, at => garbage.le_bytes()[at % 8])
    if step.has_crashed { break }
    expect machine.next_line() == if plain.next < lines.size { plain.next + 1 } else { none }
    for number, bits in plain.registers { expect machine.register(number).bits == bits }
  }

  expect machine.output == plain.output
  for at in 0..Int(memory_size) {
    expect byte_at(machine, u64(at)).bits
      == u64(plain.written.get(u64(at)) else garbage.le_bytes()[at % 8])
  }
}

// The harm that the package is there to prevent is a bug that comes and goes unreported. So before
// each step, a twin of the machine gets new garbage in every unset bit.
test "without a warning, other garbage changes no branch, output or set bit" {
  var rng = random.new(each(1000..1300))
  lines = random_program(edit rng)
  var machine = start_beside_plain(lines), plain = Plain { registers: [0; 16], sp: 8192 }
  while plain.next < lines.size and machine.steps < max_steps {
    before = copy machine
    step = take_step(edit machine)
    for _ in 0..if step.has_warned { 0 } else { 4 } {
      noise = rng.next()
      var twin = Plain { ..plain, written: Map(), reserved: [], output: copy before.output }
      for number, edit bits in twin.registers {
        bits = scrambled(before.register(number), rng.next())
      }

      has_crashed = follow(
        edit twin,
        lines,
        machine,
        at => u8(scrambled(byte_at(before, at), noise.rotate_left(Int(at % 64)))),
      )
      expect has_crashed == step.has_crashed
      if not has_crashed { check_twin(twin, machine, lines.size) }
    }

    if step.has_crashed { break }
    expect not follow(edit plain, lines, machine, _ => 0)
  }
}

fn check_twin(twin: Plain, machine: Machine, line_count: Int) {
  expect machine.next_line() == if twin.next < line_count { twin.next + 1 } else { none }
  expect machine.output == twin.output
  for number, bits in twin.registers { expect agrees(machine.register(number), bits) }
  for at, byte in twin.written { expect agrees(byte_at(machine, at), byte) }
  for (address, size) in twin.reserved {
    for n in 0..Int(size) { expect byte_at(machine, address + u64(n)).unset == 0xff }
  }
}

test "only a branch, an address or output ever warns" {
  var rng = random.new(each(2000..2300))

  // With r5 always set, so is every address and size.
  var lines = random_program(edit rng)
  for edit line in lines {
    if line.starts_with("and r5") { line = "mov r5, 5" }
  }

  var machine = start_beside_plain(lines, rng.next())
  _ = machine.run(warning => {
    mnemonic = warning.site.place.text.cut(' ').0
    expect warning.use == if mnemonic.starts_with("b") { :branch } else { :output }
    expect mnemonic.starts_with("b") or mnemonic is "out" | "print" | "write"
    expect not warning.sources.is_empty()
  }, max_steps) catch Fault(_) {
    return
  }
}

fn check_calls(site: Site, running: [(Int, u64)]) {
  // The instruction after a call has the number of the call's line.
  lines = running.reversed().map(call => call.0)
  expect site.called_from.map(call => call.line) == lines.first_items(8)
  expect site.has_more_calls == (lines.size > 8)
}

test "a warning and a fault show the calls that are running, as calls come and go" {
  var rng = random.new(each(3000..3300))
  var lines = random_program(edit rng)
  for at in 3..lines.size {
    if rng.chance(0.3) {
      lines[at] = if rng.chance(0.8) { "call L{at + 1}" } else { "ret" }
    }
  }

  var machine = start_beside_plain(lines), plain = Plain { registers: [0; 16], sp: 8192 }
  while plain.next < lines.size and machine.steps < max_steps {
    _ = machine.run(
      warning => check_calls(warning.site, plain.calls),
      max_steps: 1,
    ) catch Fault(fault) {
      check_calls(fault.site, plain.calls)
      return
    }

    expect not follow(edit plain, lines, machine, _ => 0)
  }
}
