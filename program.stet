// Assembles text into a program, and remembers where each instruction was written.
import ./instruction { Code, Instruction, Operand, first_constant, register_count, stack_pointer }
import ./lines { Line, Place, Routine }
import ./word { compute }

// The instructions end with a `halt` that has no line, so a program can't run off its end.
pub type Program {
  internal readonly instructions: List<Instruction>,
  internal readonly lines: List<Line>,
  internal readonly constants: List<u64>,
}
  // So nothing overwrites a constant, and the stack pointer is never unset.
  claim every each in @instructions { writes_only_registers(each) }

// Where an instruction was written, for claims.
pub spec fn Program.place_of(self, instruction: Int) -> Place? {
  @lines.get(instruction)?.stands_for()
}

// Whether it has an `in`.
pub fn Program.reads_input(self) -> Bool { @instructions.any(each => each.code is :input) }

spec fn writes_only_registers(given: Instruction) -> Bool {
  if given.has_destination() { given.a < register_count }
}

pub type Mistake =
  | unknown_instruction
  | operand_count(Int)  // How many the instruction takes.
  | not_a_register
  | not_a_value
  | not_an_address
  | unknown_label
  | bad_label
  | duplicate_label

// `text` is the part of the line that's wrong.
pub data SyntaxError { line: Int, text: Text, mistake: Mistake }

SyntaxError is Shown {
  fn text(self) -> Text {
    problem = match @mistake {
      :unknown_instruction => "isn't an instruction"
      :operand_count(count) => "takes {count.with_noun("operand", "operands")}"
      :not_a_register => "isn't one of the registers r0 to r15"
      :not_a_value => "isn't a register, a label or a 64-bit number"
      :not_an_address => "isn't an address, such as [r1], [r1+r2] or [sp+8]"
      :unknown_label => "isn't a label in this program"
      :bad_label => "can't be the name of a label"
      :duplicate_label => "is already a label"
    }

    "line {@line}: `{@text}` {problem}"
  }
}

// Reads assembly language, as README.md describes it. Fails at the first mistake that it finds.
pub fn assemble(source: Str) -> Program fails SyntaxError {
  var assembler = Assembler {}
  lines = assembler.find_labels(source)
  var instructions = List<Instruction>()
  for line in lines { instructions.push(assembler.translate(line)) }
  instructions.push(Instruction { code: :halt, a: 0, b: 0, c: 0 })
  Program { instructions, lines, constants: assembler.slots.keys() }
}

type Assembler { labels: Map<(Int, Text), Int> = Map(), slots: Map<u64, u32> = Map() }
  // A constant's slot follows from its place in the program's list of them.
  claim every at, entry in @slots.entry_list() { entry.value == first_constant + at }

// The first pass. Returns the lines that have an instruction, without labels or comments.
fn Assembler.find_labels(edit self, source: Str) -> List<Line> {
  var lines = List<Line>(), routine: Frozen<Routine>? = none
  for index, written in source.lines() {
    line = index + 1
    var text = written.cut(';').0.trim()
    if text.cut(':') is (label, some(rest)) {
      if not is_label(label) { fail SyntaxError { line, text: label, mistake: :bad_label } }
      if not label.starts_with(".") { routine = Frozen.of(Routine { name: label, line }) }

      key = label_key(label, routine?.line else 0)
      if @labels.put(key, lines.size) is not none {
        fail SyntaxError { line, text: label, mistake: :duplicate_label }
      }

      text = rest.trim()
    }

    if not text.is_empty() {
      lines.push(Line.new(line, text.words().list().join(" "), routine))
    }
  }

  lines
}

fn is_label(text: Str) -> Bool {
  name = text.trim_prefix(".")
  first = name.get(0) else return false
  not first.is_digit()
    and name.bytes.all(c => c.is_letter() or c.is_digit() or c == '_')
    and register_slot(text) is none
}

// A label that starts with a dot belongs to its routine.
fn label_key(label: Str, routine_line: Int) -> (Int, Text) {
  (if label.starts_with(".") { routine_line } else { 0 }, label)
}

fn register_slot(text: Str) -> u32? {
  if text == "sp" { return stack_pointer }
  number = try (try text.strip_prefix("r")).parse_digits(10)
  if number < register_count { u32(number) } else { none }
}

// A negative number is its two's complement.
fn parse_number(text: Str) -> u64? {
  digits = text.trim_prefix("-")
  size = try if digits.strip_prefix("0x") is some(hex) { parse_hex(hex) } else { digits.to_u64() }
  if digits.size == text.size { size } else if size <= 1 << 63 { 0 -% size } else { none }
}

fn parse_hex(digits: Str) -> u64? {
  if digits.is_empty() { return none }
  var number: u64 = 0
  for digit in digits.bytes {
    number = (try number.checked_mul(16)) | u64(try digit.to_digit(16))
  }

  number
}

fn error_in(line: Line, text: Str, mistake: Mistake) -> SyntaxError {
  SyntaxError { line: line.number(), text, mistake }
}

fn Assembler.translate(edit self, line: Line) -> Instruction {
  claim if succeeds { writes_only_registers(result) }

  (mnemonic, rest) = line.text().cut(' ')
  code = Code.all.first_where(each => each.mnemonic == mnemonic)
    else fail error_in(line, mnemonic, :unknown_instruction)
  var written = List<Str>()
  if rest is some(operands) { written = operands.split(',').list() }
  if written.size != code.operands.size {
    fail error_in(line, mnemonic, :operand_count(code.operands.size))
  }

  var fields = List<u32>()
  for at, operand in code.operands {
    invariant if at == 0 {
      fields.is_empty()
    } else if code.operands[0] is :register {
      fields.size > 0 and fields[0] < register_count
    } else {
      true
    }

    fields.append(@operand(operand, written[at].trim(), line))
  }

  fields.grow_to(3, 0)
  @without_twins(Instruction { code, a: fields[0], b: fields[1], c: fields[2] })
}

fn Assembler.operand(edit self, operand: Operand, text: Str, line: Line) -> List<u32> {
  claim if succeeds and operand is :register { result.size == 1 and result[0] < register_count }

  match operand {
    :register => {
      if register_slot(text) is some(slot) and slot != stack_pointer { return [slot] }
      fail error_in(line, text, :not_a_register)
    }
    :value => [@value(text, line)]
    :label => [@label(text, line)]
    :address => {
      inside =
        text.strip_prefix("[")?.strip_suffix("]") else fail error_in(line, text, :not_an_address)
      (base, offset) = match (inside.cut('+'), inside.cut('-')) {
        ((left, some(right)), _) => (left, "{right.trim()}")
        (_, (left, some(right))) => (left, "-{right.trim()}")
        else => (inside, "0")
      }

      if base.is_blank() or offset.is_empty() { fail error_in(line, text, :not_an_address) }
      [@value(base.trim(), line), @value(offset, line)]
    }
  }
}

fn Assembler.value(edit self, text: Str, line: Line) -> u32 {
  if register_slot(text) is some(slot) { return slot }
  if is_label(text) { return @constant(@label(text, line)) }
  @constant(parse_number(text) else fail error_in(line, text, :not_a_value))
}

fn Assembler.label(self, text: Str, line: Line) -> u32 {
  key = label_key(text, line.routine_line)
  u32(@labels.get(key) else fail error_in(line, text, :unknown_label))
}

fn Assembler.constant(edit self, number: u64) -> u32 {
  claim @slots.keys().get(result - first_constant) == number
  claim (old @slots).keys().is_prefix_of(@slots.keys())

  next = u32(first_constant + @slots.size)
  @slots.get_or_insert(number, next)
}

// The shadow rules take two operands to be unrelated, which is too gloomy when they're the same
// register: `xor r1, r1, r1` is zero whatever r1 held. So those are rewritten to say what they
// mean.
fn Assembler.without_twins(edit self, given: Instruction) -> Instruction {
  claim every held: List<u64> {
    if holds_constants(held, @slots.keys()) { does_the_same(given, result, held) }
  }

  claim (old @slots).keys().is_prefix_of(@slots.keys())
  claim if writes_only_registers(given) { writes_only_registers(result) }

  match given.code {
    :bit_xor | :subtract | :equal | :less | :below if given.b == given.c => Instruction {
      ..given,
      b: @constant(0),
      c: @constant(0),
    }
    :add if given.b == given.c => Instruction { ..given, code: :shift_left, c: @constant(1) }
    :if_equal | :if_not_equal | :if_less | :if_not_less | :if_below | :if_not_below
      if given.a == given.b => Instruction { ..given, a: @constant(0), b: @constant(0) }
    else => given
  }
}

// `held` is the number in each slot.
spec fn holds_constants(held: [u64], constants: [u64]) -> Bool {
  every at, number in constants { held.get(first_constant + at) == number }
}

spec fn does_the_same(one: Instruction, other: Instruction, held: [u64]) -> Bool {
  match (one.action(), other.action()) {
    (:calculate(first), :calculate(second)) => one.a == other.a
      and answer(first, one.b, one.c, held) == answer(second, other.b, other.c, held)
    (:branch(first, _), _) => one.code == other.code
      and one.c == other.c
      and answer(first, one.a, one.b, held) == answer(first, other.a, other.b, held)
    else => one == other
  }
}

spec fn answer(operation: word.Operation, left: u32, right: u32, held: [u64]) -> u64 {
  compute(operation, held.get(left) else 0, held.get(right) else 0)
}
