// A plain machine with no shadows, written from README.md. It runs the text of a program, and
// shares no code with the package.

pub data Plain {
  next: Int = 0,
  registers: [u64; 16],
  sp: u64,
  written: Map<u64, u8> = Map(),
  reserved: List<(u64, u64)> = [],  // The start and size of each frame and block so far.
  calls: List<(Int, u64)> = [],
  blocks: Set<u64> = Set(),
  output: List<u8> = [],
}

pub const stack_bottom: u64 = 4096
pub const memory_size: u64 = 3 * 4096

pub data Crash {}

// The label of instruction number n is Ln.
fn Plain.operand(self, text: Str) -> u64 {
  if text == "sp" { return @sp }
  number = text.trim_prefix("r").trim_prefix("L").to_int() else panic("a generated operand")
  if text.starts_with("r") { @registers[number] } else { u64.wrap(number) }
}

fn arithmetic(mnemonic: Str, x: u64, y: u64) -> u64? {
  places = Int(y % 64)
  match mnemonic {
    "and" => x & y
    "or" => x | y
    "xor" => x ^ y
    "add" => x +% y
    "sub" => x -% y
    "mul" => x *% y
    "div" => x.checked_div(y) else u64.max_value()
    "rem" => x - y * (x.checked_div(y) else 0)
    "shl" => x <<% places
    "shr" => x >> places
    "sar" => if x >= 1 << 63 { ~(~x >> places) } else { x >> places }
    "eq" => u64(x == y)
    "lt" => u64(Int.wrap(x) < Int.wrap(y))
    "ltu" => u64(x < y)
    else => none
  }
}

fn is_taken(mnemonic: Str, x: u64, y: u64) -> Bool? {
  match mnemonic {
    "beq" => x == y
    "bne" => x != y
    "blt" => Int.wrap(x) < Int.wrap(y)
    "bge" => Int.wrap(x) >= Int.wrap(y)
    "bltu" => x < y
    "bgeu" => x >= y
    else => none
  }
}

fn check_range(start: u64, size: u64) {
  if size > 0 and i128(start) + i128(size) > i128(memory_size) { fail Crash {} }
}

fn Plain.read(self, start: u64, size: u64, initial: fn(u64) -> u8) -> List<u8> {
  check_range(start, size)
  List.filled_by(Int(size), n => @written.get(start + u64(n)) else initial(start + u64(n)))
}

fn Plain.put(edit self, start: u64, bytes: [u8]) {
  check_range(start, u64(bytes.size))
  for n, byte in bytes { @written[start + u64(n)] = byte }
}

fn Plain.lower_sp(edit self, size: u64) {
  if size > @sp - stack_bottom { fail Crash {} }
  @sp = (@sp - size).round_down(8)
}

// Runs one instruction. `initial` gives a byte that hasn't been written, and `block` is the address
// that an `alloc` gets. There's no input.
pub fn Plain.step(edit self, lines: [Text], initial: fn(u64) -> u8, block: u64) {
  line = lines[@next].replace("[", "").replace("]", "").replace("+", " ").replace(",", "")
  words = line.words().list()
  mnemonic = words[0]
  var operands = words[1..].map(text => @operand(text))
  operands.grow_to(3, 0)
  (x, y, z) = (operands[0], operands[1], operands[2])
  width = mnemonic.last_bytes(1).to_u64() else 0
  var answer = arithmetic(mnemonic, y, z)
  @next += 1

  match mnemonic.trim_suffix("{width}") {
    "mov" => answer = y
    "cmov" => if y != 0 { answer = z }
    "in" => answer = u64.max_value()
    "load" => answer = @read(y +% z, width, initial).load_le64_padded()
    "store" => @put(x +% y, z.le_bytes()[..Int(width)])
    "copy" => @put(x, @read(y, z, initial))
    "fill" => @put(x, @read(x, z, initial).map(_ => u8.wrap(y)))
    "out" => @output.push(u8.wrap(x))
    "print" => @output.extend("{Int.wrap(x)}\n")
    "write" => @output.append(@read(x, y, initial))
    "enter" => {
      @lower_sp(x)
      @reserved.push((@sp, x))
    }
    "alloc" => {
      answer = block
      _ = @blocks.add(block)
      @reserved.push((block, y))
    }
    "free" => if not @blocks.swap_remove(x) { fail Crash {} }
    "jump" | "call" => {
      if x > u64(lines.size) { fail Crash {} }
      if mnemonic == "call" {
        @calls.push((@next, @sp))
        @lower_sp(8)
      }

      @next = Int(x)
    }
    "ret" => (@next, @sp) = @calls.pop() else fail Crash {}
    else => if is_taken(mnemonic, x, y) == true { @next = Int(z) }
  }

  if answer is some(bits) {
    @registers[words[1][1..].to_int() else panic("a register")] = bits
  }
}
