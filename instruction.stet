// The machine's instruction set. README.md says what each instruction does.
import ./word { Operation }

// An operand is a slot: one of the registers, the stack pointer, or a constant of the program.
// Reading all three alike means that no instruction needs a second form for constants.
pub const register_count = 16
pub const stack_pointer = register_count
pub const first_constant = stack_pointer + 1

// An address takes two operands, which are added. A label is an instruction's number, not a slot.
pub type Operand = register | value | address | label

// An instruction's operands fill a, b and c in the order that they're written.
pub data Instruction { code: Code, a: u32, b: u32, c: u32 }

const binary: List<Operand> = [:register, :value, :value]
const branch: List<Operand> = [:value, :value, :label]
const three_values: List<Operand> = [:value, :value, :value]

pub table Code | mnemonic: Str | operands: List<Operand> {
  move         | "mov"         | [:register, :value]
  move_if      | "cmov"        | binary
  bit_and      | "and"         | binary
  bit_or       | "or"          | binary
  bit_xor      | "xor"         | binary
  add          | "add"         | binary
  subtract     | "sub"         | binary
  multiply     | "mul"         | binary
  divide       | "div"         | binary
  remainder    | "rem"         | binary
  shift_left   | "shl"         | binary
  shift_right  | "shr"         | binary
  shift_signed | "sar"         | binary
  equal        | "eq"          | binary
  less         | "lt"          | binary
  below        | "ltu"         | binary
  if_equal     | "beq"         | branch
  if_not_equal | "bne"         | branch
  if_less      | "blt"         | branch
  if_not_less  | "bge"         | branch
  if_below     | "bltu"        | branch
  if_not_below | "bgeu"        | branch
  jump         | "jump"        | [:value]
  call         | "call"        | [:value]
  return_back  | "ret"         | []
  halt         | "halt"        | []
  load1        | "load1"       | [:register, :address]
  load2        | "load2"       | [:register, :address]
  load4        | "load4"       | [:register, :address]
  load8        | "load8"       | [:register, :address]
  store1       | "store1"      | [:address, :value]
  store2       | "store2"      | [:address, :value]
  store4       | "store4"      | [:address, :value]
  store8       | "store8"      | [:address, :value]
  copy_bytes   | "copy"        | three_values
  fill         | "fill"        | three_values
  enter        | "enter"       | [:value]
  allocate     | "alloc"       | [:register, :value]
  free         | "free"        | [:value]
  input        | "in"          | [:register]
  output       | "out"         | [:value]
  print        | "print"       | [:value]
  write        | "write"       | [:value, :value]
}

// What kind of thing an instruction does, for claims. A branch is taken if its comparison's answer
// is the Bool, and a load or a store has a width.
pub spec type Action =
  | move
  | move_if
  | calculate(Operation)
  | branch(Operation, Bool)
  | jump
  | call
  | return_back
  | halt
  | load(Int)
  | store(Int)
  | copy_bytes
  | fill
  | enter
  | allocate
  | free
  | input
  | output
  | print
  | write

pub spec fn Instruction.action(self) -> Action {
  match @code {
    :move => :move
    :move_if => :move_if
    :bit_and => :calculate(:bit_and)
    :bit_or => :calculate(:bit_or)
    :bit_xor => :calculate(:bit_xor)
    :add => :calculate(:add)
    :subtract => :calculate(:subtract)
    :multiply => :calculate(:multiply)
    :divide => :calculate(:divide)
    :remainder => :calculate(:remainder)
    :shift_left => :calculate(:shift_left)
    :shift_right => :calculate(:shift_right)
    :shift_signed => :calculate(:shift_signed)
    :equal => :calculate(:equal)
    :less => :calculate(:less)
    :below => :calculate(:below)
    :if_equal => :branch(:equal, true)
    :if_not_equal => :branch(:equal, false)
    :if_less => :branch(:less, true)
    :if_not_less => :branch(:less, false)
    :if_below => :branch(:below, true)
    :if_not_below => :branch(:below, false)
    :jump => :jump
    :call => :call
    :return_back => :return_back
    :halt => :halt
    :load1 => :load(1)
    :load2 => :load(2)
    :load4 => :load(4)
    :load8 => :load(8)
    :store1 => :store(1)
    :store2 => :store(2)
    :store4 => :store(4)
    :store8 => :store(8)
    :copy_bytes => :copy_bytes
    :fill => :fill
    :enter => :enter
    :allocate => :allocate
    :free => :free
    :input => :input
    :output => :output
    :print => :print
    :write => :write
  }
}

// Whether its first operand is a slot that it writes.
pub spec fn Instruction.has_destination(self) -> Bool {
  @action() is :move | :move_if | :calculate(_) | :load(_) | :allocate | :input
}
