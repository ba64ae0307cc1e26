// The machine's instruction set. README.md says what each instruction does.

// An operand is a slot: one of the registers, the stack pointer, or a constant of the program.
// Reading all three alike means that no instruction needs a second form for constants.
pub const register_count = 16
pub const stack_pointer = register_count
pub const first_constant = stack_pointer + 1

// An address takes two operands, which are added. A label is an instruction's number, not a slot.
pub type Operand = register | value | address | label

// An instruction's operands fill a, b and c in the order that they're written.
pub data Instruction { code: Code, a: u32, b: u32, c: u32 }

const binary: List<Operand> = [:register, :value, :value]
const branch: List<Operand> = [:value, :value, :label]
const three_values: List<Operand> = [:value, :value, :value]

pub table Code | mnemonic: Str | operands: List<Operand> {
  move         | "mov"         | [:register, :value]
  bit_and      | "and"         | binary
  bit_or       | "or"          | binary
  bit_xor      | "xor"         | binary
  add          | "add"         | binary
  subtract     | "sub"         | binary
  multiply     | "mul"         | binary
  divide       | "div"         | binary
  remainder    | "rem"         | binary
  shift_left   | "shl"         | binary
  shift_right  | "shr"         | binary
  shift_signed | "sar"         | binary
  equal        | "eq"          | binary
  less         | "lt"          | binary
  below        | "ltu"         | binary
  if_equal     | "beq"         | branch
  if_not_equal | "bne"         | branch
  if_less      | "blt"         | branch
  if_not_less  | "bge"         | branch
  if_below     | "bltu"        | branch
  if_not_below | "bgeu"        | branch
  jump         | "jump"        | [:value]
  call         | "call"        | [:value]
  return_back  | "ret"         | []
  halt         | "halt"        | []
  load1        | "load1"       | [:register, :address]
  load2        | "load2"       | [:register, :address]
  load4        | "load4"       | [:register, :address]
  load8        | "load8"       | [:register, :address]
  store1       | "store1"      | [:address, :value]
  store2       | "store2"      | [:address, :value]
  store4       | "store4"      | [:address, :value]
  store8       | "store8"      | [:address, :value]
  copy_bytes   | "copy"        | three_values
  fill         | "fill"        | three_values
  enter        | "enter"       | [:value]
  allocate     | "alloc"       | [:register, :value]
  free         | "free"        | [:value]
  input        | "in"          | [:register]
  output       | "out"         | [:value]
  print        | "print"       | [:value]
  write        | "write"       | [:value, :value]
}
