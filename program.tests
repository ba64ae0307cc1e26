test "operands become slots, and a dotted label belongs to its routine" {
  program = assemble("""
    first:              ; A comment: with a colon.
    .loop:  load4   r3, [sp - 8]
            bne     r3, -8, .loop
    second:
    .loop:  blt     r15, first, .loop
    """)

  expect program.constants == [0xffff_ffff_ffff_fff8, 0]
  expect program.instructions == [
    Instruction { code: :load4, a: 3, b: stack_pointer, c: first_constant },
    Instruction { code: :if_not_equal, a: 3, b: first_constant, c: 0 },
    Instruction { code: :if_less, a: 15, b: first_constant + 1, c: 2 },
    Instruction { code: :halt, a: 0, b: 0, c: 0 },
  ]

  expect program.lines[2].place()
    == Place { line: 5, text: "blt r15, first, .loop", routine: "second" }
}

expect assemble("halt\nin r1").reads_input()
expect not assemble("in: out in ; in r1").reads_input()

expect parse_number("0xffffFFFFffffFFFF") == u64.max_value()
expect parse_number("18446744073709551615") == u64.max_value()
expect parse_number("-9223372036854775808") == u64(1) << 63

expect parse_number(each("18446744073709551616", "-9223372036854775809", "0x10000000000000000"))
  is none

expect parse_number(each("", "-", "0x", "0xg", "--1", "1 2")) is none

fn complaint(source: Str) -> Text {
  _ = assemble(source) catch error { return "{error}" }
  "none"
}

expect complaint("halt\n\nfly r1") == "line 3: `fly` isn't an instruction"
expect complaint("add r1, r2") == "line 1: `add` takes 3 operands"
expect complaint(each("cmov r1, r2", "cmov r1, 1, 2, 3")) == "line 1: `cmov` takes 3 operands"
expect complaint("cmov sp, 1, 2") == "line 1: `sp` isn't one of the registers r0 to r15"
expect complaint("cmov 3, 1, 2") == "line 1: `3` isn't one of the registers r0 to r15"

expect complaint(each("cmov r1, 1x, 2", "cmov r1, 0, 1x"))
  == "line 1: `1x` isn't a register, a label or a 64-bit number"

expect complaint("ret r1") == "line 1: `ret` takes 0 operands"
expect complaint("mov sp, 0") == "line 1: `sp` isn't one of the registers r0 to r15"
expect complaint("mov r16, 0") == "line 1: `r16` isn't one of the registers r0 to r15"
expect complaint("out 1x") == "line 1: `1x` isn't a register, a label or a 64-bit number"

expect complaint("load1 r1, [r2-r3]")
  == "line 1: `-r3` isn't a register, a label or a 64-bit number"

expect complaint("load1 r1, r2") == "line 1: `r2` isn't an address, such as [r1], [r1+r2] or [sp+8]"
expect complaint("a:\n.x: halt\nb: jump .x") == "line 3: `.x` isn't a label in this program"
expect complaint("r1: halt") == "line 1: `r1` can't be the name of a label"
expect complaint("a:\na:") == "line 2: `a` is already a label"

type Piece = Int where 0 <= it < 20

const pieces: List<Text> = [
  "add ", "beq ", "load8 ", "store1 ", "out ", "r1", "sp", ",", "[", "]", "+", "-", "0x", "7", "a",
  ".", ":", ";", "\n", "é",
]

test "any jumble is assembled or refused, without a panic" (picks: List<Piece>, text: Text) {
  _ = complaint(picks.map(pick => pieces[pick]).join(""))
  _ = complaint(text)
}
