// When a warning is given, and which source it names. A " / " separates lines here.
import bittracker { Use, Warning, Word }
import ./helpers { run_quietly, warnings_of }

fn summary(warning: Warning) -> Text {
  sources = warning.sources.map(source => match source {
    :register(number) => "r{number}"
    :unreserved => "unreserved"
    :frame(region) => "frame {region.site.place.line}"
    :block(region) => "block {region.site.place.line}"
  })

  "{warning.use.name} {warning.site.place.line}: {sources.join(", ")}"
}

fn warnings(source: Str) -> List<Text> { warnings_of(source).map(summary) }

expect warnings("beq r1, 0, end / end: halt") == ["branch 1: r1"]
expect warnings("and r1, r1, 1 / add r1, r1, 3 / jump r1 / halt") == ["branch 3: r1"]
expect warnings("load1 r1, [r2] / store1 [8+r3], 0") == ["address 1: r2", "address 2: r3"]
expect warnings("copy r1, r2, r3 / fill 8, 0, r4") == ["address 1: r1, r2, r3", "address 2: r4"]

expect warnings("enter r1 / alloc r3, r2 / add r3, r3, r4 / free r3")
  == ["address 1: r1", "address 2: r2", "address 4: r4"]

expect warnings("out r1 / print r2 / write 8, 1")
  == ["output 1: r1", "output 2: r2", "output 3: unreserved"]

expect warnings("write r1, 1") == ["address 1: r1", "output 1: unreserved"]

test "each use is reported, every time" {
  expect warnings("mov r2, 3 / again: out r1 / sub r2, r2, 1 / bne r2, 0, again")
    == ["output 2: r1"; 3]
}

test "copying and computing are quiet, and the origin survives them" {
  copies =
    "alloc r1, 16 / enter 16 / copy sp, r1, 16 / load4 r2, [sp+6] / mov r3, r2 / mul r3, r3, 3"
      + " / store2 [7], r3 / load1 r4, [8] / fill 100, r4, 20 / div r5, 1, r5 / lt r6, r4, 9"

  expect warnings(copies) == []
  expect warnings(copies + " / write 119, 1") == ["output 12: block 1"]
}

test "a bit that's masked off by a known zero counts as set" {
  flags = "alloc r1, 1 / load1 r2, [r1] / or r2, r2, 1 / store1 [r1], r2 / load1 r3, [r1]"
  expect warnings(flags + " / and r3, r3, 1 / print r3") == []
  expect warnings(flags + " / and r3, r3, 3 / print r3") == ["output 7: block 1"]
  expect warnings(flags + " / beq r3, 0, end / end:") == []
  expect warnings(flags + " / beq r3, 1, end / end:") == ["branch 6: block 1"]
}

test "bits that can't matter are quiet" {
  expect warnings("shl r1, r1, 8 / out r1") == []
  expect warnings("xor r1, r1, r1 / sub r2, r2, r2 / print r1 / print r2 / beq r3, r3, end / end:")
    == []
  expect warnings("add r1, r1, r1 / and r1, r1, 1 / out r1") == []
  expect warnings("copy r1, r2, 0 / write r1, 0") == []
}

test "a register that's compared with itself is quiet" {
  expect warnings("{each("eq", "lt", "ltu")} r2, r1, r1 / print r2") == []
  expect warnings("{each("beq", "bne", "blt", "bge", "bltu", "bgeu")} r1, r1, end / end:") == []
}

test "an address that doubles a register loses its top bit, and no other" {
  access = each("load1 r2, [r1+r1]", "store1 [r1+r1], 0")
  expect warnings("shl r1, r1, 63 / {access}") == []
  expect warnings("shl r1, r1, 63 / and r3, r3, {1 << each(0, 62)} / or r1, r1, r3 / {access}")
    == ["address 4: r3"]
}

test "reused memory is unset again, and is blamed on its new owner" {
  expect warnings("alloc r1, 8 / store8 [r1], 7 / free r1 / alloc r1, 8 / write r1, 1")
    == ["output 5: block 4"]
  expect warnings(
    "call f / call g / halt / f: enter 8 / store8 [sp], 7 / ret / g: enter 8 / write sp, 1 / ret"
  ) == ["output 8: frame 7"]
}

test "two sources in one byte are told apart" {
  packed =
    "alloc r1, 1 / enter 1 / load1 r2, [r1] / load1 r3, [sp] / and r2, r2, 0x0f / and r3, r3, 0xf0"
      + " / or r2, r2, r3 / store1 [0], r2 / load1 r4, [0]"

  expect warnings(packed + " / and r4, r4, 0x08 / out r4") == ["output 11: block 1"]
  expect warnings(packed + " / and r4, r4, 0x10 / out r4") == ["output 11: frame 2"]
  expect warnings(packed + " / out r4") == ["output 10: block 1, frame 2"]
}

test "a product, a quotient or a remainder isn't blamed on a neighbor that can't change it" {
  (steps, culprit) = each(
    // The known 1 between the two bytes stops the borrow.
    ("shl r3, r3, 9 / or r3, r3, 256 / or r2, r2, r3 / mul r2, r2, -1 / shr r2, r2, 9", "frame 2"),
    // A last digit is odd just when its number is.
    ("shl r3, r3, 8 / or r2, r2, r3 / rem r2, r2, 10 / and r2, r2, 1", "block 1"),
    // The divisor is always too large to take anything away.
    ("or r3, r3, 256 / rem r2, r2, r3", "block 1"),
    // 100 and 101 both go into 128 once.
    ("and r2, r2, 128 / and r3, r3, 1 / or r3, r3, 100 / div r2, r2, r3", "block 1"),
  )

  found = warnings("alloc r1, 1 / enter 1 / load1 r2, [r1] / load1 r3, [sp] / {steps} / print r2")
  expect found == ["output {6 + steps.count(" / ")}: {culprit}"]
}

const all_bits = u64.max_value()
const sign_bit: u64 = 1 << 63

// An instruction that reads r1, with the number that r1 holds and the bits of it that are used.
data Reading { instruction: Text, holds: u64, use: Use? = none, used: u64 = all_bits }

const readings: List<Reading> = [
  Reading { instruction: "beq r1, 5, end", holds: 5, use: :branch },
  Reading { instruction: "bne 5, r1, end", holds: 5, use: :branch },
  Reading { instruction: "bltu 0, r1, end", holds: 0, use: :branch },
  Reading { instruction: "bgeu r1, -1, end", holds: all_bits, use: :branch },
  Reading { instruction: "blt r1, 0, end", holds: 0, use: :branch, used: sign_bit },
  Reading { instruction: "bge -1, r1, end", holds: 0, use: :branch, used: sign_bit },
  Reading { instruction: "jump r1", holds: 5, use: :branch },
  Reading { instruction: "call r1", holds: 5, use: :branch },
  Reading { instruction: "load1 r2, [r1]", holds: 8, use: :address },
  Reading { instruction: "load2 r2, [8+r1]", holds: 8, use: :address },
  Reading { instruction: "load4 r2, [r1-8]", holds: 8, use: :address },
  Reading { instruction: "load8 r2, [r1]", holds: 8, use: :address },
  Reading { instruction: "store1 [r1], 0", holds: 8, use: :address },
  Reading { instruction: "store2 [8+r1], 0", holds: 8, use: :address },
  Reading { instruction: "store4 [r1-8], 0", holds: 8, use: :address },
  Reading { instruction: "store8 [r1], 0", holds: 8, use: :address },
  Reading { instruction: "copy r1, 8, 8", holds: 8, use: :address },
  Reading { instruction: "copy 8, r1, 8", holds: 8, use: :address },
  Reading { instruction: "copy 8, 8, r1", holds: 8, use: :address },
  Reading { instruction: "copy 8, 8, r1", holds: 0, use: :address },
  Reading { instruction: "fill r1, 0, 8", holds: 8, use: :address },
  Reading { instruction: "fill 8, 0, r1", holds: 8, use: :address },
  Reading { instruction: "fill 8, 0, r1", holds: 0, use: :address },
  Reading { instruction: "write r1, 8", holds: 8, use: :address },
  Reading { instruction: "write 8, r1", holds: 8, use: :address },
  Reading { instruction: "write 8, r1", holds: 0, use: :address },
  Reading { instruction: "enter r1", holds: 8, use: :address },
  Reading { instruction: "alloc r2, r1", holds: 8, use: :address },
  Reading { instruction: "free r1", holds: 0x10_1000, use: :address },
  Reading { instruction: "out r1", holds: 8, use: :output, used: 0xff },
  Reading { instruction: "print r1", holds: 8, use: :output },
  Reading { instruction: "mov r2, r1", holds: 8 },
  Reading { instruction: "store1 [8], r1", holds: 8 },
  Reading { instruction: "store2 [7], r1", holds: 8 },
  Reading { instruction: "store4 [8], r1", holds: 8 },
  Reading { instruction: "store8 [4093], r1", holds: 8 },
  Reading { instruction: "fill 3, r1, 20", holds: 8 },
  Reading { instruction: "fill r1, 0, 0", holds: 8 },
  Reading { instruction: "copy r1, r1, 0", holds: 8 },
  Reading { instruction: "write r1, 0", holds: 8 },
]

// The memory that's read is set, so that the inner loop has no other reason to pass these up.
test "one unset bit, in any place of any operand, warns exactly if it's used" {
  Reading { instruction, holds, use, used } = each(readings)
  for place in 0..64 {
    bit = u64(1) << place
    found = warnings(
      "fill 0, 0, 32 / alloc r3, 8 / and r1, r9, {bit} / xor r1, r1, {holds} / {instruction} / end:"
    )

    expect found == if use is some(kind) and (bit & used) != 0 { ["{kind.name} 5: r9"] } else { [] }
  }
}

test "one unset bit, in any place, survives each way of copying it" {
  copying = each(
    "mov r2, r1",
    "store8 [8], r1 / load8 r2, [8]",
    "store8 [4093], r1 / load8 r2, [4093]",
    "store8 [8], r1 / copy 4091, 8, 8 / load8 r2, [4091]",
    "store8 [8], r1 / copy 9, 0, 9000 / load8 r2, [17]",
  )

  for place in 0..64 {
    bit = u64(1) << place
    tracked = run_quietly("fill 0, 0, 9999 / and r1, r9, {bit} / {copying}")
    expect tracked.register(2) == Word { bits: 0, unset: bit }
  }
}

test "a long write is reported for one unset bit, wherever that is" {
  size = 3 * 4096 + 5
  at = each(0, 7, 8, 4095, 4096, 8191, 3 * 4096, size - 1, size)
  found = warnings(
    "fill 3, 0, {size} / and r1, r9, {1 << (at % 8)} / store1 [3+{at}], r1 / write 3, {size}"
  )

  expect found == if at < size { ["output 4: r9"] } else { [] }
}

test "a write of a mebibyte is reported for its last byte" {
  expect warnings("alloc r1, 0x100000 / fill r1, 0, 0xfffff / write r1, 0x100000")
    == ["output 3: block 1"]
}
