import ./tests/helpers { all_garbage }

expect apply(:bit_and, Word { bits: 0xab, unset: 0xf0 }, Word { bits: 0x0f }) == Word { bits: 0x0b }

test "an uncertain carry runs until a pair of zeros stops it" {
  expect apply(:add, Word { bits: 0b0110, unset: 1 }, Word { bits: 1 }).unset == 0b1111
  expect apply(:add, Word { bits: 0b0100, unset: 1 }, Word { bits: 1 }).unset == 0b0011
}

test "a comparison is set if the set bits decide it" {
  expect apply(:equal, Word { bits: 8, unset: 7 }, Word { bits: 0 }) == Word { bits: 0 }
  expect apply(:equal, Word { bits: 0, unset: 7 }, Word { bits: 0 }) == Word { bits: 1, unset: 1 }
  expect apply(:below, Word { bits: 0, unset: 7 }, Word { bits: 8 }) == Word { bits: 1 }
  expect apply(:less, Word { bits: all_bits, unset: 7 }, Word { bits: 0 }) == Word { bits: 1 }
}

test "a shift brings in set bits, unless it copies an unset sign" {
  top_byte = Word { bits: 0, unset: 0xff << 56 }
  expect apply(:shift_left, top_byte, Word { bits: 8 }).unset == 0
  expect apply(:shift_right, top_byte, Word { bits: 56 }).unset == 0xff
  expect apply(:shift_signed, top_byte, Word { bits: 56 }).unset == all_bits
}

test "a known zero masks a product, and small operands keep the top bits set" {
  byte = Word { bits: 0x5a, unset: 0xff }
  expect apply(:multiply, byte, Word { bits: 0 }).unset == 0
  expect apply(:multiply, Word { bits: 0 }, byte).unset == 0
  expect apply(:multiply, byte, Word { bits: 12 }).unset == 0xffc
  expect apply(:divide, byte, Word { bits: 10 }).unset == 0x1f
  expect apply(:remainder, byte, Word { bits: 10 }).unset == 0xf
}

test "a power of two works as a shift or a mask" (a: Word, power: u8) {
  places = Word { bits: u64(power % 64) }
  factor = Word { bits: u64(1) << (power % 64) }
  expect apply(:multiply, a, factor) == apply(:shift_left, a, places)
  expect apply(:multiply, factor, a) == apply(:shift_left, a, places)
  expect apply(:divide, a, factor) == apply(:shift_right, a, places)
  expect apply(:remainder, a, factor) == apply(:bit_and, a, Word { bits: factor.bits - 1 })
}

// The bits that some garbage really changes, found by trying all of it.
fn changeable_bits(operation: Operation, a: Word, b: Word) -> u64 {
  var changed: u64 = 0
  for in_a in all_garbage(a.unset) {
    for in_b in all_garbage(b.unset) {
      changed |= compute(operation, a.bits ^ in_a, b.bits ^ in_b)
        ^ compute(operation, a.bits, b.bits)
    }
  }

  changed
}

// Products and quotients may call too many bits unset. The other rules are exact.
fn check_rule(operation: Operation, a: Word, b: Word) {
  unset = apply(operation, a, b).unset
  changeable = changeable_bits(operation, a, b)
  if operation is :multiply | :divide | :remainder {
    expect (changeable & ~unset) == 0
  } else {
    expect unset == changeable
  }
}

test "each rule matches trying all garbage, for every 3-bit word at either end" {
  operation = each(Operation.all)
  position = each(0, 61)
  words =
    List.filled_by(64, n => Word { bits: u64(n % 8) << position, unset: u64(n / 8) << position })
  for a in words {
    for b in words { check_rule(operation, a, b) }
  }
}

fn with_unset(bits: u64, positions: [u8; 3]) -> Word {
  var unset: u64 = 0
  for position in positions { unset |= u64(1) << (position % 64) }
  Word { bits, unset }
}

test "each rule matches trying all garbage, for whole words" (
  x: u64,
  y: u64,
  in_x: [u8; 3],
  in_y: [u8; 3],
) {
  for operation in Operation.all {
    check_rule(operation, with_unset(x, in_x), with_unset(y, in_y))
    check_rule(operation, with_unset(x, in_x), Word { bits: y })
    check_rule(operation, Word { bits: x }, with_unset(y, in_y))
  }
}

// With too many possibilities to try them all, here are the two extremes and one other.
fn some_possibilities(word: Word, noise: u64) -> [u64; 3] {
  [word.lowest(), word.highest(), word.bits ^ (noise & word.unset)]
}

test "no rule loses uncertainty when many bits are unset" (a: Word, b: Word, noise: [u64; 2]) {
  for operation in Operation.all {
    answer = apply(operation, a, b)
    for x in some_possibilities(a, noise[0]) {
      for y in some_possibilities(b, noise[1]) {
        expect ((answer.bits ^ compute(operation, x, y)) & ~answer.unset) == 0
      }
    }
  }
}
