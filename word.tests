expect apply(:bit_and, Word { bits: 0xab, unset: 0xf0 }, Word { bits: 0x0f }) == Word { bits: 0x0b }

test "an uncertain carry runs until a pair of zeros stops it" {
  expect apply(:add, Word { bits: 0b0110, unset: 1 }, Word { bits: 1 }).unset == 0b1111
  expect apply(:add, Word { bits: 0b0100, unset: 1 }, Word { bits: 1 }).unset == 0b0011
}

test "a comparison is set if the set bits decide it" {
  expect apply(:equal, Word { bits: 8, unset: 7 }, Word { bits: 0 }) == Word { bits: 0 }
  expect apply(:equal, Word { bits: 0, unset: 7 }, Word { bits: 0 }) == Word { bits: 1, unset: 1 }
  expect apply(:below, Word { bits: 0, unset: 7 }, Word { bits: 8 }) == Word { bits: 1 }
  expect apply(:less, Word { bits: all_bits, unset: 7 }, Word { bits: 0 }) == Word { bits: 1 }
}

// Every number that the word could have been.
fn possibilities(word: Word) -> List<u64> {
  var numbers: List<u64> = [word.bits]
  for position in 0..64 {
    bit = u64(1) << position
    if (word.unset & bit) != 0 { numbers.append(numbers.map(number => number ^ bit)) }
  }

  numbers
}

// The bits that some garbage really changes, found by trying all of it.
fn changeable_bits(operation: Operation, a: Word, b: Word) -> u64 {
  var changed: u64 = 0
  for x in possibilities(a) {
    for y in possibilities(b) {
      changed |= compute(operation, x, y) ^ compute(operation, a.bits, b.bits)
    }
  }

  changed
}

fn check_rule(operation: Operation, a: Word, b: Word) {
  expect apply(operation, a, b).unset == changeable_bits(operation, a, b)
}

test "each rule matches trying all garbage, for every 3-bit word at either end" {
  operation = each(Operation.all)
  position = each(0, 61)
  words =
    List.filled_by(64, n => Word { bits: u64(n % 8) << position, unset: u64(n / 8) << position })
  for a in words {
    for b in words { check_rule(operation, a, b) }
  }
}

fn with_unset(bits: u64, positions: [u8; 3]) -> Word {
  var unset: u64 = 0
  for position in positions { unset |= u64(1) << (position % 64) }
  Word { bits, unset }
}

test "each rule matches trying all garbage, for whole words" (
  x: u64,
  y: u64,
  in_x: [u8; 3],
  in_y: [u8; 3],
) {
  for operation in Operation.all {
    check_rule(operation, with_unset(x, in_x), with_unset(y, in_y))
    check_rule(operation, with_unset(x, in_x), Word { bits: y })
    check_rule(operation, Word { bits: x }, with_unset(y, in_y))
  }
}
