import random
import ./sample_values { ann, bob, random_value, swayed_by, unset_from }
import ./tracking { apply }
import ./word { Word }

fn blamed(value: Value) -> List<(Origin, u64)> {
  value.shares().map(share => (share.origin, share.bits))
}

test "two fields of one byte keep their own origins" {
  packed = apply(:bit_or, unset_from(ann, 0x0f), unset_from(bob, 0xf0))
  expect blamed(packed) == [(ann, 0x0f), (bob, 0xf0)]
  expect blamed(apply(:bit_and, packed, Value.known(0x10))) == [(bob, 0x10)]
  expect blamed(apply(:shift_right, packed, Value.known(4))) == [(bob, 0x0f)]
  expect blamed(apply(:shift_left, packed, Value.known(60))) == [(ann, 0x0f << 60)]
  expect blamed(apply(:multiply, packed, Value.known(256))) == [(ann, 0x0f00), (bob, 0xf000)]
  expect blamed(apply(:divide, packed, Value.known(16))) == [(bob, 0x0f)]
  expect blamed(apply(:remainder, packed, Value.known(16))) == [(ann, 0x0f)]
}

test "a carry is blamed on the nearest unset bit below it" {
  sum = apply(:add, unset_from(ann, 0x01, bits: 0x2e), unset_from(bob, 0x10, bits: 0x01))
  expect blamed(sum) == [(ann, 0x0f), (bob, 0x70)]
}

test "a quotient is blamed on an unset divisor before its dividend" {
  quotient = apply(:divide, unset_from(ann, 1, bits: 100), unset_from(bob, 2, bits: 1))
  expect blamed(quotient) == [(bob, 0x7f)]
}

test "a product's bit that either operand can change is blamed on the first" {
  product = apply(:multiply, unset_from(ann, word.all_bits), unset_from(bob, word.all_bits))
  expect blamed(product) == [(ann, word.all_bits)]
}

test "a remainder is blamed on a wide field wherever that lies, even if its extremes agree" {
  // 255 is a multiple of 5, and a divisor of 10 passes the lowest bit through.
  field = unset_from(ann, u64(0xff) << each(1..=56))
  remainder = apply(:remainder, apply(:bit_or, field, unset_from(bob, 1)), Value.known(10))
  expect blamed(remainder) == [(ann, 0b1110), (bob, 1)]
}

test "only the part of a shift's amount that can move a bit is blamed for it" {
  amount = apply(:bit_or, unset_from(ann, 1), unset_from(bob, 8))
  expect blamed(apply(:shift_left, Value.known(0xf), amount)) == [(ann, 0x1111), (bob, 0x0e0e)]
}

test "every unset bit is blamed once, on an origin that can really change it" (seed: u64) {
  var rng = random.new(seed)
  a = random_value(edit rng, 0)
  b = random_value(edit rng, 3)
  for operation in Operation.all {
    answer = apply(operation, a, b)
    var covered: u64 = 0, changeable: u64 = 0
    for source in a.shares() + b.shares() {
      changeable |= swayed_by(source.origin, operation, a, b)
    }

    for share in answer.shares() {
      expect (covered & share.bits) == 0
      covered |= share.bits
      expect (a.shares() + b.shares()).any(source => source.origin == share.origin)

      // A product or a division may call a bit unset that nothing can change. That's no reason to
      // name a bystander beside the culprit.
      swayed = swayed_by(share.origin, operation, a, b)
      expect (share.bits & changeable & ~swayed) == 0
      expect swayed != 0 or changeable == 0
    }

    expect covered == answer.word.unset
  }
}

// Each origin has a field of 5 bits, in either operand.
test "with wider fields too, a bit that garbage often changes is blamed on one that changes it" {
  var rng = random.new(each(0..100))
  operation = each(Operation.multiply, :divide, :remainder)
  (ann_at, bob_at) = (rng.below(12), rng.below(12))
  (ann_in, bob_in) = (rng.below(2), rng.below(2))
  known = [rng.next() >> rng.below(64), rng.next() >> rng.below(64)]
  var operands = [Value.known(known[0]), Value.known(known[1])]
  operands[ann_in] = apply(:bit_xor, operands[ann_in], unset_from(ann, u64(31) << ann_at))
  operands[bob_in] = apply(:bit_xor, operands[bob_in], unset_from(bob, u64(31) << bob_at))

  answers = List.filled_by(32 * 32, n => {
    var held = copy known
    held[ann_in] ^= u64(n % 32) << ann_at
    held[bob_in] ^= u64(n / 32) << bob_at
    compute(operation, held[0], held[1])
  })

  var by_ann: u64 = 0, by_bob: u64 = 0, often: u64 = 0
  for n, answer in answers {
    by_ann |= answer ^ answers[n - n % 32]
    by_bob |= answer ^ answers[n % 32]
  }

  for place in 0..64 {
    ones = answers.count(answer => ((answer >> place) & 1) == 1)
    if min(ones, answers.size - ones) >= answers.size / 16 { often |= u64(1) << place }
  }

  for share in apply(operation, operands[0], operands[1]).shares() {
    expect (share.bits & often & ~(if share.origin == ann { by_ann } else { by_bob })) == 0
  }
}

test "every unset bit is blamed once when many are unset" (words: [Word; 4]) {
  parts = List.filled_by(4, n => unset_from(:register(u8(n)), words[n].unset, words[n].bits))
  (a, b) = (apply(:bit_xor, parts[0], parts[1]), apply(:bit_xor, parts[2], parts[3]))
  for operation in Operation.all {
    answer = apply(operation, a, b)
    var covered: u64 = 0
    for share in answer.shares() {
      expect (covered & share.bits) == 0
      expect (a.shares() + b.shares()).any(source => source.origin == share.origin)
      covered |= share.bits
    }

    expect covered == answer.word.unset
  }
}
