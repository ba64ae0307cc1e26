// Values for the tests of private modules, which tests/helpers.tests can't see.
import random
import ./tests/helpers { all_garbage, pick }
import ./tracking { apply }
import ./value { Origin, Value }
import ./word { Operation, Word, compute }

pub const ann: Origin = :register(1)
pub const bob: Origin = :register(2)

pub fn unset_from(origin: Origin, unset: u64, bits: u64 = 0) -> Value {
  Value { word: Word { bits, unset }, blame: :one(origin) }
}

// Has up to three unset bits, each from a different register.
pub fn random_value(edit rng: random.Rng, first_register: u8) -> Value {
  width = pick(edit rng, [4, 8, 64])
  var value = Value.known(rng.next() >> (64 - width))
  for n in 0..rng.below(4) {
    bit = u64(1) << rng.below(width)
    value = apply(:bit_xor, value, unset_from(:register(first_register + u8(n)), bit))
  }

  value
}

// The result's bits that change, for some garbage, when only the origin's bits are flipped.
pub fn swayed_by(origin: Origin, operation: Operation, a: Value, b: Value) -> u64 {
  in_a = a.shares().first_where(share => share.origin == origin)?.bits else 0
  in_b = b.shares().first_where(share => share.origin == origin)?.bits else 0
  var swayed: u64 = 0
  for a_flip in all_garbage(a.word.unset) {
    for b_flip in all_garbage(b.word.unset) {
      (x, y) = (a.word.bits ^ a_flip, b.word.bits ^ b_flip)
      swayed |= compute(operation, x, y) ^ compute(operation, x ^ in_a, y ^ in_b)
    }
  }

  swayed
}
