// Laws of the shadow rules. This file is only here for its proofs.
import ./word { Operation, Word, apply, compute, could_be }

// No uncertainty is lost: a bit that's called set is the same whatever the garbage was.
pub proof fn set_bits_ignore_garbage(operation: Operation, a: Word, b: Word, x: u64, y: u64) {
  require could_be(a, x), could_be(b, y)

  claim could_be(apply(operation, a, b), compute(operation, x, y))

  word.each_rule_covers(operation, a, b, x, y)
}

// None is made up, either.
pub proof fn set_operands_give_a_set_result(operation: Operation, x: u64, y: u64) {
  claim apply(operation, Word { bits: x }, Word { bits: y })
    == Word { bits: compute(operation, x, y), unset: 0 }
}

pub proof fn a_known_zero_masks(a: Word, b: Word) {
  spec known_zeros = ~(a.bits | a.unset) | ~(b.bits | b.unset)

  claim (apply(:bit_and, a, b).unset & known_zeros) == 0
}

pub proof fn a_known_one_masks(a: Word, b: Word) {
  spec known_ones = (a.bits & ~a.unset) | (b.bits & ~b.unset)

  claim (apply(:bit_or, a, b).unset & known_ones) == 0
}
