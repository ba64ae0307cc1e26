// Why the rules lose no uncertainty.
part of word

pub proof fn each_rule_covers(operation: Operation, a: Word, b: Word, x: u64, y: u64) {
  require could_be(a, x), could_be(b, y)

  claim could_be(apply(operation, a, b), compute(operation, x, y)) by {
    if operation is :bit_and | :bit_or | :bit_xor { masks_cover(operation, a, b, x, y) }
    if operation is :add { sum_covers(a, b, x, y) }
    if operation is :subtract { difference_covers(a, b, x, y) }
    if operation is :multiply { product_covers(a, b, x, y) }
    if operation is :divide { quotient_covers(a, b, x, y) }
    if operation is :remainder { remainder_covers(a, b, x, y) }
    if operation is :shift_left | :shift_right | :shift_signed {
      shift_covers(operation, a, b, x, y)
    }

    if operation is :equal | :less | :below { comparisons_cover(operation, a, b, x, y) }
  }
}

proof fn masks_cover(operation: Operation, a: Word, b: Word, x: u64, y: u64) {
  require operation is :bit_and | :bit_or | :bit_xor
  require could_be(a, x), could_be(b, y)

  claim could_be(apply(operation, a, b), compute(operation, x, y))
}

proof fn comparisons_cover(operation: Operation, a: Word, b: Word, x: u64, y: u64) {
  require operation is :equal | :less | :below
  require could_be(a, x), could_be(b, y)

  claim could_be(apply(operation, a, b), compute(operation, x, y))
}

proof fn difference_covers(a: Word, b: Word, x: u64, y: u64) {
  require could_be(a, x), could_be(b, y)

  claim could_be(Word { bits: a.bits -% b.bits, unset: unset_in_difference(a, b) }, x -% y)
}

proof fn product_covers(a: Word, b: Word, x: u64, y: u64) {
  require could_be(a, x), could_be(b, y)

  claim could_be(Word { bits: a.bits *% b.bits, unset: unset_in_product(a, b) }, x *% y)
}

proof fn shift_covers(shift: Operation, a: Word, amount: Word, x: u64, y: u64) {
  require shift is :shift_left | :shift_right | :shift_signed
  require could_be(a, x), could_be(amount, y)

  spec changed = compute(shift, a.bits, amount.bits) ^ compute(shift, x, y)
  claim (changed & ~unset_in_shift(shift, a, amount)) == 0

  places = y & 63
  shift_moves_garbage(shift, a, x, Int(places))
  prove compute(shift, x, y) == compute(shift, x, places)
  if (amount.unset & 63) == 0 {
    prove (amount.bits & 63) == places
  } else {
    doubt = doubt_from(shift, a, amount, places)
    prove ((places ^ amount.bits) & ~amount.unset & 63) == 0
    prove (changed & ~doubt) == 0
    unset = unset_in_any_shift(shift, a, amount)
    subsets_chain(compute(shift, a.bits, amount.bits) ^ compute(shift, x, y), doubt, unset)
  }
}

proof fn subsets_chain(inner: u64, middle: u64, outer: u64) {
  require (inner & ~middle) == 0, (middle & ~outer) == 0

  claim (inner & ~outer) == 0
}

pub proof fn shift_moves_garbage(shift: Operation, a: Word, x: u64, places: Int) {
  require shift is :shift_left | :shift_right | :shift_signed
  require could_be(a, x), 0 <= places < 64

  spec changed = compute(shift, a.bits, u64(places)) ^ compute(shift, x, u64(places))
  claim (changed & ~compute(shift, a.unset, u64(places))) == 0
}

// Whatever the garbage, `total` could be the sum of all the rows but those of `digits`.
spec fn covers_rows(total: Word, a: Word, b: Word, digits: u64) -> Bool {
  every x: u64 {
    every y: u64 {
      if could_be(a, x) and could_be(b, y) { could_be(total, x *% (y & ~digits)) }
    }
  }
}

proof fn set_operands_have_one_product(a: Word, b: Word) {
  claim if (a.unset | b.unset) == 0 { covers_rows(Word { bits: a.bits *% b.bits }, a, b, 0) }

  if (a.unset | b.unset) == 0 {
    prove every x: u64 {
      if could_be(a, x) { x == a.bits }
    }

    prove every y: u64 {
      if could_be(b, y) { y == b.bits }
    }
  }
}

proof fn adding_a_row(total: Word, a: Word, b: Word, digits: u64) {
  require digits != 0, covers_rows(total, a, b, digits)

  spec row = row_at(a, b, digits.trailing_zeros())
  spec sum = Word { bits: total.bits +% row.bits, unset: unset_in_sum(total, row) }
  claim covers_rows(sum, a, b, digits & (digits - 1))

  prove every x: u64 {
    every y: u64 {
      if could_be(a, x) and could_be(b, y) { could_be(sum, x *% (y & ~(digits & (digits - 1)))) }
    }
  } by {
    place = digits.trailing_zeros()
    one_more_digit(x, y, digits)
    row_covers(a, b, x, y, place)
    sum_covers(total, row, x *% (y & ~digits), row_of(x, y, place))
  }
}

spec fn row_of(x: u64, y: u64, place: Int) -> u64 {
  require 0 <= place < 64

  if ((y >> place) & 1) == 1 { x <<% place } else { 0 }
}

proof fn one_more_digit(x: u64, y: u64, digits: u64) {
  require digits != 0

  claim x *% (y & ~(digits & (digits - 1)))
    == (x *% (y & ~digits)) +% row_of(x, y, digits.trailing_zeros())

  place = digits.trailing_zeros()
  if ((y >> place) & 1) == 1 {
    prove (y & ~(digits & (digits - 1))) == (y & ~digits) +% (u64(1) <<% place) by bits
    products_distribute(x, y & ~digits, u64(1) <<% place)
    prove x *% (u64(1) <<% place) == x <<% place
  } else {
    prove (y & ~(digits & (digits - 1))) == (y & ~digits) by bits
  }
}

proof fn products_distribute(x: u64, y: u64, z: u64) { claim x *% (y +% z) == (x *% y) +% (x *% z) }

proof fn row_covers(a: Word, b: Word, x: u64, y: u64, place: Int) {
  require could_be(a, x), could_be(b, y), 0 <= place < 64

  claim could_be(row_at(a, b, place), row_of(x, y, place))
}

proof fn sum_covers(a: Word, b: Word, x: u64, y: u64) {
  require could_be(a, x), could_be(b, y)

  claim could_be(Word { bits: a.bits +% b.bits, unset: unset_in_sum(a, b) }, x +% y)
}

proof fn quotient_covers(a: Word, b: Word, x: u64, y: u64) {
  require could_be(a, x), could_be(b, y)

  spec changed = compute(:divide, a.bits, b.bits) ^ compute(:divide, x, y)
  claim (changed & ~unset_in_quotient(a, b)) == 0

  if b.is_known_power_of_two() {
    places = b.bits.trailing_zeros()
    prove y == b.bits
    prove compute(:divide, x, y) == x >> places
    shift_moves_garbage(:shift_right, a, x, places)
  } else {
    // Both quotients lie between the extremes, so both start with the bits that those share.
    quotient_lies_between(a, b, x, y)
    quotient_lies_between(a, b, a.bits, b.bits)
    shared_top_bits(
      compute(:divide, a.lowest(), b.highest()),
      compute(:divide, a.highest(), b.lowest()),
      compute(:divide, a.bits, b.bits),
      compute(:divide, x, y),
    )
  }
}

proof fn quotient_lies_between(a: Word, b: Word, x: u64, y: u64) {
  require could_be(a, x), could_be(b, y)

  claim compute(:divide, a.lowest(), b.highest()) <= compute(:divide, x, y)
  claim compute(:divide, x, y) <= compute(:divide, a.highest(), b.lowest())

  // A quotient grows with its dividend, and shrinks as its divisor grows.
  lies_between(a, x)
  lies_between(b, y)
}

proof fn lies_between(word: Word, number: u64) {
  require could_be(word, number)

  claim word.lowest() <= number <= word.highest()
}

proof fn shared_top_bits(least: u64, greatest: u64, m: u64, n: u64) {
  require least <= m <= greatest, least <= n <= greatest

  claim ((m ^ n) & ~up_to_top_bit(least ^ greatest)) == 0
}

proof fn remainder_covers(a: Word, b: Word, x: u64, y: u64) {
  require could_be(a, x), could_be(b, y)

  spec changed = compute(:remainder, a.bits, b.bits) ^ compute(:remainder, x, y)
  claim (changed & ~unset_in_remainder(a, b)) == 0

  if (a.unset | b.unset) == 0 {
    prove x == a.bits and y == b.bits
  } else if b.is_known_power_of_two() {
    prove y == b.bits
    prove compute(:remainder, x, y) == x & (b.bits - 1)
    prove compute(:remainder, a.bits, b.bits) == a.bits & (b.bits - 1)
  } else {
    // A remainder is no more than its dividend, and less than a divisor that isn't 0.
    lies_between(a, x)
    lies_between(b, y)
    greatest = if b.lowest() == 0 { a.highest() } else { min(a.highest(), b.highest() - 1) }
    shared_top_bits(0, greatest, compute(:remainder, a.bits, b.bits), compute(:remainder, x, y))
  }
}

pub proof fn set_operands_stay_set(operation: Operation, a: Word, b: Word) {
  claim if (a.unset | b.unset) == 0 {
    apply(operation, a, b) == Word { bits: compute(operation, a.bits, b.bits) }
  } by {
    prove a.lowest() == a.bits and a.highest() == a.bits
    prove b.lowest() == b.bits and b.highest() == b.bits
    if operation is :divide { prove unset_in_quotient(a, b) == 0 }
    if operation is :add { prove unset_in_sum(a, b) == 0 }
    if operation is :subtract { prove unset_in_difference(a, b) == 0 }
    if operation is :shift_left | :shift_right | :shift_signed {
      prove unset_in_shift(operation, a, b) == 0
    }

    cases operation
  }
}
