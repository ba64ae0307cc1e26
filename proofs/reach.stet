// Why the rules lose no source.
part of reach

// Other garbage in some of an operand's unset bits. `x` and `y` are what the operands held before.
pub spec data Change { side: Side, bits: u64, flips: u64, x: u64, y: u64 }

pub spec fn Change.fits(self, a: Word, b: Word) -> Bool {
  word.could_be(a, @x)
    and word.could_be(b, @y)
    and (@flips & ~@bits) == 0
    and (@bits & ~(if @side is :left { a.unset } else { b.unset })) == 0
}

spec fn Change.new_x(self) -> u64 {
  if @side is :left { @x ^ @flips } else { @x }
}

spec fn Change.new_y(self) -> u64 {
  if @side is :left { @y } else { @y ^ @flips }
}

// The bits of the result that it changes.
pub spec fn Change.effect(self, operation: Operation) -> u64 {
  compute(operation, @x, @y) ^ compute(operation, @new_x(), @new_y())
}

pub proof fn each_rule_covers(given: Calculation, change: Change) {
  spec operation = given.operation

  require operation is not :multiply | :divide | :remainder
  require if operation is :shift_left | :shift_right | :shift_signed { given.b.unset == 0 }
  require given.unset == word.apply(operation, given.a, given.b).unset,
    change.fits(given.a, given.b)

  claim is_within(change.effect(operation), given.reach(change.side, change.bits))

  Calculation { a, b, unset, .. } = given
  Change { side, bits, .. } = change
  changed = change.effect(operation)
  shadows_cover(operation, a, b, change)
  if operation is :bit_and | :bit_or | :bit_xor {
    masks_cover(operation, a, b, change)
    both_cover(changed, unset, bits)
  } else if operation is :equal {
    equalities_cover(a, b, change)
  } else if operation is :add {
    sums_cover(a, b, change)
  } else if operation is :subtract {
    differences_cover(a, b, change)
  } else if operation is :below {
    unsigned_orders_cover(a, b, change)
  } else if operation is :less {
    signed_orders_cover(a, b, change)
  } else {
    shifts_cover(operation, a, b, change)
    if side is :right { nothing_is_within(given.reach(side, bits)) }
  }
}

pub spec fn is_within(inner: u64, outer: u64) -> Bool {
  opaque

  (inner & ~outer) == 0
}

proof fn nothing_is_within(outer: u64) { claim is_within(0, outer) }

proof fn both_cover(changed: u64, one: u64, other: u64) {
  require is_within(changed, one), is_within(changed, other)

  claim is_within(changed, one & other)
}

proof fn shadows_cover(operation: Operation, a: Word, b: Word, change: Change) {
  require change.fits(a, b)

  claim is_within(change.effect(operation), word.apply(operation, a, b).unset)

  word.each_rule_covers(operation, a, b, change.new_x(), change.new_y())
  differ_where_unset(
    word.apply(operation, a, b),
    compute(operation, change.x, change.y),
    compute(operation, change.new_x(), change.new_y()),
  )
}

proof fn differ_where_unset(given: Word, one: u64, other: u64) {
  require word.could_be(given, one), word.could_be(given, other)

  claim is_within(one ^ other, given.unset)
}

proof fn masks_cover(operation: Operation, a: Word, b: Word, change: Change) {
  require operation is :bit_and | :bit_or | :bit_xor, change.fits(a, b)

  claim is_within(change.effect(operation), change.bits)
}

proof fn equalities_cover(a: Word, b: Word, change: Change) {
  require change.fits(a, b)

  claim is_within(change.effect(:equal), u64(change.bits != 0))
}

proof fn sums_cover(a: Word, b: Word, change: Change) {
  require change.fits(a, b)

  claim is_within(change.effect(:add), carries(a, b, change.side, change.bits).in_sum(change.bits))

  Change { side, bits, flips, x, y } = change
  if side is :left {
    carries_cover(a, b, x, y, bits, flips)
  } else {
    carries_cover(b, a, y, x, bits, flips)
    prove carries(a, b, :right, bits) == carries(b, a, :left, bits)
  }
}

proof fn differences_cover(a: Word, b: Word, change: Change) {
  require change.fits(a, b)

  spec found = carries(flipped(a, all_bits), b, change.side, change.bits)
  claim is_within(change.effect(:subtract), found.in_sum(change.bits))

  opposite = Change { ..change, x: ~change.x }
  sums_cover(flipped(a, all_bits), b, opposite)
  prove change.effect(:subtract) == opposite.effect(:add) by bits
}

// The carries of the real sum are among those that the rule allows for.
proof fn carries_cover(a: Word, b: Word, x: u64, y: u64, bits: u64, flips: u64) {
  require word.could_be(a, x), word.could_be(b, y), (flips & ~bits) == 0, (bits & ~a.unset) == 0

  spec changed = (x +% y) ^ ((x ^ flips) +% y)
  claim is_within(changed, carries(a, b, :left, bits).in_sum(bits))

  allowed = carries(a, b, :left, bits)
  real = Carries { starts: flips & ((x +% y) ^ x), passes: flips | (x ^ y) }
  prove (changed & ~real.in_sum(flips)) == 0 by bits
  prove (real.starts & ~allowed.starts) == 0 by bits
  more_carries_reach_further(changed, real, allowed, flips, bits)
}

proof fn more_carries_reach_further(
  changed: u64,
  few: Carries,
  more: Carries,
  flips: u64,
  bits: u64,
) {
  require (few.starts & ~more.starts) == 0, (few.passes & ~more.passes) == 0, (flips & ~bits) == 0
  require (few.starts & ~few.passes) == 0,
    (more.starts & ~more.passes) == 0,
    (more.starts & ~bits) == 0
  require (changed & ~few.in_sum(flips)) == 0

  claim (changed & ~more.in_sum(bits)) == 0 by bits
}

proof fn unsigned_orders_cover(a: Word, b: Word, change: Change) {
  require change.fits(a, b)

  spec found = carries(flipped(a, all_bits), b, change.side, change.bits)
  claim is_within(change.effect(:below), found.in_overflow())
}

proof fn signed_orders_cover(a: Word, b: Word, change: Change) {
  require change.fits(a, b)

  spec found = carries(flipped(a, ~sign_bit), flipped(b, sign_bit), change.side, change.bits)
  claim is_within(change.effect(:less), found.in_overflow())

  unsigned = Change { ..change, x: change.x ^ sign_bit, y: change.y ^ sign_bit }
  unsigned_orders_cover(flipped(a, sign_bit), flipped(b, sign_bit), unsigned)
  prove flipped(flipped(a, sign_bit), all_bits) == flipped(a, ~sign_bit)
  prove unsigned.new_x() == change.new_x() ^ sign_bit
    and unsigned.new_y() == change.new_y() ^ sign_bit
}

proof fn shifts_cover(shift: Operation, a: Word, b: Word, change: Change) {
  require shift is :shift_left | :shift_right | :shift_signed, change.fits(a, b), b.unset == 0

  claim if change.side is :right { change.effect(shift) == 0 }
  claim is_within(change.effect(shift), compute(shift, change.bits, b.bits))

  prove change.y == b.bits and change.new_y() == b.bits by bits

  word.shift_moves_garbage(
    shift,
    Word { bits: change.x, unset: change.bits },
    change.new_x(),
    Int(b.bits & 63),
  )
}
