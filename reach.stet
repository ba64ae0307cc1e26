// Works out which bits of a result some of an operand's unset bits can change, for any garbage in
// the rest.
//
// A rule may give too many bits but never too few, or a suppression could hide a bug. Only those
// for products and divisions do give too many.
part proofs/reach

import ./trials { Side }
import ./word { Operation, Word, all_bits, compute, sign_bit, up_to_top_bit }

// `unset` is the shadow of the result.
pub data Calculation { operation: Operation, a: Word, b: Word, unset: u64 }

// `bits` are some of the unset bits of the operand on that side.
pub fn Calculation.reach(self, side: Side, bits: u64) -> u64 {
  Calculation { operation, a, b, unset } = self
  unset & match operation {
    :bit_and | :bit_or | :bit_xor => bits
    :add => carries(a, b, side, bits).in_sum(bits)

    // a - b is ~(~a + b), and that sum overflows just if a is below b.
    :subtract => carries(flipped(a, all_bits), b, side, bits).in_sum(bits)
    :below => carries(flipped(a, all_bits), b, side, bits).in_overflow()
    :less => carries(flipped(a, ~sign_bit), flipped(b, sign_bit), side, bits).in_overflow()
    :equal => u64(bits != 0)
    :shift_left | :shift_right | :shift_signed => if side is :left {
      shifted(bits, operation, b)
    } else {
      moved_by(bits, operation, a, b)
    }
    :multiply =>
      @by_trial(side, bits) else in_product(bits, if side is :left { b } else { a }, unset)
    :divide => @by_trial(side, bits) else in_quotient(side, bits, b, unset)
    :remainder => @by_trial(side, bits) else in_remainder(side, bits, a, b)
  }
}

fn flipped(given: Word, bits: u64) -> Word { Word { bits: given.bits ^ bits, unset: given.unset } }

// The places in a sum where a change can start a carry or stop one, and those that can pass it on.
data Carries { starts: u64, passes: u64 }

// Flipping a bit changes its carry out if the other operand's bit differs from the carry in.
inline fn carries(a: Word, b: Word, side: Side, bits: u64) -> Carries {
  least = (a.lowest() +% b.lowest()) ^ a.lowest() ^ b.lowest()
  greatest = (a.highest() +% b.highest()) ^ a.highest() ^ b.highest()
  other = if side is :left { b } else { a }
  Carries {
    starts: bits & (other.unset | (least ^ greatest) | (least ^ other.bits)),
    passes: a.unset | b.unset | (a.bits ^ b.bits),
  }
}

inline fn Carries.in_sum(self, bits: u64) -> u64 { bits | ((@starts +% @passes) ^ @passes) }

// The starts are above every place that can't pass a carry on.
inline fn Carries.in_overflow(self) -> u64 { u64(@starts > ~@passes) }

// Where the bits land, after each shift that the amount could be.
fn shifted(bits: u64, shift: Operation, amount: Word) -> u64 {
  if (amount.unset & 63) == 0 { return compute(shift, bits, amount.bits) }

  var landed: u64 = 0
  for places in 0..64 {
    if ((u64(places) ^ amount.bits) & ~amount.unset & 63) == 0 {
      landed |= compute(shift, bits, u64(places))
    }
  }

  landed
}

// The bits of a shift's result that may change when one of these unset bits of its amount flips.
pub fn moved_by(bits: u64, shift: Operation, a: Word, amount: Word) -> u64 {
  var moved: u64 = 0
  for flip in [u64(1), 2, 4, 8, 16, 32] {
    if (bits & flip) == 0 { continue }
    for places in 0..64 {
      (from, to) = (u64(places), u64(places) ^ flip)
      if ((from ^ amount.bits) & ~amount.unset & 63) != 0 { continue }
      sign_both_times = compute(shift, sign_bit, from) & compute(shift, sign_bit, to)
      moved |= compute(shift, a.bits, from) ^ compute(shift, a.bits, to)
      moved |= compute(shift, a.unset, from) & ~sign_both_times
    }
  }

  moved
}

fn Calculation.by_trial(self, side: Side, bits: u64) -> u64? {
  trials.all_changed_by(@operation, @a, @b, side, bits)
}

fn in_product(bits: u64, factor: Word, unset: u64) -> u64 {
  highest = factor.highest()
  if highest.is_power_of_two() { return bits *% highest }

  least_change = lowest_bit(bits) *% lowest_bit(highest)
  (0 -% least_change) & in_change_of(bits.checked_mul(highest) else all_bits, unset)
}

fn in_quotient(side: Side, bits: u64, divisor: Word, unset: u64) -> u64 {
  if side is :right { return all_bits }
  if divisor.is_known_power_of_two() { return bits / divisor.bits }
  in_change_of(bits.ceil_div(max(divisor.lowest(), 1)), unset)
}

fn in_remainder(side: Side, bits: u64, dividend: Word, divisor: Word) -> u64 {
  // These go straight through from the dividend, and change nothing else.
  kept = if dividend.highest() < divisor.lowest() {
    all_bits
  } else {
    lowest_bit(divisor.highest()) -% 1
  }

  if side is :right { return ~kept }
  if (bits & ~kept) == 0 { bits } else { bits | ~kept }
}

// The bits that can change if a result goes up or down by at most this much. A carry can't pass a
// bit that's set, since it would flip it.
fn in_change_of(most: u64, unset: u64) -> u64 {
  open = up_to_top_bit(most) | unset
  open & ~(open +% 1)
}

fn lowest_bit(n: u64) -> u64 { n & (0 -% n) }
