// A machine word with its shadow, and the rules that carry the shadow through each operation.
//
// A rule may call a bit set only if no choice of the operands' unset bits could change it.
part proofs/word

// `bits` is what the machine really holds, garbage included. `unset` has a 1 for each bit that
// depends on something that was never set.
pub data Word { bits: u64, unset: u64 = 0 }

pub const all_bits: u64 = 0xffff_ffff_ffff_ffff
pub const sign_bit: u64 = 1 << 63

// A shift uses the low 6 bits of its amount. Division is unsigned, and dividing by 0 gives all ones
// and leaves the dividend over. The comparisons give 1 or 0, and `below` is the unsigned `less`.
pub type Operation =
  | bit_and
  | bit_or
  | bit_xor
  | add
  | subtract
  | multiply
  | divide
  | remainder
  | shift_left
  | shift_right
  | shift_signed
  | equal
  | less
  | below

// What the machine computes, shadows aside.
pub inline fn compute(operation: Operation, x: u64, y: u64) -> u64 {
  match operation {
    :bit_and => x & y
    :bit_or => x | y
    :bit_xor => x ^ y
    :add => x +% y
    :subtract => x -% y
    :multiply => x *% y
    :divide => if y == 0 { all_bits } else { x / y }
    :remainder => if y == 0 { x } else { x % y }
    :shift_left => x <<% Int(y & 63)
    :shift_right => x >> Int(y & 63)
    :shift_signed => u64.wrap(Int.wrap(x) >> Int(y & 63))
    :equal => u64(x == y)
    :less => u64((x ^ sign_bit) < (y ^ sign_bit))
    :below => u64(x < y)
  }
}

pub fn apply(operation: Operation, a: Word, b: Word) -> Word {
  unset = match operation {
    :bit_and => (a.unset | b.unset) & a.highest() & b.highest()
    :bit_or => (a.unset | b.unset) & ~a.lowest() & ~b.lowest()
    :bit_xor => a.unset | b.unset
    :add => unset_in_sum(a, b)
    :subtract => unset_in_difference(a, b)
    :multiply => unset_in_product(a, b)
    :divide => unset_in_quotient(a, b)
    :remainder => unset_in_remainder(a, b)
    :shift_left | :shift_right | :shift_signed => unset_in_shift(operation, a, b)
    :equal => u64(is_equality_open(a, b))
    :less => u64(is_order_open(a.with_sign_flipped(), b.with_sign_flipped()))
    :below => u64(is_order_open(a, b))
  }

  Word { bits: compute(operation, a.bits, b.bits), unset }
}

// Gives `offered` if the condition isn't zero, and otherwise `kept`. If garbage decides which, a
// bit is set only where the two are known to agree.
pub fn choose(condition: Word, kept: Word, offered: Word) -> Word {
  chosen = if condition.bits == 0 { kept } else { offered }
  if not is_equality_open(condition, Word { bits: 0 }) { return chosen }
  Word { bits: chosen.bits, unset: kept.unset | offered.unset | (kept.bits ^ offered.bits) }
}

// The least and the greatest numbers that the word could have been, with other garbage.
pub fn Word.lowest(self) -> u64 { @bits & ~@unset }
pub fn Word.highest(self) -> u64 { @bits | @unset }

// Dividing by such a word is just a shift or a mask.
pub fn Word.is_known_power_of_two(self) -> Bool { @unset == 0 and @bits.is_power_of_two() }

fn Word.with_sign_flipped(self) -> Word { Word { bits: @bits ^ sign_bit, unset: @unset } }

// A carry only grows with the operands, so it's uncertain exactly where the two extremes differ.
fn unset_in_sum(a: Word, b: Word) -> u64 {
  a.unset | b.unset | ((a.lowest() +% b.lowest()) ^ (a.highest() +% b.highest()))
}

fn unset_in_difference(a: Word, b: Word) -> u64 {
  a.unset | b.unset | ((a.lowest() -% b.highest()) ^ (a.highest() -% b.lowest()))
}

// Long multiplication, so that known zeros in either operand still mask.
fn unset_in_product(a: Word, b: Word) -> u64 {
  claim covers_rows(Word { bits: a.bits *% b.bits, unset: result }, a, b, 0)
  claim if (a.unset | b.unset) == 0 { result == 0 }

  proof set_operands_have_one_product(a, b)
  if (a.unset | b.unset) == 0 { return 0 }

  var total = Word { bits: 0 }, digits = b.highest()
  while digits != 0 {
    decreases digits
    invariant covers_rows(total, a, b, digits)
    invariant total.bits == a.bits *% (b.bits & ~digits)

    place = digits.trailing_zeros()
    row = row_at(a, b, place)
    proof adding_a_row(total, a, b, digits)
    proof one_more_digit(a.bits, b.bits, digits)
    total = Word { bits: total.bits +% row.bits, unset: unset_in_sum(total, row) }
    digits &= digits - 1
  }

  total.unset
}

// `a` times one binary digit of `b`.
inline fn row_at(a: Word, b: Word, place: Int) -> Word {
  Word {
    bits: if ((b.bits >> place) & 1) == 1 { a.bits <<% place } else { 0 },
    unset: (if ((b.unset >> place) & 1) == 1 { a.highest() } else { a.unset }) <<% place,
  }
}

// The bits that the least and the greatest quotients start with are the same in all of them.
fn unset_in_quotient(a: Word, b: Word) -> u64 {
  if b.is_known_power_of_two() { return a.unset >> b.bits.trailing_zeros() }

  least = compute(:divide, a.lowest(), b.highest())
  greatest = compute(:divide, a.highest(), b.lowest())
  up_to_top_bit(least ^ greatest)
}

fn unset_in_remainder(a: Word, b: Word) -> u64 {
  if (a.unset | b.unset) == 0 { return 0 }
  if b.is_known_power_of_two() { return a.unset & (b.bits - 1) }

  up_to_top_bit(if b.lowest() == 0 { a.highest() } else { min(a.highest(), b.highest() - 1) })
}

pub fn up_to_top_bit(n: u64) -> u64 {
  if n == 0 { 0 } else { all_bits >> n.leading_zeros() }
}

// If the amount is uncertain, every amount that it could be is tried.
fn unset_in_shift(shift: Operation, a: Word, amount: Word) -> u64 {
  if (amount.unset & 63) == 0 {
    compute(shift, a.unset, amount.bits)
  } else {
    unset_in_any_shift(shift, a, amount)
  }
}

fn unset_in_any_shift(shift: Operation, a: Word, amount: Word) -> u64 {
  claim every places in 0..64 { (doubt_from(shift, a, amount, u64(places)) & ~result) == 0 }

  var unset: u64 = 0
  for places in 0..64 {
    invariant every done in 0..places { (doubt_from(shift, a, amount, u64(done)) & ~unset) == 0 }

    unset |= doubt_from(shift, a, amount, u64(places))
  }

  unset
}

// The bits that would be unset or different after a shift by `places`, if the amount could be that.
fn doubt_from(shift: Operation, a: Word, amount: Word, places: u64) -> u64 {
  if ((places ^ amount.bits) & ~amount.unset & 63) != 0 { return 0 }

  compute(shift, a.unset, places)
    | (compute(shift, a.bits, places) ^ compute(shift, a.bits, amount.bits))
}

// One pair of set bits that differ settles it.
fn is_equality_open(a: Word, b: Word) -> Bool {
  unset = a.unset | b.unset
  unset != 0 and ((a.bits ^ b.bits) & ~unset) == 0
}

fn is_order_open(a: Word, b: Word) -> Bool {
  a.lowest() < b.highest() and a.highest() >= b.lowest()
}

// Whether other garbage in the unset bits could have made the word this number.
pub spec fn could_be(word: Word, number: u64) -> Bool { ((word.bits ^ number) & ~word.unset) == 0 }

pub spec fn Word.raised(self, places: Int) -> Word {
  require 0 <= places < 64

  Word { bits: @bits <<% places, unset: @unset <<% places }
}

pub spec fn Word.lowered(self, places: Int) -> Word {
  require 0 <= places < 64

  Word { bits: @bits >> places, unset: @unset >> places }
}

// One of the word's bytes with its shadow, counting from the lowest.
pub spec fn Word.byte(self, n: Int) -> Word {
  if not (0 <= n < 8) { return Word { bits: 0 } }
  Word { bits: (@bits >> (8 * n)) & 0xff, unset: (@unset >> (8 * n)) & 0xff }
}
