// A machine word with its shadow, and the rules that carry the shadow through each operation.
//
// A rule may call a bit set only if no choice of the operands' unset bits could change it.

// `bits` is what the machine really holds, garbage included. `unset` has a 1 for each bit that
// depends on something that was never set.
pub data Word { bits: u64, unset: u64 = 0 }

pub const all_bits: u64 = 0xffff_ffff_ffff_ffff
const sign_bit: u64 = 1 << 63

// The comparisons give 1 or 0. `below` is the unsigned `less`.
pub type Operation = bit_and | bit_or | bit_xor | add | subtract | equal | less | below

// What the machine computes, shadows aside.
pub inline fn compute(operation: Operation, x: u64, y: u64) -> u64 {
  match operation {
    :bit_and => x & y
    :bit_or => x | y
    :bit_xor => x ^ y
    :add => x +% y
    :subtract => x -% y
    :equal => u64(x == y)
    :less => u64((x ^ sign_bit) < (y ^ sign_bit))
    :below => u64(x < y)
  }
}

pub fn apply(operation: Operation, a: Word, b: Word) -> Word {
  unset = match operation {
    :bit_and => (a.unset | b.unset) & a.highest() & b.highest()
    :bit_or => (a.unset | b.unset) & ~a.lowest() & ~b.lowest()
    :bit_xor => a.unset | b.unset
    :add => unset_in_sum(a, b)
    :subtract => unset_in_difference(a, b)
    :equal => u64(is_equality_open(a, b))
    :less => u64(is_order_open(a.with_sign_flipped(), b.with_sign_flipped()))
    :below => u64(is_order_open(a, b))
  }

  Word { bits: compute(operation, a.bits, b.bits), unset }
}

// The least and the greatest numbers that the word could have been, with other garbage.
pub fn Word.lowest(self) -> u64 { @bits & ~@unset }
pub fn Word.highest(self) -> u64 { @bits | @unset }

fn Word.with_sign_flipped(self) -> Word { Word { bits: @bits ^ sign_bit, unset: @unset } }

// A carry only grows with the operands, so it's uncertain exactly where the two extremes differ.
fn unset_in_sum(a: Word, b: Word) -> u64 {
  a.unset | b.unset | ((a.lowest() +% b.lowest()) ^ (a.highest() +% b.highest()))
}

fn unset_in_difference(a: Word, b: Word) -> u64 {
  a.unset | b.unset | ((a.lowest() -% b.highest()) ^ (a.highest() -% b.lowest()))
}

// One pair of set bits that differ settles it.
fn is_equality_open(a: Word, b: Word) -> Bool {
  unset = a.unset | b.unset
  unset != 0 and ((a.bits ^ b.bits) & ~unset) == 0
}

fn is_order_open(a: Word, b: Word) -> Bool {
  a.lowest() < b.highest() and a.highest() >= b.lowest()
}
