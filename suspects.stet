// Keeps every origin that may reach each bit of a word, in a space that depends only on their
// makers.
//
// A list of suspects is in order of maker. Origins with one maker never share a bit, since a report
// can't tell them apart: the one that has a bit stands for all of them that reach it.
import ./chain { max_calls }
import ./value { Origin, Share }

// Puts any shares in that form.
pub fn of(take shares: List<Share>) -> List<Share> {
  shares.sort_with((a, b) => is_before(a.origin, b.origin))
  merged(shares, [])
}

// The suspects of both lists. Where two have the same maker, those in `first` keep their bits.
pub fn merged(first: [Share], second: [Share]) -> List<Share> {
  var all = List<Share>(), i = 0, j = 0, maker_bits: u64 = 0
  all.reserve(max(first.size, second.size))
  while i < first.size or j < second.size {
    decreases first.size - i + second.size - j

    is_first =
      j == second.size or i < first.size and not is_before(second[j].origin, first[i].origin)
    share = if is_first { first[i] } else { second[j] }
    if is_first { i += 1 } else { j += 1 }

    if all.last() is some(last) and is_before(last.origin, share.origin) { maker_bits = 0 }
    bits = share.bits & ~maker_bits
    if bits == 0 { continue }

    maker_bits |= bits
    if edit all.last() is some(last) and last.origin == share.origin {
      last.bits |= bits
    } else {
      all.push(Share { bits, origin: share.origin })
    }
  }

  all
}

// Whether some bit has more than one.
pub fn overlap(suspects: [Share]) -> Bool {
  var seen: u64 = 0
  for suspect in suspects {
    if (seen & suspect.bits) != 0 { return true }
    seen |= suspect.bits
  }

  false
}

inline fn is_before(a: Origin, b: Origin) -> Bool { maker_of(a) < maker_of(b) }

// Two frames or blocks have one maker if the same instruction made them, under the same calls.
inline fn maker_of(origin: Origin) -> (Int, u32, [u32; max_calls]) {
  match origin {
    :register(number) => (0, number, [0; max_calls])
    :unreserved => (1, 0, [0; max_calls])
    :frame(made) | :block(made) => (2, made.instruction, made.chain.returns)
  }
}
