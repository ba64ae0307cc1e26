// Keeps every origin that may reach each bit of a word, in a space that depends only on their
// makers.
//
// A list of suspects is in order of maker. Origins with one maker never share a bit, since a report
// can't tell them apart: the one that has a bit stands for all of them that reach it.
import ./instruction { register_count }
import ./value { Origin, Suspect }

// Puts any suspects in that form.
pub fn of(given: [Suspect]) -> List<Suspect> {
  var all = List<Suspect>()
  all.reserve(given.size)
  for suspect in given { add(edit all, suspect) }
  all
}

// The suspects of both lists. The longer one is often a running total's, and needs no change.
pub fn merged(take one: List<Suspect>, take other: List<Suspect>) -> List<Suspect> {
  if one.size < other.size { swap(edit one, edit other) }
  for suspect in other { add(edit one, suspect) }
  one
}

pub fn add(edit all: List<Suspect>, suspect: Suspect) {
  end = if all.last() is some(last) and is_before(suspect.origin, last.origin) {
    all.partition_point(each => not is_before(suspect.origin, each.origin))
  } else {
    all.size
  }

  var bits = suspect.bits, own: Int? = none
  for at in reverse 0..end {
    if bits == 0 or is_before(all[at].origin, suspect.origin) { break }
    bits &= ~all[at].bits
    if all[at].origin == suspect.origin { own = at }
  }

  if bits == 0 { return }
  if own is some(at) { all[at].bits |= bits } else { all.insert(end, Suspect { ..suspect, bits }) }
}

// Whether some bit has more than one.
pub fn overlap(suspects: [Suspect]) -> Bool {
  var seen: u64 = 0
  for suspect in suspects {
    if (seen & suspect.bits) != 0 { return true }
    seen |= suspect.bits
  }

  false
}

// Two frames or blocks have one maker if the same instruction made them, under the same calls.
inline fn is_before(a: Origin, b: Origin) -> Bool {
  if rank(a) != rank(b) { return rank(a) < rank(b) }
  a is :frame(one) | :block(one)
    and b is :frame(other) | :block(other)
    and one.chain.returns < other.chain.returns
}

inline fn rank(origin: Origin) -> Int {
  match origin {
    :register(number) => number
    :unreserved => register_count
    :frame(made) | :block(made) => register_count + 1 + Int(made.instruction)
  }
}
