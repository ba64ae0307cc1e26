// The rules for suspects: they keep every origin that may reach each bit of a result, in a space
// that depends only on the origins' makers.
//
// A list of suspects is in order of maker. Origins with one maker never share a bit, since a report
// can't tell them apart: the one that has a bit stands for all of them that reach it.
import ./instruction { register_count }
import ./reach { Calculation }
import ./value { Breakdown, Origin, Share, Suspect, Value }
import ./word { Operation, all_bits }

// The suspects for a result with this shadow and these shares, or none if no makers meet in it.
pub inline fn in_calculation(
  operation: Operation,
  a: Value,
  b: Value,
  unset: u64,
  shares: [Share],
) -> Frozen<List<Suspect>>? {
  given = Calculation { operation, a: a.word, b: b.word, unset }
  if not a.has_suspects() and not b.has_suspects() and stay_apart(given, shares) { return none }

  in_a = passed_on(a, bits => given.reach(:left, bits))
  in_b = passed_on(b, bits => given.reach(:right, bits))
  to_keep(merged(in_a, in_b), shares, a, b)
}

// A quick test that each bit of a result is reached by just the origin whose share it's in.
inline fn stay_apart(given: Calculation, shares: [Share]) -> Bool {
  Calculation { operation, a, b, unset } = given
  match operation {
    :bit_and | :bit_or | :bit_xor => (a.unset & b.unset) == 0
    :add if (a.highest() & b.highest()) == 0 => true

    // A carry can't get past a bit of the result that's set.
    :add | :subtract => (a.unset & b.unset) == 0
      and shares.all(share => ((share.bits <<% 1) & unset & ~share.bits) == 0)
    :shift_left | :shift_right | :shift_signed => b.unset == 0
    :multiply | :divide | :remainder => b.is_known_power_of_two()
    :equal | :less | :below => false
  }
}

// Whether the value that a `cmov` offers is in the same register as another of its operands.
pub type Offer = the_condition | the_kept_value | another_value

// The same as `in_calculation`, for a `cmov` that garbage decides.
pub fn in_choice(
  condition: Value,
  kept: Value,
  offered: Value,
  offer: Offer,
  unset: u64,
  shares: [Share],
) -> Frozen<List<Suspect>>? {
  // The bits that the condition can change, other than by being one of the values.
  swayed = match offer {
    // Each of its bits is copied, and the rest only matter where they replace a one. A lone bit is
    // offered as a known one, so it has to be counted here.
    :the_condition => kept.word.highest() | offered.word.lowest()
    :the_kept_value => 0
    :another_value => all_bits
  }

  in_values = merged(passed_on(kept, bits => bits), passed_on(offered, bits => bits))
  in_condition = passed_on(condition, _ => swayed & unset)
  to_keep(merged(in_values, in_condition), shares, kept, offered)
}

// An operand's suspects for a result. `reach` takes some of its unset bits, and returns the
// result's bits that they may change.
fn passed_on(operand: Value, reach: fn(u64) -> u64) -> List<Suspect> {
  :several(Breakdown { suspects: some(all), .. }) = operand.blame
    else return of(operand.shares()
      .map(share => Suspect { bits: reach(share.bits), origin: share.origin }))

  // Neighbors often have the same bits.
  var found = copy all.value, bits: u64 = 0, reached: u64 = 0, has_changed = false
  for edit suspect in found {
    if suspect.bits != bits {
      bits = suspect.bits
      reached = if (bits & operand.word.unset) == 0 { 0 } else { reach(bits & operand.word.unset) }
      if reached != bits { has_changed = true }
    }

    suspect.bits = reached
  }

  if has_changed { of(found) } else { found }
}

// The list that a result of `a` and `b` has to keep beside its shares, if any.
fn to_keep(take all: List<Suspect>, shares: [Share], a: Value, b: Value) -> Frozen<List<Suspect>>? {
  // A trial may blame a bit on an origin that can't reach it, and that mustn't displace one that
  // can.
  for share in shares {
    add(edit all, Suspect { bits: share.bits, origin: share.origin })
  }

  if not overlap(all) { return none }

  // A running total soon has all of its suspects, and then its stored copies can share one list.
  list_like(all, a) else list_like(all, b) else Frozen.of(all)
}

fn list_like(all: [Suspect], operand: Value) -> Frozen<List<Suspect>>? {
  :several(Breakdown { suspects: some(own), .. }) = operand.blame else return none
  if own.value == all { own } else { none }
}

// Puts any suspects in order of maker.
fn of(given: [Suspect]) -> List<Suspect> {
  var all = List<Suspect>()
  all.reserve(given.size)
  for suspect in given { add(edit all, suspect) }
  all
}

// The suspects of both lists. The longer one is often a running total's, and needs no change.
fn merged(take one: List<Suspect>, take other: List<Suspect>) -> List<Suspect> {
  if one.size < other.size { swap(edit one, edit other) }
  for suspect in other { add(edit one, suspect) }
  one
}

fn add(edit all: List<Suspect>, suspect: Suspect) {
  end = if all.last() is some(last) and is_before(suspect.origin, last.origin) {
    all.partition_point(each => not is_before(suspect.origin, each.origin))
  } else {
    all.size
  }

  var bits = suspect.bits, own: Int? = none
  for at in reverse 0..end {
    if bits == 0 or is_before(all[at].origin, suspect.origin) { break }
    bits &= ~all[at].bits
    if all[at].origin == suspect.origin { own = at }
  }

  if bits == 0 { return }
  if own is some(at) { all[at].bits |= bits } else { all.insert(end, Suspect { ..suspect, bits }) }
}

// Whether some bit has more than one.
fn overlap(suspects: [Suspect]) -> Bool {
  var seen: u64 = 0
  for suspect in suspects {
    if (seen & suspect.bits) != 0 { return true }
    seen |= suspect.bits
  }

  false
}

// Two frames or blocks have one maker if the same instruction made them, under the same calls.
inline fn is_before(a: Origin, b: Origin) -> Bool {
  if rank(a) != rank(b) { return rank(a) < rank(b) }
  a is :frame(one) | :block(one)
    and b is :frame(other) | :block(other)
    and one.chain.returns < other.chain.returns
}

inline fn rank(origin: Origin) -> Int {
  match origin {
    :register(number) => number
    :unreserved => register_count
    :frame(made) | :block(made) => register_count + 1 + Int(made.instruction)
  }
}
